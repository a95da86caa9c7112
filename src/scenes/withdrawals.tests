// Taking back a report that was sent.
import server/scenarios { power_loss, start }
import ../main { with_server }
import ./steps {
  answer, displaced, enter, feed, is_review, login, newcomer, nil_at_15, race_with_login, say,
  send_last_of_february, send_report, sent_at_15,
}

with scenarios

// ## What a withdrawal does

test "a withdrawn report is NIL at the office, and its hour is free for another" {
  with_server(() => {
    _ = login("a")
    send_report("a", "02T15")
    expect say("a", "WITHDRAW 2026-03-02T15") == "{nil_at_15}\n? command"
    expect feed() == [sent_at_15, nil_at_15]

    power_loss()
    start([])
    _ = login("b")
    expect say("b", "SHOW 2026-03-02T15") == "= withdrawn\n{nil_at_15}\n? command"
    for command in ["CORRECT", "WITHDRAW"] {
      expect say("b", "{command} 2026-03-02T15") == "! 2026-03-02T15 has been withdrawn\n? command"
    }

    expect feed() == [sent_at_15, nil_at_15]

    expect say("b", "OBS 2026-03-02T15") == "= 2026-03-02T15 started\n? dry (bulb, C)"
    expect is_review(enter("b", "02T15", "dry 29"))
    expect say("b", "send") == """
      > 3 OBS 2026-03-02T15 COR2 AAXX 02154 91643 415// 60910 10290 20199 702// 333 86920=
      ? command
      """
    expect say("b", "withdraw 2026-03-02t15")
      == "> 4 OBS 2026-03-02T15 COR3 AAXX 02154 91643 NIL=\n? command"
  })
}

test "an hour stays withdrawn until its new report is sent, even if that's the same as the old" {
  with_server(() => {
    _ = login("a")
    send_report("a", "02T15")
    _ = say("a", "withdraw 2026-03-02T15")
    review = enter("a", "02T15")
    expect say("a", "show 2026-03-02T15") == "= withdrawn\n{nil_at_15}\n{review}"
    expect say("a", "{each("correct", "withdraw")} 2026-03-02T15")
      .starts_with("! 2026-03-02T15 has been withdrawn\n")
    expect answer("a", "obs 2026-03-02T15; send").starts_with("> 3 OBS 2026-03-02T15 COR2 ")
  })
}

test "withdrawing a report ends its conflict with the one that's open" {
  with_server(() => {
    _ = login("a")
    send_report("a", "02T09", "weather shower")
    asked = enter("a", "02T12", "rain 0 6h")
    expect asked.contains("\n= retake: rain\n")

    // A refusal leaves the report open too, and isn't taken for a retake.
    for line in ["WITHDRAW", "WITHDRAW rain", "WITHDRAW 2026-03-02T12"] {
      reply = say("a", line)
      expect reply.starts_with("! ") and reply.cut('\n').1 == asked
    }

    (bulletin, some(review)) = say("a", "WITHDRAW 2026-03-02T09").cut('\n') else panic("it prompts")
    expect bulletin == "> 2 OBS 2026-03-02T09 COR1 AAXX 02094 91643 NIL="
    expect is_review(review) and review.contains("; rain 0 6h\n")
    expect say("a", "send").starts_with("> 3 OBS 2026-03-02T12 NEW ")
  })
}

test "no reading of a withdrawn report holds up another" {
  with_server(() => {
    _ = login("a")
    (sent, time, given) = each(
      ("dry 32.5", "02T12", "max 30"),
      ("rain 5 6h", "02T12", "rain 4 12h"),
      ("rain 0 6h", "02T03", "weather shower"),
      ("pressure 1020", "02T09", "pressure 1009"),
    )
    send_report("a", "02T06", sent)
    expect enter("a", time, given).starts_with("! ")
    expect is_review(say("a", "withdraw 2026-03-02T06"))
  })
}

// ## When WITHDRAW is taken

test "WITHDRAW needs the whole hour, and a report that its own station has sent" {
  with_server(() => {
    _ = login("a")
    send_report("a", "02T15")
    for rest in ["", " 15", " wet", " 2026-03-02", " 2026-03-02T1", " 2026-03-02T15 wet"] {
      expect say("a", "WITHDRAW{rest}")
        == "! give the whole UTC hour, with its date, as 2027-01-08T06\n? command"
    }

    expect say("a", "WITHDRAW 2026-03-02T09") == "! 2026-03-02T09 hasn't been sent\n? command"
    expect say("a", "WITHDRAW 2027-03-02T15") == "! 2027-03-02T15 UTC hasn't come yet\n? command"
    _ = login("b", newcomer)
    expect say("b", "WITHDRAW 2026-03-02T15") == "! 2026-03-02T15 hasn't been sent\n? command"
    expect feed() == [sent_at_15]
  })
}

test "a report isn't withdrawn while it has an unfinished correction" {
  with_server(() => {
    _ = login("a")
    send_report("a", "02T15")
    review = answer("a", "CORRECT 2026-03-02T15; dry 29")
    expect review.starts_with("= dry 29.0; ")

    refusal = "! 2026-03-02T15 has an unfinished correction: send or cancel it first\n"
    expect say("a", "WITHDRAW 2026-03-02T15") == refusal + review
    _ = login("b")
    expect say("b", "WITHDRAW 2026-03-02T15") == refusal + "= unfinished: 2026-03-02T15\n? command"
    expect answer("b", "CORRECT 2026-03-02T15; CANCEL; WITHDRAW 2026-03-02T15")
      == "{nil_at_15}\n? command"
  })
}

test "HELP describes WITHDRAW" {
  with_server(() => {
    _ = login("a")
    expect say("a", "help").contains("\n= WITHDRAW 2027-01-08T06 takes back a sent report")
  })
}

// ## Failures and races

test "whatever fails, a withdrawal is issued with all of its totals or not at all, and only once" {
  with_server(() => {
    send_last_of_february("a")
    originals = feed()
    withdrawal: List<Text> = [
      "> 4 OBS 2026-03-01T00 COR1 AAXX 01004 91643 NIL=",
      "> 5 DAY 2026-02-28 COR1 91643 8/024=",
      "> 6 MONTH 2026-02 COR1 91643 8/672=",
    ]
    reply = simulate(() => say("a", "withdraw 2026-03-01T00"))
    issued = feed()
    expect issued == originals + withdrawal or (issued == originals and not reply.starts_with(">"))

    _ = login("b")
    _ = say("b", "withdraw 2026-03-01T00")
    power_loss()
    start([])
    expect feed() == originals + withdrawal
    _ = login("c")
    expect say("c", "obs 2026-03-01T00") == "= 2026-03-01T00 started\n? dry (bulb, C)"
  })
}

test "of two connections that withdraw or reopen a report at once, only one gets through" {
  with_server(() => {
    _ = login("a")
    send_report("a", "02T15")
    (older, newer) =
      each(("withdraw", "withdraw"), ("withdraw", "correct"), ("correct", "withdraw"))
    replies = race_with_login("{older} 2026-03-02T15", "{newer} 2026-03-02T15")
    expect replies.count(reply => reply.contains("!")) == 1
    if replies.any(reply => reply.contains("= correction")) {
      expect feed() == [sent_at_15]
    } else {
      expect feed() == [sent_at_15, nil_at_15]
      expect say("b", "obs 2026-03-02T15") == "= 2026-03-02T15 started\n? dry (bulb, C)"
    }
  })
}

test "a report that's sent as its trend's start is withdrawn isn't left with that trend" {
  with_server(() => {
    _ = login("a")
    send_report("a", "02T15", "pressure 1010")
    expect enter("a", "02T18", "pressure 1009").contains(" 30090 57010 ")
    replies = race_with_login("send", "withdraw 2026-03-02T15")
    if replies[0] == displaced { _ = answer("b", "obs 2026-03-02T18; send") }
    expect feed().last() is some(latest)
      and latest.contains(" OBS 2026-03-02T18 ")
      and latest.contains(" 30090 702// ")
  })
}
