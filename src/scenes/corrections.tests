// Correcting a report that was sent.
import server/scenarios { power_loss, start }
import ../main { with_server }
import ./steps {
  answer, displaced, feed, is_review, login, race_with_login, say, send_last_of_february,
  send_report, sent_at_03,
}

with scenarios

const corrections: List<Text> = [
  "> 4 OBS 2026-03-01T00 COR1 AAXX 01004 91643 115// 60910 10280 20204 60044 702// 333 20240 86920=",
  "> 5 DAY 2026-02-28 COR1 91643 82000 00040=",
  "> 6 MONTH 2026-02 COR1 91643 82648 00040=",
]

// ## What a correction issues

test "a correction reissues the report and its totals, and leaves the originals" {
  with_server(() => {
    send_last_of_february("a")
    originals = feed()
    expect say("a", "obs 2026-03-01T00")
      .starts_with("! 2026-03-01T00 has been sent: SHOW or CORRECT it")
    expect say("a", "correct 2026-03-01T03").starts_with("! 2026-03-01T03 hasn't been sent")
    expect say("a", "correct 2026-03-01T00")
      .starts_with("= correction of 2026-03-01T00 started\n= dry 28.0")
    expect answer("a", "rain 4 24h; send") == "{corrections.join("\n")}\n? command"
    expect feed() == originals + corrections
    expect say("a", "show 2026-03-01T00").contains(corrections[0])
  })
}

test "a correction is checked like any report, and canceling it changes nothing" {
  with_server(() => {
    send_last_of_february("a")
    expect answer("a", "correct 2026-03-01T00; wet 29; send")
      .starts_with("! the report isn't ready to send")
    expect answer("a", "cancel; show 2026-03-01T00").contains("wet 23.0")
    expect feed().size == 3
  })
}

test "a correction that ends with the readings it began with reissues nothing" {
  with_server(() => {
    _ = login("a")
    send_report("a", "02T03")
    expect answer("a", "CORRECT 2026-03-02T03; dry 29; dry 28.0; SEND")
      == "= nothing has changed, so nothing is reissued\n? command"
    expect feed() == [sent_at_03]
  })
}

test "withholding a missing reading is a correction, and OBS resumes it" {
  with_server(() => {
    _ = login("a")
    send_report("a", "02T03")
    _ = answer("a", "CORRECT 2026-03-02T03; WITHHOLD pressure")
    _ = login("b")
    resumed = say("b", "OBS 2026-03-02T03")
    expect resumed.starts_with("= correction of 2026-03-02T03 resumed\n")
    expect is_review(resumed) and resumed.contains("; pressure withheld; ")
    expect say("b", "SEND") == """
      > 2 OBS 2026-03-02T03 COR1 AAXX 02034 91643 415// 60910 10280 20204 702// 333 86920=
      ? command
      """
  })
}

// ## Failures and races

test "whatever fails, a correction is issued with all of its totals or not at all, and only once" {
  with_server(() => {
    send_last_of_february("a")
    _ = answer("a", "correct 2026-03-01T00; rain 4 24h")
    reply = simulate(() => say("a", "send"))
    issued = feed()
    expect issued[3..] == corrections or (issued.size == 3 and not reply.starts_with(">"))

    _ = login("b")
    _ = answer("b", "correct 2026-03-01T00; rain 4 24h; send")
    power_loss()
    start([])
    expect feed()[3..] == corrections
  })
}

test "two corrections of one day that are sent at once leave a total that has both" {
  with_server(() => {
    send_last_of_february("a")
    _ = answer("a", "correct 2026-03-01T00; rain 4 6h; send")
    send_report("a", "2026-02-28T06", "rain 1 6h")
    _ = answer("a", "correct 2026-02-28T06; rain 3 6h; correct 2026-03-01T00; rain 5 6h")
    replies = race_with_login("send", "correct 2026-02-28T06; send")
    if replies[0] == displaced { _ = answer("b", "correct 2026-03-01T00; send") }
    expect feed().last_items(2) == [
      "> 14 DAY 2026-02-28 COR4 91643 82012 00080=",
      "> 15 MONTH 2026-02 COR4 91643 82660 00080=",
    ]
  })
}
