// Once a station has logged in, none of its connections that were opened earlier is obeyed.
import tasks
import server/scenarios { wait, write_bytes }
import ../main { with_server }
import ./steps {
  answer, displaced, enter, feed, funafuti, is_review, login, newcomer, nil_at_15, office,
  race_with_login, say, send_report, sent_at_03, sent_at_15, tarawa, usual,
}

with scenarios

// Whether the server answers a line as one from an older connection, and hangs up.
fn is_turned_away(connection: Str, line: Str) -> Bool {
  reply = write_bytes(connection, "{line}\r\n", 10s)
  reply.bytes() == "{displaced}\r\n" and reply.is_closed()
}

// ## Lines that come after the newer login

test "an older connection's SEND is turned away, and issues nothing" {
  with_server(() => {
    _ = login("a")
    _ = enter("a", "02T03")
    _ = login("b")
    expect answer("b", "obs 2026-03-02T03; dry 29").starts_with("= dry 29.0")
    expect is_turned_away("a", "send")
    expect feed() == []
  })
}

test "an older connection's CONFIRM is turned away, and the query stays open on the newer one" {
  with_server(() => {
    _ = login("a")
    asked = enter("a", "02T03", "wet 25; cloud 8; layers 8 ns 300; weather thunder")
    _ = login("b")
    expect answer("b", "obs 2026-03-02T03; layers 8 st 200") == asked
    expect is_turned_away("a", "confirm")
    expect say("b", "") == asked
    expect say("b", "confirm").ends_with("? SEND, or change a reading")
  })
}

test "an older connection can't drop or change a correction that a newer one has begun" {
  with_server(() => {
    _ = login("a")
    _ = enter("a", "02T03")
    _ = login("b")
    _ = answer("b", "obs 2026-03-02T03; send; correct 2026-03-02T03; dry 29")
    expect is_turned_away("a", each("cancel", "dry 27"))
    expect say("b", "send")
      .starts_with("> 2 OBS 2026-03-02T03 COR1 AAXX 02034 91643 415// 60910 10290 ")
  })
}

test "a WITHDRAW that was held up on an older connection doesn't take back the right report" {
  with_server(() => {
    _ = login("a")
    send_report("a", "02T15")
    _ = login("b")
    _ = say("b", "WITHDRAW 2026-03-02T15")
    expect is_review(enter("b", "02T15", "dry 29"))
    expect say("b", "SEND").starts_with("> 3 OBS 2026-03-02T15 COR2 ")
    expect say("b", "QUIT") == "= bye"
    expect is_turned_away("a", "WITHDRAW 2026-03-02T15")
    expect feed().size == 3
  })
}

test "a report that was held up on an older connection doesn't bring withdrawn readings back" {
  with_server(() => {
    for connection in ["a", "b"] { _ = login(connection) }
    send_report("b", "02T15")
    _ = say("b", "WITHDRAW 2026-03-02T15")
    expect is_turned_away("a", "OBS 2026-03-02T15; {usual}; SEND".replace(";", "\n"))
    expect say("b", "") == "? command"
    expect feed() == [sent_at_15, nil_at_15]
  })
}

test "an older connection's SEND doesn't bring back a report that has since been withdrawn" {
  with_server(() => {
    _ = login("a")
    send_report("a", "02T15")
    expect is_review(say("a", "correct 2026-03-02T15"))
    _ = login("b")
    _ = answer("b", "correct 2026-03-02T15; cancel; withdraw 2026-03-02T15")
    _ = say("b", each("", "obs 2026-03-02T15"))
    expect is_turned_away("a", "send")
    expect feed() == [sent_at_15, nil_at_15]
  })
}

test "a new connection has no report open, even if an older one had" {
  with_server(() => {
    _ = login("a")
    send_report("a", "02T03")
    _ = answer("a", "correct 2026-03-02T03; dry 29")
    expect login("b").ends_with("? command")
    expect say("b", each("dry 27", "cancel")).starts_with("! no report is open")
    expect answer("b", "correct 2026-03-02T03; send").contains(" 10290 ")
  })
}

// ## Lines that race with it

test "an answer that races with a newer login is either saved before it or turned away" {
  with_server(() => {
    _ = login("a")
    _ = say("a", "obs")
    replies = race_with_login("28", "obs")
    if replies[0] == displaced {
      expect replies[1].ends_with("? dry (bulb, C)") and say("b", "28") == "? wet (bulb, C)"
    } else {
      expect replies.all(reply => reply.ends_with("? wet (bulb, C)"))
    }
  })
}

test "an OBS that races with a newer login leaves the report open there, even on a slow disk" {
  with_server(() => {
    _ = login("a")
    scenarios.set_disk_fault(:slow(2s))
    replies = race_with_login("obs", "obs")
    how = if replies[0] == displaced { "started" } else { "resumed" }
    expect replies[1].ends_with("= 2027-03-01T09 {how}\n? dry (bulb, C)")
  })
}

test "a SEND that races with a newer connection's issues one bulletin" {
  with_server(() => {
    _ = login("a")
    _ = enter("a", "02T03")
    replies = race_with_login("send", "obs 2026-03-02T03; send")
    expect replies.count(reply => reply.contains(sent_at_03)) == 1
    expect feed() == [sent_at_03]
  })
}

test "whatever fails, nothing from an older connection lands after a newer login is answered" {
  with_server(() => {
    _ = login("a")
    _ = login("other", tarawa)
    _ = write_bytes("b", "", 1s)

    // The other station's change keeps the store busy, so that the rest have to wait their turn.
    scenarios.set_disk_fault(each(:ok, :slow(2s)), optional: true)
    turns: List<(Text, Text)> = [("other", "obs"), ("a", "obs"), ("b", "LOGIN {funafuti}")]
    replies = simulate(() => tasks.map(turns, ((connection, line)) => say(connection, line)))
    scenarios.set_disk_fault(:ok)
    wait(1m)
    welcome = replies[2].trim_suffix("\n! shutting down")
    if welcome.starts_with("= station 91643\n") {
      expect login("c") == welcome
      if replies[1] == displaced { expect welcome == "= station 91643\n? command" }
    }
  })
}

// ## Which logins displace

test "a late LOGIN, a failed one, another station's and the office's displace nobody" {
  with_server(() => {
    expect write_bytes("a", "", 1s).bytes() == "? LOGIN token\r\n"
    _ = login("b")
    expect say("b", "OBS 2026-03-02T03").starts_with("= 2026-03-02T03 started\n")
    expect is_turned_away("a", "LOGIN {funafuti}")
    expect login("c", "wrong") == "! not signed in"
    expect login("d", newcomer) == "= station 91648\n? command"
    for connection in ["e", "f"] { _ = login(connection, office) }

    expect is_review(answer("b", usual))
    bulletin = say("b", "SEND").trim_suffix("\n? command")
    expect bulletin.starts_with("> 1 OBS 2026-03-02T03 NEW ")
    for connection in ["e", "f"] { expect say(connection, "FEED 0").starts_with("{bulletin}\n") }
  })
}

test "older connections stay displaced when the store recovers from a disk fault" {
  with_server(() => {
    for connection in ["a", "b"] { _ = write_bytes(connection, "", 1s) }
    _ = login("a")
    scenarios.set_disk_fault(each(:full, :error))
    expect login("c") == "= station 91643\n? command"
    expect say("c", "obs").starts_with("! that may not have been saved")
    scenarios.set_disk_fault(:ok)
    wait(30s)
    expect is_turned_away("a", "obs") and is_turned_away("b", "LOGIN {funafuti}")
  })
}

test "a login that's refused because the disk is failing displaces nobody" {
  with_server(() => {
    _ = login("a")
    _ = login("other", tarawa)
    scenarios.set_disk_fault(:error)
    unsaved = "! that may not have been saved: connect again and check"
    expect say("other", "obs") == unsaved and login("b") == unsaved
    scenarios.set_disk_fault(:ok)
    wait(30s)
    expect say("a", "obs") == "= 2027-03-01T09 started\n? dry (bulb, C)"
  })
}

type Who = funafuti | tarawa | office | stranger
type Line = obs | withdraw | empty | unreadable | too_long | quit
type Link = Int where 0 <= it < 5

// A connection's first turn is its LOGIN, and each later one is the line.
type Turns = List<(Link, Line)> where it.size <= 20

table token_of(who: Who) -> Str {
  :funafuti => funafuti
  :tarawa   => tarawa
  :office   => office
  :stranger => "wrong"
}

test "a line is obeyed unless its station has logged in on a connection that was opened later" (
  owners: [Who; 5],
  turns: Turns,
) {
  with_server(() => {
    _ = login("first")
    send_report("first", "02T15")
    for link in 0..5 { _ = write_bytes("{link}", "", 1s) }

    // `unfinished` and `is_withdrawn` are Funafuti's.
    var signed_in = Set<Int>(), closed = Set<Int>(), unfinished = "", is_withdrawn = false
    for at, (link, line) in turns {
      if closed.has(link) { continue }
      (who, hour) = (owners[link], "2026-04-01T{at.zero_pad(2)}")
      text = match line {
        _ if not signed_in.has(link) => "LOGIN {token_of(who)}"
        :obs => "OBS {hour}"
        :withdraw => "WITHDRAW 2026-03-02T15"
        :empty => ""
        :unreadable => "OBS 25"
        :too_long => "x".repeat(513)
        :quit => "QUIT"
      }

      is_older = who is :funafuti | :tarawa and signed_in.any(it => it > link and owners[it] == who)
      expect is_turned_away("{link}", text) == is_older
      if is_older or who is :stranger {
        closed.add(link)
      } else if not signed_in.add(link) {
        if line is :quit | :too_long { closed.add(link) }
        if who is :funafuti and line is :obs { unfinished.add(" {hour}") }
        if who is :funafuti and line is :withdraw { is_withdrawn = true }
      }
    }

    listed = if unfinished.is_empty() { "" } else { "= unfinished:{unfinished}\n" }
    expect login("last") == "= station 91643\n{listed}? command"
    expect feed() == if is_withdrawn { [sent_at_15, nil_at_15] } else { [sent_at_15] }
  })
}
