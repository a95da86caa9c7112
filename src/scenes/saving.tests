// What the server has accepted is neither lost nor sent twice, whatever fails.
import tasks
import server/scenarios { power_loss, start, wait, write_bytes }
import ../main { with_server }
import ./steps { enter, feed, funafuti, login, say, send_report, sent_at_03, tarawa, usual }

with scenarios

// ## Answers

test "an unfinished report outlasts a power failure, and belongs to its station" {
  with_server(() => {
    _ = login("a")
    expect say("a", "obs").starts_with("= 2027-03-01T09 started\n")
    power_loss()
    start([])
    expect login("other", tarawa) == "= station 91610\n? command"
    expect login("b") == "= station 91643\n= unfinished: 2027-03-01T09\n? command"
    expect say("b", "OBS 09").starts_with("= 2027-03-01T09 resumed\n")
    expect say("b", "cancel") == "= 2027-03-01T09 canceled\n? command"
  })
}

test "after a power failure, a report resumes at the question that was open" {
  with_server(() => {
    _ = login("a")
    expect say("a", "obs\ndry 28.4\nwet 25").ends_with("? pressure (hPa)")
    power_loss()
    start([])
    _ = login("b")
    expect say("b", "obs") == "= 2027-03-01T09 resumed\n? pressure (hPa)"
  })
}

test "whatever fails, an answer that got the next question has been saved" {
  with_server(() => {
    _ = login("a")
    _ = say("a", "obs 03")
    reply = simulate(() => say("a", "28"))
    power_loss()
    start([])
    _ = login("b")
    resumed = say("b", "obs 03").trim_prefix("= 2027-03-01T03 resumed\n")
    expect resumed == "? wet (bulb, C)"
      or (resumed == "? dry (bulb, C)" and reply != "? wet (bulb, C)")
  })
}

test "on a full disk, an answer isn't accepted, and what was sent can still be read" {
  with_server(() => {
    _ = login("a")
    send_report("a", "02T03")
    _ = say("a", "obs 06")
    scenarios.set_disk_fault(:full)
    expect say("a", "28\n25") == "! that may not have been saved: connect again and check"
    _ = login("b")
    expect say("b", "show 2026-03-02T03").contains(sent_at_03)
    expect feed() == [sent_at_03]

    scenarios.set_disk_fault(:ok)
    expect say("b", "obs 06") == "= 2027-03-01T06 resumed\n? dry (bulb, C)"
  })
}

// ## Bulletins

test "whatever fails during SEND, trying again leaves exactly one bulletin" {
  with_server(() => {
    _ = login("a")
    _ = say("a", "obs 2026-03-02T03; {usual}".replace(";", "\n"))
    reply = simulate(() => say("a", "send"))
    if reply.starts_with(">") { expect feed() == [sent_at_03] }

    _ = login("b")
    _ = say("b", "obs 2026-03-02T03\nsend")
    expect feed() == [sent_at_03]
  })
}

test "nobody is shown a bulletin before it's safely on disk" {
  with_server(() => {
    _ = login("a")
    _ = enter("a", "02T03")
    scenarios.set_disk_fault(:slow(5s))
    expect write_bytes("a", "send\r\n", 1s).bytes().is_empty()
    expect feed() == []
    wait(10s)
    expect feed() == [sent_at_03]
  })
}

test "two stations that send at once each get their own bulletin, under its own number" {
  with_server(() => {
    for (connection, token) in [("a", funafuti), ("b", tarawa)] {
      _ = login(connection, token)
      _ = enter(connection, "02T03")
    }

    replies = simulate(only: [], () => tasks.map(["a", "b"], connection => say(connection, "send")))
    expect replies[0].contains(" 91643 ") and replies[1].contains(" 91610 ")
    expect feed() == replies.map(reply => copy reply.trim_suffix("\n? command")).sorted()
    expect feed().map(line => line[2]) == ['1', '2']
  })
}
