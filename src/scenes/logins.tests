// Who may connect, and whose reports they may see and write.
import server/scenarios { write_bytes }
import ../main { with_server }
import ./steps { enter, funafuti, login, office, say, send_report, sent_at_03, tarawa }

with scenarios

test "nothing is done without a valid token" {
  with_server(() => {
    first_line = each("LOGIN wrong", "OBS", "LOGIN", "", "LOGIN 91643", "OBS {funafuti}")
    reply = write_bytes("stranger", "{first_line}\nOBS\n", 1s)
    expect reply.bytes() == "? LOGIN token\r\n! not signed in\r\n"
    expect reply.is_closed()
    expect login("a") == "= station 91643\n? command"
  })
}

test "a connection that's silent for a minute before its LOGIN is closed" {
  with_server(() => {
    expect write_bytes("a", "", 1s).bytes() == "? LOGIN token\r\n"
    expect write_bytes("a", "", 55s).bytes().is_empty()
    reply = write_bytes("a", "", 10s)
    expect reply.bytes() == "! timed out\r\n" and reply.is_closed()
  })
}

test "a station can't see or use another's reports, and the office can't report" {
  with_server(() => {
    _ = login("a")
    send_report("a", "02T03", "pressure 1010")
    _ = login("b", tarawa)
    expect say("b", "show 2026-03-02T03") == "! 2026-03-02T03 hasn't been sent\n? command"
    expect say("b", "feed 0").starts_with("! no report is open")
    _ = enter("b", "02T06", "pressure 1010")
    expect say("b", "send") == """
      > 2 OBS 2026-03-02T06 NEW AAXX 02064 91610 415// 60910 10280 20205 30100 702// 333 86920=
      ? command
      """
    _ = login("c", office)
    expect say("c", "obs") == "! try FEED 0, or QUIT\n? FEED last-number"
  })
}

test "a second LOGIN doesn't change whose reports a connection writes" {
  with_server(() => {
    _ = login("a")
    expect say("a", "LOGIN {tarawa}").starts_with("! no report is open")
    _ = enter("a", "02T03")
    expect say("a", "send") == "{sent_at_03}\n? command"
  })
}
