// The server's settings, start and shutdown. The dialogue's scenes are in scenes/, by their
// subject.
import server/scenarios { checkpoint, send_sigterm, start, wait }
import ./scenes/steps { enter, funafuti, login, newcomer, office, say, send_report, tarawa }

with scenarios

// Runs the real main on a simulated network, disk and clock.
pub fn with_server(scenario: fn()) {
  tokens = "TOKENS=91643:{funafuti},91610:{tarawa},91648:{newcomer},office:{office}"
  scenarios.run(main, settings: ["--listen", "127.0.0.1:8090", tokens], scenario)
}

// ## Starting and stopping

test "a token for a name that isn't a station stops the server from starting" {
  with_server(() => {
    send_sigterm()
    since = checkpoint()
    start(["TOKENS=funafuti:{funafuti}"])
    expect since.exit_codes() == [2]
  })
}

test "an observer has time to retake a reading, and doesn't hold up a shutdown" {
  with_server(() => {
    _ = login("a")
    wait(25m)
    expect say("a", "") == "? command"
    since = checkpoint()
    send_sigterm()
    expect since.exit_codes() == [0]
    expect checkpoint().at - since.at < 1000
  })
}

// ## The office's code table

fn with_code_table(table_text: Str, scenario: fn()) {
  scenarios.run(
    main,
    autostart: false,
    settings: ["--listen", "127.0.0.1:8090", "--codes", "codes.json", "TOKENS=91643:{funafuti}"],
    files: [("codes.json", table_text)],
    scenario,
  )
}

test "the office's table replaces WMO's figures" {
  with_code_table(
    `{"weather": {"fine": 0}, "cloud": {"cu": 9, "cb": 8}, "tendency": {"steady": 0}}`,
    () => {
      start([])
      _ = login("a")
      send_report("a", "02T03", "pressure 1010")
      _ = enter("a", "02T06", "pressure 1010; cloud 2; layers 2 cu 600")
      expect say("a", "send").contains(" 30100 50000 700// 333 82920=")
    },
  )
}

test "a faulty code table stops the server from starting" {
  faulty = each(
    `{"weather": {"fine": 5}}`,
    `{"weather": {"fine": 100}}`,
    `{"weather": {"snow": 71}}`,
    `{"clouds": {}}`,
    "",
  )
  with_code_table(faulty, () => {
    since = checkpoint()
    start([])
    expect since.exit_codes() == [2]
  })
}
