import ./samples { hour }

type Line = obs | correct | readings | named | extreme | unnamed | confirm | send | cancel | empty

table typed(line: Line) -> Str {
  :obs      => "obs 2027-01-08T03"
  :correct  => "correct 2027-01-08T03"
  :readings => "dry 28; wet 25; pressure 1010; wind 0; cloud 0; weather fine"
  :named    => "wet 24"
  :extreme  => "pressure 950"
  :unnamed  => "/"
  :confirm  => "confirm"
  :send     => "send"
  :cancel   => "cancel"
  :empty    => ""
}

const key: (Station, Hour) = ("91643", hour("2027-01-08T03"))

// `seen` is the draft as it was at the last prompt, or none if that asked for a command.
data Connection { session: Session = Session("91643", CodeTable()), seen: Draft? = none }

fn Connection.say(edit self, edit state: State, line: Line) {
  for text in typed(line).split(';') {
    request = requests.parse(text, Moment.from_seconds(Int(key.1) * 3600))
    _ = @session.apply(edit state, request) catch _ { [] }
    is_idle = @session.prompt(state).last() == "? command"
    @seen = if is_idle { none } else { state.drafts.get(key) }
  }
}

test "a connection acts only on a report that it has open, and as it was at its last prompt" (
  turns: List<(Bool, Line)>,
) {
  var state = State {}, connections = [Connection {}, Connection {}]
  for edit connection in connections {
    for line in [Line.obs, :readings] { connection.say(edit state, line) }
  }

  for (is_second, line) in turns {
    edit connection = connections[Int(is_second)]
    (draft, report) = (state.drafts.get(key), state.reports.get(key))
    may_act = match line {
      :obs | :correct => true
      :readings | :named | :extreme => connection.seen is not none
      :unnamed | :confirm | :send | :cancel =>
        connection.seen is not none and connection.seen == draft
      :empty => false
    }

    connection.say(edit state, line)
    if not may_act {
      expect state.drafts.get(key) == draft and state.reports.get(key) == report
    }

    if may_act and line is :cancel { expect not state.drafts.has(key) }
  }
}
