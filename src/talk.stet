// Handles one connection. A line gets its reply only once what it changed is safely on disk.
import error
import net
import server/config
import server/listener
import server/rules
import server/saved_state
import ./callers
import ./codes { CodeTable }
import ./dialogue { Displaced, Session }
import ./office
import ./refusal { Refusal }
import ./state { database }

const max_line_size = 512

// Long enough to walk out to the instruments and retake a reading.
const signed_in_timeout = 30m

pub const options: listener.Options = listener.Options { shutdown_timeout: 4s }

// Numbers the connections in the order that they're opened.
pub shared port Arrivals = ArrivalCount { next }

pub type ArrivalCount { pub count: Int = 0 }

pub fn ArrivalCount.next(edit self) -> Int {
  @count += 1
  @count
}

pub fn handle_connection(
  edit connection: listener.Connection,
  tokens: config.Tokens,
  codes: CodeTable,
) {
  number = Arrivals.next()
  line = ask(edit connection, ["? LOGIN token"]) else return
  caller = callers.sign_in(connection.socket, line, tokens)
    else return connection.send("! not signed in\r\n")

  connection.idle_timeout = signed_in_timeout
  match caller {
    :observer(station, author) => {
      serve_observer(edit connection, Session(station, codes, number), author) catch e {
        // Hang up, or lines that were typed ahead would answer the wrong questions.
        match e {
          Displaced(_) => connection.send("! signed in on a newer connection\r\n")
          error.Error(failure) => {
            Log.line("can't save a change: {failure}")
            connection.send("! that may not have been saved: connect again and check\r\n")
          }
          listener.EndReason(reason) => fail reason
        }
      }
    }
    :office => serve_office(edit connection)
  }
}

// Sends the lines and returns the caller's next one, or none if that's QUIT.
fn ask(edit connection: listener.Connection, lines: [Text]) -> Text? {
  input = exchange(edit connection, lines)
  line_or_goodbye(edit connection, input)
}

type Input = line(Text) | quit | too_long

fn exchange(edit connection: listener.Connection, lines: [Text]) -> Input {
  connection.send("{lines.join("\r\n")}\r\n")
  connection.mark_idle()  // A shutdown doesn't wait for a connection that is between lines.
  bytes = connection.read_line(max_line_size) catch :too_long { return :too_long }
  line = bytes.utf8_lossy()
  if line.trim().equals_no_case_ascii("quit") { :quit } else { :line(line) }
}

fn line_or_goodbye(edit connection: listener.Connection, take input: Input) -> Text? {
  match take input {
    :line(line) => line
    :quit => {
      connection.send("= bye\r\n")
      none
    }
    :too_long => fail listener.EndReason.too_long
  }
}

fn serve_office(edit connection: listener.Connection) {
  var reply: List<Text> = ["= office"]
  loop {
    line = ask(edit connection, reply + [office.prompt]) else return
    reply = office.respond(database.state().bulletins, line)
  }
}

fn serve_observer(
  edit connection: listener.Connection,
  take fresh: Session,
  author: rules.Actor<Text>,
) {
  var session = fresh

  // As a change, this waits for any that an older connection has begun. It writes nothing to disk.
  database.change(author, (state, tx) => {
    check_author(session, tx)
    tx.allow_when_full()
    session.sign_in(edit state)
  })

  var reply: List<Text> = ["= station {session.station}"]
  loop {
    input = exchange(edit connection, reply + session.prompt(database.state()))

    // This turns away the lines that never reach the store, such as QUIT or one that can't be read.
    // `Session.apply` checks again, since a newer login may land while a change waits its turn.
    session.check_is_newest(database.state())
    line = line_or_goodbye(edit connection, input) else return
    reply = respond(edit session, author, line) catch Refusal(refusal) { ["! {refusal.reason}"] }
  }
}

fn respond(edit session: Session, author: rules.Actor<Text>, line: Str) -> List<Text> {
  request = session.parse(line, Clock.now())

  // A change may be run again or discarded, so it works on a copy of the session.
  (next, reply) = database.change(author, (state, tx) => {
    check_author(session, tx)
    var next = copy session
    reply = next.apply(edit state, request)
    (next, reply)
  })

  session = next
  reply
}

// A session and its author come from one token, but the prover can't see that. It needs this check
// to show that a change touches only its caller's station.
fn check_author(session: Session, tx: saved_state.Tx) {
  if tx.user_id != session.station { panic("a session is for the station that signed in") }
}

pub fn send_goodbye(socket: net.Conn, reason: listener.EndReason) {
  match reason {
    :full => _ = Net.write(socket, "! busy: try again later\r\n")
    :idle => _ = Net.write(socket, "! timed out\r\n")
    :too_long => _ = Net.write(socket, "! line too long\r\n")
    :draining => _ = Net.write(socket, "! shutting down\r\n")
    :stopped(_) | :closed | :aborted => {}
  }
}
