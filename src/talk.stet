// Handles one connection. A line gets its reply only once what it changed is safely on disk.
import error
import net
import server/config
import server/listener
import server/rules
import ./callers
import ./codes { CodeTable }
import ./dialogue { Displaced, Session }
import ./office
import ./refusal { Refusal }
import ./state { database }

const max_line_size = 512

// Long enough to walk out to the instruments and retake a reading.
const signed_in_timeout = 30m

pub const options: listener.Options = listener.Options { shutdown_timeout: 4s }

const displaced = "! signed in on a newer connection\r\n"

// Numbers the connections in the order that they're opened.
pub shared port Arrivals = ArrivalCount { next }

pub type ArrivalCount { pub count: Int = 0 }

pub fn ArrivalCount.next(edit self) -> Int {
  @count += 1
  @count
}

pub fn handle_connection(
  edit connection: listener.Connection,
  tokens: config.Tokens,
  codes: CodeTable,
) {
  number = Arrivals.next()
  line = ask(edit connection, ["? LOGIN token"]) else return
  caller = callers.sign_in(connection.socket, line, tokens)
    else return connection.send("! not signed in\r\n")

  connection.idle_timeout = signed_in_timeout
  match caller {
    :observer(station, author) => {
      serve_observer(edit connection, Session(station, codes, number), author) catch e {
        // Hang up, or lines that were typed ahead would answer the wrong questions.
        match e {
          Displaced(_) => connection.send(displaced)
          error.Error(failure) => {
            Log.line("can't save a change: {failure}")
            connection.send("! that may not have been saved: connect again and check\r\n")
          }
          listener.EndReason(reason) => fail reason
        }
      }
    }
    :office => serve_office(edit connection)
  }
}

// Sends the lines and returns the caller's next one, or none if it ends the connection. That's
// QUIT, or any line at all once the session has been displaced.
fn ask(
  edit connection: listener.Connection,
  lines: [Text],
  session: read Session? = none,
) -> Text? {
  connection.send("{lines.join("\r\n")}\r\n")
  connection.mark_idle()  // A shutdown doesn't wait for a connection that is between lines.
  bytes: List<u8>? = connection.read_line(max_line_size) catch :too_long { none }
  if session?.is_displaced(database.state()) == true {
    connection.send(displaced)
    return none
  }

  line = (bytes else fail listener.EndReason.too_long).utf8_lossy()
  if not line.trim().equals_no_case_ascii("quit") { return line }
  connection.send("= bye\r\n")
  none
}

fn serve_office(edit connection: listener.Connection) {
  var reply: List<Text> = ["= office"]
  loop {
    line = ask(edit connection, reply + [office.prompt]) else return
    reply = office.respond(database.state().bulletins, line)
  }
}

fn serve_observer(
  edit connection: listener.Connection,
  take fresh: Session,
  author: rules.Actor<Text>,
) {
  var session = fresh

  // As a change, this waits for any that an older connection has begun. It writes nothing to disk.
  database.change(author, (state, tx) => {
    if tx.user_id != session.station { panic("a session is for the station that signed in") }
    tx.allow_when_full()
    session.sign_in(edit state)
  })

  var reply: List<Text> = ["= station {session.station}"]
  loop {
    line = ask(edit connection, reply + session.prompt(database.state()), session) else return
    reply = respond(edit session, author, line) catch Refusal(refusal) { ["! {refusal.reason}"] }
  }
}

fn respond(edit session: Session, author: rules.Actor<Text>, line: Str) -> List<Text> {
  request = session.parse(line, Clock.now())

  // A change may be run again or discarded, so it works on a copy of the session.
  (next, reply) = database.change(author, (state, tx) => {
    if tx.user_id != session.station { panic("a session is for the station that signed in") }
    var next = copy session
    reply = next.apply(edit state, request)
    (next, reply)
  })

  session = next
  reply
}

pub fn send_goodbye(socket: net.Conn, reason: listener.EndReason) {
  match reason {
    :full => _ = Net.write(socket, "! busy: try again later\r\n")
    :idle => _ = Net.write(socket, "! timed out\r\n")
    :too_long => _ = Net.write(socket, "! line too long\r\n")
    :draining => _ = Net.write(socket, "! shutting down\r\n")
    :stopped(_) | :closed | :aborted => {}
  }
}
