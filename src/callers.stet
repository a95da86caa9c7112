// Who is on a connection. Each token in TOKENS belongs to a station or to the office.
import net
import settings
import server/auth_throttle
import server/config

// A WMO index number, such as 91643.
pub type Station = Text where it.size == 5 and it.bytes.all(c => c.is_digit())

pub type Caller = observer(Station) | office

fn named(name: Str) -> Caller? {
  if name == "office" { :office } else { :observer(try Station.of(name)) }
}

pub fn read_tokens() -> config.Tokens {
  tokens = config.tokens_from_env("TOKENS")
  if tokens.names().any(name => named(name) is none) {
    fail settings.invalid("TOKENS", "has a name that is neither five digits nor `office`")
  }

  tokens
}

// Returns none unless the line is LOGIN and a valid token.
pub fn sign_in(socket: net.Conn, line: Str, tokens: config.Tokens) -> Caller? {
  [command, token] = line.words().list() else return none
  if not command.equals_no_case_ascii("login") { return none }
  :valid(name) = auth_throttle.verify_token_text(socket, token, tokens) else return none
  named(name)
}
