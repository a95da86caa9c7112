// Who is on a connection. Each token in TOKENS belongs to a station or to the office.
import net
import settings
import server/auth
import server/auth_throttle
import server/config
import server/rules

// A WMO index number, such as 91643.
pub type Station = Text where it.size == 5 and it.bytes.all(c => c.is_digit())

type Role = observer(Station) | office

// `author` is the token's owner, whom the store names to `State.rules`.
pub type Caller = observer(station: Station, author: rules.Actor<Text>) | office

fn named(name: Str) -> Role? {
  if name == "office" { :office } else { :observer(try Station.of(name)) }
}

pub fn read_tokens() -> config.Tokens {
  tokens = config.tokens_from_env("TOKENS")
  if tokens.names().any(name => named(name) is none) {
    fail settings.invalid("TOKENS", "has a name that is neither five digits nor `office`")
  }

  tokens
}

// Returns none unless the line is LOGIN and a valid token.
pub fn sign_in(socket: net.Conn, line: Str, tokens: config.Tokens) -> Caller? {
  [command, token] = line.words().list() else return none
  if not command.equals_no_case_ascii("login") { return none }
  :valid(name) = auth_throttle.verify_token_text(socket, token, tokens) else return none
  :observer(station) = try named(name) else return :office

  // The throttle gives only a name, and the store needs a proof of it.
  owner = try auth.verify_token_text(token, tokens)
  :observer(station, rules.verified_user(owner.with_stamp("")))
}
