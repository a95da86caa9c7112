// The office's side of the protocol, which only reads.
import ./bulletins { Bulletins }

const page_size = 100

pub const prompt = "? FEED last-number"

pub fn respond(bulletins: Bulletins, line: Str) -> List<Text> {
  last_seen = parse_feed(line) else return ["! try FEED 0, or QUIT"]
  if last_seen > bulletins.count() { return ["! the last bulletin is {bulletins.count()}"] }

  lines = bulletins.lines_after(last_seen, page_size)
  lines + ["= {last_seen + lines.size} of {bulletins.count()}"]
}

fn parse_feed(line: Str) -> Int? {
  [command, number] = line.words().list() else return none
  if command.equals_no_case_ascii("feed") { number.parse_digits(10) } else { none }
}
