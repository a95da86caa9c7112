fn read_at(text: Str, now: Str) -> Text? {
  parse(text, time.parse(now) else panic("that's a time"))?.label()
}

test "a bare hour is the latest one, and begins a quarter of an hour early" {
  expect read_at("06", "2027-01-01T05:45:00Z") == "2027-01-01T06"
  expect read_at("6", "2027-01-01T05:44:59Z") == "2026-12-31T06"
  expect read_at("00", "2026-12-31T23:50:00Z") == "2027-01-01T00"
}

test "a full time is read as it's written" {
  expect read_at("2024-02-29T23", "2027-01-01T00:00:00Z") == "2024-02-29T23"
  expect read_at("1969-12-31t18", "2027-01-01T00:00:00Z") == "1969-12-31T18"
}

test "anything else isn't an hour" {
  text = each("", "24", "-1", "T06", "2027-02-29T06", "2027-01-08", "2027-01-08T", "0207-01-08T06")
  expect read_at(text, "2027-01-01T00:00:00Z") is none
}
