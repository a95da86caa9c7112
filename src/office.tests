import ./hours { Hour }

test "the feed comes in pages, with nothing skipped or repeated" {
  var all = Bulletins()
  for n in 0..101 { _ = all.issue("91643", :observation(Hour(n)), "x=") }

  first = respond(all, "FEED 0")
  expect first.size == 101 and first[0] == "> 1 OBS 1970-01-01T00 NEW x="
  expect first[99..] == ["> 100 OBS 1970-01-05T03 NEW x=", "= 100 of 101"]
  expect respond(all, "feed 100") == ["> 101 OBS 1970-01-05T04 NEW x=", "= 101 of 101"]
  expect respond(all, "feed 101") == ["= 101 of 101"]
  expect respond(all, "feed 102") == ["! the last bulletin is 101"]
  expect respond(all, each("feed -1", "feed", "obs 06")) == ["! try FEED 0, or QUIT"]
}
