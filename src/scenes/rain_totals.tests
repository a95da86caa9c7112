// The totals that a rain period goes into, when it crosses 00 UTC or a month's end.
import server/scenarios
import ../main { with_server }
import ./steps { answer, enter, is_review, login, say, send_for_totals, whole }

with scenarios

fn report_rain(time: Str, rain: Str) -> List<Text> {
  expect is_review(enter("a", time, "rain {rain}"))
  send_for_totals()
}

fn correct_rain(time: Str, rain: Str) -> Text { answer("a", "correct {whole(time)}; rain {rain}") }

// ## Days

test "a storm's rain over 00 UTC is in its month's total, and in neither day's" {
  with_server(() => {
    _ = login("a")
    for (time, rain) in [("01T06", "2 6h"), ("01T12", "5 6h"), ("01T18", "30 6h")] {
      expect report_rain(time, rain) == []
    }

    expect enter("a", "02T06", "rain 120 12h").contains(" 61202 ")
    expect send_for_totals() == ["DAY 2026-03-01 NEW 91643 82006 00370 99999="]
    expect report_rain("03T00", "10 18h") == ["DAY 2026-03-02 NEW 91643 82006 00100 99999="]
    expect report_rain("2026-04-01T00", "/")
      == ["DAY 2026-03-31 NEW 91643 8/024=", "MONTH 2026-03 NEW 91643 82696 01670="]

    expect enter("a", "02T00", "rain 120.1 6h").contains("\n= retake: rain\n")
    expect is_review(say("a", "70 6h"))
    expect send_for_totals() == ["DAY 2026-03-01 COR1 91643 82000 01070="]
    expect is_review(correct_rain("02T06", "125 12h"))
    expect send_for_totals() == ["MONTH 2026-03 COR1 91643 82696 01720="]
  })
}

test "four dry days each get a bulletin, and are reissued when the period is corrected" {
  with_server(() => {
    _ = login("a")
    expect enter("a", "05T00", "rain 0 96h").contains(" 60000 702// 333 86920 555 90096=\n")
    expect send_for_totals() == [1, 2, 3, 4].map(day => "DAY 2026-03-0{day} NEW 91643 80000=")
    expect correct_rain("05T00", "40 48h").contains(" 60400 702// 333 86920 555 90048=\n")
    expect send_for_totals() == [
      "DAY 2026-03-01 COR1 91643 8/024=",
      "DAY 2026-03-02 COR1 91643 8/024=",
      "DAY 2026-03-03 COR1 91643 8/024 99999=",
      "DAY 2026-03-04 COR1 91643 8/024 99999=",
    ]
  })
}

test "a day is reissued when rain is found to cross its end" {
  with_server(() => {
    _ = login("a")
    expect report_rain("02T00", "10 12h") == ["DAY 2026-03-01 NEW 91643 82012 00100="]
    expect report_rain("02T06", "50 12h") == ["DAY 2026-03-01 COR1 91643 82012 00100 99999="]
  })
}

// ## Months

const month_warning =
  "\n= the rain crosses the end of a month, so it counts in neither month's total\n"

test "rain over a month's end counts in neither month, but a 0 counts in both" {
  with_server(() => {
    _ = login("a")
    expect not enter("a", "2026-04-01T06", "rain 0 18h").contains(month_warning)
    expect send_for_totals()
      == ["DAY 2026-03-31 NEW 91643 80012=", "MONTH 2026-03 NEW 91643 80732="]
    expect correct_rain("2026-04-01T06", "trace 18h").count(month_warning) == 1
    expect send_for_totals()
      == ["DAY 2026-03-31 COR1 91643 8/024 99999=", "MONTH 2026-03 COR1 91643 8/744 99999="]
    expect report_rain("2026-05-01T00", "5 6h") == [
      "DAY 2026-04-01 NEW 91643 8/024 99999=",
      "DAY 2026-04-30 NEW 91643 82018 00050=",
      "MONTH 2026-04 NEW 91643 82714 00050 99999=",
    ]
  })
}

test "a period that only touches a month's end brings no warning" {
  with_server(() => {
    _ = login("a")
    (time, rain, is_warned) =
      each(("01T00", "5 240h", false), ("11T00", "5 240h", false), ("10T18", "5 240h", true))
    review = enter("a", time, "rain {rain}")
    expect is_review(review) and review.contains(month_warning) == is_warned
  })
}
