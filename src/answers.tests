import ./readings { Observation }

test "every reading is read back as it was written" (reading: Reading) {
  var observation = Observation {}
  observation.set(reading)
  [field] =
    Field.all.filter(field => observation.get(field) is not none) else panic("one reading is set")
  expect parse(field, text(reading)) == reading

  observation.clear(field)
  expect observation == Observation {}
}

test "zero and a trace are different answers" {
  expect parse(:rain, each("0 6", "0.0 6h")) == :rain(Gauge { amount: :zero, quarters: 1 })
  expect parse(:rain, "trace 24h") == :rain(Gauge { amount: :trace, quarters: 4 })
  expect parse(:rain, "0.1 12") == :rain(Gauge { amount: :measured(0.1), quarters: 2 })
}

test "a rain period is any multiple of 6 hours up to 240" {
  for hours in 0..300 {
    expect (parse(:rain, "5 {hours}h") is not none) == (hours % 6 == 0 and 6 <= hours <= 240)
  }

  expect parse(:rain, each("5 06h", "5 +6h", "5 -6h", "5 h", "2500.1 240h")) is none
}

test "there are other ways to write some answers" {
  expect parse(:dry, "28") == :dry(28.0)
  expect parse(:wind, "calm") == :wind(0)
  expect parse(:weather, "heavy  rain") == :weather(:heavy_rain)
}

test "an impossible or unclear answer is refused, and never rounded" {
  expect parse(:dry, each("", "284", "60.1", "-30.1", "28.45", "28,4", "28 4", "nan")) is none
  expect parse(:pressure, each("101.3", "1100.1", "99999999999999999999")) is none
  expect parse(:wind, each("-1", "251", "4.5")) is none
  expect parse(:direction, "361") is none
  expect parse(:cloud, "9") is none
  expect parse(:rain, each("4.2", "0.04 6h", "-1 6h", "4.2 7h", "2500.1 24h", "6h")) is none
  expect parse(:layers, each("", "0 cu 600", "3 xx 600", "3 cu", "3 cu 600,")) is none
  expect parse(:layers, "1 st 100, 1 cu 600, 1 sc 900, 1 ac 3000, 1 ci 9000") is none
}

test "no text makes the parser panic" (field: Field, typed: Text) { _ = parse(field, typed) }
