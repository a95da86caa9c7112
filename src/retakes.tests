test "one reading that's in every conflict is blamed alone" {
  expect fewest([[:wet, :dry], [:max, :dry]]) == [:dry]
}

test "a tie goes to the likelier suspect" { expect fewest([[:wet, :dry]]) == [:wet] }

test "the reading in the most conflicts isn't always worth retaking" {
  conflicts: List<Suspects> = [
    [:dry, :wet],
    [:dry, :max],
    [:dry, :min],
    [:wet, :wind],
    [:max, :gust],
    [:min, :rain],
  ]
  expect fewest(conflicts) == [:wet, :max, :min]
}

test "no conflicts need no retakes" { expect fewest([]) == [] }

test "a retaken reading is passed over until one of its conflicts has no other to try" {
  conflicts: List<Suspects> = [[:cloud, :weather], [:rain, :weather], [:gust, :wind]]
  expect choose(conflicts, []) == [:weather, :gust]
  expect choose(conflicts, [:weather]) == [:cloud, :rain, :gust]
  expect choose(conflicts, [:weather, :cloud]) == [:weather, :gust]
  expect choose(conflicts, [:gust, :wind]) == [:gust, :weather]
}
