fn Factor.prefers(self, better: Value, worse: Value) -> Bool {
  high = @merit_of(better)
  low = @merit_of(worse)
  high.is_at_least(low) and not low.is_at_least(high)
}

test "numbers are ordered in the favorable direction, up to the ends of Int" {
  (small, large) = each((1, 2), (-1, 0), (Int.min_value(), Int.max_value()))
  expect Factor.higher_is_better("age").prefers(:number(large), :number(small))
  expect Factor.lower_is_better("cost").prefers(:number(small), :number(large))
}

test "a flag can count for a case or against it" {
  expect Factor.yes_is_better("insured").prefers(:flag(true), :flag(false))
  expect Factor.no_is_better("late").prefers(:flag(false), :flag(true))
}

test "levels are ordered as they were listed, and not by name" {
  need = Factor.ranked("need", ["low", "medium", "high"])
  expect need.prefers(:level("high"), :level(each("low", "medium")))
  expect need.prefers(:level("medium"), :level("low"))
}

test "a ranking needs levels, and has each of them once" {
  expect Factor.ranked("need", []) fails :no_levels("need")
  expect Factor.ranked("need", ["low", "high", "low"]) fails :repeated_level("need", "low")
}

test "a value has to fit its factor" {
  need = Factor.ranked("need", ["low", "high"])
  expect need.merit_of(:level("High")) fails :unknown_level("need", "High")
  expect need.merit_of(:number(1)) fails :wrong_kind("need", "a level")
  expect Factor.lower_is_better("cost").merit_of(:flag(true)) fails :wrong_kind("cost", "a number")
  expect Factor.no_is_better("late").merit_of(:number(0)) fails :wrong_kind("late", "a flag")
}
