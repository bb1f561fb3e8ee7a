fn rubric() -> Rubric {
  Rubric.new(
    [Factor.lower_is_better("cost"), Factor.yes_is_better("urgent")],
    ["no", "maybe", "yes"],
  )
}

fn strength_of(case: Case) -> Strength { rubric().strength_of(case, rubric().empty_vocabulary()) }

test "there is at least one grade, and no grade or factor is repeated" {
  expect Rubric.new([], []) fails :no_grades
  expect Rubric.new([], ["no", "yes", "no"]) fails :repeated_grade("no")
  twins = [Factor.lower_is_better("cost"), Factor.yes_is_better("cost")]
  expect Rubric.new(twins, ["yes"]) fails :repeated_factor("cost")
}

test "grades are ranked as they were listed" {
  expect rubric().rank_of("no") == 0 and rubric().rank_of("yes") == rubric().best_rank()
  expect rubric().rank_of("Yes") fails :unknown_grade("Yes")
}

test "a case's values can come in any order, and the last for a factor counts" {
  plain = Case.new().number("cost", 5).flag("urgent", true)
  revised = Case.new().flag("urgent", true).number("cost", 9).number("cost", 5)
  expect strength_of(plain) == strength_of(revised)
}

test "a case has to have exactly the rubric's factors" {
  case = Case.new().number("cost", 5)
  expect strength_of(case) fails :missing_factor("urgent")
  expect strength_of(case.flag("urgnet", true)) fails :unknown_factor("urgnet")
}
