test "a bad setup names what's wrong with it" {
  (error, message) = each(
    (InvalidSetup.no_grades, "there has to be at least one grade"),
    (InvalidSetup.repeated_grade("A"), "the grade 'A' is listed twice"),
    (InvalidSetup.repeated_factor("need"), "two factors are named 'need'"),
    (InvalidSetup.no_levels("need"), "the factor 'need' has no levels"),
    (InvalidSetup.repeated_level("need", "low"), "the factor 'need' ranks 'low' twice"),
    (
      InvalidSetup.circular_ranking("need", ["a", "b"]),
      "the factor 'need' ranks levels in a circle: 'a', 'b'",
    ),
  )

  expect error.text() == message
}

test "a bad case names what's wrong with it" {
  (error, message) = each(
    (InvalidCase.unknown_grade("Z"), "there is no grade 'Z'"),
    (InvalidCase.unknown_factor("luck"), "there is no factor 'luck'"),
    (InvalidCase.missing_factor("need"), "the case has no value for the factor 'need'"),
    (InvalidCase.wrong_kind("need", "a level"), "the factor 'need' needs a level"),
    (InvalidCase.unknown_level("need", "dire"), "the factor 'need' has no level 'dire'"),
    (InvalidCase.unknown_tag("skills", "art"), "the factor 'skills' has no tag 'art'"),
  )

  expect error.text() == message
}

expect InvalidId.taken("a").text() == "there is already a case 'a'"
expect InvalidId.not_in_force("a").text() == "no precedent 'a' is in force"

expect InvalidEntry.repeated_id("a").text() == "the precedent 'a' is listed twice"

expect InvalidEntry.does_not_fit("a", :unknown_grade("Z")).text()
  == "the precedent 'a' doesn't fit the setup: there is no grade 'Z'"

expect Refusal.needless_overruling("a").text()
  == "the decision can't overrule 'a', which it doesn't contradict"

expect RemovalRefusal.not_redundant(["a"]).text()
  == "the removal names 'a', which isn't marked redundant"

expect RemovalRefusal.not_redundant(["a", "b"]).text()
  == "the removal names 'a', 'b', which aren't marked redundant"

expect SettlementRefusal.leaves_contradiction(Contradiction { stronger: "a", weaker: "b" }).text()
  == "the settlement leaves a contradiction: a is at least as strong as b, but got a lower grade"

expect SettlementRefusal.needless_setting_aside("a").text()
  == "the settlement can't set aside 'a', which contradicts no precedent that stays"

expect InvalidProtection.protects_contradiction(Contradiction { stronger: "a", weaker: "b" }).text()
  == "two protected precedents contradict each other: a is at least as strong as b, but got a lower grade"
