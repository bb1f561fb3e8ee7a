// The kinds of factor, and which direction is favorable on each.

import ./case { Value }
import ./errors { InvalidCase, InvalidSetup }
import ./strength { Merit }

// One respect in which a case can be stronger or weaker than another.
pub type Factor { pub readonly name: Text, scale: Scale }

type Direction = more | less

type Scale = number(favors: Direction) | flag(favors: Bool) | ranked(worst_to_best: Set<Text>)

// A number of which more is favorable. Count fractions in a small unit, such as cents.
pub fn Factor.higher_is_better(name: Str) -> Factor { Factor { name, scale: :number(:more) } }

// A number of which less is favorable.
pub fn Factor.lower_is_better(name: Str) -> Factor { Factor { name, scale: :number(:less) } }

// A flag that counts in a case's favor.
pub fn Factor.yes_is_better(name: Str) -> Factor { Factor { name, scale: :flag(true) } }

// A flag that counts against a case.
pub fn Factor.no_is_better(name: Str) -> Factor { Factor { name, scale: :flag(false) } }

// Named levels, each more favorable than those before it.
pub fn Factor.ranked(name: Str, worst_to_best: [Text]) -> Factor fails InvalidSetup {
  if worst_to_best.is_empty() { fail :no_levels(name) }
  var levels = Set<Text>()
  for level in worst_to_best {
    if not levels.add(level) { fail :repeated_level(name, level) }
  }

  Factor { name, scale: :ranked(levels) }
}

// Checks a value, and turns it into a merit.
internal fn Factor.merit_of(self, value: Value) -> Merit fails InvalidCase {
  claim succeeds == @accepts(value)
  claim if succeeds { @has_merit(value, result) }

  match @scale {
    :number(favors) => {
      :number(number) = value else fail :wrong_kind(@name, "a number")

      // Subtracting from -1 reverses the order, and unlike negation it can't overflow.
      :score(if favors == :more { number } else { -1 - number })
    }
    :flag(favors) => {
      :flag(flag) = value else fail :wrong_kind(@name, "a flag")
      :score(if flag == favors { 1 } else { 0 })
    }
    :ranked(levels) => {
      :level(level) = value else fail :wrong_kind(@name, "a level")
      :score(levels.position(level) else fail :unknown_level(@name, level))
    }
  }
}

// Whether a case may have this value.
pub spec fn Factor.accepts(self, value: Value) -> Bool {
  match @scale {
    :number(_) => value is :number(_)
    :flag(_) => value is :flag(_)
    :ranked(levels) => value is :level(level) and levels.has(level)
  }
}

// What it means for `value` to be at least as favorable as `other`, without reference to merits.
pub spec fn Factor.is_no_worse(self, value: Value, other: Value) -> Bool {
  match (@scale, value, other) {
    (:number(:more), :number(a), :number(b)) => a >= b
    (:number(:less), :number(a), :number(b)) => a <= b
    (:flag(favors), :flag(a), :flag(b)) => a == b or a == favors
    (:ranked(levels), :level(a), :level(b)) =>
      levels.position(a) is some(high) and levels.position(b) is some(low) and high >= low
    else => false
  }
}

internal spec fn Factor.has_merit(self, value: Value, merit: Merit) -> Bool {
  match (@scale, value, merit) {
    (:number(:more), :number(number), :score(score)) => score == number
    (:number(:less), :number(number), :score(score)) => score == -1 - number
    (:flag(favors), :flag(flag), :score(score)) => score == if flag == favors { 1 } else { 0 }
    (:ranked(levels), :level(level), :score(score)) => levels.position(level) == score
    else => false
  }
}

internal proof fn merits_keep_order(factor: Factor, a: Value, of_a: Merit, b: Value, of_b: Merit) {
  require factor.has_merit(a, of_a), factor.has_merit(b, of_b)

  claim of_a.dominates(of_b) == factor.is_no_worse(a, b)
}
