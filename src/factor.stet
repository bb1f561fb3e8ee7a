// The kinds of factor, and which direction is favorable on each.

import ./case { Value }
import ./chains { is_listed, is_ordered_by_inclusion, is_ranking, leads_up, order_levels }
import ./errors { InvalidCase, InvalidSetup }
import ./lists { has_no_repeats }
import ./positions { Positions, is_subset }
import ./strength { Merit }
import ./tag_set { TagSet }
import ./vocabulary { Terms }

// One respect in which a case can be stronger or weaker than another.
pub type Factor { pub readonly name: Text, scale: Scale }
  claim if @scale is :partly_ranked(at_or_below) { is_ordered_by_inclusion(at_or_below) }

type Direction = more | less

type Scale =
  | number(favors: Direction)
  | flag(favors: Bool)
  | ranked(worst_to_best: Set<Text>)
  // For each level, the positions in this map of the levels that it's at least as good as.
  | partly_ranked(at_or_below: Map<Text, Positions>)
  | tags(favors: Direction, known: Set<Text>)

// A number of which more is favorable. Count fractions in a small unit, such as cents.
pub fn Factor.higher_is_better(name: Str) -> Factor {
  claim result.name == name
  claim every value: Value { result.accepts(value) == (value is :number(_)) }
  claim every a: Int {
    every b: Int { result.is_no_worse(:number(a), :number(b)) == (a >= b) }
  }

  Factor { name, scale: :number(:more) }
}

// A number of which less is favorable.
pub fn Factor.lower_is_better(name: Str) -> Factor {
  claim result.name == name
  claim every value: Value { result.accepts(value) == (value is :number(_)) }
  claim every a: Int {
    every b: Int { result.is_no_worse(:number(a), :number(b)) == (a <= b) }
  }

  Factor { name, scale: :number(:less) }
}

// A flag that counts in a case's favor.
pub fn Factor.yes_is_better(name: Str) -> Factor {
  claim result.name == name
  claim every value: Value { result.accepts(value) == (value is :flag(_)) }
  claim every a: Bool {
    every b: Bool { result.is_no_worse(:flag(a), :flag(b)) == (a or not b) }
  }

  Factor { name, scale: :flag(true) }
}

// A flag that counts against a case.
pub fn Factor.no_is_better(name: Str) -> Factor {
  claim result.name == name
  claim every value: Value { result.accepts(value) == (value is :flag(_)) }
  claim every a: Bool {
    every b: Bool { result.is_no_worse(:flag(a), :flag(b)) == (b or not a) }
  }

  Factor { name, scale: :flag(false) }
}

// Named levels, each more favorable than those before it.
pub fn Factor.ranked(name: Str, worst_to_best: [Text]) -> Factor fails InvalidSetup {
  claim succeeds == (not worst_to_best.is_empty() and has_no_repeats(worst_to_best))
  claim if succeeds {
    result.name == name and every value: Value {
      result.accepts(value) == (value is :level(level) and worst_to_best.has(level))
    }
  }

  claim if succeeds {
    every i, a in worst_to_best {
      every j, b in worst_to_best { result.is_no_worse(:level(a), :level(b)) == (i >= j) }
    }
  }

  if worst_to_best.is_empty() { fail :no_levels(name) }
  var levels = Set<Text>()
  for level in worst_to_best {
    if not levels.add(level) { fail :repeated_level(name, level) }
  }

  Factor { name, scale: :ranked(levels) }
}

// Named levels, of which only some pairs can be compared. Each chain lists levels from worst to
// best, and chains join wherever they share a level. A level that compares with no other gets a
// chain to itself.
pub fn Factor.partly_ranked(name: Str, chains: [List<Text>]) -> Factor fails InvalidSetup {
  claim succeeds == is_ranking(chains)
  claim if succeeds {
    result.name == name and every value: Value {
      result.accepts(value) == (value is :level(level) and is_listed(chains, level))
    }
  }

  claim if succeeds {
    every a: Text {
      every b: Text {
        if is_listed(chains, a) and is_listed(chains, b) {
          result.is_no_worse(:level(a), :level(b)) == leads_up(chains, b, a)
        }
      }
    }
  }

  Factor { name, scale: :partly_ranked(order_levels(name, chains)) }
}

// A case has any number of these tags, and each counts in its favor. It's at least as strong as
// another only if it has all of the other's tags.
pub fn Factor.more_tags_are_better(name: Str, tags: [Text]) -> Factor {
  claim result.name == name
  claim every value: Value {
    result.accepts(value) == (value is :tags(given) and every tag in given { tags.has(tag) })
  }

  claim every a: List<Text> {
    every b: List<Text> {
      result.is_no_worse(:tags(a), :tags(b)) == b.all(tag => a.has(tag))
    }
  }

  Factor { name, scale: :tags(:more, Set.of(tags)) }
}

// A case has any number of these tags, and each counts against it. It's at least as strong as
// another only if the other has all of its tags.
pub fn Factor.fewer_tags_are_better(name: Str, tags: [Text]) -> Factor {
  claim result.name == name
  claim every value: Value {
    result.accepts(value) == (value is :tags(given) and every tag in given { tags.has(tag) })
  }

  claim every a: List<Text> {
    every b: List<Text> {
      result.is_no_worse(:tags(a), :tags(b)) == a.all(tag => b.has(tag))
    }
  }

  Factor { name, scale: :tags(:less, Set.of(tags)) }
}

// Checks a value, and turns it into a merit.
internal fn Factor.merit_of(self, value: Value, terms: Terms) -> Merit fails InvalidCase {
  proved require @has_terms(terms)
  claim succeeds == @accepts(value)
  claim if succeeds { @has_merit(value, result, terms) }
  claim if fails reason { @fault_in(value) == reason }

  match @scale {
    :number(favors) => {
      :number(number) = value else fail :wrong_kind(@name, "a number")

      // Subtracting from -1 reverses the order, and unlike negation it can't overflow.
      :score(if favors == :more { number } else { -1 - number })
    }
    :flag(favors) => {
      :flag(flag) = value else fail :wrong_kind(@name, "a flag")
      :score(if flag == favors { 1 } else { 0 })
    }
    :ranked(levels) => {
      :level(level) = value else fail :wrong_kind(@name, "a level")
      :score(levels.position(level) else fail :unknown_level(@name, level))
    }
    :partly_ranked(at_or_below) => {
      :level(level) = value else fail :wrong_kind(@name, "a level")
      position = at_or_below.position(level) else fail :unknown_level(@name, level)
      if terms.levels.get(position) is some(shared) { return :level(position, shared) }
      :level(position, Frozen.of(at_or_below.value_at(position)))
    }
    :tags(favors, known) => {
      :tags(tags) = value else fail :wrong_kind(@name, "tags")
      present = number_tags(@name, known, tags, terms)
      if favors == :more { :advantages(present) } else { :drawbacks(present) }
    }
  }
}

// Adds a new precedent's value to the terms, and brings its merit up to date.
internal fn Factor.enroll(self, value: Value, edit merit: Merit, edit terms: Terms) {
  proved require @has_terms(terms), @has_merit(value, merit, terms)
  claim @has_terms(terms) and @has_merit(value, merit, terms) and terms.knows(value)
  claim terms.keeps_numbers_of(old terms)

  match merit {
    :score(_) => {}
    :level(position, at_or_below) => terms.levels[position] = at_or_below
    :advantages(present) | :drawbacks(present) => {
      has_new_tag = present.has(terms.new_tag_number())
      if not has_new_tag { return }

      // The new tags shared one number, and now each gets its own.
      :tags(tags) = value else never
      terms.tags.extend(tags)
      merit = @merit_of(value, terms) catch _ { never }
    }
  }
}

fn number_tags(factor: Str, known: Set<Text>, tags: [Text], terms: Terms) -> TagSet
    fails InvalidCase {
  proved require every tag in terms.tags { known.has(tag) }
  claim succeeds == every tag in tags { known.has(tag) }
  claim if succeeds { marks_tags(result, tags, terms) }
  claim if fails reason {
    tags.find_where(tag => not known.has(tag)) is some(at)
      and reason == :unknown_tag(factor, tags[at])
  }

  var numbers = List<Size>()
  for tag in tags {
    number = terms.tags.position(tag)
    if number is none and not known.has(tag) { fail :unknown_tag(factor, tag) }
    numbers.push(number else terms.new_tag_number())
  }

  TagSet.of(numbers)
}

// Whether a case may have this value.
pub spec fn Factor.accepts(self, value: Value) -> Bool {
  match @scale {
    :number(_) => value is :number(_)
    :flag(_) => value is :flag(_)
    :ranked(levels) => value is :level(level) and levels.has(level)
    :partly_ranked(at_or_below) => value is :level(level) and at_or_below.has(level)
    :tags(_, known) => value is :tags(tags) and every tag in tags { known.has(tag) }
  }
}

// What's wrong with a value, given that it isn't accepted.
internal spec fn Factor.fault_in(self, value: Value) -> InvalidCase? {
  opaque
  match (@scale, value) {
    (:number(_), _) => :wrong_kind(@name, "a number")
    (:flag(_), _) => :wrong_kind(@name, "a flag")
    (:ranked(_) | :partly_ranked(_), :level(level)) => :unknown_level(@name, level)
    (:ranked(_) | :partly_ranked(_), _) => :wrong_kind(@name, "a level")
    (:tags(_, known), :tags(tags)) =>
      :unknown_tag(@name, tags[try tags.find_where(tag => not known.has(tag))])
    (:tags(_, _), _) => :wrong_kind(@name, "tags")
  }
}

// What it means for `value` to be at least as favorable as `other`, without reference to merits.
pub spec fn Factor.is_no_worse(self, value: Value, other: Value) -> Bool {
  match (@scale, value, other) {
    (:number(:more), :number(a), :number(b)) => a >= b
    (:number(:less), :number(a), :number(b)) => a <= b
    (:flag(favors), :flag(a), :flag(b)) => a == b or a == favors
    (:ranked(levels), :level(a), :level(b)) =>
      levels.position(a) is some(high) and levels.position(b) is some(low) and high >= low
    (:partly_ranked(at_or_below), :level(a), :level(b)) => at_or_below.get(a) is some(under_a)
      and at_or_below.get(b) is some(under_b)
      and is_subset(under_b, under_a)
    (:tags(:more, _), :tags(a), :tags(b)) => every tag in b { a.has(tag) }
    (:tags(:less, _), :tags(a), :tags(b)) => every tag in a { b.has(tag) }
    else => false
  }
}

// Whether each set and each tag in the terms is this factor's.
internal spec fn Factor.has_terms(self, terms: Terms) -> Bool {
  (every tag in terms.tags { @scale is :tags(_, known) and known.has(tag) })
    and every position, set in terms.levels {
      @scale is :partly_ranked(at_or_below)
        and position < at_or_below.size
        and identical(at_or_below.value_at(position), set.value)
    }
}

internal spec fn Factor.has_merit(self, value: Value, merit: Merit, terms: Terms) -> Bool {
  match (@scale, value, merit) {
    (:number(:more), :number(number), :score(score)) => score == number
    (:number(:less), :number(number), :score(score)) => score == -1 - number
    (:flag(favors), :flag(flag), :score(score)) => score == if flag == favors { 1 } else { 0 }
    (:ranked(levels), :level(level), :score(score)) => levels.position(level) == score
    (:partly_ranked(at_or_below), :level(level), :level(position, set)) => at_or_below.position(
      level
    ) == position and identical(at_or_below.value_at(position), set.value)
    (:tags(:more, _), :tags(tags), :advantages(set)) =>
      @accepts(value) and marks_tags(set, tags, terms)
    (:tags(:less, _), :tags(tags), :drawbacks(set)) =>
      @accepts(value) and marks_tags(set, tags, terms)
    else => false
  }
}

// Whether `set` has the numbers of just these tags.
spec fn marks_tags(set: TagSet, tags: [Text], terms: Terms) -> Bool {
  every n: Int {
    set.marks(n) == any tag in tags { terms.number_of(tag) == n }
  }
}

internal proof fn merits_keep_order(
  factor: Factor,
  terms: Terms,
  a: Value,
  of_a: Merit,
  b: Value,
  of_b: Merit,
) {
  require factor.has_merit(a, of_a, terms), factor.has_merit(b, of_b, terms)
  require terms.knows(a) or terms.knows(b)

  claim of_a.dominates(of_b) == factor.is_no_worse(a, b)

  if a is :tags(mine)
      and b is :tags(theirs)
      and of_a is :advantages(my_set) | :drawbacks(my_set)
      and of_b is :advantages(their_set) | :drawbacks(their_set) {
    numbers_keep_inclusion(terms, mine, my_set, theirs, their_set)
    numbers_keep_inclusion(terms, theirs, their_set, mine, my_set)
  }
}

// Tags with no number of their own can't be told apart, so only one side may have any.
proof fn numbers_keep_inclusion(terms: Terms, a: [Text], of_a: TagSet, b: [Text], of_b: TagSet) {
  require marks_tags(of_a, a, terms), marks_tags(of_b, b, terms)
  require (every tag in a { terms.tags.has(tag) }) or every tag in b { terms.tags.has(tag) }

  claim of_a.includes(of_b) == every tag in b { a.has(tag) }

  prove every tag in b {
    of_b.marks(terms.number_of(tag)) and of_a.marks(terms.number_of(tag)) == a.has(tag)
  }
}

internal proof fn merit_carries_over(
  factor: Factor,
  value: Value,
  merit: Merit,
  terms: Terms,
  later: Terms,
) {
  require factor.has_merit(value, merit, terms), terms.knows(value), later.keeps_numbers_of(terms)

  claim factor.has_merit(value, merit, later) and later.knows(value)
}
