// Compares a new case's value with a precedent's. `terms` has what earlier precedents enrolled.
fn Factor.is_at_least(self, value: Value, past: Value, take terms: Terms = Terms {}) -> Bool {
  var merit = @merit_of(past, terms)
  @enroll(past, edit merit, edit terms)
  @merit_of(value, terms).is_at_least(merit)
}

fn Factor.prefers(self, better: Value, worse: Value, terms: Terms = Terms {}) -> Bool {
  @is_at_least(better, worse, terms) and not @is_at_least(worse, better, terms)
}

test "numbers are ordered in the favorable direction, up to the ends of Int" {
  (small, large) = each((1, 2), (-1, 0), (Int.min_value(), Int.max_value()))
  expect Factor.higher_is_better("age").prefers(:number(large), :number(small))
  expect Factor.lower_is_better("cost").prefers(:number(small), :number(large))
}

test "a flag can count for a case or against it" {
  expect Factor.yes_is_better("insured").prefers(:flag(true), :flag(false))
  expect Factor.no_is_better("late").prefers(:flag(false), :flag(true))
}

test "levels are ordered as they were listed, and not by name" {
  need = Factor.ranked("need", ["low", "medium", "high"])
  expect need.prefers(:level("high"), :level(each("low", "medium")))
  expect need.prefers(:level("medium"), :level("low"))
}

test "a ranking needs levels, and has each of them once" {
  expect Factor.ranked("need", []) fails :no_levels("need")
  expect Factor.ranked("need", ["low", "high", "low"]) fails :repeated_level("need", "low")
}

test "a value has to fit its factor" {
  need = Factor.ranked("need", ["low", "high"])
  expect need.merit_of(:level("High"), Terms {}) fails :unknown_level("need", "High")
  expect need.merit_of(:number(1), Terms {}) fails :wrong_kind("need", "a level")
  expect Factor.lower_is_better("cost").merit_of(:flag(true), Terms {}) fails :wrong_kind(
    "cost",
    "a number",
  )
  expect Factor.no_is_better("late").merit_of(:number(0), Terms {}) fails :wrong_kind(
    "late",
    "a flag",
  )
}

fn Factor.cannot_compare(self, a: Value, b: Value, terms: Terms = Terms {}) -> Bool {
  not @is_at_least(a, b, terms) and not @is_at_least(b, a, terms)
}

test "chains join at shared levels, and leave other pairs unordered" {
  evidence = Factor.partly_ranked("evidence", [
    ["letter", "audit"],
    ["nothing", "letter"],
    ["nothing", "photo", "audit"],
    ["lost"],
  ])

  expect evidence.prefers(:level("audit"), :level(each("nothing", "letter", "photo")))
  expect evidence.cannot_compare(:level("letter"), :level("photo"))
  expect evidence.cannot_compare(:level("lost"), :level(each("nothing", "audit")))
  expect evidence.merit_of(:level("rumor"), Terms {}) fails :unknown_level("evidence", "rumor")
}

test "a partial ranking needs levels, and can't go in a circle" {
  expect Factor.partly_ranked("x", [[]]) fails :no_levels("x")
  expect Factor.partly_ranked("x", [["a", "a"]]) fails :circular_ranking("x", ["a"])
  expect Factor.partly_ranked("x", [["a", "b", "c"], ["c", "a", "d"]]) fails :circular_ranking(
    "x",
    ["a", "c", "b"],
  )
}

// Tries every set of steps between four levels, against Warshall's algorithm.
test "a level is above another exactly if a path of steps leads up to it" {
  for steps in 0..1 << 12 {
    var chains = List.filled_by(4, level => copy ["{level}"][..])
    var is_below = [[false; 4]; 4], bit = 0
    for low in 0..4 {
      for high in 0..4 {
        if low == high { continue }
        is_below[low][high] = (steps >> bit) & 1 == 1
        if is_below[low][high] { chains.push(["{low}", "{high}"]) }
        bit += 1
      }
    }

    expect_order(chains, transitive_closure(is_below))
  }
}

type Relation = [[Bool; 4]; 4]

fn transitive_closure(take is_below: Relation) -> Relation {
  for middle in 0..4 {
    for low in 0..4 {
      for high in 0..4 {
        if is_below[low][middle] and is_below[middle][high] { is_below[low][high] = true }
      }
    }
  }

  is_below
}

fn expect_order(chains: [List<Text>], is_below: Relation) {
  if [0, 1, 2, 3].any(level => is_below[level][level]) {
    var circle = List<Text>()
    _ = Factor.partly_ranked("x", chains) catch :circular_ranking("x", levels) { circle = levels }
    expect not circle.is_empty()
    for at, high in circle { expect chains.has([circle[(at + 1) % circle.size], high]) }
    return
  }

  factor = Factor.partly_ranked("x", chains)
  for low in 0..4 {
    for high in 0..4 {
      is_at_least = factor.is_at_least(:level("{high}"), :level("{low}"))
      expect is_at_least == (low == high or is_below[low][high])
    }
  }
}

test "tags can count for a case or against it" {
  skills = Factor.more_tags_are_better("skills", ["law", "math", "art"])
  expect skills.prefers(:tags(["art", "law"]), :tags(["law"]))
  expect skills.cannot_compare(:tags(["art", "law"]), :tags(["math"]))

  faults = Factor.fewer_tags_are_better("faults", ["late", "unsigned"])
  expect faults.prefers(:tags([]), :tags(["late"]))
  expect faults.cannot_compare(:tags(["unsigned"]), :tags(["late"]))
}

test "the order and repeats of tags don't matter, but their spelling does" {
  skills = Factor.more_tags_are_better("skills", ["law", "art"])
  expect skills.is_at_least(:tags(["art", "law", "art"]), :tags(["law", "art"]))
  expect skills.is_at_least(:tags(["law", "art"]), :tags(["art", "law", "art"]))
  expect skills.merit_of(:tags(["law", "arts"]), Terms {}) fails :unknown_tag("skills", "arts")
  expect skills.merit_of(:level("law"), Terms {}) fails :wrong_kind("skills", "tags")
}

// There are enough of these to fill more than two blocks of a TagSet, or two words of a BitSet.
fn many_names() -> List<Text> { List.filled_by(130, at => "name {at}") }

test "each of many tags is accepted, and counts" {
  tags = many_names()
  skills = Factor.more_tags_are_better("skills", tags)
  faults = Factor.fewer_tags_are_better("faults", tags)
  for at, tag in tags {
    // The tags before it are already in use, so it gets the number `at`.
    terms = Terms { tags: Set.of(tags[..at]) }
    expect skills.merit_of(:tags([tag]), terms) is :advantages(numbers) and numbers.has(at)

    expect skills.prefers(:tags([tag]), :tags([]), terms)
    expect faults.prefers(:tags([]), :tags([tag]), terms)
    for earlier in tags[..at] {
      expect skills.cannot_compare(:tags([tag]), :tags([earlier]), terms)
      expect faults.cannot_compare(:tags([tag]), :tags([earlier]), terms)
    }
  }
}

test "a long chain is linked from end to end" {
  levels = many_names()
  ladder = Factor.partly_ranked("ladder", [levels])
  for at, high in levels {
    for low in levels[..at] { expect ladder.prefers(:level(high), :level(low)) }
  }

  expect Factor.partly_ranked("ring", [levels + levels[..1]]) fails :circular_ranking("ring", _)
}
