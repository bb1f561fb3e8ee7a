// A factor may have as many levels or tags as a real list of diagnoses has codes. Checks that the
// codes that no case uses don't change an audit's answers, or slow it down, and that repeated steps
// don't slow a setup. Times are only compared with each other, so the machine's speed doesn't
// matter.

import precedent { Case, Casebook, Factor, Precedent, Value }
import random { Rng }
import ./support/costs { check_peak_memory, check_time, peak_megabytes }

const code_count = 70_000
const grades: List<Text> = ["E", "D", "C", "B", "A"]

// The ways that a factor can order its codes.
type Shape = ranked | unrelated | general_is_worse | general_is_better | more_tags | fewer_tags

fn name_of(code: Int) -> Text { "code {code}" }

// A code, after the ever narrower groups that it's in.
fn path_to(code: Int) -> List<Text> {
  ["any", "chapter {code / 5000}", "block {code / 200}", "group {code / 10}", name_of(code)]
}

fn factor_of(shape: Shape, codes: [Int]) -> Factor {
  names = codes.map(name_of)
  match shape {
    :ranked => Factor.ranked("diagnosis", names)
    :unrelated => Factor.partly_ranked("diagnosis", names.map(name => List.filled(1, name)))
    :general_is_worse => Factor.partly_ranked("diagnosis", codes.map(path_to))
    :general_is_better =>
      Factor.partly_ranked("diagnosis", codes.map(code => path_to(code).reversed()))
    :more_tags => Factor.more_tags_are_better("diagnosis", names)
    :fewer_tags => Factor.fewer_tags_are_better("diagnosis", names)
  }
}

fn draw_value(shape: Shape, codes: [Int], edit rng: Rng) -> Value {
  drawn = List.filled_by(3, _ => codes[rng.below(codes.size)])
  match shape {
    :ranked | :unrelated => :level(name_of(drawn[0]))
    :general_is_worse | :general_is_better => :level(path_to(drawn[0])[rng.below(5)])
    :more_tags | :fewer_tags => :tags(drawn.first_items(rng.below(4)).map(name_of))
  }
}

// The precedents only depend on the codes that are `used`.
fn book_of(shape: Shape, declared: [Int], used: [Int]) -> Casebook {
  var book = Casebook.new([factor_of(shape, declared), Factor.higher_is_better("need")], grades)
  var rng = random.new(1)
  for at in 0..2000 {
    need = rng.below(100)
    case =
      Case.new().with_value("diagnosis", draw_value(shape, used, edit rng)).number("need", need)
    book.record_past("past {at}", case, grades[need / 20])
  }

  book
}

fn audit(book: Casebook, redundant: [Text]) {
  if not book.is_consistent() or book.redundant() != redundant { panic("the audit is wrong") }
}

fn set_up(chains: [List<Text>]) { _ = Factor.partly_ranked("diagnosis", chains) }

fn unused_codes_are_cheap(shape: Shape, codes: [Int]) -> Bool {
  used = codes.filter(code => code % 700 == 0)
  short = book_of(shape, used, used)
  long = book_of(shape, codes, used)
  redundant = short.redundant()
  check_time(
    "audit, {shape.name}",
    :a_few_times,
    () => audit(long, redundant),
    () => audit(short, redundant),
  )
}

// Chains that each start from the bottom repeat their first steps many times.
fn repeated_steps_are_cheap(codes: [Int]) -> Bool {
  stem: List<Text> = ["no complaint", "complaint", "examined", "referred"]
  in_full = codes.map(code => stem + [name_of(code)])
  var once = codes.map(code => stem.last_items(1) + [name_of(code)])
  once.insert(0, stem)
  check_time("setup, repeated steps", :a_few_times, () => set_up(in_full), () => set_up(once))
}

// A sitting's decisions are all held at once, before their level is known to the casebook.
fn sitting_is_small(codes: [Int]) -> Bool {
  var book = Casebook.new([factor_of(:general_is_better, codes)], grades)
  case = Case.new().level("diagnosis", "any")
  decisions = List.filled_by(20_000, at => Precedent { id: "new {at}", case, grade: "C" })
  before = peak_megabytes()
  book.enter_sitting(decisions)
  check_peak_memory("peak memory, after a sitting", before)
}

fn main() -> u8 {
  codes = List.filled_by(code_count, code => code)
  var verdicts: List<Bool> = [sitting_is_small(codes)]
  verdicts += Shape.all.map(shape => unused_codes_are_cheap(shape, codes))
  verdicts.push(repeated_steps_are_cheap(codes))
  if verdicts.has(false) { 1 } else { 0 }
}
