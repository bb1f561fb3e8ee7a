// What this process has cost so far. Unlike the clock, that hardly depends on what else is running.

import unix { Process }

pub fn peak_megabytes() -> Int {
  :ok(_, _, bytes) = Process.resource_usage() else panic("the usage can be read")
  bytes / 1_000_000
}

fn processor_micros() -> Int {
  :ok(user, system, _) = Process.resource_usage() else panic("the usage can be read")
  user + system
}

// Whether neither job takes over twice as long as the other, by their best turns. A busy machine
// can slow either, so they take more turns while they seem to be far apart.
pub fn take_as_long<E>(title: Str, job: fn() fails E, other: fn() fails E) -> Bool fails E {
  var first = Int.max_value(), second = Int.max_value()
  for turn in 0..6 {
    if turn >= 2 and is_within_twice(first, second) { break }
    start = processor_micros()
    job()
    middle = processor_micros()
    other()
    first = min(first, middle - start)
    second = min(second, processor_micros() - middle)
  }

  are_close(title, first, second, "us")
}

pub fn are_close(title: Str, cost: Int, other: Int, unit: Str) -> Bool {
  is_close = is_within_twice(cost, other)
  verdict = if is_close { "" } else { ", TOO FAR APART" }
  Console.print("{title}: {cost} {unit} against {other} {unit}{verdict}")
  is_close
}

fn is_within_twice(a: Int, b: Int) -> Bool { max(a, b) <= 2 * min(a, b) }
