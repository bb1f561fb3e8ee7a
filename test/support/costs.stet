// Checks what one job costs against another, so that the machine's speed doesn't matter. Times are
// the processor's, which hardly depend on what else is running.

import unix { Process }

// Use `:about_the_same` for one call on two inputs whose difference shouldn't matter, and
// `:a_few_times` where the job may do more work than its baseline. A busy machine can slow either,
// so each is timed by its best turn, and they take more turns while they seem to miss the limit.
pub table Limit  | fewest_turns: Int | most_turns: Int {
  about_the_same | 2                 | 6
  a_few_times    | 3                 | 3
}

fn Limit.allows(self, cost: Int, baseline: Int) -> Bool {
  match self {
    :about_the_same => cost <= 2 * baseline and baseline <= 2 * cost
    :a_few_times => cost <= 6 * baseline
  }
}

// Prints both times, and returns whether they're within the limit.
pub fn check_time<E>(title: Str, limit: Limit, job: fn() fails E, baseline: fn() fails E) -> Bool
    fails E {
  var best = Int.max_value(), best_baseline = Int.max_value()
  for turn in 0..limit.most_turns {
    if turn >= limit.fewest_turns and limit.allows(best, best_baseline) { break }
    best = min(best, micros_for(job))
    best_baseline = min(best_baseline, micros_for(baseline))
  }

  report(title, limit, best, best_baseline, "us")
}

// Prints the peak so far and an earlier one, and returns whether they're about the same.
pub fn check_peak_memory(title: Str, earlier_megabytes: Int) -> Bool {
  report(title, :about_the_same, peak_megabytes(), earlier_megabytes, "MB")
}

fn report(title: Str, limit: Limit, cost: Int, baseline: Int, unit: Str) -> Bool {
  is_allowed = limit.allows(cost, baseline)
  verdict = if is_allowed { "" } else { ", OUTSIDE THE LIMIT {limit.name}" }
  Console.print("{title}: {cost} {unit} against {baseline} {unit}{verdict}")
  is_allowed
}

pub fn micros_for<E>(job: fn() fails E) -> Int fails E {
  start = processor_micros()
  job()
  processor_micros() - start
}

fn processor_micros() -> Int {
  :ok(user, system, _) = Process.resource_usage() else panic("the usage can be read")
  user + system
}

pub fn peak_megabytes() -> Int {
  :ok(_, _, bytes) = Process.resource_usage() else panic("the usage can be read")
  bytes / 1_000_000
}

// Returns the size that the program's argument asks for. The gate gives none, and gets the default.
pub fn size_argument(default: Int) -> Int {
  [argument] = Env.args() else return default
  argument.to_int() else panic("the size isn't a number")
}
