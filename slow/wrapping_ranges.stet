// Adds 7 to the 65,536 wrapping ranges of a byte, with the values shuffled and then in order, which
// may take at most twice as long. It takes over a minute, so run it by hand, after `stet build`.
import random
import soundness { Domain, check }

data Range { low: u8, high: u8 }

Range is Shown {
  fn text(self) -> Text { "[{@low}, {@high}]" }
}

fn holds(range: Range, value: u8) -> Bool { value -% range.low <= range.high -% range.low }

fn time_check(values: [u8]) -> Duration {
  ends = values.sorted()
  ranges = Domain.new(values, ends.flat_map(low => ends.map(high => Range { low, high })), holds)
  start = Clock.monotonic()
  report = check(
    ranges,
    ranges,
    x => [x +% 7],
    a => Range { low: a.low +% 7, high: a.high +% 7 },
    9_000_000,
  )
  taken = Clock.monotonic() - start
  Console.print("the values that start with {values[0]} took {taken}\n{report.describe()}")
  if report.verdict() != :safe or not report.loose.is_empty() { panic("the answers are exact") }
  taken
}

fn main() -> u8 {
  upward = List.filled_by(256, i => u8(i))
  var shuffled = copy upward, rng = random.new(0)
  rng.shuffle(edit shuffled)
  limit = time_check(shuffled) * 2
  if time_check(upward) <= limit and time_check(upward.reversed()) <= limit { 0 } else { 1 }
}
