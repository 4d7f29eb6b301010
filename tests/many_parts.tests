// Only an operation's inputs have to be numbered, so an answer can have any number of parts.
import soundness { Domain, Pair, check }
import ./ranges { Range, in_range, range, ranges }

fn four<T: Owned + Copy>(x: T) -> ((T, T), (T, T)) { ((x, x), (x, x)) }

test "an answer can have seven parts of 528 ranges each" {
  part = ranges(0, 31)
  two = Pair(part, part)
  outputs = Pair(Pair(two, two), Pair(two, part))
  report = check(part, outputs, x => [(four(x), ((x, x), x))], a => (four(a), ((a, a), a)))
  expect report.verdict() == :safe and report.combinations_checked == 528
  expect report.precision_lost_by_part() == List.filled(7, 0.0)
}

fn byte() -> Domain<Int, Range> {
  Domain.new(List.filled_by(256, i => i), [range(0, 0), range(0, 255)], in_range)
}

test "an answer can have eight parts of a byte each" {
  two = Pair(byte(), byte())
  outputs = Pair(Pair(two, two), Pair(two, two))
  report = check(byte(), outputs, x => [(four(x), four(x))], a => (four(a), four(a)))
  expect report.verdict() == :safe and report.combinations_checked == 2
  expect report.precision_lost_by_part() == List.filled(8, 0.0)
}
