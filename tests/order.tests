// Among the values from -1 to 1, [0, 99] looks tighter than [-1, 1], but it isn't.
import soundness { Domain, check }
import ./helpers/ranges { Range, in_range, is_within, range, ranges }

const values = [-1, 0, 1]
const summaries = [range(-1, 1), range(0, 99)]

fn by_members() -> Domain<Int, Range> { Domain.new(values, summaries, in_range) }
fn by_order() -> Domain<Int, Range> { Domain.new(values, summaries, in_range, is_within) }

test "a summary that reaches past the answer isn't tighter, if the author's order says so" {
  expect check(ranges(1, 1), by_members(), x => [x], _ => range(-1, 1)).loose.size == 1
  expect check(ranges(1, 1), by_order(), x => [x], _ => range(-1, 1)).loose.is_empty()
  expect check(ranges(1, 1), by_order(), x => [x], _ => range(-1, 99)).loose.size == 1
}

test "an input isn't vaguer than one that reaches past it, if the author's order says so" {
  expect check(by_members(), ranges(-1, 5), x => [x], a => a).reversals.size == 1
  expect check(by_order(), ranges(-1, 5), x => [x], a => a).reversals.is_empty()
}

// The vaguer input's answer drops -1, but gains values outside the universe.
fn slide(a: Range) -> Range {
  if a.low == a.high { range(-1, 1) } else { range(0, 99) }
}

test "an output that reaches past the other isn't strictly sharper, if the author's order says so" {
  unordered = check(ranges(0, 1), by_members(), x => [x], slide)
  ordered = check(ranges(0, 1), by_order(), x => [x], slide)
  expect unordered.reversals.map(each => each.is_strictly_sharper) == [true, true]
  expect ordered.reversals.map(each => each.is_strictly_sharper) == [false, false]
}

fn always_within(_narrow: Range, _wide: Range) -> Bool { true }

test "a mistaken order can't overrule the membership test" {
  outputs = Domain<Int, Range>.new([0, 1, 2, 3], [range(0, 1)], in_range, always_within)
  expect check(ranges(1, 1), outputs, x => [x], _ => range(1, 3)).loose.is_empty()
}
