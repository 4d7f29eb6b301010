// Checks some operations that a query planner might have on ranges of integers. Each has a
// different flaw, apart from the first.
import soundness { Domain, Pair, check, check_narrowing, check_union }

data Range { low: Int, high: Int }

Range is Shown {
  fn text(self) -> Text { "[{@low}, {@high}]" }
}

fn holds(range: Range, value: Int) -> Bool { range.low <= value <= range.high }

// The integers from -limit to limit, every range of them, and any `others`.
fn ranges(limit: Int, others: [Range] = []) -> Domain<Int, Range> {
  values = List.filled_by(2 * limit + 1, i => i - limit)
  summaries =
    values.flat_map(low => values.filter(high => low <= high).map(high => Range { low, high }))
  Domain.new(values, summaries + others, holds)
}

fn add(a: Range, b: Range) -> Range { Range { low: a.low + b.low, high: a.high + b.high } }

// This forgets that a negative factor swaps the ends.
fn multiply(a: Range, b: Range) -> Range { Range { low: a.low * b.low, high: a.high * b.high } }

// This is exact for a range that crosses zero, and careless with the others.
fn absolute(a: Range) -> Range {
  if a.low < 0 < a.high { return Range { low: 0, high: max(-a.low, a.high) } }
  Range { low: 0, high: a.low.abs() + a.high.abs() }
}

// A comparison's summary is of another kind than its inputs'.
type Truth = yes | no | maybe

table allows(truth: Truth, value: Bool) -> Bool {
  :yes   | true  => true
  :no    | false => true
  :maybe | _     => true
  _      | _     => false
}

// This could also say no when the ranges just touch.
fn less_than(a: Range, b: Range) -> Truth {
  if a.high < b.low { :yes } else if a.low > b.high { :no } else { :maybe }
}

// What's known of x and y in each branch of `if x < y`. This forgets to narrow y.
fn narrow_less(x: Range, y: Range, outcome: Bool) -> (Range, Range) {
  if outcome {
    (Range { ..x, high: min(x.high, y.high - 1) }, y)
  } else {
    (Range { ..x, low: max(x.low, y.low) }, y)
  }
}

// Like an addition, this gives nothing if either side is empty, which is wrong for a union.
fn union(a: Range, b: Range) -> Range {
  if a.low > a.high or b.low > b.high { return Range { low: 1, high: 0 } }
  Range { low: min(a.low, b.low), high: max(a.high, b.high) }
}

fn main() {
  one = ranges(3)
  two = Pair(one, one)

  // Precision is measured on the output's values, so those reach as far as the results do.
  wide = ranges(9)
  truths = Domain<Bool, Truth>.new([false, true], Truth.all, allows)

  sums = check(two, wide, ((x, y)) => [x + y], ((a, b)) => add(a, b))
  Console.print("add is {sums.describe(examples: 1)}\n")

  products = check(two, wide, ((x, y)) => [x * y], ((a, b)) => multiply(a, b))
  Console.print("multiply is {products.describe(examples: 1)}\n")

  sizes = check(one, wide, x => [x.abs()], absolute)
  Console.print("absolute is {sizes.describe(examples: 1)}\n")

  comparisons = check(two, truths, ((x, y)) => [x < y], ((a, b)) => less_than(a, b))
  Console.print("less_than is {comparisons.describe(examples: 1)}\n")

  // With a range that holds nothing, an impossible branch that's overlooked is reported as loose.
  or_empty = ranges(3, [Range { low: 1, high: 0 }])
  branches = check_narrowing(
    Pair(or_empty, or_empty),
    ((x, y)) => [x < y],
    ((a, b), outcome) => narrow_less(a, b, outcome),
  )
  Console.print("narrow_less is {branches.describe(examples: 1)}\n")

  Console.print("union is {check_union(or_empty, union).describe(examples: 1)}")
}
