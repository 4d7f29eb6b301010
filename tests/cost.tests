// The budget only counts calls of the operation, so these tests limit the rest of the work.
import random
import soundness { Domain, Pair, check }
import tasks
import ./helpers/ranges { Range, all_ranges, in_range, is_within, one_range, range, ranges }

// A test measures this in steps, so it doesn't depend on the machine.
const limits = tasks.Limits { cpu: :total(500ms) }

test "a rare result outside the universe doesn't slow a check down" {
  wide = one_range(300)
  outputs = ranges(-30, 30)
  report = tasks.isolated(limits: limits, () => {
    check(
      Pair(wide, wide),
      outputs,
      ((x, y)) => [if x + y > 590 { 1000 } else { 0 }],
      _ => range(-1000, 1000),
    )
  })

  expect report.verdict() == :safe and report.loose.is_empty()
}

// The values from 0 to `top`, and the ranges from 0 to each multiple of `stride`.
fn nested(top: Int, stride: Int) -> Domain<Int, Range> {
  summaries = List.filled_by(top / stride, i => range(0, (i + 1) * stride))
  Domain.new(List.filled_by(top + 1, i => i), summaries, in_range)
}

test "summaries that one result rules out don't each cost a pass over the results" {
  (inputs, outputs) = (nested(100_000, 100_000), nested(400, 1))
  (late, rare) = (each(80_000, 100_000), each(400, 401))
  report = tasks.isolated(limits: limits, () => {
    check(inputs, outputs, x => [if x == late { rare } else { 0 }], _ => range(0, rare))
  })

  expect report.verdict() == :safe and report.loose.is_empty()
}

test "results that rule out one summary after another aren't gone through for each" {
  (inputs, outputs) = (nested(100_000, 100_000), nested(400, 1))
  report = tasks.isolated(limits: limits, () => {
    check(inputs, outputs, x => [x / 250], _ => range(0, 400))
  })

  expect report.verdict() == :safe and report.loose.is_empty()
}

test "summaries that one result rules out don't each cost a pass over their members" {
  (inputs, outputs) = (ranges(0, 19), nested(4000, 40))
  result = each(3960, 4000)
  report = tasks.isolated(limits: limits, () => {
    check(inputs, outputs, _ => [result], _ => range(0, 4000))
  })

  expect report.verdict() == :safe
  expect report.loose.size == if result < 4000 { report.combinations } else { 0 }
  expect report.loose.all(loose => loose.tighter == range(0, result))
}

test "a domain of nested summaries is quick to build" {
  bounds = tasks.isolated(limits: limits, () => nested(600, 1))
  expect check(ranges(7, 7), bounds, x => [x], _ => range(0, 9)).loose[0].tighter == range(0, 7)
}

type Overlap = nested | sliding | repeated

// Each of these holds at least 1,500 values.
fn overlapping(overlap: Overlap, index: Int) -> Range {
  match overlap {
    :nested => range(0, 1500 + index)
    :sliding => range(400 - 2 * index, 1999 - index)
    :repeated => range(0, 1500 + index % 5)
  }
}

test "building a domain doesn't go through the members that each two summaries share" {
  overlap = each(Overlap.all)
  summaries = List.filled_by(200, index => overlapping(overlap, index))
  values = List.filled_by(2000, i => i)
  expect tasks.isolated(limits: limits, () => Domain.new(values, summaries, in_range)) succeeds
}

type Listing = upward | downward | shuffled

fn listed<T: Owned + Copy>(take items: List<T>, listing: Listing, seed: Int) -> List<T> {
  var rng = random.new(seed)
  match listing {
    :upward => {}
    :downward => items.reverse()
    :shuffled => rng.shuffle(edit items)
  }

  items
}

test "a domain is as quick to build whichever values it has" (
  seed: Int,
  listing: Listing,
  has_order: Bool,
) {
  // These are 1,176 ranges, and a pass over their pairs takes well under the limit.
  summaries = listed(all_ranges(0, 47), listing, seed)
  var rng = random.new(seed)
  values = List.filled_by(1 << rng.below(6), _ => rng.below(48))
  expect tasks.isolated(limits: limits, () => {
    if has_order {
      Domain.new(values, summaries, in_range, is_within)
    } else {
      Domain.new(values, summaries, in_range)
    }
  }) succeeds
}

// Its ranges wrap around if the low end is above the high one.
fn in_wrapping_range(bounds: Range, value: Int) -> Bool {
  if bounds.low <= bounds.high {
    in_range(bounds, value)
  } else {
    value >= bounds.low or value <= bounds.high
  }
}

type Family = upper_bounds | lower_bounds | around_a_point | wrapping

const value_count = 256

fn random_summaries(family: Family, seed: Int) -> List<Range> {
  var rng = random.new(seed)
  List.filled_by(value_count, _ => {
    (a, b) = (rng.below(value_count), rng.below(value_count))
    match family {
      :upper_bounds => range(0, a)
      :lower_bounds => range(a, value_count - 1)
      :around_a_point => range(a / 2, value_count / 2 + b / 2)
      :wrapping => range(a, b)
    }
  })
}

test "values in order take at most about twice as long as shuffled ones" (seed: Int) {
  set_time_limit(120s)
  (family, listing) = (each(Family.all), each(Listing.all))
  values = listed(List.filled_by(value_count, i => i), listing, seed)
  domain = Domain.new(values, random_summaries(family, seed), in_wrapping_range)

  // This is about twice what the slowest family takes with its values shuffled.
  report = tasks.isolated(limits: tasks.Limits { cpu: :total(30ms) }, () => {
    check(domain, domain, x => [x], a => a)
  })

  expect report.verdict() == :safe and report.loose.is_empty()
}

test "the vaguer inputs that a check can't afford cost it nothing" {
  // The narrow ranges each have 300 vaguer ones, so there are 108 million steps between the pairs.
  summaries = List.filled(300, range(0, 0)) + List.filled(300, range(0, 1))
  crowded = Domain.new([0, 1], summaries, in_range)
  report = tasks.isolated(limits: limits, () => {
    check(Pair(crowded, crowded), ranges(0, 0), _ => [0], _ => range(0, 0), budget: 40_000)
  })

  expect report.combinations_checked > 5000 and not report.tried_every_vaguer_input
}

test "an answer's parts cost their sum, and not their product" {
  part = nested(1000, 100)
  two = Pair(part, part)
  all = range(0, 1000)

  // Each finding's tuple comes after a hundred billion that aren't ruled out.
  report = tasks.isolated(limits: limits, () => {
    check(
      ranges(0, 1),
      Pair(two, two),
      x => [((x, 1000), (1000, 1000))],
      a => ((range(0, 1000 + a.low - a.high), all), (all, all)),
    )
  })

  expect report.loose[0].needless == ((101, 0), (0, 0))
  expect report.reversals[0].dropped == ((1000, 0), (0, 0))
  expect report.reversals[0].is_strictly_sharper
}
