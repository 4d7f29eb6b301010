// Bounding boxes, whose values are points and not numbers.
import soundness { Domain, Pair, check }
import ./helpers/ranges { Range, all_ranges, hull, in_range, negate, span }

data Point { x: Int, y: Int }
data Bounds { x: Range, y: Range }

fn in_bounds(bounds: Bounds, point: Point) -> Bool {
  in_range(bounds.x, point.x) and in_range(bounds.y, point.y)
}

fn boxes() -> Domain<Point, Bounds> {
  (line, sides) = (span(-1, 1), all_ranges(-1, 1))
  points = line.flat_map(x => line.map(y => Point { x, y }))
  Domain.new(points, sides.flat_map(x => sides.map(y => Bounds { x, y })), in_bounds)
}

fn turn(point: Point) -> List<Point> { [Point { x: -point.y, y: point.x }] }

test "a box that's turned the wrong way loses points" {
  expect check(boxes(), boxes(), turn, a => Bounds { x: negate(a.y), y: a.x }).verdict() == :safe
  expect check(boxes(), boxes(), turn, a => Bounds { x: a.y, y: negate(a.x) }).verdict() == :unsafe
}

fn around(a: Bounds, b: Bounds) -> Bounds { Bounds { x: hull(a.x, b.x), y: hull(a.y, b.y) } }

test "the box around two boxes is as tight as a box can be, even with the largest budget" {
  inputs = Pair(boxes(), boxes())
  report = check(inputs, boxes(), ((p, q)) => [p, q], ((a, b)) => around(a, b), budget: 1 << 56)
  expect report.verdict() == :safe and report.precision_lost() == 0.0
  expect report.reversals.is_empty()
}
