// Random domains for the models. A value is a number from 0 to 5, and a summary is any set of
// those, written as a mask.
import random
import soundness { Domain, Pair }

pub const value_count = 6
pub const mask_count = 1 << value_count

// A value for each input, or a mask for each.
pub type Row = List<Int>

// The author's `is_within`. Only `subset` is right, and `erratic` isn't even transitive.
pub type Order = absent | subset | ranked(Int) | erratic(Int)

fn agrees(order: Order, narrow: Int, wide: Int) -> Bool {
  match order {
    :absent => true
    :subset => (narrow & ~wide) == 0
    :ranked(salt) => (narrow ^ salt) <= (wide ^ salt)
    :erratic(salt) => {
      var rng = random.stream(salt, narrow * mask_count + wide)
      rng.chance(0.7)
    }
  }
}

// Each universe leaves out some values, which results and summaries may still have.
pub data Side { values: List<Int>, masks: List<Int>, order: Order }

pub fn in_mask(mask: Int, value: Int) -> Bool { ((mask >> value) & 1) == 1 }

pub fn random_side(edit rng: random.Rng, most_masks: Int) -> Side {
  var values = rng.sample(List.filled_by(value_count, i => i), 2 + rng.below(4))
  var masks = rng.sample(List.filled_by(mask_count, i => i), 1 + rng.below(most_masks))
  if rng.chance(0.2) { values.push(values[rng.below(values.size)]) }
  if rng.chance(0.2) { masks.push(masks[rng.below(masks.size)]) }
  salt = rng.below(mask_count)
  orders = [Order.absent, :absent, :subset, :ranked(salt), :erratic(salt)]
  Side { values, masks, order: orders[rng.below(orders.size)] }
}

pub fn Side.domain(self) -> Domain<Int, Int> {
  if @order is :absent { return Domain.new(@values, @masks, in_mask) }
  Domain.new(@values, @masks, in_mask, agrees(@order, _, _))
}

pub fn Side.members(self, mask: Int) -> List<Int> { @values.filter(value => in_mask(mask, value)) }
pub fn Side.is_within(self, a: Int, b: Int) -> Bool { @members(a).all(value => in_mask(b, value)) }

pub fn Side.is_tighter(self, a: Int, b: Int) -> Bool {
  @is_within(a, b) and not @is_within(b, a) and agrees(@order, a, b)
}

pub fn Side.is_one_step(self, a: Int, b: Int) -> Bool {
  @is_tighter(a, b) and not @masks.any(mask => @is_tighter(a, mask) and @is_tighter(mask, b))
}

// Every way to choose one item from each list.
pub fn product(lists: [List<Int>]) -> List<Row> {
  var rows: List<Row> = [[]]
  for list in lists { rows = rows.flat_map(row => list.map(item => row + [item])) }
  rows
}

// The combinations that are one step vaguer. Only a repeat in the input that changes adds to them.
pub fn steps_from(sides: [Side], masks: Row) -> List<Row> {
  var steps = List<Row>()
  for at, side in sides {
    for mask in side.masks.filter(mask => side.is_one_step(masks[at], mask)) {
      steps.push(masks[..at] + [mask] + masks[at + 1..])
    }
  }

  steps
}

type One = Domain<Int, Int>
type Two = Pair<One, One>

// These pair up the first few domains.
pub fn two(sides: [One]) -> Two { Pair(sides[0], sides[1]) }
pub fn three(sides: [One]) -> Pair<One, Two> { Pair(sides[0], two(sides[1..])) }
pub fn four(sides: [One]) -> Pair<Two, Two> { Pair(two(sides), two(sides[2..])) }

// A value or a mask, or a tuple of those in any nesting.
pub trait AsRow { row(self) -> Row }

pub Int is AsRow {
  fn row(self) -> Row { [self] }
}

type Both<Left, Right> = (Left, Right)

pub Both<Left: AsRow, Right: AsRow> is AsRow {
  fn row(self) -> Row { self.0.row() + self.1.row() }
}
