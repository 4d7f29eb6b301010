// Draws numbers in a random order without listing them, since there may be trillions.
import random

// A Fisher-Yates shuffle of 0..size that only stores the places whose number has been moved.
pub type Shuffle {
  pub readonly size: Int,
  pub readonly drawn: Int,
  moved: Map<Int, Int>,
  rng: random.Rng,
}
  claim @drawn >= 0 and every place in @drawn..@size { 0 <= (@moved.get(place) else place) < @size }
  claim every a in @drawn..@size {
    every b in @drawn..@size { a == b or (@moved.get(a) else a) != (@moved.get(b) else b) }
  }

pub fn Shuffle.new(size: Int, take rng: random.Rng) -> Shuffle {
  claim result.size == size and result.drawn == 0
  claim every number in 0..size { result.remains(number) }

  Shuffle { size, drawn: 0, moved: Map(), rng }
}

// Returns a number that it hasn't returned before, or none once there aren't any.
pub fn Shuffle.draw(edit self) -> Int? {
  // No number goes missing.
  claim every number: Int {
    if (old self).remains(number) { result == number or @remains(number) }
  }

  // No number comes twice.
  claim if result is some(number) { 0 <= number < @size and (old self).remains(number) }
  claim every number: Int {
    if @remains(number) { result != number and (old self).remains(number) }
  }

  claim (result is none) == (old @drawn >= @size)
  claim @size == old @size and @drawn == old @drawn + (if result is none { 0 } else { 1 })

  if @drawn >= @size { return none }
  place = @drawn + @rng.below(@size - @drawn)
  number = @moved.get(place) else place
  displaced = @moved.get(@drawn) else @drawn
  @moved[place] = displaced
  _ = @moved.swap_remove(@drawn)
  @drawn += 1
  number
}

pub spec fn Shuffle.remains(self, number: Int) -> Bool {
  any place in @drawn..@size { (@moved.get(place) else place) == number }
}

// A visit that tries all its real or vaguer inputs takes them in order, so it needs no shuffle.
pub inline fn shuffle_unless(tries_all: Bool, size: Int, seed: Int, stream: Int) -> Shuffle? {
  if tries_all { none } else { Shuffle(size, random.stream(seed, stream)) }
}

// The position of the input to try after `tried` others.
pub inline fn next_position(edit shuffle: Shuffle?, tried: Int) -> Int {
  edit order = shuffle else return tried
  order.draw() else panic("each call has an input")
}
