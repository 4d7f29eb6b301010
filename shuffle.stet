// Draws numbers in a random order without listing them, since there may be trillions.
import random

// A Fisher-Yates shuffle of 0..size that only stores the places whose number has been moved.
pub type Shuffle { size: Int, drawn: Int, moved: Map<Int, Int>, rng: random.Rng }

pub fn Shuffle.new(size: Int, take rng: random.Rng) -> Shuffle {
  Shuffle { size, drawn: 0, moved: Map(), rng }
}

// Returns a number that it hasn't returned before, or none once there aren't any.
pub fn Shuffle.draw(edit self) -> Int? {
  if @drawn >= @size { return none }
  place = @drawn + @rng.below(@size - @drawn)
  number = @moved.get(place) else place
  displaced = @moved.get(@drawn) else @drawn
  @moved[place] = displaced
  _ = @moved.swap_remove(@drawn)
  @drawn += 1
  number
}
