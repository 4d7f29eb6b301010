test "each number is drawn exactly once" (size: u8, seed: Int) {
  var shuffle = Shuffle(size, random.new(seed)), drawn = List<Int>()
  while shuffle.draw() is some(number) { drawn.push(number) }
  expect drawn.sorted() == List.filled_by(size, i => i)
}

test "draws are spread over a huge range" {
  var shuffle = Shuffle(Int.max_value(), random.new(0))
  drawn = List.filled_by(100, _ => shuffle.draw() else panic("there are more than 100 numbers"))
  expect 30 <= drawn.count(number => number < Int.max_value() / 2) <= 70
}
