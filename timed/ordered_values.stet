// Checks the identity on 4,096 upper bounds, with the values listed upward, downward and shuffled.
// Each has to be made and checked within 10 seconds.
import random
import soundness { Domain, check }
import tasks

fn holds(bound: Int, value: Int) -> Bool { 0 <= value <= bound }

fn describe(values: [Int]) -> Text {
  bounds = Domain.new(values, values.sorted(), holds)
  check(bounds, bounds, x => [x], a => a, 9_000_000).describe()
}

fn main() -> u8 {
  upward = List.filled_by(4096, i => i)
  var shuffled = copy upward, rng = random.new(0)
  rng.shuffle(edit shuffled)
  for values in [upward, upward.reversed(), shuffled] {
    Console.print("the values that start with {values[..3]}")
    text = tasks.isolated(limits: tasks.Limits { cpu: :total(10s) }, () => describe(values))
    Console.print(text)
    if text != "safe: checked 4,096 of 4,096 combinations in full\nprecision lost: 0.0%" {
      return 1
    }
  }

  0
}
