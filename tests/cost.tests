// The budget only counts calls of the operation, so these tests limit the rest of the work.
import soundness { Domain, Pair, check }
import tasks
import ./ranges { in_range, range, ranges }

// A test measures this in steps, so it doesn't depend on the machine.
const limits = tasks.Limits { cpu: :total(500ms) }

test "a rare result outside the universe doesn't slow a check down" {
  wide = Domain.new(List.filled_by(300, i => i), [range(0, 299)], in_range)
  outputs = ranges(-30, 30)
  report = tasks.isolated(limits: limits, () => {
    check(
      Pair(wide, wide),
      outputs,
      ((x, y)) => [if x + y > 590 { 1000 } else { 0 }],
      _ => range(-1000, 1000),
    )
  })

  expect report.verdict() == :safe and report.loose.is_empty()
}
