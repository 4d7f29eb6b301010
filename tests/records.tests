// Users build these records and take them apart, so a change to their fields can break a program.
import soundness { Escape, Loose, Report, Reversal, check }
import ./helpers/ranges { Range, range, ranges }

test "an operation's findings can be taken apart without a `..`" {
  report = check(ranges(0, 1), ranges(0, 2), x => [x], a => range(a.high, 2))
  expect report.escapes is [Escape { summaries: _, answer: _, inputs: 0, result: 0 }]
  expect report.loose[0] is Loose { summaries: _, answer: _, tighter: _, needless: 1, surplus: 2 }
  expect report.reversals[0] is Reversal {
    summaries: _,
    answer: _,
    vaguer: _,
    vaguer_answer: _,
    dropped: 0,
    is_strictly_sharper: true,
  }
}

test "a report on one part has nothing in the fields for several parts or outcomes" {
  (point, answer) = (range(0, 0), range(0, 1))
  expected = Report {
    escapes: List<Escape<Int, Range, Int, Range>>(),
    loose: [Loose { summaries: point, answer, tighter: point, needless: 1, surplus: 1 }],
    combinations: 1,
    combinations_checked: 1,
    results_held: 1,
    values_allowed: 2,
    tried_every_vaguer_input: true,
  }

  expect check(ranges(0, 0), ranges(0, 1), x => [x], _ => answer) == expected
  expect expected.precision_lost() == 0.5
}
