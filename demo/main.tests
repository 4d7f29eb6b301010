import system { FakeLog, FakeStdout }

test "the demo finds each operation's flaw" {
  var stdout = FakeStdout.new()
  code = with Console = edit stdout, Log = FakeLog.new() { main() }
  expect code == 0
  expect stdout.out.utf8_lossy() == """
    add is safe: checked 784 of 784 combinations in full
    precision lost: 0.0%

    multiply is unsafe: checked 784 of 784 combinations in full
    escaped results: 531
      ([-3, -3], [-3, -2]) gives [9, 6], but (-3, -3) really gives 9
    vaguer inputs with sharper outputs: 446
      ([-3, -3], [-3, -3]) gives [9, 9], but the vaguer ([-3, -2], [-3, -3]) gives [9, 6], which rules out 9
    precision lost: 0.0%

    absolute is safe: checked 28 of 28 combinations in full
    loose answers: 12
      [-3, -3] gives [0, 6], but [3, 3] would do, which rules out 0
    vaguer inputs with sharper outputs: 12
      [-3, -3] gives [0, 6], but the vaguer [-3, -2] gives [0, 5], which rules out 6
    precision lost: 36.4%

    less_than is safe: checked 784 of 784 combinations in full
    loose answers: 84
      ([-3, -3], [-3, -3]) gives maybe, but no would do, which rules out true
    precision lost: 6.4%

    narrow_less is safe: checked 1,682 of 1,682 combinations in full
    loose answers: 448
      ([-3, -3], [-3, -2]) when true gives ([-3, -3], [-3, -2]), but ([-3, -3], [-2, -2]) would do, which rules out (-3, -3)
    precision lost: 12.4% (by part: 0.0%, 22.1%)

    union is unsafe: checked 841 of 841 combinations in full
    escaped results: 56
      ([1, 0], [-3, -3]) gives [1, 0], which loses -3
    precision lost: 0.0%

    """
}
