import system { FakeLog, FakeStdout }

test "the tour shows the shapes, the refusal and the loot table" {
  var stdout = FakeStdout.new()
  code = with Console = edit stdout, Log = FakeLog.new() { main() }
  expect code == 0

  printed = stdout.out.utf8_lossy()
  expect printed.contains("plain dice     20.00%        5.0       4          21        -\n")
  expect printed.contains("the nearest workable rate is 0.1\n")
  expect printed.contains("legendary   1.60%      0.00%       62.5      76          83       90\n")
  expect printed.contains("\nCyd  ")
}
