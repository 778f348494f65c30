import system { FakeLog, FakeStdout }

test "the demo tells the story of its four nights" {
  var stdout = FakeStdout.new()
  code = with Console = edit stdout, Log = FakeLog.new() { main() }
  expect code == 0
  expect stdout.out.utf8_lossy() == """
    Night 1
      #0 is 1, #1 is 2, #2 is 3
      1 appeared
      2 appeared
      3 appeared
    Night 2
      #7 is 3, #3 is 1, #5 is 2
      nothing changed
    Night 3
      #1 is 1, #2 is 4, #0 is 2, #9 is 3, #4 is 5
      1 split into 1, 4
      5 appeared
      hal moved from 2 to 3
    Night 4
      #2 is 1, #8 is 2, #1 is 3
      5 dissolved
      2, 4 merged into 2
    Segment 1 of night 1 is now in [1, 2]
    Segment 2 comes from [1, 4]

    """
}
