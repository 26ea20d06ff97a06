import system { FakeLog, FakeStdout }

test "the demo finds that the drafts agree, and where the typo is" {
  var stdout = FakeStdout.new()
  code = with Console = edit stdout, Log = FakeLog.new() { main() }
  expect code == 0
  expect stdout.out.utf8_lossy() == """
    Ann has "the quick red fox", and Bo has "the quick red fox".
    Their handles are equal: true.
    The draft is still "the quick brown fox".
    Ann's text differs from it only in "brown".
    The song has 7,881,299,347,898,368 characters.
    A copy first differs at 5,000,000,000,000,000.
    In dictionary order, the song is less.
    All of that took 222 pieces.

    """
}
