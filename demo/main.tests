import system { FakeLog, FakeStdout }

test "the demo corrects a tag, and doesn't guess at the ones that it can't" {
  var stdout = FakeStdout.new()
  code = with Console = edit stdout, Log = FakeLog.new() { main() }
  expect code == 0
  output = stdout.out.utf8_lossy()
  expect output.lines().last_items(5) == [
    "TTGACCAGGATTACA: TTGACCAG, then GATTACA",
    "TTGCCAGGATTACA: TTGACCAG (insert A at 3), then GATTACA",
    "ACGTACGAGATTACA: ACGTACGT (replace A with T at 7), then GATTACA or AGATTACA",
    "GACNNATCGATTACA: too damaged to be sure, though GACTGATC is closest",
    "NNNN: 12 tags are equally close",
  ]
}
