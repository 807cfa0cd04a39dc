import system { FakeLog, FakeStdout }

test "the demo describes its zones, and shows a refusal" {
  var stdout = FakeStdout.new()
  code = with Console = edit stdout, Log = FakeLog.new() { main() }
  expect code == 0

  output = stdout.out.utf8_lossy()
  expect output.starts_with("A".repeat(72))
  expect output.contains("all within 28.0 degrees of 90.0, 0.0\n")
  expect output.ends_with("""
    Pacific to Hawaii: contains
    Bering to Arctic: overlapping
    Arctic to Pacific: apart
    Arctic to Not the Pacific: within
    Refused: edge 1 of loop 0 joins opposite points, so it needs a point in between

    """)
}
