import system { FakeStdout }

test "the demo visits every layout, and costs the same each time" {
  var stdout = FakeStdout.new()
  with Console = edit stdout { main() }

  output = stdout.out.utf8_lossy()
  expect output.lines().filter(line => line.contains("ends as")) == [
    "Appending: ends as a flat array",
    "Serving a queue: ends as a ring",
    "Typing in one spot: ends as a gap buffer",
    "Inserting all over: ends as a chunked tree",
    "Reading: ends as a flat array",
  ]

  // Typing goes by way of a tree, which gets ahead while a gap buffer pays to move its gap.
  expect output.count("because") == 5
  expect output.contains("self-tuning                455,271\n")
}
