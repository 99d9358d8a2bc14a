import system { FakeLog, FakeStdout }

test "the report, worked by hand" {
  var stdout = FakeStdout.new()
  code = with Console = edit stdout, Log = FakeLog.new() { main() }
  expect code == 0
  expect stdout.out.utf8_lossy().lines() == [
    "The whole hole, above 0.5 g/t:",
    "  3.00 m at 2.922 g/t from 41.50 m",
    "  0.80 m at 5.100 g/t from 45.20 m",
    "  1.00 m at 1.250 g/t from 49.00 m",
    "From 42 m to 45.50 m:",
    "  2.50 m at 2.826 g/t from 42.00 m",
    "  0.30 m at 5.100 g/t from 45.20 m",
    "The whole hole, above 3 g/t:",
    "  0.50 m at 9.800 g/t from 44.00 m",
    "  0.80 m at 5.100 g/t from 45.20 m",
    "  1.00 m at 3.400 g/t from 41.50 m",
    "At least 2 m, with at most 1.5 m of waste in a row, cut to 8 g/t:",
    "  3.00 m at 2.622 g/t from 41.50 m",
    "    2.922 g/t uncut",
    "  2.00 m at 2.064 g/t from 45.20 m",
    "  2.00 m at 0.645 g/t from 48.00 m",
  ]
}
