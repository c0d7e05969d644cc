import system { FakeLog, FakeStdout }

test "the demo prints its four examples" {
  var stdout = FakeStdout.new()
  code = with Console = edit stdout, Log = FakeLog.new() { main() }
  expect code == 0
  expect stdout.out.utf8_lossy().lines() == [
    "A clap and its echoes: [8, 0, 0, 0, 4, 0, 0, 0, 2, 0, 0, 0, 1]",
    "An echo with a knob:",
    "  at 2: [64, 0, 32]",
    "  turned to 3, which is 4 steps away: [8]",
    "  turned to 4, which is 7 steps away: [8]",
    "  turned to 5, which is 6 steps away: [13, 4, 7, 5.25, 3.5, 6.5, 2, 3.5, 2.625, 1.75]",
    "The next three days' sales: [12, 15, 11]",
    "A pipe:",
    "  in at 30 degrees, out at 20, 2.5 steps later",
    "  in at 40 degrees, out at 20, 3 steps later",
    "  in at 50 degrees, out at 20, 3.5 steps later",
    "  in at 60 degrees, out at 20, 4 steps later",
    "  in at 70 degrees, out at 25, 4.5 steps later",
    "  in at 80 degrees, out at 35, 4.5 steps later",
    "  in at 90 degrees, out at 45, 4.5 steps later",
    `  tap "far sensor" would need a discarded sample: delays from 0 to 5 are allowed`,
  ]
}
