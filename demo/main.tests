import system { FakeLog, FakeStdout }

test "the demo widens for a 16-bit int, and names what doesn't fit" {
  var stdout = FakeStdout.new()
  code = with Console = edit stdout, Log = FakeLog.new() { main() }
  printed = stdout.out.utf8_lossy()
  expect code == 0
  expect printed.contains("\nfloor_div_by_pos_long(((long)(reading - 500)) * gain, 64L)\n")
  expect printed.ends_with(
    "no type is wide enough for floor_div((reading - 500) * gain, 64) * 10000000, "
      + "which needs -19930000000..=20830000000\n"
  )
}
