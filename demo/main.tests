import system { FakeLog, FakeStdout }

test "the last four tries can be played and trimmed at full time" {
  var stdout = FakeStdout.new()
  code = with Console = edit stdout, Log = FakeLog.new() { main() }
  expect code == 0
  printed = stdout.out.utf8_lossy()
  expect printed.count("Try!") == 6
    and printed.count("Refused") == 2
    and printed.count("Played") == 4
  expect printed.contains("Booked clip 1, to 1:43.")
  expect printed.count("The celebration is over. Saved clip 1, 1:20 to 1:43.") == 1
  expect printed.contains("Full time. Live history is 59 s")
  expect printed.contains("Played clip 3, 4:04 to 4:20: 425 pictures and 425 sounds.")
  expect printed.count("Trimmed") == 4 and printed.contains("Trimmed it to clip 7, 4:14 to 4:20.")
  expect printed.ends_with("clips may pin 26 more chunks.\n")
}
