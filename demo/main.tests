import system { FakeLog, FakeStdout }

const expected: [u8] = embed "expected.txt"

test "the two homes get the same writes" {
  var stdout = FakeStdout.new()
  code = with Console = edit stdout, Log = FakeLog.new() { main() }
  expect code == 0
  printed = stdout.out.utf8_lossy()
  expect printed.starts_with("Period: 2027-06-10 20:00 to 2027-06-12 21:15\n\n")
  expect printed.ends_with("In the period, 0 of 176700 writes differed between the homes.\n")
  expect printed == expected.utf8_lossy()
}
