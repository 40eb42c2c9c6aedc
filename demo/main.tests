import system { FakeLog, FakeStdout }

test "the letter turns new at the fourth write, and never shows half of each" {
  var stdout = FakeStdout.new()
  code = with Console = edit stdout, Log = FakeLog.new() { main() }
  expect code == 0
  expect stdout.out.utf8_lossy().lines() == [
    "ejected after 0 writes, 0 reclaimed: Dear Aunt, thank you for the socks.",
    "ejected after 1 write, 0 reclaimed: Dear Aunt, thank you for the socks.",
    "ejected after 2 writes, 1 reclaimed: Dear Aunt, thank you for the socks.",
    "ejected after 3 writes, 1 reclaimed: Dear Aunt, thank you for the socks.",
    "ejected after 4 writes, 1 reclaimed: Dear Aunt, thank you for the lovely socks.",
    "aunt: 42 bytes",
  ]
}
