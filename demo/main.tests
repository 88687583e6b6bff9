import system { FakeLog, FakeStdout }

test "the demo hides the password, reuses an answer and refuses a bad request" {
  var stdout = FakeStdout.new()
  code = with Console = edit stdout, Log = FakeLog.new() { main() }
  expect code == 0
  expect stdout.out.utf8_lossy().lines() == [
    "allowed: $, -friends.*.phone, -profile.password",
    "request: profile, -profile.photos",
    "  the cache: misses profile",
    `  {"profile":{"name":"Ann"}}`,
    "request: profile.name",
    "  the cache: covered",
    `  {"profile":{"name":"Ann"}}`,
    "request: friends.*.name",
    "  the cache: misses friends.0.name",
    `  {"friends":[{"name":"Bo"},{"name":"Cy"}]}`,
    "request: friends[0]",
    "  refused: expected a comma at byte 7",
  ]
}
