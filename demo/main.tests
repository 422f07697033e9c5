import system { FakeLog, FakeStdout }

test "the test that rules out the most pages moves to the front" {
  var stdout = FakeStdout.new()
  with Console = edit stdout, Log = FakeLog.new() { main() }
  expect stdout.out.utf8_lossy().lines() == [
    "Before any traffic",
    `  skis tries topic(1), size(300, 250), has_url, url_contains("crash")`,
    "After boxes beside recipes, which suit pans",
    `  skis tries topic(1), size(300, 250), has_url, url_contains("crash")`,
    "After banners above sports reports, which suit flights",
    `  skis tries size(300, 250), topic(1), has_url, url_contains("crash")`,
    "After boxes beside a skiing accident, which suit no campaign",
    `  skis tries has_url, url_contains("crash"), size(300, 250), topic(1)`,
  ]
}
