import system { FakeEnv, FakeLog, FakeStdout }

fn run(arguments: List<Text>) -> (u8, Text) {
  var stdout = FakeStdout.new()
  code = with Console = edit stdout, Log = FakeLog.new(), Env = FakeEnv { arguments } { main() }
  (code, stdout.out.utf8_lossy())
}

test "a seed always draws the same maze, and another seed draws another" {
  (code, svg) = run([])
  expect code == 0 and svg.starts_with("<svg") and not svg.contains("NaN")
  expect run(["1"]) == (0, svg)
  expect run(["2"]).1 != svg
}

test "a seed that isn't a number is refused" { expect run(["soon"]) == (2, "") }
