import codec
import sha256
import system { FakeEnv, FakeLog, FakeStdout }

fn run(arguments: List<Text>) -> (u8, Text) {
  var stdout = FakeStdout.new()
  code = with Console = edit stdout, Log = FakeLog.new(), Env = FakeEnv { arguments } { main() }
  (code, stdout.out.utf8_lossy())
}

test "a seed always draws the same maze, and another seed draws another" {
  (code, svg) = run([])
  expect code == 0 and svg.starts_with("<svg") and not svg.contains("NaN")
  expect run(["1"]) == (0, svg)
  expect run(["2"]).1 != svg
}

test "the seed 7 draws the maze that it always has" {
  (code, svg) = run(["7"])
  expect code == 0 and svg.size == 33_857
  expect codec.hex(sha256.sha256(svg)).starts_with("5d2670c144e4d7ae")
}

test "any arguments but one seed are refused" {
  expect run(["soon"]) == (2, "")
  expect run(["-1"]) == (2, "")
  expect run(["1", "2"]) == (2, "")
}
