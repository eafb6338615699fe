import system { FakeEnv, FakeLog, FakeStdout }

with Env = FakeEnv.new(), Stdout, Console = FakeStdout.new(), Log = FakeLog.new()

test "the visitor is refused, and then let in" {
  expect main() == 0
  expect Stdout.out.utf8_lossy() == "refused\nopened\n"
}

test "a key that the panel doesn't have ends the demo before any verdict" {
  Env.arguments = ["25X0#"]
  expect main() == 2
  expect Log.lines == ["the panel only has the keys 0 to 9, A to D, * and #"]
  expect Stdout.out.is_empty()
}
