import system { FakeEnv, FakeStdout }

with Env = FakeEnv.new(), Stdout, Console = FakeStdout.new()

test "the visitor is refused, and then let in" {
  expect main() == 0
  expect Stdout.out.utf8_lossy() == "refused\nopened\n"
}
