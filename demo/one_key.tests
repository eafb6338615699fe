import system { FakeStdout }

with Stdout, Console = FakeStdout.new()

test "README.md's first example prints a press and a release" {
  expect main() == 0
  expect Stdout.out.utf8_lossy() == "key 3 down\nkey 3 up\n"
}
