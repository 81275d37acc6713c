// Runs the main function of demo/ or bench/, in a test that says `with commands`.
import system { FakeEnv, FakeLog, FakeStdout }

with Env = FakeEnv.new(), Console = FakeStdout.new(), Log = FakeLog.new()

// Returns the exit code, and what this run printed.
pub fn run(main: fn() -> u8, args: List<Text>) -> (u8, Text) {
  Env.arguments = args
  Console.out = []
  code = main()
  (code, Console.out.utf8_lossy())
}
