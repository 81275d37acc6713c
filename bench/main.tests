import system { FakeEnv, FakeLog, FakeStdout }

fn run_main(args: List<Text>) -> (u8, Text) {
  var stdout = FakeStdout.new()
  code = with Env = FakeEnv { arguments: args }, Console = edit stdout, Log = FakeLog.new() {
    main()
  }

  (code, stdout.out.utf8_lossy())
}

test "too few sherds for the shapes are refused" { expect run_main(["--sherds", "3"]) == (2, "") }

test "an unknown load is refused" {
  expect run_main(["--sherds", "100", "--load", "tray"]) == (2, "")
}

test "there has to be a run" {
  expect run_main(["--sherds", "100", "--runs", "0"]) == (2, "")
}
