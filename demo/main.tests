import system { FakeEnv, FakeLog, FakeStdout }

fn run_main(args: List<Text>) -> (u8, Text) {
  var stdout = FakeStdout.new()
  code = with Env = FakeEnv { arguments: args }, Console = edit stdout, Log = FakeLog.new() {
    main()
  }

  (code, stdout.out.utf8_lossy())
}

test "it reports on a small dig" {
  expected = """
    sherds                     100
    candidate joins            400
    pairs                       46
      real neighbours           37
    left single                  8
    sherd 0 joins sherd 60, with 99.92% agreement
    sherd 1 joins sherd 76, with 98.26% agreement
    sherd 2 joins sherd 19, with 99.98% agreement

    """
  expect run_main(["--sherds", "100"]) == (0, expected)
}

test "a count that's out of range is refused" {
  expect run_main(["--sherds", "4294967296"]) == (2, "")
}

test "given a limit, it assembles the dig instead" {
  expected = """
    sherds                     100
    candidate joins            400
    vessels                      4
    kept joins                 163
      real ones                147
    joins set aside             18

    """
  expect run_main(["--sherds", "100", "--limit", "48"]) == (0, expected)
}

test "a limit below 1 is refused" {
  expect run_main(["--sherds", "100", "--limit", each("0", "-1")]) == (2, "")
}
