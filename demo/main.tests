import ../test/common/commands { run }

test "it reports on a small dig" with commands {
  expected = """
    sherds                     100
    candidate joins            400
    pairs                       46
      real neighbours           37
    left single                  8
    sherd 0 joins sherd 60, with 99.92% agreement
    sherd 1 joins sherd 76, with 98.26% agreement
    sherd 2 joins sherd 19, with 99.98% agreement

    """
  expect run(main, ["--sherds", "100"]) == (0, expected)
}

test "a lone sherd has no joins, and no pairs to show" with commands {
  expected = """
    sherds                       1
    candidate joins              0
    pairs                        0
      real neighbours            0
    left single                  1

    """
  expect run(main, ["--sherds", "1"]) == (0, expected)
}

test "a count that's out of range is refused" with commands {
  expect run(main, ["--sherds", "4294967296"]) == (2, "")
}

test "given a limit, it assembles the dig instead" with commands {
  expected = """
    sherds                     100
    candidate joins            400
    vessels                      4
    kept joins                 163
      real ones                147
    joins set aside             18

    """
  expect run(main, ["--sherds", "100", "--limit", "48"]) == (0, expected)
}

test "a limit of 1 sets every chosen join aside" with commands {
  expected = """
    sherds                  48,000
    candidate joins        192,000
    vessels                 48,000
    kept joins                   0
      real ones                  0
    joins set aside         88,008

    """
  expect run(main, ["--sherds", "48000", "--seed", "1", "--limit", "1"]) == (0, expected)
}

test "a limit below 1 is refused" with commands {
  expect run(main, ["--sherds", "100", "--limit", each("0", "-1")]) == (2, "")
}

test "given a minimum, it pairs just the candidates that reach it, and still counts them all"
    with commands {
  expected = """
    sherds                  48,000
    candidate joins        192,000
    pairs                   17,881
      real neighbours       16,840
    left single             12,238

    """
  (code, printed) = run(main, ["--sherds", "48000", "--seed", "1", "--minimum", "95"])
  expect code == 0 and printed.starts_with(expected) and printed.lines().size == 8
}

test "a minimum applies to assembling too" with commands {
  expected = """
    sherds                  48,000
    candidate joins        192,000
    vessels                  7,046
    kept joins              55,466
      real ones             54,071
    joins set aside          1,785

    """
  expect run(main, ["--sherds", "48000", "--seed", "1", "--minimum", "95", "--limit", "48"])
    == (0, expected)
}

test "a minimum of 0 changes nothing, and one of 100 leaves only perfect joins" with commands {
  expect run(main, ["--sherds", "100", "--minimum", "0"]) == run(main, ["--sherds", "100"])

  perfect = sherds.pair_up(1000, Dig.new(1000, 1).joins.filter(join => join.score == perfect_score))
  (code, printed) = run(main, ["--sherds", "1000", "--minimum", "100"])
  expect code == 0 and perfect.pairs().size > 0
  expect printed.lines()[2].words().last() == "{perfect.pairs().size}"
}

test "a minimum that isn't a whole percentage is refused" with commands {
  minimum = each("101", "-1", "95.5", "95%", "high", "")
  expect run(main, ["--sherds", "100", "--minimum", minimum]) == (2, "")
  expect run(main, ["--sherds", "100", "--limit", "48", "--minimum", minimum]) == (2, "")
}
