import ../test/common/commands { run }

test "too few sherds for the shapes are refused" with commands {
  expect run(main, ["--sherds", "3"]) == (2, "")
}

test "an unknown load is refused" with commands {
  expect run(main, ["--sherds", "100", "--load", "tray"]) == (2, "")
}

test "there has to be a run" with commands {
  expect run(main, ["--sherds", "100", "--runs", "0"]) == (2, "")
}

test "it pairs all that it's asked to, or refuses before it starts" with commands {
  names = Load.all.map(load => "{load.name}") + Shape.all.map(shape => "{shape.name}")
  choices = names + ["", "Fine", "chain"]
  (name, count, runs) = (choices[each(0..choices.size)], each(0..6), each(0..3))
  (code, printed) = run(main, ["--load", name, "--sherds", "{count}", "--runs", "{runs}"])
  if names.has(name) and count >= 4 and runs >= 1 {
    expect code == 0 and printed.starts_with("{name}: ") and printed.lines().size == 1
  } else {
    expect (code, printed) == (2, "")
  }
}
