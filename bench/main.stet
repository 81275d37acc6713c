// Times a caller that pairs a whole collection and reads back all its pairs, several times over.
import cli
import sherds { Join, SherdCount }
import ./loads { Load }
import ./shapes { EnoughSherds, Shape }

type RunCount = Int where it >= 1

// Times the matcher.
data Options {
  load: Text? = none,                // a load or a shape, such as fine or trays; all if left out
  count: EnoughSherds = 10_000_000,  // how many sherds there are
  runs: RunCount = 7,                // how many times to pair them
}

Options is cli.Cli {
  load as "--load NAME", count as "--sherds N", runs as "--runs N"
}

fn Options.asks_for(self, name: Str) -> Bool { @load is none or @load == name }

fn main() -> u8 {
  options = cli.read<Options>("bench") catch e { return cli.report(e) }
  if options.load is some(name) and Load.from_name(name) is none and Shape.from_name(name) is none {
    return cli.report(cli.invalid("bench", "--load names no load or shape"))
  }

  for load in Load.all {
    if options.asks_for(load.name) {
      time(load.name, options.count, load.joins(options.count), options.runs)
    }
  }

  for shape in Shape.all {
    if options.asks_for(shape.name) {
      time(shape.name, options.count, shape.joins(options.count), options.runs)
    }
  }

  0
}

// Prints a digest of the pairs, to compare builds by, and logs the times.
fn time(name: Str, sherd_count: SherdCount, joins: [Join], runs: RunCount) {
  var times = List<Duration>(), digest: u64 = 0
  for _ in 0..runs {
    start = Clock.monotonic()
    pairs = sherds.pair_up(sherd_count, joins).pairs()
    times.push(Clock.monotonic() - start)

    digest = 0
    for pair in pairs {
      digest = ((digest *% 31 +% u64(pair.a)) *% 31 +% u64(pair.b)) *% 31 +% u64(pair.score)
    }
  }

  Console.print("{name}: {joins.size.with_commas()} joins, digest {digest}")
  times.sort()
  Log.line("  best {times[0]}, median {times[times.size / 2]}")
}
