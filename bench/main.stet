// Times a caller that pairs a whole collection and reads back all its pairs, several times over.
import cli
import sherds { SherdCount }
import ./loads { Load }

// Times the matcher.
data Options {
  load: Text? = none,              // fine, percent or local; all three if it's left out
  count: SherdCount = 10_000_000,  // how many sherds there are
  runs: u32 = 7,                   // how many times to pair them
}

Options is cli.Cli {
  load as "--load NAME", count as "--sherds N", runs as "--runs N"
}

fn main() -> u8 {
  options = cli.read<Options>("bench") catch e { return cli.report(e) }
  for load in Load.all {
    if options.load is none or options.load == load.name { time(load, options.count, options.runs) }
  }

  0
}

// Prints a digest of the pairs, to compare builds by, and logs the times.
fn time(load: Load, sherd_count: SherdCount, runs: Int) {
  joins = load.joins(sherd_count)
  var times = List<Duration>(), digest: u64 = 0
  for _ in 0..runs {
    start = Clock.monotonic()
    pairs = sherds.pair_up(sherd_count, joins).pairs()
    times.push(Clock.monotonic() - start)

    digest = 0
    for pair in pairs {
      digest = ((digest *% 31 +% u64(pair.a)) *% 31 +% u64(pair.b)) *% 31 +% u64(pair.score)
    }
  }

  Console.print("{load.name}: {joins.size.with_commas()} joins, digest {digest}")
  times.sort()
  if times.first() is some(best) { Log.line("  best {best}, median {times[times.size / 2]}") }
}
