// Digs up some sherds, pairs them, and says how well that went.
import cli
import sherds { SherdCount }
import ../dig { Dig, perfect_score }

// Pairs the sherds of a simulated dig.
data Options {
  count: SherdCount = 10_000_000,  // how many sherds to dig up
  seed: Int = 1,                   // picks the dig
}

Options is cli.Cli { count as "--sherds N", seed as "--seed N" }

fn main() -> u8 {
  options = cli.read<Options>("demo") catch e { return cli.report(e) }

  start = Clock.monotonic()
  dig = Dig.new(options.count, options.seed)
  dug = Clock.monotonic()
  matching = sherds.pair_up(options.count, dig.joins)
  Log.line("digging took {(dug - start).ms()} ms, and matching {(Clock.monotonic() - dug).ms()} ms")

  pairs = matching.pairs()
  real = pairs.count(pair => dig.were_neighbours(pair.a, pair.b))
  print_count("sherds", options.count)
  print_count("candidate joins", dig.joins.size)
  print_count("pairs", pairs.size)
  print_count("  real neighbours", real)
  print_count("left single", options.count - 2 * pairs.size)
  for pair in pairs.first_items(3) {
    percent = 100.0 * F64(pair.score) / F64(perfect_score)
    Console.print("sherd {pair.a} joins sherd {pair.b}, with {percent.to_fixed(2)}% agreement")
  }

  0
}

fn print_count(label: Str, count: Int) {
  Console.print("{label.pad_end(18)}{count.with_commas().pad_start(12)}")
}
