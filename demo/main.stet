// Digs up some sherds, pairs or assembles them, and says how well that went.
import cli
import sherds { Limit, Score, SherdCount }
import ../dig { Dig, perfect_score }

type Percent = Int where 0 <= it <= 100

// Pairs the sherds of a simulated dig, or assembles them into vessels.
data Options {
  count: SherdCount = 10_000_000,  // how many sherds to dig up
  seed: Int = 1,                   // picks the dig
  limit: Limit? = none,            // assemble vessels of up to this many sherds, instead of pairing
  minimum: Percent = 0,            // skip the candidates that agree less than this
}

Options is cli.Cli {
  count as "--sherds N", seed as "--seed N", limit as "--limit N", minimum as "--minimum PERCENT"
}

// A perfect score is a multiple of 100, so nothing is rounded.
fn Options.minimum_score(self) -> Score {
  claim result * 100 == @minimum * perfect_score

  u32(@minimum * perfect_score / 100)
}

fn main() -> u8 {
  options = cli.read<Options>("demo") catch e { return cli.report(e) }
  if options.limit is some(limit) { assemble(options, limit) } else { pair_up(options) }
  0
}

fn pair_up(options: Options) {
  start = Clock.monotonic()
  dig = Dig.new(options.count, options.seed)
  dug = Clock.monotonic()
  matching = sherds.pair_up(options.count, dig.joins, options.minimum_score())
  Log.line("digging took {(dug - start).ms()} ms, and matching {(Clock.monotonic() - dug).ms()} ms")

  pairs = matching.pairs()
  real = pairs.count(pair => dig.were_neighbours(pair.a, pair.b))
  print_count("sherds", options.count)
  print_count("candidate joins", dig.joins.size)
  print_count("pairs", pairs.size)
  print_count("  real neighbours", real)
  print_count("left single", options.count - 2 * pairs.size)
  for pair in pairs.first_items(3) {
    percent = 100.0 * F64(pair.score) / F64(perfect_score)
    Console.print("sherd {pair.a} joins sherd {pair.b}, with {percent.to_fixed(2)}% agreement")
  }
}

fn assemble(options: Options, limit: Limit) {
  start = Clock.monotonic()
  dig = Dig.new(options.count, options.seed)
  (edge_counts, candidates) = (dig.edge_counts(), dig.edge_joins())
  dug = Clock.monotonic()
  assembly = sherds.assemble(edge_counts, candidates, [], limit, options.minimum_score())
  took = Clock.monotonic() - dug
  Log.line("digging took {(dug - start).ms()} ms, and assembling {took.ms()} ms")

  print_count("sherds", options.count)
  print_count("candidate joins", candidates.size)
  print_count("vessels", assembly.vessel_count())
  print_count("kept joins", assembly.kept.size)
  print_count("  real ones", assembly.kept.count(join => dig.were_joined(join.a, join.b)))
  print_count("joins set aside", assembly.set_aside.size)
}

fn print_count(label: Str, count: Int) {
  Console.print("{label.pad_end(18)}{count.with_commas().pad_start(12)}")
}
