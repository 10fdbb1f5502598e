// A program that mustn't panic can scan or tally with a valid order. `stet prove` fails here if it
// can't rule out the refusal, or show that their loops end.
//
// importers.sh checks the same of programs that have added the package. Only this one is proved
// inside the package's own project, takes its items from outside, has items of a ranged Int, and
// compares gaps with is_gap left out.
import beats

must not panic
must terminate

fn main() -> u8 {
  sizes = Env.args().map(arg => arg.size)
  longest = beats.scan(sizes, beats.greater, :ties_count)
  shortest = beats.scan(sizes, (a, b) => a < b, :ties_ignored)
  var fresh = beats.Tally<Size>.new(:ties_count)
  var resumed = beats.Tally.of(sizes, (a, b) => a < b, :ties_ignored)
  for size in sizes {
    _ = fresh.add(size, beats.greater)
    _ = resumed.add(size, (a, b) => a < b)
  }

  numbers = Env.args().map(arg => arg.to_int())
  highs = beats.scan(numbers, beats.greater_with_gaps, :ties_count)
  var lows = beats.Tally<Int?>.new(:ties_ignored)
  for number in numbers { _ = lows.add(number, beats.lesser_with_gaps) }

  if highs.size != lows.standings.size { return 1 }
  if fresh.snapshot().size != sizes.size or resumed.standings.size != 2 * sizes.size { return 1 }
  if longest.size == shortest.size { 0 } else { 1 }
}
