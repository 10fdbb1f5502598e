// A program that mustn't panic can scan with a valid order. `stet prove` fails here if it can't
// rule out scan's refusal.
import beats

must not panic

fn main() -> u8 {
  sizes = Env.args().map(arg => arg.size)
  longest = beats.scan(sizes, beats.greater, :ties_count)
  shortest = beats.scan(sizes, (a, b) => a < b, :ties_ignored)
  if longest.size == shortest.size { 0 } else { 1 }
}
