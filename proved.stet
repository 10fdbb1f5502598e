// This file is only here for its proofs, and the package's users can't import it.
import ./beats { Standings, Ties }

// A generic function is only proved for the comparisons that it's given. This one stands for all of
// them, valid or not: the items are labels, and `better` lists the pairs in which the first wins.
pub fn scan_by_any_comparison(items: [Int], better: Set<(Int, Int)>, ties: Ties) -> Standings {
  beats.scan(items, (a, b) => better.has((a, b)), ties)
}
