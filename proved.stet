// This module is only here for its proofs, and the package's users can't import it. Its claims are
// in proved/, with a file for each subject. README.md says which function has each promise's claim.
import ./beats { Report, Standings, Stretch, Tally, Ties }

part proved/gaps, proved/scans, proved/tallies, proved/weighting
part proofs/gaps, proofs/weighting

// A generic function is only proved for the closures that it's given. A judge stands for every
// is_better, valid or not, and every is_gap. The items are labels, `wins` lists the pairs in which
// the first is better, and `gaps` lists the gaps.
pub data Judge { wins: Set<(Int, Int)>, gaps: Set<Int> }

// A claim can't count the calls of a closure, so it counts the calls of this.
pub fn Judge.is_better(self, a: Int, b: Int) -> Bool { @wins.has((a, b)) }

pub fn Judge.is_gap(self, item: Int) -> Bool { @gaps.has(item) }
