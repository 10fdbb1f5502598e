// This module is only here for its proofs, and the package's users can't import it. Its claims are
// in proved/, with a file for each subject. README.md says which function has each promise's claim.
import ./beats { Report, Standings, Stretch, Tally, Ties }

part proved/gaps, proved/scans, proved/tallies, proved/weighting
part proofs/gaps, proofs/weighting

// A claim can't count the calls of a closure, so the comparison needs a name.
fn look_up(better: Set<(Int, Int)>, a: Int, b: Int) -> Bool { better.has((a, b)) }
