// README.md says to pass is_gap, but a program may leave it out. A test or a script that goes
// through Caller.all makes its calls both ways.
import beats { Report, Standings, Tally, Ties }

pub type Caller = passes_is_gap | leaves_it_out

pub fn Caller.scan<T>(
  self,
  items: [T],
  is_better: fn(T, T) -> Bool,
  ties: Ties,
  is_gap: fn(T) -> Bool,
) -> Standings {
  match self {
    :passes_is_gap => beats.scan(items, is_better, ties, is_gap)
    :leaves_it_out => beats.scan(items, is_better, ties)
  }
}

pub fn Caller.add<T>(
  self,
  edit tally: Tally<T>,
  take item: T,
  is_better: fn(T, T) -> Bool,
  is_gap: fn(T) -> Bool,
) -> Report {
  match self {
    :passes_is_gap => tally.add(item, is_better, is_gap)
    :leaves_it_out => tally.add(item, is_better)
  }
}
