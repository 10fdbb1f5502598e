// What's proved of a tally and its reports.

part of proved

// This stands for every tally: one that's new or has a history, after any number of additions.
pub fn tally_by_any_comparison(
  items: [Int],
  history_size: Size?,
  judge: Judge,
  ties: Ties,
) -> Tally<Int> {
  require (history_size else 0) <= items.size

  claim never panics except [beats.refuse_unless_strict]
  claim terminates
  claim result.items == items and result.ties == ties
  claim result.is_right_under((a, b) => judge.is_better(a, b))
  claim result.standings.have_the_gaps_of(items, a => judge.is_gap(a))

  // It gives no answer if the first item is better than itself, however that arrives.
  claim items.size == 0 or not judge.is_better(items[0], items[0])

  claim Judge.is_better.calls.size == beats.compare.calls.size
  claim if succeeds { Judge.is_better.calls.size <= 3 * items.size }

  var tally = if history_size is some(size) {
    Tally.of(items[..size], (a, b) => judge.is_better(a, b), ties, a => judge.is_gap(a))
  } else {
    Tally<Int>.new(ties)
  }

  for at in (history_size else 0)..items.size {
    invariant tally.items == items[..at] and tally.ties == ties
    invariant tally.is_right_under((a, b) => judge.is_better(a, b))
    invariant tally.standings.have_the_gaps_of(tally.items, a => judge.is_gap(a))
    invariant at == 0 or not judge.is_better(items[0], items[0])
    invariant Judge.is_better.calls.size == beats.compare.calls.size
    invariant beats.compare.calls.size + tally.standings.comparisons_saved() <= 3 * at

    _ = tally.add(items[at], (a, b) => judge.is_better(a, b), a => judge.is_gap(a))
  }

  tally
}

// A history is only refused if a scan of it would be.
pub fn start_without_refusal(items: [Int], judge: Judge, ties: Ties) -> Tally<Int> {
  proved require items.size == 0 or not judge.is_better(items[0], items[0])

  claim never panics

  Tally.of(items, (a, b) => judge.is_better(a, b), ties, a => judge.is_gap(a))
}

// An addition is only refused if it's the first item, and is better than itself.
pub fn add_without_refusal(edit tally: Tally<Int>, item: Int, judge: Judge) -> Report {
  proved require tally.items.size > 0 or not judge.is_better(item, item)

  claim never panics

  tally.add(item, (a, b) => judge.is_better(a, b), a => judge.is_gap(a))
}

// A tally's standings are the very value that a scan returns, so no question can tell them apart.
pub fn tally_beside_a_scan(
  items: [Int],
  history_size: Size?,
  judge: Judge,
  ties: Ties,
) -> (Standings, Standings) {
  require (history_size else 0) <= items.size

  claim if is_strict_weak_order(items, (a, b) => judge.is_better(a, b)) {
    identical(result.0, result.1)
  }

  live = tally_by_any_comparison(items, history_size, judge, ties).standings
  scanned = beats.scan(items, (a, b) => judge.is_better(a, b), ties, a => judge.is_gap(a))
  proof if is_strict_weak_order(items, (a, b) => judge.is_better(a, b)) {
    beats.only_one_is_right(
      live,
      scanned,
      items,
      (a, b) => judge.is_better(a, b),
      ties,
      a => judge.is_gap(a),
    )
  }

  (live, scanned)
}

// Over a whole feed, a reign is reported as ended by its item's later neighbor and by nothing else,
// even if the comparison isn't a valid order.
pub fn report_on_a_feed(edit tally: Tally<Int>, feed: [Int], judge: Judge) -> List<Report> {
  claim result.size == feed.size
  claim every turn, report in result {
    report.at == (old tally).items.size + turn
      and tally.standings.are_ended_by(report.reigns_ended, report.at)
  }

  var reports = List<Report>()
  for done, item in feed {
    invariant reports.size == done and tally.items.size == (old tally).items.size + done

    // An addition never makes an earlier report untrue.
    invariant every turn, report in reports {
      report.at == (old tally).items.size + turn
        and tally.standings.are_ended_by(report.reigns_ended, report.at)
    }

    reports.push(tally.add(item, (a, b) => judge.is_better(a, b), a => judge.is_gap(a)))
  }

  reports
}

// "This price has just topped that one" is never a lie, old news or left unsaid. Like
// warmest_since, this uses none of the package's definitions.
pub fn just_topped(prices: [Int], price: Int) -> List<Size> {
  claim every day in result {
    day < prices.size
      and prices[day] < price
      and every later in day + 1..prices.size { prices[later] <= prices[day] }
  }

  claim every day in 0..prices.size {
    result.has(day)
      or prices[day] >= price
      or any later in day + 1..prices.size { prices[later] > prices[day] }
  }

  var tally = Tally.of(prices, beats.greater, :ties_ignored)
  tally.add(price, beats.greater).reigns_ended
}
