// A small weather report, and the largest sign that a row of buildings could carry.
import beats { Bar }

data Day { date: Str, high: F64 }

fn main() {
  days = [
    Day { date: "May 1", high: 18.5 },
    Day { date: "May 2", high: 24.0 },
    Day { date: "May 3", high: 17.0 },
    Day { date: "May 4", high: 21.5 },
    Day { date: "May 5", high: 24.0 },
    Day { date: "May 6", high: 25.5 },
    Day { date: "May 7", high: 27.0 },
  ]

  // A day that only equals an earlier one isn't a record, so ties count.
  warmth = beats.scan(days, (a, b) => beats.greater(a.high, b.high), :ties_count)
  for at, day in days {
    past = if warmth.before(at) is some(earlier) {
      "the warmest since {days[earlier].date}"
    } else {
      "a record high"
    }

    future = if warmth.after(at) is some(later) {
      "matched or topped after {(later - at).with_noun("day", "days")}"
    } else {
      "still unmatched"
    }

    Console.print("{day.date}: {past}, {future}")
  }

  for streak in warmth.record_streaks() {
    Console.print("A record each day from {days[streak.start].date} to {days[streak.end - 1].date}")
  }

  buildings = [
    Bar { height: 9, width: 4 },
    Bar { height: 6, width: 10 },
    Bar { height: 2, width: 5 },
  ]
  if beats.largest_block(buildings) is some(sign) {
    Console.print("The largest sign is {sign.width} m wide and {sign.height} m high")
  }
}
