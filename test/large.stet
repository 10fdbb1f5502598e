// Runs millions of items through a built program. These shapes fill the stack, and would take hours
// if any call searched outward from each item.
import beats { Bar, Stretch, Ties }
import tasks
import ./helpers { confirm }

const size = 2_000_000

// The work takes about a second. Without a limit, a slow call would only stall the script.
fn main() {
  tasks.isolated(limits: tasks.Limits { cpu: :total(60s) }, () => try_every_shape())
}

fn try_every_shape() {
  flat = List.filled(size, 7)
  rising = List.filled_by(size, at => at)
  falling = rising.reversed()
  valley = List.filled_by(size, at => (at - size / 2).abs())
  for (heights, ties, record_count, leader, area) in [
    (flat, Ties.ties_ignored, size, 0, 7 * size),
    (flat, Ties.ties_count, 1, 0, 7 * size),
    (rising, Ties.ties_ignored, size, size - 1, size * size / 4),
    (rising, Ties.ties_count, size, size - 1, size * size / 4),
    (falling, Ties.ties_ignored, 1, 0, size * size / 4),
    (falling, Ties.ties_count, 1, 0, size * size / 4),
    (valley, Ties.ties_count, 1, 0, size * size / 16 + size / 4),
  ] {
    standings = beats.scan(heights, beats.greater, ties)
    confirm(standings.records().size == record_count, "records")
    confirm(standings.record_streaks() == [Stretch { start: 0, end: record_count }], "streaks")
    confirm(standings.unbeaten().last() == size - 1, "unbeaten")
    confirm(standings.leader(Stretch { start: 0, end: size }) == leader, "leader")

    var credited: i128 = 0
    for at in 0..size { credited += standings.stretches_led(at) }
    confirm(credited == size * (size + 1) / 2, "stretches credited")

    // Asking about every item would take hours too, unless each answer takes constant time.
    for at in 0..size {
      start = (standings.before(at) else -1) + 1
      end = standings.after(at) else size
      confirm(standings.reign(at) == Stretch { start, end }, "reign")
      confirm(standings.is_record(at) == (at < record_count), "record")
      confirm(standings.territory(at).start <= at < standings.territory(at).end, "territory")
      confirm(standings.leader(Stretch { start: at, end: at + 1 }) == at, "leader of one item")
    }

    confirm(beats.largest_block(heights.map(height => Bar { height }))?.area() == area, "block")
  }
}
