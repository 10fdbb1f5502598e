// One very large item is compared with all the small ones before it. Each series takes
// milliseconds, and would take minutes if a comparison looked through all of both items.
import beats { Tally, greater, greater_with_gaps, lesser, lesser_with_gaps }
import tasks

const size = 300_000

data Order { total: F64, products: List<Text> }
Order is Ordered

fn main() {
  tasks.isolated(limits: tasks.Limits { cpu: :total(8s) }, () => try_one_large_order())
}

fn try_one_large_order() {
  highs = orders_ending_in(99.5)
  confirm_two_records(highs, greater)
  confirm_two_records(highs.map(order => some(order)), greater_with_gaps)

  lows = orders_ending_in(0.5)
  confirm_two_records(lows, lesser)
  confirm_two_records(lows.map(order => some(order)), lesser_with_gaps)
}

fn orders_ending_in(total: F64) -> List<Order> {
  var orders = List.filled(size, Order { total: 9.5, products: ["tea"] })
  orders.push(Order { total, products: List<Text>.filled(size, "tea") })
  orders
}

fn confirm_two_records<T: Copy>(items: [T], is_better: fn(T, T) -> Bool) {
  var tally = Tally<T>.new(:ties_count)
  for item in items { _ = tally.add(item, is_better) }

  for standings in [beats.scan(items, is_better, :ties_count), tally.standings] {
    if standings.records() != [0, size] { panic("the records aren't the first and last orders") }
  }
}
