// One very large order is compared with all the small ones before it. Each series takes
// milliseconds, and would take minutes if a comparison looked through all of both orders.
import tasks
import local/beats { Tally, greater, greater_with_gaps, lesser, lesser_with_gaps }

const size = 300_000

data Order { total: F64, products: List<Text> }
Order is Ordered

fn main() {
  tasks.isolated(limits: tasks.Limits { cpu: :total(8s) }, () => try_one_large_order())
}

fn try_one_large_order() {
  highs = orders_ending_in(99.5)
  print_records(highs, greater)
  print_records(highs.map(order => some(order)), greater_with_gaps)

  lows = orders_ending_in(0.5)
  print_records(lows, lesser)
  print_records(lows.map(order => some(order)), lesser_with_gaps)
}

fn orders_ending_in(total: F64) -> List<Order> {
  var orders = List.filled(size, Order { total: 9.5, products: ["tea"] })
  orders.push(Order { total, products: List<Text>.filled(size, "tea") })
  orders
}

fn print_records<T: Copy>(items: [T], is_better: fn(T, T) -> Bool) {
  var tally = Tally<T>.new(:ties_count)
  for item in items { _ = tally.add(item, is_better) }

  scanned = beats.scan(items, is_better, :ties_count)
  Console.print("{scanned.records()} {tally.standings.records()}")
}
