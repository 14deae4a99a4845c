import ./orders { Order, Orders }
import ./schedule { Service }
import ./timeline { Seam, Timeline }

// One service's plan, in whole seconds. `used` is its arc counter at the start.
data Case {
  interval: Int,
  tolerance: Int,
  seconds: List<Int>,
  used: Int = 0,
  standing: List<Int> = [],
}

fn Case.advice(self) -> List<Int> {
  service = Service { name: "clean", interval: @interval * 1s, tolerance: @tolerance * 1s }
  seams = @seconds.map(length => Seam { name: "seam", planned: length * 1s })
  timeline = Timeline.of(seams) else panic("the seams are short")
  orders =
    Orders.empty().plus("clean", @standing.map(boundary => Order { service: "clean", boundary }))
  fewest_orders(Schedule.new(service, timeline, orders), 0, (@interval - @used) * 1s)
}

test "a plan that works needs no orders" {
  expect Case { interval: 100, tolerance: 10, seconds: [45, 50, 40, 40] }.advice().is_empty()
  expect Case { interval: 100, tolerance: 10, seconds: [] }.advice().is_empty()
}

test "one early order is better than two late ones" {
  expect Case { interval: 100, tolerance: 10, seconds: [20, 20, 70, 60] }.advice() == [1]
}

test "of equally few orders, the latest are advised" {
  expect Case { interval: 100, tolerance: 10, seconds: [40, 40, 40, 40, 40] }.advice() == [2, 4]
}

// Whether some placing gets from this boundary to the end, with these orders.
fn Case.works(self, orders: [Int], boundary: Int, used: Int) -> Bool {
  length = @seconds.get(boundary) else return true
  is_ordered = orders.has(boundary) or @standing.has(boundary)
  (not is_ordered and used + length <= @interval and @works(orders, boundary + 1, used + length))
    or ((is_ordered or @interval - used <= @tolerance) and @works(orders, boundary + 1, length))
}

// Tries every set of orders.
fn Case.best_orders(self) -> List<Int> {
  all = List.filled_by(@seconds.size + 1, boundary => boundary)
  List
      .filled_by(1 << all.size, bits => all.filter(boundary => ((bits >> boundary) & 1) == 1))
      .filter(orders => @works(orders, 0, @used))
      .min_by(orders => (orders.size, orders.map(boundary => -boundary)))
    else panic("ordering every break works")
}

test "every small plan's advice is the best of all sets of orders" {
  tolerance = each(0..=2)
  used = each(0, 2, 4)
  standing: List<Int> = each([], [3])

  // Each number stands for five seams, of 1 to 4 seconds.
  for number in 0..4.pow(5) {
    seconds = List.filled_by(5, digit => number / 4.pow(digit) % 4 + 1)
    case = Case { interval: 4, tolerance, seconds, used, standing }
    expect case.advice() == case.best_orders()
  }
}

type Length = Int where 1 <= it <= 12
type Few = Int where 0 <= it <= 12

test "a longer plan's advice is the best of all sets of orders" (
  lengths: [Length; 10],
  tolerance: Few,
  used: Few,
  ordered: Few?,
) {
  standing: List<Int> = if ordered is some(boundary) and 0 < boundary <= 10 {
    [boundary]
  } else {
    []
  }

  case = Case {
    interval: 12,
    tolerance,
    seconds: lengths.map(length => Int(length)),
    used,
    standing,
  }

  expect case.advice() == case.best_orders()
}
