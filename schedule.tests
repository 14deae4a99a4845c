import ./orders { Order }

fn schedule_of(interval: Int, tolerance: Int, seconds: [Int], ordered: [Int] = []) -> Schedule {
  seams = seconds.map(length => Seam { name: "seam", planned: length * 1s })
  service = Service { name: "clean", interval: interval * 1s, tolerance: tolerance * 1s }
  orders = ordered.map(boundary => Order { service: "clean", boundary })
  timeline = Timeline.of(seams) else panic("the seams are short")
  Schedule.new(service, timeline, Orders.empty().plus("clean", orders))
}

test "a break that falls due mid-seam moves to the boundary before that seam" {
  expect schedule_of(100, 30, [40, 40, 40]).next_break(0, 100s) == :at(2)
}

test "a break that falls due at a boundary stays there, even at the plan's end" {
  expect schedule_of(100, 30, [80, 20, 40]).next_break(0, 100s) == :at(2)
  expect schedule_of(100, 0, [60, 40]).next_break(0, 100s) == :at(2)
}

test "a plan that ends before the due time needs no break" {
  expect schedule_of(100, 30, [60, 39]).next_break(0, 100s) == :unneeded
}

test "a break may be early by its whole tolerance, and no more" {
  schedule = schedule_of(100, 20, [80, 40])
  expect schedule.next_break(0, 100s) == :at(1)
  expect schedule.next_break(0, 100s + 1us) == :impossible
}

test "a break can't go at a boundary that the torch has passed" {
  expect schedule_of(100, 30, [5, 5, 90]).next_break(2, 10s) == :at(2)
  expect schedule_of(100, 30, [5, 5, 60, 60]).next_break(2, 5s) == :impossible
}

// A break at 90s would make the next one due at 190s, which is 50s into the last seam.
test "a break goes earlier in its window if that saves a later one" {
  expect schedule_of(100, 30, [70, 20, 50, 60]).next_break(0, 100s) == :at(1)
}

test "no tolerance makes room for a seam that's longer than the interval" {
  expect schedule_of(100, 500, [10, 101]).next_break(0, 100s) == :impossible
}

fn explanation(schedule: Schedule) -> Text? {
  schedule.refusal(0, schedule.service.interval).map(refusal => "{refusal}")
}

expect explanation(schedule_of(100, 30, [80, 40])) is none

expect explanation(schedule_of(100, 10, [80, 40]))
  == `"clean" falls due 20s into seam "seam" (index 1), and may be at most 10s early`

expect explanation(schedule_of(100, 500, [10, 101]))
  == `seam "seam" (index 1) takes 101s, but "clean" is due every 100s`

// A seam that's exactly as long as the interval isn't too long in itself.
expect explanation(schedule_of(100, 10, [50, 100]))
  == `"clean" falls due 50s into seam "seam" (index 1), and may be at most 10s early`

test "a refusal doesn't blame a seam that an earlier break gets past" {
  expect schedule_of(100, 30, [70, 20, 50, 60, 200]).refusal(0, 100s)?.seam_index == 4
}

test "a refusal partway through a plan has its seam's own name and time" {
  seams = [
    Seam { name: "root", planned: 80s },
    Seam { name: "fill", planned: 15s },
    Seam { name: "cap", planned: 60s },
  ]
  service = Service { name: "clean", interval: 100s, tolerance: 30s }
  timeline = Timeline.of(seams) else panic("the seams are short")
  schedule = Schedule.new(service, timeline, Orders.empty())
  expect schedule.refusal(1, 50.5s)
    == Refusal { service, seam_index: 2, seam: seams[2], due_after: 35.5s }
  expect schedule.refusal(2, 31s)
    == Refusal { service, seam_index: 2, seam: seams[2], due_after: 31s }
}

test "an ordered break goes at its boundary, however early that is, and moves the later ones" {
  expect schedule_of(100, 10, [60, 70, 20], [1]).breaks(0, 100s) == [1]
  expect schedule_of(100, 10, [30, 30, 30, 30, 30, 30, 30], [2]).breaks(0, 100s) == [2, 5]
}

test "a service that reaches an order needs no break before it, even in its window" {
  expect schedule_of(100, 500, [50, 45, 5, 40], [3]).breaks(0, 100s) == [3]
  expect schedule_of(100, 10, [50, 45, 6, 40], [3]).breaks(0, 100s) == [2, 3]
}

test "an order can spoil a plan" {
  expect schedule_of(100, 10, [50, 45, 90], [1]).refusal(0, 100s)?.due_after == 55s
}

test "an order that the torch has passed makes no difference" {
  expect schedule_of(100, 10, [50, 45, 90], [1]).breaks(1, 50s) == [2]
}

// What a search of every placing finds. `welded` is the most seams that any placing gets through.
// If that's all of them, `breaks` is the fewest that it takes.
data Best { welded: Int, breaks: Int }

// Tries the next seam both with and without a break before it. `used` is the arc counter.
fn search(interval: Int, tolerance: Int, used: Int, seconds: [Int]) -> Best {
  length = seconds.first()
    else return Best { welded: 0, breaks: if used == interval { 1 } else { 0 } }

  var options = [Best { welded: 0, breaks: 0 }].list()
  if used + length <= interval {
    rest = search(interval, tolerance, used + length, seconds[1..])
    options.push(Best { welded: rest.welded + 1, breaks: rest.breaks })
  }

  if interval - used <= tolerance and length <= interval {
    rest = search(interval, tolerance, length, seconds[1..])
    options.push(Best { welded: rest.welded + 1, breaks: rest.breaks + 1 })
  }

  options.min_by(best => (-best.welded, best.breaks)) else panic("there's always an option")
}

// Follows a schedule from its start, and counts its breaks.
fn count_breaks(schedule: Schedule, left: ArcTime) -> Int {
  var count = 0, next = schedule.next_break(0, left)
  while next is :at(boundary) {
    count += 1
    next = schedule.next_break(boundary, schedule.service.interval)
  }

  expect next == :unneeded
  count
}

test "every small plan agrees with a search of all its placings" {
  interval = 4
  tolerance = each(0..=5)
  used = each(0..=4)

  // Each number stands for five seams, of 1 to 5 seconds.
  for number in 0..5.pow(5) {
    seconds = List.filled_by(5, digit => number / 5.pow(digit) % 5 + 1)
    schedule = schedule_of(interval, tolerance, seconds)
    best = search(interval, tolerance, used, seconds)
    left = (interval - used) * 1s
    if best.welded == seconds.size {
      expect count_breaks(schedule, left) == best.breaks
    } else {
      expect schedule.refusal(0, left)?.seam_index == best.welded
    }
  }
}
