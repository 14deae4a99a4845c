import ./timeline { Seam }

fn schedule_of(interval: Int, tolerance: Int, seconds: [Int]) -> Schedule {
  seams = seconds.map(length => Seam { name: "seam", planned: length * 1s })
  service = Service { name: "clean", interval: interval * 1s, tolerance: tolerance * 1s }
  Schedule.new(service, Timeline.of(seams) else panic("the seams are short"))
}

test "a break that falls due mid-seam moves to the boundary before that seam" {
  expect schedule_of(100, 30, [40, 40, 40]).next_break(0, 100s) == :at(2)
}

test "a break that falls due at a boundary stays there, even at the plan's end" {
  expect schedule_of(100, 30, [80, 20, 40]).next_break(0, 100s) == :at(2)
  expect schedule_of(100, 0, [60, 40]).next_break(0, 100s) == :at(2)
}

test "a plan that ends before the due time needs no break" {
  expect schedule_of(100, 30, [60, 39]).next_break(0, 100s) == :unneeded
}

test "a break may be early by its whole tolerance, and no more" {
  schedule = schedule_of(100, 20, [80, 40])
  expect schedule.next_break(0, 100s) == :at(1)
  expect schedule.next_break(0, 100s + 1us) == :impossible
}

test "a break can't go at a boundary that the torch has passed" {
  expect schedule_of(100, 30, [5, 5, 90]).next_break(2, 10s) == :at(2)
  expect schedule_of(100, 30, [5, 5, 60, 60]).next_break(2, 5s) == :impossible
}

// A break at 90s would make the next one due at 190s, which is 50s into the last seam.
test "a break goes earlier in its window if that saves a later one" {
  expect schedule_of(100, 30, [70, 20, 50, 60]).next_break(0, 100s) == :at(1)
}

test "no tolerance makes room for a seam that's longer than the interval" {
  expect schedule_of(100, 500, [10, 101]).next_break(0, 100s) == :impossible
}
