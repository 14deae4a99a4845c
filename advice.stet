// Finds the fewest further orders that get one service through a plan.
//
// Ordering each break as late as possible won't do, since an earlier one may bring the next due
// time to a boundary and so save an order. The search works backward instead, and finds the best
// way on from a break at each boundary.
import ./orders { is_rising }
import ./schedule { Course, Schedule, due_time, falls_due, is_in_window }
import ./timeline { ArcTime }

// A way to the end of the plan: how many orders it takes, and the boundary of the first. The next
// one is the first of the best route on from there.
data Route { count: Size, first: Size }

const no_orders = Route { count: 0, first: 0 }

fn Route.beats(self, other: Route) -> Bool {
  @count < other.count or (@count == other.count and @first > other.first)
}

// The boundaries of the orders to give, for a torch that's at `boundary` with `left` to go.
pub fn fewest_orders(schedule: Schedule, boundary: Size, left: ArcTime) -> List<Int> {
  proved require boundary < schedule.timeline.times.size, left <= schedule.service.interval
  proved require fits(schedule.course(), boundary)
  claim result == advised(
    schedule.course(),
    boundary,
    falls_due(schedule.timeline, schedule.orders, boundary, left),
  )

  size = schedule.timeline.times.size
  var search = Search {
    routes: List.filled(size, no_orders),
    ordered: Choices { is_ordered: true, start: size },
    in_window: Choices { is_ordered: false, start: size },
  }

  for stop in reverse boundary..size {
    due = due_time(schedule.timeline, schedule.orders, stop, schedule.service.interval)
    route = search.best_route(schedule, stop + 1, due)
    search.routes[stop] = route
  }

  var route = search.best_route(
    schedule,
    boundary,
    due_time(schedule.timeline, schedule.orders, boundary, left),
  )
  var boundaries = List<Int>()
  while route.count > 0 {
    decreases route.count

    boundaries.push(route.first)
    route = search.routes[route.first]
  }

  boundaries
}

// `routes[i]` is the best route after a break at boundary i. The next break can be ordered at any
// boundary up to its due time, and needs no order at one in its window.
type Search { routes: List<Route>, ordered: Choices, in_window: Choices }

// The best route whose next break is at `earliest` or later. Neither that nor `due` may be later
// than in the call before.
fn Search.best_route(edit self, schedule: Schedule, earliest: Size, due: Duration) -> Route {
  if due > schedule.timeline.total() { return no_orders }

  times = schedule.timeline.times
  while @ordered.start > earliest {
    decreases @ordered.start

    @ordered.extend(@routes)
  }

  while @in_window.start > earliest
      and due - times[@in_window.start - 1] <= schedule.service.tolerance {
    decreases @in_window.start

    @in_window.extend(@routes)
  }

  by_order = @ordered.best_until(@routes, times, due) else panic("each seam fits in the interval")
  if @in_window.best_until(@routes, times, due) is some(route) and route.beats(by_order) {
    route
  } else {
    by_order
  }
}

// The boundaries from `start` on, as places for the next break. `best` has them last first, without
// those that are no better than an earlier one, so the best up to any time is one binary search.
type Choices { is_ordered: Bool, start: Size, best: List<Size> = [] }

// The route whose next break is at this boundary.
fn Choices.route(self, routes: [Route], boundary: Size) -> Route {
  if @is_ordered {
    Route { count: routes[boundary].count + 1, first: boundary }
  } else {
    routes[boundary]
  }
}

// Adds the boundary before `start`.
fn Choices.extend(edit self, routes: [Route]) {
  added = @start - 1
  while @best.last() is some(later) and not @route(routes, later).beats(@route(routes, added)) {
    decreases @best.size

    _ = @best.pop()
  }

  @best.push(added)
  @start = added
}

fn Choices.best_until(self, routes: [Route], times: [ArcTime], due: Duration) -> Route? {
  too_late = @best.partition_point(boundary => times[boundary] > due)
  @route(routes, try @best.get(too_late))
}

// The claims use these definitions.

// Whether no seam from this boundary on is longer than the interval.
pub spec fn fits(course: Course, boundary: Int) -> Bool {
  every index, seam in course.timeline.seams {
    index < boundary or seam.planned <= course.service.interval
  }
}

// The best orders to give from `earliest` on. It tries each boundary both with and without a break,
// and orders a break that's outside its window.
pub spec fn advised(course: Course, earliest: Int, due: Int) -> [Int] {
  decreases course.size() - earliest
  claim is_rising(result) and every boundary in result { earliest <= boundary < course.size() }

  if due > course.end() or earliest >= course.size() { return [] }
  later = advised(course, earliest + 1, course.next_due(earliest))
  with_break = if is_in_window(course, earliest, due) { later } else { [earliest] + later }
  if earliest + 1 == course.size() or due < course.time(earliest + 1) { return with_break }

  without_break = advised(course, earliest + 1, due)
  if is_no_worse(without_break, with_break) { without_break } else { with_break }
}

// Fewer orders are better. Of equally few, the better have the later first, then the later second,
// and so on.
pub spec fn is_no_worse(a: [Int], b: [Int]) -> Bool {
  decreases a.size

  if a.size != b.size { return a.size < b.size }
  a.size == 0 or a[0] > b[0] or (a[0] == b[0] and is_no_worse(a[1..], b[1..]))
}
