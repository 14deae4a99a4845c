// Finds the fewest further orders that get one service through a plan.
//
// Ordering each break as late as possible won't do, since an earlier one may bring the next due
// time to a boundary and so save an order. The search works backward instead, and finds the best
// way on from a break at each boundary.
import ./orders { is_rising }
import ./schedule { Course, Schedule, due_time, falls_due, is_in_window }
import ./timeline { ArcTime }

// A way to the end of the plan: how many orders it takes, and the boundary of the first. The next
// one is the first of the best route on from there.
data Route { count: Size, first: Size }

const no_orders = Route { count: 0, first: 0 }

fn Route.beats(self, other: Route) -> Bool {
  @count < other.count or (@count == other.count and @first > other.first)
}

// The boundaries of the orders to give, for a torch that's at `boundary` with `left` to go.
pub fn fewest_orders(schedule: Schedule, boundary: Size, left: ArcTime) -> List<Int> {
  proved require boundary < schedule.timeline.times.size, left <= schedule.service.interval
  proved require fits(schedule.course(), boundary)
  spec first_due = falls_due(schedule.timeline, schedule.orders, boundary, left)
  spec all = advised(schedule.course(), boundary, first_due)
  claim result == all

  size = schedule.timeline.times.size
  var search = Search {
    routes: List.filled(size, no_orders),
    ordered: Choices { is_ordered: true, start: size },
    in_window: Choices { is_ordered: false, start: size },
  }

  for stop in reverse boundary..size {
    invariant search.is_ready(schedule.course(), stop)
    invariant search.in_window.start == size
      or (stop < size
        and search.has_window_for(schedule.course(), schedule.course().next_due(stop)))

    due = due_time(schedule.timeline, schedule.orders, stop, schedule.service.interval)
    route = search.best_route(schedule, stop + 1, due)
    search.routes[stop] = route
  }

  var route = search.best_route(
    schedule,
    boundary,
    due_time(schedule.timeline, schedule.orders, boundary, left),
  )
  var boundaries = List<Int>()
  proof each_order_leads_on(schedule.course(), boundary, first_due)
  while route.count > 0 {
    invariant boundaries.size <= all.size and boundaries == all[..boundaries.size]
    invariant route.describes(all[boundaries.size..])
    decreases route.count

    boundaries.push(route.first)
    route = search.routes[route.first]
  }

  boundaries
}

// `routes[i]` is the best route after a break at boundary i. The next break can be ordered at any
// boundary up to its due time, and needs no order at one in its window.
type Search { routes: List<Route>, ordered: Choices, in_window: Choices }

// The best route whose next break is at `earliest` or later. Neither that nor `due` may be later
// than in the call before.
fn Search.best_route(edit self, schedule: Schedule, earliest: Size, due: Duration) -> Route {
  spec course = schedule.course()
  proved require @is_ready(course, earliest) and @has_window_for(course, due.micros())
  proved require due.micros() > course.end()
    or (earliest < course.size() and course.time(earliest) <= due.micros())
  claim @is_ready(course, earliest) and @has_window_for(course, due.micros())
  claim @routes == old @routes
  claim result.describes(advised(course, earliest, due.micros()))

  if due > schedule.timeline.total() { return no_orders }

  times = schedule.timeline.times
  while @ordered.start > earliest {
    invariant @ordered.start >= earliest and @ordered.is_ordered and @ordered.is_right(@routes)
    decreases @ordered.start

    @ordered.extend(@routes)
  }

  while @in_window.start > earliest
      and due - times[@in_window.start - 1] <= schedule.service.tolerance {
    invariant @in_window.start >= earliest
      and not @in_window.is_ordered
      and @in_window.is_right(@routes)
    invariant @has_window_for(course, due.micros())
    decreases @in_window.start

    @in_window.extend(@routes)
  }

  proof advised_is_best(course, earliest, due.micros())
  by_order = @ordered.best_until(@routes, times, due) else panic("each seam fits in the interval")
  if @in_window.best_until(@routes, times, due) is some(route) and route.beats(by_order) {
    route
  } else {
    by_order
  }
}

// The boundaries from `start` on, as places for the next break. `best` has them last first, without
// those that are no better than an earlier one, so the best up to any time is one binary search.
type Choices { is_ordered: Bool, start: Size, best: List<Size> = [] }

// The route whose next break is at this boundary.
fn Choices.route(self, routes: [Route], boundary: Size) -> Route {
  proved require boundary < routes.size and routes[boundary].count <= routes.size

  if @is_ordered {
    Route { count: routes[boundary].count + 1, first: boundary }
  } else {
    routes[boundary]
  }
}

// Adds the boundary before `start`.
fn Choices.extend(edit self, routes: [Route]) {
  proved require @start > 0 and @is_right(routes)
  claim @is_right(routes) and @start == old @start - 1 and @is_ordered == old @is_ordered

  added = @start - 1
  while @best.last() is some(later) and not @route(routes, later).beats(@route(routes, added)) {
    invariant @best.size <= (old @best).size and @best == (old @best)[..@best.size]
    invariant every dropped in (old @best)[@best.size..] {
      not @route(routes, dropped).beats(@route(routes, added))
    }

    decreases @best.size

    _ = @best.pop()
  }

  @best.push(added)
  @start = added
}

fn Choices.best_until(self, routes: [Route], times: [ArcTime], due: Duration) -> Route? {
  proved require @is_right(routes) and times.size == routes.size and times.is_sorted()
  claim if result is some(best) {
    any boundary in @start..routes.size {
      times[boundary] <= due and best == @route(routes, boundary)
    }
  }

  claim every boundary in @start..routes.size {
    if times[boundary] <= due {
      result is some(best) and not @route(routes, boundary).beats(best)
    }
  }

  too_late = @best.partition_point(boundary => times[boundary] > due)
  @route(routes, try @best.get(too_late))
}

// The claims use these definitions.

// Whether no seam from this boundary on is longer than the interval.
pub spec fn fits(course: Course, boundary: Int) -> Bool {
  every index, seam in course.timeline.seams {
    index < boundary or seam.planned <= course.service.interval
  }
}

// The best orders to give from `earliest` on. It tries each boundary both with and without a break,
// and orders a break that's outside its window.
pub spec fn advised(course: Course, earliest: Int, due: Int) -> [Int] {
  decreases course.size() - earliest
  claim is_rising(result) and every boundary in result { earliest <= boundary < course.size() }
  claim result.size <= max(course.size() - earliest, 0)

  if due > course.end() or earliest >= course.size() { return [] }
  later = advised(course, earliest + 1, course.next_due(earliest))
  with_break = if is_in_window(course, earliest, due) { later } else { [earliest] + later }
  if earliest + 1 == course.size() or due < course.time(earliest + 1) { return with_break }

  without_break = advised(course, earliest + 1, due)
  if is_no_worse(without_break, with_break) { without_break } else { with_break }
}

// Fewer orders are better. Of equally few, the better have the later first, then the later second,
// and so on.
pub spec fn is_no_worse(a: [Int], b: [Int]) -> Bool {
  decreases a.size

  if a.size != b.size { return a.size < b.size }
  a.size == 0 or a[0] > b[0] or (a[0] == b[0] and is_no_worse(a[1..], b[1..]))
}

// The best orders to give after a break at this boundary.
spec fn advised_after(course: Course, boundary: Int) -> [Int] {
  advised(course, boundary + 1, course.next_due(boundary))
}

// The best orders to give if the next break is at this boundary.
spec fn advised_through(course: Course, boundary: Int, due: Int) -> [Int] {
  later = advised_after(course, boundary)
  if is_in_window(course, boundary, due) { later } else { [boundary] + later }
}

// The advice is that of the best boundary for the next break, going by just their first orders.
proof fn advised_is_best(course: Course, earliest: Int, due: Int) {
  require 0 <= earliest < course.size(), course.time(earliest) <= due <= course.end()
  decreases course.size() - earliest

  spec best = advised(course, earliest, due)
  claim any boundary in earliest..course.size() {
    course.time(boundary) <= due and best == advised_through(course, boundary, due)
  }

  claim every boundary in earliest..course.size() {
    other = advised_through(course, boundary, due)
    if course.time(boundary) <= due {
      best.size < other.size
        or (best.size == other.size and (best.size == 0 or best[0] >= other[0]))
    }
  }

  if earliest + 1 < course.size() and course.time(earliest + 1) <= due {
    advised_is_best(course, earliest + 1, due)
  }
}

// What follows an advised order is the advice after a break there.
proof fn each_order_leads_on(course: Course, earliest: Int, due: Int) {
  decreases course.size() - earliest

  spec all = advised(course, earliest, due)
  claim every index, boundary in all { all[index + 1..] == advised_after(course, boundary) }

  if earliest < course.size() {
    each_order_leads_on(course, earliest + 1, due)
    each_order_leads_on(course, earliest + 1, course.next_due(earliest))
  }
}

spec fn Route.describes(self, boundaries: [Int]) -> Bool {
  @count == boundaries.size and @first == (boundaries.first() else 0)
}

// Whether the routes are known from `earliest` on, and only those have become choices.
spec fn Search.is_ready(self, course: Course, earliest: Int) -> Bool {
  @routes.size == course.size()
    and 0 <= earliest <= min(@ordered.start, @in_window.start)
    and (every boundary in earliest..course.size() {
      @routes[boundary].describes(advised_after(course, boundary))
    })
    and @ordered.is_ordered
    and @ordered.is_right(@routes)
    and not @in_window.is_ordered
    and @in_window.is_right(@routes)
}

// Whether none of the choices that take no order is too early for this due time.
spec fn Search.has_window_for(self, course: Course, due: Int) -> Bool {
  @in_window.start >= course.size()
    or due - course.time(@in_window.start) <= course.service.tolerance.micros()
}

// Whether each in `best` is earlier and worse than those before it, and every boundary from `start`
// on has one that's no later and no worse.
spec fn Choices.is_right(self, routes: [Route]) -> Bool {
  @start <= routes.size
    and (every route in routes { route.count <= routes.size })
    and (every boundary in @best { @start <= boundary < routes.size })
    and (every j in 0..@best.size {
      every i in 0..j {
        @best[i] > @best[j] and @route(routes, @best[i]).beats(@route(routes, @best[j]))
      }
    })
    and every boundary in @start..routes.size {
      any kept in @best {
        kept <= boundary and not @route(routes, boundary).beats(@route(routes, kept))
      }
    }
}
