// Decides at which boundaries one service's breaks go. Services don't affect each other, since a
// break takes no arc time.
//
// A break goes at the last boundary in its window from which the rest of the plan can still be
// welded. The very last one in the window won't always do, since it also moves the next window,
// perhaps into the middle of a long seam.
//
// An order makes the service fall due at its boundary, if it isn't due sooner. The break then goes
// right there, since an earlier one would leave it due at the same time.
import ./orders { Orders }
import ./timeline { ArcTime, PositiveArcTime, Seam, Timeline }

// A service falls due after `interval` of arc time, and may be done up to `tolerance` before that.
pub data Service { name: Text, interval: PositiveArcTime, tolerance: ArcTime }

// Where a service's next break goes. It's `unneeded` if the plan ends before it falls due.
pub type Placement = at(Size) | unneeded | impossible

// Why a plan can't be welded: no placing of this service's breaks gets past this seam. At best,
// the service falls due `due_after` into the seam. `seam_index` counts from 0.
pub data Refusal { service: Service, seam_index: Size, seam: Seam, due_after: ArcTime }

Refusal is Shown {
  fn text(self) -> Text {
    seam = "seam \"{@seam.name}\" (index {@seam_index})"
    service = "\"{@service.name}\""
    if @seam.planned > @service.interval {
      return "{seam} takes {@seam.planned}, but {service} is due every {@service.interval}"
    }

    "{service} falls due {@due_after} into {seam}, and may be at most {@service.tolerance} early"
  }
}

// `stops` has the boundaries, last first, after whose break the rest of the plan can be welded.
// That depends only on later seams and orders, so it stays true whatever the earlier seams really
// took, and placing a break again after each seam is one binary search.
//
// A question about a boundary only looks at the orders after it. An order for that boundary itself
// is given as having no time left.
pub type Schedule {
  pub readonly service: Service,
  pub readonly timeline: Timeline,
  pub readonly orders: Orders,
  stops: List<Size>,
}
  claim are_stops(@course(), @stops, 0)

pub fn Schedule.new(service: Service, timeline: Timeline, orders: Orders) -> Schedule {
  claim result.service == service and result.timeline == timeline and result.orders == orders

  Schedule { service, timeline, orders, stops: find_stops(service, timeline, orders) }
}

pub fn Schedule.set_orders(edit self, take orders: Orders) {
  claim @service == old @service and @timeline == old @timeline and @orders == old orders

  @stops = find_stops(@service, @timeline, orders)
  @orders = orders
}

fn find_stops(service: Service, timeline: Timeline, orders: Orders) -> List<Size> {
  claim are_stops(Course { service, timeline, orders }, result, 0)

  var stops = List<Size>()
  for boundary in reverse 0..timeline.times.size {
    // A stop depends only on later ones, so working backward settles each in turn.
    invariant are_stops(Course { service, timeline, orders }, stops, boundary)
    invariant every stop in stops { stop >= boundary }

    due = due_time(timeline, orders, boundary, service.interval)
    if place(service, timeline, orders, stops, boundary + 1, due) is not :impossible {
      stops.push(boundary)
    }
  }

  stops
}

// Places the next break for a torch that's at `boundary`, with `left` to go until it's due.
pub fn Schedule.next_break(self, boundary: Size, left: ArcTime) -> Placement {
  require boundary < @timeline.times.size

  spec due = falls_due(@timeline, @orders, boundary, left)
  claim (result is :unneeded) == (due > @timeline.total().micros())
  claim (result is :impossible) == not can_finish(@course(), boundary, due)
  claim if result is :at(stop) {
    boundary <= stop < @timeline.times.size
      and is_in_window(@course(), stop, due)
      and can_finish_after(@course(), stop)
      and is_last_chance(@course(), stop, due)
  }

  place(
    @service,
    @timeline,
    @orders,
    @stops,
    boundary,
    due_time(@timeline, @orders, boundary, left),
  )
}

// The boundaries of all the breaks to come, if each seam takes its planned time.
pub fn Schedule.breaks(self, boundary: Size, left: ArcTime) -> List<Int> {
  require boundary < @timeline.times.size

  spec first_due = falls_due(@timeline, @orders, boundary, left)
  proved require can_finish(@course(), boundary, first_due)
  spec all = last_chances(@course(), boundary, first_due)
  claim result == all

  var breaks = List<Int>(), next = @next_break(boundary, left)
  spec var due = first_due
  for at in boundary..@timeline.times.size {
    invariant breaks + last_chances(@course(), at, due) == all
    invariant if next is :at(stop) {
      at <= stop and is_last_chance(@course(), stop, due)
    } else {
      due > @timeline.total().micros()
    }

    if next != :at(at) { continue }
    breaks.push(at)
    next = @next_break(at, @service.interval)
    spec due = @course().next_due(at)
  }

  breaks
}

// Says why the next break is impossible, or returns none if it isn't.
pub fn Schedule.refusal(self, boundary: Size, left: ArcTime) -> Refusal? {
  require boundary < @timeline.times.size, left <= @service.interval

  spec first_due = falls_due(@timeline, @orders, boundary, left)
  claim (result is none) == (@next_break(boundary, left) is not :impossible)
  claim if result is some(refusal) { is_right_refusal(refusal, @course(), boundary, first_due) }

  if @next_break(boundary, left) is not :impossible { return none }

  proof finishes_by_best_due(@course(), boundary, first_due)
  proof never_stops_at_end(@course(), boundary, first_due)
  due = @furthest_due(boundary, left)
  seam_index = @timeline.times.partition_point(time => time <= due) - 1
  Refusal {
    service: @service,
    seam_index,
    seam: @timeline.seams[seam_index],
    due_after: due - @timeline.times[seam_index],
  }
}

// The latest due time that any placing of breaks can reach. Following just one placing could blame
// a seam that another gets past.
fn Schedule.furthest_due(self, boundary: Size, left: ArcTime) -> Duration {
  proved require boundary < @timeline.times.size, left <= @service.interval

  spec best = best_due(@course(), boundary, falls_due(@timeline, @orders, boundary, left))
  proved require best <= @timeline.total().micros()
  claim result.micros() == best

  var furthest = due_time(@timeline, @orders, boundary, left)

  // The due times that some placing leads to, and that haven't passed, earliest first.
  var pending = Deque<Duration>()
  pending.push_back(furthest)
  for passed, time in @timeline.times[boundary..] {
    invariant will_find(best, @course(), boundary + passed, pending.items(), furthest)
    invariant every later in boundary + passed..@timeline.times.size {
      furthest.micros() <= @course().next_due(later)
    }

    while pending.first() is some(due) and due < time {
      decreases pending.size
      invariant will_find(best, @course(), boundary + passed, pending.items(), furthest)

      _ = pending.pop_front()
    }

    nearest = pending.first() else break
    if nearest - time <= @service.tolerance {
      furthest = due_time(@timeline, @orders, boundary + passed, @service.interval)
      pending.push_back(furthest)
    }
  }

  furthest
}

// When the service falls due on the plan's clock, if it has `left` to go at this boundary.
pub fn due_time(timeline: Timeline, orders: Orders, boundary: Size, left: ArcTime) -> Duration {
  proved require boundary < timeline.times.size
  claim result.micros() == min(falls_due(timeline, orders, boundary, left), 1 << 60)

  due = timeline.times[boundary] + left
  if orders.first_after(boundary) is some(ordered) and ordered < timeline.times.size {
    return min(due, timeline.times[ordered])
  }

  due
}

// Chooses the last of the stops in a break's window, leaving out those before `earliest`.
fn place(
  service: Service,
  timeline: Timeline,
  orders: Orders,
  stops: [Size],
  earliest: Size,
  due: Duration,
) -> Placement {
  spec course = Course { service, timeline, orders }
  proved require are_stops(course, stops, earliest)
  claim (result is :unneeded) == (due > timeline.total())
  claim (result is :impossible) == not can_finish(course, earliest, due.micros())
  claim if result is :at(stop) {
    earliest <= stop < timeline.times.size
      and is_in_window(course, stop, due.micros())
      and can_finish_after(course, stop)
      and is_last_chance(course, stop, due.micros())
  }

  if due > timeline.total() { return :unneeded }

  too_late = stops.partition_point(stop => timeline.times[stop] > due)
  stop = stops.get(too_late) else return :impossible
  if stop < earliest or due - timeline.times[stop] > service.tolerance { return :impossible }
  :at(stop)
}

// The claims use these definitions. Their times are exact counts of microseconds.

// What one service has to get through.
pub spec data Course { service: Service, timeline: Timeline, orders: Orders }

pub spec fn Schedule.course(self) -> Course {
  Course { service: @service, timeline: @timeline, orders: @orders }
}

// How many boundaries there are, the time of one, and the time of the last.
pub spec fn Course.size(self) -> Int { @timeline.times.size }

pub spec fn Course.time(self, boundary: Int) -> Int {
  (@timeline.times.get(boundary) else 0s).micros()
}

pub spec fn Course.end(self) -> Int { @timeline.total().micros() }

// When the service next falls due, after a break at this boundary.
pub spec fn Course.next_due(self, boundary: Int) -> Int {
  falls_due(@timeline, @orders, boundary, @service.interval)
}

// When the service falls due, if it has `left` to go at this boundary. That's when its time runs
// out, or at its next order if that comes first.
pub spec fn falls_due(timeline: Timeline, orders: Orders, boundary: Int, left: ArcTime) -> Int {
  runs_out = (timeline.times.get(boundary) else 0s).micros() + left.micros()
  ordered = timeline.times.get(next_order(timeline, orders, boundary)) else return runs_out
  min(runs_out, ordered.micros())
}

// The first boundary after this one that has an order, or one that's past the plan's end.
pub spec fn next_order(timeline: Timeline, orders: Orders, boundary: Int) -> Int {
  decreases timeline.times.size - boundary
  claim result > boundary
  claim result >= timeline.times.size or orders.boundaries.has(result)
  claim every ordered in orders.boundaries { ordered <= boundary or result <= ordered }

  if boundary + 1 >= timeline.times.size or orders.boundaries.has(boundary + 1) {
    return boundary + 1
  }

  next_order(timeline, orders, boundary + 1)
}

// Whether a break at this boundary is neither late nor more than its tolerance early.
pub spec fn is_in_window(course: Course, boundary: Int, due: Int) -> Bool {
  0 <= boundary < course.size()
    and 0 <= due - course.time(boundary) <= course.service.tolerance.micros()
}

// Whether some placing of breaks, from `earliest` on, puts each in its window until the plan ends.
pub spec fn can_finish(course: Course, earliest: Int, due: Int) -> Bool {
  decreases course.size() - earliest

  due > course.end() or any boundary in earliest..course.size() {
    is_in_window(course, boundary, due)
      and can_finish(course, boundary + 1, course.next_due(boundary))
  }
}

// The same, once a break has been taken at `stop`.
pub spec fn can_finish_after(course: Course, stop: Int) -> Bool {
  0 <= stop < course.size() and can_finish(course, stop + 1, course.next_due(stop))
}

// Whether the plan can be finished with a break at this boundary, and not without one.
pub spec fn is_last_chance(course: Course, boundary: Int, due: Int) -> Bool {
  can_finish(course, boundary, due) and not can_finish(course, boundary + 1, due)
}

// The boundaries from this one on that get a break, if each break is left until its last chance.
pub spec fn last_chances(course: Course, boundary: Int, due: Int) -> [Int] {
  decreases course.size() - boundary
  claim every stop in result { boundary <= stop < course.size() }
  claim every j in 0..result.size {
    every i in 0..j { result[i] < result[j] }
  }

  if not (0 <= boundary < course.size()) { return [] }
  if not is_last_chance(course, boundary, due) { return last_chances(course, boundary + 1, due) }

  [boundary] + last_chances(course, boundary + 1, course.next_due(boundary))
}

// The latest that any placing of breaks, from `earliest` on, can make the service fall due. It
// tries each boundary both with and without a break.
pub spec fn best_due(course: Course, earliest: Int, due: Int) -> Int {
  decreases course.size() - earliest
  claim result >= due
  claim if 0 <= earliest < course.size() and due < course.time(earliest) { result == due }

  if earliest >= course.size() { return due }
  without_break = best_due(course, earliest + 1, due)
  if not is_in_window(course, earliest, due) { return without_break }

  max(without_break, best_due(course, earliest + 1, course.next_due(earliest)))
}

// Whether the refusal names the seam in which the best placing runs out, and says how far into it.
// So some placing gets to that seam, and none gets past it.
pub spec fn is_right_refusal(refusal: Refusal, course: Course, boundary: Int, due: Int) -> Bool {
  refusal.service == course.service
    and boundary <= refusal.seam_index < course.timeline.seams.size
    and refusal.seam == course.timeline.seams[refusal.seam_index]
    and refusal.due_after < refusal.seam.planned
    and course.time(refusal.seam_index) + refusal.due_after.micros()
      == best_due(course, boundary, due)
}

// The two searches agree on whether a plan can be finished.
pub proof fn finishes_by_best_due(course: Course, earliest: Int, due: Int) {
  decreases course.size() - earliest
  claim can_finish(course, earliest, due) == (best_due(course, earliest, due) > course.end())

  if earliest < course.size() {
    finishes_by_best_due(course, earliest + 1, due)
    if earliest >= 0 {
      finishes_by_best_due(course, earliest + 1, course.next_due(earliest))
    }
  }
}

// A service that falls due at the last boundary can have its break there, so a refusal always has a
// seam to name.
proof fn never_stops_at_end(course: Course, earliest: Int, due: Int) {
  require 0 <= earliest < course.size()
  decreases course.size() - earliest
  claim best_due(course, earliest, due) != course.end()

  if earliest + 1 < course.size() {
    never_stops_at_end(course, earliest + 1, due)
    never_stops_at_end(course, earliest + 1, course.next_due(earliest))
  }
}

// Whether a search that has got to `earliest` will find `best`: it already has, or it's the best
// that one of the pending due times leads to.
spec fn will_find(
  best: Int,
  course: Course,
  earliest: Int,
  pending: [Duration],
  furthest: Duration,
) -> Bool {
  pending.is_sorted()
    and furthest.micros() <= best
    and (every due in pending {
      due <= furthest and best_due(course, earliest, due.micros()) <= best
    })
    and (furthest.micros() == best
      or any due in pending { best_due(course, earliest, due.micros()) == best })
}

// Whether the list is last first, has only boundaries that can take a break, and has all of those
// from `earliest` on.
spec fn are_stops(course: Course, stops: [Size], earliest: Int) -> Bool {
  (every i in 0..stops.size {
    every j in 0..i { stops[j] > stops[i] }
  })
    and (every stop in stops { can_finish_after(course, stop) })
    and every boundary in earliest..course.size() {
      if can_finish_after(course, boundary) { stops.has(boundary) }
    }
}
