// One service's counter and orders, and where its breaks go in the rest of the plan.
import ./advice { advised, fewest_orders, fits }
import ./answers { Counter, Outcome, Report }
import ./orders { Order, Orders, is_rising, names }
import ./schedule {
  Course, Refusal, Schedule, Service, best_due, can_finish, falls_due, is_last_chance,
  is_right_refusal, last_chances,
}
import ./timeline { ArcTime, Timeline }

// `boundary` is the one that the torch is at, and `is_ordered` says whether an order stands for it.
//
// Changing a schedule's orders takes a pass over the plan, which is too slow for each ordered
// break. So the schedule's orders only count after `boundary`, and the rest may be stale. It's
// private, so that no other module has to know that.
pub type Track {
  schedule: Schedule,
  pub readonly boundary: Size,
  pub readonly is_ordered: Bool,
  pub readonly counter: Counter,
}
  claim @boundary <= @schedule.timeline.seams.size

  // No order is for a boundary that the plan doesn't have.
  claim every ordered in @schedule.orders.boundaries { ordered <= @schedule.timeline.seams.size }

// A service with no orders, for a torch that's at this boundary.
pub fn Track.new(service: Service, counter: Counter, timeline: Timeline, boundary: Size) -> Track {
  proved require boundary <= timeline.seams.size

  schedule = Schedule.new(service, timeline, Orders.empty())
  Track { schedule, boundary, is_ordered: false, counter }
}

// This service at the start of a new plan, with those of the orders that name it. An order for the
// current boundary carries over.
pub fn Track.with_plan(self, timeline: Timeline, orders: [Order]) -> Track {
  proved require every order in orders { 0 <= order.boundary <= timeline.seams.size }
  claim result.service() == @service() and result.counter == @counter
  claim result.timeline() == timeline and result.boundary == 0
  claim every boundary: Int {
    result.stands(boundary) == (names(orders, @name(), boundary) or (boundary == 0 and @is_ordered))
  }

  ordered = Orders.empty().plus(@name(), orders)
  Track {
    schedule: Schedule.new(@schedule.service, timeline, ordered),
    boundary: 0,
    is_ordered: @is_ordered or ordered.has(0),
    counter: @counter,
  }
}

pub fn Track.service(self) -> read Service { @schedule.service }

pub fn Track.name(self) -> Str {
  claim result == @service().name

  @schedule.service.name
}

// The arc time until the service is due. One that's ordered, has failed or was overrun is due now.
fn Track.left(self) -> ArcTime {
  if @is_ordered or @counter.has_failed or @counter.arc >= @schedule.service.interval { return 0s }
  @schedule.service.interval - @counter.arc
}

// A service that has no time left is due even if the plan is refused.
pub fn Track.is_due(self) -> Bool {
  claim result == @needs_break()

  @left() == 0s or @schedule.next_break(@boundary, @left()) == :at(@boundary)
}

// The boundaries of the breaks to come, earliest first.
pub fn Track.planned_boundaries(self) -> List<Int> {
  proved require @can_weld()
  claim result == @breaks_to_come()

  @schedule.breaks(@boundary, @left())
}

// The boundaries of the fewest further orders that make the plan work, earliest first.
pub fn Track.advised_boundaries(self) -> List<Int> {
  proved require @can_advise()
  claim result == @best_orders()

  fewest_orders(@schedule, @boundary, @left())
}

// The boundaries of the standing orders, earliest first.
pub fn Track.ordered_boundaries(self) -> List<Int> {
  claim every boundary: Int { result.has(boundary) == @stands(boundary) }
  claim is_rising(result)

  later = @schedule.orders.boundaries.filter(boundary => boundary > @boundary)
  if @is_ordered { [Int(@boundary)].list() + later } else { later }
}

pub fn Track.has_order(self, boundary: Int) -> Bool {
  claim result == @stands(boundary)

  if boundary == @boundary { return @is_ordered }
  boundary > @boundary and @schedule.orders.has(boundary)
}

// Adds those of the orders that name this service.
pub fn Track.order(edit self, orders: [Order]) {
  proved require every order in orders { @boundary <= order.boundary <= @timeline().seams.size }
  claim @has_only_orders_changed(old self)
  claim every boundary: Int {
    @stands(boundary) == ((old self).stands(boundary) or names(orders, @name(), boundary))
  }

  name = @schedule.service.name
  if orders.has(Order { service: name, boundary: @boundary }) { @is_ordered = true }
  if orders.any(order => order.service == name and order.boundary > @boundary) {
    @schedule.set_orders(@schedule.orders.plus(name, orders))
  }
}

// Removes those of the orders that name this service.
pub fn Track.withdraw(edit self, orders: [Order]) {
  claim @has_only_orders_changed(old self)
  claim every boundary: Int {
    @stands(boundary) == ((old self).stands(boundary) and not names(orders, @name(), boundary))
  }

  name = @schedule.service.name
  if orders.any(order => order.service == name and order.boundary == @boundary) {
    @is_ordered = false
  }

  if orders.any(order => order.service == name and order.boundary > @boundary) {
    @schedule.set_orders(@schedule.orders.minus(name, orders))
  }
}

pub fn Track.add_arc(edit self, arc: ArcTime) { @counter.arc += arc }

// Moves past a seam, to the next boundary.
pub fn Track.advance(edit self) {
  require @boundary < @schedule.timeline.seams.size

  @boundary += 1
  @is_ordered = @schedule.orders.has(@boundary)
}

// Records how a break went. Only success resets the counter, and carries out an order.
pub fn Track.record(edit self, take outcome: Outcome) -> Report {
  arc = @counter.arc
  is_ordered = @is_ordered
  match outcome {
    :done => {
      @counter = Counter {}
      @is_ordered = false
    }
    :failed(_) => @counter.has_failed = true
  }

  Report { service: @name(), boundary: @boundary, arc, outcome, is_ordered }
}

// Of the services' refusals, returns the first one that names the earliest seam.
pub fn first_refusal(tracks: [Track]) -> Refusal? {
  proved require every track in tracks { track.timeline() == tracks[0].timeline() }
  claim (result is none) == every track in tracks { track.can_weld() }
  claim if result is some(refusal) { is_first_refusal(refusal, tracks) }

  var first: Refusal? = none
  for index, track in tracks {
    invariant match first {
      none => every earlier in tracks[..index] { earlier.can_weld() }
      some(refusal) => index > 0 and is_first_refusal(refusal, tracks[..index])
    }

    refusal = track.schedule.refusal(track.boundary, track.left()) else continue
    if first is some(best) and best.seam_index <= refusal.seam_index { continue }
    first = refusal
  }

  first
}

// The claims use these definitions, which don't call the code that they judge.

pub spec fn Track.timeline(self) -> Timeline { @schedule.timeline }
pub spec fn Track.course(self) -> Course { @schedule.course() }

// Whether an order stands for this boundary.
pub spec fn Track.stands(self, boundary: Int) -> Bool {
  (boundary == @boundary and @is_ordered)
    or (boundary > @boundary and @schedule.orders.boundaries.has(boundary))
}

spec fn Track.has_only_orders_changed(self, before: Track) -> Bool {
  @schedule.service == before.schedule.service
    and @schedule.timeline == before.schedule.timeline
    and @boundary == before.boundary
    and @counter == before.counter
}

// Whether the counter has gained just this arc time, and the track is otherwise as it was.
pub spec fn Track.has_only_arc_added(self, before: Track, arc: ArcTime) -> Bool {
  self == Track { ..before, counter: Counter { ..before.counter, arc: before.counter.arc + arc } }
}

pub spec fn Track.must_be_serviced(self) -> Bool {
  @is_ordered or @counter.has_failed or @counter.arc >= @schedule.service.interval
}

// A break is ordered, or a retry, or at most its tolerance early.
pub spec fn Track.may_be_serviced(self) -> Bool {
  @is_ordered
    or @counter.has_failed
    or @schedule.service.interval - @counter.arc <= @schedule.service.tolerance
}

// When the service falls due on the plan's clock.
pub spec fn Track.due(self) -> Int {
  left = if @must_be_serviced() { 0s } else { @schedule.service.interval - @counter.arc }
  falls_due(@schedule.timeline, @schedule.orders, @boundary, left)
}

// Whether some placing of this service's breaks gets to the end of the plan.
pub spec fn Track.can_weld(self) -> Bool {
  claim if result {
    every goal in 0..@course().size() { @can_get_to(goal) }
  } by {
    schedule.finishes_by_best_due(@course(), @boundary, @due())
  }

  can_finish(@course(), @boundary, @due())
}

// The same, but only as far as the boundary `goal`.
spec fn Track.can_get_to(self, goal: Int) -> Bool {
  0 <= goal < @course().size() and best_due(@course(), @boundary, @due()) >= @course().time(goal)
}

// A break is put off for as long as the plan can still be finished.
pub spec fn Track.needs_break(self) -> Bool {
  @must_be_serviced() or is_last_chance(@course(), @boundary, @due())
}

// The boundaries of this service's breaks, if all goes as planned.
pub spec fn Track.breaks_to_come(self) -> [Int] { last_chances(@course(), @boundary, @due()) }

// Whether no seam that's left is longer than the interval.
pub spec fn Track.can_advise(self) -> Bool { fits(@course(), @boundary) }

// The boundaries of the best further orders for this service.
pub spec fn Track.best_orders(self) -> [Int] { advised(@course(), @boundary, @due()) }

// Whether the refusal is right for its service, every service can get as far as its seam, and
// those that were registered earlier can get past it.
pub spec fn is_first_refusal(refusal: Refusal, tracks: [Track]) -> Bool {
  (every track in tracks { track.can_get_to(refusal.seam_index) }) and any index, track in tracks {
    is_right_refusal(refusal, track.course(), track.boundary, track.due())
      and every earlier in 0..index { tracks[earlier].can_get_to(refusal.seam_index + 1) }
  }
}
