// One service's counter and orders, and where its breaks go in the rest of the plan.
import ./answers { Counter }
import ./orders { Order, is_rising, names }
import ./schedule {
  Course, Placement, Refusal, Schedule, best_due, can_finish, falls_due, is_last_chance,
  is_right_refusal,
}
import ./timeline { ArcTime, Timeline }

// One service's schedule for the loaded plan, and its counter. `is_ordered` says whether an order
// stands for the boundary that the torch is at. The schedule's orders only count after that one, so
// running an ordered break doesn't have to work out the schedule again.
pub data Track { schedule: Schedule, counter: Counter, is_ordered: Bool = false }

// The arc time until the service is due. One that's ordered, has failed or was overrun is due now.
pub fn Track.left(self) -> ArcTime {
  if @is_ordered or @counter.has_failed or @counter.arc >= @schedule.service.interval { return 0s }
  @schedule.service.interval - @counter.arc
}

fn Track.next_break(self, boundary: Size) -> Placement {
  require boundary < @schedule.timeline.times.size

  @schedule.next_break(boundary, @left())
}

// A service that has no time left is due even if the plan is refused.
pub fn Track.is_due(self, boundary: Size) -> Bool {
  require boundary < @schedule.timeline.times.size
  claim result == @needs_break(@schedule.timeline, boundary)

  @left() == 0s or @next_break(boundary) == :at(boundary)
}

// Whether an order stands for this boundary, for a torch that's at `here`.
pub fn Track.has_order(self, here: Size, boundary: Int) -> Bool {
  claim result == @stands(here, boundary)

  if boundary == here { @is_ordered } else { boundary > here and @schedule.orders.has(boundary) }
}

// The boundaries of the standing orders, earliest first.
pub fn Track.ordered_boundaries(self, here: Size) -> List<Int> {
  claim every boundary: Int { result.has(boundary) == @stands(here, boundary) }
  claim is_rising(result)

  later = @schedule.orders.boundaries.filter(boundary => boundary > here)
  if @is_ordered { [Int(here)].list() + later } else { later }
}

// Adds those of the orders that name this service.
pub fn Track.order(edit self, here: Size, orders: [Order]) {
  proved require every order in orders { order.boundary >= here }
  claim @counter == old @counter
    and @schedule.service == old @schedule.service
    and @schedule.timeline == old @schedule.timeline
  claim every boundary: Int {
    @stands(here, boundary)
      == ((old self).stands(here, boundary) or names(orders, @schedule.service.name, boundary))
  }

  name = @schedule.service.name
  if orders.has(Order { service: name, boundary: here }) { @is_ordered = true }
  if orders.any(order => order.service == name and order.boundary > here) {
    @schedule.set_orders(@schedule.orders.plus(name, orders))
  }
}

// Removes those of the orders that name this service.
pub fn Track.withdraw(edit self, here: Size, orders: [Order]) {
  claim @counter == old @counter
    and @schedule.service == old @schedule.service
    and @schedule.timeline == old @schedule.timeline
  claim every boundary: Int {
    @stands(here, boundary)
      == ((old self).stands(here, boundary) and not names(orders, @schedule.service.name, boundary))
  }

  name = @schedule.service.name
  if orders.any(order => order.service == name and order.boundary == here) { @is_ordered = false }
  if orders.any(order => order.service == name and order.boundary > here) {
    @schedule.set_orders(@schedule.orders.minus(name, orders))
  }
}

// Of the services' refusals, returns the first one that names the earliest seam.
pub fn first_refusal(tracks: [Track], boundary: Size) -> Refusal? {
  proved require every track in tracks { boundary < track.schedule.timeline.times.size }
  proved require every track in tracks { track.schedule.timeline == tracks[0].schedule.timeline }
  claim (result is none)
    == every track in tracks { track.can_weld(track.schedule.timeline, boundary) }
  claim if result is some(refusal) {
    is_first_refusal(refusal, tracks, tracks[0].schedule.timeline, boundary)
  }

  var first: Refusal? = none
  for index, track in tracks {
    invariant match first {
      none => every earlier in tracks[..index] {
        earlier.can_weld(tracks[0].schedule.timeline, boundary)
      }
      some(refusal) => index > 0
        and is_first_refusal(refusal, tracks[..index], tracks[0].schedule.timeline, boundary)
    }

    refusal = track.schedule.refusal(boundary, track.left()) else continue
    if first is some(best) and best.seam_index <= refusal.seam_index { continue }
    first = refusal
  }

  first
}

// The claims use these definitions, which don't call the code that they judge.

// Whether an order stands for this boundary, for a torch that's at `here`.
pub spec fn Track.stands(self, here: Int, boundary: Int) -> Bool {
  (boundary == here and @is_ordered)
    or (boundary > here and @schedule.orders.boundaries.has(boundary))
}

pub spec fn Track.must_be_serviced(self) -> Bool {
  @is_ordered or @counter.has_failed or @counter.arc >= @schedule.service.interval
}

// A break is ordered, or a retry, or at most its tolerance early.
pub spec fn Track.may_be_serviced(self) -> Bool {
  @is_ordered
    or @counter.has_failed
    or @schedule.service.interval - @counter.arc <= @schedule.service.tolerance
}

pub spec fn Track.course(self, timeline: Timeline) -> Course {
  Course { service: @schedule.service, timeline, orders: @schedule.orders }
}

// When the service falls due on the plan's clock, for a torch that's at this boundary.
pub spec fn Track.due(self, timeline: Timeline, boundary: Int) -> Int {
  left = if @must_be_serviced() { 0s } else { @schedule.service.interval - @counter.arc }
  falls_due(timeline, @schedule.orders, boundary, left)
}

// Whether some placing of this service's breaks gets from the boundary to the end of the plan.
pub spec fn Track.can_weld(self, timeline: Timeline, boundary: Int) -> Bool {
  claim if result {
    every goal in 0..timeline.times.size { @can_get_to(timeline, boundary, goal) }
  } by {
    schedule.finishes_by_best_due(@course(timeline), boundary, @due(timeline, boundary))
  }

  0 <= boundary < timeline.times.size
    and can_finish(@course(timeline), boundary, @due(timeline, boundary))
}

// The same, but only as far as the boundary `goal`.
spec fn Track.can_get_to(self, timeline: Timeline, boundary: Int, goal: Int) -> Bool {
  0 <= goal < timeline.times.size
    and best_due(@course(timeline), boundary, @due(timeline, boundary))
      >= timeline.times[goal].micros()
}

// A break is put off for as long as the plan can still be finished.
pub spec fn Track.needs_break(self, timeline: Timeline, boundary: Int) -> Bool {
  @must_be_serviced() or is_last_chance(@course(timeline), boundary, @due(timeline, boundary))
}

// Whether the refusal is right for its service, every service can get as far as its seam, and
// those that were registered earlier can get past it.
pub spec fn is_first_refusal(
  refusal: Refusal,
  tracks: [Track],
  timeline: Timeline,
  boundary: Int,
) -> Bool {
  (every track in tracks { track.can_get_to(timeline, boundary, refusal.seam_index) })
    and any index, track in tracks {
      is_right_refusal(refusal, track.course(timeline), boundary, track.due(timeline, boundary))
        and every earlier in 0..index {
          tracks[earlier].can_get_to(timeline, boundary, refusal.seam_index + 1)
        }
    }
}
