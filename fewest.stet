// Proves that leaving each break until its last chance gives a plan the fewest breaks. There's no
// code here. `planned_breaks` and `run_breaks` are proved to follow `last_chances`.
import ./schedule { Service, can_finish, is_in_window, is_last_chance, last_chances }
import ./timeline { Timeline }

// Whether some placing of at most `most` breaks, from `earliest` on, finishes the plan.
spec fn can_finish_in(
  service: Service,
  timeline: Timeline,
  earliest: Int,
  due: Int,
  most: Int,
) -> Bool {
  decreases timeline.times.size - earliest
  claim if result { can_finish(service, timeline, earliest, due) }

  if most < 0 { return false }
  due > timeline.total().micros() or any boundary in earliest..timeline.times.size {
    is_in_window(service, timeline, boundary, due)
      and can_finish_in(
        service,
        timeline,
        boundary + 1,
        next_due(service, timeline, boundary),
        most - 1,
      )
  }
}

// When the service next falls due, after a break at this boundary.
spec fn next_due(service: Service, timeline: Timeline, boundary: Int) -> Int {
  (timeline.times.get(boundary) else 0s).micros() + service.interval.micros()
}

// A plan can be finished in so many breaks exactly when its last chances are no more than that.
pub proof fn last_chances_are_fewest(
  service: Service,
  timeline: Timeline,
  boundary: Int,
  due: Int,
  most: Int,
) {
  require 0 <= boundary <= timeline.times.size, can_finish(service, timeline, boundary, due)
  decreases timeline.times.size - boundary
  claim can_finish_in(service, timeline, boundary, due, most)
    == (last_chances(service, timeline, boundary, due).size <= most)

  if boundary == timeline.times.size { return }
  if is_last_chance(service, timeline, boundary, due) {
    last_chances_are_fewest(
      service,
      timeline,
      boundary + 1,
      next_due(service, timeline, boundary),
      most - 1,
    )
  } else {
    last_chances_are_fewest(service, timeline, boundary + 1, due, most)
    if can_finish_in(service, timeline, boundary, due, most) {
      later_is_no_worse(service, timeline, boundary, due, boundary + 1, due, most)
    }
  }
}

// A torch that's due no sooner than another needs no more breaks, if it can finish at all.
proof fn later_is_no_worse(
  service: Service,
  timeline: Timeline,
  earliest: Int,
  due: Int,
  later: Int,
  later_due: Int,
  most: Int,
) {
  require 0 <= earliest <= timeline.times.size, 0 <= later <= timeline.times.size, due <= later_due
  require can_finish_in(service, timeline, earliest, due, most)
  require can_finish(service, timeline, later, later_due)
  decreases 2 * timeline.times.size - earliest - later
  claim can_finish_in(service, timeline, later, later_due, most)

  if later_due > timeline.total().micros() { return }

  // Move each torch up to its next break. If the first one's comes later, the second can use it
  // too.
  if can_finish_in(service, timeline, earliest + 1, due, most) {
    later_is_no_worse(service, timeline, earliest + 1, due, later, later_due, most)
  } else if can_finish(service, timeline, later + 1, later_due) {
    later_is_no_worse(service, timeline, earliest, due, later + 1, later_due, most)
  } else if earliest <= later {
    next = next_due(service, timeline, earliest)
    later_next = next_due(service, timeline, later)
    later_is_no_worse(service, timeline, earliest + 1, next, later + 1, later_next, most - 1)
  } else {
    prove is_in_window(service, timeline, earliest, later_due)
  }
}
