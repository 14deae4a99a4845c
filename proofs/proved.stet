// Laws about several calls on a torch. Each is a function that makes the real calls, and is only
// here for its proof. There's no "pub module" line, so the package's users can't import this file.
import ./best_advice {
  advice_can_be_given, advice_is_best, advice_works, are_boundaries_of, is_advice_no_worse,
}
import ../torchbreaks { ArcTime, Order, Problem, Seam, Torch }

// Once every action at a boundary has succeeded, the next seam of a plan that works does start. If
// one has failed, it doesn't.
pub fn service_and_weld(edit torch: Torch, actual: ArcTime) -> Bool fails Problem {
  proved require not torch.is_welding() and not torch.seams_left().is_empty()
  proved require torch.state().plan_works()
  claim succeeds and result

  all_done = torch.run_breaks().all(report => report.outcome is :done)
  bead = torch.start_seam() catch problem { return not all_done and problem is :break_failed(_) }
  torch.finish_seam(take bead, actual)
  all_done
}

// A plan that works, and whose seams take their planned times, is welded to its end unless an
// action fails, and each service has just the breaks that were planned for it. This returns the
// boundaries of one service's breaks, or none if an action failed.
pub fn weld_as_planned(edit torch: Torch, index: Size, name: Str) -> List<Size>? fails Problem {
  proved require is_on_course(torch, index, name)
  claim succeeds
  claim if succeeds {
    if result is some(boundaries) {
      torch.seams_left().is_empty() and boundaries == breaks_to_come(old torch, index)
    } else {
      torch.state().has_failure()
    }
  }

  var boundaries = List<Size>()
  loop {
    invariant is_on_course(torch, index, name)
    invariant boundaries + breaks_to_come(torch, index) == breaks_to_come(old torch, index)
    decreases torch.seams_left().size

    boundaries.append(try service(edit torch, index, name))
    if torch.seams_left().is_empty() { return boundaries }
    weld(edit torch, index, name)
  }
}

// However often a seam is restarted, each try is counted once on every counter, and the plan moves
// on by just that seam.
pub fn weld_in_tries(edit torch: Torch, spoiled: [ArcTime], actual: ArcTime) fails Problem {
  claim if succeeds {
    torch.seams_left() == (old torch).seams_left()[1..]
      and has_gained(old torch, torch, spoiled.sum(time => time.micros()) + actual.micros())
  } else {
    torch.seams_left() == (old torch).seams_left()
  }

  var bead = torch.start_seam()
  for at, time in spoiled {
    invariant has_gained(old torch, torch, spoiled[..at].sum(each => each.micros()))

    bead = torch.restart_seam(take bead, time)
  }

  torch.finish_seam(take bead, actual)
}

// A restart after no arc time always gives a bead.
pub fn restart_at_once(edit torch: Torch, actual: ArcTime) fails Problem {
  proved require torch.state().is_ready()
  claim succeeds

  first = torch.start_seam()
  second = torch.restart_seam(take first, 0s)
  torch.finish_seam(take second, actual)
}

// However long a spoiled try took, the torch can stop before its seam with that time counted once,
// and takes any orders that it would have taken before the try.
pub fn stop_after_false_start(edit torch: Torch, spoiled: ArcTime, orders: [Order]) fails Problem {
  spec before = (old torch).state()
  proved require before.is_ready()
  proved require before.can_order(orders, before.boundary, before.timeline.seams.size)
  claim succeeds and not torch.is_welding()
  claim torch.seams_left() == (old torch).seams_left()
    and has_gained(old torch, torch, spoiled.micros())

  bead = torch.start_seam()
  torch.hand_in(take bead, spoiled)
  torch.order(orders)
}

// Giving the advised orders makes the loaded plan work.
pub fn follow_advice(edit torch: Torch) fails Problem {
  proved require torch.state().can_advise()
  claim succeeds and torch.state().plan_works()

  advice = torch.advice()
  proof advice_can_be_given(torch.state(), advice)
  torch.order(advice)
  proof advice_works((old torch).state(), torch.state(), advice)
}

// A new plan is accepted with the orders that were advised for it.
pub fn load_as_advised(edit torch: Torch, seams: [Seam]) fails Problem {
  proved require torch.state().supposing(seams, []) is some(loaded) and loaded.can_advise()
  claim succeeds

  advice = torch.advice_for(seams)
  spec supposed = torch.state().supposing(seams, [])
  prove torch.state().can_order(advice, 0, seams.size) by {
    if supposed is some(before) {
      advice_can_be_given(before, advice)
      prove every order in advice {
        before.has_service(order.service) and torch.state().has_service(order.service)
      }
    }
  }

  prove if torch.state().supposing(seams, advice) is some(after) { after.plan_works() } by {
    if supposed is some(before) and torch.state().supposing(seams, advice) is some(loaded) {
      advice_works(before, loaded, advice)
    }
  }

  torch.load(seams, advice)
}

// If any orders make the loaded plan work, then there was advice, and it gave each service no more
// orders than these, and none earlier if it gave as many. `boundaries` are those of one service.
pub fn order_otherwise(edit torch: Torch, orders: [Order], index: Size, boundaries: [Int])
    fails Problem {
  spec before = (old torch).state()
  proved require index < torch.state().tracks.size
  proved require are_boundaries_of(orders, torch.state().tracks[index].name(), boundaries)
  claim if succeeds and torch.state().plan_works() { is_advice_no_worse(before, index, boundaries) }

  torch.order(orders)
  prove if torch.state().plan_works() { is_advice_no_worse(before, index, boundaries) } by {
    advice_is_best(before, torch.state(), orders, index, boundaries)
  }
}

// The same for any orders that a new plan is accepted with.
pub fn load_otherwise(
  edit torch: Torch,
  seams: [Seam],
  orders: [Order],
  index: Size,
  boundaries: [Int],
) fails Problem {
  spec supposed = (old torch).state().supposing(seams, [])
  proved require index < torch.state().tracks.size
  proved require are_boundaries_of(orders, torch.state().tracks[index].name(), boundaries)
  claim if succeeds and supposed is some(before) { is_advice_no_worse(before, index, boundaries) }

  torch.load(seams, orders)
  prove if supposed is some(before) { is_advice_no_worse(before, index, boundaries) } by {
    if supposed is some(bare) and (old torch).state().supposing(seams, orders) is some(after) {
      advice_is_best(bare, after, orders, index, boundaries)
    }
  }
}

// Returns this boundary if the service has a break at it, or none if any action fails.
fn service(edit torch: Torch, index: Size, name: Str) -> List<Size>? fails Problem {
  proved require is_on_course(torch, index, name)
  claim succeeds
    and is_on_course(torch, index, name)
    and torch.seams_left() == (old torch).seams_left()
  claim if succeeds {
    if result is some(boundaries) {
      not torch.state().has_break_due()
        and boundaries + breaks_to_come(torch, index) == breaks_to_come(old torch, index)
    } else {
      torch.state().has_failure()
    }
  }

  reports = torch.run_breaks()
  if reports.any(report => report.outcome is not :done) { return none }
  prove reports.any(each => each.service == name) == (old torch).state().needs_break(index)
  report = reports.first_where(each => each.service == name) else return []
  [report.boundary]
}

fn weld(edit torch: Torch, index: Size, name: Str) fails Problem {
  proved require is_on_course(torch, index, name) and torch.state().is_ready()
  claim succeeds and is_on_course(torch, index, name)
  claim torch.seams_left().size < (old torch).seams_left().size
  claim breaks_to_come(torch, index) == breaks_to_come(old torch, index)

  bead = torch.start_seam()
  actual = bead.seam.planned
  torch.finish_seam(take bead, actual)

  // A seam that takes its planned time moves no due time, even if it ends at an order.
  spec before = (old torch).state()
  spec after = torch.state()
  prove every i, track in after.tracks { track.due() == before.tracks[i].due() }
}

// Whether the torch is between seams of a plan that works, with the named service at this index.
spec fn is_on_course(torch: Torch, index: Int, name: Str) -> Bool {
  not torch.is_welding()
    and torch.state().plan_works()
    and 0 <= index < torch.state().tracks.size
    and torch.state().tracks[index].name() == name
}

// Whether every counter has gained this many microseconds, up to the largest Duration.
spec fn has_gained(before: Torch, after: Torch, micros: Int) -> Bool {
  after.state().tracks.size == before.state().tracks.size
    and every i, track in before.state().tracks {
      after.state().tracks[i].counter.arc.micros()
        == min(track.counter.arc.micros() + micros, 1 << 60)
    }
}

// What `planned_breaks` is proved to list for this service.
spec fn breaks_to_come(torch: Torch, index: Int) -> [Int] {
  track = torch.state().tracks.get(index) else return []
  track.breaks_to_come()
}
