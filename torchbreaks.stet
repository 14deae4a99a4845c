// Schedules a welding torch's service breaks, such as nozzle cleaning and tip changes, by arc-on
// time, and runs them between seams.

pub module

// The other claims are about calls that return, so a slip that panicked would get past them.
// `must not panic` would also cover callers' closures, so the calls claim `never panics`
// themselves, apart from `run_breaks`, whose actions may.
must only panic explicitly

import clock
import runs
import ./actions { Actions }
import ./answers
import ./ledger { Ledger, TorchId }
import ./orders
import ./schedule
import ./timeline
import ./track { Track, is_first_refusal }

pub type ArcTime = timeline.ArcTime
pub type PositiveArcTime = timeline.PositiveArcTime
pub type Seam = timeline.Seam
pub type Service = schedule.Service
pub type Refusal = schedule.Refusal
pub type Order = orders.Order
pub type Bead = ledger.Bead
pub type Counter = answers.Counter
pub type Outcome = answers.Outcome
pub type PlannedBreak = answers.PlannedBreak
pub type Problem = answers.Problem
pub type Report = answers.Report

// Services the torch. It may use ports and wait, and has to catch its own failures.
pub type Action = later fn() -> Outcome

// One torch, with its services and its plan. It's unique, since a copy would miss arc time.
pub unique type Torch { ledger: Ledger, actions: Actions<Outcome> }
  claim @actions.size() == @ledger.tracks.size
  claim @ledger.activity is not :servicing

  // These cover any method that's added later. A service keeps its settings and its action.
  claim every pub method except [register] {
    @ledger.services() == (old @ledger).services() and identical(@actions, old @actions)
  }

  // A bead stays its torch's own, whatever is called during the seam.
  claim every pub method { @ledger.torch == old @ledger.torch }
  claim every pub method except [finish_seam, hand_in, restart_seam] {
    if (old self).is_welding() { @ledger == old @ledger }
  }

  // The package never gives an order itself, or drops one.
  claim every pub method except [load, order, withdraw, withdraw_all, run_breaks] {
    @ledger.has_orders_of(old @ledger)
  }

  // Only a break can take time off a counter, or clear a failure.
  claim every pub method except [run_breaks] {
    every i, before in old @ledger.tracks {
      @ledger.tracks[i].counter.arc >= before.counter.arc
        and @ledger.tracks[i].counter.has_failed == before.counter.has_failed
    }
  }

claim never uses Actions.run except [Torch.run_breaks]

// Calls `work` with a torch that has no services and an empty plan. The actions that it registers
// last until it returns.
pub fn with_torch<R: Owned, E>(work: scope fn(edit Torch) -> R fails E) -> R fails E {
  runs.keeping(() => {
    // A random id here would make every program grant Random, even if it has just one torch.
    var torch = Torch.empty(:only)
    work(edit torch)
  })
}

// For a program that has several torches, and calls `runs.keeping` itself. Each gets a random id,
// which ties its beads to it.
pub fn Torch.new() -> Torch uses Random {
  claim result.ledger.tracks.is_empty()
    and result.seams_left().is_empty()
    and not result.is_welding()

  Torch.empty(:one_of_several(clock.random_id(Int.max_value())))
}

fn Torch.empty(id: TorchId) -> Torch { Torch { ledger: Ledger.new(id), actions: Actions.new() } }

// Adds a service. To carry on from an earlier run, pass the counter that was saved for it.
pub fn Torch.register(
  edit self,
  service: Service,
  take action: Action,
  counter: Counter = Counter {},
) fails Problem {
  claim never panics
  claim fails == ((old self).is_welding() or (old @ledger).has_service(service.name))
  claim if fails problem {
    if @is_welding() { problem is :mid_seam } else { problem == :duplicate_service(service.name) }
  }

  claim if fails { identical(self, old self) }
  claim @seams_left() == (old self).seams_left()
    and @ledger.boundary == old @ledger.boundary
    and @is_welding() == (old self).is_welding()
  claim if succeeds {
    @ledger.services() == (old @ledger).services() + [service]
      and @ledger.counters() == (old @ledger).counters() + [counter]
      and identical(@actions.all(), (old @actions).all() + [old action])
  }

  @ledger.register(service, counter)
  @actions.push(action)
}

// Replaces what's left of the plan, and keeps the counters. Orders for the current boundary carry
// over to boundary 0, and later ones give way to `orders`. If it fails, nothing changes.
pub fn Torch.load(edit self, seams: [Seam], orders: [Order] = []) fails Problem {
  claim never panics
  claim succeeds == (old @ledger).can_load(seams, orders)
  claim if fails problem {
    @ledger == old @ledger and @ledger.explains_load(problem, seams, orders)
  }

  claim if succeeds {
    @seams_left() == seams and @ledger.boundary == 0 and @ledger.plan_works() and not @is_welding()
  }

  claim if succeeds { @ledger.is_loaded(old @ledger, seams, orders) }
  claim @ledger.counters() == (old @ledger).counters()

  @ledger.load(seams, orders)
}

// Orders extra breaks for the loaded plan, even if that leaves it refused. Each order stands until
// its action succeeds or it's withdrawn. If the call fails, nothing changes.
pub fn Torch.order(edit self, orders: [Order]) fails Problem {
  spec last = old @ledger.timeline.seams.size
  claim never panics
  claim succeeds == (old @ledger).can_order(orders, @ledger.boundary, last)
  claim if fails problem {
    @ledger == old @ledger and @ledger.explains_orders(problem, orders, @ledger.boundary, last)
  }

  claim if succeeds {
    every order: Order {
      @ledger.stands(order) == ((old @ledger).stands(order) or orders.has(order))
    }
  }

  claim @ledger.has_only_orders_changed(old @ledger)

  @ledger.order(orders)
}

// Takes back an order that stands, even if that leaves the plan refused. It clears no failure.
pub fn Torch.withdraw(edit self, order: Order) fails Problem {
  claim never panics
  claim succeeds == (not @is_welding() and (old @ledger).stands(order))
  claim if fails problem {
    @ledger == old @ledger
      and problem == if @is_welding() { :mid_seam } else { :no_such_order(order) }
  }

  claim if succeeds {
    every other: Order {
      @ledger.stands(other) == ((old @ledger).stands(other) and other != order)
    }
  }

  claim @ledger.has_only_orders_changed(old @ledger)

  @ledger.withdraw([order])
}

// The same for a list of orders, in about the time that it takes to give them. Repeats count as
// one. If any order doesn't stand, nothing changes, and the problem names the first such order.
pub fn Torch.withdraw_all(edit self, orders: [Order]) fails Problem {
  claim never panics
  claim succeeds == (old @ledger).can_withdraw(orders)
  claim if fails problem {
    @ledger == old @ledger and @ledger.explains_withdrawal(problem, orders)
  }

  claim if succeeds {
    every order: Order {
      @ledger.stands(order) == ((old @ledger).stands(order) and not orders.has(order))
    }
  }

  claim @ledger.has_only_orders_changed(old @ledger)

  @ledger.withdraw(orders)
}

// The orders that stand, by boundary and then in the order of registration.
pub fn Torch.standing_orders(self) -> List<Order> {
  claim never panics
  claim every order: Order { result.has(order) == @ledger.stands(order) }
  claim @ledger.is_in_running_order(result)

  @ledger.standing_orders()
}

// The fewest further orders that make the rest of the loaded plan work, listed as standing orders
// are. Pass them to `order`. It fails if a seam is longer than an interval, since none would help.
pub fn Torch.advice(self) -> List<Order> fails Problem {
  claim never panics
  claim succeeds == @ledger.can_advise()
  claim if succeeds { @ledger.is_advice(result) }
  claim if fails problem { @ledger.explains_advice(problem) }

  @ledger.advice()
}

// The same for a new plan, counting on the orders that would carry over. Pass them to `load`.
pub fn Torch.advice_for(self, seams: [Seam]) -> List<Order> fails Problem {
  spec supposed = @ledger.supposing(seams, [])
  claim never panics
  claim succeeds == (supposed is some(loaded) and loaded.can_advise())
  claim if succeeds { supposed is some(loaded) and loaded.is_advice(result) }
  claim if fails problem {
    match supposed {
      some(loaded) => loaded.explains_advice(problem)
      none => problem == if @is_welding() { :mid_seam } else { :plan_too_long }
    }
  }

  @ledger.advice_for(seams)
}

// The breaks to come, in order, if each seam takes its planned time and each action succeeds. It
// fails if the actual arc times have left no way to weld the rest of the plan.
pub fn Torch.planned_breaks(self) -> List<PlannedBreak> fails Problem {
  claim never panics
  claim succeeds == @ledger.plan_works()
  claim if fails problem {
    problem is :refused(refusal) and is_first_refusal(refusal, @ledger.tracks)
  }

  claim if succeeds { @ledger.are_planned_breaks(result) }

  @ledger.planned_breaks()
}

// Runs the actions that are due at this boundary, once each, in the order they were registered.
// Call it before each seam and after the last. Calling it again retries those that failed.
pub fn Torch.run_breaks(edit self) -> List<Report> fails Problem uses tasks {
  spec start = old @ledger
  claim fails == (old self).is_welding()
  claim if fails problem { problem is :mid_seam and @ledger == start }
  claim @ledger.timeline == start.timeline and @ledger.boundary == start.boundary
  claim @is_welding() == (old self).is_welding()

  // The actions that are due run once each, in order, and never during a seam.
  claim before Actions<Outcome>.run(_, index) {
    not (old self).is_welding()
      and start.needs_break(index)
      and every Actions<Outcome>.run(_, earlier) returned _ { earlier < index }
  }

  // No break is more than its tolerance early, unless it's ordered or a retry.
  claim if succeeds {
    every track in start.tracks {
      track.may_be_serviced() or every report in result { report.service != track.name() }
    }
  }

  // Each break has a report, and a counter resets only when its own service is reported as done.
  claim if succeeds { are_breaks_recorded(start, @ledger, result, @actions.size()) }

  // A report has the outcome that the action itself returned.
  claim if succeeds { are_outcomes_reported(start, result, @actions.size()) }

  // An order stands until its action succeeds.
  claim if succeeds {
    every order: Order {
      @ledger.stands(order) == (start.stands(order) and not is_done(order, result))
    }
  }

  // Breaks never spoil a plan, and afterward only those that failed are still due.
  claim if start.plan_works() { @ledger.plan_works() }
  claim if succeeds { are_only_failures_due(@ledger, result, @actions.size()) }

  if @ledger.activity is :welding { fail :mid_seam }

  var reports = List<Report>()
  for index in 0..@actions.size() {
    invariant every Actions<Outcome>.run(_, earlier) returned _ { earlier < index }
    invariant every i in index..start.tracks.size { @ledger.tracks[i] == start.tracks[i] }
    invariant are_breaks_recorded(start, @ledger, reports, index)
    invariant are_outcomes_reported(start, reports, index)
    invariant if start.plan_works() { @ledger.plan_works() }
    invariant are_only_failures_due(@ledger, reports, index)

    started = @ledger.start_break(index) else continue
    outcome = @actions.run(index)
    reports.push(@ledger.finish_break(take started, outcome))
  }

  reports
}

// Starts the next seam, unless a break is due or has failed, or the actual arc times have left no
// way to weld the rest of the plan.
pub fn Torch.start_seam(edit self) -> Bead fails Problem {
  claim never panics
  claim succeeds == (old @ledger).is_ready()
  claim if fails problem { @ledger == old @ledger and @ledger.explains_start(problem) }
  claim if succeeds {
    @is_welding() and @owns(result) and result.seam == @seams_left()[0]
  }

  claim @ledger.tracks == old @ledger.tracks
    and @ledger.timeline == old @ledger.timeline
    and @ledger.boundary == old @ledger.boundary

  // No seam starts while an order for the boundary just before it stands.
  claim if succeeds {
    every order: Order {
      if (old @ledger).stands(order) { order.boundary > @ledger.boundary }
    }
  }

  @ledger.start_seam()
}

// Ends the seam that this torch started, and adds its arc time to every counter. Another torch's
// bead is a panic, since it would end this seam while its arc is still on.
pub fn Torch.finish_seam(edit self, take bead: Bead, actual: ArcTime) {
  require @owns(bead)
  claim never panics
  claim not @is_welding()
    and @ledger.timeline == old @ledger.timeline
    and @ledger.boundary == old @ledger.boundary + 1
  claim @seams_left() == (old self).seams_left()[1..]
  claim every i, before in old @ledger.tracks {
    @ledger.tracks[i].counter == Counter { ..before.counter, arc: before.counter.arc + actual }
  }

  claim every i, before in old @ledger.tracks {
    @ledger.tracks[i].course() == before.course()
      and @ledger.tracks[i].is_ordered == before.stands(@ledger.boundary)
  }

  @ledger.finish_seam(take bead, actual)
}

// Adds a spoiled try's arc time to every counter, and leaves the torch at the boundary before the
// same seam, even if that leaves a break due or the plan refused.
pub fn Torch.hand_in(edit self, take bead: Bead, spoiled: ArcTime) {
  require @owns(bead)
  claim never panics
  claim never uses Actions.run
  claim @ledger.has_only_arc_added(old @ledger, spoiled)
  claim @ledger.timeline == old @ledger.timeline and @ledger.boundary == old @ledger.boundary
  claim @seams_left() == (old self).seams_left() and not @is_welding()

  @ledger.hand_in(take bead, spoiled)
}

// Adds a spoiled try's arc time to every counter, and starts the same seam again. It fails if that
// time leaves a break due or the plan refused. The time is counted even then, and the torch is left
// at the boundary before the seam, so `start_seam` begins the new try once the way is clear.
pub fn Torch.restart_seam(edit self, take bead: Bead, spoiled: ArcTime) -> Bead fails Problem {
  require @owns(bead)
  claim never panics
  claim never uses Actions.run

  // Whether or not the new try starts, the spoiled one is counted, and the torch keeps its place.
  claim @ledger.has_only_arc_added(old @ledger, spoiled)
  claim @ledger.timeline == old @ledger.timeline and @ledger.boundary == old @ledger.boundary
  claim @seams_left() == (old self).seams_left()

  claim succeeds == (@ledger.plan_works() and not @ledger.has_break_due())
  claim @is_welding() == succeeds
  claim if succeeds { @owns(result) and result.seam == @seams_left()[0] }
  claim if fails problem {
    (problem is :refused(_) | :break_due(_)) and @ledger.explains_start(problem)
  }

  @ledger.hand_in(take bead, spoiled)
  @ledger.start_seam()
}

pub fn Torch.is_welding(self) -> Bool { @ledger.activity is :welding }

// Whether the torch is welding the bead's seam. Two torches from `with_torch` can only tell their
// beads apart by the seam's name, planned time and index.
pub fn Torch.owns(self, bead: Bead) -> Bool {
  claim if result { @ledger.is_welding_seam_of(bead) }

  @ledger.owns(bead)
}

// The seams that haven't been finished, starting with any that's being welded.
pub fn Torch.seams_left(self) -> [Seam] { @ledger.timeline.seams[@ledger.boundary..] }

// Returns none if no service has that name.
pub fn Torch.counter(self, service: Str) -> Counter? {
  claim never panics
  claim (result is not none) == @ledger.has_service(service)
  claim every track in @ledger.tracks {
    if track.name() == service { result == track.counter }
  }

  @ledger.counter(service)
}

// Lets proofs/proved.stet speak of the torch's state.
internal spec fn Torch.state(self) -> Ledger { @ledger }

// The claims of `run_breaks` use these definitions. Those with a `count` are about the services
// that it has been through, which is all of them by the end.

// Whether each service that needed a break has had it, with one report each, in order. The others
// are as they were.
spec fn are_breaks_recorded(before: Ledger, after: Ledger, reports: [Report], count: Int) -> Bool {
  0 <= count <= before.tracks.size
    and after.tracks.size == before.tracks.size
    and (every index, track in before.tracks {
      if index < count and before.needs_break(index) {
        is_recorded(track, after.tracks[index], reports)
      } else {
        after.tracks[index] == track
      }
    })
    and reports.map(report => report.service)
      == before.tracks[..count].filter(track => track.needs_break()).map(track => track.name())
    and every report in reports { report.boundary == before.boundary }
}

// Whether a report tells of this service's break, and its outcome has decided the new counter.
spec fn is_recorded(before: Track, after: Track, reports: [Report]) -> Bool {
  after.course() == before.course() and any report in reports {
    report.service == before.name()
      and report.arc == before.counter.arc
      and report.is_ordered == before.is_ordered
      and after.counter == match report.outcome {
        :done => Counter {}
        :failed(_) => Counter { ..before.counter, has_failed: true }
      }
  }
}

// Whether the action of each service that needed a break ran, and its report has what it returned.
spec fn are_outcomes_reported(before: Ledger, reports: [Report], count: Int) -> Bool {
  every index, track in before.tracks {
    if index < count and before.needs_break(index) {
      any Actions<Outcome>.run(_, ran) returned outcome {
        ran == index
          and any report in reports { report.service == track.name() and report.outcome == outcome }
      }
    }
  }
}

// Whether a service needs a break just if it has failed, and some report tells of any failure.
spec fn are_only_failures_due(ledger: Ledger, reports: [Report], count: Int) -> Bool {
  count <= ledger.tracks.size
    and (every i in 0..count { ledger.needs_break(i) == ledger.tracks[i].counter.has_failed })
    and (any i in 0..count { ledger.tracks[i].counter.has_failed })
      == any report in reports { report.outcome is not :done }
}

// Whether a report says that this order was carried out.
spec fn is_done(order: Order, reports: [Report]) -> Bool {
  any report in reports {
    report.service == order.service
      and report.boundary == order.boundary
      and report.outcome is :done
  }
}
