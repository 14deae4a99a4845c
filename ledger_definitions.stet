// The definitions that claims about a ledger use. They don't call the code that they judge, apart
// from `supposing`, which says why.
part of ledger

// The services and their counters

pub spec fn Ledger.services(self) -> [Service] { @tracks.map(track => track.service()) }

pub spec fn Ledger.counters(self) -> [Counter] { @tracks.map(track => track.counter) }

pub spec fn Ledger.has_service(self, name: Str) -> Bool {
  any track in @tracks { track.name() == name }
}

// How many services were registered before this one.
spec fn Ledger.rank(self, name: Str) -> Int {
  @tracks.find_where(track => track.name() == name) else @tracks.size
}

// Whether every counter has gained just this arc time, and each track is otherwise as it was.
pub spec fn Ledger.has_only_arc_added(self, before: Ledger, arc: ArcTime) -> Bool {
  @tracks.size == before.tracks.size
    and every i, track in before.tracks { @tracks[i].has_only_arc_added(track, arc) }
}

// Orders

pub spec fn Ledger.stands(self, order: Order) -> Bool {
  any track in @tracks {
    track.name() == order.service and track.stands(order.boundary)
  }
}

pub spec fn Ledger.has_orders_of(self, other: Ledger) -> Bool {
  every order: Order { @stands(order) == other.stands(order) }
}

pub spec fn Ledger.has_only_orders_changed(self, before: Ledger) -> Bool {
  @services() == before.services()
    and @counters() == before.counters()
    and @timeline == before.timeline
    and @boundary == before.boundary
    and @activity == before.activity
}

spec fn Ledger.is_valid(self, order: Order, first: Int, last: Int) -> Bool {
  @has_service(order.service) and first <= order.boundary <= last
}

// Whether the torch is between seams, and each order is for a known service and in this range.
pub spec fn Ledger.can_order(self, orders: [Order], first: Int, last: Int) -> Bool {
  @activity is :idle and every order in orders { @is_valid(order, first, last) }
}

// Whether the problem is the right reason to turn down these orders.
pub spec fn Ledger.explains_orders(
  self,
  problem: Problem,
  orders: [Order],
  first: Int,
  last: Int,
) -> Bool {
  if @activity is :welding { return problem is :mid_seam }
  order = orders.first_where(each => not @is_valid(each, first, last)) else return false
  problem
    == if @has_service(order.service) {
      :boundary_out_of_range(order)
    } else {
      :unknown_service(order)
    }
}

// Whether the torch is between seams, and each of these orders stands.
pub spec fn Ledger.can_withdraw(self, orders: [Order]) -> Bool {
  @activity is :idle and every order in orders { @stands(order) }
}

// Whether the problem is the right reason not to withdraw these orders.
pub spec fn Ledger.explains_withdrawal(self, problem: Problem, orders: [Order]) -> Bool {
  if @activity is :welding { return problem is :mid_seam }
  order = orders.first_where(each => not @stands(each)) else return false
  problem == :no_such_order(order)
}

pub spec fn Ledger.is_in_running_order(self, orders: [Order]) -> Bool {
  running_order.is_in_running_order(orders.map(order => Slot {
    boundary: order.boundary,
    track_index: @rank(order.service),
  }))
}

// Breaks

// Whether every service has some placing of its breaks that finishes the plan.
pub spec fn Ledger.plan_works(self) -> Bool {
  every track in @tracks { track.can_weld() }
}

pub spec fn Ledger.needs_break(self, index: Int) -> Bool {
  0 <= index < @tracks.size and @tracks[index].needs_break()
}

pub spec fn Ledger.has_break_due(self) -> Bool {
  any track in @tracks { track.needs_break() }
}

pub spec fn Ledger.has_failure(self) -> Bool {
  any track in @tracks { track.counter.has_failed }
}

pub spec fn Ledger.is_planned(self, planned: PlannedBreak) -> Bool {
  any track in @tracks {
    track.name() == planned.service
      and track.breaks_to_come().has(planned.boundary)
      and planned.is_ordered == track.stands(planned.boundary)
  }
}

spec fn Ledger.lists_all_of(self, track: Track, breaks: [PlannedBreak]) -> Bool {
  every boundary in track.breaks_to_come() {
    any planned in breaks {
      planned.service == track.name() and planned.boundary == boundary
    }
  }
}

// Whether the list has each break to come once, in the order that they'll run in, and no others.
pub spec fn Ledger.are_planned_breaks(self, breaks: [PlannedBreak]) -> Bool {
  (every planned in breaks { @is_planned(planned) })
    and (every track in @tracks { @lists_all_of(track, breaks) })
    and @is_in_running_order(breaks.map(each => Order {
      service: each.service,
      boundary: each.boundary,
    }))
}

// Seams

// Whether nothing stands in the way of the next seam.
pub spec fn Ledger.is_ready(self) -> Bool {
  @activity is :idle and @boundary < @timeline.seams.size and @plan_works() and not @has_break_due()
}

// Whether the problem is a true reason not to start the next seam.
pub spec fn Ledger.explains_start(self, problem: Problem) -> Bool {
  match problem {
    :mid_seam => @activity is :welding
    :no_seam_left => @boundary == @timeline.seams.size
    :refused(refusal) => not @plan_works() and is_first_refusal(refusal, @tracks)
    :break_failed(name) => any track in @tracks {
      track.name() == name and track.counter.has_failed
    }
    :break_due(name) => any track in @tracks {
      track.name() == name and track.needs_break() and not track.counter.has_failed
    }
    :duplicate_service(_)
      | :plan_too_long
      | :unknown_service(_)
      | :boundary_out_of_range(_)
      | :no_such_order(_) => false
  }
}

// Whether the torch is welding a seam that has the name, planned time and index of the bead's.
pub spec fn Ledger.is_welding_seam_of(self, bead: Bead) -> Bool {
  seam = @timeline.seams.get(@boundary) else return false
  @activity is :welding
    and bead.seam.name == seam.name
    and bead.seam.planned == seam.planned
    and bead.seam_index == @boundary
}

// Advice

// Whether the torch is between seams, and no seam that's left is longer than an interval.
pub spec fn Ledger.can_advise(self) -> Bool {
  @activity is :idle and every track in @tracks { track.can_advise() }
}

// Whether the list has each service's best further orders, in running order, and no others.
pub spec fn Ledger.is_advice(self, orders: [Order]) -> Bool {
  (every order in orders { @has_service(order.service) })
    and (every track in @tracks {
      every boundary: Int {
        names(orders, track.name(), boundary) == track.best_orders().has(boundary)
      }
    })
    and @is_in_running_order(orders)
}

// Whether the problem is the right reason to give no advice. A refusal names the first seam that's
// longer than an interval, and the first service that it outlasts.
pub spec fn Ledger.explains_advice(self, problem: Problem) -> Bool {
  if @activity is :welding { return problem is :mid_seam }
  :refused(refusal) = problem else return false
  @boundary <= refusal.seam_index < @timeline.seams.size
    and refusal.seam == @timeline.seams[refusal.seam_index]
    and refusal.due_after == refusal.service.interval
    and (every earlier in @boundary..refusal.seam_index {
      every track in @tracks { @timeline.seams[earlier].planned <= track.service().interval }
    })
    and @tracks.first_where(track => refusal.seam.planned > track.service().interval) is some(first)
    and first.service() == refusal.service
}

// New plans

// Whether this is the ledger `before` at the start of a new plan. The given orders stand, and so do
// those that carry over from the boundary that it was at.
pub spec fn Ledger.is_loaded(self, before: Ledger, seams: [Seam], orders: [Order]) -> Bool {
  @services() == before.services()
    and @counters() == before.counters()
    and @timeline.seams == seams
    and @boundary == 0
    and @activity is :idle
    and every order: Order {
      @stands(order)
        == (orders.has(order) or (order.boundary == 0 and before.is_ordered_now(order.service)))
    }
}

spec fn Ledger.is_ordered_now(self, name: Str) -> Bool {
  any track in @tracks { track.name() == name and track.is_ordered }
}

// This ledger as it would be with a new plan, these orders and those that carry over. Only code
// can build a ledger's schedules, so this borrows `with_plan`. That hides no slip there, since
// `with_plan` is proved to meet `is_loaded`, and to return none just for a plan that's too long.
pub spec fn Ledger.supposing(self, seams: [Seam], orders: [Order]) -> Ledger? {
  if @can_order(orders, 0, seams.size) { @with_plan(seams, orders) } else { none }
}

// Whether the orders can be given, and every service then has some placing that finishes this plan.
pub spec fn Ledger.can_load(self, seams: [Seam], orders: [Order]) -> Bool {
  @supposing(seams, orders) is some(loaded) and loaded.plan_works()
}

// Whether the problem is the right reason to turn down this plan.
pub spec fn Ledger.explains_load(self, problem: Problem, seams: [Seam], orders: [Order]) -> Bool {
  if not @can_order(orders, 0, seams.size) {
    return @explains_orders(problem, orders, 0, seams.size)
  }

  loaded =
    @supposing(seams, orders) else return problem is :plan_too_long and Timeline.of(seams) is none
  problem is :refused(refusal) and is_first_refusal(refusal, loaded.tracks)
}
