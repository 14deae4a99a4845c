// One torch's arc counters and its place in the plan. It decides what may happen next, and runs
// nothing itself.
part ledger_definitions

import ./answers { Counter, Outcome, PlannedBreak, Problem, Report }
import ./orders { Order, is_rising, names }
import ./running_order { Slot, in_running_order }
import ./schedule { Refusal, Service }
import ./timeline { ArcTime, Seam, Timeline }
import ./track { Track, first_refusal, is_first_refusal }

// Tells a torch from the others in its scope. One that has the scope to itself is `only`.
pub type TorchId = only | one_of_several(Int)

// A seam that's being welded. It can't be dropped, so its arc time can't go uncounted.
pub unique type Bead { pub readonly seam: Seam, seam_index: Size, torch: TorchId } must finish

// A break that has started. It can't be dropped, so it's always recorded as done or failed.
pub unique type Break { pub readonly track_index: Size } must finish

pub type Activity = idle | welding | servicing

// `boundary` is the one that the torch is at, or that the seam it's welding began at.
pub type Ledger {
  pub readonly torch: TorchId,
  pub readonly tracks: List<Track>,
  pub readonly timeline: Timeline,
  pub readonly boundary: Size,
  pub readonly activity: Activity,
}
  claim @boundary <= @timeline.seams.size
  claim if @activity is :welding { @boundary < @timeline.seams.size }
  claim every track in @tracks {
    track.timeline() == @timeline and track.boundary == @boundary
  }

  // No seam is welded past an order or a failure.
  claim if @activity is :welding {
    every track in @tracks { not track.is_ordered and not track.counter.has_failed }
  }

  // No seam starts, or starts again, if it's planned to outlast a service's interval.
  claim if @activity is :welding {
    every track in @tracks {
      track.counter.arc.micros() + @timeline.seams[@boundary].planned.micros()
        <= track.service().interval.micros()
    }
  }

  // A name in a report or a problem means just one service.
  claim every index, track in @tracks {
    every earlier in 0..index { @tracks[earlier].name() != track.name() }
  }

  claim every pub method { @torch == old @torch }

pub fn Ledger.new(torch: TorchId) -> Ledger {
  Ledger { torch, tracks: [], timeline: Timeline.empty(), boundary: 0, activity: :idle }
}

pub fn Ledger.register(edit self, service: Service, counter: Counter) fails Problem {
  proved require @activity is not :servicing
  claim succeeds == (old @activity is :idle and not (old self).has_service(service.name))
  claim @timeline == old @timeline and @boundary == old @boundary and @activity == old @activity
  claim if fails { self == old self }
  claim if succeeds {
    @services() == (old self).services() + [service]
      and @counters() == (old self).counters() + [counter]
  }

  if @activity is :welding { fail :mid_seam }
  if @counter(service.name) is not none { fail :duplicate_service(service.name) }
  @tracks.push(Track.new(service, counter, @timeline, @boundary))
}

pub fn Ledger.counter(self, name: Str) -> Counter? {
  @tracks.first_where(track => track.name() == name)?.counter
}

pub fn Ledger.load(edit self, seams: [Seam], orders: [Order] = []) fails Problem {
  proved require @activity is not :servicing
  claim @services() == (old self).services() and @counters() == (old self).counters()
  claim if succeeds {
    @is_loaded(old self, seams, orders) and @plan_works()
  } else {
    self == old self
  }

  claim succeeds == (old self).can_load(seams, orders)
  claim if fails problem { (old self).explains_load(problem, seams, orders) }

  @check_orders(orders, 0, seams.size)
  loaded = @with_plan(seams, orders) else fail :plan_too_long
  if first_refusal(loaded.tracks) is some(refusal) { fail :refused(refusal) }
  self = loaded
}

// This ledger with a new plan, whether or not that works. It's none if the plan is too long.
fn Ledger.with_plan(self, seams: [Seam], orders: [Order]) -> Ledger? {
  proved require @can_order(orders, 0, seams.size)
  claim result?.timeline == Timeline.of(seams)
  claim if result is some(loaded) {
    loaded.is_loaded(self, seams, orders) and loaded.torch == @torch
  }

  timeline = try Timeline.of(seams)
  tracks = @tracks.map(track => track.with_plan(timeline, orders))
  Ledger { torch: @torch, tracks, timeline, boundary: 0, activity: :idle }
}

pub fn Ledger.order(edit self, orders: [Order]) fails Problem {
  proved require @activity is not :servicing
  claim @has_only_orders_changed(old self)
  claim succeeds == (old self).can_order(orders, @boundary, @timeline.seams.size)
  claim if fails problem {
    self == old self and @explains_orders(problem, orders, @boundary, @timeline.seams.size)
  }

  claim if succeeds {
    every order: Order {
      @stands(order) == ((old self).stands(order) or orders.has(order))
    }
  }

  @check_orders(orders, @boundary, @timeline.seams.size)
  for edit track in @tracks { track.order(orders) }
}

pub fn Ledger.withdraw(edit self, orders: [Order]) fails Problem {
  proved require @activity is not :servicing
  claim @has_only_orders_changed(old self)
  claim succeeds == (old self).can_withdraw(orders)
  claim if fails problem { self == old self and @explains_withdrawal(problem, orders) }
  claim if succeeds {
    every order: Order {
      @stands(order) == ((old self).stands(order) and not orders.has(order))
    }
  }

  if @activity is :welding { fail :mid_seam }
  if orders.first_where(each => not @has_order(each)) is some(order) { fail :no_such_order(order) }
  for edit track in @tracks { track.withdraw(orders) }
}

fn Ledger.has_order(self, order: Order) -> Bool {
  claim result == @stands(order)

  @tracks.any(track => track.name() == order.service and track.has_order(order.boundary))
}

// Turns the orders down unless each is for a known service, at a boundary from `first` to `last`.
fn Ledger.check_orders(self, orders: [Order], first: Size, last: Size) fails Problem {
  proved require @activity is not :servicing
  claim succeeds == @can_order(orders, first, last)
  claim if fails problem { @explains_orders(problem, orders, first, last) }

  if @activity is :welding { fail :mid_seam }
  for order in orders {
    if @counter(order.service) is none { fail :unknown_service(order) }
    if not (first <= order.boundary <= last) { fail :boundary_out_of_range(order) }
  }
}

pub fn Ledger.standing_orders(self) -> List<Order> {
  claim every order: Order { result.has(order) == @stands(order) }
  claim @is_in_running_order(result)

  @listed(@tracks.map(track => track.ordered_boundaries()))
}

pub fn Ledger.advice(self) -> List<Order> fails Problem {
  proved require @activity is not :servicing
  claim succeeds == @can_advise()
  claim if succeeds { @is_advice(result) }
  claim if fails problem { @explains_advice(problem) }

  if @activity is :welding { fail :mid_seam }
  for seam_index in @boundary..@timeline.seams.size {
    seam = @timeline.seams[seam_index]
    track = @tracks.first_where(each => seam.planned > each.service().interval) else continue
    service = track.service()
    fail :refused(Refusal { service, seam_index, seam, due_after: service.interval })
  }

  @listed(@tracks.map(track => track.advised_boundaries()))
}

pub fn Ledger.advice_for(self, seams: [Seam]) -> List<Order> fails Problem {
  proved require @activity is not :servicing

  if @activity is :welding { fail :mid_seam }
  loaded = @with_plan(seams, []) else fail :plan_too_long
  loaded.advice()
}

// Makes one list of orders from each service's boundaries.
fn Ledger.listed(self, boundaries: [List<Int>]) -> List<Order> {
  proved require boundaries.size == @tracks.size, every each in boundaries { is_rising(each) }
  claim every order in result { @has_service(order.service) }
  claim every index, track in @tracks {
    every boundary: Int {
      names(result, track.name(), boundary) == boundaries[index].has(boundary)
    }
  }

  claim @is_in_running_order(result)

  in_running_order(boundaries)
    .map(slot => Order { service: @tracks[slot.track_index].name(), boundary: slot.boundary })
}

pub fn Ledger.planned_breaks(self) -> List<PlannedBreak> fails Problem {
  claim succeeds == @plan_works()
  claim if fails problem {
    problem is :refused(refusal) and is_first_refusal(refusal, @tracks)
  }

  claim if succeeds { @are_planned_breaks(result) }

  if first_refusal(@tracks) is some(refusal) { fail :refused(refusal) }
  in_running_order(@tracks.map(track => track.planned_boundaries())).map(slot => {
    track = @tracks[slot.track_index]
    prove track.breaks_to_come().has(slot.boundary)
    is_ordered = track.has_order(slot.boundary)
    PlannedBreak { service: track.name(), boundary: slot.boundary, is_ordered }
  })
}

// The id isn't enough, since torches in different scopes may both be `only`.
pub fn Ledger.owns(self, bead: Bead) -> Bool {
  @activity is :welding
    and bead.torch == @torch
    and bead.seam_index == @boundary
    and bead.seam == @timeline.seams[@boundary]
}

pub fn Ledger.start_seam(edit self) -> Bead fails Problem {
  proved require @activity is not :servicing
  claim succeeds == (old self).is_ready()
  claim if fails problem { @explains_start(problem) }
  claim if succeeds { result.seam == @timeline.seams[@boundary] and @owns(result) }
  claim @tracks == old @tracks and @timeline == old @timeline and @boundary == old @boundary
  claim @activity == if succeeds { :welding } else { old @activity }

  if @activity is :welding { fail :mid_seam }
  seam = @timeline.seams.get(@boundary) else fail :no_seam_left
  if @tracks.first_where(track => track.counter.has_failed) is some(track) {
    fail :break_failed(track.name())
  }

  if first_refusal(@tracks) is some(refusal) { fail :refused(refusal) }
  if @tracks.first_where(track => track.is_due()) is some(track) { fail :break_due(track.name()) }

  @activity = :welding
  Bead { seam, seam_index: @boundary, torch: @torch }
}

pub fn Ledger.finish_seam(edit self, take bead: Bead, actual: ArcTime) {
  require @owns(bead)
  claim never panics
  claim @activity is :idle and @timeline == old @timeline and @boundary == old @boundary + 1
  claim @services() == (old self).services()
  claim every i, before in old @tracks {
    @tracks[i].counter == Counter { ..before.counter, arc: before.counter.arc + actual }
  }

  claim @has_orders_of(old self)
  claim every i, before in old @tracks {
    @tracks[i].course() == before.course() and @tracks[i].is_ordered == before.stands(@boundary)
  }

  Bead { .. } = take bead
  @boundary += 1
  for edit track in @tracks {
    track.add_arc(actual)
    track.advance()
  }

  @activity = :idle
}

// Counts a spoiled try, and goes back to the boundary before its seam.
pub fn Ledger.hand_in(edit self, take bead: Bead, spoiled: ArcTime) {
  require @owns(bead)
  claim never panics
  claim @activity is :idle and @timeline == old @timeline and @boundary == old @boundary
  claim @has_only_arc_added(old self, spoiled)

  Bead { .. } = take bead
  for edit track in @tracks { track.add_arc(spoiled) }
  @activity = :idle
}

// Starts a service's break, or returns none if it has none at this boundary.
pub fn Ledger.start_break(edit self, track_index: Size) -> Break? {
  proved require @activity is :idle, track_index < @tracks.size
  claim never panics
  claim @tracks == old @tracks and @timeline == old @timeline and @boundary == old @boundary
  claim @activity == if result is none { :idle } else { :servicing }
  claim if result is some(started) {
    started.track_index == track_index and @tracks[track_index].may_be_serviced()
  }

  claim if @tracks[track_index].must_be_serviced() { result is not none }
  claim (result is not none) == @tracks[track_index].needs_break()

  if not @tracks[track_index].is_due() { return none }
  @activity = :servicing
  Break { track_index }
}

pub fn Ledger.finish_break(edit self, take started: Break, take outcome: Outcome) -> Report {
  proved require @activity is :servicing, started.track_index < @tracks.size

  spec index = old started.track_index
  spec before = (old @tracks)[index].counter
  claim never panics
  claim @activity is :idle and @timeline == old @timeline and @boundary == old @boundary
  claim @services() == (old self).services()
  claim every i, track in old @tracks { i == index or @tracks[i] == track }
  claim @tracks[index].counter
    == if old outcome is :done { Counter {} } else { Counter { ..before, has_failed: true } }

  claim result.outcome == old outcome and result.service == @tracks[index].name()
  claim result.boundary == @boundary and result.arc == before.arc
  claim result.is_ordered == (old @tracks)[index].is_ordered
  claim @tracks[index].is_ordered == (result.is_ordered and old outcome is not :done)
  claim @tracks[index].course() == (old @tracks)[index].course()
  claim @needs_break(index) == (old outcome is not :done)
  claim if (old self).needs_break(index) and (old self).plan_works() { @plan_works() }

  Break { track_index } = take started
  @activity = :idle
  @tracks[track_index].record(outcome)
}
