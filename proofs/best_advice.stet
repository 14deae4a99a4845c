// Proves that the schedule's view of an order, as an early due time, is the same as a break that
// has to run there, and that the advised orders are the best that work. There's no code here.
import ../advice { advised, fits, is_no_worse }
import ../ledger { Ledger }
import ../orders { Order, is_rising, names }
import ../schedule { Course, can_finish, is_in_window, next_order }

// Whether some placing finishes the plan with a break at every order, and with each other break in
// its window. The service's time runs out at `runs_out`, and `is_ordered` is about this boundary.
spec fn can_keep_orders(course: Course, boundary: Int, is_ordered: Bool, runs_out: Int) -> Bool {
  decreases course.size() - boundary

  if runs_out < course.time(boundary) { return false }
  if boundary + 1 >= course.size() { return true }

  is_next_ordered = course.orders.boundaries.has(boundary + 1)
  renewed = course.time(boundary) + course.service.interval.micros()
  (not is_ordered and can_keep_orders(course, boundary + 1, is_next_ordered, runs_out))
    or ((is_ordered or is_in_window(course, boundary, runs_out))
      and can_keep_orders(course, boundary + 1, is_next_ordered, renewed))
}

// The earlier of a time and this boundary's, if the plan has it.
spec fn by_boundary(course: Course, boundary: Int, time: Int) -> Int {
  if boundary < course.size() { min(time, course.time(boundary)) } else { time }
}

// `can_finish` holds exactly when some placing keeps every order.
pub proof fn orders_are_due_times(course: Course, boundary: Int, is_ordered: Bool, runs_out: Int) {
  require 0 <= boundary < course.size()
  require runs_out <= course.time(boundary) + course.service.interval.micros()
  decreases course.size() - boundary

  spec ordered = if is_ordered {
    boundary
  } else {
    next_order(course.timeline, course.orders, boundary)
  }

  claim can_keep_orders(course, boundary, is_ordered, runs_out)
    == can_finish(course, boundary, by_boundary(course, ordered, runs_out))

  if boundary + 1 < course.size() {
    is_next_ordered = course.orders.boundaries.has(boundary + 1)
    renewed = course.time(boundary) + course.service.interval.micros()
    orders_are_due_times(course, boundary + 1, is_next_ordered, runs_out)
    orders_are_due_times(course, boundary + 1, is_next_ordered, renewed)
  }
}

// Whether `after` is `before` with more orders, as far as the boundaries past `earliest` go.
spec fn is_ordered_further(before: Course, after: Course, earliest: Int, more: [Int]) -> Bool {
  after.service == before.service
    and after.timeline == before.timeline
    and is_rising(more)
    and (every boundary in more { earliest <= boundary < before.size() })
    and every boundary in earliest + 1..before.size() {
      after.orders.boundaries.has(boundary)
        == (before.orders.boundaries.has(boundary) or more.has(boundary))
    }
}

// When a service that was due at `due` falls due, once these orders are given.
spec fn due_with(course: Course, more: [Int], due: Int) -> Int {
  by_boundary(course, more.first() else course.size(), due)
}

// The orders that are left for the boundaries past this one.
spec fn past(more: [Int], boundary: Int) -> [Int] {
  if more.first() == boundary { more[1..] } else { more }
}

// After a break, the service falls due as it did before, or at the next of the further orders.
proof fn step_past(before: Course, after: Course, earliest: Int, more: [Int]) {
  require 0 <= earliest < before.size(), is_ordered_further(before, after, earliest, more)
  claim is_ordered_further(before, after, earliest + 1, past(more, earliest))
  claim after.next_due(earliest)
    == due_with(before, past(more, earliest), before.next_due(earliest))

  rest = past(more, earliest)
  given = rest.first() else before.size()
  next = next_order(after.timeline, after.orders, earliest)
  prove if given < before.size() { after.orders.boundaries.has(given) and next <= given }
}

// Giving the advised orders makes the plan work.
proof fn advised_orders_work(before: Course, after: Course, earliest: Int, due: Int) {
  spec more = advised(before, earliest, due)

  require 0 <= earliest <= before.size(), fits(before, earliest)
  require due > before.end() or (earliest < before.size() and before.time(earliest) <= due)
  require is_ordered_further(before, after, earliest, more)
  decreases before.size() - earliest

  claim can_finish(after, earliest, due_with(before, more, due))

  if due > before.end() { return }
  step_past(before, after, earliest, more)
  if earliest + 1 < before.size()
      and before.time(earliest + 1) <= due
      and more == advised(before, earliest + 1, due) {
    advised_orders_work(before, after, earliest + 1, due)
  } else {
    advised_orders_work(before, after, earliest + 1, before.next_due(earliest))
  }
}

// No other orders that make the plan work are fewer, or as few and later.
proof fn advised_orders_are_best(
  before: Course,
  after: Course,
  earliest: Int,
  due: Int,
  more: [Int],
) {
  require 0 <= earliest <= before.size(), is_ordered_further(before, after, earliest, more)
  require earliest == before.size() or due <= before.next_due(earliest)
  require can_finish(after, earliest, due_with(before, more, due))
  decreases before.size() - earliest

  spec best = advised(before, earliest, due)
  claim is_no_worse(best, more)

  if due > before.end() { return }
  step_past(before, after, earliest, more)
  later = advised(before, earliest + 1, before.next_due(earliest))
  with_break = if is_in_window(before, earliest, due) { later } else { [earliest] + later }
  without_break = advised(before, earliest + 1, due)
  if more.first() != earliest and can_finish(after, earliest + 1, due_with(before, more, due)) {
    advised_orders_are_best(before, after, earliest + 1, due, more)
  } else {
    advised_orders_are_best(
      before,
      after,
      earliest + 1,
      before.next_due(earliest),
      past(more, earliest),
    )
  }

  better_of_two(without_break, with_break, more)
}

// The better of two lists is no worse than any that one of them is no worse than.
proof fn better_of_two(a: [Int], b: [Int], other: [Int]) {
  decreases a.size
  claim if is_no_worse(a, other) or is_no_worse(b, other) {
    is_no_worse(if is_no_worse(a, b) { a } else { b }, other)
  }

  if a.size > 0 and b.size > 0 and other.size > 0 { better_of_two(a[1..], b[1..], other[1..]) }
}

// No orders get a service through a seam that's longer than its interval.
proof fn fits_if_finished(course: Course, earliest: Int, due: Int) {
  require 0 <= earliest < course.size(), can_finish(course, earliest, due)
  require due <= course.time(earliest) + course.service.interval.micros()
  decreases course.size() - earliest
  claim fits(course, earliest)

  if earliest + 1 == course.size() { return }
  next = if can_finish(course, earliest + 1, due) { due } else { course.next_due(earliest) }
  fits_if_finished(course, earliest + 1, next)
}

// The rest says the same of a whole ledger, for proved.stet.

// Whether `after` is `before` once these orders are given.
spec fn is_given(before: Ledger, after: Ledger, orders: [Order]) -> Bool {
  after.has_only_orders_changed(before)
    and before.can_order(orders, before.boundary, before.timeline.seams.size)
    and every order: Order {
      after.stands(order) == (before.stands(order) or orders.has(order))
    }
}

// Whether `boundaries` has those at which the orders name this service, earliest first.
pub spec fn are_boundaries_of(orders: [Order], name: Str, boundaries: [Int]) -> Bool {
  is_rising(boundaries)
    and (every boundary in boundaries { names(orders, name, boundary) })
    and every order in orders {
      if order.service == name { boundaries.has(order.boundary) }
    }
}

// Whether there's advice, and what it orders for this service is no worse than these boundaries.
pub spec fn is_advice_no_worse(ledger: Ledger, index: Int, boundaries: [Int]) -> Bool {
  ledger.can_advise()
    and ledger.tracks.get(index) is some(track)
    and is_no_worse(track.best_orders(), boundaries)
}

// What giving the orders does to one service's course and due time.
proof fn given_to_service(before: Ledger, after: Ledger, orders: [Order], index: Int, more: [Int]) {
  require is_given(before, after, orders),
    0 <= index < before.tracks.size,
    index < after.tracks.size

  spec was = before.tracks[index]
  spec now = after.tracks[index]
  spec course = was.course()

  require are_boundaries_of(orders, was.name(), more)

  claim is_ordered_further(course, now.course(), before.boundary, more)
  claim now.due() == due_with(course, more, was.due())

  name = was.name()
  prove before.services()[index] == after.services()[index]
    and before.counters()[index] == after.counters()[index]
  prove every boundary in before.boundary..course.size() {
    now.stands(boundary) == (was.stands(boundary) or more.has(boundary))
  } by {
    order = Order { service: name, boundary }
    prove after.stands(order) == now.stands(boundary)
  }

  step_past(course, now.course(), before.boundary, more)
}

pub proof fn advice_can_be_given(ledger: Ledger, advice: [Order]) {
  require ledger.can_advise(), ledger.is_advice(advice)
  claim ledger.can_order(advice, ledger.boundary, ledger.timeline.seams.size)

  prove every order in advice {
    ledger.boundary <= order.boundary <= ledger.timeline.seams.size
  } by {
    if ledger.tracks.first_where(each => each.name() == order.service) is some(track) {
      prove names(advice, track.name(), order.boundary)
    }
  }
}

pub proof fn advice_works(before: Ledger, after: Ledger, advice: [Order]) {
  require before.can_advise(), before.is_advice(advice), is_given(before, after, advice)
  claim after.plan_works()

  prove every index, now in after.tracks { now.can_weld() } by {
    was = before.tracks[index]
    given_to_service(before, after, advice, index, was.best_orders())
    advised_orders_work(was.course(), now.course(), before.boundary, was.due())
  }
}

pub proof fn advice_is_best(
  before: Ledger,
  after: Ledger,
  orders: [Order],
  index: Int,
  more: [Int],
) {
  require is_given(before, after, orders), after.plan_works(), 0 <= index < before.tracks.size

  spec was = before.tracks[index]

  require are_boundaries_of(orders, was.name(), more)

  claim is_advice_no_worse(before, index, more)

  prove after.services().size == before.services().size
  now = after.tracks[index]
  given_to_service(before, after, orders, index, more)
  prove every i, track in before.tracks { track.can_advise() } by {
    ordered = after.tracks[i]
    fits_if_finished(ordered.course(), after.boundary, ordered.due())
  }

  advised_orders_are_best(was.course(), now.course(), before.boundary, was.due(), more)
}
