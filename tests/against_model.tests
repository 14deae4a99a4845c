// Drives a torch through its public calls, and compares each answer with the slow model's.
import torchbreaks { Bead, Counter, Order, Outcome, Problem, Report, Torch, with_torch }
import ./helpers { Station, WorkingStation, add }
import ./model { Interval, Model, ModelService, Plan, Seconds }

with Station = WorkingStation {}

// Checks the advice for the loaded plan, and gives it.
fn follow_advice(edit torch: Torch, edit model: Model) {
  advice = model.advice() catch problem {
    expect problem_of(() => { _ = torch.advice() }) == problem
    return
  }

  expect torch.advice() == advice
  give_orders(edit torch, edit model, advice)
  expect model.refusal() is none
}

// Checks the advice for a new plan, and loads the plan with it.
fn load_as_advised(edit torch: Torch, edit model: Model, plan: Plan) {
  seams = model.with_plan(plan).seams()
  advice = model.with_plan(plan).advice() catch problem {
    expect problem_of(() => { _ = torch.advice_for(seams) }) == problem
    return
  }

  expect torch.advice_for(seams) == advice
  load(edit torch, edit model, plan, advice)
  expect torch.seams_left() == seams and model.refusal() is none
}

fn check_planned_breaks(torch: Torch, model: Model) {
  if model.refusal() is some(refusal) {
    expect problem_of(() => { _ = torch.planned_breaks() }) == :refused(refusal)
  } else {
    expect torch.planned_breaks() == model.planned_breaks()
  }
}

fn register(
  edit torch: Torch,
  edit model: Model,
  interval: Interval,
  tolerance: Seconds,
  arc: Seconds,
) {
  index = model.services.size
  service = ModelService { interval, tolerance, arc, has_failed: false }
  add(edit torch, service.real(index), Counter { arc: arc * 1s })
  model.services.push(service)
}

fn load(edit torch: Torch, edit model: Model, plan: Plan, orders: [Order] = []) {
  seams = model.with_plan(plan).seams()
  loaded = model.with_plan(plan).with_orders(orders) catch problem {
    expect problem_of(() => torch.load(seams, orders)) == problem
    return
  }

  if loaded.refusal() is some(refusal) {
    expect problem_of(() => torch.load(seams, orders)) == :refused(refusal)
  } else {
    torch.load(seams, orders)
    model = loaded
  }
}

fn give_orders(edit torch: Torch, edit model: Model, orders: [Order]) {
  model = model.with_orders(orders) catch problem {
    expect problem_of(() => torch.order(orders)) == problem
    return
  }

  torch.order(orders)
}

fn withdraw(edit torch: Torch, edit model: Model, order: Order) {
  if model.standing_orders().has(order) and model.index_of(order) is some(index) {
    torch.withdraw(order)
    ahead = order.boundary - model.welded
    model.services[index].orders.retain(other => other != ahead)
  } else {
    expect torch.withdraw(order) fails :no_such_order(order)
  }
}

fn withdraw_all(edit torch: Torch, edit model: Model, orders: [Order]) {
  standing = model.standing_orders()
  if orders.first_where(order => not standing.has(order)) is some(order) {
    expect torch.withdraw_all(orders) fails :no_such_order(order)
    return
  }

  torch.withdraw_all(orders)
  for edit service in model.services { service.orders.clear() }
  model = model.with_orders(standing.filter(order => not orders.has(order)))
}

// Bit i of `failing` says whether service i's action fails.
fn run_breaks(edit torch: Torch, edit model: Model, failing: u8) {
  due = model.due_services()
  var expected = List<Report>()
  for index in due {
    edit service = model.services[index]
    outcome: Outcome = if ((failing >> (index % 8)) & 1) == 1 { :failed("jammed") } else { :done }
    Station.run.answer_next(outcome)
    expected.push(Report {
      service: "{index}",
      boundary: model.welded,
      arc: service.arc * 1s,
      outcome,
      is_ordered: service.is_ordered(),
    })

    if outcome is :done { service = service.serviced() } else { service.has_failed = true }
  }

  calls_before = Station.run.calls.size
  expect torch.run_breaks() == expected
  expect Station.run.calls[calls_before..].map(call => call.args.service)
    == due.map(index => "{index}")
}

// Welds the next seam for `actual` seconds, or for its planned time, after these spoiled tries.
fn weld(edit torch: Torch, edit model: Model, actual: Seconds?, spoiled: [FalseStart] = []) {
  if model.obstacle() is some(obstacle) {
    expect problem_of(() => helpers.weld(edit torch, 0s)) == obstacle
    return
  }

  var bead = torch.start_seam()
  check_try(edit torch, model, bead)
  for seconds in spoiled {
    // A spoiled try brings no order nearer, and the next try is a seam like any other.
    for edit service in model.services { service.arc += seconds }
    bead = torch.restart_seam(take bead, seconds * 1s) catch problem {
      expect model.obstacle() == problem
      return
    }

    check_try(edit torch, model, bead)
  }

  seconds = actual else model.plan[model.welded]
  torch.finish_seam(take bead, seconds * 1s)
  for edit service in model.services { service = service.after(seconds) }
  model.welded += 1
}

// Starts the next seam and hands it in. Only the counters change, whatever they then read.
fn hand_in(edit torch: Torch, edit model: Model, spoiled: Seconds) {
  if model.obstacle() is some(obstacle) {
    expect problem_of(() => helpers.weld(edit torch, 0s)) == obstacle
    return
  }

  calls_before = Station.run.calls.size
  bead = torch.start_seam()
  check_try(edit torch, model, bead)
  torch.hand_in(take bead, spoiled * 1s)
  for edit service in model.services { service.arc += spoiled }
  expect Station.run.calls.size == calls_before
}

// Checks a try that has just started. It can't fail, since that would drop the bead.
fn check_try(edit torch: Torch, model: Model, bead: Bead) {
  expect model.obstacle() is none and bead.seam == model.seams()[model.welded]
  check_mid_seam(edit torch, model) catch _ { panic("a call failed in the middle of a seam") }
}

// During a seam, the torch answers as it stood at the try's start, and turns down every change.
fn check_mid_seam(edit torch: Torch, model: Model) {
  expect torch.load([]) fails :mid_seam
  expect torch.run_breaks() fails :mid_seam
  expect torch.order([]) fails :mid_seam
  expect torch.withdraw(Order { service: "0", boundary: model.plan.size }) fails :mid_seam
  expect torch.withdraw_all(model.standing_orders()) fails :mid_seam
  expect torch.standing_orders() == model.standing_orders()
  expect helpers.weld(edit torch, 0s) fails :mid_seam
  expect torch.register(model.services[0].real(-1), () => :done) fails :mid_seam
  expect torch.is_welding() and torch.seams_left() == model.seams()[model.welded..]
  check_planned_breaks(torch, model)
}

fn problem_of(call: fn() fails Problem) -> Problem? {
  call() catch problem { return problem }
  none
}

// The arc times of a seam's spoiled tries. They're short, so that a restart is often allowed.
type FalseStart = Int where 0 <= it <= 4
type FalseStarts = List<FalseStart> where it.size <= 3

// What any cell does, whether or not it gives orders.
type WeldingStep =
  | register(Interval, Seconds, Seconds)
  | load(Plan)
  | run_breaks(u8)
  | weld(Seconds?)
  | service_and_weld(Seconds?)
  | service_and_restart(FalseStarts, Seconds?)
  | service_and_hand_in(Seconds)

// The same step with no drift and no long spoiled try, or none if it doesn't service and then weld.
fn WeldingStep.calmed(self) -> WeldingStep? {
  match self {
    :service_and_weld(_) => :service_and_weld(none)
    :service_and_restart(spoiled, _) => :service_and_restart(spoiled, none)
    :service_and_hand_in(spoiled) => :service_and_hand_in(spoiled % 5)
    else => none
  }
}

fn take_welding_step(edit torch: Torch, edit model: Model, step: WeldingStep) {
  match step {
    :register(interval, early, arc) => register(edit torch, edit model, interval, early, arc)
    :load(next_plan) => load(edit torch, edit model, next_plan)
    :run_breaks(failing) => run_breaks(edit torch, edit model, failing)
    :weld(actual) => weld(edit torch, edit model, actual)
    :service_and_weld(actual) => {
      run_breaks(edit torch, edit model, 0)
      weld(edit torch, edit model, actual)
    }
    :service_and_restart(spoiled, actual) => {
      run_breaks(edit torch, edit model, 0)
      weld(edit torch, edit model, actual, spoiled)
    }
    :service_and_hand_in(spoiled) => {
      run_breaks(edit torch, edit model, 0)
      hand_in(edit torch, edit model, spoiled)
    }
  }

  check_state(torch, model)
}

fn check_state(torch: Torch, model: Model) {
  expect not torch.is_welding() and torch.seams_left() == model.seams()[model.welded..]
  check_planned_breaks(torch, model)
  expect torch.standing_orders() == model.standing_orders()
  for index, service in model.services {
    expect torch.counter("{index}")
      == Counter { arc: service.arc * 1s, has_failed: service.has_failed }
  }
}

test "a torch agrees with the model" (plan: Plan, tolerance: Seconds, steps: List<WeldingStep>) {
  with_torch((edit torch) => {
    var model = Model {}
    register(edit torch, edit model, 7, tolerance, 0)
    load(edit torch, edit model, plan)
    for step in steps { take_welding_step(edit torch, edit model, step) }
  })
}

// An order for a service's index, so many seams ahead. Most are good, and some aren't.
data Wish { service: Int, ahead: Int } where 0 <= service <= 2 and -1 <= ahead <= 6
type Wishes = List<Wish> where it.size <= 3

fn Wish.order(self, here: Int) -> Order { Order { service: "{@service}", boundary: here + @ahead } }

// An order to withdraw. One that's wished for seldom stands, so it may be chosen from those that
// do.
type Pick = standing(u8) | wished(Wish)

fn Pick.order(self, model: Model) -> Order? {
  standing = model.standing_orders()
  match self {
    :standing(choice) => standing.get(choice % max(standing.size, 1))
    :wished(wish) => wish.order(model.welded)
  }
}

// What a cell that gives orders does as well. A pick often misses, so `withdraw` gets two tries.
type OrderingStep =
  | order(Wishes)
  | load(Plan, Wishes)
  | withdraw(Pick, Pick)
  | withdraw_all(List<Pick>)
  | follow_advice
  | load_as_advised(Plan)

fn take_ordering_step(edit torch: Torch, edit model: Model, step: OrderingStep) {
  here = model.welded
  match step {
    :order(wishes) => give_orders(edit torch, edit model, wishes.map(wish => wish.order(here)))
    :load(plan, wishes) => load(edit torch, edit model, plan, wishes.map(wish => wish.order(0)))
    :withdraw(first, second) => for pick in [first, second] {
      withdraw(edit torch, edit model, pick.order(model) else continue)
      check_state(torch, model)
    }
    :withdraw_all(picks) =>
      withdraw_all(edit torch, edit model, picks.filter_map(pick => pick.order(model)))
    :follow_advice => follow_advice(edit torch, edit model)
    :load_as_advised(plan) => load_as_advised(edit torch, edit model, plan)
  }

  check_state(torch, model)
}

// The two lists take turns. In one list of pairs, Stet draws far more empty plans and orders.
test "a torch that's given orders agrees with the model" (
  plan: Plan,
  tolerances: (Seconds, Seconds),
  orderings: List<OrderingStep>,
  weldings: List<WeldingStep>,
) {
  with_torch((edit torch) => {
    var model = Model {}
    register(edit torch, edit model, 7, tolerances.0, 0)
    register(edit torch, edit model, 9, tolerances.1, 0)
    load_as_advised(edit torch, edit model, plan)
    for turn in 0..max(orderings.size, weldings.size) {
      if orderings.get(turn) is some(ordering) {
        take_ordering_step(edit torch, edit model, ordering)
      }

      welding = weldings.get(turn) else continue

      // Most steps are calmed, so that plans last long enough to get to their orders.
      step = if turn % 7 == 6 { welding } else { welding.calmed() else continue }
      take_welding_step(edit torch, edit model, step)
    }
  })
}

test "a plan that's accepted and goes as planned has just the breaks that were listed" (
  plan: Plan,
  tolerances: (Seconds, Seconds),
) {
  with_torch((edit torch) => {
    var model = Model {}
    register(edit torch, edit model, 6, tolerances.0, 0)
    register(edit torch, edit model, 11, tolerances.1, 0)
    load(edit torch, edit model, plan)
    listed = torch.planned_breaks().map(planned => (planned.service, planned.boundary))

    var reports = torch.run_breaks()
    for length in model.plan {
      helpers.weld(edit torch, length * 1s)
      reports.append(torch.run_breaks())
    }

    expect reports.map(report => (report.service, report.boundary)) == listed
  })
}

// Each list here stands, which is rare in the test above unless it's very short.
test "any part of the standing orders can be withdrawn at once" (
  plan: Plan,
  wishes: List<Wish>,
  choices: List<u8>,
) {
  with_torch((edit torch) => {
    var model = Model {}
    for interval in [7, 9, 12] { register(edit torch, edit model, interval, 3, 0) }
    load_as_advised(edit torch, edit model, plan)
    take_welding_step(edit torch, edit model, :service_and_weld(none))
    for wish in wishes {
      give_orders(edit torch, edit model, [wish.order(model.welded)])
    }

    orders = choices.filter_map(choice => Pick.standing(choice).order(model))
    withdraw_all(edit torch, edit model, orders)
    check_state(torch, model)
  })
}
