// Drives a torch through its public calls, and compares each answer with a slow model that's
// written from SPEC.md and NOTES.md. The model counts whole seconds, and tries every placing.
import torchbreaks {
  Counter, Outcome, PlannedBreak, Problem, Refusal, Report, Seam, Service, Torch, with_torch,
}

port Station {
  run(index: Int) -> Outcome
}

type WorkingStation {}

WorkingStation is Station {
  fn run(self, _index: Int) -> Outcome { :done }
}

with Station = WorkingStation {}

// The numbers are small so that due times often land on a boundary or on a window's edge.
type Interval = Int where 1 <= it <= 12
type Seconds = Int where 0 <= it <= 12
type Length = Int where 1 <= it <= 5
type Plan = List<Length> where it.size <= 8

data ModelService { interval: Interval, tolerance: Seconds, arc: Int, has_failed: Bool }
data Model { services: List<ModelService> = [], plan: List<Length> = [], welded: Int = 0 }

// The most of these seams that can be welded, with or without a break before the first.
fn ModelService.reach(self, seams: [Length]) -> Int {
  with_break = if @may_break() { @serviced().reach_without_break(seams) } else { 0 }
  max(with_break, @reach_without_break(seams))
}

fn ModelService.reach_without_break(self, seams: [Length]) -> Int {
  seam = seams.first() else return 0
  if @has_failed or @arc + seam > @interval { return 0 }
  1 + ModelService { ..self, arc: @arc + seam }.reach(seams[1..])
}

fn ModelService.may_break(self) -> Bool { @has_failed or @interval - @arc <= @tolerance }

fn ModelService.serviced(self) -> ModelService {
  ModelService { ..self, arc: 0, has_failed: false }
}

// A break is put off for as long as the plan can still be finished.
fn ModelService.needs_break(self, seams: [Length]) -> Bool {
  @has_failed
    or @arc >= @interval
    or (@reach(seams) == seams.size and @reach_without_break(seams) < seams.size)
}

// The most time that any placing leaves after these seams and the boundary that follows them.
fn ModelService.most_left(self, seams: [Length]) -> Int? {
  var options = List<ModelService>()
  if not @has_failed { options.push(self) }
  if @may_break() { options.push(@serviced()) }
  options
    .filter_map(option => {
      seam = seams.first() else return option.interval - option.arc
      if option.arc + seam > option.interval { return none }
      ModelService { ..option, arc: option.arc + seam }.most_left(seams[1..])
    })
    .max()
}

fn ModelService.real(self, index: Int) -> Service {
  Service { name: "{index}", interval: @interval * 1s, tolerance: @tolerance * 1s }
}

fn Model.seams(self) -> List<Seam> {
  List.filled_by(@plan.size, index => Seam { name: "seam {index}", planned: @plan[index] * 1s })
}

// Names the first seam that some service can't get past, and the first such service.
fn Model.refusal(self) -> Refusal? {
  left = @plan[@welded..]
  reach = try @services.map(service => service.reach(left)).min()
  if reach == left.size { return none }

  index = try @services.find_where(service => service.reach(left) == reach)
  most_left = @services[index].most_left(left[..reach]) else panic("some placing gets this far")
  Refusal {
    service: @services[index].real(index),
    seam_index: @welded + reach,
    seam: @seams()[@welded + reach],
    due_after: most_left * 1s,
  }
}

fn Model.due_services(self) -> List<Int> {
  range_of(@services.size).filter(index => @services[index].needs_break(@plan[@welded..]))
}

// Plays the rest of the plan with every action succeeding, and lists the breaks.
fn Model.planned_breaks(self) -> List<PlannedBreak> {
  var model = self, breaks = List<PlannedBreak>()
  loop {
    for index in model.due_services() {
      breaks.push(PlannedBreak { service: "{index}", boundary: model.welded })
      model.services[index] = model.services[index].serviced()
    }

    seam = model.plan.get(model.welded) else return breaks
    for edit service in model.services { service.arc += seam }
    model.welded += 1
  }
}

fn check_planned_breaks(torch: Torch, model: Model) {
  if model.refusal() is some(refusal) {
    expect problem_of(() => { _ = torch.planned_breaks() }) == :refused(refusal)
  } else {
    expect torch.planned_breaks() == model.planned_breaks()
  }
}

fn range_of(size: Size) -> List<Int> { List.filled_by(size, index => index) }

fn register(
  edit torch: Torch,
  edit model: Model,
  interval: Interval,
  tolerance: Seconds,
  arc: Seconds,
) {
  index = model.services.size
  service = ModelService { interval, tolerance, arc, has_failed: false }
  torch.register(service.real(index), () => Station.run(index), Counter { arc: arc * 1s })
  model.services.push(service)
}

fn load(edit torch: Torch, edit model: Model, plan: Plan) {
  loaded = Model { ..model, plan, welded: 0 }
  if loaded.refusal() is some(refusal) {
    expect problem_of(() => torch.load(loaded.seams())) == :refused(refusal)
  } else {
    torch.load(loaded.seams())
    model = loaded
  }
}

// Bit i of `failing` says whether service i's action fails.
fn run_breaks(edit torch: Torch, edit model: Model, failing: u8) {
  due = model.due_services()
  var expected = List<Report>()
  for index in due {
    edit service = model.services[index]
    outcome: Outcome = if ((failing >> (index % 8)) & 1) == 1 { :failed("jammed") } else { :done }
    Station.run.answer_next(outcome)
    expected.push(Report {
      service: "{index}",
      boundary: model.welded,
      arc: service.arc * 1s,
      outcome,
    })

    if outcome is :done { service = service.serviced() } else { service.has_failed = true }
  }

  calls_before = Station.run.calls.size
  expect torch.run_breaks() == expected
  expect Station.run.calls[calls_before..].map(call => call.args.index) == due
}

// Welds the next seam for `actual` seconds, or for its planned time.
fn weld(edit torch: Torch, edit model: Model, actual: Seconds?) {
  planned = model.plan.get(model.welded) else {
    expect weld_for(edit torch, 0) fails :no_seam_left
    return
  }

  seconds = actual else planned
  problem = problem_of(() => {
    bead = torch.start_seam()
    check_mid_seam(edit torch, model) catch _ { panic("a call failed in the middle of a seam") }
    torch.finish_seam(take bead, seconds * 1s)
  })

  if model.services.find_where(service => service.has_failed) is some(index) {
    expect problem == :break_failed("{index}")
  } else if model.refusal() is some(refusal) {
    expect problem == :refused(refusal)
  } else if model.due_services().first() is some(index) {
    expect problem == :break_due("{index}")
  } else {
    expect problem is none
    for edit service in model.services { service.arc += seconds }
    model.welded += 1
  }
}

// During a seam, the torch answers as it did just before, and turns down every change.
fn check_mid_seam(edit torch: Torch, model: Model) {
  expect torch.load([]) fails :mid_seam
  expect torch.run_breaks() fails :mid_seam
  expect weld_for(edit torch, 0) fails :mid_seam
  expect torch.register(model.services[0].real(-1), () => :done) fails :mid_seam
  expect torch.is_welding() and torch.seams_left() == model.seams()[model.welded..]
  check_planned_breaks(torch, model)
}

fn problem_of(call: fn() fails Problem) -> Problem? {
  call() catch problem { return problem }
  none
}

fn weld_for(edit torch: Torch, seconds: Seconds) {
  bead = torch.start_seam()
  torch.finish_seam(take bead, seconds * 1s)
}

type Step =
  | register(Interval, Seconds, Seconds)
  | load(Plan)
  | run_breaks(u8)
  | weld(Seconds?)
  | service_and_weld(Seconds?)

test "a torch agrees with the model" (plan: Plan, tolerance: Seconds, steps: List<Step>) {
  with_torch((edit torch) => {
    var model = Model {}
    register(edit torch, edit model, 7, tolerance, 0)
    load(edit torch, edit model, plan)
    for step in steps {
      match step {
        :register(interval, early, arc) => register(edit torch, edit model, interval, early, arc)
        :load(next_plan) => load(edit torch, edit model, next_plan)
        :run_breaks(failing) => run_breaks(edit torch, edit model, failing)
        :weld(actual) => weld(edit torch, edit model, actual)
        :service_and_weld(actual) => {
          run_breaks(edit torch, edit model, 0)
          weld(edit torch, edit model, actual)
        }
      }

      expect not torch.is_welding() and torch.seams_left() == model.seams()[model.welded..]
      check_planned_breaks(torch, model)
      for index, service in model.services {
        expect torch.counter("{index}")
          == Counter { arc: service.arc * 1s, has_failed: service.has_failed }
      }
    }
  })
}

test "a plan that's accepted and goes as planned has just the breaks that were listed" (
  plan: Plan,
  tolerances: (Seconds, Seconds),
) {
  with_torch((edit torch) => {
    var model = Model {}
    register(edit torch, edit model, 6, tolerances.0, 0)
    register(edit torch, edit model, 11, tolerances.1, 0)
    load(edit torch, edit model, plan)
    listed = torch.planned_breaks().map(planned => (planned.service, planned.boundary))

    var reports = torch.run_breaks()
    for length in model.plan {
      weld_for(edit torch, length)
      reports.append(torch.run_breaks())
    }

    expect reports.map(report => (report.service, report.boundary)) == listed
  })
}
