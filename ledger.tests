import ./tests/helpers { lenient_clean, seams, strict_tip }

fn ledger_with(services: [Service], seconds: [Int]) -> Ledger {
  var ledger = Ledger.new(:only)
  for service in services { ledger.register(service, Counter {}) }
  ledger.load(seams(seconds))
  ledger
}

fn Ledger.weld(edit self, actual: ArcTime) {
  bead = @start_seam()
  @finish_seam(take bead, actual)
}

test "every counter gets a seam's actual arc time, and not its planned time" {
  var ledger = ledger_with([lenient_clean, strict_tip], [40])
  ledger.weld(42.5s)
  expect ledger.counter("clean")?.arc == 42.5s and ledger.counter("tip")?.arc == 42.5s
  expect ledger.counter("liner") is none
  expect ledger.weld(1s) fails :no_seam_left
}

test "a seam can't start at a boundary that has a break" {
  var ledger = ledger_with([lenient_clean], [80, 40])
  ledger.weld(80s)
  expect ledger.weld(40s) fails :break_due("clean")
}

test "counters carry over to the next plan" {
  var ledger = ledger_with([lenient_clean], [80])
  ledger.weld(80s)
  ledger.load(seams([40]))
  expect ledger.weld(40s) fails :break_due("clean")
}

test "a refused plan names its earliest bad seam, and leaves the old plan loaded" {
  var ledger = ledger_with([lenient_clean, strict_tip], [10])
  before = ledger
  expect ledger.load(seams([80, 80, 120])) fails :refused(Refusal { seam_index: 1, .. })
  expect ledger == before
}

test "of the services that refuse the same seam, the first to be registered is named" {
  (first, second) = each((lenient_clean, strict_tip), (strict_tip, lenient_clean))
  var ledger = ledger_with([first, second], [])
  expect ledger.load(seams([10, 200])) fails :refused(Refusal { service: first, seam_index: 1, .. })
}

test "a seam that runs short can leave the next break too early, which refuses the plan" {
  var ledger = ledger_with([lenient_clean], [80, 60])
  ledger.weld(50s)
  expect ledger.weld(60s) fails :refused(Refusal { seam_index: 1, .. })

  ledger.load(seams([30, 30]))
  ledger.weld(30s)
}

test "nothing changes the plan or the services in the middle of a seam" {
  var ledger = ledger_with([lenient_clean], [10, 10])
  bead = ledger.start_seam()
  expect ledger.weld(10s) fails :mid_seam
  expect ledger.load([]) fails :mid_seam
  expect ledger.register(strict_tip, Counter {}) fails :mid_seam
  ledger.finish_seam(take bead, 10s)
}

test "two services can't share a name" {
  var ledger = ledger_with([lenient_clean], [])
  expect ledger.register(
    Service { ..strict_tip, name: "clean" },
    Counter {},
  ) fails :duplicate_service("clean")
}

test "a plan too long to add up is turned down" {
  var ledger = Ledger.new(:only)
  expect ledger.load(seams([1 << 40, 1 << 40])) fails :plan_too_long
}

fn Ledger.service(edit self, track_index: Size, outcome: Outcome) -> Report? {
  started = try @start_break(track_index)
  @finish_break(take started, outcome)
}

test "a break that succeeds resets its own counter, and no other" {
  var ledger = ledger_with([lenient_clean, strict_tip], [80, 40])
  expect ledger.service(0, :done) is none
  ledger.weld(80s)
  expect ledger.service(1, :done) is none
  expect ledger.service(0, :done)
    == Report { service: "clean", boundary: 1, arc: 80s, outcome: :done }
  expect ledger.counter("clean") == Counter {} and ledger.counter("tip")?.arc == 80s
  ledger.weld(40s)
}

test "a failed break blocks even a new plan that wouldn't have needed it" {
  var ledger = ledger_with([lenient_clean], [80, 40])
  ledger.weld(80s)
  _ = ledger.service(0, :failed("jammed"))
  expect ledger.counter("clean") == Counter { arc: 80s, has_failed: true }
  expect ledger.weld(40s) fails :break_failed("clean")

  ledger.load(seams([1]))
  expect ledger.weld(1s) fails :break_failed("clean")
  expect ledger.service(0, :done) is not none
  ledger.weld(1s)
}

test "a seam that runs long brings a break forward" {
  var ledger = ledger_with([lenient_clean], [50, 40, 40])
  ledger.weld(75s)
  expect ledger.service(0, :done)?.boundary == 1
}

test "a seam that overruns the due time is followed by the break, even at the plan's end" {
  var ledger = ledger_with([lenient_clean], [50])
  ledger.weld(130s)
  expect ledger.service(0, :done)?.arc == 130s
}

test "an overdue break runs even though the rest of the plan is refused" {
  var ledger = ledger_with([lenient_clean], [30, 50, 60])
  ledger.weld(100s)
  expect ledger.service(0, :done) is not none
  expect ledger.weld(50s) fails :refused(Refusal { seam_index: 2, .. })
}
