// A pretend cell, and the services and helpers that the tests share.
import torchbreaks { Counter, Order, Outcome, Seam, Service, Torch }

// Stands for the cell's service station.
pub port Station {
  run(service: Str) -> Outcome
}

pub data WorkingStation {}

pub WorkingStation is Station {
  fn run(self, _service: Str) -> Outcome { :done }
}

pub const clean = Service { name: "clean", interval: 100s, tolerance: 10s }
pub const tip = Service { name: "tip", interval: 300s, tolerance: 30s }

// The same two services, with a wider window or a shorter interval.
pub const lenient_clean = Service { ..clean, tolerance: 30s }
pub const early_tip = Service { ..tip, interval: 200s, tolerance: 50s }
pub const strict_tip = Service { ..tip, interval: 150s, tolerance: 5s }

pub fn add(edit torch: Torch, service: Service, counter: Counter = Counter {}) {
  name = service.name
  torch.register(service, () => Station.run(name), counter)
}

pub fn seams(seconds: [Int]) -> List<Seam> {
  seconds.map(length => Seam { name: "{length}", planned: length * 1s })
}

pub fn clean_at(boundary: Int) -> Order { Order { service: "clean", boundary } }
pub fn tip_at(boundary: Int) -> Order { Order { service: "tip", boundary } }

// Welds the next seam for `actual`, or for its planned time.
pub fn weld(edit torch: Torch, actual: Duration? = none) {
  bead = torch.start_seam()
  time = actual else bead.seam.planned
  torch.finish_seam(take bead, time)
}

// Starts the next seam and restarts it. If that's allowed, the new try takes its planned time.
pub fn weld_at_second_try(edit torch: Torch, spoiled: Duration) {
  first = torch.start_seam()
  second = torch.restart_seam(take first, spoiled)
  actual = second.seam.planned
  torch.finish_seam(take second, actual)
}

// Starts the next seam, hands it in, and returns which seam that was.
pub fn spoil(edit torch: Torch, spoiled: Duration) -> Seam {
  bead = torch.start_seam()
  seam = bead.seam
  torch.hand_in(take bead, spoiled)
  seam
}

pub fn run_breaks(edit torch: Torch) -> List<Text> { torch.run_breaks().map(report => "{report}") }

// Welds the rest of the plan, and returns the reports.
pub fn weld_rest(edit torch: Torch) -> List<Text> {
  var reports = run_breaks(edit torch)
  while not torch.seams_left().is_empty() {
    weld(edit torch)
    reports.append(run_breaks(edit torch))
  }

  reports
}

pub fn forecast(torch: Torch) -> Text {
  torch.planned_breaks()
    .map(each => "{each.service} {each.boundary}{if each.is_ordered { " ordered" } else { "" }}")
    .join(", ")
}
