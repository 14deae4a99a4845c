// The cell that long_plan.stet and long_restarts.stet weld in, and the audit that they both keep.
// It has no main, so it isn't a script itself.
import torchbreaks { Seam, Service, Torch }

pub const seam_count = 1_000_000

const services: List<Service> = [
  Service { name: "nozzle cleaning", interval: 300s, tolerance: 60s },
  Service { name: "tip change", interval: 2h, tolerance: 10m },
  Service { name: "liner change", interval: 1000h, tolerance: 500h },
]

pub fn register_services(edit torch: Torch) {
  for service in services { torch.register(service, () => :done) }
}

pub fn plan() -> List<Seam> {
  List.filled_by(seam_count, i => Seam { name: "{i}", planned: (5 + i % 20) * 1s })
}

// The arc time that was welded, the time that breaks have taken off the counters, and how many of
// those breaks were ordered.
pub data Audit { welded: Duration = 0s, serviced: Duration = 0s, ordered: Int = 0 }

// Runs this boundary's breaks. None may be late, and only an ordered one may be too early.
pub fn Audit.run_breaks(edit self, edit torch: Torch) {
  for report in torch.run_breaks() {
    service = services.first_where(each => each.name == report.service) else panic("no service")
    early = service.interval - report.arc
    if early < 0s or (early > service.tolerance and not report.is_ordered) {
      panic("outside its window: {report}")
    }

    @serviced += report.arc
    if report.is_ordered { @ordered += 1 }
  }
}

// Checks that all the arc time was counted once for each service, and that each order ran once.
pub fn Audit.check_totals(self, torch: Torch, order_count: Int) {
  on_counters = services.sum(service => torch.counter(service.name)?.arc else panic("no counter"))
  if @serviced + on_counters != @welded * services.size { panic("some arc time was miscounted") }
  if @ordered != order_count { panic("{@ordered} breaks ran for {order_count} orders") }
}
