// Welds a million seams, each at its third try, once by restarting and once by handing in. Neither
// may cost a pass over the plan, even if it has to wait for a break, or this would take hours.
import torchbreaks { Order, Seam, Service, Torch }

const seam_count = 1_000_000

const services: List<Service> = [
  Service { name: "nozzle cleaning", interval: 300s, tolerance: 60s },
  Service { name: "tip change", interval: 2h, tolerance: 10m },
  Service { name: "liner change", interval: 1000h, tolerance: 500h },
]

data Tally { welded: Duration = 0s, serviced: Duration = 0s, ordered: Int = 0, waits: Int = 0 }

fn run_breaks(edit torch: Torch, edit tally: Tally) {
  for report in torch.run_breaks() {
    service = services.first_where(each => each.name == report.service) else panic("no service")
    early = service.interval - report.arc
    if early < 0s or (early > service.tolerance and not report.is_ordered) {
      panic("outside its window: {report}")
    }

    tally.serviced += report.arc
    if report.is_ordered { tally.ordered += 1 }
  }
}

fn weld_plan(is_handed_in: Bool) -> Tally {
  torchbreaks.with_torch((edit torch) => {
    for service in services { torch.register(service, () => :done) }
    plan = List.filled_by(seam_count, i => Seam { name: "{i}", planned: (5 + i % 20) * 1s })
    orders =
      List.filled_by(seam_count / 100, i => Order { service: "tip change", boundary: i * 100 })
    torch.load(plan, orders)

    var tally = Tally {}
    for i, seam in plan {
      run_breaks(edit torch, edit tally)
      var bead = torch.start_seam()
      for spoiled in [(i % 5) * 1s, 1ms] {
        tally.welded += spoiled
        if is_handed_in {
          torch.hand_in(take bead, spoiled)
          serviced = tally.serviced
          run_breaks(edit torch, edit tally)
          if tally.serviced > serviced { tally.waits += 1 }
          bead = torch.start_seam()
          continue
        }

        bead = torch.restart_seam(take bead, spoiled) catch :break_due(_) {
          tally.waits += 1
          run_breaks(edit torch, edit tally)
          torch.start_seam()
        }
      }

      if bead.seam != seam { panic("seam {i} lost its place") }
      torch.finish_seam(take bead, seam.planned)
      tally.welded += seam.planned
    }

    on_counters = services.sum(service => torch.counter(service.name)?.arc else panic("no counter"))
    if tally.serviced + on_counters != tally.welded * services.size {
      panic("a try was miscounted")
    }

    if tally.ordered != orders.size { panic("an order didn't run just once") }
    if tally.waits < 1000 { panic("thousands of restarts should wait for a break") }
    tally
  })
}

fn main() {
  began = Clock.monotonic()
  tally = weld_plan(is_handed_in: false)
  if weld_plan(is_handed_in: true) != tally { panic("handing in and restarting disagree") }
  Console.print("welded {tally.welded}, and {tally.waits} restarts waited for a break")

  took = Clock.monotonic() - began
  if took > 60s { panic("this should take seconds, and took {took}") }
}
