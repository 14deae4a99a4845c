// Advises on a million seams that need thousands of orders, and then loads and welds them. Neither
// an order nor its break may cost a pass over the plan, or this would take many minutes.
import random
import torchbreaks { Order, Seam, Service }

const seam_count = 1_000_000

// The liner's interval spans tens of thousands of seams, and each is a place for its next order.
const services: List<Service> = [
  Service { name: "nozzle cleaning", interval: 600s, tolerance: 20s },
  Service { name: "tip change", interval: 2h, tolerance: 0s },
  Service { name: "liner change", interval: 1000h, tolerance: 0s },
]

fn main() {
  var rng = random.new(1)
  plan =
    List.filled_by(seam_count, i => Seam { name: "{i}", planned: 5s + rng.below(85_000) * 1ms })
  began = Clock.monotonic()
  torchbreaks.with_torch((edit torch) => {
    for service in services { torch.register(service, () => :done) }
    advice = torch.advice_for(plan)
    if advice.size < 5000 { panic("the plan should need thousands of orders") }
    torch.load(plan, advice)
    if torch.standing_orders() != advice { panic("the advised orders don't stand") }

    // With one order fewer, the plan needs one more.
    last = advice[advice.size - 1]
    torch.withdraw(last)
    if torch.advice() != [last] { panic("the withdrawn order wasn't advised") }
    torch.order(advice)
    planned_count = torch.planned_breaks().size

    var reports = torch.run_breaks()
    for _ in 0..seam_count {
      bead = torch.start_seam()
      actual = bead.seam.planned
      torch.finish_seam(take bead, actual)
      reports.append(torch.run_breaks())
    }

    ordered = reports
      .filter(report => report.is_ordered)
      .map(report => Order { service: report.service, boundary: report.boundary })
    if ordered != advice or reports.size != planned_count { panic("other breaks ran than planned") }
    Console.print("{advice.size} of {planned_count} breaks were ordered")
  })

  took = Clock.monotonic() - began
  if took > 60s { panic("this should take seconds, and took {took}") }
}
