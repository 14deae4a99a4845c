// Welds a million seams, none of which takes its planned time. Placing the breaks again after each
// seam has to stay cheap, or this would take hours.
import torchbreaks { Seam, Service }

const seam_count = 1_000_000

const services: List<Service> = [
  Service { name: "nozzle cleaning", interval: 300s, tolerance: 60s },
  Service { name: "tip change", interval: 2h, tolerance: 10m },
  Service { name: "liner change", interval: 1000h, tolerance: 500h },
]

fn main() {
  torchbreaks.with_torch((edit torch) => {
    for service in services { torch.register(service, () => :done) }
    torch.load(List.filled_by(seam_count, i => Seam { name: "{i}", planned: (5 + i % 20) * 1s }))
    planned_count = torch.planned_breaks().size

    var serviced = 0s, welded = 0s
    for i in 0..seam_count {
      bead = torch.start_seam()
      actual = bead.seam.planned - (1 + i % 7) * 1ms
      torch.finish_seam(take bead, actual)
      welded += actual
      for report in torch.run_breaks() {
        service =
          services.first_where(each => each.name == report.service) else panic("unknown service")
        early = service.interval - report.arc
        if not (0s <= early <= service.tolerance) { panic("outside its window: {report}") }
        serviced += report.arc
      }
    }

    on_counters = services.sum(service => torch.counter(service.name)?.arc else panic("no counter"))
    if serviced + on_counters != welded * services.size { panic("some arc time wasn't counted") }
    Console.print("welded {welded}, with {planned_count} breaks planned")
  })
}
