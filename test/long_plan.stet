// Welds a million seams, none of which takes its planned time. Placing the breaks again after each
// seam has to stay cheap, or this would take hours.
import torchbreaks
import ./long_shift { Audit, register_services, seam_count }

fn main() {
  torchbreaks.with_torch((edit torch) => {
    register_services(edit torch)
    torch.load(long_shift.plan())
    planned_count = torch.planned_breaks().size

    var audit = Audit {}
    for i in 0..seam_count {
      bead = torch.start_seam()
      actual = bead.seam.planned - (1 + i % 7) * 1ms
      torch.finish_seam(take bead, actual)
      audit.welded += actual
      audit.run_breaks(edit torch)
    }

    audit.check_totals(torch, order_count: 0)
    Console.print("welded {audit.welded}, with {planned_count} breaks planned")
  })
}
