// Welds a million seams, each at its third try, once by restarting and once by handing in. Neither
// may cost a pass over the plan, even if it has to wait for a break, or this would take hours.
import torchbreaks { ArcTime, Bead, Order, Problem, Torch }
import ./long_shift { Audit, register_services, seam_count }

// `waits` counts the new tries that had to wait for a break.
data Tally { audit: Audit = Audit {}, waits: Int = 0 }

// Gives up a spoiled try, and returns the bead for the next.
type Retry = fn(edit Torch, take Bead, ArcTime, edit Tally) -> Bead fails Problem

fn restart(edit torch: Torch, take bead: Bead, spoiled: ArcTime, edit tally: Tally) -> Bead {
  torch.restart_seam(take bead, spoiled) catch :break_due(_) {
    tally.waits += 1
    tally.audit.run_breaks(edit torch)
    torch.start_seam()
  }
}

fn hand_in(edit torch: Torch, take bead: Bead, spoiled: ArcTime, edit tally: Tally) -> Bead {
  torch.hand_in(take bead, spoiled)
  serviced = tally.audit.serviced
  tally.audit.run_breaks(edit torch)
  if tally.audit.serviced > serviced { tally.waits += 1 }
  torch.start_seam()
}

fn weld_plan(retry: Retry) -> Tally {
  torchbreaks.with_torch((edit torch) => {
    register_services(edit torch)
    plan = long_shift.plan()
    orders =
      List.filled_by(seam_count / 100, i => Order { service: "tip change", boundary: i * 100 })
    torch.load(plan, orders)

    var tally = Tally {}
    for i, seam in plan {
      tally.audit.run_breaks(edit torch)
      var bead = torch.start_seam()
      for spoiled in [(i % 5) * 1s, 1ms] {
        tally.audit.welded += spoiled
        bead = retry(edit torch, take bead, spoiled, edit tally)
      }

      if bead.seam != seam { panic("seam {i} lost its place") }
      torch.finish_seam(take bead, seam.planned)
      tally.audit.welded += seam.planned
    }

    tally.audit.check_totals(torch, orders.size)
    if tally.waits < 1000 { panic("thousands of restarts should wait for a break") }
    tally
  })
}

fn main() {
  began = Clock.monotonic()
  tally = weld_plan(restart)
  if weld_plan(hand_in) != tally { panic("handing in and restarting disagree") }
  Console.print("welded {tally.audit.welded}, and {tally.waits} restarts waited for a break")

  took = Clock.monotonic() - began
  if took > 60s { panic("this should take seconds, and took {took}") }
}
