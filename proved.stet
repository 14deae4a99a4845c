// Laws about several calls on a torch. Each is a function that makes the real calls, and is only
// here for its proof. There's no "pub module" line, so the package's users can't import this file.
import ./torchbreaks { Bead, Problem, Report, Seam, Torch }

// Once every action at a boundary has succeeded, the next seam of a plan that works does start. If
// one has failed, it doesn't.
pub fn service_and_weld(edit torch: Torch, actual: torchbreaks.ArcTime) -> Bool fails Problem {
  proved require not torch.is_welding() and not torch.seams_left().is_empty()
  proved require torch.state().plan_works()
  claim succeeds and result

  all_done = torch.run_breaks().all(report => report.outcome is :done)
  bead = torch.start_seam() catch problem { return not all_done and problem is :break_failed(_) }
  torch.finish_seam(take bead, actual)
  all_done
}
