// A cell with several torches, which weld at the same time.
import runs
import sim
import tasks
import torchbreaks { Seam, Service, Torch }

const clean = Service { name: "clean", interval: 100s, tolerance: 30s }

// Runs `work` in a scope for torches, and returns whether it panicked.
fn panics(work: scope concurrent fn()) -> Bool {
  sim.allow_panics(1)
  tasks.isolated(() => runs.keeping(work)) catch stop { return stop.reason is :panic }
  false
}

test "a torch's seam can't be ended with another torch's bead" {
  expect panics(() => {
    var lead = Torch.new(), trail = Torch.new()
    lead.register(clean, () => :done)
    trail.register(clean, () => :done)
    lead.load([Seam { name: "girth", planned: 100s }])
    trail.load([Seam { name: "tack", planned: 10s }])
    girth = lead.start_seam()
    tack = trail.start_seam()

    // This would charge the girth to the trail torch, and clean it in the middle of the tack.
    trail.finish_seam(take girth, 100s)
    _ = trail.run_breaks()
    lead.finish_seam(take tack, 10s)
  })
}
