// Handing in a spoiled try, through the public calls.
import torchbreaks { with_torch }
import ./helpers { Station, WorkingStation, add, clean, clean_at, run_breaks, seams }

with Station = WorkingStation {}

test "after the arc goes out, the nozzle can be cleaned and no seam is lost" {
  with_torch((edit torch) => {
    add(edit torch, clean)
    torch.load(seams([30, 30]))
    bead = torch.start_seam()
    torch.finish_seam(take bead, 5s)
    expect torch.seams_left().size == 2

    torch.order([clean_at(0)])
    expect run_breaks(edit torch) == ["clean at boundary 0, as ordered, after 5s of arc: done"]
  })
}
