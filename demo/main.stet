// Welds one frame on a pretend cell. One seam runs long, and the reamer jams the first time.
import torchbreaks { Outcome, Seam, Service, Torch }

port Cell {
  // Returns the arc time that the seam really took.
  weld(seam: Seam) -> torchbreaks.ArcTime
  ream_nozzle() -> Outcome
  change_tip() -> Outcome
}

shared type PretendCell { has_jammed: Bool = false }

PretendCell is Cell {
  fn weld(self, seam: Seam) -> torchbreaks.ArcTime {
    if seam.name == "left rail" { seam.planned + 25s } else { seam.planned }
  }

  fn ream_nozzle(edit self) -> Outcome {
    if @has_jammed { return :done }
    @has_jammed = true
    :failed("the reamer jammed")
  }

  fn change_tip(self) -> Outcome { :done }
}

const frame: List<Seam> = [
  Seam { name: "left rail", planned: 50s },
  Seam { name: "right rail", planned: 50s },
  Seam { name: "front brace", planned: 45s },
  Seam { name: "rear brace", planned: 45s },
  Seam { name: "hitch", planned: 60s },
  Seam { name: "gussets", planned: 40s },
]

// Runs this boundary's breaks, with one retry. If an action fails twice, `start_seam` says so.
fn service(edit torch: Torch) {
  for _ in 0..2 {
    for report in torch.run_breaks() { Console.print("  {report}") }
  }
}

fn weld_plan(edit torch: Torch) {
  service(edit torch)
  while not torch.seams_left().is_empty() {
    bead = torch.start_seam()
    actual = Cell.weld(bead.seam)
    Console.print("welded {bead.seam.name} in {actual} (planned {bead.seam.planned})")
    torch.finish_seam(take bead, actual)
    service(edit torch)
  }
}

fn main() {
  with Cell = PretendCell {} {
    torchbreaks.with_torch((edit torch) => {
      cleaning = Service { name: "nozzle cleaning", interval: 120s, tolerance: 50s }
      tip_change = Service { name: "tip change", interval: 300s, tolerance: 60s }
      torch.register(cleaning, () => Cell.ream_nozzle())
      torch.register(tip_change, () => Cell.change_tip())

      torch.load(frame)
      for planned in torch.planned_breaks() {
        Console.print("planned: {planned.service} at boundary {planned.boundary}")
      }

      weld_plan(edit torch)

      tank = [Seam { name: "flange", planned: 20s }, Seam { name: "girth", planned: 110s }]
      torch.load(tank) catch problem { Console.print("{problem}") }
    })
  }
}
