// Handing in a spoiled try, through the public calls.
import torchbreaks { Counter, Refusal, Seam, with_torch }
import ./helpers {
  Station, WorkingStation, add, clean, clean_at, run_breaks, seams, spoil, tip, weld,
  weld_at_second_try, weld_rest,
}

with Station = WorkingStation {}

test "after the arc goes out, the nozzle can be cleaned and no seam is lost" {
  with_torch((edit torch) => {
    add(edit torch, clean)
    torch.load(seams([30, 30]))
    bead = torch.start_seam()
    torch.hand_in(take bead, 5s)
    expect torch.seams_left().size == 2

    torch.order([clean_at(0)])
    expect run_breaks(edit torch) == ["clean at boundary 0, as ordered, after 5s of arc: done"]
  })
}

test "handing in keeps the plan's numbering and its later orders" {
  plan = List.filled_by(5, index => Seam { name: "seam {index}", planned: 30s })
  with_torch((edit torch) => {
    add(edit torch, clean)
    torch.load(plan, [clean_at(3)])
    weld(edit torch)
    expect spoil(edit torch, 5s) == plan[1]
    expect not torch.is_welding() and torch.seams_left() == plan[1..]
    expect torch.counter("clean")?.arc == 35s and torch.standing_orders() == [clean_at(3)]

    torch.order([clean_at(1)])
    expect run_breaks(edit torch) == ["clean at boundary 1, as ordered, after 35s of arc: done"]
    bead = torch.start_seam()
    expect bead.seam == plan[1]
    torch.finish_seam(take bead, 30s)
    expect weld_rest(edit torch) == ["clean at boundary 3, as ordered, after 60s of arc: done"]
    expect torch.counter("clean")?.arc == 60s
  })
}

test "handing in may leave the plan refused, where a restart fails" {
  plan = seams([20, 30, 45, 40])
  refusal = Refusal { service: clean, seam_index: 2, seam: plan[2], due_after: 44s }
  is_restarted = each(false, true)
  with_torch((edit torch) => {
    add(edit torch, clean)
    torch.load(plan)
    if is_restarted {
      expect weld_at_second_try(edit torch, 6s) fails :refused(refusal)
    } else {
      _ = spoil(edit torch, 6s)
    }

    expect torch.counter("clean")?.arc == 6s and torch.seams_left() == plan
    expect weld(edit torch) fails :refused(refusal)
    expect torch.advice() == [clean_at(2)]
    torch.order(torch.advice())
    expect spoil(edit torch, 0s) == plan[0]
  })
}

test "handing in may leave a break due, and runs no action" {
  with_torch((edit torch) => {
    add(edit torch, clean)
    add(edit torch, tip, Counter { arc: 50s })
    torch.load(seams([30, 30]))
    _ = spoil(edit torch, 92s)
    expect Station.run never called
    expect torch.counter("clean")?.arc == 92s and torch.counter("tip")?.arc == 142s

    expect weld(edit torch) fails :break_due("clean")
    expect weld_rest(edit torch) == ["clean at boundary 0, after 92s of arc: done"]
    expect torch.counter("clean")?.arc == 60s and torch.counter("tip")?.arc == 202s
  })
}

test "handing in doesn't bring back an order that was carried out" {
  plan = List.filled_by(3, index => Seam { name: "seam {index}", planned: 30s })
  with_torch((edit torch) => {
    add(edit torch, clean)
    torch.load(plan, [clean_at(1)])
    weld(edit torch)
    expect run_breaks(edit torch) == ["clean at boundary 1, as ordered, after 30s of arc: done"]
    _ = spoil(edit torch, 0s)
    expect torch.standing_orders().is_empty() and torch.counter("clean")?.arc == 0s
    expect torch.run_breaks().is_empty()
    expect spoil(edit torch, 0s) == plan[1]
  })
}
