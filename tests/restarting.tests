// Restarting a seam after a false start, through the public calls.
import torchbreaks { Counter, Refusal, Seam, with_torch }
import ./helpers {
  Station, WorkingStation, add, clean, clean_at, forecast, run_breaks, seams, tip, weld,
  weld_at_second_try, weld_rest,
}

with Station = WorkingStation {}

test "a restart counts the spoiled try, and stays on the same seam" {
  with_torch((edit torch) => {
    add(edit torch, clean)
    torch.load(["root", "fill", "cap"].map(name => Seam { name, planned: 30s }))
    spoiled = torch.start_seam()
    bead = torch.restart_seam(take spoiled, 5s)
    expect bead.seam == Seam { name: "root", planned: 30s } and torch.is_welding()
    expect torch.seams_left().size == 3 and torch.counter("clean")?.arc == 5s

    torch.finish_seam(take bead, 30s)
    expect torch.seams_left().size == 2 and torch.counter("clean")?.arc == 35s
    expect weld_rest(edit torch).is_empty() and torch.counter("clean")?.arc == 95s
  })

  expect Station.run never called
}

test "a restart after no arc time changes nothing" {
  with_torch((edit torch) => {
    add(edit torch, clean)
    torch.load(seams([30, 30, 30, 30]))
    expect forecast(torch) == "clean 3"
    spoiled = torch.start_seam()
    bead = torch.restart_seam(take spoiled, 0s)
    expect torch.counter("clean")?.arc == 0s and forecast(torch) == "clean 3"

    torch.finish_seam(take bead, 30s)
    expect torch.counter("clean")?.arc == 30s
  })
}

test "each of several tries is counted once, on every counter" {
  with_torch((edit torch) => {
    add(edit torch, clean)
    add(edit torch, tip, Counter { arc: 50s })
    torch.load(seams([30, 30]))
    var bead = torch.start_seam()
    for spoiled in [2s, 3s, 4s] { bead = torch.restart_seam(take bead, spoiled) }
    expect torch.counter("clean")?.arc == 9s and torch.counter("tip")?.arc == 59s

    torch.finish_seam(take bead, 31s)
    expect torch.counter("clean")?.arc == 40s and torch.counter("tip")?.arc == 90s
    expect torch.seams_left().size == 1
  })
}

test "a restart places the breaks to come from the new counters" {
  with_torch((edit torch) => {
    add(edit torch, clean)
    torch.load(seams([20, 20, 30, 20, 10, 30]))
    expect forecast(torch) == "clean 5"
    spoiled = torch.start_seam()
    bead = torch.restart_seam(take spoiled, 8s)
    expect forecast(torch) == "clean 4"

    torch.finish_seam(take bead, 20s)
    expect weld_rest(edit torch) == ["clean at boundary 4, after 98s of arc: done"]
    expect torch.counter("clean")?.arc == 40s
  })
}

test "a restart keeps the standing orders, and doesn't bring back one that was carried out" {
  with_torch((edit torch) => {
    add(edit torch, clean)
    torch.load(seams([30, 30, 30, 30, 30]), [clean_at(1), clean_at(3)])
    weld(edit torch)
    expect run_breaks(edit torch) == ["clean at boundary 1, as ordered, after 30s of arc: done"]
    spoiled = torch.start_seam()
    bead = torch.restart_seam(take spoiled, 10s)
    expect torch.standing_orders() == [clean_at(3)] and Station.run.calls.size == 1

    torch.finish_seam(take bead, 30s)
    expect weld_rest(edit torch) == ["clean at boundary 3, as ordered, after 70s of arc: done"]
    expect torch.counter("clean")?.arc == 60s
  })
}

test "the last seam can be restarted" {
  with_torch((edit torch) => {
    add(edit torch, clean)
    torch.load(seams([30, 40]))
    weld(edit torch)
    spoiled = torch.start_seam()
    bead = torch.restart_seam(take spoiled, 15s)
    expect torch.seams_left() == seams([40]) and torch.counter("clean")?.arc == 45s

    torch.finish_seam(take bead, 40s)
    expect torch.seams_left().is_empty() and torch.counter("clean")?.arc == 85s
  })
}

test "during the new try, calls are turned down as during any seam" {
  with_torch((edit torch) => {
    add(edit torch, clean)
    torch.load(seams([30, 30]))
    spoiled = torch.start_seam()
    bead = torch.restart_seam(take spoiled, 5s)
    expect torch.run_breaks() fails :mid_seam
    expect torch.load(seams([30])) fails :mid_seam
    expect torch.order([clean_at(1)]) fails :mid_seam
    expect weld(edit torch) fails :mid_seam
    torch.finish_seam(take bead, 30s)
  })
}

test "a new try may end just as a service falls due, and no later" {
  with_torch((edit torch) => {
    add(edit torch, clean)
    torch.load(seams([80]))
    weld_at_second_try(edit torch, 20s)
    expect run_breaks(edit torch) == ["clean at boundary 1, after 100s of arc: done"]

    torch.load(seams([80]))
    expect weld_at_second_try(edit torch, 20s + 1us) fails :refused(Refusal { seam_index: 0, .. })
  })
}

test "a restart that leaves a break due counts its time, and waits for the break" {
  spoiled = each(30s, 40s, 55s)  // The last one runs past the due time.
  with_torch((edit torch) => {
    add(edit torch, clean)
    torch.load(seams([60, 35, 5, 20]), [clean_at(4)])
    weld(edit torch)
    expect weld_at_second_try(edit torch, spoiled) fails :break_due("clean")
    expect not torch.is_welding() and torch.seams_left() == seams([35, 5, 20])
    expect torch.counter("clean")?.arc == 60s + spoiled and Station.run never called
    expect weld(edit torch) fails :break_due("clean")

    expect weld_rest(edit torch) == [
      "clean at boundary 1, after {60s + spoiled} of arc: done",
      "clean at boundary 4, as ordered, after 60s of arc: done",
    ]
  })
}

test "a restart waits for a break that the rest of the plan needs, though its own try would fit" {
  with_torch((edit torch) => {
    add(edit torch, clean, Counter { arc: 88s })
    torch.load(seams([5, 5, 80, 20]))
    expect forecast(torch) == "clean 2, clean 4"

    // Boundary 2 is now too late, and a break at 1 would put the next one inside the last seam.
    expect weld_at_second_try(edit torch, 3s) fails :break_due("clean")
    expect weld_rest(edit torch) == [
      "clean at boundary 0, after 91s of arc: done",
      "clean at boundary 3, after 90s of arc: done",
    ]
  })
}

test "a restart that leaves the plan refused says why, and advice gets past it" {
  with_torch((edit torch) => {
    add(edit torch, clean)
    torch.load(seams([30, 90]), [clean_at(1)])
    weld(edit torch)
    _ = torch.run_breaks()
    expect weld_at_second_try(edit torch, 20s) fails :refused(Refusal {
      seam_index: 1,
      due_after: 80s,
      ..,
    })

    expect not torch.is_welding() and torch.counter("clean")?.arc == 20s

    // The order that was carried out here hasn't come back, so the caller has to give a new one.
    expect torch.standing_orders().is_empty() and torch.run_breaks().is_empty()
    expect torch.advice() == [clean_at(1)]
    torch.order(torch.advice())
    expect weld_rest(edit torch) == ["clean at boundary 1, as ordered, after 20s of arc: done"]
    expect torch.counter("clean")?.arc == 90s
  })
}

test "a restart stops the cell at once if it spoils the plan further on" {
  with_torch((edit torch) => {
    add(edit torch, clean)
    torch.load(seams([30, 30, 35, 30]))
    weld_at_second_try(edit torch, 10s) catch problem {
      expect "{problem}"
        == `the plan is refused: "clean" falls due 30s into seam "35" (index 2), and may be at most 10s early`
    }

    expect torch.seams_left().size == 4 and torch.counter("clean")?.arc == 10s
  })
}

test "a spoiled try's time is counted exactly, up to the largest Duration" {
  spoiled = each(1000h + 1us, (1 << 60) * 1us)
  with_torch((edit torch) => {
    add(edit torch, clean, Counter { arc: 1.25s })
    torch.load(seams([30]))
    expect weld_at_second_try(edit torch, spoiled) fails :break_due("clean")
    expect torch.counter("clean") == Counter { arc: 1.25s + spoiled }
  })
}
