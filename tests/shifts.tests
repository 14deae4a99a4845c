// Short shifts that mix services, orders, failures and spoiled tries, through the public calls.
import torchbreaks { Counter, Order, Refusal, Service, with_torch }
import ./helpers {
  Station, WorkingStation, add, clean, clean_at, forecast, run_breaks, seams, spoil, tip, tip_at,
  weld, weld_rest,
}

with Station = WorkingStation {}

fn brush_at(boundary: Int) -> Order { Order { service: "brush", boundary } }

test "orders and breaks are listed by boundary, and then in the order of registration" {
  with_torch((edit torch) => {
    add(edit torch, clean)
    add(edit torch, Service { name: "brush", interval: 60s, tolerance: 0s })
    torch.load(seams([30, 30, 30, 30, 30, 30]), [brush_at(6), brush_at(3), clean_at(6)])
    expect torch.standing_orders() == [brush_at(3), clean_at(6), brush_at(6)]
    expect forecast(torch)
      == "brush 2, clean 3, brush 3 ordered, brush 5, clean 6 ordered, brush 6 ordered"
  })
}

test "a service that's registered partway through a plan starts from that boundary" {
  latecomer = Service { name: "tip", interval: 50s, tolerance: 5s }
  with_torch((edit torch) => {
    add(edit torch, clean)
    torch.load(seams([30, 30, 30]))
    weld(edit torch)
    add(edit torch, latecomer)
    expect weld(edit torch) fails :refused(Refusal {
      service: latecomer,
      seam_index: 2,
      due_after: 20s,
      ..,
    })

    expect torch.advice() == [tip_at(2)]
    torch.order([tip_at(2)])
    expect forecast(torch) == "tip 2 ordered"
    expect weld_rest(edit torch) == ["tip at boundary 2, as ordered, after 30s of arc: done"]
    expect torch.counter("clean") == Counter { arc: 90s }
    expect torch.counter("tip") == Counter { arc: 30s }
  })
}

test "a failure stops the next seam before a refusal does" {
  plan = seams([50, 45, 90])
  refusal = Refusal { service: clean, seam_index: 2, seam: plan[2], due_after: 55s }
  with_torch((edit torch) => {
    add(edit torch, clean)
    torch.load(plan)
    weld(edit torch)
    torch.order([clean_at(1)])
    Station.run.answer_next(:failed("jammed"))
    _ = torch.run_breaks()
    expect forecast(torch) fails :refused(refusal)
    expect weld(edit torch) fails :break_failed("clean")

    expect run_breaks(edit torch) == ["clean at boundary 1, as ordered, after 50s of arc: done"]
    expect weld(edit torch) fails :refused(refusal)
    expect torch.advice() == [clean_at(2)]
  })
}

test "an order that's given after handing in carries over to a new plan" {
  with_torch((edit torch) => {
    add(edit torch, clean)
    torch.load(seams([30, 30, 30]), [clean_at(3)])
    weld(edit torch)
    _ = spoil(edit torch, 5s)
    torch.order([clean_at(1)])
    torch.load(seams([80]))
    expect torch.standing_orders() == [clean_at(0)]
    expect weld_rest(edit torch) == ["clean at boundary 0, as ordered, after 35s of arc: done"]
    expect torch.counter("clean") == Counter { arc: 80s }
  })
}

test "a service can have two breaks at one boundary, with a spoiled try between them" {
  with_torch((edit torch) => {
    add(edit torch, clean)
    torch.load(seams([30]))
    for spoiled in [95s, 120s] {
      _ = spoil(edit torch, spoiled)
      expect run_breaks(edit torch) == ["clean at boundary 0, after {spoiled} of arc: done"]
    }

    expect weld_rest(edit torch).is_empty()
    expect torch.counter("clean") == Counter { arc: 30s }
  })
}

test "one call withdraws orders for this boundary and a later one, even if that spoils the plan" {
  with_torch((edit torch) => {
    add(edit torch, clean)
    add(edit torch, tip)
    torch.load(seams([60, 70, 20]), [clean_at(1), tip_at(0), tip_at(2)])
    torch.withdraw_all([tip_at(0), clean_at(1)])
    expect torch.standing_orders() == [tip_at(2)]
    expect torch.run_breaks().is_empty() and Station.run never called
    expect weld(edit torch) fails :refused(Refusal {
      service: clean,
      seam_index: 1,
      due_after: 40s,
      ..,
    })

    expect torch.advice() == [clean_at(1)]
  })
}
