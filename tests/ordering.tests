// Orders and advice, through the public calls.
import random
import torchbreaks { Counter, Order, Outcome, Refusal, Report, Seam, Service, Torch, with_torch }
import ./helpers {
  Station, WorkingStation, add, clean, clean_at, forecast, run_breaks, seams, tip, tip_at, weld,
  weld_rest,
}

with Station = WorkingStation {}

test "an order moves the later breaks, and one where the service is due anyway runs once" {
  with_torch((edit torch) => {
    add(edit torch, clean)
    torch.load(seams([30, 30, 30, 30, 30, 30, 30]))
    expect forecast(torch) == "clean 3, clean 6"
    torch.order([clean_at(2)])
    expect forecast(torch) == "clean 2 ordered, clean 5"
    torch.order([clean_at(5)])
    expect forecast(torch) == "clean 2 ordered, clean 5 ordered"
    expect weld_rest(edit torch) == [
      "clean at boundary 2, as ordered, after 60s of arc: done",
      "clean at boundary 5, as ordered, after 90s of arc: done",
    ]
  })

  expect Station.run.calls.size == 2
}

test "an order that leaves the plan refused is accepted, and its break runs" {
  with_torch((edit torch) => {
    add(edit torch, clean)
    torch.load(seams([50, 45, 90]))
    weld(edit torch)
    torch.order([clean_at(1)])
    expect forecast(torch) fails :refused(Refusal { seam_index: 2, due_after: 55s, .. })
    expect run_breaks(edit torch) == ["clean at boundary 1, as ordered, after 50s of arc: done"]
    expect weld(edit torch) fails :refused(Refusal { seam_index: 2, due_after: 55s, .. })
  })
}

test "one bad order turns down the whole call, and the first is named" {
  wire = Order { service: "wire", boundary: 2 }
  with_torch((edit torch) => {
    add(edit torch, clean)
    torch.load(seams([30, 30]))
    weld(edit torch)
    bad = clean_at(each(0, 3, -1, Int.min_value(), Int.max_value()))
    expect torch.order([clean_at(2), bad, wire]) fails :boundary_out_of_range(bad)
    expect torch.order([clean_at(2), wire, bad]) fails :unknown_service(wire)
    expect torch.standing_orders().is_empty()
  })
}

test "a torch with no plan can be serviced by an order, once" {
  with_torch((edit torch) => {
    add(edit torch, clean)
    torch.order([clean_at(0)])
    expect torch.run_breaks()
      == [Report { service: "clean", boundary: 0, arc: 0s, outcome: :done, is_ordered: true }]
    expect torch.run_breaks().is_empty()
  })
}

test "withdrawing an order puts the breaks back, and can only be done once" {
  with_torch((edit torch) => {
    add(edit torch, clean)
    torch.load(seams([50, 45, 90]))
    expect forecast(torch) == "clean 2"
    torch.order([clean_at(1)])
    expect forecast(torch) fails :refused(Refusal { seam_index: 2, due_after: 55s, .. })
    expect torch.advice() == [clean_at(2)]
    expect torch.withdraw(tip_at(1)) fails :no_such_order(tip_at(1))
    expect torch.withdraw(clean_at(2)) fails :no_such_order(clean_at(2))
    torch.withdraw(clean_at(1))
    expect forecast(torch) == "clean 2"
    expect torch.withdraw(clean_at(1)) fails :no_such_order(clean_at(1))
  })
}

test "a list of orders is withdrawn whole, or not at all" {
  with_torch((edit torch) => {
    add(edit torch, clean)
    torch.load(seams([30, 30, 30, 30, 30]), [1, 2, 3].map(clean_at))
    torch.withdraw_all([1, 3, 1].map(clean_at))
    expect torch.standing_orders() == [clean_at(2)] and forecast(torch) == "clean 2 ordered"
    expect torch.withdraw_all([2, 4, 0].map(clean_at)) fails :no_such_order(clean_at(4))
    expect torch.withdraw_all([clean_at(2), tip_at(2)]) fails :no_such_order(tip_at(2))
    torch.withdraw_all([])
    expect torch.standing_orders() == [clean_at(2)]

    bead = torch.start_seam()
    expect torch.withdraw_all([]) fails :mid_seam
    expect torch.withdraw_all([clean_at(2)]) fails :mid_seam
    expect torch.withdraw_all([clean_at(4)]) fails :mid_seam
    torch.finish_seam(take bead, 30s)
    expect torch.standing_orders() == [clean_at(2)]
  })
}

test "an order outlasts a failure, and withdrawing it doesn't clear the failure" {
  with_torch((edit torch) => {
    add(edit torch, clean)
    add(edit torch, tip)
    torch.load(seams([30, 30]))
    weld(edit torch)
    torch.order([tip_at(1), clean_at(1), clean_at(1)])
    expect torch.standing_orders() == [clean_at(1), tip_at(1)]

    Station.run.answer_next(:failed("jammed"))
    expect run_breaks(edit torch) == [
      "clean at boundary 1, as ordered, after 30s of arc: failed: jammed",
      "tip at boundary 1, as ordered, after 30s of arc: done",
    ]
    expect torch.counter("clean") == Counter { arc: 30s, has_failed: true }
    expect torch.counter("tip") == Counter {}
    expect torch.standing_orders() == [clean_at(1)]

    torch.withdraw(clean_at(1))
    expect weld(edit torch) fails :break_failed("clean")
    expect run_breaks(edit torch) == ["clean at boundary 1, after 30s of arc: done"]
    weld(edit torch)
  })
}

test "an order that has run or was withdrawn doesn't come back when another is given" {
  has_run = each(true, false)
  with_torch((edit torch) => {
    add(edit torch, clean)
    torch.load(seams([30, 30, 30]))
    torch.order([clean_at(1)])
    weld(edit torch)
    if has_run { _ = torch.run_breaks() } else { torch.withdraw(clean_at(1)) }
    torch.order([clean_at(3)])
    expect torch.standing_orders() == [clean_at(3)]
    weld(edit torch)
    expect torch.withdraw(clean_at(1)) fails :no_such_order(clean_at(1))
  })
}

test "a plan that's refused by itself is accepted with an order" {
  with_torch((edit torch) => {
    add(edit torch, clean)
    plan = seams([60, 70, 20])
    expect torch.load(plan) fails :refused(Refusal { seam_index: 1, .. })
    expect torch.advice_for(plan) == [clean_at(1)]
    torch.load(plan, [clean_at(1)])
    expect forecast(torch) == "clean 1 ordered"

    weld(edit torch)
    expect weld(edit torch) fails :break_due("clean")
    expect run_breaks(edit torch) == ["clean at boundary 1, as ordered, after 60s of arc: done"]
    expect torch.standing_orders().is_empty()
    expect weld_rest(edit torch).is_empty()
    expect torch.counter("clean") == Counter { arc: 90s }
  })
}

test "a load is turned down by a bad order, or by one that spoils its plan" {
  with_torch((edit torch) => {
    add(edit torch, clean)
    plan = seams([50, 45, 90])
    expect torch.load(plan, [clean_at(1)]) fails :refused(Refusal { seam_index: 2, .. })
    expect torch.load(plan, [clean_at(1), clean_at(4)]) fails :boundary_out_of_range(clean_at(4))
    expect torch.load(plan, [tip_at(4)]) fails :unknown_service(tip_at(4))
    expect torch.seams_left().is_empty() and torch.standing_orders().is_empty()
  })
}

test "a new plan keeps the orders for the current boundary, and drops the later ones" {
  with_torch((edit torch) => {
    add(edit torch, clean)
    torch.load(seams([30, 30]))
    weld(edit torch)
    torch.order([clean_at(2)])
    expect torch.load(seams([150])) fails :refused(_)
    expect torch.standing_orders() == [clean_at(2)]

    bead = torch.start_seam()
    expect torch.order([clean_at(2)]) fails :mid_seam
    expect torch.withdraw(clean_at(2)) fails :mid_seam
    expect torch.advice() fails :mid_seam
    expect torch.advice_for(seams([70])) fails :mid_seam
    expect torch.standing_orders() == [clean_at(2)]
    torch.finish_seam(take bead, 30s)

    expect torch.counter("clean") == Counter { arc: 60s }
    expect torch.advice_for(seams([70])).is_empty()
    torch.load(seams([70]))
    expect torch.standing_orders() == [clean_at(0)]
    torch.order([clean_at(1)])
    torch.load(seams([70]))
    expect torch.standing_orders() == [clean_at(0)]
  })
}

test "advice gets past a refusal that comes from drift" {
  with_torch((edit torch) => {
    add(edit torch, clean)
    torch.load(seams([45, 50, 40, 40]))
    expect forecast(torch) == "clean 2" and torch.advice().is_empty()
    weld(edit torch, 35s)
    expect weld(edit torch) fails :refused(Refusal { seam_index: 2, due_after: 15s, .. })
    expect torch.advice() == [clean_at(2)]

    torch.order(torch.advice())
    weld(edit torch)
    expect weld_rest(edit torch) == ["clean at boundary 2, as ordered, after 85s of arc: done"]
    expect torch.counter("clean") == Counter { arc: 80s }
  })
}

test "advice is the fewest orders, as late as they can be, and gives none itself" {
  with_torch((edit torch) => {
    add(edit torch, clean)
    expect torch.advice_for(seams([40, 40, 40, 40, 40])) == [clean_at(2), clean_at(4)]
    expect torch.advice_for(seams([60, 70, 130, 20])) fails :refused(Refusal { seam_index: 2, .. })
    plan = seams([20, 20, 70, 60])
    expect torch.advice_for(plan) == [clean_at(1)]
    expect torch.seams_left().is_empty() and torch.standing_orders().is_empty()

    torch.load(plan, torch.advice_for(plan))
    expect forecast(torch) == "clean 1 ordered, clean 3"
  })
}

test "advice that fails names the first long seam, and the first service that it outlasts" {
  with_torch((edit torch) => {
    add(edit torch, tip)
    add(edit torch, clean)
    plan = seams([100, 130, 400])
    refusal = Refusal { service: clean, seam_index: 1, seam: plan[1], due_after: 100s }
    expect torch.advice_for(plan) fails :refused(refusal)
    expect "{refusal}" == `seam "130" (index 1) takes 130s, but "clean" is due every 100s`
    expect torch.advice_for(seams([400])) fails :refused(Refusal { service: tip, .. })
    expect torch.advice_for(seams([1 << 40, 1 << 40])) fails :plan_too_long
  })
}

test "a long seam that's already welded doesn't stop advice" {
  with_torch((edit torch) => {
    torch.load(seams([130, 60, 70]))
    weld(edit torch)
    add(edit torch, clean)
    expect torch.advice() == [clean_at(2)]
  })
}

test "a service that never falls due needs no advice, and can still be ordered" {
  with_torch((edit torch) => {
    forever = (1 << 60) * 1us
    add(edit torch, Service { name: "clean", interval: forever, tolerance: each(0s, forever) })
    plan = seams([1 << 39, 1 << 39])
    expect torch.advice_for(plan).is_empty()
    torch.load(plan, [clean_at(2)])
    expect forecast(torch) == "clean 2 ordered" and torch.advice().is_empty()
  })
}

test "shifts that drift by 5% are all welded to their end by following the advice" {
  var rng = random.new(1), refusals = 0
  for _ in 0..300 {
    plan = seams(List.filled_by(100, _ => 10 + rng.below(81)))
    with_torch((edit torch) => {
      torch.register(Service { name: "clean", interval: 600s, tolerance: 60s }, () => :done)
      torch.load(plan, torch.advice_for(plan))
      for seam in plan {
        advice = torch.advice()
        if not advice.is_empty() {
          expect weld(edit torch) fails :refused(_)
          refusals += 1
          torch.order(advice)
        }

        for report in torch.run_breaks() { expect report.is_ordered or report.arc >= 540s }
        weld(edit torch, seam.planned * (950 + rng.below(101)) / 1000)
      }
    })
  }

  expect refusals > 100
}
