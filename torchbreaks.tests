import tasks
import ./tests/helpers {
  Station, WorkingStation, add, early_tip, forecast, lenient_clean, seams, weld, weld_rest,
}

with Station = WorkingStation {}

fn prepare(edit torch: Torch, seconds: [Int]) {
  add(edit torch, lenient_clean)
  add(edit torch, early_tip)
  torch.load(seams(seconds))
}

fn services_run() -> List<Text> { Station.run.calls.map(call => call.args.service) }

test "each action runs at its own boundaries" {
  with_torch((edit torch) => {
    prepare(edit torch, [40, 40, 40, 40, 50, 50])
    expect weld_rest(edit torch) == [
      "clean at boundary 2, after 80s of arc: done",
      "clean at boundary 4, after 80s of arc: done",
      "tip at boundary 4, after 160s of arc: done",
      "clean at boundary 6, after 100s of arc: done",
    ]
  })

  expect services_run() == ["clean", "clean", "tip", "clean"]
}

test "a failed action blocks the next seam, and only that action is run again" {
  Station.run.answer_next(:failed("jammed"))
  with_torch((edit torch) => {
    add(edit torch, lenient_clean, Counter { arc: 100s })
    add(edit torch, early_tip, Counter { arc: 200s })
    torch.load([Seam { name: "root", planned: 10s }])
    expect torch.run_breaks().map(report => report.outcome) == [:failed("jammed"), :done]
    expect weld(edit torch) fails :break_failed("clean")
    expect torch.counter("clean") == Counter { arc: 100s, has_failed: true }

    expect torch.run_breaks().map(report => report.outcome) == [:done]
    weld(edit torch)
  })

  expect services_run() == ["clean", "tip", "clean"]
}

test "a failure that was saved by an earlier run of the program still blocks the torch" {
  with_torch((edit torch) => {
    add(edit torch, lenient_clean, Counter { arc: 80s, has_failed: true })
    torch.load([Seam { name: "tack", planned: 1s }])
    expect weld(edit torch) fails :break_failed("clean")
  })
}

test "no action runs in the middle of a seam" {
  with_torch((edit torch) => {
    prepare(edit torch, [100])
    bead = torch.start_seam()
    expect torch.run_breaks() fails :mid_seam
    torch.finish_seam(take bead, 100s)
  })

  expect Station.run never called
}

test "a duplicate's action isn't kept" {
  with_torch((edit torch) => {
    add(edit torch, lenient_clean)
    expect torch.register(lenient_clean, () => Station.run("duplicate")) fails :duplicate_service(
      "clean"
    )
    add(edit torch, early_tip, Counter { arc: 200s })
    _ = torch.run_breaks()
  })

  expect services_run() == ["tip"]
}

test "two torches keep their own counters" {
  runs.keeping(() => {
    var lead = Torch.new(), trail = Torch.new()
    prepare(edit lead, [40])
    prepare(edit trail, [40])
    weld(edit lead)
    expect lead.counter("clean")?.arc == 40s and trail.counter("clean")?.arc == 0s
  })
}

test "the planned breaks follow the actual arc times" {
  with_torch((edit torch) => {
    prepare(edit torch, [40, 40, 40, 40, 50, 50])
    expect forecast(torch) == "clean 2, clean 4, tip 4, clean 6"

    bead = torch.start_seam()
    expect forecast(torch) == "clean 2, clean 4, tip 4, clean 6"
    torch.finish_seam(take bead, 75s)
    expect forecast(torch) == "clean 1, clean 3, tip 4, clean 5"
  })

  expect Station.run never called
}

test "there are no planned breaks once a short seam has spoiled the plan" {
  with_torch((edit torch) => {
    prepare(edit torch, [80, 60])
    weld(edit torch, 50s)
    expect forecast(torch) fails :refused(Refusal { seam_index: 1, .. })
  })
}

test "an action may wait, and the wait isn't arc time" {
  began = Clock.now()
  with_torch((edit torch) => {
    torch.register(
      lenient_clean,
      () => {
        _ = tasks.sleep(10m)
        :done
      },
      Counter { arc: 100s },
    )
    add(edit torch, early_tip)
    expect torch.run_breaks().map(report => report.service) == ["clean"]
    expect torch.counter("tip") == Counter {}
  })

  expect Clock.now() - began >= 10m
}

test "a seam's actual time is counted exactly, however short or long it is" {
  actual = each(0s, 1us, 42.5s, 10m + 1us, 1000h)
  with_torch((edit torch) => {
    add(edit torch, lenient_clean, Counter { arc: 1.25s })
    torch.load([Seam { name: "root", planned: 40s }])
    weld(edit torch, actual)
    expect torch.counter("clean") == Counter { arc: 1.25s + actual }
  })
}

test "a failure is a failure whatever its reason says" {
  reason = each("", " ", "done")
  Station.run.answer_next(:failed(reason))
  with_torch((edit torch) => {
    add(edit torch, lenient_clean, Counter { arc: 100s })
    torch.load([Seam { name: "tack", planned: 1s }])
    expect torch.run_breaks()
      == [Report { service: "clean", boundary: 0, arc: 100s, outcome: :failed(reason) }]
    expect torch.counter("clean") == Counter { arc: 100s, has_failed: true }
    expect weld(edit torch) fails :break_failed("clean")
  })
}

test "a refusal partway through a plan tells the operator which seam it is" {
  with_torch((edit torch) => {
    prepare(edit torch, [80, 15, 60])
    weld(edit torch, 49.5s)
    weld(edit torch) catch problem {
      expect "{problem}"
        == `the plan is refused: "clean" falls due 35.5s into seam "60" (index 2), and may be at most 30s early`
    }

    expect torch.seams_left().size == 2
  })
}

test "a counter stops at the largest Duration, and its service is then due" {
  largest = (1 << 60) * 1us
  with_torch((edit torch) => {
    add(edit torch, lenient_clean, Counter { arc: 1s })
    torch.load([Seam { name: "root", planned: 40s }])
    weld(edit torch, largest)
    expect torch.run_breaks().map(report => report.arc) == [largest]
  })
}

// README.md has callers check outside numbers with these.
expect ArcTime.of(-1us) is none and ArcTime.of(0s) == 0s
expect PositiveArcTime.of(0s) is none and PositiveArcTime.of(1us) == 1us

test "with_torch passes on its work's result or failure" {
  expect with_torch((edit torch) => torch.run_breaks().size) == 0
  expect with_torch((edit torch) => weld(edit torch)) fails :no_seam_left
}

fn service_spare_torch() -> Outcome {
  with_torch((edit spare) => {
    spare.register(lenient_clean, () => Station.run("spare"), Counter { arc: 100s })
    _ = spare.run_breaks()
  }) catch problem {
    panic("{problem}")
  }

  :failed("swapped")
}

test "an action that services another torch is still judged by its own outcome" {
  with_torch((edit torch) => {
    torch.register(lenient_clean, () => service_spare_torch(), Counter { arc: 100s })
    expect torch.run_breaks().map(report => report.outcome) == [:failed("swapped")]
    expect torch.counter("clean") == Counter { arc: 100s, has_failed: true }
  })

  expect services_run() == ["spare"]
}

fn ream_slowly() -> Outcome {
  _ = tasks.sleep(10s)
  if tasks.is_canceled() { :failed("cut short") } else { :done }
}

test "a break that's cut short by a time limit blocks the next seam, and can be run again" {
  with_torch((edit torch) => {
    torch.register(lenient_clean, () => ream_slowly(), Counter { arc: 100s })
    torch.load([Seam { name: "tack", planned: 1s }])
    _ = tasks.within(1s, () => torch.run_breaks())
    expect weld(edit torch) fails :break_failed("clean")

    expect torch.run_breaks().map(report => report.outcome) == [:done]
    weld(edit torch)
  })
}
