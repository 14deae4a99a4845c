import system { FakeLog, FakeStdout }

test "the demo moves its breaks, retries the reamer and refuses the tank" {
  var stdout = FakeStdout.new()
  code = with Console = edit stdout, Log = FakeLog.new() { main() }
  expect code == 0
  expect stdout.out.utf8_lossy() == """
    planned: nozzle cleaning at boundary 2
    planned: nozzle cleaning at boundary 4
    welded left rail in 75s (planned 50s)
      nozzle cleaning at boundary 1, after 75s of arc: failed: the reamer jammed
      nozzle cleaning at boundary 1, after 75s of arc: done
    welded right rail in 50s (planned 50s)
    welded front brace in 45s (planned 45s)
      nozzle cleaning at boundary 3, after 95s of arc: done
    welded rear brace in 45s (planned 45s)
    welded hitch in 60s (planned 60s)
      nozzle cleaning at boundary 5, after 105s of arc: done
      tip change at boundary 5, after 275s of arc: done
    welded gussets in 40s (planned 40s)
    the plan is refused: "nozzle cleaning" falls due 60s into seam "girth" (index 1), and may be at most 50s early

    """
}
