# torchbreaks
A Stet package that schedules a welding torch's service breaks, such as nozzle cleaning and tip changes, by arc-on time. You register each service with its interval, its tolerance and an action, and load a plan of seams. The package puts each break at a seam boundary, runs the actions there, and refuses a plan that it can't honor.

Add it to your project with `stet add PATH/TO/THIS/FOLDER cell/torchbreaks`.

```stet
import cell/torchbreaks { Seam, Service }

fn main() {
  torchbreaks.with_torch((edit torch) => {
    torch.register(Service { name: "clean", interval: 100s, tolerance: 30s }, () => {
      Console.print("reaming the nozzle")
      :done  // Or :failed("why").
    })

    torch.load([Seam { name: "root", planned: 80s }, Seam { name: "cap", planned: 40s }])
    loop {
      for report in torch.run_breaks() { Console.print("{report}") }
      if torch.seams_left().is_empty() { break }

      bead = torch.start_seam()  // This fails if an action has failed.
      Console.print("welding {bead.seam.name}")
      actual = bead.seam.planned + 2s  // Read this from the welder's arc timer.
      torch.finish_seam(take bead, actual)
    }
  })
}
```
```
welding root
reaming the nozzle
clean at boundary 1, after 82s of arc: done
welding cap
```
demo/main.stet is a longer program, with a seam that runs over, an action that fails and a plan that's refused.

| Call | What it does |
|-|-|
| `with_torch(work)` | Gives `work` a new torch. For several, call `Torch.new()` inside `runs.keeping`. Put any `with` that an action needs outside either call. |
| `register(service, action, counter)` | Adds a service. The counter is optional, and lets you carry on after a restart. |
| `load(seams)` | Replaces what's left of the plan, or refuses it and changes nothing. Counters carry over. |
| `planned_breaks()` | Lists the breaks to come. Boundary i is just before seam i, counting from 0. |
| `run_breaks()` | Runs this boundary's actions, and reports each outcome. Call it before each seam and after the last. Call it again to retry one that failed. |
| `start_seam()` | Returns a `Bead`, or fails if a break is due or has failed, or the plan no longer works. |
| `finish_seam(bead, actual)` | Adds the actual arc time to every counter. A program that could drop a bead doesn't compile. |
| `counter(name)`, `seams_left()`, `is_welding()` | Say how things stand. |

A call that's turned down fails with a `Problem`, which prints as a sentence. Its case `:refused` has the service and the seam:

    the plan is refused: "clean" falls due 20s into seam "cap" (index 1), and may be at most 10s early

## Where a break goes
A break's window runs from its tolerance before its due time to the due time. It goes at the last boundary in that window from which the rest of the plan can still be welded. Breaks are placed again after each seam, from its actual arc time, so they can move, and a plan that was accepted can be refused partway.

## What's proved
- No break starts during a seam, and no seam starts during a break.
- No seam starts while an action has failed, or if its planned time would take a counter past its interval.
- No break starts more than its tolerance before it's due, unless it's the retry of one that failed.
- At a boundary, `run_breaks` reports on every service that has failed or has reached its interval.
- Between seams, `load` accepts a plan exactly when each service has some placing of its breaks that works, and the plan is under about 36,000 years long. `start_seam` says `:refused` only when some service has no such placing left.
- Finishing a seam adds its actual time to every counter, up to the largest Duration. Otherwise a counter changes only in `run_breaks`: it resets only if its service is reported as done, and a failure leaves its arc time as it was.

These are about the ledger that a `Torch` keeps, and about `run_breaks`. The torch's other calls just pass on to the ledger, and that is only tested.

## What's only tested
- A report has the outcome that the service's own action returned.
- A break goes as late as it can, so a plan has the fewest breaks, and a plan that goes as planned runs to its end with the breaks that `planned_breaks` listed.
- A refusal names the first seam that no placing gets past.

The tests compare these with a search of every placing, and test/long_plan.stet welds a million seams.

## What's checked at run time
An interval and a planned time have to be above zero, and a tolerance and an actual time can't be negative. A call that breaks this panics, so check a number from outside with `PositiveArcTime.of` or `ArcTime.of`. `finish_seam` panics if the torch isn't welding. Nothing else ties a bead to its torch, so give it back to the one that it came from.
