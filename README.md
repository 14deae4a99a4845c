# torchbreaks
This Stet package schedules a welding torch's service breaks, such as nozzle cleaning and tip changes, by arc-on time. You register each service with its interval, its tolerance and an action, and load a plan of seams. The package puts each break at a boundary between seams, runs the actions there, and refuses a plan that it can't honor.

## Welding a plan
Add the package to your project with `stet add PATH/TO/THIS/FOLDER cell/torchbreaks`. This program welds two seams, and prints the lines below it.

```stet
import cell/torchbreaks { Seam, Service }

fn main() {
  torchbreaks.with_torch((edit torch) => {
    torch.register(Service { name: "clean", interval: 100s, tolerance: 30s }, () => {
      Console.print("reaming the nozzle")
      :done  // Or :failed("why").
    })

    torch.load([Seam { name: "root", planned: 80s }, Seam { name: "cap", planned: 40s }])
    loop {
      for report in torch.run_breaks() { Console.print("{report}") }
      if torch.seams_left().is_empty() { break }

      bead = torch.start_seam()  // This fails if an action has failed.
      Console.print("welding {bead.seam.name}")
      actual = bead.seam.planned + 2s  // Read this from the welder's arc timer.
      torch.finish_seam(take bead, actual)
    }
  })
}
```
```
welding root
reaming the nozzle
clean at boundary 1, after 82s of arc: done
welding cap
```
demo/main.stet is a longer program, with a seam that runs over, an action that fails and a plan that's refused.

A break's window runs from its tolerance before its due time to the due time. The break goes at the last boundary in that window from which the rest of the plan can still be welded. Boundary i is just before seam i, counting from 0. Breaks are placed again from each actual arc time, so they can move.

## The calls
| Call | What it does |
|-|-|
| `with_torch(work)` | Gives `work` a new torch. Put any `with` that an action needs outside this call. |
| `Torch.new()` | Makes one of several torches. Call it inside `runs.keeping`, with any `with` outside that, and grant the package `may use Random`. |
| `register(service, action, counter)` | Adds a service, which needs a name of its own. The counter is optional, and lets you carry on from an earlier run. |
| `load(seams, orders)` | Replaces what's left of the plan, or refuses it and changes nothing. The orders are optional, and are counted in. Counters carry over, and orders for the current boundary move to boundary 0. Later orders are dropped. |
| `planned_breaks()` | Lists the breaks to come. |
| `run_breaks()` | Runs this boundary's actions in the order they were registered, and reports each outcome. Call it before each seam and after the last, and again to retry one that failed. |
| `start_seam()` | Returns a `Bead`, or fails if a break is due or has failed, or the plan no longer works. |
| `finish_seam(bead, actual)` | Adds the actual arc time to every counter. |
| `hand_in(bead, spoiled)`, `restart_seam(bead, spoiled)` | End a spoiled try, as described below. |
| `order(orders)` | Orders extra breaks, at any boundary from the current one to the one after the last seam. |
| `withdraw(order)`, `withdraw_all(orders)` | Take back orders, or change nothing if one doesn't stand. They don't clear a failure. |
| `advice()`, `advice_for(seams)` | List the fewest further orders that make the loaded plan work, or a new one. They change nothing. |
| `counter(name)`, `standing_orders()`, `seams_left()`, `is_welding()`, `owns(bead)` | Say how things stand. |

Breaks, orders and advice are listed by boundary, and then in the order of registration. A call that's turned down fails with a `Problem`, which prints as a sentence:

    the plan is refused: "clean" falls due 20s into seam "cap" (index 1), and may be at most 10s early

## Getting past a refusal
An `Order` names a service and a boundary. Its break goes there whatever the counter reads, with `is_ordered` set in its report, and the other breaks are placed around it. It stands until its action succeeds or you withdraw it. To clean a spattered nozzle now, order a cleaning at the number of seams that the plan has finished, and call `run_breaks`.

Advice tells you which orders a refused plan needs. For a new plan, call `torch.load(plan, torch.advice_for(plan))`. If `start_seam` fails with `:refused`, call `torch.order(torch.advice())` and then `run_breaks`, since an order may be for this very boundary. No orders help if a seam is longer than an interval, so advice then fails and names that seam.

## When the arc goes out
Give the bead and the spoiled try's arc time, which may be zero, to `hand_in`. It adds that time to every counter and runs no action, and it's never turned down. The torch is then at the boundary before the same seam, with its plan and its standing orders as they were, and every call works as at any boundary. The new try has the seam's whole planned time, and you finish it with that try's time alone.

`restart_seam` hands in and then starts the seam again, and returns the new bead. If the spoiled time leaves a break due or the plan refused, it fails with `:break_due` or `:refused`. Unlike other calls that fail, it has still done something: the try is handed in and its time is counted. Deal with the problem, and call `start_seam`.

## Limits
- The package takes your word for when a seam ends, and for its arc time. It never interrupts a seam, so one that runs over can pass a due time. To leave a margin, register a shorter interval.
- A plan that was accepted can be refused partway, after actual times drift or after you give or withdraw an order. That stops the cell at once, however far ahead the refused seam is. A plan is also placed without regard to the next one, whose first seam may then be refused.
- An interval and a planned time have to be above zero, and no other time can be negative. A call that breaks this panics, so check a number from outside with `PositiveArcTime.of` or `ArcTime.of`. A plan has to be shorter than about 36,000 years, and a counter stops there.
- `finish_seam`, `hand_in` and `restart_seam` panic unless the torch `owns` the bead. Two torches from `with_torch` accept each other's beads if their seams match in name, planned time and index, so use `Torch.new` if beads could get mixed up.
- Advice takes a pass over the plan, and so does each call that orders or withdraws at a later boundary. That's a tenth or two of a second for each service on a million seams, so give or withdraw many orders in one call.

## What's proved
These rules are proved for the calls on a `Torch`, whatever the times are and whatever an action returns. A plan *works* if the seams that are left can be welded in their planned times, with every ordered break taken and each other break in its window.

No action runs during a seam. No seam starts, or starts again, during a break, after a failure that still stands, past an order, or if its planned time would take a counter past its interval. No break comes more than its tolerance early, unless it's ordered or a retry.

Each try's exact time is added once to every counter, and a spoiled try leaves the torch on the same seam. A torch owns a bead only while it's welding a seam of the same name, planned time and index. A counter resets only when its own action returns `:done`, and each action that runs gets one report, with the outcome that it returned.

Between seams, a plan with valid orders is accepted exactly when it works and isn't too long. A refusal, other than one from advice, names the first seam that some service can't get past wherever its breaks go. The next seam starts exactly when one is left, the plan works and no break has to run first, and otherwise the reason that's given is true. `planned_breaks` gives each service the fewest breaks that its windows and orders allow. If seams take their planned times, actions succeed and you change nothing on the way, the plan is welded to its end with just those breaks.

Ordering and withdrawing add or remove just the orders that you name, or change nothing. Otherwise an order goes only when its action succeeds or a new plan drops it. Giving the advised orders makes the plan work, and no fewer would.

The package can't panic on an index, a sum or a conversion. The two checks under Limits, of times and of beads, are made on every call. The proofs say nothing about what an action does, or about a call whose action panics or never returns. Those about which actions run assume that an action doesn't itself call `run_breaks` on another torch.

## What's only tested
The proofs treat an order as bringing its service's due time forward. It's proved that this accepts the right plans, but it's only tested that it places the other breaks correctly and names the right seam in a refusal.

It's also only tested that the line in actions.stet calls the right service's action just once, that `with_torch` passes on its work's result, that a torch from `Torch.new` tells its own bead from any other, and that a program which drops, invents or reuses a bead doesn't compile. The same goes for the wording of reports and problems, and for which problem is given when several things stop a seam.

The tests compare the torch with a slow model that tries every placing and every set of orders, and the scripts in test/ try plans of a million seams. To run everything, use `stet prove --thorough` and then `stet test --thorough --scripts`.
