# torchbreaks
A Stet package that schedules a welding torch's service breaks, such as nozzle cleaning and tip changes, by arc-on time. You register each service with its interval, its tolerance and an action, and load a plan of seams. The package puts each break at a seam boundary, runs the actions there, and refuses a plan that it can't honor. You can also order extra breaks, and it advises which ones get past a refusal.

Add it to your project with `stet add PATH/TO/THIS/FOLDER cell/torchbreaks`.

```stet
import cell/torchbreaks { Seam, Service }

fn main() {
  torchbreaks.with_torch((edit torch) => {
    torch.register(Service { name: "clean", interval: 100s, tolerance: 30s }, () => {
      Console.print("reaming the nozzle")
      :done  // Or :failed("why").
    })

    torch.load([Seam { name: "root", planned: 80s }, Seam { name: "cap", planned: 40s }])
    loop {
      for report in torch.run_breaks() { Console.print("{report}") }
      if torch.seams_left().is_empty() { break }

      bead = torch.start_seam()  // This fails if an action has failed.
      Console.print("welding {bead.seam.name}")
      actual = bead.seam.planned + 2s  // Read this from the welder's arc timer.
      torch.finish_seam(take bead, actual)
    }
  })
}
```
```
welding root
reaming the nozzle
clean at boundary 1, after 82s of arc: done
welding cap
```
demo/main.stet is a longer program, with a seam that runs over, an action that fails and a plan that's refused.

| Call | What it does |
|-|-|
| `with_torch(work)` | Gives `work` a new torch. For several, call `Torch.new()` inside `runs.keeping`, and grant the package `may use Random`, for their ids. Put any `with` that an action needs outside either call. |
| `register(service, action, counter)` | Adds a service. The counter is optional, and lets you carry on from an earlier run. |
| `load(seams, orders)` | Replaces what's left of the plan, or refuses it and changes nothing. The orders are optional, and are counted in. Counters carry over, and so do the orders for the current boundary. Later ones are dropped. |
| `planned_breaks()` | Lists the breaks to come. Boundary i is just before seam i, counting from 0. |
| `run_breaks()` | Runs this boundary's actions, and reports each outcome. Call it before each seam and after the last. Call it again to retry one that failed. |
| `start_seam()` | Returns a `Bead`, or fails if a break is due or has failed, or the plan no longer works. |
| `finish_seam(bead, actual)` | Adds the actual arc time to every counter. A program that could drop a bead doesn't compile. |
| `hand_in(bead, spoiled)` | Adds a spoiled try's arc time to every counter, and leaves the torch at the boundary before the same seam. It's never turned down. |
| `restart_seam(bead, spoiled)` | Adds a spoiled try's arc time to every counter, and returns a new bead for the same seam. It fails if that leaves a break due or the plan refused, and the time is counted even then. |
| `order(orders)` | Orders extra breaks, at any boundary from the current one to the one after the last seam. Each stands until its action succeeds. It's accepted even if it leaves the plan refused. |
| `withdraw(order)` | Takes back an order that stands. It doesn't clear a failure. |
| `withdraw_all(orders)` | Does the same for a list, about as fast as giving it. Repeats count as one. If any order doesn't stand, nothing changes, and the problem names the first such order. |
| `advice()`, `advice_for(seams)` | List the fewest further orders that make the rest of the loaded plan work, or a new one. They change nothing. |
| `counter(name)`, `standing_orders()`, `seams_left()`, `is_welding()`, `owns(bead)` | Say how things stand. |

A call that's turned down fails with a `Problem`, which prints as a sentence. Its case `:refused` has the service and the seam:

    the plan is refused: "clean" falls due 20s into seam "cap" (index 1), and may be at most 10s early

## Where a break goes
A break's window runs from its tolerance before its due time to the due time. It goes at the last boundary in that window from which the rest of the plan can still be welded. Breaks are placed again after each seam and each spoiled try, from its actual arc time, so they can move, and a plan that was accepted can be refused partway.

A break leaves no margin for a seam that runs over. To get one, register a shorter interval.

An ordered break goes where it's ordered, whatever its counter reads, and the others are placed around it. A report or a planned break says whether it was ordered, in `is_ordered`.

## Getting past a refusal
Ask for advice, and give the orders that it lists. Advice is empty if the plan works already.

```stet
import cell/torchbreaks { Seam, Service }

fn main() {
  torchbreaks.with_torch((edit torch) => {
    torch.register(Service { name: "clean", interval: 100s, tolerance: 10s }, () => :done)

    plan = [45s, 50s, 40s, 40s].map(planned => Seam { name: "{planned}", planned })
    torch.load(plan, torch.advice_for(plan))  // For a new plan.
    loop {
      for report in torch.run_breaks() { Console.print("{report}") }
      if torch.seams_left().is_empty() { break }

      bead = torch.start_seam() catch :refused(refusal) {
        Console.print("{refusal}")
        torch.order(torch.advice())  // For the loaded plan.
        continue  // An order may be for this very boundary.
      }

      actual = if bead.seam.name == "45s" { 35s } else { bead.seam.planned }
      torch.finish_seam(take bead, actual)
    }
  })
}
```
```
"clean" falls due 15s into seam "40s" (index 2), and may be at most 10s early
clean at boundary 2, as ordered, after 85s of arc: done
```
No orders help if a seam is longer than an interval. Advice then fails with a refusal that names the seam.

To clean a spattered nozzle now, give `Order { service: "clean", boundary }`, where `boundary` is how many of the plan's seams have been finished, and call `run_breaks`.

An order for the current boundary costs next to nothing. Advice takes a pass over the plan, and so does each call that orders or withdraws at a later boundary. That's a tenth or two of a second for each service on a million seams, so give many orders in one call, and take many back with `withdraw_all`.

## Restarting a seam
If the arc goes out, give `restart_seam` the bead and the arc time of the spoiled try. You get a new bead for the same seam, with its whole planned time. The plan, its numbering and the standing orders stay as they are. When you finish the seam, give the time of the last try alone.

```stet
import cell/torchbreaks { Seam, Service }

fn main() {
  torchbreaks.with_torch((edit torch) => {
    torch.register(Service { name: "clean", interval: 100s, tolerance: 30s }, () => :done)
    torch.load([Seam { name: "root", planned: 60s }])

    var bead = torch.start_seam()
    for spoiled in [25s, 50s] {  // The arc goes out twice.
      Console.print("restarting {bead.seam.name} after {spoiled}")
      bead = torch.restart_seam(take bead, spoiled) catch problem {
        // The spoiled time is already counted, and the torch is at the boundary before the seam.
        Console.print("{problem}")
        if problem is :refused(_) { torch.order(torch.advice()) }
        for report in torch.run_breaks() { Console.print("{report}") }
        torch.start_seam()
      }
    }

    torch.finish_seam(take bead, 60s)
  })
}
```
```
restarting root after 25s
restarting root after 50s
"clean" has to run before the next seam
clean at boundary 0, after 75s of arc: done
```
A restart runs no action, and the new try has to pass the same checks as any seam. So if the spoiled time leaves a break due or the plan refused, the restart fails with `:break_due` or `:refused`, and gives no bead. Unlike other calls that fail, it has still done something: the time is counted, and the seam is no longer being welded. Deal with the problem as at any boundary, and `start_seam` then begins the new try.

## Handing in a spoiled try
To clean the nozzle before the new try, or to stop there, call `hand_in` in place of `restart_seam`. It counts the spoiled try's arc time, which may be zero, runs no action, and gives no new bead. The plan, its numbering and the standing orders stay as they are.

```stet
import cell/torchbreaks { Order, Seam, Service }

fn main() {
  torchbreaks.with_torch((edit torch) => {
    torch.register(Service { name: "clean", interval: 100s, tolerance: 10s }, () => :done)
    torch.load([Seam { name: "root", planned: 30s }, Seam { name: "cap", planned: 30s }])

    spoiled = torch.start_seam()
    torch.hand_in(take spoiled, 5s)  // The arc goes out.
    torch.order([Order { service: "clean", boundary: 0 }])
    for report in torch.run_breaks() { Console.print("{report}") }

    bead = torch.start_seam()
    Console.print("welding {bead.seam.name}")
    torch.finish_seam(take bead, 30s)
  })
}
```
```
clean at boundary 0, as ordered, after 5s of arc: done
welding root
```
Handing in succeeds even if it leaves a break due or the plan refused. The torch is then at the boundary before the same seam, where every call works as at any boundary, and the next `start_seam` is checked like any other.

## What's proved
These hold for the calls that you make on a `Torch`, whatever the times are and whatever an action returns. They use two terms:
- A plan *works* if its remaining seams can be welded in their planned times, with every ordered break taken and each other break in its window.
- A service *needs a break* at a boundary if it's ordered there, it has failed, it has reached its interval, or it can finish the plan with a break there and not without one. So it can need one before its due time.

Breaks
- No action runs during a seam, and no seam starts during a break.
- No break starts more than its tolerance before its due time, unless it's ordered or it's the retry of one that failed.
- `run_breaks` runs the actions of just those services that need a break. They run once each, in the order they were registered, and each gets one report.
- `planned_breaks` lists each break to come once, in order, and no others. It fails exactly when the plan doesn't work.
- `planned_breaks` gives each service the fewest breaks that its windows and standing orders allow.

Counters
- Finishing a seam adds its exact actual time to every counter, and `counter` gives the named service's own.
- A counter resets only when its own action returns `:done`. A failure leaves its arc time as it was, and marks it as failed. The report has the outcome that the action returned.
- No other call takes time off a counter or clears a failure.

Seams
- No seam starts while an action has failed, while an order for the boundary just before it stands, or if its planned time would take a counter past its interval.
- `start_seam` succeeds exactly when the torch is between seams, a seam is left, the plan works, and no service needs a break. Otherwise it changes nothing, and gives a reason that's true.
- A torch owns a bead only while it's welding a seam of the same name, planned time and index. It does own the bead that it gave, until that's finished, restarted or handed in. That those three calls are given a bead that it owns is checked on every call.
- Once every action at a boundary has succeeded, the next seam of a plan that still works does start.
- A plan that works is welded to its end, with just the breaks that `planned_breaks` listed, if each seam takes its planned time and each action succeeds. That assumes you spoil no try, and change no order or service on the way.

Restarts
- A restart adds the spoiled try's exact time to every counter, even if the restart fails. However often a seam is restarted, each try is counted just once.
- It leaves the plan, its numbering, the seams that are left and the standing orders as they were, and runs no action. Its bead is for the first seam that's left.
- It succeeds exactly when, with the new counters, the plan works and no service needs a break. Otherwise the torch is left between seams, and `:break_due` or `:refused` gives a reason that's true.
- No new try starts if its planned time would take a counter past its interval.
- Restarting a seam that has just started, after no arc time, always succeeds.

Handing in
- It adds the spoiled try's exact time to every counter, just once. It's never turned down, and runs no action.
- It leaves the torch between seams, with the plan, its numbering, the seams that are left and the standing orders as they were. Any orders that could be given before the try can be given then.

Plans
- Between seams, `load` accepts a plan exactly when its orders are valid, it works with those and the ones that carry over, and it's under about 36,000 years long. Otherwise it changes nothing.
- A refusal, other than one from advice, names the first seam that some service can't get past wherever its breaks go, even partway through a plan. It has that seam's index, name and planned time, and how far into it the service falls due at best. On a tie, it names the service that was registered first.
- Between seams, `register` accepts a service exactly when its name is new, and keeps its counter and action as they were given.

Orders
- Between seams, `order` succeeds exactly when each order is for a known service and a boundary in range, and just those orders are added. Otherwise it changes nothing, and names the first bad one.
- Between seams, `withdraw` succeeds exactly when the order stands, and removes just that one.
- Between seams, `withdraw_all` succeeds exactly when each order in its list stands, and removes just those. Otherwise it changes nothing, and names the first that doesn't stand.
- After `load`, just the orders that it was given stand, and those that carried over to boundary 0. `run_breaks` removes just those whose actions succeed. No other call adds or removes one.
- `standing_orders` lists each one once, by boundary and then in the order of registration. Reports and planned breaks are marked as ordered exactly when an order stood for them.

Advice
- Giving the advised orders makes the loaded plan work, and a new plan is accepted with the orders that were advised for it.
- Advice gives each service the fewest further orders that make the plan work, and of equally few, the latest. They're listed in the same order as standing orders.
- Between seams, advice fails exactly when a new plan is too long to load, or a seam that's left is longer than an interval. No orders would get past such a seam. The refusal names the first one, and the first service that it outlasts.
- Ordering, withdrawing and advice are turned down during a seam.

No index, sum or conversion in the package can panic. `register`, `load`, `planned_breaks`, `start_seam`, `finish_seam`, `hand_in`, `restart_seam`, `counter`, `order`, `withdraw`, `withdraw_all`, `standing_orders`, `advice` and `advice_for` can't panic at all, apart from the checks at run time below.

### Where the proofs stop
- They say nothing about what an action does, or about a call whose action panics or never returns. Those about which actions run assume that an action doesn't itself call `run_breaks` on another torch.
- They treat an order as bringing its service's due time forward to that boundary. It's proved that this accepts the right plans. That it also places the other breaks correctly, and names the right seam in a refusal, is only tested.
- They take your word for when a seam or a try ends, and for its arc time. A seam that runs over can pass a due time.
- A counter stops growing at the largest Duration, which is about 36,000 years.
- Every action is called by one line, `Actions.run` in actions.stet, which can't alter its outcome. That this line calls the right service's action, just once, is only tested.

## What's only tested
- The wording of reports and problems, and which problem `start_seam` or `restart_seam` gives when several are true.
- `with_torch` gives its work a new torch, and passes on its result or failure.
- A torch from `Torch.new` tells its own bead from any other.
- A program that drops, invents or reuses a bead doesn't compile (test/misuse.sh).

The tests also compare the torch with a search of every placing, and its advice with a search of every set of orders. test/long_plan.stet welds a million seams, test/long_restarts.stet restarts or hands in each of a million twice, and test/long_advice.stet advises on, loads and welds a million that need thousands of orders. test/long_withdrawals.stet times withdrawing up to a million orders against giving them.

## What's checked at run time
An interval and a planned time have to be above zero, and a tolerance and an actual or spoiled time can't be negative. A call that breaks this panics, so check a number from outside with `PositiveArcTime.of` or `ArcTime.of`.

`finish_seam`, `hand_in` and `restart_seam` panic unless the torch owns the bead, which `owns` tells you beforehand. A torch owns a bead only while it's welding a seam of the same name, planned time and index. A torch from `Torch.new` also has to be the one that started it.

That leaves one limit. If the torches of two `with_torch` calls are welding seams that match in name, planned time and index, each accepts the other's bead, and counts whatever time it's given. Their actual times may differ, so make torches with `Torch.new` if their beads could get mixed up.
