# Reviews

## 2027-01-07, at 62d766a
No bug was found.

### For the owner to decide
README.md or NOTES.md names each of these gaps, and each could hurt a user.

1. **Two `with_torch` torches accept each other's beads, with no warning.** Give the outer torch "clean" every 100s and two seams of 90s, and start the first. In a nested `with_torch`, start a 10s seam, swap the two beads, and finish each with its own time. `owns` says true. The outer counter reads 10s after 90s of arc, and its second seam starts with no break, so it welds 180s on a 100s interval. This is the price of the ruling that one torch needs no randomness, and it takes an unusual program. Torches from `Torch.new` panic instead. Is the warning in README.md enough?
2. **A restart gives no bead when only a later seam is in trouble.** With "clean" every 100s and a tolerance of 10s, load 20s, 30s, 45s and 40s, and restart seam 0 after 6s. The new try would end at 26s, but the restart fails with a refusal that names seam 2. The 6s is counted, and following the advice gets the cell going again. A caller that doesn't catch the failure stops with the seam ground out. This is the open question in NOTES.md. Should the new try go ahead?

Two more behave as they're described, and need no decision. A seam that runs over passes a due time, as the owner has accepted: with 80s, 20s and 40s, a second seam of 35s puts the cleaning at 115s of 100s. And the first seam of the next plan can be refused, which `advice_for` gets past.

### What was tried
All of it was from a separate project that added the package.
- About 800,000 random calls on 6,000 torches, compared with a new model that searches every placing of breaks and every set of orders. They had up to three services, many ties, saved counters, failing actions, drift, orders, withdrawals, new plans, calls during a seam and 40,000 restarts, a quarter of which failed. Every answer, and the state after it, agreed.
- The README's three programs, which print what it shows, and the demo.
- Empty names, and names with quotes and line breaks. Times from 1us to `forever`, a negative spoiled time, the smallest and largest Int as a boundary, an empty plan, and reloading the seams that are left.
- Actions that wait and write a file, and two that are cut short by one time limit and then retried. A program that tries to use a torch after its action has panicked, by `tasks.isolated`, doesn't compile.
- A million seams that are equal, random, rising or falling, under six intervals and tolerances, with up to 640,000 orders. With one service, each call took under 0.3s and welding the plan under 1s. Ten services on a million seams, and a thousand on a thousand, cost about that much for each service and seam.
- Following advice at each refusal, with 5% drift. Each refusal costs a pass over the plan, as README.md says, so the total grows with the square of its length: 0.1s for 10,000 seams and 12s for 100,000. That's 15ms for each refusal, which only a simulation would notice.

## 2027-01-07, at 334ecd8
No bug was found. This review looked where the one above didn't, and that one's two questions are still open.

### For the owner to decide
Both follow from rules that README.md or NOTES.md gives, and each could hurt a user.

1. **After the arc goes out, the operator can't clean the nozzle before the new try, or stop there.** With "clean" every 100s and a tolerance of 10s, load two seams of 30s, and restart seam 0 after 5s. Ordering a cleaning is then turned down with "a seam is being welded", as the ticket's case 7 asks. Unless a restart happens to fail, the only way to be rid of the bead is `finish_seam`, and one seam is then left, though none has been welded. The caller has to load the plan again, which drops the later orders and, past seam 0, changes the numbering. Restarts were meant to avoid that, and a spattered nozzle is a likely reason for the arc to go out. Should a caller be able to hand in a spoiled try and stay at the boundary?
2. **Taking back many orders on a very long plan takes minutes.** With one service, load a million seams, and order a break at every thousandth boundary. That one call takes 0.1s, and withdrawing the same 1,000 orders takes 110s. On 10,000 seams it takes 0.7s. README.md gives the cost and says to give many orders in one call, but `withdraw` takes only one. Loading the plan again is quick, but changes the numbering once a seam has been welded. Should `withdraw` take a list?

### What was tried
All of it was from a separate project that added the package.
- 5,000 shifts of 60 seams, with up to five services, drift, restarts and advice, each run in several ways that should agree. The times were scaled from 1us up to a plan of nearly the largest Duration. Each service was run alone. The counters, orders and seams were moved to a new torch at every third seam. The breaks always agreed, as they did with 500 torches welding at once in tasks, and with 50 in one scope.
- Three torches at once in a simulation that loses and delays their actions' calls. No seam started after a failure or passed the interval, and every report had the right arc time.
- Losing or copying a bead by a list, an optional, a Box, a Frozen, a generic function, a failure, `..`, a time limit or a race. None compiles.
- Actions that use their own torch, a local that changes or a `with` inside `with_torch`, and a torch that's used in a nested `with_torch`. None compiles. Actions that are registered in a loop each keep their own values.
- Zero and negative times in an optimized build, as an interval, a tolerance, a saved counter, a planned time and an actual time. Just those that README.md rules out panic. Refusals that miss by 1us print their times exactly, for intervals from 100s to 48h.
- `stet release` of the package, and of a caller that has no grants, says `must only panic explicitly` and services a spare torch from an action. Both pass.
- Memory. Each service adds about 77 MB on a million seams with short names, so ten take 0.9 GB. Loading and welding a million short plans on one torch stays at 13 MB.
- Calls before every seam. Ordering, withdrawing and running a break at the current boundary takes 0.3s in all for a million seams. `planned_breaks` takes 0.4s in all for 10,000 seams and 61s for 100,000. That's under 1ms a call, which only a simulation would notice.
