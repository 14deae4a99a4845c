# Reviews

## 2027-01-07, at 62d766a
No bug was found.

### For the owner to decide
README.md or NOTES.md names each of these gaps, and each could hurt a user.

1. **Two `with_torch` torches accept each other's beads, with no warning.** Give the outer torch "clean" every 100s and two seams of 90s, and start the first. In a nested `with_torch`, start a 10s seam, swap the two beads, and finish each with its own time. `owns` says true. The outer counter reads 10s after 90s of arc, and its second seam starts with no break, so it welds 180s on a 100s interval. This is the price of the ruling that one torch needs no randomness, and it takes an unusual program. Torches from `Torch.new` panic instead. Is the warning in README.md enough?
2. **A restart gives no bead when only a later seam is in trouble.** With "clean" every 100s and a tolerance of 10s, load 20s, 30s, 45s and 40s, and restart seam 0 after 6s. The new try would end at 26s, but the restart fails with a refusal that names seam 2. The 6s is counted, and following the advice gets the cell going again. A caller that doesn't catch the failure stops with the seam ground out. This is the open question in NOTES.md. Should the new try go ahead?

Two more behave as they're described, and need no decision. A seam that runs over passes a due time, as the owner has accepted: with 80s, 20s and 40s, a second seam of 35s puts the cleaning at 115s of 100s. And the first seam of the next plan can be refused, which `advice_for` gets past.

### What was tried
All of it was from a separate project that added the package.
- About 800,000 random calls on 6,000 torches, compared with a new model that searches every placing of breaks and every set of orders. They had up to three services, many ties, saved counters, failing actions, drift, orders, withdrawals, new plans, calls during a seam and 40,000 restarts, a quarter of which failed. Every answer, and the state after it, agreed.
- The README's three programs, which print what it shows, and the demo.
- Empty names, and names with quotes and line breaks. Times from 1us to `forever`, a negative spoiled time, the smallest and largest Int as a boundary, an empty plan, and reloading the seams that are left.
- Actions that wait and write a file, and two that are cut short by one time limit and then retried. A program that tries to use a torch after its action has panicked, by `tasks.isolated`, doesn't compile.
- A million seams that are equal, random, rising or falling, under six intervals and tolerances, with up to 640,000 orders. With one service, each call took under 0.3s and welding the plan under 1s. Ten services on a million seams, and a thousand on a thousand, cost about that much for each service and seam.
- Following advice at each refusal, with 5% drift. Each refusal costs a pass over the plan, as README.md says, so the total grows with the square of its length: 0.1s for 10,000 seams and 12s for 100,000. That's 15ms for each refusal, which only a simulation would notice.
