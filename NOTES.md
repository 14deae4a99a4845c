# Notes

## Open questions about the spec
- **Should a refusal that comes from drift stop the cell at once?** Actual arc times can leave a loaded plan with no way to finish, and the seam that's named may be far ahead. For now no seam starts until a plan that works is loaded, such as the seams before the named one.
- **Should a break leave a margin for a seam that runs over?** For now it goes as late as it can, which takes the fewest breaks. With an interval of 100s, a tolerance of 30s and seams of 80s, 20s and 40s, it comes after the second seam, so any overrun there passes the due time. The first boundary in the window would be safer, and take more breaks. An integrator can get a margin by registering a shorter interval.
- **May an operator service a torch early, outside the tolerance?** The spec has no such call, so there's none. A torch whose next seam is refused needs shorter or reordered seams.
- **Should the other breaks at a boundary still run after one fails?** For now they do, since the spec only says that a failure blocks the next seam.
- **Should `with_torch` give its torch a random id too?** A program that hands a bead from one `with_torch` call to another would then be stopped, as one with several `Torch.new` torches is. But every program would have to grant the package Random, so for now it doesn't.

## Rules that must always hold
1. A break never starts in the middle of a bead, and no seam starts during a break.
2. No seam starts if its planned arc time would take the torch past a service's interval.
3. A break never comes more than its tolerance before it's due.
4. A plan is refused only if no placing of its breaks works, and the refusal names the seam that none gets past.
5. Every second of actual arc time is counted, and a counter resets only when its own action reports success.
6. A failed action stays due, and blocks the next seam until it succeeds.
7. A seam is only ended on the torch that started it, within the limit of the open question on `with_torch`.

## Other rules
- Rule 3 has one exception: a failed action is due at once, whatever its counter reads, even under a new plan or after a restart with its saved counter.
- A seam that runs past a due time isn't interrupted. The break runs at the next boundary, even if the rest of the plan is refused, and its report shows the overrun.
- A break that falls due exactly at a boundary runs there, even after the last seam. It moves earlier in its window only if that saves the plan.
- A plan is placed without regard to the next one, so the first seam of the next may be refused.
- A boundary's actions run in the order they were registered. One service never resets another's counter, so a tip change doesn't count as a cleaning.
- If several services refuse a plan, the earliest seam is named, with the service that was registered first on a tie.
- A tolerance may be as long as its interval, or longer. Any boundary up to the due time will then do.
- Services need different names. Seams don't, so a refusal also gives the seam's index.
- A service can be registered between seams of a loaded plan. If the plan doesn't suit it, the next `start_seam` is refused.
- `register`, `load`, `run_breaks` and `start_seam` fail with `:mid_seam` while a seam is being welded.
- If several things stop a seam, `start_seam` gives the first of these: a seam is being welded, none is left, an action has failed, the plan is refused, a break is due.
- During a seam, `planned_breaks` answers as it did just before that seam.
