# Notes

## Open questions about the spec
None.

## Rules that must always hold
1. A break never starts in the middle of a bead, and no seam starts during a break.
2. No seam starts, or starts again, if its planned arc time would take the torch past a service's interval, or while an order for the boundary just before it stands.
3. No break comes more than its tolerance early, unless the caller ordered it or it retries a failure. The package never orders one itself.
4. A plan is refused only if no placing of its breaks works, counting on every standing order, and the refusal names the seam that none gets past.
5. Each try's actual arc time is counted exactly once, on every counter, and a counter resets only when its own action reports success.
6. A failed action stays due, and blocks the next seam until it succeeds.
7. No torch accepts a bead unless it's welding a seam of the same name, planned time and index. A torch from `Torch.new` accepts only its own, and a program with one torch needs no access to randomness.
8. Giving the advised orders makes the plan work, and no fewer would.
9. After a spoiled try, whether it's restarted or handed in, its seam is still the next to be welded.
10. Withdrawing a list removes just those orders, or changes nothing.

## Other rules
Breaks
- A service that has failed, is ordered at this boundary or has reached its interval gets one break at once, even if the rest of the plan is refused. The report of an overrun shows it.
- A failure lasts whatever its counter reads, even under a new plan or when the service is registered again with its saved counter. The boundary's other breaks still run.
- A break that falls due exactly at a boundary runs there, even after the last seam, unless only an earlier one saves the plan.
- A tolerance may be as long as its interval, or longer. Any boundary up to the due time will then do.
- A service can have more than one break at a boundary, with a spoiled try between them.
- During a seam, `planned_breaks` answers as it stood at the start of the present try.

Problems
- During a seam, `register`, `load`, `run_breaks`, `start_seam`, `order`, `withdraw`, `withdraw_all`, `advice` and `advice_for` fail with `:mid_seam`, even if they're given an empty list.
- If several things stop a seam or a restart, the problem is the first of these: a seam is being welded, none is left, an action has failed, the plan is refused, a break is due.
- If several services refuse a plan, the earliest seam is named, with the service that was registered first on a tie. Seams may share a name, so a refusal also gives the index.
- When advice fails, it names the first seam that's left and is longer than an interval, and the first service that it outlasts. Its `due_after` is the whole interval.
- A service can be registered between seams of a loaded plan. If the plan doesn't suit it, the next `start_seam` is refused.

Orders and advice
- In a list of orders to give, load or withdraw, repeats count as one. One bad order turns down the whole call, and the problem names the first. An unknown service is named before a boundary that's out of range, and `load` looks at its orders before its plan.
- A break is marked as ordered even if it was due there anyway, and a service that reaches an order without passing its interval needs no break before it.
- Advice uses the present counters, and counts on the standing orders, or for a new plan on those that would carry over. Of equally few orders for a service, it takes those whose first is latest, then whose second is latest, and so on.
