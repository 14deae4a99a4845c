# Notes

## Open questions about the spec
None.

## Rules that must always hold
1. A break never starts in the middle of a bead, and no seam starts during a break.
2. No seam starts, or starts again, if its planned arc time would take the torch past a service's interval.
3. No break comes more than its tolerance early, unless the caller ordered it or it retries a failure. The package never orders one itself.
4. A plan is refused only if no placing of its breaks works, counting on every standing order, and the refusal names the seam that none gets past.
5. Each try's actual arc time is counted exactly once, on every counter, and a counter resets only when its own action reports success.
6. A failed action stays due, and blocks the next seam until it succeeds.
7. No torch accepts a bead, to finish, restart or hand in, unless it's welding a seam of the same name, planned time and index. A torch from `Torch.new` accepts only its own. A program with one torch needs no access to randomness, so two `with_torch` torches whose seams match in all three can't tell their beads apart.
8. No seam starts while an order for the boundary just before it stands.
9. Giving the advised orders makes the plan work, and no fewer would.
10. After a spoiled try, whether it's restarted or handed in, its seam is still the next to be welded.
11. Withdrawing a list removes just those orders, or changes nothing.

## Other rules
- A failed action is due at once, whatever its counter reads, even under a new plan or when it's registered again with its saved counter. The boundary's other breaks still run.
- A seam that runs past a due time isn't interrupted. The break runs at the next boundary, even if the rest of the plan is refused, and its report shows the overrun.
- A refusal that comes from drift stops the cell at once, however far ahead its seam is.
- A break that falls due exactly at a boundary runs there, even after the last seam. It moves earlier in its window only if that saves the plan.
- A plan is placed without regard to the next one, so the first seam of the next may be refused.
- A boundary's actions run in the order they were registered. One service never resets another's counter, so a tip change doesn't count as a cleaning.
- If several services refuse a plan, the earliest seam is named, with the service that was registered first on a tie.
- A tolerance may be as long as its interval, or longer. Any boundary up to the due time will then do.
- Services need different names. Seams don't, so a refusal also gives the seam's index.
- A service can be registered between seams of a loaded plan. If the plan doesn't suit it, the next `start_seam` is refused.
- `register`, `load`, `run_breaks`, `start_seam`, `order`, `withdraw`, `withdraw_all`, `advice` and `advice_for` fail with `:mid_seam` while a seam is being welded.
- If several things stop a seam, `start_seam` gives the first of these: a seam is being welded, none is left, an action has failed, the plan is refused, a break is due.
- During a seam, `planned_breaks` answers as it stood at the start of the present try.

Orders
- An order names a service and a boundary, from the current one to the one after the last seam. Repeats count as one.
- An unknown service or a boundary out of range turns down the whole call, and the problem names the first such order. If both are wrong with it, the problem is the unknown service. `load` looks at its orders before it looks at the plan.
- An order for the loaded plan is accepted even if it leaves that plan refused, and so is a withdrawal. A plan that's loaded with orders is accepted or refused with them counted in.
- An order stands until its action succeeds or it's withdrawn. Withdrawing one that doesn't stand is turned down, and withdrawing never clears a failure.
- In a list to withdraw, repeats count as one. If any order doesn't stand, the whole call is turned down, and the problem names the first such order. An empty list changes nothing, but is still turned down during a seam.
- A new plan drops the orders for later boundaries. Those for the current one carry over to its boundary 0.
- An ordered break runs once with its boundary's other breaks, whatever its counter reads, and even if the rest of the plan is refused. Its report and its planned break say that it was ordered, even if it was due there anyway.
- A service that reaches an order without passing its interval needs no break before it.

Advice
- Advice is the fewest further orders that make the plan work. Of equally few for a service, it takes those whose first is latest, then whose second is latest, and so on.
- It uses the present counters and changes nothing. It counts on the standing orders, or for a new plan on those that would carry over.
- If a seam that's still to be welded is longer than some interval, advice fails with a refusal. That names the first such seam, and of the services that it outlasts, the one registered first. Its `due_after` is the whole interval.
- Advice and standing orders are listed by boundary, then in the order of registration.

Spoiled tries
- Handing in takes the bead and the spoiled try's arc time, which may be zero. It runs no action and is never turned down. The torch is then at the boundary before the same seam, where every call works as at any boundary.
- A restart takes the same, and gives a bead for the same seam. It runs no action, and can be repeated.
- The new try has the seam's whole planned time, and the breaks to come are placed from the new counters.
- The plan, its numbering and the standing orders stay as they are. An order that was carried out or withdrawn doesn't come back.
- A restart fails as `start_seam` would with the new counters: with `:refused`, or else with `:break_due`, even if only a later seam is in trouble. The spoiled time is still counted and the bead is used up. The torch is then at the boundary before the same seam, and `start_seam` begins the new try once the way is clear.
- So a service can have more than one break at a boundary, with a spoiled try between them.
