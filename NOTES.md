# Notes

## Open questions about the spec
- **Should a refusal that comes from drift stop the cell at once?** Actual arc times can leave a loaded plan with no way to finish, and the seam that's named may be far ahead. For now no seam starts until a plan that works is loaded, such as the seams before the named one.
- **May an operator service a torch early, outside the tolerance?** The spec has no such call, so there's none. A torch whose next seam is refused needs shorter or reordered seams.
- **Should the other breaks at a boundary still run after one fails?** For now they do, since the spec only says that a failure blocks the next seam.

## Rules that must always hold
1. A break never starts in the middle of a bead, and no seam starts during a break.
2. No seam starts if its planned arc time would take the torch past a service's interval.
3. A break never comes more than its tolerance before it's due.
4. A plan is refused only if no placing of its breaks works, and the refusal names the seam that none gets past.
5. Every second of actual arc time is counted, and a counter resets only when its own action reports success.
6. A failed action stays due, and blocks the next seam until it succeeds.
