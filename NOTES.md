# Notes

## Open questions
SPEC.md is a brief, so these were decided without the owner.

- **Is a mix within a mix made fresh for each batch?** Assumed so: its figures come from what's in
  the bins now. A premix that's made ahead and stored should be listed as a bin, and analyzed.
- **May grain be used before its analysis arrives?** Assumed not: a bin that holds an untested lot
  has no figures, and recipes that draw on it are held.
- **Does a recipe have one batch weight?** Assumed so. One answer from a solver then serves all of
  its batches, and no weight is ever scaled or rounded.
- **What if a recipe comes back within its limits while a solver is working on it?** It's approved
  at once. The solver carries on, and its answer replaces the weights if it's valid.

## Rules that must always hold
1. A recipe is released only if it meets every limit under the latest accepted analyses, and so
   does every mix within it.
2. A released recipe's weights add up exactly to the batch weight.
3. A batch that's already mixing never changes.
4. A solver's answer that's still valid is used, however old the figures that it was made for.
5. A late or repeated laboratory result never replaces a newer one, or counts twice.
6. A free solver gets the waiting recipe that's needed soonest, and no more solvers run than the
   pool has.
7. The mill is never given a hold without a reason.
