# Notes

## Rules that must always hold
1. A recipe is released only if it meets every limit under the latest accepted analyses, and so
   does every mix within it. A batch with its own `kg` meets the nutrient limits with the feed
   weights on its ticket, with no tolerance. No batch starts with bin totals that miss one of its
   feed's nutrient limits by more than a hundredth of that limit.
2. No gram is lost or taken twice. A released recipe's weights add up exactly to its batch weight,
   and a batch's feed weights and its draws each add up exactly to what that batch weighs. Each lot
   falls by exactly its draw, once, even if the worker is killed.
3. No batch starts without enough in every bin. No lot gives more than it holds, and each lot's draw
   is less than a gram from its exact share of the bin's total.
4. A batch's ticket has every mix that goes into it.
5. A batch that's already mixing never changes, and no worker's save undoes one that another worker
   has started.
6. An accepted event changes only the lot, the batch or the recipe's weights that it names, except
   that a batch's first `start` also takes its draws. An `inventory` or a refused event changes
   nothing. While the worker runs, no limit changes, and a recipe's weights move only by its own
   solver's answer or its own reset.
7. A late or repeated laboratory result never replaces a newer one, or counts twice.
8. No figures come from an analysis that's implausible under the plant as it is now.
9. An analysis is never refused for an unusable figure that the plant doesn't need.
10. A solver's answer that's still valid is used, however old the figures that it was made for.
11. A free solver gets the waiting recipe that's needed soonest, and no more solvers run than the
    pool has.
12. A solver is judged by its own time, however slowly the mill reads its replies or its log.
13. A recipe is only held as `cannot_help` if no weights of its own could meet its limits, with its
    mixes as they are.
14. The mill is never given a hold without a reason, and never left with an overturned approval of a
    recipe that's in the plant.
15. Starting the worker never loses stock, whatever plant file it's given.

## Other rules

### Events
- Events take effect in the order of their lines. A batch starts on the figures from before its
  `start`, even if an analysis follows at once.
- Lines that are read together get their replies first, and then only the verdicts that stand after
  the last of them.
- A blank line is counted, and gets no reply.
- An event is refused if it has an unknown field, or a `kg` of `null`. A line that isn't JSON, as
  with a bare `NaN`, or that repeats a name within an object, is refused whole, even if that's among
  an analysis's extra nutrients.
- An analysis with its lot's latest revision but other figures is refused. Valid extra figures count
  in that comparison.
- A bin's `kg` and `planned_kg` in an `inventory` are exact, even above the most that one lot can
  weigh.

### Figures
- Limits apply to the feed as it's mixed, and not to its dry matter.
- A mix is made fresh for each batch, so its figures come from what's in the bins now. A premix
  that's made ahead and stored should be listed as a bin, and analyzed.
- Rounding can hold a recipe, or rule out a solver's answer or a reset, that's within a limit by
  less than 0.000001 of a percentage point for each level of bins and mixes.
- A draw is rounded to the gram, so it can move a bin's average slightly. Solvers take that as new
  figures.

### Batches
- A planned batch reserves nothing. Stock goes to the batch that starts first, whenever it was due.
- A batch is forgotten when it's finished or canceled. One that's then scheduled under its name is a
  new batch, and draws again.
- A mix whose share rounds down to nothing, in the feed or in another mix, is still in `mixes` and
  `make`, with 0 kg to make.
- A gram is moved for the feed weights alone. If the batch's draws then miss a limit, or a bin is
  short, no other move is tried. A batch that no move mends counts in `planned_kg` with its usual
  weights.

### Solvers
- A mix is solved only for its own limits, and never for the sake of a feed that uses it.
- A recipe that draws on an empty bin, an untested lot or a held mix goes to a solver only if it may
  do without that ingredient. One whose weights are all fixed only goes if it still has a solver's
  weights from before they were fixed.
- Recipes with no batch come last, and a running solver is never stopped for a more urgent recipe.
- A recipe that comes back within its limits, or is reset, while a solver is working on it is
  approved at once. A valid answer still replaces its weights, which for a mix can put an approved
  feed on hold.
- Extra fields in an answer are allowed.
- An answer that fails after its figures have changed sends its recipe straight back to the queue.
  Any other bad answer counts as a failure, as do a crash, a timeout and over 16 MiB of output. A
  failure is retried without waiting for `--retry` if the figures change. A reset changes the
  figures of the recipes that use it, but not its own.
- Processes that a solver leaves behind get a second to finish, which counts toward `--timeout`.
- Solvers keep working while the mill is slow to read, but no event or answer is taken meanwhile,
  and their logs wait. An unread log on a stream of its own holds up nothing but the worker's exit.

### Restarts
- A solver's weights are dropped if the nutritionist changes the recipe's ingredients or their `kg`.
- If a lot's saved analysis is incomplete or implausible under an edited plant, the hold asks for a
  retest.
- A recipe that's removed from the plant gets no last hold. It's missing from the verdicts at
  startup, which replace all earlier ones, and its batches can't start.
- Only one worker can use a state folder, and none starts on a damaged one. If just mill.json is
  removed while a worker runs, its next save writes it again.
