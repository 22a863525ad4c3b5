# Notes

## Open questions
None.

## Rules that must always hold
1. A recipe is released only if it meets every limit under the latest accepted analyses, and so
   does every mix within it. A batch with its own `kg` meets the nutrient limits with the feed
   weights on its ticket, with no tolerance. No batch starts with bin totals that miss one of its
   feed's nutrient limits by more than a hundredth of that limit.
2. A released recipe's weights add up exactly to the batch weight.
3. A batch that's already mixing never changes.
4. A solver's answer that's still valid is used, however old the figures that it was made for.
5. A late or repeated laboratory result never replaces a newer one, or counts twice.
6. A free solver gets the waiting recipe that's needed soonest, and no more solvers run than the
   pool has.
7. The mill is never given a hold without a reason.
8. The mill is never left with an overturned approval of a recipe that's in the plant.
9. An accepted event changes only the lot, the batch or the recipe's weights that it names, except
   that a batch's first `start` also takes its draws. An `inventory` or a refused event changes
   nothing.
10. While the worker runs, no limit changes, and a recipe's weights move only by its own solver's
    answer or its own reset.
11. A batch's ticket has every mix that goes into it.
12. A recipe is only held as `cannot_help` if no weights of its own could meet its limits, with its
    mixes as they are.
13. No figures come from an analysis that's implausible under the plant as it is now.
14. A solver is judged by its own time, however slowly the mill reads its replies or its log.
15. Starting the worker never loses stock, whatever plant file it's given.
16. A reset never releases a recipe outside its limits, and never changes a batch that's mixing.
17. No gram is lost or taken twice: a batch's draws add up exactly to its batch weight, and each lot
    falls by exactly its draw, once, even if the worker is killed.
18. No batch starts without enough in every bin, and no lot ever gives more than it holds.
19. Each lot's draw is less than a gram from its exact share of the bin's total.
20. A batch that starts with its own `kg` has feed weights that add up to exactly that, and so do its
    draws.
21. A batch's `kg` never changes its recipe's weights, or another batch's size.
22. An analysis is never refused for an unusable figure that the plant doesn't need.
23. No worker's save undoes a batch that another has started.

## Other rules
- Events take effect in the order of their lines. A batch starts on the figures from before its
  `start`, even if an analysis follows at once.
- Lines that are read together get their replies first, and then only the verdicts that stand after
  the last of them.
- A blank line is counted, and gets no reply. An event with an unknown field is refused. Extra
  fields in a solver's answer are allowed.
- A line that isn't JSON, as with a bare `NaN`, or that repeats a name within an object, is refused
  whole, even if that's among an analysis's extra nutrients.
- A lot's stock and analysis may come in either order. Repeating its latest analysis is accepted,
  but the same revision with other figures is refused. Valid extra figures count in that comparison,
  and unusable ones are as if left out.
- Lots are remembered after they're used up, so a bin's lot names can't be reused. A batch is
  forgotten when it's finished or canceled, so its name can.
- A planned batch reserves nothing. Stock goes to the batch that starts first, whenever it was due.
- A batch that's scheduled again after its `finish` is a new one, and draws again.
- A draw is rounded to the gram, so it can move a bin's average slightly. Solvers take that as new
  figures.
- A bin's `kg` and `planned_kg` in an `inventory` are exact, even above the most that one lot can
  weigh.
- Grain isn't used before its analysis arrives. A bin that holds an untested lot has no figures, and
  recipes that draw on it are held.
- A mix is made fresh for each batch, so its figures come from what's in the bins now. A premix
  that's made ahead and stored should be listed as a bin, and analyzed.
- Only the `feed` of a batch with its own `kg` is scaled. `mixes` gives each mix at its own batch
  weight, and `make` says how much of it the batch needs. A mix whose share rounds down to nothing,
  in the feed or in another mix, is still in both, with 0 kg to make.
- A batch of a held recipe can't start, even if its own `kg` would round to weights within the limits.
- A gram is moved for the feed weights alone. If the batch's draws then miss a limit, or a bin is
  short, no other move is tried. A batch that no move mends counts in `planned_kg` with its usual
  weights.
- A `kg` of `null` is refused in a `schedule`, as it is in a `stock` event.
- Limits apply to the feed as it's mixed, and not to its dry matter.
- Rounding can hold a recipe, or rule out a solver's answer or a reset, that's exactly on a limit or
  within it by less than 0.000001 of a percentage point for each level of bins and mixes. It never
  releases one that's outside.
- A mix is solved only for its own limits, and never for the sake of a feed that uses it.
- A recipe that draws on an empty bin, an untested lot or a held mix goes to a solver only if it may
  do without that ingredient. One whose weights are all fixed only goes if it still has a solver's
  weights from before they were fixed.
- Recipes with no batch come last, equally urgent ones take turns, and a running solver is never
  stopped for a more urgent recipe.
- A retry keeps its urgency, so urgent recipes whose solvers keep failing may take the whole pool.
- A recipe that comes back within its limits, or is reset, while a solver is working on it is
  approved at once. The solver carries on, and its answer replaces the weights if it's valid. For a
  mix, that can put an approved feed on hold.
- A solver's weights stay until another answer or a reset replaces them, or the nutritionist changes
  the recipe's ingredients or their `kg`. The worker never goes back to the written weights by
  itself when the grain recovers.
- A reset is judged only by its own recipe's limits, so it can put a recipe that uses it on hold.
- An answer that fails after its figures have changed sends its recipe straight back to the queue.
  Any other bad answer counts as a failure, as do a crash, a timeout and over 16 MiB of output. A
  failure is retried after `--retry` while the input is open, or as soon as the figures change. A
  reset changes the figures of the recipes that use it, but not its own.
- Processes that a solver leaves behind get a second to finish, which counts toward `--timeout`.
- Solvers keep working while the mill is slow to read, but no event or answer is taken meanwhile,
  and their logs wait. An unread log on a stream of its own holds up nothing but the worker's exit.
- A lot counts as untested while its saved analysis is incomplete or implausible under an edited
  plant, and the hold asks for a retest.
- A recipe that's removed from the plant gets no last hold. It's missing from the verdicts at
  startup, which replace all earlier ones, and its batches can't start.
- Only one worker can use a state folder, and none starts on a damaged one. If just mill.json is
  removed while a worker runs, its next save writes it again.
