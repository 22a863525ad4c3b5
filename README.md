# Feed recipe rechecker
This program keeps a feed mill from making animal feed that's outside its nutritionist's limits. The protein and moisture in grain change with every delivery, so a recipe that was right yesterday may be wrong today. The program, which this page calls the *worker*, rechecks every recipe as laboratory results arrive. It asks an outside program for new weights when a recipe fails, and tells the mill what to weigh out for each batch.

These are the words that it uses:

- A **bin** stores one ingredient, such as corn. A **lot** is one delivery into a bin, and its **analysis** is the laboratory's result for it. A bin's **figures** are the weighted average of its lots' analyses.
- A **recipe** gives a weight for each ingredient, and **limits** on its nutrients. A **mix** is a recipe that's an ingredient of another. The **plant** is the file that lists the mill's nutrients, bins and recipes.
- A recipe is **approved** while it meets every limit. Otherwise it's **held**, and the worker prints a **hold** that gives the reasons. A recipe is also held if it uses a held mix, or a bin with no figures, which is one that's empty or has an untested lot.
- A **solver** is a program of yours that looks for new weights for a held recipe. The recipes that are needed soonest go first, and each answer is checked against the latest figures.
- A **batch** is one run of the mixer, and its **feed** is the recipe that it makes. A batch can only start while that recipe is approved. It then gets a **ticket**, which says what to weigh out and never changes. Its **draws** are what it takes from the bins.

## Try it
Run these commands in the project's folder. The sample solver needs Python 3.

    stet build
    rm -rf tmp/state
    tmp/main example/plant.json --state tmp/state --solver example/solver.py < example/morning.jsonl
    tmp/main example/plant.json --state tmp/state --solver example/solver.py < example/delivery.jsonl

The first run fills the bins, plans two batches of the recipe `grower`, and starts one. In the second run, a load of poor corn arrives just before the mill asks to start the other. The output ends:

    {"type":"refused","line":3,"reasons":["protein is 16.897556%, below the minimum of 17%"]}
    {"type":"held","recipe":"grower","reasons":["protein is 16.897556%, below the minimum of 17%"],"solver":"solving"}
    {"type":"approved","recipe":"grower","batch_kg":1000.000,"weights":[{"ingredient":"corn","kg":680.000},{"ingredient":"concentrate","kg":320.000}]}

The start is refused and the recipe is held. The solver then replaces 20 kg of corn with concentrate, and the recipe is approved again, so the mill can repeat its start.

## How far to trust it
**The main rules are proved,** which means that the compiler has checked them for every input. No recipe is approved outside its limits under the latest analyses. Weights and draws add up to the gram. A batch that's mixing never changes. A solver's answer is used if it's still valid, however old it is. A restart loses none of the saved stock.

**The rest is only tested.** That's mainly how much a batch needs of each mix and bin, who gets a spare gram, the wording of reasons, reading and writing JSON, surviving a kill or a power cut, and running the solvers on time. The last sections of this page list both kinds in full. Read the [warnings](#warnings) too, before you use it in a mill.

## Running it
In real use, keep the worker's input open, and send it events as they happen. When the input ends, the worker finishes its queue of held recipes and exits with 0, even if some are still held. It exits with 2 for a wrong option, and with 1 if it can't start, read, save or write. It saves to the `--state` folder before it prints, so it's safe to kill.

`--solvers` sets how many solvers may run at once (2), `--timeout` how long one may take (5m), and `--retry` the wait after one fails (30s).

## The plant
[example/plant.json](example/plant.json) shows every field. Weights are in kilograms, with up to three places, and nutrients are in percent, with up to six.

- An ingredient is a bin or a mix, and mixes may be nested to any depth. A solver may move its `kg` between `min_kg` and `max_kg`, which both default to `kg`.
- A recipe's `limits` include both ends.
- An analysis that's outside its bin's `plausible` limits is refused.

To change the plant, edit the file and restart the worker. Before you rename or remove a bin, empty it by `stock` events. The worker refuses to start while a bin that the plant no longer has holds any stock, tested or not. It names those bins on standard error, and leaves the saved state as it was. A missing bin with no stock is forgotten.

## Events
Each line of standard input is a JSON object.

| `type` | Fields | Meaning |
|-|-|-|
| `stock` | `bin`, `lot`, `kg` | The bin now holds this much of a lot. Send it for a delivery or a count. |
| `analysis` | `bin`, `lot`, `percent`, `revision` (1) | Gives a lot's result, with every nutrient, before or after its `stock`. A retest needs a higher revision. |
| `schedule` | `batch`, `recipe`, `at`, `kg` (optional) | Plans a batch, or replaces its whole plan. The time is RFC 3339. |
| `cancel` | `batch` | Drops a planned batch. |
| `start` | `batch` | Asks to mix a planned batch, and draws it from the bins. Asking again gives the same weights, and takes nothing more. |
| `finish` | `batch` | The batch has been mixed. |
| `reset` | `recipe` | Puts back the `kg` that the plant's file gives this one recipe. |
| `inventory` | `bin` | Asks what a bin holds. It changes nothing. |

Each event gets one reply, with its `line` number: `accepted`, `refused` with `reasons`, `inventory`, or for a start, `mixing`, which is the batch's ticket. **Mix from that ticket,** which has the weights of the `feed` and of all the `mixes` within it.

An analysis may have nutrients that the plant doesn't list. Their valid percentages are kept, in case the plant adds them, and any other JSON value is treated as left out. A bad figure for a listed nutrient is refused, with a reason that names the nutrient.

A solver's weights stay when the grain recovers, until you send a `reset`. That's accepted if the recipe would be approved with its written weights, under the latest figures and with its mixes as they are. Otherwise it's refused, with the reasons for which those weights would be held. Recipes that use it are rechecked, and may be held. A solver that's already working on the recipe carries on, and its answer replaces the written weights if it's valid.

The worker also prints `approved` or `held` for each recipe, when it starts and whenever that verdict changes. A hold's `solver` is `queued`, `solving`, `failed` (it will be tried again if the input is still open), `no_solution` or `cannot_help`. The last two wait for new figures.

## A batch's own weight
A `schedule` may give a batch any `kg` above 0. One without it has its recipe's batch weight at the time it starts.

    {"type":"schedule","batch":"b1","recipe":"grower","at":"2027-01-08T08:00:00Z","kg":500}

When the batch starts, its `kg` is shared in proportion to the recipe's approved weights, by the rule in the next section. The reply's `feed` has those weights and that `batch_kg`, and `make`, `draws`, shortages and `planned_kg` follow them. An ingredient's `min_kg` and `max_kg` don't apply to them. `mixes`, `approved` lines and solvers' requests still use each recipe's batch weight.

**The shared weights have to meet the recipe's nutrient limits.** If rounding them to the gram breaks one, a gram moves from an ingredient whose share was rounded up to one whose share was rounded down. The first single move that meets every limit is used, in order of the giver's name and then the taker's.

If no move works, the start is refused with a reason such as "protein is 16.99998%, below the minimum of 17%", and then "this comes from rounding to the gram". Nothing is taken, the batch stays planned, and the recipe stays approved, so no solver is asked. Schedule it again with another weight. One that shares out exactly, such as the recipe's own, always passes this check, though its draws are still judged.

## Drawing from the bins
A batch's first accepted `start` takes what it needs out of the lots, and recipes are rechecked on what's left. The mill needn't report what a batch has used. `finish` and `cancel` move no stock. Two fields follow `mixes` in the reply:

    "make":[{"recipe":"base","kg":300.000}],"draws":[{"bin":"corn","kg":700.000,"lots":[{"lot":"a","kg":700.000}]},…]

- `make` says how much of each of `mixes` the batch needs, in the same order. **A mix's weights are proportions for its `make`,** and not amounts to weigh out.
- `draws` has the bins and lots that give anything, in order of name. Names are ordered by their bytes.
- A ticket that has neither field in the saved state is repeated without them, and takes nothing.

All that a batch needs of a mix is added up, and shared once among the mix's ingredients. Each bin's total is then shared among its lots, in proportion to what they hold. Shares are rounded down to the gram, and the spare grams go to the largest remainders, or on a tie to the earlier name.

**A batch's draws are judged too,** after its feed weights and before any shortage. The bins' totals and figures are averaged, and rounded as usual. If that misses one of the feed's own nutrient limits by more than a hundredth of the limit, the start is refused, with a reason for each such miss and then "this comes from rounding to the gram". The batch stays planned, and the recipe stays approved.

If any bin holds too little, the start is refused with a reason for each short bin, nothing is taken, and the batch stays planned. A shortage holds no recipe, and solvers aren't told of it. **Setting a bin's last remnant to 0 lets a solver do without it,** where the recipe allows.

An `inventory` lists every lot with stock, tested or not:

    {"type":"inventory","line":7,"bin":"corn","kg":9300.000,"planned_kg":1400.000,"lots":[{"lot":"a","kg":9300.000}]}

`planned_kg` adds up what each planned batch would need of the bin if it started now, even if it's short or would be refused for rounding. It leaves out batches whose recipe is held or gone.

## Solvers
The solver is run once for each request, with no arguments. It reads one line of JSON, with `recipe`, `batch_kg`, `limits` (each a `nutrient`, `min` and `max`) and the `ingredients` that are available. Each of those has a `name`, `kg`, `min_kg`, `max_kg` and `percent`, which gives a `low` and a `high` for each nutrient: its average, rounded down and up. Minimums are checked with `low`, and maximums with `high`. The `kg` is the current weight, which can be outside its range if the plant has been edited.

It prints one of these, and exits with 0. An ingredient that's left out weighs nothing.

    {"type":"solved","kg":{"corn":680,"concentrate":320}}
    {"type":"no_solution"}

What a solver writes to standard error is passed on to the worker's, along with the worker's own notes on failed solvers. A log may be of any size, but **at most 16 MiB of it is kept waiting** while either of the worker's outputs is unread. Past that, the log is dropped until the reader catches up, and then a line says how many bytes were lost. The worker waits for its log to be read before it exits with 0, and loses what's waiting if it's killed or fails. If the system won't let it reopen standard error, it writes there directly, and an unread log can then block it.

## Restoring or moving the state
**Stop the worker before you restore or move its state.** If the folder is replaced, a link to it is repointed, or the mill.json in it is changed under a running worker, it finds out when it next has something to tell the mill. It then says why on standard error and exits with 1, without saving there or replying. That has two limits: a copy lacks whatever was saved after it was made, and a file that's copied over mill.json in the last instant of a save is lost.

## Warnings
- **Keep the worker's two outputs apart.** With `2>&1`, a solver's log that doesn't end its line runs into the worker's next line, and the mill can't read that as JSON.
- **Rounding can hold a recipe that's exactly on a limit.** 600 kg at 8⅓% and 400 kg at 30% count as 16.999999%, and miss a minimum of 17%. That goes for a solver's answer and a reset too, so leave a little room.
- **A batch that needs only a few grams of an ingredient can be refused for rounding,** even at its recipe's own weight. Order a larger one, or use a more dilute ingredient.
- **A small batch can get none of a trace ingredient,** whatever its `min_kg` or its mix's limits. Give the feed itself a limit for that nutrient.
- **Sharing a bin's total among its lots isn't judged.** A draw of a few grams counts at the bin's average, though it may all come from one lot. Keep unlike lots of a trace ingredient in separate bins.
- **Urgent recipes can keep others queued** if their solvers keep timing out, or if they have no solution and new figures keep arriving. Move their batches later, or cancel them.
- **Resending an old `stock` event undoes the draws since then,** and a repeated `start` doesn't take them again. After a kill, ask for an `inventory` before you resend unanswered lines.
- **A few grams of an old lot still need a retest** if the plant gains a nutrient, and lots in a bin that's topped up are very slow to run out. Set old remnants to 0.
- **A refused retest leaves the old result in force,** and batches start on it. Correct and resend the result before you start any.
- **A delivery under a used-up lot's name gets that lot's analysis,** and its own is refused unless it has a higher revision. Give every delivery a new name.
- **A delivery that's weighed before it's tested can get its ingredient solved out of a recipe,** and those weights stay. Send the `analysis` before the `stock`, or `reset` the recipe afterward.
- **A solver can move a recipe onto a bin that's nearly empty,** and its starts are then refused for the shortage. Set that remnant to 0, refill the bin or `reset` the recipe.
- **A feed can be `cannot_help` though other weights for its mix would mend it.** Change the mix's weights or limits in the plant, or give the feed's ingredients a range.

## What's proved
These hold for calls that return. It isn't proved that the worker never panics, or that it keeps making progress. The proofs begin once JSON has been decoded, and end before it's encoded. The next section says what else they leave out.

**Approvals**
- The true, unrounded level of each nutrient in an approved recipe is within the plant's limits. That level comes from the lots' weights and accepted analyses, through any depth of mixes (src/exact.stet).
- The same goes for the feed weights of a batch with its own `kg`, if each mix and bin is used in its exact proportions.
- The totals that a batch takes from the bins miss none of its feed's nutrient limits by more than a hundredth of that limit, with each bin at its true average. Sharing them among lots isn't judged (see Warnings).
- A recipe is approved if, and only if, its weights add up to the batch weight and it meets every limit under the figures that its bins and mixes have now.
- A bin's figures are the weighted average of all its lots, and it has none if it's empty or holds a lot with no complete, plausible analysis, even after the plant is edited. Each average is rounded outward by less than 0.000001 of a percentage point.
- Every bin and recipe has the limits that the plant's file gives it.

**Events**
- An accepted event does what it says to the lot, batch or recipe that it names. It changes no other lot, batch or recipe's weights, apart from a start's draws. A refused line changes nothing, and has a reason.
- An analysis for a known bin is accepted if, and only if, it's complete and plausible, and is the lot's first, is newer than its latest or repeats it. The other events are also accepted just when they're valid.
- An analysis keeps exactly its valid percentages, and any other value is as if left out, so it only matters for a nutrient that the plant lists.
- A planned batch starts if, and only if, its recipe is approved, its feed weights meet the nutrient limits, its bin totals' rounded levels miss none by more than a hundredth, and every bin holds what it needs.
- A reset is accepted if, and only if, the recipe's written weights meet every limit under the figures that its bins and mixes have now. The recipe is then approved with those weights.
- A batch with no `kg` starts with its recipe's approved weights. One with a `kg` has feed weights that add up to exactly that, each less than a gram from its exact share of the approved ones. Either way, its ticket lists exactly the mixes that go into its recipe, with their approved weights, and each comes before any mix that uses it.
- A batch's `kg` changes no recipe's weights and no other batch.
- No answer, and no event but its `finish`, changes a batch that's mixing.

**Draws**
- A batch's draws add up exactly to its batch weight, which is its own `kg` if it has one, and each bin's draw to those of its lots. Bins and lots are listed once each, in order of name, and only if they give something.
- A batch's first accepted `start` lowers each lot by exactly its draw, and changes no other lot and no analysis. Starting it again gives the same `make` and `draws`, and takes nothing.
- No bin or lot gives more than it holds, and each lot's draw is less than a gram from its exact share of the bin's total.
- An `inventory` changes nothing, and lists exactly the bin's lots with stock, in order of name.

**Solvers**
- A solver's weights are used if they're valid under the latest rounded averages, however old the request was. Otherwise no recipe changes. An answer moves no other recipe's weights, and no event but a `reset` moves any.
- A recipe is due with the soonest planned batch that needs it, at any depth. An approved recipe needs the mixes that are in it, and a held one needs any that it may use. So a held recipe is never hurried unless a batch that's planned for that time is held up. A free solver gets a queued recipe that's due no later than any other.
- The worker never hands out more solvers than `--solvers` allows, or two for one recipe, and whenever it hands them out, it leaves none free while a recipe is queued.
- A held recipe is queued unless it has a solver, a solver has already tried the same figures, or no weights of its own could mend it. Other weights for one of its mixes still might.

**What the mill is told**
- A recipe gets a new `approved` or `held` line just when its verdict differs from the last one in this run, so an approval that's been overturned is withdrawn.
- Every hold has a reason.
- Replies and verdicts are only printed after a save has succeeded.

**Restarts**
- A saved state that can be read is restored if, and only if, the plant has every bin that holds stock. Otherwise the refusal lists exactly the stocked bins that are missing, nothing is saved, and the mill is told nothing.
- Restoring the saved state loses no stock, and changes no batch and no lot of a bin that's still in the plant, however the plant was edited.

## What's only tested
- **The plant.** It's only tested that no bin or recipe in the file is left out. The order of mixes within mixes is checked at startup.
- **What a batch needs.** How much it needs of each mix and each bin is only tested. So it isn't proved that `make`, the draws and shortages are in proportion to the weights on its ticket. An inventory's `kg` and `planned_kg` are only tested too.
- **Rounding.** Tests check who gets the spare grams, that a gram is moved just when that's needed and would help, and which one moves.
- **Reasons.** Tests check which reasons a refusal or a hold gives and their wording, that a bad figure's reason names its nutrient, and a hold's `solver` status. They also check the message and the exit code when the worker refuses to start.
- **Solvers.** Tests check that equally urgent recipes take turns, and that solvers are handed out promptly. They check that each solver is one process, gets the right request and is stopped or retried on time, and that its answer gets from that process to the proved check.
- **Output.** It's only tested that each reply and each verdict gets printed, and that logs are passed on.
- **Saving.** Tests check that a save leaves the current state in the file, that it reads back, and that no save undoes another worker's. They check that a batch's draws are taken once despite a kill, and that the weights from a solver or a reset survive a restart.

## Working on it
`stet prove` checks the proofs, and `stet test --scripts` runs the tests. [NOTES.md](NOTES.md) has the rules that must always hold, and the smaller ones that this page leaves out.

| Where | What's there |
|-|-|
| src/*.stet | The program starts in main.stet, and mill.stet handles each event. A module's own tests are beside it, in a .tests file. |
| src/scenes/ | These tests run the whole worker on a simulated machine, which src/main.tests sets up. There's a file for each subject. They include crashes, power cuts, a mill that's slow to read, and a state folder that's replaced at each of a worker's file operations. |
| src/models/ | Two slow, plain models run beside the worker. example_plant.tests is a model of the example plant. any_plant/ is a model of random plants whose averages need rounding. It checks every reply, ticket, draw, verdict and choice from the queue, across resets, restarts and edits to the plant. It also orders batches of many sizes from recipes that are on their limits. |
| src/testing/ | The tests share these builders for events, expected lines, plants and saved states. |
| test/ | These scripts run the built program with real solver processes, with logs that go unread, and on a mill of 700 recipes and 10,000 events, which then mixes 500 batches, half of them with their own weights. |
