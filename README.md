# Feed recipe rechecker
A worker that rechecks a feed mill's recipes as laboratory results arrive. Recipes that are outside their limits go to a pool of outside solvers, soonest production first, and each answer is checked against the latest figures. The mill receives an approved recipe, or a hold with reasons.

## Try it
The sample solver needs Python 3.

    stet build
    tmp/main example/plant.json --state tmp/state --solver example/solver.py < example/morning.jsonl
    tmp/main example/plant.json --state tmp/state --solver example/solver.py < example/delivery.jsonl

The first run fills the bins and starts a batch. In the second, a load of poor corn arrives, and the output ends:

    {"type":"refused","line":3,"reasons":["protein is 16.92%, below the minimum of 17%"]}
    {"type":"held","recipe":"grower","reasons":["protein is 16.92%, below the minimum of 17%"],"solver":"solving"}
    {"type":"approved","recipe":"grower","batch_kg":1000.000,"weights":[{"ingredient":"corn","kg":680.000},{"ingredient":"concentrate","kg":320.000}]}

In real use, keep its input open. When the input ends, the worker finishes its queue and exits with 0, even if recipes are held. It exits with 2 for a wrong option, and with 1 if it can't start, read, save or write. It saves to `--state` before it prints, so it's safe to kill.

`--solvers` sets the size of the pool (2), `--timeout` how long a solver may take (5m), and `--retry` the wait after one fails (30s).

## The plant
[example/plant.json](example/plant.json) shows every field. Weights are in kilograms, with up to three places, and nutrients are in percent, with up to six.

- An ingredient is a bin or another recipe, to any depth. A solver may move its `kg` between `min_kg` and `max_kg`, which both default to `kg`.
- A recipe's `limits` include both ends.
- An analysis that's outside its bin's `plausible` limits is refused.

To change the plant, edit the file and restart the worker.

## Events
Each line of standard input is a JSON object.

| `type` | Fields | Meaning |
|-|-|-|
| `stock` | `bin`, `lot`, `kg` | The bin now holds this much of a lot (one delivery). Send it again as the lot is used. |
| `analysis` | `bin`, `lot`, `percent`, `revision` (1) | A lot's result, with every nutrient. A retest needs a higher revision. |
| `schedule` | `batch`, `recipe`, `at` | Plans a batch, or changes its plan. The time is RFC 3339. |
| `cancel` | `batch` | Drops a planned batch. |
| `start` | `batch` | Asks to mix a planned batch. Asking again gives the same weights. |
| `finish` | `batch` | The batch has been mixed. |

Each event gets one reply, with its `line` number: `accepted`, `refused` with `reasons`, or for a start, `mixing`. **Mix from that reply,** which has the weights of the `feed` and of all the `mixes` within it.

The worker also prints `approved` or `held` for each recipe, when it starts and whenever that changes. A hold's `solver` is `queued`, `solving`, `failed` (it will be tried again), `no_solution` or `cannot_help`. The last two wait for new figures.

## Solvers
The solver is run once for each request, with no arguments. It reads one line of JSON, with `recipe`, `batch_kg`, `limits` (each a `nutrient`, `min` and `max`) and the `ingredients` that are available. Each of those has a `name`, `kg`, `min_kg`, `max_kg` and `percent`, which gives a `low` and a `high` for each nutrient: its average, rounded down and up. Minimums are checked with `low`, and maximums with `high`.

It prints one of these, and exits with 0. An ingredient that's left out weighs nothing.

    {"type":"solved","kg":{"corn":680,"concentrate":320}}
    {"type":"no_solution"}

## What's proved
These hold for calls that return. It isn't proved that the worker never panics.

- A recipe is approved if, and only if, its weights add up to the batch weight and it meets every limit under the figures that its bins and mixes have now. A batch only starts with the weights of an approved recipe and approved mixes.
- Averages are weighted, and rounded outward by less than 0.000001 of a percentage point. A bin's average is never out of date. Gathering its lots' weights and analyses for that average is only tested.
- A lot's analysis only gives way to a higher revision, and a refused one leaves the bin as it was.
- No answer, and no event but its `finish`, changes a batch that's mixing.
- A solver's weights are used if they're valid under the latest figures. Otherwise no recipe changes.
- The pool never hands out more solvers than it has, and a free one gets a queued recipe that's due no later than any other. Which recipes count as queued, and when each is due, are only tested.
- Every hold has a reason.
- Replies and verdicts are only printed after a save has succeeded.

The rest is only tested: reading the plant, events and answers, writing the JSON, listing every mix on a ticket, announcing every change, running and retrying solvers, and what a restart restores. The tests include a plain model, simulated crashes and power cuts, real processes, and a mill of 700 recipes and 10,000 events.
