# Reviews

## 2027-01-08, at b7ccaef
I found one bug, which needs someone to replace the state folder while a worker runs. I found none in a batch's own weight.

### Bug: two workers can use a state folder that's been replaced, and a mixing batch is lost
Someone replaces the folder with a copy, as in restoring a backup, and starts a worker without stopping the old one. After `stet build`:

    w() { tmp/main example/plant.json --state tmp/s --solver example/solver.py; }
    corn='{"type":"inventory","bin":"corn"}'
    w < example/morning.jsonl
    { sleep 2; echo "$corn"; } | w &                              # the old worker
    sleep 1; mv tmp/s tmp/s.old; mkdir tmp/s; cp tmp/s.old/mill.json tmp/s
    printf '%s\n' '{"type":"start","batch":"b2"}' "$corn" | w     # the new worker
    wait; printf '%s\n' '{"type":"finish","batch":"b2"}' "$corn" | w

**The right answer:** either the new worker is refused, or b2 stays mixing and the corn stays at 8,600 kg. NOTES.md says that only one worker can use a state folder, that a mixing batch never changes (rule 3), that an `inventory` changes nothing (9), and that each lot falls by its draw (17).

**What it did:** the new worker gave b2 its ticket, and showed 8,600 kg. After the old one had answered its `inventory`, the last run refused the `finish` with "the batch isn't mixing", and showed 9,300 kg, with 700 kg planned. No worker gave a warning. The draw is also lost if the folder is deleted and filled again, or if `--state` is a link that's pointed at a copy.

### For the owner to decide
Each of these follows the rules as they're written, but could hurt the mill. I saw each on the built program.

1. **Should a batch start with none of a nutrient that has a minimum?** A feed is 995 kg of corn and 5 kg of a premix, and needs 0.00002% to 0.00003% selenium. The premix has 12 g of 45% selenite in 100 kg, and a minimum of its own. With `"kg":500`, the batch starts and draws no selenite. With 900, it draws 1 g, which is 0.00005%. You've accepted rounding within mixes along with README.md's warning, but a later warning there said that a nutrient limit prevents a missing trace ingredient. That's only so for an ingredient that goes straight into the feed.
2. **Should an ordinary order be refused for a gram of rounding?** This is the open question in NOTES.md. I gave the example's grower a solver that uses as little concentrate as it can, and tried 40 corn results with orders of 250, 500, 750, 1,500 and 2,500 kg. Of those 200 starts, 12 were refused: 10 of the 40 at 250 kg, and 2 at 750 kg. With delivery.jsonl's corn at 6% protein, grower is approved at 687.975 and 312.025 kg, and 250 kg gets "protein is 16.999988%, below the minimum of 17%". Nothing in the reply says that rounding is the cause, or that another weight would do.
3. **Should sending events again undo a draw?** Run morning.jsonl twice on one state. The repeated `stock` puts the corn back to 10,000 kg, and the repeated `start` takes nothing, so b1 is mixing and its 700 kg are still counted. A mill that resends its unanswered lines after a kill could do this, since the worker saves before it replies.
4. **Should urgent recipes with no solution keep the whole pool?** README.md warns of this only for timeouts. With two such recipes, two solvers, and a new analysis arriving during each solve, they took all of the first 34 turns. A recipe that was due an hour later, and had a solution, got none.
5. **Should a few grams of an old lot still need a retest?** A lot in a bin that's topped up is very slow to run out. After 300 deliveries of 7,000 kg of corn, with ten batches after each, 204 lots had stock, 180 of them under 10 g. Adding a nutrient to the plant then held grower, and asked for a retest of all 204.
6. **Should a refused retest leave the old result in force?** The example's corn is at 9% protein, and its retest at 3.9% is refused as implausible. Grower then starts on the 9%.

### What else I tried
- **A separate model** in exact fractions, on 500 random plants with nested mixes, ties, odd names and restarts. It agreed on all 112,008 events: what was accepted, each inventory's totals, and the `feed`, `make` and `draws` of 4,637 starts.
- **Odd input:** weights from 0 to past the largest, dates in the years 0 and 9999, empty names, bad UTF-8, repeated fields, deep nesting, lines split at random, and the worker's own output.
- **Solvers** that hang, flood, leave helpers, answer wrongly or can't start, an answer that comes after a reset and a start, and timeouts under a flood of events.
- **State:** 60 kills while batches were being sent, signals during a solve, files cut short, links, and a plant that lacks a recipe.
- **Size:** test/large.py's mill takes 10,000 events in 4 s. It takes 100,000 in 75 s, which leaves 1,000 lots in each bin, and then restarts in 0.2 s and answers an inventory in 45 ms.

## 2027-01-08, a second review, at f4bf14f
The code is the same as above, so that bug and those questions still stand. I found one more bug, a small one, which holds a recipe that should be approved. It releases nothing wrong and loses no data.

### Bug: a slow mill makes a solver time out, if the solver logs and the worker's two outputs share a pipe
The worker runs with `2>&1`, the solver writes one line to standard error, and the mill leaves a full pipe unread for longer than `--timeout`. After `stet build`:

    printf '%s\n' '#!/bin/sh' 'sleep 0.2; echo solving >&2; exec example/solver.py' > tmp/solver
    chmod +x tmp/solver
    w() { tmp/main example/plant.json --state tmp/s2 --solver tmp/solver --timeout 2s; }
    w < example/morning.jsonl
    { cat example/delivery.jsonl; yes '{"type":"inventory","bin":"corn"}' | head -n 10000; } > tmp/events
    w < tmp/events 2>&1 | { sleep 3; grep -v inventory | tail -n 1; }

**The right answer:** grower is approved at 680 and 320 kg. The solver needs well under a second, and NOTES.md says that a solver is judged by its own time, however slowly the mill reads (rule 14). It is approved if any one of `2>&1`, the `echo` and the `sleep 3` is left out.

**What it did:** it held grower as `failed`, with "the solver failed: it took too long". It takes a large backlog: 6,000 unread replies were enough, and 3,000 weren't.

### For the owner to decide
These too follow the written rules, and I saw each on the built program. Each begins with the example plant after morning.jsonl.

7. **Should a nutrient that the plant doesn't use get a whole analysis refused?** Retest corn lot `a` as revision 2, with `{"protein":6,"moisture":13,"aflatoxin":0.0000005}`, which is 5 parts in a billion. It's refused for its seventh place, and b2 then starts on the old 9% protein. With `0.000001` it's accepted, and b2 is refused at 16.08%. An extra figure of `null` or `"<0.01"` also loses the retest. NOTES.md allows extra nutrients, and the reason names only `percent.*`, so it doesn't say which figure is at fault.
8. **Should a delivery under a used-up lot's name get that lot's analysis?** Set corn lot `a` to 0 kg, and then to 25,000 kg for a new load. Both are accepted. The new load's analysis, at 6% protein, is refused with "revision 1 was accepted with other figures", and b2 starts on the old load's 9%. Its feed would have 16.08% protein, against a minimum of 17%. NOTES.md says that lot names can't be reused, but nothing refuses it, and README.md doesn't warn of it.
9. **Should a wait for the laboratory change a recipe for good?** Send 8,000 kg of soy as lot `b`, and a second later its analysis, with the same figures as lot `a`. In between, a solver takes all 350 kg of soy out of finisher and puts in 390 kg of canola, though no batch of it is planned. It stays that way until a `reset`. Any delivery that's weighed before it's tested can do this.
10. **Should a solver move a recipe onto a bin that's nearly empty?** Do the same with only 1 kg of canola. Finisher is approved with 390 kg of it, and its start is refused for the shortage, with no hold and no new solve. The written weights would do: after a `reset`, the batch starts.
11. **Should a feed be `cannot_help` when its mix could mend it?** Remove grower's `min_kg` and `max_kg`, and send delivery.jsonl. Grower stays held at 16.897556% protein, and no solver is asked. With 320 kg of soy and 130 kg of canola in the concentrate, both within their ranges, b2 starts.

### What else I tried
- **The pool, with real processes:** 201 held recipes, 200 of them due in random time zones, and five solvers, one call in seven failing. They were taken soonest first, never more than five at once, and each answer reached its own recipe. Memory and open files stayed level over 23,000 retries.
- **Solvers** that don't read a 230 KB request, close their output early, stop for a while or leave a daemon, and answers with exponents, a byte-order mark, a banner, two objects or the largest weights. A solver gets the worker's environment, and ends if the worker is killed by signal 9. Suspending the worker past `--timeout` doesn't lose a finished answer.
- **The worker's surroundings:** a terminal, a socket, closed streams, unread standard error, a save that fails, and the largest options. With `--solvers 400` and a limit of 1,024 open files, it can't save, says so, and exits with 1. A pool of 64 works.
- **Saving and restoring** leap seconds, offsets that cross the years 0 and 9999, the largest revisions, and a state from before draws.
- **Size:** 4,000 recipes held at once are solved in 11 s. Each of these takes under a second: 20,000 used-up lots, 50,000 plans with their own weights, and shared mixes nested 20,000 deep.
