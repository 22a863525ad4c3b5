# Reviews

## 2027-01-08, at b7ccaef
I found one bug, which needs someone to replace the state folder while a worker runs. I found none in a batch's own weight.

### Bug: two workers can use a state folder that's been replaced, and a mixing batch is lost
Someone replaces the folder with a copy, as in restoring a backup, and starts a worker without stopping the old one. After `stet build`:

    w() { tmp/main example/plant.json --state tmp/s --solver example/solver.py; }
    corn='{"type":"inventory","bin":"corn"}'
    w < example/morning.jsonl
    { sleep 2; echo "$corn"; } | w &                              # the old worker
    sleep 1; mv tmp/s tmp/s.old; mkdir tmp/s; cp tmp/s.old/mill.json tmp/s
    printf '%s\n' '{"type":"start","batch":"b2"}' "$corn" | w     # the new worker
    wait; printf '%s\n' '{"type":"finish","batch":"b2"}' "$corn" | w

**The right answer:** either the new worker is refused, or b2 stays mixing and the corn stays at 8,600 kg. NOTES.md says that only one worker can use a state folder, that a mixing batch never changes (rule 3), that an `inventory` changes nothing (9), and that each lot falls by its draw (17).

**What it did:** the new worker gave b2 its ticket, and showed 8,600 kg. After the old one had answered its `inventory`, the last run refused the `finish` with "the batch isn't mixing", and showed 9,300 kg, with 700 kg planned. No worker gave a warning. The draw is also lost if the folder is deleted and filled again, or if `--state` is a link that's pointed at a copy.

### For the owner to decide
Each of these follows the rules as they're written, but could hurt the mill. I saw each on the built program.

1. **Should a batch start with none of a nutrient that has a minimum?** A feed is 995 kg of corn and 5 kg of a premix, and needs 0.00002% to 0.00003% selenium. The premix has 12 g of 45% selenite in 100 kg, and a minimum of its own. With `"kg":500`, the batch starts and draws no selenite. With 900, it draws 1 g, which is 0.00005%. You've accepted rounding within mixes along with README.md's warning, but a later warning there said that a nutrient limit prevents a missing trace ingredient. That's only so for an ingredient that goes straight into the feed.
2. **Should an ordinary order be refused for a gram of rounding?** This is the open question in NOTES.md. I gave the example's grower a solver that uses as little concentrate as it can, and tried 40 corn results with orders of 250, 500, 750, 1,500 and 2,500 kg. Of those 200 starts, 12 were refused: 10 of the 40 at 250 kg, and 2 at 750 kg. With delivery.jsonl's corn at 6% protein, grower is approved at 687.975 and 312.025 kg, and 250 kg gets "protein is 16.999988%, below the minimum of 17%". Nothing in the reply says that rounding is the cause, or that another weight would do.
3. **Should sending events again undo a draw?** Run morning.jsonl twice on one state. The repeated `stock` puts the corn back to 10,000 kg, and the repeated `start` takes nothing, so b1 is mixing and its 700 kg are still counted. A mill that resends its unanswered lines after a kill could do this, since the worker saves before it replies.
4. **Should urgent recipes with no solution keep the whole pool?** README.md warns of this only for timeouts. With two such recipes, two solvers, and a new analysis arriving during each solve, they took all of the first 34 turns. A recipe that was due an hour later, and had a solution, got none.
5. **Should a few grams of an old lot still need a retest?** A lot in a bin that's topped up is very slow to run out. After 300 deliveries of 7,000 kg of corn, with ten batches after each, 204 lots had stock, 180 of them under 10 g. Adding a nutrient to the plant then held grower, and asked for a retest of all 204.
6. **Should a refused retest leave the old result in force?** The example's corn is at 9% protein, and its retest at 3.9% is refused as implausible. Grower then starts on the 9%.

### What else I tried
- **A separate model** in exact fractions, on 500 random plants with nested mixes, ties, odd names and restarts. It agreed on all 112,008 events: what was accepted, each inventory's totals, and the `feed`, `make` and `draws` of 4,637 starts.
- **Odd input:** weights from 0 to past the largest, dates in the years 0 and 9999, empty names, bad UTF-8, repeated fields, deep nesting, lines split at random, and the worker's own output.
- **Solvers** that hang, flood, leave helpers, answer wrongly or can't start, an answer that comes after a reset and a start, and timeouts under a flood of events.
- **State:** 60 kills while batches were being sent, signals during a solve, files cut short, links, and a plant that lacks a recipe.
- **Size:** test/large.py's mill takes 10,000 events in 4 s. It takes 100,000 in 75 s, which leaves 1,000 lots in each bin, and then restarts in 0.2 s and answers an inventory in 45 ms.
