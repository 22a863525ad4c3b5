#!/usr/bin/env python3
"""Runs the built program, $PROGRAM, on a large mill: 50 bins, 8 nutrients, 500 feeds, mixes nested
200 deep, and 5,000 deliveries. The last one puts 10 feeds outside their limits. Then it
mixes a batch of every feed, half of them with a weight of their own."""
import collections
import json
import os
import pathlib
import subprocess

BINS, FEEDS, DEPTH, DELIVERIES = 50, 500, 200, 5000
nutrients = ["protein"] + [f"nutrient{n}" for n in range(7)]

recipes = {}
for n in range(FEEDS):
    ingredients = {f"bin{(n + step) % BINS}": {"kg": 10} for step in range(1, 10)}
    ingredients[f"bin{n % BINS}"] = {"kg": 700, "min_kg": 500, "max_kg": 800}
    ingredients["soy"] = {"kg": 200, "min_kg": 100, "max_kg": 400}
    ingredients["mix0"] = {"kg": 10}
    limits = {"protein": {"min": 16}}
    recipes[f"feed{n}"] = {"batch_kg": 1000, "limits": limits, "ingredients": ingredients}
for n in range(DEPTH):
    inner = f"mix{n + 1}" if n + 1 < DEPTH else "soy"
    recipes[f"mix{n}"] = {"batch_kg": 70, "ingredients": {inner: {"kg": 69}, f"bin{n % BINS}": {"kg": 1}}}

bins = {name: {} for name in ["soy"] + [f"bin{n}" for n in range(BINS)]}
pathlib.Path("plant.json").write_text(json.dumps({"nutrients": nutrients, "bins": bins, "recipes": recipes}))


def delivery(bin_name, lot, kg, percent):
    return [
        {"type": "stock", "bin": bin_name, "lot": lot, "kg": kg},
        {"type": "analysis", "bin": bin_name, "lot": lot, "percent": dict.fromkeys(nutrients, percent)},
    ]


def run(events):
    solver = pathlib.Path(__file__).resolve().parent.parent / "example/solver.py"
    command = [os.environ["PROGRAM"], "plant.json", "--state", "state", "--solver", solver]
    lines = "".join(json.dumps(event) + "\n" for event in events)
    ran = subprocess.run(command, input=lines, stdout=subprocess.PIPE, text=True, check=True)
    return [json.loads(line) for line in ran.stdout.splitlines()]


events = delivery("soy", "a", 9000, 48)
for n in range(DELIVERIES):
    events += delivery(f"bin{n % BINS}", str(n), 1000 + n, 8.5 + n % 7 / 4)
messages = run(events + delivery("bin0", "poor", 10_000_000, 6))

assert sum(message["type"] == "accepted" for message in messages) == len(events) + 2
verdicts = {message["recipe"]: message for message in messages if "recipe" in message}
assert all(verdicts[name]["type"] == "approved" for name in recipes)
as_written = {"ingredient": "soy", "kg": 200}
changed = [n for n in range(FEEDS) if as_written not in verdicts[f"feed{n}"]["weights"]]
assert changed == list(range(0, FEEDS, BINS)), changed

booking = {"type": "schedule", "batch": "b", "recipe": "feed0", "at": "2027-01-08T08:00:00Z"}
[ticket] = [each for each in run([booking, {"type": "start", "batch": "b"}]) if each["type"] == "mixing"]
assert ticket["feed"]["weights"] == verdicts["feed0"]["weights"]
assert [mix["recipe"] for mix in ticket["mixes"]] == [f"mix{n}" for n in reversed(range(DEPTH))]

# Just those feeds refuse a reset, until the poor delivery is used up.
resets = [{"type": "reset", "recipe": name} for name in recipes]
assert [each["line"] - 1 for each in run(resets) if each["type"] == "refused"] == changed
messages = run([{"type": "stock", "bin": "bin0", "lot": "poor", "kg": 0}] + resets)
assert sum(message["type"] == "accepted" for message in messages) == len(resets) + 1
verdicts = {message["recipe"]: message for message in run([])}
assert all(as_written in verdicts[f"feed{n}"]["weights"] for n in range(FEEDS))


def grams(kg):
    return round(kg * 1000)


def take_inventory():
    replies = [each for each in run([{"type": "inventory", "bin": name} for name in bins]) if "line" in each]
    lots = {(each["bin"], lot["lot"]): grams(lot["kg"]) for each in replies for lot in each["lots"]}
    return lots, {each["bin"]: grams(each["planned_kg"]) for each in replies}


# A batch of every feed takes just what was planned, and each lot falls by just its draws.
feeds = [f"feed{n}" for n in range(FEEDS)]
run([{"type": "stock", "bin": "soy", "lot": "a", "kg": 200_000}])
own_kg = {name: {"kg": (100_000 + 7001 * n) / 1000} for n, name in enumerate(feeds[::2])}
run([{**booking, "batch": name, "recipe": name, **own_kg.get(name, {})} for name in feeds])
lots, planned = take_inventory()
steps = [{"type": step, "batch": name} for name in feeds for step in ["start", "finish"]]
tickets = [each for each in run(steps) if each["type"] == "mixing"]
assert len(tickets) == FEEDS

drawn = collections.Counter()
for ticket in tickets:
    ordered = grams(own_kg.get(ticket["batch"], {"kg": 1000})["kg"])
    assert sum(grams(weight["kg"]) for weight in ticket["feed"]["weights"]) == ordered
    assert sum(grams(draw["kg"]) for draw in ticket["draws"]) == ordered
    for draw in ticket["draws"]:
        for lot in draw["lots"]:
            lots[draw["bin"], lot["lot"]] -= grams(lot["kg"])
            drawn[draw["bin"]] += grams(lot["kg"])

assert drawn == planned
assert take_inventory() == (lots, dict.fromkeys(bins, 0))
