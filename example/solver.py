#!/usr/bin/env python3
"""A stand-in for a real solver. It shifts weight between pairs of ingredients until the limits are
met. It knows nothing of cost, and may miss a solution."""
import itertools
import json
import sys

request = json.load(sys.stdin)
ingredients = request["ingredients"]


def grams(kg):
    return round(kg * 1000)


def within_range(weight, ingredient):
    return min(max(weight, grams(ingredient["min_kg"])), grams(ingredient["max_kg"]))


def level(weights, nutrient, side):
    amounts = (weight * each["percent"][nutrient][side] for weight, each in zip(weights, ingredients))
    return sum(amounts) / sum(weights)


def distance_from_limits(weights):
    return sum(
        max(limit["min"] - level(weights, limit["nutrient"], "low"), 0) ** 2
        + max(level(weights, limit["nutrient"], "high") - limit["max"], 0) ** 2
        for limit in request["limits"]
    )


def shifts(weights, step):
    for giver, taker in itertools.permutations(range(len(weights)), 2):
        spare = weights[giver] - grams(ingredients[giver]["min_kg"])
        room = grams(ingredients[taker]["max_kg"]) - weights[taker]
        shifted = list(weights)
        shifted[giver] -= min(step, spare, room)
        shifted[taker] += min(step, spare, room)
        yield shifted


def solve():
    batch = grams(request["batch_kg"])
    weights = [within_range(grams(each["kg"]), each) for each in ingredients]

    # Make up for any ingredient that isn't on offer, or that was outside its range.
    for at, each in enumerate(ingredients):
        weights[at] = within_range(weights[at] + batch - sum(weights), each)

    step = max(batch // 50, 1)
    while distance_from_limits(weights) > 0:
        best = min(shifts(weights, step), key=distance_from_limits, default=weights)
        if distance_from_limits(best) < distance_from_limits(weights):
            weights = best
        elif step > 1:
            step //= 2
        else:
            return {"type": "no_solution"}

    kg = {each["name"]: weight / 1000 for weight, each in zip(weights, ingredients)}
    return {"type": "solved", "kg": kg}


print(json.dumps(solve()))
