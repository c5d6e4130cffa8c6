#!/usr/bin/env python3
"""Runs the built program on eight trucks and requests for thirty, and checks the plans that it prints."""
import json
import math
import os
import random
import subprocess
from fractions import Fraction

DAILY_USE = {"water": 3, "food": 0.5, "medicine": 0.02, "fuel": 0.2}
INCOMPATIBLE = [["chlorine", "food"], ["fuel", "food"], ["fuel", "chlorine"], ["fuel", "medicine"]]

# Each kind of lone pallet has a range of weights, an essential, and the amount in each kilogram.
GOODS = {
    "water": (900, 1050, "water", 0.95),
    "food": (600, 1000, "food", 0.96),
    "medicine": (100, 300, "medicine", 1),
    "chlorine": (200, 500, "water", 3),
    "fuel": (700, 900, "fuel", 1.1),
    "tents": (150, 450, None, 0),
}


def make_request(seed, truck_count=8, town_count=12):
    rng = random.Random(seed)
    names = [f"Town {number}" for number in range(town_count)]
    towns, trucks, pallets = [], [], []
    for name in names:
        population = rng.randint(200, 5000)
        essentials = {
            essential: {"stock": round(population * use * rng.uniform(0, 6)), "daily_use_per_person": use}
            for essential, use in DAILY_USE.items()
        }
        towns.append({"name": name, "population": population, "essentials": essentials})

    for number in range(truck_count):
        max_kg, max_pallets, reach = rng.choice([(5000, 8, 0.9), (12000, 18, 0.5), (24000, 33, 0.5)])
        reaches = [name for name in names if rng.random() < reach]
        trucks.append({"name": f"T{number}", "max_kg": max_kg, "max_pallets": max_pallets, "reaches": reaches})

    def add(**fields):
        pallets.append({"id": f"P{len(pallets)}", "supplies": {}, **fields})

    while len(pallets) < sum(truck["max_pallets"] for truck in trucks) * 30 / 8:
        shared = {"town": rng.choice(names), "aid_group": f"Group {rng.randrange(6)}"}
        if rng.random() < 0.05:
            shared["set"] = f"Well {len(pallets)}"
            add(goods="pump", kg=rng.randint(300, 700), supplies={"water": rng.randint(2000, 6000)}, **shared)
            for _ in range(rng.randint(1, 3)):
                add(goods="hoses", kg=rng.randint(80, 200), **shared)
        else:
            goods = rng.choice(list(GOODS))
            lightest, heaviest, essential, per_kg = GOODS[goods]
            kg = rng.randint(lightest, heaviest)
            add(goods=goods, kg=kg, supplies={essential: round(kg * per_kg)} if essential else {}, **shared)

    goods = list(GOODS) + ["pump", "hoses"]
    return {"goods": goods, "incompatible": INCOMPATIBLE, "towns": towns, "trucks": trucks, "pallets": pallets}


def run(request, *options):
    command = [os.environ["PROGRAM"], "-", *options]
    return subprocess.run(command, input=json.dumps(request), stdout=subprocess.PIPE, text=True, check=True).stdout


def can_carry(truck, load):
    goods = {pallet["goods"] for pallet in load}
    return (
        sum(pallet["kg"] for pallet in load) <= truck["max_kg"]
        and len(load) <= truck["max_pallets"]
        and all(pallet["town"] in truck["reaches"] for pallet in load)
        and not any(first in goods and second in goods for first, second in INCOMPATIBLE)
    )


def check(request, plan):
    def with_its_set(pallet):
        return [p for p in request["pallets"] if p.get("set") == pallet["set"]] if "set" in pallet else [pallet]

    loads = [manifest["pallets"] for manifest in plan["manifests"]]
    aboard = [pallet for load in loads for pallet in load]
    deferred = [left["pallet"] for left in plan["deferred"]]
    assert sorted(aboard + deferred, key=lambda pallet: int(pallet["id"][1:])) == request["pallets"]

    assert [manifest["truck"] for manifest in plan["manifests"]] == request["trucks"]
    for truck, load in zip(request["trucks"], loads):
        assert can_carry(truck, load), truck
        assert all(member in load for pallet in load for member in with_its_set(pallet)), truck
        assert not any(can_carry(truck, load + with_its_set(pallet)) for pallet in deferred), truck

    expected = []
    for town in request["towns"]:
        for name, essential in town["essentials"].items():
            delivered = sum(p["supplies"].get(name, 0) for p in aboard if p["town"] == town["name"])
            daily_use = Fraction(str(essential["daily_use_per_person"])) * town["population"]
            hundredths = math.floor(100 * (essential["stock"] + delivered) / daily_use)
            expected.append((town["name"], name, Fraction(hundredths, 100)))
    assert [(line["town"], line["essential"], line["days_after"]) for line in plan["supply"]] == expected


if __name__ == "__main__":
    for seed in range(4):
        request = make_request(seed)
        printed = run(request, "--json")
        check(request, json.loads(printed, parse_float=Fraction))

    assert run(request, "--json") == printed, "the same request got two different plans"
    assert f"Deferred: {len(json.loads(printed)['deferred'])} pallets" in run(request, "--explain")
