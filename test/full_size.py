#!/usr/bin/env python3
"""Runs the built program on eight trucks and requests for thirty, and checks the plans that it prints."""
import json
import math
import os
import random
import resource
import subprocess
from collections import Counter
from concurrent.futures import ProcessPoolExecutor
from fractions import Fraction
from functools import cache
from itertools import permutations

DAILY_USE = {"water": 3, "food": 0.5, "medicine": 0.02, "fuel": 0.2}
INCOMPATIBLE = [["chlorine", "food"], ["fuel", "food"], ["fuel", "chlorine"], ["fuel", "medicine"]]

# Each kind of lone pallet has a range of weights, an essential, and the amount in each kilogram.
GOODS = {
    "water": (900, 1050, "water", 0.95),
    "food": (600, 1000, "food", 0.96),
    "medicine": (100, 300, "medicine", 1),
    "chlorine": (200, 500, "water", 3),
    "fuel": (700, 900, "fuel", 1.1),
    "tents": (150, 450, None, 0),
}


def make_request(seed, truck_count=8, town_count=12, pallet_count=None):
    rng = random.Random(seed)
    names = [f"Town {number}" for number in range(town_count)]
    towns, trucks, pallets = [], [], []
    for name in names:
        population = rng.randint(200, 5000)
        essentials = {
            essential: {"stock": round(population * use * rng.uniform(0, 6)), "daily_use_per_person": use}
            for essential, use in DAILY_USE.items()
        }
        towns.append({"name": name, "population": population, "essentials": essentials})

    for number in range(truck_count):
        max_kg, max_pallets, reach = rng.choice([(5000, 8, 0.9), (12000, 18, 0.5), (24000, 33, 0.5)])
        reaches = [name for name in names if rng.random() < reach]
        trucks.append({"name": f"T{number}", "max_kg": max_kg, "max_pallets": max_pallets, "reaches": reaches})

    def add(**fields):
        pallets.append({"id": f"P{len(pallets)}", "supplies": {}, **fields})

    while len(pallets) < (pallet_count or sum(truck["max_pallets"] for truck in trucks) * 30 / 8):
        shared = {"town": rng.choice(names), "aid_group": f"Group {rng.randrange(6)}"}
        if rng.random() < 0.05:
            shared["set"] = f"Well {len(pallets)}"
            add(goods="pump", kg=rng.randint(300, 700), supplies={"water": rng.randint(2000, 6000)}, **shared)
            for _ in range(rng.randint(1, 3)):
                add(goods="hoses", kg=rng.randint(80, 200), **shared)
        else:
            goods = rng.choice(list(GOODS))
            lightest, heaviest, essential, per_kg = GOODS[goods]
            kg = rng.randint(lightest, heaviest)
            add(goods=goods, kg=kg, supplies={essential: round(kg * per_kg)} if essential else {}, **shared)

    goods = list(GOODS) + ["pump", "hoses"]
    return {"goods": goods, "incompatible": INCOMPATIBLE, "towns": towns, "trucks": trucks, "pallets": pallets}


def with_roads(request, seed, stops=(2, 6), minutes=(300, 720)):
    """Puts the towns 40 to 150 minutes out. Near neighbors have a road, and so do most towns to the depot."""
    rng = random.Random(seed)
    spots, roads = {}, []
    for town in request["towns"]:
        name, distance, angle = town["name"], rng.randint(40, 150), rng.uniform(0, math.tau)
        if rng.random() < 0.8:
            roads.append({"from": "Base", "to": name, "minutes": distance})
        spot = (distance * math.cos(angle), distance * math.sin(angle))
        for other, there in spots.items():
            if math.dist(spot, there) < 100:
                roads.append({"from": name, "to": other, "minutes": math.ceil(math.dist(spot, there))})
        spots[name] = spot

    for truck in request["trucks"]:
        truck.update(max_stops=rng.randint(*stops), max_minutes=rng.randint(*minutes), minutes_per_stop=20)
    return {**request, "depot": "Base", "roads": roads}


def with_own_loads(request, seed):
    """Gives most trucks some of their crew's water and spare hoses, and half of those spare fuel too."""
    rng = random.Random(seed)
    for truck in request["trucks"]:
        if rng.random() < 0.8:
            goods = rng.choices(["water", "hoses"], k=rng.randrange(3)) + ["fuel"] * rng.randrange(2)
            truck["own_load"] = [{"goods": name, "kg": rng.randint(1, 900), "spaces": rng.randrange(3)} for name in goods]
    return request


def with_roomy_trucks(request):
    """Leaves stops and time as the main limits, which is when the most searches for room fail."""
    for truck in request["trucks"]:
        truck.update(max_kg=48000, max_pallets=66, reaches=[town["name"] for town in request["towns"]])
    return request


def with_one_truck_for_each_town(request):
    """Leaves each pallet only one truck, so that it's known exactly what fits at each turn."""
    names = [town["name"] for town in request["towns"]]
    for at, truck in enumerate(request["trucks"]):
        truck["reaches"] = names[at :: len(request["trucks"])]
    return request


def with_cargo_that_cannot_go(request):
    """Cuts off the last town, and adds a pallet that's too heavy and a set whose goods are incompatible."""
    for truck in request["trucks"]:
        truck["reaches"] = [name for name in truck["reaches"] if name != request["towns"][-1]["name"]]

    for goods, kg, in_set in [("water", 24001, {}), ("food", 50, {"set": "Camp"}), ("fuel", 50, {"set": "Camp"})]:
        pallet = {"id": f"P{len(request['pallets'])}", "town": "Town 0", "aid_group": "Group 0"}
        request["pallets"].append({**pallet, "goods": goods, "kg": kg, "supplies": {goods: kg}, **in_set})
    return request


def with_urgent_cargo_that_fits(request, seed):
    """Makes the cargo add no days, and then adds one convoy's worth of essentials, some of it very light.

    That's made a truck at a time, so there's room for all of it, however hard the room is to find.
    """
    rng = random.Random(seed)
    for pallet in request["pallets"]:
        pallet["supplies"] = dict.fromkeys(pallet["supplies"], 0)

    for truck in convoy_of(request):
        towns, load = [], []
        for town in truck["reaches"]:
            if truck.can_serve(towns + [town]):
                towns.append(town)

        while towns and len(load) < truck["max_pallets"]:
            goods = rng.choice(["water", "food", "medicine", "fuel"])
            lightest, heaviest, essential, _ = GOODS[goods]
            kg = rng.randint(1, 50) if goods == "medicine" else rng.randint(lightest, heaviest)
            pallet = {"id": f"P{len(request['pallets'])}", "town": rng.choice(towns), "aid_group": "Group 0"}
            pallet.update(goods=goods, kg=kg, supplies={essential: kg})
            if not has_room(truck, load + [pallet]):
                break
            if is_compatible(load + [pallet]):
                load.append(pallet)
                request["pallets"].append(pallet)
    return request


def run(request, *options):
    command = [os.environ["PROGRAM"], "-", *options]
    return subprocess.run(command, input=json.dumps(request), stdout=subprocess.PIPE, text=True, check=True).stdout


class Truck(dict):
    """A truck of the request, which also works out its runs by trying every order."""

    def __init__(self, truck, request):
        super().__init__(truck)
        self.has_roads = "roads" in request
        self.towns = [town["name"] for town in request["towns"]]
        self.best_run = cache(self.best_run)
        places = set(truck["reaches"]) | {"Base"}
        self.minutes = {(a, b): 0 if a == b else math.inf for a in places for b in places}
        for road in request.get("roads", []):
            if {road["from"], road["to"]} <= places:
                self.minutes[road["from"], road["to"]] = self.minutes[road["to"], road["from"]] = road["minutes"]
        for via in places:
            for a, b in self.minutes:
                self.minutes[a, b] = min(self.minutes[a, b], self.minutes[a, via] + self.minutes[via, b])

    def reaches(self, town):
        return town in self["reaches"] and (not self.has_roads or self.minutes["Base", town] < math.inf)

    def timed(self, order):
        minute, here, stops = 0, "Base", []
        for town in order:
            minute += self.minutes[here, town]
            stops.append((town, minute))
            minute, here = minute + self["minutes_per_stop"], town
        return minute + self.minutes[here, "Base"], stops

    def best_run(self, towns):
        runs = map(self.timed, permutations(sorted(towns, key=self.towns.index)))
        return min(runs, key=lambda run: (run[0], sum(arrives for _, arrives in run[1])))

    def can_serve(self, towns):
        towns = frozenset(towns)
        if not all(map(self.reaches, towns)):
            return False
        return not self.has_roads or len(towns) <= self["max_stops"] and self.best_run(towns)[0] <= self["max_minutes"]

    def run_with(self, load):
        if not self.has_roads:
            return None
        minutes, stops = self.best_run(frozenset(pallet["town"] for pallet in load))
        ids = {town: [pallet["id"] for pallet in load if pallet["town"] == town] for town, _ in stops}
        stops = [{"town": town, "arrives": arrives, "pallet_ids": ids[town]} for town, arrives in stops]
        return {"minutes": minutes, "stops": stops}


def convoy_of(request):
    return [Truck(truck, request) for truck in request["trucks"]]


def aboard_with(truck, load):
    return truck.get("own_load", []) + load


def kg_left(truck, load):
    return truck["max_kg"] - sum(item["kg"] for item in aboard_with(truck, load))


def spaces_left(truck, load):
    return truck["max_pallets"] - sum(item.get("spaces", 1) for item in aboard_with(truck, load))


def has_room(truck, load):
    return kg_left(truck, load) >= 0 and spaces_left(truck, load) >= 0


def is_compatible(load):
    goods = {pallet["goods"] for pallet in load}
    return not any(first in goods and second in goods for first, second in INCOMPATIBLE)


def can_carry(truck, load):
    towns = (pallet["town"] for pallet in load)
    return has_room(truck, load) and is_compatible(aboard_with(truck, load)) and truck.can_serve(towns)


def reason_for(unit, trucks, loads):
    reaching = [(truck, load) for truck, load in zip(trucks, loads) if truck.reaches(unit[0]["town"])]
    if not reaching:
        return "unreachable"
    if not is_compatible(unit):
        return "incompatible_set"
    if not any(has_room(truck, unit) for truck, _ in reaching):
        return "too_big"
    able = [truck for truck, _ in reaching if has_room(truck, unit) and truck.can_serve([unit[0]["town"]])]
    if not able:
        return "too_far"
    if not any(is_compatible(aboard_with(truck, unit)) for truck in able):
        return "incompatible_own_load"
    if any(has_room(truck, load + unit) and is_compatible(aboard_with(truck, load + unit)) for truck, load in reaching):
        return "run_full"
    return "incompatible_load" if any(has_room(truck, load + unit) for truck, load in reaching) else "no_room"


def model_turns(request, is_loaded):
    """Ranks the waiting pallets and sets as NOTES.md does, and at each turn takes the first that `is_loaded`."""
    trucks = request["trucks"]
    kg_per_space = sum(kg_left(truck, []) for truck in trucks) // sum(spaces_left(truck, []) for truck in trucks)
    days_left, daily_use, tie_break, group_kg, units = {}, {}, {}, Counter(), {}
    for town in request["towns"]:
        for name, essential in town["essentials"].items():
            need = (town["name"], name)
            daily_use[need] = Fraction(str(essential["daily_use_per_person"])) * town["population"]
            days_left[need] = essential["stock"] / daily_use[need]
            tie_break[need] = (-town["population"], len(tie_break))

    for pallet in request["pallets"]:
        units.setdefault(pallet.get("set", pallet["id"]), []).append(pallet)

    amounts = {unit[0]["id"]: sum((Counter(p["supplies"]) for p in unit), Counter()) for unit in units.values()}

    def rank(unit):
        """The lowest goes first: by days, population, the need's place, yield and the aid group's weight."""
        least_kg = min(group_kg[pallet["aid_group"]] for pallet in unit)
        room = max(sum(pallet["kg"] for pallet in unit), len(unit) * kg_per_space)
        ranks = [(math.inf, (), 0, least_kg, None)]
        for name, amount in amounts[unit[0]["id"]].items():
            need = (unit[0]["town"], name)
            ranks.append((days_left[need], tie_break[need], -Fraction(amount, room), least_kg, name))
        return min(ranks)

    waiting, turns = list(units.values()), []
    while True:
        for unit in sorted(waiting, key=rank):
            if is_loaded(unit):
                break
        else:
            return turns

        waiting.remove(unit)
        days, *_, essential = rank(unit)
        turns.append({"pallet_ids": [pallet["id"] for pallet in unit], "town": unit[0]["town"]})
        if essential:
            turns[-1]["shortage"] = {"essential": essential, "days_left": Fraction(math.floor(100 * days), 100)}
        for name, amount in amounts[unit[0]["id"]].items():
            days_left[unit[0]["town"], name] += amount / daily_use[unit[0]["town"], name]
        for pallet in unit:
            group_kg[pallet["aid_group"]] += pallet["kg"]


def first_fit(trucks):
    """Returns a function that puts a pallet or set on the first truck that can take it, if any can."""
    loads = [[] for _ in trucks]

    def is_loaded(unit):
        for truck, load in zip(trucks, loads):
            if can_carry(truck, load + unit):
                load.extend(unit)
                return True
        return False

    return is_loaded


def check(request, plan):
    def with_its_set(pallet):
        return [p for p in request["pallets"] if p.get("set") == pallet["set"]] if "set" in pallet else [pallet]

    loads = [manifest["pallets"] for manifest in plan["manifests"]]
    aboard = [pallet for load in loads for pallet in load]
    deferred = [left["pallet"] for left in plan["deferred"]]
    assert sorted(aboard + deferred, key=lambda pallet: int(pallet["id"][1:])) == request["pallets"]

    assert [manifest["truck"] for manifest in plan["manifests"]] == request["trucks"]
    trucks = convoy_of(request)
    for truck, load, manifest in zip(trucks, loads, plan["manifests"]):
        assert can_carry(truck, load), truck
        assert manifest["kg"] == sum(item["kg"] for item in aboard_with(truck, load)), truck
        assert manifest.get("run") == truck.run_with(load), truck
        assert all(member in load for pallet in load for member in with_its_set(pallet)), truck
        assert not any(can_carry(truck, load + with_its_set(pallet)) for pallet in deferred), truck

    for left in plan["deferred"]:
        assert left["reason"] == reason_for(with_its_set(left["pallet"]), trucks, loads), left

    expected = []
    for town in request["towns"]:
        for name, essential in town["essentials"].items():
            delivered = sum(p["supplies"].get(name, 0) for p in aboard if p["town"] == town["name"])
            daily_use = Fraction(str(essential["daily_use_per_person"])) * town["population"]
            hundredths = math.floor(100 * (essential["stock"] + delivered) / daily_use)
            expected.append((town["name"], name, Fraction(hundredths, 100)))
    assert [(line["town"], line["essential"], line["days_after"]) for line in plan["supply"]] == expected


def check_order(request, plan):
    """Checks each turn's need and days, and that nothing that ranks higher had room on the manifests."""
    truck_of = {pallet["id"]: at for at, manifest in enumerate(plan["manifests"]) for pallet in manifest["pallets"]}
    assert sorted(id for turn in plan["turns"] for id in turn["pallet_ids"]) == sorted(truck_of)
    trucks = convoy_of(request)
    loads = [[] for _ in trucks]

    def is_loaded(unit):
        if unit[0]["id"] in truck_of:
            loads[truck_of[unit[0]["id"]]].extend(unit)
            return True
        assert not any(can_carry(truck, load + unit) for truck, load in zip(trucks, loads)), unit
        return False

    assert plan["turns"] == model_turns(request, is_loaded)


def checked_plan(request):
    plan = json.loads(run(request, "--json"), parse_float=Fraction)
    check(request, plan)
    check_order(request, plan)
    return plan


def defers_no_supplies(plan):
    return not any(any(left["pallet"]["supplies"].values()) for left in plan["deferred"])


def check_seed(seed):
    """Checks three kinds of request, and returns the reasons for deferral that the second one got."""
    checked_plan(make_request(seed))

    # Nothing is passed over unless it doesn't fit.
    request = with_cargo_that_cannot_go(with_one_truck_for_each_town(make_request(seed)))
    plan = checked_plan(request)
    assert plan["turns"] == model_turns(request, first_fit(convoy_of(request))), seed
    reasons = {left["reason"] for left in plan["deferred"]}

    # The search finds the room that's there, before cargo that adds no days can take it.
    request = with_urgent_cargo_that_fits(make_request(seed), seed)
    plan = checked_plan(request)
    assert defers_no_supplies(plan), seed
    return reasons


def check_seed_with_roads(seed):
    """Checks three kinds of request with roads, and returns the reasons for deferral that the first two got."""
    reasons = set()
    for request in [
        with_roads(with_cargo_that_cannot_go(make_request(seed, pallet_count=600)), seed, minutes=(150, 500)),
        with_roads(with_roomy_trucks(make_request(seed, pallet_count=600)), seed, stops=(6, 6)),
    ]:
        started = resource.getrusage(resource.RUSAGE_CHILDREN).ru_utime
        reasons |= {left["reason"] for left in checked_plan(request)["deferred"]}
        assert resource.getrusage(resource.RUSAGE_CHILDREN).ru_utime - started < 10, "600 pallets took too long"

    # The search frees the stops and the time that it takes to carry all the essentials.
    request = with_urgent_cargo_that_fits(with_roads(make_request(seed), seed), seed)
    assert defers_no_supplies(checked_plan(request)), seed
    return reasons


def check_seed_with_own_loads(seed):
    """Checks three kinds of request with own loads, and returns the reasons for deferral that they got."""
    requests = [
        make_request(seed),
        with_one_truck_for_each_town(make_request(seed)),
        with_roads(make_request(seed, pallet_count=600), seed, minutes=(150, 500)),
    ]
    plans = [checked_plan(with_own_loads(request, seed)) for request in requests]
    return {left["reason"] for plan in plans for left in plan["deferred"]}


if __name__ == "__main__":
    with ProcessPoolExecutor(4) as pool:
        assert len(set().union(*pool.map(check_seed, range(4)))) == 5, "some reason was never given"
        assert {"too_far", "run_full"} <= set().union(*pool.map(check_seed_with_roads, range(4)))
        assert "incompatible_own_load" in set().union(*pool.map(check_seed_with_own_loads, range(4)))

    request = make_request(3)
    printed = run(request, "--json")
    assert run(request, "--json") == printed, "the same request got two different plans"
    assert f"Deferred: {len(json.loads(printed)['deferred'])} pallets" in run(request, "--explain")
