"""Draws full-size requests at random, for the scripts in this folder."""
import math
import random

from model import INCOMPATIBLE, convoy_of, has_room, is_compatible

DAILY_USE = {"water": 3, "food": 0.5, "medicine": 0.02, "fuel": 0.2}

# Each kind of lone pallet has a range of weights, an essential, and the amount in each kilogram.
GOODS = {
    "water": (900, 1050, "water", 0.95),
    "food": (600, 1000, "food", 0.96),
    "medicine": (100, 300, "medicine", 1),
    "chlorine": (200, 500, "water", 3),
    "fuel": (700, 900, "fuel", 1.1),
    "tents": (150, 450, None, 0),
}


def make_request(seed, truck_count=8, town_count=12, pallet_count=None):
    rng = random.Random(seed)
    names = [f"Town {number}" for number in range(town_count)]
    towns, trucks, pallets = [], [], []
    for name in names:
        population = rng.randint(200, 5000)
        essentials = {
            essential: {"stock": round(population * use * rng.uniform(0, 6)), "daily_use_per_person": use}
            for essential, use in DAILY_USE.items()
        }
        towns.append({"name": name, "population": population, "essentials": essentials})

    for number in range(truck_count):
        max_kg, max_pallets, reach = rng.choice([(5000, 8, 0.9), (12000, 18, 0.5), (24000, 33, 0.5)])
        reaches = [name for name in names if rng.random() < reach]
        trucks.append({"name": f"T{number}", "max_kg": max_kg, "max_pallets": max_pallets, "reaches": reaches})

    def add(**fields):
        pallets.append({"id": f"P{len(pallets)}", "supplies": {}, **fields})

    while len(pallets) < (pallet_count or sum(truck["max_pallets"] for truck in trucks) * 30 / 8):
        shared = {"town": rng.choice(names), "aid_group": f"Group {rng.randrange(6)}"}
        if rng.random() < 0.05:
            shared["set"] = f"Well {len(pallets)}"
            add(goods="pump", kg=rng.randint(300, 700), supplies={"water": rng.randint(2000, 6000)}, **shared)
            for _ in range(rng.randint(1, 3)):
                add(goods="hoses", kg=rng.randint(80, 200), **shared)
        else:
            goods = rng.choice(list(GOODS))
            lightest, heaviest, essential, per_kg = GOODS[goods]
            kg = rng.randint(lightest, heaviest)
            add(goods=goods, kg=kg, supplies={essential: round(kg * per_kg)} if essential else {}, **shared)

    goods = list(GOODS) + ["pump", "hoses"]
    return {"goods": goods, "incompatible": INCOMPATIBLE, "towns": towns, "trucks": trucks, "pallets": pallets}


def with_roads(request, seed, stops=(2, 6), minutes=(300, 720)):
    """Puts the towns 40 to 150 minutes out. Near neighbors have a road, and so do most towns to the depot."""
    rng = random.Random(seed)
    spots, roads = {}, []
    for town in request["towns"]:
        name, distance, angle = town["name"], rng.randint(40, 150), rng.uniform(0, math.tau)
        if rng.random() < 0.8:
            roads.append({"from": "Base", "to": name, "minutes": distance})
        spot = (distance * math.cos(angle), distance * math.sin(angle))
        for other, there in spots.items():
            if math.dist(spot, there) < 100:
                roads.append({"from": name, "to": other, "minutes": math.ceil(math.dist(spot, there))})
        spots[name] = spot

    for truck in request["trucks"]:
        truck.update(max_stops=rng.randint(*stops), max_minutes=rng.randint(*minutes), minutes_per_stop=20)
    return {**request, "depot": "Base", "roads": roads}


def with_own_loads(request, seed):
    """Gives most trucks some of their crew's water and spare hoses, and half of those spare fuel too."""
    rng = random.Random(seed)
    for truck in request["trucks"]:
        if rng.random() < 0.8:
            goods = rng.choices(["water", "hoses"], k=rng.randrange(3)) + ["fuel"] * rng.randrange(2)
            truck["own_load"] = [{"goods": name, "kg": rng.randint(1, 900), "spaces": rng.randrange(3)} for name in goods]
    return request


def with_roomy_trucks(request):
    """Leaves stops and time as the main limits, which is when the most searches for room fail."""
    for truck in request["trucks"]:
        truck.update(max_kg=48000, max_pallets=66, reaches=[town["name"] for town in request["towns"]])
    return request


def with_one_truck_for_each_town(request):
    """Leaves each pallet only one truck, so that it's known exactly what fits at each turn."""
    names = [town["name"] for town in request["towns"]]
    for at, truck in enumerate(request["trucks"]):
        truck["reaches"] = names[at :: len(request["trucks"])]
    return request


def with_cargo_that_cannot_go(request):
    """Cuts off the last town, and adds a pallet that's too heavy and a set whose goods are incompatible."""
    for truck in request["trucks"]:
        truck["reaches"] = [name for name in truck["reaches"] if name != request["towns"][-1]["name"]]

    for goods, kg, in_set in [("water", 24001, {}), ("food", 50, {"set": "Camp"}), ("fuel", 50, {"set": "Camp"})]:
        pallet = {"id": f"P{len(request['pallets'])}", "town": "Town 0", "aid_group": "Group 0"}
        request["pallets"].append({**pallet, "goods": goods, "kg": kg, "supplies": {goods: kg}, **in_set})
    return request


def with_urgent_cargo_that_fits(request, seed):
    """Makes the cargo add no days, and then adds one convoy's worth of essentials, some of it very light.

    That's made a truck at a time, so there's room for all of it, however hard the room is to find.
    """
    rng = random.Random(seed)
    for pallet in request["pallets"]:
        pallet["supplies"] = dict.fromkeys(pallet["supplies"], 0)

    for truck in convoy_of(request):
        towns, load = [], []
        for town in truck["reaches"]:
            if truck.can_serve(towns + [town]):
                towns.append(town)

        while towns and len(load) < truck["max_pallets"]:
            goods = rng.choice(["water", "food", "medicine", "fuel"])
            lightest, heaviest, essential, _ = GOODS[goods]
            kg = rng.randint(1, 50) if goods == "medicine" else rng.randint(lightest, heaviest)
            pallet = {"id": f"P{len(request['pallets'])}", "town": rng.choice(towns), "aid_group": "Group 0"}
            pallet.update(goods=goods, kg=kg, supplies={essential: kg})
            if not has_room(truck, load + [pallet]):
                break
            if is_compatible(load + [pallet]):
                load.append(pallet)
                request["pallets"].append(pallet)
    return request
