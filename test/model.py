"""A slow model of the planner, written from the rules in README.md and NOTES.md."""
import math
from collections import Counter
from fractions import Fraction
from functools import cache
from itertools import permutations

# The model takes it that every request has just these pairs.
INCOMPATIBLE = [["chlorine", "food"], ["fuel", "food"], ["fuel", "chlorine"], ["fuel", "medicine"]]


class Truck(dict):
    """A truck of the request, which also works out its runs by trying every order."""

    def __init__(self, truck, request):
        super().__init__(truck)
        self.has_roads = "roads" in request
        self.towns = [town["name"] for town in request["towns"]]
        self.best_run = cache(self.best_run)
        places = set(truck["reaches"]) | {"Base"}
        self.minutes = {(a, b): 0 if a == b else math.inf for a in places for b in places}
        for road in request.get("roads", []):
            if {road["from"], road["to"]} <= places:
                self.minutes[road["from"], road["to"]] = self.minutes[road["to"], road["from"]] = road["minutes"]
        for via in places:
            for a, b in self.minutes:
                self.minutes[a, b] = min(self.minutes[a, b], self.minutes[a, via] + self.minutes[via, b])

    def reaches(self, town):
        return town in self["reaches"] and (not self.has_roads or self.minutes["Base", town] < math.inf)

    def timed(self, order):
        minute, here, stops = 0, "Base", []
        for town in order:
            minute += self.minutes[here, town]
            stops.append((town, minute))
            minute, here = minute + self["minutes_per_stop"], town
        return minute + self.minutes[here, "Base"], stops

    def best_run(self, towns):
        runs = map(self.timed, permutations(sorted(towns, key=self.towns.index)))
        return min(runs, key=lambda run: (run[0], sum(arrives for _, arrives in run[1])))

    def can_serve(self, towns):
        towns = frozenset(towns)
        if not all(map(self.reaches, towns)):
            return False
        return not self.has_roads or len(towns) <= self["max_stops"] and self.best_run(towns)[0] <= self["max_minutes"]

    def run_with(self, load):
        if not self.has_roads:
            return None
        minutes, stops = self.best_run(frozenset(pallet["town"] for pallet in load))
        ids = {town: [pallet["id"] for pallet in load if pallet["town"] == town] for town, _ in stops}
        stops = [{"town": town, "arrives": arrives, "pallet_ids": ids[town]} for town, arrives in stops]
        return {"minutes": minutes, "stops": stops}


def convoy_of(request):
    return [Truck(truck, request) for truck in request["trucks"]]


def aboard_with(truck, load):
    return truck.get("own_load", []) + load


def kg_left(truck, load):
    return truck["max_kg"] - sum(item["kg"] for item in aboard_with(truck, load))


def spaces_left(truck, load):
    return truck["max_pallets"] - sum(item.get("spaces", 1) for item in aboard_with(truck, load))


def has_room(truck, load):
    return kg_left(truck, load) >= 0 and spaces_left(truck, load) >= 0


def is_compatible(load):
    goods = {pallet["goods"] for pallet in load}
    return not any(first in goods and second in goods for first, second in INCOMPATIBLE)


def can_carry(truck, load):
    towns = (pallet["town"] for pallet in load)
    return has_room(truck, load) and is_compatible(aboard_with(truck, load)) and truck.can_serve(towns)


def reason_for(unit, trucks, loads):
    reaching = [(truck, load) for truck, load in zip(trucks, loads) if truck.reaches(unit[0]["town"])]
    if not reaching:
        return "unreachable"
    if not is_compatible(unit):
        return "incompatible_set"
    if not any(has_room(truck, unit) for truck, _ in reaching):
        return "too_big"
    able = [truck for truck, _ in reaching if has_room(truck, unit) and truck.can_serve([unit[0]["town"]])]
    if not able:
        return "too_far"
    if not any(is_compatible(aboard_with(truck, unit)) for truck in able):
        return "incompatible_own_load"
    if any(has_room(truck, load + unit) and is_compatible(aboard_with(truck, load + unit)) for truck, load in reaching):
        return "run_full"
    return "incompatible_load" if any(has_room(truck, load + unit) for truck, load in reaching) else "no_room"


def model_turns(request, is_loaded):
    """Ranks the waiting pallets and sets as NOTES.md does, and at each turn takes the first that `is_loaded`."""
    trucks = request["trucks"]
    kg_per_space = sum(kg_left(truck, []) for truck in trucks) // sum(spaces_left(truck, []) for truck in trucks)
    days_left, daily_use, tie_break, group_kg, units = {}, {}, {}, Counter(), {}
    for town in request["towns"]:
        for name, essential in town["essentials"].items():
            need = (town["name"], name)
            daily_use[need] = Fraction(str(essential["daily_use_per_person"])) * town["population"]
            days_left[need] = essential["stock"] / daily_use[need]
            tie_break[need] = (-town["population"], len(tie_break))

    for pallet in request["pallets"]:
        units.setdefault(pallet.get("set", pallet["id"]), []).append(pallet)

    amounts = {unit[0]["id"]: sum((Counter(p["supplies"]) for p in unit), Counter()) for unit in units.values()}

    def rank(unit):
        """The lowest goes first: by days, population, the need's place, yield and the aid group's weight."""
        least_kg = min(group_kg[pallet["aid_group"]] for pallet in unit)
        room = max(sum(pallet["kg"] for pallet in unit), len(unit) * kg_per_space)
        ranks = [(math.inf, (), 0, least_kg, None)]
        for name, amount in amounts[unit[0]["id"]].items():
            need = (unit[0]["town"], name)
            ranks.append((days_left[need], tie_break[need], -Fraction(amount, room), least_kg, name))
        return min(ranks)

    waiting, turns = list(units.values()), []
    while True:
        for unit in sorted(waiting, key=rank):
            if is_loaded(unit):
                break
        else:
            return turns

        waiting.remove(unit)
        days, *_, essential = rank(unit)
        turns.append({"pallet_ids": [pallet["id"] for pallet in unit], "town": unit[0]["town"]})
        if essential:
            turns[-1]["shortage"] = {"essential": essential, "days_left": Fraction(math.floor(100 * days), 100)}
        for name, amount in amounts[unit[0]["id"]].items():
            days_left[unit[0]["town"], name] += amount / daily_use[unit[0]["town"], name]
        for pallet in unit:
            group_kg[pallet["aid_group"]] += pallet["kg"]


def first_fit(trucks):
    """Returns a function that puts a pallet or set on the first truck that can take it, if any can."""
    loads = [[] for _ in trucks]

    def is_loaded(unit):
        for truck, load in zip(trucks, loads):
            if can_carry(truck, load + unit):
                load.extend(unit)
                return True
        return False

    return is_loaded
