"""Runs the built program on a request, times it, and checks its plan against model.py."""
import json
import math
import os
import resource
import subprocess
from fractions import Fraction

from model import aboard_with, can_carry, convoy_of, model_turns, reason_for


def run(request, *options):
    command = [os.environ["PROGRAM"], "-", *options]
    return subprocess.run(command, input=json.dumps(request), stdout=subprocess.PIPE, text=True, check=True).stdout


def check(request, plan):
    def with_its_set(pallet):
        return [p for p in request["pallets"] if p.get("set") == pallet["set"]] if "set" in pallet else [pallet]

    loads = [manifest["pallets"] for manifest in plan["manifests"]]
    aboard = [pallet for load in loads for pallet in load]
    deferred = [left["pallet"] for left in plan["deferred"]]
    assert sorted(aboard + deferred, key=lambda pallet: int(pallet["id"][1:])) == request["pallets"]

    assert [manifest["truck"] for manifest in plan["manifests"]] == request["trucks"]
    trucks = convoy_of(request)
    for truck, load, manifest in zip(trucks, loads, plan["manifests"]):
        assert can_carry(truck, load), truck
        assert manifest["kg"] == sum(item["kg"] for item in aboard_with(truck, load)), truck
        assert manifest.get("run") == truck.run_with(load), truck
        assert all(member in load for pallet in load for member in with_its_set(pallet)), truck
        assert not any(can_carry(truck, load + with_its_set(pallet)) for pallet in deferred), truck

    for left in plan["deferred"]:
        assert left["reason"] == reason_for(with_its_set(left["pallet"]), trucks, loads), left

    expected = []
    for town in request["towns"]:
        for name, essential in town["essentials"].items():
            delivered = sum(p["supplies"].get(name, 0) for p in aboard if p["town"] == town["name"])
            daily_use = Fraction(str(essential["daily_use_per_person"])) * town["population"]
            hundredths = math.floor(100 * (essential["stock"] + delivered) / daily_use)
            expected.append((town["name"], name, Fraction(hundredths, 100)))
    assert [(line["town"], line["essential"], line["days_after"]) for line in plan["supply"]] == expected


def check_order(request, plan):
    """Checks each turn's need and days, and that nothing that ranks higher had room on the manifests."""
    truck_of = {pallet["id"]: at for at, manifest in enumerate(plan["manifests"]) for pallet in manifest["pallets"]}
    assert sorted(id for turn in plan["turns"] for id in turn["pallet_ids"]) == sorted(truck_of)
    trucks = convoy_of(request)
    loads = [[] for _ in trucks]

    def is_loaded(unit):
        if unit[0]["id"] in truck_of:
            loads[truck_of[unit[0]["id"]]].extend(unit)
            return True
        assert not any(can_carry(truck, load + unit) for truck, load in zip(trucks, loads)), unit
        return False

    assert plan["turns"] == model_turns(request, is_loaded)


def checked_plan(request, max_seconds=math.inf):
    """Only the program's own CPU time counts, and not that of the checks."""
    started = resource.getrusage(resource.RUSAGE_CHILDREN).ru_utime
    printed = run(request, "--json")
    seconds = resource.getrusage(resource.RUSAGE_CHILDREN).ru_utime - started
    assert seconds < max_seconds, f"planning took {seconds:.1f} s"

    plan = json.loads(printed, parse_float=Fraction)
    check(request, plan)
    check_order(request, plan)
    return plan
