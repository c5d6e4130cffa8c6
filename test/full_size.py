#!/usr/bin/env python3
"""Runs the built program on eight trucks and requests for thirty, and checks the plans that it prints."""
import json
import sys
from concurrent.futures import ProcessPoolExecutor

sys.dont_write_bytecode = True
from checking import checked_plan, run
from drawing import (
    make_request,
    with_cargo_that_cannot_go,
    with_one_truck_for_each_town,
    with_own_loads,
    with_roads,
    with_roomy_trucks,
    with_urgent_cargo_that_fits,
)
from model import convoy_of, first_fit, model_turns

MAX_SECONDS = 10
PLAIN_REASONS = {"unreachable", "incompatible_set", "too_big", "incompatible_load", "no_room"}


def defers_no_supplies(plan):
    return not any(any(left["pallet"]["supplies"].values()) for left in plan["deferred"])


def check_seed(seed):
    """Checks three kinds of request, and returns the reasons for deferral that the second one got."""
    checked_plan(make_request(seed))

    # Nothing is passed over unless it doesn't fit.
    request = with_cargo_that_cannot_go(with_one_truck_for_each_town(make_request(seed)))
    plan = checked_plan(request)
    assert plan["turns"] == model_turns(request, first_fit(convoy_of(request))), seed
    reasons = {left["reason"] for left in plan["deferred"]}

    # The search finds the room that's there, before cargo that adds no days can take it.
    request = with_urgent_cargo_that_fits(make_request(seed), seed)
    plan = checked_plan(request)
    assert defers_no_supplies(plan), seed
    return reasons


def check_seed_with_roads(seed):
    """Checks three kinds of request with roads, and returns the reasons for deferral that the first two got."""
    reasons = set()
    for request in [
        with_roads(with_cargo_that_cannot_go(make_request(seed, pallet_count=600)), seed, minutes=(150, 500)),
        with_roads(with_roomy_trucks(make_request(seed, pallet_count=600)), seed, stops=(6, 6)),
    ]:
        reasons |= {left["reason"] for left in checked_plan(request, MAX_SECONDS)["deferred"]}

    # The search frees the stops and the time that it takes to carry all the essentials.
    request = with_urgent_cargo_that_fits(with_roads(make_request(seed), seed), seed)
    assert defers_no_supplies(checked_plan(request)), seed
    return reasons


def check_seed_with_own_loads(seed):
    """Checks three kinds of request with own loads, and returns the reasons for deferral that they got."""
    requests = [
        make_request(seed),
        with_one_truck_for_each_town(make_request(seed)),
        with_roads(make_request(seed, pallet_count=600), seed, minutes=(150, 500)),
    ]
    plans = [checked_plan(with_own_loads(request, seed)) for request in requests]
    return {left["reason"] for plan in plans for left in plan["deferred"]}


if __name__ == "__main__":
    with ProcessPoolExecutor(4) as pool:
        assert PLAIN_REASONS == set().union(*pool.map(check_seed, range(4)))
        assert {"too_far", "run_full"} <= set().union(*pool.map(check_seed_with_roads, range(4)))
        assert "incompatible_own_load" in set().union(*pool.map(check_seed_with_own_loads, range(4)))

    request = make_request(3)
    printed = run(request, "--json")
    assert run(request, "--json") == printed, "the same request got two different plans"
    assert f"Deferred: {len(json.loads(printed)['deferred'])} pallets" in run(request, "--explain")
