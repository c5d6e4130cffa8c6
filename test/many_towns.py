#!/usr/bin/env python3
"""Times the built program on eight trucks, sixty towns, 600 pallets and six stops, and checks its plans."""
import resource
import sys

sys.dont_write_bytecode = True
from full_size import checked_plan, make_request, with_roads

MAX_SECONDS = 20


def sixty_towns(seed, minutes):
    request = make_request(seed, town_count=60, pallet_count=600)
    for truck in request["trucks"]:
        truck["reaches"] = [town["name"] for town in request["towns"]]
    return with_roads(request, seed, stops=(6, 6), minutes=(minutes, minutes))


def seconds_to_plan(request):
    started = resource.getrusage(resource.RUSAGE_CHILDREN).ru_utime
    checked_plan(request)
    return resource.getrusage(resource.RUSAGE_CHILDREN).ru_utime - started


if __name__ == "__main__":
    seconds = seconds_to_plan(sixty_towns(2, 720))
    assert seconds <= MAX_SECONDS, f"it took {seconds:.0f} s"
