#!/usr/bin/env python3
"""Times the built program on eight trucks, sixty towns, 600 pallets and six stops, and checks its plans."""
import sys
from concurrent.futures import ProcessPoolExecutor

sys.dont_write_bytecode = True
from checking import checked_plan
from drawing import make_request, with_own_loads, with_roads, with_roomy_trucks

MAX_SECONDS = 20


def sixty_towns(seed, minutes):
    request = make_request(seed, town_count=60, pallet_count=600)
    for truck in request["trucks"]:
        truck["reaches"] = [town["name"] for town in request["towns"]]
    return with_roads(request, seed, stops=(6, 6), minutes=(minutes, minutes))


def with_spokes_only(request):
    """Gives each town just a road to the depot. All orders of stops then take as long, so none fails early."""
    names = [town["name"] for town in request["towns"]]
    return {**request, "roads": [{"from": "Base", "to": name, "minutes": 30 + at} for at, name in enumerate(names)]}


if __name__ == "__main__":
    # The first once took over two minutes. The others have less time, more time and room, own loads, and a hard map.
    requests = [
        sixty_towns(2, 720),
        sixty_towns(0, 600),
        with_roomy_trucks(sixty_towns(1, 900)),
        with_own_loads(sixty_towns(5, 720), 5),
        with_spokes_only(sixty_towns(3, 770)),
    ]
    with ProcessPoolExecutor(3) as pool:
        for planning in [pool.submit(checked_plan, request, MAX_SECONDS) for request in requests]:
            planning.result()
