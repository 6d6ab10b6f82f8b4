#!/usr/bin/env python3
"""Lists 20,000 entries by distance, and checks each against a different formula."""
import math
import random
import time

from harness import ADMIN, FIRST_PORT, Servers, sql

COUNT = 20_000
server = Servers(FIRST_PORT)
call = server.call


def miles(a, b):
    """The angle between two places, from their vectors."""
    u, v = [
        (math.cos(lat) * math.cos(lon), math.cos(lat) * math.sin(lon), math.sin(lat))
        for lat, lon in [map(math.radians, place) for place in (a, b)]
    ]
    return 3958.8 * 2 * math.atan2(math.dist(u, v), math.dist(u, [-x for x in v]))


def random_position(rng):
    """Most are anywhere. The rest crowd around CN85 and its far side, where errors are largest."""
    spread = 10 ** rng.uniform(-6, 0)
    near = lambda *center: [x + rng.uniform(-spread, spread) for x in center]
    anywhere = [rng.uniform(-90, 90), rng.uniform(-180, 180)]
    return rng.choices([anywhere, near(45.5, -123), near(-45.5, 57), None], [6, 2, 2, 1])[0]


def add_entries():
    rng = random.Random(1)
    positions = [random_position(rng) for _ in range(COUNT)]
    rows = "".join(
        "70cm,442100000,447100000,5000000,f,Hill,Coast,dmr,on_air,"
        + ("%.6f,%.6f\n" % tuple(position) if position else ",\n")
        for position in positions
    )
    columns = "band, output_hz, input_hz, offset_hz, split, location, county, mode, status"
    sql(f"copy repeater ({columns}, latitude, longitude) from stdin csv; analyze repeater", stdin=rows)


def every_distance_is_right(near, center):
    count, after = 0, ""
    while after is not None:
        page = call(ADMIN, "GET", f"/repeaters?near={near}&limit=100&after={after}")
        for entry in page["items"]:
            if entry["latitude"] is None:
                assert entry["distance_mi"] is None, entry
            else:
                exact = miles(center, (entry["latitude"], entry["longitude"]))
                assert abs(entry["distance_mi"] - exact) <= 0.051, (near, entry, exact)
        count, after = count + len(page["items"]), page.get("next")
    assert count == COUNT


def sorted_pages_are_quick(what, path):
    """The median is judged, since other scripts share the machine."""
    seconds, keys, after = [], [], ""
    for _ in range(5):
        began = time.monotonic()
        page = call(ADMIN, "GET", f"{path}sort=distance_mi&limit=100&after={after}")
        seconds.append(time.monotonic() - began)
        keys += [(entry["distance_mi"], entry["id"]) for entry in page["items"]]
        after = page["next"]
    assert len(keys) == 500 and keys == sorted(set(keys))
    median = sorted(seconds)[2]
    print(f"a page of {what} took {median:.3f} s")
    assert median < 1


def main():
    with server.running():
        add_entries()
        every_distance_is_right("CN85", (45.5, -123))
        every_distance_is_right("FN31pr", (41 + 17.5 / 24, -74 + 15.5 / 12))
        every_distance_is_right("-90,180", (-90, 180))
        sorted_pages_are_quick("the directory", "/repeaters?near=CN85&")

        # Its point fills most of a request, and it names the distance as often as a search can.
        call(ADMIN, "PUT", "/accounts/1/email", {"email": "admin@example.com"}, 204)
        near = "45.5" + "0" * 60_000 + "1,-123"
        text = "distance_mi<0 or " * 116 + "distance_mi>=0"
        saved = call(ADMIN, "POST", "/searches", {"name": "Longest", "filter": text, "near": near}, 201)
        assert call(ADMIN, "GET", "/searches")["items"][0]["near"] == near
        sorted_pages_are_quick("the longest search", f"/searches/{saved['id']}/repeaters?")

        longest = {"name": "📡" * 200, "filter": text.replace("<0", "<1").ljust(2000), "near": "44" + near[2:]}
        edited = call(ADMIN, "PATCH", f"/searches/{saved['id']}", longest)
        assert [edited] == call(ADMIN, "GET", "/searches")["items"] == [saved | longest]
        sorted_pages_are_quick("the longest edit", f"/searches/{saved['id']}/repeaters?")


main()
