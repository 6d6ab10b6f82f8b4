#!/usr/bin/env python3
"""Runs two copies of the built server on one database, beside a small SMTP relay."""
import contextlib
import random
import re
import subprocess
import time
from concurrent.futures import ThreadPoolExecutor

from harness import ADMIN, FIRST_PORT, PSQL, SECOND_PORT, Relay, Servers, sql, wait_until

servers = Servers(FIRST_PORT, SECOND_PORT)
call, add_member = servers.call, servers.add_member
relay = Relay()

# Each is a filter, and what it means in Python.
TERMS = [
    ('band = "70CM"', lambda e: e["band"] == "70cm"),
    ('mode = "dmr"', lambda e: e["mode"] == "dmr"),
    ('county in ("North ", "Coast")', lambda e: e["county"] in ("north", " COAST")),
    ('county starts_with "val"', lambda e: e["county"] == " Valley"),
    ('status != "off_air"', lambda e: e["status"] != "off_air"),
    ("tone = null", lambda e: e["tone"] is None),
    ("input_hz > output_hz", lambda e: e["offset_hz"] > 0),
    ("split", lambda e: e["split"]),
]


def random_search(rng):
    terms = [(rng.random() < 0.5, *term) for term in rng.sample(TERMS, 4)]
    text = " and ".join(f"not ({text})" if is_negated else text for is_negated, text, _ in terms)
    return text, lambda e: all(holds(e) != is_negated for is_negated, _, holds in terms)


def random_details(rng, location):
    output_hz, offset_hz, split = rng.choice(
        [(146940000, -600000, False), (442100000, 5000000, False), (146415000, 1000000, True)]
    )
    return {
        "output_hz": output_hz,
        "offset_hz": offset_hz,
        "split": split,
        "tone": rng.choice([None, "88.5"]),
        "location": location,
        "county": rng.choice(["north", " COAST", " Valley", "Hills"]),
        "mode": rng.choice(["fm", "dmr"]),
        "status": rng.choice(["on_air", "off_air"]),
    }


def edit_one_entry(token, number):
    """Returns its changes, as (before, after). The location names the change."""
    rng = random.Random(number)
    versions = [call(token, "POST", "/repeaters", random_details(rng, f"site-{number}-0"), 201)]
    for step in range(1, 6):
        details = random_details(rng, f"site-{number}-{step}")
        versions.append(call(token, "PATCH", f"/repeaters/{versions[0]['id']}", details))
    return list(zip([None] + versions, versions))


def emails_match_a_plain_model():
    rng = random.Random(1)
    tokens = {f"m{n}@example.com": add_member(f"m{n}@example.com") for n in range(30)}
    searches = []
    for address, token in tokens.items():
        for _ in range(3):
            text, holds = random_search(rng)
            saved = call(token, "POST", "/searches", {"name": "Mine", "filter": text}, 201)
            searches.append((address, saved["id"], holds))

    with ThreadPoolExecutor(8) as pool:
        histories = list(pool.map(edit_one_entry, list(tokens.values())[:8], range(8)))

    expected = {
        (address, after["location"])
        for history in histories
        for before, after in history
        for address, _, holds in searches
        if holds(after) or (before and holds(before))
    }
    assert 100 < len(expected) < 30 * 48 / 2, len(expected)
    wait_until("the emails", lambda: len(relay.inbox) >= len(expected))
    time.sleep(2)  # for any that shouldn't come
    got = [(address, re.search(r"Location: (\S+)", body)[1]) for address, body in relay.inbox]
    assert sorted(got) == sorted(expected)

    entries = [history[-1][1] for history in histories]
    for address, search_id, holds in searches:
        found = call(tokens[address], "GET", f"/searches/{search_id}/repeaters?sort=location")
        assert found["items"] == [entry for entry in entries if holds(entry)]
        call(tokens[address], "DELETE", f"/searches/{search_id}", status=204)


def refused_emails_arrive_once():
    """Staff keep retrying on both servers, before and after the relay is put right."""
    relay.inbox.clear()
    tokens = {f"r{n}@example.com": add_member(f"r{n}@example.com") for n in range(20)}
    for token in tokens.values():
        search = {"name": "Mine", "filter": 'location starts_with "refused"'}
        call(token, "POST", "/searches", search, 201)

    def all_are(delivery):
        lists = [call(token, "GET", "/alerts?limit=100")["items"] for token in tokens.values()]
        return [alert["delivery"] for alerts in lists for alert in alerts] == [delivery] * 1000

    def retry(_):
        return call(ADMIN, "POST", "/alerts/retry")["retried"]

    relay.refusal = "550 relay not permitted"
    locations = [f"refused-{n}" for n in range(50)]
    for location in locations:
        call(ADMIN, "POST", "/repeaters", random_details(random.Random(1), location), 201)
    wait_until("the refusals", lambda: all_are("failed"))

    with ThreadPoolExecutor(4) as pool:
        assert sum(pool.map(retry, range(20))) >= 1000
        wait_until("the second refusals", lambda: all_are("failed"))
        relay.refusal = None
        assert sum(pool.map(retry, range(20))) == 1000

    wait_until("the retried emails", lambda: all_are("sent"))
    got = [(address, re.search(r"Location: (\S+)", body)[1]) for address, body in relay.inbox]
    assert sorted(got) == sorted((address, place) for address in tokens for place in locations)


@contextlib.contextmanager
def holding(lock):
    """Another session has that lock until the block ends."""
    with subprocess.Popen(PSQL, stdin=subprocess.PIPE, stdout=subprocess.PIPE, text=True) as psql:
        print(f"begin; {lock}; select 'held';", file=psql.stdin, flush=True)
        assert psql.stdout.readline() == "held\n"
        yield


def is_awaited(table):
    query = f"""select 1 from pg_locks join pg_database on oid = database
        where datname = current_database() and relation = '{table}'::regclass and not granted"""
    return sql(query) != ""


def an_overtaken_edit_leaves_the_distance_alone():
    """A change is made and judged while an edit is under way, and only emailed after that edit."""
    relay.inbox.clear()
    token = add_member("mover@example.com")
    search = {"name": "Home", "filter": "distance_mi <= 30", "near": "CN85"}
    path = f"/searches/{call(token, 'POST', '/searches', search, 201)['id']}"
    details = random_details(random.Random(1), "Hill") | {"latitude": 45.6, "longitude": -123}

    # A change reads the latest search, and so would conflict with an edit of that one anyway.
    call(token, "POST", "/searches", {"name": "Latest", "filter": "false"}, 201)

    with ThreadPoolExecutor(1) as pool, holding("lock alert in share mode"):
        with holding("lock past_search in share mode"):
            edit = pool.submit(call, token, "PATCH", path, {"near": "CN84"})
            wait_until("the edit to begin", lambda: is_awaited("past_search"))
            call(token, "POST", "/repeaters", details, 201)
            wait_until("the change to be judged", lambda: is_awaited("alert"))
        assert edit.result()["near"] == "CN84"

    wait_until("the email", lambda: relay.inbox)
    assert "- Home (6.9 mi, from its earlier point)" in relay.inbox[0][1], relay.inbox
    call(token, "DELETE", path, status=204)


def racing_edits_all_take_effect():
    """Each field is edited by its own client, on both servers, while entries are being added."""
    token = add_member("racer@example.com")
    search = {"name": "Mine", "filter": "false", "near": "CN85"}
    search_id = call(token, "POST", "/searches", search, 201)["id"]

    with ThreadPoolExecutor(4) as pool:
        for n in range(1, 31):
            wanted = {"name": f"Name {n}", "filter": f"id = -{n}", "near": f"{n},0"}
            details = random_details(random.Random(n), "Hill")
            calls = [pool.submit(call, token, "POST", "/repeaters", details, 201)] + [
                pool.submit(call, token, "PATCH", f"/searches/{search_id}", {field: value})
                for field, value in wanted.items()
            ]
            for each in calls:
                each.result()
            assert call(token, "GET", "/searches")["items"] == [{"id": search_id} | wanted]


def the_largest_batch_is_alerted():
    """A whole batch of members have all the searches they may, each as long as it may be."""
    relay.inbox.clear()
    longest = "📡" * 200
    text = ("id<0 or " * 245 + 'location like "%📡%📡%📡%📡"').ljust(2000)

    def fill(number):
        token = add_member(f"big{number}@example.com")
        for _ in range(100):
            saved = call(token, "POST", "/searches", {"name": longest, "filter": text, "near": "CN85"}, 201)
        call(token, "POST", "/searches", {"name": "One more", "filter": "true"}, 409)
        return token, saved["id"]

    with ThreadPoolExecutor(4) as pool:
        token, search_id = list(pool.map(fill, range(26)))[0]

    began = time.monotonic()
    details = random_details(random.Random(1), longest) | {"tone": longest, "county": longest}
    details |= {"callsign": "VE7ABC-10/mm", "latitude": -45.5, "longitude": 57}
    added = call(token, "POST", "/repeaters", details, 201)
    wait_until("the largest batch", lambda: len(relay.inbox) >= 26)
    print(f"the largest batch took {time.monotonic() - began:.1f} s")
    assert len(relay.inbox) == len(dict(relay.inbox)) == 26
    assert all(body.count(longest) == 103 for _, body in relay.inbox)
    assert all(body.count(" (12436.9 mi)") == 100 for _, body in relay.inbox)
    listed = added | {"distance_mi": 12436.9}
    assert call(token, "GET", f"/searches/{search_id}/repeaters")["items"] == [listed]
    assert len(call(token, "GET", "/searches?limit=100")["items"]) == 100


def the_slowest_searches_are_alerted():
    """These take longer than a job is allowed by default, and then nobody after them was alerted."""
    text = "tone like county or " * 99 + "true"

    def fill(number):
        token = add_member(f"slow{number}@example.com")
        for _ in range(100):
            call(token, "POST", "/searches", {"name": "Slow", "filter": text}, 201)

    with ThreadPoolExecutor(4) as pool:
        list(pool.map(fill, range(12)))
    token = add_member("last@example.com")
    call(token, "POST", "/searches", {"name": "All", "filter": "true"}, 201)

    relay.inbox.clear()
    began = time.monotonic()
    nearly_alike = {"tone": "📡" * 200, "county": "%" + "📡" * 100 + "x"}
    call(token, "POST", "/repeaters", random_details(random.Random(1), "Hill") | nearly_alike, 201)
    wait_until("the slowest searches", lambda: len(relay.inbox) >= 13)
    print(f"the slowest searches took {time.monotonic() - began:.1f} s")
    assert len(relay.inbox) == len(dict(relay.inbox)) == 13 and "last@example.com" in dict(relay.inbox)


def main():
    with servers.running():
        emails_match_a_plain_model()
        refused_emails_arrive_once()
        an_overtaken_edit_leaves_the_distance_alone()
        racing_edits_all_take_effect()
        the_largest_batch_is_alerted()
        the_slowest_searches_are_alerted()


main()
