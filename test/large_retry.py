#!/usr/bin/env python3
"""Retries tens of thousands of failed alerts on the built server, while members go on writing.

Sending that many emails takes minutes, so here the relay is down, and the failed alerts are put
straight into the database. slow/large_retry.sh passes --with-emails, to do it all through a relay.
"""
import contextlib
import random
import re
import sys
import threading
import time
from concurrent.futures import ThreadPoolExecutor

from harness import ADMIN, FIRST_PORT, SECOND_PORT, Relay, Servers, sql, wait_until

ENTRY = {"output_hz": 442100000, "offset_hz": 5000000, "location": "Hill", "county": "Coast", "mode": "dmr"}
BACKLOG_TIMEOUT = 900  # in seconds, for anything that goes through a whole backlog
first, second = Servers(FIRST_PORT), Servers(SECOND_PORT)


@contextlib.contextmanager
def running_with_backlog(server):
    """Each failed try is logged, so that goes to a file. It still has jobs at the end, so it's killed."""
    with open("servers.log", "a") as log, server.running(ends_by_kill=True, log=log):
        yield


def count(delivery):
    return int(sql(f"select count(*) from alert where delivery = '{delivery}'"))


@contextlib.contextmanager
def meanwhile(write, pause):
    """Calls write(1), write(2) and so on until the block ends. Yields a list of their answers."""
    answers, is_over = [], threading.Event()

    def keep_writing():
        while not is_over.is_set():
            answers.append(write(len(answers) + 1))
            is_over.wait(pause)

    with ThreadPoolExecutor(1) as pool:
        writer = pool.submit(keep_writing)
        try:
            yield answers
        finally:
            is_over.set()
        writer.result()


def retry(server=first):
    began = time.monotonic()
    retried = server.call(ADMIN, "POST", "/alerts/retry", timeout=BACKLOG_TIMEOUT)["retried"]
    print(f"retrying {retried} took {time.monotonic() - began:.1f} s")
    return retried


def put_failed_alerts(members, changes):
    """The first members each get a failed alert for each of some new changes."""
    sql(f"""
        with made as (
          insert into repeater_change (after, last_search_id)
          select to_jsonb(repeater), 0 from repeater, generate_series(1, {changes}) where id = 1
          returning id)
        insert into alert (member_id, change_id, search_ids, delivery)
        select member_id, made.id, array[search.id], 'failed'
        from made, (select * from saved_search order by id limit {members}) search""")


def a_large_retry_succeeds_while_an_entry_is_edited(bob, with_emails):
    if with_emails:
        relay = Relay()
        relay.refusal = "550 5.1.1 no such user"
        added = [first.call(bob, "POST", "/repeaters", ENTRY, 201) for _ in range(200)]
        wait_until("the refusals", lambda: count("failed") == 50_000, BACKLOG_TIMEOUT)
        relay.refusal = None
    else:
        put_failed_alerts(members=250, changes=200)

    with meanwhile(lambda n: first.call(bob, "PATCH", "/repeaters/1", {"tone": f"T{n}"}), 1) as edits:
        assert retry() == 50_000
    assert retry() == count("failed") == 0

    if with_emails:
        changes = [(str(entry["id"]), entry["tone"] or "none") for entry in added + edits]
        expected = [(f"m{n}@example.com", *change) for n in range(250) for change in changes]
        wait_until("the emails", lambda: count("sent") >= len(expected), BACKLOG_TIMEOUT)
        entry_and_tone = re.compile(r"Entry: (\d+).*Tone: (\S+)", re.S)
        got = [(address, *entry_and_tone.search(body).groups()) for address, body in relay.inbox]
        assert sorted(got) == sorted(expected), (len(got), list(set(got) ^ set(expected))[:9])


def any_write(bob, rng):
    """Makes one of the writes that members and staff have, on either server."""
    call = rng.choice([first, second]).call
    text = f"T{rng.random()}"
    kind = rng.choice(["edit", "add", "search", "member"])
    if kind == "edit":
        call(bob, "PATCH", "/repeaters/1", {"tone": text})
    elif kind == "add":
        call(bob, "POST", "/repeaters", ENTRY, 201)
    elif kind == "search":
        saved = call(bob, "POST", "/searches", {"name": text, "filter": "true"}, 201)
        call(bob, "PATCH", f"/searches/{saved['id']}", {"near": "CN85"})
        call(bob, "DELETE", f"/searches/{saved['id']}", status=204)
    else:
        account = {"name": text, "email": "brief@example.com", "role": "member"}
        added = call(ADMIN, "POST", "/accounts", account, 201)
        call(ADMIN, "DELETE", f"/accounts/{added['id']}", status=204)


def a_retry_is_killed():
    """Returns once it's clear what the retry had saved by then."""
    before = count("failed")
    with ThreadPoolExecutor(1) as pool, running_with_backlog(second):
        pool.submit(retry, second)
        wait_until("the retry to get somewhere", lambda: count("failed") < before)
    sql("begin; lock alert in share mode; commit")


def any_backlog_is_taken_once_whatever_goes_on(bob):
    rng = random.Random(1)
    for members, staff, is_killed in [(1, 1, False), (rng.randint(2, 249), 3, False), (250, 2, True)]:
        first_change = int(sql("select max(id) + 1 from repeater_change"))
        changes = 30_000 // members
        put_failed_alerts(members, changes)
        if is_killed:
            a_retry_is_killed()

        left = count("failed")
        with running_with_backlog(second), meanwhile(lambda _: any_write(bob, rng), 0.2):
            with ThreadPoolExecutor(staff) as pool:
                counts = list(pool.map(retry, [(first, second)[n % 2] for n in range(staff)]))
        assert sum(counts) == left and count("failed") == 0, (members, counts, left)

        # The relay is down, so each alert still has the one job that will email it.
        jobs = sql(f"""
            select count(*), count(distinct value) from st_jobs where queue = 'emails' and
              (value::jsonb ->> 'change_id')::int - {first_change} between 0 and {changes - 1}""")
        assert jobs == f"{members * changes}|{members * changes}", (members, jobs)


def an_alert_that_fails_again_is_left_for_the_next_retry():
    first_change = int(sql("select max(id) + 1 from repeater_change"))
    put_failed_alerts(members=100, changes=120)
    refuse = f"update alert set delivery = 'failed' where change_id = {first_change} and delivery = 'waiting'"
    with meanwhile(lambda _: sql(refuse), 0.1):
        assert retry() == 12_000
    assert retry() > 0


def main():
    with_emails = "--with-emails" in sys.argv
    with running_with_backlog(first):
        bob = first.add_member("bob@example.com")
        first.call(bob, "POST", "/repeaters", ENTRY, 201)
        for n in range(250):
            member = first.add_member(f"m{n}@example.com")
            first.call(member, "POST", "/searches", {"name": "All", "filter": "true"}, 201)
        a_large_retry_succeeds_while_an_entry_is_edited(bob, with_emails)
        if not with_emails:
            any_backlog_is_taken_once_whatever_goes_on(bob)
            an_alert_that_fails_again_is_left_for_the_next_retry()


main()
