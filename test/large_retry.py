#!/usr/bin/env python3
"""Retries tens of thousands of failed alerts on the built server, while members go on writing.

Sending that many emails takes minutes, so here the relay is down, and the failed alerts are put
straight into the database. slow/large_retry.sh passes --with-emails, to do it all through a relay.
"""
import contextlib
import json
import os
import random
import re
import socketserver
import subprocess
import sys
import threading
import time
import urllib.error
import urllib.request
from concurrent.futures import ThreadPoolExecutor

ADMIN = "the-admin-token-for-tests"
PORT = int(os.environ["PORT"])
RELAY_PORT = PORT + 2
ENTRY = {"output_hz": 442100000, "offset_hz": 5000000, "location": "Hill", "county": "Coast", "mode": "dmr"}
inbox = []  # (address, entry's id, tone)
refusing = threading.Event()  # While it's set, the relay refuses every address.


class Relay(socketserver.StreamRequestHandler):
    def handle(self):
        self.wfile.write(b"220 ready\r\n")
        for line in self.rfile:
            if line.startswith(b"RCPT") and refusing.is_set():
                self.wfile.write(b"550 5.1.1 no such user\r\n")
                continue
            if line.startswith(b"DATA"):
                self.wfile.write(b"354 go on\r\n")
                if not self.read_email():
                    return
            self.wfile.write(b"221 bye\r\n" if line.startswith(b"QUIT") else b"250 ok\r\n")

    def read_email(self):
        text = ""
        for line in self.rfile:
            if line == b".\r\n":
                inbox.append(re.search(r"(m\d+)@.*Entry: (\d+).*Tone: (\S+)", text, re.S).groups())
                return True
            text += line.decode()
        return False


class RelayServer(socketserver.ThreadingTCPServer):
    allow_reuse_address = daemon_threads = True
    request_queue_size = 64

    def handle_error(self, *_):
        """The server is killed with its connections open."""


def sql(statement):
    psql = ["psql", "-qAt", os.environ["DATABASE_URL"], "-c", statement]
    return subprocess.check_output(psql, text=True).strip()


def count(delivery):
    return int(sql(f"select count(*) from alert where delivery = '{delivery}'"))


def call(token, method, path, body=None, status=200, port=PORT):
    request = urllib.request.Request(
        f"http://127.0.0.1:{port}{path}",
        method=method,
        data=None if body is None else json.dumps(body).encode(),
        headers={"authorization": f"Bearer {token}", "content-type": "application/json"},
    )
    try:
        reply = urllib.request.urlopen(request, timeout=900)
    except urllib.error.HTTPError as refusal:
        reply = refusal
    text = reply.read()
    assert reply.status == status, (method, path, reply.status, text)
    return json.loads(text or "null")


def wait_until(what, condition):
    deadline = time.monotonic() + 900
    while not condition():
        assert time.monotonic() < deadline, f"gave up waiting for {what}"
        time.sleep(0.2)


def is_up(port):
    try:
        return urllib.request.urlopen(f"http://127.0.0.1:{port}/healthz", timeout=5).status == 200
    except OSError:
        return False


@contextlib.contextmanager
def server(port):
    settings = {
        "ADMIN_TOKEN": ADMIN,
        "MAIL_FROM": "alerts@example.com",
        "SMTP": f"127.0.0.1:{RELAY_PORT}",
        "SMTP_LOCAL": "true",
        "PORT": str(port),
    }
    with open(f"{port}.log", "a") as log:
        process = subprocess.Popen([os.environ["PROGRAM"]], env=os.environ | settings, stderr=log)
    try:
        wait_until("the server", lambda: process.poll() is not None or is_up(port))
        yield process
    finally:
        process.kill()
        process.wait()


def add_member(name):
    account = {"name": name, "email": f"{name}@example.com", "role": "member"}
    added = call(ADMIN, "POST", "/accounts", account, 201)
    return call(ADMIN, "POST", f"/accounts/{added['id']}/token", status=201)["token"]


@contextlib.contextmanager
def meanwhile(write, pause):
    """Calls write(1), write(2) and so on until the block ends. Yields a list of their answers."""
    answers, is_over = [], threading.Event()

    def keep_writing():
        while not is_over.is_set():
            answers.append(write(len(answers) + 1))
            is_over.wait(pause)

    with ThreadPoolExecutor(1) as pool:
        writer = pool.submit(keep_writing)
        try:
            yield answers
        finally:
            is_over.set()
        writer.result()


def retry(port=PORT):
    began = time.monotonic()
    retried = call(ADMIN, "POST", "/alerts/retry", port=port)["retried"]
    print(f"retrying {retried} took {time.monotonic() - began:.1f} s")
    return retried


def put_failed_alerts(members, changes):
    """The first members each get a failed alert for each of some new changes."""
    sql(f"""
        with made as (
          insert into repeater_change (after, last_search_id)
          select to_jsonb(repeater), 0 from repeater, generate_series(1, {changes}) where id = 1
          returning id)
        insert into alert (member_id, change_id, search_ids, delivery)
        select member_id, made.id, array[search.id], 'failed'
        from made, (select * from saved_search order by id limit {members}) search""")


def a_large_retry_succeeds_while_an_entry_is_edited(bob, with_emails):
    if with_emails:
        refusing.set()
        added = [call(bob, "POST", "/repeaters", ENTRY, 201) for _ in range(200)]
        wait_until("the refusals", lambda: count("failed") == 50_000)
        refusing.clear()
    else:
        put_failed_alerts(members=250, changes=200)

    with meanwhile(lambda n: call(bob, "PATCH", "/repeaters/1", {"tone": f"T{n}"}), 1) as edits:
        assert retry() == 50_000
    assert retry() == count("failed") == 0

    if with_emails:
        changes = [(str(entry["id"]), entry["tone"] or "none") for entry in added + edits]
        expected = [(f"m{n}", *change) for n in range(250) for change in changes]
        wait_until("the emails", lambda: count("sent") >= len(expected))
        assert sorted(inbox) == sorted(expected), (len(inbox), list(set(inbox) ^ set(expected))[:9])


def any_write(bob, rng):
    """Makes one of the writes that members and staff have, on either server."""
    port = rng.choice([PORT, PORT + 1])
    text = f"T{rng.random()}"
    kind = rng.choice(["edit", "add", "search", "member"])
    if kind == "edit":
        call(bob, "PATCH", "/repeaters/1", {"tone": text}, port=port)
    elif kind == "add":
        call(bob, "POST", "/repeaters", ENTRY, 201, port)
    elif kind == "search":
        saved = call(bob, "POST", "/searches", {"name": text, "filter": "true"}, 201, port)
        call(bob, "PATCH", f"/searches/{saved['id']}", {"near": "CN85"}, port=port)
        call(bob, "DELETE", f"/searches/{saved['id']}", status=204, port=port)
    else:
        account = {"name": text, "email": "brief@example.com", "role": "member"}
        added = call(ADMIN, "POST", "/accounts", account, 201, port)
        call(ADMIN, "DELETE", f"/accounts/{added['id']}", status=204, port=port)


def a_retry_is_killed():
    """Returns once it's clear what the retry had saved by then."""
    before = count("failed")
    with ThreadPoolExecutor(1) as pool, server(PORT + 1):
        pool.submit(retry, PORT + 1)
        wait_until("the retry to get somewhere", lambda: count("failed") < before)
    sql("begin; lock alert in share mode; commit")


def any_backlog_is_taken_once_whatever_goes_on(bob):
    rng = random.Random(1)
    for members, staff, is_killed in [(1, 1, False), (rng.randint(2, 249), 3, False), (250, 2, True)]:
        first_change = int(sql("select max(id) + 1 from repeater_change"))
        changes = 30_000 // members
        put_failed_alerts(members, changes)
        if is_killed:
            a_retry_is_killed()

        left = count("failed")
        with server(PORT + 1), meanwhile(lambda _: any_write(bob, rng), 0.2):
            with ThreadPoolExecutor(staff) as pool:
                counts = list(pool.map(retry, [PORT + n % 2 for n in range(staff)]))
        assert sum(counts) == left and count("failed") == 0, (members, counts, left)

        # The relay is down, so each alert still has the one job that will email it.
        jobs = sql(f"""
            select count(*), count(distinct value) from st_jobs where queue = 'emails' and
              (value::jsonb ->> 'change_id')::int - {first_change} between 0 and {changes - 1}""")
        assert jobs == f"{members * changes}|{members * changes}", (members, jobs)


def an_alert_that_fails_again_is_left_for_the_next_retry():
    first_change = int(sql("select max(id) + 1 from repeater_change"))
    put_failed_alerts(members=100, changes=120)
    refuse = f"update alert set delivery = 'failed' where change_id = {first_change} and delivery = 'waiting'"
    with meanwhile(lambda _: sql(refuse), 0.1):
        assert retry() == 12_000
    assert retry() > 0


def main():
    with_emails = "--with-emails" in sys.argv
    if with_emails:
        relay = RelayServer(("127.0.0.1", RELAY_PORT), Relay)
        threading.Thread(target=relay.serve_forever, daemon=True).start()

    with server(PORT):
        bob = add_member("bob")
        call(bob, "POST", "/repeaters", ENTRY, 201)
        for n in range(250):
            call(add_member(f"m{n}"), "POST", "/searches", {"name": "All", "filter": "true"}, 201)
        a_large_retry_succeeds_while_an_entry_is_edited(bob, with_emails)
        if not with_emails:
            any_backlog_is_taken_once_whatever_goes_on(bob)
            an_alert_that_fails_again_is_left_for_the_next_retry()


main()
