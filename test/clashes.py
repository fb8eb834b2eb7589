#!/usr/bin/env python3
"""Sends writes that clash, all at once, to one built server and then shared between two.

They have to get the answers that they would get one at a time, and no round may stall.
"""
import collections
import itertools
import threading
import time
from concurrent.futures import ThreadPoolExecutor

from office import PORTS, add_party, call, day, send, server, sql

CALLERS, ROUNDS = 12, 100
numbers = itertools.count(1)


def at_once(requests, ports):
    """Counts the answers, which are such as "201" and "409 already_paired"."""
    start = threading.Barrier(len(requests))

    def answer(request, port):
        start.wait()
        status, reply = send(*request, port=port)
        return f"{status} {reply['code']}" if status >= 400 and "code" in reply else str(status)

    began = time.monotonic()
    answers = collections.Counter(pool.map(answer, requests, itertools.cycle(ports)))
    took = time.monotonic() - began
    assert took < 10, f"{took:.0f} s for {answers}: {requests}"
    return answers


def one_day(number):
    return {"first_day": day(number), "last_day": day(number)}


def add(path):
    return call("POST", path, {"name": f"New {next(numbers)}"})["id"]


# Each of these makes a round's requests, and says what all but one of them are told.

def pairs_with_one_partner():
    days = one_day(next(numbers))
    pairs = [{"member_id": member, "partner_id": 30, **days} for member in red[:CALLERS]]
    return [("POST", "/pairs", pair) for pair in pairs], "201", "409 already_paired"


def copies_of_a_leave():
    leave = {"member_id": 6, **one_day(next(numbers))}
    return [("POST", "/leaves", leave)] * CALLERS, "201", "409 leave_overlaps"


def copies_of_a_term():
    term = {"seat_id": add("/seats"), "member_id": add("/members"), "first_day": day(0)}
    return [("POST", "/terms", term)] * CALLERS, "201", "409 seat_taken"


def one_wins(clash, rounds):
    began = time.monotonic()
    for ports in [PORTS[:1], PORTS]:
        for _ in range(rounds):
            requests, won, lost = clash()
            answers = at_once(requests, ports)
            assert answers == {won: 1, lost: len(requests) - 1}, (clash.__name__, answers)
    print(f"{time.monotonic() - began:6.3f}s {clash.__name__}", flush=True)


with server(PORTS[0]), server(PORTS[1]), ThreadPoolExecutor(CALLERS) as pool:
    reds, red = add_party("Reds", "government", 24)
    blues, blue = add_party("Blues", "opposition", 12)
    for clash in [pairs_with_one_partner, copies_of_a_leave, copies_of_a_term]:
        one_wins(clash, ROUNDS)

# A deadlock costs a second, which is too little to tell by the clock on a busy machine.
deadlocks = sql("select deadlocks from pg_stat_database where datname = current_database()")
assert deadlocks == "0", f"{deadlocks} deadlocks"
