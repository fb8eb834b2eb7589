#!/usr/bin/env python3
"""Sends writes that clash, all at once, to one built server and then shared between two.

They have to get the answers that they would get one at a time, and no round may stall.
"""
import collections
import itertools
import random
import threading
import time
from concurrent.futures import ThreadPoolExecutor

from office import PORTS, add_party, call, day, send, server, sql

CALLERS, ROUNDS = 12, 100
numbers = itertools.count(1)
days_apart = itertools.count(10_000, 3)
rng = random.Random(1)


def at_once(requests, ports):
    """Counts the answers, which are such as "201" and "409 already_paired"."""
    start = threading.Barrier(len(requests))

    def answer(request, port):
        start.wait()
        status, reply = send(*request, port=port)
        return f"{status} {reply['code']}" if status >= 400 and "code" in reply else str(status)

    began = time.monotonic()
    answers = collections.Counter(pool.map(answer, requests, itertools.cycle(ports)))
    took = time.monotonic() - began
    assert took < 10, f"{took:.0f} s for {answers}: {requests}"
    return answers


def one_day(number):
    return {"first_day": day(number), "last_day": day(number)}


def add(path):
    return call("POST", path, {"name": f"New {next(numbers)}"})["id"]


# Each of these makes a round's requests, and says what one of them is told, and what the rest are.

def pairs_with_one_partner():
    days = one_day(next(numbers))
    pairs = [{"member_id": member, "partner_id": 30, **days} for member in red[:CALLERS]]
    return [("POST", "/pairs", pair) for pair in pairs], "201", "409 already_paired"


def copies_of_a_leave():
    leave = {"member_id": 6, **one_day(next(numbers))}
    return [("POST", "/leaves", leave)] * CALLERS, "201", "409 leave_overlaps"


def copies_of_a_term():
    term = {"seat_id": add("/seats"), "member_id": add("/members"), "first_day": day(0)}
    return [("POST", "/terms", term)] * CALLERS, "201", "409 seat_taken"


def double_click():
    requests, won, lost = rng.choice([pairs_with_one_partner, copies_of_a_leave, copies_of_a_term])()
    return requests[:1] * 2, won, lost


def terms_moved_to_one_day():
    seat = add("/seats")
    terms = [{"seat_id": seat, "member_id": add("/members"), **one_day(on)} for on in range(CALLERS)]
    paths = [f"/terms/{call('POST', '/terms', term)['id']}" for term in terms]
    return [("PATCH", path, one_day(CALLERS)) for path in paths], "200", "409 seat_taken"


def parties_given_one_name():
    named = {"name": f"Wanted {next(numbers)}"}
    paths = [f"/parties/{add('/parties')}" for _ in range(CALLERS)]
    return [("PUT", path, named) for path in paths], "204", "409 name_taken"


def one_wins(clash, rounds):
    began = time.monotonic()
    for ports in [PORTS[:1], PORTS]:
        for _ in range(rounds):
            requests, won, lost = clash()
            answers = at_once(requests, ports)
            assert answers == {won: 1, lost: len(requests) - 1}, (clash.__name__, answers)
    print(f"{time.monotonic() - began:6.3f}s {clash.__name__}", flush=True)


def any_writes():
    """Sets up three days on which two Reds and two Blues have some of everything, and draws writes
    of every kind to those rows."""
    start = next(days_apart)
    ours, theirs = rng.sample(red, 2), rng.sample(blue, 2)
    both = ours + theirs
    first = one_day(start)
    motion = {
        "title": "Budget", "day": day(start), "wanted": "aye", "required_margin": 0,
        "instructions": [{"party_id": reds, "position": "aye"}],
    }
    leaves = [call("POST", "/leaves", {"member_id": each, **first})["leave"]["id"] for each in ours]
    vote = call("POST", "/votes", motion)["id"]
    recall = call("POST", f"/votes/{vote}/recalls", {"member_ids": ours})["recalls"][0]["id"]
    pair = call("POST", "/pairs", {"member_id": ours[0], "partner_id": theirs[0], **first})["id"]
    seat, newcomer = add("/seats"), add("/members")
    term = call("POST", "/terms", {"seat_id": seat, "member_id": newcomer, **first})["id"]

    def draw():
        on = day(start + rng.randrange(3))
        days = {"first_day": on, "last_day": day(start + 2)}
        member, leave = rng.choice(both), rng.choice(leaves)
        return rng.choice([
            ("POST", "/pairs", {"member_id": rng.choice(ours), "partner_id": theirs[0], **days}),
            ("PATCH", f"/pairs/{pair}", {"last_day": on}),
            ("DELETE", f"/pairs/{pair}"),
            ("POST", "/terms", {"seat_id": seat, "member_id": newcomer, **days}),
            ("PATCH", f"/terms/{term}", {"last_day": on}),
            ("DELETE", f"/terms/{term}"),
            ("DELETE", f"/seats/{seat}"),
            ("POST", "/leaves", {"member_id": member, **days}),
            ("PATCH", f"/leaves/{leave}", {"last_day": on}),
            ("POST", f"/leaves/{leave}/{rng.choice(['grant', 'refuse', 'withdraw'])}"),
            ("PUT", f"/leaves/{leave}/protection", {"is_protected": True}),
            ("POST", "/suspensions", {"member_id": member, **days}),
            ("PUT", f"/members/{ours[0]}/memberships/{on}", {"party_id": rng.choice([reds, blues])}),
            ("DELETE", f"/members/{ours[0]}/memberships/{on}"),
            ("PUT", f"/parties/{blues}/sides/{on}", {"side": rng.choice(["government", None])}),
            ("DELETE", f"/parties/{blues}/sides/{on}"),
            ("PUT", f"/votes/{vote}", {**motion, "day": on}),
            ("DELETE", f"/votes/{vote}"),
            ("PUT", f"/votes/{vote}/result", {"aye": rng.sample(both, 3), "no": [newcomer]}),
            ("DELETE", f"/votes/{vote}/result"),
            ("POST", f"/votes/{vote}/recalls", {"member_ids": rng.sample(ours, 2)}),
            ("DELETE", f"/recalls/{recall}"),
        ])

    answers = at_once([draw() for _ in range(CALLERS)], PORTS)
    assert all(answer < "500" for answer in answers), answers

    # The next round's days begin with everyone where they were.
    call("PUT", f"/members/{ours[0]}/memberships/{day(start + 3)}", {"party_id": reds})
    call("PUT", f"/parties/{blues}/sides/{day(start + 3)}", {"side": "opposition"})


with server(PORTS[0]), server(PORTS[1]), ThreadPoolExecutor(CALLERS) as pool:
    reds, red = add_party("Reds", "government", 24)
    blues, blue = add_party("Blues", "opposition", 12)
    for clash in [pairs_with_one_partner, copies_of_a_leave, copies_of_a_term, double_click]:
        one_wins(clash, ROUNDS)
    for clash in [terms_moved_to_one_day, parties_given_one_name]:
        one_wins(clash, ROUNDS // 5)
    for _ in range(ROUNDS):
        any_writes()

# A deadlock costs a second, which is too little to tell by the clock on a busy machine.
deadlocks = sql("select deadlocks from pg_stat_database where datname = current_database()")
assert deadlocks == "0", f"{deadlocks} deadlocks"
