#!/usr/bin/env python3
"""Runs two copies of the built server on one database, with a chamber of 650 seats.

The checks share the chamber and its run of votes, and are listed at the end. Each one either undoes
what it changes, or keeps to days of its own.

Set VOTES or RECALL_DAYS for a longer history, and see the times that it prints.
"""
import collections
import contextlib
import os
import time
from concurrent.futures import ThreadPoolExecutor

from office import PORTS, add_party, call, day, send, server, timed

VOTES = int(os.environ.get("VOTES", 120))  # More than a page, so that a list cut short is seen.
RECALL_DAYS = int(os.environ.get("RECALL_DAYS", 20))
GOVERNMENT, OPPOSITION, PAIRS = 340, 310, 100

# The run of votes has one on each day from 0. These days come after it.
ASKING_DAY = VOTES
FIRST_RECALL_DAY = ASKING_DAY + 1
LAST_RECALL_DAY = FIRST_RECALL_DAY + RECALL_DAYS
ADDED_DAY = LAST_RECALL_DAY + 2  # The leaves that are extended to it are for the day before.


def schedule(on, required_margin):
    instructions = [{"party_id": reds, "position": "aye"}, {"party_id": blues, "position": "no"}]
    return call("POST", "/votes", {
        "title": "Budget", "day": day(on), "wanted": "aye", "required_margin": required_margin,
        "instructions": instructions,
    })["id"]


def forecast(vote):
    return call("GET", f"/votes/{vote}/forecast")


def pair_the_first_members():
    for one, other in zip(red[:PAIRS], blue):
        call("POST", "/pairs", {"member_id": one, "partner_id": other, "first_day": day(0)})


@contextlib.contextmanager
def earliest_leave():
    """Gives the path of a leave for the first day that there is, and then withdraws it."""
    body = {"member_id": red[-1], "first_day": "0001-01-01", "last_day": "0001-01-01"}
    path = f"/leaves/{call('POST', '/leaves', body)['leave']['id']}"
    yield path
    call("POST", f"{path}/withdraw")


# ## While the run of votes is still to come

def forecast_a_full_page():
    assert len(timed("GET", "/forecasts")["items"]) == 100


def weigh_the_longest_leave(votes):
    weighed = timed(
        "GET", f"/leaves/weighing?member_id={red[-1]}&first_day=0001-01-01&last_day=9999-12-31")
    assert weighed["is_safe"] and len(weighed["effects"]) == len(votes)


def extend_over_every_vote(votes):
    with earliest_leave() as leave:
        assert timed("PATCH", leave, {"last_day": "9999-12-31"})["status"] == "granted"
        assert forecast(votes[-1])["margin"] == 29
        call("PATCH", leave, {"last_day": "0001-01-01"})


# ## Once it has been held

def hold(votes):
    """Everyone who isn't paired votes as they're told, and so does the last Red who is."""
    division = {"aye": red[PAIRS - 1:], "no": blue[PAIRS:]}
    for vote in votes:
        call("PUT", f"/votes/{vote}/result", division)
    timed("PUT", f"/votes/{votes[0]}/result", division)


def refuse_to_extend_over_held_votes():
    with earliest_leave() as leave:
        assert send("PATCH", leave, {"last_day": day(VOTES)})[1]["code"] == "vote_held"


def report_on_the_held_votes():
    broken = timed("GET", "/broken-pairs")["items"]
    assert [each["member_id"] for each in broken] == [red[PAIRS - 1]] * 100
    after = timed("GET", "/loyalty")["next"]
    unpaired = timed("GET", f"/loyalty?after={after}")["items"]
    assert all(each["score"]["followed"] == VOTES for each in unpaired)
    assert len(timed("GET", f"/members/{red[-1]}/votes")["items"]) == 100


# ## Races between the two servers

def ask_leave(member):
    body = {"member_id": member, "first_day": day(ASKING_DAY), "last_day": day(ASKING_DAY)}
    return call("POST", "/leaves", body, PORTS[member % 2])["leave"]["status"]


def ask_at_once():
    """The margin is 30 and 20 is required, so just 10 of these 40 requests can be granted. Returns
    the vote."""
    vote = schedule(ASKING_DAY, 20)
    with ThreadPoolExecutor(40) as pool:
        statuses = list(pool.map(ask_leave, red[-40:]))
    assert (statuses.count("granted"), statuses.count("pending")) == (10, 30), statuses
    return vote


def add_day(leave):
    """Extends a one-day leave, or for every fourth, asks for the next day as a second leave."""
    member, next_day = leave["member_id"], day(ADDED_DAY)
    if member % 4 == 0:
        body = {"member_id": member, "first_day": next_day, "last_day": next_day}
        return call("POST", "/leaves", body, PORTS[1])["leave"]["status"] == "granted"
    status, reply = send("PATCH", f"/leaves/{leave['id']}", {"last_day": next_day}, PORTS[member % 2])
    assert status == 200 or (status, reply["code"]) == (409, "short_of_margin"), reply
    return status == 200


def extend_at_once():
    """The margin is 30 and 20 is required, so just 10 of these 40 members can stay away longer."""
    days = {"first_day": day(ADDED_DAY - 1), "last_day": day(ADDED_DAY - 1)}
    leaves = [call("POST", "/leaves", {"member_id": member, **days})["leave"] for member in red[-40:]]
    vote = schedule(ADDED_DAY, 20)
    with ThreadPoolExecutor(40) as pool:
        assert sum(pool.map(add_day, leaves)) == 10
    assert forecast(vote)["margin"] == 20


def close_during_renewal(pool):
    """A new whip replaces their token on one server, as their account is closed on the other."""
    account = call("POST", "/accounts", {"name": "Wyn", "role": "whip"})["id"]
    old = call("POST", f"/accounts/{account}/token")["token"]
    renewal = pool.submit(send, "POST", f"/accounts/{account}/token", None, PORTS[1], old)
    closing = pool.submit(call, "POST", f"/accounts/{account}/close")
    assert closing.result()["is_closed"]
    status, reply = renewal.result()
    assert status in (201, 401) or (status, reply["code"]) == (409, "account_closed"), reply
    for token in [old, reply["token"]] if status == 201 else [old]:
        assert [send("GET", "/seats", None, port, token)[0] for port in PORTS] == [401, 401]
    return status


def close_accounts_as_they_renew():
    with ThreadPoolExecutor(2) as pool:
        print("renewals:", collections.Counter(close_during_renewal(pool) for _ in range(120)))
    after = timed("GET", "/accounts")["next"]
    rest = call("GET", f"/accounts?after={after}")["items"]
    assert [each["id"] for each in rest] == list(range(101, 122))


def protect_during_recall(pool, vote, leave):
    """A leave is protected on one server, as its member is recalled on the other."""
    body = {"member_ids": [leave["member_id"]]}
    recall = pool.submit(send, "POST", f"/votes/{vote}/recalls", body, PORTS[1])
    time.sleep(leave["id"] % 20 / 250)  # so that the protection lands at each stage of the recall
    assert call("PUT", f"/leaves/{leave['id']}/protection", {"is_protected": True})["is_protected"]
    status, reply = recall.result()
    assert status == 201 or (status, reply["code"]) == (409, "cannot_recall"), reply
    assert call("GET", f"/recalls?member_id={leave['member_id']}")["items"] == []
    return status


def recall_the_government():
    """Every Red who isn't paired goes on leave, and is recalled for a vote on each of its days."""
    away, first = red[PAIRS:], FIRST_RECALL_DAY
    days = {"first_day": day(first), "last_day": day(LAST_RECALL_DAY)}
    leaves = [call("POST", "/leaves", {"member_id": member, **days})["leave"] for member in away]
    votes = [schedule(first + on, 20) for on in range(RECALL_DAYS + 1)]
    last = votes.pop()
    for vote in votes:
        call("POST", f"/votes/{vote}/recalls", {"member_ids": away})

    # The margin is 30 with all of them, so all but 10 are needed.
    plan = timed("GET", f"/votes/{last}/recall-plan")
    assert (plan["shortfall"], plan["is_enough"]) == (len(away) - 10, True)
    assert [each["member_id"] for each in plan["candidates"]] == away[::-1]
    assert send("POST", f"/votes/{last}/recalls", {"member_ids": list(range(1, 140_000))})[0] == 422
    recalls = timed("POST", f"/votes/{last}/recalls", {"member_ids": away[::-1]})["recalls"]
    assert [each["member_id"] for each in recalls] == away[::-1]
    assert len(timed("GET", f"/recalls?vote_id={last}")["items"]) == 100
    forecasts = timed("GET", f"/forecasts?from={day(first)}&to={day(LAST_RECALL_DAY)}")["items"]
    assert {each["margin"] for each in forecasts} == {30}
    asked = timed("POST", "/leaves", {"member_id": blue[-1], **days})
    assert {each["finding"] for each in asked["effects"]} == {"relies_on_recall"}

    timed("PUT", f"/votes/{votes[0]}/result", {"aye": away[1:], "no": []})
    assert timed("GET", f"/members/{away[0]}/loyalty")["score"]["absent"] == 1
    timed("DELETE", f"/recalls/{recalls[0]['id']}")
    timed("PATCH", f"/leaves/{leaves[-1]['id']}", {"last_day": day(first)})
    timed("POST", f"/leaves/{leaves[-2]['id']}/withdraw")
    timed("PUT", f"/leaves/{leaves[-3]['id']}/protection", {"is_protected": True})
    timed("DELETE", f"/votes/{last}")

    raced = schedule(LAST_RECALL_DAY, 20)
    with ThreadPoolExecutor(1) as pool:
        statuses = [protect_during_recall(pool, raced, leave) for leave in leaves[:120]]
    print("recalls:", collections.Counter(statuses))


# ## After both are killed, on one new server

def count_every_seat_once(vote):
    """The vote is the one for which ask_at_once gave away the spare members."""
    found = timed("GET", f"/votes/{vote}/forecast")
    assert found["margin"] == 20 and found["tally"]["paired"] == 2 * PAIRS
    assert len({each["seat_id"] for each in found["seats"]}) == 650
    assert sum(found["tally"].values()) == 650


def correct_a_voters_term(vote):
    """It can begin as early as there is, but not after the first of its member's ballots."""
    before = forecast(vote)
    timed("PATCH", "/terms/650", {"first_day": "0001-01-01"})
    assert send("PATCH", "/terms/650", {"first_day": day(1)})[0] == 409
    timed("PATCH", "/terms/650", {"last_day": day(ASKING_DAY)})
    assert forecast(vote) == before
    call("PATCH", "/terms/650", {"first_day": day(0), "last_day": None})


def void_a_pair_and_restore_it(vote):
    """The first Red has never voted. Their pair goes with their seat, and comes back with it."""
    before = forecast(vote)
    timed("PATCH", "/terms/1", {"first_day": "9999-12-31"})
    tally = forecast(vote)["tally"]
    assert (tally["vacant"], tally["paired"]) == (1, 2 * PAIRS - 2)
    timed("PATCH", "/terms/1", {"first_day": day(0)})
    assert forecast(vote) == before


def end_every_pair_at_once(vote):
    crossing = f"/parties/{blues}/sides/{day(ASKING_DAY)}"
    timed("PUT", crossing, {"side": "government"})
    assert forecast(vote)["tally"]["paired"] == 0
    call("DELETE", crossing)


with server(PORTS[0]), server(PORTS[1]):
    reds, red = add_party("Reds", "government", GOVERNMENT)
    blues, blue = add_party("Blues", "opposition", OPPOSITION)
    pair_the_first_members()
    run_of_votes = [schedule(on, 1) for on in range(VOTES)]

    forecast_a_full_page()
    weigh_the_longest_leave(run_of_votes)
    extend_over_every_vote(run_of_votes)

    hold(run_of_votes)
    refuse_to_extend_over_held_votes()
    report_on_the_held_votes()

    tight_vote = ask_at_once()
    extend_at_once()
    close_accounts_as_they_renew()
    recall_the_government()

with server(PORTS[0]):
    count_every_seat_once(tight_vote)
    correct_a_voters_term(tight_vote)
    void_a_pair_and_restore_it(tight_vote)
    end_every_pair_at_once(tight_vote)
