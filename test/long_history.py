#!/usr/bin/env python3
"""Reads every page of the report of broken pairs, with ten years of a chamber of 650 seats.

A year has 150 sitting days, each with three held votes and 25 one-day pairs. Every paired member
stays away, but for one each day, who votes in all three.
"""
import os
import time

from office import PORTS, add_party, call, day, server, sql

YEARS = int(os.environ.get("YEARS", 10))
SITTINGS = 150


def add_years(first, last):
    """The routes would take many minutes over this, and so would the checks on each ballot."""
    sql(f"""
        create temporary table sitting as
        select n, date '{day(0)}' + n * 365 / {SITTINGS} as day
        from generate_series({first * SITTINGS}, {last * SITTINGS - 1}) n;

        insert into vote (id, title, day, wanted, required_margin, is_held)
        select n * 3 + nth, 'Budget', day, 'aye', 1, true from sitting, generate_series(1, 3) nth;
        insert into instruction
        select n * 3 + nth, party_id, position from sitting, generate_series(1, 3) nth,
          (values (1, 'aye'), (2, 'no')) told (party_id, position);
        insert into pair (member_id, partner_id, first_day, last_day)
        select 1 + (n * 25 + nth) % 340, 341 + (n * 25 + nth) % 310, day, day
        from sitting, generate_series(0, 24) nth order by n, nth;

        alter table ballot disable trigger user,
          drop constraint if exists ballot_vote_id_fkey, drop constraint if exists unknown_member;
        insert into ballot
        select n * 3 + nth, id, case when id <= 340 then 'aye' else 'no' end
        from sitting, generate_series(1, 3) nth, member
        where case when id <= 340 then (id - 1 + n * 315) % 340 not between 1 and 24
          else (id - 341 + n * 285) % 310 > 24 end
        order by n, nth, id;
        analyze vote, instruction, pair, ballot
        """)


def read_all(path):
    items, after, began = [], "", time.monotonic()
    while True:
        page = call("GET", f"{path}?after={after}")
        items += page["items"]
        if "next" not in page:
            print(f"{time.monotonic() - began:6.3f}s for {len(items)} of {path}", flush=True)
            return items
        after = page["next"]


with server(PORTS[0]):
    add_party("Reds", "government", 340)
    add_party("Blues", "opposition", 310)
    add_years(0, YEARS)

    began = time.monotonic()
    broken = read_all("/broken-pairs")
    assert time.monotonic() - began < YEARS, "it should take a few seconds"
    assert [(each["day"], each["vote_id"], each["member_id"]) for each in broken] == [
        (day(n * 365 // SITTINGS), n * 3 + nth, 1 + n * 25 % 340)
        for n in range(YEARS * SITTINGS) for nth in (1, 2, 3)
    ]
