#!/usr/bin/env python3
"""Reads every page of the long lists, for five and then ten years of a chamber of 650 seats.

A year has 150 sitting days, each with three held votes and 25 one-day pairs. Every paired member
stays away, but for one each day, who votes in all three.
"""
import os
import time

from office import PORTS, add_party, call, day, server, sql

YEARS = int(os.environ.get("YEARS", 10))
SITTINGS = 150
LISTS = [
    "/broken-pairs", "/broken-pairs?member_id=1", "/broken-pairs?from=2027-02-01&to=9999-12-31",
    "/votes", "/pairs", "/members/1/votes", "/loyalty",
]


def add_years(first, last):
    """The routes would take minutes over this."""
    sql(f"""
        create temporary table sitting as
        select n, date '{day(0)}' + n * 365 / {SITTINGS} as day
        from generate_series({first * SITTINGS}, {last * SITTINGS - 1}) n;

        insert into vote (id, title, day, wanted, required_margin, is_held)
        select n * 3 + nth, 'Budget', day, 'aye', 1, true from sitting, generate_series(1, 3) nth;
        insert into instruction
        select n * 3 + nth, party_id, position from sitting, generate_series(1, 3) nth,
          (values (1, 'aye'), (2, 'no')) told (party_id, position);
        insert into pair (member_id, partner_id, first_day, last_day)
        select 1 + (n * 25 + nth) % 340, 341 + (n * 25 + nth) % 310, day, day
        from sitting, generate_series(0, 24) nth order by n, nth;

        insert into ballot
        select n * 3 + nth, id, case when id <= 340 then 'aye' else 'no' end
        from sitting, generate_series(1, 3) nth, member
        where case when id <= 340 then (id - 1 + n * 315) % 340 not between 1 and 24
          else (id - 341 + n * 285) % 310 > 24 end
        order by n, nth, id;
        analyze vote, instruction, pair, ballot
        """)


def read_all(path):
    items, after, began = [], "", time.monotonic()
    while True:
        page = call("GET", f"{path}{'&' if '?' in path else '?'}after={after}")
        items += page["items"]
        if "next" not in page:
            print(f"{time.monotonic() - began:6.3f}s for {len(items)} of {path}", flush=True)
            return items
        after = page["next"]


def rows_read():
    """Postgres adds a connection's counts as that ends, so this waits for a server to be gone."""
    others = """
        select count(*) from pg_stat_activity
        where datname = current_database() and usename = user and pid <> pg_backend_pid()"""
    while sql(others) != "0":
        time.sleep(0.05)
    return int(sql("""
        select (select sum(seq_tup_read) from pg_stat_user_tables)
          + (select sum(idx_tup_read) from pg_stat_user_indexes)"""))


def cost(path):
    """Rows are counted, since times vary too much on a busy machine."""
    before = rows_read()
    with server(PORTS[0]):
        assert read_all(path)
    return rows_read() - before


with server(PORTS[0]):
    add_party("Reds", "government", 340)
    add_party("Blues", "opposition", 310)

# Checking 2.7 million ballots as they're added would take minutes too.
sql("""
    alter table ballot disable trigger user,
      drop constraint ballot_vote_id_fkey, drop constraint unknown_member""")

# Twice the history may cost a little over twice as much, but nothing like four times.
add_years(0, YEARS // 2)
at_half = {path: cost(path) for path in LISTS}
add_years(YEARS // 2, YEARS)
growth = {path: round(cost(path) / at_half[path], 1) for path in LISTS}
assert max(growth.values()) < 2.5, growth

with server(PORTS[0]):
    began = time.monotonic()
    broken = read_all("/broken-pairs")
    assert time.monotonic() - began < YEARS, "it should take a few seconds"
    assert [(each["day"], each["vote_id"], each["member_id"]) for each in broken] == [
        (day(n * 365 // SITTINGS), n * 3 + nth, 1 + n * 25 % 340)
        for n in range(YEARS * SITTINGS) for nth in (1, 2, 3)
    ]
