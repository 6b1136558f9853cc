#!/usr/bin/env python3
"""Sends long requests while Postgres's statistics say that the tables are nearly empty.

It judges them by how many rows Postgres reads, since their times depend on the machine's load.
"""
import time
from contextlib import contextmanager

from service import PORTS, add_operator, all_pages, analyze, day, ok, open_hotel, run_sql

OTHER_SESSIONS = """
    select pid from pg_stat_activity
    where datname = current_database() and usename = current_user and pid <> pg_backend_pid()"""

ROWS_READ = """
    select sum(seq_tup_read) + (select sum(idx_tup_read) from pg_stat_user_indexes)
    from pg_stat_user_tables"""


@contextmanager
def new_hotel(room_nights, most_reads_each):
    """Runs the program on an empty database, which only gathers statistics when it's told to."""
    run_sql("set client_min_messages = warning; drop schema public cascade; create schema public")
    with open_hotel(PORTS[:1]):
        for table in run_sql("select relname from pg_stat_user_tables").split():
            run_sql(f"alter table {table} set (autovacuum_enabled = off)")
        yield add_operator("Sun")

    # A session has reported all that it read by the time it ends.
    while run_sql(OTHER_SESSIONS):
        time.sleep(0.1)
    rows_read = int(run_sql(ROWS_READ))
    print(f"Postgres read {rows_read:,} rows", flush=True)
    assert 0 < rows_read <= room_nights * most_reads_each


def terms(code, first, nights):
    period = {"first_night": day(first), "last_night": day(first + nights - 1)}
    return {**period, "room_type": code, "guaranteed": 2000, "returnable": 0, "price": 100, "release_days": 0}


def send_list(operator, prefix, rooms, code, first, nights):
    line = {"guests": ["A guest"], "room_type": code, "arrival": day(first), "departure": day(first + nights)}
    lines = [{**line, "reference": f"{prefix}-{n}"} for n in range(rooms)]
    return ok("POST", f"{operator}/rooming-lists", {"bookings": lines})["items"]


def send_the_longest_lists():
    with new_hotel(room_nights=2 * 500 * 366, most_reads_each=10) as operator:
        for code in ["STD", "SEA"]:
            ok("POST", f"{operator}/blocks", terms(code, 1, 366))
        send_list(operator, "first", 1, "STD", 1, 60)
        analyze()

        for code in ["STD", "SEA"]:
            send_list(operator, code, 500, code, 1, 366)
        blocks = all_pages(f"{operator}/blocks?room_type=SEA")
        assert [block["rooms"]["booked_guaranteed"] for block in blocks] == [500] * 366


def trade(operator, rooms, first, nights):
    """Sends each kind of write whose work grows with its rooms or nights."""
    standard = terms("STD", first, nights)
    period = {name: standard[name] for name in ["first_night", "last_night"]}
    for code in ["SEA", "STD"]:
        ok("POST", f"{operator}/blocks", terms(code, first, nights))
        stay, *others = send_list(operator, first, rooms, code, first, nights)

    ok("PUT", f"{operator}/blocks", {**standard, "charge_no_shows": True})
    booking = f"/bookings/{stay['id']}"
    ok("POST", f"{booking}/no-show")
    ok("PUT", f"{booking}/arrival", {"date": day(first)})
    ok("POST", f"{booking}/upgrades", {**period, "room_type": "SEA", "chosen_by": "operator"})
    ok("POST", f"{operator}/resales", {**period, "room_type": "STD", "reference": day(first)})
    ok("POST", f"{operator}/rooming-lists", {"cancellations": [other["reference"] for other in others]})

    invoice = ok("POST", f"{operator}/invoices", period)
    ok("POST", f"/invoices/{invoice['id']}/credit-notes", {"reason": "Disputed"})
    ok("POST", f"{operator}/invoices", period)


def outgrow_statistics(rooms, nights):
    """They're gathered after that much trade, or none, and the season that follows is far larger."""
    with new_hotel(room_nights=100 * 200, most_reads_each=100) as operator:
        if rooms:
            trade(operator, rooms, -500, nights)
        run_sql("vacuum analyze")
        trade(operator, 100, -400, 200)


send_the_longest_lists()
for rooms, nights in [(0, 0), (1, 1), (1, 60), (4, 14), (100, 1)]:
    outgrow_statistics(rooms, nights)
