#!/usr/bin/env python3
"""Runs the largest requests through the built program, and races two copies of it."""
import json
import threading
from concurrent.futures import ThreadPoolExecutor

from service import PORTS, TOKEN, add_operator, all_pages, analyze, call, day, ok, open_hotel, run_sql, token_for


def bill_the_longest_list():
    operator = add_operator("Longest")
    period = {"first_night": day(-367), "last_night": day(-2)}
    year = {"room_type": "STD", **period}
    terms = {**year, "guaranteed": 10_000, "returnable": 10_000, "release_days": 1000}
    for code in ["STD", "SEA"]:
        ok("POST", f"{operator}/blocks", {**terms, "room_type": code, "price": 1})

    line = {"guests": ["ş" * 100] * 20, "room_type": "STD", "arrival": day(-367), "departure": day(-1)}
    rooms = {"bookings": [{**line, "reference": f"{n:0100}"} for n in range(500)]}
    elsewhere = {"bookings": [{**room, "room_type": "SEA"} for room in rooms["bookings"]]}

    # Statistics that are gathered before a long list commits make its tables look empty.
    analysis = threading.Timer(2, analyze)
    analysis.start()
    ok("POST", f"{operator}/rooming-lists", elsewhere)
    analysis.join()

    booked = ok("POST", f"{operator}/rooming-lists", rooms)["items"]
    assert ok("POST", f"{operator}/rooming-lists", rooms)["items"] == booked
    status, refusal = call("POST", f"{operator}/rooming-lists", elsewhere, token=token_for(operator))
    assert status == 409 and json.loads(refusal)["code"] == "past_night", status
    assert ok("GET", f"/bookings?night={day(-2)}")["items"] == booked
    ok("PUT", f"{operator}/blocks", {**terms, "price": 10_000_000})
    no_rooms = {"room_type": "SEA", "guaranteed": 0, "returnable": 0, "price": 1}
    ok("PUT", f"{operator}/blocks", {**terms, **no_rooms})
    assert len(ok("GET", f"{operator}/blocks")["items"]) == 500

    span = f"first_night={day(-367)}&last_night={day(-2)}"
    weeks = ok("GET", f"/reports/unfilled?{span}")["items"]
    assert sum(week["rooms"]["unfilled_guaranteed"] for week in weeks) == 9500 * 366
    first_night = ok("GET", f"/reports/released?{span}")["items"][:2]
    assert {row["room_type"]: row["released"] for row in first_night} == {"SEA": 0, "STD": 10_000}

    booking = f"/bookings/{booked[0]['id']}"
    ok("PUT", f"{booking}/arrival", {"date": day(-367)})
    ok("POST", f"{booking}/upgrades", {**period, "room_type": "SEA", "chosen_by": "hotel"})
    ok("POST", f"{operator}/resales", {**year, "reference": "a long let"})
    ok("POST", f"{operator}/rooming-lists", {"cancellations": [b["reference"] for b in booked[1:]]})

    invoice = ok("POST", f"{operator}/invoices", period)
    assert invoice["amounts"]["total"] == 9999 * 366 * 10_000_000, invoice
    assert len(all_pages(f"/invoices/{invoice['id']}/lines?limit=500")) == 2 * 366

    note = ok("POST", f"/invoices/{invoice['id']}/credit-notes", {**period, "reason": "𠮷" * 200})
    assert note["amounts"] == invoice["amounts"], note


def take_back_the_longest_stay():
    operator = add_operator("Mistaken")
    period = {"first_night": day(-367), "last_night": day(-2)}
    terms = {**period, "room_type": "STD", "price": 100, "release_days": 7}
    ok("POST", f"{operator}/blocks", {**terms, "guaranteed": 1, "returnable": 0})
    line = {"reference": "a", "guests": ["A guest"], "room_type": "STD", "arrival": day(-367), "departure": day(-1)}
    [booked] = ok("POST", f"{operator}/rooming-lists", {"bookings": [line]})["items"]
    ok("PUT", f"{operator}/blocks", {**terms, "guaranteed": 0, "returnable": 1})

    ok("POST", f"/bookings/{booked['id']}/no-show")
    ok("PUT", f"/bookings/{booked['id']}/arrival", {"date": day(-367), "left_on": day(-1)})
    assert ok("POST", f"{operator}/invoices", period)["amounts"]["total"] == 366 * 100


def charge_many_no_shows():
    """One block has more no-shows than any has rooms. Of those, 500 have the most upgrades."""
    operator = add_operator("Absent")
    period = {"first_night": day(-367), "last_night": day(-2)}
    terms = {**period, "guaranteed": 0, "returnable": 10_000, "price": 10_000_000, "release_days": 0}
    for code in ["STD", "SEA"]:
        ok("POST", f"{operator}/blocks", {**terms, "room_type": code, "charge_no_shows": True})

    # Reception records them one at a time, which would take minutes.
    upgrades = json.dumps([{"room_type": "SEA", "chosen_by": "hotel", "first_night": day(-367)}] * 50)
    run_sql(f"""
        insert into booking (operator_id, reference, guests, room_type, arrival, departure, status, upgrades)
        select {ok("GET", operator)["id"]}, n, array['A guest'], 'STD', '{day(-367)}', '{day(-1)}',
          'no_show', case when n <= 500 then '{upgrades}' else '[]' end::jsonb
        from generate_series(1, 20500) n""")
    analyze()

    invoice = ok("POST", f"{operator}/invoices", period)
    assert invoice["amounts"]["for_no_shows"] == 20_500 * 10_000_000, invoice

    waivers = {"cancellations": [str(n) for n in range(1, 501)]}
    for token, code in [(token_for(operator), "past_night"), (TOKEN, "already_invoiced")]:
        status, refusal = call("POST", f"{operator}/rooming-lists", waivers, token=token)
        assert status == 409 and json.loads(refusal)["code"] == code, refusal

    note = ok("POST", f"/invoices/{invoice['id']}/credit-notes", {"reason": "Waived"})
    assert note["amounts"] == invoice["amounts"], note
    ok("POST", f"{operator}/rooming-lists", waivers)
    assert ok("POST", f"{operator}/invoices", period)["amounts"]["total"] == 20_000 * 10_000_000


def send_the_most_bytes():
    """Each text is as long as it may be, in the characters whose JSON escapes are longest."""
    operator, code = add_operator("Widest"), "\x01" * 32
    ok("POST", "/room-types", {"code": code, "name": "Odd", "rank": 0})
    night = {"room_type": code, "first_night": day(5), "last_night": day(5)}
    ok("POST", f"{operator}/blocks", {**night, "guaranteed": 500, "returnable": 0, "price": 1, "release_days": 0})

    line = {"guests": ["𠮷" * 100] * 20, "room_type": code, "arrival": day(5), "departure": day(6)}
    lines = [{**line, "reference": str(n).rjust(100, "\x01")} for n in range(500)]
    booked = ok("POST", f"{operator}/rooming-lists", {"bookings": lines})["items"]
    assert [{name: booking[name] for name in lines[0]} for booking in booked] == lines


def report_on_a_large_hotel():
    """Twenty operators each have twenty room types for a year."""
    codes = [f"T{n}" for n in range(20)]
    for code in codes:
        ok("POST", "/room-types", {"code": code, "name": code, "rank": 0})

    period = {"first_night": day(-800), "last_night": day(-435)}
    terms = {**period, "guaranteed": 5, "returnable": 3, "price": 100, "release_days": 7}

    def contract(n):
        operator = add_operator(f"Operator {n}")
        for code in codes:
            ok("POST", f"{operator}/blocks", {**terms, "room_type": code, "charge_no_shows": True})
        return operator

    with ThreadPoolExecutor(4) as pool:
        operators = list(pool.map(contract, range(20)))

    span = f"first_night={day(-800)}&last_night={day(-435)}"
    weeks = all_pages(f"/reports/unfilled?{span}")
    assert sum(week["rooms"]["unfilled_guaranteed"] for week in weeks) == 20 * 20 * 366 * 5
    assert ok("GET", f"/reports/released?{span}")["items"][0]["released"] == 20 * 3
    total = 20 * 366 * 500

    def statement():
        shown = ok("GET", f"{operators[0]}/statement?{span}")
        return [shown[name] for name in ["invoiced", "credited", "net", "blocks_to_rebill"]]

    # Statistics are gathered when every line is credited, so they're stale for the next invoice.
    for times in [1, 2]:
        invoice = ok("POST", f"{operators[0]}/invoices", period)
        assert invoice["amounts"]["total"] == total
        assert statement() == [times * total, (times - 1) * total, total, 0]
        note = ok("POST", f"/invoices/{invoice['id']}/credit-notes", {"reason": "Disputed"})
        assert note["amounts"] == invoice["amounts"], note
        assert statement() == [times * total, times * total, 0, 20 * 366]
        analyze()

    lines = all_pages(f"/credit-notes/{note['id']}/lines?limit=500")
    assert len(lines) == 20 * 366 and lines == all_pages(f"/invoices/{invoice['id']}/lines?limit=500")


def race_two_copies():
    """The cutoff has passed, so only the operator's lock keeps these out of the released rooms."""
    operator = add_operator("Racing")
    week = {"room_type": "STD", "first_night": day(3), "last_night": day(9)}
    terms = {"guaranteed": 25, "returnable": 100, "price": 100, "release_days": 30}
    ok("POST", f"{operator}/blocks", {**week, **terms})

    def book(n):
        line = {"guests": ["A guest"], "room_type": "STD", "arrival": day(3), "departure": day(10)}
        body = {"bookings": [{**line, "reference": str(n)}]}
        return call("POST", f"{operator}/rooming-lists", body, PORTS[n % 2])[0]

    with ThreadPoolExecutor(20) as pool:
        statuses = sorted(pool.map(book, range(100)))
    assert statuses == [200] * 25 + [409] * 75, statuses


with open_hotel(PORTS):
    # This comes first, so that statistics are gathered while all room nights are in one block.
    send_the_most_bytes()
    bill_the_longest_list()
    take_back_the_longest_stay()
    charge_many_no_shows()
    report_on_a_large_hotel()
    race_two_copies()
