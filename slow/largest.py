#!/usr/bin/env python3
"""Runs a large club, and the largest requests, through the built program. It needs psql, PROGRAM,
PORT and an empty database in DATABASE_URL. That has to have autovacuum on, unlike the one that
`stet test` gives a script, or invoices get slow enough to be refused with 503. On a fast machine
the load can outrun autovacuum too, so run `vacuum analyze` every 10 s beside it."""
import contextlib
import os
import subprocess
import sys
import time
from concurrent.futures import ThreadPoolExecutor
from datetime import date, timedelta
from itertools import groupby

sys.path.insert(0, os.path.join(os.path.dirname(os.path.abspath(__file__)), "..", "test"))
from service import ADMIN, add_person, all_pages, call, running

MEMBERS = 2_000
INVOICED = 200
MAX_TICKETS = 2_000
MAX_LINES = 500


def day(days_ago):
    return str(date.today() - timedelta(days=days_ago))


@contextlib.contextmanager
def timed(what):
    start = time.monotonic()
    yield
    print(f"{time.monotonic() - start:7.2f} s  {what}", flush=True)


def add_line(member, dealer, kind, gallons, price):
    call(ADMIN, "POST", "/contract-lines", dict(
        member_id=member.id, dealer_id=dealer.id, kind=kind, gallons=gallons, price=price,
        starts_on=day(700), ends_on=day(-400)))


def submit(dealer, member, number, days_ago, gallons, second_delivery=False, **options):
    ticket = dict(number=number, member_id=member.id, delivered_on=day(days_ago), gallons=gallons,
                  second_delivery=second_delivery)
    return call(dealer.token, "POST", "/tickets", ticket, **options)


def add_dealer(name):
    dealer = add_person(name, "dealer")
    for days_ago in range(1, 700):
        call(dealer.token, "POST", "/prices", dict(day=day(days_ago), price=3 + days_ago % 8 / 8))
    return dealer


def add_household(i):
    member = add_person(f"member {i}", "member")
    add_line(member, acme, "fixed", 300, 3.2)
    add_line(member, acme, "capped", 200 + i % 500, 3.6)
    for days_ago in [600, 300, 10, 60, 120]:
        submit(acme, member, f"{i}-{days_ago}", days_ago, 120)


def uninvoiced(dealer):
    lines = all_pages(dealer.token, "/uninvoiced")
    for line in lines:
        del line["dealer_id"]
    return lines


def invoice(dealer, number, lines, **options):
    body = dict(number=number, total=sum(line["amount"] for line in lines), lines=lines)
    return call(dealer.token, "POST", "/invoices", body, **options)


def invoice_all(dealer, number, lines):
    """Fills each invoice with as many whole tickets as fit."""
    batches = [[]]
    for _, group in groupby(lines, lambda line: line["ticket"]):
        group = list(group)
        if len(batches[-1]) + len(group) > MAX_LINES:
            batches.append([])
        batches[-1] += group
    for i, batch in enumerate(batches):
        assert invoice(dealer, f"{number}-{i}", batch)["invoice"]["status"] == "accepted"


def add_and_invoice(i):
    add_household(i)
    line = dict(ticket=f"{i}-600", basis="fixed", gallons=120, amount=384)
    assert invoice(acme, f"I{i}", [line])["invoice"]["status"] == "accepted"


def time_forecast(what):
    households = MEMBERS + 2 * INVOICED + 1
    for who, token, entries in [("the coordinator", ADMIN, households + 1), ("the large dealer", acme.token, households),
                                ("the largest member", big.token, 1), ("that member's dealer", bell.token, 1)]:
        with timed(f"{what}, for {who}"):
            assert len(call(token, "GET", f"/forecast?until={day(-364)}")["members"]) == entries


def record_every_day(table, values):
    """That many rows would take too long through the routes."""
    subprocess.run(["psql", "-q", os.environ["DATABASE_URL"], "-c", f"""
        insert into {table} select id, date '{day(0)}' - ago, {values}
        from generate_series(0, 730) ago, account where role = 'member' on conflict do nothing;
        analyze {table}"""], check=True)


with running() as server:
    acme, bell = add_dealer("acme"), add_dealer("bell")
    with timed("thirty years of temperatures"):
        for start in range(0, 11_000, 2_750):
            readings = [dict(day=day(ago), mean_f=20 + ago % 40) for ago in range(start, start + 2_750)]
            call(ADMIN, "POST", "/temperatures", dict(readings=readings))
    with timed(f"{MEMBERS} members with five tickets each, eight at a time"), ThreadPoolExecutor(8) as pool:
        list(pool.map(add_household, range(MEMBERS)))
    with timed(f"{INVOICED} more, with invoices among the tickets"), ThreadPoolExecutor(8) as pool:
        list(pool.map(add_and_invoice, range(MEMBERS, MEMBERS + INVOICED)))
    due = uninvoiced(acme)
    with timed(f"the other {len(due)} lines that are due, on full invoices"):
        invoice_all(acme, "due", due)
    with timed("a corrected price on a day when every member had a delivery"):
        call(ADMIN, "PUT", f"/dealers/{acme.id}/prices/{day(10)}", dict(price=2.5))

    credits = uninvoiced(acme)
    add_household(MEMBERS + INVOICED)
    with timed(f"a charge that's refused for those {len(credits)} credits"):
        charge = dict(ticket=f"{MEMBERS + INVOICED}-600", basis="fixed", gallons=120, amount=384)
        assert invoice(acme, "early", [charge], expect=[409])["code"] == "credit_owed"
    with timed("the credits, on full invoices"):
        invoice_all(acme, "credits", credits)
    with timed(f"{INVOICED} more members, with invoices among the tickets"), ThreadPoolExecutor(8) as pool:
        list(pool.map(add_and_invoice, range(MEMBERS + INVOICED + 1, MEMBERS + 2 * INVOICED + 1)))

    big = add_person("the largest book", "member")
    add_line(big, bell, "capped", 1, 1)
    with timed(f"{MAX_TICKETS} tickets for one member"):
        for i in range(MAX_TICKETS - 1):
            submit(bell, big, f"{i:064}", 600 - i // 4, 100, second_delivery=i % 4 > 0)
    with timed("one of them again, under another number"):
        assert submit(bell, big, "again", 600, 100, expect=[409])["code"] == "possible_duplicate"
    with timed("one that's far outside the contract"):
        assert submit(bell, big, "outside", 700_000, 100, expect=[400])["code"] == "outside_contract"
    with timed("a line that changes every one of them"):
        add_line(big, bell, "fixed", 1_000_000, 1_000)
    with timed("a late ticket that changes every one of them"):
        submit(bell, big, "late", 699, 1_000_000)
    assert submit(bell, big, "one too many", 600, 100, expect=[409])["code"] == "quota"

    with timed("all that's uninvoiced"):
        lines = uninvoiced(bell)[:MAX_LINES]
    with timed("an invoice of 500 lines"):
        assert invoice(bell, "I1", lines)["invoice"]["status"] == "accepted"

    with timed("a ticket of that member's marked as a part fill"):
        ticket = call(big.token, "GET", "/tickets")["items"][0]
        call(ADMIN, "PUT", f"/tickets/{ticket['id']}/filled", dict(filled=False))

    time_forecast("the forecast, for a year")
    with timed("the largest reading and outside oil on each day, for one member"):
        for days_ago in range(731):
            call(big.token, "PUT", f"/members/{big.id}/gauge/{day(days_ago)}", dict(tank_gallons=1_000_000, percent=0))
            call(big.token, "PUT", f"/members/{big.id}/outside/{day(days_ago)}",
                 dict(gallons=1_000_000, filled=days_ago in (728, 730)))
        call(big.token, "PUT", f"/members/{big.id}/estimate", dict(yearly_gallons=1_000_000))
    with timed("all of those, read back"):
        assert [len(all_pages(big.token, f"/members/{big.id}/{path}")) for path in ["gauge", "outside"]] == [731, 731]
    time_forecast("the forecast, with those")
    record_every_day("gauge_reading", "275, 100 - ago % 50")
    time_forecast("the forecast, with a reading on each day for every member")
    record_every_day("outside_oil", "5, false")
    time_forecast("the forecast, with outside oil on each day too")

    for path in ["/accounts", "/contract-lines", "/tickets", "/ledger", "/uninvoiced", f"/dealers/{acme.id}/prices"]:
        for who, token in [("the coordinator", ADMIN), ("a dealer", acme.token)]:
            with timed(f"a page of {path}, for {who}"):
                call(token, "GET", path)
