#!/usr/bin/env python3
"""Sends a season's tickets and corrections, shuffled and several at once, to two copies of the
server. Then it compares every bill with a plain model of the rules."""
import random
from collections import Counter
from concurrent.futures import ThreadPoolExecutor
from datetime import date, timedelta
from decimal import ROUND_HALF_UP, Decimal

from service import ADMIN, PORT, add_person, all_pages, call, running

rng = random.Random(1)
DAYS = [str(date(2025, 10, 1) + timedelta(days=15 * i)) for i in range(12)]


def any_price():
    return Decimal(rng.randint(25_000, 45_000)) / 10_000


def any_gallons():
    return Decimal(rng.randint(1, 2_500)) / 10


def model(lines, tickets, prices):
    """Returns each ticket's split as (basis, gallons, amount), as if all had come on time."""
    left = {line["price"]: line["gallons"] for line in lines}
    assert len(left) == len(lines), "the model knows a line by its price"
    splits = {}
    for ticket in sorted(tickets, key=lambda t: (t["delivered_on"], t["number"])):
        day, rest, parts = ticket["delivered_on"], ticket["gallons"], []
        for line in sorted(lines, key=lambda l: (l["ends_on"], l["kind"] != "fixed", l["price"])):
            if line["member_id"] == ticket["member_id"] and line["starts_on"] <= day <= line["ends_on"]:
                gallons = min(rest, left[line["price"]])
                price = line["price"] if line["kind"] == "fixed" else min(line["price"], prices[day])
                parts.append((line["kind"], gallons, price))
                left[line["price"]] -= gallons
                rest -= gallons
        parts.append(("market", rest, prices[day]))
        splits[ticket["number"]] = [
            (basis, gallons, (gallons * price).quantize(Decimal("0.01"), ROUND_HALF_UP))
            for basis, gallons, price in parts if gallons
        ]
    return splits


def any_line(member, dealer):
    starts_on, ends_on = sorted(rng.sample(DAYS, 2))
    return dict(member_id=member.id, dealer_id=dealer.id, kind=rng.choice(["fixed", "capped"]),
                gallons=any_gallons() * 2, price=any_price(), starts_on=starts_on, ends_on=ends_on)


def send_together(requests):
    rng.shuffle(requests)
    with ThreadPoolExecutor(6) as pool:
        list(pool.map(lambda i: call(*requests[i], port=PORT + i % 2), range(len(requests))))


def invoice_the_rest(dealer, number):
    lines = all_pages(dealer.token, "/uninvoiced")
    for line in lines:
        del line["dealer_id"]
    total = sum(line["amount"] for line in lines)
    reply = call(dealer.token, "POST", "/invoices", dict(number=number, total=total, lines=lines))
    assert reply["invoice"]["status"] == "accepted", reply["differences"]
    return total


with running(), running(PORT + 1):
    dealer = add_person("acme", "dealer")
    members = [add_person(f"member {i}", "member") for i in range(8)]
    prices = {day: any_price() for day in DAYS}
    lines = [any_line(member, dealer) for member in members * 3]
    tickets = [
        dict(number=f"T{i}", member_id=member.id, delivered_on=rng.choice(DAYS), gallons=any_gallons())
        for i, member in enumerate(members * 10)
    ]

    send_together([(dealer.token, "POST", "/prices", dict(day=day, price=prices[day])) for day in DAYS]
                  + [(ADMIN, "POST", "/contract-lines", line) for line in lines[:16]])
    send_together([(dealer.token, "POST", "/tickets", ticket) for ticket in tickets[:40]])
    invoiced = invoice_the_rest(dealer, "first")
    early_entries = all_pages(ADMIN, "/ledger")

    void = rng.sample(all_pages(ADMIN, "/tickets"), 6)
    corrected = {day: any_price() for day in rng.sample(DAYS, 4)}
    send_together(
        [(dealer.token, "POST", "/tickets", ticket) for ticket in tickets[40:]]
        + [(ADMIN, "POST", f"/tickets/{ticket['id']}/void") for ticket in void]
        + [(ADMIN, "POST", "/contract-lines", line) for line in lines[16:]]
        + [(ADMIN, "PUT", f"/dealers/{dealer.id}/prices/{day}", dict(price=price))
           for day, price in corrected.items()])
    invoiced += invoice_the_rest(dealer, "second")

    void_numbers = {ticket["number"] for ticket in void}
    expected = model(lines, [t for t in tickets if t["number"] not in void_numbers], prices | corrected)
    entries = all_pages(ADMIN, "/ledger")
    assert entries[:len(early_entries)] == early_entries

    billed = Counter()
    for entry in entries:
        billed[entry["ticket_id"]] += entry["amount"]
        assert entry["ticket_total"] == billed[entry["ticket_id"]], entry

    saved = all_pages(ADMIN, "/tickets")
    assert len(saved) == len(tickets)
    for ticket in saved:
        split = expected.get(ticket["number"], [])
        assert [(part["basis"], part["gallons"], part["amount"]) for part in ticket["split"]] == split, ticket
        assert billed[ticket["id"]] == sum(amount for _, _, amount in split), ticket

    assert invoiced == sum(billed.values())
    assert all_pages(ADMIN, "/uninvoiced") == []

    # Each member's next delivery is sent to both copies at once, under six numbers.
    for member in members:
        def retype(i):
            ticket = dict(number=f"{member.id}-{i}", member_id=member.id, delivered_on=DAYS[0], gallons=300)
            return call(dealer.token, "POST", "/tickets", ticket, PORT + i % 2, expect=[201, 409]).get("code")
        with ThreadPoolExecutor(6) as pool:
            assert Counter(pool.map(retype, range(6))) == {None: 1, "possible_duplicate": 5}
