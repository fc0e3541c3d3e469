#!/usr/bin/env python3
"""Gives a club drawn tickets, readings, outside oil and estimates. Then it compares the forecast
with a plain model, which lives through each day in exact fractions. Each member has to see what the
coordinator does, and each dealer what the model makes of its own business alone."""
import math
import random
from collections import Counter, namedtuple
from concurrent.futures import ThreadPoolExecutor
from datetime import date, datetime, timedelta, timezone
from decimal import Decimal
from fractions import Fraction

from service import ADMIN, add_person, call, running

rng = random.Random(1)
START = datetime.now(timezone.utc).date()
Household = namedtuple("Household", "books outside readings estimate")
Book = namedtuple("Book", "line tickets")
Oil = namedtuple("Oil", "day gallons filled")


def day(offset):
    return START + timedelta(days=offset)


def after(first, last):
    return [first + timedelta(days=i + 1) for i in range((last - first).days)]


def round_up(gallons):
    return Fraction(math.ceil(gallons * 10), 10)


def tenths(low, high):
    return Fraction(rng.randint(low * 10, high * 10), 10)


def known_rooms(deliveries, readings):
    rooms = {day: round_up(tank * (100 - percent) / 100) for day, (tank, percent) in readings.items()
             if all(oil.day != day for oil in deliveries)}
    return rooms | {oil.day: 0 for oil in deliveries if oil.filled}


def measure(ends, rooms, deliveries):
    """Returns the burn, the degree days and the usual amount of the spans between those days."""
    burned, cold, used = 0, 0, []
    for first, last in zip(ends, ends[1:]):
        within = [oil for oil in deliveries if first < oil.day <= last]
        burn = sum(oil.gallons for oil in within) + rooms[last] - rooms[first]
        if burn >= 0:
            burned, cold, used = burned + burn, cold + sum(COLD[d] for d in after(first, last)), used + within
    days = len({oil.day for oil in used})
    return burned, cold, round_up(sum(oil.gallons for oil in used) / days) if days else 150


def burn_rate(deliveries, rooms, estimate, today):
    """Returns its source, the rate, the degree days that it was measured over and the usual amount."""
    burned, cold, usual = measure(sorted({oil.day for oil in deliveries if oil.filled}), rooms, deliveries)
    if cold >= 100:
        return "fills", burned / cold, cold, usual
    burned, cold, usual = measure(sorted(rooms), rooms, deliveries)
    if cold >= 1000 and burned > 0:
        return "gauge", burned / cold, cold, usual
    cold = sum(COLD[today - timedelta(days=ago)] for ago in range(1, 366))
    if estimate and cold >= 100:
        return "estimate", estimate / cold, 0, 150
    return None, None, 0, None


def model(home, today, until):
    tickets = [oil for book in home.books.values() for oil in book.tickets]
    deliveries = tickets + home.outside
    rooms = known_rooms(deliveries, home.readings)
    rate_from, rate, measured_over, usual = burn_rate(deliveries, rooms, home.estimate, today)
    known = max(rooms, default=None)
    latest = max((oil.day for oil in tickets), default=None)
    left = sum(max(book.line - sum(oil.gallons for oil in book.tickets), 0) for book in home.books.values()
               if not latest or any(oil.day == latest for oil in book.tickets))
    found = dict(status="unknown" if left else "out", gallons_left=left, gallons_needed=None, shortfall=None,
                 runs_out_on=None, rate_from=rate_from, level_known_on=known and str(known))
    if not (rate_from and known):
        return found

    if home.readings:
        tank, _ = home.readings[max(home.readings)]
        usual = min(usual, round_up(tank * 3 / 4))

    room, bought = rooms[known], 0
    for day in [known] + after(known, until):
        if day > known:
            room = max(room + rate * COLD[day] - sum(oil.gallons for oil in deliveries if oil.day == day), 0)
        if day >= today and (round_up(room) - bought >= usual or day == until):
            bought = round_up(room)
            if bought > left and not found["runs_out_on"]:
                found["runs_out_on"] = str(day)

    is_stale = (today - known).days > 60 and any(oil.day > known for oil in deliveries)
    if left and bought > left:
        found["status"] = "at_risk"
    elif left and measured_over >= 1000 and not is_stale:
        found["status"] = "covered"
    return found | dict(gallons_needed=round_up(room), shortfall=max(bought - left, 0))


def model_for_dealer(dealer, homes, today, until):
    entries = []
    for member, home in homes.items():
        if dealer in home.books:
            found = model(Household({dealer: home.books[dealer]}, [], {}, None), today, until)
            figures = {key: found[key] for key in ["gallons_left", "gallons_needed", "shortfall", "runs_out_on"]}
            entries.append(dict(member_id=member.id, name="member", **figures))
    return sorted(entries, key=lambda entry: (entry["runs_out_on"] or "never", entry["member_id"]))


def exact(entry):
    return {key: Fraction(value) if isinstance(value, Decimal) else value for key, value in entry.items()}


# There are few days to choose from, so that records often share one.
DAYS = [day(-ago) for ago in [0, 1, 2, 9, 25, 40, 59, 60, 61, 62, 90, 130, 200, 400, 729]]
COLD = {day(offset): max(tenths(-10, 50), Fraction(0)) for offset in range(-731, 100)}


def any_household(dealers):
    fills = rng.choice([0, 0.3, 0.7, 1])
    def any_oil(days):
        return [Oil(day, tenths(1, 200), rng.random() < fills) for day in days]
    return Household(
        books={dealer: Book(tenths(200, 1500), any_oil(rng.choices(DAYS, k=rng.randint(0, 4))))
               for dealer in dealers},
        outside=any_oil(rng.sample(DAYS, rng.randint(0, 2))),
        readings={day: (tenths(100, 330), tenths(0, 100)) for day in rng.sample(DAYS, rng.randint(0, 4))},
        estimate=rng.choice([None, tenths(300, 1500)]))


def enter(home):
    member = add_person("member", "member")
    for dealer, book in home.books.items():
        call(ADMIN, "POST", "/contract-lines", dict(
            member_id=member.id, dealer_id=dealer.id, kind="fixed", gallons=book.line, price=3,
            starts_on=str(day(-800)), ends_on=str(day(400))))
        for i, oil in enumerate(book.tickets):
            call(dealer.token, "POST", "/tickets", dict(
                number=f"{member.id}-{i}", member_id=member.id, delivered_on=str(oil.day), gallons=oil.gallons,
                filled=oil.filled, second_delivery=True))
    path = f"/members/{member.id}"
    for oil in home.outside:
        call(member.token, "PUT", f"{path}/outside/{oil.day}", dict(gallons=oil.gallons, filled=oil.filled))
    for on, (tank, percent) in home.readings.items():
        call(member.token, "PUT", f"{path}/gauge/{on}", dict(tank_gallons=tank, percent=percent))
    if home.estimate:
        call(member.token, "PUT", f"{path}/estimate", dict(yearly_gallons=home.estimate))
    return member


with running():
    acme, bell = add_person("acme", "dealer"), add_person("bell", "dealer")
    for dealer in [acme, bell]:
        for on in DAYS:
            call(dealer.token, "POST", "/prices", dict(day=str(on), price=4))
    call(ADMIN, "POST", "/temperatures",
         dict(readings=[dict(day=str(on), mean_f=65 - cold) for on, cold in COLD.items()]))
    drawn = [any_household(dealers) for dealers in [[acme]] * 500 + [[acme, bell]] * 150 + [[bell]] * 50]
    with ThreadPoolExecutor(4) as pool:
        homes = dict(zip(pool.map(enter, drawn), drawn))
    members = {member.id: member for member in homes}

    seen = Counter()
    for ahead in [0, 1, 72]:
        until = datetime.now(timezone.utc).date() + timedelta(days=ahead)
        forecast = call(ADMIN, "GET", f"/forecast?until={until}")
        assert len(forecast["members"]) == len(homes)
        today = date.fromisoformat(forecast["today"])
        for shown in forecast["members"]:
            home = homes[members[shown["member_id"]]]
            expected = model(home, today, until)
            found = exact({key: shown[key] for key in expected})
            assert found == expected, (home, until, found, expected)
            seen[shown["status"], shown["rate_from"]] += 1

        for dealer in [acme, bell]:
            theirs = call(dealer.token, "GET", f"/forecast?until={until}")
            expected = model_for_dealer(dealer, homes, date.fromisoformat(theirs["today"]), until)
            assert [exact(shown) for shown in theirs["members"]] == expected

    def check_own(shown):
        own = call(members[shown["member_id"]].token, "GET", f"/forecast?until={until}")
        # Midnight may have passed since the coordinator asked.
        assert own == forecast | dict(members=[shown]) or own["today"] > forecast["today"], (own, shown)

    with ThreadPoolExecutor(4) as pool:
        list(pool.map(check_own, forecast["members"]))

    for status in ["out", "at_risk", "unknown", "covered"]:
        for rate_from in ["fills", "gauge", "estimate"]:
            assert (seen[status, rate_from] > 0) == ((status, rate_from) != ("covered", "estimate")), seen
