#!/usr/bin/env python3
"""No Unicode property marks every blank, so this finds them by their names, which the service knows
nothing of. A new ticket's or invoice's number may have such a character only if it's drawn."""
import re
import sys
import unicodedata

from service import ADMIN, add_person, call, running

DAY = "2025-12-20"
SOUNDS_BLANK = re.compile(r"\b(BLANK|NULL|FILLER|SPACE|INVISIBLE|JOINER|ZERO WIDTH)\b")

# These are pictures of a blank, or ornaments that fill one.
DRAWN = re.compile(r"SYMBOL FOR |BLANK SYMBOL|HALF FILL SPACE|SIGNWRITING |GAP FILLER|PUNCTUATION .* FILLER")

names = {c: unicodedata.name(c, "") for c in map(chr, range(sys.maxunicode + 1))}
suspects = [c for c, name in names.items() if SOUNDS_BLANK.search(name)]
assert suspects

with running():
    bob, acme = add_person("bob", "member"), add_person("acme", "dealer")
    call(ADMIN, "POST", "/contract-lines", dict(
        member_id=bob.id, dealer_id=acme.id, kind="fixed", gallons=1000, price=3, starts_on=DAY, ends_on=DAY))
    call(acme.token, "POST", "/prices", dict(day=DAY, price=4))

    wrong = []
    for c in suspects:
        ticket = dict(number=f"T1{c}", member_id=bob.id, delivered_on=DAY, gallons=1, second_delivery=True)
        invoice = dict(number=f"I1{c}", total=3, lines=[dict(ticket=f"T1{c}", basis="fixed", gallons=1, amount=3)])
        for path, body in [("/tickets", ticket), ("/invoices", invoice)]:
            is_taken = "error" not in call(acme.token, "POST", path, body, expect=[201, 400])
            if is_taken != bool(DRAWN.search(names[c])):
                wrong.append(f"{path} U+{ord(c):04X}")
    assert not wrong, wrong
