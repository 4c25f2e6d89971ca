#!/usr/bin/env python3
"""Marks up thousands of sections to a bid of over 5,000 digits, and checks it with fractions."""

import json
import random
import sys
from fractions import Fraction

from timed import bidday, money, nearest, print_slowest

SECTIONS = 2_000
DOUBLINGS = 17_000

if hasattr(sys, "set_int_max_str_digits"):
    sys.set_int_max_str_digits(0)
rng = random.Random(1)


def write_job(lines, markups):
    """Writes a job with an accepted section for each line."""
    sections = {}
    for number, (times, price) in enumerate(lines, 1):
        sheet = {"lines": {"all": {"times": times, "price": {"fixed": price}}}, "readings": []}
        sections[f"s{number}"] = {"session": number, "accepted": sheet}
        with open(f"session-{number}.json", "w") as file:
            json.dump({"sheet": sheet}, file)
    with open("job.json", "w") as file:
        json.dump({"sections": sections, "markups": {"bases": markups}, "last_session": len(lines)}, file)


def expected_prices(bid, costs):
    whole = sum(costs)
    prices, remainders = map(list, zip(*(divmod(bid * cost, whole) for cost in costs)))
    for at in sorted(range(len(costs)), key=lambda at: -remainders[at])[: bid - sum(prices)]:
        prices[at] += 1
    return prices


# Sections of every size, with many that tie.
sizes = [("99999999.9999", "999999999.9999"), ("1", "0"), ("1", "0.01"), ("3", "1234.5678")]
lines = [rng.choice(sizes + [("1", str(rng.randrange(10**9)))]) for _ in range(SECTIONS)]
costs = [nearest(Fraction(times) * Fraction(price) * 100) for times, price in lines]
write_job(lines, {f"m{n}": {"of_subtotal": 100} for n in range(DOUBLINGS)})

bidday("markup", "bond", "--of-bid", "49.9999")
bidday("markup", "overhead", "--of-cost", "8.0001")
bidday("markup", "discount", "--cut", "999,999,999.99")
bidday("unmark", "m0")
subtotal = sum(costs) * 2 ** (DOUBLINGS - 1) + nearest(sum(costs) * Fraction("0.080001")) - 99_999_999_999
bid = subtotal + nearest(subtotal * Fraction("49.9999") / Fraction("50.0001"))
assert len(str(bid)) > 5_000

assert f"the bid comes to {money(bid)}, not" in bidday("seal", money(bid + 1), exit_code=1)
assert bidday("seal", money(bid)) == f"Sealed at {money(bid)}.\n"
shown = [row.split()[-1] for row in bidday("bid").splitlines()[1:]]
assert shown == [money(price) for price in expected_prices(bid, costs) + [bid]]
print_slowest()
