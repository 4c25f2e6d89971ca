#!/usr/bin/env python3
"""Runs each command on a job far larger than a real one, and checks its totals with fractions."""

import json
from fractions import Fraction

from timed import bidday, money, nearest, print_slowest

MATERIALS = 20_000
SUPPLIERS = 5
PULLS = 100
SECTIONS = 10
LINES = MATERIALS // SECTIONS


def import_rows(rows, exit_code=0):
    file = "kind,name,value,supplier,lead\n" + "\n".join(rows)
    return bidday("import", "-", stdin=file, exit_code=exit_code)


def cents(material, price):
    return nearest(Fraction("1.05") * Fraction(f"{material}.333") * Fraction(price) * 100)


def materials_of(section):
    return range(section * LINES, (section + 1) * LINES)


def write_session(section):
    """Writes the lines straight to the session's file. A refresh then takes their readings."""
    lines, readings = {}, []
    for m in materials_of(section):
        search = {"cheapest": {"material": f"m{m}"}}
        lines[f"line {m}"] = {"times": 1.05, "quantity": f"q{m}", "price": search}
        readings += [[{"quantity": f"q{m}"}, "nothing"], [search, "nothing"]]
    with open(f"session-{section + 1}.json", "w") as file:
        json.dump({"sheet": {"lines": lines, "readings": readings}}, file)


bidday("init")
rows = [f"quantity,q{m},{m}.333,," for m in range(MATERIALS)]
rows += [f"quote,m{m},{7 + s}.1255,s{s},{s}" for m in range(MATERIALS) for s in range(SUPPLIERS)]
assert f"line {len(rows) + 2} repeats line {len(rows)}:" in import_rows(rows + [rows[-2]], exit_code=2)
assert import_rows(rows).count("New name") == 2 * MATERIALS + SUPPLIERS
for section in range(SECTIONS):
    bidday("open", f"s{section}")
    write_session(section)
    bidday("refresh", f"s{section}")
    total = sum(cents(m, "7.1255") for m in materials_of(section))
    assert bidday("submit", f"s{section}") == f"Accepted s{section} at {money(total)}.\n"

# Nobody's search found s3 or s4, so pulling them leaves every section current.
pulled = "".join(f"Saved: quote {name} withdrawn by s4\n" for name in sorted(f"m{m}" for m in range(MATERIALS)))
assert bidday("pull", "S4") == pulled
assert f"line {len(rows) + 2} pulls s3, but" in import_rows(rows + ["pull,,,s3,"], exit_code=2)
import_rows(f"quote,m{m},99,small {m % PULLS}," for m in range(MATERIALS))
assert import_rows(["pull,,,s3,"] + [f"pull,,,small {s}," for s in range(PULLS)]) == f"Saved {PULLS + 1} changes.\n"
assert bidday("summary").endswith("Ready to seal.\n")
assert bidday("prices").count("\n") == MATERIALS * (SUPPLIERS - 1)
import_rows(row for row in rows if ",s3," in row or ",s4," in row)

import_rows(f"quote,m{m},6.9999,late," for m in range(MATERIALS))
assert bidday("summary").count("from late") == MATERIALS
bidday("markup", "double", "--of-cost", "100")
refreshed = 2 * sum(cents(m, "6.9999") for m in range(MATERIALS))
assert f"If refreshed {money(refreshed)} " in " ".join(bidday("summary").split())
bidday("unmark", "double")
assert bidday("submit", "s0", exit_code=1).count("from late") == LINES
assert bidday("show", "s0").count("stale") == LINES
assert bidday("prices").count("\n") == MATERIALS * (SUPPLIERS + 2)
bidday("line", "s0", "largest", "--times", "99999999.9999", "--price", "999999999.9999")
for section in range(SECTIONS):
    bidday("refresh", f"s{section}")
    bidday("submit", f"s{section}")

largest = nearest(Fraction("99999999.9999") * Fraction("999999999.9999") * 100)
total = largest + sum(cents(m, "6.9999") for m in range(MATERIALS))
bidday("seal", money(total + 1), exit_code=1)
assert bidday("seal", money(total)) == f"Sealed at {money(total)}.\n"
print_slowest()
