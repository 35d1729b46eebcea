#!/usr/bin/env python3
# Runs the built program, $PROGRAM, against the demo's suppliers.
import sys
import time

sys.dont_write_bytecode = True
from harness import a, b, begin, confirmed_items, denver, run, states, tour

assert "usage" in run("--help", 0)

begin("killed", denver)
assert "Fees at risk: 125.00 USD" in run("plan killed", 0)
b.kills_at = 1
run("book killed", -9)
assert "wagon from supplier b: may be confirmed" in run("status killed", 3)
run("book killed", 0)
assert confirmed_items() == ["grand", "loft", "wagon"]

# The fifth try is the first whose reply is whole.
begin("cut_short", denver)
a.cuts_short = 4
run("book cut_short", 0)
assert confirmed_items() == ["grand", "loft", "wagon"] and a.cuts_short == 0

begin("no_hotel", denver, sold_out=["grand", "inn"])
assert "Lost in fees: 125.00 USD" in run("book no_hotel", 1)
assert not states("confirmed") and not states("held")
assert sum(state["fee"] for state in states("canceled")) == 125

# Every first choice of hotel sells out.
begin("tour", tour, sold_out=["grand"])
started = time.monotonic()
assert run("book tour", 0).count("200 rooms from") == 50
assert confirmed_items() == ["inn"] * 50 + ["loft"] * 50 + ["wagon"] * 50
print(f"150 pieces for 200 travelers took {time.monotonic() - started:.1f} s")

# The same tour is killed with one piece to go, and then someone cancels a car.
begin("spoiled", tour)
started = time.monotonic()
assert "150. hotel" in run("plan spoiled", 0)
a.kills_at = 149
run("book spoiled", -9)
assert run("plan spoiled", 2) == ""
wagon = next(ref for ref, state in b.reservations.items() if state.get("code", "").endswith("wagon"))
b.act(wagon, "cancel", {})
assert run("book spoiled", 3).count("canceled by someone else, for 25.00 USD") == 1
assert len(states("confirmed")) == 148
assert "Lost in fees: 24,870.00 USD" in run("cancel spoiled", 0)
assert not states("confirmed") and not states("held")
print(f"Killing, checking and undoing them took {time.monotonic() - started:.1f} s")
