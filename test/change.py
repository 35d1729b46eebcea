#!/usr/bin/env python3
# Changes the largest trip with the built program, and then cancels all of it.
import json
import pathlib
import sys
import time

sys.dont_write_bytecode = True
from harness import a, begin, confirmed_items, run, states, tour

begin("tour", tour, sold_out=["grand"])
run("book tour", 0)

# One traveler drops out, so every hotel is booked anew. The change is killed halfway through that.
started = time.monotonic()
pathlib.Path("tour/trip.json").write_text(json.dumps({**tour, "travelers": tour["travelers"][1:]}))
a.sold_out = ()
assert "Fees to accept: 6,750.00 USD" in run("change tour", 1)
a.kills_at = 175
run("change tour --accept-fees 6750", -9)
assert not states("canceled") and "is booked" not in run("status tour", 3)
output = run("change tour", 0)
assert output.count("199 rooms from") == 50 and "Lost in fees: 6,750.00 USD" in output
assert confirmed_items() == ["grand"] * 50 + ["loft"] * 50 + ["wagon"] * 50
print(f"Changing 50 of them took {time.monotonic() - started:.1f} s")

started = time.monotonic()
assert run("cancel-all tour", 1) == "Fees to accept: 25,250.00 USD\n"
assert "Lost in fees: 32,000.00 USD" in run("cancel-all tour --accept-fees 25250", 0)
assert not states("confirmed") and not states("held")
print(f"Canceling all of them took {time.monotonic() - started:.1f} s")
