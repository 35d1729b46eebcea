#!/usr/bin/env python3
# Books and changes the largest trip with the built program, while supplier b gives no usable answer.
# Its replies here are 401s, since those aren't retried, and a supplier that's down takes minutes.
import json
import pathlib
import sys
import time

sys.dont_write_bytecode = True
from harness import b, begin, confirmed_items, run, states, tour

without_b = ["boardroom"] * 50 + ["grand"] * 50 + ["van"] * 50
items = b.items
refused = {"is_refused": True}

# It gives no quotes.
begin("unquoted", tour)
started = time.monotonic()
b.items = {item: refused for item in items}
run("plan unquoted", 3)
assert run("plan unquoted --skip-silent", 0).count("passed over, no answer") == 150
assert run("book unquoted --skip-silent", 0).count("passed over, no answer") == 150
assert confirmed_items() == without_b

pathlib.Path("unquoted/trip.json").write_text(json.dumps({**tour, "travelers": tour["travelers"][1:]}))
assert run("change unquoted --skip-silent", 1).count("passed over, no answer") == 50
assert run("change unquoted --skip-silent --accept-fees 19000", 0).count("199 rooms from") == 50
assert confirmed_items() == without_b
print(f"Booking and changing without 150 quotes took {time.monotonic() - started:.1f} s")


def refuse(reference, action, deal, act=b.act):
    state = act(reference, action, deal)
    return state if action == "release" else refused


# It carries out every hold and confirm, but answers only the releases. So the lofts, which have no
# hold, turn out to be confirmed.
begin("refused", tour)
started = time.monotonic()
b.items, b.act = items, refuse
assert run("book refused --skip-silent", 0).count("passed over, no answer") == 50
assert confirmed_items() == ["grand"] * 50 + ["loft"] * 50 + ["van"] * 50 and not states("held")
print(f"Booking through 100 unanswered calls took {time.monotonic() - started:.1f} s")
