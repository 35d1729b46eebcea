#!/usr/bin/env python3
# Runs the built program, $PROGRAM, against the demo's suppliers, which share no code with it.
import datetime
import json
import os
import pathlib
import subprocess
import sys
import time

demo = pathlib.Path(__file__).resolve().parent.parent / "demo"
sys.dont_write_bytecode = True
sys.path.insert(0, str(demo))
import suppliers

running = None


class Supplier(suppliers.Supplier):
    kills_at = None  # It kills the program, before replying, once this many pieces are confirmed.

    def act(self, reference, action, deal):
        state = super().act(reference, action, deal)
        if len(states("confirmed")) == self.kills_at:
            self.kills_at = None
            running.kill()
        return state


port = int(os.environ["PORT"])
a, b = Supplier(suppliers.ITEMS_A), Supplier(suppliers.ITEMS_B)
suppliers.serve(a, port)
suppliers.serve(b, port + 1)
os.environ.update(
    SUPPLIER_A_URL=f"http://127.0.0.1:{port}",
    SUPPLIER_A_TOKEN="demo",
    SUPPLIER_B_URL=f"http://127.0.0.1:{port + 1}",
    SUPPLIER_B_TOKEN="demo",
)


def run(arguments, exit_code):
    global running
    running = subprocess.Popen([os.environ["PROGRAM"], *arguments.split()], stdout=subprocess.PIPE, text=True)
    output = running.communicate()[0]
    assert running.returncode == exit_code, (arguments, running.returncode, output)
    return output


def begin(folder, trip, sold_out=()):
    os.mkdir(folder)
    pathlib.Path(folder, "trip.json").write_text(json.dumps(trip))
    for supplier in (a, b):
        supplier.reservations.clear()
        supplier.sold_out = sold_out


def states(status):
    return [state for supplier in (a, b) for state in supplier.reservations.values() if state["status"] == status]


def confirmed_items():
    return sorted(state["deal"]["order"]["item"] for state in states("confirmed"))


assert "usage" in run("--help", 0)
denver = json.loads((demo / "denver/trip.json").read_text())

begin("killed", denver)
assert "Fees at risk: 125.00 USD" in run("plan killed", 0)
b.kills_at = 1
run("book killed", -9)
assert "wagon from supplier b: may be confirmed" in run("status killed", 3)
run("book killed", 0)
assert confirmed_items() == ["grand", "loft", "wagon"]

begin("no_hotel", denver, sold_out=["grand", "inn"])
assert "Lost in fees: 125.00 USD" in run("book no_hotel", 1)
assert not states("confirmed") and not states("held")
assert sum(state["fee"] for state in states("canceled")) == 125

# Far more than an office would book: 200 people in a new hotel each night, with a car and a meeting
# each day. Every first choice of hotel sells out.
days = [str(datetime.date(2027, 5, 1) + datetime.timedelta(n)) for n in range(51)]
tour = {
    "currency": "USD",
    "max_cancellation_fees": 100_000,
    "travelers": [{"name": f"Traveler {n}", "arrive": days[0], "leave": days[-1]} for n in range(200)],
    "pieces": [
        {**piece, "name": f"{piece['name']} {day}", "from": day, "to": next_day, "travelers": None}
        for day, next_day in zip(days, days[1:])
        for piece in denver["pieces"]
    ],
}
begin("tour", tour, sold_out=["grand"])
started = time.monotonic()
assert run("book tour", 0).count("200 rooms from") == 50
assert confirmed_items() == ["inn"] * 50 + ["loft"] * 50 + ["wagon"] * 50
print(f"150 pieces for 200 travelers took {time.monotonic() - started:.1f} s")

# The same tour is killed with one piece to go, and then someone cancels a car.
begin("spoiled", tour)
started = time.monotonic()
assert "150. hotel" in run("plan spoiled", 0)
a.kills_at = 149
run("book spoiled", -9)
assert run("plan spoiled", 2) == ""
wagon = next(ref for ref, state in b.reservations.items() if state.get("code", "").endswith("wagon"))
b.act(wagon, "cancel", {})
assert run("book spoiled", 3).count("canceled by someone else, for 25.00 USD") == 1
assert len(states("confirmed")) == 148
assert "Lost in fees: 24,870.00 USD" in run("cancel spoiled", 0)
assert not states("confirmed") and not states("held")
print(f"Killing, checking and undoing them took {time.monotonic() - started:.1f} s")
