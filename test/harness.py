# What the scripts share: the demo's suppliers, which share no code with the program, and two trips.
import datetime
import json
import os
import pathlib
import subprocess
import sys

demo = pathlib.Path(__file__).resolve().parent.parent / "demo"
sys.path.insert(0, str(demo))
import suppliers

running = None


class Supplier(suppliers.Supplier):
    kills_at = None  # It kills the program, before replying, once this many pieces are confirmed.
    cuts_short = 0  # This many of its next confirmations break off before the end of their body.

    def act(self, reference, action, deal):
        state = super().act(reference, action, deal)
        if len(states("confirmed")) == self.kills_at:
            self.kills_at = None
            running.kill()
        return state

    def reply(self, handler, status, value):
        if self.cuts_short and value.get("status") == "confirmed":
            self.cuts_short -= 1
            handler.wfile.write(b'HTTP/1.1 200 OK\r\nContent-Length: 400\r\n\r\n{"status": "conf')
        elif value.get("is_refused"):
            super().reply(handler, 401, {})
        else:
            super().reply(handler, status, value)


port = int(os.environ["PORT"])
a, b = Supplier(suppliers.ITEMS_A), Supplier(suppliers.ITEMS_B)
suppliers.serve(a, port)
suppliers.serve(b, port + 1)
os.environ.update(
    SUPPLIER_A_URL=f"http://127.0.0.1:{port}",
    SUPPLIER_A_TOKEN="demo",
    SUPPLIER_B_URL=f"http://127.0.0.1:{port + 1}",
    SUPPLIER_B_TOKEN="demo",
)


def run(arguments, exit_code):
    global running
    running = subprocess.Popen([os.environ["PROGRAM"], *arguments.split()], stdout=subprocess.PIPE, text=True)
    output = running.communicate()[0]
    assert running.returncode == exit_code, (arguments, running.returncode, output)
    return output


def begin(folder, trip, sold_out=()):
    os.mkdir(folder)
    pathlib.Path(folder, "trip.json").write_text(json.dumps(trip))
    for supplier in (a, b):
        supplier.reservations.clear()
        supplier.sold_out = sold_out


def states(status):
    return [state for supplier in (a, b) for state in supplier.reservations.values() if state["status"] == status]


def confirmed_items():
    return sorted(state["deal"]["order"]["item"] for state in states("confirmed"))


denver = json.loads((demo / "denver/trip.json").read_text())

# Far more than an office would book: 200 people in a new hotel each night, with a car and a meeting
# each day.
days = [str(datetime.date(2027, 5, 1) + datetime.timedelta(n)) for n in range(51)]
tour = {
    "currency": "USD",
    "max_cancellation_fees": 100_000,
    "travelers": [{"name": f"Traveler {n}", "arrive": days[0], "leave": days[-1]} for n in range(200)],
    "pieces": [
        {**piece, "name": f"{piece['name']} {day}", "from": day, "to": next_day, "travelers": None}
        for day, next_day in zip(days, days[1:])
        for piece in denver["pieces"]
    ],
}
