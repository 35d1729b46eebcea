#!/usr/bin/env python3
"""Two pretend suppliers for the trip in denver/, which keep their reservations in memory.

usage: suppliers.py PORT [ITEM ...]

Supplier a listens at PORT and b at the next port, for ten minutes. Each ITEM looks available, but
turns out to be sold out when it's confirmed.
"""
import http.server
import json
import math
import sys
import threading
import time


def terms(price, cancel_fee, free_hold_seconds):
    return {"price": price, "cancel_fee": cancel_fee, "free_hold_seconds": free_hold_seconds}


ITEMS_A = {"grand": terms(1140, 380, 900), "van": terms(285, 40, 900), "boardroom": terms(520, 150, 900)}
ITEMS_B = {"inn": terms(810, 135, 120), "wagon": terms(210, 25, 120), "loft": terms(400, 100, 0)}


class Supplier:
    def __init__(self, items, sold_out=()):
        self.items = items
        self.sold_out = sold_out
        self.reservations = {}
        self.held_until = {}

    def act(self, reference, action, deal):
        state = self.reservations.get(reference, {"status": "new"})
        if state["status"] == "held":
            state["seconds_left"] = math.ceil(self.held_until[reference] - time.monotonic())
            if state["seconds_left"] <= 0:
                state = {"status": "expired"}

        match action, state["status"]:
            case "hold" | "confirm", "new" if deal["terms"] != self.items[deal["order"]["item"]]:
                state = {"status": "terms_changed", **self.items[deal["order"]["item"]]}
            case "hold", "new":
                seconds = deal["terms"]["free_hold_seconds"]
                self.held_until[reference] = time.monotonic() + seconds
                state = {"status": "held", "deal": deal, "seconds_left": seconds}
            case "confirm", "new" | "held" if deal["order"]["item"] in self.sold_out:
                state = {"status": "sold_out"}
            case "confirm", "new" | "held":
                state = {"status": "confirmed", "deal": deal, "code": f"C{1000 + len(self.reservations)}-{deal['order']['item']}"}
            case "release" | "cancel", "new" | "held":
                state = {"status": "released"}
            case "cancel", "confirmed":
                state = {"status": "canceled", "fee": state["deal"]["terms"]["cancel_fee"]}

        self.reservations[reference] = state
        return state

    def reply(self, handler, status, value):
        body = json.dumps(value).encode()
        handler.send_response(status)
        handler.send_header("Content-Length", str(len(body)))
        handler.end_headers()
        handler.wfile.write(body)


def serve(supplier, port):
    """Answers calls in the background, one at a time, until the program ends."""

    class Handler(http.server.BaseHTTPRequestHandler):
        def do_POST(self):
            item = supplier.items.get(self.body()["item"])
            if item is None:
                self.reply(404, {})
            else:
                self.reply(200, {"status": "available", **item})

        def do_PUT(self):
            _, _, reference, action = self.path.split("/")
            self.reply(200, supplier.act(reference, action, self.body()))

        def body(self):
            return json.loads(self.rfile.read(int(self.headers["Content-Length"])))

        def reply(self, status, value):
            try:
                supplier.reply(self, status, value)
            except ConnectionError:
                pass  # The caller has gone, and will ask again.

        def log_message(self, *_):
            pass

    server = http.server.HTTPServer(("127.0.0.1", port), Handler)
    threading.Thread(target=server.serve_forever, daemon=True).start()


if __name__ == "__main__":
    if len(sys.argv) < 2:
        sys.exit(__doc__)
    serve(Supplier(ITEMS_A, sys.argv[2:]), int(sys.argv[1]))
    serve(Supplier(ITEMS_B, sys.argv[2:]), int(sys.argv[1]) + 1)
    time.sleep(600)
