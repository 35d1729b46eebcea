#!/usr/bin/env python3
# Books and changes the demo's trip with the built program, as README.md shows.
import json
import pathlib
import sys

sys.dont_write_bytecode = True
from harness import begin, confirmed_items, denver, run

begin("denver", denver, sold_out=["loft"])
assert run("book denver", 0) == """\
The trip is booked.
  hotel: grand from supplier a, confirmation C1002-grand
    2 rooms from 2027-05-10 to 2027-05-13, for Ana, Ben
    1,140.00 USD, 380.00 USD to cancel
  car: wagon from supplier b, confirmation C1001-wagon
    a car from 2027-05-10 to 2027-05-13, for Ana
    210.00 USD, 25.00 USD to cancel
  workshop: boardroom from supplier a (alternative 1), confirmation C1002-boardroom
    a meeting space on 2027-05-11, for Ana, Ben
    520.00 USD, 150.00 USD to cancel
Total price: 1,870.00 USD
Along the way:
  workshop: loft from supplier b: sold out
"""

pathlib.Path("denver/trip.json").write_text(json.dumps({**denver, "travelers": denver["travelers"][:1]}))
preview = run("change denver", 1)
assert "Fees to accept: 380.00 USD\n" in preview
assert preview.startswith("""\
It would keep:
  car: wagon from supplier b
  workshop: boardroom from supplier a (alternative 1)
It would cancel:
""")

assert run("change denver --accept-fees 380", 0) == """\
The trip is booked.
  hotel: grand from supplier a, confirmation C1003-grand
    1 room from 2027-05-10 to 2027-05-13, for Ana
    1,140.00 USD, 380.00 USD to cancel
  car: wagon from supplier b, confirmation C1001-wagon
    a car from 2027-05-10 to 2027-05-13, for Ana
    210.00 USD, 25.00 USD to cancel
  workshop: boardroom from supplier a (alternative 1), confirmation C1002-boardroom
    a meeting space on 2027-05-11, for Ana
    520.00 USD, 150.00 USD to cancel
Total price: 1,870.00 USD
Along the way:
  workshop: loft from supplier b: sold out
Canceled earlier:
  hotel: grand from supplier a: canceled for 380.00 USD
Lost in fees: 380.00 USD
"""
assert confirmed_items() == ["boardroom", "grand", "wagon"]
