# Whole Trip Booking

`wholetrip` books the rooms, car and meeting space of one trip from two HTTP suppliers, all of them
or none. It takes the free holds first, confirms what costs most to cancel last, and tries your
alternatives when something sells out. It ends with an itinerary, or with an account of what it
canceled and what that cost.

## Try it
Build it with `stet build`, which writes tmp/main. The demo has a trip and two pretend suppliers,
which stop after ten minutes. Here the loft will sell out at the last moment.

    python3 demo/suppliers.py 8701 loft &
    export SUPPLIER_A_URL=http://127.0.0.1:8701 SUPPLIER_A_TOKEN=demo
    export SUPPLIER_B_URL=http://127.0.0.1:8702 SUPPLIER_B_TOKEN=demo
    cp -r demo/denver tmp/
    tmp/main plan tmp/denver
    tmp/main book tmp/denver

To see a trip fall through, start the suppliers with `grand inn` in place of `loft`, and use a new
copy of the folder. Real suppliers have to speak the API in [SUPPLIERS.md](SUPPLIERS.md).

## Commands
A trip is a folder with a trip.json. The booking's progress is saved beside it, in record.json.

| Command | What it does |
|-|-|
| `plan FOLDER` | Shows the quotes it would take, their order and the fees at risk. Reserves nothing. |
| `book FOLDER` | Books the trip. After a crash or an outage, run it again, and it goes on from there. |
| `cancel FOLDER` | Calls off an unfinished booking. It never cancels a whole trip. |
| `status FOLDER` | Shows what the record says, without calling the suppliers. |

| Exit code | Meaning |
|-|-|
| 0 | The trip is booked. For `plan`, it can be, and for `cancel`, it's undone. |
| 1 | It can't be booked, or it fell through and is undone. For `cancel`, it's whole and stays booked. |
| 2 | Something's wrong with the arguments, the settings or the files, or another run is under way. |
| 3 | It isn't settled, since a supplier didn't answer or the record can't be saved. Run it again. |

Keep record.json until the trip is settled, since it's all that stops a second booking. To try again
after a trip has fallen through, move it away.

## trip.json
[demo/denver/trip.json](demo/denver/trip.json) is a whole example.
- `currency`, and `max_cancellation_fees`, the most that you'll lose if the trip falls through. The
  last piece's fee isn't counted, since confirming that piece makes the trip whole.
- `travelers`, each with a `name`, and the dates when they `arrive` and `leave`.
- `pieces`, each with a `name`, a `kind` (`rooms`, `car` or `meeting`), the dates `from` and `to`, and
  `choices`: the first choice and then its alternatives, each a `supplier` (`a` or `b`) and an `item`.
  A piece is for everyone unless it lists its own `travelers`. Rooms are one each, and `to` is the
  day of checking out. Use several pieces for several hotels, or for people with different dates.

## What's proved, and what's tested
Proved, of the ledger in which the command keeps each request and answer:
- **The fees at risk never exceed your limit,** and nor do the agreed fees of all that it cancels.
  Each request is checked against the limit before it's sent, and no answer can take it over. A
  supplier that charges more than it agreed is reported, but can't be stopped.
- **Every night of a booked trip has exactly one room for each traveler,** and there's none outside
  their stay. That's going by the confirmations that the suppliers sent back.
- **A piece has one reservation at a time.** No alternative can take its place until the supplier has
  said that it ended.
- A whole trip is never undone.
- No hold, confirm, release or cancel is sent until the ledger that accepted it has been saved.

Only tested: turning the ledger's entries into HTTP calls and reading the answers; reading the files,
and the wording and totals of the reports; holding first and confirming the dearest last; picking
the best alternatives that fit; and that every trip ends whole or undone, with nothing booked twice,
through lost replies, kills, power cuts, full disks and two runs at once. All of it relies on the
suppliers keeping to their API.
