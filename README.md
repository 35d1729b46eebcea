# Whole Trip Booking

`wholetrip` is a command for an office manager who needs rooms, a rental car and a meeting space for
one trip, and has no use for only some of them. It books all of these pieces from two suppliers, or none.

You list the pieces, with your first choice and alternatives for each, and the most that you're willing
to lose in cancellation fees. It takes the free holds first, confirms what costs most to cancel last, and
tries your alternatives when something sells out. It ends with an itinerary, or with an account of what it
canceled and what that cost. Afterwards it can change the booked trip, or cancel all of it.

## Try it
The demo has a trip for two people, and two pretend suppliers, which stop after ten minutes. In this
example the loft, which is the first choice of meeting space, sells out at the last moment. Run these
commands in the project's folder. The first one builds the program as tmp/main.

    stet build
    python3 demo/suppliers.py 8701 loft &
    export SUPPLIER_A_URL=http://127.0.0.1:8701 SUPPLIER_A_TOKEN=demo
    export SUPPLIER_B_URL=http://127.0.0.1:8702 SUPPLIER_B_TOKEN=demo
    cp -r demo/denver tmp/
    tmp/main book tmp/denver

The last command books the boardroom in place of the loft, and prints the itinerary:

    The trip is booked.
      hotel: grand from supplier a, confirmation C1002-grand
        2 rooms from 2027-05-10 to 2027-05-13, for Ana, Ben
        1,140.00 USD, 380.00 USD to cancel
      car: wagon from supplier b, confirmation C1001-wagon
        a car from 2027-05-10 to 2027-05-13, for Ana
        210.00 USD, 25.00 USD to cancel
      workshop: boardroom from supplier a (alternative 1), confirmation C1002-boardroom
        a meeting space on 2027-05-11, for Ana, Ben
        520.00 USD, 150.00 USD to cancel
    Total price: 1,870.00 USD
    Along the way:
      workshop: loft from supplier b: sold out

To see a trip fall through, stop the suppliers, remove tmp/denver, and do it again with `grand inn` in
place of `loft`.

## Booking your own trip
Make a folder for the trip, write a trip.json in it, and set the four settings. Then run `plan` on the
folder to see what it would book, and `book` to book it.

### trip.json
Start from a copy of [demo/denver/trip.json](demo/denver/trip.json). It has four fields.
- `currency` is the currency of every amount, such as `USD`.
- `max_cancellation_fees` is your limit, which is the most that you'll lose if the trip falls through.
  The last piece's fee isn't counted, since confirming that piece makes the trip whole. An amount has at
  most two decimal places, and is at most 10,000,000,000.
- `travelers` lists the people. Each has a `name`, and the dates when they `arrive` and `leave`.
- `pieces` lists what to book. Each has a `name`, a `kind` (`rooms`, `car` or `meeting`), the dates `from`
  and `to`, and its `choices`. Those are the first choice and then its alternatives, and each names a
  `supplier` (`a` or `b`) and one of that supplier's items, as `item`.

A piece is for everyone unless it lists its own `travelers`. Each traveler gets a room of their own, and
for rooms `to` is the day of checking out. Use several pieces for several hotels, or for people with
different dates.

### The four settings
These environment variables say how to reach the suppliers, who have to speak the API in
[SUPPLIERS.md](SUPPLIERS.md).

| Setting | What it is |
|-|-|
| `SUPPLIER_A_URL` | This is the web address of supplier a's API. |
| `SUPPLIER_A_TOKEN` | This is the secret token for your account there, without the word `Bearer`. |
| `SUPPLIER_B_URL` | This is the web address of supplier b's API. |
| `SUPPLIER_B_TOKEN` | This is the secret token for your account there. |

You can change a supplier's settings until the trip has tried a hold or a confirm there. From then on
they're fixed for that trip. If the token, or the query (the part of the address after a `?`), has since
been replaced but is for the same account, give the option `--same-account`. It isn't remembered, so each
later run needs it again.

### Commands
| Command | What it does |
|-|-|
| `plan FOLDER [--skip-silent]` | It shows what it would book, in what order, and the fees at risk. It reserves nothing. |
| `book FOLDER [--skip-silent]` | It books the trip. After a crash or an outage, run it again, and it goes on from there. |
| `status FOLDER` | It shows how the trip stands, without calling the suppliers. |
| `cancel FOLDER` | It calls off an unfinished booking or change. It never cancels a whole trip. |
| `change FOLDER [--accept-fees AMOUNT] [--skip-silent]` | It makes a booked trip match the edited trip.json. |
| `cancel-all FOLDER [--accept-fees AMOUNT]` | It releases or cancels every piece, whatever your limit. |

| Exit code | Meaning |
|-|-|
| 0 | The trip is booked. For `plan`, it can be, and for `cancel` and `cancel-all`, it's undone. |
| 1 | The trip or the change can't be booked, or fell through and is undone, or its fees have yet to be accepted. For `cancel`, it's whole and stays booked, or the change has been finished. |
| 2 | Something's wrong with the arguments, the settings or the files, a supplier doesn't know an item, or another run is under way. |
| 3 | It isn't settled, since a supplier didn't answer or the record can't be saved, so run it again. Or someone else has canceled a piece, and the report says what to do. |

The booking's progress is saved beside trip.json, in record.json. Keep that file for as long as anything
is reserved, since it's all that stops a second booking, and `change` and `cancel-all` need it. To try
again after a trip has fallen through or been canceled, move it away.

## Limits to know about
- An old record.json from a backup knows nothing of later changes, so `cancel-all` can leave rooms
  confirmed. A copied one still stands for the first trip, so `change` in the copy cancels that trip's
  pieces. **Start a new trip from trip.json alone.**
- A car's or a meeting's dates aren't checked against the stay, or against today.
- If a supplier's answers never match the request, the run stays unsettled, and you have to ask them
  about the reference that it shows.
- If someone else cancels a piece, your limit doesn't cover that fee, and the trip can be shown as booked
  until the command checks. Only `change` checks, or a run that goes on with something unfinished.
- The prices that `plan` or a preview shows aren't binding, since the real run asks for new quotes.

## Changing or canceling a booked trip
Edit trip.json, and run `change`. It checks each booked piece with its supplier, and shows a preview of
what it would keep, cancel and book, with the "Fees to accept". To go ahead, run it again with that amount,
written like the limit. If you take Ben out of the travelers in tmp/denver/trip.json, these commands
replace the two rooms with one, and lose 380.00 USD:

    tmp/main change tmp/denver
    tmp/main change tmp/denver --accept-fees 380

Pieces are matched by name. One is kept if its kind, dates and people are the same and its booked
choice is still listed, and a car or a meeting space is also kept for fewer people. The new pieces are
booked as `book` would book them, and only then are the old ones canceled. If the new ones fall through,
they're undone and the booked trip stands. Every try at a change has the whole limit again. To go on with
an unfinished change, run `change` again, with no amount.

If someone cancels a new piece after all were confirmed, but before the old ones are canceled, those are
left standing, and the run exits with 3. The next `change` replaces or drops the lost piece, and then
cancels them. Its preview lists them as "accepted before", and doesn't add them to the "Fees to accept".

`cancel-all` also shows the fees to accept first. Once it has begun, running it again needs no amount.
Every itinerary and account lists each cancellation in the trip's life, and their sum.

## When a supplier is silent
If a supplier gives no usable answer about a choice, the run stops with exit code 3. With `--skip-silent`,
that choice is passed over, and its piece goes on to the next. For `change`, that applies to the new
pieces. The reason goes to standard error, and the report has a line such as this:

    car: wagon from supplier b: passed over, no answer

- A choice is passed over only if the rest can still be booked within your limit. Otherwise the run
  exits with 3, and names the supplier.
- The option isn't remembered. But **a choice that was passed over stays so for the rest of that booking
  or change, even if the others then sell out,** and the trip falls through. A later change may use it
  again.
- A hold or a confirm that gets no answer may have been carried out, so it's released first, which is
  free. If it turns out to be confirmed, it stays. If the release gets no answer either, the run exits
  with 3, since an alternative might book the piece twice.

Before it counts as unanswered, every call gets up to five tries, of 10 seconds each.
- It's tried again after no reply, a 408, a 429, any 5xx, or a 200 that's garbled, cut short or doesn't
  fit the request. After any other status it isn't.
- A `Retry-After` of up to 60 seconds is waited out. After a request to wait longer, it isn't tried again.
- Without `--skip-silent`, the tries also end once a call's waits would come to over 60 seconds in all,
  and may end early if a supplier has been failing steadily for 10 to 20 seconds.

## What's proved, and what's only tested
The proofs go by what the command has asked the suppliers, and what they've answered. So they rely on
the suppliers keeping to their API and their agreed fees, and on every run reaching the same accounts.
`stet prove --list-claims` lists each claim in full.

These rules are proved, for the first booking and for each change:
- **The fees at risk never exceed your limit,** however the unanswered confirms turn out. `change` and
  `cancel-all` can go over it, but never over the fees that you accepted.
- **Every night of a booked trip has exactly one room for each traveler,** and all its other reservations
  have ended. A trip never becomes booked with a piece that's known to be canceled.
- **No alternative is booked until the supplier has said that the earlier choice has ended.**
- **It books what trip.json says,** and holds or confirms nothing at more than 10% above its first quote.
  A first choice that can be had as quoted stays, unless it has been tried five times or passed over.
- **Free holds come first, and what costs most to cancel is confirmed last,** among the pieces that are
  left. A choice that has been tried three times goes without a hold, and a hold can lapse during a retry.
- **A booking never stops halfway,** unless a call or a save failed, or someone else canceled a piece.
- **`change` keeps just the pieces that still fit,** and cancels no booked piece until all its new ones
  are confirmed. `cancel` and `cancel-all` never hold or confirm, and `plan` only asks for quotes.
- **A choice is passed over only with `--skip-silent`,** after its own call has failed, and if the rest
  can be booked within your limit.
- **Every hold, confirm, release and cancel is saved before it's sent,** and goes to its own supplier's
  account, at the address in the record. A new booking begins only if record.json is missing.

The compiler also checks that the program connects only to the two suppliers, and that only
src/suppliers.stet reads their tokens. trip.json, record.json and the suppliers' answers are checked each
time that they're read.

These things are only tested:
- A later run reads back just what was saved, even by an earlier version. The lock keeps a second run out,
  and two trips don't share references.
- Every booking, change and `cancel-all` comes to an end, with nothing booked twice, through lost replies,
  kills, power cuts, full disks and two runs at once.
- Each quote is filed under the right choice, and the most preferred alternatives that fit are picked. A
  trip is given up only when no choice is left, or none fits the limit.
- A preview lists all that the change then cancels, and an unfinished change goes on only with the
  trip.json that it began with.
- A call gets the tries that it deserves, and `--skip-silent` passes a choice over when it can.
- A supplier's settings become fixed at its first hold or confirm. Each token is read from its own
  setting, is used for its own supplier's quotes, and never shows in record.json or a message.
- Ties are broken as [NOTES.md](NOTES.md) says, and the clock tells when a hold has lapsed.
- The reports' words and totals, the exit codes, and the names in files and calls are right.
