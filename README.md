# Whole Trip Booking

`wholetrip` books the rooms, car and meeting space of one trip from two HTTP suppliers, all of them
or none. It takes the free holds first, confirms what costs most to cancel last, and tries your
alternatives when something sells out. It ends with an itinerary, or with an account of what it
canceled and what that cost. Afterwards it can change the booked trip, or cancel all of it.

## Try it
Build it with `stet build`, which writes tmp/main. The demo has a trip and two pretend suppliers,
which stop after ten minutes. Here the loft will sell out at the last moment.

    python3 demo/suppliers.py 8701 loft &
    export SUPPLIER_A_URL=http://127.0.0.1:8701 SUPPLIER_A_TOKEN=demo
    export SUPPLIER_B_URL=http://127.0.0.1:8702 SUPPLIER_B_TOKEN=demo
    cp -r demo/denver tmp/
    tmp/main plan tmp/denver
    tmp/main book tmp/denver

To see a trip fall through, start the suppliers with `grand inn` in place of `loft`, and use a new
copy of the folder. Real suppliers have to speak the API in [SUPPLIERS.md](SUPPLIERS.md).

## Commands
A trip is a folder with a trip.json. The booking's progress is saved beside it, in record.json.

| Command | What it does |
|-|-|
| `plan FOLDER [--skip-silent]` | Before a booking begins, shows the quotes it would take, their order and the fees at risk. Reserves nothing. |
| `book FOLDER [--skip-silent]` | Books the trip. After a crash or an outage, run it again, and it goes on from there. |
| `cancel FOLDER` | Calls off an unfinished booking or change. It never cancels a whole trip. |
| `change FOLDER [--accept-fees AMOUNT] [--skip-silent]` | Makes a booked trip match the edited trip.json. |
| `cancel-all FOLDER [--accept-fees AMOUNT]` | Releases or cancels everything in the record, whatever your limit. |
| `status FOLDER` | Shows what the record says, without calling the suppliers. |

| Exit code | Meaning |
|-|-|
| 0 | The trip is booked. For `plan`, it can be, and for `cancel` and `cancel-all`, it's undone. |
| 1 | The trip or the change can't be booked, or fell through and is undone, or its fees have yet to be accepted. For `cancel`, it's whole and stays booked, or the change has been finished. |
| 2 | Something's wrong with the arguments, the settings or the files, or another run is under way. |
| 3 | It isn't settled, since a supplier didn't answer or the record can't be saved, so run it again. Or someone else has canceled a piece, and the report says what to do. |

Until a trip has tried a hold or a confirm at a supplier, you can change that supplier's address, query
or token freely. From that first try, answered or not, they're fixed as they then were. If the token, or
the query in the address, has since been replaced but is for the same account, give the command the
option `--same-account`.

Keep record.json for as long as anything is reserved, since it's all that stops a second booking, and
`change` and `cancel-all` need it. To try again after a trip has fallen through or been canceled, move
it away.

## Changing or canceling a booked trip
Edit trip.json, and run `change`. It checks each booked piece with its supplier, and shows what it
would keep, cancel and book, and the "Fees to accept". To go ahead, run it again with that amount,
written like the limit. With Ben taken out of the demo's travelers, that's:

    tmp/main change tmp/denver
    tmp/main change tmp/denver --accept-fees 380

Pieces are matched by name. One is kept if its kind, dates and people are the same and its booked
choice is still listed, and a car or a meeting space is also kept for fewer people. The new pieces are
booked as `book` would, with the limit to themselves, and only then are the old ones canceled. If the
new ones fall through, they're undone and the booked trip stands. To go on with an unfinished change,
run `change` again, with no amount.

If someone cancels a new piece after all were confirmed, but before the old ones are canceled, those are
left standing, and the run exits with 3. The next `change` replaces or drops the lost piece, and then
cancels them. Its preview lists them last under "It would cancel:", as "accepted before". They aren't
added to the "Fees to accept", and can't become part of the trip again.

`cancel-all` also shows the fees to accept first. Once it has begun, nothing more is booked, and
running it again needs no amount. Every itinerary and account lists each cancellation in the trip's
life, and their sum.

## When a supplier is silent
Every call gets up to five tries, of 10 s each, with or without `--skip-silent`.
- It's tried again after no reply, a 408, a 429, any 5xx, or a 200 that's garbled, cut short or doesn't
  fit the request. After any other status it isn't.
- A `Retry-After` of up to 60 seconds is waited out. After a request to wait longer, it isn't tried again.
- Without `--skip-silent`, the tries also end once a call's waits would come to over 60 seconds in all,
  and may end early if a supplier has been failing steadily for 10 to 20 seconds.

A choice whose supplier gives no usable answer, after those tries, stops the run with exit code 3.
With `--skip-silent`, that choice is passed over, and its piece goes on to the next. For `change`, that
applies to the new pieces. The reason goes to standard error, and the plan, preview, itinerary or
account has a line such as:

    car: wagon from supplier b: passed over, no answer

- A choice is passed over only if the rest can still be booked within your limit. Otherwise the run
  exits with 3, and names the supplier. An item that its supplier doesn't know still gets 2.
- The option isn't remembered. But **a choice that was passed over stays so for the rest of that booking
  or change, even if the others then sell out,** and the trip falls through. A later change may use it
  again.
- A hold or a confirm that gets no answer may have been carried out, so it's released first, which is
  free. If it turns out to be confirmed, it stays. If the release gets no answer either, the run exits
  with 3, since an alternative might book the piece twice.

## Where the tokens go
Each token is sent only to its own supplier. These check that:
- package.stet lets the program connect only to the two suppliers' addresses, and lets only
  src/suppliers.stet read a token or make a header from one. The compiler enforces both.
- It's proved that a token's header is bound to the address that it's read with, and that every hold,
  confirm, release and cancel uses its own supplier's account. The HTTP library sends a bound header to
  no other origin.
- It's only tested that each token is read from its own setting, and that quotes use the right account.
  The tests' fake suppliers fail on any call that doesn't have their own token. Another test redirects
  one supplier's calls to the other, and they don't follow.

## trip.json
[demo/denver/trip.json](demo/denver/trip.json) is a whole example.
- `currency`, and `max_cancellation_fees`, the most that you'll lose if the trip falls through. The
  last piece's fee isn't counted, since confirming that piece makes the trip whole.
- `travelers`, each with a `name`, and the dates when they `arrive` and `leave`.
- `pieces`, each with a `name`, a `kind` (`rooms`, `car` or `meeting`), the dates `from` and `to`, and
  `choices`: the first choice and then its alternatives, each a `supplier` (`a` or `b`) and an `item`.
  A piece is for everyone unless it lists its own `travelers`. Rooms are one each, and `to` is the
  day of checking out. Use several pieces for several hotels, or for people with different dates.

## What's proved, and what's tested
The proofs go by what the command has asked the suppliers, and what they've answered. So they rely on
the suppliers keeping to their API and their agreed fees, and on every run reaching the same accounts.

If someone else cancels a piece, your limit doesn't cover that fee, and the command doesn't know until
it checks. Only `change` checks, or a run that goes on with something unfinished. Until then the trip
can be shown as booked without that piece.

The rules on the limit, prices and order hold for the first booking, and separately for each change's
new pieces. So every try at a change has the whole limit again.

### Proved
- **It's your trip.** `book` works with the limit, currency, travelers, dates and choices in trip.json,
  even when it goes on from an earlier run. A change begins only for what trip.json says.
- **The fees at risk never exceed your limit,** however the unanswered confirms turn out. The last
  piece's fee isn't at risk, since confirming it makes the trip whole. Undoing a booking or a change never
  costs more than the limit: if it would, nothing is canceled.
- **`change` and `cancel-all` can go over the limit, but never over the fees that you accepted.** No other
  command accepts fees. If a change takes over from an unfinished one, what you accepted for that still
  counts. Nothing is booked once `cancel-all` has begun.
- **A trip never becomes booked with a piece that's known to be canceled.** A run that goes on with a
  booking first checks each confirmed piece with its supplier. It holds and confirms nothing until every
  check is answered, or after finding a piece canceled.
- **Nothing is held or confirmed at more than 10% above its first quote.** That's the quote in the run
  that began the booking or change, and not the one that `plan` or a preview showed. A dearer piece that
  was confirmed before this rule existed stays.
- **Every night of a booked trip has exactly one room for each traveler,** going by the suppliers'
  confirmations. There's none outside their stay, or for anyone else. The suppliers have said that every
  other reservation of the trip has ended.
- **`change` cancels no booked piece until all its new ones are confirmed.** A later run checks them
  again before it cancels. However many changes take over from an unfinished one, the new pieces of all of
  them count, until a later one replaces or drops them.
- **A change keeps just the pieces that still fit,** by the rule under "Changing or canceling a booked
  trip", unless they're known to be canceled. It holds and confirms nothing while a booked piece is
  unchecked, or a kept one is canceled.
- **A piece has one reservation at a time,** apart from the old ones that a change replaces. No
  alternative takes its place until its supplier has said that it ended. A confirmed reservation is never
  dropped from the record.
- **A hold or a confirm is for what was chosen.** It goes to that choice's supplier, with its item, the
  piece's dates and travelers, your currency and the terms last offered. No two reservations of a trip
  share a reference, and a retry within a run is the same request.
- **Calls about reservations go only to the addresses in the record,** and a supplier's address there is
  never replaced while it has a reservation that is or may be held or confirmed.
- **Free holds come first, and what costs most to cancel is confirmed last,** among the pieces that are
  left. Before a confirm, every planned choice that offers a free hold has one that isn't known to have
  lapsed, unless it has been tried three times. A retry within a run doesn't look at the holds again.
- **A first choice that can be had as quoted is never swapped for an alternative,** unless it has been
  tried five times or passed over.
- **A run without `--skip-silent` passes over no choice.** With it, a choice is passed over only after its
  own quote, hold or confirm has failed in that run, and never while it may be held or confirmed. It then
  stays passed over for that booking or change. A quote counts as sold out only if its supplier said so.
- **A choice is passed over only if the rest can be booked within your limit.** If it can't, and a quote
  is missing, nothing begins, and you aren't told that the trip can't be booked.
- **A booking doesn't stop halfway without a cause.** It ends whole or undone, unless a call or a save
  failed, or someone else has canceled a piece.
- **A booking cancels nothing until it has been given up and can't be whole.** A whole trip's pieces are
  canceled only for a change or a `cancel-all` that you began, though `cancel` may finish such a change.
  `cancel` and `cancel-all` never hold or confirm, and `plan` only asks for quotes.
- **Everything is saved first.** No hold, confirm, release or cancel is sent until the record has been
  saved, and no report says that you called something off until that's saved.
- **An existing record is never ignored.** A new booking begins only if record.json is missing, and never
  because it can't be read. Only then do `plan` and `book` show a plan, or refuse a trip as unbookable.

### Checked as it runs
trip.json and the suppliers' answers are checked as they're read. Loading record.json checks its trip
again, and puts each of its events through the same rules.

### Only tested
- That the next run reads back just what was saved, and so repeats the same requests; that the lock
  keeps a second run out; and that two trips don't share references, which rests on a random id.
- That every trip comes to an end, whole or undone and with nothing booked twice, through lost
  replies, kills, power cuts, full disks and two runs at once.
- That a change or a `cancel-all` comes to an end through the same faults; that an unfinished change
  goes on only with the trip.json that it began with; and that it isn't shown as finished until every
  check has been answered.
- That a preview lists every booked or old piece that the change then cancels.
- That each quote is asked for and filed under the right choice, and that the most preferred
  alternatives that fit are picked.
- That a first choice whose terms change stays if the trip can be booked with it, even if another piece
  then has to take a later alternative.
- That a trip is given up only when a piece has no choice left, or none fits the limit. Alternatives
  count only for a piece whose first choice can't be had as quoted.
- That `--skip-silent` does pass a choice over when it can; that it releases none that the trip can't do
  without; and that such a choice is shown as passed over, and not as sold out.
- That a call gets the tries under "When a supplier is silent", whatever the mix of bad replies, and that
  no choice is passed over sooner.
- That a supplier's settings are free until its first hold or confirm; that its address then stays fixed
  even once its reservations have ended, and so do its token and query unless you give `--same-account`;
  and that neither of those shows in record.json or a message.
- That records from earlier versions still open.
- The order among equal fees and among holds, and reading the clock to see whether a hold has lapsed.
- The names of files, settings, URLs and JSON fields; the exit codes; and the reports' words and totals.
