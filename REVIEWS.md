# Reviews

## 2027-01-07, at cc3a0e8
I ran the built program against my own suppliers, written from SUPPLIERS.md, and tried:
- 1,500 random lives of a trip, with lost calls and replies, kills, lapsed holds, sell-outs, new terms,
  pieces canceled by phone, and edits. The suppliers' books always matched the itineraries and accounts,
  and no fees went over the limit or over what `cancel-all` was given.
- About 30 kinds of bad reply, `Retry-After`, a stalled and a stopped supplier, and tokens sent back.
- A record that's empty, cut short or a link, a folder that's renamed in mid-run, three runs at once,
  control characters in names, the years 0 to 9999, and the largest amounts.
- 150 pieces for 200 people, changed four times. The slowest run took 14 s, with a record of 14 MB.

### Bugs, worst first
Each uses the demo's trip, items and terms. "By phone" means that someone else cancels a confirmed
reservation at its supplier.

1. **`--skip-silent` passes a choice over after a single try, which can lose the trip.**
   - Input: `book --skip-silent`. Supplier a doesn't carry out the first confirm of the grand, and
     answers it with a 408. It answers every other call properly. The inn sells out when it's confirmed.
   - Right: the confirm is sent again, and the grand is booked with nothing lost. The ticket passes a
     choice over "after the usual tries", and SUPPLIERS.md says that after any other response "the same
     call is made again". That's what happens after a 503 or a dropped connection.
   - Seen: one confirm, and then a release. The grand is "passed over, no answer", the wagon and the loft
     are canceled, and it exits with 1 and 125.00 USD lost. If the inn is available, it's booked instead.
   - A confirm also gets just one try after a 520, a 200 whose body is cut short or is an HTML page, or a
     429 with `Retry-After: 61`. So does a quote, apart from the body that's cut short.

2. **After a second change, the old rooms are canceled though their replacement is known to be gone.**
   - Input: book the trip. Remove Ben, and make the workshop end on 2027-05-12. While both suppliers answer
     every cancel with a 503, and don't carry it out:
     1. Run `change --accept-fees 480`, which confirms a new grand and a new loft, and exits with 3.
     2. Cancel the new loft by phone. Run `change`, which finds that out, and exits with 3.
     3. Run `change --accept-fees 0`, which confirms another loft, and exits with 3.

     Now cancel the new grand by phone, let cancels work again, and run `change`.
   - Right: the first grand stays. NOTES.md says that if someone cancels a new piece before the old ones
     are canceled, "the old ones are left standing". They do if steps 2 and 3 are left out.
   - Seen: it hears that the new grand is canceled, and then cancels the first grand, for 380.00 USD. It
     exits with 3, and Ana has no room at all.

3. **A change's preview leaves out a confirmed piece that the change then cancels.**
   - Input: book the trip, and remove Ben. Run `change --accept-fees 380` while supplier a answers cancels
     with a 503. Cancel the new grand by phone, let cancels work again, and run `change` twice.
   - Right: the preview shows that the first grand would be canceled, for the 380.00 USD accepted before.
     README.md says that it "shows what it would keep, cancel and book".
   - Seen: "It would cancel" has only "grand from supplier a, already canceled by someone else", with
     "Fees to accept: 0.00 USD". Then `change --accept-fees 0` cancels the first grand, for 380.00 USD.
     It's the same if Ben has been put back, when the first grand is just what the trip needs.

4. **A 410 is taken for an unknown item.**
   - Input: supplier b answers every quote with a 410. Run `plan`, or `book --skip-silent`.
   - Right: `plan` exits with 3, and `book --skip-silent` books the van, the boardroom and the grand. In
     SUPPLIERS.md only a 404 means an unknown item, and NOTES.md counts anything else as silence.
   - Seen: both exit with 2, and say "supplier b has no item wagon. Check trip.json".

### For the owner to decide
These are as README.md or NOTES.md describes, but each could hurt a user. I saw each one.
- **Should a previewed price bind the change?** The preview showed the grand at 1,140.00 USD. By the time
  of `change --accept-fees 380` it was 5,000.00, with 4,000.00 to cancel, and it was booked without a
  warning. The 10% is measured from that run's own quotes.
- **Should the limit cover all tries at a change?** With a limit of 200, the same `change` fell through
  three times, and lost 300.00 USD. A script that repeats it until it succeeds has no bound on its loss.
- **Should `book` check the pieces before it says that a trip is booked?** With the wagon canceled by phone
  during the last confirm, or the grand afterwards, it says "The trip is booked" and exits with 0. Only
  `change` finds out.
- **Should a refused token count as silence?** With a 401 from supplier b, `book --skip-silent` books the
  van and the boardroom for 195.00 USD more, and exits with 0. Only standard error mentions the 401.
- **Should an unanswered free hold block `--skip-silent`?** If supplier b goes down just after the quotes,
  every run exits with 3 until it's back, though supplier a has all that's needed. Here the hold was never
  even sent, since the connection was refused. `cancel` and `cancel-all` can't settle it either. This is
  the open question in NOTES.md.
- **Should `cancel` finish a change?** If the last new confirm went through unanswered, `cancel` cancels the
  old grand for the 380.00 USD accepted before, and says afterwards that the change has been finished.
- **Should `cancel` mention `cancel-all` when the rest is too dear to undo?** With the wagon canceled by
  phone and the grand's confirm unanswered, it leaves the grand and the loft confirmed, and only says to
  ask the suppliers.

## 2027-01-07, a second look, at 92befbb
I looked where the review above didn't, with the built program and my own suppliers. The code is the same,
so its four bugs are still open. I tried:
- 1,500 random trips with up to four choices a piece, ties, sell-outs and silent quotes. `plan` and `book`
  always picked what a search of every combination did. New terms in mid-booking found the bug below.
- Valid replies in other forms (chunked, with extra fields, with 900.0 for 900), late and slow ones, HTTPS,
  addresses with a path, and a query sent back in seven ways. No secret showed.
- Odd amounts and options, and a trip.json with a byte-order mark, a repeated field, bad dates or emoji.
- Signals during a confirm, full and closed outputs, a copied folder, a record from a backup, and 1,000
  runs of `change` on one record, of which the last took 0.2 s.

### Bug
5. **A first choice that gets cheaper is swapped for an alternative, though it still fits the limit.**
   - Input: the demo's trip, with the hotel's choices as the grand, the plaza and the inn. The grand is sold
     out. The plaza, at supplier a, is 1,000.00, with 300.00 to cancel and a hold of 900 s. The loft is
     400.00, with 250.00 to cancel and a hold of 60 s. Run `book`. Just before the loft's hold, its price
     falls to 399.00.
   - Right: the inn, the wagon and the loft, for 1,419.00 USD with 160.00 at risk. That's what it books if
     the loft is 399.00 from the start. NOTES.md says that "an available first choice is never swapped for
     an alternative", that new terms bring in alternatives if they "no longer fit the limit", and that any
     fall in price is accepted.
   - Seen: it releases the inn, and never asks for the loft again. It books the plaza, the wagon and the
     boardroom for 1,730.00 USD, which is 311.00 more, and exits with 0.
   - It's the same if the loft's price stays, and its free hold only gets longer.

### For the owner to decide
I saw each of these too. No rule forbids them, but each could hurt a user.
- **Should README.md warn against an old or copied record.json?** I booked, changed the rooms, and put back
  the record from before the change. `cancel-all` said "The trip is canceled" and exited with 0, with the new
  grand still confirmed. `change` in its place used that grand's reference again, and showed it as "may be
  held, for free". And if a booked folder is copied to start next month's trip, `book` says to run `change`,
  which cancels the first trip for 505.00 USD once that's accepted. Its own folder still says that it's booked.
- **Should there be a way out when an answer doesn't match?** A supplier confirmed the loft with the
  travelers in another order. `book`, `cancel` and `cancel-all` then all exit with 3, and no cancel is ever
  sent for it. If a supplier loses a confirmed reservation, and answers `released`, `change` can't replace it,
  and `status` and `book` go on saying "The trip is booked", with exit code 0.
- **Should a supplier's address be fixed for good?** With a mistyped address for supplier b,
  `book --skip-silent` booked everything at a. Once the address was corrected, `change` and `cancel-all`
  exited with 2, even with `--same-account`. So no later change can use b, though it was never reached.
- **Should a trip be given up when an alternative would save it?** With a limit of 170, the loft sold out
  after the wagon was confirmed. The trip fell through and lost 25.00 USD, though the inn and the boardroom
  would have put only 160.00 at risk. It also fell through, for 125.00, when the inn was sold out and the
  grand's price fell by 1.00 five times. It said that "no choice for hotel is available".
- **Should the last piece's fee be free to rise?** Between the quote and the hold, the grand's fee went from
  380.00 to its whole price of 1,140.00. It was booked without asking, since the 10% covers only the price.
- **Should cars and meetings have to fall within the stay?** A car a month after everyone has left, and a
  workshop in 2026, were booked without a warning. `plan` shows no dates, so it wouldn't catch the slip.
- **Should a retry go on once a hold has lapsed?** The grand's hold ran out during a `Retry-After` on the
  loft's confirm. The loft was confirmed anyway, no hotel was left, and the loss was 125.00 USD, not 25.00.
- **Should `cancel-all` stop when a supplier overcharges?** With 505.00 accepted, it went on after a charge of
  1,000.00, lost 3,000.00 USD in all and exited with 0. The account does point out each overcharge.
- **Should a busy supplier get all five tries?** Without `--skip-silent`, retries stop after about 20 s of
  steady failures. With 20 pieces, and two 429s before each answer, `book` exited with 3 after one try of a
  confirm. With 63 pieces, and three 503s before each quote, `plan` succeeded only with the option.
- **Should `--skip-silent` wait so long for a supplier that hangs?** For 12 pieces, `plan` took 164 s, since
  each choice has its own five tries. `book` then asks for all the quotes again.
