# Reviews

## 2027-01-07, at cc3a0e8
I ran the built program against my own suppliers, written from SUPPLIERS.md, and tried:
- 1,500 random lives of a trip, with lost calls and replies, kills, lapsed holds, sell-outs, new terms,
  pieces canceled by phone, and edits. The suppliers' books always matched the itineraries and accounts,
  and no fees went over the limit or over what `cancel-all` was given.
- About 30 kinds of bad reply, `Retry-After`, a stalled and a stopped supplier, and tokens sent back.
- A record that's empty, cut short or a link, a folder that's renamed in mid-run, three runs at once,
  control characters in names, the years 0 to 9999, and the largest amounts.
- 150 pieces for 200 people, changed four times. The slowest run took 14 s, with a record of 14 MB.

### Bugs, worst first
Each uses the demo's trip, items and terms. "By phone" means that someone else cancels a confirmed
reservation at its supplier.

1. **`--skip-silent` passes a choice over after a single try, which can lose the trip.**
   - Input: `book --skip-silent`. Supplier a doesn't carry out the first confirm of the grand, and
     answers it with a 408. It answers every other call properly. The inn sells out when it's confirmed.
   - Right: the confirm is sent again, and the grand is booked with nothing lost. The ticket passes a
     choice over "after the usual tries", and SUPPLIERS.md says that after any other response "the same
     call is made again". That's what happens after a 503 or a dropped connection.
   - Seen: one confirm, and then a release. The grand is "passed over, no answer", the wagon and the loft
     are canceled, and it exits with 1 and 125.00 USD lost. If the inn is available, it's booked instead.
   - A confirm also gets just one try after a 520, a 200 whose body is cut short or is an HTML page, or a
     429 with `Retry-After: 61`. So does a quote, apart from the body that's cut short.

2. **After a second change, the old rooms are canceled though their replacement is known to be gone.**
   - Input: book the trip. Remove Ben, and make the workshop end on 2027-05-12. While both suppliers answer
     every cancel with a 503, and don't carry it out:
     1. Run `change --accept-fees 480`, which confirms a new grand and a new loft, and exits with 3.
     2. Cancel the new loft by phone. Run `change`, which finds that out, and exits with 3.
     3. Run `change --accept-fees 0`, which confirms another loft, and exits with 3.

     Now cancel the new grand by phone, let cancels work again, and run `change`.
   - Right: the first grand stays. NOTES.md says that if someone cancels a new piece before the old ones
     are canceled, "the old ones are left standing". They do if steps 2 and 3 are left out.
   - Seen: it hears that the new grand is canceled, and then cancels the first grand, for 380.00 USD. It
     exits with 3, and Ana has no room at all.

3. **A change's preview leaves out a confirmed piece that the change then cancels.**
   - Input: book the trip, and remove Ben. Run `change --accept-fees 380` while supplier a answers cancels
     with a 503. Cancel the new grand by phone, let cancels work again, and run `change` twice.
   - Right: the preview shows that the first grand would be canceled, for the 380.00 USD accepted before.
     README.md says that it "shows what it would keep, cancel and book".
   - Seen: "It would cancel" has only "grand from supplier a, already canceled by someone else", with
     "Fees to accept: 0.00 USD". Then `change --accept-fees 0` cancels the first grand, for 380.00 USD.
     It's the same if Ben has been put back, when the first grand is just what the trip needs.

4. **A 410 is taken for an unknown item.**
   - Input: supplier b answers every quote with a 410. Run `plan`, or `book --skip-silent`.
   - Right: `plan` exits with 3, and `book --skip-silent` books the van, the boardroom and the grand. In
     SUPPLIERS.md only a 404 means an unknown item, and NOTES.md counts anything else as silence.
   - Seen: both exit with 2, and say "supplier b has no item wagon. Check trip.json".

### For the owner to decide
These are as README.md or NOTES.md describes, but each could hurt a user. I saw each one.
- **Should a previewed price bind the change?** The preview showed the grand at 1,140.00 USD. By the time
  of `change --accept-fees 380` it was 5,000.00, with 4,000.00 to cancel, and it was booked without a
  warning. The 10% is measured from that run's own quotes.
- **Should the limit cover all tries at a change?** With a limit of 200, the same `change` fell through
  three times, and lost 300.00 USD. A script that repeats it until it succeeds has no bound on its loss.
- **Should `book` check the pieces before it says that a trip is booked?** With the wagon canceled by phone
  during the last confirm, or the grand afterwards, it says "The trip is booked" and exits with 0. Only
  `change` finds out.
- **Should a refused token count as silence?** With a 401 from supplier b, `book --skip-silent` books the
  van and the boardroom for 195.00 USD more, and exits with 0. Only standard error mentions the 401.
- **Should an unanswered free hold block `--skip-silent`?** If supplier b goes down just after the quotes,
  every run exits with 3 until it's back, though supplier a has all that's needed. Here the hold was never
  even sent, since the connection was refused. `cancel` and `cancel-all` can't settle it either. This is
  the open question in NOTES.md.
- **Should `cancel` finish a change?** If the last new confirm went through unanswered, `cancel` cancels the
  old grand for the 380.00 USD accepted before, and says afterwards that the change has been finished.
- **Should `cancel` mention `cancel-all` when the rest is too dear to undo?** With the wagon canceled by
  phone and the grand's confirm unanswered, it leaves the grand and the loft confirmed, and only says to
  ask the suppliers.
