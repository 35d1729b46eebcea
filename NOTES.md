# Notes

## Open questions
- Should `cancel` give another answer for a change that has begun, but has nothing reserved, as after a
  kill just before its first hold? It does call the change off, and shows the booked trip as it stands.
  But it then says that "the change has been finished", and exits with 1, where any other change that's
  called off gets its account and 0. That looks like a bug, in `cancel_change`.

## Rules that must always hold
1. The cancellation fees that I could lose never exceed my limit, and nor do those that the command
   itself runs up. The last piece's fee isn't at risk, since confirming it makes the trip whole.
   Each change has the limit to itself. The agreed fees of the booked pieces that `change` and
   `cancel-all` cancel are outside it, and never exceed what I accepted.
2. Every night of a trip that's shown as booked has exactly one confirmed room for each traveler,
   counting every reservation that it ever made. A trip never becomes booked with a piece that its
   supplier has said is canceled.
3. An alternative is never booked while the outcome of an earlier choice is unknown.
4. I get the whole trip or none of it, and I'm told what was canceled and what that cost. If the
   command can't finish, it says so, and doesn't guess.
5. Nothing is booked twice or forgotten, even if the command is killed, or run twice at once.
6. Free holds are taken before anything is confirmed, and what costs most to cancel is confirmed last.
7. Nothing is held or confirmed at more than 10% above its first quote.
8. No token or query can be read in record.json, or in any message. Each goes only to its own supplier,
   and every call about a reservation goes to the address where that reservation was made.
9. `change` cancels a booked piece only once all the new ones are confirmed, while none of those is
   known to be gone, and if its preview would list that piece.
10. Once `cancel-all` has begun, nothing more is booked.
11. A choice is passed over only in a run with `--skip-silent`, and only after its supplier has failed
    to answer for it, through all five tries if the replies deserved them. It's never shown as sold out
    for that.

## Other rules

### Choosing and ordering
- Every choice is quoted before anything is reserved, so an alternative that gets no quote stops the
  run too, unless it's passed over. A trip that's refused at that point leaves no record.
- A choice that was sold out at the start isn't asked about again. An available first choice is never
  swapped for an alternative, even if that would fit the limit.
- Alternatives are also tried if the first choice is declined, or if its terms change and no longer
  fit the limit. An alternative that doesn't fit the limit is skipped, or released if it was held.
  Where the limit can't give every piece its best alternative, the one listed first gets its way.
- A first choice whose terms change, within the 10%, stays if the trip can still be booked with it
  within the limit, even if a piece that's on an alternative has to take a later one. If two such first
  choices can't both stay, the one listed first does.
- The 10% is measured from the quote in the run that began the booking or change, in however many steps
  the price rose. A dearer choice is unavailable, as if it were sold out. Exactly 10% is accepted, and
  so is any fall.
- The longest hold is taken first. Among equal fees, a piece with no hold is confirmed first, and
  then the one with the shortest hold period. Holds that cost money are never taken.
- The order is among the pieces that are left. So an alternative that's needed midway is held after
  the earlier confirms, and may cost less to cancel than they do.
- A hold that has lapsed is taken again before the next confirm, though not between the tries of one
  call. After three tries a choice is confirmed without a hold, and after five it counts as unavailable.

### Unknown outcomes, and going on later
- If a call's outcome is still unknown after its tries, and its choice isn't passed over, nothing more
  is confirmed, and nothing is canceled unless you run `cancel`. A hold or a confirmation that isn't
  exactly what was asked for counts as an unknown outcome.
- A confirm whose outcome is unknown is repeated first. But if another piece's hold has lapsed since,
  it's released, which is free. If it had gone through it stays confirmed, and otherwise that counts
  as a try, and the piece waits its turn again.
- When `book` or `cancel` goes on with a trip that isn't whole, it first checks each confirmed piece,
  by a `release`, which leaves that as it is. Until every check is answered, nothing is held or
  confirmed, and the trip can't become whole. A trip that's been given up is checked too, as long as
  it may yet turn out whole, or is too dear to undo.
- `book` refuses to go on if trip.json has changed.
- If there's a record.json, whatever it holds, `plan` only says to run `status`, and exits with 2.
  That comes before it reads trip.json or the suppliers' settings.
- If an unfinished older record has a piece that's confirmed at too high a price, it stays, and `book`
  goes on. Such a piece is released if it's only held, or if its confirm hadn't gone through.

### Undoing
- A trip is called off only once `cancel` has saved that. If it can't, it says so, and does nothing.
- While undoing a trip, a piece that gets no answer doesn't stop the others, unless it's the last
  piece and may have been confirmed. They wait for its five tries, which can take a minute. Once
  undoing has begun, `book` only goes on with that.
- If someone else has canceled a piece that was confirmed, or whose outcome was unknown, `book` goes
  no further, and says to run `cancel`. That fee is in the account.
- If canceling the rest would then go over the limit, `cancel` calls the trip off but cancels nothing,
  and exits with 3. It's undone by a later run, once the suppliers have canceled enough of it.
- `cancel-all` doesn't read trip.json. A piece whose cancel is unanswered still counts among the fees
  to accept. Nothing is checked first, so a piece that someone else had canceled may show as its own.
- Only `cancel-all` goes on with an unsettled `cancel-all`. `book`, `cancel` and `status` just show
  the account, as for a trip that fell through.
- "Lost in fees" has the limit beside it only for the first booking.

### The suppliers' settings
- A supplier's settings are fixed as soon as the trip's first hold or confirm there is saved, even if
  it's never sent or comes to nothing. A quote fixes nothing.
- `book` and `cancel` refuse other settings, with exit code 2, only while a booking or a change is
  unfinished. `change` and `cancel-all` do even if the trip is booked.
- In a record from before tokens were checked, any token or query will do for a supplier that it had
  already tried.

### Changes
- The order of a piece's people doesn't matter. A car or a meeting space is kept for any of those it was
  first booked for, so someone who drops out can come back for free.
- If a check of a booked piece gets no answer, `change` exits with 3, and the trip stands as it was. A
  piece that someone else has canceled isn't kept, and has no fee to accept. Until it's replaced or
  dropped, `status`, `book` and `cancel` only show that, and exit with 3.
- If anything is old or new, `--accept-fees` is needed, even for 0. Only the new pieces are quoted. A
  change that's refused then isn't recorded.
- An unfinished change goes on only with the trip.json that it began with, and ignores
  `--accept-fees`. `book` refuses it. Each later run checks the kept and the old pieces too.
- Old pieces that were left standing can't become part of the trip again. A preview lists them last
  under "It would cancel:". However many changes take over from an unfinished one, a new piece of any
  of them counts as new, until a later one replaces or drops it.
- A kept piece that someone else cancels stops a change, so you run `cancel` and then `change` again.
  But if the new pieces are all confirmed, the change is finished, and the trip then waits for another.
- A change that has fallen through or been called off is over. Running `change` again begins another,
  and `cancel` says that the trip is booked.

### Passing over a silent choice
- Only a quote, a hold or a confirm is passed over, and never a check, a release or a cancel.
- Each choice gets its own tries, even if its supplier has been silent about all the others. Anything
  that isn't an answer of the API counts as silence, even a refused token.
- If any quote is missing and the rest can't be booked, the run exits with 3 and not 1, even if the
  missing quote wouldn't have helped.
- An unanswered hold or confirm is released only if the trip could be booked without that choice. If
  the supplier then says that it was sold out or declined, that's what is shown.
- If that release is answered only in a later run, it counts as a try, and the choice is asked for
  again, with or without the option.
- A plan or a preview lists the choices that were passed over, and not those that are sold out.
