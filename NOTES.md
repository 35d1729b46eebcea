# Notes

## Open questions
- **Does the last piece's cancellation fee count as at risk?** Taken as no. "At risk" is what you'd
  lose if the trip fell through. Once the last piece is confirmed the trip is whole, and while its
  outcome is unknown nothing is canceled, so that fee is never paid. A trip can therefore have one
  piece whose fee is over the limit, and calling off a whole trip can cost more than the limit.
- **May an alternative replace a first choice that's available, but too risky?** Taken as no, since
  the spec has alternatives for what sells out. The trip is refused before anything is booked, and
  you can raise the limit or reorder the choices.
- **Is there a limit on price?** The spec gives none, so a price is accepted as quoted, even if the
  supplier changes it during the booking.
- **Which suppliers?** The spec names none, so this project defines the API that both have to speak.

## Rules that must always hold
1. The cancellation fees that I could lose never exceed my limit.
2. Every night of a confirmed trip has exactly one room for each traveler.
3. An alternative is never booked while the outcome of an earlier choice is unknown.
4. I get the whole trip or none of it, and I'm told what was canceled and what that cost. If the
   command can't finish, it says so, and doesn't guess.
5. Nothing is booked twice or forgotten, even if the command is killed, or run twice at once.
6. Free holds are taken before anything is confirmed, and what costs most to cancel is confirmed last.
