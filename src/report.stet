// What the user is told.
import ./changes { Difference }
import ./entries { Entry }
import ./history { History }
import ./ledger { Ledger, Reason, Reservation }
import ./plans { Pick, Plan }
import ./protocol { Booking }
import ./record { Record }
import ./trip { Amount, Bundle, Need, Piece, SupplierId, Trip }

fn money(currency: Str, amount: Amount) -> Text { "{amount.text().with_commas()} {currency}" }

fn label(piece: Piece, choice: Int) -> Text {
  chosen = piece.choices[choice]
  rank = if choice == 0 { "" } else { " (alternative {choice})" }
  "{piece.name}: {chosen.item} from supplier {chosen.supplier}{rank}"
}

pub fn plan(bundle: Bundle, planned: Plan) -> List<Text> {
  currency = bundle.currency
  var lines: List<Text> = ["After taking the free holds, it would confirm in this order:"]
  for at, pick in planned.picks {
    lines.push("  {at + 1}. {label(bundle.pieces[pick.piece], pick.choice)}")
    lines.push("     {describe_terms(currency, pick)}")
  }

  lines.push("Total price: {money(currency, planned.picks.sum(pick => pick.terms.price))}")
  lines.push("Fees at risk: {against_limit(bundle, planned.peak)}")
  lines
}

// The choices that a plan does without, since they got no quote.
pub fn along_the_way(ledger: Ledger) -> List<Text> {
  var lines = List<Text>()
  for at, slot in ledger.slots {
    for choice in 0..slot.quotes.size {
      if slot.is_passed_over(choice) { lines.push(passed_over(ledger.bundle.pieces[at], choice)) }
    }
  }

  section("Along the way:", lines)
}

fn passed_over(piece: Piece, choice: Int) -> Text {
  "  {label(piece, choice)}: passed over, no answer"
}

fn against_limit(bundle: Bundle, amount: Amount) -> Text {
  "{money(bundle.currency, amount)}, of a limit of {money(bundle.currency, bundle.limit)}"
}

fn describe_terms(currency: Str, pick: Pick) -> Text {
  terms = pick.terms
  period = describe_period(terms.free_hold_seconds)
  hold = if pick.wants_hold { "free hold for {period}" } else { "no free hold" }
  "{money(currency, terms.price)}, {money(currency, terms.cancel_fee)} to cancel, {hold}"
}

fn describe_period(seconds: Int) -> Text {
  if seconds % 3600 == 0 { return "{seconds / 3600} h" }
  if seconds % 60 == 0 { "{seconds / 60} min" } else { "{seconds} s" }
}

test describe_period {
  90   => "90 s"
  5400 => "90 min"
  7200 => "2 h"
}

pub fn refusal(bundle: Bundle, reason: Reason) -> List<Text> {
  ["The trip can't be booked: {describe_reason(bundle, reason)}.", "Nothing was reserved or lost."]
}

// Why a run can't go on without the choices that those suppliers gave no quote for.
pub fn no_way_around(bundle: Bundle, silent: [SupplierId], reason: Reason) -> Text {
  names = silent.map(supplier => "supplier {supplier}").join(" and ")
  "{names} didn't answer, and without those quotes {describe_reason(bundle, reason)}"
}

fn describe_reason(bundle: Bundle, reason: Reason) -> Text {
  match reason {
    :no_choice_left(why) => "no choice for {bundle.pieces[why.piece].name} is available"
    :over_limit(why) => {
      (needed, limit) = (money(bundle.currency, why.needed), money(bundle.currency, bundle.limit))
      "it would put {needed} at risk, and the limit is {limit}"
    }
    :called_off => "you called it off"
  }
}

// The itinerary of a whole trip, or else an account of each reservation and what it has cost.
pub fn outcome(record: Record) -> List<Text> {
  claim before change_account(shown) { shown == record }

  history = record.history
  if history.itinerary() is some(bookings) { return itinerary(record, bookings) }

  match history.phase {
    :unbooked => first_booking_account(record)
    :standing | :finishing if history.is_booking() => change_account(record)
    :standing | :finishing => account_between_rounds(record)
    :ending => cancel_all_account(record)
  }
}

// What a round of booking is for, and the words that depend on that.
table Job       | subject: Str | unfinished: Str {
  first_booking | "trip"       | "The trip isn't booked yet."
  change        | "change"     | "The change isn't finished."
}

// The first line of a round's account.
fn verdict(job: Job, ledger: Ledger) -> Text {
  reason = ledger.given_up else return job.unfinished
  how = if ledger.is_undone() { "fell through" } else { "is being undone" }
  "The {job.subject} {how}: {describe_reason(ledger.bundle, reason)}."
}

fn first_booking_account(record: Record) -> List<Text> {
  history = record.history
  round = history.round else panic("a trip that was never whole has its first round")
  [verdict(:first_booking, round.ledger)]
    + setback_and_state_lines(record, round.entries())
    + ["Lost in fees: {against_limit(round.ledger.bundle, lost(history))}"]
    + advice(history)
}

// For a change whose new pieces are being booked, or have fallen through.
pub fn change_account(record: Record) -> List<Text> {
  round = record.history.round else panic("a change has begun")
  [verdict(:change, round.ledger)]
    + account_in_sections(record, added: round.entries(), earlier: record.history.past)
}

// For a trip that was once whole, and now has old pieces to cancel or has lost a booked one.
fn account_between_rounds(record: Record) -> List<Text> {
  history = record.history
  headline: Text = if history.is_changing() {
    Job.change.unfinished
  } else {
    "The trip isn't booked, since someone else has canceled part of it."
  }

  earlier = history.past + history.round_entries()
  [headline] + account_in_sections(record, added: [], earlier: earlier)
}

// All but the first line of the account of a trip that was once whole.
fn account_in_sections(record: Record, added: [Entry], earlier: [Entry]) -> List<Text> {
  history = record.history
  section("Booked pieces:", state_lines(record, history.booked))
    + section("New pieces:", setback_and_state_lines(record, added))
    + section("Old pieces:", state_lines(record, history.leaving))
    + section("Canceled earlier:", state_lines(record, earlier))
    + [lost_in_fees(history)]
    + advice(history)
}

fn cancel_all_account(record: Record) -> List<Text> {
  history = record.history
  ["The trip {if history.is_undone() { "is canceled" } else { "is being canceled" }}."]
    + state_lines(record, history.past)
    + setback_and_state_lines(record, history.leaving)
    + [lost_in_fees(history)]
    + advice(history)
}

// The last lines of any account, which say what to do next.
fn advice(history: History) -> List<Text> {
  if history.is_undone() { return [] }
  if history.is_booked() { return ["The booked trip stands."] }
  if history.may_change() {
    return ["This isn't settled. Run `wholetrip change` to replace or drop what was canceled."]
  }

  if history.round is some(round) and history.is_booking() {
    if is_too_dear(round.ledger) { return too_dear_advice(round.ledger) }
    if history.has_lost_a_kept_piece() or round.ledger.slots.any(slot => slot.is_revoked()) {
      return call_off_advice(if history.phase is :unbooked { :first_booking } else { :change })
    }
  }

  command = match history.phase {
    :unbooked => "book"
    :standing | :finishing => "change"
    :ending => "cancel-all"
  }

  ["This isn't settled. Run `wholetrip {command}` again to go on."]
}

fn call_off_advice(job: Job) -> List<Text> {
  dead_end = "This isn't settled, and the {job.subject} can't be finished."
  match job {
    :first_booking => ["{dead_end} Run `wholetrip cancel` to undo the rest."]
    :change => [
      dead_end,
      "Run `wholetrip cancel` to call it off, and then `wholetrip change` again.",
    ]
  }
}

// The ledger keeps to the limit, so this happens only after someone else has canceled a piece.
fn is_too_dear(ledger: Ledger) -> Bool {
  is_certain = not ledger.slots.any(slot => slot.is_in_doubt())
  ledger.given_up is not none and is_certain and ledger.cost_to_undo() > ledger.bundle.limit
}

fn too_dear_advice(ledger: Ledger) -> List<Text> {
  cost = money(ledger.bundle.currency, ledger.cost_to_undo())
  [
    "Canceling the rest would cost {cost}, which is over the limit.",
    "This isn't settled. Ask the suppliers about what's still confirmed.",
    "Run `wholetrip cancel` again if they cancel any of it.",
  ]
}

// What a change would do, and what that would cost.
pub fn preview(
  history: History,
  edited: Trip,
  difference: Difference,
  planned: Plan,
) -> List<Text> {
  booked = history.booked
  (added, currency) = (difference.added, edited.currency)
  var kept = List<Text>(), total = planned.picks.sum(pick => pick.terms.price)
  for at, source in difference.sources {
    :kept(from) = source else continue
    kept.push("  {label_in(edited.pieces[at], booked[from])}")
    total += booked[from].reservation().deal.terms.price
  }

  dropped = difference.dropped.map(from => to_cancel(currency, booked[from]))
  left_standing = history.leaving
    .filter(entry => not entry.is_over())
    .map(entry => "{to_cancel(currency, entry)}, accepted before")

  picks = planned.picks.flat_map(pick => {
    piece = added.pieces[pick.piece]
    [
      "  {label(piece, pick.choice)}",
      "    {describe_need(piece.need)}",
      "    {describe_terms(currency, pick)}",
    ]
  })

  section("It would keep:", kept)
    + section("It would cancel:", dropped + left_standing)
    + section("It would book:", picks)
    + [
      fees_to_accept(currency, difference.fees(booked)),
      "Total price: {money(currency, total)}",
      "Fees at risk: {against_limit(added, planned.peak)}",
      "Nothing has changed yet. To go ahead, run this again with --accept-fees AMOUNT.",
    ]
}

fn to_cancel(currency: Str, entry: Entry) -> Text {
  fee = money(currency, entry.fee_to_end())
  cost = if entry.is_over() { "already canceled by someone else" } else { "{fee} to cancel" }
  "  {label(entry.piece, entry.reservation().choice)}, {cost}"
}

// A booked entry's label, with its rank among the choices that the piece has now.
fn label_in(piece: Piece, entry: Entry) -> Text {
  chosen = entry.piece.choices[entry.reservation().choice]
  label(piece, piece.choices.find(chosen) else panic("a kept piece's choice is listed"))
}

pub fn refused_change(added: Bundle, reason: Reason) -> List<Text> {
  [
    "The change can't be booked: {describe_reason(added, reason)}.",
    "Nothing was reserved or canceled.",
  ]
}

pub fn fees_to_accept(currency: Str, fees: Amount) -> Text {
  "Fees to accept: {money(currency, fees)}"
}

// A line for how each entry's reservation stands, if it has one.
fn state_lines(record: Record, listed: [Entry]) -> List<Text> {
  listed.filter_map(entry => state_line(record, entry))
}

// The same, with each entry's setbacks before its line.
fn setback_and_state_lines(record: Record, listed: [Entry]) -> List<Text> {
  listed.flat_map(entry => {
    var lines = setback_lines(record.history.trip.currency, entry)
    if state_line(record, entry) is some(line) { lines.push(line) }
    lines
  })
}

// Returns none if the entry's reservations all came to nothing.
fn state_line(record: Record, entry: Entry) -> Text? {
  current = try entry.slot.current
  "  {label(entry.piece, current.choice)}: {describe_stage(record, entry, current)}"
}

fn itinerary(record: Record, bookings: [Booking]) -> List<Text> {
  history = record.history
  currency = history.trip.currency
  var lines: List<Text> = ["The trip is booked."], total: Amount = 0
  for at, booking in bookings {
    piece = history.trip.pieces[at]
    terms = booking.deal.terms
    lines.push("  {label_in(piece, history.booked[at])}, confirmation {booking.code}")
    lines.push("    {describe_need(piece.need)}")
    lines.push("    {money(currency, terms.price)}, {money(currency, terms.cancel_fee)} to cancel")
    total += terms.price
  }

  lines.push("Total price: {money(currency, total)}")
  lines += section(
    "Along the way:",
    history.booked.flat_map(entry => setback_lines(currency, entry)),
  )
  canceled = state_lines(record, history.past + history.round_entries())
  if canceled.is_empty() { return lines }
  lines + section("Canceled earlier:", canceled) + [lost_in_fees(history)]
}

fn section(heading: Text, lines: List<Text>) -> List<Text> {
  if lines.is_empty() { [] } else { [heading] + lines }
}

fn describe_need(need: Need) -> Text {
  what: Text = match need.kind {
    :rooms => need.travelers.size.with_noun("room", "rooms")
    :car => "a car"
    :meeting => "a meeting space"
  }

  dates = if need.from == need.to { "on {need.from}" } else { "from {need.from} to {need.to}" }
  "{what} {dates}, for {need.travelers.join(", ")}"
}

// A line for each choice that was sold out at the start or passed over, and each reservation that
// came to nothing.
fn setback_lines(currency: Str, entry: Entry) -> List<Text> {
  var lines = List<Text>()
  for choice, quote in entry.slot.quotes {
    if quote is :sold_out { lines.push("  {label(entry.piece, choice)}: sold out") }
    if entry.slot.is_passed_over(choice) { lines.push(passed_over(entry.piece, choice)) }
  }

  for closed in entry.slot.closed {
    what: Text = match closed.answer {
      :sold_out => "sold out"
      :declined => "declined by the supplier"
      :terms_changed(terms) => {
        "changed to {money(currency, terms.price)}, {money(currency, terms.cancel_fee)} to cancel"
      }
      :expired => "the hold ran out"
      :released => "released for free"
      :held(_) | :confirmed(_) | :canceled(_) => panic("those don't close a reservation")
    }

    lines.push("  {label(entry.piece, closed.reservation.choice)}: {what}")
  }

  lines
}

fn describe_stage(record: Record, entry: Entry, reservation: Reservation) -> Text {
  currency = record.history.trip.currency
  agreed = reservation.deal.terms.cancel_fee
  fee = money(currency, agreed)
  reference = "reference {entries.reference(record.start.id, entry.offset + reservation.number)}"
  match reservation.stage {
    :holding | :releasing => "may be held, for free ({reference})"
    :held(until) => "held for free until {until} ({reference})"
    :confirming | :withdrawing => "may be confirmed, {fee} to cancel ({reference})"
    :confirmed(confirmed) | :checking(confirmed) => {
      "confirmed as {confirmed.code}, {fee} to cancel ({reference})"
    }
    :canceling => "may not be canceled yet, {fee} to cancel ({reference})"
    :canceled(paid) if paid > agreed => {
      "canceled for {money(currency, paid)}, though the agreed fee was {fee} ({reference})"
    }
    :canceled(paid) => "canceled for {money(currency, paid)}"
    :revoked(paid) => "canceled by someone else, for {money(currency, paid)}"
  }
}

fn lost_in_fees(history: History) -> Text {
  "Lost in fees: {money(history.trip.currency, lost(history))}"
}

// What the suppliers have charged for every cancellation in the trip's life.
fn lost(history: History) -> Amount { history.entries().sum(entry => entry.charge() else 0) }
