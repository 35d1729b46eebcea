// What the user is told.
import ./ledger { Ledger, Reason, Reservation, Slot }
import ./plans { Pick, Plan }
import ./protocol { Booking }
import ./record { Record }
import ./trip { Amount, Bundle, Need }

fn money(bundle: Bundle, amount: Amount) -> Text {
  "{amount.text().with_commas()} {bundle.currency}"
}

fn label(bundle: Bundle, piece: Int, choice: Int) -> Text {
  wanted = bundle.pieces[piece]
  chosen = wanted.choices[choice]
  rank = if choice == 0 { "" } else { " (alternative {choice})" }
  "{wanted.name}: {chosen.item} from supplier {chosen.supplier}{rank}"
}

pub fn plan(bundle: Bundle, planned: Plan) -> List<Text> {
  var lines: List<Text> = ["After taking the free holds, it would confirm in this order:"]
  for at, pick in planned.picks {
    lines.push("  {at + 1}. {label(bundle, pick.piece, pick.choice)}")
    lines.push("     {describe_terms(bundle, pick)}")
  }

  lines.push("Total price: {money(bundle, planned.picks.sum(pick => pick.terms.price))}")
  lines.push(
    "Fees at risk: {money(bundle, planned.peak)}, of a limit of {money(bundle, bundle.limit)}"
  )
  lines
}

fn describe_terms(bundle: Bundle, pick: Pick) -> Text {
  terms = pick.terms
  period = describe_period(terms.free_hold_seconds)
  hold = if pick.wants_hold { "free hold for {period}" } else { "no free hold" }
  "{money(bundle, terms.price)}, {money(bundle, terms.cancel_fee)} to cancel, {hold}"
}

fn describe_period(seconds: Int) -> Text {
  if seconds % 3600 == 0 { return "{seconds / 3600} h" }
  if seconds % 60 == 0 { "{seconds / 60} min" } else { "{seconds} s" }
}

test describe_period {
  90   => "90 s"
  5400 => "90 min"
  7200 => "2 h"
}

pub fn refusal(bundle: Bundle, reason: Reason) -> List<Text> {
  ["The trip can't be booked: {describe_reason(bundle, reason)}.", "Nothing was reserved or lost."]
}

fn describe_reason(bundle: Bundle, reason: Reason) -> Text {
  match reason {
    :no_choice_left(why) => "no choice for {bundle.pieces[why.piece].name} is available"
    :over_limit(why) => {
      "it would put {money(bundle, why.needed)} at risk, and the limit is {money(bundle, bundle.limit)}"
    }
    :called_off => "you called it off"
  }
}

// The itinerary of a whole trip, or else an account of each reservation and what it has cost.
pub fn outcome(booking: Record) -> List<Text> {
  ledger = booking.ledger
  if ledger.itinerary() is some(confirmed) { return itinerary(booking, confirmed) }

  bundle = ledger.bundle
  var lines = List<Text>()
  if ledger.given_up is some(reason) {
    verdict = if ledger.is_settled() { "fell through" } else { "is being undone" }
    lines.push("The trip {verdict}: {describe_reason(bundle, reason)}.")
  } else {
    lines.push("The trip isn't booked yet.")
  }

  for piece, slot in ledger.slots {
    lines.append(setbacks(bundle, piece, slot))
    current = slot.current else continue
    lines.push("  {label(bundle, piece, current.choice)}: {describe_stage(booking, current)}")
  }

  lost = ledger.slots.sum(slot => charged(slot))
  lines.push("Lost in fees: {money(bundle, lost)}, of a limit of {money(bundle, bundle.limit)}")
  if not ledger.is_settled() { lines.append(advice(ledger)) }
  lines
}

fn advice(ledger: Ledger) -> List<Text> {
  if not ledger.slots.any(slot => slot.is_revoked()) {
    return ["This isn't settled. Run `wholetrip book` again to go on."]
  }

  cost = ledger.cost_to_undo()
  is_certain = not ledger.slots.any(slot => slot.is_in_doubt())
  if ledger.given_up is not none and is_certain and cost > ledger.bundle.limit {
    return [
      "Canceling the rest would cost {money(ledger.bundle, cost)}, which is over the limit.",
      "This isn't settled. Ask the suppliers about what's still confirmed.",
      "Run `wholetrip cancel` again if they cancel any of it.",
    ]
  }

  ["This isn't settled, and the trip can't be finished. Run `wholetrip cancel` to undo the rest."]
}

fn itinerary(booking: Record, confirmed: [Booking]) -> List<Text> {
  bundle = booking.ledger.bundle
  var lines: List<Text> = ["The trip is booked."], passed = List<Text>()
  for piece, slot in booking.ledger.slots {
    choice = slot.current?.choice else panic("a booked trip has each piece")
    (code, deal) = (confirmed[piece].code, confirmed[piece].deal)
    lines.push("  {label(bundle, piece, choice)}, confirmation {code}")
    lines.push("    {describe_need(deal.order.need)}")
    lines.push(
      "    {money(bundle, deal.terms.price)}, {money(bundle, deal.terms.cancel_fee)} to cancel"
    )
    passed.append(setbacks(bundle, piece, slot))
  }

  lines.push("Total price: {money(bundle, confirmed.sum(each => each.deal.terms.price))}")
  if not passed.is_empty() { lines.push("Along the way:") }
  lines + passed
}

fn describe_need(need: Need) -> Text {
  what: Text = match need.kind {
    :rooms => need.travelers.size.with_noun("room", "rooms")
    :car => "a car"
    :meeting => "a meeting space"
  }

  dates = if need.from == need.to { "on {need.from}" } else { "from {need.from} to {need.to}" }
  "{what} {dates}, for {need.travelers.join(", ")}"
}

// A line for each choice that was sold out at the start, and each reservation that came to nothing.
fn setbacks(bundle: Bundle, piece: Int, slot: Slot) -> List<Text> {
  var lines = List<Text>()
  for choice, quote in slot.quotes {
    if quote is :sold_out { lines.push("  {label(bundle, piece, choice)}: sold out") }
  }

  for closed in slot.closed {
    what: Text = match closed.answer {
      :sold_out => "sold out"
      :declined => "declined by the supplier"
      :terms_changed(terms) => {
        "changed to {money(bundle, terms.price)}, {money(bundle, terms.cancel_fee)} to cancel"
      }
      :expired => "the hold ran out"
      :released => "released for free"
      :held(_) | :confirmed(_) | :canceled(_) => panic("those don't close a reservation")
    }

    lines.push("  {label(bundle, piece, closed.reservation.choice)}: {what}")
  }

  lines
}

fn describe_stage(booking: Record, reservation: Reservation) -> Text {
  bundle = booking.ledger.bundle
  agreed = reservation.deal.terms.cancel_fee
  fee = money(bundle, agreed)
  reference = "reference {booking.reference(reservation.number)}"
  match reservation.stage {
    :holding | :releasing => "may be held, for free ({reference})"
    :held(until) => "held for free until {until} ({reference})"
    :confirming | :withdrawing => "may be confirmed, {fee} to cancel ({reference})"
    :confirmed(confirmed) | :checking(confirmed) => {
      "confirmed as {confirmed.code}, {fee} to cancel ({reference})"
    }
    :canceling => "may not be canceled yet, {fee} to cancel ({reference})"
    :canceled(paid) if paid > agreed => {
      "canceled for {money(bundle, paid)}, though the agreed fee was {fee} ({reference})"
    }
    :canceled(paid) => "canceled for {money(bundle, paid)}"
    :revoked(paid) => "canceled by someone else, for {money(bundle, paid)}"
  }
}

fn charged(slot: Slot) -> Amount {
  if slot.current?.stage is some(:canceled(paid) | :revoked(paid)) { paid } else { 0 }
}
