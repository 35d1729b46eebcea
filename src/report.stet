// What the user is told.
import ./ledger { Ledger, Reason }
import ./plans { Pick, Plan }
import ./trip { Amount, Need, Trip }

fn money(trip: Trip, amount: Amount) -> Text { "{amount.text().with_commas()} {trip.currency}" }

fn label(trip: Trip, piece: Int, choice: Int) -> Text {
  wanted = trip.pieces[piece]
  chosen = wanted.choices[choice]
  rank = if choice == 0 { "" } else { " (alternative {choice})" }
  "{wanted.name}: {chosen.item} from supplier {chosen.supplier}{rank}"
}

pub fn plan(trip: Trip, planned: Plan) -> List<Text> {
  var lines: List<Text> = ["After taking the free holds, it would confirm in this order:"]
  for at, pick in planned.picks {
    lines.push("  {at + 1}. {label(trip, pick.piece, pick.choice)}")
    lines.push("     {describe_terms(trip, pick)}")
  }

  lines.push("Total price: {money(trip, planned.picks.sum(pick => pick.terms.price))}")
  lines.push("Fees at risk: {money(trip, planned.peak)}, of a limit of {money(trip, trip.limit)}")
  lines
}

fn describe_terms(trip: Trip, pick: Pick) -> Text {
  terms = pick.terms
  period = describe_period(terms.free_hold_seconds)
  hold = if pick.wants_hold { "free hold for {period}" } else { "no free hold" }
  "{money(trip, terms.price)}, {money(trip, terms.cancel_fee)} to cancel, {hold}"
}

fn describe_period(seconds: Int) -> Text {
  if seconds % 3600 == 0 { return "{seconds / 3600} h" }
  if seconds % 60 == 0 { "{seconds / 60} min" } else { "{seconds} s" }
}

test describe_period {
  90   => "90 s"
  5400 => "90 min"
  7200 => "2 h"
}

pub fn refusal(trip: Trip, reason: Reason) -> List<Text> {
  ["The trip can't be booked: {describe_reason(trip, reason)}.", "Nothing was reserved or lost."]
}

fn describe_reason(trip: Trip, reason: Reason) -> Text {
  match reason {
    :no_choice_left(why) => "no choice for {trip.pieces[why.piece].name} is available"
    :over_limit(why) => {
      "it would put {money(trip, why.needed)} at risk, and the limit is {money(trip, trip.limit)}"
    }
    :called_off => "you called it off"
  }
}
