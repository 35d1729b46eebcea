import ./ledger { Reservation, Slot, Stage }
import ./protocol { Booking, Deal, Terms, order_for }
import ./samples { checked, denver_draft }
import ./trip { Choice, Choices, Draft, Money, Traveler }

const hotel = 0
const car = 1
const workshop = 2

// The sample trip with its first choices, of which someone else may have canceled one.
fn booked(revoked: Int? = none) -> List<Entry> {
  bundle = checked(denver_draft()).bundle()
  fees: List<Money> = [380, 25, 100]
  List.filled_by(3, at => {
    terms = Terms { price: 1, cancel_fee: fees[at], free_hold_seconds: 0 }
    deal = Deal { order: order_for(bundle, at, 0), terms }
    stage: Stage = if revoked == at {
      :revoked(fees[at])
    } else {
      :confirmed(Booking { deal, code: "X" })
    }

    slot = Slot { quotes: [], current: Reservation { number: at, choice: 0, deal, stage } }
    Entry { piece: bundle.pieces[at], slot, offset: 0 }
  })
}

// The names of the old pieces and of the new ones, and the fees.
fn after(entries: [Entry], change: fn(edit Draft)) -> Text {
  var draft = denver_draft()
  change(edit draft)
  found = compare(entries, checked(draft))
  dropped = found.dropped.map(at => "-{entries[at].piece.name} ")
  added = found.added.pieces.map(piece => "+{piece.name} ")
  "{(dropped + added).join("")}{found.fees(entries)}"
}

test "the order of people, pieces and choices doesn't matter, and nor does the limit" {
  expect after(booked(), (edit draft) => {
    draft.max_cancellation_fees = 0
    draft.travelers.reverse()
    draft.pieces.reverse()
    for edit piece in draft.pieces { piece.choices = Choices(piece.choices.reversed()) }
  }) == "0.00"
}

test "a meeting space is kept for fewer people, and rooms aren't" {
  expect after(booked(), (edit draft) => draft.travelers.truncate(1)) == "-hotel +hotel 380.00"
}

test "nothing is kept for more people, or for others" {
  expect after(booked(), (edit draft) => {
    draft.travelers.push(Traveler { ..draft.travelers[0], name: "Cy" })
  }) == "-hotel -workshop +hotel +workshop 480.00"

  expect after(booked(), (edit draft) => draft.pieces[car].travelers = ["Ben"]) == "-car +car 25.00"
}

test "another name, kind, date, item or supplier makes another piece" {
  edit_number = each(0..6)
  found = after(booked(), (edit draft) => {
    day = draft.pieces[workshop].from
    edit piece = draft.pieces[car]
    match edit_number {
      0 => piece.name = "cab"
      1 => piece.kind = :meeting
      2 => piece.from = day
      3 => piece.to = day
      4 => piece.choices = [Choice { supplier: :b, item: "van" }]
      else => piece.choices = [Choice { supplier: :a, item: "wagon" }]
    }
  })

  expect found == if edit_number == 0 { "-car +cab 25.00" } else { "-car +car 25.00" }
}

test "a piece that someone else has canceled isn't kept, and has no fee" {
  expect after(booked(revoked: hotel), (edit _) => {}) == "-hotel +hotel 0.00"
  expect after(booked(revoked: car), (edit draft) => draft.pieces.truncate(1))
    == "-car -workshop 100.00"
}
