// These tests book generated trips against a market that changes as they go.
import time { Date }
import ./market { Item, Market }
import ./protocol { Answer }
import ./samples { checked, denver_draft }
import ./trip { Amount, Choice, Choices, DraftPiece, Money }

type Fee = Int where 0 <= it <= 5
type Limit = Int where 0 <= it <= 15

table HoldPeriod | seconds: u32 {
  no_hold        | 0
  short          | 60
  long           | 3600
}

type Stock = plenty | also_plenty | sold_out | gone_at_confirm
data Offer { fee: Fee, hold: HoldPeriod, stock: Stock }
type Offers = List<Offer> where 1 <= it.size <= 3
type Pieces = List<Offers> where 1 <= it.size <= 4

// What happens at one call. `sell_out` and `change_fee` hit the item that's being asked for.
type Twist = smooth | lose_request | lose_reply | stall | sell_out | change_fee(Fee) | call_off

fn cents(count: Int) -> Money { Money(Amount.units(count)) }

type Story { ledger: Ledger, market: Market, now: Moment = Moment.epoch() }

// Each piece is a car on a day of its own, and the item "1.2" is choice 2 of piece 1.
fn Story.new(pieces: Pieces, limit: Limit) -> Story {
  var draft = denver_draft(), items = Map<Text, Item>()
  draft.max_cancellation_fees = cents(limit)
  for edit traveler in draft.travelers { traveler.leave = traveler.arrive }

  draft.pieces.clear()
  for piece, offers in pieces {
    for at, offer in offers {
      items["{piece}.{at}"] = Item {
        supplier: "a",
        price: 100,
        cancel_fee: cents(offer.fee),
        free_hold_seconds: offer.hold.seconds,
        is_sold_out: offer.stock is :sold_out,
        refuses_confirm_with: if offer.stock is :gone_at_confirm { Answer.sold_out } else { none },
      }
    }

    day = Date.of(2027, 5, piece + 1) else panic("that's a date")
    choices =
      Choices(List.filled_by(offers.size, at => Choice { supplier: :a, item: "{piece}.{at}" }))
    draft.pieces.push(DraftPiece { name: "car {piece}", kind: :car, from: day, to: day, choices })
  }

  quotes = draft.pieces.map(piece => piece.choices.map(choice => items[choice.item].quote()))
  Story { ledger: Ledger(checked(draft), quotes), market: Market(items, cents(limit), pieces.size) }
}

// The test fails if the ledger refuses a move or a reply.
fn Story.run(edit self, twists: [Twist]) {
  var calls = 0
  while next_move(@ledger, @now, Set()) is some(move) {
    match move {
      :apply(event) => @ledger.apply(event)
      :send(piece) => {
        @call(piece, twists.get(calls) else :smooth)
        calls += 1
        expect calls <= twists.size + 200
      }
    }
  }
}

fn Story.call(edit self, piece: Size, twist: Twist) {
  current = copy @ledger.slots[piece].current else panic("there's a reservation to ask about")
  action = in_doubt(current.stage) else panic("there's something to ask")
  match twist {
    :stall => @now += 90s
    :sell_out => @market.items[current.deal.order.item].is_sold_out = true
    :change_fee(fee) => @market.items[current.deal.order.item].cancel_fee = cents(fee)
    :lose_request => return
    :smooth | :lose_reply | :call_off => {}
  }

  answer = @market.act("{current.number}", action, current.deal, @now)
  match twist {
    :lose_reply => {}
    :call_off => if @ledger.given_up is none { @ledger.apply(:give_up(:called_off)) }
    else => @ledger.apply(:reply(ledger.Reply { piece, answer, at: @now }))
  }
}

test "whatever happens, the trip ends whole or not at all" (
  pieces: Pieces,
  limit: Limit,
  twists: List<Twist>,
) {
  var story = Story(pieces, limit)
  story.run(twists)

  expect story.market.held().is_empty()
  if story.ledger.itinerary() is some(bookings) {
    expect story.market.confirmed().size == pieces.size and story.market.charged == 0
    expect bookings.all(booking => story.market.confirmed().has(booking.deal))
  } else {
    expect story.market.confirmed().is_empty() and story.market.charged <= cents(limit)
  }
}

test "with money no object, each piece gets its first choice that can be had" (pieces: Pieces) {
  var story = Story(pieces, 15)
  story.run([])

  var expected = List<Text>()
  for piece, offers in pieces {
    at = offers.find_where(offer => offer.stock is :plenty | :also_plenty) else continue
    expected.push("{piece}.{at}")
  }

  booked = story.market.confirmed().map(deal => deal.order.item).sorted()
  expect booked == if expected.size == pieces.size { expected } else { [] }
}

test "every free hold comes first, and then the confirms from cheapest to dearest" (
  pieces: Pieces,
  limit: Limit,
) {
  var stocked = copy pieces
  for edit offers in stocked { offers[0].stock = :plenty }

  var story = Story(stocked, limit)
  story.run([])
  fees = pieces.map(offers => offers[0].fee).sorted()
  if fees[..fees.size - 1].sum() > limit {
    expect story.market.history.is_empty()
    return
  }

  hold_count = pieces.count(offers => offers[0].hold is not :no_hold)
  history = story.market.history
  expect history[..hold_count].all(line => line.starts_with("held "))
  expect history[hold_count..].map(
    line => story.market.items[line.trim_prefix("confirmed ")].cancel_fee
  ) == fees.map(fee => cents(fee))
}

fn offer(fee: Fee, hold: HoldPeriod, stock: Stock = :plenty) -> Offer { Offer { fee, hold, stock } }

test "a hold that has lapsed is taken again before any money is staked" {
  var story = Story([[offer(1, :long)], [offer(5, :short)], [offer(2, :short)]], 12)
  story.run([:smooth, :smooth, :stall])
  expect story.market.history == [
    "held 0.0", "held 2.0", "held 1.0", "held 2.0", "confirmed 0.0", "confirmed 2.0",
    "confirmed 1.0",
  ]
}

test "a choice whose holds keep lapsing is confirmed without one" {
  var story = Story([[offer(1, :short)]], 0)
  story.run(List.filled(9, Twist.stall))
  expect story.market.history == ["held 0.0", "held 0.0", "held 0.0", "confirmed 0.0"]
}

test "a choice whose terms keep changing is passed over" {
  var story = Story([[offer(0, :no_hold), offer(0, :no_hold)]], 0)
  story.run(List.filled_by(5, at => Twist.change_fee(at + 1)))
  expect story.market.history == List<Text>.filled(5, "refused 0.0") + ["confirmed 0.1"]
}

test "a held alternative is swapped for a safer one if that saves the trip" {
  first = [offer(0, :long, :sold_out), offer(4, :long), offer(2, :long)]
  second = [offer(1, :no_hold, :gone_at_confirm), offer(5, :no_hold)]
  var story = Story([first, second], 3)
  story.run([])
  expect story.market.history
    == ["held 0.1", "refused 1.0", "released 0.1", "held 0.2", "confirmed 0.2", "confirmed 1.1"]
}
