// Books generated trips against a market that changes as they go, for the tests of several modules.
import time { Date }
import ./history { History }
import ./ledger { Ledger, Reply, Skip, in_doubt }
import ./market { Item, Market }
import ./protocol { Answer }
import ./record { Record, Start }
import ./samples { checked, denver_draft, sample_contacts }
import ./strategy { Move, next_move }
import ./trip { Amount, Choice, Choices, DraftPiece, Money }

pub type Fee = Int where 0 <= it <= 5
pub type Price = Int where 95 <= it <= 125  // Every item is quoted at 100.
pub type Limit = Int where 0 <= it <= 15

pub table HoldPeriod | seconds: u32 {
  no_hold            | 0
  short              | 60
  long               | 3600
}

// `also_plenty` is the same as `plenty`, and is there so that more generated items can be had.
pub type Stock = plenty | also_plenty | sold_out | gone_at_confirm
pub data Offer { fee: Fee, hold: HoldPeriod, stock: Stock }
pub type Offers = List<Offer> where 1 <= it.size <= 3
pub type Pieces = List<Offers> where 1 <= it.size <= 4

// What happens at one call. `sell_out` and the changes hit the item that's being asked for.
// An `outage` loses the request, and lasts long enough for a short hold to lapse. So does a
// `phone_call`, in which someone cancels the first piece that's confirmed. A new run follows both.
// `skip_request` and `skip_reply` are losses in a run that skips silent choices.
pub type Twist =
  | smooth
  | lose_request
  | lose_reply
  | skip_request
  | skip_reply
  | stall
  | outage
  | sell_out
  | change_fee(Fee)
  | change_price(Price)
  | call_off
  | phone_call

pub fn cents(count: Int) -> Money { Money(Amount.units(count)) }

pub type Story {
  pub start: Start,
  pub ledger: Ledger,
  pub market: Market,
  now: Moment = Moment.epoch(),
  skipping: Skip? = none,
}

// Each piece is a car on a day of its own, and the item "1.2" is choice 2 of piece 1.
pub fn Story.new(pieces: Pieces, limit: Limit) -> Story {
  var draft = denver_draft(), items = Map<Text, Item>()
  draft.max_cancellation_fees = cents(limit)
  for edit traveler in draft.travelers { traveler.leave = traveler.arrive }

  draft.pieces.clear()
  for piece, offers in pieces {
    for at, offer in offers {
      items["{piece}.{at}"] = Item {
        supplier: "a",
        price: 100,
        cancel_fee: cents(offer.fee),
        free_hold_seconds: offer.hold.seconds,
        is_sold_out: offer.stock is :sold_out,
        refuses_confirm_with: if offer.stock is :gone_at_confirm { Answer.sold_out } else { none },
      }
    }

    day = Date.of(2027, 5, piece + 1) else panic("that's a date")
    choices =
      Choices(List.filled_by(offers.size, at => Choice { supplier: :a, item: "{piece}.{at}" }))
    draft.pieces.push(DraftPiece { name: "car {piece}", kind: :car, from: day, to: day, choices })
  }

  quotes = draft.pieces.map(piece => piece.choices.map(choice => items[choice.item].quote()))
  start = Start { id: "t", contacts: sample_contacts, draft, quotes }
  Story {
    start,
    ledger: Ledger(checked(draft).bundle(), quotes),
    market: Market(items, cents(limit), pieces.size),
  }
}

// The record of the story's first `count` events.
pub fn Story.record(self, count: Int) -> Record {
  var record = Record(@start, History(@start.draft, checked(@start.draft), @start.quotes))
  for event in @ledger.events[..count] { record.apply(:ledger(event)) }
  record
}

// The test fails if the ledger refuses a move or a reply.
pub fn Story.run(edit self, twists: [Twist]) {
  var calls = 0
  while @next() is some(move) {
    match move {
      :apply(event) => {
        // Passing a choice over is never what makes a trip fall through.
        expect not (event is :give_up(_) and @ledger.events.last() is some(:pass_over(_)))
        @ledger.apply(event)
      }
      :send(piece) => {
        @call(piece, twists.get(calls) else :smooth)
        calls += 1
        expect calls <= twists.size + 200

        // The user is told to run `cancel`, and does.
        if @ledger.given_up is none and @ledger.slots.any(slot => slot.is_revoked()) {
          @ledger.apply(:give_up(:called_off))
        }
      }
    }
  }
}

// If a run stops at a choice that it can't do without, another goes on from there.
fn Story.next(edit self) -> Move? {
  if next_move(@ledger, @now, Set(), @skipping) is some(move) { return move }
  @skipping = none
  next_move(@ledger, @now, Set(), none)
}

fn Story.call(edit self, piece: Size, twist: Twist) {
  current = copy @ledger.slots[piece].current else panic("there's a reservation to ask about")
  action = in_doubt(current.stage) else panic("there's something to ask")
  if twist is :skip_request | :skip_reply and action is :hold | :confirm {
    @skipping = Skip { piece, choice: current.choice }
  }

  match twist {
    :stall => @now += 90s
    :sell_out => @market.items[current.deal.order.item].is_sold_out = true
    :change_fee(fee) => @market.items[current.deal.order.item].cancel_fee = cents(fee)
    :change_price(price) => @market.items[current.deal.order.item].price = cents(price * 100)
    :lose_request | :skip_request => return
    :outage | :phone_call => {
      @now += 90s
      if @ledger.may_cancel() { return }  // From here on, nobody could tell who canceled a piece.
      if twist is :phone_call and @market.confirmed().first() is some(deal) {
        @market.cancel_by_phone(deal.order.item)
      }

      @ledger.apply(:recheck)
      return
    }
    :smooth | :lose_reply | :skip_reply | :call_off => {}
  }

  answer = @market.act("{current.number}", action, current.deal, @now)
  match twist {
    :lose_reply | :skip_reply => {}
    :call_off => if @ledger.given_up is none { @ledger.apply(:give_up(:called_off)) }
    else => @ledger.apply(:reply(Reply { piece, answer, at: @now }))
  }
}
