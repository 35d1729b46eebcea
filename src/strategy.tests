import ./ledger { Reply }
import ./stories { Fee, HoldPeriod, Limit, Offer, Pieces, Stock, Story, Twist, cents }

test "whatever happens, the trip ends whole or not at all" (
  pieces: Pieces,
  limit: Limit,
  twists: List<Twist>,
) {
  var story = Story(pieces, limit)
  story.run(twists)
  check_ending(story)
}

test "a phone call after any lost reply never takes the command over the limit" {
  var story = Story([[offer(1, :long)], [offer(5, :short)], [offer(2, :no_hold)]], each(3, 6, 7))
  story.run(List.filled(each(0..6), Twist.smooth) + [Twist.lose_reply, :phone_call])
  check_ending(story)
}

fn check_ending(story: Story) {
  expect story.market.held().is_empty()
  if story.record(story.ledger.events.size).history.itinerary() is some(bookings) {
    expect story.market.confirmed().size == story.market.piece_count and story.market.charged == 0
    expect bookings.all(booking => booking.deal.terms.price <= 110)
    expect bookings.all(booking => story.market.confirmed().has(booking.deal))
  } else {
    left = story.market.confirmed()
    if not left.is_empty() {
      // Only someone else can leave part of a trip standing, and only if it's too dear to undo.
      expect not story.market.by_phone.is_empty() and story.market.own_fees() == 0
      expect left.sum(deal => deal.terms.cancel_fee) > story.market.limit
    }

    expect story.market.own_fees() <= story.market.limit
  }
}

test "with money no object, each piece gets its first choice that can be had" (pieces: Pieces) {
  var story = Story(pieces, 15)
  story.run([])

  var expected = List<Text>()
  for piece, offers in pieces {
    at = offers.find_where(offer => offer.stock is :plenty | :also_plenty) else continue
    expected.push("{piece}.{at}")
  }

  booked = story.market.confirmed().map(deal => deal.order.item).sorted()
  expect booked == if expected.size == pieces.size { expected } else { [] }
}

test "every free hold comes first, and then the confirms from cheapest to dearest" (
  pieces: Pieces,
  limit: Limit,
) {
  var stocked = copy pieces
  for edit offers in stocked { offers[0].stock = :plenty }

  var story = Story(stocked, limit)
  story.run([])
  fees = pieces.map(offers => offers[0].fee).sorted()
  if fees[..fees.size - 1].sum() > limit {
    expect story.market.history.is_empty()
    return
  }

  hold_count = pieces.count(offers => offers[0].hold is not :no_hold)
  history = story.market.history
  expect history[..hold_count].all(line => line.starts_with("held "))
  expect history[hold_count..].map(
    line => story.market.items[line.trim_prefix("confirmed ")].cancel_fee
  ) == fees.map(fee => cents(fee))
}

fn offer(fee: Fee, hold: HoldPeriod, stock: Stock = :plenty) -> Offer { Offer { fee, hold, stock } }

test "a hold that has lapsed is taken again before any money is staked" {
  var story = Story([[offer(1, :long)], [offer(5, :short)], [offer(2, :short)]], 12)
  story.run([:smooth, :smooth, :stall])
  expect story.market.history == [
    "held 0.0", "held 2.0", "held 1.0", "held 2.0", "confirmed 0.0", "confirmed 2.0",
    "confirmed 1.0",
  ]
}

test "a choice whose holds keep lapsing is confirmed without one" {
  var story = Story([[offer(1, :short)]], 0)
  story.run(List.filled(9, Twist.stall))
  expect story.market.history == ["held 0.0", "held 0.0", "held 0.0", "confirmed 0.0"]
}

test "a choice whose terms keep changing counts as unavailable after five tries" {
  var story = Story([[offer(0, :no_hold), offer(0, :no_hold)]], 0)
  story.run(List.filled_by(5, at => Twist.change_fee(at + 1)))
  expect story.market.history == List<Text>.filled(5, "refused 0.0") + ["confirmed 0.1"]
}

test "a held alternative is swapped for a safer one if that saves the trip" {
  first = [offer(0, :long, :sold_out), offer(4, :long), offer(2, :long)]
  second = [offer(1, :no_hold, :gone_at_confirm), offer(5, :no_hold)]
  var story = Story([first, second], 3)
  story.run([])
  expect story.market.history
    == ["held 0.1", "refused 1.0", "released 0.1", "held 0.2", "confirmed 0.2", "confirmed 1.1"]
}

test "what an older record has asked for at too high a price is released, and never repeated" {
  var story = Story([[offer(1, :long), offer(1, :long)]], 0)
  story.market.items["0.0"].price = 111

  // The first hold is refused for its price, and the last request never arrives.
  actions: List<Action> = [:hold, :hold, :confirm]
  (asked, answered) = each((2, 1), (2, 2), (3, 2))
  for at, action in actions[..asked] {
    story.ledger.apply(:step(Step { action, piece: 0, choice: 0 }))
    if at >= answered { break }
    current = copy story.ledger.slots[0].current else panic("it's been asked for")
    answer = story.market.act("{current.number}", action, current.deal, Moment.epoch())
    story.ledger.apply(:reply(Reply { piece: 0, answer, at: Moment.epoch() }))
  }

  story.run([])
  history = story.market.history.filter(line => line != "released 0.0")
  expect history[answered..] == ["held 0.1", "confirmed 0.1"] and story.market.held().is_empty()
}

test "a silent choice is released, and passed over unless it turns out to be confirmed" {
  hold = each(HoldPeriod.long, :no_hold)
  has_arrived = each(false, true)
  var story = Story([[offer(1, hold), offer(1, :no_hold)]], 0)
  story.run([if has_arrived { Twist.skip_reply } else { :skip_request }])
  expected: List<Text> = match (has_arrived, hold) {
    (false, _) => ["confirmed 0.1"]
    (true, :no_hold) => ["confirmed 0.0"]
    (true, _) => ["held 0.0", "released 0.0", "confirmed 0.1"]
  }

  expect story.market.history == expected
  expect story.ledger.slots[0].is_passed_over(0) == expected.has("confirmed 0.1")
}

test "a silent choice keeps its hold unless the rest fits the limit, counting what's confirmed" {
  limit: Limit = each(4, 5)
  silent = [offer(2, :long), offer(4, :no_hold)]
  var story = Story([[offer(1, :no_hold)], silent, [offer(5, :no_hold)]], limit)
  story.run([:smooth, :smooth, :skip_request])
  expect story.market.history[..2] == ["held 1.0", "confirmed 0.0"]
  expect story.market.history[2..]
    == if limit == 5 {
      ["released 1.0", "confirmed 1.1", "confirmed 2.0"]
    } else {
      ["confirmed 1.0", "confirmed 2.0"]
    }
}
