import ./ledger { Reply, Step }
import ./protocol { Hold, Terms }
import ./samples { booked_record, checked, denver_draft, sample_contacts }
import ./stories { Limit, Pieces, Story, Twist }

// The car is held, the workshop is in doubt, and the user has called the trip off.
fn sample() -> Record {
  quote: Quote = :available(Terms { price: 210.5, cancel_fee: 25, free_hold_seconds: 60 })
  quotes: List<List<Quote>> = [[:sold_out, quote], [quote, quote], [quote, quote]]
  var history = History(denver_draft(), checked(denver_draft()), quotes)
  history.apply(:ledger(:step(Step { action: :hold, piece: 1, choice: 0 })))
  deal = history.entry(:pending(1))?.slot.current?.deal else panic("it's asked for")
  history.apply(Place.pending(1).hears(:held(Hold { deal, seconds_left: 9 }), Moment.epoch()))
  history.apply(:ledger(:step(Step { action: :confirm, piece: 2, choice: 1 })))
  history.apply(:ledger(:give_up(:called_off)))
  start = Start { id: "t", contacts: sample_contacts, draft: denver_draft(), quotes }
  Record { start, history }
}

test "a record reads back as it was" {
  loaded = decode(encode(sample()))
  expect loaded.start == sample().start and loaded.history == sample().history
  expect loaded.history.given_up() == :called_off
}

test "the file keeps the contacts as a list of addresses and a list of fingerprints" {
  expect encode(sample())
    .words()
    .list()
    .join("")
    .starts_with(`{"start":{"id":"t","addresses":["a","b"],"fingerprints":[null,"f00d"],"draft":`)
}

test "wherever a booking stops, the next run has the same ledger and the same requests" (
  pieces: Pieces,
  limit: Limit,
  twists: List<Twist>,
) {
  var story = Story(pieces, limit)
  var record = story.record(0)
  story.run(twists)
  for event in story.ledger.events {
    record.apply(:ledger(event))
    loaded = decode(encode(record))
    expect loaded.start == record.start and loaded.history == record.history
    for piece in 0..pieces.size {
      expect loaded.request(:pending(piece)) == record.request(:pending(piece))
    }
  }
}

test "only a piece that's in doubt has a request" {
  expect sample().request(:pending(0)) is none and sample().request(:pending(1)) is none
  expect sample().request(:pending(2)) is some(request)
    and request.supplier is :a
    and request.reference == "t-2"
    and request.action is :confirm
    and request.deal.order.item == "boardroom"
}

test "a record that's cut short, or whose events break a rule, is refused" {
  source = encode(sample())
  expect decode(source[..source.size / 2]) fails Unreadable { .. }
  expect decode(source.replace("200.00", "24.99")) fails Unreadable {
    message: "record.json is damaged: events[2] can't have happened",
  }

  var short = sample()
  short.start.quotes[0].truncate(1)
  expect decode(encode(short)) fails Unreadable {
    message: "record.json is damaged: its quotes don't match its choices",
  }

  var lonely = json.decode_saved<Saved>(source)
  if each(false, true) {
    lonely.start.addresses.truncate(1)
  } else {
    lonely.start.fingerprints = [none]
  }

  expect decode(json.encode(lonely)) fails Unreadable {
    message: "record.json is damaged: it doesn't have two suppliers",
  }
}

test "a record's trip is checked again when it's loaded" {
  var roomless = sample()
  roomless.start.draft.pieces[0].travelers = ["Ana"]
  expect decode(encode(roomless)) fails Unreadable {
    message: "record.json is damaged: Ben would have 0 rooms on the night of 2027-05-10",
  }
}

test "a record with an answer about a piece that isn't there is refused" {
  reply = Reply { piece: 3, answer: :released, at: Moment.epoch() }
  expect decode(booked_and_then([each(Event.checked(reply), :dropped(reply))])) fails Unreadable {
    message: "record.json is damaged: later[0] can't have happened",
  }
}

fn booked_and_then(later: List<Event>) -> Text {
  json.encode(Saved { ..json.decode_saved<Saved>(booked_record), later })
}

test "whatever events a record ends with, it either opens with all of them or is refused" (
  later: List<Event>,
) {
  loaded = decode(booked_and_then(later)) catch Unreadable(_) { return }
  expect loaded.history.events.last_items(later.size) == later
}
