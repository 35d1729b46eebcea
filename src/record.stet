// FOLDER/record.json, which lets a later run go on where an earlier one stopped. It has the events
// and not their outcome, so that loading it puts each one through the ledger's rules again.
import io
import json { Json }
import ./ledger { Event, Ledger, in_doubt, is_about, is_allowed }
import ./protocol { Quote, Request, is_order_for }
import ./trip { Draft, Trip, is_all_of }

// What's fixed when a booking begins. `id` keeps its references apart from every other trip's, and
// `addresses` are those of the suppliers that were asked. `fingerprints` stand for the accounts
// there, and an older record has none.
pub data Start {
  id: Text,
  addresses: List<Text>,
  fingerprints: List<Text>? = none,
  draft: Draft,
  quotes: List<List<Quote>>,
}

data Saved { start: Start, events: List<Event> }

Saved is Json { is_saved = true }

pub type Record { pub readonly start: Start, pub readonly ledger: Ledger }
  claim belongs_to(@ledger, @start)

// The ledger's rules are about the trip and the quotes that are saved, so they hold in a later run.
spec fn belongs_to(ledger: Ledger, start: Start) -> Bool {
  is_all_of(ledger.bundle, start.draft) and ledger.slots.map(slot => slot.quotes) == start.quotes
}

pub data Unreadable { message: Text }

pub fn Record.new(start: Start, ledger: Ledger) -> Record {
  proved require belongs_to(ledger, start)

  Record { start, ledger }
}

pub fn Record.apply(edit self, event: Event) {
  // Only a supplier's answer can be refused. Callers have to prove that nothing else is.
  proved require event is :reply(_) or is_allowed(@ledger, event)
  claim succeeds or event is :reply(_)

  claim if succeeds { @ledger.events == old @ledger.events + [event] }
  claim @start == old @start
  claim if old @ledger.given_up is not none { @ledger.given_up is not none }
  claim @ledger.given_up == old @ledger.given_up
    or (event is :give_up(reason) and @ledger.given_up == reason)

  // Until its piece has an answer or a new step, a retry is the very same request.
  claim every piece in 0..@ledger.slots.size {
    if fails or not is_about(event, piece, old @ledger.slots[piece]) {
      @request(piece) == (old self).request(piece)
    }
  }

  // A release that follows an unanswered call is for the same reservation as that call.
  claim every piece in 0..@ledger.slots.size {
    if (old self).request(piece) is some(was) and @request(piece) is some(now) {
      now.reference == was.reference and now.supplier == was.supplier and now.deal == was.deal
    }
  }

  @ledger.apply(event)
}

pub fn Record.reference(self, number: Int) -> Text { "{@start.id}-{number}" }

// Within one booking, different reservations have different references.
pub proof fn references_differ(record: Record, one: Size, other: Size) {
  claim if record.reference(one) == record.reference(other) { one == other }
}

// The call that would settle the piece's doubt, or none if it isn't in doubt.
pub fn Record.request(self, piece: Int) -> Request? {
  claim (result is not none) == (@ledger.slots.get(piece) is some(slot) and slot.is_in_doubt())

  // It asks the chosen supplier for the chosen item, in the trip's currency and on the offered
  // terms.
  claim if result is some(request) {
    slot = @ledger.slots[piece]
    slot.current is some(current)
      and request.supplier == @ledger.bundle.pieces[piece].choices[current.choice].supplier
      and is_order_for(request.deal.order, @ledger.bundle, piece, current.choice)
      and slot.offer(current.choice) == request.deal.terms
      and request.action == in_doubt(current.stage)
      and request.reference == "{@start.id}-{current.number}"
  }

  current = try (try @ledger.slots.get(piece)).current
  Request {
    supplier: @ledger.bundle.pieces[piece].choices[current.choice].supplier,
    reference: @reference(current.number),
    action: try in_doubt(current.stage),
    deal: current.deal,
    is_check: current.stage is :checking(_),
  }
}

pub fn save(record: Record, folder: Path) {
  claim if succeeds {
    any io.save(_, contents, durable) returned _ { durable and contents == encode(record).bytes }
  }

  io.save("{folder}/record.json", encode(record))
}

// Returns none if no booking has begun.
pub fn load(folder: Path) -> Record? {
  // A record that can't be read is never taken for a missing one, which would book the trip again.
  claim if succeeds and result is none {
    any io.read(_, _) failed io.Error(problem) { problem.reason is :missing }
  }

  source = io.read("{folder}/record.json") catch e {
    if e.reason is :missing { return none }
    fail Unreadable { message: "{e}" }
  }

  decode(source)
}

fn encode(record: Record) -> Text {
  json.pretty(json.encode(Saved { start: record.start, events: record.ledger.events })) + "\n"
}

fn decode(source: [u8]) -> Record {
  saved = json.decode_saved<Saved>(source) catch e { fail damaged("{e}") }
  start = saved.start
  trip = Trip(start.draft) catch e { fail damaged(e.message) }
  if start.quotes.map(quotes => quotes.size) != trip.pieces.map(piece => piece.choices.size) {
    fail damaged("its quotes don't match its choices")
  }

  var ledger = Ledger(trip.bundle(), start.quotes)
  for at, event in saved.events {
    ledger.apply(event) catch _ { fail damaged("events[{at}] can't have happened") }
  }

  Record { start, ledger }
}

fn damaged(why: Str) -> Unreadable { Unreadable { message: "record.json is damaged: {why}" } }
