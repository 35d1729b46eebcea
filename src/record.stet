// FOLDER/record.json, which lets a later run go on where an earlier one stopped. It has the events
// and not their outcome, so that loading it puts each one through the history's rules again.
import io
import json { Json }
import ./contacts { Contact, Contacts }
import ./history { Event, History, Place, has_one_draft, is_up_to_date, only_undoes }
import ./ledger { in_doubt, is_about, is_allowed }
import ./protocol { Quote, Request, is_order_for }
import ./trip { Draft, Trip }

// What a booking begins with. `id` keeps its references apart from every other trip's. Each of the
// `contacts` is fixed by that supplier's first hold or confirm.
pub data Start { id: Text, contacts: Contacts, draft: Draft, quotes: List<List<Quote>> }

// `events` are those of the first booking, and `later` are all that came after them.
data Saved { start: SavedStart, events: List<ledger.Event>, later: List<Event> = [] }

// The file has the contacts as two lists, with supplier a first. Older versions wrote no
// `fingerprints`.
data SavedStart {
  id: Text,
  addresses: List<Text>,
  fingerprints: List<Text?>? = none,
  draft: Draft,
  quotes: List<List<Quote>>,
}

Saved is Json { is_saved = true }

pub type Record { pub readonly start: Start, pub readonly history: History }
  claim belongs_to(@history, @start)
  claim is_up_to_date(@history)

// The ledger's rules are about the trip and the quotes that are saved, so they hold in a later run.
spec fn belongs_to(history: History, start: Start) -> Bool {
  if history.phase is :unbooked {
    history.draft == start.draft
      and history.round is some(round)
      and round.change.draft == start.draft
      and round.change.quotes == start.quotes
  }
}

pub data Unreadable { message: Text }

pub fn Record.new(start: Start, history: History) -> Record {
  proved require belongs_to(history, start) and is_up_to_date(history)

  Record { start, history }
}

pub fn Record.apply(edit self, event: Event) {
  // Of a ledger's events, only a supplier's answer can be refused. Callers have to prove that.
  proved require if event is :ledger(inner) and inner is not :reply(_) {
    @history.round is some(round) and is_allowed(round.ledger, inner)
  }

  claim if event is :recheck or (event is :ledger(inner) and inner is not :reply(_)) { succeeds }
  claim if succeeds { @history.events == old @history.events + [event] }
  claim @start == old @start
  claim if succeeds and event is :cancel_all(_) { only_undoes(@history) }
  claim if event is not :change(_) and has_one_draft(old @history) {
    has_one_draft(@history) and @history.draft == old @history.draft
  }

  claim if event is not :change(_) and only_undoes(old @history) { only_undoes(@history) }
  claim @history.given_up() is none
    or @history.given_up() == old @history.given_up()
    or (event is :ledger(:give_up(reason)) and @history.given_up() == reason)

  // Until its piece has an answer or a new step, a retry is the very same request.
  claim if old @history.round is some(was) and event is :ledger(inner) {
    every piece, slot in was.ledger.slots {
      if fails or not is_about(inner, piece, slot) {
        @request(:pending(piece)) == (old self).request(:pending(piece))
      }
    }
  }

  // A release that follows an unanswered call is for the same reservation as that call.
  claim every piece: Size {
    if (old self).request(:pending(piece)) is some(was) and @request(:pending(piece)) is some(now) {
      now.reference == was.reference and now.supplier == was.supplier and now.deal == was.deal
    }
  }

  @history.apply(event)
}

// Takes the current contact for each supplier that has yet to be asked for a hold or a confirm.
// It's saved before that's sent, along with that step.
pub fn Record.adopt(edit self, current: Contacts) {
  claim @history == old @history and @start.id == old @start.id

  // A reservation's supplier keeps its address, and its fingerprint.
  claim every place: Place {
    if @history.entry(place) is some(entry) and entry.slot.current is some(reservation) {
      if entry.piece.choices.get(reservation.choice) is some(chosen) {
        @start.contacts.of(chosen.supplier) == (old @start.contacts).of(chosen.supplier)
      }
    }
  }

  if not @history.has_tried(:a) { @start.contacts.a = current.a }
  if not @history.has_tried(:b) { @start.contacts.b = current.b }
}

// The call that would settle the doubt about an entry, or none if it isn't in doubt.
pub fn Record.request(self, place: Place) -> Request? {
  claim (result is not none) == (@history.entry(place) is some(entry) and entry.slot.is_in_doubt())

  // It's for that entry's reservation, at its own supplier.
  claim if result is some(request) {
    @history.entry(place) is some(entry)
      and entry.slot.current is some(current)
      and request.supplier == entry.piece.choices[current.choice].supplier
      and request.action == in_doubt(current.stage)
      and request.reference == "{@start.id}-{entry.offset + current.number}"
  }

  // A round asks the chosen supplier for the chosen item, in the trip's currency and on the offered
  // terms.
  claim if result is some(request) and place is :pending(piece) {
    @history.round is some(round)
      and round.ledger.slots[piece].current is some(current)
      and request.supplier == round.ledger.bundle.pieces[piece].choices[current.choice].supplier
      and is_order_for(request.deal.order, round.ledger.bundle, piece, current.choice)
      and round.ledger.slots[piece].offer(current.choice) == request.deal.terms
  }

  (try @history.entry(place)).request(@start.id)
}

pub fn Record.save(self, folder: Path) {
  claim if succeeds {
    any io.save(_, contents, durable) returned _ { durable and contents == encode(self).bytes }
  }

  io.save("{folder}/record.json", encode(self))
}

// Returns none if no booking has begun.
pub fn Record.load(folder: Path) -> Record? {
  // A record that can't be read is never taken for a missing one, which would book the trip again.
  claim if succeeds and result is none {
    any io.read(_, _) failed io.Error(problem) { problem.reason is :missing }
  }

  source = io.read("{folder}/record.json") catch e {
    if e.reason is :missing { return none }
    fail Unreadable { message: "{e}" }
  }

  decode(source)
}

fn encode(record: Record) -> Text {
  var saved = Saved { start: encode_start(record.start), events: [] }
  for event in record.history.events {
    if saved.later.is_empty() and event is :ledger(inner) {
      saved.events.push(inner)
    } else {
      saved.later.push(event)
    }
  }

  json.pretty(json.encode(saved)) + "\n"
}

fn decode(source: [u8]) -> Record {
  saved = json.decode_saved<Saved>(source) catch e { fail damaged("{e}") }
  trip = Trip(saved.start.draft) catch e { fail damaged(e.message) }
  if saved.start.quotes.map(quotes => quotes.size) != trip.pieces.map(piece => piece.choices.size) {
    fail damaged("its quotes don't match its choices")
  }

  start = decode_start(saved.start) else fail damaged("it doesn't have two suppliers")
  var history = History(start.draft, trip, start.quotes)
  for at, event in saved.events {
    history.apply(:ledger(event)) catch _ { fail damaged("events[{at}] can't have happened") }
  }

  for at, event in saved.later {
    history.apply(event) catch _ { fail damaged("later[{at}] can't have happened") }
  }

  Record { start, history }
}

fn encode_start(start: Start) -> SavedStart {
  Contacts { a, b } = start.contacts
  SavedStart {
    id: start.id,
    addresses: [a.address, b.address],
    fingerprints: [a.fingerprint, b.fingerprint],
    draft: start.draft,
    quotes: start.quotes,
  }
}

// Returns none unless the lists are for just two suppliers.
fn decode_start(saved: SavedStart) -> Start? {
  fingerprints: List<Text?> = saved.fingerprints else [none, none]
  [address_a, address_b] = saved.addresses else return none
  [fingerprint_a, fingerprint_b] = fingerprints else return none
  contacts = Contacts {
    a: Contact { address: address_a, fingerprint: fingerprint_a },
    b: Contact { address: address_b, fingerprint: fingerprint_b },
  }

  Start { id: saved.id, contacts, draft: saved.draft, quotes: saved.quotes }
}

fn damaged(why: Str) -> Unreadable { Unreadable { message: "record.json is damaged: {why}" } }
