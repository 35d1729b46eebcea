// Every reservation in a trip's life. A ledger makes them, and hands them over once they're all
// confirmed. A history changes only by `apply`, which refuses any event that would break a rule.
part history_rules

import ./changes { Difference, leads_to }
import ./entries { Entry, has_ended }
import ./ledger {
  Ledger, Reason, Refusal, Reply, Slot, cents_staked, has_used, is_gone, is_secured, is_unchecked,
  is_whole,
}
import ./protocol { Answer, Booking, Quote }
import ./trip {
  Amount, Draft, Money, Need, SupplierId, Trip, has_one_room_a_night, is_as_drafted, rooms_in,
}

// The edited trip, the quotes for its new pieces, and the fees that were accepted for its old ones.
pub data Change { draft: Draft, quotes: List<List<Quote>>, accepted: Money }

pub type Event =
  | ledger(ledger.Event)
  | recheck         // Each booked piece is in doubt until its supplier has answered for it again.
  | checked(Reply)  // an answer about a booked piece
  | dropped(Reply)  // an answer about an entry that's leaving
  | change(Change)
  | cancel_all(accepted: Money)

// Where an entry is that a supplier may be asked about.
pub type Place =
  | pending(Size)  // in the ledger of the latest round
  | booked(Size)
  | leaving(Size)

// The event of a supplier's answer about the entry at this place.
pub fn Place.hears(self, answer: Answer, at: Moment) -> Event {
  match self {
    :pending(piece) => :ledger(:reply(Reply { piece, answer, at }))
    :booked(piece) => :checked(Reply { piece, answer, at })
    :leaving(piece) => :dropped(Reply { piece, answer, at })
  }
}

// One try at a change. The first booking is a change from nothing. `offset` is how many events came
// before it.
pub data Round { change: Change, trip: Trip, difference: Difference, ledger: Ledger, offset: Size }

pub type Phase =
  | unbooked  // The trip has never been whole.
  | standing
  | finishing  // A change's new pieces have been confirmed, and its old ones are leaving.
  | ending     // cancel-all has begun.

pub type History {
  pub readonly draft: Draft,
  pub readonly trip: Trip,
  pub readonly phase: Phase = :unbooked,
  pub readonly round: Round?,              // none once it has handed its pieces over
  pub readonly booked: List<Entry> = [],   // one for each of the trip's pieces, once it's whole
  pub readonly leaving: List<Entry> = [],  // what the user has agreed to end
  pub readonly accepted: Amount = 0,       // the fees that they accepted for that
  pub readonly past: List<Entry> = [],     // what has ended
  pub readonly events: List<Event> = [],
}
  claim is_as_drafted(@trip, @draft)
  claim if @phase is :standing | :finishing { make_up(@booked, @trip) } else { @booked.is_empty() }
  claim if @round is some(round) {
    @phase is not :ending and is_sound(round, @booked)
  } else {
    @phase is not :unbooked
  }
  claim @phase is :finishing | :ending or @leaving.is_empty()
  // All that's ever asked about a booked piece is whether it's still there.
  claim every entry in @booked {
    is_secured(entry.slot) or is_unchecked(entry.slot) or is_gone(entry.slot)
  }
  claim every entry in @leaving { is_dismissed(entry.slot) }
  claim every entry in @past { has_ended(entry.slot) }
  // However the calls turn out, the agreed fees of what's being ended are within what was accepted.
  claim @leaving.sum(entry => cents_staked(entry.slot)) <= @accepted.units
  // A round's references are all new, since its numbers come after every earlier one.
  claim if @round is some(round) { round.offset + round.ledger.events.size <= @events.size }
  claim are_before(@booked, first_free(@round, @events))
  claim are_before(@leaving, first_free(@round, @events))
  claim are_before(@past, first_free(@round, @events))

pub fn History.new(draft: Draft, trip: Trip, quotes: List<List<Quote>>) -> History {
  proved require is_as_drafted(trip, draft)
  claim is_up_to_date(result)

  change = Change { draft, quotes, accepted: 0 }
  difference = changes.compare([], trip)
  ledger = Ledger(difference.added, quotes)
  History { draft, trip, round: Round { change, trip, difference, ledger, offset: 0 } }
}

pub fn Round.entry(self, piece: Int) -> Entry {
  Entry { piece: @ledger.bundle.pieces[piece], slot: @ledger.slots[piece], offset: @offset }
}

pub fn Round.entries(self) -> List<Entry> { List.filled_by(@ledger.slots.size, at => @entry(at)) }

// Every entry that the trip has ever had.
pub fn History.entries(self) -> List<Entry> { @past + @leaving + @booked + @round_entries() }

pub fn History.round_entries(self) -> List<Entry> {
  if @round is some(round) { round.entries() } else { [] }
}

pub fn History.entry(self, place: Place) -> Entry? {
  match place {
    :pending(piece) => {
      round = try @round
      if piece < round.ledger.slots.size { round.entry(piece) } else { none }
    }
    :booked(at) => @booked.get(at)
    :leaving(at) => @leaving.get(at)
  }
}

pub fn History.has_tried(self, supplier: SupplierId) -> Bool {
  @entries().any(entry => entry.has_tried(supplier))
}

// The answer fits what's in doubt at that place, which doesn't depend on when it comes.
pub fn History.awaits(self, place: Place, answer: Answer) -> Bool {
  entry = @entry(place) else return false
  ledger.after_reply(entry.slot, Reply { piece: 0, answer, at: Moment.epoch() }) is not none
}

// A round has begun, and has been neither taken over nor undone.
pub fn History.is_booking(self) -> Bool { @round is some(round) and not round.ledger.is_undone() }

// Why the latest round was given up, if it was.
pub fn History.given_up(self) -> Reason? { @round?.ledger.given_up }

pub fn History.is_booked(self) -> Bool {
  // The suppliers have confirmed one room a night for each traveler.
  claim if result {
    (every entry in @booked { is_secured(entry.slot) or is_unchecked(entry.slot) })
      and every traveler in @trip.travelers {
        has_one_room_a_night(traveler, @booked.map(entry => confirmed_need(entry)))
      }
  }

  // Every other reservation that the trip ever made has ended.
  claim if result {
    every number: Int {
      if is_open(self, number) { has_open(@booked, number) }
    }
  }

  if @phase is :standing {
    proof same_rooms(@booked, @trip)
  }

  @phase is :standing and not @is_booking() and @booked.all(entry => entry.booking() is not none)
}

// The suppliers' confirmations, one for each of the trip's pieces, if it's booked. The itinerary
// that's printed is made from these.
pub fn History.itinerary(self) -> List<Booking>? {
  claim (result is not none) == @is_booked()

  // Each is for just what was asked, and that provides what its piece needs now.
  claim if result is some(bookings) {
    bookings.map(booking => booking.deal.order.need) == @booked.map(entry => entry.piece.need)
      and make_up(@booked, @trip)
  }

  if not @is_booked() { return none }
  @booked.map(entry => entry.booking() else never)
}

// A change has begun, and is neither finished nor undone.
pub fn History.is_changing(self) -> Bool {
  @phase is :finishing or (@phase is :standing and @is_booking())
}

// An old piece is canceled only while all the new ones stand, so that nobody loses both.
pub fn History.may_drop(self) -> Bool {
  @booked.all(entry => entry.is_kept or entry.slot.is_confirmed())
}

// If a new piece is lost while the old ones are leaving, they wait for another change to replace
// it.
pub fn History.may_change(self) -> Bool {
  has_lost_one = @booked.any(entry => not entry.is_kept and entry.slot.is_revoked())
  not @is_booking() and (@phase is :standing or (@phase is :finishing and has_lost_one))
}

// A piece that the round would keep has been canceled by someone else.
pub fn History.has_lost_a_kept_piece(self) -> Bool {
  round = @round else return false
  round.difference.sources.any(source => source is :kept(from) and @booked[from].slot.is_revoked())
}

// The draft that an unfinished booking or change is for.
pub fn History.wanted(self) -> read Draft {
  if @round is some(round) and @is_booking() { round.change.draft } else { @draft }
}

pub fn History.is_checking(self) -> Bool { @booked.any(entry => entry.slot.is_being_checked()) }

// The trip fell through or was canceled, and nothing is left to undo.
pub fn History.is_undone(self) -> Bool {
  @phase is :unbooked | :ending and not @is_booking() and @leaving.all(entry => entry.is_over())
}

// The agreed fees of all that is or may be confirmed.
pub fn History.fees_to_end(self) -> Amount { @entries().sum(entry => entry.fee_to_end()) }

pub fn History.is_settled(self) -> Bool { @is_booked() or @is_undone() }

pub fn History.apply(edit self, event: Event) {
  claim if fails { self == old self } else { @events == old @events + [event] }
  claim if succeeds { is_up_to_date(self) }

  // No reservation is forgotten, or taken to have ended, without its own supplier's word.
  claim every number: Int {
    if is_open(old self, number) and not is_open(self, number) {
      reply_in(event) is some((place, answer))
        and answer is not (:held(_) | :confirmed(_))
        and (old self).entry(place) is some(entry)
        and is_open_as(entry, number)
    }
  }

  // What has ended stays so, since only a ledger's step opens a reservation.
  claim every number: Int {
    if is_open(self, number) and not is_open(old self, number) { event is :ledger(:step(_)) }
  }

  // Apart from cancel-all, a booked piece starts leaving only when a change's new pieces have all
  // been confirmed, and make up the edited trip with those that it keeps.
  claim if @leaving.size > old @leaving.size and event is not :cancel_all(_) {
    latest_change(old self, event) is some(change)
      and @draft == change.draft
      and are_secured_from(@booked, latest_offset(old self, event))
  }

  // Old pieces don't wait for a kept one. So while any are leaving, a new piece never comes to
  // count as kept, however many changes take over.
  claim if old @phase is :finishing { has_no_more_kept(old @booked, @booked) }

  // No more counts as accepted than the user gave, and a change's amount counts just once.
  claim if succeeds and event is :cancel_all(amount) {
    @accepted == amount
  } else {
    @accepted <= old @accepted
      or (latest_change(old self, event) is some(change)
        and @accepted == old @accepted + change.accepted
        and @round is none)
  }

  claim if succeeds and @round is some(round) { round.change == latest_change(old self, event) }

  // Only a change brings another draft, or anything more to reserve.
  claim if event is not :change(_) and has_one_draft(old self) {
    has_one_draft(self) and @draft == old @draft
  }

  claim if event is not :change(_) and only_undoes(old self) { only_undoes(self) }
  claim @given_up() is none
    or @given_up() == (old self).given_up()
    or (event is :ledger(:give_up(reason)) and @given_up() == reason)

  // cancel-all is final, so there's never another round.
  claim if succeeds and event is :cancel_all(_) { @phase is :ending }
  claim if old @phase is :ending { @phase is :ending }

  match event {
    :ledger(inner) => {
      edit round = @round else fail Refusal.out_of_turn
      round.ledger.apply(inner)
    }
    :recheck => @booked = @booked.map(entry => entry.rechecked())
    // `heard` refuses a piece that isn't there, as in a damaged record. It needs a line of its own,
    // since an assignment checks its index first, and would crash.
    :checked(reply) => {
      entry = heard(@booked, reply)
      @booked[reply.piece] = entry
    }
    :dropped(reply) => {
      entry = heard(@leaving, reply)
      @leaving[reply.piece] = entry.dismissed()
    }
    :change(change) => @begin(change)
    :cancel_all(accepted) => @end_all(accepted)
  }

  // Apart from cancel-all, only taking over changes which pieces are booked or leaving.
  prove every at, now in @booked {
    was = old @booked[at]
    now.is_kept == was.is_kept and now.piece == was.piece and now.offset == was.offset
  }

  prove if @round is some(round) { round.offset == latest_offset(old self, event) }
  prove event is :cancel_all(_) or @leaving.size == old @leaving.size
  prove if @round is some(round) { round.change == latest_change(old self, event) }
  @events.push(event)
  @take_over()
  prove if @leaving.size > old @leaving.size and event is not :cancel_all(_) {
    latest_change(old self, event) is some(change)
      and @draft == change.draft
      and are_secured_from(@booked, latest_offset(old self, event))
  }

  @finish()
}

// The entry that a reply is about, once it has been heard.
fn heard(listed: [Entry], reply: Reply) -> Entry {
  claim if succeeds and reply.answer is :canceled(_) { has_ended(result.slot) }

  entry = listed.get(reply.piece) else fail Refusal.out_of_turn
  Entry { ..entry, slot: ledger.after_reply(entry.slot, reply) else fail Refusal.wrong_answer }
}

fn History.begin(edit self, change: Change) {
  claim every number: Int { is_open(self, number) == is_open(old self, number) }

  if not @may_change() or @is_checking() { fail Refusal.out_of_turn }
  edited = Trip(change.draft) catch _ { fail Refusal.out_of_turn }
  difference = changes.compare(@booked, edited)
  counts = difference.added.pieces.map(piece => piece.choices.size)
  if edited.currency != @trip.currency or change.quotes.map(quotes => quotes.size) != counts {
    fail Refusal.out_of_turn
  }

  if difference.fees(@booked) > change.accepted { fail Refusal.over_limit }

  @past.append(@round_entries())
  ledger = Ledger(difference.added, change.quotes)
  @round = Round { change, trip: edited, difference, ledger, offset: @events.size }
}

fn History.end_all(edit self, accepted: Money) {
  claim every number: Int { is_open(self, number) == is_open(old self, number) }

  if @phase is :ending { fail Refusal.out_of_turn }
  if accepted < @fees_to_end() { fail Refusal.over_limit }

  all = @entries()
  prove every number: Int {
    if is_open(self, number) { has_open(all, number) }
  } by {
    all_entries(self, number)
  }

  @past = all.filter(entry => entry.is_over())
  @leaving = all.filter(entry => not entry.is_over()).map(entry => entry.dismissed())
  prove every number: Int {
    if has_open(all, number) { has_open(@leaving, number) }
  }

  @accepted = accepted
  @booked = []
  @round = none
  @phase = :ending
}

// Once a round's pieces are all confirmed, they join the booked trip, and its old ones start
// leaving.
fn History.take_over(edit self) {
  claim self == old self
    or (old @round is some(was)
      and is_whole(was.ledger.slots)
      and are_secured_from(@booked, was.offset)
      and every at, source in was.difference.sources {
        is_kept = source is :kept(from) and (old @phase is :standing or old @booked[from].is_kept)
        @booked.get(at)?.is_kept == is_kept
      })

  claim if old @phase is :finishing { has_no_more_kept(old @booked, @booked) }
  claim every number: Int { is_open(self, number) == is_open(old self, number) }

  round = @round else return
  if not round.ledger.is_booked() { return }

  proof offsets_are_before(@booked, round.offset)
  @leaving.append(round.difference.dropped.map(from => @booked[from].dismissed()))
  @accepted += round.change.accepted
  @booked = round.difference.sources.map(source => match source {
    // An unfinished change's new piece stays new, since that change's old ones still wait for it.
    :kept(from) => Entry { ..@booked[from], is_kept: @phase is :standing or @booked[from].is_kept }
    :added(from) => round.entry(from)
  })

  @draft = round.change.draft
  @trip = round.trip
  @round = none
  @phase = :finishing
}

// A change is finished once its old pieces are gone, and every check has been answered.
fn History.finish(edit self) {
  claim every number: Int { is_open(self, number) == is_open(old self, number) }

  if @phase is not :finishing or @is_checking() { return }
  if not @leaving.all(entry => entry.is_over()) { return }

  @past.append(@leaving)
  @leaving = []
  @accepted = 0
  @phase = :standing
}
