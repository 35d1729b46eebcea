// What has been asked of the suppliers for one bundle, and what they've answered. A ledger changes
// only by `apply`, which refuses any event that would break a rule of booking. Here "the trip" is
// just the bundle's pieces.
part ledger_fees, ledger_numbers, ledger_stages, ledger_turns

import ./protocol { Action, Answer, Booking, Deal, Quote, is_order_for, order_for }
import ./trip { Amount, Bundle, Money }

// A step is applied before it's sent, and stays in doubt until a reply to it is applied.
pub data Step { action: Action, piece: Size, choice: Size }
pub data Reply { piece: Size, answer: Answer, at: Moment }
pub data Skip { piece: Size, choice: Size }
pub data NoChoiceLeft { piece: Size }
pub data OverLimit { needed: Amount }
pub type Reason = no_choice_left(NoChoiceLeft) | over_limit(OverLimit) | called_off

// `recheck` puts every confirmed piece back in doubt, until its supplier has answered for it again.
// `pass_over` rules out a choice whose hold or confirm got no answer, once that has ended.
pub type Event = step(Step) | reply(Reply) | give_up(Reason) | recheck | pass_over(Skip)

pub type Stage =
  | holding
  | held(until: Moment)
  | releasing
  | confirming
  | withdrawing  // A release has followed a confirm that's in doubt, and either may win.
  | confirmed(Booking)
  | checking(Booking)  // An earlier run saw it confirmed, and it may have been canceled since.
  | canceling
  | canceled(charged: Money)
  | revoked(charged: Money)  // Someone else has canceled it, so the trip can never be whole.

// The action whose outcome is unknown, if there is one. A check is sent as a release, which leaves
// a confirmed reservation as it is, and can't reserve or cost anything.
pub table in_doubt(stage: Stage) -> Action? {
  :holding                                   => :hold
  :confirming                                => :confirm
  :releasing or :withdrawing or :checking(_) => :release
  :canceling                                 => :cancel
  :held(_) or :confirmed(_) or :canceled(_) or :revoked(_) => none
}

// `number` is the position of the event that opened it, and goes into its reference.
pub data Reservation { number: Size, choice: Size, deal: Deal, stage: Stage }

// A reservation that ended with nothing to pay.
pub data Closed { reservation: Reservation, answer: Answer }

// One piece's progress. It has room for only one reservation that isn't closed. `skipped` has
// the choices that were passed over though they had a quote.
pub data Slot {
  quotes: List<Quote>,
  current: Reservation? = none,
  closed: List<Closed> = [],
  skipped: List<Int> = [],
}

// Each of these three has a twin for claims to use, so that one slip can't change both the code and
// its rules. Its own claim names that twin.
pub fn Slot.is_confirmed(self) -> Bool {
  claim result == is_secured(self)

  @current?.stage is some(:confirmed(_))
}

pub fn Slot.is_being_checked(self) -> Bool {
  claim result == is_unchecked(self)

  @current?.stage is some(:checking(_))
}

pub fn Slot.is_revoked(self) -> Bool {
  claim result == is_gone(self)

  @current?.stage is some(:revoked(_))
}

pub fn Slot.is_passed_over(self, choice: Int) -> Bool {
  @quotes.get(choice) is some(:passed_over) or @skipped.has(choice)
}

pub fn Slot.is_in_doubt(self) -> Bool {
  @current is some(reservation) and in_doubt(reservation.stage) is not none
}

fn Slot.may_be_confirmed(self) -> Bool {
  @current?.stage is some(:confirming | :withdrawing | :confirmed(_) | :checking(_))
}

// The agreed fee of a reservation that's known to have been confirmed, unless someone else has
// canceled it. That fee is outside the limit.
pub fn Slot.certain_fee(self) -> Money {
  claim result.units == cents_owed(self)

  reservation = @current else return 0
  is_owed = reservation.stage is :confirmed(_) | :checking(_) | :canceling | :canceled(_)
  if is_owed { reservation.deal.terms.cancel_fee } else { 0 }
}

// The same, but counting a confirm whose outcome is unknown.
pub fn Slot.possible_fee(self) -> Money {
  claim result.units == cents_staked(self)

  reservation = @current else return 0
  is_free = reservation.stage is :holding | :held(_) | :releasing | :revoked(_)
  if is_free { 0 } else { reservation.deal.terms.cancel_fee }
}

// The latest that's known of a choice's terms, or none if it can't be had.
pub fn Slot.offer(self, choice: Int) -> protocol.Terms? {
  claim if @skipped.has(choice) { result is none }
  claim if not @skipped.has(choice)
      and not @closed.any(closed => closed.reservation.choice == choice) {
    if result is some(terms) {
      @quotes.get(choice) == :available(terms)
    } else {
      @quotes.get(choice) is none | some(:sold_out | :passed_over)
    }
  }

  claim every at, closed in @closed {
    is_latest = every later in at + 1..@closed.size { @closed[later].reservation.choice != choice }
    if closed.reservation.choice == choice and is_latest and not @skipped.has(choice) {
      match closed.answer {
        :sold_out | :declined => result is none
        :terms_changed(terms) => result == terms
        else => result == closed.reservation.deal.terms
      }
    }
  }

  if @skipped.has(choice) { return none }
  if @closed.last_where(closed => closed.reservation.choice == choice) is some(closed) {
    return match closed.answer {
      :sold_out | :declined => none
      :terms_changed(terms) => terms
      else => closed.reservation.deal.terms
    }
  }

  if @quotes.get(choice) is some(:available(terms)) { terms } else { none }
}

fn fees_at_risk(slots: [Slot]) -> Amount {
  claim result.units == cents_at_risk(slots)

  missing =
    slots.count(slot => slot.current?.stage is not some(:confirmed(_) | :checking(_) | :revoked(_)))
  match missing {
    0 => 0
    1 => slots.sum(slot => slot.certain_fee())
    else => slots.sum(slot => slot.possible_fee())
  }
}

pub type Ledger {
  pub readonly bundle: Bundle,
  pub readonly slots: List<Slot>,
  pub readonly given_up: Reason? = none,
  pub readonly events: List<Event> = [],
}
  claim @slots.size == @bundle.pieces.size
  claim every piece, slot in @slots { slot.quotes.size == @bundle.pieces[piece].choices.size }
  claim cents_at_risk(@slots) <= @bundle.limit.units
  claim every piece, slot in @slots { is_for_piece(slot, @bundle, piece) }
  claim every piece, slot in @slots { is_numbered(slot, piece, @events) }
  claim every slot in @slots {
    every closed in slot.closed { may_close(closed.reservation.stage, closed.answer) }
  }
  // Only a choice that was quoted as available is ever asked for.
  claim every slot in @slots {
    every closed in slot.closed {
      slot.quotes.get(closed.reservation.choice) is some(:available(_))
    }
  }
  // One that had a quote is passed over only after a reservation for it has ended.
  claim every slot in @slots {
    every choice in slot.skipped {
      slot.closed.any(closed => closed.reservation.choice == choice)
    }
  }
  // No fee is paid, or even asked for, until the trip has been given up.
  claim @given_up is not none or every slot in @slots { not is_being_undone(slot) }

// The reservation is for one of the piece's choices, on the terms that were last offered, and so is
// the booking that the supplier sent back.
spec fn is_for_piece(slot: Slot, bundle: Bundle, piece: Int) -> Bool {
  current = slot.current else return true
  is_order_for(current.deal.order, bundle, piece, current.choice)
    and slot.offer(current.choice) == current.deal.terms
    and if current.stage is :confirmed(booking) | :checking(booking) {
      booking.deal == current.deal
    }
}

pub type Refusal = out_of_turn | over_limit | wrong_answer

pub fn Ledger.new(bundle: Bundle, quotes: [List<Quote>]) -> Ledger {
  require quotes.map(of_piece => of_piece.size) == bundle.pieces.map(piece => piece.choices.size)

  Ledger { bundle, slots: quotes.map(quotes_of_piece => Slot { quotes: quotes_of_piece }) }
}

pub fn Ledger.is_booked(self) -> Bool {
  claim result == is_whole(@slots)

  @slots.all(slot => slot.is_confirmed())
}

// The trip has been given up, and nothing is left to undo.
pub fn Ledger.is_undone(self) -> Bool {
  @given_up is not none
    and @slots.all(slot => slot.current?.stage is none | some(:canceled(_) | :revoked(_)))
}

pub fn Ledger.is_settled(self) -> Bool { @is_booked() or @is_undone() }

// Nothing is held or confirmed while a check is unanswered, or once the trip can't be finished.
pub fn Ledger.may_reserve(self) -> Bool {
  @given_up is none and not @slots.any(slot => slot.is_being_checked() or slot.is_revoked())
}

pub fn Ledger.apply(edit self, event: Event) {
  claim succeeds == is_allowed(old self, event)
  claim if fails { self == old self } else { @events == old @events + [event] }
  claim @bundle == old @bundle

  // A whole trip is never undone.
  claim if is_whole(old @slots) { fails }

  // No other choice can take a reservation's place until its supplier says that it has ended.
  claim every piece, was in old @slots {
    if succeeds and is_about(event, piece, was) {
      follows(was, event, @slots[piece])
    } else {
      @slots[piece] == was
    }
  }

  // A new reservation gets a number that no other has had.
  claim every piece, was in old @slots {
    if was.current is none and @slots[piece].current is some(opened) {
      every slot in old @slots { not has_used(slot, opened.number) }
    }
  }

  // Whatever a supplier says later, a reservation that was confirmed stays on the books.
  claim every piece, slot in old @slots {
    if slot.current is some(was) and was_confirmed(was.stage) {
      @slots[piece].current is some(now) and is_same(was, now) and was_confirmed(now.stage)
    }
  }

  // A piece that its supplier has said is canceled stays canceled, so the trip is never whole.
  claim if succeeds and event is :reply(reply) and reply.answer is :canceled(charge) {
    @slots.get(reply.piece)?.current?.stage is some(:canceled(fee) | :revoked(fee))
      and fee == charge.fee
  }

  claim every piece, slot in old @slots {
    if slot.current?.stage is some(:canceled(_) | :revoked(_)) {
      @slots[piece] == slot and not is_whole(@slots)
    }
  }

  // A choice that has been passed over stays so, and has no reservation from then on.
  claim every piece, was in old @slots {
    every choice in 0..was.quotes.size {
      if was.is_passed_over(choice) {
        @slots[piece].is_passed_over(choice) and @slots[piece].current?.choice != choice
      }
    }
  }

  // Giving up is final, and nothing is held or confirmed after it.
  claim if old @given_up is not none {
    @given_up == old @given_up
      and if event is :step(step) and step.action is :hold | :confirm { fails }
  }

  // A fee counts from when its confirm is about to be sent, until the supplier says that it failed,
  // or that someone else has canceled it.
  claim if succeeds and event is :step(step) and step.action is :confirm {
    @slots.get(step.piece) is some(slot)
      and cents_staked(slot) == slot.current?.deal.terms.cancel_fee.units
  }

  claim every piece, slot in old @slots {
    cents_staked(@slots[piece]) >= cents_staked(slot)
      or (slot.current?.stage is some(:confirming | :withdrawing)
        and closes(slot, event, @slots[piece]))
      or is_gone(@slots[piece])
  }

  // A step is always for the piece's one reservation, and leaves that action in doubt.
  claim if succeeds and event is :step(step) {
    step.piece < @slots.size
      and @slots[step.piece].current is some(now)
      and now.choice == step.choice
      and in_doubt(now.stage) == step.action
  }

  match event {
    :step(step) => {
      reservation = @after_step(step) else fail Refusal.out_of_turn
      var slots = copy @slots
      slots[step.piece].current = reservation
      proof risk_after_step(@slots, step, slots[step.piece])
      if fees_at_risk(slots) > @bundle.limit { fail Refusal.over_limit }
      @slots = slots
    }
    :reply(reply) => {
      slot = @slots.get(reply.piece) else fail Refusal.out_of_turn
      @slots[reply.piece] = after_reply(slot, reply) else fail Refusal.wrong_answer
    }
    :give_up(reason) => {
      is_unknown_piece = reason is :no_choice_left(why) and why.piece >= @slots.size
      if @given_up is not none or @is_booked() or is_unknown_piece { fail Refusal.out_of_turn }
      @given_up = reason
    }
    :recheck => {
      if @is_booked() { fail Refusal.out_of_turn }
      @slots = @slots.map(slot => after_recheck(slot))
    }
    :pass_over(skip) => {
      if not @may_pass_over(skip) { fail Refusal.out_of_turn }
      @slots[skip.piece].skipped.push(skip.choice)
    }
  }

  @events.push(event)
}

// Returns the piece's reservation once the step has begun, or none if the step isn't allowed now.
fn Ledger.after_step(self, step: Step) -> Reservation? {
  slot = try @slots.get(step.piece)
  if step.action is :hold | :confirm and not @may_reserve() { return none }

  current = slot.current else return @new_reservation(slot, step)
  if current.choice != step.choice { return none }

  stage: Stage = match (step.action, current.stage) {
    (:confirm, :held(_)) => :confirming
    (:release, :holding | :held(_)) => :releasing
    (:release, :confirming) => :withdrawing
    (:cancel, :confirmed(_)) if @may_cancel() => :canceling
    else => return none
  }

  Reservation { ..current, stage }
}

// Nothing is canceled while the trip may still turn out to be whole, or unless all of it can be
// within the limit.
pub fn Ledger.may_cancel(self) -> Bool {
  // The limit stands in the way only if someone else has canceled a piece.
  claim if @given_up is not none and cannot_be_whole(@slots) {
    result or any slot in @slots { is_gone(slot) }
  }

  @given_up is not none
    and @slots.any(slot => not slot.may_be_confirmed())
    and @cost_to_undo() <= @bundle.limit
}

// The most that our own cancellations can come to, if the whole trip is undone.
pub fn Ledger.cost_to_undo(self) -> Amount {
  claim result.units == @slots.sum(slot => cents_staked(slot))

  @slots.sum(slot => slot.possible_fee())
}

// The piece's latest reservation was for that choice, and has ended. A choice that its supplier has
// refused for good needs no passing over.
fn Ledger.may_pass_over(self, skip: Skip) -> Bool {
  slot = @slots.get(skip.piece) else return false
  @may_reserve()
    and slot.current is none
    and slot.closed.last()?.reservation.choice == skip.choice
    and slot.offer(skip.choice) is not none
}

fn Ledger.new_reservation(self, slot: Slot, step: Step) -> Reservation? {
  if step.choice >= @bundle.pieces[step.piece].choices.size { return none }
  terms = try slot.offer(step.choice)
  stage: Stage = match step.action {
    :hold if terms.free_hold_seconds > 0 => :holding
    :confirm => :confirming
    else => return none
  }

  deal = Deal { order: order_for(@bundle, step.piece, step.choice), terms }
  Reservation { number: @events.size, choice: step.choice, deal, stage }
}

pub fn after_recheck(slot: Slot) -> Slot {
  current = slot.current else return slot
  :confirmed(booking) = current.stage else return slot
  Slot { ..slot, current: Reservation { ..current, stage: :checking(booking) } }
}

// Returns none if the answer doesn't fit what was asked, which leaves the step in doubt.
pub fn after_reply(slot: Slot, reply: Reply) -> Slot? {
  current = try slot.current
  stage: Stage = match (current.stage, reply.answer) {
    (:holding, :held(hold)) if hold.deal == current.deal =>
      :held(reply.at + Duration.from_seconds(hold.seconds_left))
    (:confirming | :withdrawing | :checking(_), :confirmed(booking))
      if booking.deal == current.deal => :confirmed(booking)
    (:canceling, :canceled(charge)) => :canceled(charge.fee)
    (:confirming | :withdrawing | :checking(_), :canceled(charge)) => :revoked(charge.fee)
    (
      :holding | :releasing | :confirming | :withdrawing,
      :sold_out | :declined | :terms_changed(_) | :expired | :released,
    ) => {
      closed = Closed { reservation: current, answer: reply.answer }
      return Slot { ..slot, current: none, closed: slot.closed + [closed] }
    }
    else => return none
  }

  Slot { ..slot, current: Reservation { ..current, stage } }
}
