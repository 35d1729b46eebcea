// What to do next, given all that's happened. This only proposes, and the ledger has the last word.
import ./ledger {
  Event, Ledger, Reply, Reservation, Skip, Slot, Step, cents_owed, cents_staked, follows, in_doubt,
  is_allowed, is_gone, is_intact, is_missing, is_secured,
}
import ./plans { Pick }
import ./protocol { Action, Terms }

// `send` asks the supplier for the action that's in doubt for that piece.
pub type Move = apply(Event) | send(piece: Size)

// Returns none when there's nothing more to do in this run. `silent` has the pieces whose calls
// have gone unanswered in it. But if the user would skip a choice whose hold or confirm has just
// gone unanswered, that's in `skipping`.
pub fn next_move(ledger: Ledger, now: Moment, silent: Set<Int>, skipping: Skip?) -> Move? {
  // The ledger accepts every move, and no move makes up an answer.
  claim if result is some(:apply(event)) { is_allowed(ledger, event) and event is not :reply(_) }
  claim result is not some(:apply(:give_up(:called_off)))

  // Only what's in doubt is sent, and no hold or confirm is once the trip has been given up, while
  // a check is unanswered, or after someone else has canceled a piece.
  claim if result is some(:send(piece)) {
    ledger.slots.get(piece)?.current is some(current)
      and in_doubt(current.stage) is some(action)
      and ((ledger.given_up is none and is_intact(ledger.slots)) or action is :release | :cancel)
      and not silent.has(piece)
  }

  // No hold or confirm is sent, even as a repeat, at more than 10% above the choice's first quote.
  claim if result is some(:send(piece)) and ledger.slots[piece].current is some(current) {
    if in_doubt(current.stage) is some(:hold | :confirm) {
      plans.is_fair_price(ledger.slots[piece], current.choice, current.deal.terms)
    }
  }

  // Only the choice that went unanswered is passed over, and only if there's a plan without it.
  claim if result is some(:apply(:pass_over(skip))) {
    skipping == skip and any plans.plan(rest) returned _ { is_without(rest, ledger, skip) }
  }

  // It stops only when the trip is whole or undone, when it's up to the user, or when a piece in
  // doubt gets no answer.
  claim if result is none and silent.is_empty() and skipping is none {
    ledger.is_settled() or is_left_to_user(ledger)
  }

  // A confirm is for the cheapest pick of the plan, and every free hold in the plan has been taken.
  claim if result is some(:apply(:step(next))) and next.action is :confirm {
    plans.plan(ledger) returns planned
      and planned.picks.first() is some(first)
      and (first.piece, first.choice) == (next.piece, next.choice)
      and every pick in planned.picks {
        first.terms.cancel_fee <= pick.terms.cancel_fee
          and if pick.wants_hold { is_held(ledger.slots[pick.piece], pick.choice, now) }
      }
  }

  // Whatever the plan says, a confirm never goes ahead of a free hold or of a cheaper confirm.
  claim if result is some(:apply(:step(next))) and next.action is :confirm {
    ledger.slots[next.piece].offer(next.choice) is some(terms)
      and every slot in ledger.slots { is_secured(slot) or can_wait(slot, terms, now) }
  }

  // A confirm is never sent, even as a repeat, while a hold is known to have lapsed.
  claim if result is some(:send(piece))
      and ledger.slots[piece].current?.stage is some(:confirming) {
    every slot in ledger.slots {
      if slot.current?.stage is some(:held(until)) { now < until }
    }
  }

  if ledger.is_booked() { return none }
  for piece, slot in ledger.slots {
    if slot.is_being_checked() and not silent.has(piece) { return :send(piece) }
  }

  if ledger.given_up is not none { return undo(ledger, silent) }
  if not ledger.may_reserve() { return none }

  // The call may have been carried out, so the choice is released before it's passed over.
  if skipping is some(skip) and not silent.has(skip.piece) {
    if is_being_asked_for(ledger, skip) {
      if not can_do_without(once_released(ledger, skip, now), skip) { return none }
      return step(:release, skip.piece, skip.choice)
    }

    if can_do_without(ledger, skip) { return :apply(:pass_over(skip)) }
  }

  advance(ledger, now, silent)
}

fn is_being_asked_for(ledger: Ledger, skip: Skip) -> Bool {
  ledger.slots.get(skip.piece)?.current is some(current)
    and current.choice == skip.choice
    and current.stage is :holding | :confirming
}

// What the ledger would be if the choice that's being asked for were released.
fn once_released(take ledger: Ledger, skip: Skip, now: Moment) -> Ledger {
  proved require is_being_asked_for(ledger, skip)

  Skip { piece, choice } = skip
  ledger.apply(:step(Step { action: :release, piece, choice })) catch _ { never }
  ledger.apply(:reply(Reply { piece, answer: :released, at: now })) catch _ { never }
  ledger
}

// The choice can be passed over now, and the rest could then be booked within the limit.
fn can_do_without(take ledger: Ledger, skip: Skip) -> Bool {
  ledger.apply(:pass_over(skip)) catch _ { return false }
  _ = plans.plan(ledger) catch _ { return false }
  true
}

// Someone else has canceled a piece. The user has yet to call the trip off, or else canceling the
// rest would go over the limit.
pub spec fn is_left_to_user(ledger: Ledger) -> Bool {
  (any slot in ledger.slots { is_gone(slot) })
    and (ledger.given_up is none
      or ledger.slots.sum(slot => cents_staked(slot)) > ledger.bundle.limit.units)
}

// `rest` is the ledger as it is once that choice has been passed over.
spec fn is_without(rest: Ledger, ledger: Ledger, skip: Skip) -> Bool {
  rest.bundle == ledger.bundle
    and rest.slots.size == ledger.slots.size
    and every piece, was in ledger.slots {
      now = rest.slots[piece]
      if piece == skip.piece { follows(was, :pass_over(skip), now) } else { now == was }
    }
}

spec fn is_held(slot: Slot, choice: Int, now: Moment) -> Bool {
  slot.current is some(current)
    and current.choice == choice
    and current.stage is :held(until)
    and now < until
}

// The piece has a hold that hasn't lapsed, or an untried first choice with no free hold, and that
// costs no less to cancel than `terms`. A piece that has had a setback is left to the plan.
spec fn can_wait(slot: Slot, terms: Terms, now: Moment) -> Bool {
  if slot.current is some(current) {
    return is_held(slot, current.choice, now) and terms.cancel_fee <= current.deal.terms.cancel_fee
  }

  if slot.closed.is_empty() and slot.quotes.first() is some(:available(quoted)) {
    quoted.free_hold_seconds == 0 and terms.cancel_fee <= quoted.cancel_fee
  }
}

fn advance(ledger: Ledger, now: Moment, silent: Set<Int>) -> Move? {
  proved require ledger.given_up is none and is_intact(ledger.slots) and not ledger.is_booked()
  claim if result is some(:apply(:step(next))) { is_allowed(ledger, :step(next)) }

  // Nothing more is staked while any outcome is unknown.
  if ledger.slots.find_where(slot => slot.is_in_doubt()) is some(piece) {
    if silent.has(piece) { return none }

    // The confirm may never have arrived, and repeating it would stake its fee with a hold missing.
    // A release finds that out for free.
    if ledger.slots[piece].current is some(current)
        and current.stage is :confirming
        and ledger.slots.any(slot => slot.current is some(other) and has_lapsed(other, now)) {
      return step(:release, piece, current.choice)
    }

    // Nor is it repeated if an older record has it at too high a price, and the same goes for a
    // hold.
    if ledger.slots[piece].current is some(current)
        and current.stage is :holding | :confirming
        and plans.is_overpriced(ledger.slots[piece], current.choice, current.deal.terms) {
      return step(:release, piece, current.choice)
    }

    return :send(piece)
  }

  picks = (plans.plan(ledger) catch reason { return :apply(:give_up(reason)) }).picks
  for pick in picks {
    held = ledger.slots[pick.piece].current else continue
    if is_stale(held, pick, now) { return step(:release, pick.piece, held.choice) }
  }

  // The longest hold goes first, so that the shortest has the least time to run out.
  unheld = picks.filter(pick => pick.wants_hold and ledger.slots[pick.piece].current is none)
  if unheld.max_by(pick => pick.terms.free_hold_seconds) is some(pick) {
    return step(:hold, pick.piece, pick.choice)
  }

  // With nothing in doubt, all that's staked is owed. The first pick isn't the last unless it's the
  // only one, so its fee is part of the plan's peak.
  prove ledger.slots.sum(slot => cents_staked(slot)) == ledger.slots.sum(slot => cents_owed(slot))
  prove picks.size <= 1
    or ledger.slots.sum(slot => cents_owed(slot)) + picks[0].terms.cancel_fee.units
      <= ledger.bundle.limit.units
  prove every slot in ledger.slots {
    if slot.closed.is_empty() { not slot.skipped.has(0) }
  }

  prove every pick in picks {
    slot = ledger.slots[pick.piece]
    if slot.closed.is_empty() and slot.quotes.first() is some(:available(quoted)) {
      pick.choice == 0 and pick.terms == quoted
    }
  }

  prove every pick in picks { can_wait(ledger.slots[pick.piece], picks[0].terms, now) }
  step(:confirm, picks[0].piece, picks[0].choice)
}

// The hold has lapsed, or it's for a choice that the plan no longer uses.
fn is_stale(held: Reservation, pick: Pick, now: Moment) -> Bool {
  held.choice != pick.choice or has_lapsed(held, now)
}

fn has_lapsed(reservation: Reservation, now: Moment) -> Bool {
  reservation.stage is :held(until) and until <= now
}

// A piece whose supplier is silent doesn't hold up the others.
fn undo(ledger: Ledger, silent: Set<Int>) -> Move? {
  for piece, slot in ledger.slots {
    if silent.has(piece) { continue }
    current = slot.current else continue
    match current.stage {
      :holding | :held(_) | :confirming => return step(:release, piece, current.choice)
      :confirmed(_) => if ledger.may_cancel() { return step(:cancel, piece, current.choice) }
      :releasing | :withdrawing | :checking(_) | :canceling => return :send(piece)
      :canceled(_) | :revoked(_) => {}
    }
  }

  none
}

fn step(action: Action, piece: Size, choice: Size) -> Move {
  :apply(:step(Step { action, piece, choice }))
}
