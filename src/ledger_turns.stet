// Just which events a ledger accepts. Its other claims would all hold if it refused everything.
part of ledger

pub spec fn is_allowed(ledger: Ledger, event: Event) -> Bool {
  match event {
    :step(step) => is_step_allowed(ledger, step)
    :reply(reply) => {
      ledger.slots.get(reply.piece)?.current is some(current)
        and is_awaited(current, reply.answer)
        and if reply.answer is :canceled(_) { ledger.given_up is not none }
    }
    :give_up(reason) => {
      ledger.given_up is none
        and not is_whole(ledger.slots)
        and if reason is :no_choice_left(why) { why.piece < ledger.slots.size }
    }
  }
}

spec fn is_step_allowed(ledger: Ledger, step: Step) -> Bool {
  slot = ledger.slots.get(step.piece) else return false
  is_going_on = ledger.given_up is none
  current = slot.current else {
    terms = slot.offer(step.choice) else return false
    return is_going_on and step.choice < slot.quotes.size and match step.action {
      :hold => terms.free_hold_seconds > 0
      :confirm => may_stake(ledger, terms.cancel_fee)
      :release | :cancel => false
    }
  }

  current.choice == step.choice and match step.action {
    :hold => false
    :confirm => {
      is_going_on and current.stage is :held(_) and may_stake(ledger, current.deal.terms.cancel_fee)
    }
    :release => current.stage is :holding | :held(_) | :confirming
    :cancel => current.stage is :confirmed(_) and not is_going_on and cannot_be_whole(ledger.slots)
  }
}

// The fee is the last piece's, or it fits the limit along with all that's been staked.
spec fn may_stake(ledger: Ledger, fee: Money) -> Bool {
  ledger.slots.count(slot => not is_secured(slot)) == 1
    or ledger.slots.sum(slot => cents_staked(slot)) + fee.units <= ledger.trip.limit.units
}

pub spec fn cannot_be_whole(slots: [Slot]) -> Bool {
  any slot in slots {
    slot.current?.stage is not some(:confirming | :withdrawing | :confirmed(_))
  }
}

spec fn is_awaited(current: Reservation, answer: Answer) -> Bool {
  may_close(current.stage, answer) or match (current.stage, answer) {
    (:holding, :held(hold)) => hold.deal == current.deal
    (:confirming | :withdrawing, :confirmed(booking)) => booking.deal == current.deal
    (:canceling, :canceled(_)) => true
    else => false
  }
}

// Only a confirm raises the fees at risk. A cancel doesn't, as it waits until the trip can't be
// whole.
proof fn risk_after_step(slots: [Slot], step: Step, slot: Slot) {
  require step.piece < slots.size, follows(slots[step.piece], :step(step), slot)
  require if step.action is :cancel { cannot_be_whole(slots) }

  spec after = cents_at_risk(slots.with_item_at(step.piece, slot))
  claim if step.action is :confirm and slots.count(each => not is_secured(each)) != 1 {
    after == slots.sum(each => cents_staked(each)) + cents_staked(slot)
  } else {
    after == cents_at_risk(slots)
  }

  if step.action is :cancel and slots.count(each => not is_secured(each)) == 1 {
    prove every each in slots { cents_owed(each) == cents_staked(each) }
  }
}
