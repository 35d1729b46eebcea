// Just which events a ledger accepts. Its other claims would all hold if it refused everything.
part of ledger

pub spec fn is_allowed(ledger: Ledger, event: Event) -> Bool {
  match event {
    :step(step) => is_step_allowed(ledger, step)
    :reply(reply) => {
      ledger.slots.get(reply.piece)?.current is some(current) and is_awaited(current, reply.answer)
    }
    :give_up(reason) => {
      ledger.given_up is none
        and not is_whole(ledger.slots)
        and if reason is :no_choice_left(why) { why.piece < ledger.slots.size }
    }
    :recheck => not is_whole(ledger.slots)
    :pass_over(skip) => {
      ledger.given_up is none
        and is_intact(ledger.slots)
        and ledger.slots.get(skip.piece) is some(slot)
        and slot.current is none
        and slot.closed.last()?.reservation.choice == skip.choice
        and slot.offer(skip.choice) is not none
    }
  }
}

spec fn is_step_allowed(ledger: Ledger, step: Step) -> Bool {
  slot = ledger.slots.get(step.piece) else return false
  is_going_on = ledger.given_up is none and is_intact(ledger.slots)
  current = slot.current else {
    terms = slot.offer(step.choice) else return false
    return is_going_on and step.choice < slot.quotes.size and match step.action {
      :hold => terms.free_hold_seconds > 0
      :confirm => may_stake(ledger, terms.cancel_fee)
      :release | :cancel => false
    }
  }

  current.choice == step.choice and match step.action {
    :hold => false
    :confirm => {
      is_going_on and current.stage is :held(_) and may_stake(ledger, current.deal.terms.cancel_fee)
    }
    :release => current.stage is :holding | :held(_) | :confirming
    :cancel => {
      current.stage is :confirmed(_)
        and ledger.given_up is not none
        and cannot_be_whole(ledger.slots)
        and ledger.slots.sum(each => cents_staked(each)) <= ledger.bundle.limit.units
    }
  }
}

// Every check has been answered, and no piece has turned out to be canceled by someone else.
pub spec fn is_intact(slots: [Slot]) -> Bool {
  every slot in slots { not is_unchecked(slot) and not is_gone(slot) }
}

// The fee is the last piece's, or it fits the limit along with all that's been staked.
spec fn may_stake(ledger: Ledger, fee: Money) -> Bool {
  ledger.slots.count(slot => is_missing(slot)) == 1
    or ledger.slots.sum(slot => cents_staked(slot)) + fee.units <= ledger.bundle.limit.units
}

pub spec fn cannot_be_whole(slots: [Slot]) -> Bool {
  any slot in slots {
    slot.current?.stage is not some(:confirming | :withdrawing | :confirmed(_) | :checking(_))
  }
}

spec fn is_awaited(current: Reservation, answer: Answer) -> Bool {
  may_close(current.stage, answer) or match (current.stage, answer) {
    (:holding, :held(hold)) => hold.deal == current.deal
    (:confirming | :withdrawing | :checking(_), :confirmed(booking)) => booking.deal == current.deal
    (:confirming | :withdrawing | :checking(_) | :canceling, :canceled(_)) => true
    else => false
  }
}

// A cancel puts all that's staked at risk, and so does any confirm but the last.
proof fn risk_after_step(slots: [Slot], step: Step, slot: Slot) {
  require step.piece < slots.size, follows(slots[step.piece], :step(step), slot)

  spec after = cents_at_risk(slots.with_item_at(step.piece, slot))
  claim if step.action is :confirm and slots.count(each => is_missing(each)) != 1 {
    after == slots.sum(each => cents_staked(each)) + cents_staked(slot)
  } else if step.action is :cancel {
    after == slots.sum(each => cents_staked(each))
  } else {
    after == cents_at_risk(slots)
  }

  if step.action is :cancel and slots.count(each => is_missing(each)) == 0 {
    prove every each in slots { cents_owed(each) == cents_staked(each) }
  }
}
