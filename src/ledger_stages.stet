// How a reservation may change, for the ledger's claims. It follows the table in SUPPLIERS.md, and
// calls none of the code that those claims check.
part of ledger

pub spec fn is_about(event: Event, piece: Int, slot: Slot) -> Bool {
  match event {
    :step(step) => step.piece == piece
    :reply(reply) => reply.piece == piece
    :recheck => is_secured(slot)
    :pass_over(skip) => skip.piece == piece
    :give_up(_) => false
  }
}

// An event that's about a piece opens its reservation, moves it to another stage, or closes it.
// Or it passes over a choice while there's no reservation, and nothing undoes that.
pub spec fn follows(was: Slot, event: Event, now: Slot) -> Bool {
  if event is :pass_over(skip) {
    return was.current is none
      and now.current is none
      and now.quotes == was.quotes
      and now.closed == was.closed
      and now.skipped == was.skipped + [Int(skip.choice)]
  }

  now.quotes == was.quotes
    and now.skipped == was.skipped
    and (opens(was, event, now) or goes_on(was, event, now) or closes(was, event, now))
}

spec fn opens(was: Slot, event: Event, now: Slot) -> Bool {
  (none, :step(step), some(opened)) = (was.current, event, now.current) else return false
  now.closed == was.closed
    and (step.action, opened.stage) is (:hold, :holding) | (:confirm, :confirming)
}

spec fn goes_on(was: Slot, event: Event, now: Slot) -> Bool {
  (some(before), some(after)) = (was.current, now.current) else return false
  now.closed == was.closed and is_same(before, after) and match event {
    :step(step) => may_ask(before.stage, step.action, after.stage)
    :reply(reply) => may_learn(before, reply, after.stage)
    :recheck => before.stage is :confirmed(booking) and after.stage == :checking(booking)
    :give_up(_) | :pass_over(_) => false
  }
}

// The supplier has said that the reservation is over, and the ledger keeps what it said.
spec fn closes(was: Slot, event: Event, now: Slot) -> Bool {
  (some(reservation), :reply(reply), none) = (was.current, event, now.current) else return false
  may_close(reservation.stage, reply.answer)
    and now.closed == was.closed + [Closed { reservation, answer: reply.answer }]
}

pub spec fn is_same(was: Reservation, now: Reservation) -> Bool {
  now.number == was.number and now.choice == was.choice and now.deal == was.deal
}

spec fn may_ask(before: Stage, action: Action, after: Stage) -> Bool {
  match before {
    :holding => action is :release and after is :releasing
    :held(_) => (action, after) is (:confirm, :confirming) | (:release, :releasing)
    :confirming => action is :release and after is :withdrawing
    :confirmed(_) => action is :cancel and after is :canceling
    :releasing | :withdrawing | :checking(_) | :canceling | :canceled(_) | :revoked(_) => false
  }
}

// Only the supplier's own word, for the very deal that was asked for, says that a step worked.
spec fn may_learn(before: Reservation, reply: Reply, after: Stage) -> Bool {
  match reply.answer {
    :held(hold) => {
      before.stage is :holding
        and hold.deal == before.deal
        and after == :held(reply.at + Duration.from_seconds(hold.seconds_left))
    }
    :confirmed(booking) => {
      before.stage is :confirming | :withdrawing | :checking(_)
        and booking.deal == before.deal
        and after == :confirmed(booking)
    }
    :canceled(charge) => match before.stage {
      :canceling => after == :canceled(charge.fee)
      // Someone else did that, since we hadn't asked.
      :confirming | :withdrawing | :checking(_) => after == :revoked(charge.fee)
      else => false
    }
    :sold_out | :declined | :terms_changed(_) | :expired | :released => false
  }
}

// Only a reservation that's in doubt, and was never known to be confirmed, can be closed.
spec fn may_close(stage: Stage, answer: Answer) -> Bool {
  match answer {
    :sold_out | :declined | :terms_changed(_) | :expired | :released => {
      stage is :holding | :releasing | :confirming | :withdrawing
    }
    :held(_) | :confirmed(_) | :canceled(_) => false
  }
}

spec fn was_confirmed(stage: Stage) -> Bool {
  stage is :confirmed(_) | :checking(_) | :canceling | :canceled(_) | :revoked(_)
}

pub proof fn checks_neither_reserve_nor_cancel(booking: Booking) {
  claim in_doubt(:checking(booking)) is some(:release)
}

// The twin of `Slot.is_confirmed`. Its supplier has confirmed it, and hasn't been asked to cancel.
pub spec fn is_secured(slot: Slot) -> Bool { slot.current?.stage is some(:confirmed(_)) }

// The twin of `Slot.is_being_checked`. It was confirmed, and its supplier has yet to say so again.
pub spec fn is_unchecked(slot: Slot) -> Bool { slot.current?.stage is some(:checking(_)) }

// The twin of `Slot.is_revoked`. Someone else has canceled it.
pub spec fn is_gone(slot: Slot) -> Bool { slot.current?.stage is some(:revoked(_)) }

pub spec fn is_being_undone(slot: Slot) -> Bool {
  slot.current?.stage is some(:canceling | :canceled(_))
}
