// What to do next, given all that's happened. This only proposes, and the ledger has the last word.
import ./ledger { Event, Ledger, Reservation, Step, in_doubt }
import ./plans { Pick }
import ./protocol { Action }

// `send` asks the supplier for the action that's in doubt for that piece.
pub type Move = apply(Event) | send(piece: Size)

// Returns none when there's nothing more to do in this run. `silent` has the pieces whose calls
// have gone unanswered in it.
pub fn next_move(ledger: Ledger, now: Moment, silent: Set<Int>) -> Move? {
  if ledger.is_booked() { return none }
  if ledger.given_up is none { advance(ledger, now, silent) } else { undo(ledger, silent) }
}

fn advance(ledger: Ledger, now: Moment, silent: Set<Int>) -> Move? {
  // Nothing more is staked while any outcome is unknown.
  if ledger.slots.find_where(slot => slot.is_in_doubt()) is some(piece) {
    return if silent.has(piece) { none } else { :send(piece) }
  }

  picks = (plans.plan(ledger) catch reason { return :apply(:give_up(reason)) }).picks
  for pick in picks {
    held = ledger.slots[pick.piece].current else continue
    if is_stale(held, pick, now) { return step(:release, pick.piece, held.choice) }
  }

  // The longest hold goes first, so that the shortest has the least time to run out.
  unheld = picks.filter(pick => pick.wants_hold and ledger.slots[pick.piece].current is none)
  if unheld.max_by(pick => pick.terms.free_hold_seconds) is some(pick) {
    return step(:hold, pick.piece, pick.choice)
  }

  step(:confirm, picks[0].piece, picks[0].choice)
}

// The hold has lapsed, or it's for an alternative that the plan no longer uses.
fn is_stale(held: Reservation, pick: Pick, now: Moment) -> Bool {
  held.choice != pick.choice or (held.stage is :held(until) and until <= now)
}

// A piece whose supplier is silent doesn't hold up the others.
fn undo(ledger: Ledger, silent: Set<Int>) -> Move? {
  for piece, slot in ledger.slots {
    if silent.has(piece) { continue }
    current = slot.current else continue
    match current.stage {
      :holding | :held(_) | :confirming => return step(:release, piece, current.choice)
      :confirmed(_) => if ledger.may_cancel() { return step(:cancel, piece, current.choice) }
      :releasing | :withdrawing | :canceling => return :send(piece)
      :canceled(_) => {}
    }
  }

  none
}

fn step(action: Action, piece: Size, choice: Size) -> Move {
  :apply(:step(Step { action, piece, choice }))
}
