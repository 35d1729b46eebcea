// Carries out the moves that come next.
import ./history { History, Place, has_one_draft, only_undoes, reply_in }
import ./ledger { Skip }
import ./moves
import ./record { Record }
import ./suppliers { NoAnswer, Suppliers }

// Goes on until the trip is settled, or all that's left depends on the user or on calls that got no
// answer. `tell` is given what went wrong with each of those. It fails if the record can't be
// saved.
pub fn drive(edit record: Record, folder: Path, suppliers: Suppliers, tell: fn(Str)) {
  claim if succeeds and settle never failed {
    record.history.is_settled() or moves.is_left_to_user(record.history)
  }

  claim if succeeds { last Record.save(saved, _) returned _ and saved == record }
  claim before Suppliers.send(_, request, _) {
    if only_undoes((old record).history) { request.action is :release | :cancel }
  }

  // The suppliers and the record's addresses for them stay as they were given.
  claim before Suppliers.send(asked, _, _) { identical(asked, suppliers) }
  claim before Record.save(saved, _) { saved.start == (old record).start }

  claim before Record.save(saved, _) {
    if has_one_draft((old record).history) { saved.history.draft == (old record).history.draft }
  }

  // It applies only the next move, or what a supplier has just answered. No proof needs this, but
  // it says more than main.stet does, whose claims cover only the steps and the answers.
  claim before Record.apply(latest, event) {
    if reply_in(event) is some((place, heard)) {
      last Suppliers.send(_, request, _) returned answer
        and answer == heard
        and latest.request(place) == request
    } else {
      event is :ledger(inner)
        and last moves.next(seen, _, _, _) returned move
        and seen == latest.history
        and move == :apply(inner)
    }
  }

  // A choice is passed over only if the user would skip it, and after its own hold or confirm has
  // gone unanswered in this run.
  claim before Record.apply(_, event) {
    if event is :ledger(:pass_over(skip)) { suppliers.skips_silent and went_unanswered(skip) }
  }

  // Only the user can call a trip off.
  claim if (old record).history.given_up() is none { record.history.given_up() != :called_off }

  var silent = Set<Place>(), skipping: Skip? = none
  while moves.next(record.history, Clock.now(), silent, skipping) is some(move) {
    invariant if settle never failed { silent.is_empty() and skipping is none }
    invariant if skipping is some(skip) { suppliers.skips_silent and went_unanswered(skip) }
    invariant if only_undoes((old record).history) { only_undoes(record.history) }
    invariant if has_one_draft((old record).history) {
      has_one_draft(record.history) and record.history.draft == (old record).history.draft
    }

    match move {
      :apply(event) => record.apply(:ledger(event)) catch _ { never }
      :send(place) => settle(edit record, place, folder, suppliers) catch NoAnswer(problem) {
        tell(problem.message)
        if suppliers.skips_silent and choice_asked_for(record.history, place) is some(skip) {
          skipping = skip
        } else {
          silent.add(place)
        }
      }
    }
  }

  record.save(folder)
}

spec fn went_unanswered(skip: Skip) -> Bool {
  any settle(record, place, _, _) failed NoAnswer(_) {
    place == :pending(skip.piece)
      and record.history.round?.ledger.slots.get(skip.piece)?.current is some(current)
      and current.choice == skip.choice
      and current.stage is :holding | :confirming
  }
}

// The choice that a hold or a confirm is in doubt for at that place, if there is one.
fn choice_asked_for(history: History, place: Place) -> Skip? {
  :pending(piece) = place else return none
  current = try history.entry(place)?.slot.current
  if current.stage is :holding | :confirming {
    Skip { piece, choice: current.choice }
  } else {
    none
  }
}

fn settle(edit record: Record, place: Place, folder: Path, suppliers: Suppliers) {
  request = record.request(place) else panic("only a piece that's in doubt is sent")

  // A call that an earlier run left in doubt is saved again too, as that run may have stopped
  // before its save was durable.
  record.save(folder)
  answer = suppliers.send(request, heard => record.history.awaits(place, heard))
  record.apply(place.hears(answer, Clock.now())) catch _ {
    fail NoAnswer {
      message: "supplier {request.supplier}'s answer doesn't match the request to "
        + "{request.purpose()}, so ask them about the reference {request.reference}",
    }
  }
}
