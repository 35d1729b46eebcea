// Carries out the moves that come next.
import ./history { Place, has_one_draft, only_undoes, reply_in }
import ./moves
import ./record { Record }
import ./suppliers { NoAnswer, Suppliers }

// Goes on until the trip is settled, or all that's left depends on the user or on calls that got no
// answer. Returns what went wrong with those. It fails if the record can't be saved.
pub fn drive(edit booking: Record, folder: Path, suppliers: Suppliers) -> List<Text> {
  claim if succeeds and result.is_empty() {
    booking.history.is_settled() or moves.is_left_to_user(booking.history)
  }

  claim if succeeds { last record.save(saved, _) returned _ and saved == booking }
  claim before Suppliers.send(_, request) {
    if only_undoes((old booking).history) { request.action is :release | :cancel }
  }

  claim before Suppliers.send(_, request) {
    last moves.next(seen, _, _) returned some(:send(place))
      and last record.save(saved, _) returned _
      and seen == saved.history
      and saved.request(place) == request
  }

  claim before record.save(saved, _) {
    if has_one_draft((old booking).history) { saved.history.draft == (old booking).history.draft }
  }

  // It applies only the next move, or what a supplier has just answered.
  claim before Record.apply(progress, event) {
    if reply_in(event) is some((place, heard)) {
      last Suppliers.send(_, request) returned answer
        and answer == heard
        and progress.request(place) == request
    } else {
      event is :ledger(inner)
        and last moves.next(seen, _, _) returned move
        and seen == progress.history
        and move == :apply(inner)
    }
  }

  // Only the user can call a trip off.
  claim if (old booking).history.given_up() is none { booking.history.given_up() != :called_off }

  var silent = Set<Place>(), problems = List<Text>()
  while moves.next(booking.history, Clock.now(), silent) is some(move) {
    invariant silent.is_empty() or not problems.is_empty()
    invariant if only_undoes((old booking).history) { only_undoes(booking.history) }
    invariant if has_one_draft((old booking).history) {
      has_one_draft(booking.history) and booking.history.draft == (old booking).history.draft
    }

    invariant if (old booking).history.given_up() is none {
      booking.history.given_up() != :called_off
    }

    match move {
      :apply(event) => booking.apply(:ledger(event)) catch _ { never }
      :send(place) => settle(edit booking, place, folder, suppliers) catch NoAnswer(problem) {
        silent.add(place)
        problems.push(problem.message)
      }
    }
  }

  record.save(booking, folder)
  problems
}

fn settle(edit booking: Record, place: Place, folder: Path, suppliers: Suppliers) {
  request = booking.request(place) else panic("only a piece that's in doubt is sent")

  // A call that an earlier run left in doubt is saved again too, as that run may have stopped
  // before its save was durable.
  record.save(booking, folder)
  answer = suppliers.send(request)
  booking.apply(place.hears(answer, Clock.now())) catch _ {
    fail NoAnswer {
      message: "supplier {request.supplier}'s answer doesn't match the request to "
        + "{request.purpose()}, so ask them about the reference {request.reference}",
    }
  }
}
