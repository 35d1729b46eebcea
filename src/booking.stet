// Carries out the strategy's moves.
import ./ledger { Reply }
import ./record { Record }
import ./strategy
import ./suppliers { NoAnswer, Suppliers }

// Goes on until the trip is settled, or all that's left depends on the user or on calls that got no
// answer. Returns what went wrong with those. It fails if the record can't be saved.
pub fn drive(edit booking: Record, folder: Path, suppliers: Suppliers) -> List<Text> {
  claim if succeeds and result.is_empty() {
    booking.ledger.is_settled() or strategy.is_left_to_user(booking.ledger)
  }

  claim if succeeds { last record.save(saved, _) returned _ and saved == booking }
  claim before Suppliers.send(_, request) {
    if (old booking).ledger.given_up is not none { request.action is :release | :cancel }
  }

  claim before Suppliers.send(_, request) {
    last strategy.next_move(seen, _, _) returned some(:send(piece))
      and last record.save(saved, _) returned _
      and seen == saved.ledger
      and saved.request(piece) == request
  }

  // Only the user can call a trip off.
  claim if (old booking).ledger.given_up is none { booking.ledger.given_up != :called_off }

  var silent = Set<Int>(), problems = List<Text>()
  while strategy.next_move(booking.ledger, Clock.now(), silent) is some(move) {
    invariant silent.is_empty() or not problems.is_empty()
    invariant if (old booking).ledger.given_up is not none { booking.ledger.given_up is not none }
    invariant if (old booking).ledger.given_up is none { booking.ledger.given_up != :called_off }

    match move {
      :apply(event) => booking.apply(event) catch _ { never }
      :send(piece) => settle(edit booking, piece, folder, suppliers) catch NoAnswer(problem) {
        silent.add(piece)
        problems.push(problem.message)
      }
    }
  }

  record.save(booking, folder)
  problems
}

fn settle(edit booking: Record, piece: Size, folder: Path, suppliers: Suppliers) {
  request = booking.request(piece) else panic("only a piece that's in doubt is sent")

  // A call that an earlier run left in doubt is saved again too, as that run may have stopped
  // before its save was durable.
  record.save(booking, folder)
  answer = suppliers.send(request)
  booking.apply(:reply(Reply { piece, answer, at: Clock.now() })) catch _ {
    fail NoAnswer {
      message: "supplier {request.supplier}'s answer doesn't match the request to "
        + "{request.purpose()}, so ask them about the reference {request.reference}",
    }
  }
}
