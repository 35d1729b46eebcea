// wholetrip COMMAND FOLDER
//
// Books the trip that FOLDER/trip.json describes, all of it or none, and later changes or cancels
// it. This file has the rules that every command has to keep, and commands.stet has the commands.
import cli
import io
import ./booking
import ./commands { could_be_booked, has_to_ask_again }
import ./console { BadInput, Unsaved, complain }
import ./history { History, reply_in }
import ./ledger { Reason }
import ./moves
import ./options { Options }
import ./protocol { has_passed_over }
import ./record { Record, Unreadable }
import ./report
import ./supplier_settings { has_addresses_of }
import ./suppliers { NoAnswer, Suppliers, UnknownItem }

// The history hears only what a supplier has just answered to that piece's own request.
claim before Record.apply(record, event) {
  if reply_in(event) is some((place, heard)) {
    last Suppliers.send(_, request, _) returned answer
      and answer == heard
      and record.request(place) == request
  }
}

// Every step is the strategy's move for the ledger as it stands, so the order is the strategy's.
claim before Record.apply(record, event) {
  if event is :ledger(inner) and inner is :step(_) {
    last moves.next(seen, _, _, _) returned move
      and seen == record.history
      and move == :apply(inner)
  }
}

// So is every hold, confirm, release and cancel, even one that an earlier run left in doubt. A
// history has accepted it, and has just been saved with it in doubt. Quotes are the only other
// calls.
claim before Suppliers.send(_, request, _) {
  last moves.next(seen, _, _, _) returned some(:send(place))
    and last Record.save(saved, _) returned _
    and seen == saved.history
    and saved.request(place) == request
}

// Those calls go to the addresses in the record.
claim before booking.drive(record, _, suppliers, _) { has_addresses_of(record, suppliers) }

// While a trip could still become whole, a run takes no piece as confirmed on an earlier run's
// word. So the run that makes it whole has heard from the supplier of every piece.
claim before booking.drive(record, _, _, _) {
  booking.drive returned _ or has_to_ask_again(record.history)
}

// Only `change` and `cancel-all` accept fees, and for no more than the command line gives. A change
// is for what trip.json says now.
claim before Record.apply(_, event) {
  if event is :change(change) {
    last commands.read_draft(_) returned draft
      and change.draft == draft
      and any cli.read<Options>(_, _, _, _, _) returned given {
        given.command is :change(_, paying, _) and change.accepted <= (paying.accept_fees else 0)
      }
  }
}

claim before Record.apply(_, event) {
  if event is :cancel_all(amount) {
    any cli.read<Options>(_, _, _, _, _) returned given {
      given.command is :cancel_all(_, paying) and paying.accept_fees == amount
    }
  }
}

// A run without --skip-silent passes over no choice, whether it's among the quotes or later.
claim before Suppliers.quote_all(suppliers, _, _) {
  if suppliers.skips_silent { is_told_to_skip() }
}

claim before Record.new(start, _) {
  if has_passed_over(start.quotes) { is_told_to_skip() }
}

claim before Record.apply(_, event) {
  if event is :ledger(:pass_over(_))
      or (event is :change(change) and has_passed_over(change.quotes)) {
    is_told_to_skip()
  }
}

spec fn is_told_to_skip() -> Bool {
  any cli.read<Options>(_, _, _, _, _) returned given {
    given.command is :plan(_, skipping) | :book(_, _, skipping) | :change(_, _, skipping)
      and skipping.skip_silent
  }
}

// A booking or a change begins only if it could be booked without what was passed over.
claim before Record.new(start, _) {
  could_be_booked(start.draft.max_cancellation_fees, start.quotes)
}

claim before Record.apply(_, event) {
  if event is :change(change) and has_passed_over(change.quotes) {
    could_be_booked(change.draft.max_cancellation_fees, change.quotes)
  }
}

// Only `first_plan` can refuse one, and it never does while a quote is missing.
claim before report.refusal(_, _) { commands.first_plan failed Reason(_) }
claim before report.refused_change(_, _) { commands.first_plan failed Reason(_) }

// Nobody is told that they've called a trip off until record.json says so. Until then, `book` would
// go on and book it.
claim before report.outcome(shown) { is_call_off_saved(shown.history) }
claim before report.change_account(shown) { is_call_off_saved(shown.history) }

spec fn is_call_off_saved(history: History) -> Bool {
  if history.given_up() is some(:called_off) {
    (any Record.load(_) returned some(loaded) { loaded.history.given_up() is not none })
      or any Record.save(saved, _) returned _ { saved.history.given_up() is not none }
  }
}

// Nobody is shown a plan, or told that nothing was reserved, unless there's no record of a booking.
claim before report.plan(_, _) { last io.exists(_) returned false }

claim before report.refusal(_, _) {
  (last io.exists(_) returned false) or last Record.load(_) returned none
}

claim never uses network except [Suppliers.quote_all, Suppliers.send]
claim never uses files except [files.read, io.lock, Record.save]

fn main() -> u8 {
  given = cli.read<Options>("wholetrip") catch e { return cli.report(e) }
  exit = commands.run(given.command) catch e {
    match e {
      BadInput(problem) => complain(:bad_input, problem.message)
      Unreadable(problem) => complain(:bad_input, problem.message)
      UnknownItem(unknown) => {
        advice = "Check trip.json, and the supplier's address"
        complain(:bad_input, "supplier {unknown.supplier} has no item {unknown.item}. {advice}.")
      }
      Unsaved(problem) => complain(:unsettled, problem.message)
      NoAnswer(problem) => complain(:unsettled, "{problem.message}. Nothing was reserved.")
    }
  }

  exit.code
}
