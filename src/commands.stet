// The steps that the commands share. Each command but `status` has a file of its own in commands/.
part commands/plan, commands/book, commands/cancel, commands/change, commands/cancel_all

import io
import json
import uuid
import ./booking
import ./changes
import ./console { BadInput, Exit, Unsaved, complain, print, warn }
import ./history { Change, History, is_open, only_undoes }
import ./ledger { Ledger, Reason, cannot_be_whole, is_secured }
import ./options { Command, Paying, Resuming }
import ./plans { Plan }
import ./protocol { Quote, has_passed_over }
import ./record { Record, Start }
import ./report
import ./supplier_settings
import ./suppliers { NoAnswer, Suppliers }
import ./trip { Draft, Money, SupplierId, Trip, is_all_of, is_as_drafted }

pub fn run(command: Command) -> Exit {
  match command {
    :plan(folder, skipping) => plan_trip(folder.path(), skipping.skip_silent)
    :book(folder, resuming, skipping) => book_trip(folder.path(), resuming, skipping.skip_silent)
    :cancel(folder, resuming) => cancel_trip(folder.path(), resuming)
    :change(folder, paying, skipping) => change_trip(folder.path(), paying, skipping.skip_silent)
    :cancel_all(folder, paying) => cancel_all(folder.path(), paying)
    :status(folder) => show(load_begun(folder.path())).exit
  }
}

// ## The trip's folder

fn lock(folder: Path) -> io.Lock {
  io.lock("{folder}/", wait: 0s) catch e {
    message = if e.reason is :busy { "another run is working on this trip" } else { "{e}" }
    fail BadInput { message }
  }
}

fn read_draft(folder: Path) -> Draft {
  claim if succeeds {
    any io.read(_, _) returned source { json.decode_strict<Draft>(source) == result }
  }

  source = io.read("{folder}/trip.json") catch e { fail BadInput { message: "{e}" } }
  json.decode_strict<Draft>(source) catch e { fail BadInput { message: "trip.json: {e}" } }
}

fn check_draft(draft: Draft) -> Trip {
  Trip(draft) catch e { fail BadInput { message: "trip.json: {e.message}" } }
}

fn load_begun(folder: Path) -> Record {
  Record.load(folder)
    else fail BadInput { message: "there's no record.json, so no booking has begun" }
}

// What the user has decided counts only once it's saved, so until then no report may show it.
fn save_decision(record: Record, folder: Path, meanwhile: Str, command: Str) {
  record.save(folder) catch e {
    advice = "{meanwhile} until you mend that and run `{command}` again"
    fail Unsaved { message: "can't save the record, and {advice}: {e}" }
  }
}

// ## Going on from the record

// Makes an earlier run's record ready to go on from, if a booking or a change is unfinished.
fn resumed(take earlier: Record, suppliers: Suppliers, resuming: Resuming) -> Record {
  var record = earlier
  if not record.history.is_booking() and not record.history.is_changing() { return record }

  supplier_settings.adopt_or_refuse(edit record, suppliers, resuming.same_account)
  recheck(edit record)
  record
}

// Confirmed pieces have to be checked, unless they're about to be canceled anyway.
fn recheck(edit record: Record) {
  claim has_to_ask_again(record.history)
  claim record.history.given_up() is none
    or record.history.given_up() == (old record).history.given_up()

  if record.history.round is some(round)
      and not round.ledger.may_cancel()
      and round.ledger.slots.any(slot => slot.is_confirmed()) {
    record.apply(:ledger(:recheck)) catch _ { never }
  }

  if not record.history.booked.is_empty() {
    record.apply(:recheck) catch _ { never }
  }
}

// No piece counts as confirmed, unless the round has been given up and can never be whole.
pub spec fn has_to_ask_again(history: History) -> Bool {
  (every entry in history.booked { not is_secured(entry.slot) })
    and if history.round is some(round) {
      (round.ledger.given_up is not none and cannot_be_whole(round.ledger.slots))
        or every slot in round.ledger.slots { not is_secured(slot) }
    }
}

// Goes on with the booking if it's unfinished, and shows how it stands.
fn finish(take record: Record, folder: Path, suppliers: Suppliers) -> Standing {
  if record.history.is_booking() { go_on(edit record, folder, suppliers) }
  show(record)
}

fn go_on(edit record: Record, folder: Path, suppliers: Suppliers) {
  booking.drive(edit record, folder, suppliers, warn) catch e {
    print(report.outcome(record))
    fail Unsaved { message: "can't save the record, so mend that and run this again: {e}" }
  }
}

// How a trip or a change stands. `exit` is for the commands that want it booked, and for `status`.
table Standing | exit: Exit {
  booked       | :done
  undone       | :refused
  unsettled    | :unsettled
}

fn show(record: Record) -> Standing {
  claim (result.exit is :done) == record.history.is_booked()

  // A trip is said to have fallen through only if nothing is held, confirmed or in doubt.
  claim if result.exit is :refused {
    every number: Int { not is_open(record.history, number) }
  }

  // The proof of main.stet's claims on what's shown needs this.
  claim before report.change_account(shown) { shown == record }

  print(report.outcome(record))
  history = record.history
  if history.is_booked() { :booked } else if history.is_undone() { :undone } else { :unsettled }
}
