// wholetrip COMMAND FOLDER
//
// Books the trip that FOLDER/trip.json describes, all of it or none, and later changes or cancels
// it.
import cli
import io
import json
import uuid
import ./booking
import ./changes
import ./console { BadInput, Exit, Unsaved, complain, print, warn }
import ./history { Change, History, Place, is_open, only_undoes, reply_in }
import ./ledger { Ledger, Reason, cannot_be_whole, is_secured }
import ./moves
import ./options { Command, Options, Paying, Resuming }
import ./plans { Plan }
import ./protocol { Quote, has_passed_over }
import ./record { Record, Start, Unreadable }
import ./report
import ./supplier_settings { has_addresses_of }
import ./suppliers { NoAnswer, Suppliers, UnknownItem }
import ./trip { Draft, Money, SupplierId, Trip, is_all_of, is_as_drafted }

// Every hold, confirm, release and cancel is one that a history has accepted, and that has just
// been saved as in doubt. Quotes are the only other calls.
claim before Suppliers.send(_, request, _) {
  last Record.save(saved, _) returned _ and any place: Place { saved.request(place) == request }
}

// The history hears only what a supplier has just answered to that piece's own request.
claim before Record.apply(record, event) {
  if reply_in(event) is some((place, heard)) {
    last Suppliers.send(_, request, _) returned answer
      and answer == heard
      and record.request(place) == request
  }
}

// Every step is the strategy's move for the ledger as it stands, so the order is the strategy's.
claim before Record.apply(record, event) {
  if event is :ledger(inner) and inner is :step(_) {
    last moves.next(seen, _, _, _) returned move
      and seen == record.history
      and move == :apply(inner)
  }
}

// So is every request, even one that an earlier run left in doubt.
claim before Suppliers.send(_, request, _) {
  last moves.next(seen, _, _, _) returned some(:send(place))
    and last Record.save(saved, _) returned _
    and seen == saved.history
    and saved.request(place) == request
}

// Those calls go to the addresses in the record.
claim before booking.drive(record, _, suppliers, _) { has_addresses_of(record, suppliers) }

// While a trip could still become whole, a run takes no piece as confirmed on an earlier run's
// word. So the run that makes it whole has heard from the supplier of every piece.
claim before booking.drive(record, _, _, _) {
  booking.drive returned _ or has_to_ask_again(record.history)
}

spec fn has_to_ask_again(history: History) -> Bool {
  (every entry in history.booked { not is_secured(entry.slot) })
    and if history.round is some(round) {
      (round.ledger.given_up is not none and cannot_be_whole(round.ledger.slots))
        or every slot in round.ledger.slots { not is_secured(slot) }
    }
}

// Only `change` and `cancel-all` accept fees, and for no more than the command line gives. A change
// is for what trip.json says now.
claim before Record.apply(_, event) {
  if event is :change(change) {
    last read_draft(_) returned draft
      and change.draft == draft
      and any cli.read<Options>(_, _, _, _, _) returned given {
        given.command is :change(_, paying, _) and change.accepted <= (paying.accept_fees else 0)
      }
  }
}

claim before Record.apply(_, event) {
  if event is :cancel_all(amount) {
    any cli.read<Options>(_, _, _, _, _) returned given {
      given.command is :cancel_all(_, paying) and paying.accept_fees == amount
    }
  }
}

// A run without --skip-silent passes over no choice, whether it's among the quotes or later.
claim before Suppliers.quote_all(suppliers, _, _) {
  if suppliers.skips_silent { is_told_to_skip() }
}

claim before Record.new(start, _) {
  if has_passed_over(start.quotes) { is_told_to_skip() }
}

claim before Record.apply(_, event) {
  if event is :ledger(:pass_over(_))
      or (event is :change(change) and has_passed_over(change.quotes)) {
    is_told_to_skip()
  }
}

spec fn is_told_to_skip() -> Bool {
  any cli.read<Options>(_, _, _, _, _) returned given {
    given.command is :plan(_, skipping) | :book(_, _, skipping) | :change(_, _, skipping)
      and skipping.skip_silent
  }
}

// A booking or a change begins only if it could be booked without what was passed over.
claim before Record.new(start, _) {
  could_be_booked(start.draft.max_cancellation_fees, start.quotes)
}

claim before Record.apply(_, event) {
  if event is :change(change) and has_passed_over(change.quotes) {
    could_be_booked(change.draft.max_cancellation_fees, change.quotes)
  }
}

spec fn could_be_booked(limit: Money, quotes: [List<Quote>]) -> Bool {
  any plans.plan(quoted) returned _ {
    quoted.bundle.limit == limit and quoted.slots.map(slot => slot.quotes) == quotes
  }
}

// Only `first_plan` can refuse one, and it never does while a quote is missing.
claim before report.refusal(_, _) { first_plan failed Reason(_) }
claim before report.refused_change(_, _) { first_plan failed Reason(_) }

// Nobody is told that they've called a trip off until record.json says so. Until then, `book` would
// go on and book it.
claim before report.outcome(shown) { is_call_off_saved(shown.history) }
claim before report.change_account(shown) { is_call_off_saved(shown.history) }

spec fn is_call_off_saved(history: History) -> Bool {
  if history.given_up() is some(:called_off) {
    (any Record.load(_) returned some(loaded) { loaded.history.given_up() is not none })
      or any Record.save(saved, _) returned _ { saved.history.given_up() is not none }
  }
}

// Nobody is shown a plan, or told that nothing was reserved, unless there's no record of a booking.
claim before report.plan(_, _) { last io.exists(_) returned false }

claim before report.refusal(_, _) {
  (last io.exists(_) returned false) or last Record.load(_) returned none
}

claim never uses network except [Suppliers.quote_all, Suppliers.send]
claim never uses files except [files.read, io.lock, Record.save]

fn read_draft(folder: Path) -> Draft {
  claim if succeeds {
    any io.read(_, _) returned source { json.decode_strict<Draft>(source) == result }
  }

  source = io.read("{folder}/trip.json") catch e { fail BadInput { message: "{e}" } }
  json.decode_strict<Draft>(source) catch e { fail BadInput { message: "trip.json: {e}" } }
}

fn check_draft(draft: Draft) -> Trip {
  Trip(draft) catch e { fail BadInput { message: "trip.json: {e.message}" } }
}

// Fails with the reason if the pieces can't be booked. But that isn't known if a quote is missing,
// so then it fails with `NoAnswer`.
fn first_plan(ledger: Ledger) -> Plan {
  // Nobody is told that a trip can't be booked when a silent supplier might have had what it needs.
  claim if fails Reason(_) {
    every slot in ledger.slots {
      every quote in slot.quotes { quote is not :passed_over }
    }
  }

  plans.plan(ledger) catch reason {
    silent = SupplierId.all.filter(supplier => was_silent(ledger, supplier))
    if silent.is_empty() { fail reason }
    fail NoAnswer { message: report.no_way_around(ledger.bundle, silent, reason) }
  }
}

fn was_silent(ledger: Ledger, supplier: SupplierId) -> Bool {
  for at, piece in ledger.bundle.pieces {
    for rank, choice in piece.choices {
      if choice.supplier == supplier and ledger.slots[at].is_passed_over(rank) { return true }
    }
  }

  false
}

fn plan_trip(folder: Path, skips_silent: Bool) -> Exit {
  claim Suppliers.send never called and Record.save never called
  claim before plans.plan(ledger) {
    last read_draft(_) returned draft and is_all_of(ledger.bundle, draft)
  }

  has_begun = io.exists("{folder}/record.json") catch e { fail BadInput { message: "{e}" } }
  if has_begun {
    fail BadInput { message: "a booking has begun, so run `wholetrip status` to see how it stands" }
  }

  bundle = check_draft(read_draft(folder)).bundle()
  quotes = supplier_settings.connect(skips_silent).quote_all(bundle, warn)
  quoted = Ledger(bundle, quotes)
  planned = first_plan(quoted) catch Reason(reason) {
    print(report.refusal(bundle, reason))
    return :refused
  }

  print(report.plan(bundle, planned) + report.along_the_way(quoted))
  :done
}

fn book_trip(folder: Path, resuming: Resuming, skips_silent: Bool) -> Exit {
  // Whether it's new or goes on from an earlier run, the booking is for what trip.json says now.
  claim before Record.save(saved, _) {
    last read_draft(_) returned draft and is_as_drafted(saved.history.trip, draft)
  }

  // A new booking begins only if there's no record of an earlier one, and none can be under way.
  claim before Record.new(_, _) { last Record.load(_) returned none }
  claim before Record.load(_) { io.lock returned _ }
  claim before Record.new(start, _) {
    could_be_booked(start.draft.max_cancellation_fees, start.quotes)
      and if has_passed_over(start.quotes) { skips_silent }
  }

  _lock = lock(folder)
  draft = read_draft(folder)
  suppliers = supplier_settings.connect(skips_silent)
  if Record.load(folder) is some(earlier) {
    if earlier.history.is_changing() {
      fail BadInput { message: "a change is unfinished, so run `wholetrip change` to go on" }
    }

    if earlier.history.draft != draft {
      advice = if earlier.history.may_change() { ", so run `wholetrip change`" } else { "" }
      fail BadInput {
        message: "trip.json has changed since the booking in record.json began{advice}",
      }
    }

    return finish(resumed(earlier, suppliers, resuming), folder, suppliers)
  }

  // A trip that's refused here leaves no record, so the user can edit it and try again.
  trip = check_draft(draft)
  bundle = trip.bundle()
  quotes = suppliers.quote_all(bundle, warn)
  _ = first_plan(Ledger(bundle, quotes)) catch Reason(reason) {
    print(report.refusal(bundle, reason))
    return :refused
  }

  id = "{uuid.v4(Random.bytes(16))}"
  start = Start { id, contacts: suppliers.contacts(id), draft, quotes }
  finish(Record(start, History(draft, trip, quotes)), folder, suppliers)
}

// If the last confirm turns out to have gone through, the trip is whole, and it stays booked.
fn cancel_trip(folder: Path, resuming: Resuming) -> Exit {
  claim before Suppliers.send(_, request, _) { request.action is :release | :cancel }
  claim before Record.load(_) { io.lock returned _ }

  _lock = lock(folder)
  earlier = load_begun(folder)
  suppliers = supplier_settings.connect()
  var record = resumed(earlier, suppliers, resuming)
  is_change = record.history.is_changing()
  if record.history.is_booking() and record.history.given_up() is none {
    record.apply(:ledger(:give_up(:called_off))) catch _ { never }
    what = if is_change { "the change isn't called off" } else { "the trip isn't called off" }
    save_decision(record, folder, what, "cancel")
  }

  // From here on there's nothing left to reserve.
  prove only_undoes(record.history)
  if is_change {
    has_round = record.history.is_booking()
    go_on(edit record, folder, suppliers)
    shown = if has_round { show_change(record) } else { show(record) }
    if shown is :refused { return :done }
    if record.history.is_changing() { return :unsettled }
    return complain(:refused, "the new pieces were all confirmed, so the change has been finished")
  }

  match finish(record, folder, suppliers) {
    :done => complain(:refused, "the trip is booked, so only `wholetrip cancel-all` cancels it")
    :refused => :done
    other => other
  }
}

fn change_trip(folder: Path, paying: Paying, skips_silent: Bool) -> Exit {
  claim before Record.load(_) { io.lock returned _ }

  _lock = lock(folder)
  var record = load_begun(folder)
  (draft, edited) = read_edit(folder, record.history)
  suppliers = supplier_settings.connect(skips_silent)
  supplier_settings.adopt_or_refuse(edit record, suppliers, paying.same_account)
  is_unfinished = not record.history.may_change()
  recheck(edit record)
  go_on(edit record, folder, suppliers)
  if is_unfinished { return show_change(record) }
  if record.history.is_checking() {
    if not record.history.is_booked() { print(report.outcome(record)) }
    return complain(
      :unsettled,
      "nothing was changed, since not every booked piece could be checked",
    )
  }

  change = propose(record.history, draft, edited, suppliers, paying) else return :refused
  record.apply(:change(change)) catch _ { panic("the change has passed the same tests") }
  save_decision(record, folder, "the change doesn't begin", "change")
  go_on(edit record, folder, suppliers)
  show_change(record)
}

// Returns none, and says why, if the new pieces can't be booked or the fees aren't accepted.
fn propose(
  history: History,
  draft: Draft,
  edited: Trip,
  suppliers: Suppliers,
  paying: Paying,
) -> Change? {
  claim if succeeds and result is some(change) {
    change.draft == draft and change.accepted <= (paying.accept_fees else 0)
  }

  claim if succeeds and result is some(change) and has_passed_over(change.quotes) {
    suppliers.skips_silent and could_be_booked(edited.limit, change.quotes)
  }

  difference = changes.compare(history.booked, edited)
  if difference.is_empty() { return Change { draft, quotes: [], accepted: 0 } }

  quotes = suppliers.quote_all(difference.added, warn)
  quoted = Ledger(difference.added, quotes)
  planned = first_plan(quoted) catch Reason(reason) {
    print(report.refused_change(difference.added, reason))
    return none
  }

  if paying.accept_fees is some(accepted) and accepted >= difference.fees(history.booked) {
    return Change { draft, quotes, accepted }
  }

  print(report.preview(history, edited, difference, planned) + report.along_the_way(quoted))
  none
}

// Shows how the change that this run worked on has turned out.
fn show_change(record: Record) -> Exit {
  if record.history.given_up() is none or record.history.is_booking() { return show(record) }

  print(report.change_account(record))
  :refused
}

// Reads trip.json, and fails unless the trip can be changed to that.
fn read_edit(folder: Path, history: History) -> (Draft, Trip) {
  claim if succeeds { result.1.limit == result.0.max_cancellation_fees }

  match history.phase {
    :unbooked => fail BadInput {
      message: "the trip was never booked whole, so it can't be changed",
    }
    :ending => fail BadInput {
      message: "`wholetrip cancel-all` has begun, so the trip can't be changed",
    }
    :standing | :finishing => {}
  }

  draft = read_draft(folder)
  edited = check_draft(draft)
  if edited.currency != history.trip.currency {
    fail BadInput { message: "trip.json: the currency has to stay {history.trip.currency}" }
  }

  if not history.may_change() and draft != history.wanted() {
    fail BadInput {
      message: "trip.json has changed since the unfinished change began. "
        + "Put it back, or run `wholetrip cancel`.",
    }
  }

  (draft, edited)
}

fn cancel_all(folder: Path, paying: Paying) -> Exit {
  claim before Suppliers.send(_, request, _) { request.action is :release | :cancel }
  claim before Record.load(_) { io.lock returned _ }

  _lock = lock(folder)
  var record = load_begun(folder)
  is_new = record.history.phase is not :ending
  if is_new {
    fees = record.history.fees_to_end()
    if paying.accept_fees is some(accepted) and accepted >= fees {
      record.apply(:cancel_all(accepted)) catch _ { never }
    } else {
      print([report.fees_to_accept(record.history.trip.currency, fees)])
      return :refused
    }
  }

  suppliers = supplier_settings.connect()
  if is_new or not record.history.is_settled() {
    supplier_settings.adopt_or_refuse(edit record, suppliers, paying.same_account)
    if is_new {
      save_decision(record, folder, "the trip isn't canceled", "cancel-all")
    }

    go_on(edit record, folder, suppliers)
  }

  if show(record) is :refused { :done } else { :unsettled }
}

// What the user has decided counts only once it's saved, so until then no report may show it.
fn save_decision(record: Record, folder: Path, meanwhile: Str, command: Str) {
  record.save(folder) catch e {
    advice = "{meanwhile} until you mend that and run `{command}` again"
    fail Unsaved { message: "can't save the record, and {advice}: {e}" }
  }
}

fn load_begun(folder: Path) -> Record {
  Record.load(folder)
    else fail BadInput { message: "there's no record.json, so no booking has begun" }
}

fn lock(folder: Path) -> io.Lock {
  io.lock("{folder}/", wait: 0s) catch e {
    message = if e.reason is :busy { "another run is working on this trip" } else { "{e}" }
    fail BadInput { message }
  }
}

// Makes an earlier run's record ready to go on from, if a booking or a change is unfinished.
fn resumed(take earlier: Record, suppliers: Suppliers, resuming: Resuming) -> Record {
  var record = earlier
  if not record.history.is_booking() and not record.history.is_changing() { return record }

  supplier_settings.adopt_or_refuse(edit record, suppliers, resuming.same_account)
  recheck(edit record)
  record
}

// Confirmed pieces have to be checked, unless they're about to be canceled anyway.
fn recheck(edit record: Record) {
  claim has_to_ask_again(record.history)
  claim record.history.given_up() is none
    or record.history.given_up() == (old record).history.given_up()

  if record.history.round is some(round)
      and not round.ledger.may_cancel()
      and round.ledger.slots.any(slot => slot.is_confirmed()) {
    record.apply(:ledger(:recheck)) catch _ { never }
  }

  if not record.history.booked.is_empty() {
    record.apply(:recheck) catch _ { never }
  }
}

fn finish(take record: Record, folder: Path, suppliers: Suppliers) -> Exit {
  if record.history.is_booking() { go_on(edit record, folder, suppliers) }
  show(record)
}

fn go_on(edit record: Record, folder: Path, suppliers: Suppliers) {
  booking.drive(edit record, folder, suppliers, warn) catch e {
    print(report.outcome(record))
    fail Unsaved { message: "can't save the record, so mend that and run this again: {e}" }
  }
}

fn show(record: Record) -> Exit {
  claim (result is :done) == record.history.is_booked()

  // A trip is said to have fallen through only if nothing is held, confirmed or in doubt.
  claim if result is :refused {
    every number: Int { not is_open(record.history, number) }
  }

  print(report.outcome(record))
  history = record.history
  if history.is_booked() { :done } else if history.is_undone() { :refused } else { :unsettled }
}

fn run(command: Command) -> Exit {
  match command {
    :plan(folder, skipping) => plan_trip(folder.path(), skipping.skip_silent)
    :book(folder, resuming, skipping) => book_trip(folder.path(), resuming, skipping.skip_silent)
    :cancel(folder, resuming) => cancel_trip(folder.path(), resuming)
    :change(folder, paying, skipping) => change_trip(folder.path(), paying, skipping.skip_silent)
    :cancel_all(folder, paying) => cancel_all(folder.path(), paying)
    :status(folder) => show(load_begun(folder.path()))
  }
}

fn main() -> u8 {
  given = cli.read<Options>("wholetrip") catch e { return cli.report(e) }
  exit = run(given.command) catch e {
    match e {
      BadInput(problem) => complain(:bad_input, problem.message)
      Unreadable(problem) => complain(:bad_input, problem.message)
      UnknownItem(unknown) => {
        advice = "Check trip.json, and the supplier's address"
        complain(:bad_input, "supplier {unknown.supplier} has no item {unknown.item}. {advice}.")
      }
      Unsaved(problem) => complain(:unsettled, problem.message)
      NoAnswer(problem) => complain(:unsettled, "{problem.message}. Nothing was reserved.")
    }
  }

  exit.code
}
