// `change`, which makes a booked trip match the edited trip.json.
part of commands

fn change_trip(folder: Path, paying: Paying, skips_silent: Bool) -> Exit {
  claim before Record.load(_) { io.lock returned _ }

  _lock = lock(folder)
  var record = load_begun(folder)
  (draft, edited) = read_edit(folder, record.history)
  suppliers = supplier_settings.connect(skips_silent)
  supplier_settings.adopt_or_refuse(edit record, suppliers, paying.same_account)
  is_unfinished = not record.history.may_change()
  recheck(edit record)
  go_on(edit record, folder, suppliers)
  if is_unfinished { return show_change(record).exit }
  if record.history.is_checking() {
    if not record.history.is_booked() { print(report.outcome(record)) }
    return complain(
      :unsettled,
      "nothing was changed, since not every booked piece could be checked",
    )
  }

  change = propose(record.history, draft, edited, suppliers, paying) else return :refused
  record.apply(:change(change)) catch _ { panic("the change has passed the same tests") }
  save_decision(record, folder, "the change doesn't begin", "change")
  go_on(edit record, folder, suppliers)
  show_change(record).exit
}

// Reads trip.json, and fails unless the trip can be changed to that.
fn read_edit(folder: Path, history: History) -> (Draft, Trip) {
  claim if succeeds { result.1.limit == result.0.max_cancellation_fees }

  match history.phase {
    :unbooked => fail BadInput {
      message: "the trip was never booked whole, so it can't be changed",
    }
    :ending => fail BadInput {
      message: "`wholetrip cancel-all` has begun, so the trip can't be changed",
    }
    :standing | :finishing => {}
  }

  draft = read_draft(folder)
  edited = check_draft(draft)
  if edited.currency != history.trip.currency {
    fail BadInput { message: "trip.json: the currency has to stay {history.trip.currency}" }
  }

  if not history.may_change() and draft != history.wanted() {
    fail BadInput {
      message: "trip.json has changed since the unfinished change began. "
        + "Put it back, or run `wholetrip cancel`.",
    }
  }

  (draft, edited)
}

// Returns none, and says why, if the new pieces can't be booked or the fees aren't accepted.
fn propose(
  history: History,
  draft: Draft,
  edited: Trip,
  suppliers: Suppliers,
  paying: Paying,
) -> Change? {
  // These are this function's share of main.stet's claims on a change. Those can be proved without
  // them, but more slowly.
  claim if succeeds and result is some(change) {
    change.draft == draft and change.accepted <= (paying.accept_fees else 0)
  }

  claim if succeeds and result is some(change) and has_passed_over(change.quotes) {
    suppliers.skips_silent and could_be_booked(edited.limit, change.quotes)
  }

  difference = changes.compare(history.booked, edited)
  if difference.is_empty() { return Change { draft, quotes: [], accepted: 0 } }

  quotes = suppliers.quote_all(difference.added, warn)
  quoted = Ledger(difference.added, quotes)
  planned = first_plan(quoted) catch Reason(reason) {
    print(report.refused_change(difference.added, reason))
    return none
  }

  if paying.accept_fees is some(accepted) and accepted >= difference.fees(history.booked) {
    return Change { draft, quotes, accepted }
  }

  print(report.preview(history, edited, difference, planned) + report.along_the_way(quoted))
  none
}

// Shows how the change that this run worked on has turned out.
fn show_change(record: Record) -> Standing {
  if record.history.given_up() is none or record.history.is_booking() { return show(record) }

  print(report.change_account(record))
  :undone
}
