// `cancel`, which calls off an unfinished booking or change.
part of commands

// If the last confirm turns out to have gone through, the trip is whole, and it stays booked.
fn cancel_trip(folder: Path, resuming: Resuming) -> Exit {
  claim before Suppliers.send(_, request, _) { request.action is :release | :cancel }
  claim before Record.load(_) { io.lock returned _ }

  _lock = lock(folder)
  earlier = load_begun(folder)
  suppliers = supplier_settings.connect()
  var record = resumed(earlier, suppliers, resuming)
  is_change = record.history.is_changing()
  if record.history.is_booking() and record.history.given_up() is none {
    record.apply(:ledger(:give_up(:called_off))) catch _ { never }
    what = if is_change { "the change isn't called off" } else { "the trip isn't called off" }
    save_decision(record, folder, what, "cancel")
  }

  // From here on there's nothing left to reserve.
  prove only_undoes(record.history)
  if is_change {
    has_round = record.history.is_booking()
    go_on(edit record, folder, suppliers)
    shown = if has_round { show_change(record) } else { show(record) }
    if shown is :refused { return :done }
    if record.history.is_changing() { return :unsettled }
    return complain(:refused, "the new pieces were all confirmed, so the change has been finished")
  }

  match finish(record, folder, suppliers) {
    :done => complain(:refused, "the trip is booked, so only `wholetrip cancel-all` cancels it")
    :refused => :done
    other => other
  }
}
