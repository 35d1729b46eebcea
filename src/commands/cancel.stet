// `cancel`, which calls off an unfinished booking or change.
part of commands

fn cancel_trip(folder: Path, resuming: Resuming) -> Exit {
  claim before Suppliers.send(_, request, _) { request.action is :release | :cancel }
  claim before Record.load(_) { io.lock returned _ }

  _lock = lock(folder)
  earlier = load_begun(folder)
  suppliers = supplier_settings.connect()
  record = resumed(earlier, suppliers, resuming)
  if record.history.is_changing() {
    cancel_change(record, folder, suppliers)
  } else {
    cancel_booking(record, folder, suppliers)
  }
}

// If the last confirm turns out to have gone through, the trip is whole, and it stays booked.
fn cancel_booking(take record: Record, folder: Path, suppliers: Suppliers) -> Exit {
  call_off(edit record, folder, "the trip isn't called off")
  match finish(record, folder, suppliers) {
    :undone => :done
    :booked => complain(:refused, "the trip is booked, so only `wholetrip cancel-all` cancels it")
    :unsettled => :unsettled
  }
}

// A change whose new pieces are all confirmed is past calling off, so this finishes it.
fn cancel_change(take record: Record, folder: Path, suppliers: Suppliers) -> Exit {
  call_off(edit record, folder, "the change isn't called off")
  has_round_to_undo = record.history.is_booking()
  go_on(edit record, folder, suppliers)
  standing = if has_round_to_undo { show_change(record) } else { show(record) }
  if standing is :undone { return :done }
  if record.history.is_changing() { return :unsettled }
  complain(:refused, "the new pieces were all confirmed, so the change has been finished")
}

// Gives up the round that's under way, if there is one, and saves that.
fn call_off(edit record: Record, folder: Path, meanwhile: Str) {
  // From here on there's nothing left to reserve.
  claim if succeeds { only_undoes(record.history) }

  // The proof of main.stet's claim on checking confirmed pieces needs this.
  claim if has_to_ask_again((old record).history) { has_to_ask_again(record.history) }

  if record.history.is_booking() and record.history.given_up() is none {
    record.apply(:ledger(:give_up(:called_off))) catch _ { never }
    prove record.history.given_up() is not none
    save_decision(record, folder, meanwhile, "cancel")
  }
}
