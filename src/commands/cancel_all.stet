// `cancel-all`, which ends every reservation of a trip.
part of commands

fn cancel_all(folder: Path, paying: Paying) -> Exit {
  claim before Suppliers.send(_, request, _) { request.action is :release | :cancel }
  claim before Record.load(_) { io.lock returned _ }

  _lock = lock(folder)
  var record = load_begun(folder)
  is_new = record.history.phase is not :ending
  if is_new {
    fees = record.history.fees_to_end()
    if paying.accept_fees is some(accepted) and accepted >= fees {
      record.apply(:cancel_all(accepted)) catch _ { never }
    } else {
      print([report.fees_to_accept(record.history.trip.currency, fees)])
      return :refused
    }
  }

  suppliers = supplier_settings.connect()
  if is_new or not record.history.is_settled() {
    supplier_settings.adopt_or_refuse(edit record, suppliers, paying.same_account)
    if is_new {
      save_decision(record, folder, "the trip isn't canceled", "cancel-all")
    }

    go_on(edit record, folder, suppliers)
  }

  if show(record) is :undone { :done } else { :unsettled }
}
