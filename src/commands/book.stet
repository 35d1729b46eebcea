// `book`, which begins a booking or goes on with one.
part of commands

fn book_trip(folder: Path, resuming: Resuming, skips_silent: Bool) -> Exit {
  // Whether it's new or goes on from an earlier run, the booking is for what trip.json says now.
  claim before Record.save(saved, _) {
    last read_draft(_) returned draft and is_as_drafted(saved.history.trip, draft)
  }

  // A new booking begins only if there's no record of an earlier one, and none can be under way.
  claim before Record.new(_, _) { last Record.load(_) returned none }
  claim before Record.load(_) { io.lock returned _ }

  _lock = lock(folder)
  draft = read_draft(folder)
  suppliers = supplier_settings.connect(skips_silent)
  if Record.load(folder) is some(earlier) {
    if earlier.history.is_changing() {
      fail BadInput { message: "a change is unfinished, so run `wholetrip change` to go on" }
    }

    if earlier.history.draft != draft {
      advice = if earlier.history.may_change() { ", so run `wholetrip change`" } else { "" }
      fail BadInput {
        message: "trip.json has changed since the booking in record.json began{advice}",
      }
    }

    return finish(resumed(earlier, suppliers, resuming), folder, suppliers).exit
  }

  // A trip that's refused here leaves no record, so the user can edit it and try again.
  trip = check_draft(draft)
  bundle = trip.bundle()
  quotes = suppliers.quote_all(bundle, warn)
  _ = first_plan(Ledger(bundle, quotes)) catch Reason(reason) {
    print(report.refusal(bundle, reason))
    return :refused
  }

  id = "{uuid.v4(Random.bytes(16))}"
  start = Start { id, contacts: suppliers.contacts(id), draft, quotes }
  finish(Record(start, History(draft, trip, quotes)), folder, suppliers).exit
}
