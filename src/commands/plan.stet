// `plan`, and the first plan that `book` and `change` make too.
part of commands

fn plan_trip(folder: Path, skips_silent: Bool) -> Exit {
  claim Suppliers.send never called and Record.save never called
  claim before plans.plan(ledger) {
    last read_draft(_) returned draft and is_all_of(ledger.bundle, draft)
  }

  has_begun = io.exists("{folder}/record.json") catch e { fail BadInput { message: "{e}" } }
  if has_begun {
    fail BadInput { message: "a booking has begun, so run `wholetrip status` to see how it stands" }
  }

  bundle = check_draft(read_draft(folder)).bundle()
  quotes = supplier_settings.connect(skips_silent).quote_all(bundle, warn)
  quoted = Ledger(bundle, quotes)
  planned = first_plan(quoted) catch Reason(reason) {
    print(report.refusal(bundle, reason))
    return :refused
  }

  print(report.plan(bundle, planned) + report.along_the_way(quoted))
  :done
}

// Fails with the reason if the pieces can't be booked. But that isn't known if a quote is missing,
// so then it fails with `NoAnswer`.
fn first_plan(ledger: Ledger) -> Plan {
  // Nobody is told that a trip can't be booked when a silent supplier might have had what it needs.
  claim if fails Reason(_) {
    every slot in ledger.slots {
      every quote in slot.quotes { quote is not :passed_over }
    }
  }

  plans.plan(ledger) catch reason {
    silent = SupplierId.all.filter(supplier => was_silent(ledger, supplier))
    if silent.is_empty() { fail reason }
    fail NoAnswer { message: report.no_way_around(ledger.bundle, silent, reason) }
  }
}

fn was_silent(ledger: Ledger, supplier: SupplierId) -> Bool {
  for at, piece in ledger.bundle.pieces {
    for rank, choice in piece.choices {
      if choice.supplier == supplier and ledger.slots[at].is_passed_over(rank) { return true }
    }
  }

  false
}

// A plan has been found for these quotes, within this limit.
pub spec fn could_be_booked(limit: Money, quotes: [List<Quote>]) -> Bool {
  any plans.plan(quoted) returned _ {
    quoted.bundle.limit == limit and quoted.slots.map(slot => slot.quotes) == quotes
  }
}
