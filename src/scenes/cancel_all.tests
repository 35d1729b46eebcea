// `cancel-all`, on a booked trip or an unfinished booking.
import server/scenarios { CommandResult, Peers, checkpoint, read_file, run_command }
import ../fakes { FakeSuppliers }
import ../main {
  book_as_far_as, book_denver, book_until, confirmed_fees, confirmed_items, has_called,
  has_nothing_left, run_accepting, with_trip,
}
import ../trip { Money }

with scenarios
with Peers = FakeSuppliers()

test "cancel-all only names the fees until they're accepted, before it reads the settings" {
  with_trip(() => {
    book_denver()
    saved = read_file("denver/record.json")
    since = checkpoint()
    expect run_command("SUPPLIER_A_URL= cancel-all denver {each("", "--accept-fees 504.99")}")
      == CommandResult { exit_code: 1, stdout: "Fees to accept: 505.00 USD\n" }
    expect not has_called(since) and read_file("denver/record.json") == saved
  })
}

test "an amount is written like the limit" {
  with_trip(() => {
    book_denver()
    amount = each("-1", "504.999", "505.001", "1,000", "505USD", "10000000000.01")
    expect run_command("cancel-all denver --accept-fees={amount}").exit_code == 2
  })
}

test "cancel-all cancels a booked trip whatever the limit, and nothing is booked after it" {
  with_trip(() => {
    book_denver()
    account = """
      The trip is canceled.
        hotel: grand from supplier a: canceled for 380.00 USD
        car: wagon from supplier b: canceled for 25.00 USD
        workshop: loft from supplier b: canceled for 100.00 USD
      Lost in fees: 505.00 USD

      """
    expect run_accepting("cancel-all", 505) == CommandResult { stdout: account }

    since = checkpoint()
    for (verb, exit_code) in [("cancel-all", 0), ("cancel", 0), ("status", 1), ("book", 1)] {
      expect run_command("{verb} denver") == CommandResult { exit_code, stdout: account }
    }

    expect has_nothing_left() and not has_called(since)
  })
}

test "cancel-all ends a booking wherever it stopped, and pays only for what was confirmed" {
  with_trip(() => {
    (item, fees) = each(("wagon", Money(25)), ("loft", Money(125)), ("grand", Money(505)))
    book_as_far_as(item, has_arrived: each(false, true))
    owed = confirmed_fees()
    expect run_command("cancel-all denver").stdout == "Fees to accept: {fees} USD\n"

    run = run_accepting("cancel-all", fees)
    expect run.exit_code == 0 and run.stdout.ends_with("Lost in fees: {owed} USD\n")
    expect has_nothing_left() and Peers.market.charged == owed
  })
}

test "cancel-all ends what's too dear for cancel to undo" {
  with_trip(() => {
    book_until("confirmed grand")
    Peers.market.cancel_by_phone("wagon")
    expect run_command("cancel denver").exit_code == 3

    run = run_accepting("cancel-all", 480)
    expect run.exit_code == 0 and run.stdout.contains("Lost in fees: 505.00 USD")
    expect run.stdout.contains("wagon from supplier b: canceled by someone else")
    expect has_nothing_left()
  })
}

test "an unsettled cancel-all goes on without an amount, and only by cancel-all" {
  with_trip(() => {
    if each(false, true) { book_denver() } else { book_until("confirmed grand") }
    Peers.lose_requests("cancel grand")
    run = run_accepting("cancel-all", 505)
    expect run.exit_code == 3 and run.stdout.contains("Run `wholetrip cancel-all` again")
    expect confirmed_items() == ["grand"]

    Peers.mend()
    since = checkpoint()
    for verb in ["status", "book", "cancel"] {
      expect run_command("{verb} denver") == CommandResult { exit_code: 3, stdout: run.stdout }
    }

    expect not has_called(since)
    expect run_command("cancel-all denver").exit_code == 0 and has_nothing_left()
  })
}

test "whatever fails, cancel-all leaves nothing behind" {
  set_time_limit(120s)
  with_trip(() => {
    book_until("confirmed loft")
    Peers.market.accept(125, 0)
    _ = simulate(() => run_command("cancel-all denver --accept-fees 125"))
    run = run_command("cancel-all denver --accept-fees 125")
    expect run.exit_code == 0 and run.stdout.contains("Lost in fees: 125.00 USD")
    expect has_nothing_left()
  })
}
