// `cancel`, on an unfinished first booking.
import tasks
import server/scenarios { CommandResult, Peers, run_command, set_disk_fault, set_peer }
import ../fakes { FakeSuppliers }
import ../main { book_until, confirmed_items, has_nothing_left, with_trip }

with scenarios
with Peers = FakeSuppliers()

test "cancel undoes an unfinished booking, and status shows each stage" {
  with_trip(() => {
    expect run_command("status denver").exit_code == 2
    expect run_command("cancel denver").exit_code == 2

    book_until("confirmed loft")
    unfinished = run_command("status denver")
    expect unfinished.exit_code == 3 and unfinished.stdout.contains("confirmed as C-wagon")

    account = """
      The trip fell through: you called it off.
        hotel: grand from supplier a: released for free
        car: wagon from supplier b: canceled for 25.00 USD
        workshop: loft from supplier b: canceled for 100.00 USD
      Lost in fees: 125.00 USD, of a limit of 200.00 USD

      """
    expect run_command("cancel denver") == CommandResult { stdout: account }
    expect run_command("status denver") == CommandResult { exit_code: 1, stdout: account }
    expect run_command("book denver") == CommandResult { exit_code: 1, stdout: account }
    expect confirmed_items().is_empty()
  })
}

test "cancel never pays the last piece's fee, even if its outcome was unknown" {
  with_trip(() => {
    book_until("confirmed grand")
    set_peer("a", :down)
    expect run_command("cancel denver").exit_code == 3

    set_peer("a", :ok)
    run = run_command("cancel denver")
    expect run.exit_code == 1 and run.stdout.starts_with("The trip is booked.")
    expect run_command("cancel denver") == run
    expect confirmed_items() == ["grand", "loft", "wagon"] and Peers.market.charged == 0
  })
}

test "a supplier that's down doesn't stop the other's pieces from being canceled" {
  with_trip(() => {
    book_until("confirmed loft")
    set_peer("a", :down)
    run = run_command("cancel denver")
    expect run.exit_code == 3 and run.stdout.contains("grand from supplier a: may be held")
    expect confirmed_items().is_empty()
  })
}

test "a fee above the agreed one is pointed out" {
  with_trip(() => {
    book_until("confirmed loft")
    Peers.market.surcharge = 1
    run = run_command("cancel denver")
    expect run.stdout.contains("canceled for 26.00 USD, though the agreed fee was 25.00 USD")
    expect run.stdout.contains("Lost in fees: 127.00 USD")
  })
}

test "a cancel that can't be saved says that the trip isn't called off" {
  with_trip(() => {
    book_until("confirmed loft")
    set_disk_fault(:full)
    run = run_command("cancel denver")
    expect run.exit_code == 3 and run.stdout == ""
    expect run.stderr.contains("isn't called off until you mend that and run `cancel` again")

    set_disk_fault(:ok)
    expect run_command("cancel denver").exit_code == 0 and confirmed_items().is_empty()
  })
}

test "whatever fails, cancel leaves nothing behind" {
  set_time_limit(120s)
  with_trip(() => {
    book_until("confirmed loft")
    _ = simulate(() => run_command("cancel denver"))
    expect run_command("cancel denver").exit_code == 0
    expect has_nothing_left()
    expect Peers.market.charged == 125
  })
}

test "book and cancel at once end with the whole trip or none of it" {
  with_trip(() => {
    book_until("confirmed loft")
    set_peer("b", :flaky(30))
    _ = simulate(
      only: [],
      () => tasks.map(["book", "cancel"], verb => run_command("{verb} denver")),
    )
    set_peer("b", :ok)
    exit_code = run_command("book denver").exit_code
    expect (exit_code, confirmed_items().size, Peers.market.charged) is (0, 3, 0) | (1, 0, 125)
  })
}
