// `book`, from the quotes to the itinerary, and through failures.
import tasks
import server/scenarios {
  Behavior, CommandResult, Peers, checkpoint, peer_address, run_command, set_disk_fault, set_peer,
  set_peer_behavior, wait, write_file,
}
import ../fakes { FakeSuppliers }
import ../main {
  book_as_far_as, book_until, confirmed_items, edit_trip, has_called, has_nothing_left, has_sent,
  with_trip,
}
import ../samples { denver_json }

with scenarios
with Peers = FakeSuppliers()

test "a trip is held, confirmed with the hardest to undo last, and shown as an itinerary" {
  with_trip(() => {
    booked = CommandResult {
      stdout: """
        The trip is booked.
          hotel: grand from supplier a, confirmation C-grand
            2 rooms from 2027-05-10 to 2027-05-13, for Ana, Ben
            1,140.00 USD, 380.00 USD to cancel
          car: wagon from supplier b, confirmation C-wagon
            a car from 2027-05-10 to 2027-05-13, for Ana
            210.00 USD, 25.00 USD to cancel
          workshop: loft from supplier b, confirmation C-loft
            a meeting space on 2027-05-11, for Ana, Ben
            400.00 USD, 100.00 USD to cancel
        Total price: 1,750.00 USD

        """,
    }

    expect run_command("book denver") == booked
    expect run_command("book denver") == booked
    expect Peers.market.history
      == ["held grand", "held wagon", "confirmed wagon", "confirmed loft", "confirmed grand"]
  })
}

test "the suppliers are asked for what trip.json says, in its currency" {
  with_trip(() => {
    edit_trip("USD", "EUR")
    expect run_command("book denver").stdout.ends_with("Total price: 1,750.00 EUR\n")
    orders = Peers.market.confirmed().map(deal => {
      need = deal.order.need
      guests = need.travelers.join("+")
      "{deal.order.item} {deal.order.currency} {need.kind} {need.from} {need.to} {guests}"
    })

    expect orders.sorted() == [
      "grand EUR rooms 2027-05-10 2027-05-13 Ana+Ben",
      "loft EUR meeting 2027-05-11 2027-05-11 Ana+Ben",
      "wagon EUR car 2027-05-10 2027-05-13 Ana",
    ]
  })
}

test "two trips never share a reference, even if they're just alike" {
  with_trip(() => {
    book_until("held grand")
    expect run_command("cancel denver").exit_code == 0
    expect Peers.market.references().size == 1

    write_file("again/trip.json", denver_json)
    again = run_command("book again")
    expect again.exit_code == 0 and not again.stdout.contains("released")
    expect Peers.market.references().size == 4
    expect Peers.market.history[..3] == ["held grand", "released grand", "held grand"]
  })
}

test "an alternative is booked when the first choice sells out" {
  with_trip(() => {
    Peers.market.items["loft"].refuses_confirm_with = :sold_out
    run = run_command("book denver")
    expect run.exit_code == 0
    expect run.stdout.contains("workshop: boardroom from supplier a (alternative 1), confirmation")
    expect run.stdout.ends_with("Along the way:\n  workshop: loft from supplier b: sold out\n")
  })
}

test "when a piece falls through, the rest is canceled and accounted for" {
  with_trip(() => {
    Peers.market.items["loft"].refuses_confirm_with = :declined
    Peers.market.items["boardroom"].is_sold_out = true
    expect run_command("book denver") == CommandResult {
      exit_code: 1,
      stdout: """
        The trip fell through: no choice for workshop is available.
          hotel: grand from supplier a: released for free
          car: wagon from supplier b: canceled for 25.00 USD
          workshop: boardroom from supplier a (alternative 1): sold out
          workshop: loft from supplier b: declined by the supplier
        Lost in fees: 25.00 USD, of a limit of 200.00 USD

        """,
    }

    expect has_nothing_left()
  })
}

test "a trip over the limit reserves nothing, and can be tried again with a higher one" {
  with_trip(() => {
    edit_trip("200", "124.99")
    expect run_command("book denver").exit_code == 1 and Peers.market.history.is_empty()
    edit_trip("200", "125")
    expect run_command("book denver").exit_code == 0
  })
}

// ## Failures

test "an unknown outcome stops the booking, and the next run finds out what happened" {
  with_trip(() => {
    Peers.lose_all_replies_after("confirmed loft")
    since = checkpoint()
    run = run_command("book denver")
    expect run.exit_code == 3
    expect run.stdout.contains("loft from supplier b: may be confirmed, 100.00 USD to cancel")
    expect run.stderr.contains("supplier b didn't answer the request to confirm loft")
    expect not has_sent(since, "boardroom")

    Peers.mend()
    expect run_command("book denver").exit_code == 0
    expect confirmed_items() == ["grand", "loft", "wagon"]
  })
}

test "an alternative waits until the first choice is known to be sold out" {
  with_trip(() => {
    Peers.market.items["loft"].refuses_confirm_with = :sold_out
    Peers.lose_all_replies_after("refused loft")
    expect run_command("book denver").exit_code == 3
    expect Peers.market.history.last() == "refused loft"

    // By the next day the hotel's hold has lapsed, so it's held again.
    wait(24h)
    Peers.mend()
    expect run_command("book denver").exit_code == 0
    expect Peers.market.history[4..]
      == ["held boardroom", "held grand", "confirmed boardroom", "confirmed grand"]
  })
}

test "a confirm that never arrived isn't repeated once the hotel's hold has lapsed" {
  with_trip(() => {
    book_as_far_as("loft", has_arrived: false)
    wait(24h)
    for item in ["grand", "inn"] { Peers.market.items[item].is_sold_out = true }
    run = run_command("book denver")
    expect run.exit_code == 1 and Peers.market.charged == 25
    expect not Peers.market.history.has("confirmed loft")
  })
}

test "after a long outage the holds are taken again, and the workshop is confirmed just once" {
  with_trip(() => {
    has_arrived = each(false, true)
    book_as_far_as("loft", has_arrived)
    wait(24h)
    expect run_command("book denver").exit_code == 0
    expect Peers.market.history[3..]
      == if has_arrived {
        ["confirmed loft", "held grand", "confirmed grand"]
      } else {
        ["held grand", "confirmed loft", "confirmed grand"]
      }
  })
}

test "a reply that isn't an answer of the API is never taken for a refusal" {
  with_trip(() => {
    path = "/reservations"
    set_peer_behavior(
      "b",
      each(
        Behavior { path, response: :status(404) },
        Behavior { path, response: :status(409), body: `{"status":"sold_out"}` },
        Behavior { path, response: :status(202), body: `{"status":"sold_out"}` },
        Behavior { path, response: :stall },
        Behavior { path, body: "<html>" },
        Behavior { path, body: `{"status":"canceled","fee":0}` },
      ),
    )
    since = checkpoint()
    expect run_command("book denver").exit_code == 3
    expect not has_sent(since, `"van"`)
    expect confirmed_items().is_empty()
  })
}

test "a booking goes on only with the same trip, the same suppliers and a sound record" {
  with_trip(() => {
    book_until("confirmed loft")
    since = checkpoint()
    moved = run_command("SUPPLIER_B_URL={peer_address("a")} book denver")
    expect moved.exit_code == 2 and moved.stderr.contains("began with the suppliers at")

    edit_trip("200", "300")
    edited = run_command("book denver")
    expect edited.exit_code == 2 and edited.stderr.contains("trip.json has changed")

    write_file("denver/record.json", "")
    damaged = run_command("book denver")
    expect damaged.exit_code == 2 and damaged.stderr.contains("record.json is damaged")
    expect not has_called(since)
  })
}

test "a booked trip is shown again without saving anything or calling a supplier" {
  with_trip(() => {
    booked = run_command("book denver")
    since = checkpoint()
    set_disk_fault(:full, optional: true)  // Only a save would run into it.
    expect booked.exit_code == 0 and run_command("book denver") == booked
    expect not has_called(since)
  })
}

test "nothing is reserved if the record can't be saved" {
  with_trip(() => {
    set_disk_fault(:full)
    run = run_command("book denver")
    expect run.exit_code == 3 and run.stderr.contains("can't save the record")
    expect Peers.market.history.is_empty()
  })
}

test "whatever fails, running it again ends with one whole trip" {
  set_time_limit(120s)
  with_trip(() => {
    Peers.market.items["loft"].refuses_confirm_with = :sold_out
    _ = simulate(() => run_command("book denver"))
    expect run_command("book denver").exit_code == 0
    expect confirmed_items() == ["boardroom", "grand", "wagon"] and Peers.market.charged == 0
  })
}

test "whatever fails, a trip that falls through is undone and its loss is reported" {
  set_time_limit(120s)
  with_trip(() => {
    for item in ["grand", "inn"] { Peers.market.items[item].refuses_confirm_with = :sold_out }
    _ = simulate(() => run_command("book denver"))
    run = run_command("book denver")
    expect run.exit_code == 1 and run.stdout.contains("Lost in fees: 125.00 USD")
    expect confirmed_items().is_empty() and Peers.market.charged == 125
  })
}

test "two runs at once book one trip" {
  with_trip(() => {
    set_peer("b", :flaky(30))
    _ = simulate(only: [], () => tasks.map_index(2, _ => run_command("book denver")))
    set_peer("b", :ok)
    expect run_command("book denver").exit_code == 0
    expect confirmed_items() == ["grand", "loft", "wagon"]
  })
}
