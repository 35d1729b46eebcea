// `change`, and what each command does with an unfinished one.
import tasks
import server/scenarios { CommandResult, Peers, checkpoint, run_command, set_peer, write_file }
import ../fakes { FakeSuppliers }
import ../main {
  book_denver, book_until, change_as_far_as_the_cancel, change_as_far_as_the_confirm,
  confirmed_dates, confirmed_items, drop_ben, edit_trip, expect_refusal, guests_with_rooms,
  has_called, has_nothing_left, has_reserved, move_a_week, run_accepting, run_without,
  stop_a_change, with_trip, write_trip,
}
import ../samples { denver_json }
import ../trip { Choices }

with scenarios
with Peers = FakeSuppliers()

test "change refuses what can't be changed, before it reads the suppliers' settings" {
  with_trip(() => {
    mistake = each("no booking", "never booked", "cancel-all", "Ana", "currency")
    match mistake {
      "no booking" => {}
      "never booked" => book_until("confirmed grand")
      else => book_denver()
    }

    match mistake {
      "cancel-all" => expect run_accepting("cancel-all", 505).exit_code == 0
      "Ana" => edit_trip(`"leave": "2027-05-13"`, `"leave": "2027-05-14"`)
      "currency" => edit_trip("USD", "EUR")
      else => {}
    }

    expect_refusal("change denver --accept-fees 505", mistake)
  })
}

test "change only shows what it would do until the fees are accepted" {
  with_trip(() => {
    book_denver()
    drop_ben()
    since = checkpoint()
    expect run_command("change denver {each("", "--accept-fees 379.99")}") == CommandResult {
      exit_code: 1,
      stdout: """
        It would keep:
          car: wagon from supplier b
          workshop: loft from supplier b
        It would cancel:
          hotel: grand from supplier a, 380.00 USD to cancel
        It would book:
          hotel: grand from supplier a
            1 room from 2027-05-10 to 2027-05-13, for Ana
            1,140.00 USD, 380.00 USD to cancel, free hold for 15 min
        Fees to accept: 380.00 USD
        Total price: 1,750.00 USD
        Fees at risk: 0.00 USD, of a limit of 200.00 USD
        Nothing has changed yet. To go ahead, run this again with --accept-fees AMOUNT.

        """,
    }

    expect since.outgoing_calls("PUT").all(call => call.contains("/release"))
    expect run_command("status denver").stdout.contains("2 rooms")
  })
}

test "change says why the new pieces can't be booked, and the trip stands" {
  with_trip(() => {
    booked = run_command("book denver")
    drop_ben()
    for item in ["grand", "inn"] { Peers.market.items[item].is_sold_out = true }
    expect run_command("change denver {each("", "--accept-fees 380")}") == CommandResult {
      exit_code: 1,
      stdout: """
        The change can't be booked: no choice for hotel is available.
        Nothing was reserved or canceled.

        """,
    }

    expect run_command("status denver") == booked
  })
}

test "a check that gets no answer stops change, and leaves the trip booked" {
  with_trip(() => {
    booked = run_command("book denver")
    since = checkpoint()
    run = run_without(each("a", "b"), "change denver --accept-fees 505")
    expect run.exit_code == 3 and run.stdout == "" and run.stderr.contains("the request to check")
    expect not has_reserved(since)
    for verb in ["status", "book", "change"] { expect run_command("{verb} denver") == booked }
  })
}

test "a booked piece that someone else has canceled is found, and has to be replaced" {
  with_trip(() => {
    book_denver()
    expect run_command("change denver") == run_command("status denver")

    Peers.market.cancel_by_phone("wagon")
    found = run_command("change denver")
    expect found.exit_code == 1 and found.stdout.contains("Fees to accept: 0.00 USD")
    for verb in ["status", "book", "cancel"] {
      run = run_command("{verb} denver")
      expect run.exit_code == 3 and not (run.stdout + run.stderr).contains("is booked")
      expect run.stdout.contains(
        "car: wagon from supplier b: canceled by someone else, for 25.00 USD"
      )
      expect run.stdout.contains("Run `wholetrip change`")
    }

    replaced = run_accepting("change", 0, new_count: 1)
    expect replaced.exit_code == 0 and replaced.stdout.ends_with("Lost in fees: 25.00 USD\n")
    expect confirmed_items() == ["grand", "loft", "wagon"] and Peers.market.references().size == 4
  })
}

test "the new rooms are confirmed before the old ones are canceled, and the rest is kept" {
  with_trip(() => {
    book_denver()
    drop_ben()
    changed = CommandResult {
      stdout: """
        The trip is booked.
          hotel: grand from supplier a, confirmation C-grand
            1 room from 2027-05-10 to 2027-05-13, for Ana
            1,140.00 USD, 380.00 USD to cancel
          car: wagon from supplier b, confirmation C-wagon
            a car from 2027-05-10 to 2027-05-13, for Ana
            210.00 USD, 25.00 USD to cancel
          workshop: loft from supplier b, confirmation C-loft
            a meeting space on 2027-05-11, for Ana
            400.00 USD, 100.00 USD to cancel
        Total price: 1,750.00 USD
        Canceled earlier:
          hotel: grand from supplier a: canceled for 380.00 USD
        Lost in fees: 380.00 USD

        """,
    }

    expect run_accepting("change", 380, new_count: 1) == changed
    for verb in ["status", "book", "change"] { expect run_command("{verb} denver") == changed }
    expect Peers.market.history[5..] == ["held grand", "confirmed grand", "canceled grand"]
    expect Peers.market.confirmed().last()?.order.need.travelers == ["Ana"]

    ended = run_accepting("cancel-all", 505)
    expect ended.exit_code == 0 and ended.stdout.ends_with("Lost in fees: 885.00 USD\n")
    expect ended.stdout.count(": canceled for ") == 4 and has_nothing_left()
  })
}

test "a change that falls through is undone, and the next has the whole limit again" {
  with_trip(() => {
    book_denver()
    move_a_week()
    for item in ["grand", "inn"] { Peers.market.items[item].refuses_confirm_with = :sold_out }
    failed = run_accepting("change", 505, new_count: 3)
    expect failed.exit_code == 1
    expect failed.stdout.starts_with("The change fell through: no choice for hotel is available.")
    account = """
      New pieces:
        hotel: grand from supplier a: sold out
        hotel: inn from supplier b (alternative 1): sold out
        car: wagon from supplier b: canceled for 25.00 USD
        workshop: loft from supplier b: canceled for 100.00 USD
      Lost in fees: 125.00 USD
      The booked trip stands.

      """
    expect failed.stdout.ends_with(account)
    expect confirmed_dates() == ["2027-05-10", "2027-05-10", "2027-05-11"]

    status = run_command("status denver")
    expect status.exit_code == 0 and status.stdout.contains("2 rooms from 2027-05-10 to 2027-05-13")
    expect status.stdout.count(": canceled for ") == 2
    expect status.stdout.ends_with("Lost in fees: 125.00 USD\n")

    Peers.market.items["grand"].refuses_confirm_with = none
    moved = run_accepting("change", 505, new_count: 3)
    expect moved.exit_code == 0 and moved.stdout.ends_with("Lost in fees: 630.00 USD\n")
    expect confirmed_dates() == ["2027-05-17", "2027-05-17", "2027-05-18"]
  })
}

test "an edit with nothing old or new is taken, and someone can rejoin a meeting for free" {
  with_trip(() => {
    booked = run_command("book denver")
    write_trip((edit draft) => {
      draft.pieces[2].travelers = ["Ben"]
      draft.pieces[2].choices = Choices(draft.pieces[2].choices.reversed())
    })

    run = run_command("change denver")
    expect run.exit_code == 0 and run_command("book denver") == run
    expect run.stdout.contains("loft from supplier b (alternative 1), confirmation C-loft")
    expect run.stdout.contains("a meeting space on 2027-05-11, for Ben\n")

    write_file("denver/trip.json", denver_json)
    expect run_command("change denver") == booked and Peers.market.history.size == 5
  })
}

test "a change may only drop a piece, or only add one" {
  with_trip(() => {
    book_denver()
    write_trip((edit draft) => draft.pieces.truncate(2))
    expect run_accepting("change", 100).exit_code == 0 and confirmed_items() == ["grand", "wagon"]

    write_file("denver/trip.json", denver_json)
    expect run_command("change denver").stdout.contains("Fees to accept: 0.00 USD")
    run = run_accepting("change", 0, new_count: 1)
    expect run.exit_code == 0 and run.stdout.ends_with("Lost in fees: 100.00 USD\n")
    expect confirmed_items() == ["grand", "loft", "wagon"]
  })
}

// ## Unfinished changes

test "an unfinished change isn't called booked, and only change goes on with it" {
  with_trip(() => {
    stop_a_change(each(0..3))
    since = checkpoint()
    status = run_command("status denver")
    expect status.exit_code == 3 and not status.stdout.contains("is booked")
    expect status.stdout.count("hotel: grand") == 2 and status.stdout.count("(reference ") == 4

    refused = run_command("book denver")
    expect refused.exit_code == 2 and refused.stderr.contains("`wholetrip change`")
    write_file("denver/trip.json", denver_json)
    for verb in ["book", "change"] { expect run_command("{verb} denver").exit_code == 2 }
    drop_ben()
    for verb in ["change", "cancel"] {
      expect run_command("SUPPLIER_A_TOKEN=token-new {verb} denver").exit_code == 2
    }

    expect not has_called(since)
    run = run_command("change denver")
    expect run.exit_code == 0 and run.stdout.ends_with("Lost in fees: 380.00 USD\n")
    expect guests_with_rooms() == ["Ana"] and Peers.market.references().size == 4
  })
}

test "cancel calls off just the change" {
  with_trip(() => {
    change_as_far_as_the_confirm(has_arrived: false)
    run = run_command("cancel denver")
    expect run.exit_code == 0
      and run.stdout.starts_with("The change fell through: you called it off.")
    expect guests_with_rooms() == ["Ana", "Ben"] and confirmed_items() == ["grand", "loft", "wagon"]
    expect Peers.market.held().is_empty() and Peers.market.charged == 0

    status = run_command("status denver")
    expect status.exit_code == 0 and status.stdout.ends_with("Total price: 1,750.00 USD\n")
    expect run_command("cancel denver").exit_code == 1
    expect run_command("book denver").stderr.contains("`wholetrip change`")
  })
}

test "cancel finishes a change whose new pieces are all confirmed" {
  with_trip(() => {
    stop_a_change(each(1, 2))

    // It isn't finished until the kept pieces have been heard from.
    unheard = run_without("b", "cancel denver")
    expect unheard.exit_code == 3 and not unheard.stdout.contains("is booked")

    run = run_command("cancel denver")
    expect run.exit_code == 1 and run.stdout.starts_with("The trip is booked.")
    expect guests_with_rooms() == ["Ana"] and Peers.market.charged == 380
  })
}

test "a change reserves nothing more while a kept piece is unchecked, or once it's canceled" {
  with_trip(() => {
    change_as_far_as_the_confirm(has_arrived: false)
    since = checkpoint()
    expect run_without("b", "change denver").exit_code == 3

    Peers.market.cancel_by_phone("wagon")
    stopped = run_command("change denver")
    expect stopped.exit_code == 3 and stopped.stdout.contains("Run `wholetrip cancel`")
    expect run_command("cancel denver").exit_code == 0 and not has_reserved(since)
    expect run_command("status denver").exit_code == 3

    expect run_accepting("change", 380, new_count: 2).exit_code == 0
    expect guests_with_rooms() == ["Ana"] and confirmed_items() == ["grand", "loft", "wagon"]
  })
}

test "a change that's finished without a kept piece doesn't leave the trip booked" {
  with_trip(() => {
    stop_a_change(each(1, 2))
    Peers.market.cancel_by_phone("wagon")
    for (verb, exit_code) in [("cancel", 1), ("status", 3)] {
      run = run_command("{verb} denver")
      expect run.exit_code == exit_code and not (run.stdout + run.stderr).contains("is booked")
      expect run.stdout.contains("Run `wholetrip change`")
    }

    expect guests_with_rooms() == ["Ana"]
  })
}

test "an old piece that someone else cancels doesn't stop the change" {
  with_trip(() => {
    change_as_far_as_the_confirm(has_arrived: false)
    Peers.market.cancel_by_phone("grand")
    run = run_command("change denver")
    expect run.exit_code == 0 and run.stdout.contains("canceled by someone else, for 380.00 USD")
  })
}

test "cancel-all ends an unfinished change, with both its old and its new pieces" {
  with_trip(() => {
    stop_a_change(each(0..3))
    expect run_command("cancel-all denver").stdout == "Fees to accept: 885.00 USD\n"
    run = run_accepting("cancel-all", 885)
    expect run.exit_code == 0 and has_nothing_left()
    expect run.stdout.ends_with("Lost in fees: {Peers.market.charged} USD\n")
  })
}

test "the old rooms stay if the new ones are canceled by phone, until those are replaced" {
  with_trip(() => {
    change_as_far_as_the_cancel()
    Peers.market.cancel_newest_by_phone("grand")
    for verb in ["change", "cancel", "status"] {
      run = run_command("{verb} denver")
      expect run.exit_code == 3 and run.stdout.contains("Run `wholetrip change` to replace")
    }

    expect run_command("change denver").stdout.contains("Fees to accept: 0.00 USD")
    for item in ["grand", "inn"] { Peers.market.items[item].refuses_confirm_with = :sold_out }
    expect run_command("change denver --accept-fees 0").exit_code == 1
    expect run_command("cancel denver").exit_code == 3 and guests_with_rooms() == ["Ana", "Ben"]

    Peers.market.items["inn"].refuses_confirm_with = none
    Peers.market.accept(380, new_count: 1)
    run = run_command("change denver --accept-fees 0")
    expect run.exit_code == 0 and run.stdout.ends_with("Lost in fees: 760.00 USD\n")
    expect guests_with_rooms() == ["Ana"] and confirmed_items() == ["inn", "loft", "wagon"]
  })
}

test "no old piece is canceled while a new one's check is unanswered" {
  with_trip(() => {
    book_denver()
    write_trip((edit draft) => draft.pieces[1].choices = [draft.pieces[1].choices[1]])
    Peers.lose_requests("cancel wagon")
    expect run_accepting("change", 25, new_count: 1).exit_code == 3

    Peers.mend()
    expect run_without("a", "change denver").exit_code == 3 and Peers.market.charged == 0
    expect run_command("change denver").exit_code == 0
    expect confirmed_items() == ["grand", "loft", "van"]
  })
}

test "whatever fails, running change again ends with just the edited trip" {
  set_time_limit(120s)
  with_trip(() => {
    book_denver()
    drop_ben()
    Peers.market.accept(380, new_count: 1)
    _ = simulate(() => run_command("change denver --accept-fees 380"))
    run = run_command("change denver --accept-fees 380")
    expect run.exit_code == 0 and run.stdout.ends_with("Lost in fees: 380.00 USD\n")
    expect guests_with_rooms() == ["Ana"] and confirmed_items() == ["grand", "loft", "wagon"]
    expect Peers.market.held().is_empty() and Peers.market.charged == 380
  })
}

test "whatever fails, cancel leaves the booked trip and nothing of the change" {
  set_time_limit(120s)
  with_trip(() => {
    book_denver()
    move_a_week()
    Peers.lose_requests("confirm loft")
    expect run_accepting("change", 505, new_count: 3).exit_code == 3
    _ = simulate(() => run_command("cancel denver"))

    // If that run got to the end, there's no change left to call off.
    run = run_command("cancel denver")
    expect run.exit_code == if run.stdout.starts_with("The trip is booked.") { 1 } else { 0 }
    expect run.stdout.contains("Lost in fees: 25.00 USD\n") and Peers.market.charged == 25
    expect confirmed_dates() == ["2027-05-10", "2027-05-10", "2027-05-11"]
    expect Peers.market.held().is_empty()
  })
}

test "two changes and a cancel-all at once never book twice, or book after the end" {
  with_trip(() => {
    book_denver()
    drop_ben()
    Peers.market.accept(505, new_count: 1)
    Peers.market.may_end = true
    set_peer("b", :flaky(30))
    verbs: List<Text> = ["change", "cancel-all", "change"]
    _ = simulate(
      only: [],
      () => tasks.map(verbs, verb => run_command("{verb} denver --accept-fees 885")),
    )
    set_peer("b", :ok)
    exit_code = run_command("change denver --accept-fees 885").exit_code
    if exit_code == 2 { expect run_command("cancel-all denver").exit_code == 0 }
    expect (exit_code, confirmed_items().size, guests_with_rooms().size) is (0, 3, 1) | (2, 0, 0)
    expect Peers.market.references().size <= 4 and Peers.market.held().is_empty()
  })
}
