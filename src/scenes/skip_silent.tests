// `--skip-silent`, which passes over a choice that gets no answer.
import server/scenarios {
  Behavior, CommandResult, Peers, checkpoint, read_file, run_command, set_peer, set_peer_behavior,
  write_file,
}
import ../fakes { FakeSuppliers }
import ../main {
  book_denver, confirmed_items, drop_ben, edit_trip, expect_refusal, guests_with_rooms,
  has_nothing_left, has_reserved, has_sent, leave_ben_without_a_room, move_a_week, run_accepting,
  run_without, with_trip,
}
import ../samples { booked_record, denver_json }

with scenarios
with Peers = FakeSuppliers()

// ## Choices that get no quote

const without_b = """
  Along the way:
    hotel: inn from supplier b (alternative 1): passed over, no answer
    car: wagon from supplier b: passed over, no answer
    workshop: loft from supplier b: passed over, no answer

  """

test "plan --skip-silent goes on to the next choices, however a supplier fails to answer" {
  with_trip(() => {
    set_peer_behavior(
      "b",
      each(
        Behavior { response: :down },
        Behavior { response: :stall },
        Behavior { response: :status(401) },
        Behavior { response: :status(202), body: `{"status":"sold_out"}` },
        Behavior { body: `{"status":"passed_over"}` },
      ),
    )
    stopped = run_command("plan denver")
    expect stopped.exit_code == 3 and stopped.stdout == ""
    expect stopped.stderr.contains("supplier b gave no quote for")

    run = run_command("plan denver --skip-silent")
    plan = """
      After taking the free holds, it would confirm in this order:
        1. car: van from supplier a (alternative 1)
           285.00 USD, 40.00 USD to cancel, free hold for 15 min
        2. workshop: boardroom from supplier a (alternative 1)
           520.00 USD, 150.00 USD to cancel, free hold for 15 min
        3. hotel: grand from supplier a
           1,140.00 USD, 380.00 USD to cancel, free hold for 15 min
      Total price: 1,945.00 USD
      Fees at risk: 190.00 USD, of a limit of 200.00 USD

      """
    expect run.exit_code == 0 and run.stdout == plan + without_b
    expect run.stderr.count("wholetrip: ") == 3
    for item in ["inn", "wagon", "loft"] {
      expect run.stderr.contains("supplier b gave no quote for {item}: ")
    }
  })
}

test "--skip-silent makes no difference to a plan if every choice gets an answer" {
  with_trip(() => {
    for item in ["wagon", each("inn", "van")] { Peers.market.items[item].is_sold_out = true }
    expect run_command("plan denver --skip-silent") == run_command("plan denver")
  })
}

test "a trip that can't be booked without the silent choices is left unsettled" {
  with_trip(() => {
    set_peer("b", :down)
    is_too_risky = each(true, false)
    if is_too_risky {
      edit_trip("200", "189.99")
    } else {
      Peers.market.items["van"].is_sold_out = true
    }

    why = if is_too_risky {
      "it would put 190.00 USD at risk, and the limit is 189.99 USD"
    } else {
      "no choice for car is available"
    }

    run = run_command("{each("plan", "book")} denver --skip-silent")
    expect run.exit_code == 3
      and run.stdout == ""
      and run.stderr.ends_with(
        "wholetrip: supplier b didn't answer, and without those quotes {why}. Nothing was reserved.\n"
      )
    expect Peers.market.history.is_empty() and read_file("denver/record.json") is none
  })
}

test "an unknown item is never passed over, and the calls that it cuts short aren't silences" {
  with_trip(() => {
    Peers.lose_requests("quote wagon")
    set_peer("a", :slow(3s))
    edit_trip(`"van"`, `"vanx"`)
    late = run_command("plan denver --skip-silent")
    expect late.exit_code == 2 and late.stderr.contains("supplier a has no item vanx")
    expect late.stderr.contains("supplier b gave no quote for wagon")

    edit_trip(`"loft"`, `"loftx"`)
    early = run_command("plan denver --skip-silent")
    expect early.exit_code == 2 and early.stderr.contains("supplier b has no item loftx")
    expect not early.stderr.contains("gave no quote")
  })
}

test "--skip-silent excuses no mistake in the folder, and only some commands take it" {
  with_trip(() => {
    leave_ben_without_a_room()
    expect_refusal("plan denver --skip-silent", "Ben")
    write_file("denver/trip.json", denver_json)
    write_file("denver/record.json", booked_record)
    expect_refusal("plan denver --skip-silent", "status")
    edit_trip("USD", "EUR")
    expect_refusal("change denver --skip-silent --accept-fees 505", "currency")
    for verb in ["cancel", "cancel-all", "status"] {
      expect_refusal("{verb} denver --skip-silent", "skip-silent")
    }
  })
}

test "book --skip-silent does without a supplier that's down, and change keeps what it booked" {
  with_trip(() => {
    run = run_without("b", "book denver --skip-silent")
    expect run.exit_code == 0 and confirmed_items() == ["boardroom", "grand", "van"]
    expect run.stdout.ends_with("Total price: 1,945.00 USD\n" + without_b)
    expect run.stderr.count("supplier b gave no quote for") == 3
    for verb in ["status", "change"] {
      expect run_command("{verb} denver") == CommandResult { stdout: run.stdout }
    }

    // A later change may use those choices again.
    move_a_week()
    moved = run_accepting("change", 570, new_count: 3)
    expect moved.exit_code == 0 and not moved.stdout.contains("passed over")
    expect confirmed_items() == ["grand", "loft", "wagon"]
  })
}

test "a choice stays passed over when the others sell out, even in a later run" {
  with_trip(() => {
    Peers.lose_requests("quote inn")
    Peers.market.items["grand"].refuses_confirm_with = :sold_out
    var command: Text = "book denver --skip-silent"
    is_later_run = each(false, true)
    if is_later_run {
      Peers.lose_all_replies_after("confirmed loft")
      expect run_command(command).exit_code == 3
      Peers.mend()
      command = "book denver {each("", "--skip-silent")}"
    }

    run = run_command(command)
    account = """
      The trip fell through: no choice for hotel is available.
        hotel: inn from supplier b (alternative 1): passed over, no answer
        hotel: grand from supplier a: sold out
        car: wagon from supplier b: canceled for 25.00 USD
        workshop: loft from supplier b: canceled for 100.00 USD
      Lost in fees: 125.00 USD, of a limit of 200.00 USD

      """
    expect run.exit_code == 1 and run.stdout == account and has_nothing_left()
    expect run.stderr.contains("gave no quote for inn") == not is_later_run
  })
}

test "change --skip-silent passes over a new piece's choice, and isn't remembered" {
  with_trip(() => {
    book_denver()
    drop_ben()
    for item in ["grand", "van", "boardroom"] { Peers.lose_requests("quote {item}") }
    since = checkpoint()
    line = "Along the way:\n  hotel: grand from supplier a: passed over, no answer\n"
    preview = run_command("change denver --skip-silent")
    expect preview.exit_code == 1 and preview.stdout.ends_with("--accept-fees AMOUNT.\n" + line)
    expect preview.stdout.contains("Fees to accept: 380.00 USD\nTotal price: 1,420.00 USD\n")
    expect preview.stderr.contains("supplier a gave no quote for grand")
    expect run_accepting("change", 380, new_count: 1).exit_code == 3 and not has_reserved(since)

    run = run_command("change denver --skip-silent --accept-fees 380")
    expect run.exit_code == 0 and run.stdout.contains(line)
    expect run_command("status denver").stdout == run.stdout
    expect Peers.market.history[5..] == ["held inn", "confirmed inn", "canceled grand"]
    expect guests_with_rooms() == ["Ana"]
  })
}

test "change --skip-silent still stops if a check gets no answer, or no choice is left" {
  with_trip(() => {
    booked = run_command("book denver")
    drop_ben()
    if each(false, true) {
      set_peer("a", :down)
    } else {
      Peers.lose_requests("quote grand")
      Peers.market.items["inn"].is_sold_out = true
    }

    since = checkpoint()
    run = run_command("change denver --skip-silent --accept-fees 380")
    expect run.exit_code == 3
      and run.stdout == ""
      and run.stderr.contains("supplier a didn't answer")
    expect not has_reserved(since) and run_command("status denver") == booked
  })
}

// ## Holds and confirms that get no answer

test "a silent hold or confirm is released, and only then does the piece go on" {
  with_trip(() => {
    (piece, item, next) = each(("car", "wagon", "van"), ("workshop", "loft", "boardroom"))
    if item == "wagon" {
      Peers.lose_replies("hold wagon")
    } else {
      Peers.lose_requests("confirm loft")
    }

    // The option may also be given to a later run.
    if each(false, true) {
      stopped = run_command("book denver")
      expect stopped.exit_code == 3 and not stopped.stdout.contains("passed over")
    }

    run = run_command("book denver --skip-silent")
    expect run.exit_code == 0 and confirmed_items().has(next) and Peers.market.held().is_empty()
    expect run.stderr.contains("supplier b didn't answer the request to")
      and run.stderr.contains(item)
    expect run.stdout.ends_with(
      "Along the way:\n  {piece}: {item} from supplier b: passed over, no answer\n"
        + "  {piece}: {item} from supplier b: released for free\n"
    )
    expect run_command("status denver") == CommandResult { stdout: run.stdout }
  })
}

test "a silent confirm that went through stays, and one that sold out is shown so" {
  with_trip(() => {
    Peers.lose_replies("confirm loft")
    is_sold_out = each(false, true)
    if is_sold_out { Peers.market.items["loft"].refuses_confirm_with = :sold_out }
    run = run_command("book denver --skip-silent")
    expect run.exit_code == 0 and not run.stdout.contains("passed over")
    expect confirmed_items().has("boardroom") == is_sold_out and confirmed_items().size == 3
    expect run.stdout.contains("loft from supplier b: sold out") == is_sold_out
  })
}

test "no alternative is tried while a silent choice's outcome is unknown" {
  with_trip(() => {
    if each(false, true) {
      set_peer_behavior("b", Behavior { path: "/reservations", response: :late(1s) })
    } else {
      Peers.lose_all_replies_after("confirmed {each("wagon", "loft", "grand")}")
    }

    since = checkpoint()
    first = run_command("book denver --skip-silent")
    expect first.stderr.contains("didn't answer the request to release")
    for run in [first, run_command("book denver --skip-silent")] {
      expect run.exit_code == 3 and not run.stdout.contains("passed over")
    }

    // Once the supplier is back, so is its choice.
    set_peer_behavior("b", Behavior { path: "/reservations" })
    Peers.mend()
    run = run_command("book denver {each("", "--skip-silent")}")
    expect run.exit_code == 0 and not run.stdout.contains("passed over")
    expect confirmed_items() == ["grand", "loft", "wagon"]
    for item in ["inn", "van", "boardroom"] { expect not has_sent(since, "\"{item}\"") }
  })
}

test "a silent choice that the trip can't do without is left as it is" {
  with_trip(() => {
    Peers.lose_requests("confirm loft")
    if each(false, true) {
      Peers.market.items["boardroom"].is_sold_out = true
    } else {
      edit_trip("200", "174.99")
    }

    since = checkpoint()
    run = run_command("book denver --skip-silent")
    expect run.exit_code == 3 and not run.stdout.contains("passed over")
    expect run.stderr.contains("supplier b didn't answer the request to confirm loft")
    expect not has_sent(since, "/release")

    Peers.mend()
    expect run_command("book denver").exit_code == 0
    expect confirmed_items() == ["grand", "loft", "wagon"]
  })
}

test "a choice that was passed over midway stays so, and a run without the option adds none" {
  with_trip(() => {
    Peers.lose_replies("hold wagon")
    Peers.lose_all_replies_after("held van")
    expect run_command("book denver --skip-silent").exit_code == 3

    Peers.mend()
    Peers.lose_requests("confirm loft")
    stopped = run_command("book denver")
    expect stopped.exit_code == 3 and stopped.stdout.count("passed over") == 1
    expect not stopped.stderr.contains("wagon")

    Peers.mend()
    expect run_command("book denver").exit_code == 0
    expect confirmed_items() == ["grand", "loft", "van"]
  })
}

test "change passes over a new piece's silent confirm, but not an old piece's silent cancel" {
  with_trip(() => {
    book_denver()
    drop_ben()
    Peers.lose_requests("confirm grand")
    Peers.lose_requests("cancel grand")
    Peers.market.accept(380, new_count: 1)
    if each(false, true) {
      expect run_command("change denver --accept-fees 380").exit_code == 3
    }

    expect run_command("change denver --accept-fees 380 --skip-silent").exit_code == 3
    expect guests_with_rooms() == ["Ana", "Ana", "Ben"]

    Peers.mend()
    run = run_command("change denver")
    expect run.exit_code == 0
      and run.stdout.contains("grand from supplier a: passed over, no answer")
    expect Peers.market.history[5..]
      == ["held grand", "released grand", "held inn", "confirmed inn", "canceled grand"]
  })
}

// The fake market checks at every call that no piece has two reservations, and the limit.
test "whatever fails, skipping silent choices ends with one whole trip" {
  set_time_limit(120s)
  with_trip(() => {
    Peers.lose_requests("quote inn")
    Peers.lose_requests("confirm loft")
    _ = simulate(() => run_command("book denver --skip-silent"))
    run = run_command("book denver --skip-silent")

    // An outage may have left other choices without an answer too. If one is the boardroom, the
    // trip has to wait for the loft.
    needs_loft = run.stdout.contains("boardroom from supplier a (alternative 1): passed over")
    needs_van = run.stdout.contains("wagon from supplier b: passed over")
    expect run.exit_code == (if needs_loft { 3 } else { 0 }) and not run.stdout.contains("sold out")

    Peers.mend()
    expect run_command("book denver").exit_code == 0
    room = if needs_loft { "loft" } else { "boardroom" }
    car = if needs_van { "van" } else { "wagon" }
    expect confirmed_items().join(" ") == ["grand", room, car].sorted().join(" ")
    expect Peers.market.held().is_empty() and Peers.market.charged == 0
  })
}
