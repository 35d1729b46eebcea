// The helpers that the tests in scenes/ share. Those run the real main on a simulated machine, and
// each file has one subject. At every call, the fake suppliers' market also checks the limit, and
// that no piece is reserved twice.
import json
import server/scenarios {
  Behavior, Checkpoint, CommandResult, Peers, checkpoint, peer_address, read_file, run_command,
  set_peer, set_peer_behavior, write_file,
}
import ./fakes { FakeSuppliers }
import ./samples { booked_record, denver_draft, denver_json }
import ./trip { Draft, Money }

with scenarios
with Peers = FakeSuppliers()

// ## The trip

pub fn with_trip(story: fn()) {
  variables: [Str] = [
    "SUPPLIER_A_URL={peer_address("a")}",
    "SUPPLIER_A_TOKEN=token-a",
    "SUPPLIER_B_URL={peer_address("b")}",
    "SUPPLIER_B_TOKEN=token-b",
  ]
  files: [(Str, [u8])] = [("denver/trip.json", denver_json)]
  scenarios.run(main, autostart: false, settings: variables, files: files, story)
}

// Writes the demo's trip.json, with one text in it replaced by another.
pub fn edit_trip(from: Str, to: Str) {
  write_file("denver/trip.json", denver_json.replace(from, to))
}

pub fn save_trip(draft: Draft) { write_file("denver/trip.json", json.encode(draft)) }

// Writes the demo's trip, with that change to it.
pub fn write_trip(change: fn(edit Draft)) {
  var draft = denver_draft()
  change(edit draft)
  save_trip(draft)
}

pub fn drop_ben() { write_trip((edit draft) => draft.travelers.truncate(1)) }

// He stays a night longer than the rooms are for.
pub fn leave_ben_without_a_room() {
  write_trip((edit draft) => {
    draft.travelers[1].leave = draft.travelers[1].leave.plus_days(1) else panic("that's a date")
  })
}

pub fn move_a_week() { save_trip(a_week_later()) }

pub fn a_week_later() -> Draft {
  var source = copy denver_json
  for (from, to) in [("10", "17"), ("11", "18"), ("13", "20")] {
    source = source.replace("05-{from}", "05-{to}")
  }

  json.decode<Draft>(source) catch e { panic("it can't be read: {e}") }
}

// ## Running commands

pub fn book_denver() { expect run_command("book denver").exit_code == 0 }

// Runs the command with that amount, and tells the market how many new pieces to expect.
pub fn run_accepting(verb: Str, amount: Money, new_count: Int = 0) -> CommandResult {
  Peers.market.accept(amount, new_count)
  run_command("{verb} denver --accept-fees {amount}")
}

pub fn run_without(supplier: Str, command: Str) -> CommandResult {
  set_peer(supplier, :down, optional: true)  // The run may have nothing to ask it.
  run = run_command(command)
  set_peer(supplier, :ok)
  run
}

// The command is refused, with that word, before it reads the suppliers' settings.
pub fn expect_refusal(command: Str, word: Str) {
  run = run_command("SUPPLIER_A_URL= {command}")
  expect run.exit_code == 2 and run.stdout == "" and run.stderr.contains(word)
}

// ## Stopping halfway

// Leaves a booking that has stopped with that change made, but not known of.
pub fn book_until(change: Text) {
  Peers.lose_all_replies_after(change)
  expect run_command("book denver").exit_code == 3
  Peers.mend()
}

// Leaves a booking that has stopped at the confirm for that item.
pub fn book_as_far_as(item: Text, has_arrived: Bool) {
  lose_confirm(item, has_arrived)
  expect run_command("book denver").exit_code == 3
  Peers.mend()
}

// The next confirm for that item will get no answer, whether or not it's carried out.
pub fn lose_confirm(item: Str, has_arrived: Bool) {
  if has_arrived {
    Peers.lose_all_replies_after("confirmed {item}")
  } else {
    Peers.lose_requests("confirm {item}")
  }
}

// Leaves a change for Ben's leaving that has stopped at the new hotel's confirm.
pub fn change_as_far_as_the_confirm(has_arrived: Bool) {
  book_denver()
  drop_ben()
  lose_confirm("grand", has_arrived)
  expect run_accepting("change", 380, new_count: 1).exit_code == 3
  Peers.mend()
}

// Leaves one whose new hotel is confirmed, and whose cancel of the old one never arrived.
pub fn change_as_far_as_the_cancel() {
  book_denver()
  drop_ben()
  Peers.lose_requests("cancel grand")
  expect run_accepting("change", 380, new_count: 1).exit_code == 3
  Peers.mend()
}

pub fn stop_a_change(stage: Int) {
  if stage == 2 { change_as_far_as_the_cancel() } else { change_as_far_as_the_confirm(stage == 1) }
}

// ## What the suppliers have

pub fn confirmed_items() -> List<Text> {
  Peers.market.confirmed().map(deal => deal.order.item).sorted()
}

// What it would cost to cancel all that's confirmed.
pub fn confirmed_fees() -> Money {
  Money(Peers.market.confirmed().sum(deal => deal.terms.cancel_fee))
}

pub fn confirmed_dates() -> List<Text> {
  Peers.market.confirmed().map(deal => "{deal.order.need.from}").sorted()
}

pub fn guests_with_rooms() -> List<Text> {
  rooms = Peers.market.confirmed().filter(deal => deal.order.need.kind is :rooms)
  rooms.flat_map(deal => deal.order.need.travelers).sorted()
}

pub fn has_nothing_left() -> Bool {
  confirmed_items().is_empty() and Peers.market.held().is_empty()
}

// ## What the suppliers were sent

pub fn has_called(since: Checkpoint) -> Bool {
  not (since.outgoing_calls("PUT").is_empty() and since.outgoing_calls("POST").is_empty())
}

// Whether a call about a reservation has had that text in it.
pub fn has_sent(since: Checkpoint, text: Str) -> Bool {
  since.outgoing_calls("PUT").any(call => call.contains(text))
}

// Whether anything that could reserve an item has been sent.
pub fn has_reserved(since: Checkpoint) -> Bool {
  has_sent(since, "/hold") or has_sent(since, "/confirm")
}

// ## Choices that get no quote

const without_b = """
  Along the way:
    hotel: inn from supplier b (alternative 1): passed over, no answer
    car: wagon from supplier b: passed over, no answer
    workshop: loft from supplier b: passed over, no answer

  """

test "plan --skip-silent goes on to the next choices, however a supplier fails to answer" {
  with_trip(() => {
    set_peer_behavior(
      "b",
      each(
        Behavior { response: :down },
        Behavior { response: :stall },
        Behavior { response: :status(401) },
        Behavior { response: :status(202), body: `{"status":"sold_out"}` },
        Behavior { body: `{"status":"passed_over"}` },
      ),
    )
    stopped = run_command("plan denver")
    expect stopped.exit_code == 3 and stopped.stdout == ""
    expect stopped.stderr.contains("supplier b gave no quote for")

    run = run_command("plan denver --skip-silent")
    plan = """
      After taking the free holds, it would confirm in this order:
        1. car: van from supplier a (alternative 1)
           285.00 USD, 40.00 USD to cancel, free hold for 15 min
        2. workshop: boardroom from supplier a (alternative 1)
           520.00 USD, 150.00 USD to cancel, free hold for 15 min
        3. hotel: grand from supplier a
           1,140.00 USD, 380.00 USD to cancel, free hold for 15 min
      Total price: 1,945.00 USD
      Fees at risk: 190.00 USD, of a limit of 200.00 USD

      """
    expect run.exit_code == 0 and run.stdout == plan + without_b
    expect run.stderr.count("wholetrip: ") == 3
    for item in ["inn", "wagon", "loft"] {
      expect run.stderr.contains("supplier b gave no quote for {item}: ")
    }
  })
}

test "--skip-silent makes no difference to a plan if every choice gets an answer" {
  with_trip(() => {
    for item in ["wagon", each("inn", "van")] { Peers.market.items[item].is_sold_out = true }
    expect run_command("plan denver --skip-silent") == run_command("plan denver")
  })
}

test "a trip that can't be booked without the silent choices is left unsettled" {
  with_trip(() => {
    set_peer("b", :down)
    is_too_risky = each(true, false)
    if is_too_risky {
      edit_trip("200", "189.99")
    } else {
      Peers.market.items["van"].is_sold_out = true
    }

    why = if is_too_risky {
      "it would put 190.00 USD at risk, and the limit is 189.99 USD"
    } else {
      "no choice for car is available"
    }

    run = run_command("{each("plan", "book")} denver --skip-silent")
    expect run.exit_code == 3
      and run.stdout == ""
      and run.stderr.ends_with(
        "wholetrip: supplier b didn't answer, and without those quotes {why}. Nothing was reserved.\n"
      )
    expect Peers.market.history.is_empty() and read_file("denver/record.json") is none
  })
}

test "an unknown item is never passed over, and the calls that it cuts short aren't silences" {
  with_trip(() => {
    Peers.lose_requests("quote wagon")
    set_peer("a", :slow(3s))
    edit_trip(`"van"`, `"vanx"`)
    late = run_command("plan denver --skip-silent")
    expect late.exit_code == 2 and late.stderr.contains("supplier a has no item vanx")
    expect late.stderr.contains("supplier b gave no quote for wagon")

    edit_trip(`"loft"`, `"loftx"`)
    early = run_command("plan denver --skip-silent")
    expect early.exit_code == 2 and early.stderr.contains("supplier b has no item loftx")
    expect not early.stderr.contains("gave no quote")
  })
}

test "--skip-silent excuses no mistake in the folder, and only some commands take it" {
  with_trip(() => {
    leave_ben_without_a_room()
    expect_refusal("plan denver --skip-silent", "Ben")
    write_file("denver/trip.json", denver_json)
    write_file("denver/record.json", booked_record)
    expect_refusal("plan denver --skip-silent", "status")
    edit_trip("USD", "EUR")
    expect_refusal("change denver --skip-silent --accept-fees 505", "currency")
    for verb in ["cancel", "cancel-all", "status"] {
      expect_refusal("{verb} denver --skip-silent", "skip-silent")
    }
  })
}

test "book --skip-silent does without a supplier that's down, and change keeps what it booked" {
  with_trip(() => {
    run = run_without("b", "book denver --skip-silent")
    expect run.exit_code == 0 and confirmed_items() == ["boardroom", "grand", "van"]
    expect run.stdout.ends_with("Total price: 1,945.00 USD\n" + without_b)
    expect run.stderr.count("supplier b gave no quote for") == 3
    for verb in ["status", "change"] {
      expect run_command("{verb} denver") == CommandResult { stdout: run.stdout }
    }

    // A later change may use those choices again.
    move_a_week()
    moved = run_accepting("change", 570, new_count: 3)
    expect moved.exit_code == 0 and not moved.stdout.contains("passed over")
    expect confirmed_items() == ["grand", "loft", "wagon"]
  })
}

test "a choice stays passed over when the others sell out, even in a later run" {
  with_trip(() => {
    Peers.lose_requests("quote inn")
    Peers.market.items["grand"].refuses_confirm_with = :sold_out
    var command: Text = "book denver --skip-silent"
    is_later_run = each(false, true)
    if is_later_run {
      Peers.lose_all_replies_after("confirmed loft")
      expect run_command(command).exit_code == 3
      Peers.mend()
      command = "book denver {each("", "--skip-silent")}"
    }

    run = run_command(command)
    account = """
      The trip fell through: no choice for hotel is available.
        hotel: inn from supplier b (alternative 1): passed over, no answer
        hotel: grand from supplier a: sold out
        car: wagon from supplier b: canceled for 25.00 USD
        workshop: loft from supplier b: canceled for 100.00 USD
      Lost in fees: 125.00 USD, of a limit of 200.00 USD

      """
    expect run.exit_code == 1 and run.stdout == account and has_nothing_left()
    expect run.stderr.contains("gave no quote for inn") == not is_later_run
  })
}

test "change --skip-silent passes over a new piece's choice, and isn't remembered" {
  with_trip(() => {
    book_denver()
    drop_ben()
    for item in ["grand", "van", "boardroom"] { Peers.lose_requests("quote {item}") }
    since = checkpoint()
    line = "Along the way:\n  hotel: grand from supplier a: passed over, no answer\n"
    preview = run_command("change denver --skip-silent")
    expect preview.exit_code == 1 and preview.stdout.ends_with("--accept-fees AMOUNT.\n" + line)
    expect preview.stdout.contains("Fees to accept: 380.00 USD\nTotal price: 1,420.00 USD\n")
    expect preview.stderr.contains("supplier a gave no quote for grand")
    expect run_accepting("change", 380, new_count: 1).exit_code == 3 and not has_reserved(since)

    run = run_command("change denver --skip-silent --accept-fees 380")
    expect run.exit_code == 0 and run.stdout.contains(line)
    expect run_command("status denver").stdout == run.stdout
    expect Peers.market.history[5..] == ["held inn", "confirmed inn", "canceled grand"]
    expect guests_with_rooms() == ["Ana"]
  })
}

test "change --skip-silent still stops if a check gets no answer, or no choice is left" {
  with_trip(() => {
    booked = run_command("book denver")
    drop_ben()
    if each(false, true) {
      set_peer("a", :down)
    } else {
      Peers.lose_requests("quote grand")
      Peers.market.items["inn"].is_sold_out = true
    }

    since = checkpoint()
    run = run_command("change denver --skip-silent --accept-fees 380")
    expect run.exit_code == 3
      and run.stdout == ""
      and run.stderr.contains("supplier a didn't answer")
    expect not has_reserved(since) and run_command("status denver") == booked
  })
}

// ## Holds and confirms that get no answer

test "a silent hold or confirm is released, and only then does the piece go on" {
  with_trip(() => {
    (piece, item, next) = each(("car", "wagon", "van"), ("workshop", "loft", "boardroom"))
    if item == "wagon" {
      Peers.lose_replies("hold wagon")
    } else {
      Peers.lose_requests("confirm loft")
    }

    // The option may also be given to a later run.
    if each(false, true) {
      stopped = run_command("book denver")
      expect stopped.exit_code == 3 and not stopped.stdout.contains("passed over")
    }

    run = run_command("book denver --skip-silent")
    expect run.exit_code == 0 and confirmed_items().has(next) and Peers.market.held().is_empty()
    expect run.stderr.contains("supplier b didn't answer the request to")
      and run.stderr.contains(item)
    expect run.stdout.ends_with(
      "Along the way:\n  {piece}: {item} from supplier b: passed over, no answer\n"
        + "  {piece}: {item} from supplier b: released for free\n"
    )
    expect run_command("status denver") == CommandResult { stdout: run.stdout }
  })
}

test "a silent confirm that went through stays, and one that sold out is shown so" {
  with_trip(() => {
    Peers.lose_replies("confirm loft")
    is_sold_out = each(false, true)
    if is_sold_out { Peers.market.items["loft"].refuses_confirm_with = :sold_out }
    run = run_command("book denver --skip-silent")
    expect run.exit_code == 0 and not run.stdout.contains("passed over")
    expect confirmed_items().has("boardroom") == is_sold_out and confirmed_items().size == 3
    expect run.stdout.contains("loft from supplier b: sold out") == is_sold_out
  })
}

test "no alternative is tried while a silent choice's outcome is unknown" {
  with_trip(() => {
    if each(false, true) {
      set_peer_behavior("b", Behavior { path: "/reservations", response: :late(1s) })
    } else {
      Peers.lose_all_replies_after("confirmed {each("wagon", "loft", "grand")}")
    }

    since = checkpoint()
    first = run_command("book denver --skip-silent")
    expect first.stderr.contains("didn't answer the request to release")
    for run in [first, run_command("book denver --skip-silent")] {
      expect run.exit_code == 3 and not run.stdout.contains("passed over")
    }

    // Once the supplier is back, so is its choice.
    set_peer_behavior("b", Behavior { path: "/reservations" })
    Peers.mend()
    run = run_command("book denver {each("", "--skip-silent")}")
    expect run.exit_code == 0 and not run.stdout.contains("passed over")
    expect confirmed_items() == ["grand", "loft", "wagon"]
    for item in ["inn", "van", "boardroom"] { expect not has_sent(since, "\"{item}\"") }
  })
}

test "a silent choice that the trip can't do without is left as it is" {
  with_trip(() => {
    Peers.lose_requests("confirm loft")
    if each(false, true) {
      Peers.market.items["boardroom"].is_sold_out = true
    } else {
      edit_trip("200", "174.99")
    }

    since = checkpoint()
    run = run_command("book denver --skip-silent")
    expect run.exit_code == 3 and not run.stdout.contains("passed over")
    expect run.stderr.contains("supplier b didn't answer the request to confirm loft")
    expect not has_sent(since, "/release")

    Peers.mend()
    expect run_command("book denver").exit_code == 0
    expect confirmed_items() == ["grand", "loft", "wagon"]
  })
}

test "a choice that was passed over midway stays so, and a run without the option adds none" {
  with_trip(() => {
    Peers.lose_replies("hold wagon")
    Peers.lose_all_replies_after("held van")
    expect run_command("book denver --skip-silent").exit_code == 3

    Peers.mend()
    Peers.lose_requests("confirm loft")
    stopped = run_command("book denver")
    expect stopped.exit_code == 3 and stopped.stdout.count("passed over") == 1
    expect not stopped.stderr.contains("wagon")

    Peers.mend()
    expect run_command("book denver").exit_code == 0
    expect confirmed_items() == ["grand", "loft", "van"]
  })
}

test "change passes over a new piece's silent confirm, but not an old piece's silent cancel" {
  with_trip(() => {
    book_denver()
    drop_ben()
    Peers.lose_requests("confirm grand")
    Peers.lose_requests("cancel grand")
    Peers.market.accept(380, new_count: 1)
    if each(false, true) {
      expect run_command("change denver --accept-fees 380").exit_code == 3
    }

    expect run_command("change denver --accept-fees 380 --skip-silent").exit_code == 3
    expect guests_with_rooms() == ["Ana", "Ana", "Ben"]

    Peers.mend()
    run = run_command("change denver")
    expect run.exit_code == 0
      and run.stdout.contains("grand from supplier a: passed over, no answer")
    expect Peers.market.history[5..]
      == ["held grand", "released grand", "held inn", "confirmed inn", "canceled grand"]
  })
}

// The fake market checks at every call that no piece has two reservations, and the limit.
test "whatever fails, skipping silent choices ends with one whole trip" {
  set_time_limit(120s)
  with_trip(() => {
    Peers.lose_requests("quote inn")
    Peers.lose_requests("confirm loft")
    _ = simulate(() => run_command("book denver --skip-silent"))
    run = run_command("book denver --skip-silent")

    // An outage may have left other choices without an answer too. If one is the boardroom, the
    // trip has to wait for the loft.
    needs_loft = run.stdout.contains("boardroom from supplier a (alternative 1): passed over")
    needs_van = run.stdout.contains("wagon from supplier b: passed over")
    expect run.exit_code == (if needs_loft { 3 } else { 0 }) and not run.stdout.contains("sold out")

    Peers.mend()
    expect run_command("book denver").exit_code == 0
    room = if needs_loft { "loft" } else { "boardroom" }
    car = if needs_van { "van" } else { "wagon" }
    expect confirmed_items().join(" ") == ["grand", room, car].sorted().join(" ")
    expect Peers.market.held().is_empty() and Peers.market.charged == 0
  })
}
