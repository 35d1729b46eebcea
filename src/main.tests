// The helpers that the tests in scenes/ share. Those run the real main on a simulated machine, and
// each file has one subject. At every call, the fake suppliers' market also checks the limit, and
// that no piece is reserved twice.
import json
import server/scenarios {
  Checkpoint, CommandResult, Peers, peer_address, run_command, set_peer, write_file,
}
import ./fakes { FakeSuppliers }
import ./samples { denver_draft, denver_json }
import ./trip { Draft, Money }

with scenarios
with Peers = FakeSuppliers()

// ## The trip

pub fn with_trip(story: fn()) {
  variables: [Str] = [
    "SUPPLIER_A_URL={peer_address("a")}",
    "SUPPLIER_A_TOKEN=token-a",
    "SUPPLIER_B_URL={peer_address("b")}",
    "SUPPLIER_B_TOKEN=token-b",
  ]
  files: [(Str, [u8])] = [("denver/trip.json", denver_json)]
  scenarios.run(main, autostart: false, settings: variables, files: files, story)
}

// Writes the demo's trip.json, with one text in it replaced by another.
pub fn edit_trip(from: Str, to: Str) {
  write_file("denver/trip.json", denver_json.replace(from, to))
}

pub fn save_trip(draft: Draft) { write_file("denver/trip.json", json.encode(draft)) }

// Writes the demo's trip, with that change to it.
pub fn write_trip(change: fn(edit Draft)) {
  var draft = denver_draft()
  change(edit draft)
  save_trip(draft)
}

pub fn drop_ben() { write_trip((edit draft) => draft.travelers.truncate(1)) }

// He stays a night longer than the rooms are for.
pub fn leave_ben_without_a_room() {
  write_trip((edit draft) => {
    draft.travelers[1].leave = draft.travelers[1].leave.plus_days(1) else panic("that's a date")
  })
}

pub fn move_a_week() { save_trip(a_week_later()) }

pub fn a_week_later() -> Draft {
  var source = copy denver_json
  for (from, to) in [("10", "17"), ("11", "18"), ("13", "20")] {
    source = source.replace("05-{from}", "05-{to}")
  }

  json.decode<Draft>(source) catch e { panic("it can't be read: {e}") }
}

// ## Running commands

pub fn book_denver() { expect run_command("book denver").exit_code == 0 }

// Runs the command with that amount, and tells the market how many new pieces to expect.
pub fn run_accepting(verb: Str, amount: Money, new_count: Int = 0) -> CommandResult {
  Peers.market.accept(amount, new_count)
  run_command("{verb} denver --accept-fees {amount}")
}

pub fn run_without(supplier: Str, command: Str) -> CommandResult {
  set_peer(supplier, :down, optional: true)  // The run may have nothing to ask it.
  run = run_command(command)
  set_peer(supplier, :ok)
  run
}

// The command is refused, with that word, before it reads the suppliers' settings.
pub fn expect_refusal(command: Str, word: Str) {
  run = run_command("SUPPLIER_A_URL= {command}")
  expect run.exit_code == 2 and run.stdout == "" and run.stderr.contains(word)
}

// ## Stopping halfway

// Leaves a booking that has stopped with that change made, but not known of.
pub fn book_until(change: Text) {
  Peers.lose_all_replies_after(change)
  expect run_command("book denver").exit_code == 3
  Peers.mend()
}

// Leaves a booking that has stopped at the confirm for that item.
pub fn book_as_far_as(item: Text, has_arrived: Bool) {
  lose_confirm(item, has_arrived)
  expect run_command("book denver").exit_code == 3
  Peers.mend()
}

// The next confirm for that item will get no answer, whether or not it's carried out.
pub fn lose_confirm(item: Str, has_arrived: Bool) {
  if has_arrived {
    Peers.lose_all_replies_after("confirmed {item}")
  } else {
    Peers.lose_requests("confirm {item}")
  }
}

// Leaves a change for Ben's leaving that has stopped at the new hotel's confirm.
pub fn change_as_far_as_the_confirm(has_arrived: Bool) {
  book_denver()
  drop_ben()
  lose_confirm("grand", has_arrived)
  expect run_accepting("change", 380, new_count: 1).exit_code == 3
  Peers.mend()
}

// Leaves one whose new hotel is confirmed, and whose cancel of the old one never arrived.
pub fn change_as_far_as_the_cancel() {
  book_denver()
  drop_ben()
  Peers.lose_requests("cancel grand")
  expect run_accepting("change", 380, new_count: 1).exit_code == 3
  Peers.mend()
}

pub fn stop_a_change(stage: Int) {
  if stage == 2 { change_as_far_as_the_cancel() } else { change_as_far_as_the_confirm(stage == 1) }
}

// ## What the suppliers have

pub fn confirmed_items() -> List<Text> {
  Peers.market.confirmed().map(deal => deal.order.item).sorted()
}

// What it would cost to cancel all that's confirmed.
pub fn confirmed_fees() -> Money {
  Money(Peers.market.confirmed().sum(deal => deal.terms.cancel_fee))
}

pub fn confirmed_dates() -> List<Text> {
  Peers.market.confirmed().map(deal => "{deal.order.need.from}").sorted()
}

pub fn guests_with_rooms() -> List<Text> {
  rooms = Peers.market.confirmed().filter(deal => deal.order.need.kind is :rooms)
  rooms.flat_map(deal => deal.order.need.travelers).sorted()
}

pub fn has_nothing_left() -> Bool {
  confirmed_items().is_empty() and Peers.market.held().is_empty()
}

// ## What the suppliers were sent

pub fn has_called(since: Checkpoint) -> Bool {
  not (since.outgoing_calls("PUT").is_empty() and since.outgoing_calls("POST").is_empty())
}

// Whether a call about a reservation has had that text in it.
pub fn has_sent(since: Checkpoint, text: Str) -> Bool {
  since.outgoing_calls("PUT").any(call => call.contains(text))
}

// Whether anything that could reserve an item has been sent.
pub fn has_reserved(since: Checkpoint) -> Bool {
  has_sent(since, "/hold") or has_sent(since, "/confirm")
}
