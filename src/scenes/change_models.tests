// Any series of changes, against plain models of what the suppliers should then have.
import server/scenarios { CommandResult, FakeResponse, Peers, run_command, write_file }
import ../fakes { FakeSuppliers }
import ../main {
  a_week_later, book_denver, change_as_far_as_the_cancel, confirmed_fees, confirmed_items,
  guests_with_rooms, has_nothing_left, lose_confirm, run_accepting, save_trip, with_trip,
  write_trip,
}
import ../protocol { Deal }
import ../samples { checked, denver_draft, denver_json }
import ../trip { Draft, Kind, Money, Piece }

with scenarios
with Peers = FakeSuppliers()

data Edit { has_ben: Bool, is_later: Bool, is_inn_only: Bool, is_reversed: Bool, car: Drivers }
type Drivers = ana | everyone | no_car
type Mishap = smooth | phone_call | sold_out | lost_confirm | lost_reply | lost_cancel
type ItemName = grand | inn | wagon | loft
data Turn { edited: Edit, mishap: Mishap, item: ItemName, then_cancels: Bool }
type Turns = List<Turn> where it.size <= 4

fn Edit.draft(self) -> Draft {
  var draft = if @is_later { a_week_later() } else { denver_draft() }
  if not @has_ben { draft.travelers.truncate(1) }
  if @is_inn_only { draft.pieces[0].choices = [draft.pieces[0].choices[1]] }
  match @car {
    :ana => {}
    :everyone => draft.pieces[1].travelers = none
    :no_car => _ = draft.pieces.remove(1)
  }

  if @is_reversed {
    draft.travelers.reverse()
    draft.pieces.reverse()
  }

  draft
}

// README.md's rule for the pieces that a change keeps, going by what the suppliers have. They don't
// know the pieces' names, but each piece here has a kind of its own.
fn would_keep(deal: Deal, piece: Piece) -> Bool {
  (had, wanted) = (deal.order.need, piece.need)
  had.kind == wanted.kind
    and had.from == wanted.from
    and had.to == wanted.to
    and piece.choices.any(choice => choice.item == deal.order.item)
    and wanted.travelers.all(name => had.travelers.has(name))
    and (had.kind is not :rooms or had.travelers.size == wanted.travelers.size)
}

// What a change should do. `kept` and `dropped` are references at the suppliers.
data Expected { kept: List<Text>, dropped: List<Text>, fees: Money, new_count: Int }

// `booked` has the references of the trip's pieces that are still confirmed.
fn expected_change(booked: [Text], wanted: [Piece]) -> Expected {
  kept = booked.filter(reference => {
    wanted.any(piece => would_keep(Peers.market.deal_of(reference), piece))
  })

  dropped = booked.filter(reference => not kept.has(reference))
  fees = Money(dropped.sum(reference => Peers.market.deal_of(reference).terms.cancel_fee))
  Expected { kept, dropped, fees, new_count: wanted.size - kept.size }
}

// Runs one change to its end, and returns whether the edit was taken.
fn play(turn: Turn, is_spoiled: Bool) -> Bool {
  draft = turn.edited.draft()
  save_trip(draft)
  pieces = checked(draft).pieces
  before = Peers.market.confirmed_references()
  Expected { kept, dropped, fees, new_count } = expected_change(before, pieces)

  shown = run_command("change denver")
  expect Peers.market.confirmed_references() == before
  if new_count == 0 and dropped.is_empty() and not is_spoiled {
    expect shown.exit_code == 0
    return true
  }

  expect shown.exit_code == 1 and shown.stdout.contains("Fees to accept: {fees} USD")
  item = turn.item.name
  match turn.mishap {
    :sold_out => Peers.market.items[item].refuses_confirm_with = :sold_out
    :lost_confirm => lose_confirm(item, has_arrived: false)
    :lost_reply => lose_confirm(item, has_arrived: true)
    :lost_cancel => Peers.lose_requests("cancel {item}")
    :smooth | :phone_call => {}
  }

  var exit_code = run_accepting("change", fees, new_count).exit_code
  Peers.market.items[item].refuses_confirm_with = none
  Peers.mend()
  if exit_code == 3 {
    expect run_command("status denver").exit_code == 3
    ended = run_command(if turn.then_cancels { "cancel denver" } else { "change denver" }).exit_code
    expect ended == 0 or (turn.then_cancels and ended == 1)
    exit_code = if turn.then_cancels { 1 - ended } else { 0 }
  }

  after = Peers.market.confirmed_references()
  if exit_code == 0 {
    expect after.size == pieces.size and kept.all(reference => after.has(reference))
    expect pieces.all(piece => Peers.market.confirmed().any(deal => would_keep(deal, piece)))
  } else {
    expect exit_code == 1 and after == before
  }

  exit_code == 0
}

test "after any changes the suppliers have just the trip that's shown, and all fees are told" (
  turns: Turns,
) {
  set_time_limit(120s)
  with_trip(() => {
    book_denver()
    var is_spoiled = false
    for turn in turns {
      if turn.mishap is :phone_call and confirmed_items().has(turn.item.name) {
        Peers.market.cancel_by_phone(turn.item.name)
        is_spoiled = true
      }

      if play(turn, is_spoiled) { is_spoiled = false }
      status = run_command("status denver")
      expect status.exit_code == (if is_spoiled { 3 } else { 0 }) and Peers.market.held().is_empty()
      cancellations = Peers.market.history.count(line => line.starts_with("canceled "))
      expect status.stdout.count(": canceled ") == cancellations
      lost = "Lost in fees: {Peers.market.charged.text().with_commas()} USD"
      expect status.stdout.contains(lost) == (cancellations > 0)
    }

    fees = confirmed_fees()
    expect run_command("cancel-all denver").stdout == "Fees to accept: {fees} USD\n"
    ended = run_accepting("cancel-all", fees)
    expect ended.exit_code == 0 and has_nothing_left()
    expect ended.stdout.ends_with("Lost in fees: {Peers.market.charged.text().with_commas()} USD\n")
  })
}

// ## Changes that take over from unfinished ones

// The lines under that heading of a preview.
fn would_cancel(preview: CommandResult) -> List<Text> {
  (_, some(rest)) = preview.stdout.cut_text("It would cancel:\n") else return []
  var listed = List<Text>()
  for line in rest.lines() { listed.push(line.strip_prefix("  ") else break) }
  listed
}

test "a preview lists the rooms that an earlier change left standing, even if they'd do again" {
  with_trip(() => {
    change_as_far_as_the_cancel()
    Peers.market.cancel_newest_by_phone("grand")
    expect run_command("change denver").exit_code == 3
    if each(false, true) { write_file("denver/trip.json", denver_json) }

    preview = run_command("change denver")
    expect preview.exit_code == 1 and preview.stdout.contains("Fees to accept: 0.00 USD\n")
    expect preview.stdout.contains("It would book:\n  hotel: grand from supplier a\n")
    expect would_cancel(preview) == [
      "hotel: grand from supplier a, already canceled by someone else",
      "hotel: grand from supplier a, 380.00 USD to cancel, accepted before",
    ]
  })
}

// From now on every cancel gets a 503, and isn't carried out, or else they work again.
fn set_cancels(work: Bool) {
  if work { return Peers.mend() }
  for item in Peers.market.items.keys() {
    Peers.reply_to_all("cancel {item}", FakeResponse { status: 503 })
  }
}

test "the first rooms stay if their replacement is lost after a second change has taken over" {
  with_trip(() => {
    book_denver()
    write_trip((edit draft) => {
      draft.travelers.truncate(1)
      draft.pieces[2].to = draft.pieces[2].to.plus_days(1) else panic("that's a date")
    })

    set_cancels(work: false)
    expect run_accepting("change", 480, new_count: 2).exit_code == 3
    Peers.market.cancel_newest_by_phone("loft")
    expect run_command("change denver").exit_code == 3
    Peers.market.accept(480, new_count: 1)
    expect run_command("change denver --accept-fees 0").exit_code == 3

    Peers.market.cancel_newest_by_phone("grand")
    set_cancels(work: true)
    expect run_command("change denver").exit_code == 3 and guests_with_rooms() == ["Ana", "Ben"]
    expect confirmed_items() == ["grand", "loft", "loft", "wagon"]

    preview = run_command("change denver")
    expect preview.exit_code == 1 and preview.stdout.contains("Fees to accept: 0.00 USD\n")
    expect would_cancel(preview) == [
      "hotel: grand from supplier a, already canceled by someone else",
      "hotel: grand from supplier a, 380.00 USD to cancel, accepted before",
      "workshop: loft from supplier b, 100.00 USD to cancel, accepted before",
    ]

    Peers.market.accept(480, new_count: 1)
    run = run_command("change denver --accept-fees 0")
    expect run.exit_code == 0 and run.stdout.ends_with("Lost in fees: 960.00 USD\n")
    expect guests_with_rooms() == ["Ana"] and confirmed_items() == ["grand", "loft", "wagon"]
  })
}

// A change, then someone cancels a piece of the trip by phone, and then `change` is run again.
data Takeover { at_first: Cancels, lost: Kind, later: Cancels, next_edit: Edit? }

// `also_stuck` is the same as `stuck`, and is there so that more generated changes are left
// unfinished, for the next one to take over from.
type Cancels = stuck | also_stuck | working

type Takeovers = List<Takeover> where 2 <= it.size <= 5

// The trip's reservations at the suppliers, by reference.
data Life {
  pieces: List<Text>,     // those of the latest trip.json that was taken
  unchanged: List<Text>,  // what those were when no change was last unfinished
}

// They're still confirmed, though a change has replaced or dropped them.
fn Life.old_pieces(self) -> List<Text> {
  Peers.market.confirmed_references().filter(reference => not @pieces.has(reference))
}

fn Life.has_lost_a_new_piece(self) -> Bool {
  confirmed = Peers.market.confirmed_references()
  @pieces.any(reference => not @unchanged.has(reference) and not confirmed.has(reference))
}

fn preview_lines(references: [Text], note: Str) -> List<Text> {
  lines = references.map(reference => {
    Deal { order, terms } = Peers.market.deal_of(reference)
    name = match order.need.kind {
      :rooms => "hotel"
      :car => "car"
      :meeting => "workshop"
    }

    supplier = Peers.market.items[order.item].supplier
    "{name}: {order.item} from supplier {supplier}, {terms.cancel_fee} USD to cancel{note}"
  })

  lines.sorted()
}

fn Life.change(edit self, draft: Draft, cancels: Cancels) {
  if @old_pieces().is_empty() { @unchanged = @pieces }
  save_trip(draft)
  wanted = checked(draft).pieces
  before = Peers.market.confirmed_references()
  booked = before.filter(reference => @pieces.has(reference))
  Expected { kept, dropped, fees, new_count } = expected_change(booked, wanted)

  // The preview lists all that's confirmed and isn't kept, and itself cancels nothing.
  set_cancels(work: cancels is :working)
  preview = run_command("change denver")
  listed = would_cancel(preview).filter(line => not line.ends_with("by someone else"))
  expect listed.first_items(dropped.size).sorted() == preview_lines(dropped, "")
  expect listed[dropped.size..].sorted() == preview_lines(@old_pieces(), ", accepted before")
  expect preview.exit_code == 0 or preview.stdout.contains("Fees to accept: {fees} USD\n")
  expect Peers.market.confirmed_references() == before

  Peers.market.accept(fees, new_count)
  run = run_command("change denver --accept-fees {fees}")
  after = Peers.market.confirmed_references()
  @pieces = kept + after.filter(reference => not before.has(reference))
  expect @pieces.size == wanted.size and run.exit_code == if after == @pieces { 0 } else { 3 }
  expect if cancels is :working { after == @pieces } else { after.starts_with(before) }
}

test "however many changes take over, old pieces are previewed, and stand while a new one is lost" (
  first: Edit,
  turns: Takeovers,
) {
  set_time_limit(120s)
  with_trip(() => {
    book_denver()
    Peers.market.may_end = true
    booked = Peers.market.confirmed_references()
    var life = Life { pieces: booked, unchanged: booked }, edited = first
    for turn in turns {
      if life.old_pieces().is_empty() or life.has_lost_a_new_piece() {
        life.change(edited.draft(), turn.at_first)
        edited = turn.next_edit else edited
      }

      for reference in life.pieces {
        if Peers.market.deal_of(reference).order.need.kind == turn.lost {
          Peers.market.revoke(reference)
        }
      }

      old_pieces = life.old_pieces()
      if old_pieces.is_empty() { continue }

      set_cancels(work: turn.later is :working)
      expect run_command("change denver").exit_code == 3 or life.old_pieces().is_empty()
      must_stand = life.has_lost_a_new_piece() or turn.later is not :working
      expect life.old_pieces() == if must_stand { old_pieces } else { [] }
    }
  })
}
