// The suppliers' addresses and tokens.
import server/scenarios {
  Behavior, CommandResult, FakeResponse, Peers, checkpoint, peer_address, read_file, run_command,
  set_disk_fault, set_peer, set_peer_behavior,
}
import ../fakes { FakeSuppliers }
import ../main {
  book_denver, book_until, confirmed_items, has_called, has_nothing_left, has_sent, run_accepting,
  run_without, with_trip, write_trip,
}
import ../trip { Choices, SupplierId }

with scenarios
with Peers = FakeSuppliers()

test "a supplier's token has to be set" {
  with_trip(() => {
    run = run_command("SUPPLIER_A_TOKEN= plan denver")
    expect run.exit_code == 2 and run.stderr.contains("SUPPLIER_A_TOKEN")
  })
}

test "a supplier's address has to be valid" {
  with_trip(() => {
    run = run_command("SUPPLIER_B_URL={each("", "nowhere")} plan denver")
    expect run.exit_code == 2 and run.stderr.contains("SUPPLIER_B_URL")
  })
}

// ## Tokens stay secret

test "the record holds no secret" {
  with_trip(() => {
    expect run_command("SUPPLIER_A_URL={peer_address("a")}/?key=token-x book denver").exit_code == 0
    expect read_file("denver/record.json") is some(saved) and not saved.contains("token-")
  })
}

test "no message shows a token or a query, even if a supplier sends them back" {
  with_trip(() => {
    address = "SUPPLIER_B_URL={peer_address("b")}/?key=token-x"
    has_begun = each(false, true)
    if has_begun {
      Peers.lose_all_replies_after("confirmed loft")
      expect run_command("{address} book denver").exit_code == 3
    }

    echo = `{"status":"token-b","error":"token-b isn't good for /?key=token-x"}`
    set_peer_behavior(
      "b",
      each(
        Behavior { response: :down },
        Behavior { response: :status(401), body: echo },
        Behavior { response: :status(500), body: echo },
        Behavior { body: echo },
      ),
    )

    run = run_command("{address} {if has_begun { "cancel" } else { "book" }} denver")
    expect run.exit_code == 3 and run.stderr.contains("supplier b")
    saved = read_file("denver/record.json") else ""
    expect not (run.stdout + run.stderr + saved).contains("token-")
  })
}

// The fake suppliers fail the test if a call has any token but their own.
test "a token doesn't follow a redirect to the other supplier" {
  with_trip(() => {
    book_denver()
    Peers.market.accept(505, 0)
    target = "{peer_address("b")}/reservations/redirected/release"
    set_peer_behavior("a", Behavior { response: :status(307), headers: [("location", target)] })
    since = checkpoint()
    expect run_command("{each("change", "cancel-all")} denver --accept-fees 505").exit_code == 3
    expect not has_sent(since, "redirected")
  })
}

// ## Other addresses and accounts

test "cancel refuses a new token, unless it's told that the account is the same" {
  with_trip(() => {
    book_until("confirmed wagon")
    Peers.token_b = "token-new"
    since = checkpoint()
    expect run_command("SUPPLIER_B_TOKEN=token-new cancel denver").exit_code == 2
    expect not has_called(since)

    run = run_command("SUPPLIER_B_TOKEN=token-new cancel denver --same-account")
    expect run.exit_code == 0 and run.stdout.contains("Lost in fees: 25.00 USD")
    expect Peers.market.history.last() == "canceled wagon"
    expect read_file("denver/record.json") is some(saved) and not saved.contains("token-")
  })
}

test "whichever token or query changes, an unsettled booking is left just as it was" {
  set_time_limit(120s)
  with_trip(() => {
    (supplier, other) = each(("a", "b"), ("b", "a"))
    prefix = "SUPPLIER_{supplier.upper_ascii()}"
    address = "{prefix}_URL={peer_address(supplier)}/"
    (before, after) = match each(0..4) {
      0 => (address, "{prefix}_TOKEN=token-new")
      1 => (address, "{address}?key=token-new")
      2 => ("{address}?key=token-old", "{address}?key=token-new")
      else => ("{address}?key=token-old", address)
    }

    Peers.lose_all_replies_after("confirmed loft")
    expect run_command("{before} book denver").exit_code == 3
    if each(false, true) {
      expect run_without("b", "{before} cancel denver").exit_code == 3
    }

    Peers.mend()

    saved = read_file("denver/record.json") else panic("the booking has begun")
    since = checkpoint()
    for verb in ["book", "cancel"] {
      run = run_command("{after} {verb} denver")
      expect run.exit_code == 2 and run.stdout == "" and run.stderr.contains("--same-account")
      expect run.stderr.contains("supplier {supplier}")
        and not run.stderr.contains("supplier {other}")
      expect not (run.stderr + saved).contains("token-")
    }

    expect not has_called(since) and read_file("denver/record.json") == saved

    // The settings that it began with still work, and once it's settled any will do.
    settled = run_command("{before} cancel denver")
    expect settled.exit_code == 0 and run_command("{after} cancel denver") == settled
  })
}

test "--same-account is for one run, and doesn't excuse another address" {
  with_trip(() => {
    book_until("confirmed wagon")
    since = checkpoint()
    moved = run_command("SUPPLIER_B_URL={peer_address("a")} book --same-account denver")
    expect moved.exit_code == 2 and moved.stderr.contains("began with the suppliers at")
    expect not has_called(since)

    Peers.token_b = "token-new"
    Peers.lose_requests("confirm grand")
    expect run_command("SUPPLIER_B_TOKEN=token-new book --same-account denver").exit_code == 3
    Peers.mend()
    expect run_command("SUPPLIER_B_TOKEN=token-new book denver").exit_code == 2
    expect run_command("SUPPLIER_B_TOKEN=token-new book --same-account denver").exit_code == 0
  })
}

test "a supplier stays fixed even if all that it was asked for came to nothing" {
  with_trip(() => {
    for item in ["wagon", "loft"] { Peers.market.items[item].refuses_confirm_with = :sold_out }
    book_denver()
    moved = run_command("SUPPLIER_B_URL={peer_address("b2")} change denver")
    expect moved.exit_code == 2 and moved.stderr.contains(peer_address("b"))
  })
}

test "cancel takes new settings for a supplier that an unfinished booking hasn't reached" {
  with_trip(() => {
    book_until("held grand")
    moved = run_command("SUPPLIER_A_URL={peer_address("a2")} cancel denver")
    expect moved.exit_code == 2 and moved.stderr.ends_with("suppliers at {peer_address("a")}/\n")

    settings = "SUPPLIER_B_URL={peer_address("b2")}/?key=1 SUPPLIER_B_TOKEN=token-new"
    expect run_command("{settings} cancel denver").exit_code == 0 and has_nothing_left()
  })
}

test "a mistyped address can be corrected, until something is reserved there" {
  with_trip(() => {
    mistyped = "SUPPLIER_B_URL={peer_address("nowhere")}"
    set_peer("nowhere", :down)
    booked = run_command("{mistyped} book denver --skip-silent")
    expect booked.exit_code == 0 and confirmed_items() == ["boardroom", "grand", "van"]
    expect run_command("change denver") == CommandResult { stdout: booked.stdout }

    write_trip((edit draft) => draft.pieces[1].choices = [draft.pieces[1].choices[0]])
    changed = run_accepting("change", 40, new_count: 1)
    expect changed.exit_code == 0 and changed.stdout.contains("Total price: 1,870.00 USD\n")
    expect confirmed_items() == ["boardroom", "grand", "wagon"]

    since = checkpoint()
    expect run_command("{mistyped} cancel-all denver --accept-fees 555").exit_code == 2
    expect not has_called(since)

    ended = run_accepting("cancel-all", 555)
    expect ended.exit_code == 0 and ended.stdout.ends_with("Lost in fees: 595.00 USD\n")
    expect has_nothing_left()
  })
}

test "cancel-all doesn't begin with other suppliers or accounts, or if it can't be saved" {
  with_trip(() => {
    book_denver()
    command = "cancel-all denver --accept-fees 505"
    since = checkpoint()
    for setting in ["SUPPLIER_B_URL={peer_address("a")}", "SUPPLIER_B_TOKEN=token-new"] {
      expect run_command("{setting} {command}").exit_code == 2
    }

    set_disk_fault(:full)
    unsaved = run_command(command)
    expect unsaved.exit_code == 3 and unsaved.stdout == ""
    set_disk_fault(:ok)
    expect not has_called(since) and run_command("status denver").exit_code == 0

    Peers.token_b = "token-new"
    Peers.market.accept(505, 0)
    expect run_command("SUPPLIER_B_TOKEN=token-new {command} --same-account").exit_code == 0
  })
}

test "change checks the addresses and accounts, even if there's nothing to change" {
  with_trip(() => {
    book_denver()
    since = checkpoint()
    for setting in ["SUPPLIER_B_URL={peer_address("a")}", "SUPPLIER_B_TOKEN=token-new"] {
      expect run_command("{setting} change denver").exit_code == 2
    }

    expect not has_called(since)
    Peers.token_b = "token-new"
    expect run_command("SUPPLIER_B_TOKEN=token-new change denver --same-account").exit_code == 0
  })
}

type Setup = usual | other_address | other_token | other_query
type Needs = only_a | only_b | both

// `needs` is for a booking or a change that this run begins. If `is_stuck`, a hotel's hold fails.
data Visit { a: Setup, b: Setup, same_account: Bool, needs: Needs, is_stuck: Bool }
type Visits = List<Visit> where 2 <= it.size <= 6

fn Visit.setup(self, supplier: SupplierId) -> Setup {
  if supplier is :a { @a } else { @b }
}

// Makes the fake suppliers expect these tokens, and returns the settings for a command.
fn Visit.settings(self) -> Text {
  Peers.token_a = if @a is :other_token { "token-new" } else { "token-a" }
  Peers.token_b = if @b is :other_token { "token-new" } else { "token-b" }
  addresses = SupplierId.all.map(supplier => {
    setup = @setup(supplier)
    address = peer_address("{supplier}{if setup is :other_address { "2" } else { "" }}")
    "SUPPLIER_{supplier.name.upper_ascii()}_URL={address}/{if setup is :other_query { "?key=1" } else { "" }}"
  })

  "{addresses.join(" ")} SUPPLIER_A_TOKEN={Peers.token_a} SUPPLIER_B_TOKEN={Peers.token_b}"
}

// Runs the command, and returns whether it went ahead. `fixed` has each supplier's settings from
// when it first got a hold or a confirm.
fn Visit.run(self, command: Str, edit fixed: Map<SupplierId, Setup>) -> Bool {
  is_refused = fixed.any((supplier, was) => {
    now = @setup(supplier)
    now != was and (was is :other_address or now is :other_address or not @same_account)
  })

  for item in ["grand", "inn"] {
    Peers.reply_to_next("hold {item}", if @is_stuck { [FakeResponse { status: 400 }] } else { [] })
  }

  since = checkpoint()
  run = run_command("{@settings()} {command} {if @same_account { "--same-account" } else { "" }}")
  expect (run.exit_code == 2) == is_refused and has_called(since) != is_refused
  for supplier in SupplierId.all {
    is_tried = since.outgoing_calls("PUT").any(call => call.peer.starts_with(supplier.name))
    if is_tried { _ = fixed.get_or_insert(supplier, @setup(supplier)) }
  }

  not is_refused
}

// The fake suppliers also fail the test if one reference ever goes to two addresses.
test "a supplier's settings are free until its first hold or confirm, and fixed from then on" (
  visits: Visits,
  last: Visit,
) {
  set_time_limit(120s)
  with_trip(() => {
    Peers.market.may_end = true
    var fixed = Map<SupplierId, Setup>(), is_booked = false, is_settled = true
    for number, visit in visits {
      if is_settled {
        Peers.market.accept(570, new_count: 3)
        write_trip((edit draft) => {
          for edit piece in draft.pieces {
            piece.name = "{piece.name} {number}"
            unused: SupplierId = if visit.needs is :only_a { :b } else { :a }
            if visit.needs is not :both {
              piece.choices = Choices(piece.choices.filter(choice => choice.supplier != unused))
            }
          }
        })
      }

      command = if is_booked { "change denver --accept-fees 570" } else { "book denver" }
      if visit.run(command, edit fixed) { is_settled = run_command("status denver").exit_code == 0 }
      is_booked = is_booked or is_settled
    }

    if last.run("cancel-all denver --accept-fees 1140", edit fixed) { expect has_nothing_left() }
  })
}
