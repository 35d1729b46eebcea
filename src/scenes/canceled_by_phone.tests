// Pieces that someone else cancels during a first booking.
import server/scenarios { Behavior, Peers, checkpoint, run_command, set_peer_behavior, wait }
import ../fakes { FakeSuppliers }
import ../main {
  book_as_far_as, book_until, confirmed_fees, confirmed_items, edit_trip, has_nothing_left,
  has_reserved, run_without, with_trip,
}

with scenarios
with Peers = FakeSuppliers()

test "book goes no further once a confirmed piece has been canceled by phone" {
  with_trip(() => {
    book_as_far_as("loft", has_arrived: false)
    Peers.market.cancel_by_phone("wagon")

    since = checkpoint()
    for verb in ["book", "status", "book"] {
      run = run_command("{verb} denver")
      expect run.exit_code == 3 and run.stdout.contains("Run `wholetrip cancel`")
      expect run.stdout.contains(
        "car: wagon from supplier b: canceled by someone else, for 25.00 USD"
      )
    }

    expect not has_reserved(since)
    run = run_command("cancel denver")
    expect run.exit_code == 0 and run.stdout.contains("Lost in fees: 25.00 USD")
    expect has_nothing_left()
    expect Peers.market.charged == 25
  })
}

test "cancel neither calls a trip booked without its car, nor goes over the limit to undo it" {
  with_trip(() => {
    book_until("confirmed grand")
    Peers.market.cancel_by_phone("wagon")
    run = run_command("cancel denver")
    expect run.exit_code == 3 and not (run.stdout + run.stderr).contains("is booked")
    expect run.stdout.contains("confirmed as C-grand, 380.00 USD to cancel (reference ")
    expect run.stdout.contains("confirmed as C-loft, 100.00 USD to cancel (reference ")
    expect run.stdout.contains("would cost 480.00 USD")
    expect confirmed_items() == ["grand", "loft"] and Peers.market.charged == 25
    for verb in ["status", "book", "cancel"] { expect run_command("{verb} denver") == run }

    // Without the hotel, the rest fits the limit.
    Peers.market.cancel_by_phone("grand")
    again = run_command("cancel denver")
    expect again.exit_code == 0 and again.stdout.contains("Lost in fees: 505.00 USD")
  })
}

test "whatever is canceled by phone, and whenever, the trip is never booked or added to" {
  set_time_limit(120s)
  with_trip(() => {
    book_as_far_as(each("wagon", "loft", "grand"), has_arrived: each(false, true))
    if each(false, true) { _ = run_without("a", "cancel denver") }
    confirmed = confirmed_items()
    if confirmed.is_empty() { return }

    Peers.market.cancel_by_phone(confirmed[each(0..confirmed.size)])
    left = confirmed_fees()
    charged = Peers.market.charged
    history = copy Peers.market.history

    // One supplier is down at first, so some of what's learned has to wait for a later run.
    first = run_without(each("a", "b"), "{each("book", "cancel")} denver")
    last = run_command("cancel denver")
    for run in [first, last] { expect not run.stdout.contains("is booked") }
    expect Peers.market.history[history.size..].all(
      change => change.starts_with("released ") or change.starts_with("canceled ")
    )

    if left <= 200 {
      expect last.exit_code == 0 and has_nothing_left()
    } else {
      expect last.exit_code == 3 and Peers.market.charged == charged
    }

    expect last.stdout.contains("Lost in fees: {Peers.market.charged} USD")
  })
}

test "cancel undoes the rest if that costs just the limit, and not if it's a cent more" {
  with_trip(() => {
    fits = each(true, false)
    Peers.market.limit = if fits { 480 } else { 479.99 }
    edit_trip("200", "{Peers.market.limit}")
    book_until("confirmed grand")
    Peers.market.cancel_by_phone("wagon")
    exit_code = run_command("cancel denver").exit_code
    expect exit_code == if fits { 0 } else { 3 }
    expect Peers.market.charged == if fits { 505 } else { 25 }
  })
}

test "book reserves nothing, even as a repeat, until every check is answered" {
  with_trip(() => {
    book_as_far_as("grand", has_arrived: false)
    set_peer_behavior(
      "b",
      each(Behavior { response: :down }, Behavior { body: `{"status":"released"}` }),
    )
    since = checkpoint()
    run = run_command("book denver")
    expect run.exit_code == 3 and not has_reserved(since)
    for item in ["wagon", "loft"] { expect run.stderr.contains("the request to check {item}") }

    set_peer_behavior("b", Behavior {})
    expect run_command("book denver").exit_code == 0
    expect Peers.market.history[2..] == ["confirmed wagon", "confirmed loft", "confirmed grand"]
  })
}

test "whatever fails, a piece that was canceled by phone is put down to someone else" {
  set_time_limit(120s)
  with_trip(() => {
    book_until("confirmed loft")
    Peers.market.cancel_by_phone("wagon")
    verb = each("book", "cancel")
    _ = simulate(() => run_command("{verb} denver"))
    run = run_command("cancel denver")
    expect run.exit_code == 0 and run.stdout.contains("Lost in fees: 125.00 USD")
    expect run.stdout.contains("wagon from supplier b: canceled by someone else")
    expect confirmed_items().is_empty() and Peers.market.charged == 125
  })
}

test "cancel finishes the job after someone has canceled the doubtful piece by phone" {
  with_trip(() => {
    book_until("confirmed grand")
    Peers.market.cancel_by_phone("grand")
    stopped = run_command("book denver")
    expect stopped.exit_code == 3 and stopped.stdout.contains("Run `wholetrip cancel`")

    run = run_command("cancel denver")
    expect run.exit_code == 0 and confirmed_items().is_empty()
    expect run.stdout.contains("grand from supplier a: canceled by someone else, for 380.00 USD")
    expect run.stdout.contains("Lost in fees: 505.00 USD")
  })
}

test "book doesn't replace a doubtful piece that was canceled by phone during a long outage" {
  with_trip(() => {
    book_until("confirmed loft")
    Peers.market.cancel_by_phone("loft")
    wait(24h)
    expect run_command("book denver").exit_code == 3 and confirmed_items() == ["wagon"]

    run = run_command("cancel denver")
    expect run.exit_code == 0 and run.stdout.contains("Lost in fees: 125.00 USD")
  })
}
