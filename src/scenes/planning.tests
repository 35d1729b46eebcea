// `plan`, and the mistakes in a trip that it finds.
import server/scenarios {
  Behavior, CommandResult, FakeResponse, Peers, read_file, run_command, set_peer_behavior,
  write_file,
}
import ../fakes { FakeSuppliers }
import ../main { edit_trip, with_trip }
import ../samples { stalled_record }

with scenarios
with Peers = FakeSuppliers()

test "plan shows the order, with what's hardest to undo last" {
  with_trip(() => {
    expect run_command("plan denver") == CommandResult {
      stdout: """
        After taking the free holds, it would confirm in this order:
          1. car: wagon from supplier b
             210.00 USD, 25.00 USD to cancel, free hold for 2 min
          2. workshop: loft from supplier b
             400.00 USD, 100.00 USD to cancel, no free hold
          3. hotel: grand from supplier a
             1,140.00 USD, 380.00 USD to cancel, free hold for 15 min
        Total price: 1,750.00 USD
        Fees at risk: 125.00 USD, of a limit of 200.00 USD

        """,
    }
  })
}

test "when fees tie, what has no hold or the shorter one goes first" {
  with_trip(() => {
    for item in ["grand", "wagon", "loft"] { Peers.market.items[item].cancel_fee = 50 }
    plan = run_command("plan denver").stdout
    expect plan.contains("1. workshop") and plan.contains("2. car") and plan.contains("3. hotel")
  })
}

test "an alternative stands in for what's sold out, but not for what's too risky" {
  with_trip(() => {
    Peers.market.items["van"].cancel_fee = 0
    edit_trip("200", "100")
    expect run_command("plan denver") == CommandResult {
      exit_code: 1,
      stdout: """
        The trip can't be booked: it would put 125.00 USD at risk, and the limit is 100.00 USD.
        Nothing was reserved or lost.

        """,
    }

    Peers.market.items["wagon"].is_sold_out = true
    expect run_command("plan denver").stdout.contains("1. car: van from supplier a (alternative 1)")

    Peers.market.items["van"].is_sold_out = true
    run = run_command("plan denver")
    expect run.exit_code == 1 and run.stdout.contains("no choice for car is available")
  })
}

test "a supplier that gives no quote is named" {
  with_trip(() => {
    set_peer_behavior(
      "b",
      each(
        Behavior { response: :down },
        Behavior { response: :status(401) },
        Behavior { response: :status(202), body: `{"status":"sold_out"}` },
        Behavior { body: `{"status":"available","price":9,"cancel_fee":-1,"free_hold_seconds":0}` },
      ),
    )
    run = run_command("plan denver")
    expect run.exit_code == 3 and run.stderr.contains("supplier b gave no quote for")
  })
}

test "an item that its supplier doesn't know is a mistake in trip.json" {
  with_trip(() => {
    item = each("grand", "inn", "wagon", "van", "loft", "boardroom")
    supplier = copy Peers.market.items[item].supplier
    edit_trip("\"{item}\"", "\"{item}x\"")
    run = run_command("{each("plan", "book")} denver")
    expect run.exit_code == 2 and run.stderr.contains("supplier {supplier} has no item {item}x")
    expect Peers.market.history.is_empty() and read_file("denver/record.json") is none
  })
}

test "a 410 to a quote also counts as an unknown item" {
  with_trip(() => {
    Peers.reply_to_all("quote wagon", FakeResponse { status: 410 })
    run = run_command("{each("plan", "book --skip-silent")} denver")
    expect run.exit_code == 2 and run.stderr.contains("supplier b has no item wagon")
  })
}

test "a trip that's missing, misspelled or short of rooms is refused" {
  with_trip(() => {
    expect run_command("plan boise").exit_code == 2

    edit_trip(`"travelers": ["Ana"]`, `"traveler": ["Ana"]`)
    expect run_command("plan denver").exit_code == 2

    edit_trip("200", "-1")
    expect run_command("plan denver").exit_code == 2

    edit_trip(`"leave": "2027-05-13"`, `"leave": "2027-05-14"`)
    expect run_command("plan denver") == CommandResult {
      exit_code: 2,
      stderr: "wholetrip: trip.json: Ana would have 0 rooms on the night of 2027-05-13\n",
    }
  })
}

// ## After a booking has begun

test "plan refuses any record.json, before it reads the suppliers' settings" {
  with_trip(() => {
    write_file("denver/record.json", each(stalled_record, "\{\"start\":", ""))
    expect run_command("SUPPLIER_A_URL= SUPPLIER_B_TOKEN= plan denver") == CommandResult {
      exit_code: 2,
      stderr: "wholetrip: a booking has begun, so run `wholetrip status` to see how it stands\n",
    }
  })
}
