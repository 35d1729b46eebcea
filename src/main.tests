// These tests run the real main on a simulated machine.
import server/scenarios {
  Behavior, CommandResult, Peers, checkpoint, peer_address, run_command, set_peer,
  set_peer_behavior, write_file,
}
import ./fakes { FakeSuppliers }
import ./samples { denver_json }

with scenarios
with Peers = FakeSuppliers {}

fn with_trip(story: fn()) {
  variables: [Str] = [
    "SUPPLIER_A_URL={peer_address("a")}",
    "SUPPLIER_A_TOKEN=token-a",
    "SUPPLIER_B_URL={peer_address("b")}",
    "SUPPLIER_B_TOKEN=token-b",
  ]
  files: [(Str, [u8])] = [("denver/trip.json", denver_json)]
  scenarios.run(main, autostart: false, settings: variables, files: files, story)
}

fn edit_trip(from: Str, to: Str) {
  write_file("denver/trip.json", denver_json.replace(from, to))
}

test "plan lists the quotes" {
  with_trip(() => {
    Peers.items["inn"].is_sold_out = true
    expect run_command("plan denver").stdout.starts_with("grand: 1140.00 USD\ninn: sold out\n")
  })
}

test "a supplier that gives no quote is named" {
  with_trip(() => {
    set_peer_behavior(
      "b",
      each(
        Behavior { response: :down },
        Behavior { response: :status(401) },
        Behavior { body: `{"status":"available","price":9,"cancel_fee":-1,"free_hold_seconds":0}` },
      ),
    )
    run = run_command("plan denver")
    expect run.exit_code == 3 and run.stderr.contains("supplier b gave no quote for")
  })
}

test "a supplier's address has to be valid" {
  with_trip(() => {
    run = run_command("SUPPLIER_B_URL={each("", "nowhere")} plan denver")
    expect run.exit_code == 2 and run.stderr.contains("SUPPLIER_B_URL")
  })
}

test "a trip that's missing, misspelled or short of rooms is refused" {
  with_trip(() => {
    expect run_command("plan boise").exit_code == 2

    edit_trip(`"travelers": ["Ana"]`, `"traveler": ["Ana"]`)
    expect run_command("plan denver").exit_code == 2

    edit_trip("200", "-1")
    expect run_command("plan denver").exit_code == 2

    edit_trip(`"leave": "2027-05-13"`, `"leave": "2027-05-14"`)
    expect run_command("plan denver") == CommandResult {
      exit_code: 2,
      stderr: "wholetrip: trip.json: Ana would have 0 rooms on the night of 2027-05-13\n",
    }
  })
}
