// These tests run the real main on a simulated machine.
import server/scenarios { CommandResult, run_command, write_file }
import ./samples { denver_json }

with scenarios

fn with_trip(story: fn()) {
  scenarios.run(main, autostart: false, files: [("denver/trip.json", denver_json)], story)
}

fn edit_trip(from: Str, to: Str) {
  write_file("denver/trip.json", denver_json.replace(from, to))
}

test "plan lists the pieces" {
  with_trip(() => {
    expect run_command("plan denver").stdout.starts_with("hotel: 2027-05-10 to 2027-05-13\n")
  })
}

test "a trip that's missing, misspelled or short of rooms is refused" {
  with_trip(() => {
    expect run_command("plan boise").exit_code == 2

    edit_trip(`"travelers": ["Ana"]`, `"traveler": ["Ana"]`)
    expect run_command("plan denver").exit_code == 2

    edit_trip("200", "-1")
    expect run_command("plan denver").exit_code == 2

    edit_trip(`"leave": "2027-05-13"`, `"leave": "2027-05-14"`)
    expect run_command("plan denver") == CommandResult {
      exit_code: 2,
      stderr: "wholetrip: trip.json: Ana would have 0 rooms on the night of 2027-05-13\n",
    }
  })
}
