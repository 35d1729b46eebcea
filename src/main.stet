// wholetrip COMMAND FOLDER
//
// Books the trip that FOLDER/trip.json describes, all of it or none.
import cli
import error
import io
import json
import printf
import settings
import system
import ./ledger { Ledger }
import ./plans
import ./report
import ./suppliers { NoAnswer, Suppliers }
import ./trip { Draft, Trip }

// Books every piece of a trip, or none of them.
data Options { command: Command }

Options is cli.Cli { command as "COMMAND" }

type Command =
  | plan(folder: cli.File)  // show what would be booked, and reserve nothing

// A mistake in what the user gave. No supplier has been asked to reserve anything in this run.
data BadInput { message: Text }

fn read_trip(folder: Path) -> Trip {
  source = io.read("{folder}/trip.json") catch e { fail BadInput { message: "{e}" } }
  draft = json.decode_strict<Draft>(source) catch e { fail BadInput { message: "trip.json: {e}" } }
  Trip(draft) catch e { fail BadInput { message: "trip.json: {e.message}" } }
}

// Names come from files and from suppliers, so they mustn't be able to control the terminal.
fn print(lines: [Text]) {
  for line in lines { Console.print(printf.replace_control_chars(line)) }
}

fn connect() -> Suppliers {
  Suppliers.from_env() catch e {
    fail BadInput {
      message: match e {
        error.Error(reason) => reason.operator_message()
        settings.Invalid(reason) => "{reason}"
      },
    }
  }
}

fn plan_trip(folder: Path) -> u8 {
  trip = read_trip(folder)
  quotes = connect().quote_all(trip)
  planned = plans.plan(Ledger(trip, quotes)) catch reason {
    print(report.refusal(trip, reason))
    return 1
  }

  print(report.plan(trip, planned))
  0
}

fn report_error(exit_code: u8, message: Str) -> u8 {
  io.report(exit_code, "wholetrip: {system.unquoted_line(message)}")
}

fn run(command: Command) -> u8 {
  match command {
    :plan(folder) => plan_trip(folder.path())
  }
}

fn main() -> u8 {
  options = cli.read<Options>("wholetrip") catch e { return cli.report(e) }
  run(options.command) catch e {
    match e {
      BadInput(problem) => report_error(2, problem.message)
      NoAnswer(problem) => report_error(3, "{problem.message}. Nothing was booked.")
    }
  }
}
