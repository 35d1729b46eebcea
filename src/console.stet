// How a run talks to the user: its lines of output, its complaints and its exit code.
import io
import printf
import system

// `refused` is a trip or a change that fell through, fees that aren't accepted yet, or for
// `cancel`, a trip that's whole.
pub table Exit | code: u8 {
  done         | 0
  refused      | 1
  bad_input    | 2
  unsettled    | 3
}

// A mistake in what the user gave. No supplier has been asked to reserve anything in this run.
pub data BadInput { message: Text }

// The record can't be saved, so the run can't go on.
pub data Unsaved { message: Text }

// Names come from files and from suppliers, so they mustn't be able to control the terminal.
pub fn print(lines: [Text]) {
  for line in lines { Console.print(printf.replace_control_chars(line)) }
}

pub fn complain(exit: Exit, message: Str) -> Exit {
  _ = io.report(exit.code, "wholetrip: {system.unquoted_line(message)}")
  exit
}

pub fn warn(message: Str) { _ = complain(:unsettled, message) }
