// The command line. The comments on its types, cases and fields are the text of --help.
import cli
import ./trip { Money }

// Books every piece of a trip, or none of them.
pub data Options { command: Command }

pub Options is cli.Cli { command as "COMMAND" }

pub type Command =
  // show what would be booked, and reserve nothing
  | plan(folder: cli.File, Skipping)
  // book FOLDER/trip.json, or go on with an unfinished booking
  | book(folder: cli.File, Resuming, Skipping)
  // call off an unfinished booking or change
  | cancel(folder: cli.File, Resuming)
  // make a booked trip match the edited FOLDER/trip.json
  | change(folder: cli.File, Paying, Skipping)
  // cancel every piece, even of a booked trip
  | cancel_all(folder: cli.File, Paying)
  // show how a booking stands, without calling the suppliers
  | status(folder: cli.File)

pub data Skipping {
  skip_silent: Bool,  // pass over a choice whose supplier doesn't answer, and go on to the next
}

pub data Resuming {
  same_account: Bool,  // go on though a supplier's token, or the query in its address, was replaced
}

pub data Paying {
  accept_fees: Money?,  // pay up to AMOUNT to cancel booked pieces
  same_account: Bool,  // go on though a supplier's token, or the query in its address, was replaced
}

pub Paying is cli.Cli { accept_fees as "--accept-fees AMOUNT" }
