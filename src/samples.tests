// Trips for the tests of several modules.
import json
import ./contacts { Contact, Contacts }
import ./trip { Draft, Trip }

pub const denver_json: [u8] = embed "../demo/denver/trip.json"

// Records of that trip, from before the program limited prices or noted the accounts.
pub const stalled_record: [u8] = embed "../test/old_records/stalled.json"
pub const overpriced_record: [u8] = embed "../test/old_records/overpriced.json"

// That trip booked whole, from before it could be changed.
pub const booked_record: [u8] = embed "../test/old_records/booked.json"

// What an earlier version's faults left behind.
pub const glitch_record: [u8] = embed "../test/old_records/glitch.json"
pub const second_change_record: [u8] = embed "../test/old_records/second_change.json"
pub const cheaper_loft_record: [u8] = embed "../test/old_records/cheaper_loft.json"
pub const left_standing_record: [u8] = embed "../test/old_records/left_standing.json"

// Stages in a trip's life, each with a report of its own.
pub const change_fell_through_record: [u8] = embed "../test/old_records/change_fell_through.json"
pub const unfinished_change_record: [u8] = embed "../test/old_records/unfinished_change.json"
pub const lost_kept_piece_record: [u8] = embed "../test/old_records/lost_kept_piece.json"
pub const too_dear_record: [u8] = embed "../test/old_records/too_dear.json"

pub const unfinished_cancel_all_record: [u8] =
  embed "../test/old_records/unfinished_cancel_all.json"

// One of its two addresses has been removed by hand.
pub const one_address_record: [u8] = embed "../test/old_records/one_address.json"

// Supplier a's is as an older version left it.
pub const sample_contacts = Contacts {
  a: Contact { address: "a", fingerprint: none },
  b: Contact { address: "b", fingerprint: "f00d" },
}

pub fn denver_draft() -> Draft {
  json.decode_strict<Draft>(denver_json) catch e { panic("the sample can't be read: {e}") }
}

pub fn checked(draft: Draft) -> Trip {
  Trip(draft) catch e { panic("the sample is invalid: {e.message}") }
}
