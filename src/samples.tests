// Trips for the tests of several modules.
import json
import ./trip { Draft, Trip }

pub const denver_json: [u8] = embed "../demo/denver/trip.json"

// Records of that trip, from before the program limited prices or noted the accounts.
pub const stalled_record: [u8] = embed "../test/old_records/stalled.json"
pub const overpriced_record: [u8] = embed "../test/old_records/overpriced.json"

// That trip booked whole, from before it could be changed.
pub const booked_record: [u8] = embed "../test/old_records/booked.json"

// What an earlier version's faults left behind.
pub const glitch_record: [u8] = embed "../test/old_records/glitch.json"
pub const second_change_record: [u8] = embed "../test/old_records/second_change.json"
pub const cheaper_loft_record: [u8] = embed "../test/old_records/cheaper_loft.json"
pub const left_standing_record: [u8] = embed "../test/old_records/left_standing.json"

pub fn denver_draft() -> Draft {
  json.decode_strict<Draft>(denver_json) catch e { panic("the sample can't be read: {e}") }
}

pub fn checked(draft: Draft) -> Trip {
  Trip(draft) catch e { panic("the sample is invalid: {e.message}") }
}
