// Reads the suppliers' settings, and refuses any that a trip's reservations weren't made with.
import error
import settings
import ./console { BadInput }
import ./contacts { Contacts }
import ./record { Record }
import ./suppliers { Suppliers }
import ./trip { SupplierId }

pub fn connect(skips_silent: Bool = false) -> Suppliers {
  Suppliers.from_env(skips_silent) catch e {
    fail BadInput {
      message: match e {
        error.Error(reason) => reason.operator_message()
        settings.Invalid(reason) => "{reason}"
      },
    }
  }
}

// The record adopts the settings of each supplier where the trip has yet to try a hold or a
// confirm. This fails if another supplier's settings aren't those in the record.
pub fn adopt_or_refuse(edit record: Record, suppliers: Suppliers, is_same_account: Bool) {
  claim record.history == (old record).history
  claim if succeeds { has_addresses_of(record, suppliers) }

  current = suppliers.contacts(record.start.id)
  record.adopt(current)
  check_addresses(record, current)
  if not is_same_account { check_accounts(record, current) }
}

pub spec fn has_addresses_of(record: Record, suppliers: Suppliers) -> Bool {
  (recorded, current) = (record.start.contacts, suppliers.contacts(record.start.id))
  recorded.a.address == current.a.address and recorded.b.address == current.b.address
}

// Another server wouldn't know the references, and would book the same pieces again.
fn check_addresses(record: Record, current: Contacts) {
  recorded = record.start.contacts
  if recorded.a.address == current.a.address and recorded.b.address == current.b.address { return }

  tried = SupplierId.all.filter(supplier => record.history.has_tried(supplier))
  addresses = tried.map(supplier => recorded.of(supplier).address).join(" and ")
  fail BadInput { message: "this booking began with the suppliers at {addresses}" }
}

// Nor would another account, which would say that a confirmed piece was released for free.
fn check_accounts(record: Record, current: Contacts) {
  changed = SupplierId.all.filter(supplier => {
    was = record.start.contacts.of(supplier).fingerprint
    was is not none and was != current.of(supplier).fingerprint
  })

  if changed.is_empty() { return }

  names = changed.map(supplier => "supplier {supplier}").join(" and ")
  fail BadInput {
    message: "for {names}, the token or the address's query has changed since this booking began. "
      + "If it's still the same account, run this again with --same-account.",
  }
}
