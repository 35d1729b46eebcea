// Where each supplier is reached, and on whose account, in a form that shows no secret.
import ./trip { SupplierId }

// `address` has no query. `fingerprint` changes with the token or the query. It's none if a version
// from before those were checked sent the supplier's first hold or confirm.
pub data Contact { address: Text, fingerprint: Text? }

pub data Contacts { a: Contact, b: Contact }

pub fn Contacts.of(self, supplier: SupplierId) -> read Contact {
  match supplier {
    :a => @a
    :b => @b
  }
}
