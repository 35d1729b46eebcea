// Which booked pieces an edited trip keeps, which it drops, and what it adds.
import ./entries { Entry }
import ./ledger { is_gone }
import ./trip { Amount, Bundle, Piece, Trip }

// A piece of the edited trip is the booked one at that position, or that one of those added.
pub type Source = kept(Size) | added(Size)

pub data Difference {
  sources: List<Source>,  // one for each piece of the edited trip
  dropped: List<Size>,    // the positions of the old pieces
  added: Bundle,
}

pub fn compare(booked: [Entry], edited: Trip) -> Difference {
  claim leads_to(result, booked, edited)

  // A piece is booked anew only if nothing that's still booked would do, and only then.
  claim every at, source in result.sources {
    match source {
      :kept(from) => not is_gone(booked[from].slot)
      :added(_) => every entry in booked {
        is_gone(entry.slot) or not serves(entry, edited.pieces[at])
      }
    }
  }

  var sources = List<Source>(), added = List<Piece>()
  for done, piece in edited.pieces {
    invariant sources.size == done
    invariant every at, source in sources {
      match source {
        :kept(from) => booked.get(from) is some(entry)
          and serves(entry, edited.pieces[at])
          and not is_gone(entry.slot)
        :added(from) => added.get(from) == edited.pieces[at]
          and every entry in booked { is_gone(entry.slot) or not serves(entry, edited.pieces[at]) }
      }
    }

    invariant every from in 0..added.size {
      sources.any(source => source is :added(n) and n == from)
    }

    if booked.find_where(entry => can_keep(entry, piece)) is some(from) {
      sources.push(:kept(from))
    } else {
      sources.push(:added(added.size))
      added.push(piece)
    }
  }

  var dropped = List<Size>()
  for from in 0..booked.size {
    invariant every earlier in dropped { earlier < from }
    invariant every earlier in 0..from {
      dropped.any(n => n == earlier) != sources.any(source => source is :kept(n) and n == earlier)
    }

    if not sources.has(:kept(from)) { dropped.push(from) }
  }

  Difference {
    sources,
    dropped,
    added: Bundle { currency: edited.currency, limit: edited.limit, pieces: added },
  }
}

fn can_keep(entry: Entry, piece: Piece) -> Bool {
  claim result == (serves(entry, piece) and not is_gone(entry.slot))

  current = entry.slot.current else return false
  (had, wanted) = (entry.piece.need, piece.need)
  if entry.piece.name != piece.name or entry.slot.is_revoked() { return false }
  if (had.kind, had.from, had.to) != (wanted.kind, wanted.from, wanted.to) { return false }
  if not piece.choices.has(entry.piece.choices[current.choice]) { return false }
  if wanted.kind is :rooms { return had.travelers.sorted() == wanted.travelers.sorted() }

  people = Set.of(had.travelers)
  wanted.travelers.all(name => people.has(name))
}

pub fn Difference.is_empty(self) -> Bool { @dropped.is_empty() and @added.pieces.is_empty() }

// The agreed fees of the old pieces. One that someone else has canceled has none.
pub fn Difference.fees(self, booked: [Entry]) -> Amount {
  @dropped.sum(from => booked[from].fee_to_end())
}

// The entry was booked under the piece's name, for its dates and people, and its choice is listed.
pub spec fn serves(entry: Entry, piece: Piece) -> Bool {
  current = entry.slot.current else return false
  chosen = entry.piece.choices.get(current.choice) else return false
  (had, wanted) = (entry.piece.need, piece.need)
  entry.piece.name == piece.name
    and had.kind == wanted.kind
    and had.from == wanted.from
    and had.to == wanted.to
    and piece.choices.has(chosen)
    and if wanted.kind is :rooms {
      is_permutation(had.travelers, wanted.travelers)
    } else {
      every name in wanted.travelers { had.travelers.has(name) }
    }
}

// Each edited piece is provided for, all that's added is used, and each booked piece is either kept
// or dropped.
pub spec fn leads_to(difference: Difference, booked: [Entry], edited: Trip) -> Bool {
  Difference { sources, dropped, added } = difference
  added.currency == edited.currency
    and added.limit == edited.limit
    and sources.size == edited.pieces.size
    and (every at, source in sources {
      match source {
        :kept(from) => booked.get(from) is some(entry) and serves(entry, edited.pieces[at])
        :added(from) => added.pieces.get(from) == edited.pieces[at]
      }
    })
    and (every from in 0..added.pieces.size {
      sources.any(source => source is :added(n) and n == from)
    })
    and (every from in dropped { from < booked.size })
    and every from in 0..booked.size {
      dropped.any(n => n == from) != sources.any(source => source is :kept(n) and n == from)
    }
}
