// A trip: who goes, what they need, and the choices for each need. A `Draft` is what the user
// wrote, and a `Trip` is a draft that has been checked.
import json { Json }
import time { Date }

// The upper bound only keeps sums far from overflow.
pub type Money = Amount where 0 <= it <= 10_000_000_000
pub type Amount = Decimal(2)

pub type Name = Text where not it.is_blank(), "can't be blank"
pub type SupplierId = a | b
pub type Kind = rooms | car | meeting

pub data Traveler { name: Name, arrive: Date, leave: Date }
  where arrive <= leave, "leaves before arriving"

pub data Choice { supplier: SupplierId, item: Name }

// The first choice, and then its alternatives in order of preference.
pub type Choices = List<Choice> where it.size > 0, "needs at least one choice"

pub data DraftPiece {
  name: Name,
  kind: Kind,
  from: Date,
  to: Date,
  travelers: List<Text>? = none,  // none stands for everyone
  choices: Choices,
}

pub data Draft {
  currency: Name,
  max_cancellation_fees: Money,
  travelers: List<Traveler>,
  pieces: List<DraftPiece>,
}

pub Draft is Json

// What a piece has to provide, whichever choice is booked. Rooms are one for each of `travelers`,
// from check-in to check-out. For a car or a meeting space, `to` is the last day of use.
pub data Need { kind: Kind, from: Date, to: Date, travelers: List<Text> }

pub data Piece { name: Text, need: Need, choices: Choices }

// Pieces that are booked together, all or none. They're a whole trip, or what a change adds to one.
pub data Bundle { currency: Text, limit: Money, pieces: List<Piece> }

pub type Trip {
  pub readonly currency: Text,
  pub readonly limit: Money,
  pub readonly travelers: List<Traveler>,
  pub readonly pieces: List<Piece>,
}
  claim every traveler in @travelers {
    has_one_room_a_night(traveler, @pieces.map(piece => piece.need))
  }
  // Rooms go by name, so two travelers can't share one, and nobody else gets one.
  claim are_distinct(@travelers.map(traveler => traveler.name))
  claim every piece in @pieces {
    every guest in piece.need.travelers { @travelers.any(traveler => traveler.name == guest) }
  }
  claim @pieces.size > 0
  // A change goes by the pieces' names, so one reservation can't stand for two of them.
  claim are_distinct(@pieces.map(piece => piece.name))

pub fn Trip.bundle(self) -> Bundle {
  Bundle { currency: @currency, limit: @limit, pieces: @pieces }
}

spec fn are_distinct(names: [Text]) -> Bool {
  every later in 0..names.size {
    every earlier in 0..later { names[earlier] != names[later] }
  }
}

// The trip is just what the user wrote, with nothing added, changed or left out.
pub spec fn is_as_drafted(trip: Trip, draft: Draft) -> Bool {
  trip.travelers == draft.travelers and is_all_of(trip.bundle(), draft)
}

pub spec fn is_all_of(bundle: Bundle, draft: Draft) -> Bool {
  bundle.currency == draft.currency
    and bundle.limit == draft.max_cancellation_fees
    and bundle.pieces.size == draft.pieces.size
    and every at, piece in bundle.pieces { is_piece_as_drafted(piece, draft.pieces[at], draft) }
}

spec fn is_piece_as_drafted(piece: Piece, wanted: DraftPiece, draft: Draft) -> Bool {
  need = piece.need
  piece.name == wanted.name
    and piece.choices == wanted.choices
    and need.kind == wanted.kind
    and need.from == wanted.from
    and need.to == wanted.to
    and match wanted.travelers {
      some(listed) => need.travelers == listed
      none => need.travelers == draft.travelers.map(traveler => traveler.name)
    }
}

// A night goes by the day number of its evening. There's no room on a night outside the stay.
pub spec fn has_one_room_a_night(traveler: Traveler, needs: [Need]) -> Bool {
  every night: Int {
    is_staying = traveler.arrive.day_number() <= night < traveler.leave.day_number()
    needs.sum(need => rooms_in(need, traveler.name, night)) == if is_staying { 1 } else { 0 }
  }
}

pub spec fn rooms_in(need: Need, name: Text, night: Int) -> Int {
  if need.kind is :rooms and need.from.day_number() <= night < need.to.day_number() {
    need.travelers.count(guest => guest == name)
  } else {
    0
  }
}

pub data Invalid { message: Text }

pub fn Trip.new(draft: Draft) -> Trip {
  claim if succeeds { is_as_drafted(result, draft) }

  names: List<Text> = draft.travelers.map(traveler => traveler.name)
  if names.is_empty() { fail Invalid { message: "there are no travelers" } }
  if draft.pieces.is_empty() { fail Invalid { message: "there's nothing to book" } }
  check_distinct(names, "the travelers")
  check_distinct(draft.pieces.map(piece => piece.name), "the pieces")

  var pieces = List<Piece>()
  for piece in draft.pieces { pieces.push(checked_piece(piece, names)) }
  for traveler in draft.travelers { check_rooms(traveler, pieces) }

  Trip {
    currency: draft.currency,
    limit: draft.max_cancellation_fees,
    travelers: draft.travelers,
    pieces,
  }
}

fn check_distinct(names: [Text], place: Str) {
  claim succeeds == are_distinct(names)

  var seen = Set<Text>()
  for name in names {
    if not seen.add(name) {
      fail Invalid { message: "{name} is listed twice in {place}" }
    }
  }
}

fn checked_piece(draft: DraftPiece, everyone: List<Text>) -> Piece {
  if draft.to < draft.from {
    fail Invalid { message: "{draft.name} ends before it starts" }
  }

  if draft.kind is :rooms and draft.to == draft.from {
    fail Invalid { message: "{draft.name} has no nights" }
  }

  travelers = draft.travelers else everyone
  if travelers.is_empty() { fail Invalid { message: "{draft.name} has no travelers" } }
  check_distinct(travelers, draft.name)
  known = Set.of(everyone)
  if travelers.first_where(name => not known.has(name)) is some(stranger) {
    fail Invalid { message: "{draft.name} lists {stranger}, who isn't a traveler" }
  }

  check_distinct(
    draft.choices.map(choice => "{choice.item} from supplier {choice.supplier}"),
    draft.name,
  )

  need = Need { kind: draft.kind, from: draft.from, to: draft.to, travelers }
  Piece { name: draft.name, need, choices: draft.choices }
}

fn check_rooms(traveler: Traveler, pieces: [Piece]) {
  claim if succeeds {
    has_one_room_a_night(traveler, pieces.map(piece => piece.need))
  }

  arrive = traveler.arrive.day_number()
  leave = traveler.leave.day_number()
  for piece in pieces {
    need = piece.need
    is_outside = need.from.day_number() < arrive or need.to.day_number() > leave
    if need.kind is :rooms and is_outside and need.travelers.has(traveler.name) {
      fail Invalid {
        message: "{piece.name} has a room for {traveler.name} on a night outside their stay",
      }
    }
  }

  for night in arrive..leave {
    rooms = pieces.sum(piece => piece.need.rooms_for(traveler.name, night))
    if rooms != 1 {
      date = Date.from_day_number(night)
      fail Invalid { message: "{traveler.name} would have {rooms} rooms on the night of {date}" }
    }
  }
}

fn Need.rooms_for(self, name: Text, night: Int) -> Int {
  claim result == rooms_in(self, name, night)

  if @kind is not :rooms or night < @from.day_number() or night >= @to.day_number() { return 0 }
  @travelers.count(guest => guest == name)
}
