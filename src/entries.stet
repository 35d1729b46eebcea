// One piece's reservations, in a form that can outlast the ledger that made them.
import ./ledger { Reservation, Slot, Stage, cents_staked, in_doubt }
import ./protocol { Booking, Request }
import ./trip { Money, Piece, SupplierId }

// `piece` is what was asked for at the time. `offset` is added to each reservation's number, since
// every ledger counts from 0. `is_kept` marks a booked piece from before the latest change, and
// from before any unfinished ones that it took over from.
pub data Entry { piece: Piece, slot: Slot, offset: Size, is_kept: Bool = false }

pub fn Entry.reservation(self) -> read Reservation {
  @slot.current else panic("a booked piece has a reservation")
}

// The supplier's latest word, if that's a confirmation and it hasn't been asked to cancel.
pub fn Entry.booking(self) -> Booking? {
  if @slot.current?.stage is some(:confirmed(booking) | :checking(booking)) {
    booking
  } else {
    none
  }
}

// What its supplier charged, if it has been canceled.
pub fn Entry.charge(self) -> Money? {
  if @slot.current?.stage is some(:canceled(paid) | :revoked(paid)) { paid } else { none }
}

// A hold or a confirm may have been sent to that supplier, whatever came of it.
pub fn Entry.has_tried(self, supplier: SupplierId) -> Bool {
  (@slot.current is some(current) and @piece.choices[current.choice].supplier == supplier)
    or @slot.closed.any(closed => @piece.choices[closed.reservation.choice].supplier == supplier)
}

// Nothing is held, confirmed or in doubt.
pub fn Entry.is_over(self) -> Bool {
  claim result == has_ended(@slot)

  @slot.current?.stage is none | some(:canceled(_) | :revoked(_))
}

pub spec fn has_ended(slot: Slot) -> Bool {
  slot.current?.stage is none | some(:canceled(_) | :revoked(_))
}

// The agreed fee of what is or may be confirmed, which is the most that ending it should cost.
pub fn Entry.fee_to_end(self) -> Money {
  claim result.units == if has_ended(@slot) { 0 } else { cents_staked(@slot) }

  if @is_over() { 0 } else { @slot.possible_fee() }
}

pub fn Entry.rechecked(self) -> Entry { Entry { ..self, slot: ledger.after_recheck(@slot) } }

// The same entry, with the call that would end it in doubt.
pub fn Entry.dismissed(self) -> Entry {
  current = @slot.current else return self
  ending = Reservation { ..current, stage: toward_end(current.stage) }
  Entry { ..self, slot: Slot { ..@slot, current: ending } }
}

// Only what's known to be confirmed gets a cancel, so nothing else can cost a fee.
fn toward_end(stage: Stage) -> Stage {
  match stage {
    :holding | :held(_) => :releasing
    :confirming => :withdrawing
    :confirmed(_) | :checking(_) => :canceling
    :releasing | :withdrawing | :canceling | :canceled(_) | :revoked(_) => stage
  }
}

pub fn reference(trip_id: Str, number: Int) -> Text { "{trip_id}-{number}" }

// Within one trip, different numbers give different references.
pub proof fn references_differ(trip_id: Text, one: Size, other: Size) {
  claim if reference(trip_id, one) == reference(trip_id, other) { one == other }
}

// The call that would settle the entry's doubt, or none if it isn't in doubt.
pub fn Entry.request(self, trip_id: Str) -> Request? {
  claim (result is not none) == @slot.is_in_doubt()

  // It goes to the supplier that was chosen, under the reservation's own reference.
  claim if result is some(request) {
    @slot.current is some(current)
      and request.supplier == @piece.choices[current.choice].supplier
      and request.deal == current.deal
      and request.action == in_doubt(current.stage)
      and request.reference == "{trip_id}-{@offset + current.number}"
  }

  current = try @slot.current
  Request {
    supplier: @piece.choices[current.choice].supplier,
    reference: reference(trip_id, @offset + current.number),
    action: try in_doubt(current.stage),
    deal: current.deal,
    is_check: current.stage is :checking(_),
  }
}
