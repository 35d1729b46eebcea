// Both suppliers' stock and reservations, as SUPPLIERS.md describes them. It checks the trip's
// rules at every call, from what the suppliers can see.
import ./protocol { Action, Answer, Booking, Charge, Deal, Hold, Order, Quote, Terms }
import ./trip { Amount, Money }

pub data Item {
  supplier: Text,
  price: Money,
  cancel_fee: Money,
  free_hold_seconds: u32 = 0,
  is_sold_out: Bool = false,
  refuses_confirm_with: Answer? = none,  // It looks available until it's confirmed.
}

pub fn Item.terms(self) -> Terms {
  Terms { price: @price, cancel_fee: @cancel_fee, free_hold_seconds: @free_hold_seconds }
}

pub fn Item.quote(self) -> Quote {
  if @is_sold_out { :sold_out } else { :available(@terms()) }
}

data Entry { state: Answer, held_until: Moment = Moment.epoch() }

pub type Market {
  pub items: Map<Text, Item>,
  pub limit: Amount,
  pub piece_count: Int,
  pub history: List<Text> = [],  // each change to a reservation, as in "held grand"
  pub surcharge: Money = 0,      // added to each cancellation fee, against the terms
  pub charged: Amount = 0,
  pub by_phone: List<Deal> = [],  // what someone else has canceled, whose fees are in `charged`
  earlier: Set<Text> = Set(),     // the references from before the latest change or cancel-all
  accepted: Amount = 0,           // what's left of the fees that the user accepted for those
  outside_limit: Amount = 0,      // the command's own fees for those
  new_by_phone: Int = 0,
  pub may_end: Bool = false,  // cancel-all may begin at any time, so the fees aren't checked
  entries: Map<Text, Entry> = Map(),
  asked: Map<Text, Deal> = Map(),  // the first deal that came with each reference
}

pub fn Market.new(items: Map<Text, Item>, limit: Amount, piece_count: Int) -> Market {
  Market { items, limit, piece_count }
}

pub fn Market.confirmed(self) -> List<Deal> {
  @entries.filter_map((_, entry) => if entry.state is :confirmed(b) { b.deal } else { none })
}

// The oldest comes first.
pub fn Market.confirmed_references(self) -> List<Text> {
  @entries.keys().filter(reference => @entries[reference].state is :confirmed(_))
}

pub fn Market.held(self) -> List<Deal> {
  @entries.filter_map((_, entry) => if entry.state is :held(hold) { hold.deal } else { none })
}

// The fees that the command itself has run up.
pub fn Market.own_fees(self) -> Amount { @charged - @by_phone.sum(deal => deal.terms.cancel_fee) }

// Each reference that a hold or a confirm has come with.
pub fn Market.references(self) -> List<Text> { @asked.keys() }

// The user is about to run a change with that many new pieces, or cancel-all with none.
pub fn Market.accept(edit self, fees: Amount, new_count: Int) {
  @earlier = Set.of(@entries.keys())
  @accepted = fees
  @outside_limit = @own_fees()
  @new_by_phone = 0
  @piece_count = new_count
}

pub fn Market.item_of(self, reference: Text) -> Text? { @asked.get(reference)?.order.item }
pub fn Market.deal_of(self, reference: Text) -> Deal { @asked[reference] }

// `deal` is the body of a hold or a confirm.
pub fn Market.act(edit self, reference: Text, action: Action, deal: Deal?, now: Moment) -> Answer {
  // A reference is never used for two deals, even after the first has been refused.
  if deal is some(sent) { expect @asked.get_or_insert(reference, sent) == sent }

  for _, edit entry in @entries {
    if edit entry.state is :held(hold) {
      hold.seconds_left = u32(max((entry.held_until - now).ms(), 0).ceil_div(1000))
      if now >= entry.held_until { entry.state = :expired }
    }
  }

  // A booked piece is canceled only for fees that were accepted, and once all the new ones are
  // there.
  was = @entries.get(reference)?.state
  if not @may_end
      and action is :cancel
      and @earlier.has(reference)
      and was is some(:confirmed(booking)) {
    @accepted -= booking.deal.terms.cancel_fee
    @outside_limit += booking.deal.terms.cancel_fee + @surcharge
    expect @accepted >= 0 and @newly_confirmed().size == @piece_count
  }

  if @change(@entries.get(reference)?.state, action, deal) is some(state) {
    seconds = if state is :held(hold) { hold.seconds_left } else { 0 }
    @entries[reference] = Entry { state, held_until: now + Duration.from_seconds(seconds) }
  }

  @check_rules()
  @entries[reference].state
}

pub fn Market.cancel_by_phone(edit self, item: Text) {
  for reference in @entries.keys() {
    if @item_of(reference) == item { @revoke(reference) }
  }
}

pub fn Market.cancel_newest_by_phone(edit self, item: Text) {
  newest = @confirmed_references().last_where(reference => @item_of(reference) == item)
  @revoke(copy newest else panic("it's confirmed"))
}

pub fn Market.revoke(edit self, reference: Text) {
  :confirmed(booking) = copy @entries[reference].state else return
  @by_phone.push(booking.deal)
  if not @earlier.has(reference) { @new_by_phone += 1 }
  canceled = @charge(booking.deal)
  @entries[reference].state = canceled
}

// Returns the reservation's new state, or none if it stays as it is.
fn Market.change(edit self, state: Answer?, action: Action, deal: Deal?) -> Answer? {
  match (action, state) {
    (:hold | :confirm, none) => @reserve(action, deal else panic("it has a body"), is_held: false)
    (:confirm, some(:held(hold))) => {
      expect deal == hold.deal
      @reserve(action, hold.deal, is_held: true)
    }
    (:release | :cancel, none) => :released
    (:release | :cancel, some(:held(hold))) => @note("released", hold.deal.order, :released)
    (:cancel, some(:confirmed(booking))) => @charge(booking.deal)
    else => none
  }
}

fn Market.charge(edit self, deal: Deal) -> Answer {
  fee = Money(deal.terms.cancel_fee + @surcharge)
  @charged += fee
  @note("canceled", deal.order, :canceled(Charge { fee }))
}

fn Market.reserve(edit self, action: Action, deal: Deal, is_held: Bool) -> Answer {
  item = copy @items[deal.order.item]
  if not is_held and item.is_sold_out { return @note("refused", deal.order, :sold_out) }
  if not is_held and item.terms() != deal.terms {
    return @note("refused", deal.order, :terms_changed(item.terms()))
  }

  if action is :hold {
    expect item.free_hold_seconds > 0
    return @note("held", deal.order, :held(Hold { deal, seconds_left: item.free_hold_seconds }))
  }

  if item.refuses_confirm_with is some(refusal) { return @note("refused", deal.order, refusal) }
  @note("confirmed", deal.order, :confirmed(Booking { deal, code: "C-{deal.order.item}" }))
}

fn Market.note(edit self, what: Str, order: Order, state: Answer) -> Answer {
  @history.push("{what} {order.item}")
  state
}

fn Market.newly_confirmed(self) -> List<Deal> {
  @entries.filter_map((reference, entry) => {
    if not @earlier.has(reference) and entry.state is :confirmed(booking) {
      booking.deal
    } else {
      none
    }
  })
}

// These are about the pieces of the first booking, or of the latest change.
fn Market.check_rules(self) {
  // No piece ever has two reservations at once.
  confirmed = @newly_confirmed()
  live = confirmed + @held()
  expect live.all(deal => live.count(other => other.order.need == deal.order.need) == 1)

  // Unless every piece was confirmed and the command has canceled none, it can cancel all that's
  // left within the limit.
  if @may_end { return }
  own_fees = @own_fees() - @outside_limit
  was_whole = confirmed.size + @new_by_phone == @piece_count and own_fees == 0
  expect was_whole or own_fees + confirmed.sum(deal => deal.terms.cancel_fee) <= @limit
}
