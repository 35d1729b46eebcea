import ./protocol { Charge, Hold, Terms }
import ./samples { checked, denver_draft }

const hotel = 0
const car = 1
const workshop = 2

fn quote(cancel_fee: Money, free_hold_seconds: u32) -> Quote {
  :available(Terms { price: 1000, cancel_fee, free_hold_seconds })
}

// The limit is 200.
fn denver() -> Ledger {
  Ledger(checked(denver_draft()).bundle(), [
    [quote(380, 900), quote(135, 120)],
    [quote(25, 120), :sold_out],
    [quote(100, 0), quote(176, 0)],
  ])
}

fn Ledger.ask(edit self, action: Action, piece: Size, choice: Size = 0) {
  @apply(:step(Step { action, piece, choice }))
}

fn Ledger.hear(edit self, piece: Size, answer: Answer) {
  @apply(:reply(Reply { piece, answer, at: Moment.epoch() }))
}

fn Ledger.booking(self, piece: Size) -> Booking {
  Booking { deal: @slots[piece].current?.deal else panic("it was asked for"), code: "X1" }
}

fn Ledger.book(edit self, piece: Size, choice: Size = 0) {
  @ask(:confirm, piece, choice)
  @hear(piece, :confirmed(@booking(piece)))
}

test "a fee over the limit can only be the last" {
  var ledger = denver()
  expect ledger.ask(:confirm, hotel) fails :over_limit
  ledger.book(car)
  expect ledger.ask(:confirm, workshop, 1) fails :over_limit

  ledger.ask(:confirm, workshop)
  expect ledger.ask(:confirm, hotel) fails :over_limit  // The workshop may yet fall through.
  ledger.hear(workshop, :confirmed(ledger.booking(workshop)))
  expect not ledger.is_booked()
  ledger.book(hotel)
  expect ledger.is_booked()
  for piece in [hotel, car, workshop] {
    expect ledger.slots[piece].current?.stage == :confirmed(ledger.booking(Size(piece)))
  }

  expect ledger.apply(:give_up(:called_off)) fails :out_of_turn
}

test "an alternative waits for the first choice's outcome" {
  var ledger = denver()
  ledger.ask(each(Action.hold, :confirm), hotel, 1)
  expect ledger.ask(:hold, hotel, 0) fails :out_of_turn
  expect ledger.ask(:confirm, hotel, 0) fails :out_of_turn
  ledger.hear(hotel, :expired)
  ledger.ask(:hold, hotel, 1)
  ledger.ask(:release, hotel, 1)
  expect ledger.ask(:hold, hotel, 0) fails :out_of_turn
  ledger.hear(hotel, :released)
  expect ledger.ask(:hold, hotel, 0) succeeds
}

test "only what's on offer can be asked for" {
  var ledger = denver()
  expect ledger.ask(:hold, workshop) fails :out_of_turn
  expect ledger.ask(:confirm, car, 1) fails :out_of_turn
  expect ledger.ask(:confirm, car, 2) fails :out_of_turn
  expect ledger.ask(:confirm, 3) fails :out_of_turn

  ledger.ask(:hold, car)
  ledger.hear(car, :terms_changed(Terms { price: 1, cancel_fee: 201, free_hold_seconds: 60 }))
  expect ledger.ask(:confirm, car) fails :over_limit
  ledger.ask(:hold, car)
  ledger.hear(car, :sold_out)
  expect ledger.ask(:hold, car) fails :out_of_turn
}

test "an answer for other rooms or other terms leaves the step in doubt" {
  var ledger = denver()
  action = each(Action.hold, :confirm)
  ledger.ask(action, hotel, 1)
  var deal = ledger.booking(hotel).deal
  match each(0..3) {
    0 => deal.order.need.travelers.truncate(1)
    1 => deal.order.need.to = deal.order.need.from
    else => deal.terms.cancel_fee = 136
  }

  expect ledger.hear(hotel, :held(Hold { deal, seconds_left: 9 })) fails :wrong_answer
  expect ledger.hear(hotel, :confirmed(Booking { deal, code: "X1" })) fails :wrong_answer
  expect ledger.slots[hotel].current is some(current) and in_doubt(current.stage) == action
}

test "nothing is canceled until the trip is given up and can't be whole" {
  var ledger = denver()
  ledger.book(car)
  expect ledger.ask(:cancel, car) fails :out_of_turn
  ledger.book(workshop)
  ledger.ask(:confirm, hotel)
  ledger.apply(:give_up(:called_off))
  expect ledger.ask(:cancel, car) fails :out_of_turn

  ledger.ask(:release, hotel)
  ledger.hear(hotel, :released)
  expect ledger.ask(:confirm, hotel) fails :out_of_turn
  ledger.ask(:cancel, car)
  ledger.hear(car, :canceled(Charge { fee: 25 }))
  expect ledger.slots[car].current?.stage == :canceled(25)
}

test "no answer takes a confirmed piece, or its fee, off the books" {
  var ledger = denver()
  ledger.book(car)
  if each(false, true) {
    ledger.apply(:give_up(:called_off))
    ledger.ask(:cancel, car)
  }

  terms = Terms { price: 1, cancel_fee: 0, free_hold_seconds: 0 }
  answer = each(Answer.sold_out, :declined, :terms_changed(terms), :expired, :released)
  expect ledger.hear(car, answer) fails :wrong_answer
  expect ledger.slots[car].certain_fee() == 25
}

test "an answer that nobody is waiting for is refused" {
  var ledger = denver()
  expect ledger.hear(car, :sold_out) fails :wrong_answer
  expect ledger.hear(3, :sold_out) fails :out_of_turn

  ledger.ask(:hold, car)
  ledger.hear(car, :held(Hold { deal: ledger.booking(car).deal, seconds_left: 9 }))
  expect ledger.hear(car, :expired) fails :wrong_answer
  expect ledger.hear(car, :confirmed(ledger.booking(car))) fails :wrong_answer
}

test "a choice is passed over only once its reservation has ended, and then for good" {
  var ledger = denver()
  skip: Event = :pass_over(Skip { piece: workshop, choice: 0 })
  expect ledger.apply(skip) fails :out_of_turn
  ledger.ask(:confirm, workshop)
  expect ledger.apply(skip) fails :out_of_turn
  ledger.ask(:release, workshop)
  expect ledger.apply(skip) fails :out_of_turn

  ledger.hear(workshop, :released)
  expect ledger.apply(:pass_over(Skip { piece: workshop, choice: 1 })) fails :out_of_turn
  expect ledger.apply(:pass_over(Skip { piece: 3, choice: 0 })) fails :out_of_turn
  ledger.apply(skip)
  expect ledger.ask(:confirm, workshop) fails :out_of_turn
  expect ledger.ask(:confirm, workshop, 1) succeeds
}

test "a choice that its supplier has refused isn't passed over as well" {
  var ledger = denver()
  ledger.ask(:hold, car)
  ledger.hear(car, each(Answer.sold_out, :declined))
  expect ledger.apply(:pass_over(Skip { piece: car, choice: 0 })) fails :out_of_turn
}
