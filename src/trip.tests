import ./samples { denver_draft }

fn may(day: Int) -> Date { Date.of(2027, 5, day) else panic("that's a date") }

fn problem(draft: Draft) -> Text? {
  _ = Trip(draft) catch e { return e.message }
  none
}

fn problem_after(change: fn(edit Draft)) -> Text? {
  var draft = denver_draft()
  change(edit draft)
  problem(draft)
}

test "a piece is for everyone, unless it lists its travelers" {
  pieces = Trip(denver_draft()).pieces
  expect pieces[0].need.travelers == ["Ana", "Ben"]
  expect pieces[1].need.travelers == ["Ana"]
}

test "a night with no room, or with two, is refused" {
  expect problem_after(draft => draft.pieces[0].to = may(12))
    == "Ana would have 0 rooms on the night of 2027-05-12"
  expect problem_after(draft => draft.pieces[0].travelers = ["Ana"])
    == "Ben would have 0 rooms on the night of 2027-05-10"
  expect problem_after(draft => draft.pieces[1].kind = :rooms)
    == "Ana would have 2 rooms on the night of 2027-05-10"
  expect problem_after(draft => draft.pieces[0].from = may(9))
    == "hotel has a room for Ana on a night outside their stay"
}

test "other mistakes are named" {
  expect problem_after(draft => draft.travelers.clear()) == "there are no travelers"
  expect problem_after(draft => draft.pieces.clear()) == "there's nothing to book"
  expect problem_after(draft => draft.travelers[1].name = "Ana")
    == "Ana is listed twice in the travelers"
  expect problem_after(draft => draft.pieces[1].name = "hotel")
    == "hotel is listed twice in the pieces"
  expect problem_after(draft => draft.pieces[1].to = may(9)) == "car ends before it starts"
  expect problem_after(draft => draft.pieces[0].to = may(10)) == "hotel has no nights"
  expect problem_after(draft => draft.pieces[1].travelers = []) == "car has no travelers"
  expect problem_after(draft => draft.pieces[1].travelers = ["Ana", "Ana"])
    == "Ana is listed twice in car"
  expect problem_after(draft => draft.pieces[1].travelers = ["Cy"])
    == "car lists Cy, who isn't a traveler"
  expect problem_after(draft => draft.pieces[1].choices[1] = draft.pieces[1].choices[0])
    == "wagon from supplier b is listed twice in car"
}

// Ana stays for three nights, and each hotel has a range of days in and around her stay.
test "two hotels are accepted just when they split the stay between them" {
  (from_1, nights_1, from_2, nights_2) = (each(9..14), each(1..4), each(9..14), each(1..4))
  var draft = denver_draft()
  hotel = draft.pieces[0]
  draft.pieces = [
    DraftPiece { ..hotel, from: may(from_1), to: may(from_1 + nights_1) },
    DraftPiece { ..hotel, name: "motel", from: may(from_2), to: may(from_2 + nights_2) },
  ]

  var nights = List<Int>()
  for night in 0..nights_1 { nights.push(from_1 + night) }
  for night in 0..nights_2 { nights.push(from_2 + night) }
  expect (problem(draft) is none) == (nights.sorted() == [10, 11, 12])
}

test "travelers can have their own dates, and a day visitor needs no room" {
  var draft = denver_draft()
  hotel = draft.pieces[0]
  draft.travelers.push(Traveler { name: "Cy", arrive: may(11), leave: may(11) })
  draft.travelers[1].arrive = may(12)
  draft.pieces[0].travelers = ["Ana"]
  draft.pieces.push(DraftPiece { ..hotel, name: "late", from: may(12), travelers: ["Ben"] })
  expect problem(draft) is none
}
