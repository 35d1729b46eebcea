import ./stories { Limit, Pieces, Story, Twist }

// The report comes from the ledger, and what it's compared with comes from the suppliers' side.
test "the report names all that's confirmed or canceled, and what was lost" (
  pieces: Pieces,
  limit: Limit,
  twists: List<Twist>,
) {
  var story = Story(pieces, limit)
  story.run(twists)
  lines = outcome(story.record(story.ledger.events.size))

  confirmed = story.market.confirmed()
  is_whole = confirmed.size == pieces.size
  expect (lines[0] == "The trip is booked.") == is_whole
  expect lines.count(line => line.contains(" C-")) == confirmed.size
  for deal in confirmed {
    item = deal.order.item
    expect lines.any(
      line => line.contains(": {item} from")
        and if is_whole {
          line.ends_with(", confirmation C-{item}")
        } else {
          line.contains(": confirmed as C-{item}, ")
        }
    )
  }

  canceled = story.market.history.filter_map(change => change.strip_prefix("canceled "))
  expect lines.count(line => line.contains(": canceled ")) == canceled.size
  for item in canceled {
    is_by_phone = story.market.by_phone.any(deal => deal.order.item == item)
    how = if is_by_phone { ": canceled by someone else, for " } else { ": canceled for " }
    expect lines.any(line => line.contains(": {item} from") and line.contains(how))
  }

  lost = "Lost in fees: {story.market.charged} USD, of a limit of {story.market.limit} USD"
  expect is_whole or lines.has(lost)
  if confirmed.is_empty() {
    expect lines[0].starts_with("The trip fell through: ") and lines.last() == lost
  }
}
