import ./stories { Limit, Pieces, Story, Twist }

// The report comes from the ledger, and what it's compared with comes from the suppliers' side.
test "the report names all that's confirmed or canceled, and what was lost" (
  pieces: Pieces,
  limit: Limit,
  twists: List<Twist>,
) {
  var story = Story(pieces, limit)
  story.run(twists)
  lines = outcome(Record(story.start, story.ledger))

  confirmed = story.market.confirmed()
  expect (lines[0] == "The trip is booked.") == (confirmed.size == pieces.size)
  expect lines.count(line => line.contains(", confirmation ")) == confirmed.size
  for deal in confirmed {
    item = deal.order.item
    expect lines.any(line => line.contains(": {item} from") and line.ends_with(" C-{item}"))
  }

  canceled = story.market.history.filter_map(change => change.strip_prefix("canceled "))
  expect lines.count(line => line.contains(": canceled for ")) == canceled.size
  for item in canceled {
    expect lines.any(line => line.contains(": {item} from") and line.contains(": canceled for "))
  }

  if confirmed.is_empty() {
    expect lines[0].starts_with("The trip fell through: ")
    expect lines.last()
      == "Lost in fees: {story.market.charged} USD, of a limit of {story.market.limit} USD"
  }
}
