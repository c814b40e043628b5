import ./samples { numbered, outright, terms_of }

fn three_bids() -> Quotes { numbered(List.filled(3, outright(6, :bid, 100, 5))) }

fn change_three_bids(changes: Changes) -> Outcome { carry_out(three_bids(), 1, :changes(changes)) }

fn replace_in(before: Quotes, entries: [Entry]) -> Outcome {
  carry_out(before, 1, :replacement(entries))
}

fn by_age(quotes: Quotes) -> List<Int> { quote.oldest_first(quotes, quotes.keys()) }

fn bid_entry(id: Int, price: Ticks = 100) -> Entry {
  Entry { id, new: terms_of(outright(6, :bid, price, 5)) }
}

test "a new price or a larger size makes a quote the youngest" {
  amendment = each(
    Amendment { id: 1, price: 99 },
    Amendment { id: 1, price: 101, size: 4 },
    Amendment { id: 1, price: 100, size: 6 },
    Amendment { id: 1, size: 6 },
  )

  quotes = change_three_bids(Changes { amend: [amendment] }).quotes
  expect by_age(quotes) == [2, 3, 1]
  expect terms_of(quotes[1])
    == terms_of(outright(6, :bid, amendment.price else 100, amendment.size else 5))
}

test "a quote keeps its age if it's amended to a smaller size, or to no change" {
  (price, size): (Ticks?, Lots) = (each(none, some(100)), each(4, 5))
  quotes = change_three_bids(Changes { amend: [Amendment { id: 1, price, size }] }).quotes
  expect by_age(quotes) == [1, 2, 3] and quotes[1] == outright(6, :bid, 100, size)
}

test "amendments count in the order sent, and then posts" {
  outcome = change_three_bids(Changes {
    amend: [Amendment { id: 2, size: 6 }, Amendment { id: 1, size: 6 }],
    post: [bid_entry(9), bid_entry(8)],
  })

  expect by_age(outcome.quotes) == [3, 2, 1, 9, 8] and outcome.ids == [9, 8]
}

test "each entry of a replacement keeps the oldest equal quote that's left" {
  var before = three_bids()
  before[1].place = 1
  outcome = replace_in(before, [bid_entry(7, 99), bid_entry(8), bid_entry(9)])
  expect outcome.ids == [7, 2, 3] and by_age(outcome.quotes) == [2, 3, 7]
  expect replace_in(before, [6, 7, 8, 9].map(id => bid_entry(id))).ids == [2, 3, 1, 9]
}

test "a replacement keeps only an equal quote, and never another machine's" {
  live = each(
    outright(3, :bid, 100, 5),
    samples.spread(6, 3, :bid, 100, 5),
    outright(6, :offer, 100, 5),
    outright(6, :bid, 101, 5),
    outright(6, :bid, 100, 6),
  )

  before = numbered([live, Quote { ..outright(6, :bid, 100, 5), machine: 2 }])
  outcome = replace_in(before, [bid_entry(9)])
  expect outcome.ids == [9] and by_age(outcome.quotes) == [2, 9]
}
