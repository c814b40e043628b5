import ./samples { month, numbered, outright, spread }

fn view_of(wanted: YearMonth?) -> BookView {
  quotes = numbered([outright(9, :bid, 100, 5), spread(3, 6, :offer, 4, 5)])
  of_book(quotes, implied.derive(quotes), wanted)
}

fn months_in(view: BookView) -> List<YearMonth> { view.months.map(shown => shown.month) }

test "a view has every quoted month, or just the one that's wanted" {
  expect months_in(view_of(none)) == [month(3), month(6), month(9)]
  expect months_in(view_of(month(6))) == [month(6)]
  expect months_in(view_of(month(7))).is_empty()
}

test "a view of one month still has every quote, to trace its legs by" {
  expect view_of(month(9)).quotes.map(listed => listed.id) == [1, 2]
}
