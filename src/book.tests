import ./samples { outright, spread }

fn book_with_feeds() -> Book { Book { feeds: Map.of([1, 2], id => (id, Assignment {})) } }

fn bid_by(machine: Int) -> Quote { Quote { ..outright(3, :bid, 100, 5), machine } }

test "a machine posts only while it's assigned" {
  var book = Book {}
  expect book.apply(:post(1, bid_by(1))) fails error.Error { status: 403, .. }
  book.apply(:assign(1))
  book.apply(:post(1, bid_by(1)))
  book.apply(:unassign(1))
  expect book.apply(:post(2, bid_by(1))) fails error.Error { status: 403, .. }
}

test "a machine withdraws only its own quote, once" {
  var book = book_with_feeds()
  book.apply(:post(7, bid_by(1)))
  expect book.apply(:withdraw(7, 2)) fails error.Error { status: 404, .. }
  book.apply(:withdraw(7, 1))
  expect book.apply(:withdraw(7, 1)) fails error.Error { status: 404, .. }
}

test "a posted quote is the youngest, whatever its id" {
  var book = book_with_feeds()
  for id in [7, 9, 8] { book.apply(:post(id, bid_by(1))) }
  expect quote.oldest_first(book.quotes, [7, 8, 9]) == [7, 9, 8]
}

test "unassigning a machine withdraws its quotes and no others" {
  var book = book_with_feeds()
  for id, machine in [1, 2, 1] { book.apply(:post(id, bid_by(machine))) }
  book.apply(:unassign(1))
  expect book.quotes.keys() == [1]
}

test "a full book takes a quote only once another is withdrawn" {
  var book = book_with_feeds()
  for id in 1..1_000 { book.quotes[id] = bid_by(1) }
  book.apply(:post(1_000, bid_by(1)))
  expect book.apply(:post(1_001, bid_by(1))) fails error.Error { status: 409, .. }
  book.apply(:withdraw(1, 1))
  book.apply(:post(1_001, bid_by(1)))
}

test "both of a spread's months count toward the limit" {
  var book = book_with_feeds()
  for number in 1..=18 {
    book.apply(:post(number, spread(number, number + 18, :bid, 1, 1)))
  }

  book.apply(:post(19, outright(36, :bid, 100, 1)))
  expect book.apply(:post(20, spread(1, 37, :bid, 1, 1))) fails error.Error { status: 409, .. }
}

test "a spread that's refused for its months leaves the book as it was" {
  var book = book_with_feeds()
  for number in 1..=35 { book.apply(:post(number, outright(number, :bid, 100, 1))) }

  before = copy book
  expect book.apply(:post(36, spread(36, 37, :bid, 1, 1))) fails error.Error { status: 409, .. }
  expect book == before
  book.apply(:post(36, spread(35, 36, :bid, 1, 1)))
}
