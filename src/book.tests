import ./samples { outright, spread, terms_of }
import ./updates { Amendment, Changes, Entry }

fn book_with_feeds() -> Book { Book { feeds: Map.of([1, 2], id => (id, Assignment {})) } }

fn bid_by(machine: Int) -> Quote { Quote { ..outright(3, :bid, 100, 5), machine } }

test "a machine posts only while it's assigned" {
  var book = Book {}
  expect book.apply(:post(1, bid_by(1))) fails error.Error { status: 403, .. }
  book.apply(:assign(1))
  book.apply(:post(1, bid_by(1)))
  book.apply(:unassign(1))
  expect book.apply(:post(2, bid_by(1))) fails error.Error { status: 403, .. }
}

test "a machine withdraws only its own quote, once" {
  var book = book_with_feeds()
  book.apply(:post(7, bid_by(1)))
  expect book.apply(:withdraw(7, 2)) fails error.Error { status: 404, .. }
  book.apply(:withdraw(7, 1))
  expect book.apply(:withdraw(7, 1)) fails error.Error { status: 404, .. }
}

test "a posted quote is the youngest, whatever its id" {
  var book = book_with_feeds()
  for id in [7, 9, 8] { book.apply(:post(id, bid_by(1))) }
  expect quote.oldest_first(book.quotes, [7, 8, 9]) == [7, 9, 8]
}

test "unassigning a machine withdraws its quotes and no others" {
  var book = book_with_feeds()
  for id, machine in [1, 2, 1] { book.apply(:post(id, bid_by(machine))) }
  book.apply(:unassign(1))
  expect book.quotes.keys() == [1]
}

test "a full book takes a quote only once another is withdrawn" {
  var book = book_with_feeds()
  for id in 1..1_000 { book.quotes[id] = bid_by(1) }
  book.apply(:post(1_000, bid_by(1)))
  expect book.apply(:post(1_001, bid_by(1))) fails error.Error { status: 409, .. }
  book.apply(:withdraw(1, 1))
  book.apply(:post(1_001, bid_by(1)))
}

test "both of a spread's months count toward the limit" {
  var book = book_with_feeds()
  for number in 1..=18 {
    book.apply(:post(number, spread(number, number + 18, :bid, 1, 1)))
  }

  book.apply(:post(19, outright(36, :bid, 100, 1)))
  expect book.apply(:post(20, spread(1, 37, :bid, 1, 1))) fails error.Error { status: 409, .. }
}

test "a spread that's refused for its months leaves the book as it was" {
  var book = book_with_feeds()
  for number in 1..=35 { book.apply(:post(number, outright(number, :bid, 100, 1))) }

  before = copy book
  expect book.apply(:post(36, spread(36, 37, :bid, 1, 1))) fails error.Error { status: 409, .. }
  expect book == before
  book.apply(:post(36, spread(35, 36, :bid, 1, 1)))
}

// ## Updates

fn bids_in(months: [Int]) -> List<Entry> {
  List.filled_by(months.size, at => {
    Entry { id: 2_000 + at, new: terms_of(outright(months[at], :bid, 100, 5)) }
  })
}

// Returns the status and the code that the update is refused with.
fn Book.refusal(self, machine: Int, changes: Changes) -> Text {
  var book = copy self
  book.apply(:update(machine, :changes(changes))) catch e {
    expect book == self
    return "{e.status} {e.code}"
  }

  "accepted"
}

// Quote 1 is the only one in month 1, and quote 2 is the only one of machine 2's.
fn full_book() -> Book {
  var book = book_with_feeds()
  book.quotes[1] = outright(1, :bid, 100, 5)
  book.quotes[2] = bid_by(2)
  for id in 3..=1_000 { book.quotes[id] = outright(2 + id % 35, :bid, 100, 5) }
  book
}

test "an update is refused for the first of its faults, and changes nothing" {
  (book, post) = (full_book(), bids_in([37, 38]))
  expect book.refusal(3, Changes {}) == "403 not_assigned"
  expect book.refusal(3, Changes { withdraw: [2], post }) == "403 not_assigned"
  for id in [2, 1_001] {
    expect book.refusal(1, Changes { withdraw: [3, id], post: post + post }).starts_with("404")
    amend = [Amendment { id: 3, size: 1 }, Amendment { id, size: 1 }]
    expect book.refusal(1, Changes { amend, post }).starts_with("404")
  }

  expect book.refusal(1, Changes { withdraw: [3], post }) == "409 too_many_quotes"
  expect book.refusal(1, Changes { withdraw: [3, 4], post }) == "409 too_many_months"
}

test "a full book can swap a quote or roll a month" {
  book = full_book()
  expect book.refusal(1, Changes { withdraw: [3], post: bids_in([3]) }) == "accepted"
  expect book.refusal(1, Changes { withdraw: [1], post: bids_in([37]) }) == "accepted"
  expect book.refusal(1, Changes { withdraw: [3], post: bids_in([37]) }) == "409 too_many_months"
}

test "a replacement shares the limits with the other machines' quotes" {
  var book = full_book()
  expect book.apply(:update(2, :replacement(bids_in([3, 3])))) fails error.Error { status: 409, .. }
  expect book.apply(:update(2, :replacement(bids_in([37])))) fails error.Error { status: 409, .. }
  expect book.apply(:update(3, :replacement([]))) fails error.Error { status: 403, .. }
  expect book == full_book()
  expect book.apply(:update(1, :replacement(bids_in([37, 1])))) == [2_000, 1]
}

test "an update can't post over a live quote's id" {
  entry = Entry { id: 2, new: terms_of(bid_by(1)) }
  expect full_book().refusal(1, Changes { post: [entry] }).starts_with("409")
}
