import ./implied
import ./quote { Quote }
import ./samples { outright, spread, terms_of }
import ./updates { Amendment, Changes }

// The timing of a call that gets its turn this long after the start.
fn after(time: Duration, waited: Duration = 0s) -> Timing {
  Timing { arrived: Moment.epoch() + time - waited, now: Moment.epoch() + time }
}

const start = after(0s)

fn book_with_feeds() -> Book { Book { feeds: Map.of([1, 2], id => (id, Assignment {})) } }

fn bid_by(machine: Int) -> Quote { Quote { ..outright(3, :bid, 100, 5), machine } }

fn post_of(id: Int, sample: Quote) -> Change {
  :post(sample.machine, Entry { id, new: terms_of(sample) })
}

// Returns "accepted", or the status and the code that the change is refused with.
fn Book.answer_to(self, change: Change, timing: Timing = start) -> Text {
  var book = copy self
  book.apply(change, timing) catch e {
    expect book == self
    return "{e.status} {e.code}"
  }

  "accepted"
}

test "a machine posts only while it's assigned" {
  var book = Book {}
  expect book.apply(post_of(1, bid_by(1)), start) fails error.Error { status: 403, .. }
  book.apply(:assign(1), start)
  book.apply(post_of(1, bid_by(1)), start)
  book.apply(:unassign(1), start)
  expect book.apply(post_of(2, bid_by(1)), start) fails error.Error { status: 403, .. }
}

test "a machine withdraws only its own quote, once" {
  var book = book_with_feeds()
  book.apply(post_of(7, bid_by(1)), start)
  expect book.apply(:withdraw(7, 2), start) fails error.Error { status: 404, .. }
  book.apply(:withdraw(7, 1), start)
  expect book.apply(:withdraw(7, 1), start) fails error.Error { status: 404, .. }
}

test "a posted quote is the youngest, whatever its id" {
  var book = book_with_feeds()
  for id in [7, 9, 8] { book.apply(post_of(id, bid_by(1)), start) }
  expect quote.oldest_first(book.quotes, [7, 8, 9]) == [7, 9, 8]
}

test "unassigning a machine withdraws its quotes and no others" {
  var book = book_with_feeds()
  for id, machine in [1, 2, 1] { book.apply(post_of(id, bid_by(machine)), start) }
  book.apply(:unassign(1), start)
  expect book.quotes.keys() == [1]
}

test "a full book takes a quote only once another is withdrawn" {
  var book = book_with_feeds()
  for id in 1..1_000 { book.quotes[id] = bid_by(1) }
  book.apply(post_of(1_000, bid_by(1)), start)
  expect book.apply(post_of(1_001, bid_by(1)), start) fails error.Error { status: 409, .. }
  book.apply(:withdraw(1, 1), start)
  book.apply(post_of(1_001, bid_by(1)), start)
}

test "both of a spread's months count toward the limit" {
  var book = book_with_feeds()
  for number in 1..=18 {
    book.apply(post_of(number, spread(number, number + 18, :bid, 1, 1)), start)
  }

  book.apply(post_of(19, outright(36, :bid, 100, 1)), start)
  expect book.apply(post_of(20, spread(1, 37, :bid, 1, 1)), start) fails error.Error {
    status: 409,
    ..,
  }
}

test "a spread that's refused for its months leaves the book as it was" {
  var book = book_with_feeds()
  for number in 1..=35 {
    book.apply(post_of(number, outright(number, :bid, 100, 1)), start)
  }

  before = copy book
  expect book.apply(post_of(36, spread(36, 37, :bid, 1, 1)), start) fails error.Error {
    status: 409,
    ..,
  }

  expect book == before
  book.apply(post_of(36, spread(35, 36, :bid, 1, 1)), start)
}

// ## Updates

fn update_by(machine: Int, changes: Changes) -> Change { :update(machine, :changes(changes)) }

fn bids_in(months: [Int]) -> List<Entry> {
  List.filled_by(months.size, at => {
    Entry { id: 2_000 + at, new: terms_of(outright(months[at], :bid, 100, 5)) }
  })
}

// Quote 1 is the only one in month 1, and quote 2 is the only one of machine 2's.
fn full_book() -> Book {
  var book = book_with_feeds()
  book.quotes[1] = outright(1, :bid, 100, 5)
  book.quotes[2] = bid_by(2)
  for id in 3..=1_000 { book.quotes[id] = outright(2 + id % 35, :bid, 100, 5) }
  book
}

test "an update is refused for the first of its faults, and changes nothing" {
  (book, post) = (full_book(), bids_in([37, 38]))
  expect book.answer_to(update_by(3, Changes {})) == "403 not_assigned"
  expect book.answer_to(update_by(3, Changes { withdraw: [2], post })) == "403 not_assigned"
  for id in [2, 1_001] {
    expect book.answer_to(update_by(1, Changes { withdraw: [3, id], post: post + post }))
      .starts_with("404")
    amend = [Amendment { id: 3, size: 1 }, Amendment { id, size: 1 }]
    expect book.answer_to(update_by(1, Changes { amend, post })).starts_with("404")
  }

  expect book.answer_to(update_by(1, Changes { withdraw: [3], post })) == "409 too_many_quotes"
  expect book.answer_to(update_by(1, Changes { withdraw: [3, 4], post })) == "409 too_many_months"
}

test "a full book can swap a quote or roll a month" {
  book = full_book()
  expect book.answer_to(update_by(1, Changes { withdraw: [3], post: bids_in([3]) })) == "accepted"
  expect book.answer_to(update_by(1, Changes { withdraw: [1], post: bids_in([37]) })) == "accepted"
  expect book.answer_to(update_by(1, Changes { withdraw: [3], post: bids_in([37]) }))
    == "409 too_many_months"
}

test "a replacement shares the limits with the other machines' quotes" {
  var book = full_book()
  expect book.apply(:update(2, :replacement(bids_in([3, 3]))), start) fails error.Error {
    status: 409,
    ..,
  }

  expect book.apply(:update(2, :replacement(bids_in([37]))), start) fails error.Error {
    status: 409,
    ..,
  }

  expect book.apply(:update(3, :replacement([])), start) fails error.Error { status: 403, .. }
  expect book == full_book()
  expect book.apply(:update(1, :replacement(bids_in([37, 1]))), start).entry_ids == [2_000, 1]
}

test "an update can't post over a live quote's id" {
  entry = Entry { id: 2, new: terms_of(bid_by(1)) }
  expect full_book().answer_to(update_by(1, Changes { post: [entry] })).starts_with("409")
}

// ## Timers

// Machine 1 has the quotes 1 and 3, and a timer of 2 s. Quote 1 is a leg of an implied bid.
fn timed_book() -> Book {
  var book = book_with_feeds()
  book.apply(post_of(1, outright(6, :bid, 100, 5)), start)
  book.apply(post_of(2, Quote { ..spread(3, 6, :bid, 4, 5), machine: 2 }), start)
  expect book.apply(:set_timer(1, 2), start).ids_under_timer == [1]
  book.apply(post_of(3, bid_by(1)), after(1s))
  book
}

test "a timer runs out at its moment, and takes just its machine's quotes" {
  var book = timed_book()
  book.apply(:catch_up, after(2s - 1us))
  expect book == timed_book() and implied.derive(book.quotes)[0].bids.quotes.size == 1
  book.apply(:catch_up, after(2s))
  expect book.quotes.keys() == [2] and implied.derive(book.quotes)[0].bids.quotes.is_empty()
}

test "a timer that has run out is spent, and its machine stays assigned" {
  var book = timed_book()
  book.apply(post_of(4, bid_by(1)), after(2s))
  book.apply(:catch_up, after(24h))
  expect book.quotes.keys() == [2, 4]
}

test "setting or stopping a timer saves the quotes only if it's in time" {
  change = each(Change.set_timer(1, 60), Change.stop_timer(1))
  (at, left) = each((2s - 1us, [1, 2, 3][..]), (2s, [2][..]))
  var book = timed_book()
  book.apply(change, after(at))
  book.apply(:catch_up, after(1m))
  expect book.quotes.keys() == left
}

test "a timer replaces the one that's running, even with a shorter one" {
  var book = timed_book()
  expect book.apply(:set_timer(1, 3_600), after(1s)).ids_under_timer == [1, 3]
  expect book.apply(:set_timer(1, 1), after(1h)).ids_under_timer == [1, 3]
  expect book.apply(:set_timer(1, 1), after(1h + 1s)).ids_under_timer.is_empty()
}

test "no other change restarts a timer or stops it" {
  var book = timed_book()
  book.apply(
    each(
      Change.assign(1),
      :withdraw(3, 1),
      :update(1, :changes(Changes {})),
      :set_timer(2, 60),
      :unassign(2),
    ),
    after(1s),
  )

  expect book.apply(:set_timer(1, 1), after(2s)).ids_under_timer.is_empty()
}

test "unassigning a machine stops its timer" {
  var book = timed_book()
  book.apply(:unassign(1), after(1s))
  expect book.apply(each(Change.set_timer(1, 1), :stop_timer(1)), after(1s)) fails error.Error {
    status: 403,
    ..,
  }

  book.apply(:assign(1), after(1s))
  book.apply(post_of(4, bid_by(1)), after(1s))
  expect book.apply(:set_timer(1, 1), after(1m)).ids_under_timer == [4]
}

test "timers that run out together all withdraw their quotes" {
  var book = timed_book()
  book.apply(:set_timer(2, 1), after(1s))
  book.apply(:assign(3), after(2s))
  expect book.quotes.is_empty() and implied.derive(book.quotes).is_empty()
}

test "a timer's quotes leave room under both limits" {
  var book = full_book()
  book.apply(:set_timer(1, 2), start)
  book.apply(post_of(1_001, Quote { ..outright(37, :bid, 100, 5), machine: 2 }), after(2s))
  expect book.quotes.keys() == [2, 1_001]
}

test "a post is too late just if it arrived before its own timer ran out" {
  var book = timed_book()
  book.apply(each(Change.catch_up, :set_timer(1, 60), :withdraw(2, 2)), after(3s))
  expect book.answer_to(post_of(4, bid_by(1)), after(5s, waited: 3s + 1us)) == "409 timer_ran_out"
  expect book.answer_to(post_of(4, bid_by(1)), after(5s, waited: 3s)) == "accepted"
  expect book.answer_to(post_of(4, bid_by(2)), after(5s, waited: 5s)) == "accepted"

  // The clock has been set back.
  expect book.answer_to(post_of(4, bid_by(1)), after(-1m, waited: 1ms)) == "accepted"
}

test "being too late comes after a 403, and before the limits" {
  var book = full_book()
  book.apply(:set_timer(2, 2), start)
  book.apply(post_of(1_001, bid_by(1)), after(2s))
  change = each(post_of(1_002, bid_by(2)), :update(2, :replacement(bids_in([37]))))
  expect book.answer_to(change, after(3s, waited: 0s)) == "409 too_many_quotes"
  expect book.answer_to(change, after(3s, waited: 2s)) == "409 timer_ran_out"
  book.apply(:unassign(2), after(3s))
  expect book.answer_to(change, after(3s, waited: 2s)) == "403 not_assigned"
}
