// What each change to a book has to do. Only claims use these, and they call none of the code that
// they judge.
import time { YearMonth }
import ./book { Book, Change, Timing }
import ./quote { Instrument, Quote, Quotes }
import ./update_rules

// `months` has each month that the book quotes. The limits are README.md's, written out so that a
// slip in the code's constants can't change the claim too. An update also has to leave the book
// within them.
pub spec fn is_allowed(before: Book, change: Change, months: [YearMonth]) -> Bool {
  match change {
    :assign(_) | :unassign(_) | :catch_up => true
    :post(machine, entry) => before.feeds.has(machine)
      and not before.quotes.has(entry.id)
      and before.quotes.size < 1_000
      and months.size + added_months(entry.new.instrument, months) <= 36
    :withdraw(id, machine) => before.quotes.get(id)?.machine == machine
    :update(machine, update) =>
      before.feeds.has(machine) and update_rules.is_possible(before.quotes, machine, update)
    :set_timer(machine, _) | :stop_timer(machine) => before.feeds.has(machine)
  }
}

spec fn added_months(new: Instrument, months: [YearMonth]) -> Int {
  Int(not months.has(new.month)) + Int(new.against is some(against) and not months.has(against))
}

// `back` is a place that's behind all of the quotes in `before`.
pub spec fn is_outcome(
  before: Quotes,
  change: Change,
  back: Int,
  after: Quotes,
  ids: [Int],
) -> Bool {
  match change {
    :assign(_) | :set_timer(_, _) | :stop_timer(_) | :catch_up => after == before
    :unassign(machine) => every id: Int {
      after.get(id) == if before.get(id)?.machine == machine { none } else { before.get(id) }
    }
    :post(machine, entry) => update_rules.is_posted(entry, machine, back, after)
      and differs_only_in(before, after, entry.id)
    :withdraw(withdrawn, _) =>
      not after.has(withdrawn) and differs_only_in(before, after, withdrawn)
    :update(machine, update) => update_rules.is_outcome(before, machine, update, back, after, ids)
  }
}

spec fn differs_only_in(before: Quotes, after: Quotes, changed: Int) -> Bool {
  every id: Int { id == changed or after.get(id) == before.get(id) }
}

pub spec fn is_feed_after(before: Book, change: Change, machine: Int) -> Bool {
  was_feed = before.feeds.has(machine)
  match change {
    :assign(assigned) => was_feed or machine == assigned
    :unassign(unassigned) => was_feed and machine != unassigned
    :post(_, _) | :withdraw(_, _) | :update(_, _) => was_feed
    :set_timer(_, _) | :stop_timer(_) | :catch_up => was_feed
  }
}

pub spec fn is_none_or_by(found: Quote?, machine: Int) -> Bool {
  found is none or found?.machine == machine
}

// ## Timers

pub spec fn timer_of(book: Book, machine: Int) -> Moment? {
  (try book.feeds.get(machine)).runs_out_at
}

pub spec fn is_due(book: Book, machine: Int, now: Moment) -> Bool {
  timer_of(book, machine) is some(end) and now >= end
}

pub spec fn lapse_of(book: Book, machine: Int) -> Moment? { book.lapses.get(machine)?.ran_out_at }

pub spec fn lapse_after(before: Book, machine: Int, now: Moment) -> Moment? {
  if is_due(before, machine, now) { timer_of(before, machine) } else { lapse_of(before, machine) }
}

// The change has a quote to post, and its machine's timer ran out while the call was waiting.
pub spec fn is_too_late(book: Book, change: Change, timing: Timing) -> Bool {
  machine = match change {
    :post(by, _) => by
    :update(by, :changes(changes)) if changes.post.size > 0 => by
    :update(by, :replacement(entries)) if entries.size > 0 => by
    else => return false
  }

  lapse_of(book, machine) is some(end) and end <= timing.now and end > timing.arrived
}

pub spec fn timer_after(before: Book, change: Change, machine: Int, now: Moment) -> Moment? {
  match change {
    :set_timer(by, seconds) if by == machine => now + 1s * seconds
    :stop_timer(by) | :unassign(by) if by == machine => none
    else => timer_of(before, machine)
  }
}

pub spec fn is_about_timers(change: Change) -> Bool {
  change is :set_timer(_, _) | :stop_timer(_) | :catch_up
}

// The change was only about timers, and left the quotes as they were.
pub spec fn only_moves_timers(before: Book, change: Change, after: Book) -> Bool {
  is_about_timers(change) and after.quotes == before.quotes
}
