// What an update has to do, as README.md describes it. Only claims use these, and they call none of
// the code that they judge. In each, `back` is a place that's behind all of the quotes in `before`.
import ./quote { NewQuote, Quote, Quotes }
import ./rules
import ./updates { Amendment, Changes, Entry, Update }

pub spec fn is_possible(before: Quotes, machine: Int, update: Update) -> Bool {
  match update {
    :changes(changes) =>
      names_own_quotes(before, machine, changes) and has_new_ids(before, changes.post)
    :replacement(entries) => has_new_ids(before, entries)
  }
}

pub spec fn names_own_quotes(before: Quotes, machine: Int, changes: Changes) -> Bool {
  every id in changes.withdraw { before.get(id)?.machine == machine }
    and every amendment in changes.amend { before.get(amendment.id)?.machine == machine }
}

pub spec fn has_new_ids(before: Quotes, entries: [Entry]) -> Bool {
  entries.all_distinct(entry => entry.id) and every entry in entries { not before.has(entry.id) }
}

pub spec fn is_outcome(
  before: Quotes,
  machine: Int,
  update: Update,
  back: Int,
  after: Quotes,
  ids: [Int],
) -> Bool {
  match update {
    :changes(changes) => ids == changes.post.map(entry => entry.id)
      and has_changes(before, machine, changes.withdraw, changes.amend, changes.post, back, after)
    :replacement(entries) => is_replaced(before, machine, entries, back, after, ids)
  }
}

pub spec fn has_changes(
  before: Quotes,
  machine: Int,
  withdraw: [Int],
  amend: [Amendment],
  post: [Entry],
  back: Int,
  after: Quotes,
) -> Bool {
  every id in withdraw { not after.has(id) }
    and every at, amendment in amend { is_amended(before, amendment, back + at, after) }
    and every at, entry in post { is_posted(entry, machine, back + amend.size + at, after) }
    and every id: Int {
      withdraw.has(id)
        or amend.any(amendment => amendment.id == id)
        or post.any(entry => entry.id == id)
        or after.get(id) == before.get(id)
    }
}

pub spec fn is_amended(before: Quotes, amendment: Amendment, back: Int, after: Quotes) -> Bool {
  before.get(amendment.id) is some(was)
    and after.get(amendment.id) is some(now)
    and (now.machine, now.instrument, now.side) == (was.machine, was.instrument, was.side)
    and now.price == (amendment.price else was.price)
    and now.size == (amendment.size else was.size)
    and now.place == if now.price == was.price and now.size <= was.size { was.place } else { back }
}

pub spec fn is_posted(entry: Entry, machine: Int, place: Int, after: Quotes) -> Bool {
  after.get(entry.id) is some(now) and is_as_sent(now, machine, entry.new) and now.place == place
}

pub spec fn is_as_sent(real: Quote, machine: Int, sent: NewQuote) -> Bool {
  real.machine == machine
    and real.instrument == sent.instrument
    and real.side == sent.side
    and real.price == sent.price
    and real.size == sent.size
}

// The machine has a quote for each entry, and no other.
pub spec fn is_replaced(
  before: Quotes,
  machine: Int,
  entries: [Entry],
  back: Int,
  after: Quotes,
  ids: [Int],
) -> Bool {
  ids.size == entries.size
    and ids.all_distinct(id => id)
    and every at, entry in entries {
      if ids[at] == entry.id {
        is_posted(entry, machine, back + at, after)
      } else {
        is_kept(before, machine, entry, ids[at], after)
      }
    }
    and every at, entry in entries { passes_over_none(before, machine, entry, ids, at) }
    and every id: Int {
      ids.has(id)
        or after.get(id) == if before.get(id)?.machine == machine { none } else { before.get(id) }
    }
}

pub spec fn is_kept(before: Quotes, machine: Int, entry: Entry, id: Int, after: Quotes) -> Bool {
  before.get(id) is some(was) and is_as_sent(was, machine, entry.new) and after.get(id) == was
}

// Each quote that equals the entry was taken by then, or else the entry kept an older one.
pub spec fn passes_over_none(
  before: Quotes,
  machine: Int,
  entry: Entry,
  ids: [Int],
  at: Int,
) -> Bool {
  0 <= at < ids.size and every id, was in before {
    if is_as_sent(was, machine, entry.new) {
      ids[..at + 1].has(id) or rules.is_older(before, ids[at], id)
    }
  }
}
