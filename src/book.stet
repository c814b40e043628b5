// One product's feeds and real quotes as a plain value, and the changes that can be made to them.
import error
import maps
import sql { Row }
import ./book_rules {
  is_about_timers, is_allowed, is_due, is_feed_after, is_none_or_by, is_outcome, is_too_late,
  lapse_after, lapse_of, timer_after, timer_of,
}
import ./quote { Quotes }
import ./rules
import ./update_rules
import ./updates { Entry, Outcome, Update }

// Every change works through the whole book, so its size is limited.
pub const max_quotes = 1_000
pub const max_months = 36

pub type TimerSeconds = Int where 1 <= it <= 3_600

// `runs_out_at` is none unless the machine has set a timer in this product.
pub data Assignment { runs_out_at: Moment? = none }
pub Assignment is Row

// When a machine's timer in this product last ran out.
pub data Lapse { ran_out_at: Moment }
pub Lapse is Row

// The keys of `feeds` are the ids of the machines that are assigned the product. `lapses` is by
// machine too, and outlasts an assignment, since a call that's waiting may.
pub data Book {
  feeds: Map<Int, Assignment> = Map(),
  quotes: Quotes = Map(),
  lapses: Map<Int, Lapse> = Map(),
}

pub type Change =
  | assign(machine: Int)
  | unassign(machine: Int)
  | post(machine: Int, entry: Entry)
  | withdraw(id: Int, machine: Int)
  | update(machine: Int, update: Update)
  | set_timer(machine: Int, seconds: TimerSeconds)
  | stop_timer(machine: Int)
  | catch_up  // Only lets the timers that are due run out, as every change does first.

// When a call reached the server, and when it got its turn at the book, by the timers' clock.
pub data Timing { arrived: Moment, now: Moment }

// What a change has to tell its caller.
pub data Receipt {
  entry_ids: List<Int> = [],        // The id of the quote for each entry of an update.
  ids_under_timer: List<Int> = [],  // The live quotes of a machine that has just set its timer.
}

// Lets the timers that are due run out, and then makes the change.
pub fn Book.apply(edit self, change: Change, timing: Timing) -> ignorable Receipt {
  spec now = timing.now
  spec live = (old self).as_of(now)
  spec allowed =
    is_allowed(live, change, quote.months_of(live.quotes)) and not is_too_late(live, change, timing)
  claim if allowed and change is :update(machine, update) {
    finished = updates.carry_out(live.quotes, machine, update).quotes
    succeeds == (finished.size <= 1_000 and quote.months_of(finished).size <= 36)
  } else {
    succeeds == allowed
  }

  claim if fails { identical(self, live) }

  // A change does what it says, and touches no other quote and no other machine's right to post.
  claim if succeeds {
    is_outcome(live.quotes, change, quote.next_place(live.quotes), @quotes, result.entry_ids)
  }

  claim if succeeds {
    every machine: Int { @feeds.has(machine) == is_feed_after(live, change, machine) }
  }

  claim if succeeds {
    every machine: Int {
      timer_of(self, machine) == timer_after(live, change, machine, now)
    }
  }

  claim if succeeds and change is :set_timer(machine, _) {
    result.ids_under_timer.all_distinct(id => id) and every id: Int {
      result.ids_under_timer.has(id) == (@quotes.get(id)?.machine == machine)
    }
  }

  // A late call about a timer saves no quote, and an early one costs nobody a quote.
  claim if is_about_timers(change) {
    every id, was in old @quotes { @quotes.has(id) != is_due(old self, was.machine, now) }
  }

  // No old timer is left to go off over what's posted after it ran out.
  claim if change is not :set_timer(_, _) {
    every machine: Int { not is_due(self, machine, now) }
  }

  // No change forgets when a timer last ran out, not even one that unassigns its machine.
  claim every machine: Int {
    lapse_of(self, machine) == lapse_after(old self, machine, now)
  }

  // A machine whose timer ran out while its call waited is left with no quote that it didn't have.
  claim if change is :post(machine, _) | :update(machine, _)
      and lapse_of(self, machine) is some(end)
      and timing.arrived < end <= now {
    every id, _ in @quotes { live.quotes.has(id) }
  }

  // Whatever a feed sends, the other machines' quotes stay, and none is made in their names.
  claim if change is :post(machine, _) | :withdraw(_, machine) | :update(machine, _) {
    every id: Int {
      @quotes.get(id) == live.quotes.get(id)
        or (is_none_or_by(@quotes.get(id), machine) and is_none_or_by(live.quotes.get(id), machine))
    }
  }

  // Nor does their order among themselves change.
  claim if change is :update(machine, _) {
    every id, one in live.quotes {
      every other_id, other in live.quotes {
        if one.machine != machine and other.machine != machine {
          rules.is_older(@quotes, id, other_id) == rules.is_older(live.quotes, id, other_id)
        }
      }
    }
  }

  claim if succeeds and (old self).has_only_assigned_feeds() { @has_only_assigned_feeds() }

  self = @as_of(timing.now)
  var receipt = Receipt {}
  match change {
    :assign(machine) => if not @feeds.has(machine) { @feeds[machine] = Assignment {} }
    :unassign(machine) => @unassign(machine)
    :post(machine, entry) => @post(machine, entry, timing)
    :withdraw(id, machine) => @withdraw(id, machine)
    :update(machine, update) => receipt.entry_ids = @update(machine, update, timing)
    :set_timer(machine, seconds) => {
      @set_timer(machine, timing.now + Duration.from_seconds(seconds))
      receipt.ids_under_timer = @ids_of(machine)
    }
    :stop_timer(machine) => @set_timer(machine, none)
    :catch_up => {}
  }

  receipt
}

// Returns the book without the timers that have run out, or their machines' quotes.
fn Book.as_of(take self, now: Moment) -> Book {
  claim every id: Int {
    result.quotes.get(id)
      == if @quotes.get(id) is some(was) and is_due(self, was.machine, now) {
        none
      } else {
        @quotes.get(id)
      }
  }

  claim every machine: Int {
    result.feeds.has(machine) == @feeds.has(machine)
      and timer_of(result, machine)
        == if is_due(self, machine, now) { none } else { timer_of(self, machine) }
  }

  claim every machine: Int { lapse_of(result, machine) == lapse_after(self, machine, now) }
  claim if every machine: Int { not is_due(self, machine, now) } { result == self }
  claim if @has_only_assigned_feeds() { result.has_only_assigned_feeds() }

  due = @due_timers(now)
  @quotes.retain((_, each) => not due.has(each.machine))
  for machine, ran_out_at in due {
    invariant every other: Int {
      @feeds.has(other) == (old @feeds).has(other)
        and if due.has(other) and not _rest.has(other) {
          timer_of(self, other) is none and lapse_of(self, other) == due.get(other)
        } else {
          timer_of(self, other) == timer_of(old self, other)
            and lapse_of(self, other) == lapse_of(old self, other)
        }
    }

    @feeds[machine] = Assignment {}
    @lapses[machine] = Lapse { ran_out_at }
  }

  self
}

// Returns the machines whose timers have run out, and when each did.
fn Book.due_timers(self, now: Moment) -> Map<Int, Moment> {
  claim every machine: Int {
    result.get(machine) == if is_due(self, machine, now) { timer_of(self, machine) } else { none }
  }

  var due = Map<Int, Moment>()
  for machine, feed in @feeds {
    if feed.runs_out_at is some(end) and end <= now { due[machine] = end }
  }

  due
}

pub fn Book.has_only_assigned_feeds(self) -> Bool {
  @quotes.all((_, each) => @feeds.has(each.machine))
}

// The machine's quotes go too, since nobody would be keeping them up to date.
fn Book.unassign(edit self, machine: Int) {
  _ = @feeds.swap_remove(machine)
  @quotes.retain((_, each) => each.machine != machine)
}

fn Book.check_assigned(self, machine: Int) {
  if not @feeds.has(machine) {
    fail error.forbidden("This machine isn't assigned that product.", code: "not_assigned")
  }
}

// The machine may have died since it sent these quotes, and no timer would be over them. A lapse
// that's later than `now` is from before the clock was set back, and mustn't refuse every post.
fn Book.check_no_lapse(self, machine: Int, timing: Timing) {
  if @lapses.get(machine) is some(lapse) and timing.arrived < lapse.ran_out_at <= timing.now {
    fail error.conflict(
      "This machine's timer ran out while the call waited.",
      code: "timer_ran_out",
    )
  }
}

fn Book.set_timer(edit self, machine: Int, runs_out_at: Moment?) {
  @check_assigned(machine)
  @feeds[machine] = Assignment { runs_out_at }
}

fn Book.ids_of(self, machine: Int) -> List<Int> {
  claim result.all_distinct(id => id)
  claim every id: Int { result.has(id) == (@quotes.get(id)?.machine == machine) }

  @quotes.keys().filter(id => @quotes[id].machine == machine)
}

fn check_quote_count(count: Int) {
  if count > max_quotes {
    fail error.conflict("A product can have {max_quotes} quotes.", code: "too_many_quotes")
  }
}

fn check_month_count(count: Int) {
  if count > max_months {
    fail error.conflict("A product can be quoted in {max_months} months.", code: "too_many_months")
  }
}

fn Book.post(edit self, machine: Int, entry: Entry, timing: Timing) {
  @check_assigned(machine)
  @check_no_lapse(machine, timing)
  check_quote_count(@quotes.size + 1)
  var months = quote.months_of(@quotes)
  entry.new.instrument.add_months_to(edit months)
  check_month_count(months.size)
  maps.insert(edit @quotes, entry.id, entry.new.by(machine, quote.next_place(@quotes)))
}

fn Book.withdraw(edit self, id: Int, machine: Int) {
  if @quotes.get(id)?.machine != machine { fail error.not_found("This machine has no such quote.") }
  _ = @quotes.swap_remove(id)
}

// The limits are judged on the finished book alone, so a full one can swap quotes or roll a month.
fn Book.update(edit self, machine: Int, update: Update, timing: Timing) -> List<Int> {
  claim if fails { identical(self, old self) }
  claim if (old @feeds).has(machine)
      and update_rules.is_possible(old @quotes, machine, update)
      and not is_too_late(old self, :update(machine, update), timing) {
    finished = updates.carry_out(old @quotes, machine, update).quotes
    succeeds == (finished.size <= 1_000 and quote.months_of(finished).size <= 36)
  } else {
    fails
  }

  claim if succeeds {
    update_rules.is_outcome(
      old @quotes,
      machine,
      update,
      quote.next_place(old @quotes),
      @quotes,
      result,
    )
  }

  @check_assigned(machine)
  if update is :changes(changes) {
    for id in updates.named_ids(changes.withdraw, changes.amend) {
      if @quotes.get(id)?.machine != machine {
        fail error.not_found("This machine has no quote {id}.")
      }
    }
  }

  if not update.entries().is_empty() { @check_no_lapse(machine, timing) }
  if not updates.has_new_ids(@quotes, update.entries()) {
    fail error.conflict("A new quote's id is already in use.")
  }

  Outcome { quotes, ids } = updates.carry_out(@quotes, machine, update)
  check_quote_count(quotes.size)
  check_month_count(quote.months_of(quotes).size)
  @quotes = quotes
  ids
}
