// One product's book as a plain value, and the changes that can be made to it.
import error
import json
import maps
import sql { Row }
import ./implied { ImpliedMonth }
import ./quote { Quote, Quotes }
import ./rules

// Every change works through the whole book, so its size is limited.
pub const max_quotes = 1_000
pub const max_months = 36

pub data Assignment {}
pub Assignment is Row

// The implied quotes are saved as one value, since a change to one quote can move most of them.
pub data Derived { implied: json.AsText<List<ImpliedMonth>> = json.AsText([]) }
pub Derived is Row

// The keys of `feeds` are the ids of the machines that are assigned the product.
pub data Book {
  feeds: Map<Int, Assignment> = Map(),
  quotes: Quotes = Map(),
  derived: Derived = Derived {},
}

pub type Change =
  | assign(machine: Int)
  | unassign(machine: Int)
  | post(id: Int, new: Quote)
  | withdraw(id: Int, machine: Int)

pub fn Book.apply(edit self, change: Change) {
  // Only a machine that's assigned the product posts for it, and no other quote changes.
  claim if succeeds and change is :post(id, new) {
    (old @feeds).has(new.machine)
      and not (old @quotes).has(id)
      and @quotes.get(id) == new
      and every other: Int {
        other == id or @quotes.get(other) == (old @quotes).get(other)
      }
  }

  // A machine withdraws only its own quote, and no other quote changes.
  claim if succeeds and change is :withdraw(id, machine) {
    (old @quotes).get(id)?.machine == machine and not @quotes.has(id) and every other: Int {
      other == id or @quotes.get(other) == (old @quotes).get(other)
    }
  }

  // A machine can always withdraw its own quote.
  claim if change is :withdraw(id, machine) and (old @quotes).get(id)?.machine == machine {
    succeeds
  }

  claim if succeeds and (old self).has_only_assigned_feeds() { @has_only_assigned_feeds() }

  // Whatever the change was, the months that are derived are those of the quotes that are left, and
  // every implied quote keeps the rules against those quotes.
  claim if succeeds { rules.is_sound_book(@quotes, @derived.implied.value) }

  match change {
    :assign(machine) => @feeds[machine] = Assignment {}
    :unassign(machine) => @unassign(machine)
    :post(id, new) => @post(id, new)
    :withdraw(id, machine) => @withdraw(id, machine)
  }

  // Starting afresh means that nothing built on a withdrawn quote can be left behind.
  @derived = Derived { implied: json.AsText(implied.derive(@quotes)) }
}

pub fn Book.has_only_assigned_feeds(self) -> Bool {
  @quotes.all((_, each) => @feeds.has(each.machine))
}

// The machine's quotes go too, since nobody would be keeping them up to date.
fn Book.unassign(edit self, machine: Int) {
  _ = @feeds.swap_remove(machine)
  @quotes.retain((_, each) => each.machine != machine)
}

fn Book.post(edit self, id: Int, new: Quote) {
  if not @feeds.has(new.machine) {
    fail error.forbidden("This machine isn't assigned that product.", code: "not_assigned")
  }

  if @quotes.size >= max_quotes {
    fail error.conflict("A product can have {max_quotes} quotes.", code: "too_many_quotes")
  }

  maps.insert(edit @quotes, id, new)
  if quote.months_of(@quotes).size > max_months {
    fail error.conflict("A product can be quoted in {max_months} months.", code: "too_many_months")
  }
}

fn Book.withdraw(edit self, id: Int, machine: Int) {
  if @quotes.get(id)?.machine != machine { fail error.not_found("This machine has no such quote.") }
  _ = @quotes.swap_remove(id)
}
