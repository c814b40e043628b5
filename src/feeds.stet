// The routes that change a book. The admin assigns machines to a product, and they post, amend
// and withdraw its quotes, and set their timers.
import error
import json { Json }
import server/api_keys_sql
import server/db { Tx }
import server/http { Created, Request, Response, SignedIn, Staff }
import server/verbs { Verbs }
import ./book { Change, TimerSeconds }
import ./book_store
import ./products { Code }
import ./quote { NewQuote }
import ./turns
import ./updates { Amendment, Changes, Entry, Update }

pub fn add_routes(edit router: http.Router<Text>) {
  router.with(book_store.route_options, group => {
    group.write("PUT /products/:product/feeds/:machine", assign)
    group.write("DELETE /products/:product/feeds/:machine", unassign)
  })

  router.with(http.Options { ..book_store.route_options, caller_kinds: ["device"] }, group => {
    group.write("POST /products/:product/quotes", post)
    group.write("DELETE /products/:product/quotes/:id", withdraw)
    group.write("PUT /products/:product/timer", set_timer)
    group.write("DELETE /products/:product/timer", stop_timer)
    group.with(http.Options { max_body: 256 << 10 }, large => {
      large.write("POST /products/:product/updates", update)
    })
  })
}

// Whether the call has made this change to this product's book, and no other change to any.
spec fn has_made_only(product: Code, wanted: Change) -> Bool {
  book_store.change returned _ and every book_store.change(_, changed, made, _) returned _ {
    changed == product and made == wanted
  }
}

// Revoking the machine's key waits for this transaction, so nothing is saved after that.
fn machine_of(edit tx: Tx, caller: SignedIn<Text>) -> Int {
  claim if succeeds {
    any api_keys_sql.lock_device(_, locked) returned device {
      locked.id == caller.id and device.to_int() == result
    }
  }

  api_keys_sql.lock_device(edit tx, caller).to_int() else panic("a key is made for a machine's id")
}

fn assign(admin: Staff<Text>, request: Request, product: Code, machine: Int) -> Response {
  turns.queue_change(request, http.caller_of_staff(admin), product, (tx, arrived) => {
    claim if succeeds { has_made_only(product, :assign(machine)) }

    _ = error.found(tx.one<Int>("select id from machine where id = {machine}"))
    _ = book_store.change(edit tx, product, :assign(machine), arrived)
  })
}

fn unassign(admin: Staff<Text>, request: Request, product: Code, machine: Int) -> Response {
  turns.queue_change(request, http.caller_of_staff(admin), product, (tx, arrived) => {
    claim if succeeds { has_made_only(product, :unassign(machine)) }

    _ = error.found(tx.one<Int>("select id from machine where id = {machine}"))
    _ = book_store.change(edit tx, product, :unassign(machine), arrived)
  })
}

data Posted is Json { id: Int }

fn post(caller: SignedIn<Text>, request: Request, product: Code, new: NewQuote) -> Response {
  turns.queue_change(request, caller, product, (tx, arrived) => {
    // The quote is saved as it was sent, in the caller's name, under the id that's in the reply.
    claim if succeeds {
      any machine_of(_, _) returned machine {
        has_made_only(product, :post(machine, Entry { id: result.value.id, new }))
      }
    }

    machine = machine_of(edit tx, caller)
    id = book_store.next_quote_ids(edit tx, product, 1)[0]
    book_store.change(edit tx, product, :post(machine, Entry { id, new }), arrived)
    Created(Posted { id })
  })
}

fn withdraw(caller: SignedIn<Text>, request: Request, product: Code, id: Int) -> Response {
  turns.queue_change(request, caller, product, (tx, arrived) => {
    claim if succeeds {
      any machine_of(_, _) returned machine { has_made_only(product, :withdraw(id, machine)) }
    }

    machine = machine_of(edit tx, caller)
    _ = book_store.change(edit tx, product, :withdraw(id, machine), arrived)
  })
}

data SentUpdate {
  withdraw: List<Int>? = none,
  amend: List<Amendment>? = none,
  post: List<NewQuote>? = none,
  replace: List<NewQuote>? = none,
}
  where replace is none or (withdraw is none and amend is none and post is none),
    "can't have `replace` beside another list",
    updates.names_each_once(withdraw else [], amend else []), "can't name an id twice"

SentUpdate is Json { null_is_none = false }

data Updated is Json { ids: List<Int> }

spec fn asks_for(sent: SentUpdate, wanted: Update) -> Bool {
  match wanted {
    :replacement(entries) =>
      sent.replace is some(quotes) and entries.map(entry => entry.new) == quotes
    :changes(changes) => sent.replace is none
      and changes.withdraw == (sent.withdraw else [])
      and changes.amend == (sent.amend else [])
      and changes.post.map(entry => entry.new) == (sent.post else [])
  }
}

fn update(caller: SignedIn<Text>, request: Request, product: Code, sent: SentUpdate) -> Response {
  turns.queue_change(request, caller, product, (tx, arrived) => {
    // The update is made as it was sent, in the caller's name, and the reply has its ids.
    claim if succeeds {
      any machine_of(_, _) returned machine {
        any book_store.change(_, _, made, _) returned receipt {
          made is :update(by, wanted)
            and by == machine
            and asks_for(sent, wanted)
            and has_made_only(product, made)
            and result.ids == receipt.entry_ids
        }
      }
    }

    machine = machine_of(edit tx, caller)
    wanted = update_from(edit tx, product, sent)
    receipt = book_store.change(edit tx, product, :update(machine, wanted), arrived)
    Updated { ids: receipt.entry_ids }
  })
}

fn update_from(edit tx: Tx, product: Code, sent: SentUpdate) -> Update {
  if sent.replace is some(quotes) { return :replacement(with_new_ids(edit tx, product, quotes)) }
  post = with_new_ids(edit tx, product, sent.post else [])
  :changes(Changes { withdraw: sent.withdraw else [], amend: sent.amend else [], post })
}

fn with_new_ids(edit tx: Tx, product: Code, sent: [NewQuote]) -> List<Entry> {
  ids = book_store.next_quote_ids(edit tx, product, sent.size)
  List.filled_by(sent.size, at => Entry { id: ids[at], new: sent[at] })
}

data NewTimer is Json { seconds: TimerSeconds }
data QuoteCount is Json { quotes: Int }

fn set_timer(caller: SignedIn<Text>, request: Request, product: Code, new: NewTimer) -> Response {
  turns.queue_timer_call(request, caller, product, (tx, arrived) => {
    // The caller's own timer is set as it was sent, and the reply counts the quotes that it's over.
    claim if succeeds {
      any machine_of(_, _) returned machine {
        has_made_only(product, :set_timer(machine, new.seconds))
      }
    }

    claim if succeeds {
      any book_store.change(_, _, _, _) returned receipt {
        result.quotes == receipt.ids_under_timer.size
      }
    }

    machine = machine_of(edit tx, caller)
    receipt = book_store.change(edit tx, product, :set_timer(machine, new.seconds), arrived)
    QuoteCount { quotes: receipt.ids_under_timer.size }
  })
}

fn stop_timer(caller: SignedIn<Text>, request: Request, product: Code) -> Response {
  turns.queue_timer_call(request, caller, product, (tx, arrived) => {
    claim if succeeds {
      any machine_of(_, _) returned machine { has_made_only(product, :stop_timer(machine)) }
    }

    machine = machine_of(edit tx, caller)
    _ = book_store.change(edit tx, product, :stop_timer(machine), arrived)
  })
}
