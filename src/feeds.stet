// The routes that change a book. The admin assigns machines to a product, and they post and
// withdraw its quotes.
import error
import json { Json }
import server/api_keys_sql
import server/db { Tx }
import server/http { Created, SignedIn, Staff }
import server/verbs { Verbs }
import ./book { Change }
import ./book_store
import ./products { Code }
import ./quote { Instrument, Lots, Quote, Side, Ticks }

pub fn add_routes(edit router: http.Router<Text>) {
  router.with(http.Options { cpu: book_store.time_limit }, group => {
    group.change("PUT /products/:product/feeds/:machine", assign)
    group.change("DELETE /products/:product/feeds/:machine", unassign)
  })

  router.with(http.Options { cpu: book_store.time_limit, caller_kinds: ["device"] }, group => {
    group.change("POST /products/:product/quotes", post)
    group.change("DELETE /products/:product/quotes/:id", withdraw)
  })
}

// Whether the call has made this change to this product's book, and no other change to any.
spec fn has_made_only(product: Code, wanted: Change) -> Bool {
  book_store.change returned _ and every book_store.change(_, changed, made) returned _ {
    changed == product and made == wanted
  }
}

fn assign(_: Staff<Text>, edit tx: Tx, product: Code, machine: Int) {
  claim if succeeds { has_made_only(product, :assign(machine)) }

  _ = error.found(tx.one<Int>("select id from machine where id = {machine}"))
  book_store.change(edit tx, product, :assign(machine))
}

fn unassign(_: Staff<Text>, edit tx: Tx, product: Code, machine: Int) {
  claim if succeeds { has_made_only(product, :unassign(machine)) }

  _ = error.found(tx.one<Int>("select id from machine where id = {machine}"))
  book_store.change(edit tx, product, :unassign(machine))
}

// Revoking the machine's key waits for this transaction, so nothing is saved after that.
fn machine_of(edit tx: Tx, caller: SignedIn<Text>) -> Int {
  claim if succeeds {
    any api_keys_sql.lock_device(_, locked) returned device {
      locked.id == caller.id and device.to_int() == result
    }
  }

  api_keys_sql.lock_device(edit tx, caller).to_int() else panic("a key is made for a machine's id")
}

data NewQuote is Json { instrument: Instrument, side: Side, price: Ticks, size: Lots }
data Posted is Json { id: Int }

fn post(caller: SignedIn<Text>, edit tx: Tx, product: Code, new: NewQuote) -> Created<Posted> {
  // The quote is saved as it was sent, in the caller's name, under the id that's in the reply.
  claim if succeeds {
    any machine_of(_, _) returned machine {
      has_made_only(product, :post(result.value.id, Quote {
        machine,
        instrument: new.instrument,
        side: new.side,
        price: new.price,
        size: new.size,
      }))
    }
  }

  machine = machine_of(edit tx, caller)
  id = book_store.next_quote_id(edit tx)
  NewQuote { instrument, side, price, size } = new
  book_store.change(edit tx, product, :post(id, Quote { machine, instrument, side, price, size }))
  Created(Posted { id })
}

fn withdraw(caller: SignedIn<Text>, edit tx: Tx, product: Code, id: Int) {
  claim if succeeds {
    any machine_of(_, _) returned machine { has_made_only(product, :withdraw(id, machine)) }
  }

  machine = machine_of(edit tx, caller)
  book_store.change(edit tx, product, :withdraw(id, machine))
}
