// Changes to one product queue here, before they take a connection to the database. If they waited
// on the book's lock instead, a burst at one product would hold every connection.
import error
import tasks
import server/db { Tx }
import server/http { Reply, Request, Response, SignedIn }
import server/idempotency_sql
import server/marks
import server/slots
import ./book_store
import ./products { Code }
import ./timer_calls

// A request has 30 s in all, and this leaves the rest for its change.
const max_wait = 20s

// Returns when the request reached the server, which is when its time limit began. Its handler can
// start well after that, since the caller has to be looked up first.
pub fn arrival_of(request: Request) -> MonotonicTime {
  Clock.monotonic() + tasks.deadline_left() - Duration.from_ms(request.time_limit_ms())
}

// Runs `change` as one transaction, once this server has no other under way for the product.
// Callers alternate, so one feed's burst doesn't keep the rest waiting. A repeat of the request
// gets the first reply, even if its quote has since been withdrawn.
pub fn take_turn<R: Reply>(
  request: Request,
  caller: SignedIn<Text>,
  product: Code,
  change: marks.Change<Tx, R>,
) -> Response {
  in_turn(product, () => write(request, caller, change))
}

// Like `take_turn`, for setting or stopping a timer. It goes ahead of all the changes that are
// waiting, apart from the one that's already at the front in each copy of the server.
pub fn take_early_turn<R: Reply>(
  request: Request,
  caller: SignedIn<Text>,
  product: Code,
  change: marks.Change<Tx, R>,
) -> Response {
  deadline = Clock.monotonic() + max_wait
  _listed_until_this_returns = timer_calls.list(product)
  in_queue(product, deadline, () => write(request, caller, change))
}

fn write<R: Reply>(
  request: Request,
  caller: SignedIn<Text>,
  change: marks.Change<Tx, R>,
) -> Response {
  idempotency_sql.write(request, caller, tx => change(edit tx).respond().any_repeat())
}

// Saves the book without the quotes of the timers that are due, for a read that has found one.
pub fn catch_up(product: Code) {
  // This goes on if the screen hangs up, or impatient screens would never get past a slow book.
  in_turn(product, () => as_cleanup(() => db.beside_the_request(() => db.change(tx => {
    // Many screens find the same timer at once, and only the first has to load the book.
    if book_store.is_timer_due(edit tx, product) {
      book_store.change(edit tx, product, :catch_up)
      tx.record(())  // `db.change` needs a note, and this server keeps none.
    }
  }))))
}

// Changes come to the front one at a time. There each lets the timers' calls that it finds go
// first, and then joins any later ones in the queue for the book itself.
fn in_turn<R>(product: Code, work: fn() -> R fails error.Error) -> R {
  deadline = Clock.monotonic() + max_wait
  in_queue("front of {product}", deadline, () => {
    if not timer_calls.wait_for_listed(product, deadline) { fail busy() }
    in_queue(product, deadline, work)
  })
}

fn in_queue<R>(name: Str, deadline: MonotonicTime, work: fn() -> R fails error.Error) -> R {
  slots.run_when_free(name, () => 1, deadline - Clock.monotonic(), work) else fail busy()
}

fn busy() -> error.Error {
  error.with_retry_after(error.unavailable("a book stayed busy", code: "busy"), 1s)
}
