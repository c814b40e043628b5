// Decides which call on a product's book goes next. There are four places to wait, in this order. A
// change, or a read that has found a timer due, passes all four. A timer's call adds itself to
// the second, and starts waiting at the third.
//
// 1. The `changes` queue, which each copy of the server has for each product. Callers alternate, so
//    one feed's burst doesn't keep the rest waiting. The change at its head stays there until it's
//    done, so each copy has at most one change further on.
// 2. The list in src/timer_calls.stet, which all copies share. The change waits for the timers'
//    calls that it finds there. It doesn't wait for later ones, which might never stop coming.
// 3. The `lock` queue, also one for each product in each copy. Only the call at its head starts a
//    transaction, or a burst at one product would hold every connection to the database.
// 4. The product's lock in the database, which src/book_store.stet takes. That keeps the copies'
//    changes apart, and a call that has it has its turn. The first three only decide the order.
import error
import tasks
import server/db { Tx }
import server/http { Reply, Request, Response, SignedIn }
import server/idempotency_sql
import server/marks
import server/slots
import ./book_store
import ./products { Code }
import ./timer_calls

// How long a call may wait at the first three places together. A request has 30 s in all, and this
// leaves the rest for the lock and the change.
pub const max_wait = 20s

type Queue = changes | lock

// What a call does in its transaction. It's given the time at which the call reached the server.
pub type Work<R> = pure fn(edit Tx, MonotonicTime) -> R fails error.Error allowing marks.InTx

// Runs `change` as one transaction, behind the product's other changes and its timers' calls.
pub fn queue_change<R: Reply>(
  request: Request,
  caller: SignedIn<Text>,
  product: Code,
  change: Work<R>,
) -> Response {
  arrived = arrival_of(request)
  behind_timer_calls(product, () => write(request, caller, arrived, change))
}

// Runs a call that sets or stops a timer as one transaction, ahead of the `changes` queue.
pub fn queue_timer_call<R: Reply>(
  request: Request,
  caller: SignedIn<Text>,
  product: Code,
  change: Work<R>,
) -> Response {
  arrived = arrival_of(request)
  deadline = Clock.monotonic() + max_wait
  _listed_until_this_returns = timer_calls.add(product)
  at_head_of(:lock, product, deadline, () => write(request, caller, arrived, change))
}

// Saves the book without the quotes of the timers that are due, for a read that has found one.
pub fn catch_up(request: Request, product: Code) {
  arrived = arrival_of(request)

  // This goes on if the screen hangs up, or impatient screens would never get past a slow book.
  behind_timer_calls(product, () => as_cleanup(() => db.beside_the_request(() => db.change(tx => {
    // Many screens find the same timer at once, and only the first has to load the book.
    if book_store.is_timer_due(edit tx, product) {
      book_store.change(edit tx, product, :catch_up, arrived)
      tx.record(())  // `db.change` needs a note, and this server keeps none.
    }
  }))))
}

// A repeat of the request gets the first reply, even if its quote has since been withdrawn.
fn write<R: Reply>(
  request: Request,
  caller: SignedIn<Text>,
  arrived: MonotonicTime,
  change: Work<R>,
) -> Response {
  idempotency_sql.write(request, caller, tx => change(edit tx, arrived).respond().any_repeat())
}

// Returns when the request reached the server, which is when its time limit began. Its handler can
// start well after that, since the caller has to be looked up first.
fn arrival_of(request: Request) -> MonotonicTime {
  Clock.monotonic() + tasks.deadline_left() - Duration.from_ms(request.time_limit_ms())
}

fn behind_timer_calls<R>(product: Code, work: fn() -> R fails error.Error) -> R {
  deadline = Clock.monotonic() + max_wait
  at_head_of(:changes, product, deadline, () => {
    if not timer_calls.wait_for_earlier(product, deadline) { fail busy() }
    at_head_of(:lock, product, deadline, work)
  })
}

// Waits to reach the head of the queue, and stays there while `work` runs.
fn at_head_of<R>(
  queue: Queue,
  product: Code,
  deadline: MonotonicTime,
  work: fn() -> R fails error.Error,
) -> R {
  slots.run_when_free("{queue.name} of {product}", () => 1, deadline - Clock.monotonic(), work)
    else fail busy()
}

fn busy() -> error.Error {
  error.with_retry_after(error.unavailable("a book stayed busy", code: "busy"), 1s)
}
