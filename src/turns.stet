// Changes to one product queue here, before they take a connection to the database. If they waited
// on the book's lock instead, a burst at one product would hold every connection.
import error
import server/db { Tx }
import server/http { Reply, Request, Response, SignedIn }
import server/idempotency_sql
import server/marks
import server/slots
import ./products { Code }

// A request has 30 s in all, and this leaves the rest for its change.
const max_wait = 20s

// Runs `change` as one transaction, once this server has no other under way for the product.
// Callers alternate, so one feed's burst doesn't keep the rest waiting. A repeat of the request
// gets the first reply, even if its quote has since been withdrawn.
pub fn take_turn<R: Reply>(
  request: Request,
  caller: SignedIn<Text>,
  product: Code,
  change: marks.Change<Tx, R>,
) -> Response {
  slots.run_when_free(product, () => 1, max_wait, () => {
    idempotency_sql.write(request, caller, tx => change(edit tx).respond().any_repeat())
  }) else fail error.with_retry_after(error.unavailable("a book stayed busy", code: "busy"), 1s)
}
