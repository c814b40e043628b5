// The list of the calls to set or stop a timer that are under way, in every copy of the server.
// It's kept in the database so that another copy's changes can let them go first, as src/turns.stet
// describes. The list only decides who's next, so a book stays right whatever happens to it.
import tasks
import server/db
import server/row
import ./products { Code }
import ./turns

// By this age a call has been refused or has reached the lock, so nobody needs to let it go first.
// A row that's older still may have been left behind by a failure.
const max_age = turns.max_wait

pub unique type Listing { id: Int } cleanup remove(id)

// The call stays in the list until the result is dropped.
pub fn add(product: Code) -> Listing {
  id = db.beside_the_request(() => {
    db.execute_one<Int>("insert into timer_call (product) values ({product}) returning id")
  })

  Listing { id: row.required(id) }
}

pub fn remove(id: Int) {
  _ = db.beside_the_request(() => {
    db.execute("delete from timer_call where id = {id} or listed_at < now() - {max_age}")
  }) catch e {
    Log.line("couldn't unlist a timer's call: {e}")
  }
}

// Waits for the calls that are under way now. Returns false if that would take until `deadline`.
pub fn wait_for_earlier(product: Code, deadline: MonotonicTime) -> Bool {
  var ahead = under_way(product), pause = 1ms
  while not ahead.is_empty() {
    if Clock.monotonic() >= deadline or tasks.sleep(pause) is :canceled { return false }
    ahead = ahead.intersection(under_way(product))
    pause = min(pause * 2, 20ms)
  }

  true
}

// A copy that dies loses its connections, so nobody waits for the calls that it had listed.
fn under_way(product: Code) -> Set<Int> {
  Set.of(db.all<Int>("""
    select id from timer_call
    where product = {product} and listed_at >= now() - {max_age}
      and backend in (select pid from pg_stat_activity)
    order by id
    """))
}
