// Sets the stage for a scene: starts the server, gives it a feed, and holds its book.
import tasks
import server/db { Db }
import server/scenarios { Reply, TestClient, anonymous, wait, wait_for }
import server/test_db
import ../book
import ../book_store
import ../main { with_server }
import ./calls { Machine, Replica, add_feed, add_product, june, log_in }

// Runs a scene with the admin, the product CL and one of its feeds.
pub fn with_feed(scene: fn(TestClient, Machine)) {
  with_server(() => {
    admin = log_in()
    _ = add_product(admin, "CL")
    scene(admin, add_feed(admin, "feed"))
  })
}

// Runs a scene in which the feed has a June bid at 100 for 10, whose id it's given, and a timer.
pub fn with_bid_and_timer(seconds: Int, scene: fn(TestClient, Machine, Int)) {
  with_feed((admin, feed) => {
    id = feed.post(june, "bid", 100, 10)
    _ = feed.set_timer(seconds)
    scene(admin, feed, id)
  })
}

// Starts a second copy of the server. The database then takes a moment to answer, so that the
// replies to a book's calls come in the order of their turns.
pub fn start_second_copy(settings: Str = "") -> ignorable scenarios.HostProcess {
  started = scenarios.start_command("PORT={Replica.second.port} {settings}")
  wait_for(
    10s,
    () => anonymous().with_port(Replica.second.port).get("/healthz").end is :status(200),
  )
  scenarios.set_peer("sql", :slow(1ms))
  started
}

// Runs `scene` while a change to CL is under way, as a slow one on another replica would be.
pub fn while_book_is_locked(feed: Machine, time: Duration = 2s, scene: fn()) {
  while_change_is_slow(:assign(feed.id), time, scene)
}

// The change is accepted at once, and commits after `time`.
pub fn while_change_is_slow(change: book.Change, time: Duration, scene: fn()) {
  _ = tasks.map_index(2, index => {
    if index == 1 {
      wait(100ms)
      return scene()
    }

    var replica = test_db.of_scene()
    replica.idle_transaction_timeout = none
    with db.Pool = db.new_pool(), Db = replica {
      db.transaction_no_retry(tx => {
        book_store.change(edit tx, "CL", change, Clock.monotonic())
        _ = tasks.sleep(time)
      })
    }
  })
}

pub fn is_prompt(call: fn() -> Reply, status: Int) -> Bool {
  began = Clock.monotonic()
  call().status() == status and Clock.monotonic() - began < 500ms
}

pub fn saved_quote_count() -> Int { test_db.rows("select id from quote").size }
