// What /healthz says as the database comes and goes.
import tasks
import server/db { Db }
import server/scenarios { anonymous, wait }
import server/test_db
import ../book_store
import ../main
import ./calls { add_product, assign }
import ./stage { is_prompt, with_feed }

with main

fn readiness() -> Int { anonymous().get("/healthz").status() }

fn pass_time(until: MonotonicTime, is_watched: Bool) {
  while is_watched and Clock.monotonic() + 5s < until {
    _ = readiness()
    wait(1s)
  }

  wait(until - Clock.monotonic())
}

test "a copy is ready only while it has its database" {
  with_feed((admin, _) => {
    expect readiness() == 200
    scenarios.set_peer("sql", :down)
    wait(5s)
    expect readiness() == 503
    scenarios.set_peer("sql", :ok)
    wait(10s)
    expect readiness() == 200 and admin.get("/products/CL/book").status() == 200
  })
}

// In a failover, the connections that were open stay silent even once the database is back.
type Cut = refused | dropped | silent | failover

test "however the database is cut off, that's known in 5 s, and its return in 10 s" {
  (cut, lasts, is_watched) = (each(Cut.all), each(5s, 1m), each(true, false))
  with_feed((admin, _) => {
    // This fills the pool with connections, which the cut then spoils.
    _ = tasks.map_index(32, _ => admin.get("/products/CL/book"))
    if cut is :failover { scenarios.silence_connections("sql") }
    answer: scenarios.PeerResponse = match cut {
      :refused => :down
      :dropped => :drop
      :silent | :failover => :stall
    }

    // Behind silent connections, the server may not try a new one before the database is back.
    scenarios.set_peer("sql", answer, optional: cut is :failover)

    began = Clock.monotonic()
    wait(1s)
    expect readiness() == 503 and Clock.monotonic() - began <= 5s
    pass_time(began + lasts, is_watched)
    scenarios.set_peer("sql", :ok)
    pass_time(Clock.monotonic() + 10s, is_watched)
    for _ in 0..20 {
      expect readiness() == 200
      wait(300ms)
    }
  })
}

test "a copy whose connections are all waiting for books is still ready" {
  with_feed((admin, feed) => {
    for n in 0..20 { _ = add_product(admin, "P{n}") }
    _ = tasks.map_index(22, index => {
      if index == 20 {
        with db.Pool = db.new_pool(), Db = test_db.of_scene() {
          db.transaction_no_retry(tx => {
            for n in 0..20 {
              book_store.change(edit tx, "P{n}", :catch_up, Clock.monotonic())
            }

            _ = tasks.sleep(2.5s)
          })
        }

        return
      }

      wait(if index < 20 { 1.5s } else { 2s })
      if index == 21 {
        expect is_prompt(() => anonymous().get("/healthz"), 200)
        return
      }

      expect assign(admin, feed.in_product("P{index}")).status() == 204
    })
  })
}
