// Setting and stopping a timer, and what it withdraws.
import tasks
import server/scenarios { TestClient, anonymous, wait }
import ../main
import ./calls {
  Machine, add_feed, add_machine, add_product, assign, bids, june, lists, march, new_size,
  quote_body, request_key, unassign,
}
import ./stage { while_book_is_locked, with_feed }

with main

// Runs a scene in which the feed has a March bid in CL and another in NG, and another machine has
// one in CL. It's given the ids of those in CL.
fn with_two_bids(scene: fn(TestClient, Machine, Int, Int)) {
  with_feed((admin, feed) => {
    _ = add_product(admin, "NG")
    _ = assign(admin, feed.in_product("NG"))
    a = feed.post(march, "bid", 100, 10)
    b = add_feed(admin, "other").post(march, "bid", 100, 4)
    expect feed.in_product("NG").send(march, "bid", 50, 1).status() == 201
    scene(admin, feed, a, b)
  })
}

test "a timer pulls its machine's quotes in one product, and the feed has to post again" {
  with_two_bids((admin, feed, a, b) => {
    expect feed.send_timer(2).body == `{"quotes":1}`
    c = feed.post(june, "offer", 110, 3)
    expect bids(admin, march) == ["100 x 14"]
    expect feed.levels(june, "offers") == ["110 x 3 from {[c]}"]

    wait(3s)
    if each(true, false) {  // The rest mustn't depend on a read having come first.
      expect feed.levels(march, "bids") == ["100 x 4 from {[b]}"]
      expect not feed.book().contains(june) and feed.live_ids() == [b]
    }

    expect admin.get("/products/NG/book").int_at("months.0.bids.0.price") == 50
    expect feed.withdraw(a) == 404
    expect feed.send_update(lists([("amend", [new_size(c, 1)])])).status() == 404
    expect feed.set_timer(60) == 0 and feed.live_ids() == [b]
    for _ in 0..2 { feed.stop_timer() }
    [d] = feed.update([("replace", [quote_body(march, "bid", 100, 10)])])
      else panic("each entry has an id")
    expect d != a and feed.levels(march, "bids") == ["100 x 14 from {[b, d]}"]
  })
}

test "a feed that keeps setting its timer, and then stops it, keeps its quotes" {
  with_two_bids((_, feed, a, b) => {
    for _ in 0..5 {
      expect feed.set_timer(2) == 1
      wait(1s)
    }

    feed.stop_timer()
    wait(3s)
    expect feed.live_ids() == [a, b]
  })
}

test "updates don't restart a timer, and it's spent once it has run out" {
  with_two_bids((_, feed, _, b) => {
    for seconds in [60, 2] { _ = feed.set_timer(seconds) }
    for _ in 0..6 {
      wait(500ms)
      _ = feed.update([])
    }

    expect feed.live_ids() == [b]
    e = feed.post(march, "bid", 99, 1)
    wait(each(3s, 2m))
    expect feed.live_ids() == [b, e]
  })
}

test "a timer keeps running while the server is down" {
  (seconds, is_pulled) = each((2, true), (60, false))
  with_two_bids((_, feed, a, b) => {
    _ = feed.set_timer(seconds)
    scenarios.kill()
    wait(3s)
    scenarios.start([])
    expect feed.live_ids().has(a) != is_pulled
    wait(57s)
    expect feed.live_ids() == [b]
  })
}

test "unassigning a machine stops its timer for good" {
  with_two_bids((admin, feed, _, b) => {
    _ = feed.set_timer(2)
    expect unassign(admin, feed).status() == 204
    expect assign(admin, feed).status() == 204
    f = feed.post(march, "bid", 98, 1)
    wait(3s)
    expect feed.live_ids() == [b, f]
  })
}

test "a timer outlasts a repeated assignment, and a replaced or revoked key" {
  with_two_bids((admin, feed, _, _) => {
    _ = feed.set_timer(60)
    wait(30s)
    expect assign(admin, feed).status() == 204
    expect request_key(admin, feed.id).status() == 201
    expect admin.delete("/machines/{feed.id}/key").status() == 204
    expect feed.send_timer(60).status() == 401 and bids(admin, march) == ["100 x 14"]
    wait(30s)
    expect bids(admin, march) == ["100 x 4"]
  })
}

test "a dead feed's full book has room again once its timer has run out" {
  with_feed((admin, feed) => {
    other = add_feed(admin, "other")
    _ = feed.update([("replace", List.filled(1_000, quote_body(march, "bid", 100, 1)))])
    expect feed.set_timer(2) == 1_000
    refused = other.send(march, "bid", 100, 4)
    expect refused.status() == 409 and refused.text_at("code") == "too_many_quotes"
    wait(3s)
    id = other.post(march, "bid", 100, 4)
    expect feed.live_ids() == [id]
  })
}

test "a timer needs 1 to 3,600 whole seconds, and then an assigned machine" {
  with_two_bids((admin, feed, a, b) => {
    stranger = add_machine(admin, "stranger")
    expect feed.set_timer(3_600) == 1
    for body in [
      `{"seconds":0}`,
      `{"seconds":3601}`,
      `{"seconds":1.5}`,
      `{"seconds":null}`,
      `{"seconds":"2"}`,
      `{}`,
      "",
    ] {
      for client in [copy feed.client, copy stranger.client] {
        expect client.put("/products/CL/timer", body).status() == 400
      }
    }

    for (method, body) in [("PUT", `{"seconds":5}`), ("DELETE", "")] {
      refused = stranger.client.call(method, "/products/CL/timer", body)
      expect refused.status() == 403 and refused.text_at("code") == "not_assigned"
      expect admin.call(method, "/products/CL/timer", body).status() == 401
      expect anonymous().call(method, "/products/CL/timer", body).status() == 401
      expect feed.client.call(method, "/products/ZZ/timer", body).status() == 404
    }

    wait(3_599s)
    expect feed.live_ids() == [a, b]
    wait(1s)
    expect feed.live_ids() == [b]
  })
}

test "a retry under the same idempotency key doesn't restart a timer" {
  with_two_bids((_, feed, _, b) => {
    retrying = feed.with_idempotency_key("k")
    for _ in 0..2 {
      expect retrying.set_timer(2) == 1
      wait(1s)
    }

    expect feed.live_ids() == [b]
  })
}

test "a timer that's set on a busy book counts from its turn, and is late if the old one ran out" {
  (first, count) = each((1, 0), (60, 1))
  with_two_bids((_, feed, a, _) => {
    _ = feed.set_timer(first)
    while_book_is_locked(feed, 3s, () => { expect feed.set_timer(2) == count })
    wait(1.5s)
    expect Int(feed.live_ids().has(a)) == count
    wait(1s)
    expect not feed.live_ids().has(a)
  })
}

test "however a renewal races with a read, quotes that the screen missed stay gone" {
  set_time_limit(2m)
  with_two_bids((_, feed, a, _) => {
    _ = feed.set_timer(1)
    counts = simulate(only: [], () => tasks.map_index(2, index => {
      wait(if index == 0 { each(990ms, 1s) } else { 1s })
      if index == 0 { feed.set_timer(60) } else { Int(feed.live_ids().has(a)) }
    }))

    expect counts.all(count => count == Int(feed.live_ids().has(a)))
  })
}
