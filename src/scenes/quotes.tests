// Assigning feeds, and posting and withdrawing one quote at a time.
import tasks
import server/scenarios { anonymous }
import ../main
import ./calls { add_feed, add_machine, add_product, assign, bids, march, quote_body, unassign }
import ./stage { saved_quote_count, with_feed }

with main

test "a feed posts only for its own products" {
  with_feed((admin, feed) => {
    _ = add_product(admin, "NG")
    body = quote_body(march, "bid", 100, 5)
    expect feed.client.post("/products/NG/quotes", body).status() == 403
    expect feed.client.post("/products/ZZ/quotes", body).status() == 404
    expect feed.client.put("/products/NG/feeds/{feed.id}", "").status() == 401
    expect admin.post("/products/CL/quotes", body).status() == 401
    expect anonymous().post("/products/CL/quotes", body).status() == 401
    expect saved_quote_count() == 0
    expect feed.client.post("/products/CL/quotes", body).status() == 201
  })
}

test "an assignment needs a product and a machine, and can be repeated" {
  with_feed((admin, feed) => {
    expect assign(admin, feed.in_product("ZZ")).status() == 404
    expect admin.put("/products/CL/feeds/{feed.id + 1}", "").status() == 404
    expect admin.delete("/products/CL/feeds/{feed.id + 1}").status() == 404
    expect assign(admin, feed).status() == 204
  })
}

test "the admin sees each machine's products" {
  with_feed((admin, _) => {
    _ = add_machine(admin, "screen")
    expect admin.get("/machines").json_at("items")
      == `[{"id":1,"name":"feed","products":["CL"]},{"id":2,"name":"screen","products":[]}]`
  })
}

test "a quote is withdrawn only by its own feed, under its own product" {
  with_feed((admin, feed) => {
    _ = add_product(admin, "NG")
    _ = assign(admin, feed.in_product("NG"))
    id = feed.post(march, "bid", 100, 5)
    expect add_feed(admin, "other").withdraw(id) == 404
    expect feed.in_product("NG").withdraw(id) == 404
    expect feed.withdraw(id) == 204
    expect feed.withdraw(id) == 404
  })
}

test "no machine can unassign another, and the admin can't withdraw a quote" {
  with_feed((admin, feed) => {
    id = feed.post(march, "bid", 100, 5)
    for client in [add_feed(admin, "other").client, anonymous()] {
      expect client.delete("/products/CL/feeds/{feed.id}").status() == 401
    }

    expect admin.delete("/products/CL/quotes/{id}").status() == 401
    expect saved_quote_count() == 1
  })
}

test "a quote outlasts its key, and the machine's next key can withdraw it" {
  with_feed((admin, feed) => {
    id = feed.post(march, "bid", 100, 5)
    expect admin.delete("/machines/{feed.id}/key").status() == 204
    expect feed.withdraw(id) == 401 and feed.send(march, "bid", 99, 5).status() == 401

    renewed = feed.with_new_key(admin)
    expect bids(renewed.client, march) == ["100 x 5"]
    expect renewed.withdraw(id) == 204
  })
}

test "a quote has to make sense" {
  with_feed((_, feed) => {
    expect feed.send("2027-03/2027-03", "bid", 1, 1).status() == 400
    expect feed.send(march, "buy", 1, 1).status() == 400
    for size in [-1, 0, 1_000_000_001] { expect feed.send(march, "bid", 1, size).status() == 400 }

    for sign in [-1, 1] {
      expect feed.send(march, "bid", sign * 1_000_000_000_001, 1).status() == 400
      expect feed.send(march, "bid", sign * 1_000_000_000_000, 1_000_000_000).status() == 201
    }
  })
}

test "a feed that's unassigned as it posts leaves no quote behind" {
  with_feed((admin, feed) => {
    _ = feed.post(march, "bid", 100, 5)
    statuses = tasks.map_index(4, index => {
      if index == 2 { return unassign(admin, feed).status() }
      feed.send(march, "bid", index, 5).status()
    })

    expect statuses[2] == 204 and statuses.count(status => status is 201 | 403) == 3
    expect saved_quote_count() == 0
    expect feed.send(march, "bid", 100, 5).status() == 403
  })
}

test "once a key's revocation is answered, a post that was under way saves nothing more" {
  set_time_limit(2m)
  with_feed((admin, feed) => {
    counts = simulate(only: [], () => tasks.map_index(2, index => {
      if index == 0 {
        status = feed.send(march, "bid", 100, 5).status()
        expect status is 201 | 401
        return Int(status == 201)
      }

      expect admin.delete("/machines/{feed.id}/key").status() == 204
      saved_quote_count()
    }))

    expect counts.all(count => count == saved_quote_count())
  })
}

test "a retry doesn't post twice, even if a reply is lost" {
  with_feed((_, feed) => {
    retrying = feed.with_idempotency_key("k")
    _ = simulate(only: [:lost_reply], () => retrying.send(march, "bid", 100, 5))
    expect retrying.send(march, "bid", 100, 5).status() == 201
    expect saved_quote_count() == 1
  })
}

test "a retry doesn't post twice, even with the machine's next key" {
  with_feed((admin, feed) => {
    var latest = copy feed
    for _ in 0..3 {
      expect latest.with_idempotency_key("k").post(march, "bid", 100, 5) == 1
      latest = feed.with_new_key(admin)
    }

    expect saved_quote_count() == 1
  })
}

test "an idempotency key is for one machine's one request, and outlasts its quote" {
  with_feed((admin, feed) => {
    (a, b) = (feed.with_idempotency_key("k"), add_feed(admin, "other").with_idempotency_key("k"))
    x = a.post(march, "bid", 100, 1)
    reused = a.send(march, "bid", 101, 1)
    expect reused.status() == 409 and reused.text_at("code") == "key_reused"
    y = b.post(march, "bid", 100, 1)
    expect feed.withdraw(x) == 204
    expect a.post(march, "bid", 100, 1) == x and feed.live_ids() == [y]
  })
}

test "revoking a machine's key forgets its idempotency keys, so a retry posts again" {
  with_feed((admin, feed) => {
    x = feed.with_idempotency_key("k").post(march, "bid", 100, 10)
    expect admin.delete("/machines/{feed.id}/key").status() == 204
    renewed = feed.with_new_key(admin)
    y = renewed.with_idempotency_key("k").post(march, "bid", 100, 10)
    expect y != x and renewed.levels(march, "bids") == ["100 x 20 from {[x, y]}"]
  })
}
