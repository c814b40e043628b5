// A post that's still waiting when its machine's timer runs out.
import tasks
import server/scenarios { Reply, wait }
import ../main
import ./calls {
  Call, Machine, Replica, add_feed, add_product, assign, bids, june, lists, march, new_size,
  quote_body,
}
import ./stage { start_second_copy, while_book_is_locked, with_bid_and_timer, with_feed }

with main

fn higher_bid() -> List<Text> { [quote_body(june, "bid", 101, 1)] }

type Posting = single | listed | replacement

fn Machine.send_higher_bid(self, how: Posting) -> Reply {
  match how {
    :single => @send(june, "bid", 101, 1)
    :listed => @send_update(lists([("post", higher_bid())]))
    :replacement => @send_update(lists([("replace", higher_bid())]))
  }
}

fn is_too_late(reply: Reply) -> Bool {
  reply.status() == 409 and reply.text_at("code") == "timer_ran_out"
}

test "a replacement that's still waiting when its timer runs out is refused, and a new one isn't" {
  with_bid_and_timer(1, (admin, feed, _) => {
    body = lists([("replace", higher_bid())])
    while_book_is_locked(feed, () => { expect is_too_late(feed.send_update(body)) })
    expect feed.live_ids().is_empty()
    expect feed.send_update(body).status() == 200
    wait(3s)
    expect bids(admin, june) == ["101 x 1"]
  })
}

test "a single post that's still waiting when its timer runs out is refused" {
  with_bid_and_timer(1, (_, feed, _) => {
    while_book_is_locked(feed, () => { expect is_too_late(feed.send(june, "bid", 101, 1)) })
    expect feed.live_ids().is_empty()
  })
}

test "an update that posts nothing isn't refused for its timer, and a 404 comes first" {
  with_bid_and_timer(1, (_, feed, id) => {
    (body, status) = each(
      (lists([]), 200),
      (lists([("post", [])]), 200),
      (lists([("replace", [])]), 200),
      (lists([("amend", [new_size(id, 2)]), ("post", higher_bid())]), 404),
    )

    while_book_is_locked(feed, () => { expect feed.send_update(body).status() == status })
    expect feed.live_ids().is_empty()
  })
}

test "a replacement that waits while its timer keeps running is accepted" {
  with_bid_and_timer(60, (admin, feed, _) => {
    while_book_is_locked(feed, () => { _ = feed.update([("replace", higher_bid())]) })
    expect bids(admin, june) == ["101 x 1"]
  })
}

// These leave the feed with no quotes.
type Meanwhile = Call where it is not :post | :withdraw | :amend

// Each is sent through one of the copies, either before the timer runs out or after.
type Meanwhiles = List<(Replica, Meanwhile, Bool)> where it.size <= 4

// The timer runs out after 2 s, and the book is locked for 4 s.
fn expect_only_new_posts(how: Posting, is_new: Bool, others: Meanwhiles) {
  with_feed((admin, feed) => {
    other = add_feed(admin, "other")
    start_second_copy()
    _ = feed.set_timer(2)
    while_book_is_locked(feed, 4s, () => {
      _ = tasks.map_index(others.size + 1, at => {
        if others.get(at) is some((through, what, is_early)) {
          wait(100ms * at + if is_early { 0s } else { 2.2s })
          by = if what is :empty_update | :refused_update { other } else { feed }
          _ = what.send(admin, by, through: through)
          return
        }

        wait(if is_new { 3s } else { 1s })
        reply = feed.send_higher_bid(how)
        if reply.status() == 403 {
          expect others.any(each => each.1 is :unassign)
        } else {
          expect if is_new { reply.status() is 200 | 201 } else { is_too_late(reply) }
        }
      })
    })

    if not is_new { expect feed.live_ids().is_empty() }
  })
}

test "whatever else happens, a post is refused just if its timer ran out while it waited" (
  how: Posting,
  is_new: Bool,
  others: Meanwhiles,
) {
  set_time_limit(2m)
  expect_only_new_posts(how, is_new, others)
}

test "a post that arrived before its timer ran out is refused, even after a new assignment" {
  expect_only_new_posts(each(Posting.all), false, [
    (:first, :unassign, true),
    (:second, :assign, true),
  ])
}

test "a post has reached the server even while its key is being looked up" {
  with_bid_and_timer(1, (_, feed, _) => {
    scenarios.set_peer("sql", :slow(1.1s))
    expect is_too_late(feed.send_higher_bid(each(Posting.all)))
  })
}

test "a post that was too late can be sent again under the same idempotency key" {
  with_feed((_, feed) => {
    _ = feed.set_timer(2)
    retrying = feed.with_idempotency_key("k")
    while_book_is_locked(feed, 3s, () => {
      wait(400ms)
      expect is_too_late(retrying.send(march, "bid", 101, 1))
    })

    id = retrying.post(march, "bid", 101, 1)
    expect feed.live_ids() == [id]
  })
}

test "a timer that runs out in another product doesn't refuse a waiting post" {
  with_feed((admin, feed) => {
    _ = add_product(admin, "NG")
    gas = feed.in_product("NG")
    _ = assign(admin, gas)
    _ = gas.post(march, "bid", 50, 1)
    expect gas.set_timer(2) == 1
    while_book_is_locked(feed, 4s, () => {
      _ = tasks.map_index(2, index => {
        if index == 0 {
          wait(2.9s)
          expect gas.live_ids().is_empty()
          return
        }

        wait(400ms)
        id = feed.post(march, "bid", 100, 1)
        expect feed.live_ids() == [id]
      })
    })
  })
}
