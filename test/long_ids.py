#!/usr/bin/env python3
# Runs the books that take the most memory through the built server. Nearly all of that is the ids of
# the implied quotes' legs, so the ids here are long.
import time

from harness import MONTHS, PASSWORD, PORTS, Feed, call, levels_of, new_quote, run_sql, start, stop_all
from harness import live_ids, set_timer, stop_timer

# Its implied quotes have 2.2 million legs.
RING = (
    [new_quote([1, 0], "bid", 10**9 - n, 10**6) for n in range(892)]
    + [new_quote([(n + 1) % 36, n], "bid", 10**9, 10**9) for n in range(1, 36)]
    + [new_quote([n], "bid", -(10**12), 10**9) for n in range(36)]
    + [new_quote([n], "offer", 10**12, 10**9) for n in range(36)]
)


def two_feeds(admin, product, last_id):
    """Adds a product whose quotes' ids come after `last_id`."""
    run_sql(f"select setval('quote_id_seq', {last_id})")
    call(admin, "POST", "/products", 201, {"code": product})
    return Feed(admin, f"A {product}", product), Feed(admin, f"B {product}", product)


def read_ids(feed, query=""):
    return live_ids(call(feed.key, "GET", f"{feed.path}/book{query}", 200))


def feeds_can_leave(admin):
    a, b = two_feeds(admin, "EIGHT", 10**7)
    bid = b.post([5], "bid", 1, 1)
    set_timer(b, 30)
    ids = a.update(replace=RING)
    assert set_timer(b, 30) == 1
    stop_timer(b)
    b.withdraw(bid)
    a.withdraw(ids[0])
    assert read_ids(a) == ids[1:]


def screens_can_read_once_a_timer_runs_out(admin):
    a, b = two_feeds(admin, "FIFTEEN", 10**14)
    ids = a.update(replace=RING)
    b.post([5], "bid", 1, 1)
    set_timer(b, 1)
    time.sleep(2)
    assert read_ids(a) == ids and read_ids(a, f"?month={MONTHS[5]}") == ids
    call(admin, "DELETE", f"{b.path}/feeds/{b.id}", 204)


def every_call_works_with_the_longest_ids(admin):
    """No book has much more than the ring's legs: a side of a month has under 1,000 chains of up to
    36, which makes 2.6 million. And no id has more than 19 digits."""
    a, b = two_feeds(admin, "NINETEEN", 2**63 - 10**6)
    ids = a.update(replace=RING)
    bid = b.post([5], "bid", 1, 1)
    a.update(amend=[{"id": each, "size": quote["size"] - 1} for each, quote in zip(ids, RING)])
    call(admin, "PUT", f"{b.path}/feeds/{b.id}", 204)
    assert set_timer(a, 3600) == 999
    stop_timer(a)

    book = call(b.key, "GET", f"{b.path}/book", 200)
    assert live_ids(book) == ids + [bid]
    assert sum(len(implied["legs"]) for level in levels_of(book) for implied in level["implied"]) > 2_200_000

    # Any call may be the first to find that a timer has run out, and then it derives the book.
    for finds_it, answer in [(lambda: set_timer(b, 3600), 0), (lambda: read_ids(b), ids)]:
        set_timer(b, 1)
        time.sleep(1)
        assert finds_it() == answer
        bid = b.post([5], "bid", 1, 1)

    b.withdraw(bid)
    call(admin, "DELETE", f"{b.path}/feeds/{b.id}", 204)
    assert a.update(replace=[]) == [] and read_ids(a) == []


try:
    start(PORTS[0])
    token = call(None, "POST", "/login", 200, {"name": "admin", "password": PASSWORD})["token"]
    feeds_can_leave(token)
    screens_can_read_once_a_timer_runs_out(token)
    every_call_works_with_the_longest_ids(token)
finally:
    stop_all()
