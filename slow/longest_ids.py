#!/usr/bin/env python3
# Runs every call on a book through the largest one. This is too slow for the gate, so after
# `stet build`, run it from the project's top, on a new database:
#   DATA=$(mktemp -d) PORT=8300 PROGRAM=tmp/main kit/bin/with-database slow/longest_ids.py
import sys
import time

sys.path.insert(0, "test")
from harness import PASSWORD, PORTS, call, levels_of, live_ids, set_timer, start, stop_all, stop_timer
from ring import RING, read_ids, two_feeds


def every_call_works_with_the_longest_ids(admin):
    """No book has much more than the ring's legs: a side of a month has under 1,000 chains of up to
    36, which makes 2.6 million. And no id has more than 19 digits."""
    a, b = two_feeds(admin, "NINETEEN", 2**63 - 10**6)
    ids = a.update(replace=RING)
    bid = b.post([5], "bid", 1, 1)
    a.update(amend=[{"id": each, "size": quote["size"] - 1} for each, quote in zip(ids, RING)])
    call(admin, "PUT", f"{b.path}/feeds/{b.id}", 204)
    assert set_timer(a, 3600) == 999
    stop_timer(a)

    book = call(b.key, "GET", f"{b.path}/book", 200)
    assert live_ids(book) == ids + [bid]
    assert sum(len(implied["legs"]) for level in levels_of(book) for implied in level["implied"]) > 2_200_000

    # Any call may be the first to find that a timer has run out, and then it derives the book.
    for finds_it, answer in [(lambda: set_timer(b, 3600), 0), (lambda: read_ids(b), ids)]:
        set_timer(b, 1)
        time.sleep(1)
        assert finds_it() == answer
        bid = b.post([5], "bid", 1, 1)

    b.withdraw(bid)
    call(admin, "DELETE", f"{b.path}/feeds/{b.id}", 204)
    assert a.update(replace=[]) == [] and read_ids(a) == []


try:
    start(PORTS[0])
    token = call(None, "POST", "/login", 200, {"name": "admin", "password": PASSWORD})["token"]
    every_call_works_with_the_longest_ids(token)
finally:
    stop_all()
