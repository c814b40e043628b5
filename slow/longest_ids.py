#!/usr/bin/env python3
# Runs every call on a book through the one that takes the most memory. This is too slow for the
# gate, so after `stet build`, run it from the project's top, on a new database:
#   DATA=$(mktemp -d) PORT=8300 PROGRAM=tmp/main kit/bin/with-database slow/longest_ids.py
import sys
import time

sys.path.insert(0, "test")
import books
from harness import call, levels_of, live_ids, serving, two_feeds_after_id


def every_call_works_with_the_longest_ids(admin):
    """No book has much more than this one's legs: a side of a month has under 1,000 chains of up to
    36, which makes 2.6 million. And no id has more than 19 digits."""
    a, b = two_feeds_after_id(admin, "NINETEEN", 2**63 - 10**6)
    quotes = books.most_memory()
    ids = a.update(replace=quotes)
    bid = b.post([5], "bid", 1, 1)
    a.update(amend=[{"id": each, "size": quote["size"] - 1} for each, quote in zip(ids, quotes)])
    call(admin, "PUT", f"{b.path}/feeds/{b.id}", 204)
    assert a.set_timer(3600) == 999
    a.stop_timer()

    book = b.read_unchecked()
    assert live_ids(book) == ids + [bid]
    assert sum(len(implied["legs"]) for level in levels_of(book) for implied in level["implied"]) > 2_200_000

    # Any call may be the first to find that a timer has run out, and then it derives the book.
    for finds_it, answer in [(lambda: b.set_timer(3600), 0), (lambda: b.read_ids(), ids)]:
        b.set_timer(1)
        time.sleep(1)
        assert finds_it() == answer
        bid = b.post([5], "bid", 1, 1)

    b.withdraw(bid)
    call(admin, "DELETE", f"{b.path}/feeds/{b.id}", 204)
    assert a.update(replace=[]) == [] and a.read_ids() == []


with serving() as admin:
    every_call_works_with_the_longest_ids(admin)
