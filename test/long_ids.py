#!/usr/bin/env python3
# Runs the book that takes the most memory through the built server, with long ids to make it larger.
import time

import books
from harness import MONTHS, call, serving, two_feeds_after_id


def feeds_can_leave(admin):
    a, b = two_feeds_after_id(admin, "EIGHT", 10**7)
    bid = b.post([5], "bid", 1, 1)
    b.set_timer(30)
    ids = a.update(replace=books.most_memory())
    assert b.set_timer(30) == 1
    b.stop_timer()
    b.withdraw(bid)
    a.withdraw(ids[0])
    assert a.read_ids() == ids[1:]


def screens_can_read_once_a_timer_runs_out(admin):
    a, b = two_feeds_after_id(admin, "FIFTEEN", 10**14)
    ids = a.update(replace=books.most_memory())
    b.post([5], "bid", 1, 1)
    b.set_timer(1)
    time.sleep(2)
    assert a.read_ids() == ids and a.read_ids(MONTHS[5]) == ids
    call(admin, "DELETE", f"{b.path}/feeds/{b.id}", 204)


with serving() as admin:
    feeds_can_leave(admin)
    screens_can_read_once_a_timer_runs_out(admin)
