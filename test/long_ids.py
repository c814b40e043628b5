#!/usr/bin/env python3
# Runs the books that take the most memory through the built server. Nearly all of that is the ids of
# the implied quotes' legs, so the ids here are long.
import time

from harness import MONTHS, call, serving
from ring import RING, read_ids, two_feeds


def feeds_can_leave(admin):
    a, b = two_feeds(admin, "EIGHT", 10**7)
    bid = b.post([5], "bid", 1, 1)
    b.set_timer(30)
    ids = a.update(replace=RING)
    assert b.set_timer(30) == 1
    b.stop_timer()
    b.withdraw(bid)
    a.withdraw(ids[0])
    assert read_ids(a) == ids[1:]


def screens_can_read_once_a_timer_runs_out(admin):
    a, b = two_feeds(admin, "FIFTEEN", 10**14)
    ids = a.update(replace=RING)
    b.post([5], "bid", 1, 1)
    b.set_timer(1)
    time.sleep(2)
    assert read_ids(a) == ids and read_ids(a, MONTHS[5]) == ids
    call(admin, "DELETE", f"{b.path}/feeds/{b.id}", 204)


with serving() as admin:
    feeds_can_leave(admin)
    screens_can_read_once_a_timer_runs_out(admin)
