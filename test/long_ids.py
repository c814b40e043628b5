#!/usr/bin/env python3
# Runs the books that take the most memory through the built server. Nearly all of that is the ids of
# the implied quotes' legs, so the ids here are long.
import time

from harness import MONTHS, PASSWORD, PORTS, call, set_timer, start, stop_all, stop_timer
from ring import RING, read_ids, two_feeds


def feeds_can_leave(admin):
    a, b = two_feeds(admin, "EIGHT", 10**7)
    bid = b.post([5], "bid", 1, 1)
    set_timer(b, 30)
    ids = a.update(replace=RING)
    assert set_timer(b, 30) == 1
    stop_timer(b)
    b.withdraw(bid)
    a.withdraw(ids[0])
    assert read_ids(a) == ids[1:]


def screens_can_read_once_a_timer_runs_out(admin):
    a, b = two_feeds(admin, "FIFTEEN", 10**14)
    ids = a.update(replace=RING)
    b.post([5], "bid", 1, 1)
    set_timer(b, 1)
    time.sleep(2)
    assert read_ids(a) == ids and read_ids(a, f"?month={MONTHS[5]}") == ids
    call(admin, "DELETE", f"{b.path}/feeds/{b.id}", 204)


try:
    start(PORTS[0])
    token = call(None, "POST", "/login", 200, {"name": "admin", "password": PASSWORD})["token"]
    feeds_can_leave(token)
    screens_can_read_once_a_timer_runs_out(token)
finally:
    stop_all()
