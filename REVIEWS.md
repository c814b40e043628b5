# Reviews
The bug at c2dd923 has since been fixed, and the owner has settled cases 2, 10 and 12, and case 11 as to the database. The other cases stay as they are.

## 2027-01-07, at c2dd923
**One bug found.** This review looked where the one below didn't.

### Bug: a book that's within the limits can be accepted, and then can't be changed or read
One feed can do this to everyone in its product. It takes a contrived book, whose spreads cross in a loop, and quote ids of about eight digits.

**Input,** all through the routes, on a new database:
1. Use up 10 million ids. Sending one `replace` of 1,000 quotes 10,000 times does that, in any products, and took 52 s. To skip it, run `select setval('quote_id_seq', 10000000)`.
2. Assign A and B to a new product. B posts a 2027-06 bid 1×1 as b, and sets a timer of 30 s.
3. A replaces its quotes with these 999, in test/harness.py's terms. It gets 200, and a read gets 200 too, with 31 MB.
   ```python
   ([new_quote([1, 0], "bid", 10**9 - n, 10**6) for n in range(892)]
    + [new_quote([(n + 1) % 36, n], "bid", 10**9, 10**9) for n in range(1, 36)]
    + [new_quote([n], "bid", -(10**12), 10**9) for n in range(36)]
    + [new_quote([n], "offer", 10**12, 10**9) for n in range(36)])
   ```
4. Make these calls in order.

| Call | The right answer | What the program did |
|-|-|-|
| B sets its timer again, in time | 200 `{"quotes": 1}` | 500, and the old timer kept running |
| B stops its timer | 204 | 500 |
| B withdraws b | 204 | 500, and reads still listed b |
| A withdraws its first quote | 204 | 500 |
| Once B's 30 s are up, a read, with or without `?month=` | 200, without b | 507 each time, even after a restart |
| The admin unassigns B | 204 | 500 |

Each error says "this needs more than a request's memory limit of 268435456 bytes". The product came back only when A was unassigned, or in other runs when A replaced its quotes with none.

**Why that's wrong:** the book has 1,000 quotes in 36 months, and every price and size is in range. README.md says that a machine's withdrawal of its own quote is accepted, that an assigned machine can set or stop its timer, and that a book never refuses an unassignment. Here a healthy feed can't pull its price, and then no screen can read the product.

**How far it reaches,** with the ids set by `setval`:
- With ids of up to four digits, every call that was tried worked. With seven, A's withdrawal got 500. With eleven, step 3 itself got 500.
- Small numbers do it too. Make every spread's price 1, the bids 100 and the offers 200, with size 1 for the 892 and 1,000 for the rest. Renewals and withdrawals got 500 with eight digits, and reads got 507 with nine.
- This book's implied quotes have 2.2 million legs. The ring in test/timers.py, which the tests call the largest book, still worked with 13 digits.

### What else was tried
All of it went through the built server on Postgres, and none of it found a bug.
- **Large books:** 364 uncrossed books of 12 to 36 months and 100 to 1,000 quotes, full of ties, after amendments and a shuffled replacement. Four months of each were checked against a separate search. All 54,759 implied quotes, of up to 35 legs, had the best price, the fewest legs, the right size and the oldest of equal quotes, and none was missing.
- **Keys:** revoking and replacing one while it wrote nonstop to eight products, 1,100 replacements followed by a retry, and one `Idempotency-Key` across machines and products.
- **Bursts:** 900 calls at once from one feed or one screen. Another feed's renewal, and calls to another product, took under 0.05 s.
- **Operations:** losing the database while a timer ran out, SIGTERM during 200 posts and then retrying them all, a dump and restore, and a database role with its own isolation level, time zone and date style.

### For the owner to decide
These are in addition to the nine below.

10. **Should a dead feed's queued update outlive its timer?** A feed sets 1 s, sends a `replace` that waits behind a slow change, and dies. The timer runs out first, and then the update is posted with no timer over it. So the dead feed's price stays until the admin notices. NOTES.md allows that.
11. **Should `/healthz` check the database?** README.md calls it readiness. With the database cut off, it said 200 while reads got 503. It also said 503 to 20 of 89 probes while one product's slow book was being derived, so a load balancer could drop a working copy.
12. **Should a new `ADMIN_NAME` retire the old admin?** A restart with a new name and password adds a second admin. The first one's password and session still work, and no route removes an admin. README.md says only that the admin is added at the first start.

## 2027-01-07, at dfc201f
**No bug found.** The cases at the end are for the owner to decide.

### What was tried
All of it went through the built server on Postgres, with two copies running.
- **Derivation:** 11,788 random books of 2 to 7 months, with ties and crossed quotes, against a separate list of every chain. All 126,745 implied quotes had the right price, size and order, and none was missing.
- **Input:** odd months, numbers, names, bodies and queries, paging past 200 rows, and README.md's example.
- **Callers:** strangers, screens and other feeds on the routes that aren't theirs, eight retries of one post at once, and retries across three new keys.
- **Size:** full books, with ids of up to 13 digits and replies of up to 29 MB. The slowest change took 2.5 s.
- **Timers:** renewals behind a burst of 100 updates, or beside six busy products, and a copy killed or its connections cut while a read was saving a timer's withdrawal. No read listed a quote that a timer had withdrawn.

### For the owner to decide
README.md or NOTES.md allows or mentions each of these, but each could hurt a user. The slow book is `slowest_book` in test/timers.py, less a few outrights, and took 1.3 s to derive.

1. **Should a timer count from its reply, if the call had to derive the book?** It counts from the call's turn, so it can run out before the 200 is sent.
   - In the slow book, B's timer runs out. A, which has one quote, then sets 1 s with nothing queued. It gets `{"quotes": 1}` after 1.4 s, sets it again at once, and gets `{"quotes": 0}`.
   - A feed that's late once can stay late. One sent 45 renewals of 1 s back to back, and each took 1.3 s. Four such feeds once kept each other's renewals at 5 s each for over 15 s, until a screen read the book. In five more tries that cleared within 10 s.
2. **Should a renewal go ahead of queued changes?** One stale spread took an 841-quote strip of 36 months from 0.03 s to 0.35 s a change. Eight feeds there were renewing 2 s timers every 0.5 s. Each sent one update at the same moment, and all eight lost their quotes, though none had died.
3. **Should the 20 s limit cover a wait for another copy?** README.md doesn't say that it covers only the queue in one copy. With a copy frozen in mid-change, a renewal through the other waited 26 s, and got 200 with its quotes gone. With the product's lock held by hand, a post got 503 after 30 s, and a read that found a timer due got 504 after 32 s.
4. **Should a renewal ignore `Idempotency-Key`?** A feed sets 1 s under a key, and repeats that 1.2 s later. It's told `{"quotes": 3}` again, though the book is empty.
5. **Is it acceptable to miss a month's only implied bid?** Post a 2027-09 bid at 100, a 2027-03 offer at 101, and bids at each of 0 to 449 for both 2027-06/2027-09 and 2027-03/2027-06, all of size 1. That implies a March bid of 100. March shows no bid, and `is_complete` is false. The flag is also common where little is wrong: one stale spread among 109 quotes marked all 12 months, though no chain of up to five legs was missing.
6. **Should retries outlast a revocation?** A feed posts 10 lots, its key is revoked, and it retries under the same `Idempotency-Key` with a new key. The book shows 20.
7. **Should an older release refuse to start?** The one from before timers starts on this database, and lists quotes whose timer has run out. A quote that it accepted from that feed afterwards was withdrawn by the new release's next read.
8. **Should a read check the saved book?** After a quote's row is deleted by hand, reads still show the implied bid that was built on it, with a leg that isn't in `quotes`. Repeating an assignment mends it.
9. **Should each feed have its own share of a product?** One feed's 1,000 quotes get another's first post refused with 409.
