# Reviews

## 2027-01-07, at dfc201f
**No bug found.** The cases at the end are for the owner to decide.

### What was tried
All of it went through the built server on Postgres, with two copies running.
- **Derivation:** 11,788 random books of 2 to 7 months, with ties and crossed quotes, against a separate list of every chain. All 126,745 implied quotes had the right price, size and order, and none was missing.
- **Input:** odd months, numbers, names, bodies and queries, paging past 200 rows, and README.md's example.
- **Callers:** strangers, screens and other feeds on the routes that aren't theirs, eight retries of one post at once, and retries across three new keys.
- **Size:** full books, with ids of up to 13 digits and replies of up to 29 MB. The slowest change took 2.5 s.
- **Timers:** renewals behind a burst of 100 updates, or beside six busy products, and a copy killed or its connections cut while a read was saving a timer's withdrawal. No read listed a quote that a timer had withdrawn.

### For the owner to decide
README.md or NOTES.md allows or mentions each of these, but each could hurt a user. The slow book is `slowest_book` in test/timers.py, less a few outrights, and took 1.3 s to derive.

1. **Should a timer count from its reply, if the call had to derive the book?** It counts from the call's turn, so it can run out before the 200 is sent.
   - In the slow book, B's timer runs out. A, which has one quote, then sets 1 s with nothing queued. It gets `{"quotes": 1}` after 1.4 s, sets it again at once, and gets `{"quotes": 0}`.
   - A feed that's late once can stay late. One sent 45 renewals of 1 s back to back, and each took 1.3 s. Four such feeds once kept each other's renewals at 5 s each for over 15 s, until a screen read the book. In five more tries that cleared within 10 s.
2. **Should a renewal go ahead of queued changes?** One stale spread took an 841-quote strip of 36 months from 0.03 s to 0.35 s a change. Eight feeds there were renewing 2 s timers every 0.5 s. Each sent one update at the same moment, and all eight lost their quotes, though none had died.
3. **Should the 20 s limit cover a wait for another copy?** README.md doesn't say that it covers only the queue in one copy. With a copy frozen in mid-change, a renewal through the other waited 26 s, and got 200 with its quotes gone. With the product's lock held by hand, a post got 503 after 30 s, and a read that found a timer due got 504 after 32 s.
4. **Should a renewal ignore `Idempotency-Key`?** A feed sets 1 s under a key, and repeats that 1.2 s later. It's told `{"quotes": 3}` again, though the book is empty.
5. **Is it acceptable to miss a month's only implied bid?** Post a 2027-09 bid at 100, a 2027-03 offer at 101, and bids at each of 0 to 449 for both 2027-06/2027-09 and 2027-03/2027-06, all of size 1. That implies a March bid of 100. March shows no bid, and `is_complete` is false. The flag is also common where little is wrong: one stale spread among 109 quotes marked all 12 months, though no chain of up to five legs was missing.
6. **Should retries outlast a revocation?** A feed posts 10 lots, its key is revoked, and it retries under the same `Idempotency-Key` with a new key. The book shows 20.
7. **Should an older release refuse to start?** The one from before timers starts on this database, and lists quotes whose timer has run out. A quote that it accepted from that feed afterwards was withdrawn by the new release's next read.
8. **Should a read check the saved book?** After a quote's row is deleted by hand, reads still show the implied bid that was built on it, with a leg that isn't in `quotes`. Repeating an assignment mends it.
9. **Should each feed have its own share of a product?** One feed's 1,000 quotes get another's first post refused with 409.
