# Notes

## Open questions about the spec
- **May two implied quotes count the same lots?** The spec caps each at its thinnest leg, and is silent about chains that share a leg. Counting a 5-lot spread in three chains would show 15 lots where only 5 can trade, so here they share it: on one side of one month, the best-priced chain takes its lots first, and the next gets what's left. Different months each count a quote in full.
- **Is it acceptable to miss long chains while the book is crossed?** Here a dropped chain leaves its lots for the next best, and no fast method always finds that one. So the search may give up on chains of two or more spreads, and marks the month. One stale quote among 100 can mark most of the months. The alternative is a rule that can always be followed in full, such as a limit on a chain's length, which would hide long chains in every book.
- **Are 1,000 quotes and 36 months enough for a product?** The spec sets no limit, but each change derives the whole book again, so here there is one. The feeds share it, and one that fills it gets the others' posts refused. The alternative is a share for each feed, or higher limits and slower changes.
- **May real quotes cross each other?** Here they may. The service reports what the feeds post and matches nothing. An implied bid may also be above an implied offer, since the spec only measures them against the real book.
- **Who may read a book?** Here, anyone who is signed in: the admin, and any machine with a key.

## Rules that must always hold
1. An implied price is exactly the sum of its legs' prices in ticks, signed by side, and trading those legs leaves me with that month and no other.
2. An implied quote is never larger than its thinnest leg, and one side of a month never shows the same lots twice.
3. An implied bid is always below its month's best real offer, and an implied offer is always above the best real bid.
4. The depth that I see at a price is the real size plus the implied size there.
5. Once a quote is withdrawn, I never see anything that was built on it.
6. A machine posts only for the products that it's assigned, and withdraws only its own quotes.
7. If an outright and one spread imply a price that's clear of the real book, I see it, unless other chains have used their lots.

## Other rules
- Of two chains at one price, the one with fewer legs takes its lots first. Of two equal quotes, the older is used first.
- Only a chain's own month decides whether it's dropped. It may pass through a month in which it would have crossed.
- A month is listed while any quote names it, even as one half of a spread. Any month can be quoted, including a past one.
- A quote stays until it's withdrawn, or its machine is unassigned. It never expires, can't be amended, and outlasts a replaced or revoked key. So after a key is stolen, unassign its machine too.
- A machine has one key at a time, and the admin can't post quotes.
- A retry under the same `Idempotency-Key` is recognized for a day, even with a key that replaced the first. Revoking the key forgets them, so a feed that gets a key after that should read the book before it posts again.
- A product's code is 1 to 32 capital letters or digits. A machine's name is 1 to 100 characters, and unique. Neither can be changed or deleted.
