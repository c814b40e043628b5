# Notes

## Open questions about the spec
There are none.

## Rules that must always hold
1. An implied price is exactly the sum of its legs' prices in ticks, signed by side, and trading those legs leaves me with that month and no other.
2. An implied quote is never larger than its thinnest leg, and one side of a month never shows the same lots twice.
3. An implied bid is always below its month's best real offer, and an implied offer is always above the best real bid.
4. The depth that I see at a price is the real size plus the implied size there.
5. Once a quote is withdrawn, I never see anything that was built on it.
6. A machine posts only for the products that it's assigned, and amends or withdraws only its own quotes.
7. If an outright and one spread imply a price that's clear of the real book, I see it, unless other chains have used their lots.
8. I see all of an update or none of it, and a refused update changes nothing.
9. An update never changes another machine's quotes, or their order among themselves.
10. After an update, every implied quote keeps these rules at its legs' new prices and sizes.
11. Once a timer has run out, no read lists the quotes that it withdrew, and setting or stopping it late never brings them back.
12. A timer withdraws nothing early, and nothing of another machine's or in another product.
13. A book within the limits can always be read, and its feeds can always withdraw their quotes and set or stop their timers, once they get their turn.
14. A quote that was still waiting to be posted when its machine's timer ran out is never shown.
15. Once I name an admin, no other can act as one.

## Other rules
- Chains that share a leg share its lots. On one side of one month, the best-priced chain takes its lots first, and the next gets what's left. Different months each count a quote in full.
- A month that's marked incomplete may miss chains of two or more spreads.
- A product's feeds share its limits of 1,000 quotes and 36 months, so one that fills it gets the others' posts refused. An update is judged on its finished book alone.
- Real quotes may cross each other, and nothing is matched. An implied bid may also be above an implied offer.
- Anyone who is signed in may read any book: the admin, and any machine with a key.
- A quote is the youngest in its book when it's posted, and again when an amendment gives it a new price or a larger size. Nothing else changes its age, not even a restart. Within an update, amendments count in the order sent, and then posts.
- A replacement keeps each of the machine's quotes that equals an entry, with its id and age. Entries match in the order sent, each taking the oldest that's left.
- In an update, `null` gets 400 and doesn't count as left out, since `"replace": null` could mean either no change or no quotes.
- Of two chains at one price, the one with fewer legs takes its lots first. Of two equal quotes, the older is used first, and comes first in its level's `real`.
- Only a chain's own month decides whether it's dropped. It may pass through a month in which it would have crossed.
- A month is listed while any quote names it, even as one half of a spread. Any month can be quoted, including a past one.
- A quote stays until it's withdrawn or left out of a replacement, its machine's timer runs out, or its machine is unassigned. It outlasts a replaced or revoked key. So after a key is stolen, unassign its machine too.
- A machine has one timer in each product. When it runs out, all of the machine's quotes there go, even those posted after it was set. The machine stays assigned, and what it sends later stays until it sets another.
- Only setting a timer restarts it, and only stopping it or unassigning its machine ends it early. It keeps running while the server is down.
- Setting or stopping a timer goes ahead of the other changes that are waiting, even the same feed's and the admin's. It waits for at most one of those in each copy of the server. That one waits for the timers' calls that it found when it came to the front, so steady renewals never keep it from its turn.
- A timer's call counts from when it gets its turn at the book, and not from when it was sent. So a timer that runs out while its renewal waits still withdraws the quotes.
- A post, or an update with an entry in `post` or `replace`, gets 409 `timer_ran_out` if its machine's timer in that product ran out between the call's reaching the server and its turn. That holds even if the machine has since set another timer, or been unassigned and assigned again.
- A call has reached the server once a copy has read all of it. That takes some milliseconds, or up to about a second while the copy is sending or saving one of the very largest books.
- A read that finds a timer run out, and its quotes still saved, waits for a turn at the book as a change does. So it too can get 503 from a busy book.
- A retry of a timer's call under the same `Idempotency-Key` gets the first reply and does nothing, so each renewal needs a new key or none.
- A copy of the server admits only the admin that its `ADMIN_NAME` names, in any case of letters, or any admin if that's unset or empty. Another admin's session gets 401, and their password is answered as a wrong one is. Neither is deleted, so both work again in a copy that admits them.
- A machine has one key at a time, and the admin can't post quotes.
- A retry under the same `Idempotency-Key` is recognized for a day, even with a key that replaced the first. Revoking the key forgets them, so a feed that gets a key after that should read the book before it posts again.
- A product's code is 1 to 32 capital letters or digits. A machine's name is 1 to 100 characters, and unique. Neither can be changed or deleted.
