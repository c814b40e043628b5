# Notes

## Open questions about the spec
There are none.

## Rules that must always hold
1. An implied price is exactly the sum of its legs' current prices in ticks, signed by side, and trading those legs leaves me with that month and no other.
2. An implied quote is never larger than its thinnest leg is now, and one side of a month never shows the same lots twice.
3. An implied bid is always below its month's best real offer, and an implied offer is always above the best real bid.
4. The depth that I see at a price is the real size plus the implied size there.
5. If an outright and one spread imply a price that's clear of the real book, I see it, unless other chains have used their lots.
6. Once a quote is withdrawn, or its timer has run out, I never see it again, or anything that was built on it. Setting or stopping the timer late doesn't bring it back.
7. A machine posts only for the products that it's assigned. Neither its calls nor its timer change another machine's quotes, their order among themselves, or another product's book.
8. I see all of an update or none of it, and a refused update changes nothing.
9. A timer withdraws nothing early.
10. A quote that was still waiting to be posted when its machine's timer ran out is never shown.
11. A book within the limits can always be read, and its feeds can always withdraw their quotes and set or stop their timers, once they get their turn.
12. Once I name an admin, no other can act as one.

## Other rules
- Real quotes may cross each other, and nothing is matched. An implied bid may also be above an implied offer.
- Only a chain's own month decides whether it's dropped. It may pass through a month in which it would have crossed.
- Each month counts a quote's lots in full, whatever other months have used.
- Of two chains at one price, the one with fewer legs takes its lots first. Of two equal quotes, the older is used first.
- Months are listed earliest first, each while any quote names it, even as one half of a spread. Any month can be quoted, including a past one.
- Quotes never expire by themselves. They and their timer outlast a replaced or revoked key, so after a key is stolen, unassign its machine too.
- A timer covers even the quotes that were posted after it was set. Only setting it restarts it, and once it's spent, new quotes stay until another is set.
- A timer's call goes ahead even of its own feed's waiting changes, and of the admin's. A change waits only for the timers' calls that it finds when it comes to the front, so steady renewals never keep it from its turn.
- A post gets `timer_ran_out` even if its machine has since set another timer, or been unassigned and assigned again.
- A call's wait begins once a copy has read all of it. That takes some milliseconds, or up to about a second while the copy is sending or saving one of the very largest books.
- A machine's retry under the same `Idempotency-Key` gets the first reply and does nothing, even if the quote has since gone. So each renewal of a timer needs a new key or none. Another request under that key gets 409 `key_reused`, and a call that was refused doesn't use it up.
- Retries are recognized for a day, even with a machine's key that replaced the first. Revoking the key forgets them, so a feed that gets a key after that should read the book before it posts again.
- `ADMIN_NAME` matches in any case of letters, and an empty one counts as none. The password of an admin who isn't admitted is answered as a wrong one is.
- If the database is silent, `/healthz` takes 3 s to give its 503.
- A product's code is 1 to 32 capital letters or digits. A machine's name is 1 to 100 characters, and unique. Neither can be changed or deleted.
