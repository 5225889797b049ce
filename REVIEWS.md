# Reviews

## 2027-01-06, at 53870a9
No bug found.

### Tried, on the built server
- **Input:** amounts at their limits and in odd notation, odd text, overlong ids, retyped invoice numbers, bad cursors, and a supplement's approval with 18 kinds of body.
- **Access:** a supplement's approval from the shop, outsiders, the operator and a revoked adjuster, and its repeat after a kill or under another's key.
- **Races and crashes:** 134,000 random writes from 12 callers, with keyed retries through 8 kills. Replaying each history showed billing covered at every step, each acknowledged write saved and none doubled, and no refused one saved. Both waiting lists matched.
- **Size:** 100 invoices of 100 lines, an invoice on 100 lines of 590 entries each (0.5 s), and paging through 101,000 pending lines (2.5 s).
- **Stored data:** approving supplements in older data, a second server on the same folder, and a journal that was damaged, missing or cut short.

### For the owner to decide
Each of these was seen, and is either deliberate or the server library's way.

1. **A revised line blocks a supplement's approval, even if the shop asked for less.** File three lines of 4/0/400, and revise the second to 3/0/300. The approval gets 409 `stale_revision` for `lines[1]`, where the ticket would approve all three. NOTES.md has the open question.
2. **A supplement's approval can lower an approval that the adjuster already gave.** Approve a line for 4/1/500, and have the shop revise it to 1/0/80, as it might if it meant "this much more". Approving the rest leaves that line at 1/0/80, though the adjuster never named the revision. The ticket and NOTES.md allow it.
3. **A journal that's cut short after a crash opens, without the writes that were cut.** Open 200 repairs, kill the server, and cut state.1 in half, as a bad copy might. It starts with 94 repairs, and logs only that it dropped 12 bytes. After a clean stop, the same cut is refused. README.md doesn't say how to take a safe backup.
4. **One shop can still fill memory for everyone.** With `STET_MEMORY=256M` and the daily limit raised, about 91,000 one-line supplements with the longest texts did it, and another shop's supplement then got 507. That's about nine days' items at the default limit. README.md warns of it.
5. **A user can have only 100,000 `Idempotency-Key`s in a day.** After that many keyed decisions, the next, and a keyed supplement's approval, got 429 `too_many`. Without a key the approval got 201. README.md doesn't give this limit, and NOTES.md says that kept replies aren't limited.
