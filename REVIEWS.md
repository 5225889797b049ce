# Reviews

## 2027-01-06, at 53870a9
No bug found.

### Tried, on the built server
- **Input:** amounts at their limits and in odd notation, odd text, overlong ids, retyped invoice numbers, bad cursors, and a supplement's approval with 18 kinds of body.
- **Access:** a supplement's approval from the shop, outsiders, the operator and a revoked adjuster, and its repeat after a kill or under another's key.
- **Races and crashes:** 134,000 random writes from 12 callers, with keyed retries through 8 kills. Replaying each history showed billing covered at every step, each acknowledged write saved and none doubled, and no refused one saved. Both waiting lists matched.
- **Size:** 100 invoices of 100 lines, an invoice on 100 lines of 590 entries each (0.5 s), and paging through 101,000 pending lines (2.5 s).
- **Stored data:** approving supplements in older data, a second server on the same folder, and a journal that was damaged, missing or cut short.

### For the owner to decide
Each of these was seen, and is either deliberate or the server library's way.

1. **A revised line blocks a supplement's approval, even if the shop asked for less.** File three lines of 4/0/400, and revise the second to 3/0/300. The approval gets 409 `stale_revision` for `lines[1]`, where the ticket would approve all three. NOTES.md has the open question.
2. **A supplement's approval can lower an approval that the adjuster already gave.** Approve a line for 4/1/500, and have the shop revise it to 1/0/80, as it might if it meant "this much more". Approving the rest leaves that line at 1/0/80, though the adjuster never named the revision. The ticket and NOTES.md allow it.
3. **A journal that's cut short after a crash opens, without the writes that were cut.** Open 200 repairs, kill the server, and cut state.1 in half, as a bad copy might. It starts with 94 repairs, and logs only that it dropped 12 bytes. After a clean stop, the same cut is refused. README.md doesn't say how to take a safe backup.
4. **One shop can still fill memory for everyone.** With `STET_MEMORY=256M` and the daily limit raised, about 91,000 one-line supplements with the longest texts did it, and another shop's supplement then got 507. That's about nine days' items at the default limit. README.md warns of it.
5. **A user can have only 100,000 `Idempotency-Key`s in a day.** After that many keyed decisions, the next, and a keyed supplement's approval, got 429 `too_many`. Without a key the approval got 201. README.md doesn't give this limit, and NOTES.md says that kept replies aren't limited.

## 2027-01-06, at fbcd75c
No bug found. This review looked where the one above didn't, and that one's five questions still stand.

### Tried, on the built server
- **HTTP and input:** an approval whose body was chunked, compressed or cut off, doubled headers and JSON fields, odd `Idempotency-Key`s, and the largest supplement with all of its text escaped. A body that was cut off approved nothing.
- **Access and settings:** another company's cursors, 3 insurers among 3,000 companies, malformed `OPERATOR_TOKENS`, and a restart in a time zone where it was tomorrow, which gave no fresh allowance. The tokens weren't in the log or the data.
- **Restarts while busy:** 27,000 keyed withdrawals from 6 callers, through 6 clean stops and 8 kills, with too little memory to keep their replies. Each was saved once, in order.
- **No room:** full memory, and a limit on file size in place of a full disk. Reading, revoking a token and restarting all still worked.
- **Stored data:** a folder behind a link, and a folder or journal that was moved, replaced or deleted while in use. Writes then got 503, and a move or a replacement lost none that was acknowledged.
- **An upgrade** from a killed build of eb8e6d1. Retries got their first replies, a revoked token stayed revoked, and 2,501 pending lines were listed in order. The older build then refused the data, which still opened in this one.
- **Size:** a page of invoices on 200 lines of 401 entries each (0.1 s).

Midnight and a clock that's set back weren't tried on the built server. The project's simulated tests have both.

### For the owner to decide
Each of these was seen, and none breaks a written rule.

1. **An insurer can fill memory for everyone in minutes.** The daily limit counts no withdrawals, as its ticket asked. With `STET_MEMORY=256M` and the default limit, one adjuster sent 155,000 withdrawals of 1.00 with the longest note, on about 1,550 lines, in 6 minutes. An unrelated shop's sixth supplement of 40 lines then got 507. README.md gives figures only for a shop.
2. **Full memory can refuse a closing credit.** Once another shop had filled memory, crediting a whole invoice got 507, so that work stayed billed. NOTES.md's rule 10 covers only quotas and the daily limit.
3. **A retry under a colleague's token is done again.** Two adjusters of one insurer sent the same withdrawal of 100.00 under the same `Idempotency-Key`, and 200.00 was withdrawn. Keys belong to a user, which README.md doesn't say. It matters when a lost token is replaced between a request and its retry, since that makes a new user.
4. **A quota can block a line's last invoice.** On a line approved for 1,000.00, after 100 invoices of 1.00, one for the other 800.00 got 409 `conflict`. A closing reversal is let past its quota, but an invoice for all that's left isn't. The shop would have to file the work again as a new line.
