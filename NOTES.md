# Notes

## Open questions about the spec
None.

## Rules that must always hold
1. A line is never billed, after credits, for more hours, parts or money than is approved for it now, even when requests arrive together.
2. Room left on one line never covers another.
3. A withdrawal never leaves billed work uncovered, and a credit never gives back more than its invoice still bills on that line.
4. Only the repair's insurer decides or withdraws, and only its shop requests, revises, cancels, invoices or credits.
5. Nobody sees a repair that isn't their own, or anything that's written after their token is revoked.
6. What was requested, decided, cancelled, billed or reversed stays visible with its author, and is never edited or removed.
7. A request is saved whole or not at all, and what was acknowledged survives a crash.
8. An invoice and its lines agree: it charges each line that it names, once, and no line is charged in any other way.
9. A supplement and its lines are added together, so no line is left out of the list of supplements.
10. A decision, a supplement's approval, a cancellation or a closing reversal that the line's history allows is never refused for a quota or the daily limit.
11. No shop or insurer adds more items in a day than its limit, even when requests arrive together, and its count never affects another company.
12. No new invoice repeats a number on its repair.
13. An approval rises only by an adjuster's decision on the very request that they named, even when a revision arrives at the same moment.
14. No revision, decision or cancellation leaves billed work uncovered.
15. The waiting list has exactly the caller's own pending lines.
16. The approvals of one request are saved together or not at all, even in a crash.
17. A supplement's approval never changes a line that's already decided or cancelled, or a line of another supplement.
18. A revised request is decided only by a decision that names it.
19. No line is on more than 101 invoices, and a closing reversal always has room in its history.

## Other rules
- A caller's own repairs are their company's, so every estimator at the shop and every adjuster at the insurer can work on one.
- No rate ties money to hours or parts. The three are stated and limited separately.
- Each request is decided or cancelled once. To ask again, the shop revises the line. Nothing stops it from filing the same work as a new line.
- A supplement's approval counts as naming the requests that the supplement was filed with, and no others, even if a revision repeats their amounts.
- A withdrawal has no effect on a pending request, so a decision that approves a revision also undoes a withdrawal that came a moment earlier.
- A revision may repeat the amounts of the request before it, and can't change the line's description.
- A line's 20 revisions include those that were replaced, rejected or cancelled. Cancelling gives back no item of the daily limit.
- The waiting list is in the order that requests were saved, even if two have the same time or the clock was set back between them.
- The original estimate isn't invoiced here. Its total is kept for reference, and gives no room to any line.
- A revoked user's name stays on what they did. To replace a lost token, the operator revokes that user and adds another.
- A request that's under way when its token is revoked saves and shows nothing, unless its change or read had already begun. It gets 401 `token_revoked`, or 503 if its body took seconds to arrive, and a retry gets 401.
- Two repairs may have the same claim number, since one claim can cover several vehicles.
- A shop may open a repair with any enrolled insurer, who doesn't have to accept it first.
- A reduction lowers at least one of hours, parts and money, and raises none. It can't be to nothing: reject the request, and withdraw any earlier approval.
- A withdrawal may take all that isn't billed, and a credit all that its invoice still bills. Room that a credit frees can be billed again or withdrawn.
- An invoice names a line only once. Its number can't be used again on that repair, even after a full credit.
- An invoice that was credited in full still counts toward its lines' 100.
- A new daily limit applies to what a company has already added that day. If that's more than the limit, it has 0 items left.
- The daily limit comes before a quota, so a request that's over both gets `daily_limit`, and `conflict` once the company has items left.
- A withdrawal that was saved before insurers had a daily limit isn't counted.
- The replies that are kept for retries aren't limited.
- Each day keeps its count, so a clock that's set back past midnight gives no fresh allowance.
- All money is in one currency, which the service doesn't name.
