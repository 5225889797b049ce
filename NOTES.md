# Notes

## Rules that must always hold
1. A line is never billed, after credits, for more hours, parts or money than is approved for it now, even when requests arrive together. So no withdrawal, revision, decision or cancellation leaves billed work uncovered, and room left on one line never covers another.
2. An approval rises, and a revised request is decided, only by an adjuster's decision on the very request that they named, even when a revision arrives at the same moment.
3. A supplement's approval never changes a line that's already decided or cancelled, or a line of another supplement.
4. An invoice and its lines agree. It charges each line that it names, once, no line is charged in any other way, and a credit never gives back more than its invoice still bills on that line.
5. No new invoice repeats a number on its repair.
6. A supplement and its lines are added together, so no line is left out of the list of supplements.
7. The waiting list has exactly the caller's own pending lines.
8. Only the repair's insurer decides or withdraws, and only its shop requests, revises, cancels, invoices or credits.
9. Nobody sees a repair that isn't their own, or anything that's written after their token is revoked.
10. What was requested, decided, cancelled, billed or reversed stays visible with its author, and is never edited or removed.
11. A request is saved whole or not at all, even one that approves many lines, and what was acknowledged survives a crash.
12. No shop or insurer adds more items in a day than its limit, even when requests arrive together, and its count never affects another company.
13. A decision, a supplement's approval, a cancellation or a closing reversal that the line's history allows is never refused for a quota or the daily limit.
14. No line is on more than 101 invoices, and a closing reversal always has room in its history.

## Other rules
- No rate ties money to hours or parts.
- All money is in one currency, which the service doesn't name.
- A shop may open a repair with any enrolled insurer, who doesn't have to accept it first.
- Two repairs may have the same claim number, since one claim can cover several vehicles.
- The original estimate isn't invoiced here. Its total is kept for reference, and gives no room to any line.
- Nothing stops a shop from filing work that was already decided as a new line.
- A reduction lowers at least one of hours, parts and money, and raises none. It can't be to nothing: reject the request, and withdraw any earlier approval.
- A revision may repeat the amounts of the request before it, and can't change the line's description.
- A withdrawal has no effect on a pending request, so a decision that approves a revision also undoes a withdrawal that came a moment earlier.
- A withdrawal may take all that isn't billed, and a credit all that its invoice still bills. Room that a credit frees can be billed again or withdrawn.
- An invoice names a line only once.
- Nothing gives back a number, a place in a quota or an item of the daily limit. An invoice that was credited in full keeps its number and counts toward its lines' 100, and a revision that was replaced, rejected or cancelled counts toward its line's 20.
- The waiting list is in the order that requests were saved, even if two have the same time or the clock was set back between them.
- A request that's under way when its token is revoked saves and shows nothing, unless its change or read had already begun. It gets 401 `token_revoked`, or 503 if its body took seconds to arrive, and a retry gets 401.
- A new daily limit applies to what a company has already added that day. If that's more than the limit, it has 0 items left.
- The daily limit comes before a quota, so a request that's over both gets `daily_limit`, and `conflict` once the company has items left.
- Each day keeps its count, so a clock that's set back past midnight gives no fresh allowance.
