# Notes

## Open questions about the spec
- **Should the replies that are kept for retries be limited too?** Taken as no, since a repeat has to get its first reply. A credit's reply holds its line's whole history, so one shop that sends keys can fill half of memory for a day, inside its daily limit. Other companies' writes still succeed, but a repeat of one whose reply is over 2,000 bytes then gets `already_done`. The alternative is a shorter reply to a reversal.
- **Which comes first, a quota or the daily limit?** Taken as the daily limit, so a request that's over both gets `daily_limit`, and `conflict` once the shop has items left.

## Rules that must always hold
1. A line is never billed, after credits, for more hours, parts or money than is approved for it now, even when requests arrive together.
2. Room left on one line never covers another.
3. A withdrawal never leaves billed work uncovered, and a credit never gives back more than its invoice still bills on that line.
4. Only the repair's insurer decides or withdraws, and only its shop requests, invoices or credits.
5. Nobody sees a repair that isn't their own, or anything that's written after their token is revoked.
6. What was decided, billed or reversed stays visible with its author, and is never edited or removed.
7. A request is saved whole or not at all, and what was acknowledged survives a crash.
8. An invoice and its lines agree: it charges each line that it names, once, and no line is charged in any other way.
9. A supplement and its lines are added together, so no line is left out of the list of supplements.
10. A closing reversal that the line's history allows is never refused for a quota or the daily limit.
11. No shop adds more items in a day than the limit, even when requests arrive together, and its count never affects another company.
12. No new invoice repeats a number on its repair.

## Other rules
- A caller's own repairs are their company's, so every estimator at the shop and every adjuster at the insurer can work on one.
- No rate ties money to hours or parts. The three are stated and limited separately.
- A line is decided once, and its approval can then only fall. To ask again, the shop files another supplement.
- The original estimate isn't invoiced here. Its total is kept for reference, and gives no room to any line.
- A revoked user's name stays on what they did. A lost token can't be replaced: the operator revokes that user and adds another.
- A request that's under way when its token is revoked saves and shows nothing, unless its change or read had already begun. It gets 401 `token_revoked`, or 503 if its body took seconds to arrive, and a retry gets 401.
- Two repairs may have the same claim number, since one claim can cover several vehicles.
- A shop may open a repair with any enrolled insurer, who doesn't have to accept it first.
- A reduction lowers at least one of hours, parts and money, and raises none. To approve nothing, reject the line.
- A withdrawal may take all that isn't billed, and a credit all that its invoice still bills. Room that a credit frees can be billed again or withdrawn.
- An invoice names a line only once. Its number can't be used again on that repair, even after a full credit.
- A new daily limit applies to what a shop has already added that day. If that's more than the limit, it has 0 items left.
- Each day keeps its count, so a clock that's set back past midnight gives no fresh allowance.
- All money is in one currency, which the service doesn't name.
