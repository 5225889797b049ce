# Repair Supplement Approvals

An HTTP service where a body shop asks for additions to an estimate, the insurer decides them line by line, and invoices stay within what's approved.

## Running it

    stet build
    OPERATOR_TOKENS=operator:replace-with-a-long-random-secret tmp/main

It serves http://127.0.0.1:8080 and keeps its data in data/. `HOST`, `PORT` and `DATA` change those. `OPERATOR_TOKENS` is a list of `name:token` pairs, separated by commas. An operator enrolls companies and issues their users' tokens, and so has to be trusted by both sides.

`SHOP_DAILY_LIMIT` is how many items each shop may add in a day, and `INSURER_DAILY_LIMIT` how many each insurer may. Each is 10,000 unless it's set, and neither affects the other side. The service doesn't start if either is anything but a whole number from 1 to 10,000,000, even if it's empty.

This takes one line from request to reversal, and then revises it:

```sh
post() { curl -s "127.0.0.1:8080$2" -H "Authorization: Bearer $1" --json "$3"; }
field() { python3 -c "import json, sys; print(json.load(sys.stdin)$1)"; }
operator=replace-with-a-long-random-secret

shop=$(post $operator /companies '{"name": "Dent Doctors", "side": "shop"}' | field '["id"]')
insurer=$(post $operator /companies '{"name": "Acme Mutual", "side": "insurer"}' | field '["id"]')
eve=$(post $operator /companies/$shop/users '{"name": "Eve"}' | field '["token"]')
al=$(post $operator /companies/$insurer/users '{"name": "Al"}' | field '["token"]')

repair=/repairs/$(post $eve /repairs '{"insurer_id": "'$insurer'", "claim_number": "CL-1",
  "vehicle": "2021 sedan", "original_estimate": 3200}' | field '["id"]')
line=$(post $eve $repair/supplements '{"lines": [{"description": "Radiator support",
  "amounts": {"hours": 4, "parts": 1, "money": 500}}]}' | field '["lines"][0]["id"]')
post $al $repair/lines/$line/decision '{"verdict": "reduce",
  "amounts": {"hours": 3, "parts": 1, "money": 420}}'
invoice=$(post $eve $repair/invoices '{"number": "1001", "lines": [{"line_id": "'$line'",
  "amounts": {"hours": 3, "parts": 1, "money": 420}}]}' | field '["id"]')

hour='"amounts": {"hours": 1, "parts": 0, "money": 80}'
post $al $repair/lines/$line/withdrawals "{$hour}"    # refused: uncovers_billing
post $eve $repair/lines/$line/credits '{"invoice_id": "'$invoice'", '"$hour}"
post $al $repair/lines/$line/withdrawals "{$hour}"    # accepted now

post $eve $repair/lines/$line/revisions '{"note": "The bracket is cracked too",
  "amounts": {"hours": 4, "parts": 2, "money": 560}}'
curl -s 127.0.0.1:8080/pending -H "Authorization: Bearer $al"
post $al $repair/lines/$line/decision '{"verdict": "approve", "revision": 1}'
```

## Routes

Send a token as `Authorization: Bearer TOKEN`. A shop's users are its estimators, and an insurer's are its adjusters. `…` stands for `/repairs/:id`, and `?` marks an optional field.

| Route | Who | Body, or what it shows |
|-|-|-|
| `POST /companies` | operator | `name`, `side` (`shop` or `insurer`) |
| `POST /companies/:id/users` | operator | `name`. The reply has the user's `token`, which is shown only once |
| `GET /companies`, `GET /companies/:id/users` | operator | |
| `DELETE /users/:id/token` | operator | Revokes the user |
| `GET /insurers` | anyone signed in | Each insurer's id and name |
| `POST /repairs` | shop | `insurer_id`, `claim_number`, `vehicle`, `original_estimate` |
| `GET /repairs`, `GET …` | both sides | |
| `POST …/supplements` | shop | `note?`, and `lines` of `description` and `amounts` |
| `GET …/supplements`, `GET …/supplements/:id` | both sides | Each line's latest `revision`, with its `decision` and what it `requested`, the amounts `first_requested`, and what's `approved`, `billed` and `available` now |
| `GET …/lines/:id` | both sides | The same, and its `history`, with each entry's author and time |
| `POST …/lines/:id/decision` | insurer | `verdict` (`approve`, `reduce` or `reject`), `revision?`, `note?`, and for `reduce` the `amounts` to approve |
| `POST …/supplements/:id/approval` | insurer | `note?`. The body may be left out. Approves the supplement's pending lines that were never revised, and shows the supplement |
| `POST …/lines/:id/revisions` | shop | The `amounts` of the line's whole new request, and a `note` that isn't blank |
| `POST …/lines/:id/cancellation` | shop | `revision?`, `note?`. The body may be left out |
| `GET /pending` | both sides | The caller's pending lines, each with `repair_id`, `claim_number`, `since` and `line` |
| `POST …/lines/:id/withdrawals` | insurer | The `amounts` to take away, `note?` |
| `POST …/invoices` | shop | `number`, and `lines` of `line_id` and `amounts` |
| `GET …/invoices`, `GET …/invoices/:id` | both sides | Each line's `amounts`, and what's still `billed` after credits |
| `POST …/lines/:id/credits` | shop | `invoice_id`, the `amounts` to give back, `note?` |
| `GET /healthz` | anyone | |

- **Amounts** always have `hours`, `parts` and `money`, which can't all be zero. Parts are whole, and hours and money have up to two decimal places. Nothing is rounded: a finer number gets 400.
- **Revisions.** A line's first request is revision 0. Any line can be revised, to amounts that cover what's billed. The revision takes the next number and replaces any request that was pending. Until it's decided, the approval stands, and can be invoiced or withdrawn. The history shows `revised` and `cancelled` entries, and those and decisions have their `revision`.
- **Deciding and cancelling.** Each request is decided or cancelled once, and is named by `revision`, which is 0 if it's left out. `approve` and `reduce` replace the line's approval, whatever was approved or withdrawn before. `reject` and a cancellation leave it as it is. The refusals come in this order: `stale_revision`, `already_decided`, `not_a_reduction`, `uncovers_billing`.
- **Approving the rest of a supplement** gives an ordinary approval, with the note, to each of its pending lines that has never been revised. A revised line is left as it is, whatever it asks for, and keeps its place on the waiting list until a decision or a cancellation names its revision. If all the pending lines were revised, the request gets `stale_revision`, and `field` names the first in the supplement, counting from `lines[0]`. With no pending line, it gets `already_decided`.
- **The waiting list** has the oldest request first, so a revised line moves to the back, and may be seen again on a later page. `since` is when its latest request was made.
- **Invoice numbers** on a repair are the same if they match once spaces at either end are dropped and A to Z are read as a to z. Nothing else is ignored, and a number is shown as it was sent. Older data may hold such a pair, and both can be read and credited.
- **Errors** look like `{"error": CODE, "message": …}`. Someone else's repair gets 404, and the wrong side of one's own gets 403. The refusals that get 409 are `stale_revision`, `already_decided`, `not_a_reduction`, `exceeds_approval`, `uncovers_billing`, `exceeds_invoice`, `duplicate_number` and `daily_limit`, and `conflict` for a quota. If an invoice's line is missing or lacks room, `field` names it.
- **Retries.** Send an `Idempotency-Key` header with a write, and a repeat by the same user within a day isn't done again. It gets the first reply, or 409 `already_done` if that wasn't kept, as when it showed a token. Another request of theirs under the same key gets 409 `key_reused`. Without a key, a repeated repair, supplement, revision, withdrawal or credit counts twice.
- **A key belongs to the user who sent it.** If a colleague sends the same request under the same key, it's done again. That also applies when a lost token is replaced, since the new token is a new user's.
- **To find out whether a request was saved,** its sender can repeat it under its key within a day, which saves it once either way. Otherwise, look before you resend it. `GET …/lines/:id` has each decision, withdrawal, credit, revision and cancellation in its `history`, with its author, time, amounts and note. `GET /repairs`, `GET …/supplements` and `GET …/invoices` show the rest, each with its author and time. A revoked user's entries stay there. A request that's still under way may be saved after you look, so wait for it to end, or have a lost token revoked first.
- **Lists** return `items`, oldest first, and `next`, which is passed as `?from=` for the next page. `?limit=` is 1 to 200.
- **Sizes.** An amount is at most 10,000 hours, 100,000 parts and 100,000,000 in money. A name or a description has up to 200 bytes, a note 1,000, and a supplement or an invoice up to 100 lines.
- **A closing reversal** takes all that's left, in all three measures: a withdrawal of everything available on the line, or a credit of everything that its invoice still bills there.
- **Quotas,** past which a write gets 409: 100,000 repairs for a shop, 1,000 lines for a repair, and for a line, 20 revisions and 100 each of invoices, credits and withdrawals. A closing reversal counts toward its own kind's 100, but is never refused by a quota. Nor is a decision, a supplement's approval or a cancellation.
- **A line's last invoice.** A line that's on 100 invoices may be on one more, if that bills everything available on it, in all three measures. It can never be on a 102nd, even after a credit or a new approval. Each of an invoice's lines is judged by itself, and one refusal refuses the whole invoice. The last invoice counts toward the daily limit, and can be credited, like any other.
- **The daily limit.** A shop's estimators together may add 10,000 items in a UTC day. Each repair, supplement line, revision, invoice line and credit is one item, except a closing credit. An insurer's adjusters together may also add 10,000. Each withdrawal is one item, except a closing one, and nothing else that an insurer does is counted. A request that would pass its company's limit gets 409 `daily_limit`, which says how many are left, unless it's refused for access, bad input, a duplicate number or a line's history. A refused request or a repeat under its key counts nothing, and a restart keeps the count.

## Memory

All data is held in memory and nothing is removed. Once that's three quarters full, writes get 507. The daily limit slows a flood, but doesn't cap what's stored, so watch the memory.

At the default limit, one shop can take about 30 MB a day for good, if every text is as long as it may be. With short notes it's about 5 MB. Both grow in step with the limit. Each line takes about 450 bytes more while it's pending. The note of a supplement's approval is stored on each line that it approves.

At its default limit, one insurer's withdrawals can take about 17 MB a day for good with the longest notes, and about 6 MB with short ones. That also grows in step with the limit. Its decisions and closing withdrawals aren't counted, and take up to about 1.7 KB each. But it can make only one of each for every request that its shops make, and one more closing withdrawal for every credit.

The first start on data from before the waiting list adds its pending lines to that list, which took 3 seconds for 500,000. If there isn't memory for them, the service doesn't start: raise `STET_MEMORY`, and it carries on where it stopped. The previous release won't open the data once a line is listed, so take a backup first.

The reply to a write with an `Idempotency-Key` is also held, for a day. For supplements that's up to about 30 MB more. But the reply to a decision, a withdrawal, a credit, a revision or a cancellation has its line's whole history. With the longest notes, a shop's day of invoices that were each credited in full took 1 GB, and an insurer's day of 100 withdrawals on each of 100 lines took 800 MB. Replies of over 2,000 bytes aren't kept once memory is half full, so those alone don't lead to 507.

## What's proved, and what's only tested

The proofs start once a caller is signed in and the request is parsed, and stop before the reply is built. They trust the server library's store, which applies changes one at a time and undoes one that fails. They're about calls that don't panic.

"Accepted exactly when" below is about the repair's own rules. A request can still be refused for its size, a quota or a revoked token, or by the server's limits on memory, time and retry keys. That no handler or other check refuses a good request is only tested.

**Proved of every line** (src/ledger.stet)
- The hours, parts and money invoiced, less credits, never exceed what that same line's latest approval or reduction gave, less the withdrawals since. So no revision, decision or cancellation leaves billed work uncovered. Nor is an invoice credited for more than it charged to the line.
- An approval rises only by a decision that names the request which was pending then, and to no more than that request asked for. No two requests have the same number.
- A decision or a cancellation is accepted exactly when it names the latest request, that request is still pending, and any new approval covers what's billed. An approval has to give what was requested, and a reduction has to lower at least one measure and raise none.
- A revision is accepted exactly when it has the next number and covers what's billed.
- A line accepts an invoice or a withdrawal exactly when its billing stays covered, and a credit exactly when that invoice still bills as much.

**Proved of every route, and also checked at every change** (src/state/rules.stet)
- No route edits or removes a repair, a supplement, an invoice or an entry in a line's history. Each new one has its caller as its author. Only the repair's insurer adds a decision or a withdrawal, and only its shop adds the rest.
- An invoice is saved with a charge on each line that it names. A line is only charged by an invoice that's saved in the same change and names it, and only once by each.
- A new invoice has a number that no other on its repair has, ignoring outer spaces and the case of A to Z.
- A supplement is saved with each line that it names, and no line is added without one.
- A company's count for a day only rises, and only by a change that its own user makes on that day.

**Proved of the waiting list** (src/state/waiting.stet, src/state/access.stet): a new service's list has exactly the pending lines, and every change keeps it so, which is also checked for each line that changes. A caller's list is drawn from exactly those on their own repairs. That older data's lines are all added at the first start is only tested.

**Proved of the quotas** (src/state/rules.stet): none of them refuses a decision, a supplement's approval, a cancellation or a closing reversal. Nor does one refuse an invoice if each of its lines was on fewer than 100, or was on just 100 and is billed for all that's available. The check of a line's charge fails in every other case, as for a 102nd. That this then refuses the invoice is only tested.

**Proved of the nine writes on a repair** (src/state.stet, and their handlers)
- Each route makes only its own change, on the repair, supplement or line that was named, and saves just what was sent. No other line or row changes, apart from the caller's company's daily count and the waiting list.
- The count rises by the items that were added. A line that's filed or revised is listed as waiting since then, and one that's decided or cancelled leaves the list.
- A change is accepted exactly when its caller is on the right side, each line that it names exists and allows it, and the caller's company has enough of its own side's daily limit left for any items that it adds. An invoice also needs a number that its repair hasn't used, and a new repair needs an enrolled insurer.
- A decision, a supplement's approval, a cancellation or a closing reversal needs none of the daily limit.
- A supplement's approval is accepted exactly when its caller is the repair's insurer, the supplement is on that repair, and it has a pending line that has never been revised. Each such line gains one approval of what it was filed with, with the caller's note. No other line changes, or moves on the waiting list.
- No other code adds to a line's history, so a revised request is decided only by a decision that names it.

**Proved of who sees what** (src/state/access.stet)
- Permission to read a repair is given to the users of its shop and its insurer until they're revoked, and to nobody else. An outsider's read or change is refused with the same plain 404, whether or not the repair exists. A revoked user's read gets the same 401, whatever the repair.
- That permission reads the supplement, line or invoice that's asked for, and only from that repair. A list is drawn from all of that repair's rows and no others, and the list of repairs from just the caller's own.
- Revoking a user removes their token, and a token finds only a user who still has it (src/state.stet).
- It's only tested that a route which reads asks for the repair and row that its path names, and cuts a list into the right pages.

**Checked at every change, and tested:** only an operator adds companies or users, a user keeps their name and company, the quotas hold, every item that's saved is counted, and no count rises past its side's daily limit.

**Only tested**
- That sign-in gives each token its own user and role, and never takes an operator for a user.
- That the operator's routes enroll and revoke the company or user that they name.
- That requests are parsed exactly, and that replies show the right statuses, totals, rows and authors. The server is compared with a plain model for that. Which error code and `field` a refusal gets is tested by examples.
- That `SHOP_DAILY_LIMIT` and `INSURER_DAILY_LIMIT` are read rightly and reach each write, and what a `daily_limit` refusal says.
- That there's room for the longest history that the quotas and closing reversals allow, which has 664 entries.
- That a supplement whose other 99 lines each have about that history can be approved, and that one invoice can then bill the rest of all 100. That invoice takes about half a second, while other writes wait. slow/longest_histories.py tries both, and is run by hand.
- That older data opens, even with a repeated invoice number, and that its pending lines are listed in order, even if the first start crashes.
- That each list's pages have every row once, oldest first, and that deciding or revising a line between pages of the waiting list skips or repeats no other.
- That no reply gives away another's repair, even to a shop with the same insurer or to another insurer of the same shop. How long a reply takes isn't compared.
- That a revoked token is refused at sign-in, and can't finish a write or a listing of insurers that's already under way.
- That a key belongs to its user: their repeat gets their own first reply, and a colleague's or a replaced token's is done again.
- That requests which arrive together get the right answers, that a retry isn't done twice, and that a crash or a disk fault neither splits a write nor loses one that was acknowledged.
