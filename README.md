# Repair Supplement Approvals

When a body shop takes a damaged car apart, it often finds more to fix than the insurer agreed to pay for. This HTTP service records what the shop asks for, what the insurer decides and what the shop then bills. It refuses any request that would leave more billed than is approved.

Three kinds of people use it. A shop's users are its **estimators**, and an insurer's are its **adjusters**. Each can work on all of their own company's repairs, and sees no others. The **operator** runs the service, enrolls the companies and gives their users tokens to sign in with, so both sides have to trust the operator.

## The words it uses

- A **repair** is one vehicle's job, which a shop opens with an insurer.
- A **supplement** is the shop's request to add work to the repair's original estimate.
- A **line** is one piece of work in a supplement, such as replacing a radiator support. It's **pending** until an adjuster approves, reduces or rejects it, or the shop cancels its request.
- A **measure** is hours of labor, a number of parts, or money. A line has an amount of each, and each is limited separately, so spare hours never make up for missing money.
- A **revision** is the shop's new request on a line, which makes it pending again.
- An **invoice** bills some or all of what's approved on one or more lines. What's approved and not billed is **available**.
- A **reversal** is either an adjuster's **withdrawal** of some of an approval, or a shop's **credit** of some of an invoice. It's **closing** if it takes all that's left in all three measures, which is everything available on the line, or everything that the invoice still bills there.

## Trying it

You need Stet to build the service, and curl and Python 3 for the example. Build it and start it:

```sh
stet build
OPERATOR_TOKENS=operator:replace-with-a-long-random-secret tmp/main
```

It serves http://127.0.0.1:8080 and keeps its data in data/. Leave it running, and paste this into another shell:

```sh
# post TOKEN PATH FIELD BODY prints one field of the reply, or the error's code.
post() {
  curl -s "127.0.0.1:8080$2" -H "Authorization: Bearer $1" --json "$4" |
    python3 -c "import json, sys; r = json.load(sys.stdin); print(r.get('error') or r$3)"
}

# The operator enrolls a shop and an insurer, with one user each.
operator=replace-with-a-long-random-secret
shop=$(post $operator /companies '["id"]' '{"name": "Dent Doctors", "side": "shop"}')
insurer=$(post $operator /companies '["id"]' '{"name": "Acme Mutual", "side": "insurer"}')
estimator=$(post $operator /companies/$shop/users '["token"]' '{"name": "Eve"}')
adjuster=$(post $operator /companies/$insurer/users '["token"]' '{"name": "Al"}')

# The shop opens a repair, and asks for 4 hours, 1 part and 500.00 more.
repair=/repairs/$(post $estimator /repairs '["id"]' '{"insurer_id": "'$insurer'",
  "claim_number": "CL-1", "vehicle": "2021 sedan", "original_estimate": 3200}')
line=$(post $estimator $repair/supplements '["lines"][0]["id"]' '{"lines": [{
  "description": "Radiator support", "amounts": {"hours": 4, "parts": 1, "money": 500}}]}')

# 1. The adjuster approves less than that.
post $adjuster $repair/lines/$line/decision '["approved"]' '{"verdict": "reduce",
  "amounts": {"hours": 3, "parts": 1, "money": 420}}'

# 2. The shop tries to bill all that it asked for.
post $estimator $repair/invoices '["id"]' '{"number": "1001", "lines": [{"line_id": "'$line'",
  "amounts": {"hours": 4, "parts": 1, "money": 500}}]}'

# 3. It bills what was approved instead, and the adjuster then tries to withdraw an hour.
invoice=$(post $estimator $repair/invoices '["id"]' '{"number": "1001", "lines": [{
  "line_id": "'$line'", "amounts": {"hours": 3, "parts": 1, "money": 420}}]}')
hour='"amounts": {"hours": 1, "parts": 0, "money": 80}'
post $adjuster $repair/lines/$line/withdrawals '["approved"]' "{$hour}"

# 4. The shop credits that hour.
post $estimator $repair/lines/$line/credits '["billed"]' '{"invoice_id": "'$invoice'", '"$hour}"

# 5. The adjuster tries again.
post $adjuster $repair/lines/$line/withdrawals '["approved"]' "{$hour}"
```

It prints a line for each of the five numbered steps:

```text
{'hours': 3.0, 'parts': 1, 'money': 420.0}
exceeds_approval
uncovers_billing
{'hours': 2.0, 'parts': 1, 'money': 340.0}
{'hours': 2.0, 'parts': 1, 'money': 340.0}
```

The first invoice is refused because it's more than was approved, and the first withdrawal because that hour is already billed. After the credit the withdrawal is accepted, which leaves 2 hours, 1 part and 340.00 both billed and approved. Press Ctrl-C in the first shell to stop the service.

## What's proved, and what's only tested

`stet prove` shows that the following hold for every request, from when it's been signed in and parsed until its reply is built. The proofs leave out a request that panics, and trust the server library to apply changes one at a time and undo one that fails.

- A line is never billed, after credits, for more hours, parts or money than is approved for that line. No invoice is credited for more than it charged.
- An approval rises only by a decision on the pending request that it names, and to no more than that asked for. Approving a whole supplement takes just its pending lines that were never revised.
- Only a repair's insurer decides or withdraws, and only its shop makes its other changes. Each is saved as it was sent, under its author, and is never edited or removed.
- A supplement is saved with its lines, and an invoice with one charge on each of its lines. A new invoice repeats no number on its repair.
- Only the users of a repair's shop and insurer get permission to read it, until they're revoked. An outsider gets the same 404 whether or not it exists.
- If the waiting list has exactly the pending lines, as a new service's does, every change keeps it so.
- No quota or daily limit refuses a decision, a supplement's approval, a cancellation or a closing reversal.

Some rules are checked at every change, and tested. Only the operator enrolls companies and users, the quotas hold, and no company adds more than its daily limit.

Everything else is only tested, by `stet test --scripts`. That includes:

- Sign-in finds the right user, settings and requests are read correctly, and a good request is accepted.
- Replies and pages show the right rows, totals and errors, and give away nothing about another's repair.
- Requests that arrive together get the right answers, and a retry isn't done twice.
- A crash or a disk fault neither splits a write nor loses one that was acknowledged.
- Older data opens, and its pending lines join the waiting list.
- The longest history fits, at 664 entries. slow/longest_histories.py tries a supplement of lines that are nearly that long, and is run by hand.

## Reference

### Settings

| Variable | What it sets | If it isn't set |
|-|-|-|
| `OPERATOR_TOKENS` | The operators, as `name:token` pairs separated by commas | The service doesn't start |
| `HOST`, `PORT` | The address to serve | 127.0.0.1 and 8080 |
| `DATA` | The data folder | data/ |
| `SHOP_DAILY_LIMIT` | How many items each shop may add in a day | 10,000 |
| `INSURER_DAILY_LIMIT` | How many each insurer may | 10,000 |

Neither daily limit affects the other side. The service doesn't start if either is anything but a whole number from 1 to 10,000,000, even if it's empty.

### Routes

Send a token as `Authorization: Bearer TOKEN`. `…` stands for `/repairs/:id`, and `?` marks an optional field.

| Route | Who | Body, or what it shows |
|-|-|-|
| `POST /companies` | operator | `name`, `side` (`shop` or `insurer`) |
| `POST /companies/:id/users` | operator | `name`. The reply has the user's `token`, which is shown only once |
| `GET /companies`, `GET /companies/:id/users` | operator | |
| `DELETE /users/:id/token` | operator | Revokes the user |
| `GET /insurers` | anyone signed in | Each insurer's id and name |
| `POST /repairs` | shop | `insurer_id`, `claim_number`, `vehicle`, `original_estimate` |
| `GET /repairs`, `GET …` | both sides | |
| `POST …/supplements` | shop | `note?`, and `lines` of `description` and `amounts` |
| `GET …/supplements`, `GET …/supplements/:id` | both sides | Each line's latest `revision`, with its `decision` and what it `requested`, the amounts `first_requested`, and what's `approved`, `billed` and `available` now |
| `GET …/lines/:id` | both sides | The same, and its `history`, with each entry's author and time |
| `POST …/lines/:id/decision` | insurer | `verdict` (`approve`, `reduce` or `reject`), `revision?`, `note?`, and for `reduce` the `amounts` to approve |
| `POST …/supplements/:id/approval` | insurer | `note?`. The body may be left out. Approves the supplement's pending lines that were never revised, and shows the supplement |
| `POST …/lines/:id/revisions` | shop | The `amounts` of the line's whole new request, and a `note` that isn't blank |
| `POST …/lines/:id/cancellation` | shop | `revision?`, `note?`. The body may be left out |
| `GET /pending` | both sides | The caller's pending lines, each with `repair_id`, `claim_number`, `since` and `line` |
| `POST …/lines/:id/withdrawals` | insurer | The `amounts` to take away, `note?` |
| `POST …/invoices` | shop | `number`, and `lines` of `line_id` and `amounts` |
| `GET …/invoices`, `GET …/invoices/:id` | both sides | Each line's `amounts`, and what's still `billed` after credits |
| `POST …/lines/:id/credits` | shop | `invoice_id`, the `amounts` to give back, `note?` |
| `GET /healthz` | anyone | |

### Requests and replies

- **Amounts** always have `hours`, `parts` and `money`, which can't all be zero. Parts are whole, and hours and money have up to two decimal places. Nothing is rounded: a finer number gets 400.
- **Errors** look like `{"error": CODE, "message": …}`. Someone else's repair gets 404, and the wrong side of one's own gets 403. The refusals that get 409 are `stale_revision`, `already_decided`, `not_a_reduction`, `exceeds_approval`, `uncovers_billing`, `exceeds_invoice`, `duplicate_number` and `daily_limit`, and `conflict` for a quota. If an invoice's line is missing or lacks room, `field` names it.
- **Lists** return `items`, oldest first, and `next`, which is passed as `?from=` for the next page. A page has 50 items unless `?limit=` asks for 1 to 200. A `?from=` that's no page's `next` gets the first page, and unknown query fields are ignored.
- **A lost token** is replaced by having the operator revoke its user and add another. A revoked user's name stays on what they did.

### Lines and invoices

- **Revisions.** A line's first request is revision 0. Any line can be revised, to amounts that cover what's billed. The revision takes the next number and replaces any request that was pending. Until it's decided, the approval stands, and can be invoiced or withdrawn. The history shows `revised` and `cancelled` entries, and those and decisions have their `revision`.
- **Deciding and cancelling.** Each request is decided or cancelled once, and is named by `revision`, which is 0 if it's left out. `approve` and `reduce` replace the line's approval, whatever was approved or withdrawn before. `reject` and a cancellation leave it as it is. The refusals come in this order: `stale_revision`, `already_decided`, `not_a_reduction`, `uncovers_billing`.
- **Approving the rest of a supplement** gives an ordinary approval, with the note, to each of its pending lines that has never been revised. A revised line is left as it is, whatever it asks for, and keeps its place on the waiting list until a decision or a cancellation names its revision. If all the pending lines were revised, the request gets `stale_revision`, and `field` names the first in the supplement, counting from `lines[0]`. With no pending line, it gets `already_decided`.
- **The waiting list,** which `GET /pending` shows, has the oldest request first, so a revised line moves to the back, and may be seen again on a later page. `since` is when its latest request was made.
- **Invoice numbers** on a repair are the same if they match once spaces at either end are dropped and A to Z are read as a to z. Nothing else is ignored, and a number is shown as it was sent. Older data may hold such a pair, and both can be read and credited.

### Retrying a write

- **Retries.** Send an `Idempotency-Key` header with a write, and a repeat by the same user within a day isn't done again. It gets the first reply, or 409 `already_done` if that wasn't kept, as when it showed a token. Another request of theirs under the same key gets 409 `key_reused`. Without a key, a repeated repair, supplement, revision, withdrawal or credit counts twice.
- **A key belongs to the user who sent it.** If a colleague sends the same request under the same key, it's done again. That also applies when a lost token is replaced, since the new token is a new user's. A user may have 100,000 keys in a day, and then gets 429 `too_many`.
- **To find out whether a request was saved,** its sender can repeat it under its key within a day, which saves it once either way. Otherwise, look before you resend it. `GET …/lines/:id` has each decision, withdrawal, credit, revision and cancellation in its `history`, with its author, time, amounts and note. `GET /repairs`, `GET …/supplements` and `GET …/invoices` show the rest, each with its author and time. A revoked user's entries stay there. A request that's still under way may be saved after you look, so wait for it to end, or have a lost token revoked first.

### Limits

- **Sizes.** An amount is at most 10,000 hours, 100,000 parts and 100,000,000 in money. A name or a description has up to 200 bytes, a note 1,000, and a supplement or an invoice up to 100 lines.
- **Quotas,** past which a write gets 409: 100,000 repairs for a shop, 1,000 lines for a repair, and for a line, 20 revisions and 100 each of invoices, credits and withdrawals. A closing reversal counts toward its own kind's 100, but is never refused by a quota. Nor is a decision, a supplement's approval or a cancellation.
- **A line's last invoice.** A line that's on 100 invoices may be on one more, if that bills everything available on it, in all three measures. It can never be on a 102nd, even after a credit or a new approval. Each of an invoice's lines is judged by itself, and one refusal refuses the whole invoice. The last invoice counts toward the daily limit, and can be credited, like any other. The largest one, on 100 lines with about the longest histories, took 0.9 seconds from request to reply when it was measured, and other writes wait while it's saved.
- **The daily limit.** A shop's estimators together may add 10,000 items in a UTC day. Each repair, supplement line, revision, invoice line and credit is one item, except a closing credit. An insurer's adjusters together may also add 10,000. Each withdrawal is one item, except a closing one, and nothing else that an insurer does is counted. A request that would pass its company's limit gets 409 `daily_limit`, which says how many are left, unless it's refused for access, bad input, a duplicate number or a line's history. A refused request or a repeat under its key counts nothing, and a restart keeps the count.

### Backups

To take a backup, stop the service cleanly and copy its data folder. The folder has a journal of the writes. A journal that's cut short, as by a bad copy, is refused if the service had stopped cleanly. But if the service was killed, it opens without the lost writes.

### Memory

All data is held in memory and nothing is removed. Once that's three quarters full, writes get 507, even a closing credit. The daily limit slows a flood, but doesn't cap what's stored, so watch the memory.

At the default limit, one shop can take about 30 MB a day for good, if every text is as long as it may be. With short notes it's about 5 MB. Both grow in step with the limit. Each line takes about 450 bytes more while it's pending. The note of a supplement's approval is stored on each line that it approves.

At its default limit, one insurer's withdrawals can take about 17 MB a day for good with the longest notes, and about 6 MB with short ones. That also grows in step with the limit. Its decisions and closing withdrawals aren't counted, and take up to about 1.7 KB each. But it can make only one of each for every request that its shops make, and one more closing withdrawal for every credit.

The first start on data from before the waiting list adds its pending lines to that list, which took 3 seconds for 500,000. If there isn't memory for them, the service doesn't start: raise `STET_MEMORY`, and it carries on where it stopped. The previous release won't open the data once a line is listed, so take a backup first.

The reply to a write with an `Idempotency-Key` is also held, for a day. For supplements that's up to about 30 MB more. But the reply to a decision, a withdrawal, a credit, a revision or a cancellation has its line's whole history. With the longest notes, a shop's day of invoices that were each credited in full took 1 GB, and an insurer's day of 100 withdrawals on each of 100 lines took 800 MB. Replies of over 2,000 bytes aren't kept once memory is half full, so those alone don't lead to 507.
