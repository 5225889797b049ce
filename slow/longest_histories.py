#!/usr/bin/env python3
# Gives 99 of a supplement's 100 lines about the longest history and notes that they can have. Then
# it approves the rest of the supplement, and bills the rest of every line on one invoice, which is
# near the store's limit on the size of a change. Filling the lines takes 4 to 8 minutes, so the
# gate doesn't run this. After `stet build`:
#
#     PROGRAM=tmp/main PORT=8099 slow/longest_histories.py
import http.client
import json
import os
import subprocess
import tempfile
import time

OPERATOR = "the-operators-long-test-token"
NOTE = "a" * 1000
connection = http.client.HTTPConnection("127.0.0.1", int(os.environ["PORT"]), timeout=60)


def post(token, path, **body):
    headers = {"Authorization": f"Bearer {token}", "Content-Type": "application/json"}
    connection.request("POST", path, json.dumps(body), headers)
    reply = connection.getresponse()
    text = reply.read()
    assert reply.status == 201, (path, reply.status, text)
    return text


def create(token, path, **body):
    return json.loads(post(token, path, **body))


def enroll(side):
    company = create(OPERATOR, "/companies", name=side, side=side)["id"]
    return company, create(OPERATOR, f"/companies/{company}/users", name=side)["token"]


# Large numbers take the most room on disk.
def shares(count):
    return {"hours": 30 * count, "parts": 300 * count, "money": 300_000 * count}


def check():
    (_, shop), (insurer_id, insurer) = enroll("shop"), enroll("insurer")
    repair = "/repairs/" + create(
        shop, "/repairs", insurer_id=insurer_id, claim_number="1", vehicle="van", original_estimate=1
    )["id"]
    asked = {"description": "a" * 200, "amounts": shares(301)}
    supplement = create(shop, f"{repair}/supplements", lines=[asked] * 100)
    filled = supplement["lines"][:99]
    for line in filled:
        post(insurer, f"{repair}/lines/{line['id']}/decision", verdict="approve", note=NOTE)

    charges = [{"line_id": line["id"], "amounts": shares(2)} for line in filled]
    invoices = [create(shop, f"{repair}/invoices", number=str(n), lines=charges) for n in range(100)]
    step = {"amounts": shares(1), "note": NOTE}
    for line in filled:
        path = f"{repair}/lines/{line['id']}"
        for _ in range(101):
            post(insurer, f"{path}/withdrawals", **step)
        for invoice in invoices * 2:
            post(shop, f"{path}/credits", invoice_id=invoice["id"], **step)
            post(insurer, f"{path}/withdrawals", **step)

        # The last approval isn't withdrawn, so that it's left for the last invoice.
        for revision in range(1, 20):
            post(shop, f"{path}/revisions", **step)
            post(insurer, f"{path}/decision", verdict="approve", revision=revision, note=NOTE)
            if revision < 19:
                post(insurer, f"{path}/withdrawals", **step)
        post(shop, f"{path}/revisions", **step)

    started = time.monotonic()
    lines = create(insurer, f"{repair}/supplements/{supplement['id']}/approval", note=NOTE)["lines"]
    states = [(line["revision"], line["decision"]) for line in lines]
    assert states == [(20, "pending")] * 99 + [(0, "approved")]
    print(f"approved in {time.monotonic() - started:.2f} s")

    started = time.monotonic()
    charges = [{"line_id": line["id"], "amounts": line["available"]} for line in lines]
    post(shop, f"{repair}/invoices", number="last", lines=charges)
    print(f"invoiced in {time.monotonic() - started:.2f} s")


with tempfile.TemporaryDirectory() as data:
    settings = {"DATA": data, "OPERATOR_TOKENS": f"operator:{OPERATOR}", "SHOP_DAILY_LIMIT": "50000"}
    server = subprocess.Popen(
        [os.environ["PROGRAM"]], env={**os.environ, **settings}, stdout=subprocess.PIPE
    )
    try:
        assert server.stdout.readline(), "the server didn't start"
        check()
    finally:
        server.terminate()
        server.wait()
