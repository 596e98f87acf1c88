#!/usr/bin/env python3
"""Times the built server on a large estate that Postgres has no statistics for.

Postgres only analyzes a table again once a tenth of it has changed. So in a practice with many
estates, it plans for a new one as if that had a handful of rows, however large it gets.
"""
import http.client
import json
import os
import shutil
import subprocess
import sys
import time

MOST_SECONDS = 8  # A request takes under a second, and a bad plan takes it to its limit of 30.
ADMIN, CLERK = "the admin's token for this script", "the clerk's token for this script"
EXECUTOR = "the executor's token for this script"
ESTATE = 3001
connection = http.client.HTTPConnection("127.0.0.1", int(os.environ["PORT"]), timeout=60)

# The rows are written directly, as so many requests would take minutes. Every fifth bottle of the
# new estate has been handed over by itself.
ROWS = f"""
    alter table wine set (autovacuum_enabled = false);
    alter table bottle set (autovacuum_enabled = false);
    alter table movement set (autovacuum_enabled = false);
    alter table fixing set (autovacuum_enabled = false);

    insert into estate (name, last_bottle) select 'Old', 3 from generate_series(1, {ESTATE - 1});
    insert into wine (estate_id, name) select id, 'Port' from estate;
    insert into movement (estate_id, kind, bottles, wine_id, note, recorded_by)
      select estate_id, 'found', array[1, 2, 3], id, '', 1 from wine;
    insert into bottle (estate_id, number, wine_id) select estate_id, generate_series(1, 3), id from wine;
    insert into estate (name, last_bottle) values ('New', 100000);
    insert into heir (estate_id, name, share) select id, 'Ann', 1 from estate order by id desc;
    insert into fixing select estate_id, number, heir.id from bottle join heir using (estate_id);
    analyze wine, bottle, movement, fixing;

    insert into account (name, role, token_hash) values ('Carl', 'member', sha256($${CLERK}$$));
    insert into member (estate_id, account_id, part) values ({ESTATE}, 2, 'clerk');
    insert into account (name, role, token_hash) values ('Eve', 'member', sha256($${EXECUTOR}$$));
    insert into member (estate_id, account_id, part) values ({ESTATE}, 3, 'executor');
    insert into wine (estate_id, name, value_cents)
      select {ESTATE}, 'Wine ' || n, 100 from generate_series(1, 2000) n;
    with handover as (
      insert into movement (estate_id, kind, bottles, heir_id, note, recorded_by)
      select {ESTATE}, 'handed_over', array[n], 1, '', 2 from generate_series(5, 100000, 5) n
      returning id, bottles[1] as number)
    insert into bottle (estate_id, number, wine_id, left_by)
      select {ESTATE}, number, {ESTATE} + (number - 1) / 50, handover.id
      from generate_series(1, 100000) number left join handover using (number)
"""


def call(method, path, body=None, token=CLERK):
    began = time.monotonic()
    headers = {"authorization": f"Bearer {token}", "content-type": "application/json"}
    connection.request(method, f"/estates/{ESTATE}/{path}", body and json.dumps(body), headers)
    reply = connection.getresponse()
    text = reply.read()
    seconds = time.monotonic() - began
    print(f"{seconds:6.2f} s  {method} {path}")
    assert reply.status < 300 and seconds < MOST_SECONDS, (path, reply.status, seconds)
    return json.loads(text) if text else None


def wait_for_server():
    for _ in range(300):
        try:
            connection.request("GET", "/healthz")
            return connection.getresponse().read()
        except OSError:
            connection.close()
            time.sleep(0.1)
    sys.exit("the server didn't start")


def check():
    wait_for_server()
    subprocess.run(["psql", "-qX", os.environ["DATABASE_URL"], "-c", ROWS], check=True)
    check_reads()
    check_movements(are_fixed=False)

    assert call("POST", "allotment", token=EXECUTOR)["fixed"] == 80_000
    check_reads()
    check_movements(are_fixed=True)
    assert call("POST", "allotment/releases", {"bottles": list(range(1, 50_000, 5))}, EXECUTOR)["fixed"] == 70_000
    call("POST", "allotment/releases", {"bottles": [n for n in range(51, 100) if n % 5]}, EXECUTOR)
    call("DELETE", f"wines/{ESTATE + 1}/valuation", token=EXECUTOR)
    assert call("DELETE", "allotment", token=EXECUTOR)["fixed"] == 0


def check_reads():
    assert call("GET", "proposal")["accounts"][0]["collected_cents"] == 2_000_000
    assert call("GET", "heirs/1/collection")["account"]["to_collect_cents"] == 8_000_000
    assert call("GET", "stock")["items"][-1]["handed_over"] == 10
    for listing, count in [
        ("bottles", 1000), ("bottles?state=held", 1000), ("bottles?state=lost", 0),
        ("bottles?case_number=1", 0), (f"bottles?wine_id={ESTATE + 1999}", 50),
        ("movements", 1000), ("wines", 1000), ("heirs", 1), ("gifts", 0),
    ]:
        assert len(call("GET", listing)["items"]) == count, listing


def check_movements(are_fixed):
    find = call("POST", "finds", {"wine_id": ESTATE, "loose": 10_000})
    if are_fixed:
        call("POST", "heirs/1/allotment", {"bottles": find["loose"]}, EXECUTOR)
    else:
        call("DELETE", f"wines/{ESTATE}/valuation", token=EXECUTOR)
        call("PUT", f"wines/{ESTATE}/valuation", {"value_cents": 100}, EXECUTOR)
    for route, terms in [("sales", {"proceeds_cents": 1}), ("losses", {}), ("handovers", {"heir_id": 1})]:
        departure = call("POST", route, {"bottles": find["loose"], **terms})
        call("POST", f"movements/{departure['id']}/void", {"reason": "A slip"})
    call("POST", f"movements/{find['id']}/void", {"reason": "A slip"})


if not shutil.which("psql"):
    with open(os.environ["SKIP_FILE"], "w") as reason:
        reason.write("psql isn't installed")
    sys.exit()

server = subprocess.Popen([os.environ["PROGRAM"]], env={**os.environ, "ADMIN_TOKEN": ADMIN})
try:
    check()
finally:
    server.terminate()
    server.wait()
