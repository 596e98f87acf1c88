#!/usr/bin/env python3
"""Times the built server on a large estate that Postgres has no statistics for.

Postgres only analyzes a table again once a tenth of it has changed, and a connection keeps its plans
until then. So it plans for a new estate as if that had a handful of rows, however large it gets, and
in a way that depends on the practice's other estates. This tries each route beside several kinds.
"""
import argparse
import os
import shutil
import sys

from client import Client, create_schema, run_sql

# How many older estates there are, and the bottles and wines in each.
PRACTICES = [(3000, 3, 1), (1, 3, 1), (3, 10_000, 1000)]
MORE_PRACTICES = [(1, 120, 1), (1, 190_000, 19_000), (30, 2000, 20), (1000, 300, 30), (13, 190_000, 19)]

MOST_SECONDS = 8  # A request takes a second or two, and a bad plan takes it to its limit of 30.
CLERK = "the clerk's token for this script"
EXECUTOR = "the executor's token for this script"
OLD, NEW = 1, 100_000  # Each is the id of an estate, of its heir and of its first wine.
ANALYZE = "analyze estate, heir, wine, bottle, movement, fixing"
timings = []


# The rows are written directly, as so many requests would take minutes.
def older_rows(estates, bottles, wines):
    return f"""
        alter table wine set (autovacuum_enabled = false);
        alter table bottle set (autovacuum_enabled = false);
        alter table movement set (autovacuum_enabled = false);
        alter table fixing set (autovacuum_enabled = false);

        insert into estate (name, last_bottle) select 'Old', {bottles} from generate_series(1, {estates});
        insert into heir (estate_id, name, share) select id, 'Ann', 1 from estate order by id;
        insert into wine (estate_id, name, name_key, value_cents)
          select id, 'Wine ' || n, 'wine ' || n, 100 from estate, generate_series(1, {wines}) n order by id;
        insert into movement (estate_id, kind, bottles, wine_id, note, recorded_by)
          select estate_id, 'found', array[1, 2, 3], id, '', 1 from wine;
        insert into bottle (estate_id, number, wine_id)
          select id, n, (id - 1) * {wines} + 1 + (n - 1) * {wines} / {bottles}
          from estate, generate_series(1::bigint, {bottles}) n order by id, n;
        insert into fixing select estate_id, number, estate_id from bottle where number <= 10000;

        insert into account (name, role, token_hash) values ('Carl', 'member', sha256($${CLERK}$$));
        insert into account (name, role, token_hash) values ('Eve', 'member', sha256($${EXECUTOR}$$));
        insert into member (estate_id, account_id, part) values ({OLD}, 2, 'clerk'), ({OLD}, 3, 'executor');
        {ANALYZE}
    """


# The wines that will have no bottles come first by name.
NEW_ESTATE = f"""
    insert into estate (id, name, last_bottle) values ({NEW}, 'New', 100000);
    insert into member (estate_id, account_id, part) values ({NEW}, 2, 'clerk'), ({NEW}, 3, 'executor');
    insert into heir (id, estate_id, name, share) values ({NEW}, {NEW}, 'Ann', 1);
    insert into wine (id, estate_id, name, name_key, value_cents)
      select {NEW} + n, {NEW}, 'Wine ' || 99999 - n, 'wine ' || 99999 - n, 100 from generate_series(0, 19999) n
"""

# Every fifth bottle has been handed over by itself.
NEW_BOTTLES = f"""
    with handover as (
      insert into movement (estate_id, kind, bottles, heir_id, note, recorded_by)
      select {NEW}, 'handed_over', array[n], {NEW}, '', 2 from generate_series(5, 100000, 5) n
      returning id, bottles[1] as number)
    insert into bottle (estate_id, number, wine_id, left_by)
      select {NEW}, number, {NEW} + (number - 1) / 50, handover.id
      from generate_series(1, 100000) number left join handover using (number)
"""


def check_time(method, path, seconds):
    if path.startswith(f"/estates/{NEW}/"):
        print(f"{seconds:6.2f} s  {method} {path}", flush=True)
        timings.append((f"{method} {path}", seconds))
    assert seconds < MOST_SECONDS, (path, seconds)


client = Client(check_time)


def send(method, path, body=None, token=CLERK, estate=NEW):
    """Sends a request about one estate, which is the new one unless it says otherwise."""
    return client.call(token, method, f"/estates/{estate}/{path}", body)


def settle_plans():
    """Postgres may keep a statement's plan from its sixth run, and these are before the new estate."""
    for _ in range(6):
        check_movements(are_fixed=True, estate=OLD, bottles=2)
        send("POST", "allotment/releases", {"bottles": [1, 2]}, EXECUTOR, OLD)
        for listing in ["proposal", f"heirs/{OLD}/collection", "stock", "bottles", "movements"]:
            send("GET", listing, estate=OLD)


def check_new_estate():
    # This comes first, since a connection may lose its plans after any slow request.
    last_held = {"bottles": [n for n in range(87_500, 100_000) if n % 5]}
    assert send("POST", f"heirs/{NEW}/allotment", last_held, EXECUTOR)["fixed"] == 10_000
    assert send("POST", "allotment/releases", last_held, EXECUTOR)["fixed"] == 0

    check_reads()
    check_movements(are_fixed=False)

    assert send("POST", "allotment", token=EXECUTOR)["fixed"] == 80_000
    check_reads()
    check_movements(are_fixed=True)
    assert len(send("GET", f"heirs/{NEW}/collection")["withdrawn"][0]["bottles"]) == 10_000
    of_each_wine = list(range(1, 100_000, 50))
    handover = send("POST", "handovers", {"bottles": of_each_wine, "heir_id": NEW})
    send("POST", f"movements/{handover['id']}/void", {"reason": "A slip"})
    assert send("POST", "allotment/releases", {"bottles": list(range(1, 50_000, 5))}, EXECUTOR)["fixed"] == 70_000
    send("POST", "allotment/releases", {"bottles": [n for n in range(51, 100) if n % 5]}, EXECUTOR)
    send("DELETE", f"wines/{NEW + 1}/valuation", token=EXECUTOR)
    send("POST", "losses", {"bottles": [99_999]})
    send("PUT", f"heirs/{NEW}/gifts/{NEW}", {"bottles": 1, "shrink_order": 1}, EXECUTOR)
    assert send("DELETE", "allotment", token=EXECUTOR)["fixed"] == 0


def check_reads():
    assert send("GET", "proposal")["accounts"][0]["collected_cents"] == 2_000_000
    assert send("GET", f"heirs/{NEW}/collection")["account"]["to_collect_cents"] == 8_000_000
    assert send("GET", "stock")["items"][-1]["handed_over"] == 10
    for listing, count in [
        ("bottles", 1000), ("bottles?state=held", 1000), ("bottles?state=lost", 0),
        ("bottles?case_number=1", 0), (f"bottles?wine_id={NEW + 1999}", 50),
        ("movements", 1000), ("wines", 1000), ("heirs", 1), ("gifts", 0),
    ]:
        assert len(send("GET", listing)["items"]) == count, listing


def check_movements(are_fixed, estate=NEW, bottles=10_000):
    find = send("POST", "finds", {"wine_id": estate, "loose": bottles}, estate=estate)
    if are_fixed:
        send("POST", f"heirs/{estate}/allotment", {"bottles": find["loose"]}, EXECUTOR, estate)
    else:
        send("DELETE", f"wines/{estate}/valuation", None, EXECUTOR, estate)
        send("PUT", f"wines/{estate}/valuation", {"value_cents": 100}, EXECUTOR, estate)
    for route, terms in [("sales", {"proceeds_cents": 1}), ("losses", {}), ("handovers", {"heir_id": estate})]:
        departure = send("POST", route, {"bottles": find["loose"], **terms}, estate=estate)
        send("POST", f"movements/{departure['id']}/void", {"reason": "A slip"}, estate=estate)
    send("POST", f"movements/{find['id']}/void", {"reason": "A slip"}, estate=estate)


def enter_practice(schema, practice):
    print("Beside %d estates of %d bottles and %d wines:" % practice, flush=True)
    create_schema(schema)
    with client.serving(schema):
        run_sql(schema, older_rows(*practice))


def time_beside(practice, is_analyzed=False):
    """Returns each request to the new estate, and its time."""
    schema = "practice_%d_%d_%d_%d" % (*practice, is_analyzed)
    enter_practice(schema, practice)
    with client.serving(schema):
        settle_plans()
        # A connection to Postgres that's left idle loses its plans.
        rows = f"{NEW_ESTATE}; {NEW_BOTTLES}; {ANALYZE if is_analyzed else ''}"
        run_sql(schema, rows, meanwhile=lambda: send("GET", "heirs", estate=OLD))
        timings.clear()
        check_new_estate()
    return list(timings)


def check_stock_as_it_grows():
    """Which index seems best also depends on their depths, and each gets deeper at its own size."""
    enter_practice("growing", (2, 1000, 10))
    run_sql("growing", NEW_ESTATE)
    for at in range(0, 80_000, 10_000):
        run_sql("growing", f"""
            insert into bottle (estate_id, number, wine_id)
              select {NEW}, n + 1, {NEW} + n / 50 from generate_series({at}, {at + 9999}) n
        """)
        with client.serving("growing"):
            assert send("GET", "stock")["items"][0]["held"] == 50
        assert timings[-1][1] < 2, (at, timings[-1])


def check_against_analyzed_estate():
    in_old_estate = time_beside(PRACTICES[-1], is_analyzed=True)
    for practice in PRACTICES + MORE_PRACTICES:
        for (request, seconds), (_, usual) in zip(time_beside(practice), in_old_estate):
            assert seconds < 2 * usual + 0.5, (request, seconds, usual)


parser = argparse.ArgumentParser(description=__doc__)
parser.add_argument(
    "--compare", action="store_true",
    help="try more kinds, and compare each request with the same one in an estate that has been analyzed; "
    "that's too slow for the gate, and needs a quiet machine",
)
options = parser.parse_args()

if not shutil.which("psql"):
    with open(os.environ["SKIP_FILE"], "w") as reason:
        reason.write("psql isn't installed")
    sys.exit()

if options.compare:
    check_against_analyzed_estate()
else:
    check_stock_as_it_grows()
    for practice in PRACTICES:
        time_beside(practice)
