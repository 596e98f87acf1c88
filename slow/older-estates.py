#!/usr/bin/env python3
"""Times a new, large estate beside older ones, which Postgres has had time to analyze by itself.

It takes some minutes, and needs psql, the built server in PROGRAM, a free port in PORT, and an empty
database in DATABASE_URL. Its arguments name the checks to run, which are otherwise all three.
"""
import pathlib
import sys
import time

sys.path.append(str(pathlib.Path(__file__).resolve().parent.parent / "test"))
from client import Client, create_schema

MOST_SECONDS = 3
client = Client(keeps_connection=False)  # The server would close it while this waits for Postgres.
call = client.call


def timed(token, method, path, body=None):
    began = time.monotonic()
    reply = call(token, method, path, body)
    seconds = time.monotonic() - began
    print(f"{seconds:6.2f} s  {method} {path}", flush=True)
    assert seconds < MOST_SECONDS, (path, seconds)
    return reply


class Estate:
    """Ann and Bo have equal shares, and each wine is found as up to 1,000 cases of 10."""

    def __init__(self, bottles, is_fixed):
        self.path, self.executor, self.clerk = client.open_estate("A great house")
        self.heirs = [
            call(self.executor, "POST", f"{self.path}/heirs", {"name": name, "share": 1})["id"]
            for name in ("Ann", "Bo")
        ]
        for found in range(0, bottles, 10_000):
            wine = call(self.clerk, "POST", f"{self.path}/wines", {"name": f"Wine {found}"})["id"]
            call(self.executor, "PUT", f"{self.path}/wines/{wine}/valuation", {"value_cents": 1000})
            cases = [10] * min(1000, (bottles - found) // 10)
            self.last_find = call(self.clerk, "POST", f"{self.path}/finds", {"wine_id": wine, "cases": cases})["id"]
        if is_fixed:
            assert call(self.executor, "POST", f"{self.path}/allotment")["fixed"] == bottles

    def check_fixed_lists(self, bottles):
        for heir in self.heirs:
            collection = timed(self.executor, "GET", f"{self.path}/heirs/{heir}/collection")
            assert sum(len(line["bottles"]) for line in collection["to_collect"]) == bottles
            assert all(line["fixed"] for line in collection["to_collect"])
            assert collection["account"]["payment_cents"] == 0

    def void(self, movement):
        timed(self.clerk, "POST", f"{self.path}/movements/{movement}/void", {"reason": "A slip"})


def enter_older(estates, bottles, are_fixed):
    for _ in range(estates):
        Estate(bottles, are_fixed)
    time.sleep(75)


def check_fixed_lists_beside_a_small_estate():
    enter_older(1, 120, are_fixed=True)
    Estate(100_000, is_fixed=True).check_fixed_lists(50_000)


def check_fixing_beside_large_fixed_estates():
    enter_older(5, 200_000, are_fixed=True)
    new, last = Estate(90_000, is_fixed=True), {"bottles": list(range(80_001, 90_001))}
    new.check_fixed_lists(45_000)
    assert timed(new.executor, "POST", f"{new.path}/heirs/{new.heirs[0]}/allotment", last)["fixed"] == 90_000
    assert timed(new.executor, "POST", f"{new.path}/allotment/releases", last)["fixed"] == 80_000


def check_movements_beside_millions_of_bottles():
    enter_older(13, 200_000, are_fixed=False)
    new, last = Estate(200_000, is_fixed=False), {"bottles": list(range(190_001, 200_001))}
    new.void(timed(new.clerk, "POST", f"{new.path}/sales", {**last, "proceeds_cents": 1})["id"])
    new.void(timed(new.clerk, "POST", f"{new.path}/handovers", {**last, "heir_id": new.heirs[0]})["id"])
    new.void(new.last_find)
    assert sum(wine["held"] for wine in timed(new.clerk, "GET", f"{new.path}/stock")["items"]) == 190_000


CHECKS = {
    "lists": check_fixed_lists_beside_a_small_estate,
    "fixing": check_fixing_beside_large_fixed_estates,
    "movements": check_movements_beside_millions_of_bottles,
}

names = sys.argv[1:] or CHECKS
if any(name not in CHECKS for name in names):
    sys.exit(f"the checks are {', '.join(CHECKS)}")

# Each check has a schema of its own, so that it starts with no other estate.
for name in names:
    create_schema(name)
    with client.serving(name):
        CHECKS[name]()
