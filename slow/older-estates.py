#!/usr/bin/env python3
"""Times a new, large estate beside older ones, which Postgres has had time to analyze by itself.

It takes some minutes, and needs psql, the built server in PROGRAM, a free port in PORT, and an empty
database in DATABASE_URL. Its arguments are the cases to run, which are otherwise all three.
"""
import contextlib
import http.client
import json
import os
import subprocess
import sys
import time

MOST_SECONDS = 3
ADMIN = "the admin's token for this script"


def call(token, method, path, body=None):
    with contextlib.closing(http.client.HTTPConnection("127.0.0.1", int(os.environ["PORT"]), timeout=60)) as link:
        link.request(method, path, body and json.dumps(body), {"authorization": f"Bearer {token}"})
        reply = link.getresponse()
        text = reply.read()
    assert reply.status < 300, (path, reply.status, text)
    return json.loads(text) if text else None


def timed(token, method, path, body=None):
    began = time.monotonic()
    reply = call(token, method, path, body)
    seconds = time.monotonic() - began
    print(f"{seconds:6.2f} s  {method} {path}", flush=True)
    assert seconds < MOST_SECONDS, (path, seconds)
    return reply


class Estate:
    """Ann and Bo have equal shares, and each wine is found as up to 1,000 cases of 10."""

    def __init__(self, bottles, is_fixed):
        self.path = "/estates/%d" % call(ADMIN, "POST", "/estates", {"name": "A great house"})["id"]
        self.executor, self.clerk = self.appoint("executor"), self.appoint("clerk")
        self.heirs = [
            call(self.executor, "POST", f"{self.path}/heirs", {"name": name, "share": 1})["id"]
            for name in ("Ann", "Bo")
        ]
        for found in range(0, bottles, 10_000):
            wine = call(self.clerk, "POST", f"{self.path}/wines", {"name": f"Wine {found}"})["id"]
            call(self.executor, "PUT", f"{self.path}/wines/{wine}/valuation", {"value_cents": 1000})
            cases = [10] * min(1000, (bottles - found) // 10)
            self.last_find = call(self.clerk, "POST", f"{self.path}/finds", {"wine_id": wine, "cases": cases})["id"]
        if is_fixed:
            assert call(self.executor, "POST", f"{self.path}/allotment")["fixed"] == bottles

    def appoint(self, part):
        account = call(ADMIN, "POST", "/accounts", {"name": part, "role": "member"})["id"]
        call(ADMIN, "PUT", f"{self.path}/members/{account}", {"part": part})
        return call(ADMIN, "POST", f"/accounts/{account}/token")["token"]

    def check_fixed_lists(self, bottles):
        for heir in self.heirs:
            collection = timed(self.executor, "GET", f"{self.path}/heirs/{heir}/collection")
            assert sum(len(line["bottles"]) for line in collection["to_collect"]) == bottles
            assert all(line["fixed"] for line in collection["to_collect"])
            assert collection["account"]["payment_cents"] == 0

    def void(self, movement):
        timed(self.clerk, "POST", f"{self.path}/movements/{movement}/void", {"reason": "A slip"})


def enter_older(estates, bottles, are_fixed):
    for _ in range(estates):
        Estate(bottles, are_fixed)
    time.sleep(75)


def case_1():
    enter_older(1, 120, are_fixed=True)
    Estate(100_000, is_fixed=True).check_fixed_lists(50_000)


def case_2():
    enter_older(5, 200_000, are_fixed=True)
    new, last = Estate(90_000, is_fixed=True), {"bottles": list(range(80_001, 90_001))}
    new.check_fixed_lists(45_000)
    assert timed(new.executor, "POST", f"{new.path}/heirs/{new.heirs[0]}/allotment", last)["fixed"] == 90_000
    assert timed(new.executor, "POST", f"{new.path}/allotment/releases", last)["fixed"] == 80_000


def case_3():
    enter_older(13, 200_000, are_fixed=False)
    new, last = Estate(200_000, is_fixed=False), {"bottles": list(range(190_001, 200_001))}
    new.void(timed(new.clerk, "POST", f"{new.path}/sales", {**last, "proceeds_cents": 1})["id"])
    new.void(timed(new.clerk, "POST", f"{new.path}/handovers", {**last, "heir_id": new.heirs[0]})["id"])
    new.void(new.last_find)
    assert sum(wine["held"] for wine in timed(new.clerk, "GET", f"{new.path}/stock")["items"]) == 190_000


def wait_for_server():
    for _ in range(300):
        with contextlib.suppress(OSError):
            return call(ADMIN, "GET", "/estates")
        time.sleep(0.1)
    sys.exit("the server didn't start")


# Each case has a schema of its own, so that it starts with no other estate.
for case in sys.argv[1:] or "123":
    url = os.environ["DATABASE_URL"]
    subprocess.run(["psql", "-qX", url, "-c", f"create schema case_{case}"], check=True)
    url += f"{'&' if '?' in url else '?'}schema=case_{case}"
    server = subprocess.Popen([os.environ["PROGRAM"]], env={**os.environ, "ADMIN_TOKEN": ADMIN, "DATABASE_URL": url})
    try:
        wait_for_server()
        {"1": case_1, "2": case_2, "3": case_3}[case]()
    finally:
        server.terminate()
        server.wait()
