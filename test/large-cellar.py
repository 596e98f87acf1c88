#!/usr/bin/env python3
"""Runs the built server on an estate with the most bottles and heirs that the quotas allow.

A second estate has as many bottles of one wine, in cases of hundreds of sizes.
"""
import argparse
import concurrent.futures
import time

from client import Client

BOTTLES, HEIRS, MOST_MOVED = 200_000, 100, 10_000
REASONS = ("sold", "lost", "gift", "voided")
slowest = {}


def note_if_slowest(method, path, seconds):
    route = method + " " + "".join(c for c in path.split("?after=")[0] if not c.isdigit())
    slowest[route] = max(slowest.get(route, 0), seconds)


client = Client(note_if_slowest)
call = client.call


def fill_cellar(estate, executor, clerk, heirs, wines):
    """Returns the value of each bottle, by its number."""
    values, per_wine = {}, BOTTLES // wines
    for i in range(wines):
        wine = call(clerk, "POST", f"{estate}/wines", {"name": f"Wine {i}"})["id"]
        value = 1_000_000_000 - i * 49_999
        call(executor, "PUT", f"{estate}/wines/{wine}/valuation", {"value_cents": value})
        gift = {"bottles": per_wine // 3, "shrink_order": 1}
        call(executor, "PUT", f"{estate}/heirs/{heirs[i % HEIRS]}/gifts/{wine}", gift)

        # Cases of two make the most lots, and loose bottles the most choices.
        cases, loose = ([2] * (per_wine // 2), 0) if i % 2 else ([], per_wine)
        find = call(clerk, "POST", f"{estate}/finds", {"wine_id": wine, "cases": cases, "loose": loose})
        for number in find["loose"] + [n for case in find["cases"] for n in case["bottles"]]:
            values[number] = value

    call(clerk, "POST", f"{estate}/finds", {"wine_id": wine, "loose": 1}, status=409)
    return values


def read_pages(estate, clerk, listing):
    after = ""
    while after is not None:
        page = call(clerk, "GET", f"{estate}/{listing}?after={after}")
        yield from page["items"]
        after = page.get("next")


def read_list(estate, clerk, heir):
    """Returns the bottles to collect, and those that are withdrawn by their reason."""
    collection = call(clerk, "GET", f"{estate}/heirs/{heir}/collection")
    withdrawn = {reason: set() for reason in REASONS}
    for line in collection["withdrawn"]:
        withdrawn[line["reason"]].update(line["bottles"])
    return {number for line in collection["to_collect"] for number in line["bottles"]}, withdrawn


def record_largest_movements(estate, clerk, heir, found):
    """Returns the bottles that are still held, and those that this heir has collected."""
    sold, lost, collected = (list(range(first, BOTTLES + 1, BOTTLES // MOST_MOVED)) for first in (1, 2, 3))
    call(clerk, "POST", f"{estate}/sales", {"bottles": sold, "proceeds_cents": 1})
    loss = call(clerk, "POST", f"{estate}/losses", {"bottles": lost})["id"]
    call(clerk, "POST", f"{estate}/movements/{loss}/void", {"reason": "They turned up"})
    call(clerk, "POST", f"{estate}/handovers", {"bottles": collected, "heir_id": heir})
    return found - set(sold) - set(collected), collected


def check_accounts(estate, executor, clerk, values, held, collected):
    """The accounts agree with the bottles, and with the first and the last heirs' lists."""
    accounts = call(executor, "GET", f"{estate}/proposal")["accounts"]
    assert sum(account["payment_cents"] for account in accounts) == 0
    assert accounts[0]["collected_cents"] == sum(values[number] for number in collected)
    assert sum(account["to_collect_cents"] for account in accounts) == sum(values[n] for n in held)

    unlisted = set(held)
    for account in accounts[:2] + accounts[-2:]:
        collection = call(clerk, "GET", f"{estate}/heirs/{account['heir_id']}/collection")
        numbers = [number for line in collection["to_collect"] for number in line["bottles"]]
        assert collection["account"] == account and unlisted.issuperset(numbers)
        assert sum(values[number] for number in numbers) == account["to_collect_cents"]
        unlisted -= set(numbers)


def fix_lists_beside_clerks(estate, executor, clerk, numbers):
    """A clerk loses each of these bottles and voids that, while the executor fixes the lists."""
    def send(token, path, body=None):
        return Client(note_if_slowest, keeps_connection=False).call(token, "POST", f"{estate}/{path}", body)

    def lose(number):
        time.sleep(0.3)
        send(clerk, f"movements/{send(clerk, 'losses', {'bottles': [number]})['id']}/void", {"reason": "A slip"})

    with concurrent.futures.ThreadPoolExecutor() as pool:
        clerks = pool.map(lose, numbers)
        fixed = send(executor, "allotment")["fixed"]
        list(clerks)
    return fixed


def check_fixing(estate, executor, clerk, heirs, held):
    """Returns the bottles that are still held."""
    ann, bo = heirs[1], heirs[-1]
    proposal = call(executor, "GET", f"{estate}/proposal")
    anns, bos = (read_list(estate, clerk, heir)[0] for heir in (ann, bo))
    assert call(executor, "POST", f"{estate}/allotment")["fixed"] == len(held)
    assert call(executor, "GET", f"{estate}/proposal") == proposal

    call(clerk, "POST", f"{estate}/handovers", {"bottles": sorted(anns)[:MOST_MOVED], "heir_id": bo}, status=409)
    call(clerk, "POST", f"{estate}/handovers", {"bottles": sorted(anns)[:MOST_MOVED], "heir_id": ann})
    assert read_list(estate, clerk, bo)[0] == bos
    payments = [account["payment_cents"] for account in call(executor, "GET", f"{estate}/proposal")["accounts"]]
    assert payments == [account["payment_cents"] for account in proposal["accounts"]]
    return sorted(held - set(sorted(anns)[:MOST_MOVED]))


def check_refixing(estate, executor, clerk, heirs, held):
    """Bo is given everything, so the other heirs' gifts have to take their bottles from him."""
    bo = heirs[-1]
    for at in range(0, len(held), MOST_MOVED):
        call(executor, "POST", f"{estate}/heirs/{bo}/allotment", {"bottles": held[at:at + MOST_MOVED]})
    sold = held[-MOST_MOVED:]
    call(clerk, "POST", f"{estate}/sales", {"bottles": sold, "proceeds_cents": 1})
    bos, withdrawn = read_list(estate, clerk, bo)
    assert withdrawn["sold"] == set(sold) and sorted([*bos, *withdrawn["gift"], *sold]) == held
    taken = read_list(estate, clerk, heirs[2])[0]
    assert taken and taken <= withdrawn["gift"]

    # These are of as many wines as a handover can be.
    call(clerk, "POST", f"{estate}/handovers", {"bottles": sorted(bos)[::20], "heir_id": bo})
    call(clerk, "POST", f"{estate}/handovers", {"bottles": [min(taken)], "heir_id": heirs[2]})
    call(executor, "POST", f"{estate}/allotment/releases", {"bottles": sorted(bos)[1::20]})
    assert call(executor, "DELETE", f"{estate}/allotment")["fixed"] == 0
    still_held = len(held) - len(sold) - len(sorted(bos)[::20]) - 1
    assert 0 <= still_held - fix_lists_beside_clerks(estate, executor, clerk, sorted(bos)[1::20][:3]) <= 3


def check_taking_back(estate, executor, clerk):
    """Every valuation is taken back, once the held bottles are released."""
    wines = [wine["id"] for wine in read_pages(estate, clerk, "wines")]
    call(executor, "DELETE", f"{estate}/wines/{wines[0]}/valuation", status=409)
    call(executor, "DELETE", f"{estate}/allotment")
    for wine in wines:
        call(executor, "DELETE", f"{estate}/wines/{wine}/valuation")
    proposal = call(executor, "GET", f"{estate}/proposal")
    assert [wine["wine_id"] for wine in proposal["awaiting_valuation"]] == wines
    assert not any(value for account in proposal["accounts"] for key, value in account.items() if "cents" in key)
    assert read_list(estate, clerk, proposal["accounts"][-1]["heir_id"])[0] == set()


def check_voiding_everything(estate, clerk, bo):
    """The quota of voids has room to undo all of it."""
    bos = read_list(estate, clerk, bo)[0]
    for movement in reversed(list(read_pages(estate, clerk, "movements"))):
        if "voided_at" not in movement:
            call(clerk, "POST", f"{estate}/movements/{movement['id']}/void", {"reason": "Wrong estate"})
    assert call(clerk, "GET", f"{estate}/bottles")["items"] == []
    assert read_list(estate, clerk, bo)[1]["voided"] == bos


def check_largest_estate(wines, is_long):
    estate, executor, clerk = client.open_estate("A great house")
    heirs = [
        call(executor, "POST", f"{estate}/heirs", {"name": f"Heir {i}", "share": 1_000_000 - i})["id"]
        for i in range(HEIRS)
    ]
    values = fill_cellar(estate, executor, clerk, heirs, wines)
    assert len(values) == BOTTLES

    held, collected = record_largest_movements(estate, clerk, heirs[0], set(values))
    for listing in ("wines", "gifts", "stock", "bottles?state=handed_over", "movements"):
        call(clerk, "GET", f"{estate}/{listing}")
    check_accounts(estate, executor, clerk, values, held, collected)

    held = check_fixing(estate, executor, clerk, heirs, held)
    if is_long:
        check_refixing(estate, executor, clerk, heirs, held)
        check_taking_back(estate, executor, clerk)
    check_voiding_everything(estate, clerk, heirs[-1])


def check_many_sizes():
    """An odd gift from even cases is the search's worst: it tries every total, and then has to again."""
    estate, executor, clerk = client.open_estate("An odd house")
    ann, bo = (call(executor, "POST", f"{estate}/heirs", {"name": "Heir", "share": n})["id"] for n in (0, 1))
    wine = call(clerk, "POST", f"{estate}/wines", {"name": "Port"})["id"]
    sizes = list(range(2, 894, 2))
    for at in range(0, len(sizes), 10):
        call(clerk, "POST", f"{estate}/finds", {"wine_id": wine, "cases": sizes[at:at + 10]})
    call(clerk, "POST", f"{estate}/losses", {"bottles": [3, 4]})  # This opens case 2.

    for value in (100, 0):
        call(executor, "PUT", f"{estate}/wines/{wine}/valuation", {"value_cents": value})
        for bottles, split in [(190_000, set()), (190_001, {2})]:
            call(executor, "PUT", f"{estate}/heirs/{ann}/gifts/{wine}", {"bottles": bottles, "shrink_order": 1})
            lists = [call(clerk, "GET", f"{estate}/heirs/{heir}/collection")["to_collect"] for heir in (ann, bo)]
            assert sum(len(line["bottles"]) for line in lists[0]) == bottles
            assert set.intersection(*({line["case_number"] for line in lines} for lines in lists)) == split

    # A bottle of case 3 is promised, so the search first tries to do without that case.
    call(executor, "POST", f"{estate}/heirs/{bo}/allotment", {"bottles": [7]})
    for bottles, takes_from_it in [(sum(sizes) - 8, False), (sum(sizes) - 3, True)]:
        call(executor, "PUT", f"{estate}/heirs/{ann}/gifts/{wine}", {"bottles": bottles, "shrink_order": 1})
        assert (8 in read_list(estate, clerk, ann)[0]) == takes_from_it
    call(executor, "PUT", f"{estate}/heirs/{ann}/gifts/{wine}", {"bottles": 190_001, "shrink_order": 1})
    call(executor, "DELETE", f"{estate}/allotment")

    # Only the last bottle is fixed, so taking the valuation back has to look at all of them.
    last = [sum(sizes)]
    call(executor, "POST", f"{estate}/heirs/{bo}/allotment", {"bottles": last})
    call(executor, "DELETE", f"{estate}/wines/{wine}/valuation", status=409)
    loss = call(clerk, "POST", f"{estate}/losses", {"bottles": last})["id"]
    call(executor, "DELETE", f"{estate}/wines/{wine}/valuation")
    assert read_list(estate, clerk, bo) == (set(), {reason: set() for reason in REASONS})
    call(clerk, "POST", f"{estate}/movements/{loss}/void", {"reason": "It turned up"})
    call(clerk, "POST", f"{estate}/handovers", {"bottles": last, "heir_id": ann}, status=409)


parser = argparse.ArgumentParser(description=__doc__)
parser.add_argument("--wines", type=int, default=20, help="how many, each with a gift; it has to divide 200,000")
parser.add_argument(
    "--long", action="store_true",
    help="also fix every bottle twice more, and take back every valuation, which is too slow for the gate",
)
options = parser.parse_args()

try:
    with client.serving():
        check_largest_estate(options.wines, options.long)
        check_many_sizes()
finally:
    for route, seconds in slowest.items():
        print(f"{seconds:6.2f} s  {route}")
