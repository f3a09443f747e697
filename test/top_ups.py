#!/usr/bin/env python3
# Runs the built program, $PROGRAM, with --collect on the demo's 4,000 backers over real sockets.
import collections
import concurrent.futures
import csv
import os
import pathlib
import re
import subprocess
import sys
from decimal import Decimal

sys.dont_write_bytecode = True
sys.path.insert(0, str(pathlib.Path(__file__).resolve().parent.parent / "demo"))
import demo


def run(*options):
    """Returns the summary's table by status, as pledges, collected and shortfall, and its last line."""
    printed = subprocess.run([os.environ["PROGRAM"], *options], env=environment, stdout=subprocess.PIPE, text=True, check=True)
    *_, table, last = printed.stdout.split("\n\n")
    rows = [re.split("  +", line) for line in table.splitlines()[1:]]
    return {status: (pledges, collected, shortfall) for status, pledges, _, collected, _, shortfall in rows}, last.strip()


def sheet(name):
    with open(f"shipping/{name}", newline="") as file:
        return list(csv.DictReader(file))


def real_shortfalls():
    """Returns each pledge's, from the carrier's hidden prices and the pledge server's own records."""
    short = {pledge["id"]: Decimal(0) for pledge in world.pledges}
    for parcel in sheet("parcels.csv"):
        short[parcel["pledge"]] += Decimal(str(demo.real_price(parcel["country"], int(parcel["billable_grams"]))))
    for record in world.pledges + world.extras:
        short[record.get("pledge", record["id"])] -= Decimal(str(record["shipping_paid"]))
    for pledge, amounts in top_ups("paid").items():
        short[pledge] -= sum(amounts)
    return short


def top_ups(status):
    amounts = collections.defaultdict(list)
    for top_up in world.top_ups.values():
        if top_up["status"] == status:
            amounts[top_up["pledge"]].append(Decimal(str(top_up["amount"])))
    return amounts


def check_asked(minimum):
    """Each pledge that owes has one open top-up, for its shortfall, and no other pledge has any."""
    due = {pledge: short if short >= minimum else 0 for pledge, short in real_shortfalls().items()}
    assert top_ups("open") == {pledge: [amount] for pledge, amount in due.items() if amount}
    assert [(row["pledge"], Decimal(row["due"])) for row in sheet("balances.csv")] == list(due.items())


world = demo.World()
with demo.serving(world) as environment:
    statuses, last = run()
    assert {status: (pledges, shortfall) for status, (pledges, _, shortfall) in statuses.items()} == {
        "owes": ("1,787", "15,207.70"),
        "forgiven": ("370", "200.00"),
        "even": ("100", "0.00"),
        "overpaid": ("1,743", "-4,307.30"),
        "Total": ("4,000", "11,100.40"),
    }
    assert last == "With --collect, it would open 1,787 top-ups for 15,207.70, and cancel 0."
    assert len(world.questions) <= 130 and not world.top_ups

    with concurrent.futures.ThreadPoolExecutor() as pool:
        list(pool.map(lambda folder: run("--collect", "--minimum", "0", "--dir", folder), ["shipping", "other"]))
    check_asked(minimum=0)
    assert len(world.top_ups) == 1787 + 370

    assert run("--collect")[1] == "Opened 0 top-ups for 0.00, and cancelled 370."
    check_asked(minimum=1)

    for top_up in world.top_ups.values():
        if top_up["status"] == "open":
            top_up["status"] = "paid"
    statuses, last = run("--collect")
    assert "owes" not in statuses and statuses["Total"] == ("4,000", "103,706.70", "-4,107.30")
    assert last == "Opened 0 top-ups for 0.00, and cancelled 0."

    for pledge in world.pledges[::10]:
        world.add_extra(pledge["id"], "game", 1)
    run("--collect")
    check_asked(minimum=1)

    run("--collect", "--filler", "100")
    check_asked(minimum=1)
    assert run("--collect", "--filler", "100")[1] == "Opened 0 top-ups for 0.00, and cancelled 0."
