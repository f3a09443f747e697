#!/usr/bin/env python3
# Runs the built program, $PROGRAM, on the demo's 4,000 backers over real sockets, and checks its
# spreadsheets against the orders and the carrier's hidden prices.
import collections
import csv
import math
import os
import pathlib
import subprocess
import sys
from decimal import Decimal

sys.dont_write_bytecode = True
sys.path.insert(0, str(pathlib.Path(__file__).resolve().parent.parent / "demo"))
import demo


def sheet(name):
    with open(f"shipping/{name}", newline="") as file:
        return list(csv.DictReader(file))


def real_price(country, grams):
    return Decimal(str(demo.real_price(country, grams)))


def assert_within(amount, row, column):
    low, high = row[f"{column}_low"], row[f"{column}_high"]
    assert Decimal(low) <= amount and (high == "" or amount <= Decimal(high)), (amount, row)


def check_sheets(world):
    """Returns how many parcels have only a range."""
    pledges = {pledge["id"]: pledge for pledge in world.pledges}
    group_of = {id: (pledge["reward"], pledge["country"]) for id, pledge in pledges.items()}
    ordered, packed, shortfalls = collections.Counter(), collections.Counter(), collections.Counter()
    for id, pledge in pledges.items():
        ordered.update({(id, sku): count for sku, count in demo.REWARDS[pledge["reward"]].items()})
        shortfalls[group_of[id]] -= Decimal(str(pledge["shipping_paid"]))
    for extra in world.extras:
        ordered[extra["pledge"], extra["sku"]] += extra["quantity"]
        shortfalls[group_of[extra["pledge"]]] -= Decimal(str(extra["shipping_paid"]))

    parcels = sheet("parcels.csv")
    for parcel in parcels:
        grams, max_grams, inside = demo.BOXES[parcel["box"]]
        for line in parcel["contents"].split("; "):
            count, sku = line.split(" x ")
            packed[parcel["pledge"], sku] += int(count)
            grams += int(count) * demo.ITEMS[sku][0]
        billable = max(grams, math.ceil(math.prod(side + 8 for side in inside) / 5000))
        assert int(parcel["grams"]) == grams <= max_grams and int(parcel["billable_grams"]) == billable, parcel

        price = real_price(pledges[parcel["pledge"]]["country"], billable)
        assert_within(price, parcel, "cost")
        assert (parcel["price"] == "exact") == (parcel["cost_low"] == parcel["cost_high"]), parcel
        shortfalls[group_of[parcel["pledge"]]] += price
    assert packed == ordered

    groups = sheet("shortfall.csv")
    assert sorted((row["reward"], row["country"]) for row in groups) == sorted(shortfalls)
    for row in groups:
        assert_within(shortfalls[row["reward"], row["country"]], row, "shortfall")

    for band in sheet("bands.csv"):
        for country in band["countries"].split():
            for end in ("from_grams", "to_grams"):
                assert real_price(country, int(band[end])) == Decimal(band["price"]), band

    return sum(parcel["price"] == "range" for parcel in parcels)


world = demo.World()
world.add_extra("P0", "sleeves", 10_000)  # the largest quantity that's accepted
world.add_extra("P1", "game", 10_000)

with demo.serving(world) as environment:

    def run(*options):
        subprocess.run([os.environ["PROGRAM"], *options], env=environment, check=True, stdout=subprocess.DEVNULL)
        return check_sheets(world)

    assert run("--daily-limit", "5") > 0 and len(world.questions) == 5
    assert run("--daily-limit", "40") > 0
    assert run() == 0 and len(world.questions) <= 300, "one day's questions should price every parcel"

    assert run("--find-edges", "--daily-limit", "1000") == 0
    bands = sheet("bands.csv")
    for band, heavier in zip(bands, bands[1:]):
        if band["zone"] == heavier["zone"]:
            assert int(band["to_grams"]) in demo.BAND_ENDS and int(heavier["from_grams"]) == int(band["to_grams"]) + 1

    assert len(set(world.questions)) == len(world.questions), "a question was asked twice"
