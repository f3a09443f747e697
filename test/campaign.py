#!/usr/bin/env python3
# Runs the built program, $PROGRAM, on the demo's 4,000 backers over real sockets, and checks its
# spreadsheets and summary against the orders and the carrier's hidden prices.
import collections
import csv
import math
import os
import pathlib
import re
import shutil
import subprocess
import sys
from decimal import Decimal

sys.dont_write_bytecode = True
sys.path.insert(0, str(pathlib.Path(__file__).resolve().parent.parent / "demo"))
import demo


def sheet(name):
    with open(f"shipping/{name}", newline="") as file:
        return list(csv.DictReader(file))


def real_price(country, grams):
    return Decimal(str(demo.real_price(country, grams)))


def assert_within(amount, row, column):
    low, high = row[f"{column}_low"], row[f"{column}_high"]
    assert Decimal(low) <= amount and (high == "" or amount <= Decimal(high)), (amount, row)


def payments(world):
    """Returns what was paid under each pledge id, whether or not there's such a pledge."""
    paid = collections.Counter({pledge["id"]: Decimal(str(pledge["shipping_paid"])) for pledge in world.pledges})
    for extra in world.extras:
        paid[extra["pledge"]] += Decimal(str(extra["shipping_paid"]))
    return paid


def figures(pledges, parcels, paid):
    """Returns the counts and amounts that a row about these pledges should have, from parcels.csv."""
    theirs = [parcel for pledge in pledges for parcel in parcels[pledge["id"]]]
    collected = sum(paid[pledge["id"]] for pledge in pledges)
    low = sum(Decimal(parcel["cost_low"]) for parcel in theirs)
    if any(parcel["cost_high"] == "" for parcel in theirs):
        return [len(pledges), len(theirs), collected, low, None, low - collected, None]
    high = sum(Decimal(parcel["cost_high"]) for parcel in theirs)
    return [len(pledges), len(theirs), collected, low, high, low - collected, high - collected]


def printed_span(low, high):
    if high is None:
        return f"at least {low:,.2f}"
    return f"{low:,.2f}" if low == high else f"{low:,.2f} to {high:,.2f}"


def check_totals(world, left_out, summary):
    """Every figure is just the sum of its parcels and payments, and every payment is somewhere."""
    paid = payments(world)
    assert sorted((row["pledge"], Decimal(row["collected"])) for row in sheet("left-out.csv")) == sorted(
        (id, paid[id]) for id in left_out
    )

    parcels = collections.defaultdict(list)
    for parcel in sheet("parcels.csv"):
        parcels[parcel["pledge"]].append(parcel)
    billed = [pledge for pledge in world.pledges if pledge["id"] not in left_out]

    columns = "pledges parcels collected cost_low cost_high shortfall_low shortfall_high".split()
    for row in sheet("shortfall.csv"):
        group = [pledge for pledge in billed if (pledge["reward"], pledge["country"]) == (row["reward"], row["country"])]
        assert [Decimal(row[column]) if row[column] else None for column in columns] == figures(group, parcels, paid), row

    for field in ("reward", "country"):
        groups = {"Total": billed}
        for pledge in billed:
            groups.setdefault(pledge[field], []).append(pledge)
        expected = []
        for label, group in groups.items():
            count, boxes, collected, *spans = figures(group, parcels, paid)
            expected.append(
                [label, f"{count:,}", f"{boxes:,}", f"{collected:,.2f}", printed_span(*spans[:2]), printed_span(*spans[2:])]
            )
        [table] = [section for section in summary.split("\n\n") if section.startswith(field.title())]
        assert sorted(re.split("  +", line) for line in table.splitlines()[1:]) == sorted(expected), table


def check_sheets(world, left_out, filler=0):
    """Returns how many parcels have only a range."""
    pledges = {pledge["id"]: pledge for pledge in world.pledges if pledge["id"] not in left_out}
    group_of = {id: (pledge["reward"], pledge["country"]) for id, pledge in pledges.items()}
    ordered, packed, shortfalls = collections.Counter(), collections.Counter(), collections.Counter()
    for id, pledge in pledges.items():
        ordered.update({(id, sku): count for sku, count in demo.REWARDS[pledge["reward"]].items()})
        shortfalls[group_of[id]] -= Decimal(str(pledge["shipping_paid"]))
    for extra in world.extras:
        if extra["pledge"] in left_out:
            continue
        ordered[extra["pledge"], extra["sku"]] += extra["quantity"]
        shortfalls[group_of[extra["pledge"]]] -= Decimal(str(extra["shipping_paid"]))

    parcels = sheet("parcels.csv")
    for parcel in parcels:
        grams, max_grams, inside = demo.BOXES[parcel["box"]]
        grams += filler
        for line in parcel["contents"].split("; "):
            count, sku = line.split(" x ")
            packed[parcel["pledge"], sku] += int(count)
            grams += int(count) * demo.ITEMS[sku][0]
        billable = max(grams, math.ceil(math.prod(side + 8 for side in inside) / 5000))
        assert int(parcel["grams"]) == grams <= max_grams and int(parcel["billable_grams"]) == billable, parcel

        price = real_price(pledges[parcel["pledge"]]["country"], billable)
        assert_within(price, parcel, "cost")
        assert (parcel["price"] == "exact") == (parcel["cost_low"] == parcel["cost_high"]), parcel
        shortfalls[group_of[parcel["pledge"]]] += price
    assert packed == ordered

    groups = sheet("shortfall.csv")
    assert sorted((row["reward"], row["country"]) for row in groups) == sorted(shortfalls)
    for row in groups:
        assert_within(shortfalls[row["reward"], row["country"]], row, "shortfall")

    for band in sheet("bands.csv"):
        for country in band["countries"].split():
            for end in ("from_grams", "to_grams"):
                assert real_price(country, int(band[end])) == Decimal(band["price"]), band

    return sum(parcel["price"] == "range" for parcel in parcels)


def run_afresh(world, exit_code=0, filler=0):
    """Returns the rows of parcels.csv and left-out.csv, from a run that has no saved quotes."""
    shutil.rmtree("shipping", ignore_errors=True)
    with demo.serving(world) as environment:
        command = [os.environ["PROGRAM"], *(["--filler", str(filler)] if filler else [])]
        assert subprocess.run(command, env=environment, stdout=subprocess.DEVNULL).returncode == exit_code
    parcels, left_out = sheet("parcels.csv"), sheet("left-out.csv")
    assert check_sheets(world, {row["pledge"] for row in left_out}, filler) == 0
    return parcels, left_out


def boxes_by_pledge(parcels):
    boxes = collections.defaultdict(list)
    for parcel in parcels:
        boxes[parcel["pledge"]].append((parcel["box"], parcel["contents"]))
    return boxes


world = demo.World()
world.add_extra("P0", "sleeves", 10_000)  # the largest quantity that's accepted
world.add_extra("P1", "game", 10_000)
for number in range(600):  # more extras for one backer than a page holds
    world.add_extra("P2", list(demo.ITEMS)[number % len(demo.ITEMS)], 1)
for games in range(1, 61):  # orders of one parcel, of two, and so on up to twelve
    world.pledges.append({"id": f"G{games}", "reward": "Print and play", "country": "NZ", "shipping_paid": games})
    world.add_extra(f"G{games}", "game", games)

with demo.serving(world) as environment:

    def run(*options, left_out=()):
        ran = subprocess.run([os.environ["PROGRAM"], *options], env=environment, stdout=subprocess.PIPE, text=True)
        assert ran.returncode == (1 if left_out else 0)
        check_totals(world, left_out, ran.stdout)
        return check_sheets(world, left_out)

    assert run("--daily-limit", "5") > 0 and len(world.questions) == 5
    assert run("--daily-limit", "40") > 0
    assert run() == 0 and len(world.questions) <= 300, "one day's questions should price every parcel"

    assert run("--find-edges", "--daily-limit", "1000") == 0
    bands = sheet("bands.csv")
    for band, heavier in zip(bands, bands[1:]):
        if band["zone"] == heavier["zone"]:
            assert int(band["to_grams"]) in demo.BAND_ENDS and int(heavier["from_grams"]) == int(band["to_grams"]) + 1

    spoiled = world.pledges[100:400]
    for pledge in spoiled[:100]:
        pledge["reward"] = "Withdrawn"
    for pledge in spoiled[100:200]:
        world.add_extra(pledge["id"], "hat", 1)
    for pledge in spoiled[200:]:
        pledge.update(reward="Base game", country="Germany")
    strays = {f"Gone{number}" for number in range(100)}
    for id in strays:
        world.add_extra(id, "dice", 1)
    assert run(left_out={pledge["id"] for pledge in spoiled} | strays) == 0

    assert len(set(world.questions)) == len(world.questions), "a question was asked twice"

parcels, _ = run_afresh(demo.World())
assert sum(Decimal(parcel["cost_high"]) for parcel in parcels) <= 101_000, "small things should go side by side"

filled, _ = run_afresh(demo.World(), filler=20)
assert len(filled) == 4057 and sum(Decimal(parcel["cost_high"]) for parcel in filled) == Decimal("99792.35")
assert sum(Decimal(row["shortfall_high"]) for row in sheet("shortfall.csv")) == Decimal("11293.35")

# Just the orders that the filler would take over a box's limit are packed differently.
for filler, count in [(20, 0), (100, 11)]:
    before, after = boxes_by_pledge(parcels), boxes_by_pledge(run_afresh(demo.World(), filler=filler)[0])
    over = {parcel["pledge"] for parcel in parcels if int(parcel["grams"]) + filler > demo.BOXES[parcel["box"]][1]}
    assert {pledge for pledge in before if before[pledge] != after[pledge]} == over and len(over) == count

heavy = [parcel for parcel in parcels if parcel["country"] == "US" and int(parcel["billable_grams"]) > 10_000]
lightest = min(int(parcel["billable_grams"]) for parcel in heavy)
world = demo.World()
world.heaviest_taken["US"] = 10_000
_, left_out = run_afresh(world, exit_code=1)
assert {row["pledge"] for row in left_out} == {parcel["pledge"] for parcel in heavy}
assert all(f" {lightest} g " in row["reason"] for row in left_out)

world = demo.World()
world.max_billable_grams = 8000
parcels, _ = run_afresh(world)
assert max(int(parcel["billable_grams"]) for parcel in parcels) <= 8000
