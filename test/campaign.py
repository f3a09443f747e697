#!/usr/bin/env -S python3 -B
# Runs the built program on the demo's 4,000 backers, and checks its spreadsheets and summary against
# the orders and the carrier's hidden prices.
import collections
import functools
import math
from decimal import Decimal

from harness import Campaign, demo, money, real_price, table


def assert_within(amount, row, column):
    low, high = row[f"{column}_low"], row[f"{column}_high"]
    assert Decimal(low) <= amount and (high == "" or amount <= Decimal(high)), (amount, row)


def payments(campaign):
    """Returns what was paid under each pledge id, whether or not there's such a pledge."""
    paid = collections.Counter({pledge["id"]: money(pledge["shipping_paid"]) for pledge in campaign.pledges})
    for extra in campaign.extras:
        paid[extra["pledge"]] += money(extra["shipping_paid"])
    return paid


def figures(pledges, parcels, paid):
    """Returns the counts and amounts that a row about these pledges should have, from parcels.csv."""
    theirs = [parcel for pledge in pledges for parcel in parcels[pledge["id"]]]
    collected = sum(paid[pledge["id"]] for pledge in pledges)
    low = sum(Decimal(parcel["cost_low"]) for parcel in theirs)
    if any(parcel["cost_high"] == "" for parcel in theirs):
        return [len(pledges), len(theirs), collected, low, None, low - collected, None]
    high = sum(Decimal(parcel["cost_high"]) for parcel in theirs)
    return [len(pledges), len(theirs), collected, low, high, low - collected, high - collected]


def printed_span(low, high):
    if high is None:
        return f"at least {low:,.2f}"
    return f"{low:,.2f}" if low == high else f"{low:,.2f} to {high:,.2f}"


def check_totals(campaign, left_out, ran):
    """Every figure is just the sum of its parcels and payments, and every payment is somewhere."""
    paid = payments(campaign)
    assert sorted((row["pledge"], Decimal(row["collected"])) for row in campaign.sheet("left-out.csv")) == sorted(
        (id, paid[id]) for id in left_out
    )

    parcels = collections.defaultdict(list)
    for parcel in campaign.sheet("parcels.csv"):
        parcels[parcel["pledge"]].append(parcel)
    billed = [pledge for pledge in campaign.pledges if pledge["id"] not in left_out]

    columns = "pledges parcels collected cost_low cost_high shortfall_low shortfall_high".split()
    for row in campaign.sheet("shortfall.csv"):
        group = [pledge for pledge in billed if (pledge["reward"], pledge["country"]) == (row["reward"], row["country"])]
        assert [Decimal(row[column]) if row[column] else None for column in columns] == figures(group, parcels, paid), row

    for field in ("reward", "country"):
        groups = {"Total": billed}
        for pledge in billed:
            groups.setdefault(pledge[field], []).append(pledge)
        expected = []
        for label, group in groups.items():
            count, boxes, collected, *spans = figures(group, parcels, paid)
            expected.append(
                [label, f"{count:,}", f"{boxes:,}", f"{collected:,.2f}", printed_span(*spans[:2]), printed_span(*spans[2:])]
            )
        assert sorted(table(ran, field.title())) == sorted(expected), ran.stdout


def check_sheets(campaign, left_out, filler):
    """Returns how many parcels have only a range."""
    pledges = {pledge["id"]: pledge for pledge in campaign.pledges if pledge["id"] not in left_out}
    group_of = {id: (pledge["reward"], pledge["country"]) for id, pledge in pledges.items()}
    ordered, packed, shortfalls = collections.Counter(), collections.Counter(), collections.Counter()
    for id, pledge in pledges.items():
        ordered.update({(id, sku): count for sku, count in demo.REWARDS[pledge["reward"]].items()})
        shortfalls[group_of[id]] -= money(pledge["shipping_paid"])
    for extra in campaign.extras:
        if extra["pledge"] in left_out:
            continue
        ordered[extra["pledge"], extra["sku"]] += extra["quantity"]
        shortfalls[group_of[extra["pledge"]]] -= money(extra["shipping_paid"])

    parcels = campaign.sheet("parcels.csv")
    for parcel in parcels:
        grams, max_grams, inside = demo.BOXES[parcel["box"]]
        grams += filler
        for line in parcel["contents"].split("; "):
            count, sku = line.split(" x ")
            packed[parcel["pledge"], sku] += int(count)
            grams += int(count) * demo.ITEMS[sku][0]
        billable = max(grams, math.ceil(math.prod(side + 8 for side in inside) / 5000))
        assert int(parcel["grams"]) == grams <= max_grams and int(parcel["billable_grams"]) == billable, parcel

        price = real_price(pledges[parcel["pledge"]]["country"], billable)
        assert_within(price, parcel, "cost")
        assert (parcel["price"] == "exact") == (parcel["cost_low"] == parcel["cost_high"]), parcel
        shortfalls[group_of[parcel["pledge"]]] += price
    assert packed == ordered

    groups = campaign.sheet("shortfall.csv")
    assert sorted((row["reward"], row["country"]) for row in groups) == sorted(shortfalls)
    for row in groups:
        assert_within(shortfalls[row["reward"], row["country"]], row, "shortfall")

    for band in campaign.sheet("bands.csv"):
        for country in band["countries"].split():
            for end in ("from_grams", "to_grams"):
                assert real_price(country, band[end]) == Decimal(band["price"]), band

    return sum(parcel["price"] == "range" for parcel in parcels)


def check_run(campaign, *options, left_out=(), filler=0):
    """Runs it, and checks all that it reports. Returns how many parcels have only a range."""
    with_filler = ["--filler", str(filler)] if filler else []
    ran = campaign.run(*options, *with_filler, exit_code=1 if left_out else 0)
    check_totals(campaign, left_out, ran)
    assert len(set(campaign.questions)) == len(campaign.questions), "a question was asked twice"
    return check_sheets(campaign, left_out, filler)


@functools.cache
def priced_demo(filler=0):
    """Returns the demo after one run. The cases share it, so they mustn't change it."""
    campaign = Campaign()
    assert check_run(campaign, filler=filler) == 0
    return campaign


def with_large_orders():
    campaign = Campaign()
    campaign.add_extra("P0", "sleeves", 10_000)  # the largest quantity that's accepted
    campaign.add_extra("P1", "game", 10_000)
    for number in range(600):  # more extras for one backer than a page holds
        campaign.add_extra("P2", list(demo.ITEMS)[number % len(demo.ITEMS)], 1)
    for games in range(1, 61):  # orders of one parcel, of two, and so on up to twelve
        campaign.add_backer(f"G{games}", "Print and play", "NZ", paid=games)
        campaign.add_extra(f"G{games}", "game", games)
    return campaign


def total(rows, column):
    return sum(Decimal(row[column]) for row in rows)


def boxes_by_pledge(campaign):
    boxes = collections.defaultdict(list)
    for parcel in campaign.sheet("parcels.csv"):
        boxes[parcel["pledge"]].append((parcel["box"], parcel["contents"]))
    return boxes


def ranges_narrow_until_one_day_has_priced_every_parcel():
    campaign = with_large_orders()
    assert check_run(campaign, "--daily-limit", "5") > 0 and len(campaign.questions) == 5
    assert check_run(campaign, "--daily-limit", "40") > 0
    assert check_run(campaign) == 0 and len(campaign.questions) <= 300


def spare_questions_find_where_each_band_ends():
    campaign = with_large_orders()
    campaign.run()
    assert check_run(campaign, "--find-edges", "--daily-limit", "1000") == 0
    bands = campaign.sheet("bands.csv")
    for band, heavier in zip(bands, bands[1:]):
        if band["zone"] == heavier["zone"]:
            assert int(band["to_grams"]) in demo.BAND_ENDS and int(heavier["from_grams"]) == int(band["to_grams"]) + 1


def spoiled_pledges_and_stray_extras_are_left_out_with_their_payments():
    campaign = with_large_orders()
    campaign.run("--find-edges", "--daily-limit", "1000")
    spoiled = campaign.pledges[100:400]
    for pledge in spoiled[:100]:
        pledge["reward"] = "Withdrawn"
    for pledge in spoiled[100:200]:
        campaign.add_extra(pledge["id"], "hat", 1)
    for pledge in spoiled[200:]:
        pledge.update(reward="Base game", country="Germany")
    strays = {f"Gone{number}" for number in range(100)}
    for id in strays:
        campaign.add_extra(id, "dice", 1)
    assert check_run(campaign, left_out={pledge["id"] for pledge in spoiled} | strays) == 0


def small_things_go_side_by_side():
    assert total(priced_demo().sheet("parcels.csv"), "cost_high") <= 101_000


def a_little_filler_raises_the_cost():
    campaign = priced_demo(filler=20)
    parcels = campaign.sheet("parcels.csv")
    assert len(parcels) == 4057 and total(parcels, "cost_high") == Decimal("99792.35")
    assert total(campaign.sheet("shortfall.csv"), "shortfall_high") == Decimal("11293.35")


def filler_repacks_just_the_orders_that_it_takes_over_a_limit(filler, count):
    before, after = boxes_by_pledge(priced_demo()), boxes_by_pledge(priced_demo(filler=filler))
    parcels = priced_demo().sheet("parcels.csv")
    over = {parcel["pledge"] for parcel in parcels if int(parcel["grams"]) + filler > demo.BOXES[parcel["box"]][1]}
    assert {pledge for pledge in before if before[pledge] != after[pledge]} == over and len(over) == count


def a_refusal_leaves_out_just_the_pledges_with_a_parcel_that_heavy():
    parcels = priced_demo().sheet("parcels.csv")
    heavy = [parcel for parcel in parcels if parcel["country"] == "US" and int(parcel["billable_grams"]) > 10_000]
    lightest = min(int(parcel["billable_grams"]) for parcel in heavy)
    campaign = Campaign()
    campaign.heaviest_taken["US"] = 10_000
    assert check_run(campaign, left_out={parcel["pledge"] for parcel in heavy}) == 0
    assert all(f" {lightest} g " in row["reason"] for row in campaign.sheet("left-out.csv"))


def every_order_is_packed_within_a_lower_limit():
    campaign = Campaign()
    campaign.max_billable_grams = 8000
    assert check_run(campaign) == 0
    assert max(int(parcel["billable_grams"]) for parcel in campaign.sheet("parcels.csv")) <= 8000


ranges_narrow_until_one_day_has_priced_every_parcel()
spare_questions_find_where_each_band_ends()
spoiled_pledges_and_stray_extras_are_left_out_with_their_payments()
small_things_go_side_by_side()
a_little_filler_raises_the_cost()
filler_repacks_just_the_orders_that_it_takes_over_a_limit(filler=20, count=0)
filler_repacks_just_the_orders_that_it_takes_over_a_limit(filler=100, count=11)
a_refusal_leaves_out_just_the_pledges_with_a_parcel_that_heavy()
every_order_is_packed_within_a_lower_limit()
