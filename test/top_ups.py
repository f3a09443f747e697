#!/usr/bin/env -S python3 -B
# Runs the built program with --collect on the demo's 4,000 backers.
import collections
import concurrent.futures
from decimal import Decimal

from harness import Campaign, money, real_price, table

NOTHING_DONE = "Opened 0 top-ups for 0.00, and cancelled 0."


def statuses(ran):
    """Returns the summary's table by status, as pledges, collected and shortfall."""
    return {status: (pledges, collected, shortfall) for status, pledges, _, collected, _, shortfall in table(ran, "Status")}


def last_line(ran):
    return ran.stdout.splitlines()[-1]


def top_ups(campaign, status):
    amounts = collections.defaultdict(list)
    for top_up in campaign.top_ups.values():
        if top_up["status"] == status:
            amounts[top_up["pledge"]].append(money(top_up["amount"]))
    return amounts


def real_shortfalls(campaign):
    """Returns each pledge's, from the carrier's hidden prices and the pledge server's own records."""
    short = {pledge["id"]: Decimal(0) for pledge in campaign.pledges}
    for parcel in campaign.sheet("parcels.csv"):
        short[parcel["pledge"]] += real_price(parcel["country"], parcel["billable_grams"])
    for record in campaign.pledges + campaign.extras:
        short[record.get("pledge", record["id"])] -= money(record["shipping_paid"])
    for pledge, amounts in top_ups(campaign, "paid").items():
        short[pledge] -= sum(amounts)
    return short


def check_asked(campaign, minimum):
    """Each pledge that owes has one open top-up, for its shortfall, and no other pledge has any."""
    due = {pledge: short if short >= minimum else 0 for pledge, short in real_shortfalls(campaign).items()}
    assert top_ups(campaign, "open") == {pledge: [amount] for pledge, amount in due.items() if amount}
    assert [(row["pledge"], Decimal(row["due"])) for row in campaign.sheet("balances.csv")] == list(due.items())


def a_plain_run_only_says_what_it_would_collect(campaign):
    ran = campaign.run()
    assert {status: (pledges, shortfall) for status, (pledges, _, shortfall) in statuses(ran).items()} == {
        "owes": ("1,787", "15,207.70"),
        "forgiven": ("370", "200.00"),
        "even": ("100", "0.00"),
        "overpaid": ("1,743", "-4,307.30"),
        "Total": ("4,000", "11,100.40"),
    }
    assert last_line(ran) == "With --collect, it would open 1,787 top-ups for 15,207.70, and cancel 0."
    assert len(campaign.questions) <= 130 and not campaign.top_ups


def two_folders_at_once_ask_each_backer_once(campaign):
    with concurrent.futures.ThreadPoolExecutor() as pool:
        list(pool.map(lambda folder: campaign.run("--collect", "--minimum", "0", folder=folder), [campaign.folder, "other"]))
    check_asked(campaign, minimum=0)
    assert len(campaign.top_ups) == 1787 + 370


def a_higher_minimum_cancels_what_it_forgives(campaign):
    assert last_line(campaign.run("--collect")) == "Opened 0 top-ups for 0.00, and cancelled 370."
    check_asked(campaign, minimum=1)


def nobody_owes_once_every_top_up_is_paid(campaign):
    for top_up in campaign.top_ups.values():
        if top_up["status"] == "open":
            top_up["status"] = "paid"
    ran = campaign.run("--collect")
    assert "owes" not in statuses(ran) and statuses(ran)["Total"] == ("4,000", "103,706.70", "-4,107.30")
    assert last_line(ran) == NOTHING_DONE


def backers_who_add_a_game_are_asked_for_the_difference(campaign):
    for pledge in campaign.pledges[::10]:
        campaign.add_extra(pledge["id"], "game", 1)
    campaign.run("--collect")
    check_asked(campaign, minimum=1)


def filler_changes_the_top_ups_once(campaign):
    campaign.run("--collect", "--filler", "100")
    check_asked(campaign, minimum=1)
    assert last_line(campaign.run("--collect", "--filler", "100")) == NOTHING_DONE


def follow_one_campaign():
    """Each step starts from the top-ups that the last one left."""
    campaign = Campaign()
    a_plain_run_only_says_what_it_would_collect(campaign)
    two_folders_at_once_ask_each_backer_once(campaign)
    a_higher_minimum_cancels_what_it_forgives(campaign)
    nobody_owes_once_every_top_up_is_paid(campaign)
    backers_who_add_a_game_are_asked_for_the_difference(campaign)
    filler_changes_the_top_ups_once(campaign)


follow_one_campaign()
