#!/usr/bin/env -S python3 -B
# Runs the built program on the demo's 4,000 backers while some price questions fail.
import collections
import concurrent.futures
from decimal import Decimal

from harness import Campaign


class FailingCampaign(Campaign):
    """A question gets `status` if `fails` is true of its number, country and weight."""

    def __init__(self, status, fails):
        super().__init__()
        self.status, self.fails = status, fails

    def post(self, path, body):
        answer = super().post(path, body)
        return (self.status, {}) if self.fails(len(self.questions), *self.questions[-1]) else answer

    def counts(self):
        """Returns how many parcels are exact, and how many pledges are waiting."""
        assert len(self.sheet("parcels.csv")) == 4057 and not self.sheet("left-out.csv")
        return (
            sum(parcel["price"] == "exact" for parcel in self.sheet("parcels.csv")),
            sum(row["status"] == "waiting" for row in self.sheet("balances.csv")),
        )

    def edges(self):
        """Returns the positions of the questions that were about no parcel."""
        parcels = {(parcel["country"], int(parcel["billable_grams"])) for parcel in self.sheet("parcels.csv")}
        return [at for at, question in enumerate(self.questions) if question not in parcels]


def edges_wait_for_an_outage_to_be_made_good():
    campaign = FailingCampaign(503, lambda number, country, grams: number <= 3)
    campaign.run("--daily-limit", "150", "--find-edges", exit_code=3)
    assert not campaign.edges() or campaign.counts() == (4057, 0)

    campaign.run("--daily-limit", "150", "--find-edges")
    assert campaign.counts() == (4057, 0)
    assert sum(Decimal(parcel["cost_high"]) for parcel in campaign.sheet("parcels.csv")) == Decimal("99599.40")
    edges = campaign.edges()
    assert edges and edges == list(range(edges[0], 150))


def edges_wait_for_a_country_that_fails():
    campaign = FailingCampaign(500, lambda number, country, grams: country == "JP")
    ran = campaign.run("--find-edges", exit_code=3)
    assert "for JP, " in ran.stderr and campaign.counts() == (3936, 119)
    assert collections.Counter(country for country, _ in campaign.questions)["JP"] <= 3
    assert not campaign.edges()


def only_the_failing_weights_wait(fails, counts):
    campaign = FailingCampaign(400, lambda number, country, grams: country == "US" and fails(grams))
    ran = campaign.run(exit_code=3)
    assert "for US, " in ran.stderr and campaign.counts() == counts
    assert max(collections.Counter(campaign.questions).values()) <= 3


def a_country_whose_heaviest_and_lightest_fail_is_given_up_on():
    campaign = FailingCampaign(400, lambda number, country, grams: country == "US" and grams in (11_980, 851))
    ran = campaign.run(exit_code=3)
    assert "for US, " in ran.stderr and campaign.counts() == (2062, 1954)
    assert [grams for country, grams in campaign.questions if country == "US"] == [11_980, 11_980, 851]


# The program pauses after each failure, so the cases run side by side.
with concurrent.futures.ThreadPoolExecutor() as pool:
    cases = [
        pool.submit(edges_wait_for_an_outage_to_be_made_good),
        pool.submit(edges_wait_for_a_country_that_fails),
        pool.submit(a_country_whose_heaviest_and_lightest_fail_is_given_up_on),
        pool.submit(only_the_failing_weights_wait, lambda grams: grams == 11_980, (4053, 4)),
        pool.submit(only_the_failing_weights_wait, lambda grams: grams == 851, (4049, 8)),
        pool.submit(only_the_failing_weights_wait, lambda grams: grams > 10_000, (4010, 47)),
    ]
    for case in cases:
        case.result()
