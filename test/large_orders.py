#!/usr/bin/env -S python3 -B
# Runs the built program on very large orders. Each takes about a second at most, but would take
# minutes if the work of packing grew with the square of its size.
from harness import Campaign, demo

demo.ITEMS["card"] = (1, [40, 30, 1])


def is_packed_in_time(sku, extras, quantity):
    campaign = Campaign(backers=0)
    campaign.add_backer("shop", "Print and play", "US", paid=0)
    for _ in range(extras):
        campaign.add_extra("shop", sku, quantity)
    campaign.run(cpu_seconds=30)
    packed = sum(int(parcel["contents"].removesuffix(f" x {sku}")) for parcel in campaign.sheet("parcels.csv"))
    assert packed == extras * quantity


# Thousands to a box or only a few, and ordered all at once or a few at a time.
for sku in ("card", "game"):
    is_packed_in_time(sku, extras=40, quantity=10_000)
    is_packed_in_time(sku, extras=80_000, quantity=5)
