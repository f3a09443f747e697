#!/usr/bin/env python3
# Runs the built program, $PROGRAM, on very large orders. Each takes about a second at most, but
# would take minutes if the work of packing grew with the square of its size.
import csv
import pathlib
import subprocess
import sys

sys.dont_write_bytecode = True
sys.path.insert(0, str(pathlib.Path(__file__).resolve().parent.parent / "demo"))
import demo

demo.ITEMS["card"] = (1, [40, 30, 1])


def check(sku, extras, quantity):
    world = demo.World(backers=0)
    world.pledges.append({"id": "shop", "reward": "Print and play", "country": "US", "shipping_paid": 0})
    for _ in range(extras):
        world.add_extra("shop", sku, quantity)
    with demo.serving(world) as environment:
        limited = 'ulimit -t 30 && exec "$PROGRAM"'  # seconds of processor time
        subprocess.run(limited, shell=True, env=environment, stdout=subprocess.DEVNULL, check=True)
    with open("shipping/parcels.csv", newline="") as file:
        packed = sum(int(parcel["contents"].removesuffix(f" x {sku}")) for parcel in csv.DictReader(file))
    assert packed == extras * quantity


# Thousands to a box or only a few, and ordered all at once or a few at a time.
for sku in ("card", "game"):
    check(sku, extras=40, quantity=10_000)
    check(sku, extras=80_000, quantity=5)
