"""Runs shiptable against a made-up campaign and carrier: python3 demo/demo.py PROGRAM [OPTION...]"""
import bisect
import contextlib
import http.server
import json
import os
import random
import re
import subprocess
import sys
import threading
import urllib.parse

ITEMS = {  # grams, and sides in millimeters
    "game": (2150, [295, 295, 72]),
    "expansion": (780, [295, 210, 45]),
    "miniatures": (1240, [295, 295, 110]),
    "coins": (430, [110, 80, 30]),
    "dice": (65, [70, 50, 20]),
    "sleeves": (48, [95, 70, 12]),
    "artbook": (910, [280, 220, 18]),
}
REWARDS = {
    "Print and play": {},
    "Base game": {"game": 1},
    "Deluxe": {"game": 1, "expansion": 1, "coins": 1},
    "All in": {"game": 1, "expansion": 1, "miniatures": 1, "coins": 1, "artbook": 1},
    "Retailer": {"game": 6},
}
BOXES = {  # empty grams, most grams, and inside in millimeters
    "mailer": (60, 1500, [300, 230, 50]),
    "single": (280, 5000, [305, 305, 100]),
    "double": (450, 9000, [305, 305, 260]),
    "case": (800, 12000, [460, 310, 310]),
}
ZONES = {  # countries, the first band's price, and each further band's
    "Domestic": ("US", 7.00, 0.90),
    "Americas": ("CA MX BR", 12.00, 2.10),
    "Europe": ("GB DE FR ES IT NL SE PL", 11.00, 1.75),
    "Pacific": ("AU NZ JP SG", 16.00, 3.40),
}
ZONE_OF = {country: zone for zone, (countries, _, _) in ZONES.items() for country in countries.split()}
BAND_ENDS = [250, 500, 1000, 1500, 2000, 2500, 3000, 3500, 4000, 5000, 6000, 7000, 8000, 10000, 12000]
PAGE_SIZE = 500


def real_price(country, grams):
    _, first, further = ZONES[ZONE_OF[country]]
    return round(first + further * bisect.bisect_left(BAND_ENDS, grams), 2)


class World:
    def __init__(self, backers=4000):
        rng = random.Random(1)
        self.pledges, self.extras, self.questions = [], [], []
        self.top_ups = {}  # by id
        self.max_billable_grams = 30000
        self.heaviest_taken = {}  # for a country that has a lower limit of its own
        for number in range(backers):
            tier = rng.choices(range(len(REWARDS)), [3, 45, 32, 18, 2])[0]
            country = "US" if rng.random() < 0.45 else rng.choice(list(ZONE_OF))
            paid = [0, 12, 15, 19, 30][tier] * (1 if country == "US" else 2)
            pledge = f"P{number}"
            self.pledges.append(
                {"id": pledge, "reward": list(REWARDS)[tier], "country": country, "shipping_paid": paid}
            )
            for sku in rng.sample(list(ITEMS), rng.choice([0, 0, 1, 1, 2, 3])):
                self.add_extra(pledge, sku, rng.randint(1, 6) if sku == "sleeves" else 1)

    def add_extra(self, pledge, sku, quantity):
        self.extras.append(
            {"id": f"X{len(self.extras)}", "pledge": pledge, "sku": sku, "quantity": quantity, "shipping_paid": 0.5}
        )

    def get(self, path, query):
        if path == "/rates":
            return {"carrier": "Swift Post", "edition": "2027-01", "currency": "USD",
                    "cubic_mm_per_gram": 5000, "max_billable_grams": self.max_billable_grams}
        if path == "/catalog":
            return {
                "currency": "USD",
                "items": [{"sku": sku, "grams": grams, "sides_mm": sides} for sku, (grams, sides) in ITEMS.items()],
                "rewards": [
                    {"name": name, "items": [{"sku": sku, "quantity": count} for sku, count in items.items()]}
                    for name, items in REWARDS.items()
                ],
                "boxes": [
                    {"name": name, "empty_grams": empty, "max_grams": most, "inside_mm": inside,
                     "outside_mm": [side + 8 for side in inside]}
                    for name, (empty, most, inside) in BOXES.items()
                ],
            }
        records = {"/pledges": self.pledges, "/extras": self.extras, "/top-ups": list(self.top_ups.values())}[path]
        start = int(query.get("cursor", 0))
        end = start + PAGE_SIZE
        return {"items": records[start:end], "next": str(end) if end < len(records) else None}

    def post(self, path, body):
        """Returns a status and a value."""
        if path == "/quotes":
            answer = self.quote(**json.loads(body))
            return 422 if "reason" in answer else 200, answer
        if path == "/top-ups":
            return self.open_top_up(**json.loads(body)), {}
        if cancel := re.fullmatch("/top-ups/([^/]+)/cancel", path):
            return self.cancel_top_up(urllib.parse.unquote(cancel[1])), {}
        return 404, {}

    def open_top_up(self, id, pledge, amount):
        if id in self.top_ups:
            return 409
        self.top_ups[id] = {"id": id, "pledge": pledge, "amount": amount, "status": "open"}
        return 201

    def cancel_top_up(self, id):
        if id not in self.top_ups:
            return 404
        if self.top_ups[id]["status"] == "paid":
            return 409
        self.top_ups[id]["status"] = "cancelled"
        return 200

    def quote(self, country, billable_grams):
        self.questions.append((country, billable_grams))
        if billable_grams > self.heaviest_taken.get(country, self.max_billable_grams):
            return {"edition": "2027-01", "reason": "not_served"}
        return {"edition": "2027-01", "zone": ZONE_OF[country], "price": real_price(country, billable_grams)}


@contextlib.contextmanager
def serving(world):
    """Stands in for both servers, and yields the environment that points the program at it."""

    class Handler(http.server.BaseHTTPRequestHandler):
        def do_GET(self):
            url = urllib.parse.urlsplit(self.path)
            self.reply(200, world.get(url.path, dict(urllib.parse.parse_qsl(url.query))))

        def do_POST(self):
            self.reply(*world.post(self.path, self.rfile.read(int(self.headers["Content-Length"]))))

        def reply(self, status, value):
            body = json.dumps(value).encode()
            self.send_response(status)
            self.send_header("Content-Length", str(len(body)))
            self.end_headers()
            self.wfile.write(body)

        def log_message(self, *_):
            pass

    with http.server.HTTPServer(("127.0.0.1", 0), Handler) as server:
        threading.Thread(target=server.serve_forever, daemon=True).start()
        url = f"http://127.0.0.1:{server.server_port}"
        try:
            yield {**os.environ, "PLEDGES_URL": url, "PLEDGES_TOKEN": "demo", "CARRIER_URL": url, "CARRIER_TOKEN": "demo"}
        finally:
            server.shutdown()


if __name__ == "__main__":
    if len(sys.argv) < 2:
        sys.exit(__doc__)
    with serving(World()) as environment:
        sys.exit(subprocess.run(sys.argv[1:], env=environment).returncode)
