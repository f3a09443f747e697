"""What the scripts share: the demo's campaign, and one way to run $PROGRAM on it and read its spreadsheets."""
import csv
import os
import pathlib
import re
import subprocess
import sys
import tempfile
import threading
from decimal import Decimal

sys.path.insert(0, str(pathlib.Path(__file__).resolve().parent.parent / "demo"))
import demo


def money(number):
    return Decimal(str(number))


def real_price(country, grams):
    return money(demo.real_price(country, int(grams)))


def table(ran, title):
    """Returns the rows of the summary's table that has this title, each as a list of cells."""
    [section] = [section for section in ran.stdout.split("\n\n") if section.startswith(title)]
    return [re.split("  +", line) for line in section.splitlines()[1:]]


class Campaign(demo.World):
    """The demo's servers, and a folder of its own for the program's files."""

    def __init__(self, backers=4000):
        super().__init__(backers)
        self.folder = tempfile.mkdtemp(dir=".")
        self.lock = threading.Lock()

    def post(self, path, body):
        with self.lock:  # Each run has its own server, and two may be going at once.
            return super().post(path, body)

    def add_backer(self, id, reward, country, paid):
        self.pledges.append({"id": id, "reward": reward, "country": country, "shipping_paid": paid})

    def run(self, *options, exit_code=0, folder=None, cpu_seconds=None):
        """Runs it over real sockets, and checks its exit code."""
        command = [os.environ["PROGRAM"], "--dir", folder or self.folder, *options]
        if cpu_seconds:
            command = ["sh", "-c", f'ulimit -t {cpu_seconds} && exec "$@"', "sh", *command]
        with demo.serving(self) as environment:
            ran = subprocess.run(command, env=environment, capture_output=True, text=True)
        assert ran.returncode == exit_code, (options, ran.returncode, ran.stderr)
        return ran

    def sheet(self, name):
        with open(f"{self.folder}/{name}", newline="") as file:
            return list(csv.DictReader(file))
