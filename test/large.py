#!/usr/bin/env python3
"""Runs the built program, $PROGRAM, on a large county, and checks the rules on the files it writes."""
import csv
import os
import random
import subprocess
import time
from pathlib import Path

AGENCIES, ZONES = 100, 60
rng = random.Random(1)
templates = {}


def write_template(agency, pool):
    """Fills every zone. Ten of them have some shared talkgroups, from a pool of this size."""
    rows = []
    for zone in range(ZONES):
        shared = rng.sample(range(pool), rng.randint(1, 12)) if zone < 10 else []
        members = [(f"Zone {zone}", f"IOP {zone}-{n}", "yes") for n in shared]
        members += [(f"Zone {zone}", f"Own {zone}-{n}", "no") for n in range(16 - len(shared))]
        rng.shuffle(members)
        rows += members
    templates[agency] = rows
    with open(f"in/{agency}.txt", "w") as file:
        for at, (zone, name, shared) in enumerate(rows):
            if at % 16 == 0:
                print("zone", zone, file=file)
            print("shared" if shared == "yes" else "channel", name, file=file)


def layouts():
    return {path.stem: path.read_text() for path in Path("out/layouts").glob("*.csv")}


def rebuild(title):
    """Returns the agencies that were reported as unfittable."""
    before = layouts()
    start = time.monotonic()
    run = subprocess.run([os.environ["PROGRAM"], "--once", "in", "out"], capture_output=True)
    seconds = time.monotonic() - start
    after, report = layouts(), Path("out/report.txt").read_text()
    refused = {agency for agency in templates if f"\n  {agency} (" in report}
    print(f"{title}: {seconds:.1f} s, {len(refused)} unfittable, {report.count('too long')} gave up")
    assert run.returncode == (1 if refused else 0), run.stderr[-1000:]

    places = {}
    for agency, listed in templates.items():
        rows = list(csv.reader(after.get(agency, "").splitlines()))[1:]
        if agency in refused:
            assert after.get(agency) == before.get(agency)
        else:
            assert sorted((zone, name, shared) for zone, _, name, shared in rows) == sorted(listed)
        assert len({(zone, position) for zone, position, _, _ in rows}) == len(rows)
        for zone, position, name, shared in rows:
            assert 1 <= int(position) <= 16
            if shared == "yes":
                assert places.setdefault(name, (zone, position)) == (zone, position)
    return refused


os.mkdir("in")
names = [f"agency{number:03}" for number in range(AGENCIES)]
for name in names:
    write_template(name, pool=16)
assert not rebuild("first build")

for name in names[:10]:
    write_template(name, pool=40)
assert rebuild("ten crowded edits") <= set(names[:10])

for name in names:
    write_template(name, pool=60)
rebuild("every template crowded")
