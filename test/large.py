#!/usr/bin/env python3
"""Runs the built program, $PROGRAM, on a large county, and checks the rules on the files it writes."""
import csv
import os
import random
import shutil
import subprocess
import time
from pathlib import Path

AGENCIES, ZONES = 100, 60
rng = random.Random(1)
templates, fixed = {}, {}


def write_template(agency, pool, fix=None):
    """Fills every zone. Ten of them have some shared talkgroups, from a pool of this size.

    `fix` is given a zone's channels, and returns positions for some of them, by name.
    """
    rows, fixed[agency] = [], {}
    for zone in range(ZONES):
        shared = rng.sample(range(pool), rng.randint(1, 12)) if zone < 10 else []
        members = [(f"Zone {zone}", f"IOP {zone}-{n}", "yes") for n in shared]
        members += [(f"Zone {zone}", f"Own {zone}-{n}", "no") for n in range(16 - len(shared))]
        rng.shuffle(members)
        rows += members
        if fix:
            fixed[agency].update(fix(members))
    templates[agency] = rows
    with open(f"in/{agency}.txt", "w") as file:
        for at, (zone, name, shared) in enumerate(rows):
            if at % 16 == 0:
                print("zone", zone, file=file)
            if name in fixed[agency]:
                print("at", fixed[agency][name], end=" ", file=file)
            print("shared" if shared == "yes" else "channel", name, file=file)


def mayday_and_calling(members):
    """Fixes an own channel at 16, and a zone's first talkgroup at 9."""
    mayday = next(name for _, name, shared in members if shared == "no")
    return {mayday: 16} | {name: 9 for _, name, _ in members if name.startswith("IOP") and name.endswith("-0")}


def every_own_channel(members):
    return {name: at + 1 for at, (_, name, shared) in enumerate(members) if shared == "no"}


def layouts():
    return {path.stem: path.read_text() for path in Path("out/layouts").glob("*.csv")}


def rebuild(title):
    """Returns the agencies that were reported as unfittable."""
    before = layouts()
    start = time.monotonic()
    run = subprocess.run([os.environ["PROGRAM"], "--once", "in", "out"], capture_output=True)
    seconds = time.monotonic() - start
    after, report = layouts(), Path("out/report.txt").read_text()
    refused = {agency for agency in templates if f"\n  {agency} (" in report}
    print(f"{title}: {seconds:.1f} s, {len(refused)} unfittable, {report.count('too long')} gave up")
    assert run.returncode == (1 if refused else 0), run.stderr[-1000:]

    places = {}
    for agency, listed in templates.items():
        rows = list(csv.reader(after.get(agency, "").splitlines()))[1:]
        if agency in refused:
            assert after.get(agency) == before.get(agency)
        else:
            assert sorted((zone, name, shared) for zone, _, name, shared in rows) == sorted(listed)
            assert fixed[agency].items() <= {(name, int(position)) for _, position, name, _ in rows}
        assert len({(zone, position) for zone, position, _, _ in rows}) == len(rows)
        for zone, position, name, shared in rows:
            assert 1 <= int(position) <= 16
            if shared == "yes":
                assert places.setdefault(name, (zone, position)) == (zone, position)
    return refused


def rebuild_only(chosen):
    """Returns whether its template fitted."""
    def others():
        paths = [path for path in Path("out/layouts").iterdir() if path.stem != chosen]
        return {path: (path.read_bytes(), path.stat().st_mtime_ns) for path in paths}

    before, own_before = others(), layouts()[chosen]
    start = time.monotonic()
    run = subprocess.run([os.environ["PROGRAM"], "--once", "--only", chosen, "in", "out"], capture_output=True)
    print(f"only {chosen}: {time.monotonic() - start:.1f} s")
    fitted = f"Fitted:\n  {chosen}\n" in Path("out/report.txt").read_text()
    assert run.returncode == (0 if fitted else 1), run.stderr[-1000:]
    assert others() == before
    assert (layouts()[chosen] != own_before) == fitted
    return fitted


def restore_while_rebuilding(edited):
    """Saves a layout that has no template every few milliseconds, and checks that all are kept."""
    write_template(edited, pool=16)
    run = subprocess.Popen([os.environ["PROGRAM"], "--once", "in", "out"], stderr=subprocess.DEVNULL)
    restored = []
    while run.poll() is None and len(restored) < 500:
        restored.append(Path(f"out/layouts/parks{len(restored)}.csv"))
        Path("backup.csv").write_text("zone,position,channel,shared\nParks,7,Ranger,no\n")
        os.rename("backup.csv", restored[-1])
        time.sleep(0.005)
    assert run.wait() == 0
    assert not rebuild(f"after {len(restored)} restores")
    report = Path("out/report.txt").read_text()
    for path in restored:
        assert f"\n  {path.stem}\n" in report
        path.unlink()


os.mkdir("in")
names = [f"agency{number:03}" for number in range(AGENCIES)]
for name in names:
    write_template(name, pool=16)
assert not rebuild("first build")

for name in names[-2:]:
    write_template(name, pool=16)
assert rebuild_only(names[-1])
assert not rebuild("the edit that waited")
restore_while_rebuilding(names[0])

for name in names[:10]:
    write_template(name, pool=40)
assert rebuild("ten crowded edits") <= set(names[:10])

for name in names:
    write_template(name, pool=60)
assert not rebuild_only(names[0])
rebuild("every template crowded")

shutil.rmtree("out")
for name in names:
    write_template(name, pool=15, fix=mayday_and_calling)
assert not rebuild("every template with fixed positions")

for name in names:
    write_template(name, pool=15, fix=every_own_channel)
rebuild("every own channel fixed at random")
