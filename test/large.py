#!/usr/bin/env python3
"""Runs the built program on many files and on a large one. An argument asks for more files."""
import collections
import os
import random
import shutil
import subprocess
import sys
import time

COUNT = int(sys.argv[1]) if len(sys.argv) > 1 else 20_000
SECOND = 10**9
HOUR = 3600 * SECOND
DAY = 24 * HOUR
START = 1_700_000_000 * SECOND
SEASON = 180 * DAY


def put(path, text, stamp):
    os.makedirs(os.path.dirname(path), exist_ok=True)
    with open(path, "w") as file:
        file.write(text)
    os.utime(path, ns=(stamp, stamp))


def on_stick(stamp):
    shifted = stamp + (stamp - START) // SEASON % 2 * HOUR
    return shifted - shifted % (2 * SECOND)


def run(*options):
    began = time.monotonic()
    done = subprocess.run(
        [os.environ["PROGRAM"], "stick", "depot", *options],
        capture_output=True, text=True, env={**os.environ, "TZ": "UTC"},
    )
    print(f"{time.monotonic() - began:.1f} s: {done.stdout.splitlines()[-1:]}")
    assert done.returncode == 1, done.stderr
    return done.stdout


# Four seasons, in which every tenth file was edited on both sides, half an hour apart.
random.seed(1)
names, truth = [], {}
days_from_rival = {}  # for each edit that the other season's offset would reverse
for number in range(COUNT):
    name = f"{number % 100}/{number}"
    stamp = START + random.randrange(4 * SEASON)
    names.append(name)
    put(f"stick/{name}", f"sheet {number}", on_stick(stamp))
    if number % 10:
        put(f"depot/{name}", f"sheet {number}", stamp)
    else:
        truth[name] = random.choice(["stick", "depot"])
        lead = HOUR // 2 if truth[name] == "stick" else -HOUR // 2
        put(f"depot/{name}", f"Sheet {number}", stamp - lead)
        if (truth[name] == "depot") == (stamp - START) // SEASON % 2:
            days_from_rival[name] = min(abs(stamp - START - n * SEASON) for n in [1, 2, 3]) / DAY

# These differ only in their last byte.
for side in ["stick", "depot"]:
    with open(f"{side}/survey.raw", "w") as file:
        file.seek(1 << 28)
        file.write(side[0])
    os.utime(f"{side}/survey.raw", ns=(START, START + (DAY if side == "stick" else 0)))
truth["survey.raw"] = "stick"


def verdicts(report):
    lines = [line.strip().split(": the ") for line in report.splitlines() if line[2:3] != " "]
    return {line[0]: line[1][:5] for line in lines if len(line) == 2 and "is later" in line[1]}


found = verdicts(run())
assert all(truth[name] == side for name, side in found.items())

# The depot's clocks don't change, so each offset is a rival for 45 days past its season's files.
assert not any(days < 44 for name, days in days_from_rival.items() if name in found)
clear = {name for name in truth if days_from_rival.get(name, 46) > 45}
assert "survey.raw" in found and len(clear & found.keys()) > 0.99 * len(clear)

# Once the stick is copied without its times, files agree only by chance. That's no ground for a
# verdict.
for number, name in enumerate(names):
    copied_at = START + 5 * SEASON + number * HOUR // COUNT
    os.utime(f"stick/{name}", ns=(copied_at, on_stick(copied_at)))
wrong = [name for name, side in verdicts(run()).items() if truth[name] != side]
assert not wrong, f"{len(wrong)} wrong verdicts"


# A record needs no times. The large file is remembered, and then changes in its last byte.
def end_survey(side, letter):
    with open(f"{side}/survey.raw", "r+") as file:
        file.seek(1 << 28)
        file.write(letter)


end_survey("stick", "d")
same = [name for name in names if name not in truth]
counts = f"{len(same) + 1} remembered, {COUNT - len(same)} not in step.\n"
assert run("--remember", "crew.rec") == counts
end_survey("depot", "x")
os.utime("depot/survey.raw", ns=(0, 0))
edited, removed = same[::2], same[1::2]
for name in edited:
    put(f"stick/{name}", f"edited {name}", 0)
for name in removed:
    os.remove(f"stick/{name}")
assert run("--since", "crew.rec").splitlines()[-1].startswith(
    f"{len(edited)} changed only on the stick, 1 changed only at the depot, "
    f"{len(removed)} removed from the stick, "
)

# The depot archives everything. Only the folders that hold nothing new get one line.
os.rename("depot", "archive")
os.mkdir("depot")
for name in edited:
    put(f"stick/{name}", f"sheet {name.split('/')[1]}", 0)
put("stick/1/1", "lamp replaced", 0)
report = run("--since", "crew.rec")
listed = report.split("Removed from the depot\n")[1].split("\n\n")[0].splitlines()
in_folder = collections.Counter(name.split("/")[0] for name in edited)
expected = [f"  {folder}/ ({count} files)" for folder, count in in_folder.items() if folder != "1"]
expected += [f"  {name}" for name in edited if name.startswith("1/") and name != "1/1"]
assert listed == sorted(expected) + ["  survey.raw"]

# Sheets that were saved together are copied slowly, so that a few land on each quarter hour.
for side in ["stick", "depot"]:
    shutil.rmtree(side)
for number, name in enumerate(names):
    copied_at = START + HOUR + number * 4 * HOUR // COUNT
    put(f"stick/{name}", "blank form", copied_at - copied_at % (2 * SECOND))
    put(f"depot/{name}", "blank form", START + SECOND // 3)
put("stick/x", "crew", START + DAY + HOUR // 2)
put("depot/x", "shed", START + DAY)
report = run()
assert ": adopted" not in report and "as a copy may have stamped them" in report
assert not verdicts(report)

# Each side removes different ones of those forms, and then both add sheets under other capitals.
run("--remember", "forms.rec")
for number, name in enumerate(names):
    os.remove(f"{'stick' if number % 2 else 'depot'}/{name}")
    put(f"stick/B\u00d8YE/{name}", "crew", START)
    put(f"depot/b\u00f8ye/{name}", "depot", START)
report = run("--since", "forms.rec")
assert report.count(" kept these contents as ") == COUNT
assert report.count(": may be the same file as ") == 2 * COUNT
