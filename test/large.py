#!/usr/bin/env python3
"""Runs the built program on many files and on a large one. An argument asks for more files."""
import collections
import os
import random
import subprocess
import sys
import tempfile
import time

COUNT = int(sys.argv[1]) if len(sys.argv) > 1 else 20_000
SECOND = 10**9
HOUR = 3600 * SECOND
DAY = 24 * HOUR
START = 1_700_000_000 * SECOND
SEASON = 180 * DAY
NAMES = [f"{number % 100}/{number}" for number in range(COUNT)]


def put(path, text, stamp):
    os.makedirs(os.path.dirname(path), exist_ok=True)
    with open(path, "w") as file:
        file.write(text)
    os.utime(path, ns=(stamp, stamp))


def on_stick(stamp):
    shifted = stamp + (stamp - START) // SEASON % 2 * HOUR
    return shifted - shifted % (2 * SECOND)


def run(*options):
    began = time.monotonic()
    done = subprocess.run(
        [os.environ["PROGRAM"], "stick", "depot", *options],
        capture_output=True, text=True, env={**os.environ, "TZ": "UTC"},
    )
    print(f"{time.monotonic() - began:.1f} s: {done.stdout.splitlines()[-1:]}")
    assert done.returncode == 1, done.stderr
    return done.stdout


def verdicts(report):
    lines = [line.strip().split(": the ") for line in report.splitlines() if line[2:3] != " "]
    return {line[0]: line[1][:5] for line in lines if len(line) == 2 and "is later" in line[1]}


def put_large_file(side, last_byte, stamp):
    with open(f"{side}/survey.raw", "w") as file:
        file.seek(1 << 28)
        file.write(last_byte)
    os.utime(f"{side}/survey.raw", ns=(stamp, stamp))


def put_four_seasons():
    """Every tenth file was edited on both sides, half an hour apart.

    Returns the side that made each later edit. For each edit that the other season's offset would
    reverse, it also returns the days to that season.
    """
    random.seed(1)
    truth, days_from_rival = {}, {}
    for number, name in enumerate(NAMES):
        stamp = START + random.randrange(4 * SEASON)
        put(f"stick/{name}", f"sheet {number}", on_stick(stamp))
        if number % 10:
            put(f"depot/{name}", f"sheet {number}", stamp)
            continue

        truth[name] = random.choice(["stick", "depot"])
        lead = HOUR // 2 if truth[name] == "stick" else -HOUR // 2
        put(f"depot/{name}", f"Sheet {number}", stamp - lead)
        if (truth[name] == "depot") == (stamp - START) // SEASON % 2:
            days_from_rival[name] = min(abs(stamp - START - n * SEASON) for n in [1, 2, 3]) / DAY

    put_large_file("stick", "s", START + DAY)
    put_large_file("depot", "d", START)
    truth["survey.raw"] = "stick"
    return truth, days_from_rival


def copy_stick_without_times():
    for number, name in enumerate(NAMES):
        copied_at = START + 5 * SEASON + number * HOUR // COUNT
        os.utime(f"stick/{name}", ns=(copied_at, on_stick(copied_at)))


def remember_four_seasons():
    """Records the large file and the sheets that are in step, and returns those sheets."""
    truth, _ = put_four_seasons()
    copy_stick_without_times()
    put_large_file("stick", "d", START + DAY)
    same = [name for name in NAMES if name not in truth]
    counts = f"{len(same) + 1} remembered, {COUNT - len(same)} not in step.\n"
    assert run("--remember", "crew.rec") == counts
    return same


def put_slow_copy():
    """Forms that were saved together are copied slowly, so that a few land on each quarter hour."""
    for number, name in enumerate(NAMES):
        copied_at = START + HOUR + number * 4 * HOUR // COUNT
        put(f"stick/{name}", "blank form", copied_at - copied_at % (2 * SECOND))
        put(f"depot/{name}", "blank form", START + SECOND // 3)
    put("stick/x", "crew", START + DAY + HOUR // 2)
    put("depot/x", "shed", START + DAY)


def verdicts_are_right_over_four_seasons():
    truth, days_from_rival = put_four_seasons()
    newer = verdicts(run())
    assert all(truth[name] == side for name, side in newer.items())

    # The depot's clocks don't change, so each offset is a rival for 45 days past its own files.
    assert not any(days < 44 for name, days in days_from_rival.items() if name in newer)
    clear = {name for name in truth if days_from_rival.get(name, 46) > 45}
    assert "survey.raw" in newer and len(clear & newer.keys()) > 0.99 * len(clear)


def files_that_agree_by_chance_give_no_wrong_verdict():
    truth, _ = put_four_seasons()
    copy_stick_without_times()
    wrong = [name for name, side in verdicts(run()).items() if truth[name] != side]
    assert not wrong, f"{len(wrong)} wrong verdicts"


def a_record_needs_no_times():
    same = remember_four_seasons()
    put_large_file("depot", "x", 0)
    edited, removed = same[::2], same[1::2]
    for name in edited:
        put(f"stick/{name}", f"edited {name}", 0)
    for name in removed:
        os.remove(f"stick/{name}")
    assert run("--since", "crew.rec").splitlines()[-1].startswith(
        f"{len(edited)} changed only on the stick, 1 changed only at the depot, "
        f"{len(removed)} removed from the stick, "
    )


def an_archived_folder_gets_one_line_unless_it_holds_something_new():
    same = remember_four_seasons()
    kept, removed = same[::2], same[1::2]
    for name in removed:
        os.remove(f"stick/{name}")
    put("stick/1/1", "lamp replaced", 0)
    os.rename("depot", "archive")
    os.mkdir("depot")

    report = run("--since", "crew.rec")
    listed = report.split("Removed from the depot\n")[1].split("\n\n")[0].splitlines()
    sizes = collections.Counter(name.split("/")[0] for name in kept)
    expected = [f"  {folder}/ ({count} files)" for folder, count in sizes.items() if folder != "1"]
    expected += [f"  {name}" for name in kept if name.startswith("1/") and name != "1/1"]
    assert listed == sorted(expected) + ["  survey.raw"]


def a_slow_copy_gives_no_offset():
    put_slow_copy()
    report = run()
    assert ": adopted" not in report and "as a copy may have stamped them" in report
    assert not verdicts(report)


def every_removed_duplicate_and_every_namesake_gets_a_warning():
    put_slow_copy()
    run("--remember", "forms.rec")

    # Each side removes different forms, and then both add sheets under other capitals.
    for number, name in enumerate(NAMES):
        os.remove(f"{'stick' if number % 2 else 'depot'}/{name}")
        put(f"stick/B\u00d8YE/{name}", "crew", START)
        put(f"depot/b\u00f8ye/{name}", "depot", START)
    report = run("--since", "forms.rec")
    assert report.count(" kept these contents as ") == COUNT
    assert report.count(": may be the same file as ") == 2 * COUNT


# Each scenario starts in an empty folder of its own.
top = os.getcwd()
for scenario in [
    verdicts_are_right_over_four_seasons,
    files_that_agree_by_chance_give_no_wrong_verdict,
    a_record_needs_no_times,
    an_archived_folder_gets_one_line_unless_it_holds_something_new,
    a_slow_copy_gives_no_offset,
    every_removed_duplicate_and_every_namesake_gets_a_warning,
]:
    print(scenario.__name__)
    with tempfile.TemporaryDirectory(dir=top) as folder:
        os.chdir(folder)
        scenario()
        os.chdir(top)
