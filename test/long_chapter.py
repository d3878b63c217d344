#!/usr/bin/env python3
"""Runs the built program, $PROGRAM, on the demo session repeated for an hour, with 450 retakes."""
import array
import csv
import os
import subprocess
import sys
import time

RATE = 44100
REPEATS = 225
SECONDS = 16

here = os.path.dirname(os.path.abspath(__file__))
subprocess.run([sys.executable, f"{here}/../demo/make_session.py"], check=True)
with open("chapter.raw", "rb") as file:
    session = file.read()
assert len(session) == 2 * RATE * SECONDS

with open("hour.raw", "wb") as chapter, open("marks.csv", "w") as marks:
    print("start,end,retake", file=marks)
    for at in range(0, REPEATS * SECONDS, SECONDS):
        chapter.write(session)
        print(f"{at + 4}.05,{at + 5}.9,quiet.raw\n{at + 9}.7,{at + 12}.3,loud.raw", file=marks)

arguments = f"hour.raw marks.csv --retakes takes --room room.raw --rate {RATE} -o out.raw"
started = time.monotonic()
run = subprocess.run([os.environ["PROGRAM"], *arguments.split()], capture_output=True, text=True)
print(f"spliced an hour in {time.monotonic() - started:.2f} s")
assert (run.returncode, run.stderr) == (0, ""), run.stderr

rows = list(csv.DictReader(run.stdout.splitlines()))
assert len(rows) == 4 * REPEATS + 1
assert os.path.getsize("out.raw") == 2 * int(rows[-1]["new_end"])


def stretch(file, row, which):
    start, end = int(row[f"{which}_start"]), int(row[f"{which}_end"])
    file.seek(2 * start)
    return file.read(2 * (end - start))


def loudness(raw):
    samples = array.array("h", raw)
    return (sum(sample * sample for sample in samples) / len(samples)) ** 0.5


with open("hour.raw", "rb") as old, open("out.raw", "rb") as new:
    for row in rows:
        if row["part"] == "chapter":
            assert stretch(old, row, "old") == stretch(new, row, "new"), row
        else:
            # The demo's retakes are at 0.5 and 2.5 times the chapter's amplitude. How the frames
            # fall on its identical syllables moves a level by 0.23 dB.
            expected_db = 6.02 if row["retake"] == "quiet.raw" else -7.96
            assert abs(float(row["gain_db"]) - expected_db) < 0.25, row

    # The background never drops out. The room's loudness is 20, and the quiet retake's own is 10.
    for row in rows[1:4:2]:
        patch = stretch(new, row, "new")
        quietest = min(loudness(patch[at:at + 882]) for at in range(0, len(patch) - 882, 882))
        assert quietest > 16, (row, quietest)
