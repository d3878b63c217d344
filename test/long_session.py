#!/usr/bin/env python3
"""Runs the built program, $PROGRAM, on 2,000 retakes from one three-hour recording."""
import csv
import filecmp
import os
import random
import struct
import subprocess
import time

RATE = 44100
RETAKES = 2000
SESSION_SECONDS = 3 * 3600
SPACING = SESSION_SECONDS / RETAKES


def tone(seconds, amplitude):
    return struct.pack("<2h", amplitude, -amplitude) * round(seconds * RATE / 2)


def splice(name):
    """Returns the table's retake rows. Reading all of the session for each would take far longer."""
    arguments = f"chapter.raw {name}.csv --retakes . --room room.raw --rate {RATE} -o {name}.out"
    started = time.monotonic()
    command = [os.environ["PROGRAM"], *arguments.split()]
    run = subprocess.run(command, capture_output=True, text=True, timeout=60)
    print(f"spliced from the {name} in {time.monotonic() - started:.2f} s")
    assert (run.returncode, run.stderr) == (0, ""), run.stderr
    return [row for row in csv.DictReader(run.stdout.splitlines()) if row["part"] == "retake"]


random.seed(1)
with open("room.raw", "wb") as room:
    room.write(tone(1, 10))
with open("chapter.raw", "wb") as chapter:
    chapter.writelines([tone(0.2, 10) + tone(0.6, 4000) + tone(0.2, 10)] * RETAKES)

# The takes are in any order. The silence between them takes no space.
starts = random.sample([1 + i * SPACING for i in range(RETAKES)], RETAKES)
with open("session.raw", "wb") as session, open("session.csv", "w") as marks:
    print("start,end,retake,from,to", file=marks)
    session.truncate(2 * RATE * SESSION_SECONDS)
    for i, start in enumerate(starts):
        session.seek(2 * round(start * RATE))
        session.write(tone(0.5, random.randint(1000, 9000)))
        print(f"{i}.1,{i}.9,session.raw,{start + 0.1:.3f},{start + 0.4:.3f}", file=marks)

rows = splice("session")
with open("session.raw", "rb") as session, open("files.csv", "w") as marks:
    print("start,end,retake", file=marks)
    for i, (start, row) in enumerate(zip(starts, rows)):
        first, past = int(row["take_start"]), int(row["take_end"])
        assert start - 0.101 < first / RATE < start and start + 0.5 < past / RATE < start + 0.601, row
        session.seek(2 * first)
        with open(f"{i}.raw", "wb") as take:
            take.write(session.read(2 * (past - first)))
        print(f"{i}.1,{i}.9,{i}.raw", file=marks)

assert len(splice("files")) == RETAKES
assert filecmp.cmp("session.out", "files.out", shallow=False)
