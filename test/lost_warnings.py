#!/usr/bin/env python3
"""Tests that a warning changes nothing, even if the built program, $PROGRAM, can't print it."""
import os
import struct
import subprocess


def save(path, *steps):
    with open(path, "wb") as file:
        file.writelines(struct.pack("<h", value) * size for value, size in steps)


def run(**streams):
    """Returns the exit code, the table and the audio, and then the warnings."""
    arguments = "chapter.raw marks.csv --retakes . --room room.raw --rate 100 -o out.raw".split()
    done = subprocess.run([os.environ["PROGRAM"], *arguments], stdout=subprocess.PIPE, **streams)
    with open("out.raw", "rb") as file:
        audio = file.read()
    os.remove("out.raw")
    return (done.returncode, done.stdout, audio), done.stderr


save("chapter.raw", (2048, 100), (10, 60), (8192, 100), (10, 60), (2048, 100))
save("fix.raw", (40, 100), (1024, 80))
save("room.raw", (10, 100))
with open("marks.csv", "w") as marks:
    marks.write("start,end,retake\n1.5,2.7,fix.raw\n")

expected, warnings = run(stderr=subprocess.PIPE)
assert expected[0] == 0 and b"louder" in warnings and b"faint" in warnings, warnings

reader, writer = os.pipe()
os.close(reader)
assert run(stderr=writer)[0] == expected, "a pipe that nobody reads"
assert run(preexec_fn=lambda: os.close(2))[0] == expected, "no standard error"
