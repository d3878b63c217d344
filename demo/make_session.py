#!/usr/bin/env python3
"""Makes a short recording session in the current folder, with hummed notes in place of a voice.

The chapter has five sentences, and two of them have retakes: one too quiet and one too loud.
pickups.csv fixes the same two from one pickup session, and nudged.csv turns the first one down.
"""
import array
import math
import os
import random
import sys

RATE = 44100


def silence(seconds):
    return [0.0] * round(seconds * RATE)


def sentence(syllables, loudness):
    samples = []
    for _ in range(syllables):
        size, pitch = round(0.2 * RATE), random.uniform(110, 160)
        for i in range(size):
            phase = 2 * math.pi * pitch * i / RATE
            swell = math.sin(math.pi * i / size)
            samples.append(loudness * swell * (math.sin(phase) + 0.5 * math.sin(3 * phase)))
        samples += silence(0.05)
    return samples


def record(path, samples, hiss):
    raw = array.array("h", (round(sample + random.gauss(0, hiss)) for sample in samples))
    if sys.byteorder == "big":
        raw.byteswap()
    with open(path, "wb") as file:
        raw.tofile(file)


random.seed(1)
os.makedirs("takes", exist_ok=True)
chapter = silence(1)
for _ in range(5):
    chapter += sentence(8, 6000) + silence(1)

record("chapter.raw", chapter, hiss=20)
record("room.raw", silence(3), hiss=20)
halting = sentence(5, 3000) + silence(0.6) + sentence(4, 3000)
record("takes/quiet.raw", silence(1.5) + halting + silence(2), hiss=5)
record("takes/loud.raw", silence(0.3) + sentence(6, 15000) + silence(1), hiss=40)
with open("marks.csv", "w") as file:
    file.write("start,end,retake\n4.05,5.9,quiet.raw\n0:09.7,0:12.3,loud.raw\n")
with open("nudged.csv", "w") as file:
    file.write("start,end,retake,nudge_db\n4.05,5.9,quiet.raw,-1.5\n0:09.7,0:12.3,loud.raw,\n")

# The session has a slate, a false start, the two good takes and a shout.
pickups = silence(1)
for syllables, loudness in (3, 9000), (2, 3000), (8, 3000), (7, 4000), (2, 20000):
    pickups += sentence(syllables, loudness) + silence(1)

record("takes/pickups.raw", pickups, hiss=20)
with open("pickups.csv", "w") as file:
    file.write("start,end,retake,from,to\n")
    file.write("4.05,5.9,pickups.raw,4.3,6.3\n0:09.7,0:12.3,pickups.raw,7,0:08.9\n")
