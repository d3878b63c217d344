#!/usr/bin/env python3
"""Makes a heavily corrected reading in the current folder, to time the command on.

    make_book.py [HOURS]

Sentences last 2 to 10 s, with pauses of 0.5 to 1 s. About 200 an hour have a retake, which is a few
decibels off and has a second of pause at each end. The default, 10 hours, takes 4.6 GB.
"""
import array
import math
import os
import random
import sys

RATE = 44100
RETAKES_AN_HOUR = 200
SENTENCES_AN_HOUR = 3600 / 6.75
HISS = 20


def encode(samples, hiss):
    raw = array.array("h", (round(sample + random.gauss(0, hiss)) for sample in samples))
    if sys.byteorder == "big":
        raw.byteswap()
    return raw.tobytes()


def syllable(loudness):
    size, pitch = round(random.uniform(0.12, 0.3) * RATE), random.uniform(110, 160)
    loudness *= random.uniform(0.5, 1)
    for i in range(size):
        phase = 2 * math.pi * pitch * i / RATE
        yield loudness * math.sin(math.pi * i / size) * (math.sin(phase) + math.sin(3 * phase) / 2)


class Voice:
    """Pieces sentences together from a stock of syllables, since making each sample is slow."""

    def __init__(self, decibels):
        gain = 10 ** (decibels / 20)
        self.syllables = [encode(syllable(6000 * gain), HISS * gain) for _ in range(30)]
        self.hiss = encode([0] * 5 * RATE, HISS * gain)

    def pause(self, seconds):
        size = round(seconds * RATE)
        start = random.randrange(len(self.hiss) // 2 - size)
        return self.hiss[2 * start:2 * (start + size)]

    def sentence(self, seconds):
        raw = bytearray(random.choice(self.syllables))
        while len(raw) < 2 * seconds * RATE:
            if random.random() < 0.4:
                raw += self.pause(0.35 if random.random() < 0.1 else 0.05)
            raw += random.choice(self.syllables)
        return raw


random.seed(1)
hours = float(sys.argv[1]) if len(sys.argv) > 1 else 10
narrator, later_days = Voice(0), [Voice(decibels) for decibels in (-5, -3, -2, 2, 3, 5)]
os.makedirs("takes", exist_ok=True)
with open("room.raw", "wb") as room:
    room.write(encode([0] * 30 * RATE, HISS))

with open("chapter.raw", "wb") as chapter, open("marks.csv", "w") as marks:
    print("start,end,retake", file=marks)
    chapter.write(narrator.pause(1))
    retakes = 0
    while (start := chapter.tell() / 2 / RATE) < hours * 3600:
        chapter.write(narrator.sentence(random.uniform(2, 10)))
        end = chapter.tell() / 2 / RATE
        chapter.write(narrator.pause(random.uniform(0.5, 1)))
        if random.random() < RETAKES_AN_HOUR / SENTENCES_AN_HOUR:
            voice = random.choice(later_days)
            with open(f"takes/{retakes}.raw", "wb") as take:
                words = voice.sentence((end - start) * random.uniform(0.9, 1.1))
                take.write(voice.pause(1) + words + voice.pause(1))
            rough = [at + random.uniform(-0.15, 0.15) for at in (start, end)]
            print(f"{rough[0]:.3f},{rough[1]:.3f},{retakes}.raw", file=marks)
            retakes += 1
