#!/usr/bin/env python3
"""Joins the retakes that make_book.py made into one pickup session, in any order.

It writes takes/pickups.raw, and rough marks for it in pickups.csv.
"""
import csv
import random

RATE = 44100

random.seed(1)
with open("marks.csv") as marks:
    rows = list(csv.DictReader(marks))
random.shuffle(rows)

with open("takes/pickups.raw", "wb") as session, open("pickups.csv", "w") as marks:
    print("start,end,retake,from,to", file=marks)
    for row in rows:
        start = session.tell() / 2 / RATE
        with open(f"takes/{row['retake']}", "rb") as take:
            session.write(take.read())
        end = session.tell() / 2 / RATE

        # Each retake has a second of pause at each end.
        rough = [at + random.uniform(-0.15, 0.15) for at in (start + 1, end - 1)]
        print(f"{row['start']},{row['end']},pickups.raw,{rough[0]:.3f},{rough[1]:.3f}", file=marks)
