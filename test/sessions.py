"""The random sessions on which plain_splicer.py compares the built program. A sample is 1 ms."""
import random
from collections import namedtuple
from dataclasses import dataclass


@dataclass
class Kind:
    count: int  # How many sessions of this kind are tried.
    reading: str  # The chapter's speech: "ordinary", "hurried" or "whispered".
    has_pickups: bool = False  # The retakes are all in one recording, with a `from` and a `to`.
    has_nudges: bool = False
    is_long: bool = False  # There's enough for several blocks and cores, and a room that isn't held.
    is_faint: bool = False  # All is turned down until the room's RMS is from 0 to 3.


# A session's seed is its place in the whole run, so a new kind that goes last changes no other.
KINDS = [
    Kind(150, "ordinary"),
    Kind(3, "ordinary", is_long=True),
    Kind(150, "hurried"),
    Kind(1, "ordinary", has_pickups=True, is_long=True),
    Kind(150, "hurried", has_pickups=True),
    Kind(20, "hurried", has_pickups=True, has_nudges=True),
    Kind(20, "ordinary", has_pickups=True, has_nudges=True),
    Kind(40, "ordinary", has_nudges=True),
    Kind(40, "ordinary", has_nudges=True, is_faint=True),
    Kind(20, "ordinary", has_pickups=True, has_nudges=True, is_faint=True),
    Kind(20, "whispered", has_nudges=True),
]

# `files` has the samples of each retake's file. For each mark, `sources` has the name of its file,
# its `from` and its `to`, and `nudges` has its cell.
Session = namedtuple("Session", "kind chapter room marks files sources nudges reach fade")


def noise(size, amplitude):
    return [random.randint(-amplitude, amplitude - 1) for _ in range(size)]


def any_speech(words):
    samples = noise(random.choice([0, 7, 400]), 20)
    for _ in range(words):
        samples += noise(random.randint(40, 500), random.choice([300, 3000, 9000, 32768]))
        samples += noise(random.choice([0, 30, random.randint(200, 700)]), 20)
    return samples


def hurried_speech(words):
    """Short words, with gaps that are barely long or quiet enough to be pauses, or not quite."""
    samples = []
    for _ in range(words):
        samples += noise(random.randint(5, 90), random.choice([100, 3000]))
        samples += noise(random.randint(35, 80), random.choice([5, 20, 40]))
    return samples[::random.choice([1, -1])]


def whispered_reading():
    """Returns a chapter, and a mark for each of its soft lines, which may be whispers or not quite."""
    samples, marks = noise(2000, 9000), []
    for _ in range(3):
        line = noise(random.randint(1300, 1900), random.randint(700, 2500))
        marks.append((len(samples) + 200, len(samples) + 600 + len(line)))
        samples += noise(400, 20) + line + noise(400, 20) + noise(2000, 9000)
    return samples, marks


def any_times(pickups):
    """Returns a `from` and a `to`. Either may be missing, or at its end of the recording."""
    first, last = sorted(random.sample(range(len(pickups) + 1), 2))
    return (random.choice([first, first, first, None, 0]),
            random.choice([last, last, last, None, len(pickups)]))


def any_nudge():
    decibels = random.uniform(-12, 12)
    return random.choice(["", "0", "12", "-12", f"{decibels:+.1f}", *[f"{decibels:.2f}"] * 3])


def any_retakes(kind, count):
    """Returns the `files` and the `sources` for that many marks."""
    if kind.has_pickups:
        speech = random.choice([any_speech, hurried_speech])
        pickups = speech(60 if kind.is_long else random.randint(1, 8))
        sources = [("pickups.raw", *any_times(pickups)) for _ in range(count)]
        return {"pickups.raw": pickups}, sources

    files = {f"{i}.raw": any_speech(random.randint(1, 3)) for i in range(count)}
    return files, [(name, None, None) for name in files]


def any_session(kind):
    speech = hurried_speech if kind.reading == "hurried" else any_speech
    chapter = speech(600 if kind.is_long else random.randint(1, 16))
    room = noise(40000 if kind.is_long else random.choice([1, 33, 700]), 15)
    reach, fade = random.choice([0, 15, 200]), random.choice([0, 1, 10, 67, 150])
    inner_points = random.sample(range(len(chapter)), 40 if kind.is_long else 4)
    points = sorted({0, len(chapter), *inner_points})
    marks = [pair for pair in zip(points, points[1:]) if random.random() < 0.6]
    if kind.reading == "whispered":
        chapter, marks = whispered_reading()  # This brings its own marks.

    files, sources = any_retakes(kind, len(marks))
    nudges = [any_nudge() if kind.has_nudges else "" for _ in marks]
    if kind.is_faint:
        divisor = random.choice([3, 6, 9, 14, 40])
        for samples in chapter, room, *files.values():
            samples[:] = [round(sample / divisor) for sample in samples]
    return Session(kind, chapter, room, marks, files, sources, nudges, reach, fade)


def all_sessions():
    """Yields each seed, and its session."""
    for seed, kind in enumerate(kind for kind in KINDS for _ in range(kind.count)):
        random.seed(seed)
        yield seed, any_session(kind)
