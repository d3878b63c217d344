#!/usr/bin/env python3
"""Compares the built program, $PROGRAM, with a plain splicer, sample for sample.

The other tests run the SIMD code a lane at a time, and this runs its real instructions. The plain
splicer follows README.md and NOTES.md, and works out each sample by itself. sessions.py lists
the kinds of session that are tried, and how many of each.
"""
import csv
import itertools
import math
import os
import re
import struct
import subprocess
from collections import namedtuple
from fractions import Fraction

from sessions import all_sessions

RATE = 1000
FRAME = 10


def to_sample(scaled, unit):
    return max(-32768, min(32767, (scaled + unit // 2) // unit))


def blend(outgoing, incoming, i, size):
    def weight(at):
        return math.floor(math.sin(math.pi / 2 * (at + 0.5) / size) * 16384 + 0.5)

    return to_sample(outgoing * weight(size - 1 - i) + incoming * weight(i), 16384)


def energy(samples):
    return sum(sample * sample for sample in samples)


def frame_energies(samples, frame=FRAME):
    return [energy(samples[at:at + frame]) for at in range(0, len(samples), frame)]


def mean_power(frames, frame=FRAME):
    """A level is a whole number, and is worked out from whole powers."""
    return sum(total // frame for total in frames) // len(frames)


def measure_room(room):
    """Returns the exact power that speech has to stand out from, and the room's level."""
    frame = min(FRAME, len(room))
    frames = frame_energies(room, frame)[:len(room) // frame]
    usual = sorted(frames)[len(frames) * 3 // 4]
    steady = [total for total in frames if total <= usual * 10]
    return max(Fraction(sum(steady), len(steady) * frame), Fraction(1)), mean_power(steady, frame)


def is_above(total, floor):
    """Whether a frame with this energy is more than 10 dB above a power, which is a fraction."""
    return total * floor.denominator > 10 * floor.numerator * FRAME


def listen(samples, floor):
    """Returns the positions of the samples that are speech, their level and the background's."""
    frames = frame_energies(samples)
    voice = sorted(total for total in frames if is_above(total, floor))
    if len(voice) >= 50:
        voice = [total for total in voice if total <= voice[-11] * 10]
    if not voice:
        return [], None, None
    spoken = [total for total in voice if total * 10000 > voice[-1]]
    average = mean_power(spoken)
    counted = [total for total in spoken if total // FRAME * 10 >= average]
    positions = [at for at in range(len(samples)) if frames[at // FRAME] >= spoken[0]]
    unspoken = sorted(total for total in frames if total < spoken[0]) or [0]
    return positions, mean_power(counted), Fraction(unspoken[len(unspoken) // 2], FRAME)


def find_words(samples, speech, level):
    """Returns the positions of the speech that has at least a thirtieth of the level's power."""
    frames = frame_energies(samples)
    return [at for at in speech if frames[at // FRAME] * 30 >= level * FRAME]


def find_pauses(chapter, floor):
    """Returns the points of each pause in the whole chapter."""
    def is_quiet(at):
        return not is_above(energy(chapter[at:at + FRAME]), floor)

    groups = itertools.groupby(range(0, len(chapter), FRAME), is_quiet)
    runs = [list(frames) for quiet, frames in groups if quiet]
    pauses = [range(run[0], run[-1] + FRAME + 1) for run in runs if len(run) >= 5]
    ends = [at for at in (0, len(chapter)) if not any(at in pause for pause in pauses)]
    return pauses + [range(at, at + 1) for at in ends]


def cut_near(chapter, pauses, mark, earliest, latest, reach, fade):
    def rank(at):
        return energy(chapter[max(at - fade - FRAME, 0):at + fade + FRAME]), abs(at - mark), at

    allowed = [at for at in range(earliest, latest + 1) if abs(at - mark) <= reach]
    paused = [(abs(at - mark), at, pause) for pause in pauses for at in allowed if at in pause]
    nearest = min(paused)[2] if paused else allowed
    return min((at for at in allowed if at in nearest), key=rank)


def may_split(samples, pauses, cuts):
    return any(0 < at < len(samples) and not any(at in pause for pause in pauses) for at in cuts)


def cut_take(samples, first, last, floor, reach, fade):
    """Returns the two cuts in a retake's file, and whether one may split a word."""
    pauses = find_pauses(samples, floor)
    middle = ((first or 0) + (last or len(samples))) // 2
    start, end = 0, len(samples)
    if first is not None:
        start = cut_near(samples, pauses, first, 0, middle, reach, fade)
    if last is not None:
        end = cut_near(samples, pauses, last, middle, len(samples), reach, fade)
    return start, end, may_split(samples, pauses, (start, end))


def is_louder(target, chapter, start, end, floor):
    sides = chapter[max(start - 5 * RATE, 0):start], chapter[end:end + 5 * RATE]
    levels = [level for side in sides if (level := listen(side, floor)[1])]
    return levels and all(target > 4 * level for level in levels)


def has_faint_end(kept, level):
    powers = [energy(kept[at:at + FRAME]) // FRAME for at in range(0, len(kept), FRAME)]
    ends = powers[:50], powers[-50:]
    return len(powers) >= 50 and any(Fraction(sum(end), 50) * 100 < level for end in ends)


def nudged(level, nudge):
    """`nudge` is a cell of the marks. Its factor is rounded down to the units of a gain squared."""
    return level * Fraction(math.floor(10 ** (float(nudge or 0) / 10) * 4096**2), 4096**2)


def find_target(chapter, start, end, own, floor):
    """Returns the level to match, if any, and the positions of the old words after `start`."""
    speech, level, _ = listen(chapter[start:end], floor)
    reading = listen(chapter[max(start - 5 * RATE, 0):end + 5 * RATE], floor)[1]
    if speech and reading and level * 10 < min(own, reading):
        is_whisper = len(speech) >= 1.5 * RATE and level * 100 >= reading
        speech = speech if is_whisper else []
    target = level if len(speech) >= RATE / 2 else reading
    return target, find_words(chapter[start:end], speech, level)


# `speech` and `words` are positions in the retake, and `old_words` in what was removed.
Match = namedtuple("Match", "own target wanted gain speech words old_words background")


def match_retake(chapter, start, end, retake, nudge, room_floor):
    """Chooses the gain, and finds what's heard of the retake once it has that."""
    _, own, background = listen(retake, room_floor)
    target, old_words = find_target(chapter, start, end, own, room_floor)
    safe = 32767 * 4096 // max(abs(sample) for sample in retake)
    wanted = max(math.isqrt(nudged(target or own, nudge) * 4096**2 // own), 1)
    gain = min(wanted, safe, 65535)
    floor = min(room_floor, max(room_floor * 4096**2 / gain**2, 2 * background))
    speech, _, background = listen(retake, floor)
    words = find_words(retake, speech, own)
    return Match(own, target, wanted, gain, speech, words, old_words, background)


def find_warnings(chapter, start, end, retake, nudge, floor, match, is_split):
    """Returns the word of each warning, in order."""
    is_due = {
        "gain": match.gain < match.wanted * Fraction(95, 100),
        "louder": match.target and is_louder(nudged(match.target, nudge), chapter, start, end, floor),
        "faint": has_faint_end(retake[match.speech[0]:match.speech[-1] + 1], match.own),
        "split": is_split,
    }
    return [word for word in is_due if is_due[word]]


def lay_out(match, removed, first_fade, last_fade):
    """Returns where the patch starts in the retake, which may be before 0, and its size."""
    before = match.old_words[0] if match.old_words else removed // 2
    after = removed - 1 - match.old_words[-1] if match.old_words else removed - before
    origin = min(match.words[0] - before, match.speech[0] - first_fade)
    return origin, max(match.words[-1] + after, match.speech[-1] + last_fade) + 1 - origin


def room_loop(room, fade):
    seam = min(fade, len(room) // 2)
    ending = [blend(room[len(room) - seam + i], room[i], i, seam) for i in range(seam)]
    return room[seam:len(room) - seam] + ending


def make_voice(retake, match, loop, room_power):
    """Returns the retake with its gain, and with room sound added to its pauses."""
    missing = room_power - math.floor(match.background) * match.gain**2 // 4096**2
    share = math.isqrt(missing * 16384**2 // room_power) if missing > 0 else 0
    voice = [to_sample(sample * match.gain, 4096) for sample in retake]
    for at in set(range(len(retake))) - set(match.speech):
        voice[at] = to_sample(voice[at] * 16384 + loop[at % len(loop)] * share, 16384)
    return voice


def add_phrases(patch, origin, voice, speech, fade):
    """Fades the speech, with a margin, in over the room sound that's in `patch`."""
    margin = 10 * FRAME + fade
    near_speech = {at for said in speech[::FRAME] for at in range(said - margin, said + FRAME + margin)}
    kept = {at for at in near_speech if 0 <= at < len(voice) and 0 <= at - origin < len(patch)}
    starts = sorted(at for at in kept if at - 1 not in kept)
    ends = sorted(at + 1 for at in kept if at + 1 not in kept)
    for first, past in zip(starts, ends):
        n = min(fade, (past - first) // 2)
        for at in range(first, past):
            sample = voice[at]
            if at < first + n:
                sample = blend(patch[at - origin], sample, at - first, n)
            elif at >= past - n:
                sample = blend(sample, patch[at - origin], at - (past - n), n)
            patch[at - origin] = sample


def make_patch(chapter, start, end, retake, match, room, fade):
    """Returns the samples that go in place of the chapter's from `start` to `end`."""
    first_fade, last_fade = min(fade, len(chapter) - start), min(fade, end)
    origin, size = lay_out(match, end - start, first_fade, last_fade)
    loop = room_loop(room, fade)
    patch = [loop[(start + at) % len(loop)] for at in range(size)]
    voice = make_voice(retake, match, loop, measure_room(room)[1])
    add_phrases(patch, origin, voice, match.speech, fade)
    for i in range(first_fade):
        patch[i] = blend(chapter[start + i], patch[i], i, first_fade)
    for i in range(last_fade):
        patch[i - last_fade] = blend(patch[i - last_fade], chapter[end - last_fade + i], i, last_fade)
    return patch


def splice(chapter, marks, takes, nudges, room, reach, fade):
    """Each take is its samples, and whether one of the cuts in its file may split a word."""
    middles = [(start + end) // 2 for start, end in marks] + [len(chapter)]
    floor = measure_room(room)[0]
    pauses = find_pauses(chapter, floor)
    out, warnings, done = [], [], 0
    for i, (start, end) in enumerate(marks):
        cut_in = cut_near(chapter, pauses, start, done, middles[i], reach, fade)
        cut_out = cut_near(chapter, pauses, end, middles[i], middles[i + 1], reach, fade)
        retake, is_split = takes[i]
        is_split = is_split or may_split(chapter, pauses, (cut_in, cut_out))
        match = match_retake(chapter, cut_in, cut_out, retake, nudges[i], floor)
        out += chapter[done:cut_in] + make_patch(chapter, cut_in, cut_out, retake, match, room, fade)
        due = find_warnings(chapter, cut_in, cut_out, retake, nudges[i], floor, match, is_split)
        warnings += [(i, word) for word in due]
        done = cut_out
    return out + chapter[done:], warnings


def seconds(at):
    return "" if at is None else at / RATE


def save(path, samples):
    with open(path, "wb") as file:
        file.write(struct.pack(f"<{len(samples)}h", *samples))


def run_program(session):
    """Saves the session's files, and runs the built program on them."""
    save("chapter.raw", session.chapter)
    save("room.raw", session.room)
    for name, samples in session.files.items():
        save(f"takes/{name}", samples)

    has_times, has_nudges = session.kind.has_pickups, session.kind.has_nudges
    with open("marks.csv", "w") as file:
        columns = ["from", "to"] * has_times + ["nudge_db"] * has_nudges
        print("start,end,retake", *columns, sep=",", file=file)
        for (start, end), (name, *times), nudge in zip(session.marks, session.sources, session.nudges):
            cells = [*map(seconds, times)] * has_times + [nudge] * has_nudges
            print(seconds(start), seconds(end), name, *cells, sep=",", file=file)

    arguments = f"chapter.raw marks.csv -o out.raw --retakes takes --room room.raw --rate {RATE}"
    lengths = ["--reach", f"{session.reach}ms", "--fade", f"{session.fade}ms"]
    command = [os.environ["PROGRAM"], *arguments.split(), *lengths]
    return subprocess.run(command, capture_output=True, text=True)


def compare(session, label):
    kind, chapter, room, marks, files, sources, nudges, reach, fade = session
    run = run_program(session)

    floor, takes, stretches = measure_room(room)[0], [], []
    for name, first, last in sources:
        start, end, is_split = cut_take(files[name], first, last, floor, reach, fade)
        takes.append((files[name][start:end], is_split))
        stretches.append((str(start), str(end)))

    silent = [i for i, (samples, _) in enumerate(takes) if not listen(samples, floor)[0]]
    assert run.returncode == (1 if silent else 0), f"{label}: {run.stderr}"
    if silent:
        assert not kind.is_long, f"{label} has to be compared, since few are long"
        assert f"line {silent[0] + 2}:" in run.stderr, f"{label}: refusal"
        return

    expected, warnings = splice(chapter, marks, takes, nudges, room, reach, fade)
    with open("out.raw", "rb") as file:
        assert file.read() == struct.pack(f"<{len(expected)}h", *expected), f"{label}: audio"
    rows = list(csv.DictReader(run.stdout.splitlines()))
    assert int(rows[-1]["new_end"]) == len(expected), f"{label}: length"

    rows = [row for row in rows if row["part"] == "retake"]
    if kind.has_pickups:
        used = [(row["take_start"], row["take_end"]) for row in rows]
        assert used == stretches, f"{label}: stretches"

    places = [(row["retake"], row["new_time"]) for row in rows]
    printed = re.findall(r"warning: (\S+) at (\S+) .*(gain|louder|faint|split)", run.stderr)
    assert printed == [(*places[i], word) for i, word in warnings], f"{label}: warnings"


def main():
    os.mkdir("takes")
    for seed, session in all_sessions():
        compare(session, f"seed {seed}, {session.kind}")


main()
