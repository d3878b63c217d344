#!/usr/bin/env python3
"""Sends signals to the built program, $PROGRAM, while it's writing a long chapter."""
import os
import signal
import subprocess
import time

EARLIER = b"an earlier version"


def drafts():
    return [name for name in os.listdir() if name.startswith(".")]


def start(out, ignored=None):
    def set_signals():
        for number in signal.SIGINT, signal.SIGTERM, signal.SIGHUP:
            signal.signal(number, signal.SIG_IGN if number == ignored else signal.SIG_DFL)

    arguments = f"chapter.raw marks.csv --retakes . --room room.raw --rate 44100 -o {out}"
    return subprocess.Popen(
        [os.environ["PROGRAM"], *arguments.split()],
        stdout=subprocess.PIPE,
        stderr=subprocess.PIPE,
        preexec_fn=set_signals,
    )


def start_writing(out):
    """Starts a run, and returns once its draft is there."""
    run = start(out)
    while not drafts():
        assert run.poll() is None, run.communicate()
        time.sleep(0.001)
    return run


def write(path, contents):
    with open(path, "wb") as file:
        file.write(contents)


write("room.raw", bytes(1000))
write("marks.csv", b"start,end,retake\n")
write("out.raw", EARLIER)
os.symlink("out.raw", "link.raw")
write("chapter.raw", b"")
os.truncate("chapter.raw", 1 << 33)  # This takes no space, and no run gets to its end.

names = sorted(os.listdir())
for out in "out.raw", "link.raw":
    for number in signal.SIGINT, signal.SIGTERM, signal.SIGHUP:
        run = start_writing(out)
        run.send_signal(number)
        assert (run.communicate(), run.returncode) == ((b"", b""), -number), (out, number)
        assert sorted(os.listdir()) == names, (out, number, os.listdir())
        assert os.path.getsize("out.raw") == len(EARLIER), (out, number)

# Nothing can clean up after a kill, so the next run to that output does. Under nohup, a hangup
# doesn't stop that run.
run = start_writing("out.raw")
run.kill()
run.communicate()
assert drafts() and os.path.getsize("out.raw") == len(EARLIER)
os.truncate("chapter.raw", 1 << 26)
run = start("out.raw", ignored=signal.SIGHUP)
while run.poll() is None:
    run.send_signal(signal.SIGHUP)
    time.sleep(0.001)
assert (run.returncode, drafts(), os.path.getsize("out.raw")) == (0, [], 1 << 26)
