#!/usr/bin/env python3
"""Runs streams with a fade-out through the built program: one that stalls, and one of an hour."""
import array
import os
import resource
import signal
import subprocess
import threading

RATE = 48000
LOUD = b"zzaa  ad" * (RATE // 2)  # A second of stereo.
SILENT = bytes(len(LOUD))
LOOKAHEAD = 11  # Ten seconds and a frame, rounded up.


def start(seconds, options, may_end):
    """Feeds the audio, and then holds the stream open until `may_end` is set."""
    options += f" --running-time {len(seconds)} --fps 25 --cues cues.txt --cuts cuts.csv"
    command = [os.environ["PROGRAM"], *options.split()]
    process = subprocess.Popen(command, stdin=subprocess.PIPE, stdout=subprocess.PIPE)

    def feed():
        with process.stdin:
            process.stdin.writelines(seconds)
            may_end.wait()

    threading.Thread(target=feed, daemon=True).start()
    return process


def check_delay(fade):
    """The output falls no more than the fade's length further behind the input."""
    open("cues.txt", "w").close()
    may_end = threading.Event()
    process = start([LOUD] * 30, f"--slot 30 --fade-out {fade}", may_end)
    due = LOUD * (30 - LOOKAHEAD - fade)
    assert process.stdout.read(len(due)) == due
    may_end.set()
    assert len(due + process.stdout.read()) == len(LOUD) * 30 and process.wait() == 0


def check_hour():
    """A second is cut, and the last ten fade, but for a prayer of one second among them."""
    with open("cues.txt", "w") as sheet:
        sheet.write("59:57 59:58 prayer\n")
    may_end = threading.Event()
    may_end.set()
    process = start([LOUD] * 3580 + [SILENT] * 3 + [LOUD] * 17, "--slot 59:59 --fade-out 10", may_end)
    for second in [LOUD] * 3580 + [SILENT] * 2 + [LOUD] * 7:
        assert process.stdout.read(len(second)) == second

    expected = array.array("h", LOUD * 10)
    for index, value in enumerate(expected):
        following = 10 * RATE - 1 - index // 2
        if following // RATE != 2:
            expected[index] = int(value * following / (10 * RATE))
    assert process.stdout.read() == expected.tobytes() and process.wait() == 0

    peak_kb = resource.getrusage(resource.RUSAGE_CHILDREN).ru_maxrss
    assert peak_kb < 100_000, f"700 MB of audio took {peak_kb} KB of memory"


signal.alarm(300)  # A read that's never answered fails the test.
for fade in 0, 3, 10:
    check_delay(fade)
check_hour()
