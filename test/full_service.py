#!/usr/bin/env python3
"""Runs a 61-minute stereo service through the built program, as a stream and as a file, and checks
every byte of the results. Then checks the picture's edit of a few cuts, across midnight."""
import csv
import math
import os
import random
import resource
import struct
import subprocess
import tempfile
import threading
from fractions import Fraction

RATE = 48000
WIDTH = 4  # Bytes in a sample.
FRAME = Fraction(RATE * 1001, 30000)
SLOT = 3510 * RATE
MIN_PAUSE = RATE // 2
FADE = RATE // 100
CUES = [(0, 240, "hymn"), (600, 900, "prayer"), (880, 960, "silence"), (3300, 3700, "music")]

rng = random.Random(1)


def sound(seconds, voice):
    """Hiss, mains hum and a DC offset, under a voice on the left channel."""
    audio = bytearray()
    for sample in range(seconds * RATE):
        turn = math.tau * sample / RATE
        room = 200 + 30 * math.sin(60 * turn) + rng.gauss(0, 25)
        speech = voice * (1.2 + math.sin(4 * turn)) * math.sin(170 * turn)
        audio += struct.pack("<hh", int(room + speech), int(room))
    return memoryview(bytes(audio))


def make_service():
    """Returns (first sample, is a pause, audio) for each phrase and pause."""
    speech, room = sound(7, 5000), sound(5, 0)
    parts, length = [], 0
    while length < 61 * 60 * RATE:
        for source, seconds in (speech, rng.uniform(1.5, 7)), (room, rng.lognormvariate(-0.25, 0.6)):
            audio = source[: int(seconds * RATE) * WIDTH]
            parts.append((length, source is room, audio))
            length += len(audio) // WIDTH
    return parts, length


def start(source, parts, length, stdout):
    command = [os.environ["PROGRAM"], source, "--running-time", f"{length / RATE:.6f}", "--slot", "58:30"]
    command += ["--fps", "29.97", "--cues", "cues.txt", "--cuts", "cuts.csv"]
    if source != "-":
        return subprocess.Popen(command, stdout=stdout)

    process = subprocess.Popen(command, stdin=subprocess.PIPE, stdout=stdout)

    def feed():
        with process.stdin:
            process.stdin.writelines(audio for _, _, audio in parts)

    threading.Thread(target=feed, daemon=True).start()
    return process


def check_cuts(cuts, length):
    saved = sum(cut["samples"] for cut in cuts)
    assert 0 <= SLOT - (length - saved) < FRAME
    assert saved == int(sum(cut["frames"] for cut in cuts) * FRAME)
    for cut in cuts:
        first, end = cut["first_sample"], cut["first_sample"] + cut["samples"] + FADE
        assert first == int(cut["first_frame"] * FRAME)
        assert all(end <= since * RATE or first >= until * RATE for since, until, _ in CUES)


def check_audio(output, parts, cuts):
    for first, is_pause, audio in parts:
        samples = len(audio) // WIDTH
        inside = [cut for cut in cuts if first <= cut["first_sample"] < first + samples]
        if not inside:
            assert output.read(len(audio)) == bytes(audio)
            continue

        [cut] = inside
        assert is_pause and samples - cut["samples"] >= MIN_PAUSE
        at = cut["first_sample"] - first
        shortened = output.read((samples - cut["samples"]) * WIDTH)
        assert shortened[: at * WIDTH] == audio[: at * WIDTH]
        assert shortened[(at + FADE) * WIDTH :] == audio[(at + cut["samples"] + FADE) * WIDTH :]
    assert output.read() == b""


def check_run(source, parts, length):
    # The first run gives the cut list, so that the second's audio can be checked as it streams.
    assert start(source, parts, length, subprocess.DEVNULL).wait() == 0
    with open("cuts.csv") as rows:
        columns = "first_frame", "frames", "first_sample", "samples"
        cuts = [{column: int(row[column]) for column in columns} for row in csv.DictReader(rows)]
    check_cuts(cuts, length)

    process = start(source, parts, length, subprocess.PIPE)
    check_audio(process.stdout, parts, cuts)
    assert process.wait() == 0


def frame_at(timecode):
    hours, minutes, seconds, frames = map(int, timecode.replace(";", ":").split(":"))
    minutes += 60 * hours
    return (60 * minutes + seconds) * 30 + frames - 2 * (minutes - minutes // 10)


def check_few_cuts(source, length):
    """Ten seconds are 300 frames, which four cuts can save."""
    command = [os.environ["PROGRAM"], source, "--running-time", f"{length / RATE:.6f}"]
    command += ["--slot", f"{length / RATE - 10:.6f}", "--fps", "29.97", "--cues", "cues.txt"]
    command += ["--cuts", "cuts.csv", "--out", "/dev/null"]
    command += ["--max-cuts", "4", "--edl", "-", "--start-timecode", "23:30:00;00"]
    events = subprocess.check_output(command, text=True).splitlines()[3:]
    with open("cuts.csv") as rows:
        cuts = [(int(row["first_frame"]), int(row["frames"])) for row in csv.DictReader(rows)]
    assert len(cuts) == 4 and sum(frames for _, frames in cuts) == 300

    shown = []
    for event in events:
        start, end, at, until = map(frame_at, event.split()[4:])
        start, end = ((frame - frame_at("23:30:00;00")) % frame_at("24:00:00;00") for frame in (start, end))
        assert at == len(shown) and until - at == end - start
        shown += range(start, end)

    gone = {first + offset for first, frames in cuts for offset in range(frames)}
    assert shown == [frame for frame in range(int(length / FRAME)) if frame not in gone]
    assert events[-1].split()[5] == "00:30:59;28"  # The service has 109,690 whole frames.


def main():
    with open("cues.txt", "w") as sheet:
        sheet.writelines(f"{since} {until} {kind}\n" for since, until, kind in CUES)
    parts, length = make_service()
    check_run("-", parts, length)

    with tempfile.NamedTemporaryFile(dir=".") as recording:
        recording.writelines(audio for _, _, audio in parts)
        recording.flush()
        check_run(recording.name, parts, length)
        check_few_cuts(recording.name, length)

    peak_kb = resource.getrusage(resource.RUSAGE_CHILDREN).ru_maxrss
    assert peak_kb < 100_000, f"700 MB of audio took {peak_kb} KB of memory"


main()
