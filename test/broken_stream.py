#!/usr/bin/env python3
"""Sends a sermon over TCP and resets the connection. It has to be written as if it were closed."""
import fcntl
import os
import random
import socket
import struct
import subprocess
import termios
import time
from pathlib import Path

RATE = 8000
OUTPUTS = "out.raw", "cuts.csv", "edit.edl"
OPTIONS = f"--rate {RATE} --channels 1 --fps 25 --running-time 45 --slot 42 --fade-out 2"
OPTIONS += " --cues /dev/null --out out.raw --cuts cuts.csv --edl edit.edl"

rng = random.Random(1)


def noise(decibels, seconds):
    level = 32768 * 10 ** (decibels / 20)
    return b"".join(struct.pack("<h", round(rng.gauss(0, level))) for _ in range(int(seconds * RATE)))


def run(audio, is_reset):
    """Returns the exit code, the summary and the outputs."""
    for name in OUTPUTS:
        Path(name).write_bytes(b"the last run's")

    with socket.create_server(("127.0.0.1", 0)) as server:
        sender = socket.create_connection(server.getsockname(), timeout=60)
        with server.accept()[0] as receiver:
            command = [os.environ["PROGRAM"], *OPTIONS.split()]
            process = subprocess.Popen(command, stdin=receiver, stderr=subprocess.PIPE, text=True)

    with sender:
        sender.sendall(audio)
        if is_reset:
            # A reset discards whatever hasn't been delivered yet.
            while process.poll() is None and any(fcntl.ioctl(sender, termios.TIOCOUTQ, bytes(4))):
                time.sleep(0.01)
            sender.setsockopt(socket.SOL_SOCKET, socket.SO_LINGER, struct.pack("ii", 1, 0))

    summary = process.communicate(timeout=60)[1]
    return process.returncode, summary, [Path(name).read_bytes() for name in OUTPUTS]


sermon = (noise(-20, 3) + noise(-65, 1.5)) * 10
for size, closed_code, written in (44 * RATE * 2, 4, 41 * RATE * 2), (len(sermon), 0, 42 * RATE * 2), (2, 4, 2):
    code, _, closed = run(sermon[:size], is_reset=False)
    assert code == closed_code and len(closed[0]) == written, (size, code, len(closed[0]))

    code, summary, outputs = run(sermon[:size], is_reset=True)
    assert code == 4 and outputs == closed and "Couldn't read" in summary, (size, code, summary)

for size in 0, 1:
    code, summary, outputs = run(sermon[:size], is_reset=True)
    assert code == 2 and set(outputs) == {b"the last run's"}, (size, code, summary)
