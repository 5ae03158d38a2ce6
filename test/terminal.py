#!/usr/bin/env python3
"""Runs at a terminal. It's refused for the audio, in or out and by any name, but not for the rest."""
import itertools
import os
import pty
import subprocess
from pathlib import Path

Path("in.raw").write_bytes(bytes(400))
_keyboard, terminal = pty.openpty()
sources = ["in.raw", "", "-", "/dev/stdin", os.ttyname(terminal)]
outputs = ["-o out.raw", "", "-o -", "-o /dev/stdout", f"-o {os.ttyname(terminal)}"]

for source, output in itertools.product(sources, outputs):
    options = "--rate 1000 --running-time 0.1 --slot 1 --fps 25 --cues /dev/null --cuts cuts.csv"
    command = [os.environ["PROGRAM"], *f"{source} {output} {options}".split()]
    ran = subprocess.run(command, stdin=terminal, stdout=terminal, stderr=subprocess.PIPE, timeout=20)

    case = f"{source} {output}: {ran.returncode} {ran.stderr}"
    if (source, output) == ("in.raw", "-o out.raw"):
        assert ran.returncode == 0, case
    else:
        assert ran.returncode == 2 and b"terminal" in ran.stderr, case


def show_edit(options):
    """Returns the exit code, and what a terminal with all three standard streams shows."""
    screen, streams = pty.openpty()
    usual = "in.raw --rate 1000 --running-time 0.1 --slot 1 --fps 25 --cues /dev/null"
    command = [os.environ["PROGRAM"], *f"{usual} {options}".split()]
    ran = subprocess.run(command, stdin=streams, stdout=streams, stderr=streams, timeout=20)
    os.write(streams, b"$")
    shown = b""
    while not shown.endswith(b"$"):
        shown += os.read(screen, 4096)
    return ran.returncode, shown.decode()


# The edit may share a terminal with the summary, but still not with the cut list or the audio.
for name in "-", "/dev/stdout", "/dev/stderr":
    code, shown = show_edit(f"-o out.raw --cuts cuts.csv --edl {name}")
    assert code == 0 and shown.startswith("TITLE: TIGHTEN"), shown
    assert "00:00:00:02\r\nRecording" in shown and "fits the slot" in shown, shown

for options in "-o out.raw --edl - --cuts /dev/stdout", "--edl - --cuts cuts.csv":
    code, shown = show_edit(options)
    assert code == 2 and "TITLE" not in shown, shown
