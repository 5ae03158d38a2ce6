#!/usr/bin/env python3
"""Names a file in every way for each output. No output may replace an input or mix with another,
and a name that leads to a file of its own has to work."""
import itertools
import os
import subprocess
import tempfile
from pathlib import Path

RECORDING = bytes(4000)
SHEET = b"0 0.1 silence\n"
TIMES = "--rate 1000 --running-time 1 --slot 1 --fps 25"
OUTPUTS = {"--out": "out.raw", "--cuts": "cuts.csv", "--edl": "edit.edl"}
FILES = {"audio": "in.raw", "--cues": "cues.txt"} | OUTPUTS


def link(target, at):
    os.symlink(target, at)
    return at


def hard_link(name):
    if not os.path.exists(name):
        return name
    os.link(name, "hard")
    return "hard"


SPELLINGS = {
    "plain": lambda name: name,
    "absolute": os.path.abspath,
    "through a folder": lambda name: f"folder/../{name}",
    "through a linked folder": lambda name: f"{link('.', 'here')}/{name}",
    "link": lambda name: link(name, "link"),
    "absolute link": lambda name: link(os.path.abspath(name), "link"),
    "link from a folder": lambda name: link(f"../{name}", "folder/link"),
    "link to a link": lambda name: link(link(name, "first"), "second"),
    "hard link": hard_link,
}


def check_names(output, other, spelling, outputs_exist):
    """Runs with `output` leading to the file that's meant for `other`."""
    os.mkdir("folder")
    before = {"in.raw": RECORDING, "cues.txt": SHEET}
    if outputs_exist:
        before |= {name: f"last week's {name}".encode() for name in OUTPUTS.values()}
    for name, contents in before.items():
        Path(name).write_bytes(contents)

    names = FILES | {output: SPELLINGS[spelling](FILES[other])}
    command = [os.environ["PROGRAM"], names.pop("audio"), *itertools.chain(*names.items())]
    command += TIMES.split()
    ran = subprocess.run(command, capture_output=True)

    case = f"{output} as {other}, {spelling}, {outputs_exist=}: {ran.returncode} {ran.stderr}"
    assert ran.returncode == (0 if output == other else 2), case
    if output == other:
        assert Path(names["--out"]).read_bytes() == RECORDING, case
        assert Path(names["--cuts"]).read_bytes().startswith(b"cut,"), case
        assert Path(names["--edl"]).read_bytes().startswith(b"TITLE:"), case
    else:
        after = {name: Path(name).read_bytes() for name in FILES.values() if os.path.exists(name)}
        assert after == before, case


def check_streams(out, stdout, stderr):
    """However the streams are redirected, a run that succeeds has written just the audio."""
    Path("in.raw").write_bytes(RECORDING)
    command = f'"$PROGRAM" in.raw --cues /dev/null --cuts cuts.csv {TIMES} {out} {stderr}'
    script = f"set -o pipefail; {{ {command}; }} {stdout}"
    code = subprocess.run(["bash", "-c", script], capture_output=True).returncode

    case = f"{script}: {code}"
    is_discarded = stdout == "> /dev/null"
    is_mixed = stderr in ("2>&1", "2>> /dev/stdout") and not is_discarded
    assert code == (2 if is_mixed else 0), case
    assert is_mixed or is_discarded or Path("out.raw").read_bytes() == RECORDING, case


top = os.getcwd()
for choices in itertools.product(OUTPUTS, FILES, SPELLINGS, [True, False]):
    os.chdir(tempfile.mkdtemp(dir=top))
    check_names(*choices)

for choices in itertools.product(
    ["", "--out -", "--out /dev/stdout"],
    ["> out.raw", ">> out.raw", "| cat > out.raw", "> /dev/null"],
    ["", "2> log", "2> /dev/null", "2>&1", "2>> /dev/stdout"],
):
    os.chdir(tempfile.mkdtemp(dir=top))
    check_streams(*choices)
