#!/usr/bin/env python3
"""Runs each kind of command with each kind of broken standard output, and compares it with a normal run."""
import contextlib
import os
import shutil
import subprocess
import time
from pathlib import Path

from program import command

SHEETS = "--seed 2 --grade easy --without anvil"
BOOKLET = "--booklet 1,0,0 --seed 2"
PUZZLE, ANSWER = "easy-2-puzzle.svg", "easy-2-answer.svg"

# Each has the options, and the name of any file that can't be saved.
RUNS = [
    ("--help", None),
    (f"{BOOKLET} -h", None),
    (SHEETS, None),
    (f"{SHEETS} --answer", None),
    (BOOKLET, None),
    *((f"{SHEETS} --out out", blocked) for blocked in [None, PUZZLE, ANSWER]),
    *((f"{BOOKLET} --out out", blocked) for blocked in [None, "booklet-1-0-0-2.html"]),
]


def unread_pipe():
    reader, writer = os.pipe()
    os.close(reader)
    return writer


# These run in the child, just before the program starts.
FAULTS = {
    "unread": lambda: os.dup2(unread_pipe(), 1),
    "closed": lambda: os.close(1),
    "read-only": lambda: os.dup2(os.open(os.devnull, os.O_RDONLY), 1),
}
if os.path.exists("/dev/full"):
    FAULTS["full"] = lambda: os.dup2(os.open("/dev/full", os.O_WRONLY), 1)


def saved():
    return {path.name: path.read_bytes() for path in Path("out").glob("*") if path.is_file()}


def run(options, blocked=None, fault=None):
    """Returns how the run ended, and what it saved."""
    shutil.rmtree("out", ignore_errors=True)
    if blocked:
        Path("out", blocked).mkdir(parents=True)
    return subprocess.run(command(*options.split()), capture_output=True, text=True, preexec_fn=fault), saved()


def check_faults(options, blocked):
    normal, files = run(options, blocked)
    assert normal.returncode == (1 if blocked else 0)
    assert blocked in normal.stderr if blocked else normal.stderr == ""
    for name, fault in FAULTS.items():
        print(options, blocked, name)
        broken, kept = run(options, blocked, fault)
        assert kept == files, f"it saved {list(kept)}"
        assert broken.returncode == 1, broken

        # Lost output is reported if there was any, and so is all that a normal run reports.
        errors = broken.stderr.splitlines()
        lost = [line for line in errors if "standard output" in line]
        assert len(lost) == (1 if normal.stdout else 0) and errors == lost + normal.stderr.splitlines(), broken

        # It's the same after 2>&1, where there's nowhere left to say so.
        mute, kept = run(options, blocked, lambda: (fault(), os.close(2) if name == "closed" else os.dup2(1, 2)))
        assert kept == files and mute.returncode == 1, mute


def check_stalled_reader():
    """Both sheets are saved while the pipe is still too full to take a name."""
    shutil.rmtree("out", ignore_errors=True)
    reader, writer = os.pipe()
    os.set_blocking(writer, False)
    with contextlib.suppress(BlockingIOError):
        while True:
            os.write(writer, b".")
    os.set_blocking(writer, True)

    with subprocess.Popen(command(*SHEETS.split(), "--out", "out"), stdout=writer) as tool, open(reader) as pipe:
        os.close(writer)
        deadline = time.monotonic() + 60
        while not Path("out", ANSWER).exists():
            assert time.monotonic() < deadline, "the answer waits for the reader"
            time.sleep(0.02)
        assert pipe.read().lstrip(".") == f"{PUZZLE}\n{ANSWER}\n"
    assert tool.returncode == 0 and saved() == run(f"{SHEETS} --out out")[1]


for options, blocked in RUNS:
    check_faults(options, blocked)
check_stalled_reader()
