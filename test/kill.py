#!/usr/bin/env python3
"""Kills the built program partway through real changes and exports, and compares what's left."""
import os
import subprocess
from pathlib import Path

from interruptions import is_marked, start_and_kill

PROGRAM = os.environ["PROGRAM"]
DOCKET = Path("d")
JOURNAL = Path("d.docket-journal")
BATCH = Path("batch")
COPY = Path("copy")


def run(*arguments, input=b""):
    subprocess.run([PROGRAM, DOCKET, *arguments], input=input, check=True, stdout=subprocess.PIPE)


def filings(keys):
    return "".join(f"put\t{key}\tEntry {key}\n" for key in keys).encode()


def withdrawals(keys):
    return "".join(f"delete\t{key}\n" for key in keys).encode()


def sealings(keys):
    return "".join(f"put-sealed\t{key}\tSecret\nseal\t{key + 1}\n" for key in keys).encode()


run("create")
run("apply", input=filings(range(40_000)))
before = DOCKET.read_bytes()

shift = filings(range(40_000, 45_000)) + withdrawals(range(5_000))
grow = filings(range(40_000, 50_000))
shrink = withdrawals(range(20_000))
seal = sealings(range(0, 40_000, 10))
half_changed = 0
for changes in [shift, grow, shrink, seal]:
    BATCH.write_bytes(changes)
    DOCKET.write_bytes(before)
    run("apply", input=changes)
    after = DOCKET.read_bytes()

    for is_ready in [JOURNAL.exists, lambda: is_marked(DOCKET)]:
        for delay in [0, 0.001, 0.002, 0.005, 0.01, 0.02, 0.05]:
            DOCKET.write_bytes(before)
            with BATCH.open("rb") as batch:
                start_and_kill([PROGRAM, DOCKET, "apply"], is_ready, delay, stdin=batch)
            was_committed = is_marked(DOCKET)
            half_changed += was_committed

            run("info")
            assert DOCKET.read_bytes() in ([after] if was_committed else [before, after])
            assert not JOURNAL.exists()

assert half_changed > 0, "no kill came while the file was being changed"

DOCKET.write_bytes(before)
run("apply", input=seal)
original = DOCKET.read_bytes()
run("export", COPY)
whole = COPY.read_bytes()
names = sorted(os.listdir())
half_copied = 0
for delay in [0, 0, 0.001, 0.002, 0.005, 0.01, 0.02, 0.05]:
    COPY.unlink()
    start_and_kill([PROGRAM, DOCKET, "export", COPY], COPY.exists, delay)
    left = COPY.read_bytes()
    assert b"Secret" not in left and sorted(os.listdir()) == names
    assert DOCKET.read_bytes() == original
    if left != whole:
        half_copied += 1
        assert subprocess.run([PROGRAM, COPY, "info"], capture_output=True).returncode == 4

assert half_copied > 0, "no kill came while the copy was being written"
