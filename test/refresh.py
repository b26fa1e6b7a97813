#!/usr/bin/env python3
"""Refreshes a copy of 300,000 records with the built program, under a terminal's reads and kills."""
import os
import subprocess
import threading
from pathlib import Path

from interruptions import is_marked, start_and_kill

PROGRAM = os.environ["PROGRAM"]
COURT = Path("court")
PUBLIC = Path("public")
JOURNAL = Path("public.docket-journal")
REFRESH = [PROGRAM, COURT, "export", "--replace", PUBLIC]


def run(*arguments, input=b""):
    return subprocess.run([PROGRAM, *arguments], input=input, capture_output=True)


def succeed(*arguments, input=b""):
    outcome = run(*arguments, input=input)
    assert outcome.returncode == 0, outcome
    return outcome.stdout


succeed(COURT, "create")
succeed(COURT, "apply", input="".join(f"put\t{n}\tEntry {n}\n" for n in range(300_000)).encode())
succeed(COURT, "put", "witness", "Informant")
succeed(COURT, "export", "--replace", PUBLIC)
PUBLIC.chmod(0o640)
earlier = PUBLIC.read_bytes()

succeed(COURT, "seal", "witness")
succeed(COURT, "put", "7", "Amended")
succeed(COURT, "export", "fresh")
original, fresh = COURT.read_bytes(), Path("fresh").read_bytes()

# The terminal gets the earlier answer until it gets the new one, and never an error.
answers = []
is_done = threading.Event()


def keep_reading():
    while not is_done.is_set():
        answers.append(run(PUBLIC, "get", "7").stdout)


terminal = threading.Thread(target=keep_reading)
terminal.start()
try:
    subprocess.run(REFRESH, check=True, timeout=30)
finally:
    is_done.set()
    terminal.join()

count = answers.count(b"Entry 7")
assert count > 0 and answers[count:] == [b"Amended"] * (len(answers) - count)
assert PUBLIC.read_bytes() == fresh and PUBLIC.stat().st_mode & 0o777 == 0o640

names = sorted(os.listdir())
half_changed = 0
for is_ready in [JOURNAL.exists, lambda: is_marked(PUBLIC)]:
    for delay in [0, 0.01, 0.1]:
        PUBLIC.write_bytes(earlier)
        start_and_kill(REFRESH, is_ready, delay)
        was_committed = is_marked(PUBLIC)
        half_changed += was_committed
        assert not JOURNAL.exists() or b"Informant" not in JOURNAL.read_bytes()

        succeed(PUBLIC, "info")
        assert PUBLIC.read_bytes() in ([fresh] if was_committed else [earlier, fresh])
        assert sorted(os.listdir()) == names and COURT.read_bytes() == original

assert half_changed > 0, "no kill came while the copy was being changed"
