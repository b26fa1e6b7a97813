#!/usr/bin/env python3
"""Withdraws records while four loops of `check` keep the built program reading 100,000."""
import os
import subprocess
import threading
import time

PROGRAM = os.environ["PROGRAM"]
is_done = threading.Event()
codes = []


def run(*arguments, input=b"", timeout=None):
    command = [PROGRAM, "d", *arguments]
    return subprocess.run(command, input=input, stdout=subprocess.PIPE, timeout=timeout).returncode


def keep_reading():
    while not is_done.is_set():
        codes.append(run("check"))


assert run("create") == 0
assert run("apply", input="".join(f"put\t{n}\tEntry {n}\n" for n in range(100_000)).encode()) == 0

readers = [threading.Thread(target=keep_reading) for _ in range(4)]
try:
    for reader in readers:
        reader.start()
        time.sleep(0.03)

    # Each takes about as long as one check. The limit leaves room for a slow machine.
    for key in range(10):
        assert run("delete", str(key), timeout=8) == 0
        time.sleep(0.1)
finally:
    is_done.set()

for reader in readers:
    reader.join()
assert set(codes) == {0}
