#!/usr/bin/env python3
"""Kills a clerk's refresh at each of its writes, and has a terminal with other permissions read.

Everything runs as one user, bound by file permissions. To stand for another, it swaps its own IDs
with that one's in the files' owners and ACLs.
"""
import itertools
import os
import shutil
import struct
import subprocess
import sys
from contextlib import contextmanager
from pathlib import Path

PROGRAM = os.environ["PROGRAM"]
BOUND = ["setpriv", "--bounding-set=-all", "--inh-caps=-all"]
FOLDER = Path("folder")
COURT, COPY, JOURNAL = FOLDER / "court", FOLDER / "t", FOLDER / "t.docket-journal"
REFRESH = [PROGRAM, COURT, "export", "--replace", COPY]

CLERKS, TERMINALS = 201, 202
CLERK, TERMINAL = (101, CLERKS), (102, TERMINALS)

ACL, DEFAULT_ACL = "system.posix_acl_access", "system.posix_acl_default"
OWNER, USER, OWN_GROUP, GROUP, MASK, OTHERS = 1, 2, 4, 8, 16, 32


def set_acl(path, name, entries):
    os.setxattr(path, name, b"\2\0\0\0" + b"".join(struct.pack("<HHI", *e) for e in entries))


def swap_ids(user, group):
    swaps = {USER: {user: 0, 0: user}, GROUP: {group: os.getgid(), os.getgid(): group}}

    def swapped(tag, number):
        return swaps.get(tag, {}).get(number, number)

    for path in [FOLDER, *FOLDER.iterdir()]:
        os.chown(path, swapped(USER, path.stat().st_uid), swapped(GROUP, path.stat().st_gid))
        for name in {ACL, DEFAULT_ACL} & set(os.listxattr(path)):
            entries = struct.iter_unpack("<HHI", os.getxattr(path, name)[4:])
            set_acl(path, name, [(tag, rights, swapped(tag, n)) for tag, rights, n in entries])


@contextmanager
def standing_for(person):
    swap_ids(*person)
    yield
    swap_ids(*person)


def run(person, command):
    with standing_for(person):
        outcome = subprocess.run([*BOUND, *command], capture_output=True, text=True)
    return outcome.returncode, outcome.stdout, outcome.stderr


def set_up(user, group, mode):
    """Leaves a copy whose record 1 the court has since amended."""
    shutil.rmtree(FOLDER, ignore_errors=True)
    FOLDER.mkdir()
    for arguments in ["create"], ["put", "1", "Earlier"], ["export", COPY], ["put", "1", "Amended"]:
        subprocess.run([PROGRAM, COURT, *arguments], check=True)
    owners = [(FOLDER, CLERK, 0o775), (COURT, CLERK, 0o600), (COPY, (user, group), mode)]
    for path, owner, bits in owners:
        os.chown(path, *owner)
        path.chmod(bits)


def refresh_until(write):
    kill = ["strace", "-o", os.devnull, "-e", f"inject=pwrite64:signal=KILL:when={write}"]
    return run(CLERK, [*kill, *REFRESH])


def can_run_here():
    try:
        set_up(*CLERK, 0o600)
        set_acl(COPY, ACL, [(OWNER, 6, 0), (OWN_GROUP, 0, 0), (MASK, 4, 0), (OTHERS, 0, 0)])
        is_bound = run(TERMINAL, ["cat", COURT])[0] != 0
        return is_bound and run(CLERK, ["strace", "-o", os.devnull, "cat", os.devnull])[0] == 0
    except OSError:
        return False


if os.getuid() != 0 or not can_run_here():
    Path(os.environ["SKIP_FILE"]).write_text("it needs root, ACLs, setpriv and strace")
    sys.exit()

for setting in (CLERK[0], TERMINALS, 0o640), (TERMINAL[0], CLERKS, 0o660):
    for write in itertools.count(1):
        set_up(*setting)
        outcome = refresh_until(write)
        answer = run(TERMINAL, [PROGRAM, COPY, "get", "1"])
        assert answer in [(0, "Earlier", ""), (0, "Amended", "")], (setting, write, answer)
        if outcome[0] >= 0:
            assert write > 5 and outcome == (0, "", ""), (setting, outcome)
            break
