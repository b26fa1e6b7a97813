#!/usr/bin/env python3
"""Kills a clerk's refresh at each of its writes, and has a terminal with other permissions read.

Everything runs as one user, bound by file permissions. To stand for another, it swaps its own IDs
with that one's in the files' owners and ACLs.
"""
import itertools
import os
import shutil
import struct
import subprocess
import sys
from contextlib import contextmanager
from pathlib import Path

PROGRAM = os.environ["PROGRAM"]
BOUND = ["setpriv", "--bounding-set=-all", "--inh-caps=-all"]
FOLDER = Path("folder")
COURT, COPY, JOURNAL = FOLDER / "court", FOLDER / "t", FOLDER / "t.docket-journal"
REFRESH = [PROGRAM, COURT, "export", "--replace", COPY]

CLERKS, TERMINALS, VISITORS = 201, 202, 203
CLERK, COLLEAGUE = (101, CLERKS), (102, CLERKS)
TERMINAL, KIOSK, VISITOR = (103, TERMINALS), (104, TERMINALS), (105, VISITORS)

ACL, DEFAULT_ACL = "system.posix_acl_access", "system.posix_acl_default"
OWNER, USER, OWN_GROUP, GROUP, MASK, OTHERS = 1, 2, 4, 8, 16, 32


def set_acl(path, name, entries):
    os.setxattr(path, name, b"\2\0\0\0" + b"".join(struct.pack("<HHI", *e) for e in entries))


def swap_ids(user, group):
    swaps = {USER: {user: 0, 0: user}, GROUP: {group: os.getgid(), os.getgid(): group}}

    def swapped(tag, number):
        return swaps.get(tag, {}).get(number, number)

    for path in [FOLDER, *FOLDER.iterdir()]:
        os.chown(path, swapped(USER, path.stat().st_uid), swapped(GROUP, path.stat().st_gid))
        for name in {ACL, DEFAULT_ACL} & set(os.listxattr(path)):
            entries = struct.iter_unpack("<HHI", os.getxattr(path, name)[4:])
            set_acl(path, name, [(tag, rights, swapped(tag, n)) for tag, rights, n in entries])


@contextmanager
def standing_for(person):
    swap_ids(*person)
    yield
    swap_ids(*person)


def run(person, command):
    with standing_for(person):
        outcome = subprocess.run([*BOUND, *command], capture_output=True, text=True)
    return outcome.returncode, outcome.stdout, outcome.stderr


def set_up(user, group, mode):
    """Leaves a copy whose record 1 the court has since amended."""
    shutil.rmtree(FOLDER, ignore_errors=True)
    FOLDER.mkdir()
    for arguments in ["create"], ["put", "1", "Earlier"], ["export", COPY], ["put", "1", "Amended"]:
        subprocess.run([PROGRAM, COURT, *arguments], check=True)
    owners = [(FOLDER, CLERK, 0o775), (COURT, CLERK, 0o600), (COPY, (user, group), mode)]
    for path, owner, bits in owners:
        os.chown(path, *owner)
        path.chmod(bits)


def refresh_until(write):
    kill = ["strace", "-o", os.devnull, "-e", f"inject=pwrite64:signal=KILL:when={write}"]
    return run(CLERK, [*kill, *REFRESH])


def rights(person, path):
    """Returns whether the system lets this person open the file to read, and to write."""
    return [run(person, ["sh", "-c", f": {way} {path}"])[0] == 0 for way in ["<", ">>"]]


def can_run_here():
    try:
        set_up(*CLERK, 0o600)
        set_acl(COPY, ACL, [(OWNER, 6, 0), (OWN_GROUP, 0, 0), (MASK, 4, 0), (OTHERS, 0, 0)])
        is_bound = run(TERMINAL, ["cat", COURT])[0] != 0
        return is_bound and run(CLERK, ["strace", "-o", os.devnull, "cat", os.devnull])[0] == 0
    except OSError:
        return False


if os.getuid() != 0 or not can_run_here():
    Path(os.environ["SKIP_FILE"]).write_text("it needs root, ACLs, setpriv and strace")
    sys.exit()

for setting in (CLERK[0], TERMINALS, 0o640), (TERMINAL[0], CLERKS, 0o660):
    for write in itertools.count(1):
        set_up(*setting)
        outcome = refresh_until(write)
        answer = run(TERMINAL, [PROGRAM, COPY, "get", "1"])
        assert answer in [(0, "Earlier", ""), (0, "Amended", "")], (setting, write, answer)
        if outcome[0] >= 0:
            assert write > 5 and outcome == (0, "", ""), (setting, outcome)
            break


def plain():
    pass


def folder_passes_on_group():
    os.chown(FOLDER, -1, TERMINALS)
    FOLDER.chmod(0o2775)


def folder_admits_visitors():
    entries = [(OWNER, 6, 0), (OWN_GROUP, 6, 0), (GROUP, 6, VISITORS), (MASK, 6, 0), (OTHERS, 4, 0)]
    set_acl(FOLDER, DEFAULT_ACL, entries)


def copy_has_acl():
    """The visitor may only read, because of any mask, and the kiosk is kept out."""
    mode = COPY.stat().st_mode
    entries = [(OWNER, 6, 0), (USER, 0, KIOSK[0]), (OWN_GROUP, 4, 0), (GROUP, 6, VISITORS)]
    set_acl(COPY, ACL, [*entries, (MASK, 6, 0), (OTHERS, 0, 0)])
    COPY.chmod(mode)


# Whatever the set-up, the journal can be read by just those who can read the copy, and can't be
# written by anyone who can't write that.
for user, group, mode, extra in itertools.product(
    [CLERK[0], COLLEAGUE[0], TERMINAL[0]],
    [CLERKS, TERMINALS],
    [0o600, 0o604, 0o640, 0o644, 0o660, 0o664, 0o666],
    [plain, folder_passes_on_group, folder_admits_visitors, copy_has_acl],
):
    setting = user, group, oct(mode), extra.__name__
    set_up(user, group, mode)
    extra()
    earlier = COPY.read_bytes()
    is_writable = all(rights(CLERK, COPY))
    code, _, message = refresh_until(6)

    # No ACL can keep out a group that the clerk isn't in, and let in just the rest of the clerk's.
    is_foreign = group == TERMINALS and extra is not folder_passes_on_group
    if not is_writable or (mode == 0o604 and is_foreign):
        assert code == 3 and COPY.read_bytes() == earlier and not JOURNAL.exists(), setting
        continue

    assert code < 0 and message == "" and COPY.read_bytes() != earlier, (setting, message)
    readers = []
    for person in COLLEAGUE, TERMINAL, KIOSK, VISITOR:
        (reads, writes), of_journal = rights(person, COPY), rights(person, JOURNAL)
        assert of_journal in [[reads, writes], [reads, False]], (setting, person)
        readers += [(writes, person)] if reads else []

    for _, person in sorted(readers):  # One who can write may recover it, and so comes last.
        assert run(person, [PROGRAM, COPY, "get", "1"]) == (0, "Amended", ""), (setting, person)
