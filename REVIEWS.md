# Reviews

## 2027-01-08: the program at fd480d1, with `export --replace`

### What was tried
All of this was on the built program. None of it gave a wrong answer, lost a record or panicked.
- 3,550 random batches with ten slot sizes. After each, the docket and a refreshed copy were compared with
  new dockets of the same records.
- 1,205 kills and disk errors, at each write, sync, lock, open and removal of three refreshes, a resize each
  way and a seal. A reader who couldn't write came next, and then one who could.
- Refreshes, kills, swapped names, batches and reads at once, for 45 s.
- A changed bit in each byte of a file, files cut short, files and journals of versions 1 and 2, and the
  last build without seals.
- Keys of every byte that an argument can hold, odd arguments and paths, links, closed streams, and piping
  a docket into itself.
- A record of 100 MB, 786,432 records at a threshold, and 64 KB slots. No command took over 5 s.

Power cuts weren't tried. Nor was a second account: for the bugs below, one account was bound by file
permissions, and the files' owners and groups were renumbered between the clerk's turn and the terminal's.

### Bugs
**1. An interrupted refresh can lock the terminal out of its copy.**
- Input: the copy `t` belongs to `clerk:terminal`, with mode 640, and the clerk isn't in the group
  `terminal`. Refreshes and the terminal's reads both work. Then the clerk's refresh is killed:

      strace -e inject=pwrite64:signal=KILL:when=5 docket court export --replace t    # as the clerk
      docket t get a                                                                  # as the terminal

- Right answer: the record, from the whole earlier copy or the whole new one. That's the ticket's first
  must-hold and rule 13 of NOTES.md, and README.md says that the terminal only needs to read the copy.
- What it did: it exited with 3 and `t.docket-journal: access is denied`. After an earlier kill (`when=2`),
  with `t` still untouched, it exited with 4 and `t.docket-journal may be another docket's journal`.
  README.md's limits allow for that second refusal, but not for the first.
- A refresh that fails on a disk error does the same, and `list` and `check` are refused too, until someone
  who can read the journal opens the copy. It also happens if `t` belongs to `terminal:clerks`, with mode 660,
  and the terminal isn't in `clerks`. It doesn't with mode 644.

**2. A refresh that succeeds can print a false warning about permissions.** This one is minor.
- Input: `docket court export --replace t`, with the first `t` above and no kill.
- Right answer: no output. The ticket says that the copy keeps its permissions and the export prints nothing.
- What it did: it exited with 0, and `t` kept its owner, group and mode. But each time, it printed `A saved
  file has fewer permissions or fewer attributes than it had before. (said once)` on standard error. So
  does a `put` on that file.

### For the owner to decide
README.md or NOTES.md allows each of these. Each was seen, and could hurt a user.
- **A swap of the names can destroy sealed records.** `docket copy export --replace --with-sealed court`
  exits with 0, and leaves the court's docket with only the public ones.
- **Removing a copy after a killed refresh leaves its journal,** which anyone who could read the copy can read.
  An entry that was sealed afterward was still in it. The next refresh exits with 0, but its copy is refused
  with 4, as are later refreshes, until the journal is removed.
- **A terminal that reads by another hard link** gets exit code 4 after a refresh is killed halfway. And if
  a refresh is killed early and the next is made by the other link, the first name is refused with 4, and
  its journal keeps an entry that was sealed in between.
- **A stalled reader of the copy can stop work on the court's docket.** With a `list` of the copy suspended and
  a refresh waiting for it, `seal` on the original waited too, and then so did `get`. With another pair of
  files, `seal` went ahead.
- **A first refresh that's cut off blocks the later ones,** even if it was only Ctrl-C. They exit with 4
  until someone removes the partial copy.
- **Damage in the original keeps a newly sealed entry on the terminal,** since the refresh is refused.
- **A copy of a read-only docket can't be refreshed.** It gets mode 444 too, so the second refresh exits with 3.

## 2027-01-08: a second review of the same code, at a16c7df

### What was tried
This looked where the first review didn't, on the built program. These found nothing wrong:
- 2,656 power cuts, half of them during the recovery from another. They were made by replaying the program's
  own writes, and losing unsynced sectors, sizes and names. They cover four refreshes, a resize each way and a
  seal. A reader who couldn't write came next, and then one who could.
- Every Unicode code point through `apply`, `dump` and `get`, file names that aren't UTF-8, `..` through links,
  ACLs, a folder that can't be listed, and a folder, a pipe or a link at the journal's name.
- Signals while input is read, pipes that don't block, and limits on file size and open files.
- Reads and refreshes against up to eight writers who never pause. None took over 1.1 s.
- A record of 2.2 GB, 100,000 keys as arguments, and 200,000 changes to one large record.

All three bugs came from removing or replacing a file while a command was using it. For the first two, `court`
has 300,000 short records, and there was no kill and no injected fault.

### Bugs
**1. An export deletes another docket that takes TO's name while it runs.**
- Input, with nothing at `t`:

      docket mine create; docket mine put a 'only copy'
      docket court export t &                       # or with --replace
      until [ -s t ]; do :; done; mv mine t; wait
      docket t get a

- Right answer: `only copy`. The export may fail, but that file isn't its own. NOTES.md says that `export`
  never replaces a file, and rules 5, 8 and 13 say that this docket is kept.
- What it did: the export exited with 3 and `t: no such file or folder`, and deleted the new `t`. Its record
  was lost for good, and no message said that a docket had been removed.
- The ticket's old habit, `rm t; docket court export t`, does it too if an earlier export is still writing. The
  later one exits with 0 and its copy then vanishes, or else both exit with 3. Either way the terminal has nothing.
  So does an export that meets a full disk after its part of a copy was moved aside.

**2. Removing or replacing a copy during its refresh locks everyone out of the new one.**
- Input, where `t` is a copy and `court` has the public record `w`:

      docket court export --replace t &
      until [ -s t.docket-journal ]; do :; done
      rm t; docket court seal w; docket court export t; wait    # or: mv another-copy t
      docket t get 1

- Right answer: the record, and no journal left. NOTES.md says that once its journal is begun, a change whose
  file is moved or replaced is finished in that file, and a new file of that name waits for it. That does
  happen after `mv t old`.
- What it did: the new export exited with 0. The refresh exited with 3, and said that the next command would
  finish or drop the change, but none does. `get` and later refreshes exit with 4 and `t.docket-journal may be
  another docket's journal`, until someone removes that. It has the copy's permissions, and still holds the
  text of `w`, which is now sealed.
- `mv backup court` during an `apply` locks the court's own docket in the same way.

**3. A slow refresh can put a sealed entry back on the terminal, if the original was replaced meanwhile.** The
window is narrow, and it was only seen with an injected delay.
- Input: `t` is a copy of `court`, whose inode number is the lower, and `backup` is one made `--with-sealed`.
  All have the public record `w`. The delay is at the refresh's last lock of the original.

      strace -e inject=flock:delay_enter=3s:when=5 docket court export --replace t &
      sleep 1; mv backup court; docket court seal w; docket court export --replace t
      wait; docket t get w

- Right answer: no such record. NOTES.md says that a slow refresh never brings back a record that a later one
  left out.
- What it did: both refreshes exited with 0. `w` was gone from `t` after the later one, and back as a public
  record after the slow one, though `court` had it sealed.

### For the owner to decide
Each of these was seen, and could hurt a user.
- **With long records, a refresh takes more than seconds.** For 300,000 records in the default slots, it took
  3 s with values of 200 bytes, 16 s with 1,000, and 93 s with 4,000 (a 4.3 GB file). The terminal's `get` waited
  up to 2 s, 12 s and 71 s. With `--slot-size 4096`, the last refresh took 18 s.
- **The advice on another docket's journal can leave a docket unreadable.** Kill a `put` that has just grown the
  file, and restore the folder from a `cp -a` of it. The docket is refused, with advice to remove the journal if
  its docket is gone. After that, even `dump` and `get` exit with 4 for the file's size. Only README.md says to
  empty the journal instead.
- **An interrupted `seal` on the copy itself can lock out a terminal that can't write,** with exit code 3, until a
  writer opens the copy. NOTES.md allows that.
- **Only the last `--prefix` counts.** An export with two exits with 0, and leaves out the first one's case.
- **A new public copy gets the docket's extended attributes,** such as a comment in `user.xdg.comment`.
  NOTES.md only says that it gets the permissions.
