# Reviews

## 2027-01-08: the program at fd480d1, with `export --replace`

### What was tried
All of this was on the built program. None of it gave a wrong answer, lost a record or panicked.
- 3,550 random batches with ten slot sizes. After each, the docket and a refreshed copy were compared with
  new dockets of the same records.
- 1,205 kills and disk errors, at each write, sync, lock, open and removal of three refreshes, a resize each
  way and a seal. A reader who couldn't write came next, and then one who could.
- Refreshes, kills, swapped names, batches and reads at once, for 45 s.
- A changed bit in each byte of a file, files cut short, files and journals of versions 1 and 2, and the
  last build without seals.
- Keys of every byte that an argument can hold, odd arguments and paths, links, closed streams, and piping
  a docket into itself.
- A record of 100 MB, 786,432 records at a threshold, and 64 KB slots. No command took over 5 s.

Power cuts weren't tried. Nor was a second account: for the bugs below, one account was bound by file
permissions, and the files' owners and groups were renumbered between the clerk's turn and the terminal's.

### Bugs
**1. An interrupted refresh can lock the terminal out of its copy.**
- Input: the copy `t` belongs to `clerk:terminal`, with mode 640, and the clerk isn't in the group
  `terminal`. Refreshes and the terminal's reads both work. Then the clerk's refresh is killed:

      strace -e inject=pwrite64:signal=KILL:when=5 docket court export --replace t    # as the clerk
      docket t get a                                                                  # as the terminal

- Right answer: the record, from the whole earlier copy or the whole new one. That's the ticket's first
  must-hold and rule 13 of NOTES.md, and README.md says that the terminal only needs to read the copy.
- What it did: it exited with 3 and `t.docket-journal: access is denied`. After an earlier kill (`when=2`),
  with `t` still untouched, it exited with 4 and `t.docket-journal may be another docket's journal`.
  README.md's limits allow for that second refusal, but not for the first.
- A refresh that fails on a disk error does the same, and `list` and `check` are refused too, until someone
  who can read the journal opens the copy. It also happens if `t` belongs to `terminal:clerks`, with mode 660,
  and the terminal isn't in `clerks`. It doesn't with mode 644.

**2. A refresh that succeeds can print a false warning about permissions.** This one is minor.
- Input: `docket court export --replace t`, with the first `t` above and no kill.
- Right answer: no output. The ticket says that the copy keeps its permissions and the export prints nothing.
- What it did: it exited with 0, and `t` kept its owner, group and mode. But each time, it printed `A saved
  file has fewer permissions or fewer attributes than it had before. (said once)` on standard error. So
  does a `put` on that file.

### For the owner to decide
README.md or NOTES.md allows each of these. Each was seen, and could hurt a user.
- **A swap of the names can destroy sealed records.** `docket copy export --replace --with-sealed court`
  exits with 0, and leaves the court's docket with only the public ones.
- **Removing a copy after a killed refresh leaves its journal,** which anyone who could read the copy can read.
  An entry that was sealed afterward was still in it. The next refresh exits with 0, but its copy is refused
  with 4, as are later refreshes, until the journal is removed.
- **A terminal that reads by another hard link** gets exit code 4 after a refresh is killed halfway. And if
  a refresh is killed early and the next is made by the other link, the first name is refused with 4, and
  its journal keeps an entry that was sealed in between.
- **A stalled reader of the copy can stop work on the court's docket.** With a `list` of the copy suspended and
  a refresh waiting for it, `seal` on the original waited too, and then so did `get`. With another pair of
  files, `seal` went ahead.
- **A first refresh that's cut off blocks the later ones,** even if it was only Ctrl-C. They exit with 4
  until someone removes the partial copy.
- **Damage in the original keeps a newly sealed entry on the terminal,** since the refresh is refused.
- **A copy of a read-only docket can't be refreshed.** It gets mode 444 too, so the second refresh exits with 3.
