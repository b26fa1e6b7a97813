# Notes

## Open questions about the spec
- **Does "revealing nothing" reach past the file's bytes?** It's taken not to. The modification time,
  the file system's freed blocks and any earlier copy can all show that something changed.
- **What should happen to a journal whose file was moved after a kill?** A journal is only found by its
  file's name, and that's taken to be enough. It leaves two harms, until the journal is moved too:
  - If another docket takes the name, the first command on it removes the journal, for rule 3. A
    half-changed file that was moved aside is then refused for good. The alternative is to refuse the
    new docket until someone moves or removes the journal.
  - If the change hadn't reached the file, the file works under its new name or by another hard link.
    The journal then stays at the old name, with records that may later be withdrawn. The alternative is
    to mark the file before its journal is begun, so that it's refused under any other name.
- **May readers keep a change waiting?** It's taken that they may, since there's no queue. While reads
  keep overlapping, even a withdrawal waits, and exports still have its record. A queue would need a
  second lock, and the alternative is to let in one reader at a time.
- **Does an earlier state, whole, count as damage?** It's taken not to, since a file without a past
  can't show that it's out of date. Every answer is true of the state that the header is from. So if the
  header and all that a `get` reads were rolled back together, it gives that state's answer, and only
  `check` notices any later pages.
- **May a command that only reads convert a file of an earlier version?** It's taken that it may, so
  that rules 1 and 7 hold for every file that gives an answer. So a read-only copy of version 1 or 2 has
  to be copied to a writable place first. A mix of states that's already in such a file can't always be
  noticed, and is then converted as it stands. In version 2, that takes a value with a CRC-32C inside it.
- **Is a slow change at a threshold acceptable?** Sizes that depend only on the contents leave no
  room for slack, so filing and withdrawing one record right at a threshold rewrites the whole table
  each time. The promise was put ahead of the speed.

## Rules that must always hold
1. Two files with the same settings and records are identical byte for byte, whatever their
   histories.
2. The table's size depends only on what it holds now.
3. A withdrawn or replaced record leaves nothing behind, in the file or beside it.
4. A record reads back exactly as it was filed, until it's replaced or withdrawn.
5. A change happens completely or not at all, and one that was reported done is kept. After a kill,
   the next command restores all of these rules.
6. Commands that run at the same time act as if they took turns.
7. A damaged or half-changed file gets an error, and never a wrong answer. That includes one with sound
   slots from another of its states, as a lost write or a backup taken during a change leaves.

## Other rules
- Withdrawing a record that isn't there refuses the whole command, so a mistyped key can't pass for a
  sealed entry.
- The changes in a batch take effect in order. Every line ends with LF or CR LF, even the last, so
  input that was cut off within a line is refused. So is a blank line.
- `create` and `export` never replace a file. A killed `export` may leave part of a copy, which
  commands refuse as damaged. Its records can still be read from its bytes.
- The name FILE.docket-journal belongs to the program, which removes whatever has it. The journal and
  an export get the docket's permissions.
- A docket's name has to leave room for that ending, so on most disks it can have 240 bytes. `create` and
  `export` accept a longer one, but the file can't be opened until it's renamed.
- A half-changed file that's moved, copied or opened by another hard link is refused until its journal
  is put beside it. Symbolic links are followed, so they need no care.
- A change is refused, with exit code 3, if its file is moved or replaced before its journal is begun.
  After that, it's finished in the file that was moved, and a new file of that name waits for it.
- Reading needs no permission to write, unless there's an interrupted change to recover, or the file
  is of an earlier version.
- A command may still work if the damage is in pages that it doesn't read. A change never makes a stale
  page pass for a current one.
- A change that fails wasn't made, unless its message says that the next command will finish or drop it.
- A change that alters nothing doesn't touch the file.
- A command waits for its turn without a time limit, and says so on standard error after 10 s.
- If two keys ever had the same 128-bit hash, the second would be refused, with exit code 1.
