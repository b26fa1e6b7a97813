# Notes

## Open questions about the spec
None.

## Rules that must always hold
1. Two files with the same settings, records and seals are identical byte for byte, whatever their
   histories. One with no sealed record has the bytes that it had before there were seals.
2. The table's size depends only on what it holds now.
3. A withdrawn or replaced record leaves nothing behind, in the file or beside it.
4. A record reads back exactly as it was filed, until it's replaced or withdrawn.
5. A change happens completely or not at all, and one that was reported done is kept. After a kill,
   the next command restores all of these rules.
6. Commands that run at the same time act as if they took turns.
7. A damaged or half-changed file gets an error, and never a wrong answer. That includes one with sound
   slots from another of its states, as a lost write or a backup taken during a change leaves.
8. No command on one docket makes another impossible to recover. So none removes or alters a journal that
   another file needs. README.md has the limits of telling whose a journal is.
9. However many reads keep arriving, a waiting change gets its turn.
10. A docket that `create` or `export` reports as made has a name that the other commands can use.
11. A public copy is, byte for byte, the docket in which only the public records that were asked for were
    ever filed. No sealed record is written to it or beside it, even by an export that's killed.
12. A sealed record stays sealed until it's unsealed or withdrawn. Neither an earlier build nor damage
    to the file exports it or turns it public.
13. Once TO is a docket, a command on it finds the whole earlier copy or the whole new one, even if its
    refresh (`export --replace`) fails or is killed. That includes a reader who can't write it.
14. A refresh never changes the original's records, and one that's refused leaves TO's as they were.
15. A refresh without `--with-sealed` never replaces a docket that has a sealed record.
16. An export never removes a file that it didn't make, though it recovers its dockets as any command does.
    README.md has the limit of telling which file has a name.
17. A slow refresh never brings back an entry that a later one left out, even if the original was replaced.
18. A command whose docket is removed under it leaves no journal, unless it's killed or the disk fails.
19. Nobody gains access to a docket's records through its journal. A refresh whose journal would keep out a
    reader of TO is refused beforehand. README.md has the limit of telling who that is.

## Other rules
- The promise covers the file's bytes, and not its times or the disk's freed blocks.
- An earlier state, whole, isn't damage. Every answer is true of the state that the header is from, so
  if the header and all that a `get` reads were rolled back together, only `check` notices later pages.
- A command that only reads may convert a file of an earlier version, so a read-only copy of one has to
  be copied to a writable place first. A mix of states that's already in such a file can't always be
  noticed, and is then converted as it stands.
- A change at a threshold may be slow: filing and withdrawing one record there rewrites the whole table
  each time. A seal adds two bytes to its record, which may need one more piece, so it can cross one too.
- If a change hadn't reached a file that's then renamed, the file works, and its journal may stay at the
  old name.
- Withdrawing, sealing or unsealing a record that isn't there refuses the whole command, so a mistyped
  key can't pass for a sealed entry. In a batch, it has to be there when its line's turn comes.
- `--prefix` takes the next argument as it is, even if that begins with a dash. It has no escapes.
- The changes in a batch take effect in order. Every line ends with LF or CR LF, even the last, so
  input that was cut off within a line is refused. So is a blank line.
- `create` never replaces a file, and nor does `export` without `--replace`. A killed `export` to a new
  name may leave part of a copy, which commands refuse as damaged, even a refresh. Its records can still
  be read from its bytes. A command waits for a new copy that's being written, unless it comes in the
  instant after the file is made, when it's refused in the same way.
- An export whose new copy is removed or replaced before it's synced exits with 3. One whose copy is moved
  goes on in that file, and leaves its part there if it fails.
- A refresh changes TO in place, so a user who can't write TO gets exit code 3.
- A refresh is a change to TO and a read of the original, both at one moment. It exits with 3 if the
  original's name no longer leads to the file that it opened by the time that it has locked both. It follows
  a symbolic link at TO, and TO's other hard links get the new copy too.
- A refresh looks at TO's name first, then at whether it's the original, then at TO's `check`, and then at
  its seals, even those outside `--prefix`. The first of these to fail gives the exit code. It may
  recover or convert either docket, as `check` would, even if it's then refused.
- `create` and `export` succeed beside another docket's journal, and leave it alone. The new docket is
  refused until the journal is moved, and then works.
- A finished journal from a build that didn't label them is refused beside a docket that isn't marked,
  even if the docket stayed in place, since it doesn't say whose it is.
- The name FILE.docket-journal belongs to the program, which removes whatever has it, unless that may be
  another docket's journal, or is a docket itself. A new copy gets the docket's permissions, and a journal
  those that the docket has when the change begins.
- Only a refresh is refused for its journal's permissions, and that's checked last. Another change goes ahead
  with a journal that fewer can read, and says nothing.
- `create` and `export` also make nothing, and exit with 3, if the journal's path would be too long for
  the system. A docket that's renamed to over 240 bytes can't be opened until it's renamed again.
- A half-changed file that's moved, copied or opened by another hard link is refused until its journal
  is put beside it. Symbolic links are followed, so they need no care.
- A change is refused, with exit code 3, if its file is moved or replaced before its journal is begun.
  After that, a new file of that name waits for it. It's finished in the file that was moved, or if that
  has no name left, it's dropped, with exit code 3. So is a killed command's change that's being recovered.
  If the docket goes before its recovery has begun, that command's journal stays.
- Reading needs no permission to write, unless the file is of an earlier version, or an interrupted change
  was overwriting just a part of it. After any other interruption, a reader who can't write gets the
  answers that recovery would lead to, even from `check`, and leaves the journal for one who can. Until
  then, a power cut may still drop a change that wasn't reported done, though that reader has seen it.
- A command may still work if the damage is in pages that it doesn't read. A change never makes a stale
  page pass for a current one.
- A change that fails wasn't made, unless its message says that the next command will finish or drop it.
- A change that alters nothing doesn't touch the file, but a refresh always rewrites TO.
- A command waits for its turn without a time limit. After 10 s it names the docket on standard error,
  and says that another command is using it.
- A read waits for the changes that were already waiting when it began, and then competes with any
  later ones. Changes aren't served in order. A command that's killed while it waits holds up nobody, but
  a change that's suspended holds up reads.
- If two keys ever had the same 128-bit hash, the second would be refused, with exit code 1.
