# Notes

## Open questions about the spec
None.

## Rules that must always hold
README.md has the limits of telling whose a journal is, which file has a name, and who may read a copy.

1. Two files with the same settings, records and seals are identical byte for byte, whatever their
   histories. So the table's size depends only on what it holds now.
2. A record reads back exactly as it was filed, until it's replaced or withdrawn. Then it leaves nothing
   behind, in the file or beside it.
3. A sealed record stays sealed until it's unsealed or withdrawn. Neither an earlier build nor damage
   to the file exports it or turns it public.
4. A public copy is, byte for byte, the docket in which only the public records that were asked for were
   ever filed. No sealed record is written to it or beside it, even by an export that's killed.
5. A change happens completely or not at all, and one that was reported done is kept. That includes the
   refresh (`export --replace`) of a copy, in which even a reader who can't write finds the whole earlier
   copy or the whole new one. After a kill, the next command restores all of these rules.
6. Commands that run at the same time act as if they took turns, and a waiting change gets its turn however
   many reads keep arriving. A slow refresh never brings back an entry that a later one left out, even if
   the original was replaced.
7. A damaged or half-changed file gets an error, and never a wrong answer. That includes one with sound
   slots from another of its states, as a lost write or a backup taken during a change leaves.
8. No command on one docket makes another impossible to recover, so none removes or alters a journal that
   another file needs. Apart from recovering its dockets, an export removes no file that it didn't make.
9. A refresh never changes the original's records, and one that's refused leaves TO's as they were. Without
   `--with-sealed`, it never replaces a docket that has a sealed record.
10. A docket that `create` or `export` reports as made has a name that the other commands can use.
11. A command whose docket is removed under it leaves no journal, unless it's killed or the disk fails.
12. Nobody gains access to a docket's records through its journal. A refresh whose journal would keep out a
    reader of TO is refused beforehand.

## Other rules

### Changes
- A line of a batch that withdraws, seals or unseals needs its record to be there after the lines before it.
- Every line of a batch ends with LF or CR LF, even the last, so input that was cut off within a line is
  refused. So is a blank line.
- A change that fails wasn't made, unless its message says that the next command will finish or drop it.
- A change that alters nothing doesn't touch the file, but a refresh always rewrites TO.
- If two keys ever had the same 128-bit hash, the second would be refused, with exit code 1.

### Copies
- `--prefix` takes the next argument as it is, even if that begins with a dash. It has no escapes.
- A refresh changes TO in place, so TO's other hard links get the new copy too.
- A refresh looks at TO's name, then at whether it's the original, then at TO's `check`, then at its seals,
  even those outside `--prefix`, and last at its journal's permissions. The first of these to fail gives the
  exit code. It may recover or convert either docket, as `check` would, even if it's then refused.

### Names and journals
- `create` never replaces a file. It and `export` make nothing, and exit with 3, if the journal's path would
  be too long for the system. A docket that's renamed to over 240 bytes can't be opened under that name.
- Symbolic links are followed, even at a refresh's TO. A half-changed file that's moved, copied or opened by
  another hard link is refused until its journal is put beside it.
- The name FILE.docket-journal belongs to the program, which removes whatever has it, unless that may be
  another docket's journal, or is a docket itself. `create` and `export` succeed beside one of those, and
  the new docket works once it's moved.
- A journal gets the permissions that its docket has when the change begins. If fewer can read it, any change
  but a refresh goes ahead, and says nothing.
- A change is refused, with exit code 3, if its file is moved or replaced before its journal is begun.
  After that, a new file of that name waits for it. It's finished in the file that was moved, or if that
  has no name left, it's dropped, with exit code 3. So is a killed command's change that's being recovered.
  If the docket goes before its recovery has begun, that command's journal stays.
- An export whose new copy is removed or replaced before it's synced exits with 3. One whose copy is moved
  goes on in that file, and leaves its part there if it fails.

### Waiting
- A command waits for its turn without a time limit. After 10 s it names the docket on standard error,
  and says that another command is using it.
- A read competes with the changes that came after it, and changes aren't served in order. A command that's
  killed while it waits holds up nobody, but a change that's suspended holds up reads.
- A command waits for a new copy that's being written, unless it comes in the instant after the file is
  made, when it's refused as damaged.

### Interruptions and damage
- Unless README.md says that they're locked out, a reader who can't write an interrupted docket gets the
  answers that recovery would lead to, even from `check`. Until it's recovered, a power cut may still drop a
  change that wasn't reported done, though that reader has seen it.
- A command may still work if the damage is in pages that it doesn't read, but a change never makes a stale
  page pass for a current one. Every answer is true of the state that the header is from, so an earlier
  state, whole, isn't damage.
- A mix of states in a file of an earlier version can't always be noticed, and is then converted as it stands.
