# docket: a file without a past

`docket` is a command for court clerks who keep a docket and hand out copies of it. An ordinary file's layout
can hint that an entry was sealed or withdrawn. A docket's bytes depend only on its settings and on the
records and seals that it holds now. So a public copy is, byte for byte, the file in which the sealed entries
were never filed.

**A seal isn't encryption, so the docket itself must stay with the court.** Anyone who has the file can
read its sealed records. That goes for its journal, a `dump` and a copy made `--with-sealed` too.

## Filing, sealing and handing out a copy

Build the program with `stet build -o tmp/docket`, and put it on your PATH. Then run this in an empty folder:

```sh
# File three entries. Each is a record with a key and a value.
docket court.docket create
docket court.docket put cv-1/complaint 'Complaint'
docket court.docket put cv-1/witness 'Name of the informant'
docket court.docket put cv-10/petition 'Petition'

# Seal one, and hand out a public copy.
docket court.docket seal cv-1/witness
docket court.docket export public.docket
docket public.docket list    # prints cv-1/complaint and cv-10/petition

# Seal another, and refresh the copy.
docket court.docket seal cv-10/petition
docket court.docket export --replace public.docket
docket public.docket list    # prints just cv-1/complaint

# The copy is now the docket in which only the complaint was ever filed.
docket other.docket create
docket other.docket put cv-1/complaint 'Complaint'
cmp public.docket other.docket && echo identical
```

To hand out one case, add `--prefix cv-1/` to the export. End the prefix with the separator, since `cv-1`
would also match `cv-10/petition`. A case that's wholly sealed gives an empty docket, as one that was never
filed does.

A public terminal can go on using the copy during a refresh. It waits, and finds the whole earlier copy or the
whole new one, even if the refresh fails or is killed. So run a refresh that failed again, since the copy may
still have the entry.

**Take care not to swap a refresh's two names.** That's only caught if the court's docket has a sealed record
and you don't give `--with-sealed`. Otherwise the copy replaces the court's docket.

### Letting a terminal read the copy

To refresh a copy, the clerk needs permission to write it and its folder, and room there for a second copy.
The terminal only needs to read the copy, and the journal that a killed refresh leaves beside it. Mode 644 lets
everyone do that. This set-up lets in just the group `terminal`, which the clerk needn't be in, and works with
or without ACLs:

    sudo install -d -o clerk -g terminal -m 2750 /srv/public    # the folder passes on its group
    docket court.docket export --replace /srv/public/terminal.docket
    sudo chgrp terminal /srv/public/terminal.docket
    chmod 640 /srv/public/terminal.docket

Several clerks can share a copy through their group, with mode 664 and a folder that they can all write.

## Commands

| `docket FILE …` | What it does |
|-|-|
| `create [--slot-size BYTES] [--seed NUMBER]` | Makes an empty docket. Slots are 64 to 65,536 bytes, and 128 by default. Larger ones suit long records. The seed, 0 by default, varies the hashes. |
| `put [--sealed] KEY [VALUE]` | Files or replaces a record. With no VALUE, it reads standard input. Without `--sealed`, a new record is public, and a sealed one stays sealed. |
| `get KEY` | Prints the value exactly, with no line break added. |
| `delete`, `seal`, `unseal` `KEY...` | Withdraws, seals or unseals all of these records, or none if one is absent. A withdrawn record's seal goes with it. |
| `apply` | Makes all of the changes on standard input, in order, or none. |
| `list`, `dump` `[--public \| --sealed] [--prefix TEXT]` | Prints the keys, or the records as lines for `apply`, in the byte order of the keys. The options show just one kind, or just the keys that begin with those bytes. |
| `check` | Confirms that the file is exactly the one that its records make. |
| `export [--with-sealed] [--prefix TEXT] TO` | Checks the whole file, and copies its public records to a new docket with the same settings. It refuses a name that's taken. `--with-sealed` keeps the sealed records, still sealed. Use that for a backup, since `cp` can catch a change halfway. |
| `export --replace … TO` | Refreshes the docket TO, or makes it if there's none. TO gets a new copy's bytes, and keeps its own permissions. |
| `info` | Prints the settings and the table's size. |

`get`, `list`, `dump` and `info` are for the clerk, and include sealed records.

Keys and values are any bytes. If one may begin with a dash, put `--` first, as in `delete -- "$key"`.
A line for `apply` is `put KEY VALUE`, `put-sealed KEY VALUE`, `delete KEY`, `seal KEY` or `unseal KEY`, with
tabs between the fields. In those lines, and in `list`'s, `\t`, `\n`, `\r`, `\\` and `\xHH` are escapes.

| Exit code | What it means |
|-|-|
| 1 | There's no such record. |
| 2 | The arguments or the input have a mistake. That includes giving an option with a value twice, and a new name whose last part ends in `.docket-journal` or has over 240 bytes. |
| 3 | A file can't be read or written. |
| 4 | A file is damaged, or may have another docket's journal beside it. |

A refresh leaves TO's records alone, and fails:
- with 2, if TO is the docket being exported, under any name;
- with the code that `check` would give, if TO wouldn't pass that. Remove a damaged copy to start again;
- with 2, if TO has a sealed record and you didn't give `--with-sealed`;
- with 3, if the docket being exported is moved or replaced before the refresh has locked both files.

## What's proved

The proofs are about the engine, and not the command around it. The first six are about the header's counts
and what each slot of the table holds ("How it works" explains those). They suppose that the file was sound to
begin with, and that nothing else changes it during the command. src/meaning.stet says that exactly.

- **The records fix the table.** Two files with the same settings, records and seals have the same counts,
  the same number of slots and the same piece in every slot. The number of homes is the one given below.
- **A change leads to that table.** A batch that succeeds leaves no piece of a withdrawn or replaced record in
  a slot. Its changes take effect in order, and no other record changes.
- **A seal lasts** through a batch, unless a later change in it unseals or withdraws that key.
- **A copy, new or refreshed, has just the records that were asked for.** No piece of any other is put in it,
  however early the export stops. The pieces have their one arrangement for the copy's size.
- **A public copy never replaces a docket that has a sealed record.**
- **A record reads back.** `get` finds exactly the value that's filed under a key, or nothing if there's
  none, and fails only if a slot can't be read.
- **Bytes read back.** A header and a slot each decode to what was encoded. A slot that's read from the docket
  comes from its own place, and a changed one is given to the journal for that place. A sealed record never
  begins as a public one does.
- **`apply` reads what `dump` writes,** as filings of just those records, in order, with their seals.
- **The journal's steps come in order.** In a change that succeeds, the journal is written, the file is marked,
  the journal is copied in, the mark is cleared and the journal is removed. Each step is synced before the next.
  Recovery never drops a change once it has read a mark, unless it finds that the docket has been removed.
- **Recovery asks whose a journal is.** It only removes one after copying it in, or after that check has
  passed for an unmarked docket, or if it matches the mark of a docket that has been removed. The check's rule
  accepts an uncommitted journal for its own docket, and for none with another inode number.
- **Locks come first.** The steps that open a docket lock it before they look for an interrupted change, and
  those for a change lock out all other commands. Recovery checks a journal's name again once it has its lock.
- **Checks come first.** An export or a conversion only starts once the docket has passed its check, and a
  refresh once both have.
- **A journal's ACL lets in nobody new.** The rights that are worked out for a journal give nobody but its owner
  more than the docket does. They keep all of its readers, unless a group is shut out while others may read.

## What's only tested

Everything else is only tested, including these jobs:

- **The command** reads its arguments and input, accepts what's valid and refuses the rest. It asks the engine
  for the right thing, and prints just the selected records, in key order.
- **The bytes are identical.** The proofs stop where a slot is given to the journal. They leave out writing it
  and the header to disk, unused bytes, digests, `create`, conversion, and that a copy's size and counts give
  no hint of what was left out. Tests compare whole files and copies with a model's, after generated histories.
- **Recovery** restores the rules after a kill, a power cut or a disk failure, and leaves another docket's
  journal alone. Those are simulated at each file operation, and real kills are tried too.
- **An export that's cut off** leaves nothing that passes for a copy, and a refresh leaves one whole copy, even
  for a terminal that reads it from the journal. Neither changes the original, or writes a sealed record
  beside a public copy.
- **Commands at the same time** hold their locks for long enough, and take turns. That's tried in simulation
  and with real processes. Simulations also move, replace or remove a docket at each file operation.
- **A journal gets the right permissions** on a real disk with ACLs, and a simulated one without. One account
  stands for several people, with the files' IDs swapped.
- **Damage is refused.** Whatever is read is checked against its checksum and the digests as the program runs,
  and `check`, `list`, `dump` and `export` check the whole file. Tests try changed bytes, forged arrangements,
  lost writes and mixes of two states.

Two things were only tried by hand: that a journal gets its docket's SELinux label, and that the last build
without seals refuses a sealed record.

## Limits

### What's hidden and noticed
- The promise covers the file's bytes, and not its times or the disk's freed blocks. The records themselves
  can still tell, as the keys 1 and 3 suggest a 2.
- A damaged or stale slot has about one chance in four billion of passing. Nothing stops someone who rewrites
  the checksums, or searches for values that share one.
- Recovery assumes that a torn write harms only the bytes being written.

### Copies
- A new copy gets the docket's extended attributes, such as a comment, and its mode. So a copy of a read-only
  docket can't be refreshed until you make it writable.
- Damage in the original stops a refresh, so a newly sealed entry stays in the copy. `delete` on the copy
  still works.
- A killed export to a new name may leave part of a copy, whose records can be read from its bytes. Every
  command refuses it as damaged, even a refresh, so remove it.
- An export that fails removes its part of a copy, and leaves any other file that has taken the name. But it
  can't notice a swap at the very moment that it cleans up.
- Removing a copy after a killed refresh leaves its journal, with its records. The next copy is made, but
  commands refuse it until you remove that journal, unless it can pass for the old file as described below.

### Terminals
- After a kill, a terminal that can't write may be locked out if it reads by another hard link. It may also be
  if the change was made on the copy itself, and not by a refresh, and so was overwriting just a part. That
  lasts until a clerk opens the copy by the name that was being changed.
- A journal gets its docket's permissions, and names in an ACL any owner or group that the clerk can't give it.
  If the group would still keep a reader out, a refresh is refused with exit code 3. That takes a disk without
  ACLs and a mode such as 640, or any disk and one such as 604. Have the clerk join the group, or use the
  set-up above.
- Without ACLs, the program can't tell whether the copy's owner would be locked out. So it accepts
  `terminal:clerks` with mode 660, and if the terminal isn't in `clerks`, a killed refresh locks it out until a
  clerk opens the copy. On such a disk, let the terminal read through the copy's group or mode.

### Journals that are left behind
Before you move an interrupted docket, run `check` as a user who can write it, or else move its journal with it.
Beside a journal that may be another's, every command changes nothing and exits with 4. Move that journal beside
its docket, as OTHER.docket-journal, or remove it if that docket is gone or passes `check` without it.

- If the change hadn't reached a docket, that works under a new name without its journal. The journal then
  keeps its records at the old name, even after they're withdrawn, until you remove it.
- A docket that isn't marked may refuse its own journal. That happens if the two were copied or moved to another
  disk, if the disk doesn't keep inode numbers, as FAT doesn't, if you can't read the journal, or if an earlier
  build finished writing it. If you're sure that no other docket needs the journal, empty it, and the next
  command drops it. Removing it instead can leave the docket at the wrong size.
- If you copy a half-changed docket, copy its journal too, since the original removes that when it recovers.
  So does a running command whose docket is removed, so don't move a docket to another disk during a change.
- A file with the same inode number can take a journal for its own, as after `cp d old; cp backup d`. It has to
  have exactly the records that the change would leave, or the earlier ones if no slot had been overwritten
  yet. `old` may then be left without its journal, and `d` has its records.
- Don't swap journals under a running command. One whose journal is moved leaves it for the next command to
  remove, but it can't notice a swap at the very moment that it removes it.

### Waiting, speed and memory
On one machine, loading a million short records (a 269 MB file) took 2.5 s and 210 MB of memory. After that, a
`get` or a `put` took about 1 ms, and `check` 0.6 s. A public copy of all but one took 1.3 s and 52 MB, and
refreshing it 2.8 s.

- Long records in small slots make a refresh slow, and the terminal waits for most of it. With 300,000 records
  of 4,000 bytes, one took 93 s in the default slots, and 18 s with `--slot-size 4096`.
- A change that crosses one of the table's thresholds rewrites all of it, each time. Even a seal can cross one.
- A batch, a listing or a single record has to fit in memory a few times over.
- A refresh locks both dockets. So a suspended reader of the copy, with a refresh waiting for it, can hold up
  the original.
- Taking turns needs both flock and byte-range locks, as a local disk on Linux has.

### Earlier builds
- The file format is at version 3. A file of version 1 or 2 is checked and converted by the first command that
  opens it, which needs permission to write even if it only reads. Earlier builds can't read it after that.
- A build for version 3 from before seals opens any docket with no sealed record, such as a public copy. It
  takes a sealed record for damage, and refuses to read or change it, or to list, check or export its docket.
- Earlier builds don't join the queue in which changes wait for their turn.

## How it works

src/main.stet is the command, and src/docket.stet is the engine's interface.

- **Pieces.** A record is divided into pieces of one slot each, keyed by a hash of the record's key and the
  piece's number. A sealed record begins with two bytes that no public one can, and nothing else records the
  seal (src/records.stet, src/file_format.stet).
- **Placement.** Each piece has a home slot, and where two want one slot, the lower key gets it. A change
  shifts the pieces nearby, and blanks any slot that it frees (src/placement.stet, src/hash_table.stet).
- **Size.** The number of homes is the smallest power of two, from 16, that's at most three quarters full.
  Pieces that are pushed past the last home add a slot each.
- **Digests.** A tree of digests ties each 4 KB page to the header, so a slot that's left from an earlier state
  is refused. It adds about 0.2% to a large file (src/slot_file.stet, src/digest_tree.stet).
- **Copies.** An export lays the chosen pieces out afresh and writes the header last, or copies the bytes if it
  leaves nothing out (src/docket_copy.stet). A refresh writes through the copy's journal
  (src/docket_refresh.stet).
- **Journal.** A change goes to FILE.docket-journal first, and the docket is marked with that journal's digest
  while it's overwritten (src/journal.stet). After a kill, the next command finishes or drops the change
  (src/journal_recovery.stet). An unmarked docket only removes a journal that was barely begun, or that has its
  inode number and its header from just before or after the change (src/journal_format.stet). A reader who can't
  write reads a committed refresh from the journal (src/docket_opening.stet, src/journal_view.stet).
- **Turns.** Reads run side by side, and a change runs alone. A read that begins while a change is waiting
  goes after it (src/turns.stet).

To check a change to the code, run `stet prove --thorough` and then `stet test --thorough --scripts`. Without
`--thorough`, the scripts get a development build, whose extra logging fails test/permissions.py. The tests in
src/scenes/ run the command on a simulated machine, with a file for each subject, and those in test/ run the
built program. NOTES.md has the rules that must always hold.
