# docket: a file without a past

A record file whose bytes depend only on its settings, and the records and seals that it holds now. Its
layout shows nothing of the order of filings, or of what was withdrawn.

Build it with `stet build -o tmp/docket`, and put that on your PATH.

    docket a.docket create
    docket a.docket put 1 'Complaint'
    docket a.docket put 2 'Motion filed in error'
    docket a.docket put 3 'Answer'
    docket a.docket delete 2
    docket a.docket export public.docket

    docket b.docket create
    printf 'put\t3\tAnswer\nput\t1\tComplaint\n' | docket b.docket apply
    cmp public.docket b.docket && echo identical

The promise covers the file's bytes. It doesn't cover the file's times or the disk's freed blocks, and
the records themselves can still tell: the keys 1 and 3 above suggest a 2. Nothing is encrypted.

## Sealing an entry, and handing out its case

    docket court.docket create
    docket court.docket put cv-1/complaint 'Complaint'
    docket court.docket put cv-1/witness 'Name of the informant'
    docket court.docket put cv-10/petition 'Petition'
    docket court.docket seal cv-1/witness
    docket court.docket export --prefix cv-1/ cv-1.docket
    docket cv-1.docket list    # prints just cv-1/complaint

The copy is, byte for byte, the docket in which only the complaint was ever filed. A case that's wholly
sealed gives an empty docket, as one that was never filed does. End the prefix with the separator, since
`cv-1` would also match `cv-10/petition`.

**A seal isn't encryption, so the docket itself must stay with the court.** Anyone who has the file can
read its sealed records. That goes for its journal, a `dump` and a copy made `--with-sealed` too.

## Refreshing a public copy

    docket court.docket export --replace terminal.docket    # the first one makes it
    docket court.docket seal cv-10/petition
    docket court.docket export --replace terminal.docket
    docket terminal.docket list    # prints just cv-1/complaint

The copy ends up with the bytes that an export to a new name would have, and keeps its own permissions.
A command on it waits while it's rewritten, and finds the whole earlier copy or the whole new one, even if
the refresh fails or is killed. So run a refresh that failed again, since the copy may still have the entry.
You need permission to write the copy and its folder, and room there for a second copy. The terminal only
needs to read it.

A refresh leaves TO's records alone, and fails:
- with exit code 2, if TO is the docket being exported, under any name;
- with the code that `check` would give, if TO wouldn't pass that. Remove a damaged copy to start again;
- with 2, if TO has a sealed record and you didn't give `--with-sealed`, since you may have swapped the names;
- with 3, if the docket being exported is moved or replaced while the refresh is starting.

**A swap of the two names can't be caught otherwise.** If the court's docket has no sealed record, or you
give `--with-sealed`, then `docket terminal.docket export --replace court.docket` replaces it with the copy.

### Letting the terminal read it

After a refresh is killed, the terminal needs to read the copy's journal too. This set-up works with or
without ACLs, and the clerk needn't be in the group `terminal`:

    sudo install -d -o clerk -g terminal -m 2750 /srv/public    # the folder passes on its group
    docket court.docket export --replace /srv/public/terminal.docket
    sudo chgrp terminal /srv/public/terminal.docket
    chmod 640 /srv/public/terminal.docket

So does mode 644, which lets everyone read. Several clerks can share a copy through their group, with mode
664 and a folder that they can all write.

The journal gets the copy's permissions, and lets in nobody else. Where the clerk can't give it the copy's
owner or group, it names them in an ACL, which most Linux disks have. There are two limits:
- **A refresh is refused with exit code 3,** and the copy left alone, if the journal can't have the copy's
  group and that would keep a reader out. That takes a disk without ACLs and a mode such as 640, or one such
  as 604, which shuts out just that group. Have the clerk join the group, or use a folder as above.
- **Without ACLs, the program can't tell whether the copy's owner would be locked out,** since it doesn't
  know that user's groups. So it accepts `terminal:clerks` with mode 660, as it must a copy that clerks
  share. If the terminal isn't in `clerks`, a killed refresh then locks it out until a clerk opens the copy.
  On such a disk, let the terminal read through the copy's group or mode, and not as its owner.

## Commands

| `docket FILE …` | |
|-|-|
| `create [--slot-size BYTES] [--seed NUMBER]` | Makes an empty file with these settings. Slots are 64 to 65,536 bytes, and 128 by default. Larger ones suit long records. The seed, 0 by default, varies the hashes. |
| `put [--sealed] KEY [VALUE]` | Files or replaces a record. With no VALUE, it reads standard input. `--sealed` seals it too. Without that, a new record is public, and a sealed one stays sealed. |
| `get KEY` | Prints the value exactly, with no line break added. |
| `delete KEY...` | Withdraws records, with their seals. |
| `seal KEY...`, `unseal KEY...` | Seal or unseal all of these records, or none if one is absent. |
| `apply` | Makes all of the changes on standard input, or none. |
| `list`, `dump` `[--public \| --sealed] [--prefix TEXT]` | Print the keys, or the records as lines for `apply`, in the byte order of the keys. The options show just one kind, or just the keys that begin with those bytes. |
| `check` | Confirms that the file is exactly the one that its records make. |
| `export [--with-sealed] [--prefix TEXT] [--replace] TO` | Checks the whole file, and copies its public records to a new docket with the same settings. `--with-sealed` keeps the sealed ones, still sealed. Use that for a backup, since `cp` can catch a change halfway. It refuses a name that's taken, unless that's a docket and you give `--replace`. |
| `info` | Prints the settings and the table's size. |

`get`, `list`, `dump` and `info` are for the clerk, and include sealed records.

An export that fails removes its part of a copy, and leaves any other file that has taken the name. No
system can check a name and remove it in one step, so it can't notice a swap at the very moment that it
cleans up after a disk error.

`create` and `export` refuse a name whose last part ends in `.docket-journal` or has over 240 bytes, and
exit with 2.

An option that takes a value can only be given once, so a copy has one prefix. A second is refused with
exit code 2, even if it's the same.

Keys and values are any bytes. If one may begin with a dash, put `--` first, as in `delete -- "$key"`.
A line for `apply` is `put KEY VALUE`, `put-sealed KEY VALUE`, `delete KEY`, `seal KEY` or `unseal KEY`,
with tabs between the fields. In those lines, and in `list`'s, `\t`, `\n`, `\r`, `\\` and `\xHH` are
escapes.

The exit code is 1 if there's no such record, 2 for a mistake in the arguments or the input, 3 if a
file can't be read or written, and 4 if it's damaged or may have another docket's journal beside it.

## How it works

- **Pieces.** A record is divided into pieces of one slot each, keyed by a hash of the record's key and
  the piece's number (src/records.stet, src/file_format.stet).
- **Seals.** A sealed record begins with two bytes that no public one can (src/records.stet). Nothing
  else in the file records a seal.
- **Copies.** An export that leaves records out lays the others' pieces out afresh, straight into the
  new file, and writes its header last (src/file_builder.stet). One that leaves none out copies the bytes.
  A refresh always lays them out, and writes them over the earlier copy through its journal
  (src/docket_refresh.stet).
- **Placement.** Each piece has a home slot, and where two want one slot, the lower key gets it. A
  change shifts the pieces nearby, and blanks any slot that it frees (src/placement.stet,
  src/hash_table.stet).
- **Size.** The number of homes is the smallest power of two, from 16, that's at most three quarters
  full. Pieces that are pushed past the last home add a slot each. Crossing a threshold, in either
  direction, rewrites the table.
- **Digests.** A tree of digests after the slots ties each 4 KB page to the header, so a slot that's
  left from an earlier state is refused (src/slot_file.stet, src/digest_tree.stet). It depends only on
  the slots, and adds about 0.2% to a large file.
- **Journal.** A change goes to FILE.docket-journal first. After a kill or a power cut, the next
  command to open the file finishes or drops the change, and removes the journal (src/journal.stet).
  A reader who can't write the file leaves that to one who can, and reads a committed refresh from its
  journal (src/journal_view.stet). So before you move a file that was interrupted, run `check` as a user
  who can write it, or else move its journal with it.
  **A journal holds records.** If the change hadn't reached the file, the file works under a new name
  without it. The journal then stays at the old name, and keeps those records even after they're
  withdrawn, until you remove it.
- **Turns.** Reads run side by side, and a change runs alone. A read that begins while a change is
  waiting goes after it, so a change only waits for the reads that had begun (src/turns.stet). That takes
  both flock and byte-range locks, as a local disk on Linux has. Earlier builds don't join the queue.

The file format is at version 3. A file of version 1 or 2 is checked and converted by the first command
that opens it, which needs permission to write. Earlier builds can't read it after that.

A docket with no sealed record has the bytes that it had before there were seals, so any build for version
3 opens a public copy. Such a build takes a sealed record for damage. It refuses to read or change that
record, or to list, check or export its docket.

The engine's interface is src/docket.stet. On one machine, loading a million short records (a 269 MB
file) took 2.5 s and 210 MB of memory. After that, a `get` or a `put` took about 1 ms, and `check`
0.6 s. A public copy of all but one took 1.3 s and 52 MB, and refreshing it 2.8 s. A batch, a listing or
a single record has to fit in memory a few times over.

## Whose journal is it?

A docket is marked while its slots are being overwritten, and a marked docket needs its journal. The
mark says which journal that is, so the two can be moved or copied together.

A docket that isn't marked only removes a journal that's its own, or that was barely begun. Its own has
its inode number, and its header from just before the change or just after it (src/journal_format.stet).
So one that stayed in place, or was renamed with its journal, recovers by itself. Beside any other
journal, every command changes nothing and exits with 4. Move that journal beside the docket that it
belongs to, as OTHER.docket-journal, or remove it if that docket is gone or passes `check` without it.

The rule has limits:
- **It may refuse a docket's own journal,** if the docket isn't marked. That happens if the two were
  copied or moved to another disk, if the disk doesn't keep inode numbers, as FAT doesn't, if you can't
  read the journal, or if an earlier build finished writing it. If you're sure that no other docket needs
  the journal, empty it, and the next command drops it. Removing it instead can leave the docket at the
  wrong size.
- **It doesn't know about copies.** If you copy a half-changed docket, copy its journal too, since the
  original removes that when it recovers. So does a running command whose docket is removed, so don't move
  a docket to another disk while it's being changed.
- **It can be fooled by a file with the same inode number,** as after `cp d old; cp backup d`, but only
  if that has exactly the records that the change would leave, or has the earlier ones and no slot had
  been overwritten yet. `old` may then be left without its journal, and `d` has its records.
- **Don't swap journals under a running command.** One whose journal is moved leaves it for the next
  command to remove, but it can't notice a swap at the very moment that it removes it.

## What's proved

The proofs are about the engine. The command around it is only tested: that it reads your arguments, asks
the engine for the right thing, and prints the answer.

The first six rules are about the header's counts and what each slot holds. They suppose that the file
was sound to begin with, as an empty one is, and that nothing else changes it during the command.
src/meaning.stet says that exactly. Writing the bytes to disk, and noticing damage, are in the next section.

- **The records fix the table.** Two files with the same settings, records and seals have the same counts,
  the same number of slots and the same piece in every slot. The number of homes is the one given above.
- **A change leads to that table.** A batch that succeeds makes the table of the records that it leaves, so
  no piece of a withdrawn or replaced record stays in a slot. Its changes take effect in order, and no other
  record changes. That a valid batch is accepted, and one that needs a missing record refused, is only tested.
- **A seal lasts.** A record that's sealed before a batch, or during it, is still sealed afterward, unless
  a later change in it unseals or withdraws that key.
- **A copy, new or refreshed, has just the records that were asked for.** No piece of any other is put in it,
  however early the export stops, so no sealed record is put in a public one. The pieces have their one
  arrangement for the copy's size. That the copy's size and counts give no hint of the records that were left
  out is only tested.
- **A public copy never replaces a docket that has a sealed record.** That a refresh accepts any other sound
  docket, and leaves the original alone, is only tested.
- **A record reads back.** `get` finds exactly the value that's filed under a key, or nothing if there's
  none, and fails only if a slot can't be read.
- **Bytes read back.** A header and a slot each decode to what was encoded. A slot is read from its own
  place in the file, and a changed one is given to the journal for that place. A sealed record never begins
  as a public one does. Reading slots from a journal, as a reader who can't write may, is only tested.
- **`apply` reads what `dump` writes.** The lines for any keys and values parse as filings of just
  those, in order, and sealed if they were. That `dump` and `list` print just the selected records, in key
  order, is only tested, as is the reading of the other kinds of line.
- **The journal's steps come in order.** In a change that succeeds, the journal is synced, the file is marked,
  the journal is copied in, the mark is cleared and the journal is removed. Each step is synced before the
  next. Recovery never drops a change once it has read a mark, unless it finds that the docket has been
  removed. That a change which fails partway keeps its mark and its journal, so that it can be recovered, is
  only tested.
- **Locks come first.** The steps that open a docket lock it before they look for an interrupted change, and
  those for a change lock out all other commands. Recovery checks a journal's name again once it has that
  journal's lock. That every command takes those steps, and holds its lock for long enough, is only tested.
- **Checks come first.** An export or a conversion only starts once the docket has passed its check, and a
  refresh once both have. That the check refuses a damaged file is only tested.
- **Recovery asks whose a journal is.** It only removes one after copying it in, or after that check has
  passed, or if it matches the mark of a docket that has been removed. The check's rule is proved only for a
  change that isn't committed yet: it accepts that journal for its own docket, and for none with another inode
  number. That recovery obeys the rule, and leaves alone the journal that another, half-changed docket needs,
  is only tested.
- **A journal's ACL lets in nobody new.** The rights that are worked out for a journal with another owner or
  group give nobody but that owner a right that the docket doesn't give them. They keep all of the docket's
  readers, unless a group is shut out while others may read. Reading the docket's rights from its mode and
  ACL, giving them to the journal, and what's done without an ACL are only tested.

## What's only tested, or checked as it runs

- **Identical bytes.** The proofs stop where a slot is given to the journal. That the journal copies
  the right bytes and the new header into the file, that unused bytes are zeros, and that the digests
  are right, are tested. So are `create`, the names that it and `export` accept, and conversion from
  earlier versions. After each change in
  generated histories, the whole file is compared with that of a model, which is given only the
  records. That includes growing, shrinking and crowded slots. Copies are compared with the model's too.
- **An export that's cut off** writes no sealed record anywhere, and leaves nothing that passes for a copy.
  That's tested with simulated faults and real kills. That it leaves a file that takes its name is tested at
  each file operation. That the last build without seals refuses a sealed record was tried by hand.
- **A refresh that's cut off** leaves one whole copy and writes no sealed record to a public one. That's
  tested with simulated faults, also for a reader who can't write, and with real kills. So is taking turns
  with commands on either docket and with other refreshes, in simulation. That includes a slow refresh whose
  original is replaced at each file operation.
- **A journal's permissions** are tested on a real disk with ACLs, by asking the system what each of several
  people may open, and on a simulated one without. One account stands for them all, with the files' IDs
  swapped. That a journal gets its docket's SELinux label was tried by hand.
- **Recovery,** including reading the mark, is tested with simulated kills, power cuts and disk failures
  at each file operation, and with real kills. It assumes that a torn write harms only the bytes being
  written. So is giving the name to another docket after a kill or a power cut at each step.
- **Commands at the same time** are tested, in simulation and with real processes. So is moving the
  file aside during a command and starting another under its name, even twice over, in simulation. So is
  removing it at each file operation, and the order of reads and changes that wait.
- **Damage** is checked as it runs. The header and each slot that's read are checked against their
  checksums, and each page that's read against the tree, up to the header. `check`, `list`, `dump` and
  `export` check the whole file and its arrangement. The tests try changed bytes, forged arrangements,
  lost writes and mixes of two states. A damaged or stale slot has about one chance in four billion of
  passing. None of this stops someone who rewrites the checksums, or searches for values that share one.
