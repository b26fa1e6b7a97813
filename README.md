# docket: a file without a past

A record file whose bytes depend only on its settings and the records that it holds now. Its layout
shows nothing of the order of filings, or of what was withdrawn.

Build it with `stet build -o tmp/docket`, and put that on your PATH.

    docket a.docket create
    docket a.docket put 1 'Complaint'
    docket a.docket put 2 'Sealed motion'
    docket a.docket put 3 'Answer'
    docket a.docket delete 2
    docket a.docket export public.docket

    docket b.docket create
    printf 'put\t3\tAnswer\nput\t1\tComplaint\n' | docket b.docket apply
    cmp public.docket b.docket && echo identical

The promise covers the file's bytes. It doesn't cover the file's times or the disk's freed blocks, and
the records themselves can still tell: the keys 1 and 3 above suggest a 2. Nothing is encrypted.

## Commands

| `docket FILE …` | |
|-|-|
| `create [--slot-size BYTES] [--seed NUMBER]` | Makes an empty file with these settings. Slots are 64 to 65,536 bytes, and 128 by default. Larger ones suit long records. The seed, 0 by default, varies the hashes. |
| `put KEY [VALUE]` | Files or replaces a record. With no VALUE, it reads standard input. |
| `get KEY` | Prints the value exactly, with no line break added. |
| `delete KEY...` | Withdraws records. |
| `apply` | Makes all of the changes on standard input, or none. |
| `list`, `dump` | Print the keys, or the records as lines for `apply`, in the byte order of the keys. |
| `check` | Confirms that the file is exactly the one that its records make. |
| `export TO` | Checks the file and copies it to a new name. Use this to hand it out, since `cp` can catch a change halfway. |
| `info` | Prints the settings and the table's size. |

Keys and values are any bytes. A line for `apply` is `put KEY VALUE` or `delete KEY`, with tabs between
the fields. In those lines, and in `list`'s, `\t`, `\n`, `\r`, `\\` and `\xHH` are escapes.

The exit code is 1 if there's no such record, 2 for a mistake in the arguments or the input, 3 if a
file can't be read or written, and 4 if it's damaged.

## How it works

- **Pieces.** A record is divided into pieces of one slot each, keyed by a hash of the record's key and
  the piece's number (src/records.stet, src/file_format.stet).
- **Placement.** Each piece has a home slot, and where two want one slot, the lower key gets it. A
  change shifts the pieces nearby, and blanks any slot that it frees (src/placement.stet,
  src/hash_table.stet).
- **Size.** The number of homes is the smallest power of two, from 16, that's at most three quarters
  full. Pieces that are pushed past the last home add a slot each. Crossing a threshold, in either
  direction, rewrites the table.
- **Journal.** A change goes to FILE.docket-journal first. After a kill or a power cut, the next
  command to open the file finishes or drops the change, and removes the journal (src/journal.stet).

The engine's interface is src/docket.stet. On one machine, loading a million short records (a 268 MB
file) took 2.5 s and 350 MB of memory. After that, a `get`, `put` or `delete` took about 3 ms, and
`check` 0.5 s. A batch, a listing or a single record has to fit in memory a few times over.

## What's proved

- The placement rule leaves no choice: two tables that obey it, with the same number of homes and the
  same pieces, agree in every slot.
- Shifting pieces within a stretch of slots keeps that rule for the whole table, and adds, replaces and
  removes exactly the pieces asked for. Choosing a stretch that's long enough, and writing it back,
  are only tested.
- The number of homes for a number of pieces is the one given above.
- The journal's steps come in order. A new journal is synced, and the file's header gets a synced mark,
  before the journal is copied in. What's copied is synced before the mark is cleared, and the journal
  is removed last. Recovery never drops a change once it has read a mark. Reading the mark, copying the
  right bytes and surviving a crash are only tested.
- A header reads back as it was written.

## What's only tested, or checked as it runs

- **Identical bytes, and records that read back,** are tested. After each change in generated histories,
  the whole file is compared with that of a model, which is given only the records. That includes
  growing, shrinking and crowded slots.
- **Recovery** is tested with simulated kills, power cuts and disk failures at each file operation, and
  with real kills. It assumes that a torn write harms only the bytes being written.
- **Commands at the same time** are tested, in simulation and with real processes.
- **Damage** is checked as it runs. The header and each slot that's read are checked against their
  checksums, and `check`, `list`, `dump` and `export` check the whole file and its arrangement.
