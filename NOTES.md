# Notes

## Open questions about the spec
- **Does "revealing nothing" reach past the file's bytes?** It's taken not to. The modification time,
  the file system's freed blocks and any earlier copy can all show that something changed.
- **Is a slow change at a threshold acceptable?** Sizes that depend only on the contents leave no
  room for slack, so filing and withdrawing one record right at a threshold rewrites the whole table
  each time. The promise was put ahead of the speed.

## Rules that must always hold
1. Two files with the same settings and records are identical byte for byte, whatever their
   histories.
2. The table's size depends only on what it holds now.
3. A withdrawn or replaced record leaves nothing behind, in the file or beside it.
4. A record reads back exactly as it was filed, until it's replaced or withdrawn.
5. A change happens completely or not at all, and one that was reported done is kept. After a kill,
   the next command restores all of these rules.
6. Commands that run at the same time act as if they took turns.
7. A damaged or half-changed file gets an error, and never a wrong answer.
