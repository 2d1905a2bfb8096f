# Notes

## Open questions about the spec

- **Does a neighbor rule cover its mirror image?** If reflections count as the same design and
  `fish-left` may not touch `wave`, a design could be allowed one way round and forbidden the other.
  Here the rule then also keeps `fish-right` from `wave`, and `count` says so. If reflections count
  as different, rules apply only as written.
- **What is the mirror image of a motif with no partner?** Here it's the motif itself. For a lopsided
  stamp with no partner, that can treat two different rings as one design, but never one as two.
- **Does a ring of one place touch itself?** Here it does, where the ring closes.
- **What makes a design "used"?** Here, only being issued as a card. Identifying a ring that a
  visitor made up doesn't use it.
- **Should the ledger remember mirror partners?** Here it doesn't, so changing or deleting a `mirror`
  line frees the reflections of old cards. If each card recorded its mirror image they'd stay used,
  but the ledger's format would change, and a mistaken `mirror` line would count for good.

## Rules that must always hold

1. No two visitors get the same design: no card is a rotation of an earlier one, or a reflection
   when those count as equal. That holds across runs, crashes and edits to the plan, within one
   ledger and going by today's `mirror` lines.
2. No card puts two motifs side by side that should not touch, even where the ring closes.
3. The count is exact, and the counts by symmetry add up to it.
4. Two rings have the same standard form exactly when they're the same design.
5. Every design has one number, from 1 to the count, and no two share one.
6. A card is recorded before it's printed, and a recorded card is never lost.
7. No command succeeds on a ledger that has a name which the plan neither lists nor retires.
8. A comment mark never becomes part of a name, and never cuts one short.
9. Adding or removing an `apart` line never changes which cards `identify` names for a ring.

## Other rules

- `issue` gives all the cards that were asked for, or none.
- A missing ledger is an error without `--new`, and a damaged one is never overwritten.
- `--new` keeps a ledger that already exists.
- Old cards are compared under today's mirror partners and today's `reflections` line.
- A card with a retired motif stays in the ledger. With `reflections same`, it uses up its mirror
  image, if today's motifs can stamp that. Otherwise it uses up nothing.
- In counting and comparing today's designs, a motif whose partner is retired has no partner.
- A card that no longer fits the plan can't be reprinted.
- A crash after saving leaves cards recorded but not printed. They count as used.
- `list` shows 50 designs unless `--limit` says otherwise.
- Commas separate names as spaces do, in a plan and in a ring.
