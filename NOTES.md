# Notes

## Rules that must always hold

1. No two visitors get the same design: no card is a rotation of an earlier one, or a reflection
   when those count as equal. That holds across runs, crashes and edits to the plan, within one
   ledger and going by today's `mirror` lines.
2. No card puts two motifs side by side that should not touch, even where the ring closes.
3. The count is exact, and the counts by symmetry add up to it.
4. Two rings have the same standard form exactly when they're the same design.
5. Every design has one number, from 1 to the count, and no two share one. Choosing by symmetry
   never changes it.
6. A card is recorded before it's printed, and a recorded card is never lost.
7. No command succeeds on a ledger that has a name which the plan neither lists nor retires.
8. A comment mark never becomes part of a name, and never cuts one short.
9. Adding or removing an `apart` line never changes which cards `identify` names for a ring.
10. Every card has the symmetry that was asked for.
11. The unused designs that `count` shows for a group are exactly as many as `issue` will give from
    it.
12. `reprint` draws a recorded ring just as it was typed, place for place.
13. A ring is said to have a mirror line only if a mirror would show the same ring, going by all of
    the plan's `mirror` lines.
14. Without `--record`, `identify` changes no file.
15. Moving a motif from `motifs` to `retired` never changes which rings of the other motifs are
    allowed, which of them are the same design, or which cards `identify` names for them.
16. No option's value is silently dropped.

## Other rules

- A ring of one place touches itself.
- Commas separate names as spaces do, in a plan and in a ring.
- The characters with no width are those that take no column in a terminal, such as a joiner or an
  accent by itself, and those that Unicode lets a display ignore, such as a soft hyphen. Such a
  character is part of a name if it touches one, as accents and emoji need.
- `--new` keeps a ledger that already exists, and a damaged ledger is never overwritten.
- A card that no longer fits the plan can't be reprinted.
- `list` shows 50 designs unless `--limit` says otherwise. If more follow, its note gives the last
  number listed and the plan's whole count.
- A `--from` that's no design's number exits with 1.
- `--from` allows leading zeros only in a number without commas, so `0,001` is refused. It's the
  only option whose number may have commas in it.
- `--repeats` takes digits with single ASCII commas between, and no spaces. Leading zeros are
  allowed, and so is a row that has no designs.
