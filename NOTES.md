# Notes

## Open questions about the spec

- **Is the ticket's count of 134,172 a slip?** That's for the pond with `fish-left` retired and
  `apart cloud fish-right`. The ticket's rules give 133,674, and so does `count`. Trying every ring
  agrees, and so does listing the whole pond and keeping the designs that don't need both fish. Any
  other count would break rule 3, 16 or 17.

## Rules that must always hold

1. No two visitors get the same design: no card is a rotation of an earlier one, or a reflection
   when those count as equal. That holds across runs, crashes and edits to the plan, within one
   ledger and going by today's `mirror` lines.
2. No card puts two motifs side by side that should not touch, even where the ring closes.
3. The count is exact, and the counts by symmetry add up to it.
4. Two rings have the same standard form exactly when they're the same design.
5. Every design has one number, from 1 to the count, and no two share one.
6. A card is recorded before it's printed, and a recorded card is never lost.
7. No command succeeds on a ledger that has a name which the plan neither lists nor retires.
8. A comment mark never becomes part of a name, and never cuts one short.
9. Adding or removing an `apart` line never changes which cards `identify` names for a ring.
10. Every card has the symmetry that was asked for.
11. The unused designs that `count` shows for a group are exactly as many as `issue` will give from
    it.
12. Choosing by symmetry never changes a design's number.
13. `reprint` draws a recorded ring just as it was typed, place for place.
14. A ring is said to have a mirror line only if a mirror would show the same ring, going by all of
    the plan's `mirror` lines.
15. Without `--record`, `identify` changes no file.
16. Moving a motif from `motifs` to `retired` never changes which rings of the other motifs are
    allowed.
17. Nor does it change which of those rings are the same design, or which cards `identify` names for
    them.
18. No option's value is silently dropped.

## Other rules

- With `reflections same`, a neighbor rule covers its mirror image, and `count` says so. Otherwise
  rules apply only as written.
- A motif with no partner is its own mirror image.
- A ring of one place touches itself.
- Only a card uses up a design.
- The ledger doesn't record partners. Today's `mirror` lines decide, as does today's `reflections`
  line.
- There's no limit on size.
- A copied or hard-linked ledger becomes a separate one.
- `issue` gives all the cards that were asked for, or none.
- Only `issue --new` starts a ledger. Otherwise a missing one is an error. A damaged one is never
  overwritten.
- When `--record` refuses a ring, it prints what `identify --ledger` would, says why on standard
  error, and exits with 1.
- If `--record` saves a ring and its output is then lost, it gives the card's number on standard
  error.
- `--new` keeps a ledger that already exists.
- A card with a retired motif stays in the ledger. With `reflections same`, it uses up its mirror
  image, if today's motifs can stamp that. Otherwise it uses up nothing.
- A card that no longer fits the plan can't be reprinted.
- A crash after saving leaves cards recorded but not printed. They count as used.
- `--new` and `--record` may be given twice, since they take no value.
- `list` shows 50 designs unless `--limit` says otherwise.
- `--from` allows leading zeros only in a number without commas, so `0,001` is refused.
- `--limit` and `--cards` take plain digits, with no commas.
- `--repeats` takes digits with single ASCII commas between, and no spaces. Leading zeros are
  allowed, and so is a row that has no designs.
- A `--from` that's no design's number exits with 1, with or without `--repeats` or `--mirror`.
- The note about more designs gives the last number listed and the plan's whole count, whatever was
  chosen.
- Commas separate names as spaces do, in a plan and in a ring.
- The characters with no width are those that take no column in a terminal, such as a joiner or an
  accent by itself, and those that Unicode lets a display ignore, such as a soft hyphen.
- Such a character is part of a name if it touches one, as accents and emoji need.
