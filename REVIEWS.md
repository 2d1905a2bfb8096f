# Reviews

## 2027-01-08, at 06b5545

One bug, of speed, on very large bowls. No wrong count, repeated design, lost card or panic.

### Bug: `list` takes minutes to show design 1 of a large bowl

    sed 's/places 12/places 150/' examples/pond.plan > big.plan
    ./bowl list big.plan --limit 1

- **Right:** design 1, `lotus wave lotus wave …`, within seconds. README.md says that there's no
  limit on size, gives 15 s for a card of 120 places, and doesn't warn of `list`. On this same plan,
  `identify` says that this ring is design 1 in 0.01 s, `issue` finds and numbers a random design in
  28 s, and without the `reflections` line the same `list` takes 0.7 s.
- **Seen:** the right line, after 143 s of CPU. It took 48 s with 120 places, and 3 s with 60. With
  ten motifs and 120 places, 50 lines took 60 s, or 94 s with `--mirror yes`. With 36 places they
  took under 2 s, so an ordinary bowl isn't affected.

### Gaps for the owner to decide

Each was seen on the built program. Most are deliberate, but could hurt a user.

1. **A ring that `--record` refuses can be issued later,** though it's on a visitor's bowl. With
   `apart lotus lotus`, `lotus lotus wave` is refused, and once that line is deleted, `issue` gives
   it out. NOTES.md asks about that. There's a second way: with `reflections same` and a card
   `a b c`, `a c b` is refused, and once reflections are different, `issue` gives it out.
2. **With a retired partner, `identify` can name a card that has another design.** Take
   `reflections same` and card 1 `lotus wave fish-left`, and retire `fish-left`. Now
   `lotus wave fish-right` is "Issued as card 1", and `--record` refuses it, though it's neither that
   card nor what a mirror shows of it. And `fish-right wave lotus` is said to read as
   `lotus wave fish-right` "in a mirror", where a mirror would turn the fish round. The ticket keeps
   these as one design, but the words could confuse a lesson.
3. **Retiring a motif can drop a rule about its partner.** The pond's `apart cloud fish-left` also
   keeps `cloud` from `fish-right`. Once `fish-left` is retired, that line is an error. Deleting it
   lets `cloud` touch `fish-right`, and nothing says to write `apart cloud fish-right`.
4. **An unusual line break can hide a rule.** If `# note` ends with U+2028 or a lone CR, which some
   editors show as a new line, an `apart a b` after it is taken as more of the comment. With U+2028,
   `issue` gave `a a b` and exited with 0. Also, a zero-width space by itself on a `motifs` line
   counts as a motif. The top of `count` shows both, to someone who checks.
5. **A ledger can forget a design with no warning,** as README.md says: when it's hard-linked (both
   names recorded `a b c` as card 1), when a card loses a name in an edit, or when a `mirror` line
   is deleted.
6. **Ctrl-C during a slow `--record` leaves the ring saved, and doesn't say so.** It saves before it
   works out the design's number, which took a minute with 360 places. `identify --ledger` is the
   way to find out.

### What was tried

- About 12,600 random plans (178,000 runs), against a separate model that tries every ring: 1 to 15
  places, up to 7 motifs, partners, retired motifs, neighbor rules and old cards. It compared
  `count`'s rows, `list` and `issue` with each option, running out of designs, `identify --record`,
  and the recorded card as `reprint` draws it. All agreed.
- 30 rounds of 40 runs of `issue` and `--record` at once, on one ledger and a symbolic link to it,
  with some killed.
- Ledgers that are empty, cut short, doubled, missing, a folder, a pipe, a dangling link or the plan
  itself, or that have an extra or repeated field. All were refused with exit 2.
- Full and closed output, the largest option values, a byte order mark, CR LF, Chinese punctuation,
  and motifs named like options, numbers and keywords.
- Times for 24 to 360 places, counting 1,000 places, 300 motifs, and 5,000 cards in one run.
