# Reviews

## 2027-01-08, at 06b5545

One bug, of speed, on very large bowls. No wrong count, repeated design, lost card or panic.

### Bug: `list` takes minutes to show design 1 of a large bowl

    sed 's/places 12/places 150/' examples/pond.plan > big.plan
    ./bowl list big.plan --limit 1

- **Right:** design 1, `lotus wave lotus wave …`, within seconds. README.md says that there's no
  limit on size, gives 15 s for a card of 120 places, and doesn't warn of `list`. On this same plan,
  `identify` says that this ring is design 1 in 0.01 s, `issue` finds and numbers a random design in
  28 s, and without the `reflections` line the same `list` takes 0.7 s.
- **Seen:** the right line, after 143 s of CPU. It took 48 s with 120 places, and 3 s with 60. With
  ten motifs and 120 places, 50 lines took 60 s, or 94 s with `--mirror yes`. With 36 places they
  took under 2 s, so an ordinary bowl isn't affected.

### Gaps for the owner to decide

Each was seen on the built program. Most are deliberate, but could hurt a user.

1. **A ring that `--record` refuses can be issued later,** though it's on a visitor's bowl. With
   `apart lotus lotus`, `lotus lotus wave` is refused, and once that line is deleted, `issue` gives
   it out. NOTES.md asks about that. There's a second way: with `reflections same` and a card
   `a b c`, `a c b` is refused, and once reflections are different, `issue` gives it out.
2. **With a retired partner, `identify` can name a card that has another design.** Take
   `reflections same` and card 1 `lotus wave fish-left`, and retire `fish-left`. Now
   `lotus wave fish-right` is "Issued as card 1", and `--record` refuses it, though it's neither that
   card nor what a mirror shows of it. And `fish-right wave lotus` is said to read as
   `lotus wave fish-right` "in a mirror", where a mirror would turn the fish round. The ticket keeps
   these as one design, but the words could confuse a lesson.
3. **Retiring a motif can drop a rule about its partner.** The pond's `apart cloud fish-left` also
   keeps `cloud` from `fish-right`. Once `fish-left` is retired, that line is an error. Deleting it
   lets `cloud` touch `fish-right`, and nothing says to write `apart cloud fish-right`.
4. **An unusual line break can hide a rule.** If `# note` ends with U+2028 or a lone CR, which some
   editors show as a new line, an `apart a b` after it is taken as more of the comment. With U+2028,
   `issue` gave `a a b` and exited with 0. Also, a zero-width space by itself on a `motifs` line
   counts as a motif. The top of `count` shows both, to someone who checks.
5. **A ledger can forget a design with no warning,** as README.md says: when it's hard-linked (both
   names recorded `a b c` as card 1), when a card loses a name in an edit, or when a `mirror` line
   is deleted.
6. **Ctrl-C during a slow `--record` leaves the ring saved, and doesn't say so.** It saves before it
   works out the design's number, which took a minute with 360 places. `identify --ledger` is the
   way to find out.

### What was tried

- About 12,600 random plans (178,000 runs), against a separate model that tries every ring: 1 to 15
  places, up to 7 motifs, partners, retired motifs, neighbor rules and old cards. It compared
  `count`'s rows, `list` and `issue` with each option, running out of designs, `identify --record`,
  and the recorded card as `reprint` draws it. All agreed.
- 30 rounds of 40 runs of `issue` and `--record` at once, on one ledger and a symbolic link to it,
  with some killed.
- Ledgers that are empty, cut short, doubled, missing, a folder, a pipe, a dangling link or the plan
  itself, or that have an extra or repeated field. All were refused with exit 2.
- Full and closed output, the largest option values, a byte order mark, CR LF, Chinese punctuation,
  and motifs named like options, numbers and keywords.
- Times for 24 to 360 places, counting 1,000 places, 300 motifs, and 5,000 cards in one run.

## 2027-01-08, at 926b50c

A second review of the same code, looking where the first didn't. One small bug, of speed, on very
large bowls. No wrong count, repeated design or card lost by the program. The first review's bug and
gaps are still open.

### Bug: `--mirror` makes a large bowl's cards many times slower than README.md says

    sed 's/places 12/places 360/; /^reflections/d' examples/pond.plan > big.plan
    ./bowl issue big.plan plain.json --new --seed 1
    ./bowl issue big.plan mirror.json --new --seed 1 --mirror yes

- **Right:** the second card in about 10 s. The first takes 7.6 s, and README.md says that "choosing
  by symmetry can add about a third to a card's time", and that `--mirror` works with either
  `reflections` line.
- **Seen:** 107 s, which is 14 times as long. `--mirror no` takes twice as long. With 120 places, 30
  cards take 34 s with `--mirror yes`, and 5.6 s without. With 240 places, `list --limit 1` takes
  40 s with it, and 2 s without. All of this is with the default, `reflections different`. With 36
  places and ten motifs a card takes 0.05 s, so an ordinary bowl isn't affected.

### Gaps for the owner to decide

Each was seen on the built program. They're numbered on from the first review's.

7. **Retiring a motif can add a neighbor rule that nobody wrote,** the opposite of gap 3. Start with
   this plan, and record `lotus fish-right bird-right` as card 1:

       places 3
       motifs lotus fish-left fish-right bird-left bird-right
       mirror fish-left fish-right
       mirror bird-left bird-right
       reflections same
       apart fish-right bird-left

   Then retire `fish-left`, which is in neither the card nor the rule. `count` now says "Kept apart:
   fish-right and bird-right (the mirror image of a rule)", though the rule's mirror image has
   `fish-left`. `reprint` refuses card 1, and `identify` says that the bowl breaks a neighbor rule.
   It follows from the ticket's choice to keep which rings are the same design.
8. **An option given twice keeps only its last value, with no warning.** On the pond,
   `issue --repeats 2 --repeats 3 --cards 30` uses up 30 of the few designs that go round 3 times,
   and gives none that go round twice. `identify --ledger a.json --ledger b.json` says "Not issued."
   of a ring that's in `a.json`.
9. **A card with right-to-left names can show its ring counterclockwise.** README.md allows names in
   any script. With `places 4` and `motifs דג גל ענן פרח`, the card's text has place 4 on the left
   and place 2 on the right. Laid out by Unicode's bidirectional rules, as browsers and some
   terminals do, they change sides, above "Stamp clockwise". Each name keeps its number, but a
   visitor who copies the picture stamps the ring backward. That was seen by passing the card
   through FriBidi, and not on a screen.
10. **Saving an older copy over the ledger loses the newer cards, with no warning.** README.md asks
    for edits by hand when a motif is renamed. If `issue` runs while the ledger is open in an editor,
    saving can drop its cards. Their numbers are given out again, and their designs can be.
11. **Exit 2 doesn't always mean that nothing was added.** If the disk fails at the very end of a
    save, `issue` and `--record` say only "the system reported an error", though the card is in the
    ledger. NOTES.md says that of a crash alone.
12. **Stray words on a `motifs` line become motifs.** `motifs lotus, wave and cloud` has four,
    `motifs lotus wave // two stamps` has five, and `motifs 莲花；云；鱼` has one. The top of `count`
    gives their number, but not their names.

### What was tried

- 1,034 random plans of 16 to 64 places and up to 14 motifs, with rules so tight that a separate
  model could list every design (up to 54,018). It compared the total, `list` from a random number
  with each option, how many `issue` says are left, and issuing all of a small group. All agreed.
- 1,000 ledgers, each through 25 edits of its plan: retiring and restoring motifs, and changing their
  order, the places, the rules and `reflections`. Names were in several scripts and emoji, with case
  and accents typed differently each time. Going by a real mirror, none of the 18,076 issued or
  recorded cards repeated an earlier one or broke a rule.
- An error or a kill at the steps of a save, on the built program, and six runs at once on a disk
  with no locks. The ledger stayed whole, and no unsaved card was printed.
- A ledger that's replaced or moved during `issue`, reached by a chain of links from other folders,
  given as standard input, or has output sent into it. `reprint … >> LEDGER` damages it, and the
  next run refuses it. Long and non-UTF-8 file names, and 14 odd pieces of JSON.
- Options before and between operands, the pond plan cut at every byte, doubled and in UTF-16, and
  cards of 1 to 5 and 24 places with wide names.
- A ledger of 50,000 cards, on which `issue`, `count` and `--record` each took under 0.4 s. Plans
  where no motif may touch itself: with 100 motifs, 12 places and `reflections same`, a card took 5 s
  and `list` 26 s.
