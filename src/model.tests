// A slow model, written from the spec's words. It tries every ring, and calls none of the code.
import random { Rng }
import ./bowl { Bowl, Places }
import ./choice { Choice }
import ./rings { Ring, Symmetry }

type SmallMotif = Int where 0 <= it <= 3
type MotifCount = Int where 1 <= it <= 4
type SmallPlaces = Int where 1 <= it <= 12
type Pairs = List<(SmallMotif, SmallMotif)> where it.size <= 4
type FewMotifs = List<SmallMotif> where it.size <= 2

// The generated description of a bowl that's small enough for the model.
pub data Sketch {
  listed_count: MotifCount,
  places: SmallPlaces,
  mirrors: Pairs,
  apart: Pairs,
  has_reflections: Bool,
  one_way: FewMotifs,  // Those that have no partner yet get a retired one.
}

pub fn Sketch.bowl(self) -> Bowl {
  count = @listed_count
  var partners = List.filled_by(count, motif => Size(motif))
  for (first, second) in @mirrors {
    (a, b) = (first % count, second % count)
    if partners[a] == a and partners[b] == b { partners.swap(a, b) }
  }

  max_places = [12, 12, 7, 6][count - 1]  // These give at most 4,096 rings.
  var bowl = Bowl {
    places: (@places - 1) % max_places + 1,
    symmetry: Symmetry { partners, has_reflections: @has_reflections },
    apart: Set(),
  }

  for motif in unpaired(partners) {
    if @one_way.any(other => other == motif) { _ = add_retired(edit bowl, partner: motif) }
  }

  known = bowl.symmetry.partners.size
  bowl.apart = Set.of(@apart.map(((a, b)) => (Size(a % known), Size(b % known))))
  bowl
}

// Adds a retired motif and returns it. Its partner, if it has one, mustn't have another.
fn add_retired(edit bowl: Bowl, partner: Size?) -> Size {
  retired = bowl.symmetry.partners.size
  var partners = bowl.symmetry.partners + [retired]
  if partner is some(other) { partners.swap(other, retired) }
  retired_count = bowl.symmetry.retired_count + 1
  bowl.symmetry = Symmetry { ..bowl.symmetry, partners, retired_count }
  retired
}

pub fn listed_count(bowl: Bowl) -> Size {
  bowl.symmetry.partners.size - bowl.symmetry.retired_count
}

fn unpaired(partners: [Size]) -> List<Size> { partners.filter(motif => partners[motif] == motif) }

// A bowl of the size that a workshop uses: 5 to 10 motifs, 12 to 36 places, and both partners and
// neighbor rules. Some motifs may have retired partners.
pub fn real_bowl(edit rng: Rng) -> Bowl {
  (count, places) = (5 + rng.below(6), 12 + rng.below(25))
  var bowl = drawn_bowl(count, places, edit rng, at_least: 1)
  for motif in unpaired(bowl.symmetry.partners).filter(_ => rng.below(4) == 0) {
    retired = add_retired(edit bowl, partner: motif)
    _ = bowl.apart.add((retired, rng.below(retired + 1)))
  }

  bowl
}

// A bowl with four motifs, of which the first `listed` are listed and the rest are retired. Most
// retired ones are the partner of a motif that had none, and some have a neighbor rule.
pub fn small_bowl(listed: Size, places: Size, edit rng: Rng) -> Bowl {
  var bowl = drawn_bowl(listed, places, edit rng)
  for known in listed..4 {
    other = rng.below(known)
    is_paired = bowl.symmetry.partners[other] == other and rng.below(4) > 0
    retired = add_retired(edit bowl, partner: if is_paired { other } else { none })
    if rng.below(2) == 0 { _ = bowl.apart.add((rng.below(retired + 1), retired)) }
  }

  bowl
}

// Draws the partners and the neighbor rules evenly, where generated parameters would lean toward
// small values. There are `at_least` that many of each.
fn drawn_bowl(count: Size, places: Size, edit rng: Rng, at_least: Size = 0) -> Bowl {
  var order = List.filled_by(count, motif => Size(motif)), partners = copy order
  rng.shuffle(edit order)
  for pair in 0..at_least + rng.below(count / 2 + 1 - at_least) {
    partners.swap(order[2 * pair], order[2 * pair + 1])
  }

  var apart = Set<(Size, Size)>()
  for _ in 0..at_least + rng.below(2 * count) {
    _ = apart.add((rng.below(count), rng.below(count)))
  }

  Bowl { places, symmetry: Symmetry { partners, has_reflections: rng.below(2) == 0 }, apart }
}

// A ring of listed motifs, which may break a rule.
pub fn drawn_ring(bowl: Bowl, edit rng: Rng) -> Ring {
  List.filled_by(bowl.places, _ => Size(rng.below(listed_count(bowl))))
}

// The rings on some old cards. They may share a design, break a rule or have a retired motif.
pub fn drawn_cards(bowl: Bowl, count: Size, edit rng: Rng) -> List<Ring> {
  known = bowl.symmetry.partners.size
  List.filled_by(count, _ => List.filled_by(bowl.places, _ => Size(rng.below(known))))
}

pub fn turns(ring: Ring) -> List<Ring> {
  List.filled_by(
    ring.size,
    start => List.filled_by(ring.size, at => ring[(start + at) % ring.size]),
  )
}

pub fn in_mirror(bowl: Bowl, ring: Ring) -> Ring {
  List.filled_by(ring.size, at => bowl.symmetry.partners[ring[ring.size - 1 - at]])
}

// Every ring that counts as the same design.
pub fn views(bowl: Bowl, ring: Ring) -> List<Ring> {
  if bowl.symmetry.has_reflections {
    turns(ring) + turns(in_mirror(bowl, ring))
  } else {
    turns(ring)
  }
}

// The views that today's motifs can stamp.
pub fn stamped_views(bowl: Bowl, ring: Ring) -> List<Ring> {
  views(bowl, ring).filter(view => view.all(motif => motif < listed_count(bowl)))
}

// Every neighboring pair is at the ends of some view.
pub fn is_allowed(bowl: Bowl, ring: Ring) -> Bool {
  views(bowl, ring).all(view => {
    (first, last) = (view[0], view[view.size - 1])
    not bowl.apart.has((first, last)) and not bowl.apart.has((last, first))
  })
}

// Returns the first ring of each design, in dictionary order.
pub fn designs(bowl: Bowl) -> List<Ring> {
  base = listed_count(bowl)
  var found = List<Ring>(), seen = Set<Ring>()
  for code in 0..base.pow(bowl.places) {
    ring = List.filled_by(bowl.places, at => Size(code / base.pow(bowl.places - 1 - at) % base))
    if seen.has(ring) { continue }
    seen.extend(views(bowl, ring))
    if is_allowed(bowl, ring) { found.push(ring) }
  }

  found
}

// A design is used if it looks like any card, whichever stamps that was made with.
pub fn unused_designs(bowl: Bowl, cards: [Ring]) -> List<Ring> {
  taken = Set.of(cards.flat_map(card => views(bowl, card)))
  designs(bowl).filter(design => not views(bowl, design).any(view => taken.has(view)))
}

// A bowl with no neighbor rules, whose motifs are their own mirror images.
pub fn plain_bowl(listed_count: Size, places: Size, has_reflections: Bool) -> Bowl {
  partners = List.filled_by(listed_count, motif => Size(motif))
  Bowl { places, symmetry: Symmetry { partners, has_reflections }, apart: Set() }
}

// A ring that repeats r times is unchanged by exactly r turns.
pub fn repeats(ring: Ring) -> Int { turns(ring).count(turned => turned == ring) }

pub fn is_own_mirror_image(bowl: Bowl, ring: Ring) -> Bool {
  turns(ring).has(in_mirror(bowl, ring))
}

// Walks right round the rim, and holds a mirror to each place and then to the gap after it.
pub fn mirror_line(bowl: Bowl, ring: Ring) -> Text? {
  from = turns(ring)
  for at in 0..ring.size {
    (next, closed) = ((at + 1) % ring.size, from[at] + [ring[at]])
    if in_mirror(bowl, closed) == closed { return "Mirror line: through place {at + 1}." }
    if in_mirror(bowl, from[next]) == from[next] {
      return "Mirror line: between places {at + 1} and {next + 1}."
    }
  }

  none
}

pub fn matches(bowl: Bowl, choice: Choice, ring: Ring) -> Bool {
  if choice.repeats is some(chosen) and not chosen.has(repeats(ring)) { return false }
  choice.is_mirrored is none or choice.is_mirrored == is_own_mirror_image(bowl, ring)
}

// The numbers of times that a unit can go round.
pub fn rows(bowl: Bowl) -> List<Places> {
  List.filled_by(bowl.places, at => Places(at + 1)).filter(times => bowl.places % times == 0)
}

// Either part may be left out, and the rows may be out of order or given twice.
pub fn drawn_choice(bowl: Bowl, edit rng: Rng) -> Choice {
  allowed = rows(bowl)
  chosen = List.filled_by(rng.below(4), _ => allowed[rng.below(allowed.size)])
  Choice {
    repeats: if chosen.is_empty() { none } else { chosen },
    is_mirrored: if rng.below(3) == 0 { none } else { rng.below(2) == 0 },
  }
}
