// A second way to count and number designs, for bowls that are too large to try every ring. It
// calls none of the code, and takes none of its short cuts: it lists the runs of motifs that a ring
// mustn't contain, and counts the rings that have none. An i128 has room for 36 places of 10
// motifs.
import ./bowl { Bowl }
import ./model { Sketch }
import ./rings { Motif, Ring }

type Run = List<Motif>

pub fn design_count(bowl: Bowl) -> i128 { count_without(bowl, clashes(bowl)) }

// A design comes before this one if it can be stamped so that it starts as the standard form does,
// and then has a lower motif.
pub fn design_number(bowl: Bowl, ring: Ring) -> i128 {
  form = model.stamped_views(bowl, ring).min() else panic("a ring has a view")
  var forbidden = clashes(bowl)
  for at, motif in form {
    for lower in 0..motif { forbidden.push(form[..at] + [lower]) }
  }

  design_count(bowl) - count_without(bowl, forbidden) + 1
}

// A ring that's its own mirror image is one design whether reflections count or not, and the others
// pair up. The rules have to cover their mirror images either way. No such ring has a motif whose
// partner is retired.
pub fn mirrored_count(bowl: Bowl) -> i128 {
  reader = two_way_reader(bowl, clashes(bowl))
  2 * count_two_way(bowl, reader) - count_rotations(bowl, reader)
}

fn clashes(bowl: Bowl) -> List<Run> {
  var runs = List<Run>()
  for (a, b) in bowl.apart { runs.append([[a, b], [b, a]]) }
  if bowl.symmetry.has_reflections { with_images(bowl, runs) } else { runs }
}

fn with_images(bowl: Bowl, runs: [Run]) -> List<Run> {
  runs + runs.map(run => model.in_mirror(bowl, run))
}

// The motifs whose partners are retired, each as a run of one.
fn one_way_runs(bowl: Bowl) -> List<Run> {
  bowl.symmetry.partners[model.listed_count(bowl)..].map(motif => List.filled(1, motif))
}

// Reflections merge only the designs that have no motif whose partner is retired.
fn count_without(bowl: Bowl, forbidden: [Run]) -> i128 {
  all = count_rotations(bowl, Reader(bowl, forbidden))
  if not bowl.symmetry.has_reflections { return all }
  one_way = all - count_rotations(bowl, Reader(bowl, forbidden + one_way_runs(bowl)))
  one_way + count_two_way(bowl, two_way_reader(bowl, forbidden))
}

// Passes the rings that can be stamped both ways round, with no forbidden run either way.
fn two_way_reader(bowl: Bowl, forbidden: [Run]) -> Reader {
  Reader(bowl, with_images(bowl, forbidden) + one_way_runs(bowl))
}

fn count_rotations(bowl: Bowl, reader: Reader) -> i128 {
  average(rings_fixed_by_turns(bowl, reader), bowl.places)
}

fn count_two_way(bowl: Bowl, reader: Reader) -> i128 {
  fixed = rings_fixed_by_turns(bowl, reader) + rings_fixed_by_mirrors(bowl, reader)
  average(fixed, 2 * bowl.places)
}

fn average(fixed: i128, symmetries: Int) -> i128 {
  expect fixed % symmetries == 0
  fixed / symmetries
}

// A ring that a turn leaves unchanged repeats a shorter one.
fn rings_fixed_by_turns(bowl: Bowl, reader: Reader) -> i128 {
  var runs = reader.empty_run(), total: i128 = 0
  for size in 1..=bowl.places {
    runs = reader.followed_by(runs, _motif => true)
    for turn in 1..=bowl.places {
      if turn.gcd(bowl.places) == size { total += runs.closed() }
    }
  }

  total
}

// A ring that a mirror leaves unchanged grows outward from the mirror line, by a motif on one side
// and its partner on the other. A motif on the line is its own partner.
fn rings_fixed_by_mirrors(bowl: Bowl, reader: Reader) -> i128 {
  (places, partners) = (bowl.places, bowl.symmetry.partners[..model.listed_count(bowl)])
  var from_gap = reader.empty_run()
  var from_place = reader.followed_by(from_gap, motif => partners[motif] == motif)
  for _ in 0..(places - 1) / 2 { from_place = reader.surrounded(from_place, partners) }
  if places % 2 == 1 { return from_place.closed() * places }

  for _ in 0..places / 2 { from_gap = reader.surrounded(from_gap, partners) }
  to_place = reader.followed_by(from_place, motif => partners[motif] == motif)
  (from_gap.closed() + to_place.closed()) * (places / 2)
}

// Reads motifs one by one. Its state is the ways to finish a forbidden run that has been started.
// `next[state][motif]` is none if that motif finishes one.
data Reader { next: List<List<Size?>> }

fn Reader.new(bowl: Bowl, forbidden: [Run]) -> Reader {
  var states: List<List<Run>> = [[]], numbers = Map<List<Run>, Size>(), next = List<List<Size?>>()
  numbers[states[0]] = 0
  while next.size < states.size {
    open = states[next.size] + forbidden
    var row = List<Size?>()
    for motif in 0..model.listed_count(bowl) {
      var endings = open.filter(run => run[0] == motif).map(run => copy run[1..]).sorted()
      endings.dedup()
      if endings.any(ending => ending.is_empty()) {
        row.push(none)
        continue
      }

      number = numbers.get_or_insert(endings, states.size)
      if number == states.size { states.push(endings) }
      row.push(number)
    }

    next.push(row)
  }

  Reader { next }
}

// `counts[from][to]` is how many runs of some kind lead the reader from one state to another.
data Runs { counts: List<List<i128>> }

// Going round and round a ring, the reader settles on one state where the ring closes. So each ring
// without a forbidden run is a run that ends in the state that it started in.
fn Runs.closed(self) -> i128 {
  var total: i128 = 0
  for state, row in @counts { total += row[state] }
  total
}

fn Reader.no_runs(self) -> Runs {
  Runs { counts: List.filled(@next.size, List.filled(@next.size, i128(0))) }
}

fn Reader.empty_run(self) -> Runs {
  var runs = @no_runs()
  for state in 0..@next.size { runs.counts[state][state] = 1 }
  runs
}

fn Reader.followed_by(self, runs: Runs, is_wanted: fn(Motif) -> Bool) -> Runs {
  var longer = @no_runs()
  for from, row in runs.counts {
    for to, count in row {
      if count == 0 { continue }
      for motif, step in @next[to] {
        if step is some(end) and is_wanted(motif) { longer.counts[from][end] += count }
      }
    }
  }

  longer
}

fn Reader.surrounded(self, runs: Runs, partners: [Motif]) -> Runs {
  var longer = @no_runs()
  for start, steps in @next {
    for motif, partner in partners {
      if partner >= steps.size { continue }  // It's retired.
      from = steps[partner] else continue
      for to, count in runs.counts[from] {
        if count > 0 and @next[to][motif] is some(end) { longer.counts[start][end] += count }
      }
    }
  }

  longer
}

test "the reference agrees with trying every ring" (sketch: Sketch, pick: u16) {
  bowl = sketch.bowl()
  designs = model.designs(bowl)
  expect design_count(bowl) == designs.size
  if bowl.symmetry.has_reflections {
    expect mirrored_count(bowl) == designs.count(ring => model.is_own_mirror_image(bowl, ring))
  }

  if designs.is_empty() { return }
  index = Int(pick) % designs.size
  expect design_number(bowl, designs[index]) == index + 1
}
