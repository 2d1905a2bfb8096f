// Words the answers that go to standard output. cards.stet draws the cards among them.
import big { Nat }
import unicode
import ./burnside { Move }
import ./census { Census, Group }
import ./picking { Unused }
import ./plan { Plan }
import ./rings { Ring }

pub fn with_commas(number: Nat) -> Text { number.decimal().with_commas() }

// The lines that say how a ring repeats, and where its mirror line is if it has one.
pub fn symmetry_lines(plan: Plan, ring: Ring) -> List<Text> {
  crossing = plan.bowl.symmetry.mirror_line(ring) else return [repetition(ring)]
  [repetition(ring), mirror_line(crossing)]
}

fn repetition(ring: Ring) -> Text {
  unit = rings.unit_size(ring)
  if unit == ring.size { return "The pattern doesn't repeat." }
  "A unit of {unit.with_noun("motif", "motifs")} goes round {ring.size / unit} times."
}

fn mirror_line(crossing: Size) -> Text {
  place = crossing / 2 + 1
  if crossing % 2 == 0 { return "Mirror line: through place {place}." }
  "Mirror line: between places {place} and {place + 1}."
}

pub fn standard_form(plan: Plan, ring: Ring) -> Text {
  form = plan.bowl.symmetry.standard_form(ring)
  reading = plan.bowl.symmetry.reading_of(ring, form) else panic("a standard form is a reading")
  direction = if reading.is_mirrored { "counterclockwise, in a mirror" } else { "clockwise" }
  """
    Standard form: {plan.names.spell(form)}
    That's your ring from place {reading.start + 1}, read {direction}.
    {symmetry_lines(plan, ring).join("\n")}

    """
}

pub fn design_number(number: Nat, total: Nat) -> Text { "Design {number} of {total}\n" }

pub fn recorded_as(card_number: Int) -> Text { "Recorded as card {card_number}.\n" }

// Older cards may share a design, if they were issued while reflections counted as different.
pub fn issued_as(card_numbers: [Int]) -> Text {
  if card_numbers.is_empty() { return "Not issued.\n" }
  "Issued as {card_numbers.map(number => "card {number}").join(" and ")}.\n"
}

pub fn list_line(plan: Plan, number: Nat, ring: Ring) -> Text {
  "{number}\t{plan.names.spell(ring)}\n"
}

pub fn counts(plan: Plan, census: Census) -> Text {
  [rules_section(plan), burnside_section(census), repeats_section(census)].join("\n")
}

fn rules_section(plan: Plan) -> Text {
  bowl = plan.bowl
  places = bowl.places.with_noun("place", "places")
  motifs = bowl.listed_count().with_noun("motif", "motifs")
  moves = if bowl.symmetry.has_reflections { "Rotations and reflections" } else { "Rotations" }
  var text = "{places}, {motifs}. {moves} count as the same design.\n"
  for a in 0..bowl.listed_count() {
    for b in a..bowl.listed_count() {
      if bowl.may_touch(a, b) { continue }
      why = if bowl.is_written_apart(a, b) { "" } else { " (the mirror image of a rule)" }
      text.add("Kept apart: {plan.names.name_of(a)} and {plan.names.name_of(b)}{why}\n")
    }
  }

  if bowl.symmetry.has_retired_reflections() {
    text.add("The first table includes mirror images that need a retired motif.\n")
  }

  text
}

fn burnside_section(census: Census) -> Text {
  var rows: List<List<Text>> = [["Symmetry", "How many", "Rings that each leaves unchanged"]]
  for term in census.terms {
    rows.push([move_name(term.move), "{term.symmetries}", with_commas(term.unchanged)])
  }

  sum = with_commas(burnside.total_unchanged(census.terms))
  average = "{sum} / {burnside.symmetry_count(census.terms)} = {with_commas(census.total)}"
  unicode.format_table(rows, [:left, :right, :right]) + "Distinct designs: {average}\n"
}

fn move_name(move: Move) -> Text {
  match move {
    :turn(1) => "no turn"
    :turn(order) => "{order}-fold turn"
    :reflect(:two_places) => "mirror through two places"
    :reflect(:two_gaps) => "mirror through two gaps"
    :reflect(:place_and_gap) => "mirror through a place and a gap"
  }
}

fn repeats_section(census: Census) -> Text {
  var heading: List<Text> = ["Repeats", "Designs"]
  if census.groups.any(group => group.mirrored is not none) { heading.push("Own mirror image") }
  var rows: List<List<Text>> = [heading]
  for group in census.groups { rows.push(group_row(group)) }
  rows.push(["total", with_commas(census.total)])
  unicode.format_table(rows, [:left, :right, :right])
}

fn group_row(group: Group) -> List<Text> {
  var row: List<Text> = [how_often(group.repeats), with_commas(group.designs)]
  if group.mirrored is some(mirrored) { row.push(with_commas(mirrored)) }
  row
}

pub fn unused_section(groups: [Unused]) -> Text {
  var rows: List<List<Text>> = [["Unused", "Designs", "Own mirror image"]]
  var designs = Nat.zero(), mirrored = Nat.zero()
  for group in groups {
    rows.push([how_often(group.repeats), with_commas(group.designs), with_commas(group.mirrored)])
    designs = designs.add(group.designs)
    mirrored = mirrored.add(group.mirrored)
  }

  rows.push(["total", with_commas(designs), with_commas(mirrored)])
  unicode.format_table(rows, [:left, :right, :right])
}

fn how_often(repeats: Int) -> Text {
  if repeats == 1 { "no repeat" } else { "{repeats} times" }
}
