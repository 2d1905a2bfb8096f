// Draws the text card that a visitor takes to the bench.
import unicode { display_width }
import ./catalog { Catalog }
import ./ledger { Card }
import ./plan { Plan }
import ./report

const max_rim_radius = 12  // In columns. A larger rim is drawn as an oval, to fit on a page.

pub fn draw(plan: Plan, catalog: Catalog, card: Card) -> Text {
  proved require plan.bowl.allows(card.ring)

  heading: List<Text> = [
    "Card {card.number}",
    "Design {catalog.number_of(card.ring)}",
    "    of {catalog.total()}",
    "",
  ]
  instructions: List<Text> = ["", "Stamp clockwise, as seen from above."]
  symmetry = report.symmetry_lines(plan, card.ring)
  framed(heading + rim(plan.names.names_of(card.ring)) + instructions + symmetry)
}

// Draws the places' numbers in a ring, with 1 at the top, and each motif's name outside its number.
fn rim(names: [Text]) -> List<Text> {
  places = names.size
  radius = (places / 2 + 2).clamp(4, max_rim_radius)
  label_width = (names.map(name => display_width(name)).max() else panic("a ring has a place"))
    + 1
    + "{places}".size
  center = label_width + radius - 1

  var lines: List<Text> = [centered(names[0], center), centered("1", center)]
  for row in 1..places.ceil_div(2) {
    (left, right) = (places - row, row)

    // Near the top and the bottom of a large rim, the oval is too narrow to keep its sides apart.
    reach = max((8 * radius * radius * row * (places - 2 * row)).isqrt() / places, 1)
    left_label = unicode.pad_start("{names[left]} {left + 1}", center - reach + 1)
    lines.push("{left_label}{" ".repeat(2 * reach - 1)}{right + 1} {names[right]}")
  }

  if places % 2 == 0 {
    lines.push(centered("{places / 2 + 1}", center))
    lines.push(centered(names[places / 2], center))
  }

  lines
}

fn centered(text: Str, column: Int) -> Text { " ".repeat(column - display_width(text) / 2) + text }

fn framed(lines: [Text]) -> Text {
  width = lines.map(line => display_width(line)).max() else panic("a card has a heading")
  edge = "+{"-".repeat(width + 4)}+\n"
  edge + lines.map(line => "|  {unicode.pad_end(line, width)}  |\n").join("") + edge
}
