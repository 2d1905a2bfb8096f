// Reads printed cards as a visitor would, by where each name stands. It calls none of the code.

pub data PrintedCard {
  number: Int,
  design: Text,
  total: Text,
  names: List<Text>,  // Clockwise from the top.
  repetition: Text,
  mirror_line: Text?,
}

pub fn read_cards(output: Str) -> List<PrintedCard> {
  output.split_text("\n\n").map(card => read_card(card))
}

fn read_card(card: Str) -> PrintedCard {
  lines = card.lines().filter(line => not line.starts_with("+-"))
  rows = lines.map(line => line.trim_chars("|").words().map(word => "{word}"))
  [heading, rim, instructions] =
    rows.split_where(row => row.is_empty()) else panic("a card has three parts")
  [["Card", number], ["Design", design], ["of", total]] =
    heading else panic("a heading has three numbers")
  expect instructions.size is 2 | 3
  expect instructions[0].join(" ") == "Stamp clockwise, as seen from above."

  PrintedCard {
    number: number.to_int() else panic("a card has a number"),
    design,
    total,
    names: read_rim(rim),
    repetition: instructions[1].join(" "),
    mirror_line: instructions.get(2).map(words => words.join(" ")),
  }
}

// Goes from the top down the right side, and back up the left. The places have to count up from 1.
fn read_rim(rows: [List<Text>]) -> List<Text> {
  var down: List<(Text, Text)> = [(rows[1].join(" "), rows[0].join(" "))], up = List<(Text, Text)>()
  var rest = rows[2..]
  while rest.first() is some([left_name, left_place, right_place, right_name]) {
    down.push((right_place, right_name))
    up.push((left_place, left_name))
    rest = rest[1..]
  }

  if rest is [[place], [name]] { down.push((place, name)) } else { expect rest.is_empty() }
  places = down + up.reversed()
  expect places.map(place => place.0) == List.filled_by(places.size, at => "{at + 1}")
  places.map(place => place.1)
}
