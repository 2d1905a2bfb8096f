import ./picking { TooFewLeft }

// Issues cards, and passes the ledger through its file's format, as a run would.
fn issued(edit ledger: Ledger, plan_text: Str, wanted: Size) -> List<Text> {
  plan = Plan.parse(plan_text)
  var rng = random.new(1)
  cards = ledger.issue(plan, Choice {}, wanted, edit rng)
  ledger = Ledger.decode(ledger.encode())
  expect cards.all(card => ledger.cards_for(plan).has(card))
  cards.map(card => plan.names.spell(card.ring)).sorted()
}

test "adding, reordering or recasing motifs doesn't free a design" {
  var ledger = Ledger()
  expect issued(edit ledger, "places 2\nmotifs a b", 3) == ["a a", "a b", "b b"]
  expect issued(edit ledger, "places 2\nmotifs 莲 B A", 3) == ["莲 A", "莲 B", "莲 莲"]
  expect issued(edit ledger, "places 2\nmotifs a b 莲", 1) fails TooFewLeft { .. }
}

test "once reflections count as the same, an old card uses up its reflection" {
  var ledger = Ledger { cards: ["a c b"] }
  all_different = "places 3\nmotifs a b c\napart a a\napart b b\napart c c\n"
  expect issued(edit ledger, all_different + "reflections same", 1) fails TooFewLeft { .. }
  expect issued(edit ledger, all_different, 1) == ["a b c"]
}

test "cards for a bowl of another size are kept, and use up nothing" {
  var ledger = Ledger { cards: ["a a", "x y"] }
  expect issued(edit ledger, "places 3\nmotifs a", 1) fails UnknownMotif {
    card_number: 2,
    name: "x",
  }

  expect issued(edit ledger, "places 3\nmotifs a\nretired x y", 1) == ["a a a"]
  expect ledger.cards == ["a a", "x y", "a a a"]
}

test "a motif that has left the plan stops new cards until it's retired" {
  var ledger = Ledger { cards: ["a a", "a b"] }
  expect issued(edit ledger, "places 2\nmotifs a c", 1) fails UnknownMotif {
    card_number: 2,
    name: "b",
  }

  expect issued(edit ledger, "places 2\nmotifs a c\nretired b", 2) == ["a c", "c c"]
}

test "a card with a retired motif is set aside, unless it has an unknown one too" {
  var ledger = Ledger { cards: ["b x"] }
  expect issued(edit ledger, "places 2\nmotifs a\nretired b", 1) fails UnknownMotif {
    card_number: 1,
    name: "x",
  }

  expect issued(edit ledger, "places 2\nmotifs a\nretired b x", 1) == ["a a"]
}

test "a card with a retired motif uses up its mirror image only if reflections are the same" {
  var ledger = Ledger { cards: ["left a"] }
  rules = "places 2\nmotifs a right\nretired left\nmirror left right\n"
  expect issued(edit ledger, rules + "reflections same", 2) == ["a a", "right right"]
  expect issued(edit ledger, rules + "reflections same", 1) fails TooFewLeft { .. }
  expect issued(edit ledger, rules, 1) == ["a right"]
}

test "an unknown motif stops new cards if the card's mirror image might be stamped" {
  var ledger = Ledger { cards: ["left x"] }
  rules = "places 2\nmotifs a right\nretired left\nmirror left right\nreflections same"
  expect issued(edit ledger, rules, 1) fails UnknownMotif { card_number: 1, name: "x" }
}

test "a card that was retyped by hand keeps its number, and still counts as used" {
  var ledger = Ledger { cards: ["", " B，a ", "a\ta"] }
  expect issued(edit ledger, "places 2\nmotifs a b", 1) == ["b b"]
  expect ledger.cards_for(Plan.parse("places 2\nmotifs a b")).map(card => card.number) == [2, 3, 4]
}

test "a damaged or foreign file isn't taken for an empty ledger" {
  expect Ledger.decode(
    each("", `{}`, `{"cards":["a a"`, `{"cards":[],"more":1}`, "places 3")
  ) fails json.Error { .. }
}
