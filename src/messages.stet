// Words the errors and notes that go to standard error. A PlanError already says what's wrong with
// a plan's line, so this only adds where it is.
import big { Nat }
import io
import json
import ./bowl { Places }
import ./characters { code_points, has_comment_mark, has_no_width }
import ./choice { Choice }
import ./ledger { Card, UnknownMotif }
import ./naturals { nat }
import ./plan { Plan }
import ./plan_lines { PlanError }
import ./report { with_commas }
import ./rings { Ring }

pub const record_needs_ledger = "--record needs --ledger, to say where to record the ring"

pub fn bad_repeats(rows: [Places]) -> Text {
  allowed = rows.map(row => "{row}").join(", ")
  "--repeats takes any of these numbers, joined by commas with no spaces: {allowed}"
}

pub fn bad_plan(file_name: Str, error: PlanError) -> Text {
  line = if error.line_number is some(number) { ", line {number}" } else { "" }
  "{file_name}{line}: {error.message}"
}

pub fn no_ledger(file_name: Str) -> Text { "{file_name}: no such ledger. To start one, add --new" }

pub fn damaged_ledger(file_name: Str, error: json.Error) -> Text {
  "{file_name} isn't a ledger, or is damaged: {error}"
}

pub fn unknown_motif(unknown: UnknownMotif) -> Text {
  advice = if has_comment_mark(unknown.name) {
    "No plan can list or retire a name with a comment mark, so change it in the ledger"
  } else if has_no_width(unknown.name) {
    "No plan can list or retire a name with no width ({code_points(unknown.name)}), "
      + "so change it in the ledger"
  } else {
    "If it's mistyped, correct it in the ledger. If you renamed it, rename it in the ledger too. "
      + "If it's gone, add 'retired {unknown.name}' to the plan, and keep any 'mirror' line that "
      + "it had"
  }

  "card {unknown.card_number} has '{unknown.name}', which isn't in the plan. {advice}"
}

fn designs(count: Nat, noun: Str = "design") -> Text {
  if count == nat(1) { "1 {noun}" } else { "{with_commas(count)} {noun}s" }
}

pub fn no_such_design(number: Nat, total: Nat) -> Text {
  "there's no design {number}, since the plan has {designs(total)}"
}

pub fn more_designs(last: Nat, total: Nat) -> Text {
  "that's up to number {last}, of {designs(total)}; see --from and --limit"
}

pub fn too_few(choice: Choice, left: Nat) -> Text {
  noun = if choice.is_everything() { "design" } else { "matching design" }
  "no cards were issued, since the plan has {designs(left, noun)} left"
}

pub fn no_such_card(number: Int, card_count: Size) -> Text {
  "there's no card {number}, since the ledger has {card_count.with_noun("card", "cards")}"
}

pub fn card_no_longer_fits(number: Int, text: Str) -> Text {
  "card {number} no longer fits the plan: {text}"
}

pub fn not_a_motif(name: Str) -> Text { "'{name}' isn't a motif in the plan" }

pub fn wrong_ring_size(size: Size, places: Places) -> Text {
  "the ring has {size.with_noun("motif", "motifs")}, but the plan calls for {places}"
}

pub fn clash(plan: Plan, ring: Ring, place: Size) -> Text {
  next = (place + 1) % ring.size
  (first, second) = (plan.names.name_of(ring[place]), plan.names.name_of(ring[next]))
  pair = "{first} at place {place + 1} touches {second} at place {next + 1}"
  "the ring breaks a neighbor rule, so it has no number: {pair}"
}

pub fn not_recorded(plan: Plan, ring: Ring) -> Text {
  why: Text = if plan.bowl.first_clash(ring) is some(place) {
    clash(plan, ring, place)
  } else {
    "the ring's design is already on a card"
  }

  "{why}. Nothing was recorded"
}

pub fn output_lost(error: io.Error) -> Text { "the output is incomplete: {error.unquoted()}" }

pub fn cards_were_saved(cards: [Card]) -> Text {
  numbers = cards.map(card => "{card.number}").join(" ")
  "these cards are in the ledger, so use reprint to get them: {numbers}"
}

pub fn ring_was_saved(number: Int) -> Text { "the ring is in the ledger, as card {number}" }
