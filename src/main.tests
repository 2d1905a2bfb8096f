// Helpers for the tests in commands/, which run the real main on a simulated machine.
import server/scenarios { CommandResult, read_file, run_command, write_file }
import ./printed_cards { PrintedCard, read_cards }

// This has four designs, which are few enough to check by hand.
pub const small_plan = """
  places 4
  motifs lotus left right
  mirror left right
  reflections same
  apart lotus lotus
  apart left left
  """

pub const pond_rules = """
  motifs lotus wave cloud fish-left fish-right
  mirror fish-left fish-right
  apart lotus lotus
  apart cloud fish-left
  reflections same
  """

pub fn with_tool(scene: fn()) {
  scenarios.run(main, autostart: false, files: [("plan", small_plan)], scene)
}

pub fn printed(lines: Str) -> CommandResult { CommandResult { stdout: lines + "\n" } }

pub fn failed(exit_code: u8, message: Str) -> CommandResult {
  CommandResult { exit_code, stderr: "bowl: {message}\n" }
}

// Each card is its motifs' names, with spaces between.
pub fn write_ledger(cards: [Text], file: Str = "ledger") {
  quoted = cards.map(card => "\"{card}\"")
  write_file(file, "\{\"cards\": [{quoted.join(", ")}]}")
}

pub fn recorded() -> List<Text> {
  Ledger.decode(read_file("ledger") else panic("there's no ledger")).cards
}

// Issues cards, expects the ledger to gain just what was printed, and returns what was.
pub fn issue_and_read(wanted: Int, seed: u8, options: Str = "") -> List<PrintedCard> {
  before = recorded()
  result = run_command("issue plan ledger -n {wanted} --seed {seed} {options}")
  expect result.exit_code == 0 and result.stderr == ""

  cards = read_cards(result.stdout)
  expect cards.map(card => card.number) == List.filled_by(wanted, at => before.size + at + 1)
  expect recorded() == before + cards.map(card => card.names.join(" "))
  expect run_command("reprint plan ledger {cards.map(card => "{card.number}").join(" ")}") == result
  cards
}
