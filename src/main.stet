// The command line. Only this module reads and writes anything. Apart from the help, it leaves the
// wording to report.stet for standard output, and to messages.stet for standard error.
import big { Nat }
import cli
import io
import random
import system
import ./bowl { Places }
import ./burnside
import ./cards
import ./catalog { Catalog }
import ./census { Census }
import ./choice { Choice }
import ./ledger { Card, Ledger, Unavailable, UnknownMotif, are_known, is_addition }
import ./messages
import ./picking { TooFewLeft, Unused }
import ./plan { Plan }
import ./report
import ./rings { Ring }
import ./words { split_words }

// Counts and numbers the distinct rings of motifs that fit around a bowl.
type Command =
  // count the designs, and group them by how often they repeat
  | count(plan: cli.File, CountOptions)
  | list(plan: cli.File, ListOptions)  // list the designs in order, with their numbers
  | issue(plan: cli.File, ledger: cli.File, IssueOptions)  // print cards with unused designs
  | reprint(plan: cli.File, ledger: cli.File, cards: CardNumbers)  // print issued cards again
  // find a ring's standard form and number
  | identify(plan: cli.File, motifs: Words, IdentifyOptions)

data CountOptions {
  ledger: cli.File?,  // also count the designs that are still unused
}

data ListOptions {
  from: DesignNumber?,   // start at this design, instead of the first
  limit: Positive = 50,  // list at most this many
  repeats: Text?,        // only designs that go round this many times, such as 3 or 3,4,6
  mirror: Answer?,       // only designs that are their own mirror image, or only the rest
}

data IssueOptions {
  cards: Positive = 1,  // how many cards to issue
  new: Bool,            // start the ledger if it doesn't exist
  seed: Int?,           // pick the same designs each time, given the same plan and ledger
  repeats: Text?,       // only designs that go round this many times, such as 3 or 3,4,6
  mirror: Answer?,      // only designs that are their own mirror image, or only the rest
}

data IdentifyOptions {
  ledger: cli.File?,  // also say which card has this design
  record: Bool,       // add the ring to that ledger, as its next card
}

type Answer = yes | no
type CardNumbers = List<Positive> where it.size > 0
type Words = List<Text> where it.size > 0
type Positive = Int where it >= 1

// Either plain digits, or a number just as `count` prints it.
data DesignNumber { value: Nat }

DesignNumber is Shown, FromText {
  misfit = "must be a whole number, 0 or more, such as 1000 or 1,000"

  fn text(self) -> Text { @value.decimal() }

  fn read(text: Str) -> DesignNumber? {
    value = try Nat.parse_decimal(text.replace(",", ""), max_digits: system.no_limit)
    if text.has(',') and text != report.with_commas(value) { return none }
    DesignNumber { value }
  }
}

Command is cli.Cli
CountOptions is cli.Cli { ledger as "--ledger FILE" }

ListOptions is cli.Cli {
  from as "--from NUMBER",
  limit as "--limit N",
  repeats as "--repeats TIMES",
  mirror as "--mirror ANSWER"
}

IssueOptions is cli.Cli {
  cards as "-n --cards N",
  seed as "--seed N",
  repeats as "--repeats TIMES",
  mirror as "--mirror ANSWER"
}

IdentifyOptions is cli.Cli { ledger as "--ledger FILE" }

// Only issuing cards and recording a ring change a file.
claim never uses files except [files.read, record_cards, record_ring]
claim never uses record_cards except [issue]
claim never uses record_ring except [consult_ledger]

// Only these draw cards, and each claims that they're in the ledger.
claim never uses cards.draw except [issue, reprint]

// The ways that a command can stop a run. Any text is the message for the user. An io.Error or an
// UnknownMotif means the same whichever command meets it, so those go straight up to `main`.
type Failure = refused(Text) | bad_input(Text) | output_lost(Text) | reader_gone

fn read_plan(file: cli.File) -> Plan {
  text = io.read_text(file.path())
  Plan.parse(text) catch e { fail Failure.bad_input(messages.bad_plan(file.text(), e)) }
}

// `io.with_stdout` would end the run at a closed pipe, before `issue` could say what it recorded.
fn print(text: Str) {
  io.write_stdout(text) catch e {
    if e.reason is :closed { fail Failure.reader_gone }
    fail Failure.output_lost(messages.output_lost(e))
  }
}

fn print_note(message: Str) { io.print_error("bowl: {message}") }

fn count(plan: Plan, options: CountOptions) {
  claim if succeeds and options.ledger is not none {
    last read_ledger returned ledger and are_known(plan, ledger.cards)
  }

  // A bad ledger stops the command before anything is printed.
  unused = if options.ledger is some(file) { read_ledger(file).unused(plan) } else { none }
  print(report.counts(plan, Census(plan.bowl)))
  if unused is some(groups) { print("\n" + report.unused_section(groups)) }
}

fn read_choice(plan: Plan, repeats: Text?, mirror: Answer?) -> Choice {
  Choice {
    repeats: if repeats is some(text) { read_rows(plan.bowl.places, text) } else { none },
    is_mirrored: mirror.map(answer => answer == :yes),
  }
}

fn read_rows(places: Places, text: Str) -> List<Places> {
  rows = burnside.divisors(places)
  text.split(',').map(digits => {
    rows.first_where(row => digits.parse_digits(10) == row)
      else fail Failure.bad_input(messages.bad_repeats(rows))
  })
}

fn list(plan: Plan, options: ListOptions) {
  choice = read_choice(plan, options.repeats, options.mirror)
  catalog = Catalog(plan.bowl)
  if options.from?.value is some(number) and not catalog.has_number(number) {
    fail Failure.refused(messages.no_such_design(number, catalog.total()))
  }

  stopped_at = catalog.each_match(choice, options.from?.value, options.limit, (number, ring) => {
    print(report.list_line(plan, number, ring))
  })

  if stopped_at is some(last) { print_note(messages.more_designs(last, catalog.total())) }
}

fn decode_ledger(file: cli.File, saved: [u8]) -> Ledger {
  Ledger.decode(saved) catch e {
    fail Failure.bad_input(messages.damaged_ledger(file.text(), e))
  }
}

// Runs that share a ledger take turns here, so each one sees every card that came before.
fn record_cards(plan: Plan, choice: Choice, file: cli.File, options: IssueOptions) -> List<Card> {
  claim never uses files except [io.update]
  claim io.update.calls.size <= 1
  claim if succeeds { io.update returned _ }
  claim if succeeds { last Ledger.issue returned recorded and result == recorded }
  claim if succeeds {
    result.size == options.cards and every card in result { plan.bowl.allows(card.ring) }
  }

  claim if succeeds {
    every card in result { choice.is_met_by(plan.bowl.symmetry, card.ring) }
  }

  seed = options.seed else Random.below(Int.max_value())
  var issued = List<Card>()
  io.update(file.path(), contents => {
    // `io.update` saves this closure's last result, in place of the contents that it was given.
    claim if succeeds { is_addition(contents, result, plan, issued) }
    claim if succeeds { last Ledger.issue returned recorded and issued == recorded }
    claim if succeeds {
      every card in issued { choice.is_met_by(plan.bowl.symmetry, card.ring) }
    }

    // A mistyped name mustn't start an empty ledger, which would make every design look unused.
    if contents is none and not options.new {
      fail Failure.bad_input(messages.no_ledger(file.text()))
    }

    var ledger = if contents is some(saved) { decode_ledger(file, saved) } else { Ledger() }
    var rng = random.new(seed)  // This closure may be retried, and has to pick the same again.
    issued = ledger.issue(plan, choice, options.cards, edit rng)
    ledger.encode()
  })

  issued
}

fn print_cards(plan: Plan, all: [Card]) {
  proved require every card in all { plan.bowl.allows(card.ring) }

  catalog = Catalog(plan.bowl)
  for at, card in all {
    print((if at == 0 { "" } else { "\n" }) + cards.draw(plan, catalog, card))
  }
}

fn issue(plan: Plan, file: cli.File, options: IssueOptions) {
  // A crash can waste a design, but can't leave a printed card out of the ledger.
  claim before print(_) { record_cards returned _ }

  // The cards that it draws are the ones that it recorded, each once and in order.
  claim before cards.draw(_, _, card) {
    last record_cards returned recorded and recorded.get(cards.draw.calls.size) == card
  }

  // Each has the symmetry that was asked for.
  claim before cards.draw(_, _, card) {
    last read_choice(plan, options.repeats, options.mirror) returned asked
      and asked.is_met_by(plan.bowl.symmetry, card.ring)
  }

  claim if succeeds { cards.draw.calls.size == options.cards }

  choice = read_choice(plan, options.repeats, options.mirror)
  issued = record_cards(plan, choice, file, options) catch TooFewLeft(few) {
    fail Failure.refused(messages.too_few(choice, few.left))
  }

  print_cards(plan, issued) catch failure {
    print_note(messages.cards_were_saved(issued))
    fail failure
  }
}

fn read_ledger(file: cli.File) -> Ledger {
  saved = io.read(file.path())
  decode_ledger(file, saved)
}

fn reprint(plan: Plan, ledger: Ledger, numbers: [Positive]) {
  claim if succeeds { are_known(plan, ledger.cards) }
  claim before cards.draw(_, _, card) {
    numbers.get(cards.draw.calls.size) == card.number and ledger.has_card(plan, card)
  }

  claim if succeeds { cards.draw.calls.size == numbers.size }

  fitting = ledger.cards_for(plan)
  usable = fitting.filter(card => plan.bowl.is_design(card.ring))
  chosen = numbers.map(number => {
    text = ledger.cards.get(number - 1)
      else fail Failure.refused(messages.no_such_card(number, ledger.cards.size))
    usable.first_where(card => card.number == number)
      else fail Failure.refused(messages.card_no_longer_fits(number, text))
  })

  print_cards(plan, chosen)
}

fn read_ring(plan: Plan, words: [Text]) -> Ring {
  claim if succeeds {
    plan.names.is_spelling(words.join(" "), result) and plan.bowl.symmetry.can_stamp(result)
  }

  ring = split_words(words.join(" "))
    .map(name => plan.find_listed(name) else fail Failure.bad_input(messages.not_a_motif(name)))
  if ring.size != plan.bowl.places {
    fail Failure.bad_input(messages.wrong_ring_size(ring.size, plan.bowl.places))
  }

  ring
}

fn find_cards(plan: Plan, file: cli.File, ring: Ring) -> List<Int> {
  read_ledger(file).cards_using(plan, ring)
}

// The search for the ring's design and the save share one turn, so no run can take it in between.
fn record_ring(plan: Plan, file: cli.File, ring: Ring) -> Card {
  claim never uses files except [io.update]
  claim io.update.calls.size <= 1
  claim if succeeds { io.update returned _ }
  claim if succeeds {
    last Ledger.record returned card and result == card and card.ring == ring
  }

  var recorded: Card? = none
  io.update(file.path(), contents => {
    // It adds just this ring, to a ledger that was already there.
    claim if succeeds {
      contents is not none
        and last Ledger.record returned card
        and recorded == card
        and card.ring == ring
        and is_addition(contents, result, plan, [card])
    }

    saved = contents else fail io.error(file.path(), :missing)
    var ledger = decode_ledger(file, saved)
    recorded = ledger.record(plan, ring)
    ledger.encode()
  })

  recorded else panic("the ledger was saved without its card")
}

// What the ledger has to say about a ring. Each list has the numbers of the cards that use it up.
type Standing = no_ledger | looked_up(List<Int>) | recorded(Int) | not_recorded(List<Int>)

fn consult_ledger(plan: Plan, ring: Ring, options: IdentifyOptions) -> Standing {
  file = options.ledger else return :no_ledger
  if not options.record { return :looked_up(find_cards(plan, file, ring)) }
  card = record_ring(plan, file, ring) catch Unavailable(refusal) {
    return :not_recorded(refusal.card_numbers)
  }

  :recorded(card.number)
}

fn print_identity(plan: Plan, ring: Ring, standing: Standing) {
  print(report.standard_form(plan, ring))
  if plan.bowl.is_design(ring) {
    catalog = Catalog(plan.bowl)
    print(report.design_number(catalog.number_of(ring), catalog.total()))
  }

  match standing {
    :no_ledger => {}
    :looked_up(numbers) | :not_recorded(numbers) => print(report.issued_as(numbers))
    :recorded(number) => print(report.recorded_as(number))
  }
}

fn identify(plan: Plan, ring: Ring, options: IdentifyOptions) {
  proved require options.ledger is not none or not options.record

  spec looks_up = options.ledger is not none and not options.record
  claim if succeeds and looks_up {
    last read_ledger returned ledger and are_known(plan, ledger.cards)
  }

  // Even when the answer is no, it reports the cards that it found.
  claim if (succeeds or fails Failure.refused(_)) and looks_up {
    last find_cards returned found and report.issued_as(found) returned _
  }

  // It gives a new card's number only once the ring is saved under it.
  claim before report.recorded_as(number) {
    last record_ring returned card and card.number == number and card.ring == ring
  }

  claim if succeeds and options.record { report.recorded_as returned _ }

  // A bad ledger stops the command before anything is printed.
  claim if fails Failure.bad_input(_) or fails io.Error { .. } or fails UnknownMotif { .. } {
    print never called
  }

  standing = consult_ledger(plan, ring, options)
  print_identity(plan, ring, standing) catch failure {
    if standing is :recorded(number) { print_note(messages.ring_was_saved(number)) }
    fail failure
  }

  if standing is :not_recorded(_) { fail Failure.refused(messages.not_recorded(plan, ring)) }
  if plan.bowl.first_clash(ring) is some(place) {
    fail Failure.refused(messages.clash(plan, ring, place))
  }
}

fn run(command: Command) {
  claim before record_ring(_, _, ring) {
    command is :identify(_, _, options)
      and options.record
      and last read_ring returned typed
      and ring == typed
  }

  claim before record_cards(_, _, _, _) { command is :issue(_, _, _) }

  match command {
    :count(plan_file, options) => count(read_plan(plan_file), options)
    :list(plan_file, options) => list(read_plan(plan_file), options)
    :issue(plan_file, ledger_file, options) => issue(read_plan(plan_file), ledger_file, options)
    :reprint(plan_file, ledger_file, numbers) =>
      reprint(read_plan(plan_file), read_ledger(ledger_file), numbers)
    :identify(plan_file, motifs, options) => {
      if options.record and options.ledger is none {
        fail Failure.bad_input(messages.record_needs_ledger)
      }

      plan = read_plan(plan_file)
      identify(plan, read_ring(plan, motifs), options)
    }
  }
}

// Prints the message on standard error, with any control characters escaped, and returns the code.
fn report_error(exit_code: u8, message: Str) -> u8 {
  io.report(exit_code, "bowl: {system.unquoted_line(message)}")
}

fn main() -> u8 {
  command = cli.read<Command>("bowl", reject_repeats: true) catch e { return cli.report(e) }
  run(command) catch e {
    return match e {
      Failure(:refused(message)) => report_error(1, message)
      Failure(:bad_input(message)) => report_error(2, message)
      io.Error(error) => report_error(2, error.unquoted())
      UnknownMotif(unknown) => report_error(2, messages.unknown_motif(unknown))
      Failure(:output_lost(message)) => report_error(3, message)
      Failure(:reader_gone) => 141
    }
  }

  0
}
