// A file of proposed withdrawals, whose lines are TITLE, VOLUME and LIBRARY, earliest first.

part proofs/batch

import io
import ./fields { VolumeNumber }
import ./owners { Library, is_rising }
import ./register { Register }
import ./withdrawals { Decision, Request, Stock }

// What one line asks for.
pub data Ask { title: Text, number: VolumeNumber, library: Text }

pub type Outcome =
  | approved
  | not_held
  | already_withdrawn
  | needed(minimum: Size)
  | unknown_volume
  | unknown_library

// A request is looked up as it's read, and they're all decided together later.
type Lookup = known | unknown_volume | unknown_library

// `label` is the request as it will be printed.
data Line { label: Text, lookup: Lookup }

// A line that the register doesn't know asks for the first stock, which nobody holds.
const nothing = Request { volume: 0, library: 0 }

pub type Batch {
  pub readonly stored: Register,
  pub readonly asks: ProofOnly<List<Ask>> = proof_only([]),
  lines: List<Line> = [],
  requests: List<Request> = [],  // One for each line.
  stocks: Stocks,

  // The names that have been looked up, since a hash table is quicker than the register's search.
  known_titles: Map<Text, Size?> = Map(),
  known_libraries: Map<Text, Library?> = Map(),
}
  claim @stocks.are_from(@stored)
  claim every name, title in @known_titles {
    @stored.titles.find(name) returns found and found == title
  }
  claim every name, library in @known_libraries {
    @stored.find_library(name) returns found and found == library
  }
  claim @lines.size == @asks.size, @requests.size == @asks.size
  claim every i, ask in @asks {
    @lines[i].label == label_of(ask)
      and is_lookup(@lines[i].lookup, @requests[i], ask, @stored, @stocks)
  }

// Requests for the same title and volume have to share one stock, or each would get its spares.
type Stocks {
  list: List<Stock> = [Stock { owners: [], minimum: 0 }],
  positions: Map<(Size, VolumeNumber), Size> = Map(),
}
  claim @list.size > 0 and @list[0].owners.is_empty()
  claim every stock in @list { is_rising(stock.owners) }
  claim every _, position in @positions { 0 < position < @list.size }
  claim every key, position in @positions {
    every other, other_position in @positions { other == key or other_position != position }
  }

spec fn Stocks.are_from(self, stored: Register) -> Bool {
  every key, position in @positions { stock_at(stored, key.0, key.1) == @list[position] }
}

spec fn is_lookup(
  lookup: Lookup,
  request: Request,
  ask: Ask,
  stored: Register,
  stocks: Stocks,
) -> Bool {
  match lookup {
    :unknown_volume => request == nothing and stock_of(stored, ask.title, ask.number) is none
    :unknown_library => request == nothing
      and stock_of(stored, ask.title, ask.number) is not none
      and library_of(stored, ask.library) is none
    :known => title_of(stored, ask.title) is some(title)
      and stocks.positions.get((title, ask.number)) == request.volume
      and library_of(stored, ask.library) == request.library
  }
}

// ## The rules, by the names on the lines

// These three lookups are only for claims. A damaged register gives none here, but `add_line` fails
// on it, so no line is decided from one of those answers.
fn title_of(stored: Register, name: Str) -> Size? {
  stored.titles.find(name) catch _ { none }
}

fn library_of(stored: Register, name: Str) -> Library? {
  stored.find_library(name) catch _ { none }
}

fn stock_at(stored: Register, title: Size, number: VolumeNumber) -> Stock? {
  stored.stock(title, number) catch _ { none }
}

spec fn stock_of(stored: Register, title: Text, number: VolumeNumber) -> Stock? {
  stock_at(stored, try title_of(stored, title), number)
}

spec fn label_of(ask: Ask) -> [u8] { "{ask.title}\t{ask.number}\t{ask.library}".bytes }

// Whether one of the first `count` lines was allowed to withdraw this copy.
spec fn is_given_up(
  stored: Register,
  asks: [Ask],
  outcomes: [Outcome],
  count: Int,
  title: Text,
  number: VolumeNumber,
  library: Library,
) -> Bool {
  any i in 0..min(count, min(asks.size, outcomes.size)) {
    outcomes[i] is :approved
      and asks[i].title == title
      and asks[i].number == number
      and library_of(stored, asks[i].library) == library
  }
}

// The outcome that's due to the line at this position, given the lines before it.
spec fn fair_outcome(stored: Register, asks: [Ask], outcomes: [Outcome], at: Int) -> Outcome? {
  ask = try asks.get(at)
  stock = stock_of(stored, ask.title, ask.number) else return some(:unknown_volume)
  library = library_of(stored, ask.library) else return some(:unknown_library)
  if not stock.owners.has(library) { return some(:not_held) }
  if is_given_up(stored, asks, outcomes, at, ask.title, ask.number, library) {
    return some(:already_withdrawn)
  }

  left = stock.owners.count(
    owner => not is_given_up(stored, asks, outcomes, at, ask.title, ask.number, owner)
  )
  some(if left - 1 >= stock.minimum { :approved } else { :needed(stock.minimum) })
}

// ## Reading and deciding

pub fn Batch.new(stored: Register) -> Batch {
  claim identical(result.stored, stored), result.asks.is_empty()

  Batch { stored, stocks: Stocks {} }
}

pub fn Batch.add_line(edit self, line: [u8]) {
  claim identical(@stored, old @stored)
  claim if succeeds {
    parse(line) returns (title, number, library)
      and @asks == old @asks + [Ask { title, number, library }]
  }

  (title, number, library) = parse(line)
  (lookup, request) = @look_up(title, number, library)
  @lines.push(Line { label: "{title}\t{number}\t{library}", lookup })
  @requests.push(request)
  @asks = proof_only(@asks + [Ask { title, number, library }])
}

fn parse(line: [u8]) -> (Str, VolumeNumber, Str) {
  (title_field, volume_field, library_field) = fields.split(line, "title, volume and library")
  title = fields.name(title_field, "title")
  number = fields.number(volume_field, "volume")
  library = fields.name(library_field, "library's name")
  if library.has(',') {
    fail fields.BadLine { reason: "a request is for one library" }
  }

  (title, number, library)
}

fn Batch.look_up(
  edit self,
  title_name: Str,
  number: VolumeNumber,
  library_name: Str,
) -> (Lookup, Request) {
  claim identical(@stored, old @stored), @asks == old @asks
  claim if succeeds {
    is_lookup(
      result.0,
      result.1,
      Ask { title: title_name, number, library: library_name },
      @stored,
      @stocks,
    )
  }

  title = @known_titles.get_or_insert_by(title_name, () => @stored.titles.find(title_name))
    else return (:unknown_volume, nothing)
  volume = @stocks.position_of(@stored, title, number) else return (:unknown_volume, nothing)
  library = @known_libraries.get_or_insert_by(
    library_name,
    () => @stored.find_library(library_name),
  ) else return (:unknown_library, nothing)
  (:known, Request { volume, library })
}

fn Stocks.position_of(edit self, stored: Register, title: Size, number: VolumeNumber) -> Size? {
  proved require @are_from(stored)
  claim @are_from(stored)
  claim every key, position in old @positions { @positions.get(key) == position }
  claim if succeeds {
    result == @positions.get((title, number))
      and (result is none) == (stock_at(stored, title, number) is none)
  }

  if @positions.get((title, number)) is some(position) { return position }

  @list.push(try stored.stock(title, number))
  @positions[(title, number)] = @list.size - 1
  @list.size - 1
}

// Returns an outcome for each line.
pub fn Batch.decide(self) -> List<Outcome> {
  claim result.size == @asks.size

  // Each line gets its own outcome, from what the register has for its volume and from the lines
  // before it.
  claim every at, outcome in result { fair_outcome(@stored, @asks, result, at) == outcome }

  // Once all the approved lines are carried out, every volume in the register still has its
  // minimum, or else it has lost nothing.
  claim every title: Text, number: VolumeNumber {
    if stock_of(@stored, title, number) is some(stock) {
      stock.owners.count(
        owner => not is_given_up(@stored, @asks, result, result.size, title, number, owner)
      ) >= min(stock.minimum, stock.owners.size)
    }
  }

  decisions = withdrawals.decide(@stocks.list, @requests)
  outcomes = List.filled_by(@lines.size, at => @outcome_of(at, decisions[at]))
  prove every at, outcome in outcomes { fair_outcome(@stored, @asks, outcomes, at) == outcome } by {
    outcome_is_fair(self, decisions, outcomes, at)
  }

  prove every title: Text, number: VolumeNumber {
    if stock_of(@stored, title, number) is some(stock) {
      stock.owners.count(
        owner => not is_given_up(@stored, @asks, outcomes, outcomes.size, title, number, owner)
      ) >= min(stock.minimum, stock.owners.size)
    }
  } by {
    minimum_is_kept(self, decisions, outcomes, title, number)
  }

  outcomes
}

fn Batch.outcome_of(self, at: Size, decision: Decision) -> Outcome {
  match (@lines[at].lookup, decision.verdict) {
    (:unknown_volume, _) => :unknown_volume
    (:unknown_library, _) => :unknown_library
    (:known, :approved) => :approved
    (:known, :not_held) => :not_held
    (:known, :already_withdrawn) => :already_withdrawn
    (:known, :needed) => :needed(@stocks.list[decision.request.volume].minimum)
  }
}

// ## Printing

// Prints each request with its outcome, and returns whether they were all approved.
pub fn Batch.report(self) -> Bool {
  spec due = @decide()
  claim if succeeds {
    io.printed() == range_list(0, @asks.size).flat_map(at => label_of(@asks[at]) + ending(due[at]))
  }

  claim if succeeds {
    result == every outcome in due { outcome is :approved }
  }

  outcomes = @decide()
  print_answers(@lines, outcomes)
  outcomes.all(outcome => outcome is :approved)
}

fn print_answers(lines: [Line], outcomes: [Outcome]) {
  require lines.size == outcomes.size
  claim if succeeds {
    io.printed()
      == range_list(0, lines.size).flat_map(at => lines[at].label.bytes + ending(outcomes[at]))
  }

  io.with_stdout(print => for at in 0..lines.size { print(answer(lines[at].label, outcomes[at])) })
}

spec fn ending(outcome: Outcome) -> [u8] {
  match outcome {
    :approved => "\tapproved\n".bytes
    else => "\trefused\t".bytes + reason(outcome).bytes + "\n".bytes
  }
}

fn answer(label: Str, outcome: Outcome) -> Text {
  claim result.bytes == label.bytes + ending(outcome)

  if outcome is :approved { "{label}\tapproved\n" } else { "{label}\trefused\t{reason(outcome)}\n" }
}

fn reason(outcome: Outcome) -> Text {
  match outcome {
    :approved => ""
    :not_held => "the library doesn't hold it"
    :already_withdrawn => "it was approved on an earlier line"
    :needed(minimum) => "it's needed for the minimum of {minimum}"
    :unknown_volume => "the register has no such volume"
    :unknown_library => "the register has no such library"
  }
}
