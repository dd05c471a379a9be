// Decides a file of proposed withdrawals, earliest first, from what a register says.

part proofs/batch

import ./fields { VolumeNumber }
import ./owners { Library, is_rising }
import ./records { Record, Span, is_in }
import ./register { Register }
import ./requests { Ask, Outcome }
import ./verdicts { Decision, Request, Stock }

// Each request is looked up, and then they're all decided together.
type Lookup = known | recorded | unknown_volume | unknown_library

// What the register has for a title's name. It may have records, and yet not be in the holdings.
data Title { index: Size?, recorded: Span }

// A line that's refused as it's looked up asks for the first stock, which nobody holds.
const nothing = Request { volume: 0, library: 0 }

type Batch {
  stored: Register,
  asks: ProofOnly<List<Ask>> = proof_only([]),
  lookups: List<Lookup> = [],    // One for each line.
  requests: List<Request> = [],  // One for each line.
  stocks: Stocks,

  // The names that have been looked up, since a hash table is quicker than the register's search.
  known_libraries: Map<Text, Library?> = Map(),
}
  claim @stocks.are_from(@stored)
  claim every name, library in @known_libraries {
    @stored.find_library(name) returns found and found == library
  }
  claim @lookups.size == @asks.size, @requests.size == @asks.size
  claim every i, ask in @asks { is_lookup(@lookups[i], @requests[i], ask, @stored, @stocks) }

// Requests for the same title and volume have to share one stock, or each would get its spares.
type Stocks {
  list: List<Stock> = [Stock { owners: [], minimum: 0 }],
  positions: Map<(Size, VolumeNumber), Size> = Map(),
}
  claim @list.size > 0 and @list[0].owners.is_empty()
  claim every stock in @list { is_rising(stock.owners) }
  claim every _, position in @positions { 0 < position < @list.size }
  claim every key, position in @positions {
    every other, other_position in @positions { other == key or other_position != position }
  }

spec fn Stocks.are_from(self, stored: Register) -> Bool {
  every key, position in @positions { stock_at(stored, key.0, key.1) == @list[position] }
}

spec fn Title.is_for(self, name: Text, stored: Register) -> Bool {
  stored.titles.find(name) returns index
    and index == @index
    and stored.records.of_title(name) returns recorded
    and recorded == @recorded
}

spec fn are_titles(titles: [Title], asks: [Ask], stored: Register) -> Bool {
  titles.size == asks.size and every at, ask in asks { titles[at].is_for(ask.title, stored) }
}

spec fn is_lookup(
  lookup: Lookup,
  request: Request,
  ask: Ask,
  stored: Register,
  stocks: Stocks,
) -> Bool {
  (lookup is :recorded) == is_recorded(stored, ask) and match lookup {
    :recorded => request == nothing
    :unknown_volume => request == nothing and stock_of(stored, ask.title, ask.number) is none
    :unknown_library => request == nothing
      and stock_of(stored, ask.title, ask.number) is not none
      and library_of(stored, ask.library) is none
    :known => title_of(stored, ask.title) is some(title)
      and stocks.positions.get((title, ask.number)) == request.volume
      and library_of(stored, ask.library) == request.library
  }
}

// ## The rules, by the names on the lines

// These lookups are only for claims. A damaged register gives none here, but `decide` fails
// on it, so no line is decided from one of those answers.
fn title_of(stored: Register, name: Str) -> Size? {
  stored.titles.find(name) catch _ { none }
}

fn library_of(stored: Register, name: Str) -> Library? {
  stored.find_library(name) catch _ { none }
}

fn stock_at(stored: Register, title: Size, number: VolumeNumber) -> Stock? {
  stored.stock(title, stored.records_of(title), number) catch _ { none }
}

fn is_recorded(stored: Register, ask: Ask) -> Bool {
  claim if stored.records.contents() is some(all) and records.are_in_order(all) {
    result == is_in(all, ask.title.bytes, ask.number, ask.library.bytes)
  }

  has_record(stored, stored.records.of_title(ask.title), ask) catch _ { false }
}

spec fn stock_of(stored: Register, title: Text, number: VolumeNumber) -> Stock? {
  stock_at(stored, try title_of(stored, title), number)
}

// Whether one of the first `count` lines was allowed to withdraw this copy.
spec fn is_given_up(
  stored: Register,
  asks: [Ask],
  outcomes: [Outcome],
  count: Int,
  title: Text,
  number: VolumeNumber,
  library: Library,
) -> Bool {
  any i in 0..min(count, min(asks.size, outcomes.size)) {
    outcomes[i] is :approved
      and asks[i].title == title
      and asks[i].number == number
      and library_of(stored, asks[i].library) == library
  }
}

// The outcome that's due to the line at this position, given the lines before it.
spec fn fair_outcome(stored: Register, asks: [Ask], outcomes: [Outcome], at: Int) -> Outcome? {
  ask = try asks.get(at)
  if is_recorded(stored, ask) { return some(:recorded) }
  stock = stock_of(stored, ask.title, ask.number) else return some(:unknown_volume)
  library = library_of(stored, ask.library) else return some(:unknown_library)
  if not stock.owners.has(library) { return some(:not_held) }
  if is_given_up(stored, asks, outcomes, at, ask.title, ask.number, library) {
    return some(:approved_earlier)
  }

  left = stock.owners.count(
    owner => not is_given_up(stored, asks, outcomes, at, ask.title, ask.number, owner)
  )
  some(if left - 1 >= stock.minimum { :approved } else { :needed(stock.minimum) })
}

// Whether each line has its own outcome, from what the register has for its volume and from the
// lines before it.
pub spec fn are_fair(stored: Register, asks: [Ask], outcomes: [Outcome]) -> Bool {
  outcomes.size == asks.size
    and every at, outcome in outcomes { fair_outcome(stored, asks, outcomes, at) == outcome }
}

// Whether, once all the approved lines are carried out, every volume in the register still has its
// minimum, or else has lost nothing.
pub spec fn are_safe(stored: Register, asks: [Ask], outcomes: [Outcome]) -> Bool {
  every title: Text, number: VolumeNumber {
    if stock_of(stored, title, number) is some(stock) {
      stock.owners.count(
        owner => not is_given_up(stored, asks, outcomes, outcomes.size, title, number, owner)
      ) >= min(stock.minimum, stock.owners.size)
    }
  }
}

// Whether no volume has gone below its minimum, or further below it, between the two registers.
pub spec fn keeps_minimums(before: Register, after: Register) -> Bool {
  every title: Text, number: VolumeNumber {
    if stock_of(before, title, number) is some(was)
        and stock_of(after, title, number) is some(now) {
      now.minimum == was.minimum and now.owners.size >= min(was.minimum, was.owners.size)
    }
  }
}

// ## Deciding

// Returns an outcome for each line.
pub fn decide(stored: Register, asks: [Ask]) -> List<Outcome> {
  claim if succeeds {
    are_fair(stored, asks, result) and are_safe(stored, asks, result)
  }

  titles = find_titles(stored, asks)
  var batch = Batch { stored, stocks: Stocks.load(stored, asks, titles) }
  for at, ask in asks {
    invariant identical(batch.stored, stored), batch.asks == asks[..at]

    batch.add(ask, titles[at])
  }

  batch.outcomes()
}

// Returns each line's title.
fn find_titles(stored: Register, asks: [Ask]) -> List<Title> {
  claim if succeeds { are_titles(result, asks, stored) }

  var known = Map<Text, Title>(), titles = List<Title>()
  for at, ask in asks {
    invariant are_titles(titles, asks[..at], stored)
    invariant every name, title in known { title.is_for(name, stored) }

    titles.push(known.get_or_insert_by(ask.title, () => find_title(stored, ask.title)))
  }

  titles
}

// Looks the volumes up in the register's order. Neighbors share most of their owners' tree, so for
// a long file this is several times quicker than the order of the lines.
fn Stocks.load(stored: Register, asks: [Ask], titles: [Title]) -> Stocks {
  proved require are_titles(titles, asks, stored)
  claim if succeeds { result.are_from(stored) }

  var volumes = List<(Size, VolumeNumber, Span)>()
  for at, title in titles {
    invariant every volume in volumes {
      stored.records_of(volume.0) returns span and span == volume.2
    }

    if title.index is some(index) { volumes.push((index, asks[at].number, title.recorded)) }
  }

  volumes.sort_by_int(volume => volume.0)
  var stocks = Stocks {}
  for (index, number, title_records) in volumes {
    _ = stocks.position_of(stored, index, title_records, number)
  }

  stocks
}

fn Batch.add(edit self, ask: Ask, title: Title) {
  proved require title.is_for(ask.title, @stored)
  claim identical(@stored, old @stored)
  claim if succeeds { @asks == old @asks + [ask] }

  (lookup, request) = @look_up(ask, title)
  @lookups.push(lookup)
  @requests.push(request)
  @asks = proof_only(@asks + [ask])
}

fn Batch.look_up(edit self, ask: Ask, title: Title) -> (Lookup, Request) {
  proved require title.is_for(ask.title, @stored)
  claim identical(@stored, old @stored), @asks == old @asks
  claim if succeeds { is_lookup(result.0, result.1, ask, @stored, @stocks) }

  if has_record(@stored, title.recorded, ask) { return (:recorded, nothing) }

  index = title.index else return (:unknown_volume, nothing)
  volume = @stocks.position_of(@stored, index, title.recorded, ask.number)
    else return (:unknown_volume, nothing)
  library = @known_libraries.get_or_insert_by(ask.library, () => @stored.find_library(ask.library))
    else return (:unknown_library, nothing)
  (:known, Request { volume, library })
}

fn find_title(stored: Register, name: Str) -> Title {
  Title { index: stored.titles.find(name), recorded: stored.records.of_title(name) }
}

fn has_record(stored: Register, title_records: Span, ask: Ask) -> Bool {
  stored.records.has(stored.records.of_volume(title_records, ask.number), ask.library)
}

fn Stocks.position_of(
  edit self,
  stored: Register,
  title: Size,
  title_records: Span,
  number: VolumeNumber,
) -> Size? {
  proved require @are_from(stored), stored.records_of(title) returns span and span == title_records
  claim @are_from(stored)
  claim every key, position in old @positions { @positions.get(key) == position }
  claim if succeeds {
    result == @positions.get((title, number))
      and (result is none) == (stock_at(stored, title, number) is none)
  }

  if @positions.get((title, number)) is some(position) { return position }

  @list.push(try stored.stock(title, title_records, number))
  @positions[(title, number)] = @list.size - 1
  @list.size - 1
}

fn Batch.outcomes(self) -> List<Outcome> {
  claim are_fair(@stored, @asks, result), are_safe(@stored, @asks, result)

  decisions = verdicts.decide(@stocks.list, @requests)
  outcomes = List.filled_by(@lookups.size, at => @outcome_of(at, decisions[at]))
  prove every at, outcome in outcomes { fair_outcome(@stored, @asks, outcomes, at) == outcome } by {
    outcome_is_fair(self, decisions, outcomes, at)
  }

  prove every title: Text, number: VolumeNumber {
    if stock_of(@stored, title, number) is some(stock) {
      stock.owners.count(
        owner => not is_given_up(@stored, @asks, outcomes, outcomes.size, title, number, owner)
      ) >= min(stock.minimum, stock.owners.size)
    }
  } by {
    minimum_is_kept(self, decisions, outcomes, title, number)
  }

  outcomes
}

fn Batch.outcome_of(self, at: Size, decision: Decision) -> Outcome {
  match (@lookups[at], decision.verdict) {
    (:recorded, _) => :recorded
    (:unknown_volume, _) => :unknown_volume
    (:unknown_library, _) => :unknown_library
    (:known, :approved) => :approved
    (:known, :not_held) => :not_held
    (:known, :approved_earlier) => :approved_earlier
    (:known, :needed) => :needed(@stocks.list[decision.request.volume].minimum)
  }
}
