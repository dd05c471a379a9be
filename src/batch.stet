// A file of proposed withdrawals, whose lines are TITLE, VOLUME and LIBRARY, earliest first.

import io
import ./fields { VolumeNumber }
import ./owners { Library, is_rising }
import ./register { Register }
import ./withdrawals { Request, Stock, Verdict }

// A request is looked up as it's read. Those that the register knows are decided together later.
type Lookup = request_at(Size) | unknown_volume | unknown_library

// `label` is the request as it will be printed.
data Line { label: Text, lookup: Lookup }

pub type Batch {
  lines: List<Line> = [],
  requests: List<Request> = [],

  // Requests for the same title and volume have to share one stock, or each would get its spares.
  stocks: List<Stock> = [],
  stock_positions: Map<(Size, VolumeNumber), Size> = Map(),

  // The names that have been looked up, since a hash table is quicker than the register's search.
  known_titles: Map<Text, Size?> = Map(),
  known_libraries: Map<Text, Library?> = Map(),
}
  claim every stock in @stocks { is_rising(stock.owners) }

pub fn Batch.new() -> Batch { Batch {} }

pub fn Batch.add_line(edit self, stored: Register, line: [u8]) {
  (title_field, volume_field, library_field) = fields.split(line, "title, volume and library")
  title = fields.name(title_field, "title")
  number = fields.number(volume_field, "volume")
  library = fields.name(library_field, "library's name")
  if library.has(',') {
    fail fields.BadLine { reason: "a request is for one library" }
  }

  lookup = @look_up(stored, title, number, library)
  @lines.push(Line { label: "{title}\t{number}\t{library}", lookup })
}

fn Batch.look_up(
  edit self,
  stored: Register,
  title_name: Str,
  number: VolumeNumber,
  library_name: Str,
) -> Lookup {
  title = @known_titles.get_or_insert_by(title_name, () => stored.titles.find(title_name))
    else return :unknown_volume
  volume = @stock_for(stored, title, number) else return :unknown_volume
  library = @known_libraries.get_or_insert_by(library_name, () => stored.find_library(library_name))
    else return :unknown_library
  @requests.push(Request { volume, library })
  :request_at(@requests.size - 1)
}

fn Batch.stock_for(edit self, stored: Register, title: Size, number: VolumeNumber) -> Size? {
  if @stock_positions.get((title, number)) is some(position) { return position }

  entry = try stored.volumes.find(title, number)
  @stocks.push(Stock { owners: stored.sets.owners(entry.set), minimum: entry.minimum })
  @stock_positions[(title, number)] = @stocks.size - 1
  @stocks.size - 1
}

// Prints each request with its verdict, and returns whether they were all approved.
pub fn Batch.report(self, print: fn([u8]) fails io.Error) -> Bool {
  decisions = withdrawals.decide(@stocks, @requests)
  var are_all_approved = true
  for line in @lines {
    refusal: Text? = match line.lookup {
      :request_at(at) => reason_to_refuse(decisions[at].verdict, @stocks[@requests[at].volume])
      :unknown_volume => "the register has no such volume"
      :unknown_library => "the register has no such library"
    }

    if refusal is some(reason) {
      are_all_approved = false
      print("{line.label}\trefused\t{reason}\n")
    } else {
      print("{line.label}\tapproved\n")
    }
  }

  are_all_approved
}

fn reason_to_refuse(verdict: Verdict, stock: Stock) -> Text? {
  claim (result is none) == (verdict is :approved)

  match verdict {
    :approved => none
    :not_held => "the library doesn't hold it"
    :already_withdrawn => "it was approved on an earlier line"
    :needed => "it's needed for the minimum of {stock.minimum}"
  }
}
