// How a register's records change. Each function returns the whole of the file that's to be saved.

import ./batch
import ./records { Record }
import ./register { Register }
import ./requests { Ask, Outcome }

// The new file, and the outcome of each line, which may be printed once that file is saved.
pub data Change { file: List<u8>, outcomes: List<Outcome> }

fn record_for(ask: Ask) -> Record {
  Record { title: ask.title.bytes, number: ask.number, library: ask.library.bytes }
}

// Names that pending records have and a new build lacks, each once and in order.
pub data LostNames { titles: List<Text>, libraries: List<Text> }

// Returns a new build with the records of the file that it replaces, which may be empty.
pub fn rebuild(replaced: [u8], built: [u8], members: Set<List<u8>>?) -> List<u8> {
  if replaced.is_empty() { return copy built }

  (before, after) = (register.open(replaced), register.open(built))
  recorded = before.records.list()
  refuse_lost_names(recorded, before, after, members)
  after.with_records(recorded)
}

// If a name has been respelled, its records would no longer match, and their copies would be back.
fn refuse_lost_names(
  recorded: [Record],
  before: Register,
  after: Register,
  members: Set<List<u8>>?,
) {
  (titles, libraries) = (Set.of(after.titles.list()), Set.of(after.libraries.list()))
  var lost_titles = Set<[u8]>(), lost_libraries = Set<[u8]>()
  for record in recorded {
    has_title = titles.has(record.title)
    has_library =
      libraries.has(record.library) or (members is some(listed) and listed.has(record.library))
    if (has_title and has_library) or not before.is_pending(record) { continue }
    if not has_title { lost_titles.add(record.title) }
    if not has_library { lost_libraries.add(record.library) }
  }

  if not lost_titles.is_empty() or not lost_libraries.is_empty() {
    fail LostNames { titles: in_order(lost_titles), libraries: in_order(lost_libraries) }
  }
}

fn in_order(names: Set<[u8]>) -> List<Text> { names.keys().sorted().map(name => name.utf8_lossy()) }

pub fn withdraw(stored: Register, asks: [Ask]) -> Change {
  outcomes = batch.decide(stored, asks)
  var recorded = stored.records.list()
  for at, ask in asks {
    if outcomes[at] is :approved { recorded.push(record_for(ask)) }
  }

  recorded.sort()
  Change { file: stored.with_records(recorded), outcomes }
}

pub fn cancel(stored: Register, asks: [Ask]) -> Change {
  var recorded = stored.records.list(), outcomes = List<Outcome>()
  var left = Set.of(recorded)
  for ask in asks {
    outcomes.push(if left.swap_remove(record_for(ask)) { :cancelled } else { :not_recorded })
  }

  recorded.retain(record => left.has(record))
  Change { file: stored.with_records(recorded), outcomes }
}
