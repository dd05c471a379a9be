// How a register's records change. Each function returns the whole of the file that's to be saved.

import ./batch
import ./records { Record }
import ./register { Register }
import ./requests { Ask, Outcome }

// The new file, and the outcome of each line, which may be printed once that file is saved.
pub data Change { file: List<u8>, outcomes: List<Outcome> }

fn record_for(ask: Ask) -> Record {
  Record { title: ask.title.bytes, number: ask.number, library: ask.library.bytes }
}

// Whether one of the first `count` lines names this copy, and has this outcome.
pub spec fn is_answered(
  asks: [Ask],
  outcomes: [Outcome],
  count: Int,
  outcome: Outcome,
  record: Record,
) -> Bool {
  any i in 0..min(count, min(asks.size, outcomes.size)) {
    outcomes[i] == outcome and record_for(asks[i]) == record
  }
}

// Names that pending records have and a new build lacks, each once and in order.
pub data LostNames { titles: List<Text>, libraries: List<Text> }

// Returns a new build with the records of the file that it replaces, which may be empty.
pub fn rebuild(replaced: [u8], built: [u8], members: Set<List<u8>>?) -> List<u8> {
  claim if succeeds and replaced.is_empty() { result == built }

  // Any other file has to be a sound register, and not one of its records is lost.
  claim if succeeds and not replaced.is_empty() {
    register.open(result).has_listing_of(register.open(built))
      and register.open(result).records.stores(register.open(replaced).records.list())
  }

  if replaced.is_empty() { return copy built }

  (before, after) = (register.open(replaced), register.open(built))
  recorded = before.records.list()
  refuse_lost_names(recorded, before, after, members)
  after.with_records(recorded)
}

// If a name has been respelled, its records would no longer match, and their copies would be back.
fn refuse_lost_names(
  recorded: [Record],
  before: Register,
  after: Register,
  members: Set<List<u8>>?,
) {
  (titles, libraries) = (Set.of(after.titles.list()), Set.of(after.libraries.list()))
  var lost_titles = Set<[u8]>(), lost_libraries = Set<[u8]>()
  for record in recorded {
    has_title = titles.has(record.title)
    has_library =
      libraries.has(record.library) or (members is some(listed) and listed.has(record.library))
    if (has_title and has_library) or not before.is_pending(record) { continue }
    if not has_title { lost_titles.add(record.title) }
    if not has_library { lost_libraries.add(record.library) }
  }

  if not lost_titles.is_empty() or not lost_libraries.is_empty() {
    fail LostNames { titles: in_order(lost_titles), libraries: in_order(lost_libraries) }
  }
}

fn in_order(names: Set<[u8]>) -> List<Text> { names.keys().sorted().map(name => name.utf8_lossy()) }

pub fn withdraw(stored: Register, asks: [Ask]) -> Change {
  claim if succeeds {
    batch.are_fair(stored, asks, result.outcomes) and batch.are_safe(stored, asks, result.outcomes)
  }

  // However many runs there are, none takes a volume below its minimum.
  claim if succeeds and stored.is_sound() {
    saved = register.open(result.file)
    saved.is_sound() and batch.keeps_minimums(stored, saved)
  }

  // The new file has the old records and the approved lines, and nothing else has changed.
  claim if succeeds {
    (before, saved) = (stored.records.list(), register.open(result.file))
    saved.has_listing_of(stored)
      and saved.records.contents() is some(after)
      and records.are_in_order(after)
      and every record: Record {
        after.has(record)
          == (before.has(record)
            or is_answered(asks, result.outcomes, asks.size, :approved, record))
      }
  }

  outcomes = batch.decide(stored, asks)
  var recorded = stored.records.list()
  spec before = recorded
  for at, ask in asks {
    invariant every record: Record {
      recorded.has(record)
        == (before.has(record) or is_answered(asks, outcomes, at, :approved, record))
    }

    if outcomes[at] is :approved { recorded.push(record_for(ask)) }
  }

  recorded.sort()
  file = stored.with_records(recorded)
  prove if stored.is_sound() { batch.keeps_minimums(stored, register.open(file)) } by {
    batch.recording_is_safe(stored, register.open(file), before, recorded, asks, outcomes)
  }

  Change { file, outcomes }
}

pub fn cancel(stored: Register, asks: [Ask]) -> Change {
  // A line is cancelled just if it has a record that no earlier line has cancelled.
  claim if succeeds {
    before = stored.records.list()
    result.outcomes.size == asks.size and every at, ask in asks {
      is_there = before.has(record_for(ask))
        and not is_answered(asks, result.outcomes, at, :cancelled, record_for(ask))
      result.outcomes[at] == if is_there { Outcome.cancelled } else { Outcome.not_recorded }
    }
  }

  // The new file has lost just the cancelled records, and nothing else has changed.
  claim if succeeds {
    (before, saved) = (stored.records.list(), register.open(result.file))
    saved.has_listing_of(stored)
      and saved.records.contents() is some(after)
      and records.are_in_order(after)
      and every record: Record {
        after.has(record)
          == (before.has(record)
            and not is_answered(asks, result.outcomes, asks.size, :cancelled, record))
      }
  }

  var recorded = stored.records.list(), outcomes = List<Outcome>()
  var left = Set.of(recorded)
  for at, ask in asks {
    invariant outcomes.size == at
    invariant every record: Record {
      left.has(record)
        == (recorded.has(record) and not is_answered(asks, outcomes, at, :cancelled, record))
    }

    outcomes.push(if left.swap_remove(record_for(ask)) { :cancelled } else { :not_recorded })
  }

  recorded.retain(record => left.has(record))
  Change { file: stored.with_records(recorded), outcomes }
}
