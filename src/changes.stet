// How a register's records change. Each function returns the whole of the file that's to be saved.

import ./batch
import ./records { Record }
import ./register { Register }
import ./requests { Ask, Outcome }

// The new file, and the outcome of each line, which may be printed once that file is saved.
pub data Change { file: List<u8>, outcomes: List<Outcome> }

fn record_for(ask: Ask) -> Record {
  Record { title: ask.title.bytes, number: ask.number, library: ask.library.bytes }
}

// Returns a new build with the records of the file that it replaces, which may be empty.
pub fn rebuild(replaced: [u8], built: [u8]) -> List<u8> {
  if replaced.is_empty() { return copy built }
  register.open(built).with_records(register.open(replaced).records.list())
}

pub fn withdraw(stored: Register, asks: [Ask]) -> Change {
  outcomes = batch.decide(stored, asks)
  var recorded = stored.records.list()
  for at, ask in asks {
    if outcomes[at] is :approved { recorded.push(record_for(ask)) }
  }

  recorded.sort()
  Change { file: stored.with_records(recorded), outcomes }
}

pub fn cancel(stored: Register, asks: [Ask]) -> Change {
  var recorded = stored.records.list(), outcomes = List<Outcome>()
  var left = Set.of(recorded)
  for ask in asks {
    outcomes.push(if left.swap_remove(record_for(ask)) { :cancelled } else { :not_recorded })
  }

  recorded.retain(record => left.has(record))
  Change { file: stored.with_records(recorded), outcomes }
}
