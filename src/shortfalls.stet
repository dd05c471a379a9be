// Finds the pending withdrawals that should be stopped, because their volume is below its minimum.

import parallel
import ./records { Record }
import ./register { Register }
import ./verdicts { Stock }

// Returns a line for each such record, in order. What follows its first tab is the request.
pub fn warnings(stored: Register) -> List<Text> {
  recorded = stored.records.list()
  titles = recorded.chunks_by(record => record.title).list()
  parallel.filled_by(titles.size, i => in_title(stored, titles[i])).join([])
}

// Returns the lines for one title, from all of its records.
fn in_title(stored: Register, recorded: [Record]) -> List<Text> {
  var lines = List<Text>()
  title = stored.titles.find(recorded[0].title) else return lines
  for own in recorded.chunks_by(record => record.number) {
    listed = stored.listed(title, own[0].number) else continue

    // This is only a shortcut. Most volumes would have enough copies even if all their records were
    // pending, and then no library has to be looked up.
    if has_enough(listed, own.size) { continue }

    // The holdings have already left out a done record's copy.
    pending = own.filter(record => stored.is_pending(record, listed))
    if has_enough(listed, pending.size) { continue }
    for record in pending {
      request = record.request().utf8_lossy()
      lines.push("below its minimum of {listed.minimum}, with this withdrawal pending:\t{request}")
    }
  }

  lines
}

fn has_enough(listed: Stock, withdrawn_copies: Size) -> Bool {
  listed.owners.size - withdrawn_copies >= listed.minimum
}
