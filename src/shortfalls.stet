// Finds the pending withdrawals that should be stopped, because their volume is below its minimum.

import parallel
import ./records { Record }
import ./register { Register }

// Returns a line for each such record, in order. What follows its first tab is the request.
pub fn warnings(stored: Register) -> List<Text> {
  recorded = stored.records.list()
  titles = recorded.chunks_by(record => record.title).list()
  parallel.filled_by(titles.size, i => warnings_for(stored, titles[i])).join([])
}

// Takes all the records of one title.
fn warnings_for(stored: Register, recorded: [Record]) -> List<Text> {
  var lines = List<Text>()
  title = stored.titles.find(recorded[0].title) else return lines
  for own in recorded.chunks_by(record => record.number) {
    listed = stored.listed(title, own[0].number) else continue
    if listed.owners.size - own.size >= listed.minimum { continue }

    pending = own.filter(
      record => stored.find_library(record.library) is some(library) and listed.owners.has(library)
    )
    if listed.owners.size - pending.size >= listed.minimum { continue }
    for record in pending {
      request = record.request().utf8_lossy()
      lines.push("below its minimum of {listed.minimum}, with this withdrawal pending:\t{request}")
    }
  }

  lines
}
