part of batch

// Whether each line has the outcome of its own decision, and those are fair and safe.
spec fn is_decided(batch: Batch, decisions: [Decision], outcomes: [Outcome]) -> Bool {
  decisions.size == batch.asks.size
    and outcomes.size == batch.asks.size
    and every at, decision in decisions {
      decision.request == batch.requests[at]
        and batch.stocks.list.get(decision.request.volume) is some(stock)
        and decision.verdict == verdicts.fair_verdict(stock, decision.request, decisions[..at])
        and match (batch.lookups[at], outcomes[at]) {
          (:recorded, :recorded) => true
          (:unknown_volume, :unknown_volume) | (:unknown_library, :unknown_library) => true
          (:known, :approved) => decision.verdict is :approved
          (:known, :not_held) => decision.verdict is :not_held
          (:known, :approved_earlier) => decision.verdict is :approved_earlier
          (:known, :needed(minimum)) => decision.verdict is :needed and minimum == stock.minimum
          else => false
        }
    }
    and every volume, stock in batch.stocks.list {
      verdicts.copies_left(stock, volume, decisions) >= min(stock.minimum, stock.owners.size)
    }
}

// The lines that name a volume are just those that ask for its stock.
proof fn same_withdrawals(
  batch: Batch,
  decisions: [Decision],
  outcomes: [Outcome],
  count: Int,
  title: Text,
  number: VolumeNumber,
  index: Size,
  volume: Int,
) {
  require is_decided(batch, decisions, outcomes), 0 <= count <= decisions.size
  require title_of(batch.stored, title) == index,
    batch.stocks.positions.get((index, number)) == volume
  claim every library: Library {
    is_given_up(batch.stored, batch.asks, outcomes, count, title, number, library)
      == verdicts.is_withdrawn(volume, library, decisions[..count])
  }
}

proof fn outcome_is_fair(batch: Batch, decisions: [Decision], outcomes: [Outcome], at: Int) {
  require is_decided(batch, decisions, outcomes), 0 <= at < outcomes.size
  claim fair_outcome(batch.stored, batch.asks, outcomes, at) == outcomes[at]

  (ask, volume) = (batch.asks[at], batch.requests[at].volume)
  if batch.lookups[at] is :known and title_of(batch.stored, ask.title) is some(index) {
    same_withdrawals(batch, decisions, outcomes, at, ask.title, ask.number, index, volume)
  }
}

proof fn minimum_is_kept(
  batch: Batch,
  decisions: [Decision],
  outcomes: [Outcome],
  title: Text,
  number: VolumeNumber,
) {
  require is_decided(batch, decisions, outcomes)
  claim if stock_of(batch.stored, title, number) is some(stock) {
    stock.owners.count(
      owner => not is_given_up(
        batch.stored, batch.asks, outcomes, outcomes.size, title, number, owner,
      )
    ) >= min(stock.minimum, stock.owners.size)
  }

  if title_of(batch.stored, title) is some(index)
      and stock_at(batch.stored, index, number) is some(stock) {
    if batch.stocks.positions.get((index, number)) is some(volume) {
      same_withdrawals(batch, decisions, outcomes, outcomes.size, title, number, index, volume)
      prove stock == batch.stocks.list[volume]
      prove verdicts.copies_left(stock, volume, decisions) == stock.owners.count(
        owner => not is_given_up(
          batch.stored, batch.asks, outcomes, outcomes.size, title, number, owner,
        )
      )
    } else {
      prove every owner in stock.owners {
        not is_given_up(batch.stored, batch.asks, outcomes, outcomes.size, title, number, owner)
      }
    }
  }
}

// Recording safe approvals leaves each volume its minimum, as the next run will count it.
pub proof fn recording_is_safe(
  before: Register,
  after: Register,
  earlier: [Record],
  all: [Record],
  asks: [Ask],
  outcomes: [Outcome],
) {
  require before.is_sound(), after.has_listing_of(before)
  require before.records.stores(earlier), after.records.stores(all)
  require outcomes.size == asks.size, are_safe(before, asks, outcomes)
  require every record in all { earlier.has(record) or is_approved(record, asks, outcomes) }
  claim keeps_minimums(before, after)

  prove every title: Text, number: VolumeNumber {
    if stock_of(before, title, number) is some(was)
        and stock_of(after, title, number) is some(now) {
      now.minimum == was.minimum and now.owners.size >= min(was.minimum, was.owners.size)
    }
  } by {
    if stock_of(before, title, number) is some(was)
        and stock_of(after, title, number) is some(now)
        and title_of(before, title) is some(index)
        and before.libraries.contents() is some(known) {
      prove title_of(after, title) == index
      register.stock_is_what_is_left(before, known, earlier, index, title.bytes, number)
      register.stock_is_what_is_left(after, known, all, index, title.bytes, number)
      prove before.listed(index, number) returns listed
        and after.listed(index, number) returns same
        and listed == same
      prove every owner in was.owners {
        now.owners.has(owner)
          or is_given_up(before, asks, outcomes, outcomes.size, title, number, owner)
      } by {
        if not now.owners.has(owner) {
          prove owner < known.size and is_in(all, title.bytes, number, known[owner])
          prove any i in 0..asks.size {
            outcomes[i] is :approved
              and asks[i].title == title
              and asks[i].number == number
              and asks[i].library.bytes == known[owner]
          }
        }
      }

      left = was.owners.filter(
        owner => not is_given_up(before, asks, outcomes, outcomes.size, title, number, owner)
      )
      pigeonhole(left, owner => owner, now.owners)
    }
  }
}

pub spec fn is_approved(record: Record, asks: [Ask], outcomes: [Outcome]) -> Bool {
  any i in 0..min(asks.size, outcomes.size) {
    outcomes[i] is :approved
      and asks[i].title.bytes == record.title
      and asks[i].number == record.number
      and asks[i].library.bytes == record.library
  }
}
