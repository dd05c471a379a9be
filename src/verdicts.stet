// Gives each proposed withdrawal its verdict, from its volume's owners and minimum.

import ./owners { Library, is_rising }

// What the register says about one volume.
pub data Stock { owners: List<Library>, minimum: Size }

// A library asks to withdraw its copy of a volume, which is a position in a list of stocks.
pub data Request { volume: Size, library: Library }

pub type Verdict =
  | approved
  | not_held          // The library isn't one of the owners.
  | approved_earlier  // The same request was approved earlier.
  | needed            // There would be fewer copies than the minimum.

pub data Decision { request: Request, verdict: Verdict }

// Decides each request in turn, as if those approved before it had been carried out.
pub fn decide(stocks: [Stock], requests: [Request]) -> List<Decision> {
  require requests.all(request => request.volume < stocks.size)
  proved require every stock in stocks { is_rising(stock.owners) }
  claim result.size == requests.size
  claim every i in 0..requests.size { result[i].request == requests[i] }

  // A verdict depends only on the earlier requests, and nothing safe is refused.
  claim every i in 0..requests.size {
    result[i].verdict == fair_verdict(stocks[requests[i].volume], requests[i], result[..i])
  }

  // Once all the approved withdrawals are carried out, each volume still has its minimum, or else
  // it has lost nothing.
  claim every volume, stock in stocks {
    copies_left(stock, volume, result) >= min(stock.minimum, stock.owners.size)
  }

  var decisions = List<Decision>(), withdrawn = Set<Request>()
  var copies = stocks.map(stock => stock.owners.size)
  for at, request in requests {
    invariant decisions.size == at, copies.size == stocks.size
    invariant every i in 0..at { decisions[i].request == requests[i] }
    invariant every i in 0..at {
      decisions[i].verdict == fair_verdict(stocks[requests[i].volume], requests[i], decisions[..i])
    }

    invariant every asked: Request {
      withdrawn.has(asked) == is_withdrawn(asked.volume, asked.library, decisions)
    }

    invariant every volume, each in stocks {
      copies[volume] == copies_left(each, volume, decisions)
    }

    invariant every volume, each in stocks { copies[volume] >= min(each.minimum, each.owners.size) }

    stock = stocks[request.volume]
    verdict: Verdict = if not stock.owners.has(request.library) {
      :not_held
    } else if withdrawn.has(request) {
      :approved_earlier
    } else if copies[request.volume] <= stock.minimum {
      :needed
    } else {
      :approved
    }

    if verdict is :approved {
      withdrawn.add(request)
      copies[request.volume] -= 1
    }

    decision = Decision { request, verdict }
    prove verdict == fair_verdict(stock, request, decisions)
    prove every volume, each in stocks {
      copies[volume] == copies_left(each, volume, decisions + [decision])
    } by {
      one_more_decision(each, volume, decisions, decision)
    }

    decisions.push(decision)
  }

  decisions
}

pub spec fn is_withdrawn(volume: Int, library: Library, decisions: [Decision]) -> Bool {
  any decision in decisions {
    decision.verdict is :approved
      and decision.request.volume == volume
      and decision.request.library == library
  }
}

// Counts the owners that haven't been allowed to withdraw.
pub spec fn copies_left(stock: Stock, volume: Int, decisions: [Decision]) -> Int {
  stock.owners.count(library => not is_withdrawn(volume, library, decisions))
}

pub spec fn fair_verdict(stock: Stock, request: Request, earlier: [Decision]) -> Verdict {
  if not stock.owners.has(request.library) { return :not_held }
  if is_withdrawn(request.volume, request.library, earlier) { return :approved_earlier }
  if copies_left(stock, request.volume, earlier) - 1 >= stock.minimum { :approved } else { :needed }
}

// An approval takes one copy from its own volume, and no other decision takes any.
proof fn one_more_decision(stock: Stock, volume: Int, earlier: [Decision], next: Decision) {
  spec takes_copy = next.verdict is :approved and next.request.volume == volume

  require is_rising(stock.owners)
  require if takes_copy {
    stock.owners.has(next.request.library)
      and not is_withdrawn(volume, next.request.library, earlier)
  }

  claim copies_left(stock, volume, earlier + [next])
    == copies_left(stock, volume, earlier) - Int(takes_copy)
}
