// Claims about what a search says to its coordinator. A claim can't name the calls of a port
// parameter, so these call the real `search` with a port that has a name. Nothing runs them.

import bitset { BitSet }
import ./coscan { Coordinator }

locked port Scan = Coordinator<Int>

// This stands for the caller's own code, which may fail at any call.
port Caller {
  visit(chunk: Size) fails VisitFailed
}

data VisitFailed { code: Int }

pub fn any_search(chunks: BitSet, patience: Duration) {
  // It joins with the chunks and the patience that it was given, and then uses its own seat.
  claim before Scan.join(asked_for, allowed) {
    identical(asked_for, chunks) and allowed == if patience < 0s { 0s } else { patience }
  }

  claim before Scan.ask(seat, _) { is_own_seat(seat) }
  claim before Scan.look_again(seat) { is_own_seat(seat) }
  claim before Scan.leave(seat) { is_own_seat(seat) }

  coscan.search(Scan, chunks, patience, (chunk, _) => Caller.visit(chunk))
}

spec fn is_own_seat(seat: Size) -> Bool { last Scan.join returned own and own == seat }
