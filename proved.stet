// Claims about what searches and loaders say to their coordinator. A claim can't name the calls of
// a port parameter, so these are on functions that call the real `search` and `run_loader` with a
// port that has a name. No program includes this file.

import bitset { BitSet }
import tasks { Notify }
import ./coscan { Coordinator, Miss, ReadFailed, SearchError }

locked port Scan = Coordinator<Int>

// This stands for the caller's own code, which may fail at any call.
port Caller {
  visit(chunk: Size) fails VisitFailed
  read(chunk: Size) fails ReadFailed
}

data VisitFailed { code: Int }

// A call of `search`, or one of `search_lossy` that may miss this many chunks.
pub type SearchKind = plain | lossy(Size)

pub fn any_search(kind: SearchKind, chunks: BitSet, edit missed: List<Miss>, patience: Duration) {
  // It joins with the chunks and the patience that it was given, and then uses its own seat.
  claim before Scan.join(asked_for, allowed, may_miss, deadline) {
    identical(asked_for, chunks)
      and is_own_deadline(deadline)
      and may_miss == (if kind is :lossy(count) { count } else { 0 })
      and allowed == if patience < 0s { 0s } else { patience }
  }

  claim before Scan.ask(seat, _) { is_own_seat(seat) }
  claim before Scan.look_again(seat) { is_own_seat(seat) }
  claim before Scan.leave(seat) { is_own_seat(seat) }

  // Each step that it takes is one that the coordinator gave it.
  claim before coscan.wake_others<Int>(step) {
    (last Scan.ask returned given and identical(given, step))
      or (last Scan.look_again returned given and identical(given, step))
  }

  // It makes up no failure, however long it waits.
  claim if fails VisitFailed(failure) { Caller.visit failed failure }
  claim if fails SearchError(error) {
    was_reported(error) or (error is :canceled and was_canceled())
  }

  // Nor does it bring one about, by a close, a failed read, a cancel or a deadline of its own.
  claim never_closes() and Scan.fail_load never called
  claim never uses tasks except [
    tasks.may_wait,
    tasks.is_canceled,
    tasks.deadline_left,
    Notify.wait,
    Notify.wake_all,
  ]

  // However a lossy one ends, it lists just the misses that had been recorded when it left.
  claim kind is :plain
    or (last Scan.leave returned recorded and coscan.lists_in_order(missed, recorded))
    or (Scan.join failed _ and missed.is_empty())

  match kind {
    :plain => coscan.search(Scan, chunks, patience, (chunk, _) => Caller.visit(chunk))
    :lossy(may_miss) => coscan.search_lossy(
      Scan,
      chunks,
      edit missed,
      patience,
      may_miss,
      (chunk, _) => Caller.visit(chunk),
    )
  }
}

pub fn any_loader() {
  // It only reports a failure if its latest read failed, and wasn't cut short by a cancel.
  claim before Scan.fail_load(_, failure) {
    Caller.read failed failure
      and not (last Caller.read returned _)
      and last coscan.may_wait returned true
  }

  // It doesn't close the coordinator, or set a deadline that could make a slow read fail.
  claim never_closes()
  claim never uses tasks except [tasks.may_wait, Notify.wait, Notify.wake_all]

  coscan.run_loader(Scan, (chunk, _) => Caller.read(chunk))
}

spec fn never_closes() -> Bool { Scan.close never called and Scan.close_after never called }

spec fn was_canceled() -> Bool {
  coscan.may_wait returned false or coscan.is_canceled returned true
}

// Once this time has passed, the search really has been canceled, or has passed its deadline.
spec fn is_own_deadline(deadline: MonotonicTime) -> Bool {
  was_canceled()
    or deadline == MonotonicTime.distant_future()
    or (last coscan.deadline_left returned left
      and last Clock.monotonic returned now
      and deadline == now + left)
}

// The coordinator refused the search with this error, or ended it with that.
spec fn was_reported(error: SearchError) -> Bool {
  Scan.join failed error
    or (last coscan.wake_others<Int> returned :finish(some(given)) and given == error)
}

spec fn is_own_seat(seat: Size) -> Bool { last Scan.join returned own and own == seat }
