// Lets concurrent searches share the chunks of a huge catalog, so that slow storage is read far
// fewer times. This is known as cooperative scanning.
//
// Make a locked port from Coordinator, and provide it around the threads that use it. Each search
// thread calls `search`, and each loader thread calls `run_loader`. The program starts the
// threads, as with `cores.each`, though tasks on one thread will also do.
//
// This file has every call that a user makes. Its parts, in coordinator/, do the work behind them.

pub module

part coordinator/state
part coordinator/searches
part coordinator/loaders
part coordinator/read_endings
part coordinator/wakes
part coordinator/stopped_work
part coordinator/terms

import bitset { BitSet }
import tasks { Notify }
import ./core/loaded { Loaded }
import ./core/pace { Pace }
import ./core/schedule { Placement, Schedule }
import ./core/turns { Turns, smallest_crowd }

pub type BufferCount = Size where it >= 1
pub type TryCount = Size where it >= 1

pub data Options {
  // The catalog's chunks are numbered from 0.
  chunk_count: Size,

  // At most this many chunks are in memory at once, apart from copies (see `run_loader`).
  buffer_count: BufferCount,

  // While nobody is starving, loaders fill spare buffers until each search has this many chunks
  // ready or on their way.
  read_ahead: Size = 2,

  // Searches only miss a chunk once this many reads of it have failed in a row.
  tries: TryCount = 1,

  // A chunk rests for this long between tries, while loaders read others. A negative pause counts
  // as 0s.
  pause: Duration = 0s,
}

// What a loader's `read` fails with.
pub data ReadFailed { reason: Text }

// A chunk that a search didn't get, and why its last try failed.
pub data Miss { chunk: Size, reason: Text }

// Why a search didn't get all of its chunks.
pub type SearchError = no_such_chunk(Size) | unreadable(Size, ReadFailed) | closed | canceled

SearchError is Shown {
  fn text(self) -> Text {
    match self {
      :no_such_chunk(chunk) => "the catalog has no chunk {chunk}"
      :unreadable(chunk, failure) => "couldn't read chunk {chunk}: {failure.reason}"
      :closed => "the coordinator is closed to new searches"
      :canceled => "the search was canceled, or passed its deadline"
    }
  }
}

pub data Report {
  // The reads that loaders have begun, including every try, and any that were thrown away.
  reads: Size = 0,

  // The chunks that searches have been given. Separate scans would have made a read for each.
  deliveries: Size = 0,

  // The reads that failed, or whose loaders were stopped. One that was canceled doesn't count.
  failed_reads: Size = 0,

  // A chunk that couldn't be read counts once for each search that missed it.
  misses: Size = 0,
}

// This is negative if reading ahead has wasted more reads than sharing has saved.
pub fn Report.saved_reads(self) -> Int { @deliveries - @reads }

Report is Shown {
  fn text(self) -> Text {
    counts = "{@reads.with_noun("read", "reads")}, where separate scans would make {@deliveries.with_commas()}"
    summary = "{counts}: {@saving()}"
    if @failed_reads == 0 { return summary }
    failures = @failed_reads.with_noun("failed read", "failed reads")
    "{summary}; {failures}, {@misses.with_noun("miss", "misses")}"
  }
}

fn Report.saving(self) -> Text {
  if @saved_reads() <= 0 { return "no saving" }

  // It's rounded down, so that the saving is never overstated.
  tenths = @saved_reads() * 1000 / @deliveries
  "{tenths / 10}.{tenths % 10}% saved"
}

// This uses no port, so a copy of its result is just like the result of another call.
pub fn Coordinator.new(options: Options) -> Coordinator<Item> uses nothing {
  claim result.now == MonotonicTime.distant_past()
  claim result.chunk_count == options.chunk_count and result.searches_until_closed is none
  claim result.tries == options.tries
    and result.pause == if options.pause < 0s { 0s } else { options.pause }

  Coordinator {
    chunk_count: options.chunk_count,
    tries: options.tries,
    pause: max(options.pause, 0s),
    schedule: Schedule.new(options.chunk_count, options.buffer_count, options.read_ahead),
    buffers: List.filled_by(options.buffer_count, _ => none),
  }
}

// Returns the chunks from `first` up to, but not including, `end`.
pub fn span(first: Size, end: Size) -> BitSet {
  var chunks = BitSet.new()
  _ = chunks.add_range(first, end)
  chunks
}

// Calls `visit` once for each of the `chunks`, with its number and its items, in whatever order
// lets reads be shared. Once the search has waited longer than `patience` for a chunk, it goes
// ahead of the others. A negative patience counts as 0s. If `visit` fails, the search ends with
// that failure. It also fails if a chunk can't be read: to carry on, use `search_lossy`.
//
// Careful: the chunk's buffer is in use until `visit` returns. So a `visit` that waits for another
// search may wait forever, unless there's a buffer left over for that one. Its patience mustn't be
// `forever` either, since the other buffers may be kept for this search.
pub fn search<Item: Copy + Owned, E>(
  scan: port Coordinator<Item>,
  chunks: BitSet,
  patience: Duration = 1s,
  visit: fn(Size, [Item]) fails E,
) fails SearchError | E uses tasks, Clock {
  claim if succeeds { last visit_next<Item> returned false } except [visit]

  var missed = List<Miss>()
  search_lossy(scan, chunks, edit missed, patience, may_miss: 0, visit)
}

// This is like `search`, but carries on without as many as `may_miss` chunks that can't be read.
// One more fails it as unreadable. Whether it succeeds, fails or is canceled, `missed` is set to
// all the chunks that it missed, in order of number.
pub fn search_lossy<Item: Copy + Owned, E>(
  scan: port Coordinator<Item>,
  chunks: BitSet,
  edit missed: List<Miss>,
  patience: Duration = 1s,
  may_miss: Size = 0,
  visit: fn(Size, [Item]) fails E,
) fails SearchError | E uses tasks, Clock {
  // It only succeeds once the coordinator has said that there's nothing left.
  claim if succeeds { last visit_next<Item> returned false } except [visit]

  missed.clear()

  // If a loader was stopped before this search began, its read mustn't count against this one.
  scan.free_what_stopped_work_held()
  seat = scan.join(chunks, max(patience, 0s), may_miss, own_deadline()) catch :canceled {
    _ = may_wait()  // This lets other tasks run, even if the caller keeps searching.
    fail SearchError.canceled
  }

  {
    var pace = Pace.new()
    while visit_next(scan, seat, edit pace, visit) {}
  } catch e {
    // If one was stopped since, and no other has noticed, this search has a miss to hear of.
    scan.free_what_stopped_work_held()
    missed = in_order(scan.leave(seat))
    fail e
  }

  missed = in_order(scan.leave(seat))
}

// Fills buffers until the coordinator is closed and its searches have ended, or until this task is
// canceled. `read` is given a chunk's number and an empty list, to which it adds the chunk's items.
// The list keeps its memory from one chunk to the next.
//
// If `read` fails, its chunk is tried again as the options say, and after the last try the searches
// that need it miss it. If the last loader is canceled or stopped, searches wait for another, even
// after a close. So restart it, or cancel them.
//
// Careful: in `tasks.isolated`, a pool or a server's request, the runtime copies a buffer each time
// that it's refilled. That takes time, and room for one more chunk.
pub fn run_loader<Item: Copy + Owned>(
  scan: port Coordinator<Item>,
  read: fn(Size, edit List<Item>) fails ReadFailed,
) uses tasks, Clock {
  id = scan.add_loader()
  var pace = Pace.new(), step = start_load(scan, id, is_quick: false)
  loop {
    LoaderStep { action, wakes } = take step
    for key in wakes { key.wake_all() }
    step = match take action {
      :fill(chunk, buffer) => fill(scan, id, edit pace, chunk, buffer, read)
      :wait(wake, timeout) => {
        if wake.wait(timeout) is :timed_out { scan.end_stalled_turns() }
        start_load(scan, id, pace.is_quick())
      }
      :finish => break
    }
  }

  scan.remove_loader(id)
}

// Returns the counts so far.
pub fn Coordinator.report(self) -> Report uses nothing { @totals }

// Refuses any more searches. Those under way carry on, and then the loaders return.
pub fn Coordinator.close(edit self) uses tasks, Clock { @close_after(0) }

// Closes the coordinator once `search` has been called this many more times, as for a batch. It
// doesn't put off a close that would have come sooner.
pub fn Coordinator.close_after(edit self, search_count: Size) uses tasks, Clock {
  claim @searches_until_closed
    == if old @searches_until_closed is some(left) and left < search_count {
      left
    } else {
      search_count
    }

  @searches_until_closed = min(search_count, @searches_until_closed else search_count)
  @wake_loaders_if_needed()
}

// Call this once a chunk has been rewritten in storage. No search is then given items from a read
// of it that began earlier, though one that already has them keeps them. The tries that it has
// used and any rest are forgotten. This works at any time, even after a close, and never waits for
// storage or for a search. It only fails with `:no_such_chunk`.
//
// Careful: a chunk that's rewritten during every read of it is never delivered.
pub fn Coordinator.mark_rewritten(edit self, chunk: Size) fails SearchError uses tasks, Clock {
  claim fails == (chunk >= @chunk_count)
  claim if fails SearchError(error) { error == :no_such_chunk(chunk) and identical(self, old self) }
  claim if succeeds { @schedule.has_forgotten(chunk) }
  claim if succeeds {
    every held: Placement { held.chunk != chunk or not @schedule.is_ready(held) }
  }

  claim every other: Size {
    other == chunk or @schedule.keeps_needed_rest(other, old @schedule)
  }

  if chunk >= @chunk_count { fail :no_such_chunk(chunk) }

  // If a loader has been stopped, its read has already failed, and mustn't count as under way.
  @free_what_stopped_work_held()
  @schedule.mark_rewritten(chunk)

  // Even a napping loader is woken, since a whole nap would leave no time to begin the read.
  if @schedule.can_load(@read_clock()) { @wake_idle_loaders() }
}
