// The crowd of searches that outage.stet and repair.stet run on real threads.

import bitset { BitSet }
import coscan { ReadFailed }

pub const search_count = 72
const loader_count = 3
pub const thread_count = search_count + loader_count

// Returns the number on the command line, if there is one.
pub fn chosen_chunk_count() -> Size {
  [size] = Env.args() else return 200_000
  size.to_int() else panic("the size has to be a number")
}

// Runs this thread's search or loader. `run_search` is given a search's chunks and its patience.
pub fn run_thread<E>(
  scan: port coscan.Coordinator<Int>,
  thread: Size,
  chunk_count: Size,
  read: fn(Size, edit List<Int>) fails ReadFailed,
  run_search: fn(BitSet, Duration) fails E,
) fails E {
  if thread >= search_count { return coscan.run_loader(scan, read) }
  run_search(chunks_of(thread, chunk_count), [0s, 1ms, forever][thread % 3])
}

// Two searches want the whole catalog, and the others want overlapping stretches of it.
fn chunks_of(index: Size, chunk_count: Size) -> BitSet {
  if index < 2 { return coscan.span(0, chunk_count) }
  stretch = chunk_count / search_count
  coscan.span((index - 2) * stretch, index * stretch)
}
