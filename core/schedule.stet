// Decides which chunk is read into which buffer, and which search gets it when. It only keeps the
// books: the chunks' data, the threads and the clock are its caller's.

part schedule/searches
part schedule/choice
part schedule/loads
part schedule/retries
part schedule/rewrites
part schedule/buffers
part schedule/terms
part proofs/schedule

import bitset { BitSet }
import masks { clear_first_set_bit, first_set_bit }
import ./backlog { Backlog }
import ./line { Line, Place }
import ./rests { Rests }
import ./seats { seat_limit }
import ./wanters { Wanters }

// A chunk, and the buffer that it's in or is being read into.
pub data Placement { chunk: Size, buffer: Size }

// What the search in a seat is doing. One that's waiting reaches its limit at the given time.
pub type Status = vacant | between_chunks | waiting(MonotonicTime) | using(Placement) | finished

type Contents = empty | loading | ready

type Buffer {
  contents: Contents = :empty,
  chunk: Size = 0,
  load_number: Size = 0,      // The higher this is, the more recently the chunk was read.
  is_outdated: Bool = false,  // The chunk is being read, and was rewritten after that began.
}

// Each chunk that a search still needs is in just one of `backlog`, `wanters` and `rests`.
pub type Schedule {
  backlog: Backlog,
  wanters: Wanters,
  buffers: List<Buffer>,

  // These change at every delivery, so they're kept apart from the rest of each buffer.
  user_counts: List<u32>,

  read_ahead: Size,
  statuses: List<Status> = [],
  loads_started: Size = 0,

  // No waiting search has an earlier limit than this, so until then none has to be looked at.
  first_limit: MonotonicTime = MonotonicTime.distant_past(),

  line: Line = Line.new(),
  rests: Rests = Rests.new(),

  // A chunk that has used no tries has no entry.
  tries_used_by_chunk: Map<Size, Size> = Map(),

  // How many loads had started when each chunk was last rewritten.
  rewrites: ProofOnly<SpecMap<Size, Size>> = proof_only(SpecMap()),
}
  claim @wanters.buffer_count == @buffers.size
  claim @protects_users()
  claim @knows_who_waits()
  claim places_chunks_once(@backlog, @wanters, @buffers)
  claim sets_resting_chunks_apart(@backlog, @rests, @buffers)
  claim @statuses_match_needs()
  claim every pub method except [join, turn_away, start_load] { @has_none_newly_behind(old self) }

  // Only a read that comes to nothing changes the order of two searches that go on waiting.
  claim every pub method except [ask, abandon_load, rest_load, lose_chunk] {
    every seat: Size { @keeps_place(seat, old self) }
  }

  // Only the end of a read changes a chunk's count, and only time ends its rest, but both are
  // forgotten when it's rewritten, or as soon as no search needs it.
  claim @only_counts_needed_chunks()
  claim every pub method except [finish_load, rest_load, lose_chunk, mark_rewritten] {
    every chunk: Size { @keeps_tries(chunk, old self) }
  }
  claim every pub method except [rest_load, end_rests, mark_rewritten] {
    every chunk: Size { @keeps_needed_rest(chunk, old self) }
  }

  // A search is only given a chunk that's ready, and none is ready whose read began before its last
  // rewrite.
  claim offers_nothing_outdated(@buffers, @rewrites, @loads_started)
  claim every pub method except [mark_rewritten] { @has_same_rewrites(old self) }

// While nobody is starving, spare buffers are filled until each search has `read_ahead` chunks.
pub fn Schedule.new(chunk_count: Size, buffer_count: Size, read_ahead: Size = 0) -> Schedule {
  claim every seat: Size { result.status_of(seat) is :vacant }
  claim result.buffer_count() == buffer_count
    and every held: Placement { not result.is_ready(held) }

  Schedule {
    backlog: Backlog.new(chunk_count),
    wanters: Wanters.new(buffer_count),
    buffers: List.filled(buffer_count, Buffer {}),
    user_counts: List.filled(buffer_count, 0),
    read_ahead,
  }
}

pub fn Schedule.status(self, seat: Size) -> Status { @statuses[seat] }
