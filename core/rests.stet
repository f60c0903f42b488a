// The chunks that are resting after a failed read, and the seats that want each. They're kept out
// of the backlog meanwhile, so that choosing a load never has to step around them.

import bitset { BitSet }

type Rest { ends_at: MonotonicTime, seats: BitSet }

type End { time: MonotonicTime, chunk: Size }

internal type Rests {
  by_chunk: Map<Size, Rest> = Map(),
  ends: Heap<End> = Heap(),
  counts: Map<Size, Int> = Map(),  // How many resting chunks each seat wants.
}

internal fn Rests.new() -> Rests { Rests {} }

// Starts the rest of a chunk that isn't resting, and that at least one seat wants.
internal fn Rests.start(edit self, chunk: Size, take seats: BitSet, ends_at: MonotonicTime) {
  add_to_each(edit @counts, seats, 1)
  @by_chunk[chunk] = Rest { ends_at, seats }
  @ends.push(End { time: ends_at, chunk }, is_sooner)
}

internal fn Rests.has(self, chunk: Size) -> Bool { @by_chunk.has(chunk) }

internal fn Rests.next_end(self) -> MonotonicTime? { @ends.peek()?.time }

// Ends a rest that's over, if there is one, and returns its chunk and the seats that want it.
internal fn Rests.end_one(edit self, now: MonotonicTime) -> (Size, BitSet)? {
  End { time, chunk } = try @ends.peek()
  if time > now { return none }
  @ends.pop(is_sooner)
  rest = @by_chunk.swap_remove(chunk) else panic("each end is that of a rest")
  add_to_each(edit @counts, rest.seats, -1)
  (chunk, take rest.seats)
}

// Has a new search want those of its chunks that are resting, and returns them.
internal fn Rests.add_search(edit self, seat: Size, chunks: BitSet) -> List<Size> {
  if @by_chunk.is_empty() { return [] }

  // A small search isn't slowed by a large outage, nor a large search by a small one.
  candidates = if chunks.count() < @by_chunk.size { chunks.list() } else { @by_chunk.keys() }
  resting = candidates.filter(chunk => chunks.has(chunk) and @by_chunk.has(chunk))
  for chunk in resting {
    if @by_chunk[chunk].seats.add(seat) { @counts.increment(seat) }
  }

  resting
}

// Forgets all that a search wants, and the rests of any chunks that no other wants.
internal fn Rests.remove_search(edit self, seat: Size) {
  @counts.swap_remove(seat)
  for _, edit rest in @by_chunk { rest.seats.remove(seat) }
  @by_chunk.retain((_, rest) => not rest.seats.is_empty())
  @ends.retain(end => @by_chunk.has(end.chunk), is_sooner)
}

internal fn Rests.has_chunk_for(self, seat: Size) -> Bool { (@counts.get(seat) else 0) > 0 }

fn add_to_each(edit counts: Map<Size, Int>, seats: BitSet, change: Int) {
  for seat in seats.iter() { counts.get_or_insert(seat, 0) += change }
}

fn is_sooner(a: End, b: End) -> Bool { a.time < b.time }

// The claims above are written in these terms.

internal spec fn Rests.wants(self, seat: Size, chunk: Size) -> Bool {
  @by_chunk.get(chunk) is some(rest) and rest.seats.has(seat)
}

internal spec fn Rests.end_of(self, chunk: Size) -> MonotonicTime? { @by_chunk.get(chunk)?.ends_at }
