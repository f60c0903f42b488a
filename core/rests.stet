// The chunks that are resting after a failed read, and the seats that want each. They're kept out
// of the backlog meanwhile, so that choosing a load never has to step around them.

import bitset { BitSet }
import sorted { SortedMap }

type Rest { ends_at: MonotonicTime, seats: BitSet }

type End { time: MonotonicTime, chunk: Size }

End is Ordered

internal type Rests {
  by_chunk: Map<Size, Rest> = Map(),
  ends: SortedMap<End, ()> = SortedMap.new(),  // A SortedSet has no claims to prove ours from.
  counts: Map<Size, Int> = Map(),              // How many resting chunks each seat wants.
}
  claim every chunk: Size {
    @end_of(chunk) is none or any seat: Size { @wants(seat, chunk) }
  }
  claim @ends.is_valid()
  claim every end: End { @ends.has(end) == (@end_of(end.chunk) == end.time) }
  claim every seat: Size {
    count_in(@counts, seat) == @by_chunk.values().count(rest => rest.seats.has(seat))
  }

internal fn Rests.new() -> Rests {
  claim every chunk: Size { result.end_of(chunk) is none }

  Rests {}
}

internal fn Rests.start(edit self, chunk: Size, take seats: BitSet, ends_at: MonotonicTime) {
  proved require @end_of(chunk) is none and any seat: Size { seats.has(seat) }
  claim @end_of(chunk) == ends_at and @is_same_except(chunk, old self)
  claim every seat: Size { @wants(seat, chunk) == seats.has(seat) }

  add_to_each(edit @counts, seats, 1)
  @by_chunk[chunk] = Rest { ends_at, seats }
  _ = @ends.put(End { time: ends_at, chunk }, ())
}

internal fn Rests.has(self, chunk: Size) -> Bool {
  claim result == (@end_of(chunk) is not none)

  @by_chunk.has(chunk)
}

internal fn Rests.next_end(self) -> MonotonicTime? {
  claim every chunk: Size {
    if @end_of(chunk) is some(end) { result is some(first) and first <= end }
  }

  prove every chunk, rest in @by_chunk { @ends.has(End { time: rest.ends_at, chunk }) }

  (try @ends.first()).key.time
}

// Ends a rest that's over, if there is one, and returns its chunk and the seats that want it.
internal fn Rests.end_one(edit self, now: MonotonicTime) -> (Size, BitSet)? {
  claim if result is some((chunk, seats)) {
    (old self).is_over(chunk, now)
      and @end_of(chunk) is none
      and @is_same_except(chunk, old self)
      and every seat: Size { seats.has(seat) == (old self).wants(seat, chunk) }
  } else {
    identical(self, old self) and every chunk: Size { not @is_over(chunk, now) }
  }

  prove every chunk, rest in @by_chunk { @ends.has(End { time: rest.ends_at, chunk }) }
  end = (try @ends.first()).key
  if end.time > now { return none }
  (end.chunk, @remove_chunk(end.chunk) else panic("each end is that of a rest"))
}

// Ends a chunk's rest, if it has one, and returns the seats that want the chunk.
internal fn Rests.remove_chunk(edit self, chunk: Size) -> BitSet? {
  claim @end_of(chunk) is none and @is_same_except(chunk, old self)
  claim (result is none) == ((old self).end_of(chunk) is none)
  claim if result is some(seats) {
    every seat: Size { seats.has(seat) == (old self).wants(seat, chunk) }
  }

  rest = try @by_chunk.swap_remove(chunk)
  _ = @ends.remove(End { time: rest.ends_at, chunk })
  add_to_each(edit @counts, rest.seats, -1)
  take rest.seats
}

// Has a new search want those of its chunks that are resting, and returns them.
internal fn Rests.add_search(edit self, seat: Size, chunks: BitSet) -> List<Size> {
  claim every chunk: Size { @end_of(chunk) == (old self).end_of(chunk) }
  claim every chunk: Size {
    result.has(chunk) == (chunks.has(chunk) and @end_of(chunk) is not none)
  }

  claim every other: Size {
    every chunk: Size {
      @wants(other, chunk)
        == ((old self).wants(other, chunk) or (other == seat and result.has(chunk)))
    }
  }

  if @by_chunk.is_empty() { return [] }

  // A small search isn't slowed by a large outage, nor a large search by a small one.
  candidates = if chunks.count() < @by_chunk.size { chunks.list() } else { @by_chunk.keys() }
  resting = candidates.filter(chunk => chunks.has(chunk) and @by_chunk.has(chunk))
  for chunk in resting {
    if @by_chunk[chunk].seats.add(seat) { @counts.increment(seat) }
  }

  resting
}

// Forgets all that a search wants, and the rests of any chunks that no other wants.
internal fn Rests.remove_search(edit self, seat: Size) {
  claim every chunk: Size {
    @end_of(chunk) is none or @end_of(chunk) == (old self).end_of(chunk)
  }

  claim @has_removed(seat, old self)

  @counts.swap_remove(seat)
  for _, edit rest in @by_chunk { rest.seats.remove(seat) }
  prove every chunk: Size { @end_of(chunk) == (old self).end_of(chunk) }
  prove @has_removed(seat, old self)
  spec emptied = @by_chunk
  @by_chunk.retain((_, rest) => rest.is_wanted())
  prove every chunk: Size {
    if @by_chunk.get(chunk) is some(rest) {
      identical(emptied.get(chunk), some(rest)) and rest.is_wanted()
    } else {
      if emptied.get(chunk) is some(dropped) { not dropped.is_wanted() }
    }
  }

  prove @has_removed(seat, old self)
  @ends.retain((end, _) => @by_chunk.has(end.chunk))
}

internal fn Rests.has_chunk_for(self, seat: Size) -> Bool {
  claim result == any chunk: Size { @wants(seat, chunk) }

  count_in(@counts, seat) > 0
}

fn count_in(counts: Map<Size, Int>, seat: Size) -> Int { counts.get(seat) else 0 }

fn add_to_each(edit counts: Map<Size, Int>, seats: BitSet, change: Int) {
  claim every seat: Size {
    count_in(counts, seat) == count_in(old counts, seat) + if seats.has(seat) { change } else { 0 }
  }

  for seat in seats.iter() {
    invariant every other: Size {
      count_in(counts, other)
        == count_in(old counts, other)
          + if seats.has(other) and not _rest.has(other) { change } else { 0 }
    }

    counts.get_or_insert(seat, 0) += change
  }
}

fn Rest.is_wanted(self) -> Bool {
  claim result == any seat: Size { @seats.has(seat) }

  not @seats.is_empty()
}

// The claims above are written in these terms.

internal spec fn Rests.wants(self, seat: Size, chunk: Size) -> Bool {
  claim if result { @end_of(chunk) is not none }

  @by_chunk.get(chunk) is some(rest) and rest.seats.has(seat)
}

internal spec fn Rests.end_of(self, chunk: Size) -> MonotonicTime? { @by_chunk.get(chunk)?.ends_at }

internal spec fn Rests.is_over(self, chunk: Size, now: MonotonicTime) -> Bool {
  @end_of(chunk) is some(end) and end <= now
}

internal spec fn Rests.is_same_except(self, changed: Size, before: Rests) -> Bool {
  every chunk: Size {
    chunk == changed
      or (@end_of(chunk) == before.end_of(chunk)
        and every seat: Size { @wants(seat, chunk) == before.wants(seat, chunk) })
  }
}

internal spec fn Rests.has_removed(self, seat: Size, before: Rests) -> Bool {
  every other: Size {
    every chunk: Size {
      @wants(other, chunk) == (before.wants(other, chunk) and other != seat)
    }
  }
}
