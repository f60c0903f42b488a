// How a search joins, is given its chunks, and leaves.

part of schedule

// Adds a search, and returns its seat. Its chunks have to be in the catalog.
pub fn Schedule.join(edit self, chunks: BitSet, now: MonotonicTime) -> Size {
  claim (old self).status_of(result) is :vacant and @status_of(result) is :between_chunks
  claim every chunk: Size { @needs(result, chunk) == chunks.has(chunk) }
  claim @is_same_except(result, old self)
  claim @only_empties_buffers(old self)
  claim (old self).has_overdue(now)
    or (@buffers == old @buffers and @has_none_newly_behind(old self))

  // Newcomers can't keep an overdue search from a buffer, however late its loader is. One only
  // finds a chunk ready if a buffer is left that nothing but a load can take.
  claim if (old self).has_overdue(now) and @has_ready(result) { @has_unwanted_buffer() }

  if @most_overdue(now) is not none { @make_way(chunks) }
  spec before = self
  seat = @add_search(chunks)

  // The newcomer only wants chunks that it asked for, and isn't yet using a buffer.
  proof buffered_needs_are_wants(self)
  prove if before.offers_none_of(chunks) { not @has_ready(seat) }
  prove every index in 0..@buffers.size { @is_idle(index) == before.is_idle(index) }
  seat
}

// Does all that would last of a `join` and then a `leave`, without indexing the chunks.
pub fn Schedule.turn_away(edit self, chunks: BitSet, now: MonotonicTime) {
  claim @statuses == old @statuses and @has_same_needs(old self) and @only_empties_buffers(old self)
  claim (old self).has_overdue(now) or identical(self, old self)

  if @most_overdue(now) is not none { @make_way(chunks) }
}

// Keeps a newcomer that wants these chunks out of an overdue search's way. The buffer that a loader
// would take is emptied at once, since the newcomer may get to it first.
fn Schedule.make_way(edit self, chunks: BitSet) {
  claim @statuses == old @statuses and @has_same_needs(old self) and @only_empties_buffers(old self)
  claim (any index in 0..@buffers.size { @is_idle(index) and @buffers[index].contents is :empty })
    or @offers_none_of(chunks)

  index = @cheapest_buffer() else return @withdraw(chunks)
  if @buffers[index].contents is :ready { @reclaim(index) }
}

// Stops offering any of these chunks that are ready.
fn Schedule.withdraw(edit self, chunks: BitSet) {
  claim @statuses == old @statuses and @has_same_needs(old self) and @only_empties_buffers(old self)
  claim @offers_none_of(chunks)

  for index in 0..@buffers.size {
    if @buffers[index].contents is :ready and chunks.has(@buffers[index].chunk) { @reclaim(index) }
  }
}

fn Schedule.add_search(edit self, chunks: BitSet) -> Size {
  claim (old self).status_of(result) is :vacant and @status_of(result) is :between_chunks
  claim every chunk: Size { @needs(result, chunk) == chunks.has(chunk) }
  claim @is_same_except(result, old self)
    and @buffers == old @buffers
    and @has_none_newly_behind(old self)

  seat = @statuses.find(:vacant) else @statuses.size
  prove @status_of(seat) is :vacant and not @has_needs(seat)
  prove every index, buffer in @buffers {
    if @wanters.wants(seat, index) { @needs(seat, buffer.chunk) }
  }

  @statuses.grow_to(seat + 1, :vacant)
  @statuses[seat] = :between_chunks
  @wanters.make_room_for(seat)
  @backlog.add_search(seat, chunks)
  resting = @rests.add_search(seat, chunks)
  spec with_all = @backlog
  for done, moved in resting {
    invariant every other: Size {
      every chunk: Size {
        @backlog.wants(other, chunk)
          == (with_all.wants(other, chunk) and not resting[..done].has(chunk))
      }
    }

    _ = @backlog.remove_chunk(moved)
  }

  for index, buffer in @buffers {
    invariant @wanters.buffer_count == @buffers.size
      and @wanters.has_same_waiting(old @wanters)
      and @wanters.has_same_behind(old @wanters)
    invariant every other: Size {
      every at: Size {
        @wanters.wants(other, at)
          == if other == seat {
            at < index and @buffers[at].contents is not :empty and chunks.has(@buffers[at].chunk)
          } else {
            (old @wanters).wants(other, at)
          }
      }
    }

    invariant every other: Size {
      every chunk: Size {
        @backlog.wants(other, chunk)
          == if other == seat {
            chunks.has(chunk)
              and not @is_resting(chunk)
              and not any at in 0..index { @buffers[at].has(chunk) }
          } else {
            (old @backlog).wants(other, chunk)
          }
      }
    }

    if buffer.contents is not :empty and chunks.has(buffer.chunk) {
      move_wanters(Placement { chunk: buffer.chunk, buffer: index }, edit @backlog, edit @wanters)
    }
  }

  prove every other: Size {
    other == seat or @has_needs(other) == (old self).has_needs(other)
  }

  seat
}

// The search is done with any chunk that it was using, and asks for another. Its status then says
// whether it has one. If it's still waiting after `limit`, it joins the line to go first.
pub fn Schedule.ask(edit self, seat: Size, limit: MonotonicTime) {
  claim @is_same_except(seat, old self) and @buffers == old @buffers
  claim match @status_of(seat) {
    :using(held) => @has_given(held, seat, old self)
    :waiting(until) => until == limit and @has_same_needs(old self)
    :finished => every chunk: Size { not (old self).needs(seat, chunk) }
    :vacant | :between_chunks => false
  }

  claim if @status_of(seat) is :using(_) { (old self).has_ready(seat) }

  // It will join the line as its limit passes, wherever it was in an earlier wait.
  claim if @place(seat) is some(place) { place.since == limit }
  claim every other: Size { other == seat or @keeps_place(other, old self) }

  if @take_ready(seat) is none { @wait(seat, limit) }
}

// This is the first half of `ask`, which needs no clock. If it returns none, call `ask` next.
pub fn Schedule.take_ready(edit self, seat: Size) -> Placement? {
  require @statuses[seat] is not :waiting(_)
  claim @is_same_except(seat, old self) and @buffers == old @buffers
  claim if result is some(held) {
    @has_given(held, seat, old self) and (old self).has_ready(seat)
  } else {
    not @has_ready(seat)
      and @has_same_needs(old self)
      and @status_of(seat) is not :waiting(_) | :using(_)
  }

  @stop_using(seat)
  @give(try @ready_buffer_for(seat), seat)
}

// Of the chunks that a search could have now, this is the one whose buffer is nearest to being
// free.
inline fn Schedule.ready_buffer_for(self, seat: Size) -> Size? {
  claim if result is some(index) { @is_ready_for(seat, index) } else { not @has_ready(seat) }

  var lowest: Size? = none, lowest_rank = (Int.max_value(), 0)
  for first in 0..@buffers.size by 64 {
    invariant if lowest is some(found) {
      @is_ready_for(seat, found)
    } else {
      lowest_rank.0 == Int.max_value()
        and every index in 0..first { not @is_ready_for(seat, index) }
    }

    var rest = @wanters.wanted_by(seat, first)
    while rest != 0 {
      invariant every k in 0..64 {
        if has_bit(rest, k) { @wanters.wants(seat, first + k) }
      }

      invariant if lowest is some(found) {
        @is_ready_for(seat, found)
      } else {
        lowest_rank.0 == Int.max_value() and every index in 0..first + 64 {
          has_bit(rest, index - first) or not @is_ready_for(seat, index)
        }
      }

      index = first + first_set_bit(rest)
      rest = clear_first_set_bit(rest)
      rank = (Int(@wanters.count(index)), Int(@buffers[index].chunk))
      if @buffers[index].contents is :ready and rank < lowest_rank {
        (lowest, lowest_rank) = (index, rank)
      }
    }
  }

  lowest
}

inline fn Schedule.give(edit self, index: Size, seat: Size) -> Placement {
  proved require @is_ready_for(seat, index) and not @is_waiting(seat)
  claim @has_none_newly_behind(old self)
  claim @has_given(result, seat, old self)
    and @is_same_except(seat, old self)
    and @buffers == old @buffers

  held = Placement { chunk: @buffers[index].chunk, buffer: index }
  hand_over(held, seat, edit @statuses, edit @user_counts, edit @wanters)
  prove every other: Size {
    every chunk: Size {
      @needs(other, chunk)
        == ((old self).needs(other, chunk) and (other != seat or chunk != held.chunk))
    }
  }

  held
}

// A schedule's claims don't hold partway through a change, so this is given just the fields.
inline fn hand_over(
  held: Placement,
  seat: Size,
  edit statuses: List<Status>,
  edit user_counts: List<u32>,
  edit wanters: Wanters,
) {
  require statuses[seat] is not :using(_)
  proved require held.buffer < wanters.buffer_count

  wanters.remove(held.buffer, seat)
  user_counts[held.buffer] += 1
  statuses[seat] = :using(held)
}

inline fn Schedule.stop_using(edit self, seat: Size) {
  claim @is_same_except(seat, old self) and @has_same_needs(old self)
  claim @status_of(seat)
    == if (old self).status_of(seat) is :using(_) {
      :between_chunks
    } else {
      (old self).status_of(seat)
    }

  :using(held) = @statuses[seat] else return
  @user_counts[held.buffer] -= 1
  @statuses[seat] = :between_chunks
}

fn Schedule.wait(edit self, seat: Size, limit: MonotonicTime) {
  proved require seat < @statuses.size
    and @statuses[seat] is not :waiting(_) | :using(_)
    and not @has_ready(seat)
  claim @has_none_newly_behind(old self)
  claim @is_same_except(seat, old self) and @buffers == old @buffers and @has_same_needs(old self)
  claim @status_of(seat) == if @has_needs(seat) { :waiting(limit) } else { :finished }
  claim if @place(seat) is some(place) { place.since == limit }
  claim every other: Size { other == seat or @keeps_place(other, old self) }

  if not needs_any(seat, @backlog, @wanters, @rests) {
    @statuses[seat] = :finished
    return
  }

  @statuses[seat] = :waiting(limit)
  @wanters.start_waiting(seat)
  @line.forget(seat)
  if limit < @first_limit { @first_limit = limit }

  // So each chunk that has used a try is still needed.
  prove @has_same_needs(old self)
}

inline fn needs_any(seat: Size, backlog: Backlog, wanters: Wanters, rests: Rests) -> Bool {
  claim result == wants_any(seat, backlog, wanters, rests)

  backlog.seats.has(seat) or wanters.has_chunk_for(seat) or rests.has_chunk_for(seat)
}

// Frees a search's seat, whether or not it has finished.
pub fn Schedule.leave(edit self, seat: Size) {
  claim @status_of(seat) is :vacant and @is_same_except(seat, old self) and @buffers == old @buffers

  @stop_using(seat)
  @drop_needs(seat)
  @statuses[seat] = :vacant
}

// Gives a search no more chunks, though it keeps any that it's using.
pub fn Schedule.drop_needs(edit self, seat: Size) {
  claim @has_none_newly_behind(old self)
  claim @has_dropped(seat, old self)
    and @is_same_except(seat, old self)
    and @buffers == old @buffers

  had_needs = needs_any(seat, @backlog, @wanters, @rests)
  prove had_needs == @has_needs(seat)
  @backlog.remove_search(seat)
  @wanters.clear(seat)
  if @rests.has_chunk_for(seat) { @rests.remove_search(seat) }
  if @statuses[seat] is :waiting(_) { @statuses[seat] = :finished }
  prove every other: Size {
    every chunk: Size {
      @needs(other, chunk) == ((old self).needs(other, chunk) and other != seat)
    }
  }

  if had_needs {
    @tries_used_by_chunk.retain(
      (chunk, _) => is_wanted(chunk, @backlog, @wanters, @rests, @buffers)
    )
  }
}

fn is_wanted(
  chunk: Size,
  backlog: Backlog,
  wanters: Wanters,
  rests: Rests,
  buffers: [Buffer],
) -> Bool {
  claim result == any seat: Size { is_needed(backlog, wanters, rests, buffers, seat, chunk) }

  rests.has(chunk) or backlog.has(chunk) or any index in 0..wanters.buffer_count {
    buffers[index].chunk == chunk and wanters.is_wanted(index)
  }
}
