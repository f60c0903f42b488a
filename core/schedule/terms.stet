// The terms that the schedule's claims are written in. None of this is built into a program.

part of schedule

// The search has yet to be given this chunk.
pub spec fn Schedule.needs(self, seat: Size, chunk: Size) -> Bool {
  is_needed(@backlog, @wanters, @rests, @buffers, seat, chunk)
}

spec fn is_needed(
  backlog: Backlog,
  wanters: Wanters,
  rests: Rests,
  buffers: [Buffer],
  seat: Size,
  chunk: Size,
) -> Bool {
  opaque

  backlog.wants(seat, chunk)
    or rests.wants(seat, chunk)
    or any index in 0..buffers.size { wanters.wants(seat, index) and buffers[index].chunk == chunk }
}

pub spec fn Schedule.has_needs(self, seat: Size) -> Bool {
  any chunk: Size { @needs(seat, chunk) }
}

// When this chunk's rest ends, or none if it isn't resting.
pub spec fn Schedule.rest_end(self, chunk: Size) -> MonotonicTime? { @rests.end_of(chunk) }

pub spec fn Schedule.is_resting(self, chunk: Size) -> Bool { @rest_end(chunk) is not none }

pub spec fn Schedule.has_needer(self, chunk: Size) -> Bool {
  any seat: Size { @needs(seat, chunk) }
}

pub spec fn Schedule.keeps_tries(self, chunk: Size, before: Schedule) -> Bool {
  @tries_used(chunk) == before.tries_used(chunk)
    or (@tries_used(chunk) == 0 and not @has_needer(chunk))
}

pub spec fn Schedule.keeps_needed_rest(self, chunk: Size, before: Schedule) -> Bool {
  @rest_end(chunk) == before.rest_end(chunk) or not (@is_resting(chunk) or @has_needer(chunk))
}

pub spec fn Schedule.has_set_tries(self, changed: Size, count: Int, before: Schedule) -> Bool {
  every chunk: Size {
    @tries_used(chunk) == if chunk == changed { count } else { before.tries_used(chunk) }
  }
}

// If any search needs the chunk, it has used one more try, and is resting. No other has changed.
pub spec fn Schedule.has_rested(self, chunk: Size, until: MonotonicTime, before: Schedule) -> Bool {
  (every other: Size { other == chunk or @rest_end(other) == before.rest_end(other) })
    and if before.has_needer(chunk) {
      @rest_end(chunk) == until and @has_set_tries(chunk, before.tries_used(chunk) + 1, before)
    } else {
      not @is_resting(chunk) and @has_set_tries(chunk, 0, before)
    }
}

pub spec fn Schedule.has_ended_rest(
  self,
  chunk: Size,
  now: MonotonicTime,
  before: Schedule,
) -> Bool {
  before.rest_end(chunk) is some(end) and end <= now and not @is_resting(chunk)
}

pub spec fn Schedule.has_only_ended_rests_by(self, now: MonotonicTime, before: Schedule) -> Bool {
  every chunk: Size {
    @rest_end(chunk) == before.rest_end(chunk) or @has_ended_rest(chunk, now, before)
  }
}

pub spec fn Schedule.has_no_rest_over(self, now: MonotonicTime) -> Bool {
  every chunk: Size {
    if @rest_end(chunk) is some(end) { now < end }
  }
}

pub spec fn Schedule.status_of(self, seat: Size) -> Status {
  if seat < @statuses.size { @statuses[seat] } else { :vacant }
}

pub spec fn Schedule.buffer_count(self) -> Int { @buffers.size }

pub spec fn Schedule.placement(self, index: Size) -> Placement {
  Placement { chunk: if index < @buffers.size { @buffers[index].chunk } else { 0 }, buffer: index }
}

pub spec fn Schedule.is_loading(self, load: Placement) -> Bool {
  load.buffer < @buffers.size
    and @buffers[load.buffer].contents is :loading
    and @buffers[load.buffer].chunk == load.chunk
}

// Claims ask this in place of `Schedule.is_outdated`, so that a slip there can't change them too.
pub spec fn Placement.is_outdated(self, schedule: Schedule) -> Bool {
  @buffer < schedule.buffers.size and schedule.buffers[@buffer].is_outdated
}

// A read is outdated just if it began before its chunk's last rewrite, and then it's never ready.
spec fn offers_nothing_outdated(
  buffers: [Buffer],
  rewrites: SpecMap<Size, Size>,
  loads_started: Int,
) -> Bool {
  (every chunk: Size { last_rewrite(rewrites, chunk) <= loads_started })
    and every buffer in buffers {
      began_before = buffer.load_number <= last_rewrite(rewrites, buffer.chunk)
      buffer.load_number <= loads_started and match buffer.contents {
        :empty => true
        :loading => buffer.is_outdated == began_before
        :ready => not began_before
      }
    }
}

// Loads are numbered from 1, so none began before a chunk that was never rewritten.
spec fn last_rewrite(rewrites: SpecMap<Size, Size>, chunk: Size) -> Int {
  rewrites.get(chunk) else 0
}

pub spec fn Schedule.has_same_rewrites(self, before: Schedule) -> Bool {
  identical(@rewrites, before.rewrites)
}

// Every read so far began before the chunk's last rewrite, and its count and its rest are gone.
pub spec fn Schedule.has_forgotten(self, chunk: Size) -> Bool {
  last_rewrite(@rewrites, chunk) == @loads_started
    and @tries_used(chunk) == 0
    and not @is_resting(chunk)
}

// Only this chunk's buffer has changed. It's no longer on offer, or its read goes on, outdated.
spec fn Schedule.has_rewritten(self, chunk: Size, before: Schedule) -> Bool {
  (every other: Size {
    last_rewrite(@rewrites, other)
      == if other == chunk { @loads_started } else { last_rewrite(before.rewrites, other) }
  })
    and @buffers.size == before.buffers.size
    and every index, was in before.buffers {
      if not was.has(chunk) {
        @buffers[index] == was
      } else if was.contents is :loading {
        @buffers[index] == Buffer { ..was, is_outdated: true }
      } else {
        @buffers[index].contents is :empty
      }
    }
}

pub spec fn Schedule.is_ready(self, load: Placement) -> Bool {
  load.buffer < @buffers.size
    and @buffers[load.buffer].contents is :ready
    and @buffers[load.buffer].chunk == load.chunk
}

spec fn Schedule.is_ready_for(self, seat: Size, index: Int) -> Bool {
  0 <= index < @buffers.size and @buffers[index].contents is :ready and @wanters.wants(seat, index)
}

pub spec fn Schedule.has_ready(self, seat: Size) -> Bool {
  any index in 0..@buffers.size { @is_ready_for(seat, index) }
}

spec fn Buffer.has(self, chunk: Size) -> Bool { @contents is not :empty and @chunk == chunk }

// The search has been given a chunk that it needed, and still needs all the others.
pub spec fn Schedule.has_given(self, held: Placement, seat: Size, before: Schedule) -> Bool {
  @status_of(seat) == :using(held)
    and @is_ready(held)
    and before.needs(seat, held.chunk)
    and every chunk: Size {
      @needs(seat, chunk) == (before.needs(seat, chunk) and chunk != held.chunk)
    }
}

// The search gets no more chunks, though it keeps any that it's using.
pub spec fn Schedule.has_dropped(self, seat: Size, before: Schedule) -> Bool {
  not @has_needs(seat)
    and @status_of(seat) == if before.is_waiting(seat) { :finished } else { before.status_of(seat) }
}

// The search needs all that it did but this chunk. Any wait goes on, unless nothing is left.
pub spec fn Schedule.has_lost(self, lost: Size, seat: Size, before: Schedule) -> Bool {
  (every chunk: Size {
    @needs(seat, chunk) == (before.needs(seat, chunk) and chunk != lost)
  })
    and @status_of(seat)
      == if before.is_waiting(seat) and not @has_needs(seat) {
        :finished
      } else {
        before.status_of(seat)
      }
}

pub spec fn Schedule.has_same_needs(self, before: Schedule) -> Bool {
  every seat: Size {
    every chunk: Size { @needs(seat, chunk) == before.needs(seat, chunk) }
  }
}

pub spec fn Schedule.is_same_for(self, seat: Size, before: Schedule) -> Bool {
  @status_of(seat) == before.status_of(seat)
    and every chunk: Size { @needs(seat, chunk) == before.needs(seat, chunk) }
}

pub spec fn Schedule.is_same_except(self, seat: Size, before: Schedule) -> Bool {
  every other: Size { other == seat or @is_same_for(other, before) }
}

pub spec fn Schedule.has_same_buffers_except(self, changed: Size, before: Schedule) -> Bool {
  @buffers.size == before.buffers.size and every index in 0..@buffers.size {
    index == changed or @buffers[index] == before.buffers[index]
  }
}

// No load is disturbed, and no chunk appears.
pub spec fn Schedule.only_empties_buffers(self, before: Schedule) -> Bool {
  @buffers.size == before.buffers.size and every index in 0..@buffers.size {
    @buffers[index] == before.buffers[index]
      or (@buffers[index].contents is :empty and before.buffers[index].contents is :ready)
  }
}

// A chunk is in the backlog or in one buffer, so it's never read while it's on offer.
spec fn places_chunks_once(backlog: Backlog, wanters: Wanters, buffers: [Buffer]) -> Bool {
  every index, buffer in buffers {
    if buffer.contents is :empty {
      every seat: Size { not wanters.wants(seat, index) }
    } else {
      (every seat: Size { not backlog.wants(seat, buffer.chunk) })
        and every other in 0..buffers.size {
          other == index or not buffers[other].has(buffer.chunk)
        }
    }
  }
}

// A resting chunk can't be chosen, and has no buffer.
spec fn sets_resting_chunks_apart(backlog: Backlog, rests: Rests, buffers: [Buffer]) -> Bool {
  (every seat: Size {
    every chunk: Size {
      if backlog.wants(seat, chunk) { rests.end_of(chunk) is none }
    }
  })
    and every buffer in buffers {
      buffer.contents is :empty or rests.end_of(buffer.chunk) is none
    }
}

spec fn Schedule.only_counts_needed_chunks(self) -> Bool {
  every chunk: Size {
    if @tries_used_by_chunk.has(chunk) {
      @has_needer(chunk)
        and every buffer in @buffers { buffer.contents is not :ready or buffer.chunk != chunk }
    }
  }
}

// A search only waits while it needs a chunk and has none ready, and only finishes once it needs
// none.
spec fn Schedule.statuses_match_needs(self) -> Bool {
  every seat: Size {
    match @status_of(seat) {
      :waiting(_) => @has_needs(seat) and not @has_ready(seat)
      :vacant | :finished => not @has_needs(seat)
      :between_chunks | :using(_) => true
    }
  }
}

// The bits that say who's waiting are right, and so is `first_limit`.
spec fn Schedule.knows_who_waits(self) -> Bool {
  @has_first_limit() and every seat: Size { @wanters.is_waiting(seat) == @is_waiting(seat) }
}

pub spec fn Schedule.is_waiting(self, seat: Size) -> Bool { @status_of(seat) is :waiting(_) }

spec fn Schedule.has_first_limit(self) -> Bool {
  every status in @statuses {
    if status is :waiting(limit) { @first_limit <= limit }
  }
}

// Each buffer's count of users is right, and a buffer that's being filled has none.
spec fn Schedule.protects_users(self) -> Bool {
  @user_counts.size == @buffers.size and every index, buffer in @buffers {
    @user_counts[index] == @statuses.count(status => status.is_using(index))
      and (buffer.contents is not :loading or @user_counts[index] == 0)
  }
}

spec fn Status.is_using(self, index: Int) -> Bool { self is :using(held) and held.buffer == index }

pub spec fn Schedule.has_idle_buffer(self) -> Bool {
  any index in 0..@buffers.size { @is_idle(index) }
}

spec fn Schedule.has_unwanted_buffer(self) -> Bool {
  any index in 0..@buffers.size {
    @is_idle(index) and every seat: Size { not @wanters.wants(seat, index) }
  }
}

spec fn Schedule.offers_none_of(self, chunks: BitSet) -> Bool {
  every buffer in @buffers {
    buffer.contents is not :ready or not chunks.has(buffer.chunk)
  }
}

spec fn Schedule.is_past_limit(self, seat: Size, now: MonotonicTime) -> Bool {
  seat < @statuses.size and @statuses[seat] is :waiting(limit) and now > limit
}

spec fn Schedule.is_overdue(self, seat: Size, now: MonotonicTime) -> Bool {
  @is_past_limit(seat, now) and @is_starving(seat)
}

pub spec fn Schedule.has_overdue(self, now: MonotonicTime) -> Bool {
  any seat in 0..@statuses.size { @is_overdue(seat, now) }
}

spec fn Schedule.is_most_overdue(self, seat: Size, now: MonotonicTime) -> Bool {
  @is_overdue(seat, now)
    and every other: Size { not (@is_overdue(other, now) and @is_ahead(other, seat)) }
}

// The place in line that a waiting search has, or will have once its limit passes.
spec fn Schedule.place(self, seat: Size) -> Place? {
  if @status_of(seat) is :waiting(limit) { @line.place_of(seat, limit) } else { none }
}

spec fn Schedule.is_ahead(self, seat: Size, other: Size) -> Bool {
  @place(seat) is some(place) and @place(other) is some(other_place) and place < other_place
}

spec fn Schedule.keeps_place(self, seat: Size, before: Schedule) -> Bool {
  not @is_waiting(seat) or @place(seat) == before.place(seat)
}

// Just the searches in line that needed this chunk have moved. They've kept their order, and are
// behind all the others that had joined the line by now.
spec fn Schedule.has_sent_back(self, chunk: Size, now: MonotonicTime, before: Schedule) -> Bool {
  opaque

  every seat: Size {
    if @place(seat) is some(place)
        and before.is_past_limit(seat, now)
        and before.needs(seat, chunk) {
      place.since == now and every other: Size {
        if @place(other) is some(other_place) and before.is_past_limit(other, now) {
          @is_ahead(other, seat)
            == if before.needs(other, chunk) {
              before.is_ahead(other, seat)
            } else {
              other_place.since <= now
            }
        }
      }
    } else {
      @keeps_place(seat, before)
    }
  }
}

// The search has asked for a chunk, none that it needs is in a buffer or being read, and it needs
// one that isn't resting.
spec fn Schedule.is_starving(self, seat: Size) -> Bool {
  opaque

  claim if result { @is_waiting(seat) }

  @is_waiting(seat)
    and every buffer in @buffers { buffer.contents is :empty or not @needs(seat, buffer.chunk) }
    and any chunk: Size { @needs(seat, chunk) and not @is_resting(chunk) }
}

spec fn Schedule.has_starving(self) -> Bool {
  any seat: Size { @is_starving(seat) }
}

// Counts the starving searches that a read could feed now, which is none if its chunk is resting.
spec fn Schedule.starving_count(self, chunk: Size) -> Int {
  opaque

  if @is_resting(chunk) { return 0 }
  range_list(0, seat_limit).count(seat => @is_starving(seat) and @needs(seat, chunk))
}

spec fn Schedule.needer_count(self, chunk: Size) -> Int {
  opaque

  range_list(0, seat_limit).count(seat => @needs(seat, chunk))
}

spec fn Schedule.outranks(self, chunk: Size, other: Size) -> Bool {
  if @starving_count(chunk) != @starving_count(other) {
    return @starving_count(chunk) > @starving_count(other)
  }

  if @needer_count(chunk) != @needer_count(other) {
    return @needer_count(chunk) > @needer_count(other)
  }

  chunk < other
}

pub spec fn Schedule.is_right_choice(self, chunk: Size, now: MonotonicTime) -> Bool {
  if @has_overdue(now) {
    return any seat in 0..@statuses.size {
      @is_most_overdue(seat, now) and @is_best_for(seat, chunk)
    }
  }

  not @has_starving() or @is_best(chunk)
}

spec fn Schedule.is_best(self, chunk: Size) -> Bool {
  every other: Size { not @outranks(other, chunk) }
}

spec fn Schedule.is_best_for(self, seat: Size, chunk: Size) -> Bool {
  @needs(seat, chunk)
    and every other: Size { not (@needs(seat, other) and @outranks(other, chunk)) }
}

spec fn Schedule.is_worth_reading(self, chunk: Size) -> Bool {
  (any seat: Size { @needs(seat, chunk) })
    and not @is_resting(chunk)
    and every buffer in @buffers { not buffer.has(chunk) }
}

// The buffer is idle, and any search that still needs its chunk has fallen behind.
spec fn Schedule.is_spare(self, index: Size) -> Bool {
  index < @buffers.size
    and @is_idle(index)
    and (@buffers[index].contents is :empty or every seat: Size {
      not @needs(seat, @buffers[index].chunk) or @wanters.is_behind(seat)
    })
}

spec fn Schedule.has_spare_buffer(self) -> Bool {
  any index in 0..@buffers.size { @is_spare(index) }
}

pub spec fn Schedule.is_owed_a_load(self, now: MonotonicTime) -> Bool {
  (@has_overdue(now) and @has_idle_buffer()) or (@has_starving() and @has_spare_buffer())
}

spec fn Schedule.has_none_newly_behind(self, before: Schedule) -> Bool {
  every seat: Size {
    not @wanters.is_behind(seat) or before.wanters.is_behind(seat)
  }
}
