// How a load starts, and the four ways that it ends.

part of schedule

// Chooses a chunk to read and reserves a buffer for it, or returns none if loaders have to wait.
pub fn Schedule.start_load(edit self, now: MonotonicTime) -> Placement? {
  // No chunk is replaced while it's in use, and no two loads fill the same buffer.
  claim if result is some(load) {
    every status in old @statuses { not status.is_using(load.buffer) }
  }

  claim if result is some(load) {
    (old @buffers)[load.buffer].contents is not :loading
      and @buffers[load.buffer].contents is :loading
  }

  // An overdue search isn't left waiting while a buffer is idle, nor a starving one while a buffer
  // is spare.
  claim if (old self).has_overdue(now) and (old self).has_idle_buffer() { result is not none }
  claim if (old self).has_starving() and (old self).has_spare_buffer() { result is not none }
  claim if result is none { not @is_owed_a_load(now) }

  // The chunk is the one that the most starving searches want, unless one is overdue.
  claim if result is some(load) { (old self).is_right_choice(load.chunk, now) }

  // No read is made for nobody, or of a chunk that's resting, in a buffer or on its way.
  claim if result is some(load) { (old self).is_worth_reading(load.chunk) }

  // Unless a search is overdue, no chunk is dropped that's being kept, and nobody falls behind.
  claim if not (old self).has_overdue(now) and result is some(load) {
    (old self).is_spare(load.buffer)
  }

  claim (old self).has_overdue(now) or @has_none_newly_behind(old self)

  // No search gains or loses a chunk, and no other buffer changes.
  claim @statuses == old @statuses and @has_same_needs(old self)
  claim if result is some(load) {
    @is_loading(load)
      and not load.is_outdated(self)
      and @has_same_buffers_except(load.buffer, old self)
  } else {
    @buffers == old @buffers
  }

  chosen = @choose_load(now)
  if @may_have_overdue(now) { @first_limit = @earliest_limit() else now }
  load = try chosen
  proof buffered_needs_are_wants(self)
  @reclaim(load.buffer)
  @reserve(load)
  load
}

fn Schedule.reserve(edit self, load: Placement) {
  proved require load.buffer < @buffers.size
    and @is_idle(load.buffer)
    and @buffers[load.buffer].contents is :empty
  proved require any seat: Size { @backlog.wants(seat, load.chunk) }
  claim @statuses == old @statuses
    and @has_same_needs(old self)
    and @wanters.has_same_behind(old @wanters)
  claim @is_loading(load)
    and not load.is_outdated(self)
    and @has_same_buffers_except(load.buffer, old self)

  @loads_started += 1
  @buffers[load.buffer] = Buffer {
    contents: :loading,
    chunk: load.chunk,
    load_number: @loads_started,
  }

  move_wanters(load, edit @backlog, edit @wanters)
  prove @has_same_needs(old self) by {
    prove every seat: Size {
      @wanters.wants(seat, load.buffer) == (old @backlog).wants(seat, load.chunk)
    }
  }
}

// Records that a chunk has been read, and returns the seats that were waiting and now have it.
// They get it at once, so that it can't be replaced before their threads have woken.
pub fn Schedule.finish_load(edit self, index: Size) -> List<Size> {
  require @buffers[index].contents is :loading and not @is_outdated(index)
  spec load = (old self).placement(index)
  claim @is_ready(load) and @has_same_buffers_except(index, old self)
  claim @has_set_tries(load.chunk, 0, old self)
  claim every seat: Size {
    result.has(seat) == ((old self).is_waiting(seat) and (old self).needs(seat, load.chunk))
  }

  claim every seat: Size {
    if result.has(seat) { @has_given(load, seat, old self) } else { @is_same_for(seat, old self) }
  }

  @buffers[index].contents = :ready
  fed = @wanters.end_waits_for(index)
  held = Placement { chunk: @buffers[index].chunk, buffer: index }
  if not @tries_used_by_chunk.is_empty() { @tries_used_by_chunk.swap_remove(held.chunk) }
  spec after_waits = @wanters
  for done, seat in fed {
    invariant @protects_users()
      and @wanters.buffer_count == @buffers.size
      and @statuses.size == old @statuses.size
    invariant @wanters.has_same_waiting(after_waits) and @wanters.has_same_behind(after_waits)
    invariant every other in 0..@statuses.size {
      @statuses[other] == if fed[..done].has(other) { :using(held) } else { (old @statuses)[other] }
    }

    invariant every other: Size {
      every at: Size {
        @wanters.wants(other, at)
          == (after_waits.wants(other, at) and not (at == index and fed[..done].has(other)))
      }
    }

    hand_over(held, seat, edit @statuses, edit @user_counts, edit @wanters)
  }

  prove every seat: Size {
    @status_of(seat) == if fed.has(seat) { :using(held) } else { (old self).status_of(seat) }
  }

  prove every seat: Size {
    every at: Size {
      @wanters.wants(seat, at)
        == ((old @wanters).wants(seat, at) and not (at == index and fed.has(seat)))
    }
  }

  prove every seat: Size {
    (old self).needs(seat, load.chunk) == (old @wanters).wants(seat, index)
  }

  fed
}

// Gives up on a load, so that its chunk can be chosen again.
pub fn Schedule.abandon_load(edit self, index: Size, now: MonotonicTime) {
  require @buffers[index].contents is :loading
  claim @statuses == old @statuses and @has_same_needs(old self)
  claim @buffers[index].contents is :empty and @has_same_buffers_except(index, old self)
  claim @has_sent_back((old self).placement(index).chunk, now, old self)

  @send_back(index, now)
  _ = @evict(index)
}

// Records that a read has failed, and that its chunk isn't to be tried again before `until`.
pub fn Schedule.rest_load(edit self, index: Size, now: MonotonicTime, until: MonotonicTime) {
  require @buffers[index].contents is :loading and not @is_outdated(index)
  claim @statuses == old @statuses and @has_same_needs(old self)
  claim @buffers[index].contents is :empty and @has_same_buffers_except(index, old self)

  spec failed = (old self).placement(index).chunk
  claim @has_rested(failed, until, old self) and @has_sent_back(failed, now, old self)

  @send_back(index, now)
  seats = @wanters.remove_all(index)
  chunk = replace(edit @buffers[index], Buffer {}).chunk
  prove every seat: Size { seats.has(seat) == (old self).needs(seat, chunk) }
  if seats.is_empty() {
    prove @has_same_needs(old self)
    return
  }

  @tries_used_by_chunk.get_or_insert(chunk, 0) += 1
  @rests.start(chunk, seats, until)
  prove every seat: Size { @rests.wants(seat, chunk) == (old self).needs(seat, chunk) }
  prove @has_same_needs(old self)
}

// Records that a chunk's last try has failed, and returns the seats that needed it, and no longer
// do.
pub fn Schedule.lose_chunk(edit self, index: Size, now: MonotonicTime) -> List<Size> {
  require @buffers[index].contents is :loading and not @is_outdated(index)
  claim @buffers[index].contents is :empty and @has_same_buffers_except(index, old self)
  spec lost = (old self).placement(index).chunk
  claim @has_set_tries(lost, 0, old self) and @has_sent_back(lost, now, old self)
  claim every seat: Size { result.has(seat) == (old self).needs(seat, lost) }

  claim every seat: Size {
    if result.has(seat) { @has_lost(lost, seat, old self) } else { @is_same_for(seat, old self) }
  }

  @send_back(index, now)
  spec sent_back = self
  seats = @wanters.remove_all(index).list()
  @tries_used_by_chunk.swap_remove(replace(edit @buffers[index], Buffer {}).chunk)
  prove every seat: Size { seats.has(seat) == (old self).needs(seat, lost) }
  end_needless_waits(seats, edit @statuses, edit @wanters, @backlog, @rests)
  prove every seat: Size {
    every chunk: Size {
      @needs(seat, chunk) == ((old self).needs(seat, chunk) and chunk != lost)
    }
  }

  prove every seat: Size {
    @has_needs(seat) == wants_any(seat, @backlog, @wanters, @rests)
  } by {
    wants_are_needs(seat, @backlog, @wanters, @rests, @buffers)
  }

  prove every seat: Size { @keeps_place(seat, sent_back) }

  seats
}

// Finishes those of these searches that are waiting, and have nothing left to wait for.
fn end_needless_waits(
  seats: [Size],
  edit statuses: List<Status>,
  edit wanters: Wanters,
  backlog: Backlog,
  rests: Rests,
) {
  claim has_ended_waits(seats, statuses, wanters, old statuses, old wanters, backlog, rests)

  for done, seat in seats {
    invariant has_ended_waits(
      seats[..done],
      statuses,
      wanters,
      old statuses,
      old wanters,
      backlog,
      rests,
    )

    if statuses[seat] is :waiting(_) and not needs_any(seat, backlog, wanters, rests) {
      wanters.clear(seat)
      statuses[seat] = :finished
    }
  }
}

// A load has come to nothing, so the searches in line that need its chunk go to the back. Otherwise
// they'd keep the loaders to themselves for as long as their reads went wrong.
fn Schedule.send_back(edit self, index: Size, now: MonotonicTime) {
  proved require index < @buffers.size and @buffers[index].contents is :loading
  claim @has_sent_back(@buffers[index].chunk, now, old self)
  claim identical(self, Schedule { ..old self, line: @line }) and @has_same_needs(old self)

  proof buffered_needs_are_wants(self)
  if not @may_have_overdue(now) { return }

  var places = List<Place>()
  for seat in @wanters.seats(index).iter() {
    invariant every place in places {
      @wanters.wants(place.seat, index)
        and @is_past_limit(place.seat, now)
        and @place(place.seat) == place
    }

    invariant every other: Size {
      if @wanters.wants(other, index) and @is_past_limit(other, now) and not _rest.has(other) {
        any place in places { place.seat == other }
      }
    }

    if @place_in_line(seat, now) is some(place) { places.push(place) }
  }

  @line.send_back(places, now)
}
