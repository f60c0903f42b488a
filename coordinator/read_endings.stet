// The ways that a read ends, and the rests and misses that a failed one leads to.

part of coscan

// The last two are what may happen to a read's loader.
type ReadEnding<Item: Owned> =
  | succeeded(Frozen<Loaded<Item>>)
  | failed(ReadFailed)
  | canceled
  | stopped

// Every read ends here. Returns the seats of the waiting searches that have been given its chunk.
inline fn Coordinator.end_read(edit self, id: Size, take ending: ReadEnding<Item>) -> List<Size> {
  load = @take_load(id)
  is_outdated = @schedule.is_outdated(load.buffer)
  if ending is :failed(_) | :stopped { @totals.failed_reads += 1 }
  match take ending {
    :succeeded(loaded) => {
      if loaded.chunk != load.chunk { panic("a loader reads the chunk that it's given") }

      // The buffer keeps even outdated items, so that their memory is used again.
      @buffers[load.buffer] = loaded
      if not is_outdated { return @finish_load(load) }

      // No loader has to be woken, since this one looks for work before it gives up the lock.
      @schedule.abandon_load(load.buffer, @read_clock())
    }
    :canceled => @abandon_load(load)

    // An outdated read's failure says nothing about the chunk as it is now.
    :failed(_) | :stopped if is_outdated => @abandon_load(load)
    :failed(_) if @schedule.tries_used(load.chunk) + 1 < @tries => @rest_load(load)
    :failed(failure) => @lose_chunk(load, failure)

    // It isn't tried again, since a chunk that stopped one loader may stop them all.
    :stopped => @lose_chunk(load, ReadFailed { reason: "its loader was stopped" })
  }

  []
}

// Doing both at once saves a wait for the lock.
internal fn Coordinator.finish_and_start_load(
  edit self,
  id: Size,
  is_quick: Bool,
  take loaded: Frozen<Loaded<Item>>,
) -> LoaderStep<Item> uses tasks, Clock {
  claim @totals.reads == old @totals.reads + Int(result.action is :fill(_, _))
  claim if result.action is :wait(key, timeout) { @idles_safely(key, timeout) }

  // These items are all that's newly on offer, and only if their read wasn't outdated.
  claim every held: Placement {
    @offers_nothing_new_in(held, old self)
      or (load_of(old @loaders, id) == held
        and not held.is_outdated(old @schedule)
        and identical(@buffers.get(held.buffer), some(some(old loaded))))
  }

  claim before Schedule.finish_load(books, index) { not books.placement(index).is_outdated(books) }

  // Each search that was waiting for them is then woken at once, unless it's only napping.
  claim (load_of(old @loaders, id) is some(ended) and ended.is_outdated(old @schedule))
    or every seat: Size {
      if (old @schedule).is_waiting(seat) and (old @schedule).needs(seat, loaded.chunk) {
        (old @turns).phase_of(seat) is :asleep or is_woken(seat, old @members, result.wakes)
      }
    }

  claim before Schedule.abandon_load(_, _, now) { is_fresh(now) }

  fed = @end_read(id, :succeeded(loaded))
  prove identical(@members, old @members) and identical(@turns, old @turns)

  // So the searches to wake are among those that were fed.
  prove (load_of(old @loaders, id) is some(ended) and ended.is_outdated(old @schedule))
    or every seat: Size {
      if (old @schedule).is_waiting(seat) and (old @schedule).needs(seat, (old loaded).chunk) {
        fed.has(seat)
      }
    }

  prove @has_no_new_loads(old self) and @has_no_new_needs(old self)
  @next_load(id, is_quick, @enqueue_for_turns(fed))
}

internal fn Coordinator.cancel_load(edit self, id: Size) uses tasks, Clock {
  claim before Schedule.abandon_load(_, _, now) { is_fresh(now) }

  _ = @end_read(id, :canceled)
}

internal fn Coordinator.fail_load(edit self, id: Size, take failure: ReadFailed) uses tasks, Clock {
  // No search is affected if the read was outdated, or if the chunk has tries left, and so rests.
  // Otherwise it's missed.
  claim load_of(old @loaders, id) is some(load)
    and if load.is_outdated(old @schedule) {
      @has_done_no_harm(old self)
    } else if (old @schedule).tries_used(load.chunk) + 1 < @tries {
      @has_rested(load.chunk, old self)
    } else {
      @has_lost(load.chunk, failure, old self)
    }

  claim @totals.failed_reads == old @totals.failed_reads + 1
  claim @has_no_new_needs(old self) and @has_no_new_loads(old self)

  _ = @end_read(id, :failed(failure))
}

fn Coordinator.end_stopped_load(edit self, id: Size) {
  // Unless the read was outdated, its chunk is missed, however many tries it had left.
  claim load_of(old @loaders, id) is some(load)
    and if load.is_outdated(old @schedule) {
      @has_done_no_harm(old self)
    } else {
      @has_lost(load.chunk, ReadFailed { reason: "its loader was stopped" }, old self)
    }

  claim @totals.failed_reads == old @totals.failed_reads + 1
  claim @only_ends_work(old self)
  claim @now == old @now or is_fresh(@now)

  _ = @end_read(id, :stopped)
}

// Puts a load's items on offer, and returns the seats that were waiting for them.
inline fn Coordinator.finish_load(edit self, load: Placement) -> List<Size> {
  proved require @is_ending(load) and not load.is_outdated(@schedule) and holds(@buffers, load)

  @schedule.finish_load(load.buffer)
}

// Throws a read away, so that its chunk can be chosen again.
fn Coordinator.abandon_load(edit self, load: Placement) {
  proved require @is_ending(load)
  claim @has_done_no_harm(old self) and @totals == old @totals
  claim before Schedule.abandon_load(_, _, now) { is_fresh(now) }
  claim @only_ends_work(old self)
  claim @now == old @now or is_fresh(@now)

  @schedule.abandon_load(load.buffer, @read_clock())
  @wake_loaders_if_needed()
}

fn Coordinator.rest_load(edit self, load: Placement) {
  proved require @is_ending(load) and not load.is_outdated(@schedule)
  claim @has_rested(load.chunk, old self)
  claim before Schedule.rest_load(_, _, time, _) { is_fresh(time) }

  now = @read_clock()
  @schedule.rest_load(load.buffer, now, until: now + @pause)

  // Idle loaders have to set their timers, even if there's nothing for them to read now.
  @wake_idle_loaders()
}

// Ends a load whose failure was its chunk's last try.
fn Coordinator.lose_chunk(edit self, load: Placement, failure: ReadFailed) {
  proved require @is_ending(load) and not load.is_outdated(@schedule)
  claim @has_lost(load.chunk, failure, old self)
  claim @totals.failed_reads == old @totals.failed_reads
  claim @only_ends_work(old self)
  claim @now == old @now or is_fresh(@now)

  @end_if_over(@record_misses(load, failure))
  @wake_loaders_if_needed()
}

// Returns the seats of the searches that have missed the load's chunk.
fn Coordinator.record_misses(edit self, load: Placement, failure: ReadFailed) -> List<Size> {
  proved require @is_ending(load) and not load.is_outdated(@schedule)
  claim @has_lost(load.chunk, failure, old self)
  claim @totals.failed_reads == old @totals.failed_reads
  claim every seat: Size {
    result.has(seat) or identical(member_in(@members, seat), member_in(old @members, seat))
  }

  claim before Schedule.lose_chunk(_, _, now) { is_fresh(now) }
  claim @only_ends_work(old self)
  claim @now == old @now or is_fresh(@now)

  seats = @schedule.lose_chunk(load.buffer, @read_clock())
  @totals.misses += seats.size
  for done, seat in seats {
    invariant every other in 0..@members.size {
      if (old @members)[other] is some(was) {
        @members[other] is some(member)
          and if seats[..done].has(other) {
            member.has_missed(load.chunk, failure, was)
          } else {
            identical(member, was)
          }
      } else {
        @members[other] is none
      }
    }

    edit member = @members[seat] else panic("a search keeps its seat until it leaves")
    member.miss(load.chunk, failure)
  }

  prove every seat: Size {
    if member_in(old @members, seat) is some(was) {
      member_in(@members, seat) is some(member)
        and if seats.has(seat) {
          member.has_missed(load.chunk, failure, was)
        } else {
          identical(member, was)
        }
    } else {
      member_in(@members, seat) is none
    }
  }

  prove every seat: Size { is_accounted_for(seat, @members, @schedule) }

  seats
}

// Ends those of these searches that have missed one chunk too many, or all that they had left.
fn Coordinator.end_if_over(edit self, seats: [Size]) {
  claim @only_drops_needs(old self)
  claim every seat in seats {
    if member_in(@members, seat)?.error is not none { not @schedule.has_needs(seat) }
  }

  for seat in seats {
    invariant holds_its_chunks(@buffers, @schedule) and has_own_loads(@loaders, @schedule)
    invariant every other: Size { is_accounted_for(other, @members, @schedule) }

    member = @members[seat] else panic("a search keeps its seat until it leaves")
    if member.error is not none { @schedule.drop_needs(seat) }
    if member.error is not none or @schedule.status(seat) is :finished { member.wake.wake_all() }
  }
}

fn Member.miss(edit self, chunk: Size, failure: ReadFailed) {
  claim @has_missed(chunk, failure, old self)

  @missed[chunk] = failure
  if @missed.size > @may_miss { @error = :unreadable(chunk, failure) }
}

fn Coordinator.take_load(edit self, id: Size) -> Placement {
  claim load_of(old @loaders, id) == result and @is_ending(result)

  @loader(id).load.take() else panic("a load ends only once")
}
