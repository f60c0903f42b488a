// The terms that the coordinator's claims are written in. None of this is built into a program.

part of coscan

// Each buffer that's on offer or in use holds the chunk that the schedule says it does.
spec fn holds_its_chunks<Item: Copy + Owned>(
  buffers: [Frozen<Loaded<Item>>?],
  schedule: Schedule,
) -> Bool {
  buffers.size == schedule.buffer_count()
    and (every held: Placement {
      if schedule.is_ready(held) { holds(buffers, held) }
    })
    and every seat: Size {
      if schedule.status_of(seat) is :using(held) { holds(buffers, held) }
    }
}

spec fn holds<Item: Copy + Owned>(buffers: [Frozen<Loaded<Item>>?], held: Placement) -> Bool {
  held.buffer < buffers.size and buffers[held.buffer] is some(loaded) and loaded.chunk == held.chunk
}

// Each loader's load is one that's under way, and that no other loader has.
spec fn has_own_loads(loaders: Map<Size, Loader>, schedule: Schedule) -> Bool {
  every id: Size {
    if load_of(loaders, id) is some(load) {
      schedule.is_loading(load) and every other: Size {
        other == id or load_of(loaders, other)?.buffer != load.buffer
      }
    }
  }
}

// The load's loader has given it up, and the schedule has yet to be told.
spec fn Coordinator.is_ending(self, load: Placement) -> Bool {
  @schedule.is_loading(load) and every id: Size { load_of(@loaders, id)?.buffer != load.buffer }
}

spec fn load_of(loaders: Map<Size, Loader>, id: Size) -> Placement? {
  if loaders.get(id) is some(loader) { loader.load } else { none }
}

spec fn member_in(members: [Member?], seat: Size) -> Member? {
  if seat < members.size { members[seat] } else { none }
}

spec fn is_accounted_for(seat: Size, members: [Member?], schedule: Schedule) -> Bool {
  status = schedule.status_of(seat)
  member = member_in(members, seat) else return status is :vacant
  status is not :vacant and (member.is_asking or status is not :waiting(_)) and every chunk: Size {
    is_handed_over = member.is_asking and status is :using(held) and held.chunk == chunk
    times = member.times_settled(chunk) + Int(is_handed_over) + Int(schedule.needs(seat, chunk))
    times == Int(member.asked_for.has(chunk)) or (times == 0 and member.error is not none)
  }
}

internal spec fn lists_in_order(list: [Miss], missed: Map<Size, ReadFailed>) -> Bool {
  (every index in 1..list.size { list[index - 1].chunk < list[index].chunk })
    and (every chunk: Size {
      if missed.has(chunk) {
        any miss in list { miss.chunk == chunk }
      }
    })
    and every miss in list {
      missed.get(miss.chunk) is some(failure) and failure.reason == miss.reason
    }
}

// How often the search has been given this chunk, or has missed it.
spec fn Member.times_settled(self, chunk: Size) -> Int {
  @given.count_of(chunk) + Int(@missed.has(chunk))
}

// The search has one more miss, and has failed just if that's one too many.
spec fn Member.has_missed(self, chunk: Size, failure: ReadFailed, was: Member) -> Bool {
  identical(self, Member { ..was, missed: @missed, error: @error })
    and (every other: Size {
      @missed.get(other) == if other == chunk { some(failure) } else { was.missed.get(other) }
    })
    and @error == if @missed.size > @may_miss { :unreadable(chunk, failure) } else { was.error }
}

// Unless the search has left, nothing has changed what it asked for or has been given.
spec fn Coordinator.keeps_account(self, seat: Size, before: Coordinator<Item>) -> Bool {
  member = member_in(@members, seat) else return true
  member_in(before.members, seat) is some(was)
    and identical(member.asked_for, was.asked_for)
    and member.patience == was.patience
    and member.may_miss == was.may_miss
    and member.given == was.given
}

spec fn Coordinator.keeps_accounts(self, before: Coordinator<Item>) -> Bool {
  @totals.deliveries == before.totals.deliveries
    and every seat: Size { @keeps_account(seat, before) }
}

spec fn Coordinator.is_answer(
  self,
  action: SearchAction<Item>,
  seat: Size,
  before: Coordinator<Item>,
) -> Bool {
  was = member_in(before.members, seat) else return false
  member = member_in(@members, seat) else return false
  identical(member.asked_for, was.asked_for)
    and member.patience == was.patience
    and member.may_miss == was.may_miss
    and (every other: Size { other == seat or @keeps_account(other, before) })
    and @totals.reads == before.totals.reads
    and @totals.deliveries == before.totals.deliveries + Int(action is :visit(_))
    and match action {
      :visit(loaded) => was.asked_for.has(loaded.chunk)
        and not was.given.has(loaded.chunk)
        and member.given == was.given + [loaded.chunk]
        and @schedule.status_of(seat) is :using(held)
        and identical(@buffers.get(held.buffer), some(some(loaded)))
      :wait(_, _) =>
        member.given == was.given and @schedule.has_needs(seat) and not @schedule.has_ready(seat)
      :finish(error) => member.given == was.given
        and error == member.error
        and (error is not none
          or every chunk: Size { member.times_settled(chunk) == Int(was.asked_for.has(chunk)) })
    }
}

// A search only has a new error if a loader was stopped as it read a chunk that the search needed.
spec fn Coordinator.fails_only_for_stopped_reads(self, before: Coordinator<Item>) -> Bool {
  every seat: Size {
    if member_in(@members, seat)?.error is some(error) {
      member_in(before.members, seat)?.error == error
        or (error is :unreadable(chunk, _)
          and before.schedule.needs(seat, chunk)
          and before.has_stopped_read(chunk))
    }
  }
}

// A search only has a new miss if a loader was stopped as it read that chunk, which it needed.
spec fn Coordinator.misses_only_stopped_reads(self, before: Coordinator<Item>) -> Bool {
  every seat: Size {
    every chunk: Size {
      member_in(@members, seat) is none
        or miss_of(@members, seat, chunk) == miss_of(before.members, seat, chunk)
        or (before.schedule.needs(seat, chunk) and before.has_stopped_read(chunk))
    }
  }
}

spec fn miss_of(members: [Member?], seat: Size, chunk: Size) -> ReadFailed? {
  if member_in(members, seat) is some(member) { member.missed.get(chunk) } else { none }
}

// The searches that needed the chunk have missed it, and no others have. Its count starts again.
spec fn Coordinator.has_lost(
  self,
  chunk: Size,
  failure: ReadFailed,
  before: Coordinator<Item>,
) -> Bool {
  @schedule.tries_used(chunk) == 0
    and @keeps_needed_rests_even_if_over(before)
    and every seat: Size {
      if member_in(@members, seat) is some(member) {
        member_in(before.members, seat) is some(was)
          and if before.schedule.needs(seat, chunk) {
            member.has_missed(chunk, failure, was)
          } else {
            identical(member, was)
          }
      }
    }
}

// The chunk's pause is timed from this call.
spec fn Coordinator.has_rested(self, chunk: Size, before: Coordinator<Item>) -> Bool {
  is_fresh(@now)
    and @schedule.has_rested(chunk, @now + @pause, before.schedule)
    and @schedule.has_same_needs(before.schedule)
    and identical(@members, before.members)
}

spec fn Coordinator.uses_no_tries(self, before: Coordinator<Item>) -> Bool {
  every chunk: Size {
    @schedule.tries_used(chunk) <= before.schedule.tries_used(chunk)
  }
}

// A rest has only ended if no search needs its chunk.
spec fn Coordinator.keeps_needed_rests_even_if_over(self, before: Coordinator<Item>) -> Bool {
  every chunk: Size { @schedule.keeps_needed_rest(chunk, before.schedule) }
}

// A rest has only ended if its time is up, or no search needs its chunk.
spec fn Coordinator.keeps_needed_rests_until_over(self, before: Coordinator<Item>) -> Bool {
  every chunk: Size {
    @schedule.keeps_needed_rest(chunk, before.schedule)
      or @schedule.has_ended_rest(chunk, @now, before.schedule)
  }
}

// What stays the same as a load starts, or a read comes to nothing without starting a rest. The
// claim that `now` is fresh stands beside this, since callers' proofs failed with it in here.
spec fn Coordinator.keeps_the_basics(self, before: Coordinator<Item>) -> Bool {
  @keeps_accounts(before)
    and (every seat: Size { @keeps_limit(seat, before) })
    and (every seat: Size { not @has_dozed_off(seat, before) })
    and @uses_no_tries(before)
    and @keeps_needed_rests_until_over(before)
    and @offers_nothing_new(before)
    and @keeps_loader_key(before)
}

// Besides that, there's no new need or load, and no needed rest has ended.
spec fn Coordinator.only_ends_work(self, before: Coordinator<Item>) -> Bool {
  @keeps_the_basics(before)
    and @has_no_new_needs(before)
    and @has_no_new_loads(before)
    and @keeps_needed_rests_even_if_over(before)
}

spec fn Coordinator.only_drops_needs(self, before: Coordinator<Item>) -> Bool {
  @has_no_new_needs(before)
    and @uses_no_tries(before)
    and @keeps_needed_rests_even_if_over(before)
    and every seat: Size { @keeps_limit(seat, before) }
}

// No search has failed or missed a chunk, no try has been used, and no rest has begun.
spec fn Coordinator.has_done_no_harm(self, before: Coordinator<Item>) -> Bool {
  identical(@members, before.members)
    and @schedule.has_same_needs(before.schedule)
    and @uses_no_tries(before)
    and @keeps_needed_rests_even_if_over(before)
}

spec fn Coordinator.offers_nothing_new(self, before: Coordinator<Item>) -> Bool {
  every held: Placement { @offers_nothing_new_in(held, before) }
}

// If this chunk is on offer in this buffer, it already was, and with the same items.
spec fn Coordinator.offers_nothing_new_in(
  self,
  held: Placement,
  before: Coordinator<Item>,
) -> Bool {
  not @schedule.is_ready(held)
    or (before.schedule.is_ready(held)
      and identical(@buffers.get(held.buffer), before.buffers.get(held.buffer)))
}

// A loader was stopped as it read this chunk, and that read wasn't outdated.
spec fn Coordinator.has_stopped_read(self, chunk: Size) -> Bool {
  any id: Size {
    @loaders.get(id) is some(loader)
      and loader.load?.chunk == chunk
      and not (load_of(@loaders, id) is some(load) and load.is_outdated(@schedule))
      and has_ended(loader.owner.unit) returned true
  }
}

spec fn Coordinator.has_no_new_needs(self, before: Coordinator<Item>) -> Bool {
  every seat: Size {
    every chunk: Size {
      not @schedule.needs(seat, chunk) or before.schedule.needs(seat, chunk)
    }
  }
}

spec fn Coordinator.has_no_new_loads(self, before: Coordinator<Item>) -> Bool {
  every id: Size {
    if load_of(@loaders, id) is some(load) {
      load_of(before.loaders, id) == load
        and load.is_outdated(@schedule) == load.is_outdated(before.schedule)
    }
  }
}

// The clock gave this time during the call that the claim is about.
spec fn is_fresh(time: MonotonicTime) -> Bool {
  any Clock.monotonic returned reading { reading == time }
}

spec fn has_passed(time: MonotonicTime) -> Bool {
  any Clock.monotonic returned reading { reading > time }
}

// If the search is waiting, it already was, and with the same limit.
spec fn Coordinator.keeps_limit(self, seat: Size, before: Coordinator<Item>) -> Bool {
  not @schedule.is_waiting(seat) or @schedule.status_of(seat) == before.schedule.status_of(seat)
}

spec fn is_woken(seat: Size, members: [Member?], wakes: [Notify]) -> Bool {
  member_in(members, seat) is some(member) and wakes.has(member.wake)
}

// The search has begun to take turns, and so may not be woken for its next chunk.
spec fn Coordinator.has_dozed_off(self, seat: Size, before: Coordinator<Item>) -> Bool {
  @turns.phase_of(seat) is :asleep and before.turns.phase_of(seat) is not :asleep
}

// A search that takes turns only naps. Any other looks again just after its limit, so that the
// loaders hear of it.
spec fn Coordinator.waits_safely(self, action: SearchAction<Item>, seat: Size) -> Bool {
  :wait(key, timeout) = action else return true
  member = member_in(@members, seat) else return false
  :waiting(limit) = @schedule.status_of(seat) else return false
  if key != member.wake { return false }
  if @turns.phase_of(seat) is :asleep {
    timeout <= 5ms < member.patience
  } else {
    @now > limit or timeout <= limit - @now + 1us
  }
}

spec fn Coordinator.is_loader_key(self, key: Notify?) -> Bool {
  key is not none and key == @loader_wake
}

spec fn Coordinator.keeps_loader_key(self, before: Coordinator<Item>) -> Bool {
  before.loader_wake is none or @loader_wake == before.loader_wake
}

// Napping loaders are only woken early for a search that's overdue.
spec fn Coordinator.must_wake_loaders(self, idle_loaders: IdleLoaders) -> Bool {
  match idle_loaders {
    :nobody => false
    :all_napping => @schedule.has_overdue(@now) and @schedule.has_idle_buffer()
    :some_sleeping => @schedule.is_owed_a_load(@now)
  }
}

// A loader only waits if no load is owed, and either naps or is known to be asleep. It looks again
// by the time that any rest ends.
spec fn Coordinator.idles_safely(self, key: Notify, timeout: Duration) -> Bool {
  @is_loader_key(key)
    and not @schedule.is_owed_a_load(@now)
    and (every chunk: Size {
      if @schedule.rest_end(chunk) is some(end) { @now < end and timeout <= end - @now }
    })
    and (@idle_loaders is :some_sleeping or (@idle_loaders is :all_napping and timeout <= 5ms))
}
