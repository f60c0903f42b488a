// Lemmas that tie the schedule's books to the terms that its rules are written in.

part of schedule

spec fn Schedule.keeps_chunk(self, index: Size) -> Bool {
  any seat: Size { @wanters.is_kept_for(seat, index) }
}

spec fn Schedule.is_called_for(self, purpose: Purpose) -> Bool {
  match purpose {
    :overdue(seat) => @is_starving(seat)
    :starving => @has_starving()
    :running_low(seats) => not @has_starving()
      and any seat: Size { seats.has(seat) and @backlog.seats.has(seat) }
  }
}

// A starving search needs this chunk, and so does `wanted_by`, if that's a seat.
spec fn Schedule.is_choice(self, chunk: Size, wanted_by: Size?) -> Bool {
  @starving_count(chunk) > 0 and if wanted_by is some(seat) { @needs(seat, chunk) }
}

spec fn wants_any(seat: Size, backlog: Backlog, wanters: Wanters, rests: Rests) -> Bool {
  backlog.seats.has(seat) or wanters.wants_any(seat) or any chunk: Size { rests.wants(seat, chunk) }
}

// Those of the `seats` that were waiting for nothing have finished, and that's all.
spec fn has_ended_waits(
  seats: [Size],
  statuses: [Status],
  wanters: Wanters,
  old_statuses: [Status],
  old_wanters: Wanters,
  backlog: Backlog,
  rests: Rests,
) -> Bool {
  statuses.size == old_statuses.size
    and wanters.buffer_count == old_wanters.buffer_count
    and wanters.has_same_wants(old_wanters)
    and (every index: Size {
      statuses.count(status => status.is_using(index))
        == old_statuses.count(status => status.is_using(index))
    })
    and every seat: Size {
      has_ended = seats.has(seat)
        and seat < statuses.size
        and old_statuses[seat] is :waiting(_)
        and not wants_any(seat, backlog, old_wanters, rests)
      (seat >= statuses.size
          or statuses[seat] == if has_ended { :finished } else { old_statuses[seat] })
        and wanters.is_waiting(seat) == (old_wanters.is_waiting(seat) and not has_ended)
        and (old_wanters.is_behind(seat) or not wanters.is_behind(seat))
    }
}

proof fn wants_are_needs(
  seat: Size,
  backlog: Backlog,
  wanters: Wanters,
  rests: Rests,
  buffers: [Buffer],
) {
  require wanters.buffer_count == buffers.size
  claim wants_any(seat, backlog, wanters, rests)
    == any chunk: Size { is_needed(backlog, wanters, rests, buffers, seat, chunk) }

  prove every index, buffer in buffers {
    if wanters.wants(seat, index) {
      is_needed(backlog, wanters, rests, buffers, seat, buffer.chunk)
    }
  }
}

proof fn buffered_needs_are_wants(schedule: Schedule) {
  claim every index, buffer in schedule.buffers {
    every seat: Size {
      schedule.wanters.wants(seat, index)
        == (buffer.contents is not :empty and schedule.needs(seat, buffer.chunk))
    }
  }
}

proof fn starving_bits_are_right(schedule: Schedule) {
  claim every seat: Size {
    schedule.is_starving(seat) == schedule.wanters.is_starving(seat, schedule.backlog.seats)
  }

  claim every chunk: Size { schedule.starving_count(chunk) >= 0 }
  claim every seat: Size {
    every chunk: Size {
      if schedule.is_starving(seat)
          and schedule.needs(seat, chunk)
          and not schedule.is_resting(chunk) {
        schedule.starving_count(chunk) > 0
      }
    }
  }

  buffered_needs_are_wants(schedule)
}

proof fn backlog_counts_needs(schedule: Schedule, starving: BitSet, chunk: Size) {
  require every seat: Size {
    starving.has(seat) == schedule.wanters.is_starving(seat, schedule.backlog.seats)
  }

  claim (schedule.starving_count(chunk) > 0)
    == any seat: Size { starving.has(seat) and schedule.backlog.wants(seat, chunk) }
  claim if schedule.starving_count(chunk) > 0 {
    schedule.starving_count(chunk) == schedule.backlog.favored_count(chunk, starving)
      and schedule.needer_count(chunk) == schedule.backlog.wanter_count(chunk)
      and every seat: Size {
        schedule.needs(seat, chunk) == schedule.backlog.wants(seat, chunk)
      }
  }

  starving_bits_are_right(schedule)
  key = seats.words_of(starving)
  prove every seat: Size {
    (schedule.is_starving(seat) and schedule.needs(seat, chunk) and not schedule.is_resting(chunk))
      == (schedule.backlog.wants(seat, chunk) and seats.is_in(seat, key))
  }

  if schedule.starving_count(chunk) > 0 {
    prove schedule.starving_count(chunk) == schedule.backlog.favored_count(chunk, starving) by {
      count_same(
        range_list(0, seat_limit),
        seat => schedule.is_starving(seat) and schedule.needs(seat, chunk),
        seat => schedule.backlog.wants(seat, chunk) and seats.is_in(seat, starving.key()),
      )
    }
  }
}

proof fn backlog_ranks_for_starving(schedule: Schedule, starving: BitSet, wanted_by: Size?) {
  require every seat: Size {
    starving.has(seat) == schedule.wanters.is_starving(seat, schedule.backlog.seats)
  }

  claim every chunk: Size {
    schedule.is_choice(chunk, wanted_by)
      == schedule.backlog.is_candidate(chunk, starving, wanted_by)
  } by {
    backlog_counts_needs(schedule, starving, chunk)
  }

  claim every chunk: Size {
    if schedule.starving_count(chunk) > 0 {
      schedule.starving_count(chunk) == schedule.backlog.favored_count(chunk, starving)
        and schedule.needer_count(chunk) == schedule.backlog.wanter_count(chunk)
    }
  }
}
