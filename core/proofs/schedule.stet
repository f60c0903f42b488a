// Lemmas that tie the schedule's books to the terms that its rules are written in.

part of schedule

spec fn Schedule.keeps_chunk(self, index: Size) -> Bool {
  any seat: Size { @wanters.is_kept_for(seat, index) }
}

spec fn Schedule.is_called_for(self, purpose: Purpose) -> Bool {
  match purpose {
    :overdue(seat) => @is_starving(seat)
    :starving => @has_starving()
    :running_low(seats) => not @has_starving()
      and any seat: Size { seats.has(seat) and @backlog.seats.has(seat) }
  }
}

// A starving search needs this chunk, and so does `wanted_by`, if that's a seat.
spec fn Schedule.is_choice(self, chunk: Size, wanted_by: Size?) -> Bool {
  @starving_count(chunk) > 0 and if wanted_by is some(seat) { @needs(seat, chunk) }
}

proof fn buffered_needs_are_wants(schedule: Schedule) {
  claim every index, buffer in schedule.buffers {
    every seat: Size {
      schedule.wanters.wants(seat, index)
        == (buffer.contents is not :empty and schedule.needs(seat, buffer.chunk))
    }
  }
}

proof fn starving_bits_are_right(schedule: Schedule) {
  claim every seat: Size {
    schedule.is_starving(seat) == schedule.wanters.is_starving(seat, schedule.backlog.seats)
  }

  claim every chunk: Size { schedule.starving_count(chunk) >= 0 }
  claim every seat: Size {
    every chunk: Size {
      if schedule.is_starving(seat) and schedule.needs(seat, chunk) {
        schedule.starving_count(chunk) > 0
      }
    }
  }

  buffered_needs_are_wants(schedule)
}

proof fn backlog_counts_needs(schedule: Schedule, starving: BitSet, chunk: Size) {
  require every seat: Size {
    starving.has(seat) == schedule.wanters.is_starving(seat, schedule.backlog.seats)
  }

  claim (schedule.starving_count(chunk) > 0)
    == any seat: Size { starving.has(seat) and schedule.backlog.wants(seat, chunk) }
  claim if schedule.starving_count(chunk) > 0 {
    schedule.starving_count(chunk) == schedule.backlog.favored_count(chunk, starving)
      and schedule.needer_count(chunk) == schedule.backlog.wanter_count(chunk)
      and every seat: Size {
        schedule.needs(seat, chunk) == schedule.backlog.wants(seat, chunk)
      }
  }

  starving_bits_are_right(schedule)
  key = seats.words_of(starving)
  prove every seat: Size {
    (schedule.is_starving(seat) and schedule.needs(seat, chunk))
      == (schedule.backlog.wants(seat, chunk) and seats.is_in(seat, key))
  }

  if schedule.starving_count(chunk) > 0 {
    prove schedule.starving_count(chunk) == schedule.backlog.favored_count(chunk, starving)
  }
}

proof fn backlog_ranks_for_starving(schedule: Schedule, starving: BitSet, wanted_by: Size?) {
  require every seat: Size {
    starving.has(seat) == schedule.wanters.is_starving(seat, schedule.backlog.seats)
  }

  claim every chunk: Size {
    schedule.is_choice(chunk, wanted_by)
      == schedule.backlog.is_candidate(chunk, starving, wanted_by)
  } by {
    backlog_counts_needs(schedule, starving, chunk)
  }

  claim every chunk: Size {
    if schedule.starving_count(chunk) > 0 {
      schedule.starving_count(chunk) == schedule.backlog.favored_count(chunk, starving)
        and schedule.needer_count(chunk) == schedule.backlog.wanter_count(chunk)
    }
  }
}
