// Chooses the next chunk to read, and the search that goes first.

part of schedule

// Whom a load is for, in order of priority.
type Purpose = overdue(Size) | starving | running_low(BitSet)

// The buffer that the next load will fill, and why.
type Plan { buffer: Size, purpose: Purpose }

pub fn Schedule.can_load(self, now: MonotonicTime) -> Bool {
  claim if @is_owed_a_load(now) { result }

  @plan(now) is not none
}

fn Schedule.choose_load(self, now: MonotonicTime) -> Placement? {
  claim if @is_owed_a_load(now) { result is not none }
  claim if result is some(load) {
    load.buffer < @buffers.size
      and @is_idle(load.buffer)
      and (@has_overdue(now) or @is_spare(load.buffer))
  }

  claim if result is some(load) {
    @is_right_choice(load.chunk, now) and @is_worth_reading(load.chunk)
  }

  claim if result is some(load) {
    any seat: Size { @backlog.wants(seat, load.chunk) }
  }

  Plan { buffer, purpose } = try @plan(now)
  Placement { chunk: @chunk_for(purpose), buffer }
}

// Dropping a chunk that a search needs costs a second read, so only an overdue search may do that.
fn Schedule.plan(self, now: MonotonicTime) -> Plan? {
  // An overdue search always gets the next idle buffer, unless another is ahead of it in line.
  claim if @has_overdue(now) and @has_idle_buffer() {
    result is some(plan) and plan.purpose is :overdue(seat) and @is_most_overdue(seat, now)
  }

  claim if result is some(plan) { plan.buffer < @buffers.size and @is_idle(plan.buffer) }

  // Nobody goes first before their limit.
  claim if result is some(plan) and plan.purpose is :overdue(seat) { @is_most_overdue(seat, now) }

  claim if @has_starving() and @has_spare_buffer() { result is not none }
  claim if result is some(plan) {
    @is_called_for(plan.purpose)
      and (plan.purpose is :overdue(_) or (@is_spare(plan.buffer) and not @has_overdue(now)))
  }

  proof starving_bits_are_right(self)
  proof buffered_needs_are_wants(self)
  buffer = try @cheapest_buffer()
  if @most_overdue(now) is some(seat) { return Plan { buffer, purpose: :overdue(seat) } }
  if @wanters.kept_for_count(buffer) > 0 { return none }
  if @wanters.has_starving(@backlog.seats) { return Plan { buffer, purpose: :starving } }
  low = @wanters.running_low(@backlog.seats, @read_ahead)
  if low.is_empty() { none } else { Plan { buffer, purpose: :running_low(low) } }
}

fn Schedule.chunk_for(self, purpose: Purpose) -> Size {
  proved require @is_called_for(purpose)
  claim @is_worth_reading(result) and any seat: Size { @backlog.wants(seat, result) }
  claim match purpose {
    :overdue(seat) => @is_best_for(seat, result)
    :starving => @is_best(result)
    :running_low(_) => true
  }

  proof starving_bits_are_right(self)
  chunk = match purpose {
    :overdue(seat) => @most_starved_for(wanted_by: seat)
    :starving => @most_starved_for(wanted_by: none)
    :running_low(seats) => @most_relevant_to(seats)
  }

  // So the panic below never happens.
  prove chunk is not none
  chunk else panic("a load is only planned for a search that has a chunk in the backlog")
}

fn Schedule.most_relevant_to(self, seats: BitSet) -> Size? {
  claim if result is some(chunk) {
    any seat: Size { @backlog.wants(seat, chunk) }
  } else {
    every seat: Size { not (seats.has(seat) and @backlog.seats.has(seat)) }
  }

  @backlog.most_relevant(seats)
}

fn Schedule.most_starved_for(self, wanted_by: Size?) -> Size? {
  claim if result is some(chunk) {
    @is_choice(chunk, wanted_by) and any seat: Size { @backlog.wants(seat, chunk) }
  }

  claim every other: Size {
    if @is_choice(other, wanted_by) { result is some(chunk) and not @outranks(other, chunk) }
  }

  starving = @wanters.starving(@backlog.seats)
  proof backlog_ranks_for_starving(self, starving, wanted_by)
  @backlog.most_relevant(starving, wanted_by)
}

// If this is false, no search is past its limit.
pub fn Schedule.may_have_overdue(self, now: MonotonicTime) -> Bool {
  claim result or not @has_overdue(now)

  now > @first_limit
}

// Returns the first search in line that's starving.
fn Schedule.most_overdue(self, now: MonotonicTime) -> Size? {
  claim if result is some(seat) { @is_most_overdue(seat, now) } else { not @has_overdue(now) }

  proof starving_bits_are_right(self)
  if not @may_have_overdue(now) { return none }

  var first: Place? = none
  for seat in @wanters.starving(@backlog.seats).iter() {
    invariant if first is some(found) {
      @is_overdue(found.seat, now) and @place(found.seat) == found
    }

    invariant every other: Size {
      if @is_overdue(other, now) and not _rest.has(other) {
        first is some(found) and not @is_ahead(other, found.seat)
      }
    }

    place = @place_in_line(seat, now) else continue
    if first is some(ahead) and ahead < place { continue }
    first = place
  }

  first?.seat
}

// Returns none unless the search is past its limit.
fn Schedule.place_in_line(self, seat: Size, now: MonotonicTime) -> Place? {
  claim result == if @is_past_limit(seat, now) { @place(seat) } else { none }

  if @statuses[seat] is :waiting(limit) and now > limit {
    @line.place_of(seat, limit)
  } else {
    none
  }
}

fn Schedule.earliest_limit(self) -> MonotonicTime? {
  claim every status in @statuses {
    if status is :waiting(limit) { result is some(earliest) and earliest <= limit }
  }

  var earliest: MonotonicTime? = none
  for status in @statuses {
    if status is :waiting(limit) { earliest = min(limit, earliest else limit) }
  }

  earliest
}
