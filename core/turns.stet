// Decides when a sleeping search that has been given a chunk is woken.
//
// Waking a thread costs as much as a hundred quick visits. If each load woke all of its searches at
// once, they would crowd the loaders off the cores, and each would wake for just one chunk. So
// quick searches take turns, a few at a time. One that's queued goes on collecting chunks, and
// then uses them all in one turn.
//
// Quick loaders take turns with a crowd of them. They fill every buffer that they can, and then
// sleep until the searches have had their turns.
//
// A turn may stall, so whoever takes turns mustn't sleep for long without looking for work.

// More turns at once would only wait for the coordinator's lock, however many cores there are.
const default_lane_count = 10

// Fewer searches than this do better to work while the loaders do.
pub const smallest_crowd = 5

// A search that's `outside` is woken as soon as it has a chunk, and doesn't hold anybody up.
pub type Phase = outside | asleep | queued | in_turn

// One search in each lane has a turn at a time, and wakes the next as it ends. The runtime sets
// memory aside for each pair of threads that wake each other, so searches keep to their own lanes.
type Lane { queue: Deque<Size> = Deque(), is_taken: Bool = false }

pub type Turns {
  lanes: List<Lane>,
  phases: List<Phase> = [],
  active_count: Size = 0,  // The searches that are queued, or in their turns.
  is_loaders_turn: Bool = false,
}
  claim @lanes.size > 0 and @active_count == @phases.count(phase => phase is :queued | :in_turn)
  claim @queues_match_phases()
  claim @lanes_match_turns()

pub fn Turns.new(lane_count: Size = default_lane_count) -> Turns {
  require lane_count > 0
  claim every seat: Size { result.phase_of(seat) is :outside }

  Turns { lanes: List.filled(lane_count, Lane {}) }
}

pub fn Turns.join(edit self, seat: Size) {
  claim every other: Size { @phase_of(other) == (old self).phase_of(other) }

  @phases.grow_to(seat + 1, :outside)
}

fn Turns.lane_of(self, seat: Size) -> Size { seat % @lanes.size }

// A search ends any turn that it had, and will be queued once it has a chunk.
pub fn Turns.sleep(edit self, seat: Size) {
  claim @phase_of(seat) is :asleep and @is_same_except(seat, old self)

  @leave(seat)
  @phases[seat] = :asleep
}

// A search gives up any turn, leaves any queue, and takes no more turns until it calls `sleep`.
pub fn Turns.leave(edit self, seat: Size) {
  claim @phase_of(seat) is :outside and @is_same_except(seat, old self)

  lane = @lane_of(seat)
  match replace(edit @phases[seat], :outside) {
    :in_turn => @lanes[lane].is_taken = false
    :queued => @lanes[lane].queue.retain(other => other != seat)
    :outside | :asleep => return
  }

  @active_count -= 1
}

// A waiting search has been given a chunk. Returns false if it doesn't take turns, and so has to be
// woken at once.
pub fn Turns.enqueue(edit self, seat: Size) -> Bool {
  claim result == ((old self).phase_of(seat) is :asleep) and @is_same_except(seat, old self)
  claim @phase_of(seat) == if result { :queued } else { (old self).phase_of(seat) }

  if @phases[seat] is not :asleep { return false }
  lane = @lane_of(seat)
  @phases[seat] = :queued
  @lanes[lane].queue.push_back(seat)
  @active_count += 1
  true
}

// Starts a turn if this seat's lane is free, and returns the search to wake for it.
pub fn Turns.next_after(edit self, seat: Size) -> Size? {
  claim if result is some(next) {
    @has_started(next, old self) and @is_same_except(next, old self)
  } else {
    identical(@phases, old @phases)
  }

  claim @is_moving(seat) and @is_loaders_turn == old @is_loaders_turn

  if @is_loaders_turn { return none }
  edit lane = @lanes[@lane_of(seat)]
  if lane.is_taken { return none }
  next = try lane.queue.pop_front()
  lane.is_taken = true
  @phases[next] = :in_turn
  next
}

// Starts a turn in each lane that's free, and returns the searches to wake.
pub fn Turns.start_all(edit self) -> List<Size> {
  // Just those that are returned leave their queues, so none is passed over without a wake.
  claim every seat: Size {
    if result.has(seat) {
      @has_started(seat, old self)
    } else {
      @phase_of(seat) == (old self).phase_of(seat)
    }
  }

  claim every lane in 0..@lanes.size { @is_moving(lane) }

  var seats = List<Size>()
  if @is_loaders_turn { return seats }
  for lane in 0..@lanes.size {
    if @next_after(lane) is some(seat) { seats.push(seat) }
  }

  seats
}

// Searches stay queued for as long as it's the loaders' turn.
pub fn Turns.set_loaders_turn(edit self, is_loaders_turn: Bool) {
  claim every seat: Size { @phase_of(seat) == (old self).phase_of(seat) }

  @is_loaders_turn = is_loaders_turn
}

// Returns whether any search is queued, or in its turn.
pub fn Turns.is_busy(self) -> Bool {
  claim result == any phase in @phases { phase is :queued | :in_turn }

  @active_count > 0
}

// A search has woken, and found its chunk. If it was still queued, a turn has stalled.
pub fn Turns.arrive(edit self, seat: Size) {
  claim @phase_of(seat) is not :queued
  claim every other: Size { other == seat or @at_most_ends_turn(other, old self) }
  claim if (old self).phase_of(seat) is :queued { @is_clear() }

  if @phases[seat] is not :queued { return }
  @leave(seat)
  @end_all()
}

// Ends the turns that are under way, so that one that has stalled doesn't hold up the rest.
pub fn Turns.end_all(edit self) {
  claim @is_clear() and every seat: Size { @at_most_ends_turn(seat, old self) }

  @is_loaders_turn = false
  for seat in 0..@phases.size {
    invariant every other: Size {
      @at_most_ends_turn(other, old self) and (other >= seat or @phase_of(other) is not :in_turn)
    }

    if @phases[seat] is :in_turn { @leave(seat) }
  }
}

// The claims above are written in these terms.

pub spec fn Turns.phase_of(self, seat: Size) -> Phase {
  if seat < @phases.size { @phases[seat] } else { :outside }
}

// Each search that's queued is in its own lane's queue just once, and no other is in any.
spec fn Turns.queues_match_phases(self) -> Bool {
  @lanes.size > 0 and every index, lane in @lanes {
    every seat: Size {
      lane.queue.items().count_of(seat)
        == Int(@phase_of(seat) is :queued and seat % @lanes.size == index)
    }
  }
}

// A lane is taken just while one of its searches has a turn, so it's never left blocked.
spec fn Turns.lanes_match_turns(self) -> Bool {
  @lanes.size > 0
    and (every index, lane in @lanes {
      lane.is_taken == any seat: Size { @has_turn(seat, index) }
    })
    and every seat: Size {
      every other: Size {
        if @phase_of(seat) is :in_turn and @has_turn(other, seat) { other == seat }
      }
    }
}

// This search has the turn in the other's lane.
spec fn Turns.has_turn(self, seat: Size, other: Size) -> Bool {
  @phase_of(seat) is :in_turn and @shares_lane(seat, other)
}

spec fn Turns.shares_lane(self, seat: Size, other: Size) -> Bool {
  @lanes.size > 0 and seat % @lanes.size == other % @lanes.size
}

// If anybody is in this seat's queue, then a search in that lane has a turn, or the loaders do.
pub spec fn Turns.is_moving(self, seat: Size) -> Bool {
  @is_loaders_turn or (any other: Size { @has_turn(other, seat) }) or every other: Size {
    not (@phase_of(other) is :queued and @shares_lane(other, seat))
  }
}

// No turn holds anybody up.
spec fn Turns.is_clear(self) -> Bool {
  not @is_loaders_turn and every seat: Size { @phase_of(seat) is not :in_turn }
}

pub spec fn Turns.has_started(self, seat: Size, before: Turns) -> Bool {
  before.phase_of(seat) is :queued and @phase_of(seat) is :in_turn
}

// All that may have changed is that its turn has been ended.
spec fn Turns.at_most_ends_turn(self, seat: Size, before: Turns) -> Bool {
  @phase_of(seat) == before.phase_of(seat)
    or (before.phase_of(seat) is :in_turn and @phase_of(seat) is :outside)
}

spec fn Turns.is_same_except(self, seat: Size, before: Turns) -> Bool {
  @is_loaders_turn == before.is_loaders_turn
    and @lanes.size == before.lanes.size
    and @phases.size == before.phases.size
    and every other: Size { other == seat or @phase_of(other) == before.phase_of(other) }
}
