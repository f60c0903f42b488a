// Decides when a sleeping search that has been given a chunk is woken.
//
// Waking a thread costs as much as a hundred quick visits. If each load woke all of its searches at
// once, they would crowd the loaders off the cores, and each would wake for just one chunk. So
// quick searches take turns, a few at a time. One that's in line goes on collecting chunks, and
// then uses them all in one turn.
//
// Quick loaders take turns with a crowd of them. They fill every buffer that they can, and then
// sleep until the searches have had their turns.
//
// A turn may stall, so whoever takes turns mustn't sleep for long without looking for work.

// More turns at once would only wait for the coordinator's lock, however many cores there are.
const default_lane_count = 10

// Fewer searches than this do better to work while the loaders do.
pub const smallest_crowd = 5

// A search that's `outside` is woken as soon as it has a chunk, and doesn't hold anybody up.
type Place = outside | asleep | in_line | in_turn

// One search in each lane has a turn at a time, and wakes the next as it ends. The runtime sets
// memory aside for each pair of threads that wake each other, so searches keep to their own lanes.
type Lane { line: Deque<Size> = Deque(), is_taken: Bool = false }

pub type Turns {
  lanes: List<Lane>,
  places: List<Place> = [],
  active_count: Size = 0,  // The searches that are in line, or in their turns.
  is_loaders_turn: Bool = false,
}

pub fn Turns.new(lane_count: Size = default_lane_count) -> Turns {
  Turns { lanes: List.filled(lane_count, Lane {}) }
}

pub fn Turns.join(edit self, seat: Size) { @places.grow_to(seat + 1, :outside) }

fn Turns.lane_of(self, seat: Size) -> edit Lane { @lanes[seat % @lanes.size] }

// A search ends any turn that it had, and will wait in line once it has a chunk.
pub fn Turns.sleep(edit self, seat: Size) {
  @leave(seat)
  @places[seat] = :asleep
}

// A search gives up any turn or place in line, and takes no more turns until it calls `sleep`.
pub fn Turns.leave(edit self, seat: Size) {
  match replace(edit @places[seat], :outside) {
    :in_turn => @lane_of(seat).is_taken = false
    :in_line => @lane_of(seat).line.retain(other => other != seat)
    :outside | :asleep => return
  }

  @active_count -= 1
}

// A waiting search has been given a chunk. Returns false if it doesn't take turns, and so has to be
// woken at once.
pub fn Turns.line_up(edit self, seat: Size) -> Bool {
  if @places[seat] is not :asleep { return false }
  @places[seat] = :in_line
  @lane_of(seat).line.push_back(seat)
  @active_count += 1
  true
}

// Starts a turn if this seat's lane is free, and returns the search to wake for it.
pub fn Turns.next_after(edit self, seat: Size) -> Size? {
  if @is_loaders_turn { return none }
  edit lane = @lane_of(seat)
  if lane.is_taken { return none }
  next = try lane.line.pop_front()
  lane.is_taken = true
  @places[next] = :in_turn
  next
}

// Starts a turn in each lane that's free, and returns the searches to wake.
pub fn Turns.start_all(edit self) -> List<Size> {
  var seats = List<Size>()
  if @is_loaders_turn { return seats }
  for lane in 0..@lanes.size {
    if @next_after(lane) is some(seat) { seats.push(seat) }
  }

  seats
}

// Searches stay in line for as long as it's the loaders' turn.
pub fn Turns.set_loaders_turn(edit self, is_loaders_turn: Bool) {
  @is_loaders_turn = is_loaders_turn
}

// Returns whether any search is in line, or in its turn.
pub fn Turns.is_busy(self) -> Bool { @active_count > 0 }

// A search has woken, and found its chunk. If it was still in line, a turn has stalled.
pub fn Turns.arrive(edit self, seat: Size) {
  if @places[seat] is not :in_line { return }
  @leave(seat)
  @end_all()
}

// Ends the turns that are under way, so that one that has stalled doesn't hold up the rest.
pub fn Turns.end_all(edit self) {
  @is_loaders_turn = false
  for seat in 0..@places.size {
    if @places[seat] is :in_turn { @leave(seat) }
  }
}
