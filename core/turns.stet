// Decides when a sleeping search that has been given a chunk is woken.
//
// Waking a thread costs as much as a hundred quick visits. If each load woke all of its searches at
// once, they would crowd the loaders off the cores, and each would wake for just one chunk. So
// quick searches take turns, a few at a time. One that's in line goes on collecting chunks, and
// then uses them all in one turn.
//
// When there's such a crowd, quick loaders take turns with it. They fill every buffer that they
// can, and then sleep until the line has nearly run out.
//
// A turn may stall, so whoever takes turns mustn't sleep for long without looking for work.

// More than this would only wait for the coordinator's lock, however many cores there are.
const default_turn_count = 6

// A search that's `outside` is woken as soon as it has a chunk, and doesn't hold anybody up.
type Place = outside | asleep | in_line | in_turn

pub type Turns {
  free_turns: Size,
  turn_count: Size,
  places: List<Place> = [],
  line: Deque<Size> = Deque(),
  is_loaders_turn: Bool = false,
}

pub fn Turns.new(turn_count: Size = default_turn_count) -> Turns {
  Turns { free_turns: turn_count, turn_count }
}

pub fn Turns.join(edit self, seat: Size) { @places.grow_to(seat + 1, :outside) }

// A search ends any turn that it had, and will wait in line once it has a chunk.
pub fn Turns.sleep(edit self, seat: Size) {
  @leave(seat)
  @places[seat] = :asleep
}

// A search gives up any turn or place in line, and takes no more turns until it calls `sleep`.
pub fn Turns.leave(edit self, seat: Size) {
  match replace(edit @places[seat], :outside) {
    :in_turn => @free_turns += 1
    :in_line => @line.retain(other => other != seat)
    :outside | :asleep => {}
  }
}

// A waiting search has been given a chunk. Returns false if it doesn't take turns, and so has to be
// woken at once.
pub fn Turns.line_up(edit self, seat: Size) -> Bool {
  if @places[seat] is not :asleep { return false }
  @places[seat] = :in_line
  @line.push_back(seat)
  true
}

// Starts a turn if one is free, and returns the search to wake for it.
pub fn Turns.next(edit self) -> Size? {
  if @free_turns == 0 or @is_loaders_turn { return none }
  seat = try @line.pop_front()
  @places[seat] = :in_turn
  @free_turns -= 1
  seat
}

// Searches stay in line for as long as it's the loaders' turn.
pub fn Turns.set_loaders_turn(edit self, is_loaders_turn: Bool) {
  @is_loaders_turn = is_loaders_turn
}

// Returns whether there are so many searches that some would have to wait for a turn.
pub fn Turns.is_crowd(self, search_count: Size) -> Bool { search_count > @turn_count }

// Returns whether enough turns are under way, or to come, for quick loaders to sleep on. They're
// woken a little before the last one ends, since that takes a while.
pub fn Turns.is_busy(self) -> Bool { @line.size + @turn_count - @free_turns > @turn_count / 2 }

// A search has woken, and found its chunk. If it was still in line, a turn has stalled.
pub fn Turns.arrive(edit self, seat: Size) {
  if @places[seat] is not :in_line { return }
  @leave(seat)
  @end_all()
}

// Ends the turns that are under way, so that one that has stalled doesn't hold up the rest.
pub fn Turns.end_all(edit self) {
  @is_loaders_turn = false
  @free_turns = @turn_count
  for edit place in @places {
    if place is :in_turn { place = :outside }
  }
}
