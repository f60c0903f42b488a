// Joins a search, which at once asks for its first chunk.
fn Schedule.join_and_ask(edit self, chunks: [Size]) -> Size {
  seat = @join(BitSet.of(chunks))
  @ask(seat)
  seat
}

// Carries out a whole load, and returns its chunk.
fn Schedule.load(edit self) -> Size? {
  load = try @start_load()
  _ = @finish_load(load.buffer)
  load.chunk
}

fn Schedule.chunk_in_use(self, seat: Size) -> Size? {
  if @status(seat) is :using(held) { held.chunk } else { none }
}

test "one read feeds every search that's waiting for it" {
  var schedule = Schedule.new(9, 1)
  seats = [schedule.join_and_ask([1, 5]), schedule.join_and_ask([5, 7])]
  expect schedule.load() == 5
  expect seats.all(seat => schedule.chunk_in_use(seat) == 5)
}

test "searches that aren't starving only break a tie" {
  var schedule = Schedule.new(9, 2)
  for _ in 0..3 { _ = schedule.join(BitSet.of([0, 4])) }
  _ = schedule.join_and_ask([0, 3, 4])
  _ = schedule.join_and_ask([3, 4])
  _ = schedule.join_and_ask([3, 4, 8])
  expect schedule.load() == 4
}

test "a buffer isn't refilled until its last user is done" {
  var schedule = Schedule.new(9, 1)
  first = schedule.join_and_ask([0, 1])
  second = schedule.join_and_ask([0, 1])
  expect schedule.load() == 0
  schedule.ask(first)
  expect schedule.load() is none
  schedule.ask(second)
  expect schedule.load() == 1
}

test "a late search gets what's still in the buffers, with no read" {
  var schedule = Schedule.new(9, 2)
  early = schedule.join_and_ask([6])
  expect schedule.load() == 6
  schedule.leave(early)
  late = schedule.join_and_ask([2, 6])
  expect schedule.chunk_in_use(late) == 6
}

test "a search for nothing finishes at once" {
  var schedule = Schedule.new(0, 1)
  seat = schedule.join_and_ask([])
  expect schedule.status(seat) == :finished and schedule.load() is none
}
