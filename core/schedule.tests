fn at(time: Duration) -> MonotonicTime { MonotonicTime.distant_past() + time }

// Joins a search, which at once asks for its first chunk.
fn Schedule.join_and_ask(edit self, chunks: [Size], limit: Duration = 1h) -> Size {
  seat = @join(BitSet.of(chunks), at(0s))
  @ask(seat, at(limit))
  seat
}

// Carries out a whole load, and returns its chunk.
fn Schedule.load(edit self, now: Duration = 0s) -> Size? {
  load = try @start_load(at(now))
  _ = @finish_load(load.buffer)
  load.chunk
}

fn Schedule.chunk_in_use(self, seat: Size) -> Size? {
  if @status(seat) is :using(held) { held.chunk } else { none }
}

test "one read feeds every search that's waiting for it" {
  var schedule = Schedule.new(9, 1)
  seats = [schedule.join_and_ask([1, 5]), schedule.join_and_ask([5, 7])]
  expect schedule.load() == 5
  expect seats.all(seat => schedule.chunk_in_use(seat) == 5)
}

test "searches that aren't starving only break a tie" {
  var schedule = Schedule.new(9, 2)
  for _ in 0..3 { _ = schedule.join(BitSet.of([0, 4]), at(0s)) }
  _ = schedule.join_and_ask([0, 3, 4])
  _ = schedule.join_and_ask([3, 4])
  _ = schedule.join_and_ask([3, 4, 8])
  expect schedule.load() == 4
}

test "a buffer isn't refilled until its last user is done" {
  var schedule = Schedule.new(9, 1)
  first = schedule.join_and_ask([0, 1])
  second = schedule.join_and_ask([0, 1])
  expect schedule.load() == 0
  schedule.ask(first, at(1h))
  expect schedule.load() is none
  schedule.ask(second, at(1h))
  expect schedule.load() == 1
}

test "a late search gets what's still in the buffers, with no read" {
  var schedule = Schedule.new(9, 2)
  early = schedule.join_and_ask([6])
  expect schedule.load() == 6
  schedule.leave(early)
  late = schedule.join_and_ask([2, 6])
  expect schedule.chunk_in_use(late) == 6
}

test "a search for nothing finishes at once" {
  var schedule = Schedule.new(0, 1)
  seat = schedule.join_and_ask([])
  expect schedule.status(seat) == :finished and schedule.load() is none
}

test "a search goes first once it's past its limit, and not before" {
  var schedule = Schedule.new(9, 1)
  for _ in 0..3 { _ = schedule.join_and_ask([1]) }
  _ = schedule.join_and_ask([7], limit: 5s)
  (now, chunk) = each((0s, 1), (5s, 1), (5s + 1us, 7))
  expect schedule.load(now) == chunk
}

test "overdue searches go in the order that their limits passed, with one load each" {
  var schedule = Schedule.new(9, 3)
  _ = schedule.join_and_ask([1, 2], limit: 3s)
  _ = schedule.join_and_ask([3, 4], limit: 1s)
  _ = schedule.join_and_ask([5, 6], limit: 2s)
  for chunk in [3, 5, 1] { expect schedule.start_load(at(9s))?.chunk == chunk }
}

test "an overdue search's load feeds as many others as it can" {
  var schedule = Schedule.new(9, 1)
  _ = schedule.join_and_ask([1, 2], limit: 1s)
  _ = schedule.join_and_ask([2, 3])
  for _ in 0..2 { _ = schedule.join_and_ask([3]) }
  expect schedule.load(2s) == 2
}

test "a stalled search costs another one wait, and still gets its chunks afterward" {
  var schedule = Schedule.new(9, 1)
  stalled = schedule.join(BitSet.of([0, 1, 2]), at(0s))
  fast = schedule.join_and_ask([0, 1, 2])
  expect schedule.load() == 0

  schedule.ask(fast, at(1s))
  expect schedule.load(1s) is none and schedule.load(2s) == 1
  schedule.ask(fast, at(3s))
  expect schedule.load(2s) == 2
  schedule.leave(fast)

  for chunk in [2, 0, 1] {
    schedule.ask(stalled, at(1h))
    _ = schedule.load(2s)
    expect schedule.chunk_in_use(stalled) == chunk
  }
}

test "loaders read ahead for a busy search, up to the number that's set" {
  var schedule = Schedule.new(9, 5, read_ahead: 2)
  seat = schedule.join_and_ask([0, 1, 2, 3, 4])
  for chunk in [0, 1, 2] { expect schedule.load() == chunk }
  expect schedule.load() is none
  schedule.ask(seat, at(1h))
  expect schedule.chunk_in_use(seat) == 1 and schedule.load() == 3
}

test "one starving search comes before reading ahead for many" {
  var schedule = Schedule.new(9, 2, read_ahead: 2)
  for _ in 0..3 { _ = schedule.join(BitSet.of([0]), at(0s)) }
  _ = schedule.join_and_ask([8])
  expect schedule.load() == 8 and schedule.load() == 0
}

test "a rewritten chunk's buffer isn't refilled until its user is done" {
  var schedule = Schedule.new(9, 1)
  early = schedule.join_and_ask([6])
  expect schedule.load() == 6
  schedule.mark_rewritten(6)
  late = schedule.join_and_ask([6])
  expect schedule.chunk_in_use(early) == 6 and schedule.chunk_in_use(late) is none
  expect schedule.load() is none
  schedule.ask(early, at(1h))
  expect schedule.status(early) == :finished
  expect schedule.load() == 6 and schedule.chunk_in_use(late) == 6
}
