// Returns turns for this many searches, which have all slept and then been given a chunk.
fn lined_up(search_count: Size, turn_count: Size) -> Turns {
  var turns = Turns.new(turn_count)
  for seat in 0..search_count {
    turns.join(seat)
    turns.sleep(seat)
    expect turns.line_up(seat)
  }

  turns
}

fn Turns.start_all(edit self) -> List<Size> {
  var seats = List<Size>()
  while @next() is some(seat) { seats.push(seat) }
  seats
}

test "searches take turns in the order that they were given chunks" {
  var turns = lined_up(4, turn_count: 2)
  expect turns.start_all() == [0, 1]
  turns.arrive(1)
  turns.sleep(1)
  expect turns.line_up(1) and turns.start_all() == [2]
  turns.leave(0)
  turns.leave(2)
  expect turns.start_all() == [3, 1]
}

test "a search that doesn't take turns is woken at once" {
  var turns = lined_up(2, turn_count: 1)
  turns.join(2)
  expect not turns.line_up(2) and turns.start_all() == [0]
}

test "a search that leaves the line doesn't get a turn" {
  var turns = lined_up(3, turn_count: 2)
  turns.leave(0)
  expect turns.start_all() == [1, 2]
}

test "stalled turns are ended once, and don't count when they do end" {
  var turns = lined_up(6, turn_count: 2)
  expect turns.start_all() == [0, 1]
  turns.arrive(2)
  expect turns.start_all() == [3, 4]
  turns.sleep(0)
  turns.leave(1)
  expect turns.start_all() == []
}

test "searches stay in line during the loaders' turn, unless it stalls" {
  var turns = lined_up(3, turn_count: 2)
  turns.set_loaders_turn(true)
  expect turns.start_all() == []
  if each(false, true) { turns.arrive(2) } else { turns.set_loaders_turn(false) }
  expect turns.start_all() == [0, 1]
}

test "the turns are busy until all but the last few have ended" {
  var turns = lined_up(5, turn_count: 4)
  for seat in 0..5 {
    _ = turns.start_all()
    expect turns.is_busy() == (seat < 3)
    turns.sleep(seat)
  }
}
