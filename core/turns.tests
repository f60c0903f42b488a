// Returns turns for this many searches, which have all slept and then been given a chunk.
fn all_queued(search_count: Size, lane_count: Size) -> Turns {
  var turns = Turns.new(lane_count)
  for seat in 0..search_count {
    turns.join(seat)
    turns.sleep(seat)
    expect turns.enqueue(seat)
  }

  turns
}

test "the searches in a lane take turns in the order that they were given chunks" {
  var turns = all_queued(4, lane_count: 2)
  expect turns.start_all() == [0, 1]
  turns.arrive(1)
  expect turns.next_after(1) is none
  turns.sleep(1)
  expect turns.enqueue(1) and turns.next_after(1) == 3
  turns.leave(0)
  turns.leave(3)
  expect turns.start_all() == [2, 1]
}

test "a search that doesn't take turns is woken at once" {
  var turns = all_queued(2, lane_count: 1)
  turns.join(2)
  expect not turns.enqueue(2) and turns.start_all() == [0]
}

test "a search that leaves the queue doesn't get a turn" {
  var turns = all_queued(3, lane_count: 2)
  turns.leave(0)
  expect turns.start_all() == [2, 1]
}

test "stalled turns are ended once, and don't count when they do end" {
  var turns = all_queued(6, lane_count: 2)
  expect turns.start_all() == [0, 1]
  turns.arrive(2)
  expect turns.start_all() == [4, 3]
  turns.sleep(0)
  turns.leave(1)
  expect turns.start_all() == []
}

test "searches stay queued during the loaders' turn, unless it stalls" {
  var turns = all_queued(3, lane_count: 2)
  turns.set_loaders_turn(true)
  expect turns.start_all() == [] and turns.next_after(0) is none
  if each(false, true) { turns.arrive(2) } else { turns.set_loaders_turn(false) }
  expect turns.start_all() == [0, 1]
}

test "the turns are busy until they have all ended" {
  var turns = all_queued(5, lane_count: 4)
  for seat in 0..5 {
    _ = turns.start_all()
    expect turns.is_busy()
    turns.sleep(seat)
  }

  expect not turns.is_busy()
}
