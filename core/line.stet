// The order of the searches that are past their limits. Each joins the line as its limit passes,
// which takes no work, since a place is only stored for one that has since been sent to the back.

// The lower of two places is nearer the front. A limit passes just after its time, so a search that
// was sent back at that time is ahead.
internal data Place { since: MonotonicTime, move_number: Int, seat: Size }

Place is Ordered

const never_moved = Int.max_value()

internal type Line {
  moved: List<Place?> = [],  // By seat.
  move_count: Size = 0,
}

internal fn Line.new() -> Line { Line {} }

// Returns the place that a waiting search has once its limit has passed.
internal fn Line.place_of(self, seat: Size, limit: MonotonicTime) -> Place {
  if seat < @moved.size and @moved[seat] is some(place) { return place }
  Place { since: limit, move_number: never_moved, seat }
}

// Moves the searches in these places to the back, where they keep their order.
internal fn Line.send_back(edit self, take places: List<Place>, now: MonotonicTime) {
  places.sort()
  for place in places {
    @moved.grow_to(place.seat + 1, none)
    @moved[place.seat] = Place { since: now, move_number: @move_count, seat: place.seat }
    @move_count += 1
  }
}

// Call this when a search begins a new wait.
internal fn Line.forget(edit self, seat: Size) {
  if seat < @moved.size { @moved[seat] = none }
}
