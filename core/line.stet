// The order of the searches that are past their limits. Each joins the line as its limit passes,
// which takes no work, since a place is only stored for one that has since been sent to the back.

// The lower of two places is nearer the front. A limit passes just after its time, so a search that
// was sent back at that time is ahead.
internal data Place { since: MonotonicTime, move_number: Int, seat: Size }

Place is Ordered

const never_moved = Int.max_value()

internal type Line {
  moved: List<Place?> = [],  // By seat.
  move_count: Size = 0,
}
  claim every seat: Size {
    if @last_move(seat) is some(place) { place.seat == seat and place.move_number < @move_count }
  }

internal fn Line.new() -> Line { Line {} }

// Returns the place that a waiting search has once its limit has passed.
internal fn Line.place_of(self, seat: Size, limit: MonotonicTime) -> Place {
  claim result.seat == seat

  if seat < @moved.size and @moved[seat] is some(place) { return place }
  Place { since: limit, move_number: never_moved, seat }
}

// Moves the searches in these places to the back, where they keep their order.
internal fn Line.send_back(edit self, take places: List<Place>, now: MonotonicTime) {
  proved require every a in places {
    every b in places { a.seat != b.seat or a == b }
  }

  claim @has_moved(old places, now, old self)

  places.sort()
  for done, place in places {
    invariant @has_moved(places[..done], now, old self)

    @moved.grow_to(place.seat + 1, none)
    @moved[place.seat] = Place { since: now, move_number: @move_count, seat: place.seat }
    @move_count += 1
  }
}

// Call this when a search begins a new wait.
internal fn Line.forget(edit self, seat: Size) {
  claim every other: Size {
    @last_move(other) == if other == seat { none } else { (old self).last_move(other) }
  }

  if seat < @moved.size { @moved[seat] = none }
}

// The claims above are written in these terms.

internal spec fn Line.last_move(self, seat: Size) -> Place? {
  if seat < @moved.size { @moved[seat] } else { none }
}

// Just the searches in these places have moved, in order, and after all that moved before.
internal spec fn Line.has_moved(self, places: [Place], now: MonotonicTime, before: Line) -> Bool {
  @move_count >= before.move_count
    and (every seat: Size {
      @last_move(seat) == before.last_move(seat) or any was in places { was.seat == seat }
    })
    and (every was in places {
      @last_move(was.seat) is some(place)
        and place.since == now
        and before.move_count <= place.move_number < @move_count
    })
    and every a in places {
      every b in places {
        if a < b and @last_move(a.seat) is some(first) and @last_move(b.seat) is some(second) {
          first.move_number < second.move_number
        }
      }
    }
}
