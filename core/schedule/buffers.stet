// Finds a buffer to fill, and moves the searches that want its chunk to and from the backlog.

part of schedule

// Of the buffers that nobody is using or filling, this is the one that would be missed least.
inline fn Schedule.cheapest_buffer(self) -> Size? {
  claim if result is some(index) {
    index < @buffers.size and @is_idle(index)
  } else {
    not @has_idle_buffer()
  }

  claim if result is some(index) and @keeps_chunk(index) {
    every other in 0..@buffers.size { not @is_idle(other) or @keeps_chunk(other) }
  }

  var lowest: Size? = none, lowest_rank = (0, 0, 0)
  for index, buffer in @buffers {
    invariant if lowest is some(found) {
      found < index
        and @is_idle(found)
        and lowest_rank.0 >= 0
        and (lowest_rank.0 > 0) == @keeps_chunk(found)
    }

    invariant every other in 0..index {
      not @is_idle(other) or (lowest is not none and (lowest_rank.0 == 0 or @keeps_chunk(other)))
    }

    if not @is_idle(index) { continue }
    rank =
      (Int(@wanters.kept_for_count(index)), Int(@wanters.count(index)), Int(buffer.load_number))
    if lowest is none or rank < lowest_rank { (lowest, lowest_rank) = (index, rank) }
  }

  lowest
}

fn Schedule.is_idle(self, index: Size) -> Bool {
  claim result
    == (@buffers[index].contents is not :loading
      and every status in @statuses { not status.is_using(index) })

  @user_counts[index] == 0 and @buffers[index].contents is not :loading
}

// Moves the searches that want a buffer's chunk out of the backlog, and on to that buffer.
fn move_wanters(load: Placement, edit backlog: Backlog, edit wanters: Wanters) {
  proved require load.buffer < wanters.buffer_count
  claim wanters.buffer_count == old wanters.buffer_count
    and wanters.has_same_waiting(old wanters)
    and wanters.has_same_behind(old wanters)
  claim every seat: Size {
    every chunk: Size {
      backlog.wants(seat, chunk) == ((old backlog).wants(seat, chunk) and chunk != load.chunk)
    }
  }

  claim every seat: Size {
    every index: Size {
      wanters.wants(seat, index)
        == ((old wanters).wants(seat, index)
          or (index == load.buffer and (old backlog).wants(seat, load.chunk)))
    }
  }

  wanters.add_all(load.buffer, backlog.remove_chunk(load.chunk))
}

fn Schedule.reclaim(edit self, index: Size) {
  proved require index < @buffers.size
  claim @statuses == old @statuses
    and @user_counts == old @user_counts
    and @has_same_needs(old self)
  claim @buffers[index].contents is :empty and @has_same_buffers_except(index, old self)
  claim every seat: Size {
    every chunk: Size {
      if (old @backlog).wants(seat, chunk) { @backlog.wants(seat, chunk) }
    }
  }

  claim every seat: Size {
    @wanters.is_behind(seat)
      == ((old @wanters).is_behind(seat) or (old @wanters).wants(seat, index))
  }

  seats = @evict(index)
  spec evicted = self
  @wanters.fall_behind(seats)
  prove @has_same_needs(evicted)
}

// Stops offering a buffer's chunk, and returns the seats that still need it, for which it goes back
// in the backlog. Any searches that are using the buffer keep it until they're done.
fn Schedule.evict(edit self, index: Size) -> BitSet {
  proved require index < @buffers.size
  claim @statuses == old @statuses
    and @user_counts == old @user_counts
    and @has_same_needs(old self)
  claim @buffers[index].contents is :empty and @has_same_buffers_except(index, old self)
  claim every seat: Size {
    every chunk: Size {
      if (old @backlog).wants(seat, chunk) { @backlog.wants(seat, chunk) }
    }
  }

  claim @wanters.has_same_behind(old @wanters)
  claim every seat: Size { result.has(seat) == (old @wanters).wants(seat, index) }

  seats = @wanters.remove_all(index)
  @backlog.set_wanters(replace(edit @buffers[index], Buffer {}).chunk, seats)
  prove @has_same_needs(old self)
  seats
}
