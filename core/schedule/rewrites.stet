// What a rewrite does to its chunk.

part of schedule

// Forgets a chunk's copy, the tries that it has used, and its rest. Any read of it that's under
// way is outdated.
pub fn Schedule.mark_rewritten(edit self, chunk: Size) {
  claim @has_forgotten(chunk) and @has_set_tries(chunk, 0, old self)

  // No search gains or loses a chunk, and no other chunk is affected.
  claim @statuses == old @statuses and @has_same_needs(old self)
  claim @has_rewritten(chunk, old self)
  claim every other: Size {
    other == chunk or @rest_end(other) == (old self).rest_end(other)
  }

  @forget_tries_and_rest(chunk)
  @outdate(chunk)
}

fn Schedule.forget_tries_and_rest(edit self, chunk: Size) {
  claim @has_same_needs(old self) and @has_set_tries(chunk, 0, old self)
  claim every other: Size {
    @rest_end(other) == if other == chunk { none } else { (old self).rest_end(other) }
  }

  @tries_used_by_chunk.swap_remove(chunk)
  if @rests.remove_chunk(chunk) is some(seats) { @backlog.set_wanters(chunk, seats) }
  prove @has_same_needs(old self)
}

fn Schedule.outdate(edit self, chunk: Size) {
  claim @statuses == old @statuses
    and @has_same_needs(old self)
    and @has_none_newly_behind(old self)
  claim @has_rewritten(chunk, old self)

  found = @buffers.find_where(buffer => buffer.contents is not :empty and buffer.chunk == chunk)
  if found is some(index) {
    if @buffers[index].contents is :loading {
      @buffers[index].is_outdated = true
    } else {
      _ = @evict(index)
    }
  }

  @rewrites = proof_only(@rewrites.with_entry(chunk, @loads_started))
  prove @has_same_needs(old self)
}

// An outdated load has to be abandoned, however its read ends.
pub fn Schedule.is_outdated(self, index: Size) -> Bool { @buffers[index].is_outdated }
