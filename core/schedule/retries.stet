// The tries that chunks have used, and the ends of their rests.

part of schedule

pub fn Schedule.tries_used(self, chunk: Size) -> Size { @tries_used_by_chunk.get(chunk) else 0 }

// Has each chunk whose rest is over compete with the others again.
pub fn Schedule.end_rests(edit self, now: MonotonicTime) {
  claim @statuses == old @statuses and @buffers == old @buffers and @has_same_needs(old self)

  claim @has_only_ended_rests_by(now, old self) and @has_no_rest_over(now)

  while @end_rest(now) {}
}

// Returns false if no rest is over.
inline fn Schedule.end_rest(edit self, now: MonotonicTime) -> Bool {
  claim @has_same_needs(old self) and @has_only_ended_rests_by(now, old self)
  claim result or @has_no_rest_over(now)

  (chunk, seats) = @rests.end_one(now) else return false
  @backlog.set_wanters(chunk, seats)
  prove @has_same_needs(old self)
  true
}

pub fn Schedule.next_rest_end(self) -> MonotonicTime? {
  claim every chunk: Size {
    if @rest_end(chunk) is some(end) { result is some(first) and first <= end }
  }

  @rests.next_end()
}
