// Decides which chunk is read into which buffer, and which search gets it when. It only keeps the
// books: the chunks' data, the threads and the clock are its caller's.

part proofs/schedule

import bitset { BitSet }
import masks { clear_first_set_bit, first_set_bit }
import ./backlog { Backlog }
import ./line { Line, Place }
import ./rests { Rests }
import ./seats { seat_limit }
import ./wanters { Wanters }

// A chunk, and the buffer that it's in or is being read into.
pub data Placement { chunk: Size, buffer: Size }

// What the search in a seat is doing. One that's waiting reaches its limit at the given time.
pub type Status = vacant | between_chunks | waiting(MonotonicTime) | using(Placement) | finished

type Contents = empty | loading | ready

type Buffer {
  contents: Contents = :empty,
  chunk: Size = 0,
  load_number: Size = 0,      // The higher this is, the more recently the chunk was read.
  is_outdated: Bool = false,  // The chunk is being read, and was rewritten after that began.
}

// Whom a load is for, in order of priority.
type Purpose = overdue(Size) | starving | running_low(BitSet)

// The buffer that the next load will fill, and why.
type Plan { buffer: Size, purpose: Purpose }

// Each chunk that a search still needs is in just one of `backlog`, `wanters` and `rests`.
pub type Schedule {
  backlog: Backlog,
  wanters: Wanters,
  buffers: List<Buffer>,

  // These change at every delivery, so they're kept apart from the rest of each buffer.
  user_counts: List<u32>,

  read_ahead: Size,
  statuses: List<Status> = [],
  loads_started: Size = 0,

  // No waiting search has an earlier limit than this, so until then none has to be looked at.
  first_limit: MonotonicTime = MonotonicTime.distant_past(),

  line: Line = Line.new(),
  rests: Rests = Rests.new(),

  // A chunk that has used no tries has no entry.
  tries_used_by_chunk: Map<Size, Size> = Map(),

  // How many loads had started when each chunk was last rewritten.
  rewrites: ProofOnly<SpecMap<Size, Size>> = proof_only(SpecMap()),
}
  claim @wanters.buffer_count == @buffers.size
  claim @protects_users()
  claim @knows_who_waits()
  claim places_chunks_once(@backlog, @wanters, @buffers)
  claim sets_resting_chunks_apart(@backlog, @rests, @buffers)
  claim @statuses_match_needs()
  claim every pub method except [join, turn_away, start_load] { @has_none_newly_behind(old self) }

  // Only a read that comes to nothing changes the order of two searches that go on waiting.
  claim every pub method except [ask, abandon_load, rest_load, fail_load] {
    every seat: Size { @keeps_place(seat, old self) }
  }

  // Only the end of a read changes a chunk's count, and only time ends its rest, but both are
  // forgotten when it's rewritten, or as soon as no search needs it.
  claim @only_counts_needed_chunks()
  claim every pub method except [finish_load, rest_load, fail_load, mark_rewritten] {
    every chunk: Size { @keeps_tries(chunk, old self) }
  }
  claim every pub method except [rest_load, end_rests, mark_rewritten] {
    every chunk: Size { @keeps_needed_rest(chunk, old self) }
  }

  // A search is only given a chunk that's ready, and none is ready whose read began before its last
  // rewrite.
  claim offers_nothing_outdated(@buffers, @rewrites, @loads_started)
  claim every pub method except [mark_rewritten] { @has_same_rewrites(old self) }

// While nobody is starving, spare buffers are filled until each search has `read_ahead` chunks.
pub fn Schedule.new(chunk_count: Size, buffer_count: Size, read_ahead: Size = 0) -> Schedule {
  claim every seat: Size { result.status_of(seat) is :vacant }
  claim result.buffer_count() == buffer_count
    and every held: Placement { not result.is_ready(held) }

  Schedule {
    backlog: Backlog.new(chunk_count),
    wanters: Wanters.new(buffer_count),
    buffers: List.filled(buffer_count, Buffer {}),
    user_counts: List.filled(buffer_count, 0),
    read_ahead,
  }
}

pub fn Schedule.status(self, seat: Size) -> Status { @statuses[seat] }

// Adds a search, and returns its seat. Its chunks have to be in the catalog.
pub fn Schedule.join(edit self, chunks: BitSet, now: MonotonicTime) -> Size {
  claim (old self).status_of(result) is :vacant and @status_of(result) is :between_chunks
  claim every chunk: Size { @needs(result, chunk) == chunks.has(chunk) }
  claim @is_same_except(result, old self)
  claim @only_empties_buffers(old self)
  claim (old self).has_overdue(now)
    or (@buffers == old @buffers and @has_none_newly_behind(old self))

  // Newcomers can't keep an overdue search from a buffer, however late its loader is. One only
  // finds a chunk ready if a buffer is left that nothing but a load can take.
  claim if (old self).has_overdue(now) and @has_ready(result) { @has_unwanted_buffer() }

  if @most_overdue(now) is not none { @make_way(chunks) }
  spec before = self
  seat = @add_search(chunks)

  // The newcomer only wants chunks that it asked for, and isn't yet using a buffer.
  proof buffered_needs_are_wants(self)
  prove if before.offers_none_of(chunks) { not @has_ready(seat) }
  prove every index in 0..@buffers.size { @is_idle(index) == before.is_idle(index) }
  seat
}

// Does all that would last of a `join` and then a `leave`, without indexing the chunks.
pub fn Schedule.turn_away(edit self, chunks: BitSet, now: MonotonicTime) {
  claim @statuses == old @statuses and @has_same_needs(old self) and @only_empties_buffers(old self)
  claim (old self).has_overdue(now) or identical(self, old self)

  if @most_overdue(now) is not none { @make_way(chunks) }
}

// Keeps a newcomer that wants these chunks out of an overdue search's way. The buffer that a loader
// would take is emptied at once, since the newcomer may get to it first.
fn Schedule.make_way(edit self, chunks: BitSet) {
  claim @statuses == old @statuses and @has_same_needs(old self) and @only_empties_buffers(old self)
  claim (any index in 0..@buffers.size { @is_idle(index) and @buffers[index].contents is :empty })
    or @offers_none_of(chunks)

  index = @cheapest_buffer() else return @withdraw(chunks)
  if @buffers[index].contents is :ready { @reclaim(index) }
}

// Stops offering any of these chunks that are ready.
fn Schedule.withdraw(edit self, chunks: BitSet) {
  claim @statuses == old @statuses and @has_same_needs(old self) and @only_empties_buffers(old self)
  claim @offers_none_of(chunks)

  for index in 0..@buffers.size {
    if @buffers[index].contents is :ready and chunks.has(@buffers[index].chunk) { @reclaim(index) }
  }
}

fn Schedule.add_search(edit self, chunks: BitSet) -> Size {
  claim (old self).status_of(result) is :vacant and @status_of(result) is :between_chunks
  claim every chunk: Size { @needs(result, chunk) == chunks.has(chunk) }
  claim @is_same_except(result, old self)
    and @buffers == old @buffers
    and @has_none_newly_behind(old self)

  seat = @statuses.find(:vacant) else @statuses.size
  prove @status_of(seat) is :vacant and not @has_needs(seat)
  prove every index, buffer in @buffers {
    if @wanters.wants(seat, index) { @needs(seat, buffer.chunk) }
  }

  @statuses.grow_to(seat + 1, :vacant)
  @statuses[seat] = :between_chunks
  @wanters.make_room_for(seat)
  @backlog.add_search(seat, chunks)
  resting = @rests.add_search(seat, chunks)
  spec with_all = @backlog
  for done, moved in resting {
    invariant every other: Size {
      every chunk: Size {
        @backlog.wants(other, chunk)
          == (with_all.wants(other, chunk) and not resting[..done].has(chunk))
      }
    }

    _ = @backlog.remove_chunk(moved)
  }

  for index, buffer in @buffers {
    invariant @wanters.buffer_count == @buffers.size
      and @wanters.has_same_waiting(old @wanters)
      and @wanters.has_same_behind(old @wanters)
    invariant every other: Size {
      every at: Size {
        @wanters.wants(other, at)
          == if other == seat {
            at < index and @buffers[at].contents is not :empty and chunks.has(@buffers[at].chunk)
          } else {
            (old @wanters).wants(other, at)
          }
      }
    }

    invariant every other: Size {
      every chunk: Size {
        @backlog.wants(other, chunk)
          == if other == seat {
            chunks.has(chunk)
              and not @is_resting(chunk)
              and not any at in 0..index { @buffers[at].has(chunk) }
          } else {
            (old @backlog).wants(other, chunk)
          }
      }
    }

    if buffer.contents is not :empty and chunks.has(buffer.chunk) {
      move_wanters(Placement { chunk: buffer.chunk, buffer: index }, edit @backlog, edit @wanters)
    }
  }

  prove every other: Size {
    other == seat or @has_needs(other) == (old self).has_needs(other)
  }

  seat
}

// The search is done with any chunk that it was using, and asks for another. Its status then says
// whether it has one. If it's still waiting after `limit`, it joins the line to go first.
pub fn Schedule.ask(edit self, seat: Size, limit: MonotonicTime) {
  claim @is_same_except(seat, old self) and @buffers == old @buffers
  claim match @status_of(seat) {
    :using(held) => @has_given(held, seat, old self)
    :waiting(until) => until == limit and @has_same_needs(old self)
    :finished => every chunk: Size { not (old self).needs(seat, chunk) }
    :vacant | :between_chunks => false
  }

  claim if @status_of(seat) is :using(_) { (old self).has_ready(seat) }

  // It will join the line as its limit passes, wherever it was in an earlier wait.
  claim if @place(seat) is some(place) { place.since == limit }
  claim every other: Size { other == seat or @keeps_place(other, old self) }

  if @take_ready(seat) is none { @wait(seat, limit) }
}

// This is the first half of `ask`, which needs no clock. If it returns none, call `ask` next.
pub fn Schedule.take_ready(edit self, seat: Size) -> Placement? {
  require @statuses[seat] is not :waiting(_)
  claim @is_same_except(seat, old self) and @buffers == old @buffers
  claim if result is some(held) {
    @has_given(held, seat, old self) and (old self).has_ready(seat)
  } else {
    not @has_ready(seat)
      and @has_same_needs(old self)
      and @status_of(seat) is not :waiting(_) | :using(_)
  }

  @stop_using(seat)
  @give(try @ready_buffer_for(seat), seat)
}

inline fn Schedule.give(edit self, index: Size, seat: Size) -> Placement {
  proved require @is_ready_for(seat, index) and not @is_waiting(seat)
  claim @has_none_newly_behind(old self)
  claim @has_given(result, seat, old self)
    and @is_same_except(seat, old self)
    and @buffers == old @buffers

  held = Placement { chunk: @buffers[index].chunk, buffer: index }
  hand_over(held, seat, edit @statuses, edit @user_counts, edit @wanters)
  prove every other: Size {
    every chunk: Size {
      @needs(other, chunk)
        == ((old self).needs(other, chunk) and (other != seat or chunk != held.chunk))
    }
  }

  held
}

fn Schedule.wait(edit self, seat: Size, limit: MonotonicTime) {
  proved require seat < @statuses.size
    and @statuses[seat] is not :waiting(_) | :using(_)
    and not @has_ready(seat)
  claim @has_none_newly_behind(old self)
  claim @is_same_except(seat, old self) and @buffers == old @buffers and @has_same_needs(old self)
  claim @status_of(seat) == if @has_needs(seat) { :waiting(limit) } else { :finished }
  claim if @place(seat) is some(place) { place.since == limit }
  claim every other: Size { other == seat or @keeps_place(other, old self) }

  if not needs_any(seat, @backlog, @wanters, @rests) {
    @statuses[seat] = :finished
    return
  }

  @statuses[seat] = :waiting(limit)
  @wanters.start_waiting(seat)
  @line.forget(seat)
  if limit < @first_limit { @first_limit = limit }

  // So each chunk that has used a try is still needed.
  prove @has_same_needs(old self)
}

inline fn needs_any(seat: Size, backlog: Backlog, wanters: Wanters, rests: Rests) -> Bool {
  claim result == wants_any(seat, backlog, wanters, rests)

  backlog.seats.has(seat) or wanters.has_chunk_for(seat) or rests.has_chunk_for(seat)
}

// Frees a search's seat, whether or not it has finished.
pub fn Schedule.leave(edit self, seat: Size) {
  claim @status_of(seat) is :vacant and @is_same_except(seat, old self) and @buffers == old @buffers

  @stop_using(seat)
  @drop_needs(seat)
  @statuses[seat] = :vacant
}

pub fn Schedule.can_load(self, now: MonotonicTime) -> Bool {
  claim if @is_owed_a_load(now) { result }

  @plan(now) is not none
}

// If this is false, no search is past its limit.
pub fn Schedule.may_have_overdue(self, now: MonotonicTime) -> Bool {
  claim result or not @has_overdue(now)

  now > @first_limit
}

// Chooses a chunk to read and reserves a buffer for it, or returns none if loaders have to wait.
pub fn Schedule.start_load(edit self, now: MonotonicTime) -> Placement? {
  // No chunk is replaced while it's in use, and no two loads fill the same buffer.
  claim if result is some(load) {
    every status in old @statuses { not status.is_using(load.buffer) }
  }

  claim if result is some(load) {
    (old @buffers)[load.buffer].contents is not :loading
      and @buffers[load.buffer].contents is :loading
  }

  // An overdue search isn't left waiting while a buffer is idle, nor a starving one while a buffer
  // is spare.
  claim if (old self).has_overdue(now) and (old self).has_idle_buffer() { result is not none }
  claim if (old self).has_starving() and (old self).has_spare_buffer() { result is not none }
  claim if result is none { not @is_owed_a_load(now) }

  // The chunk is the one that the most starving searches want, unless one is overdue.
  claim if result is some(load) { (old self).is_right_choice(load.chunk, now) }

  // No read is made for nobody, or of a chunk that's resting, in a buffer or on its way.
  claim if result is some(load) { (old self).is_worth_reading(load.chunk) }

  // Unless a search is overdue, no chunk is dropped that's being kept, and nobody falls behind.
  claim if not (old self).has_overdue(now) and result is some(load) {
    (old self).is_spare(load.buffer)
  }

  claim (old self).has_overdue(now) or @has_none_newly_behind(old self)

  // No search gains or loses a chunk, and no other buffer changes.
  claim @statuses == old @statuses and @has_same_needs(old self)
  claim if result is some(load) {
    @is_loading(load)
      and not @is_outdated_load(load)
      and @has_same_buffers_except(load.buffer, old self)
  } else {
    @buffers == old @buffers
  }

  chosen = @choose_load(now)
  if @may_have_overdue(now) { @first_limit = @earliest_limit() else now }
  load = try chosen
  proof buffered_needs_are_wants(self)
  @reclaim(load.buffer)
  @reserve(load)
  load
}

fn Schedule.choose_load(self, now: MonotonicTime) -> Placement? {
  claim if @is_owed_a_load(now) { result is not none }
  claim if result is some(load) {
    load.buffer < @buffers.size
      and @is_idle(load.buffer)
      and (@has_overdue(now) or @is_spare(load.buffer))
  }

  claim if result is some(load) {
    @is_right_choice(load.chunk, now) and @is_worth_reading(load.chunk)
  }

  claim if result is some(load) {
    any seat: Size { @backlog.wants(seat, load.chunk) }
  }

  Plan { buffer, purpose } = try @plan(now)
  Placement { chunk: @chunk_for(purpose), buffer }
}

fn Schedule.reserve(edit self, load: Placement) {
  proved require load.buffer < @buffers.size
    and @is_idle(load.buffer)
    and @buffers[load.buffer].contents is :empty
  proved require any seat: Size { @backlog.wants(seat, load.chunk) }
  claim @statuses == old @statuses
    and @has_same_needs(old self)
    and @wanters.has_same_behind(old @wanters)
  claim @is_loading(load)
    and not @is_outdated_load(load)
    and @has_same_buffers_except(load.buffer, old self)

  @loads_started += 1
  @buffers[load.buffer] = Buffer {
    contents: :loading,
    chunk: load.chunk,
    load_number: @loads_started,
  }

  move_wanters(load, edit @backlog, edit @wanters)
  prove @has_same_needs(old self) by {
    prove every seat: Size {
      @wanters.wants(seat, load.buffer) == (old @backlog).wants(seat, load.chunk)
    }
  }
}

// Records that a chunk has been read, and returns the seats that were waiting and now have it.
// They get it at once, so that it can't be replaced before their threads have woken.
pub fn Schedule.finish_load(edit self, index: Size) -> List<Size> {
  require @buffers[index].contents is :loading and not @is_outdated(index)
  spec load = (old self).placement(index)
  claim @is_ready(load) and @has_same_buffers_except(index, old self)
  claim @has_set_tries(load.chunk, 0, old self)
  claim every seat: Size {
    result.has(seat) == ((old self).is_waiting(seat) and (old self).needs(seat, load.chunk))
  }

  claim every seat: Size {
    if result.has(seat) { @has_given(load, seat, old self) } else { @is_same_for(seat, old self) }
  }

  @buffers[index].contents = :ready
  fed = @wanters.end_waits_for(index)
  held = Placement { chunk: @buffers[index].chunk, buffer: index }
  if not @tries_used_by_chunk.is_empty() { @tries_used_by_chunk.swap_remove(held.chunk) }
  spec after_waits = @wanters
  for done, seat in fed {
    invariant @protects_users()
      and @wanters.buffer_count == @buffers.size
      and @statuses.size == old @statuses.size
    invariant @wanters.has_same_waiting(after_waits) and @wanters.has_same_behind(after_waits)
    invariant every other in 0..@statuses.size {
      @statuses[other] == if fed[..done].has(other) { :using(held) } else { (old @statuses)[other] }
    }

    invariant every other: Size {
      every at: Size {
        @wanters.wants(other, at)
          == (after_waits.wants(other, at) and not (at == index and fed[..done].has(other)))
      }
    }

    hand_over(held, seat, edit @statuses, edit @user_counts, edit @wanters)
  }

  prove every seat: Size {
    @status_of(seat) == if fed.has(seat) { :using(held) } else { (old self).status_of(seat) }
  }

  prove every seat: Size {
    every at: Size {
      @wanters.wants(seat, at)
        == ((old @wanters).wants(seat, at) and not (at == index and fed.has(seat)))
    }
  }

  prove every seat: Size {
    (old self).needs(seat, load.chunk) == (old @wanters).wants(seat, index)
  }

  fed
}

// Gives up on a load, so that its chunk can be chosen again.
pub fn Schedule.abandon_load(edit self, index: Size, now: MonotonicTime) {
  require @buffers[index].contents is :loading
  claim @statuses == old @statuses and @has_same_needs(old self)
  claim @buffers[index].contents is :empty and @has_same_buffers_except(index, old self)
  claim @has_sent_back((old self).placement(index).chunk, now, old self)

  @send_back(index, now)
  _ = @evict(index)
}

// A load has come to nothing, so the searches in line that need its chunk go to the back. Otherwise
// they'd keep the loaders to themselves for as long as their reads went wrong.
fn Schedule.send_back(edit self, index: Size, now: MonotonicTime) {
  proved require index < @buffers.size and @buffers[index].contents is :loading
  claim @has_sent_back(@buffers[index].chunk, now, old self)
  claim identical(self, Schedule { ..old self, line: @line }) and @has_same_needs(old self)

  proof buffered_needs_are_wants(self)
  if not @may_have_overdue(now) { return }

  var places = List<Place>()
  for seat in @wanters.seats(index).iter() {
    invariant every place in places {
      @wanters.wants(place.seat, index)
        and @is_past_limit(place.seat, now)
        and @place(place.seat) == place
    }

    invariant every other: Size {
      if @wanters.wants(other, index) and @is_past_limit(other, now) and not _rest.has(other) {
        any place in places { place.seat == other }
      }
    }

    if @place_in_line(seat, now) is some(place) { places.push(place) }
  }

  @line.send_back(places, now)
}

// Returns none unless the search is past its limit.
fn Schedule.place_in_line(self, seat: Size, now: MonotonicTime) -> Place? {
  claim result == if @is_past_limit(seat, now) { @place(seat) } else { none }

  if @statuses[seat] is :waiting(limit) and now > limit {
    @line.place_of(seat, limit)
  } else {
    none
  }
}

// Forgets a chunk's copy, the tries that it has used, and its rest. Any read of it that's under
// way is outdated.
pub fn Schedule.mark_rewritten(edit self, chunk: Size) {
  claim @has_forgotten(chunk) and @has_set_tries(chunk, 0, old self)

  // No search gains or loses a chunk, and no other chunk is affected.
  claim @statuses == old @statuses and @has_same_needs(old self)
  claim @has_rewritten(chunk, old self)
  claim every other: Size {
    other == chunk or @rest_end(other) == (old self).rest_end(other)
  }

  @forget_tries_and_rest(chunk)
  @outdate(chunk)
}

fn Schedule.forget_tries_and_rest(edit self, chunk: Size) {
  claim @has_same_needs(old self) and @has_set_tries(chunk, 0, old self)
  claim every other: Size {
    @rest_end(other) == if other == chunk { none } else { (old self).rest_end(other) }
  }

  @tries_used_by_chunk.swap_remove(chunk)
  if @rests.cut_short(chunk) is some(seats) { @backlog.set_wanters(chunk, seats) }
  prove @has_same_needs(old self)
}

fn Schedule.outdate(edit self, chunk: Size) {
  claim @statuses == old @statuses
    and @has_same_needs(old self)
    and @has_none_newly_behind(old self)
  claim @has_rewritten(chunk, old self)

  found = @buffers.find_where(buffer => buffer.contents is not :empty and buffer.chunk == chunk)
  if found is some(index) {
    if @buffers[index].contents is :loading {
      @buffers[index].is_outdated = true
    } else {
      _ = @evict(index)
    }
  }

  @rewrites = proof_only(@rewrites.with_entry(chunk, @loads_started))
  prove @has_same_needs(old self)
}

// An outdated load has to be abandoned, however its read ends.
pub fn Schedule.is_outdated(self, index: Size) -> Bool { @buffers[index].is_outdated }

pub fn Schedule.tries_used(self, chunk: Size) -> Size { @tries_used_by_chunk.get(chunk) else 0 }

// Records that a read has failed, and that its chunk isn't to be tried again before `until`.
pub fn Schedule.rest_load(edit self, index: Size, now: MonotonicTime, until: MonotonicTime) {
  require @buffers[index].contents is :loading and not @is_outdated(index)
  claim @statuses == old @statuses and @has_same_needs(old self)
  claim @buffers[index].contents is :empty and @has_same_buffers_except(index, old self)

  spec failed = (old self).placement(index).chunk
  claim @has_rested(failed, until, old self) and @has_sent_back(failed, now, old self)

  @send_back(index, now)
  seats = @wanters.remove_all(index)
  chunk = replace(edit @buffers[index], Buffer {}).chunk
  prove every seat: Size { seats.has(seat) == (old self).needs(seat, chunk) }
  if seats.is_empty() {
    prove @has_same_needs(old self)
    return
  }

  @tries_used_by_chunk.get_or_insert(chunk, 0) += 1
  @rests.start(chunk, seats, until)
  prove every seat: Size { @rests.wants(seat, chunk) == (old self).needs(seat, chunk) }
  prove @has_same_needs(old self)
}

// Has each chunk whose rest is over compete with the others again.
pub fn Schedule.end_rests(edit self, now: MonotonicTime) {
  claim @statuses == old @statuses and @buffers == old @buffers and @has_same_needs(old self)

  claim @has_only_ended_rests_by(now, old self) and @has_no_rest_over(now)

  while @end_rest(now) {}
}

// Returns false if no rest is over.
inline fn Schedule.end_rest(edit self, now: MonotonicTime) -> Bool {
  claim @has_same_needs(old self) and @has_only_ended_rests_by(now, old self)
  claim result or @has_no_rest_over(now)

  (chunk, seats) = @rests.end_one(now) else return false
  @backlog.set_wanters(chunk, seats)
  prove @has_same_needs(old self)
  true
}

pub fn Schedule.next_rest_end(self) -> MonotonicTime? {
  claim every chunk: Size {
    if @rest_end(chunk) is some(end) { result is some(first) and first <= end }
  }

  @rests.next_end()
}

// Records that a chunk's last try has failed, and returns the seats that needed it, and no longer
// do.
pub fn Schedule.fail_load(edit self, index: Size, now: MonotonicTime) -> List<Size> {
  require @buffers[index].contents is :loading and not @is_outdated(index)
  claim @buffers[index].contents is :empty and @has_same_buffers_except(index, old self)
  spec lost = (old self).placement(index).chunk
  claim @has_set_tries(lost, 0, old self) and @has_sent_back(lost, now, old self)
  claim every seat: Size { result.has(seat) == (old self).needs(seat, lost) }

  claim every seat: Size {
    if result.has(seat) { @has_lost(lost, seat, old self) } else { @is_same_for(seat, old self) }
  }

  @send_back(index, now)
  spec sent_back = self
  seats = @wanters.remove_all(index).list()
  @tries_used_by_chunk.swap_remove(replace(edit @buffers[index], Buffer {}).chunk)
  prove every seat: Size { seats.has(seat) == (old self).needs(seat, lost) }
  end_needless_waits(seats, edit @statuses, edit @wanters, @backlog, @rests)
  prove every seat: Size {
    every chunk: Size {
      @needs(seat, chunk) == ((old self).needs(seat, chunk) and chunk != lost)
    }
  }

  prove every seat: Size {
    @has_needs(seat) == wants_any(seat, @backlog, @wanters, @rests)
  } by {
    wants_are_needs(seat, @backlog, @wanters, @rests, @buffers)
  }

  prove every seat: Size { @keeps_place(seat, sent_back) }

  seats
}

// Finishes those of these searches that are waiting, and have nothing left to wait for.
fn end_needless_waits(
  seats: [Size],
  edit statuses: List<Status>,
  edit wanters: Wanters,
  backlog: Backlog,
  rests: Rests,
) {
  claim has_ended_waits(seats, statuses, wanters, old statuses, old wanters, backlog, rests)

  for done, seat in seats {
    invariant has_ended_waits(
      seats[..done],
      statuses,
      wanters,
      old statuses,
      old wanters,
      backlog,
      rests,
    )

    if statuses[seat] is :waiting(_) and not needs_any(seat, backlog, wanters, rests) {
      wanters.clear(seat)
      statuses[seat] = :finished
    }
  }
}

// Dropping a chunk that a search needs costs a second read, so only an overdue search may do that.
fn Schedule.plan(self, now: MonotonicTime) -> Plan? {
  // An overdue search always gets the next idle buffer, unless another is ahead of it in line.
  claim if @has_overdue(now) and @has_idle_buffer() {
    result is some(plan) and plan.purpose is :overdue(seat) and @is_most_overdue(seat, now)
  }

  claim if result is some(plan) { plan.buffer < @buffers.size and @is_idle(plan.buffer) }

  // Nobody goes first before their limit.
  claim if result is some(plan) and plan.purpose is :overdue(seat) { @is_most_overdue(seat, now) }

  claim if @has_starving() and @has_spare_buffer() { result is not none }
  claim if result is some(plan) {
    @is_called_for(plan.purpose)
      and (plan.purpose is :overdue(_) or (@is_spare(plan.buffer) and not @has_overdue(now)))
  }

  proof starving_bits_are_right(self)
  proof buffered_needs_are_wants(self)
  buffer = try @cheapest_buffer()
  if @most_overdue(now) is some(seat) { return Plan { buffer, purpose: :overdue(seat) } }
  if @wanters.kept_for_count(buffer) > 0 { return none }
  if @wanters.has_starving(@backlog.seats) { return Plan { buffer, purpose: :starving } }
  low = @wanters.running_low(@backlog.seats, @read_ahead)
  if low.is_empty() { none } else { Plan { buffer, purpose: :running_low(low) } }
}

fn Schedule.chunk_for(self, purpose: Purpose) -> Size {
  proved require @is_called_for(purpose)
  claim @is_worth_reading(result) and any seat: Size { @backlog.wants(seat, result) }
  claim match purpose {
    :overdue(seat) => @is_best_for(seat, result)
    :starving => @is_best(result)
    :running_low(_) => true
  }

  proof starving_bits_are_right(self)
  chunk = match purpose {
    :overdue(seat) => @most_starved_for(wanted_by: seat)
    :starving => @most_starved_for(wanted_by: none)
    :running_low(seats) => @most_relevant_to(seats)
  }

  // So the panic below never happens.
  prove chunk is not none
  chunk else panic("a load is only planned for a search that has a chunk in the backlog")
}

fn Schedule.most_relevant_to(self, seats: BitSet) -> Size? {
  claim if result is some(chunk) {
    any seat: Size { @backlog.wants(seat, chunk) }
  } else {
    every seat: Size { not (seats.has(seat) and @backlog.seats.has(seat)) }
  }

  @backlog.most_relevant(seats)
}

fn Schedule.most_starved_for(self, wanted_by: Size?) -> Size? {
  claim if result is some(chunk) {
    @is_choice(chunk, wanted_by) and any seat: Size { @backlog.wants(seat, chunk) }
  }

  claim every other: Size {
    if @is_choice(other, wanted_by) { result is some(chunk) and not @outranks(other, chunk) }
  }

  starving = @wanters.starving(@backlog.seats)
  proof backlog_ranks_for_starving(self, starving, wanted_by)
  @backlog.most_relevant(starving, wanted_by)
}

// Returns the first search in line that's starving.
fn Schedule.most_overdue(self, now: MonotonicTime) -> Size? {
  claim if result is some(seat) { @is_most_overdue(seat, now) } else { not @has_overdue(now) }

  proof starving_bits_are_right(self)
  if not @may_have_overdue(now) { return none }

  var first: Place? = none
  for seat in @wanters.starving(@backlog.seats).iter() {
    invariant if first is some(found) {
      @is_overdue(found.seat, now) and @place(found.seat) == found
    }

    invariant every other: Size {
      if @is_overdue(other, now) and not _rest.has(other) {
        first is some(found) and not @is_ahead(other, found.seat)
      }
    }

    place = @place_in_line(seat, now) else continue
    if first is some(ahead) and ahead < place { continue }
    first = place
  }

  first?.seat
}

fn Schedule.earliest_limit(self) -> MonotonicTime? {
  claim every status in @statuses {
    if status is :waiting(limit) { result is some(earliest) and earliest <= limit }
  }

  var earliest: MonotonicTime? = none
  for status in @statuses {
    if status is :waiting(limit) { earliest = min(limit, earliest else limit) }
  }

  earliest
}

// Of the chunks that a search could have now, this is the one whose buffer is nearest to being
// free.
inline fn Schedule.ready_buffer_for(self, seat: Size) -> Size? {
  claim if result is some(index) { @is_ready_for(seat, index) } else { not @has_ready(seat) }

  var lowest: Size? = none, lowest_rank = (Int.max_value(), 0)
  for first in 0..@buffers.size by 64 {
    invariant if lowest is some(found) {
      @is_ready_for(seat, found)
    } else {
      lowest_rank.0 == Int.max_value()
        and every index in 0..first { not @is_ready_for(seat, index) }
    }

    var rest = @wanters.wanted_by(seat, first)
    while rest != 0 {
      invariant every k in 0..64 {
        if has_bit(rest, k) { @wanters.wants(seat, first + k) }
      }

      invariant if lowest is some(found) {
        @is_ready_for(seat, found)
      } else {
        lowest_rank.0 == Int.max_value() and every index in 0..first + 64 {
          has_bit(rest, index - first) or not @is_ready_for(seat, index)
        }
      }

      index = first + first_set_bit(rest)
      rest = clear_first_set_bit(rest)
      rank = (Int(@wanters.count(index)), Int(@buffers[index].chunk))
      if @buffers[index].contents is :ready and rank < lowest_rank {
        (lowest, lowest_rank) = (index, rank)
      }
    }
  }

  lowest
}

// Of the buffers that nobody is using or filling, this is the one that would be missed least.
inline fn Schedule.cheapest_buffer(self) -> Size? {
  claim if result is some(index) {
    index < @buffers.size and @is_idle(index)
  } else {
    not @has_idle_buffer()
  }

  claim if result is some(index) and @keeps_chunk(index) {
    every other in 0..@buffers.size { not @is_idle(other) or @keeps_chunk(other) }
  }

  var lowest: Size? = none, lowest_rank = (0, 0, 0)
  for index, buffer in @buffers {
    invariant if lowest is some(found) {
      found < index
        and @is_idle(found)
        and lowest_rank.0 >= 0
        and (lowest_rank.0 > 0) == @keeps_chunk(found)
    }

    invariant every other in 0..index {
      not @is_idle(other) or (lowest is not none and (lowest_rank.0 == 0 or @keeps_chunk(other)))
    }

    if not @is_idle(index) { continue }
    rank =
      (Int(@wanters.kept_for_count(index)), Int(@wanters.count(index)), Int(buffer.load_number))
    if lowest is none or rank < lowest_rank { (lowest, lowest_rank) = (index, rank) }
  }

  lowest
}

fn Schedule.is_idle(self, index: Size) -> Bool {
  claim result
    == (@buffers[index].contents is not :loading
      and every status in @statuses { not status.is_using(index) })

  @user_counts[index] == 0 and @buffers[index].contents is not :loading
}

// Moves the searches that want a buffer's chunk out of the backlog, and on to that buffer.
fn move_wanters(load: Placement, edit backlog: Backlog, edit wanters: Wanters) {
  proved require load.buffer < wanters.buffer_count
  claim wanters.buffer_count == old wanters.buffer_count
    and wanters.has_same_waiting(old wanters)
    and wanters.has_same_behind(old wanters)
  claim every seat: Size {
    every chunk: Size {
      backlog.wants(seat, chunk) == ((old backlog).wants(seat, chunk) and chunk != load.chunk)
    }
  }

  claim every seat: Size {
    every index: Size {
      wanters.wants(seat, index)
        == ((old wanters).wants(seat, index)
          or (index == load.buffer and (old backlog).wants(seat, load.chunk)))
    }
  }

  wanters.add_all(load.buffer, backlog.remove_chunk(load.chunk))
}

fn Schedule.reclaim(edit self, index: Size) {
  proved require index < @buffers.size
  claim @statuses == old @statuses
    and @user_counts == old @user_counts
    and @has_same_needs(old self)
  claim @buffers[index].contents is :empty and @has_same_buffers_except(index, old self)
  claim every seat: Size {
    every chunk: Size {
      if (old @backlog).wants(seat, chunk) { @backlog.wants(seat, chunk) }
    }
  }

  claim every seat: Size {
    @wanters.is_behind(seat)
      == ((old @wanters).is_behind(seat) or (old @wanters).wants(seat, index))
  }

  seats = @evict(index)
  spec evicted = self
  @wanters.fall_behind(seats)
  prove @has_same_needs(evicted)
}

// Stops offering a buffer's chunk, and returns the seats that still need it, for which it goes back
// in the backlog. Any searches that are using the buffer keep it until they're done.
fn Schedule.evict(edit self, index: Size) -> BitSet {
  proved require index < @buffers.size
  claim @statuses == old @statuses
    and @user_counts == old @user_counts
    and @has_same_needs(old self)
  claim @buffers[index].contents is :empty and @has_same_buffers_except(index, old self)
  claim every seat: Size {
    every chunk: Size {
      if (old @backlog).wants(seat, chunk) { @backlog.wants(seat, chunk) }
    }
  }

  claim @wanters.has_same_behind(old @wanters)
  claim every seat: Size { result.has(seat) == (old @wanters).wants(seat, index) }

  seats = @wanters.remove_all(index)
  @backlog.set_wanters(replace(edit @buffers[index], Buffer {}).chunk, seats)
  prove @has_same_needs(old self)
  seats
}

// A schedule's claims don't hold partway through a change, so this is given just the fields.
inline fn hand_over(
  held: Placement,
  seat: Size,
  edit statuses: List<Status>,
  edit user_counts: List<u32>,
  edit wanters: Wanters,
) {
  require statuses[seat] is not :using(_)
  proved require held.buffer < wanters.buffer_count

  wanters.remove(held.buffer, seat)
  user_counts[held.buffer] += 1
  statuses[seat] = :using(held)
}

// Gives a search no more chunks, though it keeps any that it's using.
pub fn Schedule.drop_needs(edit self, seat: Size) {
  claim @has_none_newly_behind(old self)
  claim @has_dropped(seat, old self)
    and @is_same_except(seat, old self)
    and @buffers == old @buffers

  had_needs = needs_any(seat, @backlog, @wanters, @rests)
  prove had_needs == @has_needs(seat)
  @backlog.remove_search(seat)
  @wanters.clear(seat)
  if @rests.has_chunk_for(seat) { @rests.remove_search(seat) }
  if @statuses[seat] is :waiting(_) { @statuses[seat] = :finished }
  prove every other: Size {
    every chunk: Size {
      @needs(other, chunk) == ((old self).needs(other, chunk) and other != seat)
    }
  }

  if had_needs {
    @tries_used_by_chunk.retain(
      (chunk, _) => is_wanted(chunk, @backlog, @wanters, @rests, @buffers)
    )
  }
}

fn is_wanted(
  chunk: Size,
  backlog: Backlog,
  wanters: Wanters,
  rests: Rests,
  buffers: [Buffer],
) -> Bool {
  claim result == any seat: Size { is_needed(backlog, wanters, rests, buffers, seat, chunk) }

  rests.has(chunk) or backlog.has(chunk) or any index in 0..wanters.buffer_count {
    buffers[index].chunk == chunk and wanters.is_wanted(index)
  }
}

inline fn Schedule.stop_using(edit self, seat: Size) {
  claim @is_same_except(seat, old self) and @has_same_needs(old self)
  claim @status_of(seat)
    == if (old self).status_of(seat) is :using(_) {
      :between_chunks
    } else {
      (old self).status_of(seat)
    }

  :using(held) = @statuses[seat] else return
  @user_counts[held.buffer] -= 1
  @statuses[seat] = :between_chunks
}

// The claims above are written in these terms.

// The search has yet to be given this chunk.
pub spec fn Schedule.needs(self, seat: Size, chunk: Size) -> Bool {
  is_needed(@backlog, @wanters, @rests, @buffers, seat, chunk)
}

spec fn is_needed(
  backlog: Backlog,
  wanters: Wanters,
  rests: Rests,
  buffers: [Buffer],
  seat: Size,
  chunk: Size,
) -> Bool {
  opaque

  backlog.wants(seat, chunk)
    or rests.wants(seat, chunk)
    or any index in 0..buffers.size { wanters.wants(seat, index) and buffers[index].chunk == chunk }
}

pub spec fn Schedule.has_needs(self, seat: Size) -> Bool {
  any chunk: Size { @needs(seat, chunk) }
}

// When this chunk's rest ends, or none if it isn't resting.
pub spec fn Schedule.rest_end(self, chunk: Size) -> MonotonicTime? { @rests.end_of(chunk) }

pub spec fn Schedule.is_resting(self, chunk: Size) -> Bool { @rest_end(chunk) is not none }

pub spec fn Schedule.has_needer(self, chunk: Size) -> Bool {
  any seat: Size { @needs(seat, chunk) }
}

pub spec fn Schedule.keeps_tries(self, chunk: Size, before: Schedule) -> Bool {
  @tries_used(chunk) == before.tries_used(chunk)
    or (@tries_used(chunk) == 0 and not @has_needer(chunk))
}

pub spec fn Schedule.keeps_needed_rest(self, chunk: Size, before: Schedule) -> Bool {
  @rest_end(chunk) == before.rest_end(chunk) or not (@is_resting(chunk) or @has_needer(chunk))
}

pub spec fn Schedule.has_set_tries(self, changed: Size, count: Int, before: Schedule) -> Bool {
  every chunk: Size {
    @tries_used(chunk) == if chunk == changed { count } else { before.tries_used(chunk) }
  }
}

// If any search needs the chunk, it has used one more try, and is resting. No other has changed.
pub spec fn Schedule.has_rested(self, chunk: Size, until: MonotonicTime, before: Schedule) -> Bool {
  (every other: Size { other == chunk or @rest_end(other) == before.rest_end(other) })
    and if before.has_needer(chunk) {
      @rest_end(chunk) == until and @has_set_tries(chunk, before.tries_used(chunk) + 1, before)
    } else {
      not @is_resting(chunk) and @has_set_tries(chunk, 0, before)
    }
}

pub spec fn Schedule.has_ended_rest(
  self,
  chunk: Size,
  now: MonotonicTime,
  before: Schedule,
) -> Bool {
  before.rest_end(chunk) is some(end) and end <= now and not @is_resting(chunk)
}

pub spec fn Schedule.has_only_ended_rests_by(self, now: MonotonicTime, before: Schedule) -> Bool {
  every chunk: Size {
    @rest_end(chunk) == before.rest_end(chunk) or @has_ended_rest(chunk, now, before)
  }
}

pub spec fn Schedule.has_no_rest_over(self, now: MonotonicTime) -> Bool {
  every chunk: Size {
    if @rest_end(chunk) is some(end) { now < end }
  }
}

pub spec fn Schedule.status_of(self, seat: Size) -> Status {
  if seat < @statuses.size { @statuses[seat] } else { :vacant }
}

pub spec fn Schedule.buffer_count(self) -> Int { @buffers.size }

pub spec fn Schedule.placement(self, index: Size) -> Placement {
  Placement { chunk: if index < @buffers.size { @buffers[index].chunk } else { 0 }, buffer: index }
}

pub spec fn Schedule.is_loading(self, load: Placement) -> Bool {
  load.buffer < @buffers.size
    and @buffers[load.buffer].contents is :loading
    and @buffers[load.buffer].chunk == load.chunk
}

pub spec fn Schedule.is_outdated_load(self, load: Placement) -> Bool {
  load.buffer < @buffers.size and @buffers[load.buffer].is_outdated
}

// A read is outdated just if it began before its chunk's last rewrite, and then it's never ready.
spec fn offers_nothing_outdated(
  buffers: [Buffer],
  rewrites: SpecMap<Size, Size>,
  loads_started: Int,
) -> Bool {
  (every chunk: Size { last_rewrite(rewrites, chunk) <= loads_started })
    and every buffer in buffers {
      began_before = buffer.load_number <= last_rewrite(rewrites, buffer.chunk)
      buffer.load_number <= loads_started and match buffer.contents {
        :empty => true
        :loading => buffer.is_outdated == began_before
        :ready => not began_before
      }
    }
}

// Loads are numbered from 1, so none began before a chunk that was never rewritten.
spec fn last_rewrite(rewrites: SpecMap<Size, Size>, chunk: Size) -> Int {
  rewrites.get(chunk) else 0
}

pub spec fn Schedule.has_same_rewrites(self, before: Schedule) -> Bool {
  identical(@rewrites, before.rewrites)
}

// Every read so far began before the chunk's last rewrite, and its count and its rest are gone.
pub spec fn Schedule.has_forgotten(self, chunk: Size) -> Bool {
  last_rewrite(@rewrites, chunk) == @loads_started
    and @tries_used(chunk) == 0
    and not @is_resting(chunk)
}

// Only this chunk's buffer has changed. It's no longer on offer, or its read goes on, outdated.
spec fn Schedule.has_rewritten(self, chunk: Size, before: Schedule) -> Bool {
  (every other: Size {
    last_rewrite(@rewrites, other)
      == if other == chunk { @loads_started } else { last_rewrite(before.rewrites, other) }
  })
    and @buffers.size == before.buffers.size
    and every index, was in before.buffers {
      if not was.has(chunk) {
        @buffers[index] == was
      } else if was.contents is :loading {
        @buffers[index] == Buffer { ..was, is_outdated: true }
      } else {
        @buffers[index].contents is :empty
      }
    }
}

pub spec fn Schedule.is_ready(self, load: Placement) -> Bool {
  load.buffer < @buffers.size
    and @buffers[load.buffer].contents is :ready
    and @buffers[load.buffer].chunk == load.chunk
}

spec fn Schedule.is_ready_for(self, seat: Size, index: Int) -> Bool {
  0 <= index < @buffers.size and @buffers[index].contents is :ready and @wanters.wants(seat, index)
}

pub spec fn Schedule.has_ready(self, seat: Size) -> Bool {
  any index in 0..@buffers.size { @is_ready_for(seat, index) }
}

spec fn Buffer.has(self, chunk: Size) -> Bool { @contents is not :empty and @chunk == chunk }

// The search has been given a chunk that it needed, and still needs all the others.
pub spec fn Schedule.has_given(self, held: Placement, seat: Size, before: Schedule) -> Bool {
  @status_of(seat) == :using(held)
    and @is_ready(held)
    and before.needs(seat, held.chunk)
    and every chunk: Size {
      @needs(seat, chunk) == (before.needs(seat, chunk) and chunk != held.chunk)
    }
}

// The search gets no more chunks, though it keeps any that it's using.
pub spec fn Schedule.has_dropped(self, seat: Size, before: Schedule) -> Bool {
  not @has_needs(seat)
    and @status_of(seat) == if before.is_waiting(seat) { :finished } else { before.status_of(seat) }
}

// The search needs all that it did but this chunk. Any wait goes on, unless nothing is left.
pub spec fn Schedule.has_lost(self, lost: Size, seat: Size, before: Schedule) -> Bool {
  (every chunk: Size {
    @needs(seat, chunk) == (before.needs(seat, chunk) and chunk != lost)
  })
    and @status_of(seat)
      == if before.is_waiting(seat) and not @has_needs(seat) {
        :finished
      } else {
        before.status_of(seat)
      }
}

pub spec fn Schedule.has_same_needs(self, before: Schedule) -> Bool {
  every seat: Size {
    every chunk: Size { @needs(seat, chunk) == before.needs(seat, chunk) }
  }
}

pub spec fn Schedule.is_same_for(self, seat: Size, before: Schedule) -> Bool {
  @status_of(seat) == before.status_of(seat)
    and every chunk: Size { @needs(seat, chunk) == before.needs(seat, chunk) }
}

pub spec fn Schedule.is_same_except(self, seat: Size, before: Schedule) -> Bool {
  every other: Size { other == seat or @is_same_for(other, before) }
}

pub spec fn Schedule.has_same_buffers_except(self, changed: Size, before: Schedule) -> Bool {
  @buffers.size == before.buffers.size and every index in 0..@buffers.size {
    index == changed or @buffers[index] == before.buffers[index]
  }
}

// No load is disturbed, and no chunk appears.
pub spec fn Schedule.only_empties_buffers(self, before: Schedule) -> Bool {
  @buffers.size == before.buffers.size and every index in 0..@buffers.size {
    @buffers[index] == before.buffers[index]
      or (@buffers[index].contents is :empty and before.buffers[index].contents is :ready)
  }
}

// A chunk is in the backlog or in one buffer, so it's never read while it's on offer.
spec fn places_chunks_once(backlog: Backlog, wanters: Wanters, buffers: [Buffer]) -> Bool {
  every index, buffer in buffers {
    if buffer.contents is :empty {
      every seat: Size { not wanters.wants(seat, index) }
    } else {
      (every seat: Size { not backlog.wants(seat, buffer.chunk) })
        and every other in 0..buffers.size {
          other == index or not buffers[other].has(buffer.chunk)
        }
    }
  }
}

// A resting chunk can't be chosen, and has no buffer.
spec fn sets_resting_chunks_apart(backlog: Backlog, rests: Rests, buffers: [Buffer]) -> Bool {
  (every seat: Size {
    every chunk: Size {
      if backlog.wants(seat, chunk) { rests.end_of(chunk) is none }
    }
  })
    and every buffer in buffers {
      buffer.contents is :empty or rests.end_of(buffer.chunk) is none
    }
}

spec fn Schedule.only_counts_needed_chunks(self) -> Bool {
  every chunk: Size {
    if @tries_used_by_chunk.has(chunk) {
      @has_needer(chunk)
        and every buffer in @buffers { buffer.contents is not :ready or buffer.chunk != chunk }
    }
  }
}

// A search only waits while it needs a chunk and has none ready, and only finishes once it needs
// none.
spec fn Schedule.statuses_match_needs(self) -> Bool {
  every seat: Size {
    match @status_of(seat) {
      :waiting(_) => @has_needs(seat) and not @has_ready(seat)
      :vacant | :finished => not @has_needs(seat)
      :between_chunks | :using(_) => true
    }
  }
}

// The bits that say who's waiting are right, and so is `first_limit`.
spec fn Schedule.knows_who_waits(self) -> Bool {
  @has_first_limit() and every seat: Size { @wanters.is_waiting(seat) == @is_waiting(seat) }
}

pub spec fn Schedule.is_waiting(self, seat: Size) -> Bool { @status_of(seat) is :waiting(_) }

spec fn Schedule.has_first_limit(self) -> Bool {
  every status in @statuses {
    if status is :waiting(limit) { @first_limit <= limit }
  }
}

// Each buffer's count of users is right, and a buffer that's being filled has none.
spec fn Schedule.protects_users(self) -> Bool {
  @user_counts.size == @buffers.size and every index, buffer in @buffers {
    @user_counts[index] == @statuses.count(status => status.is_using(index))
      and (buffer.contents is not :loading or @user_counts[index] == 0)
  }
}

spec fn Status.is_using(self, index: Int) -> Bool { self is :using(held) and held.buffer == index }

pub spec fn Schedule.has_idle_buffer(self) -> Bool {
  any index in 0..@buffers.size { @is_idle(index) }
}

spec fn Schedule.has_unwanted_buffer(self) -> Bool {
  any index in 0..@buffers.size {
    @is_idle(index) and every seat: Size { not @wanters.wants(seat, index) }
  }
}

spec fn Schedule.offers_none_of(self, chunks: BitSet) -> Bool {
  every buffer in @buffers {
    buffer.contents is not :ready or not chunks.has(buffer.chunk)
  }
}

spec fn Schedule.is_past_limit(self, seat: Size, now: MonotonicTime) -> Bool {
  seat < @statuses.size and @statuses[seat] is :waiting(limit) and now > limit
}

spec fn Schedule.is_overdue(self, seat: Size, now: MonotonicTime) -> Bool {
  @is_past_limit(seat, now) and @is_starving(seat)
}

pub spec fn Schedule.has_overdue(self, now: MonotonicTime) -> Bool {
  any seat in 0..@statuses.size { @is_overdue(seat, now) }
}

spec fn Schedule.is_most_overdue(self, seat: Size, now: MonotonicTime) -> Bool {
  @is_overdue(seat, now)
    and every other: Size { not (@is_overdue(other, now) and @is_ahead(other, seat)) }
}

// The place in line that a waiting search has, or will have once its limit passes.
spec fn Schedule.place(self, seat: Size) -> Place? {
  if @status_of(seat) is :waiting(limit) { @line.place_of(seat, limit) } else { none }
}

spec fn Schedule.is_ahead(self, seat: Size, other: Size) -> Bool {
  @place(seat) is some(place) and @place(other) is some(other_place) and place < other_place
}

spec fn Schedule.keeps_place(self, seat: Size, before: Schedule) -> Bool {
  not @is_waiting(seat) or @place(seat) == before.place(seat)
}

// Just the searches in line that needed this chunk have moved. They've kept their order, and are
// behind all the others that had joined the line by now.
spec fn Schedule.has_sent_back(self, chunk: Size, now: MonotonicTime, before: Schedule) -> Bool {
  opaque

  every seat: Size {
    if @place(seat) is some(place)
        and before.is_past_limit(seat, now)
        and before.needs(seat, chunk) {
      place.since == now and every other: Size {
        if @place(other) is some(other_place) and before.is_past_limit(other, now) {
          @is_ahead(other, seat)
            == if before.needs(other, chunk) {
              before.is_ahead(other, seat)
            } else {
              other_place.since <= now
            }
        }
      }
    } else {
      @keeps_place(seat, before)
    }
  }
}

// The search has asked for a chunk, none that it needs is in a buffer or being read, and it needs
// one that isn't resting.
spec fn Schedule.is_starving(self, seat: Size) -> Bool {
  opaque

  claim if result { @is_waiting(seat) }

  @is_waiting(seat)
    and every buffer in @buffers { buffer.contents is :empty or not @needs(seat, buffer.chunk) }
    and any chunk: Size { @needs(seat, chunk) and not @is_resting(chunk) }
}

spec fn Schedule.has_starving(self) -> Bool {
  any seat: Size { @is_starving(seat) }
}

// Counts the starving searches that a read could feed now, which is none if its chunk is resting.
spec fn Schedule.starving_count(self, chunk: Size) -> Int {
  opaque

  if @is_resting(chunk) { return 0 }
  range_list(0, seat_limit).count(seat => @is_starving(seat) and @needs(seat, chunk))
}

spec fn Schedule.needer_count(self, chunk: Size) -> Int {
  opaque

  range_list(0, seat_limit).count(seat => @needs(seat, chunk))
}

spec fn Schedule.outranks(self, chunk: Size, other: Size) -> Bool {
  if @starving_count(chunk) != @starving_count(other) {
    return @starving_count(chunk) > @starving_count(other)
  }

  if @needer_count(chunk) != @needer_count(other) {
    return @needer_count(chunk) > @needer_count(other)
  }

  chunk < other
}

pub spec fn Schedule.is_right_choice(self, chunk: Size, now: MonotonicTime) -> Bool {
  if @has_overdue(now) {
    return any seat in 0..@statuses.size {
      @is_most_overdue(seat, now) and @is_best_for(seat, chunk)
    }
  }

  not @has_starving() or @is_best(chunk)
}

spec fn Schedule.is_best(self, chunk: Size) -> Bool {
  every other: Size { not @outranks(other, chunk) }
}

spec fn Schedule.is_best_for(self, seat: Size, chunk: Size) -> Bool {
  @needs(seat, chunk)
    and every other: Size { not (@needs(seat, other) and @outranks(other, chunk)) }
}

spec fn Schedule.is_worth_reading(self, chunk: Size) -> Bool {
  (any seat: Size { @needs(seat, chunk) })
    and not @is_resting(chunk)
    and every buffer in @buffers { not buffer.has(chunk) }
}

// The buffer is idle, and any search that still needs its chunk has fallen behind.
spec fn Schedule.is_spare(self, index: Size) -> Bool {
  index < @buffers.size
    and @is_idle(index)
    and (@buffers[index].contents is :empty or every seat: Size {
      not @needs(seat, @buffers[index].chunk) or @wanters.is_behind(seat)
    })
}

spec fn Schedule.has_spare_buffer(self) -> Bool {
  any index in 0..@buffers.size { @is_spare(index) }
}

pub spec fn Schedule.is_owed_a_load(self, now: MonotonicTime) -> Bool {
  (@has_overdue(now) and @has_idle_buffer()) or (@has_starving() and @has_spare_buffer())
}

spec fn Schedule.has_none_newly_behind(self, before: Schedule) -> Bool {
  every seat: Size {
    not @wanters.is_behind(seat) or before.wanters.is_behind(seat)
  }
}
