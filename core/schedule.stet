// Decides which chunk is read into which buffer, and which search gets it when. It only keeps the
// books: the chunks' data, the threads and the clock are its caller's.

import bitset { BitSet }
import ./backlog { Backlog }
import ./wanters { Wanters }

// A chunk, and the buffer that it's in or is being read into.
pub data Placement { chunk: Size, buffer: Size }

// What the search in a seat is doing. One that's waiting reaches its limit at the given time.
pub type Status = vacant | between_chunks | waiting(MonotonicTime) | using(Placement) | finished

type Contents = empty | loading | ready

type Buffer {
  contents: Contents = :empty,
  chunk: Size = 0,
  load_number: Size = 0,  // The higher this is, the more recently the chunk was read.
}

// Whom a load is for, in order of priority.
type Purpose = overdue(Size) | starving | running_low(BitSet)

// The buffer that the next load will fill, and why.
type Plan { buffer: Size, purpose: Purpose }

// Each chunk that a search still needs is either in `backlog` or in `wanters`.
pub type Schedule {
  backlog: Backlog,
  wanters: Wanters,
  buffers: List<Buffer>,

  // These change at every delivery, so they're kept apart from the rest of each buffer.
  user_counts: List<u32>,

  read_ahead: Size,
  statuses: List<Status> = [],
  loads_started: Size = 0,

  // No waiting search has an earlier limit than this, so until then none has to be looked at.
  first_limit: MonotonicTime = MonotonicTime.distant_past(),
}
  claim @wanters.buffer_count == @buffers.size
  claim @protects_users()
  claim @knows_who_waits()

// While nobody is starving, spare buffers are filled until each search has `read_ahead` chunks.
pub fn Schedule.new(chunk_count: Size, buffer_count: Size, read_ahead: Size = 0) -> Schedule {
  Schedule {
    backlog: Backlog.new(chunk_count),
    wanters: Wanters.new(buffer_count),
    buffers: List.filled(buffer_count, Buffer {}),
    user_counts: List.filled(buffer_count, 0),
    read_ahead,
  }
}

pub fn Schedule.status(self, seat: Size) -> Status { @statuses[seat] }

// Adds a search, and returns its seat. Its chunks have to be in the catalog.
pub fn Schedule.join(edit self, chunks: BitSet, now: MonotonicTime) -> Size {
  // A stream of newcomers could keep every buffer in use forever, and shut an overdue search out.
  if @cheapest_buffer() is none and @most_overdue(now) is not none {
    for index in 0..@buffers.size {
      if @buffers[index].contents is :ready and chunks.has(@buffers[index].chunk) {
        @reclaim(index)
      }
    }
  }

  seat = @statuses.find(:vacant) else @statuses.size
  @statuses.grow_to(seat + 1, :vacant)
  @statuses[seat] = :between_chunks
  @wanters.make_room_for(seat)
  @backlog.add_search(seat, chunks)
  for index, buffer in @buffers {
    if buffer.contents is not :empty and chunks.has(buffer.chunk) {
      move_wanters(Placement { chunk: buffer.chunk, buffer: index }, edit @backlog, edit @wanters)
    }
  }

  seat
}

// The search is done with any chunk that it was using, and asks for another. Its status then says
// whether it has one. If it's still starving after `limit`, it goes first.
pub fn Schedule.ask(edit self, seat: Size, limit: MonotonicTime) {
  if @take_ready(seat) is none { @wait(seat, limit) }
}

// This is the first half of `ask`, which needs no clock. If it returns none, call `ask` next.
pub fn Schedule.take_ready(edit self, seat: Size) -> Placement? {
  require @statuses[seat] is not :waiting(_)

  @stop_using(seat)
  index = try @ready_buffer_for(seat)
  held = Placement { chunk: @buffers[index].chunk, buffer: index }
  hand_over(held, seat, edit @statuses, edit @user_counts, edit @wanters)
  held
}

fn Schedule.wait(edit self, seat: Size, limit: MonotonicTime) {
  proved require seat < @statuses.size and @statuses[seat] is not :waiting(_) | :using(_)

  if not @backlog.seats.has(seat) and @buffered_count(seat) == 0 {
    @statuses[seat] = :finished
    return
  }

  @statuses[seat] = :waiting(limit)
  @wanters.start_waiting(seat)
  if limit < @first_limit { @first_limit = limit }
}

// Counts the chunks that a search still needs, and that are in buffers or on their way.
pub fn Schedule.buffered_count(self, seat: Size) -> Size {
  var count = 0
  @wanters.each_wanted_by(seat, _ => count += 1)
  count
}

// Frees a search's seat, whether or not it has finished.
pub fn Schedule.leave(edit self, seat: Size) {
  @stop_using(seat)
  @drop_needs(seat)
  @statuses[seat] = :vacant
}

pub fn Schedule.can_load(self, now: MonotonicTime) -> Bool { @plan(now) is not none }

// If this is false, no search is past its limit.
pub fn Schedule.may_have_overdue(self, now: MonotonicTime) -> Bool { now > @first_limit }

// Chooses a chunk to read and reserves a buffer for it, or returns none if loaders have to wait.
pub fn Schedule.start_load(edit self, now: MonotonicTime) -> Placement? {
  // No chunk is replaced while it's in use, and no two loads fill the same buffer.
  claim if result is some(load) {
    every status in old @statuses { not status.is_using(load.buffer) }
  }

  claim if result is some(load) {
    (old @buffers)[load.buffer].contents is not :loading
      and @buffers[load.buffer].contents is :loading
  }

  // An overdue search isn't left waiting while a buffer is idle.
  claim if (old self).has_overdue(now) and (old self).has_idle_buffer() { result is not none }

  if @may_have_overdue(now) { @first_limit = @earliest_limit() else now }
  Plan { buffer: index, purpose } = try @plan(now)
  chunk = @chunk_for(purpose)
  @reclaim(index)

  @loads_started += 1
  @buffers[index] = Buffer { contents: :loading, chunk, load_number: @loads_started }
  load = Placement { chunk, buffer: index }
  move_wanters(load, edit @backlog, edit @wanters)
  load
}

// Records that a chunk has been read, and returns the seats that were waiting and now have it.
// They get it at once, so that it can't be replaced before their threads have woken.
pub fn Schedule.finish_load(edit self, index: Size) -> List<Size> {
  require @buffers[index].contents is :loading

  @buffers[index].contents = :ready
  fed = @wanters.end_waits_for(index)
  held = Placement { chunk: @buffers[index].chunk, buffer: index }
  for done, seat in fed {
    invariant @protects_users() and @has_first_limit() and @wanters.buffer_count == @buffers.size
    invariant every other: Size {
      @is_waiting(other)
        == (@wanters.is_waiting(other) or (fed.has(other) and not fed[..done].has(other)))
    }

    invariant every other in fed { not @wanters.is_waiting(other) }

    hand_over(held, seat, edit @statuses, edit @user_counts, edit @wanters)
  }

  fed
}

// Gives up on a load, so that its chunk can be chosen again.
pub fn Schedule.abandon_load(edit self, index: Size) {
  require @buffers[index].contents is :loading

  _ = @evict(index)
}

// Records that a chunk can't be read, and returns the seats that needed it. They get no more
// chunks.
pub fn Schedule.fail_load(edit self, index: Size) -> List<Size> {
  require @buffers[index].contents is :loading

  failed = @evict(index).list()
  for seat in failed { @drop_needs(seat) }
  failed
}

// Dropping a chunk that a search needs costs a second read, so only an overdue search may do that.
fn Schedule.plan(self, now: MonotonicTime) -> Plan? {
  // An overdue search always gets the next idle buffer, unless another's limit passed earlier.
  claim if @has_overdue(now) and @has_idle_buffer() {
    result is some(plan) and plan.purpose is :overdue(seat) and @is_most_overdue(seat, now)
  }

  claim if result is some(plan) { plan.buffer < @buffers.size and @is_idle(plan.buffer) }

  // Nobody goes first before their limit.
  claim if result is some(plan) and plan.purpose is :overdue(seat) { @is_most_overdue(seat, now) }

  buffer = try @cheapest_buffer()
  if @most_overdue(now) is some(seat) { return Plan { buffer, purpose: :overdue(seat) } }
  if @wanters.kept_for_count(buffer) > 0 { return none }
  if @wanters.has_starving() { return Plan { buffer, purpose: :starving } }
  low = @wanters.running_low(@backlog.seats, @read_ahead)
  if low.is_empty() { none } else { Plan { buffer, purpose: :running_low(low) } }
}

fn Schedule.chunk_for(self, purpose: Purpose) -> Size {
  chunk = match purpose {
    :overdue(seat) => @backlog.most_relevant(@wanters.starving(), wanted_by: seat)
    :starving => @backlog.most_relevant(@wanters.starving())
    :running_low(seats) => @backlog.most_relevant(seats)
  }

  chunk else panic("a load is only planned for a search that has a chunk in the backlog")
}

// Returns the starving search whose limit passed first, or none if no limit has passed.
fn Schedule.most_overdue(self, now: MonotonicTime) -> Size? {
  claim if result is some(seat) { @is_most_overdue(seat, now) } else { not @has_overdue(now) }

  if not @may_have_overdue(now) { return none }

  var overdue_seat: Size? = none, earliest = now
  for seat in @wanters.starving().iter() {
    invariant if overdue_seat is some(found) {
      @is_overdue(found, now) and @statuses[found] == :waiting(earliest)
    } else {
      earliest == now
    }

    invariant every other: Size { _rest.has(other) or not @is_overdue(other, earliest) }

    if @statuses[seat] is :waiting(limit) and limit < earliest {
      overdue_seat = seat
      earliest = limit
    }
  }

  overdue_seat
}

fn Schedule.earliest_limit(self) -> MonotonicTime? {
  claim every status in @statuses {
    if status is :waiting(limit) { result is some(earliest) and earliest <= limit }
  }

  var earliest: MonotonicTime? = none
  for status in @statuses {
    if status is :waiting(limit) { earliest = min(limit, earliest else limit) }
  }

  earliest
}

// Of the chunks that a search could have now, this is the one whose buffer is nearest to being
// free.
inline fn Schedule.ready_buffer_for(self, seat: Size) -> Size? {
  claim if result is some(index) { index < @buffers.size and @buffers[index].contents is :ready }

  var lowest: Size? = none, lowest_rank = (Int.max_value(), 0)
  @wanters.each_wanted_by(seat, index => {
    rank = (Int(@wanters.count(index)), Int(@buffers[index].chunk))
    if @buffers[index].contents is :ready and rank < lowest_rank {
      (lowest, lowest_rank) = (index, rank)
    }
  })

  lowest
}

// Of the buffers that nobody is using or filling, this is the one that would be missed least.
inline fn Schedule.cheapest_buffer(self) -> Size? {
  claim if result is some(index) {
    index < @buffers.size and @is_idle(index)
  } else {
    not @has_idle_buffer()
  }

  var lowest: Size? = none, lowest_rank = (0, 0, 0)
  for index, buffer in @buffers {
    if not @is_idle(index) { continue }
    rank =
      (Int(@wanters.kept_for_count(index)), Int(@wanters.count(index)), Int(buffer.load_number))
    if lowest is none or rank < lowest_rank { (lowest, lowest_rank) = (index, rank) }
  }

  lowest
}

fn Schedule.is_idle(self, index: Size) -> Bool {
  @user_counts[index] == 0 and @buffers[index].contents is not :loading
}

// Moves the searches that want a buffer's chunk out of the backlog, and on to that buffer.
fn move_wanters(load: Placement, edit backlog: Backlog, edit wanters: Wanters) {
  proved require load.buffer < wanters.buffer_count
  claim wanters.buffer_count == old wanters.buffer_count and wanters.has_same_waiting(old wanters)

  wanters.add_all(load.buffer, backlog.remove_chunk(load.chunk))
}

fn Schedule.reclaim(edit self, index: Size) {
  proved require index < @buffers.size
  claim @buffers.size == old @buffers.size
    and @user_counts == old @user_counts
    and @statuses == old @statuses

  @wanters.fall_behind(@evict(index))
}

// Stops offering a buffer's chunk, and returns the seats that still need it, for which it goes back
// in the backlog. Any searches that are using the buffer keep it until they're done.
fn Schedule.evict(edit self, index: Size) -> BitSet {
  proved require index < @buffers.size

  seats = @wanters.remove_all(index)
  @backlog.set_wanters(replace(edit @buffers[index], Buffer {}).chunk, seats)
  seats
}

// A schedule's claims don't hold partway through a change, so this is given just the fields.
inline fn hand_over(
  held: Placement,
  seat: Size,
  edit statuses: List<Status>,
  edit user_counts: List<u32>,
  edit wanters: Wanters,
) {
  require statuses[seat] is not :using(_)
  proved require held.buffer < wanters.buffer_count

  wanters.remove(held.buffer, seat)
  user_counts[held.buffer] += 1
  statuses[seat] = :using(held)
}

fn Schedule.drop_needs(edit self, seat: Size) {
  @backlog.remove_search(seat)
  @wanters.clear(seat)
  if @statuses[seat] is :waiting(_) { @statuses[seat] = :finished }
}

inline fn Schedule.stop_using(edit self, seat: Size) {
  :using(held) = @statuses[seat] else return
  @user_counts[held.buffer] -= 1
  @statuses[seat] = :between_chunks
}

// The claims above are written in these terms.

// The bits that say who's waiting are right, and so is `first_limit`.
spec fn Schedule.knows_who_waits(self) -> Bool {
  @has_first_limit() and every seat: Size { @wanters.is_waiting(seat) == @is_waiting(seat) }
}

spec fn Schedule.is_waiting(self, seat: Size) -> Bool {
  seat < @statuses.size and @statuses[seat] is :waiting(_)
}

spec fn Schedule.has_first_limit(self) -> Bool {
  every status in @statuses {
    if status is :waiting(limit) { @first_limit <= limit }
  }
}

// Each buffer's count of users is right, and a buffer that's being filled has none.
spec fn Schedule.protects_users(self) -> Bool {
  @user_counts.size == @buffers.size and every index, buffer in @buffers {
    @user_counts[index] == @statuses.count(status => status.is_using(index))
      and (buffer.contents is not :loading or @user_counts[index] == 0)
  }
}

spec fn Status.is_using(self, index: Int) -> Bool { self is :using(held) and held.buffer == index }

spec fn Schedule.has_idle_buffer(self) -> Bool {
  any index in 0..@buffers.size { @is_idle(index) }
}

spec fn Schedule.is_past_limit(self, seat: Size, now: MonotonicTime) -> Bool {
  seat < @statuses.size and @statuses[seat] is :waiting(limit) and now > limit
}

spec fn Schedule.is_overdue(self, seat: Size, now: MonotonicTime) -> Bool {
  @is_past_limit(seat, now) and not @wanters.wants_any(seat)
}

spec fn Schedule.has_overdue(self, now: MonotonicTime) -> Bool {
  any seat in 0..@statuses.size { @is_overdue(seat, now) }
}

spec fn Schedule.is_most_overdue(self, seat: Size, now: MonotonicTime) -> Bool {
  @is_overdue(seat, now) and @statuses[seat] is :waiting(limit) and not @has_overdue(limit)
}
