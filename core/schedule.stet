// Decides which chunk is read into which buffer, and which search gets it when. It only keeps the
// books: the chunks' data, the threads and the clock are its caller's.

import bitset { BitSet }
import ./backlog { Backlog }

// A chunk, and the buffer that it's in or is being read into.
pub data Placement { chunk: Size, buffer: Size }

// What the search in a seat is doing. One that's waiting reaches its limit at the given time.
pub type Status = vacant | between_chunks | waiting(MonotonicTime) | using(Placement) | finished

// Each chunk that a search still needs is either in the backlog or in a buffer's `wanted_by`.
type Search {
  status: Status,
  in_backlog: Size = 0,
  in_buffers: Size = 0,

  // Set when an overdue search takes a buffer that this one needed, and cleared when this one next
  // has to wait. No chunk is kept for it meanwhile. Otherwise a stalled search would make the
  // others wait out their limits for every chunk.
  is_behind: Bool = false,
}

type Contents = empty | loading | ready

type Buffer {
  contents: Contents = :empty,
  chunk: Size = 0,
  wanted_by: BitSet = BitSet.new(),
  user_count: Size = 0,
  load_number: Size = 0,  // The higher this is, the more recently the chunk was read.
}

// Whom a load is for, in order of priority.
type Purpose = overdue(Size) | starving | running_low

// The buffer that the next load will fill, and why.
type Plan { buffer: Size, purpose: Purpose }

pub type Schedule {
  backlog: Backlog,
  buffers: List<Buffer>,
  read_ahead: Size,
  searches: List<Search> = [],
  loads_started: Size = 0,
}
  claim every pub method {
    if (old self).protects_users() { @protects_users() }
  }

// While nobody is starving, spare buffers are filled until each search has `read_ahead` chunks.
pub fn Schedule.new(chunk_count: Size, buffer_count: Size, read_ahead: Size = 0) -> Schedule {
  claim result.protects_users()

  buffers = List.filled(buffer_count, Buffer {})
  Schedule { backlog: Backlog.new(chunk_count), buffers, read_ahead }
}

pub fn Schedule.status(self, seat: Size) -> Status { @searches[seat].status }

// Adds a search, and returns its seat. Its chunks have to be in the catalog.
pub fn Schedule.join(edit self, chunks: BitSet, now: MonotonicTime) -> Size {
  // A stream of newcomers could keep every buffer in use forever, and shut an overdue search out.
  if @cheapest_buffer() is none and @most_overdue(now) is not none {
    for index in 0..@buffers.size {
      invariant if (old self).protects_users() { @protects_users() }

      if @buffers[index].contents is :ready and chunks.has(@buffers[index].chunk) {
        @reclaim(index)
      }
    }
  }

  seat = @searches.find_where(search => search.status is :vacant) else @searches.size
  @searches.grow_to(seat + 1, Search { status: :vacant })
  @backlog.add_search(seat, chunks)

  @searches[seat] = Search { status: :between_chunks, in_backlog: chunks.count() }
  for index in 0..@buffers.size {
    invariant if (old self).protects_users() { @protects_users() }

    chunk = @buffers[index].chunk
    if @buffers[index].contents is not :empty and chunks.has(chunk) { @move_wanters(chunk, index) }
  }

  seat
}

// The search is done with any chunk that it was using, and asks for another. Its status then says
// whether it has one. If it's still starving after `limit`, it goes first.
pub fn Schedule.ask(edit self, seat: Size, limit: MonotonicTime) {
  @stop_using(seat)
  if @ready_buffer_for(seat) is some(index) {
    @hand_over(index, seat)
    return
  }

  edit search = @searches[seat]
  search.status = if search.in_backlog + search.in_buffers == 0 {
    :finished
  } else {
    :waiting(limit)
  }

  search.is_behind = false
}

// Frees a search's seat, whether or not it has finished.
pub fn Schedule.leave(edit self, seat: Size) {
  @stop_using(seat)
  @drop_needs(seat)
  @searches[seat] = Search { status: :vacant }
}

pub fn Schedule.can_load(self, now: MonotonicTime) -> Bool { @plan(now) is not none }

// Chooses a chunk to read and reserves a buffer for it, or returns none if loaders have to wait.
pub fn Schedule.start_load(edit self, now: MonotonicTime) -> Placement? {
  // No chunk is replaced while it's in use, and no two loads fill the same buffer.
  claim if (old self).protects_users() and result is some(load) {
    every search in old @searches { not search.is_using(load.buffer) }
  }

  claim if result is some(load) {
    (old @buffers)[load.buffer].contents is not :loading
      and @buffers[load.buffer].contents is :loading
  }

  // An overdue search isn't left waiting while a buffer is idle.
  claim if (old @searches).any(search => search.is_overdue(now))
      and (old @buffers).any(buffer => buffer.is_idle()) {
    result is not none
  }

  Plan { buffer: index, purpose } = try @plan(now)
  chunk = @chunk_for(purpose)
  @reclaim(index)

  @loads_started += 1
  @buffers[index] = Buffer { contents: :loading, chunk, load_number: @loads_started }
  @move_wanters(chunk, index)
  Placement { chunk, buffer: index }
}

// Records that a chunk has been read, and returns the seats that were waiting and now have it.
// They get it at once, so that it can't be replaced before their threads have woken.
pub fn Schedule.finish_load(edit self, index: Size) -> List<Size> {
  @buffers[index].contents = :ready
  var fed = List<Size>()
  for seat in @buffers[index].wanted_by.list() {
    if @searches[seat].status is not :waiting(_) { continue }
    @hand_over(index, seat)
    fed.push(seat)
  }

  fed
}

// Gives up on a load, so that its chunk can be chosen again.
pub fn Schedule.abandon_load(edit self, index: Size) { _ = @evict(index) }

// Records that a chunk can't be read, and returns the seats that needed it. They get no more
// chunks.
pub fn Schedule.fail_load(edit self, index: Size) -> List<Size> {
  failed = @evict(index).list()
  for seat in failed {
    @drop_needs(seat)
    if @searches[seat].status is :waiting(_) { @searches[seat].status = :finished }
  }

  failed
}

fn Search.is_starving(self) -> Bool { @status is :waiting(_) and @in_buffers == 0 }

// Reading ahead for a search that's behind would be a waste, since the chunk wouldn't be kept.
fn Search.is_running_low(self, read_ahead: Size) -> Bool {
  @in_backlog > 0 and @in_buffers < read_ahead and not @is_behind
}

// Dropping a chunk that a search needs costs a second read, so only an overdue search may do that.
fn Schedule.plan(self, now: MonotonicTime) -> Plan? {
  // An overdue search always gets the next idle buffer, unless another's limit passed earlier.
  claim if @searches.any(search => search.is_overdue(now))
      and @buffers.any(buffer => buffer.is_idle()) {
    result is some(plan) and plan.purpose is :overdue(seat) and @is_most_overdue(seat, now)
  }

  claim if result is some(plan) {
    plan.buffer < @buffers.size and @buffers[plan.buffer].is_idle()
  }

  // Nobody goes first before their limit.
  claim if result is some(plan) and plan.purpose is :overdue(seat) { @is_most_overdue(seat, now) }

  buffer = try @cheapest_buffer()
  if @most_overdue(now) is some(seat) { return Plan { buffer, purpose: :overdue(seat) } }
  if @kept_for_count(@buffers[buffer]) > 0 { return none }
  if @searches.any(Search.is_starving) { return Plan { buffer, purpose: :starving } }
  if not @searches.any(search => search.is_running_low(@read_ahead)) { return none }
  Plan { buffer, purpose: :running_low }
}

fn Schedule.chunk_for(self, purpose: Purpose) -> Size {
  chunk = match purpose {
    :overdue(seat) => @backlog.most_relevant(@seats_where(Search.is_starving), wanted_by: seat)
    :starving => @backlog.most_relevant(@seats_where(Search.is_starving))
    :running_low =>
      @backlog.most_relevant(@seats_where(search => search.is_running_low(@read_ahead)))
  }

  chunk else panic("a load is only planned for a search that has a chunk in the backlog")
}

// Returns the starving search whose limit passed first, or none if no limit has passed.
fn Schedule.most_overdue(self, now: MonotonicTime) -> Size? {
  claim if result is some(seat) {
    @is_most_overdue(seat, now)
  } else {
    every search in @searches { not search.is_overdue(now) }
  }

  var overdue_seat: Size? = none, earliest = now
  for seat, search in @searches {
    invariant if overdue_seat is some(found) {
      found < seat
        and @searches[found].is_overdue(now)
        and @searches[found].status == :waiting(earliest)
    } else {
      earliest == now
    }

    if search.is_starving() and search.status is :waiting(limit) and limit < earliest {
      overdue_seat = seat
      earliest = limit
    }
  }

  overdue_seat
}

fn Schedule.kept_for_count(self, buffer: Buffer) -> Size {
  var count = 0
  for seat in buffer.wanted_by.iter() { count += Int(not @searches[seat].is_behind) }
  count
}

fn Schedule.seats_where(self, test: fn(Search) -> Bool) -> BitSet {
  var seats = BitSet.new()
  for seat, search in @searches {
    if test(search) { seats.add(seat) }
  }

  seats
}

// Of the chunks that a search could have now, this is the one whose buffer is nearest to being
// free.
fn Schedule.ready_buffer_for(self, seat: Size) -> Size? {
  @lowest_buffer(
    buffer => buffer.contents is :ready and buffer.wanted_by.has(seat),
    buffer => (buffer.wanted_by.count(), buffer.chunk),
  )
}

// Of the buffers that nobody is using or filling, this is the one that would be missed least.
fn Schedule.cheapest_buffer(self) -> Size? {
  @lowest_buffer(
    buffer => buffer.contents is not :loading and buffer.user_count == 0,
    buffer => (@kept_for_count(buffer), buffer.wanted_by.count(), buffer.load_number),
  )
}

fn Schedule.lowest_buffer<Rank: Ordered + Plain>(
  self,
  is_eligible: fn(Buffer) -> Bool,
  rank_of: fn(Buffer) -> Rank,
) -> Size? {
  claim if result is some(index) {
    index < @buffers.size and is_eligible(@buffers[index])
  } else {
    not @buffers.any(is_eligible)
  }

  var lowest: (Size, Rank)? = none
  for index, buffer in @buffers {
    if not is_eligible(buffer) { continue }
    rank = rank_of(buffer)
    if lowest is some((_, lowest_rank)) and lowest_rank <= rank { continue }
    lowest = (index, rank)
  }

  (try lowest).0
}

// Moves the searches that want a chunk out of the backlog, and on to the buffer that has it.
fn Schedule.move_wanters(edit self, chunk: Size, index: Size) {
  claim if (old self).protects_users() { @protects_users() }
  claim @buffers.size == old @buffers.size
    and @buffers[index].contents == (old @buffers)[index].contents

  wanters = @backlog.remove_chunk(chunk)
  for seat in wanters.iter() {
    @searches[seat].in_backlog -= 1
    @searches[seat].in_buffers += 1
  }

  @buffers[index].wanted_by.add_all(wanters)
}

fn Schedule.reclaim(edit self, index: Size) {
  claim if (old self).protects_users() { @protects_users() }
  claim @buffers.size == old @buffers.size
    and @buffers[index].user_count == (old @buffers)[index].user_count

  for seat in @evict(index).iter() { @searches[seat].is_behind = true }
}

// Stops offering a buffer's chunk, and returns the seats that still need it, for which it goes back
// in the backlog. Any searches that are using the buffer keep it until they're done.
fn Schedule.evict(edit self, index: Size) -> BitSet {
  evicted = replace(edit @buffers[index], Buffer { user_count: @buffers[index].user_count })
  if evicted.contents is not :empty { @backlog.set_wanters(evicted.chunk, evicted.wanted_by) }
  for seat in evicted.wanted_by.iter() {
    @searches[seat].in_buffers -= 1
    @searches[seat].in_backlog += 1
  }

  evicted.wanted_by
}

fn Schedule.hand_over(edit self, index: Size, seat: Size) {
  edit buffer = @buffers[index]
  buffer.wanted_by.remove(seat)
  buffer.user_count += 1
  @searches[seat].in_buffers -= 1
  @searches[seat].status = :using(Placement { chunk: buffer.chunk, buffer: index })
}

fn Schedule.drop_needs(edit self, seat: Size) {
  @backlog.remove_search(seat)
  for edit buffer in @buffers { buffer.wanted_by.remove(seat) }
  @searches[seat].in_backlog = 0
  @searches[seat].in_buffers = 0
}

fn Schedule.stop_using(edit self, seat: Size) {
  :using(held) = @searches[seat].status else return
  @buffers[held.buffer].user_count -= 1
  @searches[seat].status = :between_chunks
}

// The claims above are written in these terms.

// Each buffer's count of users is right, and a buffer that's being filled has none.
pub spec fn Schedule.protects_users(self) -> Bool {
  every index, buffer in @buffers {
    buffer.user_count == @searches.count(search => search.is_using(index))
      and (buffer.contents is not :loading or buffer.user_count == 0)
  }
}

spec fn Search.is_using(self, index: Int) -> Bool {
  @status is :using(held) and held.buffer == index
}

spec fn Search.is_overdue(self, now: MonotonicTime) -> Bool {
  @status is :waiting(limit) and now > limit and @in_buffers == 0
}

spec fn Buffer.is_idle(self) -> Bool { @contents is not :loading and @user_count == 0 }

spec fn Schedule.is_most_overdue(self, seat: Size, now: MonotonicTime) -> Bool {
  seat < @searches.size
    and @searches[seat].is_overdue(now)
    and @searches[seat].status is :waiting(limit)
    and every other in @searches { not other.is_overdue(limit) }
}
