// A slow, plain model of the whole schedule, including its rests, rewrites and line. It looks at
// every chunk in place of an index. The real one has to make just the same decisions.

import bitset { BitSet }
import ../core/schedule { Placement, Status }

type Search { status: Status, in_backlog: Size = 0, in_buffers: Size = 0, is_behind: Bool = false }

type Contents = empty | loading | ready

type Buffer {
  contents: Contents = :empty,
  chunk: Size = 0,
  wanted_by: BitSet = BitSet.new(),
  user_count: Size = 0,
  load_number: Size = 0,
}

type Purpose = overdue(Size) | starving | running_low

type Plan { buffer: Size, purpose: Purpose }

pub type PlainSchedule {
  backlog: List<BitSet>,  // The seats that want each chunk.
  buffers: List<Buffer>,
  read_ahead: Size,
  searches: List<Search> = [],
  loads_started: Size = 0,

  // The searches that were past their limits when a read last came to nothing, from first to last.
  line: List<Size> = [],

  // By chunk. A resting chunk stays in the backlog, and each decision passes over it.
  tries_used: List<Size>,
  rest_ends: List<MonotonicTime?>,

  // Each rewritten chunk, and how many loads had started by then.
  rewrites: List<(Size, Size)> = [],
}

pub fn PlainSchedule.new(
  chunk_count: Size,
  buffer_count: Size,
  read_ahead: Size = 0,
) -> PlainSchedule {
  buffers = List.filled(buffer_count, Buffer {})
  PlainSchedule {
    backlog: List.filled(chunk_count, BitSet.new()),
    buffers,
    read_ahead,
    tries_used: List.filled(chunk_count, 0),
    rest_ends: List.filled(chunk_count, none),
  }
}

pub fn PlainSchedule.status(self, seat: Size) -> Status { @searches[seat].status }

pub fn PlainSchedule.join(edit self, chunks: BitSet, now: MonotonicTime) -> Size {
  if @most_overdue(now) is not none {
    if @cheapest_buffer() is some(index) {
      @reclaim(index)
    } else {
      for index in 0..@buffers.size {
        if @buffers[index].contents is :ready and chunks.has(@buffers[index].chunk) {
          @reclaim(index)
        }
      }
    }
  }

  seat = @searches.find_where(search => search.status is :vacant) else @searches.size
  @searches.grow_to(seat + 1, Search { status: :vacant })
  for chunk in chunks.iter() { @backlog[chunk].add(seat) }

  @searches[seat] = Search { status: :between_chunks, in_backlog: chunks.count() }
  for index in 0..@buffers.size {
    chunk = @buffers[index].chunk
    if @buffers[index].contents is not :empty and chunks.has(chunk) { @move_wanters(chunk, index) }
  }

  seat
}

pub fn PlainSchedule.ask(edit self, seat: Size, limit: MonotonicTime) {
  @line.retain(other => other != seat)
  @stop_using(seat)
  if @ready_buffer_for(seat) is some(index) {
    @hand_over(index, seat)
    return
  }

  edit search = @searches[seat]
  search.status = :waiting(limit)
  search.finish_if_done()
  search.is_behind = false
}

pub fn PlainSchedule.leave(edit self, seat: Size) {
  @stop_using(seat)
  @drop_needs(seat)
  @searches[seat] = Search { status: :vacant }
}

pub fn PlainSchedule.can_load(self, now: MonotonicTime) -> Bool { @plan(now) is not none }

pub fn PlainSchedule.start_load(edit self, now: MonotonicTime) -> Placement? {
  Plan { buffer: index, purpose } = try @plan(now)
  chunk = @chunk_for(purpose)
  @reclaim(index)

  @loads_started += 1
  @buffers[index] = Buffer { contents: :loading, chunk, load_number: @loads_started }
  @move_wanters(chunk, index)
  Placement { chunk, buffer: index }
}

pub fn PlainSchedule.finish_load(edit self, index: Size) -> List<Size> {
  @buffers[index].contents = :ready
  @forget_tries(@buffers[index].chunk)
  var fed = List<Size>()
  for seat in @buffers[index].wanted_by.list() {
    if @searches[seat].status is not :waiting(_) { continue }
    @hand_over(index, seat)
    fed.push(seat)
  }

  fed
}

pub fn PlainSchedule.abandon_load(edit self, index: Size, now: MonotonicTime) {
  @send_back(@evict(index).list(), now)
}

fn PlainSchedule.send_back(edit self, seats: [Size], now: MonotonicTime) {
  line = @line_at(now)
  @line = line.filter(seat => not seats.has(seat)) + line.filter(seat => seats.has(seat))
}

fn PlainSchedule.line_at(self, now: MonotonicTime) -> List<Size> {
  var arrivals = List<(MonotonicTime, Size)>()
  for seat, search in @searches {
    if search.status is :waiting(limit) and now > limit and not @line.has(seat) {
      arrivals.push((limit, seat))
    }
  }

  @line.filter(seat => @searches[seat].status is :waiting(_))
    + arrivals.sorted().map(arrival => arrival.1)
}

pub fn PlainSchedule.mark_rewritten(edit self, chunk: Size) {
  @rewrites.push((chunk, @loads_started))
  @forget_tries(chunk)
  for index in 0..@buffers.size {
    if @buffers[index].contents is :ready and @is_outdated(index) { _ = @evict(index) }
  }
}

pub fn PlainSchedule.is_outdated(self, index: Size) -> Bool {
  buffer = @buffers[index]
  @rewrites.any(((chunk, started)) => chunk == buffer.chunk and buffer.load_number <= started)
}

pub fn PlainSchedule.rest_load(edit self, index: Size, now: MonotonicTime, until: MonotonicTime) {
  chunk = @buffers[index].chunk
  @abandon_load(index, now)
  @tries_used[chunk] += 1
  @rest_ends[chunk] = until
  @forget_unneeded_tries()
}

pub fn PlainSchedule.end_rests(edit self, now: MonotonicTime) {
  for edit end in @rest_ends {
    if end is some(time) and time <= now { end = none }
  }
}

pub fn PlainSchedule.next_rest_end(self) -> MonotonicTime? {
  @rest_ends.filter_map(end => end).min()
}

pub fn PlainSchedule.all_tries_used(self) -> [Size] { @tries_used }

fn PlainSchedule.forget_tries(edit self, chunk: Size) {
  @tries_used[chunk] = 0
  @rest_ends[chunk] = none
}

fn PlainSchedule.forget_unneeded_tries(edit self) {
  for chunk in 0..@backlog.size {
    is_needed = not @backlog[chunk].is_empty()
      or @buffers.any(buffer => buffer.chunk == chunk and not buffer.wanted_by.is_empty())
    if not is_needed { @forget_tries(chunk) }
  }
}

pub fn PlainSchedule.lose_chunk(edit self, index: Size, now: MonotonicTime) -> List<Size> {
  chunk = @buffers[index].chunk
  seats = @evict(index).list()
  @send_back(seats, now)
  @backlog[chunk].clear()
  @forget_tries(chunk)
  for seat in seats {
    @searches[seat].in_backlog -= 1
    @searches[seat].finish_if_done()
  }

  seats
}

fn Search.finish_if_done(edit self) {
  if @status is :waiting(_) and @in_backlog + @in_buffers == 0 { @status = :finished }
}

fn Search.is_starving(self) -> Bool { @status is :waiting(_) and @in_buffers == 0 }

fn Search.is_running_low(self, read_ahead: Size) -> Bool {
  @in_buffers < read_ahead and not @is_behind
}

fn PlainSchedule.plan(self, now: MonotonicTime) -> Plan? {
  buffer = try @cheapest_buffer()
  if @most_overdue(now) is some(seat) { return Plan { buffer, purpose: :overdue(seat) } }
  if @kept_for_count(@buffers[buffer]) > 0 { return none }
  if not @seats_where(Search.is_starving).is_empty() { return Plan { buffer, purpose: :starving } }
  if @seats_where(search => search.is_running_low(@read_ahead)).is_empty() { return none }
  Plan { buffer, purpose: :running_low }
}

fn PlainSchedule.chunk_for(self, purpose: Purpose) -> Size {
  chunk = match purpose {
    :overdue(seat) => @most_relevant(@seats_where(Search.is_starving), wanted_by: seat)
    :starving => @most_relevant(@seats_where(Search.is_starving))
    :running_low => @most_relevant(@seats_where(search => search.is_running_low(@read_ahead)))
  }

  chunk else panic("a load is only planned for a search that has a chunk in the backlog")
}

fn PlainSchedule.most_relevant(self, favored: BitSet, wanted_by: Size? = none) -> Size? {
  var best: Size? = none, best_counts = (0, 0)
  for chunk, wanters in @backlog {
    if @rest_ends[chunk] is not none { continue }
    if wanted_by is some(seat) and not wanters.has(seat) { continue }
    counts = (Int(wanters.count_shared(favored)), Int(wanters.count()))
    if counts.0 > 0 and counts > best_counts { (best, best_counts) = (chunk, counts) }
  }

  best
}

fn PlainSchedule.most_overdue(self, now: MonotonicTime) -> Size? {
  starving = @seats_where(Search.is_starving)
  @line_at(now).filter(seat => starving.has(seat)).first()
}

fn PlainSchedule.kept_for_count(self, buffer: Buffer) -> Size {
  var count = 0
  for seat in buffer.wanted_by.iter() { count += Int(not @searches[seat].is_behind) }
  count
}

// Only a search that needs a read of a chunk that isn't resting can be starving or running low.
fn PlainSchedule.seats_where(self, test: fn(Search) -> Bool) -> BitSet {
  var seats = BitSet.new()
  for chunk, wanters in @backlog {
    if @rest_ends[chunk] is none { seats.add_all(wanters) }
  }

  for seat, search in @searches {
    if not test(search) { seats.remove(seat) }
  }

  seats
}

fn PlainSchedule.ready_buffer_for(self, seat: Size) -> Size? {
  @lowest_buffer(
    buffer => buffer.contents is :ready and buffer.wanted_by.has(seat),
    buffer => (buffer.wanted_by.count(), buffer.chunk),
  )
}

fn PlainSchedule.cheapest_buffer(self) -> Size? {
  @lowest_buffer(
    buffer => buffer.contents is not :loading and buffer.user_count == 0,
    buffer => (@kept_for_count(buffer), buffer.wanted_by.count(), buffer.load_number),
  )
}

fn PlainSchedule.lowest_buffer<Rank: Ordered + Plain>(
  self,
  is_eligible: fn(Buffer) -> Bool,
  rank_of: fn(Buffer) -> Rank,
) -> Size? {
  var lowest: (Size, Rank)? = none
  for index, buffer in @buffers {
    if not is_eligible(buffer) { continue }
    rank = rank_of(buffer)
    if lowest is some((_, lowest_rank)) and lowest_rank <= rank { continue }
    lowest = (index, rank)
  }

  (try lowest).0
}

fn PlainSchedule.move_wanters(edit self, chunk: Size, index: Size) {
  wanters = replace(edit @backlog[chunk], BitSet.new())
  for seat in wanters.iter() {
    @searches[seat].in_backlog -= 1
    @searches[seat].in_buffers += 1
  }

  @buffers[index].wanted_by.add_all(wanters)
}

fn PlainSchedule.reclaim(edit self, index: Size) {
  for seat in @evict(index).iter() { @searches[seat].is_behind = true }
}

fn PlainSchedule.evict(edit self, index: Size) -> BitSet {
  evicted = replace(edit @buffers[index], Buffer { user_count: @buffers[index].user_count })
  if evicted.contents is not :empty { @backlog[evicted.chunk] = evicted.wanted_by }
  for seat in evicted.wanted_by.iter() {
    @searches[seat].in_buffers -= 1
    @searches[seat].in_backlog += 1
  }

  evicted.wanted_by
}

fn PlainSchedule.hand_over(edit self, index: Size, seat: Size) {
  edit buffer = @buffers[index]
  buffer.wanted_by.remove(seat)
  buffer.user_count += 1
  @searches[seat].in_buffers -= 1
  @searches[seat].status = :using(Placement { chunk: buffer.chunk, buffer: index })
}

pub fn PlainSchedule.drop_needs(edit self, seat: Size) {
  for edit wanters in @backlog { wanters.remove(seat) }
  for edit buffer in @buffers { buffer.wanted_by.remove(seat) }
  @searches[seat].in_backlog = 0
  @searches[seat].in_buffers = 0
  @forget_unneeded_tries()
  @searches[seat].finish_if_done()
}

fn PlainSchedule.stop_using(edit self, seat: Size) {
  :using(held) = @searches[seat].status else return
  @buffers[held.buffer].user_count -= 1
  @searches[seat].status = :between_chunks
}
