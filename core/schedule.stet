// Decides which chunk is read into which buffer, and which search gets it when. It only keeps the
// books: the chunks' data, the threads and the clock are its caller's.

import bitset { BitSet }
import ./backlog { Backlog }

// A chunk, and the buffer that it's in or is being read into.
pub data Placement { chunk: Size, buffer: Size }

// What the search in a seat is doing.
pub type Status = vacant | joined | waiting | using(Placement) | finished

// Each chunk that a search still needs is either in the backlog or in a buffer's `wanted_by`.
type Search { status: Status, in_backlog: Size = 0, in_buffers: Size = 0 }

type Contents = empty | loading | ready

type Buffer {
  contents: Contents = :empty,
  chunk: Size = 0,
  wanted_by: BitSet = BitSet.new(),
  user_count: Size = 0,
  load_number: Size = 0,  // The higher this is, the more recently the chunk was read.
}

pub type Schedule {
  backlog: Backlog,
  buffers: List<Buffer>,
  searches: List<Search> = [],
  loads_started: Size = 0,
}

pub fn Schedule.new(chunk_count: Size, buffer_count: Size) -> Schedule {
  Schedule { backlog: Backlog.new(chunk_count), buffers: List.filled(buffer_count, Buffer {}) }
}

pub fn Schedule.status(self, seat: Size) -> Status { @searches[seat].status }

// Adds a search, and returns its seat. Its chunks have to be in the catalog.
pub fn Schedule.join(edit self, chunks: BitSet) -> Size {
  seat = @searches.find_where(search => search.status is :vacant) else @searches.size
  @searches.grow_to(seat + 1, Search { status: :vacant })
  @backlog.add_search(seat, chunks)

  var search = Search { status: :joined, in_backlog: chunks.count() }
  for edit buffer in @buffers {
    if buffer.contents is :empty or not chunks.has(buffer.chunk) { continue }
    buffer.wanted_by.add_all(@backlog.remove_chunk(buffer.chunk))
    search.in_backlog -= 1
    search.in_buffers += 1
  }

  @searches[seat] = search
  seat
}

// The search is done with any chunk that it was using, and asks for another. Its status then says
// whether it has one.
pub fn Schedule.ask(edit self, seat: Size) {
  @stop_using(seat)
  if @ready_buffer_for(seat) is some(index) {
    @hand_over(index, seat)
    return
  }

  edit search = @searches[seat]
  search.status = if search.in_backlog + search.in_buffers == 0 { :finished } else { :waiting }
}

// Frees a search's seat, whether or not it has finished.
pub fn Schedule.leave(edit self, seat: Size) {
  @stop_using(seat)
  @backlog.remove_search(seat)
  for edit buffer in @buffers { buffer.wanted_by.remove(seat) }
  @searches[seat] = Search { status: :vacant }
}

// Chooses a chunk to read and reserves a buffer for it, or returns none if loaders have to wait.
pub fn Schedule.start_load(edit self) -> Placement? {
  index = try @cheapest_buffer()
  if not @buffers[index].wanted_by.is_empty() { return none }
  chunk = try @backlog.most_relevant(@seats_where(Search.is_starving))

  wanted_by = @backlog.remove_chunk(chunk)
  for seat in wanted_by.iter() {
    @searches[seat].in_backlog -= 1
    @searches[seat].in_buffers += 1
  }

  @loads_started += 1
  @buffers[index] = Buffer { contents: :loading, chunk, wanted_by, load_number: @loads_started }
  Placement { chunk, buffer: index }
}

// Records that a chunk has been read, and returns the seats that were waiting and now have it.
// They get it at once, so that it can't be replaced before their threads have woken.
pub fn Schedule.finish_load(edit self, index: Size) -> List<Size> {
  @buffers[index].contents = :ready
  fed = @buffers[index].wanted_by.iter().filter(seat => @searches[seat].status is :waiting)
  for seat in fed { @hand_over(index, seat) }
  fed
}

fn Search.is_starving(self) -> Bool { @status is :waiting and @in_buffers == 0 }

fn Schedule.seats_where(self, test: fn(Search) -> Bool) -> BitSet {
  var seats = BitSet.new()
  for seat, search in @searches {
    if test(search) { seats.add(seat) }
  }

  seats
}

// Of the chunks that a search could have now, this is the one whose buffer is nearest to being
// free.
fn Schedule.ready_buffer_for(self, seat: Size) -> Size? {
  @lowest_buffer(
    buffer => buffer.contents is :ready and buffer.wanted_by.has(seat),
    buffer => (buffer.wanted_by.count(), buffer.chunk),
  )
}

// Of the buffers that nobody is using or filling, this is the one that would be missed least.
fn Schedule.cheapest_buffer(self) -> Size? {
  @lowest_buffer(
    buffer => buffer.contents is not :loading and buffer.user_count == 0,
    buffer => (buffer.wanted_by.count(), buffer.load_number),
  )
}

fn Schedule.lowest_buffer<Rank: Ordered + Plain>(
  self,
  is_eligible: fn(Buffer) -> Bool,
  rank_of: fn(Buffer) -> Rank,
) -> Size? {
  var lowest: (Size, Rank)? = none
  for index, buffer in @buffers {
    if not is_eligible(buffer) { continue }
    rank = rank_of(buffer)
    if lowest is some((_, lowest_rank)) and lowest_rank <= rank { continue }
    lowest = (index, rank)
  }

  (try lowest).0
}

fn Schedule.hand_over(edit self, index: Size, seat: Size) {
  edit buffer = @buffers[index]
  buffer.wanted_by.remove(seat)
  buffer.user_count += 1
  @searches[seat].in_buffers -= 1
  @searches[seat].status = :using(Placement { chunk: buffer.chunk, buffer: index })
}

fn Schedule.stop_using(edit self, seat: Size) {
  if @searches[seat].status is :using(held) { @buffers[held.buffer].user_count -= 1 }
}
