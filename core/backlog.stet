// The chunks that searches still need from the archive, indexed so that a loader can find the most
// relevant one without looking at them all.
//
// The catalog is divided into pages, which are the leaves of a tree of summaries. Each records the
// seats that want any chunk below it, and the most that want any single one. That bounds how
// relevant those chunks can be, whichever searches are starving at the moment, so nothing has to be
// updated when a search starves or is fed.

import bitset { BitSet }
import ./page { Page, PageSize }
import ./seats { Score, SeatTable, block_size, unfavored }

pub type Backlog {
  page_size: PageSize,
  pages: List<Page>,

  // Level 0 has a row for each page, and each later level has one for each block of the one before.
  // The last has at most one block.
  levels: List<SeatTable>,

  // A page is rebuilt in these. New memory would come from the heap of whichever thread is joining,
  // and no other thread could use it again.
  spare: Page = Page.new(),
  scratch: List<u16?> = [],

  // The seats that want any chunk.
  pub readonly seats: BitSet = BitSet.new(),
}

type Candidate { page: Int, score: Score }

// Smaller pages are quicker to change, but split more groups, and so leave more to compare.
pub fn Backlog.new(chunk_count: Size, page_size: PageSize = 8192) -> Backlog {
  page_count = chunk_count.ceil_div(page_size)
  var levels: List<SeatTable> = [SeatTable.new(page_count)], size = page_count
  while size > block_size {
    size = size.ceil_div(block_size)
    levels.push(SeatTable.new(size))
  }

  Backlog { page_size, pages: List.filled(page_count, Page.new()), levels }
}

// Records the chunks that a new search wants. Its seat mustn't want any yet.
pub fn Backlog.add_search(edit self, seat: Size, chunks: BitSet) {
  var from = 0

  while chunks.first_from(from) is some(chunk) {
    page = chunk / @page_size
    @spare.copy_adding(
      @pages[page],
      seat,
      chunks.key(),
      page * @page_size,
      @page_size,
      edit @scratch,
    )
    swap(edit @spare, edit @pages[page])
    @summarize(page)
    @seats.add(seat)
    from = (page + 1) * @page_size
  }
}

// Forgets all that a search still wants.
pub fn Backlog.remove_search(edit self, seat: Size) {
  if not @seats.remove(seat) { return }
  for page in 0..@pages.size {
    if not @levels[0].has(page, seat) { continue }
    @spare.copy_removing(@pages[page], seat)
    swap(edit @spare, edit @pages[page])
    if @pages[page].groups.size == 0 { @pages[page] = Page.new() }
    @summarize(page)
  }
}

// Takes a chunk out of the backlog, and returns the seats that wanted it.
pub fn Backlog.remove_chunk(edit self, chunk: Size) -> BitSet {
  page = chunk / @page_size
  group = @pages[page].group_of(chunk % @page_size) else return BitSet.new()
  wanters = @pages[page].groups.seats(group)
  if @pages[page].remove_chunk(chunk % @page_size) {
    @summarize(page)
    @seats = @levels[@levels.size - 1].all_seats()
  }

  wanters
}

// Sets the seats that want a chunk, which isn't in the backlog.
pub fn Backlog.set_wanters(edit self, chunk: Size, wanters: BitSet) {
  if wanters.is_empty() { return }
  @pages[chunk / @page_size].add_chunk(chunk % @page_size, wanters)
  @summarize(chunk / @page_size)
  @seats.add_all(wanters)
}

fn Backlog.summarize(edit self, page: Size) {
  @levels[0].set(page, BitSet.new())
  @levels[0].merge(page, @pages[page].groups, 0, @pages[page].groups.size)

  var row = page
  for level in 1..@levels.size {
    row /= block_size
    @levels[level].set(row, BitSet.new())
    @levels[level].merge(row, @levels[level - 1], row * block_size, (row + 1) * block_size)
  }
}

// Returns the chunk that the most of the `favored` seats want, or none if they want none. A tie
// goes to the chunk that the most seats want in all, and then to the lowest. If `wanted_by` is a
// seat, only its chunks are considered.
pub fn Backlog.most_relevant(self, favored: BitSet, wanted_by: Size? = none) -> Size? {
  if @pages.is_empty() { return none }

  var best = Candidate { page: -1, score: unfavored }
  @improve(edit best, favored.key(), wanted_by, @levels.size - 1, 0)
  page = try Size.of(best.page)
  page * @page_size + @pages[page].first_scoring(best.score, favored.key(), wanted_by)
}

// Looks below those of a block's rows that could beat `best`. The most promising goes first, since
// what it has usually rules the others out.
simd fn Backlog.improve(
  self,
  edit best: Candidate,
  favored: [u64],
  wanted_by: Size?,
  level: Size,
  block: Size,
) {
  bounds = @levels[level].scores(block, favored, wanted_by)
  var highest: Score = 0
  for k in 0..block_size { highest = max(highest, bounds[k]) }
  if highest < best.score { return }

  var most_promising = 0
  while bounds[most_promising] != highest { most_promising += 1 }

  pages_per_row = block_size.pow(level)
  for turn in 0..block_size {
    child = (most_promising + turn) % block_size
    row = block * block_size + child
    if not Candidate { page: row * pages_per_row, score: bounds[child] }.beats(best) { continue }
    if level > 0 {
      // allow(may-not-terminate): each call is a level further down, and there are at most 14.
      @improve(edit best, favored, wanted_by, level - 1, row)
    } else {
      found = Candidate { page: row, score: @pages[row].groups.highest_score(favored, wanted_by) }
      if found.beats(best) { best = found }
    }
  }
}

fn Candidate.beats(self, other: Candidate) -> Bool {
  @score > other.score or (@score == other.score and @page < other.page)
}
