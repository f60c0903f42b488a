// The chunks that searches still need from the archive, indexed so that a loader can find the most
// relevant one without looking at them all.
//
// The catalog is divided into pages, and a summary of each records the seats that want any of its
// chunks, and the most that want any single one. That bounds how relevant those chunks can be,
// whichever searches are starving at the moment, so nothing has to be updated when a search starves
// or is fed.

import bitset { BitSet }
import ./page { Page, PageSize }
import ./seats { Score, SeatTable, unfavored }

pub type Backlog {
  page_size: PageSize,
  pages: List<Page>,
  summaries: SeatTable,

  // A page is rebuilt into this, and they then change places. New memory would come from the heap
  // of whichever thread is joining, and no other thread could use it again.
  spare: Page = Page.new(),

  // The seats that want any chunk.
  pub readonly seats: BitSet = BitSet.new(),
}

// Smaller pages are quicker to change, but split more groups, and so leave more to compare.
pub fn Backlog.new(chunk_count: Size, page_size: PageSize = 8192) -> Backlog {
  page_count = chunk_count.ceil_div(page_size)
  Backlog {
    page_size,
    pages: List.filled(page_count, Page.new()),
    summaries: SeatTable.new(page_count),
  }
}

// Records the chunks that a new search wants. Its seat mustn't want any yet.
pub fn Backlog.add_search(edit self, seat: Size, chunks: BitSet) {
  var from = 0

  while chunks.first_from(from) is some(chunk) {
    page = chunk / @page_size
    @spare.copy_adding(@pages[page], seat, chunks.key(), page * @page_size, @page_size)
    swap(edit @spare, edit @pages[page])
    @summarize(page)
    @seats.add(seat)
    from = (page + 1) * @page_size
  }
}

// Forgets all that a search still wants.
pub fn Backlog.remove_search(edit self, seat: Size) {
  if not @seats.remove(seat) { return }
  for page in 0..@pages.size {
    if not @summaries.has(page, seat) { continue }
    @spare.copy_removing(@pages[page], seat)
    swap(edit @spare, edit @pages[page])
    if @pages[page].groups.size == 0 { @pages[page] = Page.new() }
    @summarize(page)
  }
}

// Takes a chunk out of the backlog, and returns the seats that wanted it.
pub fn Backlog.remove_chunk(edit self, chunk: Size) -> BitSet {
  page = chunk / @page_size
  group = @pages[page].group_of(chunk % @page_size) else return BitSet.new()
  wanters = @pages[page].groups.seats(group)
  if @pages[page].remove_chunk(chunk % @page_size) {
    @summarize(page)
    @seats = @summaries.all_seats()
  }

  wanters
}

// Sets the seats that want a chunk, which isn't in the backlog.
pub fn Backlog.set_wanters(edit self, chunk: Size, wanters: BitSet) {
  if wanters.is_empty() { return }
  @pages[chunk / @page_size].add_chunk(chunk % @page_size, wanters)
  @summarize(chunk / @page_size)
  @seats.add_all(wanters)
}

fn Backlog.summarize(edit self, page: Size) {
  @summaries.set(page, BitSet.new())
  @summaries.merge(page, @pages[page].groups, 0, @pages[page].groups.size)
}

// Returns the chunk that the most of the `favored` seats want, or none if they want none. A tie
// goes to the chunk that the most seats want in all, and then to the lowest. If `wanted_by` is a
// seat, only its chunks are considered.
pub fn Backlog.most_relevant(self, favored: BitSet, wanted_by: Size? = none) -> Size? {
  words = favored.key()

  // The most promising page goes first, since what it has usually rules the others out.
  highest = max(@summaries.highest_score(words, wanted_by), unfavored)
  (promising, _) = try @summaries.find_scoring(0, highest, words, wanted_by)
  var best_page = promising, best = @pages[promising].groups.highest_score(words, wanted_by)
  var from = 0

  while @summaries.find_scoring(from, max(best, unfavored), words, wanted_by)
      is some((page, bound)) {
    from = page + 1
    if page == promising or (bound == best and page > best_page) { continue }
    score = @pages[page].groups.highest_score(words, wanted_by)
    if score > best or (score == best and page < best_page) { (best_page, best) = (page, score) }
  }

  if best < unfavored { return none }
  best_page * @page_size + @pages[best_page].first_scoring(best, words, wanted_by)
}
