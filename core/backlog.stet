// The chunks that searches still need from the archive, indexed so that a loader can find the most
// relevant one without looking at them all.
//
// The catalog is divided into pages, which are the leaves of a tree of summaries. Each records the
// seats that want any chunk below it, and the most that want any single one. That bounds how
// relevant those chunks can be, whichever searches are starving at the moment, so nothing has to be
// updated when a search starves or is fed.

part proofs/backlog

import bitset { BitSet }
import ./page { Page, PageSize, groups_are_wanted }
import ./seats { Score, SeatTable, block_size, highest_of, seat_limit, unfavored, words_of, is_in }

internal type Backlog {
  page_size: PageSize,
  pages: List<Page>,

  // Level 0 has a row for each page, and each later level has one for each block of the one before.
  // The last has at most one block.
  levels: List<SeatTable>,

  // The pages that searches may have left untidy by ending early. One is tidied for each chunk
  // that's removed, so a crowd that ends at once doesn't wait for each to rebuild every page.
  untidy: BitSet = BitSet.new(),

  // A page is rebuilt in these. New memory would come from the heap of whichever thread is joining,
  // and no other thread could use it again.
  spare: Page = Page.new(),
  scratch: List<u16?> = [],

  // The seats that want any chunk.
  internal readonly seats: BitSet = BitSet.new(),
}
  claim @pages.size * @page_size <= 1 << 56
  claim every page in @pages { is_sound(page, @page_size) }
  claim is_tree(@levels) and summarizes_pages(@levels[0], @pages)
  claim every seat: Size { @seats.has(seat) == @wants_any(seat) }

type Candidate { page: Int, score: Score }

// Smaller pages are quicker to change, but split more groups, and so leave more to compare.
internal fn Backlog.new(chunk_count: Size, page_size: PageSize = 8192) -> Backlog {
  require chunk_count.ceil_div(page_size) * page_size <= 1 << 56  // Each page's chunks are Sizes.
  claim every seat: Size { not result.seats.has(seat) }

  page_count = chunk_count.ceil_div(page_size)
  var levels: List<SeatTable> = [SeatTable.new(page_count)], size = page_count
  while size > block_size {
    invariant levels.size > 0
      and levels[0].size == page_count
      and levels[levels.size - 1].size == size

    size = size.ceil_div(block_size)
    levels.push(SeatTable.new(size))
  }

  proof blank_levels_are_a_tree(levels)
  Backlog { page_size, pages: List.filled(page_count, Page.new()), levels }
}

// Records the chunks that a new search wants. Its seat mustn't want any yet.
internal fn Backlog.add_search(edit self, seat: Size, chunks: BitSet) {
  proved require not @seats.has(seat)
  claim every other: Size {
    every chunk: Size {
      @wants(other, chunk)
        == if other == seat { chunks.has(chunk) } else { (old self).wants(other, chunk) }
    }
  }

  var from = 0
  spec var pages_done = 0

  while chunks.first_from(from) is some(first) {
    invariant from == pages_done * @page_size and pages_done >= 0
    invariant every other: Size {
      every chunk: Size {
        @wants(other, chunk)
          == if other == seat {
            chunk < from and chunks.has(chunk)
          } else {
            (old self).wants(other, chunk)
          }
      }
    }

    // A page is tidied first, or groups would pile up as one search after another ended early.
    page = first / @page_size
    if @untidy.has(page) { @tidy(page) }
    @add_to_page(page, seat, words_of(chunks))
    from = (page + 1) * @page_size
    spec pages_done = page + 1
  }
}

fn Backlog.add_to_page(edit self, page: Size, seat: Size, chunks: [u64]) {
  require page < @pages.size
  proved require every chunk: Size {
    if chunk / @page_size == page { not @wants(seat, chunk) }
  }

  proved require any chunk: Size { chunk / @page_size == page and is_in(chunk, chunks) }
  claim every other: Size {
    every chunk: Size {
      @wants(other, chunk)
        == ((old self).wants(other, chunk)
          or (other == seat and chunk / @page_size == page and is_in(chunk, chunks)))
    }
  }

  proof offsets_name_chunks(self, page)
  @spare.copy_adding(@pages[page], seat, chunks, page * @page_size, @page_size, edit @scratch)
  swap(edit @spare, edit @pages[page])
  summarize(edit @levels, @pages, page, proof_only(old @pages))
  @seats.add(seat)
  prove every other: Size {
    every chunk: Size {
      @wants(other, chunk)
        == ((old self).wants(other, chunk)
          or (other == seat and chunk / @page_size == page and is_in(chunk, chunks)))
    }
  }
}

// Forgets all that a search still wants.
internal fn Backlog.remove_search(edit self, seat: Size) {
  claim every other: Size {
    every chunk: Size {
      @wants(other, chunk) == ((old self).wants(other, chunk) and other != seat)
    }
  }

  if not @seats.remove(seat) { return }
  for page in 0..@pages.size {
    invariant is_tree(@levels) and summarizes_pages(@levels[0], @pages)
    invariant every at in 0..@pages.size {
      every other: Size {
        every chunk: Size {
          @pages[at].wants(other, chunk)
            == ((old @pages)[at].wants(other, chunk) and (other != seat or at >= page))
        }
      }
    }

    if not @levels[0].has(page, seat) { continue }
    spec before = @pages
    @pages[page].remove_search(seat)
    if @pages[page].groups.size > 0 { @untidy.add(page) } else { @untidy.remove(page) }
    summarize(edit @levels, @pages, page, proof_only(before))
  }

  prove every other: Size {
    every chunk: Size {
      @wants(other, chunk) == ((old self).wants(other, chunk) and other != seat)
    }
  }
}

// Returns whether any seat wants a chunk.
internal fn Backlog.has(self, chunk: Size) -> Bool {
  claim result == any seat: Size { @wants(seat, chunk) }

  page = @pages[chunk / @page_size]
  page.group_of(chunk % @page_size) is some(group) and page.groups.has_seats(group)
}

// Takes a chunk out of the backlog, and returns the seats that wanted it.
internal fn Backlog.remove_chunk(edit self, chunk: Size) -> BitSet {
  claim every seat: Size { result.has(seat) == (old self).wants(seat, chunk) }
  claim every seat: Size {
    every other: Size {
      @wants(seat, other) == ((old self).wants(seat, other) and other != chunk)
    }
  }

  // The chunk's own page goes first, so that it's freed along with its last wanted chunk.
  page = chunk / @page_size
  if (@untidy.first_from(page) else @untidy.last()) is some(untidy) { @tidy(untidy) }
  spec before = @pages
  group = @pages[page].group_of(chunk % @page_size) else return BitSet.new()
  wanters = @pages[page].groups.seats(group)
  proof top_level_has_wanters(@levels, @pages, @page_size)
  if @pages[page].remove_chunk(chunk % @page_size) {
    summarize(edit @levels, @pages, page, proof_only(before))
    @seats = @levels[@levels.size - 1].all_seats()
  }

  proof top_level_has_wanters(@levels, @pages, @page_size)
  wanters
}

fn Backlog.tidy(edit self, page: Size) {
  require page < @pages.size
  claim every seat: Size {
    every chunk: Size { @wants(seat, chunk) == (old self).wants(seat, chunk) }
  }

  @untidy.remove(page)
  @spare.copy_tidying(@pages[page])
  swap(edit @spare, edit @pages[page])
  summarize(edit @levels, @pages, page, proof_only(old @pages))
}

// Sets the seats that want a chunk, which isn't in the backlog.
internal fn Backlog.set_wanters(edit self, chunk: Size, wanters: BitSet) {
  proved require (every seat: Size { not wanters.has(seat) })
    or every seat: Size { not @wants(seat, chunk) }
  claim every seat: Size {
    every other: Size {
      @wants(seat, other)
        == ((old self).wants(seat, other) or (other == chunk and wanters.has(seat)))
    }
  }

  if wanters.is_empty() { return }
  page = chunk / @page_size
  @pages[page].add_chunk(chunk % @page_size, wanters)
  summarize(edit @levels, @pages, page, proof_only(old @pages))
  @seats.add_all(wanters)
  prove every seat: Size {
    every other: Size {
      @wants(seat, other)
        == ((old self).wants(seat, other) or (other == chunk and wanters.has(seat)))
    }
  }
}

// Brings the tree up to date with one page, which is all that has changed since `before`.
fn summarize(
  edit levels: List<SeatTable>,
  pages: [Page],
  page: Size,
  before: ProofOnly<List<Page>>,
) {
  proved require is_tree(levels) and summarizes_pages(levels[0], before) and page < pages.size
  proved require pages.size == before.size
    and every other in 0..pages.size { other == page or identical(pages[other], before[other]) }
  claim is_tree(levels) and summarizes_pages(levels[0], pages)

  levels[0].summarize(page, pages[page].groups, 0, pages[page].groups.size)
  proof other_rows_still_summarize(old levels, levels, 0, page)

  var row = page
  for level in 1..levels.size {
    // Only the row above the last one that changed is out of date.
    invariant is_tree_except(levels, level, row / block_size) and row < levels[level - 1].size

    spec earlier = levels
    row /= block_size
    levels[level].summarize(row, levels[level - 1], row * block_size, (row + 1) * block_size)
    proof other_rows_still_summarize(earlier, levels, level, row)
  }
}

// Returns the chunk that the most of the `favored` seats want, or none if they want none. A tie
// goes to the chunk that the most seats want in all, and then to the lowest. If `wanted_by` is a
// seat, only its chunks are considered.
internal fn Backlog.most_relevant(self, favored: BitSet, wanted_by: Size? = none) -> Size? {
  claim if result is some(chunk) { @is_candidate(chunk, favored, wanted_by) }
  claim every other: Size {
    if @is_candidate(other, favored, wanted_by) {
      result is some(chunk) and not @is_more_relevant(other, chunk, favored)
    }
  }

  chosen = @highest_scoring(words_of(favored), wanted_by)
  prove every other: Size {
    @is_candidate(other, favored, wanted_by)
      == (@score(other, favored.key(), wanted_by) > unfavored)
  } by {
    score_counts_seats(self, other, favored, wanted_by)
  }

  proof if chosen is some(chunk) { score_counts_seats(self, chunk, favored, wanted_by) }

  chosen
}

fn Backlog.highest_scoring(self, favored: [u64], wanted_by: Size?) -> Size? {
  claim if result is some(chunk) { @score(chunk, favored, wanted_by) > unfavored }
  claim every other: Size {
    if @score(other, favored, wanted_by) > unfavored {
      result is some(chunk)
        and (@score(other, favored, wanted_by) < @score(chunk, favored, wanted_by)
          or (@score(other, favored, wanted_by) == @score(chunk, favored, wanted_by)
            and chunk <= other))
    }
  }

  if @pages.is_empty() { return none }

  var best = Candidate { page: -1, score: unfavored }
  @improve(edit best, favored, wanted_by, @levels.size - 1, 0)
  prove every page in 0..@pages.size { @cannot_beat(page, best, favored, wanted_by) } by {
    ancestor_bounds_page(self, page, @levels.size - 1, favored, wanted_by)
  }

  page = try Size.of(best.page)
  offset = @pages[page].first_scoring(best.score, favored, wanted_by)
  page * @page_size + offset
}

// Looks below those of a block's rows that could beat `best`. The most promising goes first, since
// what it has usually rules the others out.
simd fn Backlog.improve(
  self,
  edit best: Candidate,
  favored: [u64],
  wanted_by: Size?,
  level: Size,
  block: Size,
) {
  proved require best.score > 0

  // `best` only gets better, and ends up at least as good as any chunk below this block.
  claim best == old best
    or (best.beats(old best) and 0 <= best.page < @pages.size and any group: Size {
      @pages[best.page].groups.score(group, favored, wanted_by) == best.score
    })

  claim every page in 0..@pages.size {
    if ancestor(page, level) / block_size == block { @cannot_beat(page, best, favored, wanted_by) }
  }

  bounds = @levels[level].scores(block, favored, wanted_by)
  prove every page in 0..@pages.size {
    if ancestor(page, level) / block_size == block {
      @is_bounded(page, bounds[ancestor(page, level) % block_size], favored, wanted_by)
    }
  } by {
    ancestor_bounds_page(self, page, level, favored, wanted_by)
  }

  highest = highest_of(bounds)
  if highest < best.score { return }

  var most_promising = 0
  while bounds[most_promising] != highest { most_promising += 1 }

  pages_per_row = block_size.pow(level)
  prove every page in 0..@pages.size { ancestor(page, level) * pages_per_row <= page } by {
    ancestor_starts_sooner(page, level)
  }

  for turn in 0..block_size {
    invariant every page in 0..@pages.size {
      if ancestor(page, level) / block_size == block
          and (ancestor(page, level) % block_size + block_size - most_promising) % block_size
            < turn {
        @cannot_beat(page, best, favored, wanted_by)
      }
    }

    child = (most_promising + turn) % block_size
    row = block * block_size + child
    if not Candidate { page: row * pages_per_row, score: bounds[child] }.beats(best) { continue }
    if level > 0 {
      // allow(may-not-terminate): each call is a level further down, and there are at most 14.
      @improve(edit best, favored, wanted_by, level - 1, row)
    } else {
      found = Candidate { page: row, score: @pages[row].groups.highest_score(favored, wanted_by) }
      if found.beats(best) { best = found }
    }
  }
}

fn Candidate.beats(self, other: Candidate) -> Bool {
  @score > other.score or (@score == other.score and @page < other.page)
}

// The claims above are written in these terms.

internal spec fn Backlog.wants(self, seat: Size, chunk: Size) -> Bool {
  is_wanted(@pages, @page_size, seat, chunk)
}

internal spec fn Backlog.wants_any(self, seat: Size) -> Bool {
  any chunk: Size { @wants(seat, chunk) }
}

internal spec fn Backlog.is_candidate(
  self,
  chunk: Size,
  favored: BitSet,
  wanted_by: Size?,
) -> Bool {
  (any seat: Size { favored.has(seat) and @wants(seat, chunk) })
    and if wanted_by is some(seat) { @wants(seat, chunk) }
}

internal spec fn Backlog.is_more_relevant(self, chunk: Size, other: Size, favored: BitSet) -> Bool {
  if @favored_count(chunk, favored) != @favored_count(other, favored) {
    return @favored_count(chunk, favored) > @favored_count(other, favored)
  }

  if @wanter_count(chunk) != @wanter_count(other) {
    return @wanter_count(chunk) > @wanter_count(other)
  }

  chunk < other
}

internal spec fn Backlog.favored_count(self, chunk: Size, favored: BitSet) -> Int {
  opaque

  range_list(0, seat_limit).count(seat => @wants(seat, chunk) and is_in(seat, favored.key()))
}

internal spec fn Backlog.wanter_count(self, chunk: Size) -> Int {
  opaque

  range_list(0, seat_limit).count(seat => @wants(seat, chunk))
}

spec fn Backlog.score(self, chunk: Size, favored: [u64], wanted_by: Size?) -> Int {
  opaque

  if chunk / @page_size >= @pages.size { return 0 }
  @pages[chunk / @page_size].score(chunk % @page_size, favored, wanted_by)
}

spec fn is_wanted(pages: [Page], page_size: PageSize, seat: Size, chunk: Size) -> Bool {
  opaque

  chunk / page_size < pages.size and pages[chunk / page_size].wants(seat, chunk % page_size)
}

spec fn is_sound(page: Page, page_size: PageSize) -> Bool {
  page.is_valid() and page.fits(page_size)
}

spec fn summarizes_pages(leaves: SeatTable, pages: [Page]) -> Bool {
  leaves.size == pages.size
    and every index, page in pages { leaves.summarizes(index, page.groups, 0, page.groups.size) }
}

spec fn is_tree(levels: [SeatTable]) -> Bool { is_tree_except(levels, levels.size, 0) }

// Each row summarizes a block of the level below, apart from one that may be out of date.
spec fn is_tree_except(levels: [SeatTable], stale_level: Int, stale_row: Int) -> Bool {
  levels.size > 0 and levels[levels.size - 1].size <= block_size and every level in 1..levels.size {
    levels[level].size == levels[level - 1].size.ceil_div(block_size)
      and every row in 0..levels[level].size {
        (level == stale_level and row == stale_row)
          or summarizes_block(levels[level], row, levels[level - 1])
      }
  }
}

spec fn summarizes_block(table: SeatTable, row: Int, below: SeatTable) -> Bool {
  opaque

  table.summarizes(row, below, row * block_size, (row + 1) * block_size)
}
