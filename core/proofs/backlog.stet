// Lemmas about the tree of summaries.

part of backlog

proof fn blank_levels_are_a_tree(levels: [SeatTable]) {
  require levels.size > 0, levels[levels.size - 1].size <= block_size
  require every level in 1..levels.size {
    levels[level].size == levels[level - 1].size.ceil_div(block_size)
  }

  require every level in levels {
    every row: Size { level.is_blank(row) }
  }

  claim is_tree(levels)
}

// A change to one row only leaves the row above it out of date.
proof fn other_rows_still_summarize(
  before: [SeatTable],
  levels: [SeatTable],
  level: Size,
  row: Size,
) {
  require level < levels.size, levels.size == before.size, is_tree_except(before, level, row)
  require every other in 0..levels.size {
    other == level or identical(levels[other], before[other])
  }

  require levels[level].is_same_except(row, before[level])
  require level == 0 or summarizes_block(levels[level], row, levels[level - 1])
  claim is_tree_except(levels, level + 1, row / block_size)

  prove if level > 0 {
    every other in 0..levels[level].size {
      summarizes_block(levels[level], other, levels[level - 1])
    }
  }
}

// Each offset in a page is that of one chunk.
proof fn offset_names_chunk(page_count: Size, page_size: PageSize, page: Size, offset: Size) {
  require page < page_count, offset < page_size, page_count * page_size <= 1 << 56
  claim 0 <= page * page_size + offset < 1 << 56
  claim (page * page_size + offset) / page_size == page
    and (page * page_size + offset) % page_size == offset
}

proof fn offsets_name_chunks(backlog: Backlog, page: Size) {
  require page < backlog.pages.size
  claim every seat: Size {
    every offset: Size {
      if backlog.pages[page].wants(seat, offset) {
        any chunk: Size {
          chunk / backlog.page_size == page and backlog.wants(seat, chunk)
        }
      }
    }
  }

  prove every seat: Size {
    every offset: Size {
      if backlog.pages[page].wants(seat, offset) {
        any chunk: Size {
          chunk / backlog.page_size == page and backlog.wants(seat, chunk)
        }
      }
    }
  } by {
    wanted_offset_is_wanted_chunk(backlog.pages, backlog.page_size, page, seat, offset)
  }
}

proof fn wanted_offset_is_wanted_chunk(
  pages: [Page],
  page_size: PageSize,
  page: Size,
  seat: Size,
  offset: Size,
) {
  require page < pages.size, pages.size * page_size <= 1 << 56, is_sound(pages[page], page_size)
  require pages[page].wants(seat, offset)
  claim any chunk: Size {
    chunk / page_size == page and is_wanted(pages, page_size, seat, chunk)
  }

  offset_names_chunk(pages.size, page_size, page, offset)
}

proof fn level_has_seats_of_leaves(levels: [SeatTable], level: Size, seat: Size) {
  require is_tree(levels), level < levels.size
  decreases level
  claim levels[level].holds_in(0, levels[level].size, seat)
    == levels[0].holds_in(0, levels[0].size, seat)

  if level > 0 {
    level_has_seats_of_leaves(levels, level - 1, seat)
    prove every row in 0..levels[level - 1].size {
      if levels[level - 1].holds(row, seat) { levels[level].holds(row / block_size, seat) }
    } by {
      prove summarizes_block(levels[level], row / block_size, levels[level - 1])
    }

    prove every row in 0..levels[level].size {
      if levels[level].holds(row, seat) {
        levels[level - 1].holds_in(0, levels[level - 1].size, seat)
      }
    } by {
      prove summarizes_block(levels[level], row, levels[level - 1])
    }
  }
}

proof fn top_level_has_wanters(levels: [SeatTable], pages: [Page], page_size: PageSize) {
  require is_tree(levels), summarizes_pages(levels[0], pages)
  require pages.size * page_size <= 1 << 56, every page in pages { is_sound(page, page_size) }
  claim every seat: Size {
    levels[levels.size - 1].holds_in(0, levels[levels.size - 1].size, seat)
      == any chunk: Size { is_wanted(pages, page_size, seat, chunk) }
  } by {
    level_has_seats_of_leaves(levels, levels.size - 1, seat)

    prove every page in 0..pages.size {
      if levels[0].holds(page, seat) {
        any chunk: Size { is_wanted(pages, page_size, seat, chunk) }
      }
    } by {
      groups_are_wanted(pages[page])
      prove every offset: Size {
        if pages[page].wants(seat, offset) {
          any chunk: Size { is_wanted(pages, page_size, seat, chunk) }
        }
      } by {
        wanted_offset_is_wanted_chunk(pages, page_size, page, seat, offset)
      }
    }
  }
}

spec fn Backlog.is_bounded(self, page: Int, bound: Int, favored: [u64], wanted_by: Size?) -> Bool {
  0 <= page < @pages.size and every group in 0..@pages[page].groups.size {
    @pages[page].groups.score(group, favored, wanted_by) <= bound
  }
}

// A tie goes to the earlier page.
spec fn Backlog.cannot_beat(
  self,
  page: Int,
  best: Candidate,
  favored: [u64],
  wanted_by: Size?,
) -> Bool {
  @is_bounded(page, if page < best.page { best.score - 1 } else { best.score }, favored, wanted_by)
}

// The row of a level that a page is below.
spec fn ancestor(page: Int, level: Int) -> Int {
  claim if page >= 0 { result >= 0 }

  if level <= 0 { page } else { ancestor(page, level - 1) / block_size }
}

proof fn ancestor_starts_sooner(page: Size, level: Size) {
  decreases level
  claim ancestor(page, level) * block_size.power(level) <= page

  if level > 0 { ancestor_starts_sooner(page, level - 1) }
}

proof fn ancestor_bounds_page(
  backlog: Backlog,
  page: Size,
  level: Size,
  favored: [u64],
  wanted_by: Size?,
) {
  require page < backlog.pages.size, level < backlog.levels.size
  decreases level
  claim ancestor(page, level) < backlog.levels[level].size
  claim backlog.is_bounded(
    page,
    backlog.levels[level].score(ancestor(page, level), favored, wanted_by),
    favored,
    wanted_by,
  )

  row = ancestor(page, level)
  if level == 0 {
    groups = backlog.pages[page].groups
    prove every group in 0..groups.size {
      groups.score(group, favored, wanted_by) <= backlog.levels[0].score(page, favored, wanted_by)
    } by {
      seats.summary_scores_more(
        backlog.levels[0],
        page,
        groups,
        0,
        groups.size,
        group,
        favored,
        wanted_by,
      )
    }
  } else {
    ancestor_bounds_page(backlog, page, level - 1, favored, wanted_by)
    prove summarizes_block(backlog.levels[level], row, backlog.levels[level - 1])
    seats.summary_scores_more(
      backlog.levels[level],
      row,
      backlog.levels[level - 1],
      row * block_size,
      (row + 1) * block_size,
      ancestor(page, level - 1),
      favored,
      wanted_by,
    )
  }
}

proof fn score_counts_seats(backlog: Backlog, chunk: Size, favored: BitSet, wanted_by: Size?) {
  claim backlog.is_candidate(chunk, favored, wanted_by)
    == (backlog.score(chunk, favored.key(), wanted_by) > unfavored)
  claim if backlog.is_candidate(chunk, favored, wanted_by) {
    backlog.score(chunk, favored.key(), wanted_by)
        == backlog.favored_count(chunk, favored) * unfavored + backlog.wanter_count(chunk)
      and 0 <= backlog.wanter_count(chunk) < unfavored
  }

  key = words_of(favored)
  if chunk / backlog.page_size < backlog.pages.size {
    page = backlog.pages[chunk / backlog.page_size]
    group = page.group_at(chunk % backlog.page_size)
    words = page.groups.words(group)
    groups_are_wanted(page)
    prove every seat: Size { backlog.wants(seat, chunk) == is_in(seat, words) }
    if group >= 0 {
      seats.count_up_to(words, key, seat_limit)
      seats.count_up_to(words, words, seat_limit)
      seats.more_seats_count_more(words, words, key)
      prove seats.shared_count(words, key) == backlog.favored_count(chunk, favored) by {
        count_same(
          range_list(0, seat_limit),
          seat => is_in(seat, words) and is_in(seat, key),
          seat => backlog.wants(seat, chunk) and is_in(seat, favored.key()),
        )
      }

      prove page.groups.most_in(group) == backlog.wanter_count(chunk)
      prove (seats.shared_count(words, key) > 0)
        == any seat: Size { favored.has(seat) and backlog.wants(seat, chunk) }
    }
  }
}
