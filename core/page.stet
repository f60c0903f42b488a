// The wanted chunks in one stretch of the catalog. Here a chunk is named by its offset in the page.
//
// Chunks that just the same searches want form a *group*, and are equally relevant whoever is
// starving. Real searches make far fewer groups than chunks, so a loader only compares the groups.

import bitset { BitSet }
import ./seats { Score, SeatTable }

// An offset, and a group's number, then fit in 16 bits.
pub type PageSize = Size where 1 <= it <= 1 << 15

// The chunks from `start` up to, but not including, `end`, which are all in one group.
type Run { start: u16, end: u16 }

pub type Page {
  runs: List<Run> = [],  // These are in order, and none is empty.
  group_of_run: List<u16> = [],

  // Each group has a row, and at least one chunk.
  pub readonly groups: SeatTable = SeatTable.new(),
  first_of_group: List<u16> = [],
}

pub fn Page.new() -> Page { Page {} }

// Makes this page a copy of `before`, in which one more seat wants those of the `size` chunks from
// `base` on whose bits are set in `wanted`. `halves` is only scratch space.
pub fn Page.copy_adding(
  edit self,
  before: Page,
  seat: Size,
  wanted: [u64],
  base: Size,
  size: PageSize,
  edit halves: List<u16?>,
) {
  @clear()

  // Each group may split in two, and so may the chunks that nobody wanted, which count as the last.
  unwanted = before.groups.size
  halves.clear()
  halves.grow_by(2 * (unwanted + 1), none)
  var start = 0, index = 0

  while start < size {
    next = before.runs.get(index) else Run { start: u16(size), end: u16(size) }
    (group, limit) = if next.start <= start {
      (Int(before.group_of_run[index]), Int(next.end))
    } else {
      (unwanted, Int(next.start))
    }

    is_wanted = ((word_at(wanted, base + start) >> ((base + start) % 64)) & 1) != 0
    end = end_of_like_bits(wanted, is_wanted, base + start, base + limit) - base
    if is_wanted or group != unwanted {
      edit half = halves[2 * group + Int(is_wanted)]
      new_group = half else {
        row = @push_group(start)
        if group != unwanted { @groups.merge(row, before.groups, group, group + 1) }
        if is_wanted { @groups.add(row, seat) }
        u16(row)
      }

      half = new_group
      @push_run(Run { start: u16(start), end: u16(end) }, new_group)
    }

    start = end
    if end == next.end { index += 1 }
  }
}

// Returns where the bits from `start` on stop being equal to `bit`, or `limit` if that's sooner.
fn end_of_like_bits(words: [u64], bit: Bool, start: Size, limit: Size) -> Size {
  var at = start
  while at < limit {
    unlike = (if bit { ~word_at(words, at) } else { word_at(words, at) }) >> (at % 64)
    if unlike != 0 { return min(at + unlike.trailing_zeros(), limit) }
    at += 64 - at % 64
  }

  limit
}

// A BitSet leaves out the zeros at its end.
fn word_at(words: [u64], bit: Size) -> u64 { words.get(bit / 64) else 0 }

// Makes this page a copy of `before` without one seat, and joins the groups that only it kept
// apart.
pub fn Page.copy_removing(edit self, before: Page, seat: Size) {
  @clear()

  var groups_by_seats = Map<List<u64>, u16>()
  new_groups = List<u16?>.filled_by(before.groups.size, group => {
    var seats = before.groups.seats(group)
    seats.remove(seat)
    if seats.is_empty() { return none }
    groups_by_seats.get_or_insert_by(seats.key(), () => {
      row = @push_group(before.first_of_group[group])
      @groups.set(row, seats)
      u16(row)
    })
  })

  for index, run in before.runs {
    group = new_groups[before.group_of_run[index]] else continue
    @first_of_group[group] = min(@first_of_group[group], run.start)
    @push_run(run, group)
  }
}

// Returns the group of a chunk, or none if nobody wants it.
pub fn Page.group_of(self, chunk: Size) -> Size? {
  index = @runs_before(chunk)
  if (try @runs.get(index)).start <= chunk { @group_of_run[index] } else { none }
}

// Adds a chunk that nobody wanted, for at least one seat.
pub fn Page.add_chunk(edit self, chunk: Size, wanters: BitSet) {
  group = u16(@groups.find(wanters) else {
    row = @push_group(chunk)
    @groups.set(row, wanters)
    row
  })

  @first_of_group[group] = min(@first_of_group[group], u16(chunk))
  index = @runs_before(chunk)
  if index > 0 and @runs[index - 1].end == chunk and @group_of_run[index - 1] == group {
    @runs[index - 1].end += 1
  } else if @group_of_run.get(index) == group and @runs[index].start == chunk + 1 {
    @runs[index].start -= 1
  } else {
    @runs.insert(index, Run { start: u16(chunk), end: u16(chunk + 1) })
    @group_of_run.insert(index, group)
  }
}

// Removes a chunk that's wanted, and returns whether it was the last in its group. That renumbers
// the groups.
pub fn Page.remove_chunk(edit self, chunk: Size) -> Bool {
  index = @runs_before(chunk)
  Run { start, end } = @runs[index]
  group = @group_of_run[index]
  if end - start == 1 {
    _ = @runs.remove(index)
    _ = @group_of_run.remove(index)
  } else if chunk == start {
    @runs[index].start += 1
  } else {
    @runs[index].end = u16(chunk)
    if chunk + 1 < end {
      @runs.insert(index + 1, Run { start: u16(chunk + 1), end })
      @group_of_run.insert(index + 1, group)
    }
  }

  if chunk != @first_of_group[group] { return false }
  if @next_run_of(group, index) is some(run) {
    @first_of_group[group] = run.start
    return false
  }

  @remove_group(group)
  true
}

// Returns the lowest chunk with this score, which has to be the page's highest.
pub fn Page.first_scoring(self, score: Score, favored: [u64], wanted_by: Size?) -> Size {
  var lowest = u16.max_value(), from = 0

  while @groups.find_scoring(from, score, favored, wanted_by) is some((group, _)) {
    lowest = min(lowest, @first_of_group[group])
    from = group + 1
  }

  lowest
}

fn Page.clear(edit self) {
  @runs.clear()
  @group_of_run.clear()
  @groups.clear()
  @first_of_group.clear()
}

fn Page.runs_before(self, chunk: Size) -> Size { @runs.partition_point(run => run.end <= chunk) }

simd fn Page.next_run_of(self, group: u16, first: Size) -> Run? {
  @runs[first + try @group_of_run[first..].find(group)]
}

fn Page.push_run(edit self, run: Run, group: u16) {
  if @group_of_run.last() == group and @runs[@runs.size - 1].end == run.start {
    @runs[@runs.size - 1].end = run.end
  } else {
    @runs.push(run)
    @group_of_run.push(group)
  }
}

fn Page.push_group(edit self, first_chunk: Size) -> Size {
  @first_of_group.push(u16(first_chunk))
  @groups.push_empty()
}

simd fn Page.remove_group(edit self, group: u16) {
  if @runs.is_empty() {
    self = Page {}  // This frees its memory.
    return
  }

  @groups.swap_remove(group)
  _ = @first_of_group.swap_remove(group)
  moved = u16(@groups.size)
  for edit other in @group_of_run {
    other = if other == moved { group } else { other }
  }
}
