// The wanted chunks in one stretch of the catalog. Here a chunk is named by its offset in the page.
//
// Chunks that just the same searches want form a *group*, and are equally relevant whoever is
// starving. Real searches make far fewer groups than chunks, so a loader only compares the groups.
//
// A page is *untidy* if it has groups with the same seats, or with none. That only makes it slower.

part proofs/page

import bitset { BitSet }
import ./seats { Score, SeatTable, is_in, words_of }

// An offset, and a group's number, then fit in 16 bits.
pub type PageSize = Size where 1 <= it <= 1 << 15

// The chunks from `start` up to, but not including, `end`, which are all in one group.
type Run { start: u16, end: u16 }

internal type Page {
  runs: List<Run> = [],  // These are in order, and none is empty.
  group_of_run: List<u16> = [],

  // Each group has a row, and at least one chunk.
  internal readonly groups: SeatTable = SeatTable.new(),
  first_of_group: List<u16> = [],
}

internal fn Page.new() -> Page {
  claim result.is_valid() and result.groups.size == 0

  Page {}
}

// Makes this page a copy of `before`, in which one more seat wants those of the `size` chunks from
// `base` on whose bits are set in `wanted`. `halves` is only scratch space.
internal fn Page.copy_adding(
  edit self,
  before: Page,
  seat: Size,
  wanted: [u64],
  base: Size,
  size: PageSize,
  edit halves: List<u16?>,
) {
  proved require before.is_valid() and before.fits(size)
  proved require every chunk: Size { not before.wants(seat, chunk) }
  claim @is_valid() and @fits(size)
  claim every chunk: Size {
    every other: Size {
      @wants(other, chunk)
        == if other == seat {
          chunk < size and is_in(base + chunk, wanted)
        } else {
          before.wants(other, chunk)
        }
    }
  }

  @clear()

  // Each group may split in two, and so may the chunks that nobody wanted, which count as the last.
  unwanted = before.groups.size
  halves.clear()
  halves.grow_by(2 * (unwanted + 1), none)
  var start = 0, index = 0

  while start < size {
    invariant @is_valid() and @ends_by(start) and start <= size

    // A half's group is made for its first run, and then used for all the others.
    invariant @has_halves(halves, before, seat) and halves.size == 2 * (unwanted + 1)
    invariant start == size
      or (index <= before.runs.size
        and every i, run in before.runs { (i < index) == (run.end <= start) })
    invariant every chunk: Size {
      every other: Size {
        @wants(other, chunk)
          == (chunk < start
            and if other == seat {
              is_in(base + chunk, wanted)
            } else {
              before.wants(other, chunk)
            })
      }
    }

    next = before.runs.get(index) else Run { start: u16(size), end: u16(size) }
    (group, limit) = if next.start <= start {
      (Int(before.group_of_run[index]), Int(next.end))
    } else {
      (unwanted, Int(next.start))
    }

    prove index >= before.runs.size or before.group_at(next.end - 1) >= 0
    prove start < limit <= size
    prove every chunk in start..limit {
      before.group_at(chunk) == if next.start <= start { group } else { -1 }
    }

    is_wanted = ((word_at(wanted, base + start) >> ((base + start) % 64)) & 1) != 0
    end = end_of_like_bits(wanted, is_wanted, base + start, base + limit) - base
    if is_wanted or group != unwanted {
      @push_half(
        Run { start: u16(start), end: u16(end) },
        before,
        group,
        seat,
        is_wanted,
        edit halves,
      )
    }

    start = end
    if end == next.end { index += 1 }
  }
}

// Adds a run for the seats of one of `before`'s groups, and for `seat` too if it wants the run.
inline fn Page.push_half(
  edit self,
  run: Run,
  before: Page,
  group: Size,
  seat: Size,
  is_wanted: Bool,
  edit halves: List<u16?>,
) {
  proved require @is_valid() and @ends_by(run.start) and run.start < run.end
  proved require @has_halves(halves, before, seat)
    and before.has_exact_groups()
    and not before.groups.holds(group, seat)
  proved require group < before.groups.size or (group == before.groups.size and is_wanted)
  claim @is_valid()
    and @ends_by(run.end)
    and @has_halves(halves, before, seat)
    and halves.size == old halves.size
  claim every chunk: Size {
    every other: Size {
      @wants(other, chunk)
        == if run.has(chunk) {
          before.groups.holds(group, other) or (is_wanted and other == seat)
        } else {
          (old self).wants(other, chunk)
        }
    }
  }

  edit half = halves[2 * group + Int(is_wanted)]
  new_group = half else u16(@push_like(run.start, before.groups, group, seat, is_wanted))
  half = new_group
  @push_run(run, new_group)
}

// Adds a group with the seats of one of `groups`, if there's such a one, and perhaps one more.
inline fn Page.push_like(
  edit self,
  first_chunk: u16,
  groups: SeatTable,
  group: Size,
  seat: Size,
  is_wanted: Bool,
) -> Size {
  proved require @has_exact_groups() and not groups.holds(group, seat)
  proved require group == groups.size or groups.is_exact(group)
  claim @has_exact_groups()
    and result == old @groups.size
    and @first_of_group == old @first_of_group + [first_chunk]
  claim every row in 0..result { @groups.is_like(row, old @groups, row) }
  claim every other: Size {
    @groups.holds(result, other) == (groups.holds(group, other) or (is_wanted and other == seat))
  }

  row = @push_group(first_chunk)
  if group != groups.size {
    @groups.merge(row, groups, group, group + 1)
    proof seats.same_row_counts_the_same(@groups, row, groups, group)
  }

  if is_wanted { @groups.add(row, seat) }
  row
}

// Returns where the bits from `start` on stop being equal to `bit`, or `limit` if that's sooner.
fn end_of_like_bits(words: [u64], bit: Bool, start: Size, limit: Size) -> Size {
  proved require start <= limit
  claim start <= result <= limit and every at in start..result { is_in(at, words) == bit }
  claim result == limit or is_in(result, words) != bit

  var at = start
  while at < limit {
    unlike = (if bit { ~word_at(words, at) } else { word_at(words, at) }) >> (at % 64)
    prove every later in at..at + 64 - at % 64 {
      has_bit(unlike, later - at) == (is_in(later, words) != bit)
    }

    if unlike != 0 { return min(at + unlike.trailing_zeros(), limit) }
    at += 64 - at % 64
  }

  limit
}

// A BitSet leaves out the zeros at its end.
fn word_at(words: [u64], bit: Size) -> u64 { words.get(bit / 64) else 0 }

// Forgets what a seat wants. That's far quicker than a rebuild, but may leave the page untidy.
internal fn Page.remove_search(edit self, seat: Size) {
  proved require @is_valid()
  claim @is_valid() and @has_no_new_chunks(old self)
  claim every chunk: Size {
    every other: Size {
      @wants(other, chunk) == ((old self).wants(other, chunk) and other != seat)
    }
  }

  @groups.remove_seat(seat)
  if @groups.all_seats().is_empty() { self = Page {} }  // This frees its memory.
}

// Makes this page a tidy copy of `before`.
internal fn Page.copy_tidying(edit self, before: Page) {
  proved require before.is_valid()
  claim @is_valid() and @has_no_new_chunks(before)
  claim every chunk: Size {
    every seat: Size { @wants(seat, chunk) == before.wants(seat, chunk) }
  }

  @clear()
  new_groups = @push_groups_of(before)
  for index, run in before.runs {
    invariant @has_ordered_runs()
      and @has_exact_groups()
      and @bounds_chunks()
      and @starts_groups_from(before, new_groups)
    invariant if index == 0 { @runs.is_empty() } else { @ends_by(before.runs[index - 1].end) }
    invariant every chunk: Size {
      @group_at(chunk)
        == if run_at(before.runs, chunk) < index {
          renumbered(new_groups, before.group_at(chunk))
        } else {
          -1
        }
    }

    prove every chunk: Size { run.has(chunk) == (run_at(before.runs, chunk) == index) }

    group = new_groups[before.group_of_run[index]] else continue
    @first_of_group[group] = min(@first_of_group[group], run.start)
    @push_run(run, group)
  }
}

// Returns the new number of each of `before`'s groups, or none for one that has no seats.
inline fn Page.push_groups_of(edit self, before: Page) -> List<u16?> {
  proved require before.is_valid() and @has_exact_groups() and @groups.size == 0
  claim result.size == before.groups.size
    and @has_exact_groups()
    and @starts_groups_from(before, result)
  claim @has_groups_of(before, result)

  var groups_by_seats = Map<List<u64>, u16>(), new_groups = List<u16?>()
  new_groups.reserve(before.groups.size)
  for group in 0..before.groups.size {
    invariant new_groups.size == group
      and @has_exact_groups()
      and @starts_groups_from(before, new_groups)

    if not before.groups.has_seats(group) {
      new_groups.push(none)
      continue
    }

    wanters = before.groups.seats(group)
    row = @group_for(wanters, before.first_of_group[group], edit groups_by_seats)
    new_groups.push(row)
  }

  new_groups
}

// Returns the group that has just these seats, which is added if it's new.
inline fn Page.group_for(
  edit self,
  wanters: BitSet,
  first_chunk: u16,
  edit groups_by_seats: Map<List<u64>, u16>,
) -> u16 {
  proved require @has_exact_groups() and @is_indexed_by(groups_by_seats)
  claim @has_exact_groups() and @is_indexed_by(groups_by_seats)
  claim result < @groups.size
    and every seat: Size { @groups.holds(result, seat) == wanters.has(seat) }
  claim every row in 0..old @groups.size { @groups.is_like(row, old @groups, row) }
  claim @first_of_group == old @first_of_group
    or (result == old @groups.size and @first_of_group == old @first_of_group + [first_chunk])

  key = words_of(wanters)
  if groups_by_seats.get(key) is some(group) { return group }
  group = u16(@push_group(first_chunk))
  @groups.set(group, wanters)
  groups_by_seats[copy key] = group
  group
}

// Returns the group of a chunk, or none if it has none.
internal fn Page.group_of(self, chunk: Size) -> Size? {
  proved require @has_ordered_runs()
  claim (result else -1) == @group_at(chunk)

  index = @runs_before(chunk)
  if (try @runs.get(index)).start <= chunk { @group_of_run[index] } else { none }
}

// Adds a chunk that nobody wanted.
internal fn Page.add_chunk(edit self, chunk: Size, wanters: BitSet) {
  proved require @is_valid()
  claim @is_valid()
  claim every other: Size {
    other == chunk or @group_at(other) < 0 or (old self).group_at(other) >= 0
  }

  claim every other: Size {
    every seat: Size {
      @wants(seat, other)
        == if other == chunk { wanters.has(seat) } else { (old self).wants(seat, other) }
    }
  }

  // An untidy page may still have it, in a group with no seats.
  if @group_of(chunk) is not none { _ = @remove_chunk(chunk) }
  group = u16(@groups.find(wanters) else {
    row = @push_group(chunk)
    @groups.set(row, wanters)
    row
  })

  @first_of_group[group] = min(@first_of_group[group], u16(chunk))
  @add_to_runs(chunk, group)
}

inline fn Page.add_to_runs(edit self, chunk: Size, group: u16) {
  proved require @has_ordered_runs() and @group_at(chunk) < 0
  claim @has_ordered_runs()
  claim every other: Size {
    @group_at(other) == if other == chunk { group } else { (old self).group_at(other) }
  }

  index = @runs_before(chunk)
  if index > 0 and @runs[index - 1].end == chunk and @group_of_run[index - 1] == group {
    @runs[index - 1].end += 1
  } else if @group_of_run.get(index) == group and @runs[index].start == chunk + 1 {
    @runs[index].start -= 1
  } else {
    @runs.insert(index, Run { start: u16(chunk), end: u16(chunk + 1) })
    @group_of_run.insert(index, group)
  }
}

// Removes a chunk from its group, and returns whether it was the last. That renumbers the groups.
internal fn Page.remove_chunk(edit self, chunk: Size) -> Bool {
  proved require @is_valid() and @group_at(chunk) >= 0
  claim @is_valid() and @has_no_new_chunks(old self) and @group_at(chunk) < 0
  claim every other: Size {
    every seat: Size {
      @wants(seat, other) == ((old self).wants(seat, other) and other != chunk)
    }
  }

  claim result or identical(@groups, old @groups)

  index = @runs_before(chunk)
  group = @group_of_run[index]
  @remove_from_run(index, chunk)
  if chunk != @first_of_group[group] { return false }
  if @next_run_of(group, index) is some(run) {
    @first_of_group[group] = run.start
    return false
  }

  @remove_group(group)
  true
}

inline fn Page.remove_from_run(edit self, index: Size, chunk: Size) {
  proved require @has_ordered_runs() and index < @runs.size and @runs[index].has(chunk)
  claim @has_ordered_runs() and index <= @runs.size
  claim every other: Size {
    @group_at(other) == if other == chunk { -1 } else { (old self).group_at(other) }
  }

  claim every earlier in 0..index { @runs[earlier].end <= chunk }

  Run { start, end } = @runs[index]
  if end - start == 1 {
    _ = @runs.remove(index)
    _ = @group_of_run.remove(index)
  } else if chunk == start {
    @runs[index].start += 1
  } else {
    @runs[index].end = u16(chunk)
    if chunk + 1 < end {
      @runs.insert(index + 1, Run { start: u16(chunk + 1), end })
      @group_of_run.insert(index + 1, @group_of_run[index])
    }
  }
}

// Returns the lowest chunk with this score, which has to be the page's highest.
internal fn Page.first_scoring(self, score: Score, favored: [u64], wanted_by: Size?) -> Size {
  proved require @is_valid()
    and score > 0
    and any group: Size { @groups.score(group, favored, wanted_by) >= score }
  claim @score(result, favored, wanted_by) >= score
  claim every chunk: Size {
    if @score(chunk, favored, wanted_by) >= score { result <= chunk }
  }

  var lowest = u16.max_value(), from = 0

  while @groups.find_scoring(from, score, favored, wanted_by) is some(group) {
    invariant every done in 0..from {
      if @groups.score(done, favored, wanted_by) >= score { lowest <= @first_of_group[done] }
    }

    invariant if from == 0 {
      lowest == u16.max_value()
    } else {
      @score(lowest, favored, wanted_by) >= score
    }

    lowest = min(lowest, @first_of_group[group])
    from = group + 1
  }

  lowest
}

fn Page.clear(edit self) {
  claim @runs.is_empty() and @groups.size == 0 and @is_valid()

  @runs.clear()
  @group_of_run.clear()
  @groups.clear()
  @first_of_group.clear()
}

fn Page.runs_before(self, chunk: Size) -> Size {
  proved require @has_ordered_runs()
  claim result <= @runs.size
    and every index, run in @runs { (index < result) == (run.end <= chunk) }

  @runs.partition_point(run => run.end <= chunk)
}

simd fn Page.next_run_of(self, group: u16, first: Size) -> Run? {
  proved require @has_ordered_runs() and first <= @runs.size
  claim if result is some(run) { @group_at(run.start) == group }
  claim every chunk: Size {
    if @group_at(chunk) == group and run_at(@runs, chunk) >= first {
      result is some(run) and run.start <= chunk
    }
  }

  @runs[first + try @group_of_run[first..].find(group)]
}

fn Page.push_run(edit self, run: Run, group: u16) {
  proved require @has_ordered_runs() and run.start < run.end and @ends_by(run.start)
  claim @has_ordered_runs() and @ends_by(run.end)
  claim every chunk: Size {
    @group_at(chunk) == if run.has(chunk) { group } else { (old self).group_at(chunk) }
  }

  if @group_of_run.last() == group and @runs[@runs.size - 1].end == run.start {
    @runs[@runs.size - 1].end = run.end
  } else {
    @runs.push(run)
    @group_of_run.push(group)
  }
}

fn Page.push_group(edit self, first_chunk: Size) -> Size {
  @first_of_group.push(u16(first_chunk))
  @groups.push_empty()
}

simd fn Page.remove_group(edit self, group: u16) {
  proved require @has_ordered_runs() and @has_exact_groups() and group < @groups.size
  proved require @bounds_chunks() and every other in 0..@groups.size {
    other == group or @group_at(@first_of_group[other]) == other
  }

  proved require every chunk: Size { @group_at(chunk) != group }
  claim @is_valid() and @has_no_new_chunks(old self)
  claim every chunk: Size {
    every seat: Size { @wants(seat, chunk) == (old self).wants(seat, chunk) }
  }

  if @runs.is_empty() {
    self = Page {}  // This frees its memory.
    return
  }

  @groups.swap_remove(group)
  _ = @first_of_group.swap_remove(group)
  moved = u16(@groups.size)
  for edit other in @group_of_run {
    other = if other == moved { group } else { other }
  }

  prove every chunk: Size {
    @group_at(chunk)
      == if (old self).group_at(chunk) == moved { group } else { (old self).group_at(chunk) }
  }
}

// The claims above are written in these terms.

internal spec fn Page.wants(self, seat: Int, chunk: Int) -> Bool {
  @groups.holds(@group_at(chunk), seat)
}

internal spec fn Page.score(self, chunk: Int, favored: [u64], wanted_by: Size?) -> Int {
  @groups.score(@group_at(chunk), favored, wanted_by)
}

// This is -1 for a chunk that's in no group. Nobody wants such a chunk, but in an untidy page, an
// unwanted chunk may also be in a group that has no seats.
internal spec fn Page.group_at(self, chunk: Int) -> Int { group_in(@runs, @group_of_run, chunk) }

internal spec fn Page.is_valid(self) -> Bool {
  opaque

  @has_ordered_runs()
    and @has_exact_groups()
    and @bounds_chunks()
    and every group in 0..@groups.size { @group_at(@first_of_group[group]) == group }
}

internal spec fn Page.fits(self, size: Int) -> Bool {
  every chunk: Size { chunk < size or @group_at(chunk) < 0 }
}

internal spec fn Page.has_no_new_chunks(self, before: Page) -> Bool {
  every chunk: Size { @group_at(chunk) < 0 or before.group_at(chunk) >= 0 }
}

spec fn Page.has_ordered_runs(self) -> Bool {
  @group_of_run.size == @runs.size and is_ordered(@runs)
}

spec fn Page.has_exact_groups(self) -> Bool {
  @first_of_group.size == @groups.size
    and every group in 0..@groups.size { @groups.is_exact(group) }
}

// Each chunk's group exists, and doesn't have a later chunk as its first.
spec fn Page.bounds_chunks(self) -> Bool {
  every chunk: Size {
    if @group_at(chunk) >= 0 {
      @group_at(chunk) < @first_of_group.size and @first_of_group[@group_at(chunk)] <= chunk
    }
  }
}

spec fn Run.has(self, chunk: Int) -> Bool { @start <= chunk < @end }

spec fn is_ordered(runs: [Run]) -> Bool {
  every j in 0..runs.size {
    runs[j].start < runs[j].end and every i in 0..j { runs[i].end <= runs[j].start }
  }
}

spec fn group_in(runs: [Run], groups: [u16], chunk: Int) -> Int {
  opaque

  claim -1 <= result < 1 << 16

  index = run_at(runs, chunk)
  if 0 <= index < groups.size { groups[index] } else { -1 }
}

spec fn run_at(runs: [Run], chunk: Int) -> Int {
  opaque

  claim -1 <= result < runs.size
  claim if result >= 0 {
    runs[result].has(chunk)
  } else {
    every run in runs { not run.has(chunk) }
  }

  runs.find_where(run => run.has(chunk)) else -1
}
