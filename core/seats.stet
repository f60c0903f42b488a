// Sets of searches, and how relevant they make a chunk.
//
// Each search has a *seat*, which is a small number. A set of seats is a word for each *plane* of
// 64 seats, so a whole set is usually tested or counted in one instruction.

part proofs/seats

import bitset { BitSet }

internal const seats_per_plane = 64

// No list of planes has room for this seat, so proofs count seats up to it.
internal const seat_limit = 1 << 54

// This many rows are scored side by side.
internal const block_size = 16

internal fn plane_of(seat: Size) -> Size { seat / seats_per_plane }

internal fn bit_of(seat: Size) -> u64 { u64(1) << (seat % seats_per_plane) }

internal inline fn words_of(seats: BitSet) -> [u64] {
  claim every seat: Size { is_in(seat, result) == seats.has(seat) }

  seats.key()
}

// The high half counts the favored searches that want a chunk, and the low half counts all that do.
internal type Score = u64

// A chunk that any favored search wants scores more than this.
internal const unfavored: Score = 1 << 32

// Each row describes some chunks: the seats that want any of them, and the most seats that want any
// single one. The lists are padded with empty rows to a whole number of blocks.
internal type SeatTable {
  internal readonly size: Size = 0,
  most: List<u32> = [],
  planes: List<List<u64>> = [],  // A plane is added when a seat first needs it.
}
  claim @most.size % block_size == 0 and @size <= @most.size < @size + block_size
  claim every plane in @planes { plane.size == @most.size }
  claim every row in @size..@most.size {
    @most[row] == 0 and every plane in @planes { plane[row] == 0 }
  }

internal fn SeatTable.new(size: Size = 0) -> SeatTable {
  claim result.size == size and every row: Size { result.is_blank(row) }

  SeatTable { size, most: List.filled(size.round_up(block_size), 0) }
}

internal fn SeatTable.block_count(self) -> Size { @most.size / block_size }

internal fn SeatTable.has(self, row: Size, seat: Size) -> Bool {
  claim result == @holds(row, seat)

  @planes.get(plane_of(seat)) is some(plane) and (plane[row] & bit_of(seat)) != 0
}

internal fn SeatTable.has_seats(self, row: Size) -> Bool {
  proved require @is_exact(row)
  claim result == any seat: Size { @holds(row, seat) }

  @most[row] > 0
}

internal fn SeatTable.seats(self, row: Size) -> BitSet {
  claim every seat: Size { result.has(seat) == @holds(row, seat) }

  BitSet.of_words(@planes.map(plane => plane[row]))
}

// Returns the seats that are in any row.
internal simd fn SeatTable.all_seats(self) -> BitSet {
  claim every seat: Size { result.has(seat) == @holds_in(0, @size, seat) }

  BitSet.of_words(@planes.map(plane => union_of(plane)))
}

inline fn union_of(words: [u64]) -> u64 {
  claim every k in 0..64 {
    has_bit(result, k) == any index in 0..words.size { has_bit(words[index], k) }
  }

  var union: u64 = 0
  for word in words { union |= word }
  union
}

// Returns the first row that has just these seats.
internal fn SeatTable.find(self, seats: BitSet) -> Size? {
  claim if result is some(row) {
    row < @size and every seat: Size { @holds(row, seat) == seats.has(seat) }
  }

  words = words_of(seats)
  if words.size > @planes.size { return none }
  first_plane = try @planes.first()
  first_word = words.first() else 0
  for row, word in first_plane[..@size] {
    if word != first_word { continue }
    if every index in 1..@planes.size { @planes[index][row] == (words.get(index) else 0) } {
      return row
    }
  }

  none
}

// Adds a row with no seats, and returns its number.
internal fn SeatTable.push_empty(edit self) -> Size {
  claim result == old @size and @size == result + 1 and @is_blank(result)
  claim every row: Size { @is_like(row, old self, row) }

  if @size == @most.size {
    @most.grow_by(block_size, 0)
    for edit plane in @planes { plane.grow_by(block_size, 0) }
  }

  @size += 1
  prove every row: Size {
    every plane: Size { @word(row, plane) == (old self).word(row, plane) }
  }

  proof same_rows_count_the_same(self, old self)
  @size - 1
}

// Removes every row, but keeps the memory.
internal fn SeatTable.clear(edit self) {
  claim @size == 0

  @size = 0
  @most.clear()
  for edit plane in @planes { plane.clear() }
}

// Removes a row, and moves the last one into its place.
internal fn SeatTable.swap_remove(edit self, row: Size) {
  require row < @size
  claim @size == old @size - 1
  claim every other in 0..@size {
    @is_like(other, old self, if other == row { @size } else { other })
  }

  @size -= 1
  padded_size = @size.round_up(block_size)
  @most[row] = @most[@size]
  @most[@size] = 0
  @most.truncate(padded_size)
  for edit plane in @planes {
    plane[row] = plane[@size]
    plane[@size] = 0
    plane.truncate(padded_size)
  }

  prove every other in 0..@size {
    every plane: Size {
      @word(other, plane) == (old self).word(if other == row { @size } else { other }, plane)
    }
  }

  proof same_rows_count_the_same(self, old self)
  proof same_row_counts_the_same(self, row, old self, @size)
}

// Has these seats want all of a row's chunks, and no other seats want any.
internal fn SeatTable.set(edit self, row: Size, seats: BitSet) {
  require row < @size
  claim @is_same_except(row, old self)
  claim every seat: Size { @holds(row, seat) == seats.has(seat) }
  claim @is_exact(row)

  words = words_of(seats)
  @grow_planes(words.size)
  for index in 0..@planes.size { @planes[index][row] = words.get(index) else 0 }
  @most[row] = u32(count_seats(words))
  prove every other: Size {
    every plane: Size {
      @word(other, plane)
        == if other == row { word_of(words, plane) } else { (old self).word(other, plane) }
    }
  }

  proof same_seats_count_the_same(@words(row), words)
  proof same_rows_count_the_same(self, old self)
}

fn count_seats(words: [u64]) -> Int {
  claim result == seat_count(words)

  var count = 0
  for plane, word in words {
    invariant count == shared_below(words, words, plane)

    count += word.count_ones()
  }

  count
}

// Has one more seat want all of a row's chunks.
internal fn SeatTable.add(edit self, row: Size, seat: Size) {
  require row < @size
  claim @is_same_except(row, old self)
  claim every other: Size {
    @holds(row, other) == ((old self).holds(row, other) or other == seat)
  }

  claim if (old self).is_exact(row) and not (old self).holds(row, seat) { @is_exact(row) } by {
    one_more_counts_one_more(self, old self, row, seat)
  }

  @grow_planes(plane_of(seat) + 1)
  @planes[plane_of(seat)][row] |= bit_of(seat)
  @most[row] += 1
  proof same_rows_count_the_same(self, old self)
}

// Takes a seat out of a table whose rows' chunks are each wanted by all of its seats.
internal simd fn SeatTable.remove_seat(edit self, seat: Size) {
  proved require every row in 0..@size { @is_exact(row) }
  claim @size == old @size and every row in 0..@size { @is_exact(row) }
  claim every row: Size {
    every other: Size {
      @holds(row, other) == ((old self).holds(row, other) and other != seat)
    }
  }

  if plane_of(seat) >= @planes.size { return }
  clear_in_each(edit @planes[plane_of(seat)], edit @most, bit_of(seat))
  prove every row: Size {
    every other: Size {
      @holds(row, other) == ((old self).holds(row, other) and other != seat)
    }
  }

  prove every row in 0..@size { @is_exact(row) } by {
    prove @most_in(row) == (old self).most_in(row) - Int((old self).holds(row, seat))
    same_row_counts_the_same(self, row, old self, row)
    if (old self).holds(row, seat) { one_more_counts_one_more(old self, self, row, seat) }
  }
}

inline fn clear_in_each(edit words: [u64], edit counts: [u32], bit: u64) {
  proved require counts.size == words.size
  claim every row in 0..words.size {
    words[row] == (old words)[row] & ~bit
      and counts[row] == (old counts)[row] - Int(((old words)[row] & bit) != 0)
  }

  for row, edit word in words {
    counts[row] -= u32((word & bit) != 0)
    word &= ~bit
  }
}

// Has a row describe just what some of another table's rows do.
internal fn SeatTable.summarize(edit self, row: Size, other: SeatTable, first: Size, end: Size) {
  claim @is_same_except(row, old self) and @summarizes(row, other, first, end)

  @set(row, BitSet.new())
  @merge(row, other, first, end)
}

// Adds what some of another table's rows describe to one of this table's.
internal simd fn SeatTable.merge(edit self, row: Size, other: SeatTable, first: Size, end: Size) {
  require row < @size
  claim @is_same_except(row, old self)
  claim every seat: Size {
    @holds(row, seat) == ((old self).holds(row, seat) or other.holds_in(first, end, seat))
  }

  claim every part in first..end { other.most_in(part) <= @most_in(row) }
  claim @most_in(row) == (old self).most_in(row)
    or any part in first..end { other.most_in(part) == @most_in(row) }
  claim @most_in(row) >= (old self).most_in(row)

  @grow_planes(other.planes.size)
  spec before = self
  for index, plane in other.planes {
    invariant every any_row: Size {
      every at: Size {
        (any_row == row and at < index) or @word(any_row, at) == before.word(any_row, at)
      }
    }

    invariant every seat: Size {
      if seat / seats_per_plane < index {
        @holds(row, seat) == (before.holds(row, seat) or other.holds_in(first, end, seat))
      }
    }

    union = union_of(plane[first..end])
    prove every seat: Size {
      if seat / seats_per_plane == index {
        has_seat(union, seat) == other.holds_in(first, end, seat)
      }
    }

    @planes[index][row] |= union
  }

  var most = @most[row]
  for count in other.most[first..end] { most = max(most, count) }
  @most[row] = most
  proof same_rows_count_the_same(self, old self)
}

fn SeatTable.grow_planes(edit self, count: Size) {
  claim @planes.size >= count and @size == old @size and @most == old @most
  claim every row: Size {
    every plane: Size { @word(row, plane) == (old self).word(row, plane) }
  }

  while @planes.size < count { @planes.push(List.filled(@most.size, 0)) }
}

// For each row in a block, returns a score that none of its chunks exceeds. That's exact if the
// same seats want them all. If `wanted_by` is a seat, a row without it scores 0.
internal inline fn SeatTable.scores(
  self,
  block: Size,
  favored: [u64],
  wanted_by: Size?,
) -> [Score; block_size] {
  claim every k in 0..block_size {
    result[k] == @score(block * block_size + k, favored, wanted_by)
  }

  var scores = @favored_counts(block, favored)
  most = @most.chunk(block, block_size)
  for k in 0..block_size {
    invariant every done in 0..k {
      scores[done] == @score(block * block_size + done, favored, none)
    }

    scores[k] = pack(min(scores[k], u64(most[k])), u64(most[k]))
  }

  if wanted_by is some(seat) {
    plane = @planes.get(plane_of(seat)) else return [0; block_size]
    words = plane.chunk(block, block_size)
    for k in 0..block_size {
      invariant every done in 0..k {
        scores[done] == @score(block * block_size + done, favored, wanted_by)
      }

      if (words[k] & bit_of(seat)) == 0 { scores[k] = 0 }
    }
  }

  scores
}

inline fn SeatTable.favored_counts(self, block: Size, favored: [u64]) -> [u64; block_size] {
  claim every k in 0..block_size {
    result[k] == shared_count(@words(block * block_size + k), favored)
  } by {
    later_planes_add_nothing(@words(block * block_size + k), favored, @planes.size)
  }

  var counts = [u64(0); block_size]
  for index in 0..min(favored.size, @planes.size) {
    invariant every k in 0..block_size {
      counts[k] == shared_below(@words(block * block_size + k), favored, index)
    }

    words = @planes[index].chunk(block, block_size)
    for k in 0..block_size { counts[k] += u64((words[k] & favored[index]).count_ones()) }
  }

  counts
}

inline fn pack(favored_count: u64, count: u64) -> Score {
  proved require favored_count < 1 << 32 and count < 1 << 32
  claim result == favored_count * unfavored + count

  (favored_count << 32) | count
}

// Returns the highest score in a table whose rows' chunks are each wanted by all of its seats.
internal simd fn SeatTable.highest_score(self, favored: [u64], wanted_by: Size?) -> Score {
  proved require every row in 0..@size { @is_exact(row) }
  claim every row: Size { @score(row, favored, wanted_by) <= result }
  claim result == 0 or any row: Size { @score(row, favored, wanted_by) == result }

  var highest = [u64(0); block_size]
  if @planes is [plane] and favored is [favored_seats, ..] and wanted_by is none {
    // This is the usual case, and counting a row's seats is quicker than fetching `most`.
    for block in 0..plane.size / block_size {
      words = plane.chunk(block, block_size)
      for k in 0..block_size {
        invariant @has_highest(highest, block * block_size + k, favored, wanted_by)

        score = pack(u64((words[k] & favored_seats).count_ones()), u64(words[k].count_ones()))
        prove score == @score(block * block_size + k, favored, wanted_by) by {
          score_in_one_plane(self, block * block_size + k, favored)
        }

        highest[k] = max(highest[k], score)
      }
    }
  } else {
    for block in 0..@block_count() {
      invariant @has_highest(highest, block * block_size, favored, wanted_by)

      scores = @scores(block, favored, wanted_by)
      for k in 0..block_size { highest[k] = max(highest[k], scores[k]) }
    }
  }

  highest_of(highest)
}

internal inline fn highest_of(scores: [Score; block_size]) -> Score {
  claim every k in 0..block_size { scores[k] <= result }
  claim any k in 0..block_size { scores[k] == result }

  var highest: Score = 0
  for k in 0..block_size {
    invariant if k == 0 {
      highest == 0
    } else {
      any done in 0..k { scores[done] == highest }
    }

    highest = max(highest, scores[k])
  }

  highest
}

// Returns the first row, from `first` on, that scores at least `lowest`.
internal simd fn SeatTable.find_scoring(
  self,
  first: Size,
  lowest: Score,
  favored: [u64],
  wanted_by: Size?,
) -> Size? {
  proved require lowest > 0
  claim if result is some(row) { first <= row and @score(row, favored, wanted_by) >= lowest }
  claim every row: Size {
    if first <= row and @score(row, favored, wanted_by) >= lowest {
      result is some(found) and found <= row
    }
  }

  for block in first / block_size..@block_count() {
    invariant every row in first..block * block_size { @score(row, favored, wanted_by) < lowest }

    scores = @scores(block, favored, wanted_by)
    k = first_at_least(
      scores,
      lowest,
      if block == first / block_size { first % block_size } else { 0 },
    )

    if k < block_size { return block * block_size + k }
  }

  none
}

// Returns a number past the block's end if there's no such score from `first` on.
inline fn first_at_least(scores: [Score; block_size], lowest: Score, first: Size) -> Size {
  proved require first < block_size
  claim first <= result and (result >= block_size or scores[result] >= lowest)
  claim every k in first..min(result, block_size) { scores[k] < lowest }

  var found: u32 = 0
  for k in 0..block_size {
    invariant every bit in 0..32 { has_bit32(found, bit) == (bit < k and scores[bit] >= lowest) }

    found |= if scores[k] >= lowest { u32(1) << k } else { 0 }
  }

  found &= u32(0xffff) << first

  found.trailing_zeros()
}

// The claims above are written in these terms.

// Whether a seat is in a word, if that's the word for the seat's plane.
internal spec fn has_seat(word: u64, seat: Int) -> Bool { has_bit(word, seat % seats_per_plane) }

// Whether a seat is in a set, which has a word for each plane.
internal spec fn is_in(seat: Int, words: [u64]) -> Bool {
  seat >= 0 and has_seat(word_of(words, seat / seats_per_plane), seat)
}

spec fn word_of(words: [u64], plane: Int) -> u64 {
  if 0 <= plane < words.size { words[plane] } else { 0 }
}

internal spec fn seat_count(words: [u64]) -> Int { shared_count(words, words) }

// Counts the seats that are in both sets.
internal spec fn shared_count(a: [u64], b: [u64]) -> Int { shared_below(a, b, a.size) }

spec fn shared_below(a: [u64], b: [u64], plane_count: Int) -> Int {
  claim result >= 0

  if plane_count <= 0 { return 0 }
  last = plane_count - 1
  shared_below(a, b, last) + (word_of(a, last) & word_of(b, last)).count_ones()
}

internal spec fn SeatTable.holds(self, row: Int, seat: Int) -> Bool {
  opaque

  claim if result { 0 <= row < @size and seat >= 0 }

  seat >= 0 and has_seat(@word(row, seat / seats_per_plane), seat)
}

internal spec fn SeatTable.holds_in(self, first: Int, end: Int, seat: Int) -> Bool {
  any row in first..end { @holds(row, seat) }
}

internal spec fn SeatTable.most_in(self, row: Int) -> Int {
  if 0 <= row < @most.size { @most[row] } else { 0 }
}

internal spec fn SeatTable.words(self, row: Int) -> [u64] {
  opaque

  claim result.size == @planes.size
  claim every seat: Size { is_in(seat, result) == @holds(row, seat) }
  claim every plane: Size { word_of(result, plane) == @word(row, plane) }

  range_list(0, @planes.size).map(plane => @word(row, plane))
}

spec fn SeatTable.word(self, row: Int, plane: Int) -> u64 {
  if 0 <= plane < @planes.size and 0 <= row < @planes[plane].size { @planes[plane][row] } else { 0 }
}

internal spec fn SeatTable.count_in(self, row: Int) -> Int {
  opaque

  claim result >= 0
  claim (result > 0) == any seat: Size { @holds(row, seat) } by {
    count_up_to(@words(row), @words(row), seat_limit)
  }

  seat_count(@words(row))
}

// The same seats want all of this row's chunks.
internal spec fn SeatTable.is_exact(self, row: Int) -> Bool { @most_in(row) == @count_in(row) }

internal spec fn SeatTable.summarizes(
  self,
  row: Int,
  other: SeatTable,
  first: Int,
  end: Int,
) -> Bool {
  opaque

  (every seat: Size { @holds(row, seat) == other.holds_in(first, end, seat) })
    and every part in first..end { other.most_in(part) <= @most_in(row) }
}

internal spec fn SeatTable.is_blank(self, row: Int) -> Bool {
  @most_in(row) == 0 and every seat: Size { not @holds(row, seat) }
}

internal spec fn SeatTable.is_like(self, row: Int, other: SeatTable, other_row: Int) -> Bool {
  @most_in(row) == other.most_in(other_row)
    and @count_in(row) == other.count_in(other_row)
    and every seat: Size { @holds(row, seat) == other.holds(other_row, seat) }
}

internal spec fn SeatTable.is_same_except(self, changed: Int, before: SeatTable) -> Bool {
  @size == before.size and every row: Size { row == changed or @is_like(row, before, row) }
}

internal spec fn SeatTable.score(self, row: Int, favored: [u64], wanted_by: Size?) -> Int {
  opaque

  claim result >= 0 and (result == 0 or 0 <= row < @size)

  if wanted_by is some(seat) and not @holds(row, seat) { return 0 }
  min(shared_count(@words(row), favored), @most_in(row)) * unfavored + @most_in(row)
}

// Each lane has the highest score in its rows before `end`.
spec fn SeatTable.has_highest(
  self,
  highest: [Score; block_size],
  end: Int,
  favored: [u64],
  wanted_by: Size?,
) -> Bool {
  (every row in 0..end { @score(row, favored, wanted_by) <= highest[row % block_size] })
    and every k in 0..block_size {
      highest[k] == 0 or any row: Size { @score(row, favored, wanted_by) == highest[k] }
    }
}
