// Sets of searches, and how relevant they make a chunk.
//
// Each search has a *seat*, which is a small number. A set of seats is a word for each *plane* of
// 64 seats, so a whole set is usually tested or counted in one instruction.

import bitset { BitSet }

pub const seats_per_plane = 64

// This many rows are scored side by side.
pub const block_size = 16

pub fn plane_of(seat: Size) -> Size { seat / seats_per_plane }

pub fn bit_of(seat: Size) -> u64 { u64(1) << (seat % seats_per_plane) }

// Whether a seat is in a word, if that's the word for the seat's plane.
internal spec fn has_seat(word: u64, seat: Int) -> Bool { has_bit(word, seat % seats_per_plane) }

// The high half counts the favored searches that want a chunk, and the low half counts all that do.
pub type Score = u64

// A chunk that any favored search wants scores more than this.
pub const unfavored: Score = 1 << 32

// Each row describes some chunks: the seats that want any of them, and the most seats that want any
// single one. The lists are padded with empty rows to a whole number of blocks.
pub type SeatTable {
  pub readonly size: Size = 0,
  most: List<u32> = [],
  planes: List<List<u64>> = [],  // A plane is added when a seat first needs it.
}

pub fn SeatTable.new(size: Size = 0) -> SeatTable {
  SeatTable { size, most: List.filled(size.round_up(block_size), 0) }
}

pub fn SeatTable.block_count(self) -> Size { @most.size / block_size }

pub fn SeatTable.has(self, row: Size, seat: Size) -> Bool {
  @planes.get(plane_of(seat)) is some(plane) and (plane[row] & bit_of(seat)) != 0
}

pub fn SeatTable.seats(self, row: Size) -> BitSet {
  BitSet.of_words(@planes.map(plane => plane[row]))
}

// Returns the seats that are in any row.
pub simd fn SeatTable.all_seats(self) -> BitSet {
  BitSet.of_words(@planes.map(plane => union_of(plane)))
}

inline fn union_of(words: [u64]) -> u64 {
  var union: u64 = 0
  for word in words { union |= word }
  union
}

// Returns the first row that has just these seats.
pub fn SeatTable.find(self, seats: BitSet) -> Size? {
  words = seats.key()
  if words.size > @planes.size { return none }
  count = seats.count()
  first_plane = try @planes.first()
  first_word = words.first() else 0
  for row, word in first_plane[..@size] {
    if word != first_word or @most[row] != count { continue }
    if every index in 1..words.size { @planes[index][row] == words[index] } { return row }
  }

  none
}

// Adds a row with no seats, and returns its number.
pub fn SeatTable.push_empty(edit self) -> Size {
  if @size == @most.size {
    @most.grow_by(block_size, 0)
    for edit plane in @planes { plane.grow_by(block_size, 0) }
  }

  @size += 1
  @size - 1
}

// Removes every row, but keeps the memory.
pub fn SeatTable.clear(edit self) {
  @size = 0
  @most.clear()
  for edit plane in @planes { plane.clear() }
}

// Removes a row, and moves the last one into its place.
pub fn SeatTable.swap_remove(edit self, row: Size) {
  @size -= 1
  padded_size = @size.round_up(block_size)
  @most[row] = @most[@size]
  @most[@size] = 0
  @most.truncate(padded_size)
  for edit plane in @planes {
    plane[row] = plane[@size]
    plane[@size] = 0
    plane.truncate(padded_size)
  }
}

// Has these seats want all of a row's chunks, and no other seats want any.
pub fn SeatTable.set(edit self, row: Size, seats: BitSet) {
  words = seats.key()
  @grow_planes(words.size)
  for index in 0..@planes.size { @planes[index][row] = words.get(index) else 0 }
  @most[row] = u32(seats.count())
}

// Has one more seat want all of a row's chunks.
pub fn SeatTable.add(edit self, row: Size, seat: Size) {
  @grow_planes(plane_of(seat) + 1)
  @planes[plane_of(seat)][row] |= bit_of(seat)
  @most[row] += 1
}

// Adds what some of another table's rows describe to one of this table's.
pub simd fn SeatTable.merge(edit self, row: Size, other: SeatTable, first: Size, end: Size) {
  @grow_planes(other.planes.size)
  for index, plane in other.planes { @planes[index][row] |= union_of(plane[first..end]) }

  var most = @most[row]
  for count in other.most[first..end] { most = max(most, count) }
  @most[row] = most
}

fn SeatTable.grow_planes(edit self, count: Size) {
  while @planes.size < count { @planes.push(List.filled(@most.size, 0)) }
}

// For each row in a block, returns a score that none of its chunks exceeds. That's exact if the
// same seats want them all. If `wanted_by` is a seat, a row without it scores 0.
pub inline fn SeatTable.scores(
  self,
  block: Size,
  favored: [u64],
  wanted_by: Size?,
) -> [Score; block_size] {
  var scores = [u64(0); block_size]
  for index in 0..min(favored.size, @planes.size) {
    words = @planes[index].chunk(block, block_size)
    for k in 0..block_size { scores[k] += u64((words[k] & favored[index]).count_ones()) }
  }

  most = @most.chunk(block, block_size)
  for k in 0..block_size {
    scores[k] = (min(scores[k], u64(most[k])) << 32) | u64(most[k])
  }

  if wanted_by is some(seat) {
    plane = @planes.get(plane_of(seat)) else return [0; block_size]
    words = plane.chunk(block, block_size)
    for k in 0..block_size {
      if (words[k] & bit_of(seat)) == 0 { scores[k] = 0 }
    }
  }

  scores
}

// Returns the highest score in a table whose rows' chunks are each wanted by all of its seats.
pub simd fn SeatTable.highest_score(self, favored: [u64], wanted_by: Size?) -> Score {
  var highest = [u64(0); block_size]
  if @planes is [plane] and favored is [favored_seats, ..] and wanted_by is none {
    // This is the usual case, and counting a row's seats is quicker than fetching `most`.
    for block in 0..plane.size / block_size {
      words = plane.chunk(block, block_size)
      for k in 0..block_size {
        score = (u64((words[k] & favored_seats).count_ones()) << 32) | u64(words[k].count_ones())
        highest[k] = max(highest[k], score)
      }
    }
  } else {
    for block in 0..@block_count() {
      scores = @scores(block, favored, wanted_by)
      for k in 0..block_size { highest[k] = max(highest[k], scores[k]) }
    }
  }

  var overall: Score = 0
  for k in 0..block_size { overall = max(overall, highest[k]) }
  overall
}

// Returns the first row, from `first` on, that scores at least `lowest`, along with its score.
pub simd fn SeatTable.find_scoring(
  self,
  first: Size,
  lowest: Score,
  favored: [u64],
  wanted_by: Size?,
) -> (Size, Score)? {
  for block in first / block_size..@block_count() {
    scores = @scores(block, favored, wanted_by)
    var found: u32 = 0
    for k in 0..block_size {
      found |= if scores[k] >= lowest { u32(1) << k } else { 0 }
    }

    if block == first / block_size { found &= u32(0xffff) << (first % block_size) }
    if found == 0 { continue }
    k = found.trailing_zeros()
    return (block * block_size + k, scores[k])
  }

  none
}
