// Which seats want each buffer's chunk, and what follows from that for each seat.
//
// Threads take turns at these for every delivery, and what they wait for most is memory that
// another core has just changed. So there's only a bit for each seat and buffer, and whatever can
// be worked out from those isn't stored.

import bitset { BitSet }
import masks { clear_first_set_bit, first_set_bit }
import ./seats { bit_of, plane_of, seats_per_plane }

// Each plane of 64 seats has a word for each buffer, and then two more.
//
// - The seats that are waiting.
// - The seats that are behind. That's set when an overdue search takes a buffer that this one
//   needed, and cleared when this one next has to wait. No chunk is kept for it meanwhile.
//   Otherwise a stalled search would make the others wait out their limits for every chunk.
//
// They're in one list, so that finding them doesn't wait for memory that changes.
pub type Wanters { buffer_count: Size, planes: List<List<u64>> = [] }

pub fn Wanters.new(buffer_count: Size) -> Wanters { Wanters { buffer_count } }

fn Wanters.waiting(self, plane: Size) -> edit u64 { @planes[plane][@buffer_count] }
fn Wanters.behind(self, plane: Size) -> edit u64 { @planes[plane][@buffer_count + 1] }
fn Wanters.by_buffer(self, plane: Size) -> edit [u64] { @planes[plane][..@buffer_count] }

pub fn Wanters.make_room_for(edit self, seat: Size) {
  while @planes.size <= plane_of(seat) { @planes.push(List.filled(@buffer_count + 2, 0)) }
}

pub fn Wanters.add_all(edit self, buffer: Size, seats: BitSet) {
  for plane, word in seats.key() { @planes[plane][buffer] |= word }
}

pub fn Wanters.remove(edit self, buffer: Size, seat: Size) {
  @planes[plane_of(seat)][buffer] &= ~bit_of(seat)
}

// Returns the seats that wanted a buffer's chunk, and no longer do.
pub fn Wanters.remove_all(edit self, buffer: Size) -> BitSet {
  if @count(buffer) == 0 { return BitSet.new() }
  seats = BitSet.of_words(@planes.map(words => words[buffer]))
  for edit words in @planes { words[buffer] = 0 }
  seats
}

pub inline fn Wanters.count(self, buffer: Size) -> Size {
  if @planes is [words] { return words[buffer].count_ones() }
  @planes.sum(words => words[buffer].count_ones())
}

// Counts the seats that a buffer's chunk is kept for.
pub inline fn Wanters.kept_for_count(self, buffer: Size) -> Size {
  if @planes is [words] { return (words[buffer] & ~@behind(0)).count_ones() }

  var count = 0
  for plane, words in @planes { count += (words[buffer] & ~@behind(plane)).count_ones() }
  count
}

// Calls `visit` with each buffer whose chunk a seat wants, in order.
pub inline fn Wanters.each_wanted_by(self, seat: Size, visit: fn(Size)) {
  words = @by_buffer(plane_of(seat))
  for first in 0..words.size by 64 {
    // Which they are is unpredictable, so they're found without branches.
    var found: u64 = 0
    for k, word in words[first..min(first + 64, words.size)] {
      found |= ((word >> (seat % seats_per_plane)) & 1) << k
    }

    each_bit(found, first, visit)
  }
}

// Returns the seats that were waiting, and want a buffer's chunk. They're no longer waiting.
pub fn Wanters.end_waits_for(edit self, buffer: Size) -> List<Size> {
  var seats = List<Size>()
  for plane in 0..@planes.size {
    fed = @planes[plane][buffer] & @waiting(plane)
    @waiting(plane) &= ~fed
    seats.reserve(fed.count_ones())
    each_bit(fed, plane * seats_per_plane, seat => seats.push(seat))
  }

  seats
}

inline fn each_bit(word: u64, first: Size, visit: fn(Size)) {
  var rest = word
  while rest != 0 {
    visit(first + first_set_bit(rest))
    rest = clear_first_set_bit(rest)
  }
}

pub fn Wanters.start_waiting(edit self, seat: Size) {
  @waiting(plane_of(seat)) |= bit_of(seat)
  @behind(plane_of(seat)) &= ~bit_of(seat)
}

pub fn Wanters.fall_behind(edit self, seats: BitSet) {
  for plane, word in seats.key() { @behind(plane) |= word }
}

// Forgets all about a seat.
pub fn Wanters.clear(edit self, seat: Size) {
  for edit word in @planes[plane_of(seat)] { word &= ~bit_of(seat) }
}

pub fn Wanters.has_starving(self) -> Bool {
  any plane in 0..@planes.size { @starving_in(plane) != 0 }
}

pub fn Wanters.starving(self) -> BitSet {
  BitSet.of_words(List.filled_by(@planes.size, plane => @starving_in(plane)))
}

fn Wanters.starving_in(self, plane: Size) -> u64 {
  var fed: u64 = 0
  for word in @by_buffer(plane) { fed |= word }
  @waiting(plane) & ~fed
}

// Returns those of the `seats` that want fewer than `enough` of the buffers. Any that are behind
// are left out, since a chunk that was read ahead for them wouldn't be kept.
pub fn Wanters.running_low(self, seats: BitSet, enough: Size) -> BitSet {
  words = seats.key()
  BitSet.of_words(
    List.filled_by(
      words.size,
      plane => words[plane] & ~@behind(plane) & ~in_at_least(enough, @by_buffer(plane)),
    )
  )
}

// Returns the bits that are set in at least `enough` of the words. It counts for all 64 seats at
// once, with a word for each binary digit. The counts start from a number that makes them overflow
// on reaching `enough`.
fn in_at_least(enough: Size, words: [u64]) -> u64 {
  if enough == 0 { return u64.max_value() }

  width = (enough - 1).bit_width()
  start = (1 << width) - enough
  var digits = [u64(0); 56], overflowed: u64 = 0
  for place in 0..width {
    digits[place] = if ((start >> place) & 1) == 0 { 0 } else { u64.max_value() }
  }

  for word in words {
    var carry = word
    for edit digit in digits[..width] { (digit, carry) = (digit ^ carry, digit & carry) }
    overflowed |= carry
  }

  overflowed
}
