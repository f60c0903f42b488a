// Which seats want each buffer's chunk, and what follows from that for each seat.
//
// Threads take turns at these for every delivery, and what they wait for most is memory that
// another core has just changed. So there's only a bit for each seat and buffer, and whatever can
// be worked out from those isn't stored.

import bitset { BitSet }
import masks { clear_first_set_bit, first_set_bit }
import ./seats { bit_of, plane_of, seats_per_plane }

// Each word has a bit for each of 64 seats.
type Plane {
  by_buffer: List<u64>,
  waiting: u64 = 0,

  // Set when an overdue search takes a buffer that this one needed, and cleared when this one next
  // has to wait. No chunk is kept for it meanwhile. Otherwise a stalled search would make the
  // others wait out their limits for every chunk.
  behind: u64 = 0,
}

pub type Wanters { buffer_count: Size, planes: List<Plane> = [] }

pub fn Wanters.new(buffer_count: Size) -> Wanters { Wanters { buffer_count } }

pub fn Wanters.make_room_for(edit self, seat: Size) {
  while @planes.size <= plane_of(seat) {
    @planes.push(Plane { by_buffer: List.filled(@buffer_count, 0) })
  }
}

pub fn Wanters.add_all(edit self, buffer: Size, seats: BitSet) {
  for index, word in seats.key() { @planes[index].by_buffer[buffer] |= word }
}

pub fn Wanters.remove(edit self, buffer: Size, seat: Size) {
  @planes[plane_of(seat)].by_buffer[buffer] &= ~bit_of(seat)
}

// Returns the seats that wanted a buffer's chunk, and no longer do.
pub fn Wanters.remove_all(edit self, buffer: Size) -> BitSet {
  if @count(buffer) == 0 { return BitSet.new() }
  seats = BitSet.of_words(@planes.map(plane => plane.by_buffer[buffer]))
  for edit plane in @planes { plane.by_buffer[buffer] = 0 }
  seats
}

pub inline fn Wanters.count(self, buffer: Size) -> Size {
  @planes.sum(plane => plane.by_buffer[buffer].count_ones())
}

// Counts the seats that a buffer's chunk is kept for.
pub inline fn Wanters.kept_for_count(self, buffer: Size) -> Size {
  @planes.sum(plane => (plane.by_buffer[buffer] & ~plane.behind).count_ones())
}

// Calls `visit` with each buffer whose chunk a seat wants, in order.
pub inline fn Wanters.each_wanted_by(self, seat: Size, visit: fn(Size)) {
  words = @planes[plane_of(seat)].by_buffer
  for first in 0..words.size by 64 {
    // Which they are is unpredictable, so they're found without branches.
    var found: u64 = 0
    for k, word in words[first..min(first + 64, words.size)] {
      found |= ((word >> (seat % seats_per_plane)) & 1) << k
    }

    each_bit(found, first, visit)
  }
}

// Returns the seats that are waiting, and want a buffer's chunk.
pub fn Wanters.waiting_for(self, buffer: Size) -> List<Size> {
  var seats = List<Size>()
  for index, plane in @planes {
    each_bit(
      plane.by_buffer[buffer] & plane.waiting,
      index * seats_per_plane,
      seat => seats.push(seat),
    )
  }

  seats
}

inline fn each_bit(word: u64, first: Size, visit: fn(Size)) {
  var rest = word
  while rest != 0 {
    visit(first + first_set_bit(rest))
    rest = clear_first_set_bit(rest)
  }
}

pub fn Wanters.start_waiting(edit self, seat: Size) {
  edit plane = @planes[plane_of(seat)]
  plane.waiting |= bit_of(seat)
  plane.behind &= ~bit_of(seat)
}

pub fn Wanters.stop_waiting(edit self, seat: Size) {
  @planes[plane_of(seat)].waiting &= ~bit_of(seat)
}

pub fn Wanters.fall_behind(edit self, seats: BitSet) {
  for index, word in seats.key() { @planes[index].behind |= word }
}

// Forgets all about a seat.
pub fn Wanters.clear(edit self, seat: Size) {
  edit plane = @planes[plane_of(seat)]
  for edit word in plane.by_buffer { word &= ~bit_of(seat) }
  plane.waiting &= ~bit_of(seat)
  plane.behind &= ~bit_of(seat)
}

pub fn Wanters.has_starving(self) -> Bool { @planes.any(plane => plane.starving() != 0) }

pub fn Wanters.starving(self) -> BitSet { BitSet.of_words(@planes.map(Plane.starving)) }

fn Plane.starving(self) -> u64 {
  var fed: u64 = 0
  for word in @by_buffer { fed |= word }
  @waiting & ~fed
}

// Returns those of the `seats` that want fewer than `enough` of the buffers. Any that are behind
// are left out, since a chunk that was read ahead for them wouldn't be kept.
pub fn Wanters.running_low(self, seats: BitSet, enough: Size) -> BitSet {
  words = seats.key()
  BitSet.of_words(List.filled_by(words.size, index => {
    words[index] & ~@planes[index].behind & ~@planes[index].wanting_at_least(enough)
  }))
}

// This counts for all 64 seats at once, with a word for each binary digit. The counts start from a
// number that makes them overflow on reaching `enough`.
fn Plane.wanting_at_least(self, enough: Size) -> u64 {
  if enough == 0 { return u64.max_value() }

  width = (enough - 1).bit_width()
  start = (1 << width) - enough
  var digits = [u64(0); 56], overflowed: u64 = 0
  for place in 0..width {
    digits[place] = if ((start >> place) & 1) == 0 { 0 } else { u64.max_value() }
  }

  for word in @by_buffer {
    var carry = word
    for edit digit in digits[..width] { (digit, carry) = (digit ^ carry, digit & carry) }
    overflowed |= carry
  }

  overflowed
}
