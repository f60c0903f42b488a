// Which seats want each buffer's chunk, and what follows from that for each seat.
//
// Threads take turns at these for every delivery, and what they wait for most is memory that
// another core has just changed. So there's only a bit for each seat and buffer, and whatever can
// be worked out from those isn't stored.

import bitset { BitSet }
import masks { clear_first_set_bit, first_set_bit }
import ./seats { bit_of, has_seat, plane_of, seats_per_plane, words_of }

// Each plane of 64 seats has a word for each buffer, and then two more.
//
// - The seats that are waiting.
// - The seats that are behind. That's set when an overdue search takes a buffer that this one
//   needed, and cleared when this one next has to wait. No chunk is kept for it meanwhile.
//   Otherwise a stalled search would make the others wait out their limits for every chunk.
//
// They're in one list, so that finding them doesn't wait for memory that changes.
internal type Wanters { internal readonly buffer_count: Size, planes: List<List<u64>> = [] }
  claim every words in @planes { words.size == @buffer_count + 2 }
  claim every pub method { @buffer_count == old @buffer_count }

internal fn Wanters.new(buffer_count: Size) -> Wanters {
  claim result.buffer_count == buffer_count
  claim every seat: Size {
    not (result.wants_any(seat) or result.is_waiting(seat) or result.is_behind(seat))
  }

  Wanters { buffer_count }
}

fn Wanters.waiting(self, plane: Size) -> edit u64 { @planes[plane][@buffer_count] }
fn Wanters.behind(self, plane: Size) -> edit u64 { @planes[plane][@buffer_count + 1] }
fn Wanters.by_buffer(self, plane: Size) -> edit [u64] { @planes[plane][..@buffer_count] }

internal fn Wanters.make_room_for(edit self, seat: Size) {
  claim @has_same_wants(old self) and @has_same_waiting(old self) and @has_same_behind(old self)

  while @planes.size <= plane_of(seat) {
    invariant every row: Size {
      every plane: Size { @word(row, plane) == (old self).word(row, plane) }
    }

    @planes.push(List.filled(@buffer_count + 2, 0))
  }
}

internal fn Wanters.add_all(edit self, buffer: Size, seats: BitSet) {
  proved require buffer < @buffer_count
  claim @has_same_waiting(old self) and @has_same_behind(old self)
  claim every seat: Size {
    every other: Size {
      @wants(seat, other)
        == ((old self).wants(seat, other) or (other == buffer and seats.has(seat)))
    }
  }

  for plane, word in seats.key() { @planes[plane][buffer] |= word }
}

internal fn Wanters.remove(edit self, buffer: Size, seat: Size) {
  proved require buffer < @buffer_count
  claim @has_same_waiting(old self) and @has_same_behind(old self)
  claim every anyone: Size {
    every other: Size {
      @wants(anyone, other)
        == ((old self).wants(anyone, other) and (anyone != seat or other != buffer))
    }
  }

  @planes[plane_of(seat)][buffer] &= ~bit_of(seat)
}

internal inline fn Wanters.seats(self, buffer: Size) -> BitSet {
  proved require buffer < @buffer_count
  claim every seat: Size { result.has(seat) == @wants(seat, buffer) }

  BitSet.of_words(@planes.map(words => words[buffer]))
}

// Returns the seats that wanted a buffer's chunk, and no longer do.
internal fn Wanters.remove_all(edit self, buffer: Size) -> BitSet {
  proved require buffer < @buffer_count
  claim @has_same_waiting(old self) and @has_same_behind(old self)
  claim every seat: Size { result.has(seat) == (old self).wants(seat, buffer) }
  claim every seat: Size {
    every other: Size {
      @wants(seat, other) == ((old self).wants(seat, other) and other != buffer)
    }
  }

  if @count(buffer) == 0 { return BitSet.new() }
  seats = @seats(buffer)
  for edit words in @planes { words[buffer] = 0 }
  seats
}

internal inline fn Wanters.count(self, buffer: Size) -> Size {
  claim if result == 0 {
    every seat: Size { not @wants(seat, buffer) }
  }

  if @planes is [words] { return words[buffer].count_ones() }
  @planes.sum(words => words[buffer].count_ones())
}

internal fn Wanters.is_wanted(self, buffer: Size) -> Bool {
  proved require buffer < @buffer_count
  claim result == any seat: Size { @wants(seat, buffer) }

  plane = @planes.find_where(words => words[buffer] != 0) else return false
  prove @wants(plane * seats_per_plane + first_set_bit(@planes[plane][buffer]), buffer)
  true
}

// Counts the seats that a buffer's chunk is kept for.
internal inline fn Wanters.kept_for_count(self, buffer: Size) -> Size {
  proved require buffer < @buffer_count
  claim (result > 0) == any seat: Size { @is_kept_for(seat, buffer) }

  if @planes is [words] {
    kept = words[buffer] & ~@behind(0)
    prove if kept != 0 { @is_kept_for(first_set_bit(kept), buffer) }
    return kept.count_ones()
  }

  var count = 0
  for plane, words in @planes {
    invariant (count > 0) == any seat: Size {
      seat / seats_per_plane < plane and @is_kept_for(seat, buffer)
    }

    kept = words[buffer] & ~@behind(plane)
    prove if kept != 0 {
      @is_kept_for(plane * seats_per_plane + first_set_bit(kept), buffer)
    }

    count += kept.count_ones()
  }

  count
}

// Returns a bit for each of the 64 buffers from `first` on, which is set if a seat wants its chunk.
internal inline fn Wanters.wanted_by(self, seat: Size, first: Size) -> u64 {
  claim every k in 0..64 { has_bit(result, k) == @wants(seat, first + k) }

  // Which they are is unpredictable, so they're found without branches.
  words = @by_buffer(plane_of(seat))
  var found: u64 = 0
  for k, word in words[first..min(first + 64, words.size)] {
    invariant every bit in 0..64 {
      has_bit(found, bit) == (bit < k and @wants(seat, first + bit))
    }

    found |= ((word >> (seat % seats_per_plane)) & 1) << k
  }

  found
}

internal fn Wanters.has_chunk_for(self, seat: Size) -> Bool {
  claim result == @wants_any(seat)

  for word in @by_buffer(plane_of(seat)) {
    if (word & bit_of(seat)) != 0 { return true }
  }

  false
}

// Returns the seats that were waiting, and want a buffer's chunk. They're no longer waiting.
internal fn Wanters.end_waits_for(edit self, buffer: Size) -> List<Size> {
  proved require buffer < @buffer_count
  claim @has_same_wants(old self) and @has_same_behind(old self)
  claim every seat: Size {
    result.has(seat) == ((old self).is_waiting(seat) and @wants(seat, buffer))
  }

  claim every seat: Size {
    @is_waiting(seat) == ((old self).is_waiting(seat) and not @wants(seat, buffer))
  }

  var seats = List<Size>()
  for plane in 0..@planes.size {
    invariant every seat: Size {
      seats.has(seat)
        == (seat / seats_per_plane < plane
          and (old self).is_waiting(seat)
          and (old self).wants(seat, buffer))
    }

    fed = @planes[plane][buffer] & @waiting(plane)
    @waiting(plane) &= ~fed
    seats.reserve(fed.count_ones())
    push_seats(edit seats, fed, plane)
  }

  seats
}

inline fn push_seats(edit seats: List<Size>, word: u64, plane: Size) {
  claim every seat: Size {
    seats.has(seat)
      == ((old seats).has(seat) or (seat / seats_per_plane == plane and has_seat(word, seat)))
  }

  var rest = word
  while rest != 0 {
    seats.push(plane * seats_per_plane + first_set_bit(rest))
    rest = clear_first_set_bit(rest)
  }
}

internal fn Wanters.start_waiting(edit self, seat: Size) {
  claim @has_same_wants(old self)
  claim every other: Size {
    @is_waiting(other) == ((old self).is_waiting(other) or other == seat)
  }

  claim every other: Size {
    @is_behind(other) == ((old self).is_behind(other) and other != seat)
  }

  @waiting(plane_of(seat)) |= bit_of(seat)
  @behind(plane_of(seat)) &= ~bit_of(seat)
}

internal fn Wanters.fall_behind(edit self, seats: BitSet) {
  claim @has_same_wants(old self) and @has_same_waiting(old self)
  claim every seat: Size {
    @is_behind(seat) == ((old self).is_behind(seat) or seats.has(seat))
  }

  for plane, word in seats.key() { @behind(plane) |= word }
}

// Forgets all about a seat.
internal fn Wanters.clear(edit self, seat: Size) {
  claim every other: Size {
    @is_waiting(other) == ((old self).is_waiting(other) and other != seat)
  }

  claim every other: Size {
    @is_behind(other) == ((old self).is_behind(other) and other != seat)
  }

  claim every other: Size {
    every buffer: Size {
      @wants(other, buffer) == ((old self).wants(other, buffer) and other != seat)
    }
  }

  for edit word in @planes[plane_of(seat)] { word &= ~bit_of(seat) }
  prove every row: Size {
    @word(row, plane_of(seat)) == (old self).word(row, plane_of(seat)) & ~bit_of(seat)
  }

  prove every row: Size {
    every other: Size {
      @has(row, other) == ((old self).has(row, other) and other != seat)
    }
  }
}

// Only the `readable` seats, which want a chunk that could be read now, can be starving.
internal fn Wanters.has_starving(self, readable: BitSet) -> Bool {
  claim result == any seat: Size { @is_starving(seat, readable) }

  for plane in 0..@planes.size {
    invariant every seat: Size {
      if seat / seats_per_plane < plane { not @is_starving(seat, readable) }
    }

    starving = @starving_in(plane, readable)
    prove if starving != 0 {
      @is_starving(plane * seats_per_plane + first_set_bit(starving), readable)
    }

    if starving != 0 { return true }
  }

  false
}

internal fn Wanters.starving(self, readable: BitSet) -> BitSet {
  claim every seat: Size { result.has(seat) == @is_starving(seat, readable) }

  BitSet.of_words(List.filled_by(@planes.size, plane => @starving_in(plane, readable)))
}

fn Wanters.starving_in(self, plane: Size, readable: BitSet) -> u64 {
  claim every seat: Size {
    if seat / seats_per_plane == plane { has_seat(result, seat) == @is_starving(seat, readable) }
  }

  var fed: u64 = 0
  for done, word in @by_buffer(plane) {
    invariant every k in 0..64 {
      has_bit(fed, k) == any buffer in 0..done { has_bit(@word(buffer, plane), k) }
    }

    fed |= word
  }

  // A BitSet leaves out the zeros at its end.
  @waiting(plane) & ~fed & (words_of(readable).get(plane) else 0)
}

// Returns those of the `seats` that want fewer than `enough` of the buffers. Any that are behind
// are left out, since a chunk that was read ahead for them wouldn't be kept.
internal fn Wanters.running_low(self, seats: BitSet, enough: Size) -> BitSet {
  claim every seat: Size {
    if result.has(seat) { seats.has(seat) and not @is_behind(seat) }
  }

  words = seats.key()
  BitSet.of_words(
    List.filled_by(
      words.size,
      plane => words[plane] & ~@behind(plane) & ~in_at_least(enough, @by_buffer(plane)),
    )
  )
}

// Returns the bits that are set in at least `enough` of the words. It counts for all 64 seats at
// once, with a word for each binary digit. The counts start from a number that makes them overflow
// on reaching `enough`.
fn in_at_least(enough: Size, words: [u64]) -> u64 {
  if enough == 0 { return u64.max_value() }

  width = (enough - 1).bit_width()
  start = (1 << width) - enough

  // A Size is at most 2^56, so `width` is at most 56.
  var digits = [u64(0); 56], overflowed: u64 = 0
  for place in 0..width {
    digits[place] = if ((start >> place) & 1) == 0 { 0 } else { u64.max_value() }
  }

  for word in words {
    var carry = word
    for edit digit in digits[..width] { (digit, carry) = (digit ^ carry, digit & carry) }
    overflowed |= carry
  }

  overflowed
}

// The claims above are written in these terms.

internal spec fn Wanters.wants(self, seat: Int, buffer: Int) -> Bool {
  buffer < @buffer_count and @has(buffer, seat)
}

internal spec fn Wanters.is_waiting(self, seat: Int) -> Bool { @has(@buffer_count, seat) }
internal spec fn Wanters.is_behind(self, seat: Int) -> Bool { @has(@buffer_count + 1, seat) }

internal spec fn Wanters.is_kept_for(self, seat: Int, buffer: Int) -> Bool {
  @wants(seat, buffer) and not @is_behind(seat)
}

internal spec fn Wanters.wants_any(self, seat: Int) -> Bool {
  any buffer in 0..@buffer_count { @wants(seat, buffer) }
}

internal spec fn Wanters.is_starving(self, seat: Int, readable: BitSet) -> Bool {
  @is_waiting(seat) and not @wants_any(seat) and readable.has(seat)
}

internal spec fn Wanters.has_same_wants(self, other: Wanters) -> Bool {
  every seat: Size {
    every buffer: Size { @wants(seat, buffer) == other.wants(seat, buffer) }
  }
}

internal spec fn Wanters.has_same_waiting(self, other: Wanters) -> Bool {
  every seat: Size { @is_waiting(seat) == other.is_waiting(seat) }
}

internal spec fn Wanters.has_same_behind(self, other: Wanters) -> Bool {
  every seat: Size { @is_behind(seat) == other.is_behind(seat) }
}

spec fn Wanters.has(self, row: Int, seat: Int) -> Bool {
  opaque

  seat >= 0 and has_seat(@word(row, seat / seats_per_plane), seat)
}

spec fn Wanters.word(self, row: Int, plane: Int) -> u64 {
  if 0 <= plane < @planes.size and 0 <= row < @planes[plane].size { @planes[plane][row] } else { 0 }
}
