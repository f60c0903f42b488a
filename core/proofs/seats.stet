// Lemmas about counting seats.

part of seats

// Counting bits a word at a time is the same as counting seats one by one.
proof fn words_count_seats(a: [u64], b: [u64], plane_count: Int) {
  require plane_count >= 0
  decreases plane_count
  claim shared_below(a, b, plane_count)
    == range_list(0, plane_count * seats_per_plane).count(seat => is_in(seat, a) and is_in(seat, b))

  if plane_count > 0 {
    last = plane_count - 1
    words_count_seats(a, b, last)
    bits_count_seats(a, b, last, 64)
    prove (word_of(a, last) & word_of(b, last)).count_ones()
      == count_ones(word_of(a, last) & word_of(b, last), 64)
  }
}

proof fn bits_count_seats(a: [u64], b: [u64], plane: Int, bit_count: Int) {
  require plane >= 0, 0 <= bit_count <= 64
  decreases bit_count
  claim range_list(0, plane * seats_per_plane + bit_count)
      .count(seat => is_in(seat, a) and is_in(seat, b))
    == range_list(0, plane * seats_per_plane).count(seat => is_in(seat, a) and is_in(seat, b))
      + count_ones(word_of(a, plane) & word_of(b, plane), bit_count)

  if bit_count > 0 {
    bits_count_seats(a, b, plane, bit_count - 1)
    seat = plane * seats_per_plane + bit_count - 1
    prove has_bit(word_of(a, plane) & word_of(b, plane), bit_count - 1)
      == (is_in(seat, a) and is_in(seat, b))
  }
}

proof fn later_planes_add_nothing(a: [u64], b: [u64], plane_count: Int) {
  require plane_count >= min(a.size, b.size)
  claim shared_below(a, b, plane_count) == shared_below(a, b, min(a.size, b.size))
}

// The seats can be counted one by one, up to any number that's past them all.
internal proof fn count_up_to(a: [u64], b: [u64], end: Int) {
  require end >= 0,
    a.size <= 1 << 48,
    every seat: Size {
      if is_in(seat, a) { seat < end }
    }

  claim shared_count(a, b) == range_list(0, end).count(seat => is_in(seat, a) and is_in(seat, b))

  words_count_seats(a, b, a.size)
}

internal proof fn more_seats_count_more(few: [u64], many: [u64], among: [u64]) {
  require few.size <= 1 << 48, many.size <= 1 << 48
  require every seat: Size {
    if is_in(seat, few) { is_in(seat, many) }
  }

  claim shared_count(few, among) <= shared_count(many, among)
  claim shared_count(few, among) <= seat_count(few) <= seat_count(many)

  count_up_to(few, among, seat_limit)
  count_up_to(many, among, seat_limit)
  count_up_to(few, few, seat_limit)
  count_up_to(many, many, seat_limit)
}

internal proof fn same_seats_count_the_same(a: [u64], b: [u64]) {
  require a.size <= 1 << 48, b.size <= 1 << 48
  require every seat: Size { is_in(seat, a) == is_in(seat, b) }
  claim seat_count(a) == seat_count(b)

  more_seats_count_more(a, b, a)
  more_seats_count_more(b, a, a)
}

internal proof fn same_row_counts_the_same(a: SeatTable, a_row: Int, b: SeatTable, b_row: Int) {
  claim if every seat: Size { a.holds(a_row, seat) == b.holds(b_row, seat) } {
    a.count_in(a_row) == b.count_in(b_row)
  }

  if every seat: Size { a.holds(a_row, seat) == b.holds(b_row, seat) } {
    same_seats_count_the_same(a.words(a_row), b.words(b_row))
  }
}

proof fn same_rows_count_the_same(a: SeatTable, b: SeatTable) {
  claim every row: Size {
    if every seat: Size { a.holds(row, seat) == b.holds(row, seat) } {
      a.count_in(row) == b.count_in(row)
    }
  } by {
    same_row_counts_the_same(a, row, b, row)
  }
}

proof fn one_more_counts_one_more(table: SeatTable, before: SeatTable, row: Int, seat: Size) {
  require not before.holds(row, seat)
  require every other: Size {
    table.holds(row, other) == (before.holds(row, other) or other == seat)
  }

  claim table.count_in(row) == before.count_in(row) + 1

  a = table.words(row)
  b = before.words(row)
  count_up_to(a, a, seat_limit)
  count_up_to(b, b, seat_limit)
  count_differs_at(
    range_list(0, seat_limit),
    seat,
    other => is_in(other, a) and is_in(other, a),
    other => is_in(other, b) and is_in(other, b),
  )
}

proof fn score_in_one_plane(table: SeatTable, row: Size, favored: [u64]) {
  require table.planes.size == 1,
    favored.size > 0,
    row < table.most.size,
    row >= table.size or table.is_exact(row)
  claim table.score(row, favored, none)
    == (table.planes[0][row] & favored[0]).count_ones() * unfavored
      + table.planes[0][row].count_ones()

  words = table.words(row)
  prove word_of(words, 0) == table.planes[0][row]
  more_seats_count_more(words, words, favored)
  prove shared_count(words, favored) == (table.planes[0][row] & favored[0]).count_ones()
  prove seat_count(words) == table.planes[0][row].count_ones()
}

internal proof fn summary_scores_more(
  table: SeatTable,
  row: Int,
  parts: SeatTable,
  first: Int,
  end: Int,
  part: Int,
  favored: [u64],
  wanted_by: Size?,
) {
  require table.summarizes(row, parts, first, end), first <= part < end
  claim parts.score(part, favored, wanted_by) <= table.score(row, favored, wanted_by)

  more_seats_count_more(parts.words(part), table.words(row), favored)
}
