import random

fn backlog_of(chunk_count: Size, searches: [List<Size>]) -> Backlog {
  var backlog = Backlog.new(chunk_count)
  for seat, chunks in searches { backlog.add_search(seat, BitSet.of(chunks)) }
  backlog
}

test "favored searches outweigh any number of others" {
  backlog = backlog_of(4, [[0, 3], [3], [0], [0], [0]])
  expect backlog.most_relevant(BitSet.of([0, 1])) == 3
}

test "a tie goes to the chunk with the most searches in all, and then to the lowest" {
  backlog = backlog_of(5000, [[1, 700, 4999], [700, 4999]])
  expect backlog.most_relevant(BitSet.of([0])) == 700
}

test "the choice can be kept to one search's chunks" {
  backlog = backlog_of(4, [[0, 1], [1, 2], [2], [2]])
  expect backlog.most_relevant(BitSet.of([0, 1, 2, 3]), wanted_by: 0) == 1
}

test "nothing is chosen if no favored search wants anything" {
  expect Backlog.new(0).most_relevant(BitSet.new()) is none
  expect backlog_of(4, [[], [2]]).most_relevant(BitSet.of([0])) is none
}

test "the last chunk is found, on either side of a size that adds a page or a block of them" {
  chunk_count = each(1, 16, 17, 256, 257, 4096, 4097, 8192, 8193, 16 * 8192, 16 * 8192 + 1)
  var backlog = backlog_of(chunk_count, [[chunk_count - 1]])
  expect backlog.most_relevant(BitSet.of([0])) == chunk_count - 1
  expect backlog.remove_chunk(chunk_count - 1).list() == [0]
  expect backlog.most_relevant(BitSet.of([0])) is none
}

test "a chunk that a search left behind can be wanted again" {
  var backlog = backlog_of(4, [[0, 1, 2], [3]])
  backlog.remove_search(0)
  backlog.set_wanters(1, BitSet.of([1]))
  expect [0, 1, 2].map(chunk => backlog.remove_chunk(chunk).count()) == [0, 1, 0]
}

// Seat 0 wants the first `kept` chunks of each of ten pages, and eight others have come and gone.
fn abandoned_backlog(kept: Size) -> Backlog {
  var backlog = Backlog.new(640, page_size: 64), rng = random.new(1)
  backlog.add_search(0, BitSet.of_words(List.filled(10, (u64(1) << kept) - 1)))
  for seat in 1..=8 {
    backlog.add_search(seat, BitSet.of_words(List.filled_by(10, _ => rng.next())))
  }

  for seat in 1..=8 { backlog.remove_search(seat) }
  backlog
}

test "searches that ended early leave no groups behind, after a load for each page" {
  var backlog = abandoned_backlog(kept: 20)
  first = 64 * each(0, 4, 9)
  for chunk in first..first + 10 { expect backlog.remove_chunk(chunk).list() == [0] }
  expect backlog.pages.all(page => page.groups.size == 1)
}

test "a new search doesn't split the groups that others left behind" {
  var backlog = abandoned_backlog(kept: 20)
  backlog.add_search(1, BitSet.of_words(List.filled(10, u64(1))))
  expect backlog.pages.all(page => page.groups.size == 2)
}

test "a page is freed as soon as nobody wants any of its chunks" {
  var backlog = abandoned_backlog(kept: each(0, 1))
  while backlog.most_relevant(BitSet.of([0])) is some(chunk) { _ = backlog.remove_chunk(chunk) }
  expect backlog.pages.all(page => page.groups.size == 0) and backlog.untidy.is_empty()
}

// The plain version has a list of seats for each chunk, and looks at every one.
fn plain_most_relevant(wanters: [List<Size>], favored: [Size], wanted_by: Size?) -> Size? {
  var best: Size? = none, best_counts = (0, 0)
  for chunk, seats in wanters {
    if wanted_by is some(seat) and not seats.has(seat) { continue }
    counts = (Int(seats.count(seat => favored.has(seat))), Int(seats.size))
    if counts.0 > 0 and counts > best_counts {
      best = chunk
      best_counts = counts
    }
  }

  best
}

test "it chooses what a look at every chunk would" (seed: u32) {
  var rng = random.new(seed)
  chunk_count = 1 + rng.below(400)
  var backlog = Backlog.new(chunk_count, page_size: [1, 7, 64, 150, 8192][rng.below(5)])
  var plain = List.filled(chunk_count, List<Size>())

  // These seats are spread over three planes, or all in the first.
  seats: List<Size> = if rng.chance(0.5) {
    [0, 1, 2, 63, 64, 65, 127, 130]
  } else {
    [0, 1, 2, 3, 4, 31, 32, 63]
  }

  for seat in seats { backlog.add_search(seat, BitSet.new()) }

  for _ in 0..40 {
    seat = seats[rng.below(seats.size)]
    backlog.remove_search(seat)
    for edit wanters in plain { wanters.retain(other => other != seat) }
    for chunk, wanters in plain { expect backlog.has(chunk) == (wanters.size > 0) }

    var chunks = BitSet.new()
    density = [0.0, 0.02, 0.5, 1.0][rng.below(4)]
    first = rng.below(chunk_count)
    for chunk in first..=rng.between(first, chunk_count - 1) {
      if not rng.chance(density) { continue }
      chunks.add(chunk)
      plain[chunk].push(seat)
    }

    backlog.add_search(seat, chunks)

    favored = seats.filter(_ => rng.chance(0.5))
    wanted_by = if rng.chance(0.3) { rng.choice(favored) } else { none }
    chosen = backlog.most_relevant(BitSet.of(favored), wanted_by)
    expect chosen == plain_most_relevant(plain, favored, wanted_by)

    // A loader takes the chosen chunk, but a new search takes whichever are in the buffers.
    for chunk in [chosen else 0, rng.below(chunk_count), rng.below(chunk_count)] {
      expect backlog.remove_chunk(chunk).list() == plain[chunk].sorted()
      share_kept = [0.3, 1.0][rng.below(2)]
      plain[chunk].retain(_ => rng.chance(share_kept))
      backlog.set_wanters(chunk, BitSet.of(plain[chunk]))
    }
  }

  while backlog.most_relevant(BitSet.of(seats)) is some(chunk) {
    expect chunk == plain_most_relevant(plain, seats, none)
    expect backlog.remove_chunk(chunk).list() == plain[chunk].take().sorted()
  }

  expect plain.all(wanters => wanters.is_empty())
}
