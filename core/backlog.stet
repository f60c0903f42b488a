// The chunks that searches still need from the archive, indexed so that a loader can find the most
// relevant one without looking at them all.
//
// Each search has a *seat*, which is a small number. The chunks are the leaves of a tree, and each
// node records the seats that want any chunk below it, and the most that want any single one. That
// bounds how relevant those chunks can be, whichever searches are starving at the moment, so
// nothing has to be updated when a search starves or is fed.

import bitset { BitSet }

const fan_out = 16
const seats_per_word = 64

// The nodes are stored level by level, in groups of `fan_out` siblings. Group 0 is the top level,
// and the children of node n are group n + 1.
pub type Backlog {
  first_leaf: Size,
  chunks_per_top_node: Size,
  most_wanters: List<u32>,

  // Bit b of `planes[p][node]` is for seat 64 * p + b. A plane is added when a seat first needs it.
  planes: List<List<u64>>,
}

// The high half counts the favored searches that want a chunk, and the low half counts all that do.
type Score = u64

type Candidate { chunk: Int, score: Score }

pub fn Backlog.new(chunk_count: Size) -> Backlog {
  var first_leaf = 0, chunks_per_top_node = 1
  while chunks_per_top_node * fan_out < chunk_count {
    first_leaf = (first_leaf + 1) * fan_out
    chunks_per_top_node *= fan_out
  }

  node_count = first_leaf + max(chunk_count, 1).round_up(fan_out)
  Backlog { first_leaf, chunks_per_top_node, most_wanters: List.filled(node_count, 0), planes: [] }
}

// Records the chunks that a new search wants. Its seat mustn't want any yet.
pub fn Backlog.add_search(edit self, seat: Size, chunks: BitSet) {
  while @planes.size <= seat / seats_per_word { @planes.push(List.filled(@most_wanters.size, 0)) }

  edit plane = @planes[seat / seats_per_word]
  bit = bit_of(seat)
  for chunk in chunks.iter() {
    var node = @first_leaf + chunk
    wanters = @most_wanters[node] + 1
    while node >= 0 and ((plane[node] & bit) == 0 or @most_wanters[node] < wanters) {
      plane[node] |= bit
      @most_wanters[node] = max(@most_wanters[node], wanters)
      node = parent_of(node)
    }
  }
}

// Forgets all that a search still wants.
pub fn Backlog.remove_search(edit self, seat: Size) { @remove_from_group(seat, 0) }

fn Backlog.remove_from_group(edit self, seat: Size, group: Size) {
  plane = seat / seats_per_word
  for node in group * fan_out..(group + 1) * fan_out {
    if (@planes[plane][node] & bit_of(seat)) == 0 { continue }
    if node >= @first_leaf {
      @planes[plane][node] &= ~bit_of(seat)
      @most_wanters[node] -= 1
    } else {
      // allow(may-not-terminate): each call is a level further down, and there are at most 14.
      @remove_from_group(seat, node + 1)
      _ = @summarize(node)
    }
  }
}

// Takes a chunk out of the backlog, and returns the seats that wanted it.
pub fn Backlog.remove_chunk(edit self, chunk: Size) -> BitSet {
  leaf = @first_leaf + chunk
  wanters = BitSet.of_words(@planes.map(plane => plane[leaf]))
  @set_wanters(chunk, BitSet.new())
  wanters
}

// Sets the seats that want a chunk, all of which `add_search` has seen.
pub fn Backlog.set_wanters(edit self, chunk: Size, wanters: BitSet) {
  leaf = @first_leaf + chunk
  words = wanters.key()
  for index in 0..@planes.size { @planes[index][leaf] = words.get(index) else 0 }
  @most_wanters[leaf] = u32(wanters.count())

  var node = parent_of(leaf)
  while node >= 0 and @summarize(node) { node = parent_of(node) }
}

// Works out a node from its children, and returns whether that changed it.
simd fn Backlog.summarize(edit self, node: Size) -> Bool {
  var most: u32 = 0
  for wanters in @most_wanters.chunk(node + 1, fan_out) { most = max(most, wanters) }
  var changed = replace(edit @most_wanters[node], most) != most

  for edit plane in @planes {
    var seats: u64 = 0
    for word in plane.chunk(node + 1, fan_out) { seats |= word }
    if replace(edit plane[node], seats) != seats { changed = true }
  }

  changed
}

// Returns the chunk that the most of the `favored` seats want, or none if they want none. A tie
// goes to the chunk that the most seats want in all, and then to the lowest. If `wanted_by` is a
// seat, only its chunks are considered.
pub fn Backlog.most_relevant(self, favored: BitSet, wanted_by: Size? = none) -> Size? {
  // Only a chunk that some favored seat wants can beat this.
  var best = Candidate { chunk: -1, score: 1 << 32 }
  @improve(edit best, favored.key(), wanted_by, 0, 0, @chunks_per_top_node)
  Size.of(best.chunk)
}

// Looks below those of a group's nodes that could beat `best`. The most promising goes first, since
// what it has usually rules the others out.
simd fn Backlog.improve(
  self,
  edit best: Candidate,
  favored: [u64],
  wanted_by: Size?,
  group: Size,
  first_chunk: Size,
  chunks_per_node: Size,
) {
  bounds = @score_bounds(group, favored, wanted_by)
  var highest: Score = 0
  for k in 0..fan_out { highest = max(highest, bounds[k]) }
  if highest < best.score { return }

  var most_promising = 0
  while bounds[most_promising] != highest { most_promising += 1 }

  for turn in 0..fan_out {
    child = (most_promising + turn) % fan_out
    bound = Candidate { chunk: first_chunk + child * chunks_per_node, score: bounds[child] }
    if not bound.beats(best) { continue }
    if chunks_per_node == 1 {
      best = bound
      return
    }

    children = group * fan_out + child + 1

    // allow(may-not-terminate): each call is a level further down, and there are at most 14.
    @improve(edit best, favored, wanted_by, children, bound.chunk, chunks_per_node / fan_out)
  }
}

fn Candidate.beats(self, other: Candidate) -> Bool {
  @score > other.score or (@score == other.score and @chunk < other.chunk)
}

// For each node in a group, returns a score that no chunk below it exceeds. A leaf's is exact.
inline fn Backlog.score_bounds(
  self,
  group: Size,
  favored: [u64],
  wanted_by: Size?,
) -> [Score; fan_out] {
  var bounds = [u64(0); fan_out]
  for index, seats in favored {
    words = @planes[index].chunk(group, fan_out)
    for k in 0..fan_out { bounds[k] += u64((words[k] & seats).count_ones()) }
  }

  most = @most_wanters.chunk(group, fan_out)
  for k in 0..fan_out {
    bounds[k] = (min(bounds[k], u64(most[k])) << 32) | u64(most[k])
  }

  if wanted_by is some(seat) {
    words = @planes[seat / seats_per_word].chunk(group, fan_out)
    for k in 0..fan_out {
      if (words[k] & bit_of(seat)) == 0 { bounds[k] = 0 }
    }
  }

  bounds
}

// Returns -1 for a node at the top level.
fn parent_of(node: Size) -> Int { node / fan_out - 1 }

fn bit_of(seat: Size) -> u64 { u64(1) << (seat % seats_per_word) }
