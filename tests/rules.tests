// Drives a Schedule through random histories, while a referee checks each of its decisions against
// the rules in NOTES.md. The referee keeps its own plain books, from what it sees the Schedule do.

import bitset { BitSet }
import random
import ../core/schedule { Placement, Schedule }

type Watched { needs: Set<Size>, is_waiting: Bool = false, holds: Size? = none }
type Shelf { chunk: Size? = none, is_loading: Bool = false }

type Referee {
  schedule: Schedule,
  chunk_count: Size,
  shelves: List<Shelf>,
  searches: Map<Size, Watched> = Map(),
  reads: Size = 0,
}

fn Referee.new(edit rng: random.Rng) -> Referee {
  chunk_count = 1 + rng.below(24)
  buffer_count = 1 + rng.below(4)
  Referee {
    schedule: Schedule.new(chunk_count, buffer_count),
    chunk_count,
    shelves: List.filled(buffer_count, Shelf {}),
  }
}

fn Referee.is_buffered(self, chunk: Size) -> Bool { @shelves.any(shelf => shelf.chunk == chunk) }

fn Referee.is_starving(self, search: Watched) -> Bool {
  search.is_waiting and not search.needs.any(chunk => @is_buffered(chunk))
}

fn Referee.starving_count(self, chunk: Size) -> Int {
  @searches.count((_, search) => @is_starving(search) and search.needs.has(chunk))
}

fn Referee.is_busy(self, buffer: Size) -> Bool {
  @shelves[buffer].is_loading or @searches.any((_, search) => search.holds == buffer)
}

fn Referee.is_needed(self, buffer: Size) -> Bool {
  chunk = @shelves[buffer].chunk else return false
  @searches.any((_, search) => search.needs.has(chunk))
}

fn Referee.join(edit self, edit rng: random.Rng) {
  density = rng.float()
  chunks = List<Size>.filled_by(@chunk_count, chunk => chunk).filter(_ => rng.chance(density))
  seat = @schedule.join(BitSet.of(chunks))
  expect not @searches.has(seat)
  @searches[seat] = Watched { needs: Set.of(chunks) }
}

fn Referee.leave(edit self, seat: Size) {
  @schedule.leave(seat)
  _ = @searches.swap_remove(seat)
}

fn Referee.ask(edit self, seat: Size) {
  edit search = @searches.get(seat) else panic("no such search")
  if search.is_waiting { return }
  search.holds = none
  search.is_waiting = true
  @schedule.ask(seat)
  @observe(seat)
}

// Checks what has become of a search that asked for a chunk.
fn Referee.observe(edit self, seat: Size) {
  edit search = @searches.get(seat) else panic("no such search")
  match @schedule.status(seat) {
    :using(held) => {
      expect search.needs.has(held.chunk)
      expect @shelves[held.buffer] == Shelf { chunk: held.chunk }
      search.needs.swap_remove(held.chunk)
      search.holds = held.buffer
      search.is_waiting = false
    }
    :waiting => {
      expect not search.needs.is_empty()
      expect not search.needs.any(chunk => @shelves.has(Shelf { chunk }))
    }
    :finished => {
      expect search.needs.is_empty()
      @leave(seat)
    }
    :vacant | :joined => panic("the search was forgotten")
  }
}

fn Referee.start_load(edit self) {
  load = @schedule.start_load() else {
    has_room = any buffer in 0..@shelves.size { not @is_busy(buffer) and not @is_needed(buffer) }
    expect not (has_room and @searches.any((_, search) => @is_starving(search)))
    return
  }

  @check_choice(load)
  @shelves[load.buffer] = Shelf { chunk: load.chunk, is_loading: true }
  @reads += 1
}

fn Referee.check_choice(self, load: Placement) {
  expect not @is_busy(load.buffer) and not @is_buffered(load.chunk)
  expect not @is_needed(load.buffer)
  expect @starving_count(load.chunk) > 0
  for other in 0..@chunk_count { expect @starving_count(other) <= @starving_count(load.chunk) }
}

fn Referee.finish_load(edit self, buffer: Size) {
  if not @shelves[buffer].is_loading { return }
  waiting = @searches.keys().filter(seat => @schedule.status(seat) is :waiting)
  @shelves[buffer].is_loading = false
  fed = @schedule.finish_load(buffer)
  for seat in waiting {
    expect fed.has(seat) == (@schedule.status(seat) is :using(_))
    @observe(seat)
  }
}

// Takes a step that a well-behaved search or loader might take next.
fn Referee.work(edit self, edit rng: random.Rng) {
  match rng.below(4) {
    0 => @start_load()
    1 => @finish_load(rng.below(@shelves.size))
    else => if rng.choice(@searches.keys()) is some(seat) { @ask(seat) }
  }
}

fn Referee.finish_all(edit self, edit rng: random.Rng) {
  for _ in 0..100_000 {
    if @searches.is_empty() { break }
    @work(edit rng)
  }

  expect @searches.is_empty()
}

test "the rules hold while searches come and go" (seed: u32) {
  var rng = random.new(seed)
  var referee = Referee.new(edit rng)
  for _ in 0..300 {
    match rng.below(40) {
      0 | 1 => referee.join(edit rng)
      2 => if rng.choice(referee.searches.keys()) is some(seat) { referee.leave(seat) }
      else => referee.work(edit rng)
    }
  }

  referee.finish_all(edit rng)
}

test "searches that start together share one read of each chunk" (seed: u32) {
  var rng = random.new(seed)
  var referee = Referee.new(edit rng), needed = Set<Size>()
  for _ in 0..rng.between(1, 8) { referee.join(edit rng) }
  for _, search in referee.searches { needed.add_all(search.needs) }
  referee.finish_all(edit rng)
  expect referee.reads == needed.size
}
