// Drives a Schedule through random histories, while a referee checks each of its decisions against
// the rules in NOTES.md and README.md. The referee keeps its own plain books, from what it sees the
// Schedule do.

import bitset { BitSet }
import random
import ../core/schedule { Placement, Schedule }

type Watched {
  needs: Set<Size>,
  patience: Duration,
  waiting_since: MonotonicTime? = none,
  holds: Size? = none,
  has_lost_a_chunk: Bool = false,  // This is since it last had to wait.
}

type Shelf { chunk: Size? = none, is_loading: Bool = false, is_outdated: Bool = false }

type Referee {
  schedule: Schedule,
  chunk_count: Size,
  read_ahead: Size,
  shelves: List<Shelf>,
  searches: Map<Size, Watched> = Map(),
  line: List<Size> = [],
  rest_ends: Map<Size, MonotonicTime> = Map(),
  reads: Size = 0,
  now: MonotonicTime = MonotonicTime.distant_past(),
}

fn Referee.new(edit rng: random.Rng) -> Referee {
  chunk_count = 1 + rng.below(24)
  buffer_count = 1 + rng.below(4)
  read_ahead = rng.below(3)
  Referee {
    schedule: Schedule.new(chunk_count, buffer_count, read_ahead),
    chunk_count,
    read_ahead,
    shelves: List.filled(buffer_count, Shelf {}),
  }
}

fn Referee.is_buffered(self, chunk: Size) -> Bool { @shelves.any(shelf => shelf.chunk == chunk) }

fn Referee.is_resting(self, chunk: Size) -> Bool {
  @rest_ends.get(chunk) is some(end) and @now < end
}

fn Referee.is_starving(self, search: Watched) -> Bool {
  search.waiting_since is not none
    and not search.needs.any(chunk => @is_buffered(chunk))
    and search.needs.any(chunk => not @is_resting(chunk))
}

fn Referee.is_running_low(self, search: Watched) -> Bool {
  search.needs.count(chunk => @is_buffered(chunk)) < @read_ahead and not search.has_lost_a_chunk
}

fn Referee.first_overdue(self) -> Size? {
  @line.filter(seat => @is_starving(@searches[seat])).first()
}

fn Referee.send_back(edit self, chunk: Size) {
  moved = @line.filter(seat => @searches[seat].needs.has(chunk))
  @line = @line.filter(seat => not moved.has(seat)) + moved
}

fn Referee.starving_count(self, chunk: Size) -> Int {
  @searches.count((_, search) => @is_starving(search) and search.needs.has(chunk))
}

fn Referee.is_busy(self, buffer: Size) -> Bool {
  @shelves[buffer].is_loading or @searches.any((_, search) => search.holds == buffer)
}

fn Referee.is_kept(self, buffer: Size) -> Bool {
  chunk = @shelves[buffer].chunk else return false
  @searches.any((_, search) => search.needs.has(chunk) and not search.has_lost_a_chunk)
}

fn Referee.drop_chunk(edit self, buffer: Size) {
  dropped = @shelves[buffer].chunk.take() else return
  for _, edit search in @searches {
    if search.needs.has(dropped) { search.has_lost_a_chunk = true }
  }
}

fn Referee.join(edit self, edit rng: random.Rng) {
  density = rng.float()
  chunks = List<Size>.filled_by(@chunk_count, chunk => chunk).filter(_ => rng.chance(density))

  if @first_overdue() is not none { @make_way(chunks) }
  seat = @schedule.join(BitSet.of(chunks), @now)
  expect not @searches.has(seat)
  @searches[seat] = Watched { needs: Set.of(chunks), patience: 1s * rng.below(6) }
}

// A newcomer can't take the buffer that an overdue search would get, or add to its wait for one.
fn Referee.make_way(edit self, chunks: [Size]) {
  var trial = copy @schedule
  if trial.start_load(@now) is some(load) { return @drop_chunk(load.buffer) }
  expect every buffer in 0..@shelves.size { @is_busy(buffer) }
  for chunk in chunks {
    if @shelves.find(Shelf { chunk }) is some(buffer) { @drop_chunk(buffer) }
  }
}

fn Referee.leave(edit self, seat: Size) {
  @schedule.leave(seat)
  _ = @searches.swap_remove(seat)
  @line.retain(other => other != seat)
}

fn Referee.ask(edit self, seat: Size) {
  edit search = @searches.get(seat) else panic("no such search")
  if search.waiting_since is not none { return }
  search.holds = none
  search.waiting_since = @now
  @schedule.ask(seat, @now + search.patience)
  @observe(seat)
}

// Checks what has become of a search that asked for a chunk.
fn Referee.observe(edit self, seat: Size) {
  edit search = @searches.get(seat) else panic("no such search")
  match @schedule.status(seat) {
    :using(held) => {
      expect search.needs.has(held.chunk)
      expect @shelves[held.buffer] == Shelf { chunk: held.chunk }
      search.needs.swap_remove(held.chunk)
      search.holds = held.buffer
      search.waiting_since = none
      @line.retain(other => other != seat)
    }
    :waiting(_) => {
      search.has_lost_a_chunk = false
      expect not search.needs.is_empty()
      expect not search.needs.any(chunk => @shelves.has(Shelf { chunk }))
    }
    :finished => {
      expect search.needs.is_empty()
      @leave(seat)
    }
    :vacant | :between_chunks => panic("the search was forgotten")
  }
}

fn Referee.start_load(edit self) {
  can_load = @schedule.can_load(@now)
  started = @schedule.start_load(@now)
  expect can_load == (started is not none)
  load = started else {
    has_room = any buffer in 0..@shelves.size {
      not @is_busy(buffer) and (@first_overdue() is not none or not @is_kept(buffer))
    }

    expect not (has_room and @searches.any((_, search) => @is_starving(search)))
    return
  }

  @check_choice(load)
  @drop_chunk(load.buffer)
  @shelves[load.buffer] = Shelf { chunk: load.chunk, is_loading: true }
  @reads += 1
}

fn Referee.check_choice(self, load: Placement) {
  expect not @is_busy(load.buffer) and not @is_buffered(load.chunk) and not @is_resting(load.chunk)
  if @first_overdue() is some(seat) {
    expect @searches[seat].needs.has(load.chunk)
    return
  }

  expect not @is_kept(load.buffer)
  for other in 0..@chunk_count {
    expect @is_resting(other) or @starving_count(other) <= @starving_count(load.chunk)
  }

  expect @starving_count(load.chunk) > 0
    or @searches.any((_, search) => @is_running_low(search) and search.needs.has(load.chunk))
}

fn Referee.finish_load(edit self, buffer: Size) {
  if not @shelves[buffer].is_loading { return }
  expect @schedule.is_outdated(buffer) == @shelves[buffer].is_outdated
  if @shelves[buffer].is_outdated { return @abandon_load(buffer) }
  waiting = @searches.keys().filter(seat => @schedule.status(seat) is :waiting(_))
  @shelves[buffer].is_loading = false
  fed = @schedule.finish_load(buffer)
  for seat in waiting {
    expect fed.has(seat) == (@schedule.status(seat) is :using(_))
    @observe(seat)
  }
}

fn Referee.abandon_load(edit self, buffer: Size) {
  Shelf { chunk: some(chunk), is_loading: true, .. } = @shelves[buffer] else return
  @schedule.abandon_load(buffer, @now)
  @send_back(chunk)
  @shelves[buffer] = Shelf {}
}

fn Referee.rest_load(edit self, buffer: Size, pause: Duration) {
  Shelf { chunk: some(chunk), is_loading: true, is_outdated: false } = @shelves[buffer] else return
  @schedule.rest_load(buffer, @now, @now + pause)
  @send_back(chunk)
  @shelves[buffer] = Shelf {}
  @rest_ends[chunk] = @now + pause
}

fn Referee.mark_rewritten(edit self, chunk: Size) {
  @schedule.mark_rewritten(chunk)
  @rest_ends.swap_remove(chunk)
  for edit shelf in @shelves {
    if shelf.chunk != chunk { continue }
    if shelf.is_loading { shelf.is_outdated = true } else { shelf.chunk = none }
  }
}

fn Referee.pass_time(edit self, time: Duration) {
  @now += time
  @schedule.end_rests(@now)
  limits = @searches.filter_map(
    (seat, search) => search.waiting_since.map(since => (since + search.patience, seat))
  )
  for (limit, seat) in limits.sorted() {
    if @now > limit { _ = @line.push_unique(seat) }
  }
}

fn Referee.forget_unneeded_rests(edit self) {
  @rest_ends.retain((chunk, _) => @searches.any((_, search) => search.needs.has(chunk)))
}

fn Referee.lose_chunk(edit self, buffer: Size, edit rng: random.Rng) {
  Shelf { chunk: some(chunk), is_loading: true, is_outdated: false } = @shelves[buffer] else return
  failed = @schedule.lose_chunk(buffer, @now)
  @send_back(chunk)
  @shelves[buffer] = Shelf {}
  for seat in @searches.keys() {
    edit search = @searches.get(seat) else panic("no such search")
    expect failed.has(seat) == search.needs.has(chunk)
    search.needs.swap_remove(chunk)

    // It may be one miss too many.
    if failed.has(seat) and rng.chance(0.5) {
      @schedule.drop_needs(seat)
      search.needs.clear()
    }

    if search.waiting_since is not none { @observe(seat) }
  }
}

// Takes a step that a well-behaved search or loader might take next.
fn Referee.work(edit self, edit rng: random.Rng) {
  match rng.below(4) {
    0 => @start_load()
    1 => @finish_load(rng.below(@shelves.size))
    else => if rng.choice(@searches.keys()) is some(seat) { @ask(seat) }
  }
}

fn Referee.finish_all(edit self, edit rng: random.Rng) {
  for _ in 0..100_000 {
    if @searches.is_empty() { break }
    @work(edit rng)
  }

  expect @searches.is_empty()
}

test "the rules hold while searches come and go" (seed: u32) {
  var rng = random.new(seed)
  var referee = Referee.new(edit rng)
  (has_rests, has_rewrites) = (rng.chance(0.5), rng.chance(0.5))
  for _ in 0..300 {
    if has_rewrites and rng.chance(0.3) { referee.mark_rewritten(rng.below(referee.chunk_count)) }
    referee.forget_unneeded_rests()
    match rng.below(40) {
      0 | 1 => referee.join(edit rng)
      2 => if rng.choice(referee.searches.keys()) is some(seat) { referee.leave(seat) }
      3 => referee.abandon_load(rng.below(referee.shelves.size))
      4 => referee.lose_chunk(rng.below(referee.shelves.size), edit rng)
      5..=10 => referee.pass_time(1s)
      11..=15 if has_rests =>
        referee.rest_load(rng.below(referee.shelves.size), 1s * rng.between(1, 5))
      else => referee.work(edit rng)
    }
  }

  if has_rests { referee.pass_time(5s) }
  referee.finish_all(edit rng)
}

test "searches that start together share one read of each chunk, if no limit passes" (seed: u32) {
  var rng = random.new(seed)
  var referee = Referee.new(edit rng), needed = Set<Size>()
  for _ in 0..rng.between(1, 8) { referee.join(edit rng) }
  for _, search in referee.searches { needed.add_all(search.needs) }
  referee.finish_all(edit rng)
  expect referee.reads == needed.size
}
