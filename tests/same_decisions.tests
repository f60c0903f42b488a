// Gives the real schedule and the plain one the same calls, and compares every answer.

import bitset { BitSet }
import random
import ../core/schedule { Schedule }
import ./plain_schedule { PlainSchedule }

type Pair {
  real: Schedule,
  plain: PlainSchedule,
  seats: List<Size> = [],
  loading: List<Size> = [],
  now: MonotonicTime = MonotonicTime.distant_past(),
}

fn Pair.new(chunk_count: Size, buffer_count: Size, read_ahead: Size) -> Pair {
  Pair {
    real: Schedule.new(chunk_count, buffer_count, read_ahead),
    plain: PlainSchedule.new(chunk_count, buffer_count, read_ahead),
  }
}

fn Pair.join(edit self, chunks: BitSet) {
  seat = @real.join(chunks, @now)
  expect seat == @plain.join(chunks, @now)
  @seats.push(seat)
}

fn Pair.turn_away(edit self, chunks: BitSet) {
  @real.turn_away(chunks, @now)
  @plain.leave(@plain.join(chunks, @now))
}

fn Pair.leave(edit self, seat: Size) {
  @real.leave(seat)
  @plain.leave(seat)
  @seats.retain(other => other != seat)
}

fn Pair.ask(edit self, seat: Size, patience: Duration) {
  if @plain.status(seat) is not :waiting(_) {
    @real.ask(seat, @now + patience)
    @plain.ask(seat, @now + patience)
  }

  expect @real.status(seat) == @plain.status(seat)
  if @plain.status(seat) is :finished { @leave(seat) }
}

fn Pair.start_load(edit self) {
  expect @real.can_load(@now) == @plain.can_load(@now)
  started = @real.start_load(@now)
  expect started == @plain.start_load(@now)
  if started is some(load) { @loading.push(load.buffer) }
}

type Outcome = finish | abandon | rest | failure

fn Pair.end_load(edit self, edit rng: random.Rng, outcome: Outcome) {
  if @loading.is_empty() { return }
  buffer = @loading.swap_remove(rng.below(@loading.size))
  expect @real.is_outdated(buffer) == @plain.is_outdated(buffer)
  match if @plain.is_outdated(buffer) { Outcome.abandon } else { outcome } {
    :finish => {
      expect @real.finish_load(buffer) == @plain.finish_load(buffer)
    }
    :abandon => {
      @real.abandon_load(buffer, @now)
      @plain.abandon_load(buffer, @now)
    }
    :rest => {
      until = @now + 1s * rng.below(5)
      @real.rest_load(buffer, @now, until)
      @plain.rest_load(buffer, @now, until)
    }
    :failure => {
      seats = @real.lose_chunk(buffer, @now)
      expect seats == @plain.lose_chunk(buffer, @now)

      // For some of them, it's one miss too many.
      for seat in seats.filter(_ => rng.chance(0.5)) {
        @real.drop_needs(seat)
        @plain.drop_needs(seat)
      }
    }
  }
}

fn Pair.mark_rewritten(edit self, chunk: Size) {
  @real.mark_rewritten(chunk)
  @plain.mark_rewritten(chunk)
}

fn Pair.end_rests(edit self) {
  @real.end_rests(@now)
  @plain.end_rests(@now)
  expect @real.next_rest_end() == @plain.next_rest_end()
  for chunk, count in @plain.all_tries_used() { expect @real.tries_used(chunk) == count }
}

// Takes a step that a well-behaved search or loader might take next.
fn Pair.work(edit self, edit rng: random.Rng) {
  match rng.below(4) {
    0 => @start_load()
    1 => @end_load(edit rng, :finish)
    else => for seat in rng.sample(@seats, rng.below(@seats.size + 1)) {
      @ask(seat, 1s * rng.below(6))
    }
  }
}

fn some_chunks(edit rng: random.Rng, chunk_count: Size) -> BitSet {
  density = rng.float()
  BitSet.of(List<Size>.filled_by(chunk_count, chunk => chunk).filter(_ => rng.chance(density)))
}

test "the decisions are the same while searches come and go" (seed: u32) {
  var rng = random.new(seed)
  chunk_count = 1 + rng.below(40)
  var pair = Pair.new(chunk_count, [1, 2, 3, 5, 17][rng.below(5)], read_ahead: rng.below(5))

  // These take the first seats, so that the later searches' straddle two planes.
  for _ in 0..[0, 0, 62, 126][rng.below(4)] {
    chunks = if rng.chance(0.05) { some_chunks(edit rng, chunk_count) } else { BitSet.new() }
    pair.join(chunks)
    if chunks.is_empty() { _ = pair.seats.pop() }
  }

  (has_rests, has_rewrites) = (rng.chance(0.5), rng.chance(0.5))
  for _ in 0..200 {
    if has_rewrites and rng.chance(0.3) { pair.mark_rewritten(rng.below(chunk_count)) }
    pair.end_rests()
    match rng.below(40) {
      0..=2 => pair.join(some_chunks(edit rng, chunk_count))
      3 => if rng.choice(pair.seats) is some(seat) { pair.leave(seat) }
      4 => pair.end_load(edit rng, :abandon)
      5 => pair.end_load(edit rng, :failure)
      6..=9 => pair.now += 1s
      10..=14 if has_rests => pair.end_load(edit rng, :rest)
      15 => pair.turn_away(some_chunks(edit rng, chunk_count))
      else => pair.work(edit rng)
    }
  }
}

test "the decisions are the same in a small night's batch of ranges and patches" {
  set_time_limit(120s)
  (seed, buffer_count) = each((1, 16), (2, 16), (3, 70))  // A word has bits for 64 buffers.
  var rng = random.new(seed), pair = Pair.new(400, buffer_count, read_ahead: 2), joined = 0
  while joined < 48 or not pair.seats.is_empty() {
    pair.work(edit rng)
    if joined == 48 or not rng.chance(0.05) { continue }
    joined += 1

    var chunks = BitSet.new()
    if joined % 4 == 0 {
      for night in 0..400 by 40 {
        first = night + rng.below(36)
        _ = chunks.add_range(first, first + 4)
      }
    } else {
      first = rng.below(200)
      _ = chunks.add_range(first, first + rng.between(40, 200))
    }

    pair.join(chunks)
  }
}
