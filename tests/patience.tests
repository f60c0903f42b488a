// Tests how long searches wait, and for whom, on the simulated clock.

import bitset { BitSet }
import coscan { Report }
import random
import sim
import tasks

locked port Scan = coscan.Coordinator<Int>
shared port Reads = ReadLog { add, chunks, times }

// The chunk of each read, and when that read began.
type ReadLog { entries: List<(Size, Duration)> = [] }

fn ReadLog.add(edit self, chunk: Size, time: Duration) { @entries.push((chunk, time)) }
fn ReadLog.chunks(self) -> List<Size> { @entries.map(entry => entry.0) }
fn ReadLog.times(self) -> List<Duration> { @entries.map(entry => entry.1) }

const options = coscan.Options { chunk_count: 100, buffer_count: 2, read_ahead: 2 }

with Scan = coscan.Coordinator<Int>.new(options), Reads = ReadLog {}

data Search {
  chunks: List<Size> = [0, 1, 2],
  patience: Duration,
  visit_time: Duration = 0s,
  starts_at: Duration = 0s,
}

// The chunks that a search was given, in order, and when it succeeded.
data Outcome { chunks: List<Size>, ended_at: Duration }

// Returns the moment from which a test's times are counted.
fn start_clock() -> MonotonicTime {
  sim.set_max_delay(0ms)
  Clock.monotonic()
}

fn is_about(time: Duration, expected: Duration) -> Bool { -100ms <= time - expected <= 100ms }

fn run_search(search: Search, start: MonotonicTime) -> Outcome {
  _ = tasks.sleep(search.starts_at)
  var chunks = List<Size>()
  coscan.search(Scan, BitSet.of(search.chunks), search.patience, (chunk, _) => {
    chunks.push(chunk)
    if search.visit_time > 0s { _ = tasks.sleep(search.visit_time) }
  })

  Outcome { chunks, ended_at: Clock.monotonic() - start }
}

fn run_loader(start: MonotonicTime, read_time: Duration = 10ms) {
  coscan.run_loader(Scan, (chunk, _) => {
    Reads.add(chunk, Clock.monotonic() - start)
    _ = tasks.sleep(read_time)
  })
}

// Runs the searches with one loader, which starts once the first of them have joined.
fn run_all(searches: [Search]) -> List<Outcome> {
  start = start_clock()
  tasks.cancel_when(
    () => tasks.map(searches, search => run_search(search, start)),
    () => {
      _ = tasks.sleep(1ms)
      run_loader(start)
    },
  )
}

test "time spent in a search's own visit doesn't count toward its limit" {
  _ = run_all([
    Search { patience: 1s, visit_time: 2s },
    Search { patience: forever, visit_time: 4.8s },
    Search { chunks: [2], patience: forever, starts_at: 4.5s },
  ])

  expect Reads.chunks() == [0, 1, 2]
  expect is_about(Reads.times()[2], 4.8s)
  expect Scan.report() == Report { reads: 3, deliveries: 7 }
}

test "a search whose patience is forever waits for a slow one, to save a read" {
  outcomes = run_all([Search { patience: forever }, Search { patience: forever, visit_time: 30s }])
  expect Reads.chunks() == [0, 1, 2]
  expect is_about(Reads.times()[2], 30s)
  expect is_about(outcomes[0].ended_at, 30s) and is_about(outcomes[1].ended_at, 90s)
  expect Scan.report() == Report { reads: 3, deliveries: 6 }
}

test "a search goes first when a long patience runs out, and doesn't fail" {
  outcomes = run_all([Search { patience: 20s }, Search { patience: forever, visit_time: 30s }])
  expect Reads.chunks() == [0, 1, 2, 1]
  expect is_about(Reads.times()[2], 20s)
  expect is_about(outcomes[0].ended_at, 20s)
  expect outcomes[1].chunks == [0, 2, 1] and is_about(outcomes[1].ended_at, 90s)
  expect Scan.report() == Report { reads: 4, deliveries: 6 }
}

test "a search whose patience is forever waits for buffers that are kept for a stranger" {
  outcomes = run_all([
    Search { patience: forever, visit_time: 3s },
    Search { chunks: [50], patience: forever, starts_at: 1s },
  ])

  expect Reads.chunks() == [0, 1, 50, 2]
  expect is_about(outcomes[0].ended_at, 9s) and is_about(outcomes[1].ended_at, 3s)
}

test "when the last loader is canceled, a search waits for another, even after a close" {
  start = start_clock()
  (outcome, _) = tasks.all(
    () => run_search(Search { patience: 1s }, start),
    () => {
      _ = tasks.sleep(1ms)
      tasks.cancel_when(() => run_loader(start), () => { _ = tasks.sleep(5ms) })
      Scan.close()
      _ = tasks.sleep(1h)
      run_loader(start)
    },
  )

  expect outcome.chunks == [0, 1, 2] and is_about(outcome.ended_at, 1h)
  expect Scan.report() == Report { reads: 4, deliveries: 3 }
}

test "when the last loader is stopped, the other searches wait for another, even after a close" {
  sim.allow_panics(1)
  start = start_clock()
  (outcome, _, _) = tasks.all(
    () => run_search(Search { chunks: [1, 2], patience: 1s }, start),
    () => {
      expect run_search(Search { chunks: [0], patience: 1s }, start) fails :unreadable(0, _)
    },
    () => {
      _ = tasks.sleep(1ms)
      tasks.isolated(() => coscan.run_loader(Scan, (_, _) => panic("a bug"))) catch _ {}
      Scan.close()
      _ = tasks.sleep(1h)
      run_loader(start)
    },
  )

  expect outcome.chunks == [1, 2] and is_about(outcome.ended_at, 1h)
}

test "a search that has no loader can be canceled, even after a close" {
  start = start_clock()
  search = Search { patience: each(1s, forever) }
  expect tasks.cancel_when(
    () => run_search(search, start),
    () => {
      _ = tasks.sleep(1ms)
      Scan.close()
      _ = tasks.sleep(1h)
    },
  ) fails :canceled

  expect is_about(Clock.monotonic() - start, 1h)
}

test "an overdue search doesn't go first again while the read of one of its chunks stalls"
    with Scan = coscan.Coordinator<Int>.new(coscan.Options { ..options, read_ahead: 1 }) {
  start = start_clock()
  _ = tasks.cancel_when(
    () => run_search(Search { chunks: [0, 1], patience: 1s }, start),
    () => {
      _ = tasks.sleep(2s)
      tasks.each_index(2, _ => run_loader(start, read_time: 1h))
    },
  )

  expect Reads.chunks() == [0, 1]
  expect is_about(Reads.times()[0], 2s) and is_about(Reads.times()[1], 2s + 1h)
}

test "patience applies to each wait, and not to the whole search" {
  chunks = coscan.span(0, 10).list()
  outcomes = run_all([
    Search { chunks, patience: 2s },
    Search { chunks, patience: forever, visit_time: 1.5s },
  ])

  expect Reads.chunks() == chunks
  expect is_about(outcomes[0].ended_at, 12s)
}

// Returns a time from 20 ms to 9 years, which is as likely to be of one magnitude as another. A
// sleep of `forever` (about 31 years) never ends, so three of these have to add up to less.
fn random_time(edit rng: random.Rng) -> Duration { 20ms + 1ms * rng.below(1 << rng.below(39)) }

test "a search goes first just when its wait has outlasted its patience, on any scale" (seed: u32) {
  var rng = random.new(seed)
  (patience, visit_time) = (random_time(edit rng), random_time(edit rng))

  // The loader's start, one read and two visits come before the wait for chunk 2.
  limit = 11ms + 2 * visit_time + patience

  // The slow search frees a buffer either just before that limit or just after it. Shortly before
  // both, a newcomer has the coordinator look at the clock.
  margin = each(-5ms, 5ms)
  _ = run_all([
    Search { patience, visit_time },
    Search { patience: forever, visit_time: limit + margin - 11ms },
    Search { chunks: [2], patience: forever, starts_at: limit - 10ms },
  ])

  if margin < 0s {
    expect Reads.chunks() == [0, 1, 2] and Reads.times()[2] == limit + margin
  } else {
    expect Reads.chunks() == [0, 1, 2, 1] and limit < Reads.times()[2] <= limit + 1ms
  }
}

const decade = 24h * 3_653

test "waiting a decade for a loader, and another for a read, doesn't fail a search" {
  start = start_clock()
  search = Search { chunks: [0], patience: each(0s, 1s, 1h, decade, forever) }
  outcome = tasks.cancel_when(
    () => run_search(search, start),
    () => {
      _ = tasks.sleep(decade)
      run_loader(start, read_time: decade)
    },
  )

  expect outcome == Outcome { chunks: [0], ended_at: 2 * decade }
}
