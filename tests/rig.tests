// Runs searches and loaders on the simulated clock, and logs each read. Every time here is counted
// from time 0, which is when the loaders start. The first searches join just before it.
//
// This folder, tests/, has the tests that a plain `stet test` runs. The programs in test/ need real
// threads or a real clock, and have to be there for `stet test --scripts` to find them.

import bitset { BitSet }
import coscan { BufferCount, Miss, Options, ReadFailed, SearchError, TryCount }
import sim
import tasks

pub locked port Scan = coscan.Coordinator<Int>

pub shared port Storage = FakeStorage {
  time_zero,
  log_read,
  chunks_read,
  read_times,
  rewrite,
  version,
}

pub const chunk_count = 20_000

pub fn coordinator(
  buffer_count: BufferCount = 2,
  tries: TryCount = 1,
  pause: Duration = 0s,
  read_ahead: Size = 2,
) -> coscan.Coordinator<Int> {
  coscan.Coordinator<Int>.new(Options { chunk_count, buffer_count, read_ahead, tries, pause })
}

// A chunk's only item is its version, which is 1 until it's rewritten.
pub type FakeStorage { start: MonotonicTime, reads: List<Read> = [], rewrites: List<Size> = [] }

type Read { chunk: Size, began_at: Duration }

pub fn FakeStorage.new() -> FakeStorage { FakeStorage { start: Clock.monotonic() + 1ms } }

pub fn FakeStorage.time_zero(self) -> MonotonicTime { @start }

pub fn FakeStorage.log_read(edit self, chunk: Size, began_at: Duration) {
  @reads.push(Read { chunk, began_at })
}

pub fn FakeStorage.chunks_read(self) -> List<Size> { @reads.map(entry => entry.chunk) }
pub fn FakeStorage.read_times(self) -> List<Duration> { @reads.map(entry => entry.began_at) }
pub fn FakeStorage.rewrite(edit self, chunk: Size) { @rewrites.push(chunk) }

pub fn FakeStorage.version(self, chunk: Size) -> Int {
  1 + @rewrites.count(other => other == chunk)
}

pub fn now() -> Duration { Clock.monotonic() - Storage.time_zero() }

pub fn sleep_until(time: Duration) { _ = tasks.sleep(time - now()) }

pub fn rewrite(chunk: Size) {
  Storage.rewrite(chunk)
  expect Scan.mark_rewritten(chunk) succeeds
}

pub fn rewrite_at(time: Duration, chunk: Size) {
  sleep_until(time)
  rewrite(chunk)
}

pub data Search {
  chunks: List<Size>,
  patience: Duration = forever,
  may_miss: Size? = none,  // With a number, even 0, it calls `search_lossy` in place of `search`.
  visit_time: Duration = 0s,
  starts_at: Duration = 0s,
  canceled_at: Duration? = none,
}

pub data Outcome {
  visited: List<Size> = [],

  // The chunk and the version of each visit that found any but the first version.
  rewritten: List<(Size, Int)> = [],

  missed: List<Miss> = [],
  error: SearchError? = none,
  ended_at: Duration,
}

pub fn run_search(search: Search) -> Outcome {
  if search.starts_at > 0s { sleep_until(search.starts_at) }
  var visited = List<Size>(), rewritten = List<(Size, Int)>()
  var missed = List<Miss>(), error: SearchError? = none
  time_left = if search.canceled_at is some(time) { time - now() } else { forever }
  tasks.limit_waits(time_left, () => search.call(edit missed, (chunk, items) => {
    if search.visit_time > 0s { _ = tasks.sleep(search.visit_time) }

    // The items are read last, to show if they were replaced during the visit.
    visited.push(chunk)
    if items[0] != 1 { rewritten.push((chunk, items[0])) }
  })) catch e {
    error = e
  }

  Outcome { visited, rewritten, missed, error, ended_at: now() }
}

fn Search.call(self, edit missed: List<Miss>, visit: fn(Size, [Int])) {
  chunks = BitSet.of(@chunks)
  match @may_miss {
    some(count) => coscan.search_lossy(Scan, chunks, edit missed, @patience, count, visit)
    none => coscan.search(Scan, chunks, @patience, visit)
  }
}

// Runs a search that has to succeed, and returns each chunk that it gets, and when.
pub fn time_visits(chunks: [Size], patience: Duration) -> List<(Size, Duration)> {
  var visits = List<(Size, Duration)>()
  coscan.search(Scan, BitSet.of(chunks), patience, (chunk, _) => visits.push((chunk, now())))
  visits
}

// Returns the read's number, which is 1 for each chunk's first.
pub fn begin_read(chunk: Size, edit items: List<Int>) -> Int {
  Storage.log_read(chunk, now())
  items.push(Storage.version(chunk))
  Storage.chunks_read().count(other => other == chunk)
}

// As each read ends, `fault` is given its chunk and its number, and says why it fails, if it does.
pub fn run_faulty_loader(read_time: Duration = 10ms, fault: fn(Size, Int) -> Text?) {
  coscan.run_loader(Scan, (chunk, edit items) => {
    number = begin_read(chunk, edit items)
    if read_time > 0s { _ = tasks.sleep(read_time) }
    if fault(chunk, number) is some(reason) { fail ReadFailed { reason } }
  })
}

pub fn run_loader(read_time: Duration = 10ms) { run_faulty_loader(read_time, (_, _) => none) }

pub fn fails_if(does_fail: Bool) -> Text? {
  if does_fail { "bad sector" } else { none }
}

pub fn misses(chunks: [Size], reason: Str = "bad sector") -> List<Miss> {
  chunks.map(chunk => Miss { chunk, reason })
}

pub fn unreadable(chunk: Size, reason: Str = "bad sector") -> SearchError {
  :unreadable(chunk, ReadFailed { reason })
}

// Starts `searches` at once and `loaders` at time 0. When either returns, the other is canceled.
pub fn run_together<R: Owned, E>(searches: fn() -> R fails E, loaders: fn()) -> R fails E {
  sim.set_max_delay(0ms)
  tasks.cancel_when(searches, () => {
    sleep_until(0s)
    loaders()
  })
}

pub fn run_all(searches: [Search], loaders: fn()) -> List<Outcome> {
  run_together(() => tasks.map(searches, run_search), loaders)
}

// This is like `run_all`, but expects every search to succeed, and returns when each did.
pub fn run_to_success(searches: [Search], loaders: fn()) -> List<Duration> {
  outcomes = run_all(searches, loaders)
  for outcome in outcomes { expect outcome.error is none }
  outcomes.map(outcome => outcome.ended_at)
}
