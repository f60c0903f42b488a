// Runs searches on storage whose reads fail as a test tells them to, on the simulated clock.

import bitset { BitSet }
import coscan { Miss, ReadFailed, Report, SearchError }
import sim
import tasks

locked port Scan = coscan.Coordinator<Int>
shared port Reads = ReadLog { add, chunks, times }

// The chunk of each read, and when that read began.
type ReadLog { entries: List<(Size, Duration)> = [] }

fn ReadLog.add(edit self, chunk: Size, time: Duration) { @entries.push((chunk, time)) }
fn ReadLog.chunks(self) -> List<Size> { @entries.map(entry => entry.0) }
fn ReadLog.times(self) -> List<Duration> { @entries.map(entry => entry.1) }

const options = coscan.Options { chunk_count: 100, buffer_count: 2, read_ahead: 2 }

with Scan = coscan.Coordinator<Int>.new(options), Reads = ReadLog {}

data Search {
  chunks: List<Size>,
  may_miss: Size = 0,
  patience: Duration = forever,
  visit_time: Duration = 0s,
  starts_at: Duration = 0s,
  canceled_after: Duration = forever,
}

data Outcome {
  visited: List<Size> = [],
  missed: List<Miss> = [],
  error: SearchError? = none,
  ended_at: Duration,
}

// Given a chunk, and which of its reads this is, counting from 1, these say why that read fails.
fn always_fails(_chunk: Size, _number: Int) -> Text? { "bad sector" }

fn fails_if(does_fail: Bool) -> Text? {
  if does_fail { "bad sector" } else { none }
}

fn misses(chunks: [Size], reason: Str = "bad sector") -> List<Miss> {
  chunks.map(chunk => Miss { chunk, reason })
}

fn unreadable(chunk: Size, reason: Str = "bad sector") -> SearchError {
  :unreadable(chunk, ReadFailed { reason })
}

// Returns the moment from which a test's times are counted.
fn start_clock() -> MonotonicTime {
  sim.set_max_delay(0ms)
  Clock.monotonic()
}

fn run_search(search: Search, start: MonotonicTime) -> Outcome {
  if search.starts_at > 0s { _ = tasks.sleep(search.starts_at) }
  var visited = List<Size>(), missed = List<Miss>(), error: SearchError? = none
  chunks = BitSet.of(search.chunks)
  tasks.limit_waits(search.canceled_after, () => {
    coscan.search_lossy(Scan, chunks, edit missed, search.patience, search.may_miss, (chunk, _) => {
      visited.push(chunk)
      if search.visit_time > 0s { _ = tasks.sleep(search.visit_time) }
    })
  }) catch e {
    error = e
  }

  Outcome { visited, missed, error, ended_at: Clock.monotonic() - start }
}

fn run_loader(start: MonotonicTime, fault: fn(Size, Int) -> Text?) {
  coscan.run_loader(Scan, (chunk, _) => {
    Reads.add(chunk, Clock.monotonic() - start)
    number = Reads.chunks().count(other => other == chunk)
    _ = tasks.sleep(10ms)
    if fault(chunk, number) is some(reason) { fail ReadFailed { reason } }
  })
}

// The loaders start at time 0, once the first searches have joined.
fn run_with(searches: [Search], loaders: fn(MonotonicTime)) -> List<Outcome> {
  start = start_clock()
  tasks.cancel_when(
    () => tasks.map(searches, search => run_search(search, start)),
    () => {
      _ = tasks.sleep(0s)
      loaders(start)
    },
  )
}

fn run_all(searches: [Search], fault: fn(Size, Int) -> Text?) -> List<Outcome> {
  run_with(searches, start => run_loader(start, fault))
}

test "a search never gets a chunk that it has missed, though it's later read for another" {
  outcomes = run_all(
    [
      Search { chunks: [0, 1, 2], visit_time: 2s, may_miss: 1 },
      Search { chunks: [0], starts_at: 1s },
    ],
    (chunk, number) => fails_if(chunk == 0 and number == 1),
  )

  expect Reads.chunks() == [0, 1, 2, 0]
  expect outcomes[0] == Outcome { visited: [1, 2], missed: misses([0]), ended_at: 4.02s }
  expect outcomes[1] == Outcome { visited: [0], ended_at: 2.03s }
  expect "{Scan.report()}"
    == "4 reads, where separate scans would make 3: no saving; 1 failed read, 1 miss"
}

test "misses are listed by number, though the error names the one too many" {
  outcomes = run_all(
    [Search { chunks: [3, 5, 9], may_miss: 1 }, Search { chunks: [9], may_miss: 1 }],
    always_fails,
  )
  expect Reads.chunks() == [9, 3]
  expect outcomes[0] == Outcome { missed: misses([3, 9]), error: unreadable(3), ended_at: 20ms }
  expect outcomes[1] == Outcome { missed: misses([9]), ended_at: 10ms }
}

test "a search that's busy as it misses one too many misses no more" {
  outcomes = run_all(
    [Search { chunks: [0, 1, 2], visit_time: 1s }, Search { chunks: [0, 1, 2], may_miss: 2 }],
    (chunk, _) => fails_if(chunk > 0),
  )

  expect outcomes[0]
    == Outcome { visited: [0], missed: misses([1]), error: unreadable(1), ended_at: 1.01s }
  expect outcomes[1] == Outcome { visited: [0], missed: misses([1, 2]), ended_at: 30ms }
  expect Scan.report().misses == 3
}

test "a canceled search tells what it missed, even during its last visit" {
  search = Search { chunks: [0, 1, 2], may_miss: each(0, 1), visit_time: 1h, canceled_after: 1s }
  expect run_all([search], (chunk, _) => fails_if(chunk == 1))
    == [Outcome { visited: [0], missed: misses([1]), error: :canceled, ended_at: 1s }]
}

test "a canceled search tells of a stopped loader's chunk, though no other loader has run" {
  sim.allow_panics(1)
  outcomes = run_with([Search { chunks: [0, 1], may_miss: 1, canceled_after: 1s }], start => {
    tasks.isolated(() => run_loader(start, (_, _) => panic("a bug"))) catch _ {}
    _ = tasks.sleep(1h)
  })

  missed = misses([0], "its loader was stopped")
  expect outcomes == [Outcome { missed, error: :canceled, ended_at: 1s }]
}

data FoundIt {}

test "a search whose visit fails tells what it missed, and one that's refused missed nothing" {
  start = start_clock()
  tasks.cancel_when(
    () => {
      var missed = misses([50])
      expect coscan.search_lossy(
        Scan,
        coscan.span(0, 2),
        edit missed,
        may_miss: 1,
        (_, _) => fail FoundIt {},
      ) fails FoundIt {}
      expect missed == misses([0])
      expect coscan.search_lossy(
        Scan,
        coscan.span(0, 101),
        edit missed,
        (_, _) => {},
      ) fails :no_such_chunk(100)
      expect missed.is_empty()
    },
    () => run_loader(start, (chunk, _) => fails_if(chunk == 0)),
  )
}

test "a miss doesn't restart a wait" {
  // The first search misses chunk 0 at 10 ms, and its limit passes at 15 ms, during the next read.
  others = Search { chunks: [0, 1, 2], may_miss: 1 }
  _ = run_all(
    [Search { chunks: [0, 9], may_miss: 1, patience: 15ms }, others, others],
    (chunk, _) => fails_if(chunk == 0),
  )

  expect Reads.chunks() == [0, 1, 9, 2]
}
