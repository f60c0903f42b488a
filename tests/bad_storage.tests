// Runs searches on storage whose reads fail as a test tells them to, on the simulated clock.

import bitset { BitSet }
import coscan { Miss, ReadFailed, Report, SearchError }
import sim
import tasks

locked port Scan = coscan.Coordinator<Int>
shared port Reads = ReadLog { add, chunks, times }

// The chunk of each read, and when that read began.
type ReadLog { entries: List<(Size, Duration)> = [] }

fn ReadLog.add(edit self, chunk: Size, time: Duration) { @entries.push((chunk, time)) }
fn ReadLog.chunks(self) -> List<Size> { @entries.map(entry => entry.0) }
fn ReadLog.times(self) -> List<Duration> { @entries.map(entry => entry.1) }

fn coordinator(tries: coscan.TryCount, pause: Duration = 0s) -> coscan.Coordinator<Int> {
  coscan.Coordinator<Int>.new(coscan.Options { chunk_count: 100, buffer_count: 2, tries, pause })
}

with Scan = coordinator(tries: 1), Reads = ReadLog {}

data Search {
  chunks: List<Size>,
  may_miss: Size = 0,
  patience: Duration = forever,
  visit_time: Duration = 0s,
  starts_at: Duration = 0s,
  canceled_at: Duration? = none,
}

data Outcome {
  visited: List<Size> = [],
  missed: List<Miss> = [],
  error: SearchError? = none,
  ended_at: Duration,
}

// Given a chunk, and which of its reads this is, counting from 1, these say why that read fails.
fn always_fails(_chunk: Size, _number: Int) -> Text? { "bad sector" }

fn fails_if(does_fail: Bool) -> Text? {
  if does_fail { "bad sector" } else { none }
}

fn misses(chunks: [Size], reason: Str = "bad sector") -> List<Miss> {
  chunks.map(chunk => Miss { chunk, reason })
}

fn unreadable(chunk: Size, reason: Str = "bad sector") -> SearchError {
  :unreadable(chunk, ReadFailed { reason })
}

// Returns the moment from which a test's times are counted. The first searches join just before it.
fn start_clock() -> MonotonicTime {
  sim.set_max_delay(0ms)
  Clock.monotonic() + 1ms
}

fn sleep_until(time: MonotonicTime) { _ = tasks.sleep(time - Clock.monotonic()) }

fn run_search(search: Search, start: MonotonicTime) -> Outcome {
  if search.starts_at > 0s { sleep_until(start + search.starts_at) }
  var visited = List<Size>(), missed = List<Miss>(), error: SearchError? = none
  chunks = BitSet.of(search.chunks)
  time_left = if search.canceled_at is some(time) {
    start + time - Clock.monotonic()
  } else {
    forever
  }

  tasks.limit_waits(time_left, () => {
    coscan.search_lossy(Scan, chunks, edit missed, search.patience, search.may_miss, (chunk, _) => {
      visited.push(chunk)
      if search.visit_time > 0s { _ = tasks.sleep(search.visit_time) }
    })
  }) catch e {
    error = e
  }

  Outcome { visited, missed, error, ended_at: Clock.monotonic() - start }
}

fn run_loader(start: MonotonicTime, fault: fn(Size, Int) -> Text?) {
  coscan.run_loader(Scan, (chunk, _) => {
    Reads.add(chunk, Clock.monotonic() - start)
    number = Reads.chunks().count(other => other == chunk)
    _ = tasks.sleep(10ms)
    if fault(chunk, number) is some(reason) { fail ReadFailed { reason } }
  })
}

// The loaders start at time 0, once the first searches have joined.
fn run_with(searches: [Search], loaders: fn(MonotonicTime)) -> List<Outcome> {
  start = start_clock()
  tasks.cancel_when(
    () => tasks.map(searches, search => run_search(search, start)),
    () => {
      sleep_until(start)
      loaders(start)
    },
  )
}

fn run_all(searches: [Search], fault: fn(Size, Int) -> Text?) -> List<Outcome> {
  run_with(searches, start => run_loader(start, fault))
}

test "a search never gets a chunk that it has missed, though it's later read for another" {
  outcomes = run_all(
    [
      Search { chunks: [0, 1, 2], visit_time: 2s, may_miss: 1 },
      Search { chunks: [0], starts_at: 1s },
    ],
    (chunk, number) => fails_if(chunk == 0 and number == 1),
  )

  expect Reads.chunks() == [0, 1, 2, 0]
  expect outcomes[0] == Outcome { visited: [1, 2], missed: misses([0]), ended_at: 4.02s }
  expect outcomes[1] == Outcome { visited: [0], ended_at: 2.03s }
  expect "{Scan.report()}"
    == "4 reads, where separate scans would make 3: no saving; 1 failed read, 1 miss"
}

test "misses are listed by number, though the error names the one too many" {
  outcomes = run_all(
    [Search { chunks: [3, 5, 9], may_miss: 1 }, Search { chunks: [9], may_miss: 1 }],
    always_fails,
  )
  expect Reads.chunks() == [9, 3]
  expect outcomes[0] == Outcome { missed: misses([3, 9]), error: unreadable(3), ended_at: 20ms }
  expect outcomes[1] == Outcome { missed: misses([9]), ended_at: 10ms }
}

test "a search that's busy as it misses one too many misses no more" {
  outcomes = run_all(
    [Search { chunks: [0, 1, 2], visit_time: 1s }, Search { chunks: [0, 1, 2], may_miss: 2 }],
    (chunk, _) => fails_if(chunk > 0),
  )

  expect outcomes[0]
    == Outcome { visited: [0], missed: misses([1]), error: unreadable(1), ended_at: 1.01s }
  expect outcomes[1] == Outcome { visited: [0], missed: misses([1, 2]), ended_at: 30ms }
  expect Scan.report().misses == 3
}

test "a canceled search tells what it missed, even during its last visit" {
  search = Search { chunks: [0, 1, 2], may_miss: each(0, 1), visit_time: 1h, canceled_at: 1s }
  expect run_all([search], (chunk, _) => fails_if(chunk == 1))
    == [Outcome { visited: [0], missed: misses([1]), error: :canceled, ended_at: 1s }]
}

test "a canceled search tells of a stopped loader's chunk, though no other loader has run" {
  sim.allow_panics(1)
  outcomes = run_with([Search { chunks: [0, 1], may_miss: 1, canceled_at: 1s }], start => {
    tasks.isolated(() => run_loader(start, (_, _) => panic("a bug"))) catch _ {}
    _ = tasks.sleep(1h)
  })

  missed = misses([0], "its loader was stopped")
  expect outcomes == [Outcome { missed, error: :canceled, ended_at: 1s }]
}

data FoundIt {}

test "a search whose visit fails tells what it missed, and one that's refused missed nothing" {
  start = start_clock()
  tasks.cancel_when(
    () => {
      var missed = misses([50])
      expect coscan.search_lossy(
        Scan,
        coscan.span(0, 2),
        edit missed,
        may_miss: 1,
        (_, _) => fail FoundIt {},
      ) fails FoundIt {}
      expect missed == misses([0])
      expect coscan.search_lossy(
        Scan,
        coscan.span(0, 101),
        edit missed,
        (_, _) => {},
      ) fails :no_such_chunk(100)
      expect missed.is_empty()
    },
    () => run_loader(start, (chunk, _) => fails_if(chunk == 0)),
  )
}

test "a miss doesn't restart a wait" {
  // The first search misses chunk 0 at 10 ms, and its limit passes at 15 ms, during the next read.
  others = Search { chunks: [0, 1, 2], may_miss: 1 }
  _ = run_all(
    [Search { chunks: [0, 9], may_miss: 1, patience: 15ms }, others, others],
    (chunk, _) => fails_if(chunk == 0),
  )

  expect Reads.chunks() == [0, 1, 9, 2]
}

test "a chunk is tried again after each pause, even after a close"
    with Scan = coordinator(tries: 3, pause: 1s) {
  start = start_clock()
  (outcomes, _) = tasks.all(
    () => tasks.map_index(2, _ => run_search(Search { chunks: [0, 1, 2] }, start)),
    () => {
      sleep_until(start)
      Scan.close()
      run_loader(start, (chunk, number) => fails_if(chunk == 0 and number <= 2))
      expect Clock.monotonic() - start == 2.03s
    },
  )

  expect Reads.chunks() == [0, 1, 2, 0, 0] and Reads.times()[3..] == [1.01s, 2.02s]
  expect outcomes == List.filled(2, Outcome { visited: [1, 2, 0], ended_at: 2.03s })
  expect "{Scan.report()}"
    == "5 reads, where separate scans would make 6: 16.6% saved; 2 failed reads, 0 misses"
}

test "each search misses as much as it allowed, for the last try's reason"
    with Scan = coordinator(tries: 2, pause: each(0s, -1s, -forever)) {
  outcomes = run_all(
    [2, 1, 0].map(may_miss => Search { chunks: [0, 1, 2, 3, 4], may_miss }),
    (chunk, number) => if chunk % 2 == 0 {
      none
    } else if number == 1 {
      "timeout"
    } else {
      "bad checksum"
    },
  )

  reason = "bad checksum"
  missed = misses([1, 3], reason)
  expect Reads.chunks() == [0, 1, 1, 2, 3, 3, 4]
  expect outcomes == [
    Outcome { visited: [0, 2, 4], missed, ended_at: 70ms },
    Outcome { visited: [0, 2], missed, error: unreadable(3, reason), ended_at: 60ms },
    Outcome { visited: [0], missed: [missed[0]], error: unreadable(1, reason), ended_at: 30ms },
  ]

  expect Scan.report() == Report { reads: 7, deliveries: 6, failed_reads: 4, misses: 5 }
}

test "a search isn't starving while its chunk rests, and goes first when the rest ends"
    with Scan = coordinator(tries: 2, pause: 2s) {
  outcomes = run_all(
    [Search { chunks: [0], patience: 0s }, Search { chunks: [10, 11, 12], visit_time: 3s }],
    (chunk, number) => fails_if(chunk == 0 and number == 1),
  )

  expect Reads.chunks() == [0, 10, 11, 0, 11, 12] and Reads.times()[2..4] == [20ms, 2.01s]
  expect outcomes[0] == Outcome { visited: [0], ended_at: 2.02s }
  expect outcomes[1] == Outcome { visited: [10, 11, 12], ended_at: 9.03s }
  expect Scan.report() == Report { reads: 6, deliveries: 4, failed_reads: 1 }
}

test "a search that begins partway restarts neither the count nor the pause"
    with Scan = coordinator(tries: 3, pause: 1s) {
  outcomes = run_all(
    [
      Search { chunks: [7] },
      Search { chunks: [7], starts_at: 1.5s, may_miss: 1 },
      Search { chunks: [7], starts_at: 3s },
    ],
    always_fails,
  )

  expect Reads.times() == [0s, 1.01s, 2.02s, 3s, 4.01s, 5.02s]
  expect outcomes[0] == Outcome { missed: misses([7]), error: unreadable(7), ended_at: 2.03s }
  expect outcomes[1] == Outcome { missed: misses([7]), ended_at: 2.03s }
  expect outcomes[2] == Outcome { missed: misses([7]), error: unreadable(7), ended_at: 5.03s }
  expect Scan.report() == Report { reads: 6, failed_reads: 6, misses: 3 }
}

test "the count and the rest are forgotten once no search needs the chunk"
    with Scan = coordinator(tries: 2, pause: 60s) {
  outcomes = run_all(
    [Search { chunks: [7], canceled_at: 1s }, Search { chunks: [7], starts_at: 2s }],
    (_, number) => fails_if(number <= 2),
  )

  expect Reads.times() == [0s, 2s, 62.01s]
  expect outcomes[0] == Outcome { error: :canceled, ended_at: 1s }
  expect outcomes[1] == Outcome { visited: [7], ended_at: 62.02s }
  expect Scan.report() == Report { reads: 3, deliveries: 1, failed_reads: 2 }
}

test "a read that stops its loader is its chunk's last try" with Scan = coordinator(tries: 3) {
  sim.allow_panics(1)
  outcomes = run_with([Search { chunks: [0, 1], may_miss: 1 }], start => {
    tasks.isolated(() => run_loader(start, (_, _) => panic("a bug"))) catch _ {}
    sleep_until(start + 1s)
    run_loader(start, (_, _) => none)
  })

  missed = misses([0], "its loader was stopped")
  expect Reads.chunks() == [0, 1]
  expect outcomes == [Outcome { visited: [1], missed, ended_at: 1.01s }]
  expect Scan.report() == Report { reads: 2, deliveries: 1, failed_reads: 1, misses: 1 }
}

test "a read whose loader is canceled uses no try" with Scan = coordinator(tries: 2, pause: 1s) {
  outcomes = run_with([Search { chunks: [0] }], start => {
    tasks.cancel_when(() => run_loader(start, always_fails), () => { _ = tasks.sleep(5ms) })
    _ = tasks.sleep(95ms)
    run_loader(start, (_, number) => fails_if(number == 2))
  })

  expect Reads.times() == [0s, 0.1s, 1.11s]
  expect outcomes == [Outcome { visited: [0], ended_at: 1.12s }]
  expect Scan.report() == Report { reads: 3, deliveries: 1, failed_reads: 1 }
}

test "a free loader reads a chunk whose rest ends while the other is busy"
    with Scan = coordinator(tries: 2, pause: 1s) {
  // One loader is already asleep when the other fails on chunk 0, and goes on to stall on chunk 5.
  searches = [
    Search { chunks: [0] },
    Search { chunks: [1], visit_time: 500ms },
    Search { chunks: [5] },
  ]
  _ = run_with(searches, start => {
    tasks.each_index(2, _ => run_loader(start, (chunk, number) => {
      if chunk == 0 { _ = tasks.sleep(20ms) }
      if chunk == 5 { _ = tasks.sleep(1h) }
      fails_if(chunk == 0 and number == 1)
    }))
  })

  expect Reads.chunks() == [0, 1, 5, 0] and Reads.times()[3] == 1.03s
}

test "a newcomer makes way for an overdue search only once that one's chunk has rested"
    with Scan = coordinator(tries: 2, pause: 2s) {
  // From 20 ms on, chunk 10 is in one buffer, and the only loader is stalled on chunk 11.
  (starts_at, waits) = each((1s, false), (3s, true))
  outcomes = run_all(
    [
      Search { chunks: [0], patience: 0s },
      Search { chunks: [10, 11] },
      Search { chunks: [10], starts_at },
    ],
    (chunk, number) => {
      if chunk == 11 { _ = tasks.sleep(5s) }
      fails_if(chunk == 0 and number == 1)
    },
  )

  expect outcomes[0].ended_at == 5.04s
  expect outcomes[2].ended_at == if waits { 5.05s } else { starts_at }
}

test "a good read forgets the count" with Scan = coordinator(tries: 2) {
  // The second search's chunks push chunk 0 out of its buffer.
  outcomes = run_all(
    [
      Search { chunks: [0] },
      Search { chunks: [1, 2], starts_at: 1s },
      Search { chunks: [0], starts_at: 2s },
    ],
    (chunk, number) => fails_if(chunk == 0 and number % 2 == 1),
  )

  expect Reads.chunks() == [0, 0, 1, 2, 0, 0] and outcomes[2].visited == [0]
}

test "the count is forgotten if the last search leaves during a try"
    with Scan = coordinator(tries: 2, pause: 1s) {
  // The second try lasts from 1.01 s to 1.02 s. It only counts if a search needs it by then.
  (starts_at, third_read) = each((1015ms, 2.02s), (1025ms, 1025ms))
  outcomes = run_all(
    [Search { chunks: [7], canceled_at: 1012ms }, Search { chunks: [7], starts_at }],
    (_, number) => fails_if(number <= 2),
  )

  expect Reads.times() == [0s, 1.01s, third_read] and outcomes[1].visited == [7]
}

test "chunks that rest forever hold up no other" with Scan = coordinator(tries: 2, pause: forever) {
  outcomes = run_all(
    [Search { chunks: [0, 1, 2, 3], patience: 0s, canceled_at: 1h }, Search { chunks: [4, 5] }],
    (chunk, _) => fails_if(chunk < 3),
  )

  expect Reads.chunks() == [0, 1, 2, 3, 4, 5]
  expect outcomes[0] == Outcome { visited: [3], error: :canceled, ended_at: 1h }
  expect outcomes[1] == Outcome { visited: [4, 5], ended_at: 60ms }
}
