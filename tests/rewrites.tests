// Runs searches on storage whose chunks are rewritten as a test tells them to, on the simulated
// clock.

import bitset { BitSet }
import cores
import coscan { ReadFailed, Report, SearchError }
import sim
import tasks

locked port Scan = coscan.Coordinator<Int>
shared port Storage = Versions { rewrite, version, begin_read, chunks_read, read_times }

const chunk_count = 100

type Versions {
  by_chunk: List<Int> = List.filled(chunk_count, 1),
  reads: List<(Size, Duration)> = [],
}

fn Versions.rewrite(edit self, chunk: Size) { @by_chunk[chunk] += 1 }
fn Versions.version(self, chunk: Size) -> Int { @by_chunk[chunk] }
fn Versions.chunks_read(self) -> List<Size> { @reads.map(entry => entry.0) }
fn Versions.read_times(self) -> List<Duration> { @reads.map(entry => entry.1) }

// Returns the chunk's version.
fn Versions.begin_read(edit self, chunk: Size, time: Duration) -> Int {
  @reads.push((chunk, time))
  @by_chunk[chunk]
}

fn coordinator(tries: coscan.TryCount) -> coscan.Coordinator<Int> {
  coscan.Coordinator<Int>.new(coscan.Options { chunk_count, buffer_count: 2, tries, pause: 60s })
}

with Scan = coordinator(tries: 1), Storage = Versions {}

data Search {
  chunks: List<Size>,
  patience: Duration = forever,
  visit_time: Duration = 0s,
  starts_at: Duration = 0s,
}

// Each visit is of a chunk and a version.
data Outcome { visits: List<(Size, Int)> = [], error: SearchError? = none, ended_at: Duration }

data Loaders { count: Size = 1, read_time: Duration = 10ms, first_reads_to_fail: Size = 0 }

fn sleep_until(time: MonotonicTime) { _ = tasks.sleep(time - Clock.monotonic()) }

fn rewrite(chunk: Size) {
  Storage.rewrite(chunk)
  expect Scan.mark_rewritten(chunk) succeeds
}

fn rewrite_at(time: MonotonicTime, chunk: Size) {
  sleep_until(time)
  rewrite(chunk)
}

fn run_search(search: Search, start: MonotonicTime) -> Outcome {
  if search.starts_at > 0s { sleep_until(start + search.starts_at) }
  var visits = List<(Size, Int)>(), error: SearchError? = none
  coscan.search(Scan, BitSet.of(search.chunks), search.patience, (chunk, items) => {
    if search.visit_time > 0s { _ = tasks.sleep(search.visit_time) }
    visits.push((chunk, items[0]))
  }) catch e {
    error = e
  }

  Outcome { visits, error, ended_at: Clock.monotonic() - start }
}

fn Loaders.run(self, start: MonotonicTime) {
  tasks.each_index(@count, _ => coscan.run_loader(Scan, (chunk, edit items) => {
    items.push(Storage.begin_read(chunk, Clock.monotonic() - start))
    does_fail = Storage.chunks_read().size <= @first_reads_to_fail
    if @read_time > 0s { _ = tasks.sleep(@read_time) }
    if does_fail { fail ReadFailed { reason: "bad sector" } }
  }))
}

// The loaders and `meanwhile` start at time 0, once the first searches have joined.
fn run_all(searches: [Search], loaders: Loaders, meanwhile: fn(MonotonicTime)) -> List<Outcome> {
  sim.set_max_delay(0ms)
  start = Clock.monotonic() + 1ms
  tasks.cancel_when(
    () => tasks.map(searches, search => run_search(search, start)),
    () => {
      sleep_until(start)
      _ = tasks.all(() => loaders.run(start), () => meanwhile(start))
    },
  )
}

test "searches that begin after a rewrite share a new read" {
  searches = [0s, 2s, 3s].map(starts_at => Search { chunks: [0], starts_at })
  outcomes = run_all(searches, Loaders {}, start => rewrite_at(start + 1s, 0))
  expect Storage.read_times() == [0s, 2s]
  expect outcomes == [
    Outcome { visits: [(0, 1)], ended_at: 10ms },
    Outcome { visits: [(0, 2)], ended_at: 2.01s },
    Outcome { visits: [(0, 2)], ended_at: 3s },
  ]

  expect "{Scan.report()}" == "2 reads, where separate scans would make 3: 33.3% saved"
}

test "a chunk that was being kept is read ahead again at once, even after a close" {
  searches = [2s, 3s].map(visit_time => Search { chunks: [0, 1], visit_time })
  outcomes = run_all(searches, Loaders {}, start => {
    Scan.close()
    rewrite_at(start + 1s, 1)
  })

  expect Storage.chunks_read() == [0, 1, 1] and Storage.read_times()[2] == 1s
  expect outcomes == [4.01s, 6.01s].map(ended_at => Outcome { visits: [(0, 1), (1, 2)], ended_at })
  expect Scan.report() == Report { reads: 3, deliveries: 4 }
}

test "a chunk counts as being read until its outdated read ends" {
  searches = [0s, 0.8s].map(starts_at => Search { chunks: [0], starts_at })
  outcomes = run_all(searches, Loaders { count: 2, read_time: 1s }, start => {
    rewrite_at(start + 0.3s, 0)
    rewrite_at(start + 0.6s, 0)
  })

  expect Storage.read_times() == [0s, 1s]
  expect outcomes == List.filled(2, Outcome { visits: [(0, 3)], ended_at: 2s })
  expect "{Scan.report()}" == "2 reads, where separate scans would make 2: no saving"
}

test "an outdated read's failure is counted, but causes no miss and no rest"
    with Scan = coordinator(tries: each(1, 2)) {
  loaders = Loaders { read_time: 1s, first_reads_to_fail: 1 }
  outcomes = run_all([Search { chunks: [0] }], loaders, start => rewrite_at(start + 0.5s, 0))
  expect Storage.read_times() == [0s, 1s]
  expect outcomes == [Outcome { visits: [(0, 2)], ended_at: 2s }]
  expect "{Scan.report()}"
    == "2 reads, where separate scans would make 1: no saving; 1 failed read, 0 misses"
}

test "a rewrite forgets the chunk's count and its rest" with Scan = coordinator(tries: 2) {
  loaders = Loaders { first_reads_to_fail: 2 }
  outcomes = run_all([Search { chunks: [7] }], loaders, start => rewrite_at(start + 1s, 7))
  expect Storage.read_times() == [0s, 1s, 61.01s]
  expect outcomes == [Outcome { visits: [(7, 2)], ended_at: 61.02s }]
  expect Scan.report() == Report { reads: 3, deliveries: 1, failed_reads: 2 }
}

test "a rewrite of a chunk that hasn't been read costs nothing, and one outside the catalog fails" {
  outcomes = run_all([Search { chunks: [0, 1, 2], visit_time: 2s }], Loaders {}, start => {
    rewrite_at(start + 1s, 2)
    rewrite(50)
    var message = ""
    Scan.mark_rewritten(100) catch e { message = "{e}" }
    expect message == "the catalog has no chunk 100"
  })

  expect Storage.chunks_read() == [0, 1, 2] and Storage.read_times()[2] == 2.01s
  expect outcomes == [Outcome { visits: [(0, 1), (1, 1), (2, 2)], ended_at: 6.01s }]
  expect Scan.report() == Report { reads: 3, deliveries: 3 }
}

test "an outdated read's failure uses no try" with Scan = coordinator(tries: 2) {
  loaders = Loaders { first_reads_to_fail: 2 }
  outcomes = run_all([Search { chunks: [0] }], loaders, start => rewrite_at(start + 5ms, 0))
  expect Storage.read_times() == [0s, 10ms, 60.02s]
  expect outcomes == [Outcome { visits: [(0, 2)], ended_at: 60.03s }]
}

test "a rewrite doesn't count toward a close" {
  Scan.close_after(1)
  rewrite(0)
  expect Scan.mark_rewritten(100) fails :no_such_chunk(100)
  expect run_all([Search { chunks: [0] }], Loaders {}, _ => {})
    == [Outcome { visits: [(0, 2)], ended_at: 10ms }]

  rewrite(0)
}

test "a read that stops its loader is only excused by a rewrite that came while it was under way" {
  sim.allow_panics(1)
  is_under_way = each(true, false)
  outcomes = run_all([Search { chunks: [0] }], Loaders { count: 0 }, start => {
    tasks.isolated(() => coscan.run_loader(Scan, (chunk, _) => {
      if is_under_way { rewrite(chunk) }
      panic("a bug")
    })) catch _ {}

    if not is_under_way { rewrite(0) }
    Loaders {}.run(start)
  })

  expect outcomes[0]
    == if is_under_way {
      Outcome { visits: [(0, 2)], ended_at: 10ms }
    } else {
      Outcome {
        error: :unreadable(0, ReadFailed { reason: "its loader was stopped" }),
        ended_at: 0s,
      }
    }

  expect Scan.report().failed_reads == 1 and Scan.report().misses == Int(not is_under_way)
}

test "an outdated read whose loader is canceled is no failure, and a canceled task can rewrite" {
  outcomes = run_all([Search { chunks: [0] }], Loaders { count: 0 }, start => {
    tasks.limit_waits(1s, () => coscan.run_loader(Scan, (chunk, _) => {
      _ = tasks.sleep(1h)
      rewrite(chunk)
    }))

    Loaders {}.run(start)
  })

  expect outcomes == [Outcome { visits: [(0, 2)], ended_at: 1.01s }]
  expect Scan.report() == Report { reads: 2, deliveries: 1 }
}

test "a loader that's napping through the searches' turns reads a rewritten chunk at once" {
  sim.set_max_delay(0ms)
  start = Clock.monotonic() + 1ms
  tasks.cancel_when(
    () => tasks.each_index(8, index => {
      coscan.search(Scan, coscan.span(0, 22), forever, (chunk, items) => {
        if index > 0 { return }
        expect items == [if chunk == 21 { 2 } else { 1 }]
        if chunk != 20 { return }
        rewrite_at(start + 1ms, 21)
        _ = tasks.sleep(1s)
      })
    }),
    () => {
      sleep_until(start)
      Loaders { read_time: 0s }.run(start)
    },
  )

  expect Storage.chunks_read()[21..] == [21, 21] and Storage.read_times()[21..] == [0s, 1ms]
}

test "a chunk that's rewritten during every read is read until that stops, in turn with others" {
  (count, other_ends_at) = each((1, 2s), (2, 1s))
  searches = [Search { chunks: [0], patience: 0s }, Search { chunks: [1], patience: 0.1s }]
  outcomes = run_all(searches, Loaders { count, read_time: 1s }, start => {
    for second in 0..10 { rewrite_at(start + 0.5s + 1s * second, 0) }
  })

  expect outcomes[0] == Outcome { visits: [(0, 11)], ended_at: 11s }
  expect outcomes[1] == Outcome { visits: [(1, 1)], ended_at: other_ends_at }
}

test "threads that run in any order each get a version no older than the one that they wrote" {
  loaders = Loaders { read_time: each(0s, 10ms) }
  start = Clock.monotonic()
  Scan.close_after(6)
  simulate(only: [], () => cores.each(5, thread => {
    if thread >= 3 { return loaders.run(start) }
    for _ in 0..2 {
      Storage.rewrite(0)
      written = Storage.version(0)
      Scan.mark_rewritten(0)
      outcome = run_search(Search { chunks: [0, 1], patience: 15ms }, start)
      expect outcome.error is none
      expect outcome.visits.sorted() is [(0, version), (1, 1)] and version >= written
    }
  }))
}
