// Tests the line of searches that are past their limits, when reads fail or are thrown away, on the
// simulated clock.

import bitset { BitSet }
import coscan { Miss, ReadFailed, Report }
import sim
import tasks

locked port Scan = coscan.Coordinator<Int>
shared port Reads = ReadLog { add, chunks }

type ReadLog { entries: List<Size> = [] }

fn ReadLog.add(edit self, chunk: Size) { @entries.push(chunk) }
fn ReadLog.chunks(self) -> List<Size> { @entries }

const read_time = 100ms

fn coordinator(tries: coscan.TryCount = 1, pause: Duration = 0s) -> coscan.Coordinator<Int> {
  coscan.Coordinator<Int>.new(coscan.Options { chunk_count: 200, buffer_count: 8, tries, pause })
}

with Scan = coordinator(), Reads = ReadLog {}

data Search {
  chunks: List<Size>,
  patience: Duration = 1s,
  may_miss: Size = 0,
  starts_at: Duration = 0s,
}

fn sleep_until(time: MonotonicTime) { _ = tasks.sleep(time - Clock.monotonic()) }

// Returns when the search succeeded.
fn run_search(search: Search, start: MonotonicTime) -> Duration {
  if search.starts_at > 0s { sleep_until(start + search.starts_at) }
  var missed = List<Miss>()
  chunks = BitSet.of(search.chunks)
  coscan.search_lossy(Scan, chunks, edit missed, search.patience, search.may_miss, (_, _) => {})
  Clock.monotonic() - start
}

// `does_fail` is given a chunk, and which of its reads this is, counting from 1.
fn run_loader(does_fail: fn(Size, Int) -> Bool) {
  coscan.run_loader(Scan, (chunk, _) => {
    Reads.add(chunk)
    number = Reads.chunks().count(other => other == chunk)
    _ = tasks.sleep(read_time)
    if does_fail(chunk, number) { fail ReadFailed { reason: "bad sector" } }
  })
}

// `meanwhile` starts at time 0, once the first searches have joined.
fn run_all(searches: [Search], meanwhile: fn(MonotonicTime)) -> List<Duration> {
  sim.set_max_delay(0ms)
  start = Clock.monotonic() + 1ms
  tasks.cancel_when(
    () => tasks.map(searches, search => run_search(search, start)),
    () => {
      sleep_until(start)
      meanwhile(start)
    },
  )
}

test "a search of a lost disk doesn't hold up a healthy one"
    with Scan = coordinator(tries: 3, pause: 2s) {
  (patience, ends_at) = each((0s, 5.2s), (1s, 6.2s))
  searches = [
    Search { chunks: coscan.span(0, 100).list(), may_miss: 100 },
    Search { chunks: [150], patience, starts_at: 5.05s },
  ]

  expect run_all(searches, _ => run_loader((chunk, _) => chunk < 100)) == [31.1s, ends_at]
  expect Scan.report() == Report { reads: 301, deliveries: 1, failed_reads: 300, misses: 100 }
}

test "searches whose reads fail take turns, and stay ahead of those that aren't past their limits"
    with Scan = coordinator(tries: 3) {
  searches = [
    Search { chunks: [0], patience: 30ms },
    Search { chunks: [1], patience: 20ms },
    Search { chunks: [2], patience: 10ms },
    Search { chunks: [3], patience: forever },
    Search { chunks: [3], patience: forever },
  ]

  ends = run_all(searches, start => {
    sleep_until(start + 1s)
    run_loader((chunk, number) => chunk < 3 and number <= 2)
  })

  expect Reads.chunks() == [2, 1, 0, 2, 1, 0, 2, 1, 0, 3]
  expect ends == [1.9s, 1.8s, 1.7s, 2s, 2s]
}

test "searches that miss a chunk go to the back together, and keep their order" {
  searches: List<Search> = [
    Search { chunks: [0, 2], patience: 10ms, may_miss: 1 },
    Search { chunks: [0, 1], patience: 20ms, may_miss: 1 },
    Search { chunks: [3], patience: 30ms },
  ]

  is_reversed = each(false, true)
  ends = run_all(if is_reversed { searches.reversed() } else { searches }, start => {
    sleep_until(start + 1s)
    run_loader((chunk, _) => chunk == 0)
  })

  expect Reads.chunks() == [0, 3, 2, 1]
  expect (if is_reversed { ends.reversed() } else { ends }) == [1.3s, 1.4s, 1.2s]
  expect Scan.report() == Report { reads: 4, deliveries: 3, failed_reads: 1, misses: 2 }
}

test "chunks that are rewritten during every read don't hold up a search for another" {
  searches = [
    Search { chunks: [0] },
    Search { chunks: [1] },
    Search { chunks: [150], starts_at: 5.05s },
  ]
  ends = run_all(searches, start => tasks.each_index(3, task => {
    if task < 2 { return run_loader((_, _) => false) }
    for step in 0..200 {
      sleep_until(start + 20ms + 50ms * step)
      for chunk in 0..2 { expect Scan.mark_rewritten(chunk) succeeds }
    }
  }))

  expect ends == [10.1s, 10.1s, 6.2s]
  expect Scan.report() == Report { reads: 202, deliveries: 3 }
}
