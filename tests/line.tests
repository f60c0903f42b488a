// Tests the line of searches that are past their limits, when reads fail or are thrown away, on the
// simulated clock.

import bitset { BitSet }
import coscan { Miss, ReadFailed, Report }
import random
import sim
import tasks

locked port Scan = coscan.Coordinator<Int>
shared port Reads = ReadLog { add, chunks, times }

// The chunk of each read, and when that read began.
type ReadLog { entries: List<(Size, MonotonicTime)> = [] }

fn ReadLog.add(edit self, chunk: Size, time: MonotonicTime) { @entries.push((chunk, time)) }
fn ReadLog.chunks(self) -> List<Size> { @entries.map(entry => entry.0) }
fn ReadLog.times(self) -> List<MonotonicTime> { @entries.map(entry => entry.1) }

const read_time = 100ms

fn coordinator(
  tries: coscan.TryCount = 1,
  pause: Duration = 0s,
  buffer_count: coscan.BufferCount = 8,
) -> coscan.Coordinator<Int> {
  coscan.Coordinator<Int>.new(coscan.Options { chunk_count: 200, buffer_count, tries, pause })
}

with Scan = coordinator(), Reads = ReadLog {}

data Search {
  chunks: List<Size>,
  patience: Duration = 1s,
  may_miss: Size = 0,
  starts_at: Duration = 0s,
}

fn sleep_until(time: MonotonicTime) { _ = tasks.sleep(time - Clock.monotonic()) }

// Returns when the search succeeded.
fn run_search(search: Search, start: MonotonicTime) -> Duration {
  if search.starts_at > 0s { sleep_until(start + search.starts_at) }
  var missed = List<Miss>()
  chunks = BitSet.of(search.chunks)
  coscan.search_lossy(Scan, chunks, edit missed, search.patience, search.may_miss, (_, _) => {})
  Clock.monotonic() - start
}

// `does_fail` is given a chunk, and which of its reads this is, counting from 1.
fn run_loader(does_fail: fn(Size, Int) -> Bool) {
  coscan.run_loader(Scan, (chunk, _) => {
    Reads.add(chunk, Clock.monotonic())
    number = Reads.chunks().count(other => other == chunk)
    _ = tasks.sleep(read_time)
    if does_fail(chunk, number) { fail ReadFailed { reason: "bad sector" } }
  })
}

// `meanwhile` starts at time 0, once the first searches have joined.
fn run_all(searches: [Search], meanwhile: fn(MonotonicTime)) -> List<Duration> {
  sim.set_max_delay(0ms)
  start = Clock.monotonic() + 1ms
  tasks.cancel_when(
    () => tasks.map(searches, search => run_search(search, start)),
    () => {
      sleep_until(start)
      meanwhile(start)
    },
  )
}

test "a search of a lost disk doesn't hold up a healthy one"
    with Scan = coordinator(tries: 3, pause: 2s) {
  (patience, ends_at) = each((0s, 5.2s), (1s, 6.2s))
  searches = [
    Search { chunks: coscan.span(0, 100).list(), may_miss: 100 },
    Search { chunks: [150], patience, starts_at: 5.05s },
  ]

  expect run_all(searches, _ => run_loader((chunk, _) => chunk < 100)) == [31.1s, ends_at]
  expect Scan.report() == Report { reads: 301, deliveries: 1, failed_reads: 300, misses: 100 }
}

test "searches whose reads fail take turns, and stay ahead of those that aren't past their limits"
    with Scan = coordinator(tries: 3) {
  searches = [
    Search { chunks: [0], patience: 30ms },
    Search { chunks: [1], patience: 20ms },
    Search { chunks: [2], patience: 10ms },
    Search { chunks: [3], patience: forever },
    Search { chunks: [3], patience: forever },
  ]

  ends = run_all(searches, start => {
    sleep_until(start + 1s)
    run_loader((chunk, number) => chunk < 3 and number <= 2)
  })

  expect Reads.chunks() == [2, 1, 0, 2, 1, 0, 2, 1, 0, 3]
  expect ends == [1.9s, 1.8s, 1.7s, 2s, 2s]
}

test "searches that miss a chunk go to the back together, and keep their order" {
  searches: List<Search> = [
    Search { chunks: [0, 2], patience: 10ms, may_miss: 1 },
    Search { chunks: [0, 1], patience: 20ms, may_miss: 1 },
    Search { chunks: [3], patience: 30ms },
  ]

  is_reversed = each(false, true)
  ends = run_all(if is_reversed { searches.reversed() } else { searches }, start => {
    sleep_until(start + 1s)
    run_loader((chunk, _) => chunk == 0)
  })

  expect Reads.chunks() == [0, 3, 2, 1]
  expect (if is_reversed { ends.reversed() } else { ends }) == [1.3s, 1.4s, 1.2s]
  expect Scan.report() == Report { reads: 4, deliveries: 3, failed_reads: 1, misses: 2 }
}

test "chunks that are rewritten during every read don't hold up a search for another" {
  searches = [
    Search { chunks: [0] },
    Search { chunks: [1] },
    Search { chunks: [150], starts_at: 5.05s },
  ]
  ends = run_all(searches, start => tasks.each_index(3, task => {
    if task < 2 { return run_loader((_, _) => false) }
    for step in 0..200 {
      sleep_until(start + 20ms + 50ms * step)
      for chunk in 0..2 { expect Scan.mark_rewritten(chunk) succeeds }
    }
  }))

  expect ends == [10.1s, 10.1s, 6.2s]
  expect Scan.report() == Report { reads: 202, deliveries: 3 }
}

type Ending = success | failure | rewrite | rewrite_and_failure | stop | rewrite_and_stop

// The first reads end in these ways, and the rest succeed. The loader is canceled after `lifetime`,
// and is restarted whenever that or a panic ends it.
fn run_unlucky_loader(endings: [Ending], lifetime: Duration) {
  while not tasks.is_canceled() {
    tasks.isolated(() => tasks.limit_waits(lifetime, () => coscan.run_loader(Scan, (chunk, _) => {
      ending = endings.get(Reads.chunks().size) else :success
      Reads.add(chunk, Clock.monotonic())
      _ = tasks.sleep(read_time)
      if ending is :rewrite | :rewrite_and_failure | :rewrite_and_stop {
        expect Scan.mark_rewritten(chunk) succeeds
      }

      if ending is :failure | :rewrite_and_failure { fail ReadFailed { reason: "bad sector" } }
      if ending is :stop | :rewrite_and_stop { panic("a bug in the loader") }
    }))) catch _ {}
  }
}

const disk_count = 4
const disk_size = 10

test "no search goes first twice while mine is starving and past its limit, however reads end" (
  seed: u32,
) {
  sim.allow_panics(60)
  var rng = random.new(seed)
  kinds = rng.sample(Ending.all, rng.between(1, 3))
  endings = List.filled_by(60, _ => kinds[rng.below(kinds.size)])
  lifetimes = List.filled_by(rng.between(1, 3), _ => [130ms, 250ms, forever][rng.below(3)])
  pause = [0s, 0s, 250ms][rng.below(3)]

  // Each rival's chunks are on one disk, and mine is on none of those.
  disks = List.filled_by(rng.between(1, 6), _ => rng.below(disk_count))
  rivals = disks.map(disk => Search {
    chunks: List.filled_by(rng.between(1, disk_size), _ => disk * disk_size + rng.below(disk_size)),
    patience: [0s, 20ms, 300ms, forever][rng.below(4)],
    may_miss: disk_size,
    starts_at: 50ms * rng.below(8),
  })

  mine = Search {
    chunks: [199],
    patience: 50ms * rng.below(5),
    may_miss: 1,
    starts_at: 50ms * rng.between(1, 12),
  }

  start = Clock.monotonic() + 1ms
  with Scan = coordinator(tries: [1, 3, 50][rng.below(3)], pause, [1, 2, 8][rng.below(3)]) {
    _ = run_all(rivals + [mine], _ => {
      tasks.each_index(lifetimes.size, index => run_unlucky_loader(endings, lifetimes[index]))
    })
  }

  // While mine is starving and past its limit, each read is for a search that has gone first.
  var overdue_from = start + mine.starts_at + mine.patience, reads_by_disk = [0; disk_count]
  (chunks, times) = (Reads.chunks(), Reads.times())
  my_last_read = chunks.find_last_where(chunk => chunk == 199) else panic("mine was never read")
  for index, chunk in chunks[..my_last_read] {
    if chunk == 199 {
      overdue_from = max(overdue_from, times[index] + read_time + pause)
      reads_by_disk = [0; disk_count]
    } else if times[index] > overdue_from {
      disk = chunk / disk_size
      reads_by_disk[disk] += 1
      expect reads_by_disk[disk] <= disks.count(other => other == disk)
    }
  }
}
