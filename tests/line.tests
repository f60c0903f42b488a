// Tests the line of searches that are past their limits, when reads fail or are thrown away, on the
// simulated clock.

import coscan { ReadFailed, Report }
import random
import sim
import tasks
import ./rig { FakeStorage, Scan, Search, Storage, fails_if }

const read_time = 100ms

with Scan = rig.coordinator(buffer_count: 8), Storage = FakeStorage.new()

test "a search of a lost disk doesn't hold up a healthy one"
    with Scan = rig.coordinator(buffer_count: 8, tries: 3, pause: 2s) {
  (patience, ends_at) = each((0s, 5.2s), (1s, 6.2s))
  searches = [
    Search { chunks: coscan.span(0, 100).list(), patience: 1s, may_miss: 100 },
    Search { chunks: [150], patience, starts_at: 5.05s },
  ]

  ends = rig.run_to_success(searches, () => {
    rig.run_faulty_loader(read_time, (chunk, _) => fails_if(chunk < 100))
  })

  expect ends == [31.1s, ends_at]
  expect Scan.report() == Report { reads: 301, deliveries: 1, failed_reads: 300, misses: 100 }
}

test "searches whose reads fail take turns, and stay ahead of those that aren't past their limits"
    with Scan = rig.coordinator(buffer_count: 8, tries: 3) {
  searches = [
    Search { chunks: [0], patience: 30ms },
    Search { chunks: [1], patience: 20ms },
    Search { chunks: [2], patience: 10ms },
    Search { chunks: [3], patience: forever },
    Search { chunks: [3], patience: forever },
  ]

  ends = rig.run_to_success(searches, () => {
    rig.sleep_until(1s)
    rig.run_faulty_loader(read_time, (chunk, number) => fails_if(chunk < 3 and number <= 2))
  })

  expect Storage.chunks_read() == [2, 1, 0, 2, 1, 0, 2, 1, 0, 3]
  expect ends == [1.9s, 1.8s, 1.7s, 2s, 2s]
}

test "searches that miss a chunk go to the back together, and keep their order" {
  searches: List<Search> = [
    Search { chunks: [0, 2], patience: 10ms, may_miss: 1 },
    Search { chunks: [0, 1], patience: 20ms, may_miss: 1 },
    Search { chunks: [3], patience: 30ms },
  ]

  is_reversed = each(false, true)
  ends = rig.run_to_success(if is_reversed { searches.reversed() } else { searches }, () => {
    rig.sleep_until(1s)
    rig.run_faulty_loader(read_time, (chunk, _) => fails_if(chunk == 0))
  })

  expect Storage.chunks_read() == [0, 3, 2, 1]
  expect (if is_reversed { ends.reversed() } else { ends }) == [1.3s, 1.4s, 1.2s]
  expect Scan.report() == Report { reads: 4, deliveries: 3, failed_reads: 1, misses: 2 }
}

test "chunks that are rewritten during every read don't hold up a search for another" {
  searches = [
    Search { chunks: [0], patience: 1s },
    Search { chunks: [1], patience: 1s },
    Search { chunks: [150], patience: 1s, starts_at: 5.05s },
  ]
  ends = rig.run_to_success(searches, () => tasks.each_index(3, task => {
    if task < 2 { return rig.run_loader(read_time) }
    for step in 0..200 {
      rig.sleep_until(20ms + 50ms * step)
      for chunk in 0..2 { expect Scan.mark_rewritten(chunk) succeeds }
    }
  }))

  expect ends == [10.1s, 10.1s, 6.2s]
  expect Scan.report() == Report { reads: 202, deliveries: 3 }
}

test "a search goes to the back when its chunk's loader is canceled" {
  searches = [Search { chunks: [0], patience: 10ms }, Search { chunks: [1], patience: 20ms }]
  ends = rig.run_to_success(searches, () => {
    rig.sleep_until(1s)
    tasks.limit_waits(5ms, () => rig.run_loader())
    rig.sleep_until(2s)
    rig.run_loader()
  })

  expect Storage.chunks_read() == [0, 1, 0] and ends == [2.02s, 2.01s]
  expect "{Scan.report()}" == "3 reads, where separate scans would make 2: no saving"
  expect Scan.report().saved_reads() == -1
}

type Ending = success | failure | rewrite | rewrite_and_failure | stop | rewrite_and_stop

// The first reads end in these ways, and the rest succeed. The loader is canceled after `lifetime`,
// and is restarted whenever that or a panic ends it.
fn run_unlucky_loader(endings: [Ending], lifetime: Duration) {
  while not tasks.is_canceled() {
    tasks.isolated(
      () => tasks.limit_waits(lifetime, () => coscan.run_loader(Scan, (chunk, edit items) => {
        ending = endings.get(Storage.chunks_read().size) else :success
        _ = rig.begin_read(chunk, edit items)
        _ = tasks.sleep(read_time)
        if ending is :rewrite | :rewrite_and_failure | :rewrite_and_stop {
          expect Scan.mark_rewritten(chunk) succeeds
        }

        if ending is :failure | :rewrite_and_failure { fail ReadFailed { reason: "bad sector" } }
        if ending is :stop | :rewrite_and_stop { panic("a bug in the loader") }
      }))
    ) catch _ {}
  }
}

const disk_count = 4
const disk_size = 10

test "no search goes first twice while mine is starving and past its limit, however reads end" (
  seed: u32,
) {
  sim.allow_panics(60)
  var rng = random.new(seed)
  kinds = rng.sample(Ending.all, rng.between(1, 3))
  endings = List.filled_by(60, _ => kinds[rng.below(kinds.size)])
  lifetimes = List.filled_by(rng.between(1, 3), _ => [130ms, 250ms, forever][rng.below(3)])
  pause = [0s, 0s, 250ms][rng.below(3)]

  // Each rival's chunks are on one disk, and mine is on none of those.
  disks = List.filled_by(rng.between(1, 6), _ => rng.below(disk_count))
  rivals = disks.map(disk => Search {
    chunks: List.filled_by(rng.between(1, disk_size), _ => disk * disk_size + rng.below(disk_size)),
    patience: [0s, 20ms, 300ms, forever][rng.below(4)],
    may_miss: disk_size,
    starts_at: 50ms * rng.below(8),
  })

  mine = Search {
    chunks: [199],
    patience: 50ms * rng.below(5),
    may_miss: 1,
    starts_at: 50ms * rng.between(1, 12),
  }

  tries = [1, 3, 50][rng.below(3)]
  with Scan = rig.coordinator(buffer_count: [1, 2, 8][rng.below(3)], tries, pause) {
    _ = rig.run_to_success(rivals + [mine], () => {
      tasks.each_index(lifetimes.size, index => run_unlucky_loader(endings, lifetimes[index]))
    })
  }

  // While mine is starving and past its limit, each read is for a search that has gone first.
  var overdue_from = mine.starts_at + mine.patience, reads_by_disk = [0; disk_count]
  (chunks, times) = (Storage.chunks_read(), Storage.read_times())
  my_last_read = chunks.find_last_where(chunk => chunk == 199) else panic("mine was never read")
  for index, chunk in chunks[..my_last_read] {
    if chunk == 199 {
      overdue_from = max(overdue_from, times[index] + read_time + pause)
      reads_by_disk = [0; disk_count]
    } else if times[index] > overdue_from {
      disk = chunk / disk_size
      reads_by_disk[disk] += 1
      expect reads_by_disk[disk] <= disks.count(other => other == disk)
    }
  }
}
