// Tests how long searches wait, and for whom, on the simulated clock.

import coscan { Report }
import random
import sim
import tasks
import ./rig { FakeStorage, Outcome, Scan, Search, Storage }

// This is one more than the buffers hold.
const three_chunks: List<Size> = [0, 1, 2]

with Scan = rig.coordinator(buffer_count: 2), Storage = FakeStorage.new()

fn is_about(time: Duration, expected: Duration) -> Bool { -100ms <= time - expected <= 100ms }

test "time spent in a search's own visit doesn't count toward its limit" {
  searches = [
    Search { chunks: three_chunks, patience: 1s, visit_time: 2s },
    Search { chunks: three_chunks, patience: forever, visit_time: 4.8s },
    Search { chunks: [2], patience: forever, starts_at: 4.5s },
  ]

  _ = rig.run_to_success(searches, () => rig.run_loader())
  expect Storage.chunks_read() == [0, 1, 2]
  expect is_about(Storage.read_times()[2], 4.8s)
  expect Scan.report() == Report { reads: 3, deliveries: 7 }
}

test "a search whose patience is forever waits for a slow one, to save a read" {
  searches = [
    Search { chunks: three_chunks, patience: forever },
    Search { chunks: three_chunks, patience: forever, visit_time: 30s },
  ]

  ends = rig.run_to_success(searches, () => rig.run_loader())
  expect Storage.chunks_read() == [0, 1, 2]
  expect is_about(Storage.read_times()[2], 30s)
  expect is_about(ends[0], 30s) and is_about(ends[1], 90s)
  expect Scan.report() == Report { reads: 3, deliveries: 6 }
}

test "a search goes first when a long patience runs out, and doesn't fail" {
  searches = [
    Search { chunks: three_chunks, patience: 20s },
    Search { chunks: three_chunks, patience: forever, visit_time: 30s },
  ]

  outcomes = rig.run_all(searches, () => rig.run_loader())
  expect outcomes.all(outcome => outcome.error is none)
  expect Storage.chunks_read() == [0, 1, 2, 1]
  expect is_about(Storage.read_times()[2], 20s)
  expect is_about(outcomes[0].ended_at, 20s)
  expect outcomes[1].visited == [0, 2, 1] and is_about(outcomes[1].ended_at, 90s)
  expect Scan.report() == Report { reads: 4, deliveries: 6 }
}

test "a search whose patience is forever waits for buffers that are kept for a stranger" {
  searches = [
    Search { chunks: three_chunks, patience: forever, visit_time: 3s },
    Search { chunks: [50], patience: forever, starts_at: 1s },
  ]

  ends = rig.run_to_success(searches, () => rig.run_loader())
  expect Storage.chunks_read() == [0, 1, 50, 2]
  expect is_about(ends[0], 9s) and is_about(ends[1], 3s)
}

test "when the last loader is canceled, a search waits for another, even after a close" {
  sim.set_max_delay(0ms)
  (outcome, _) = tasks.all(
    () => rig.run_search(Search { chunks: three_chunks, patience: 1s }),
    () => {
      rig.sleep_until(0s)
      tasks.cancel_when(() => rig.run_loader(), () => { _ = tasks.sleep(5ms) })
      Scan.close()
      _ = tasks.sleep(1h)
      rig.run_loader()
    },
  )

  expect outcome.error is none and outcome.visited == [0, 1, 2] and is_about(outcome.ended_at, 1h)
  expect Scan.report() == Report { reads: 4, deliveries: 3 }
}

test "when the last loader is stopped, the other searches wait for another, even after a close" {
  sim.allow_panics(1)
  sim.set_max_delay(0ms)
  (outcome, _, _) = tasks.all(
    () => rig.run_search(Search { chunks: [1, 2], patience: 1s }),
    () => {
      expect rig.run_search(Search { chunks: [0], patience: 1s }).error is some(:unreadable(0, _))
    },
    () => {
      rig.sleep_until(0s)
      tasks.isolated(() => coscan.run_loader(Scan, (_, _) => panic("a bug"))) catch _ {}
      Scan.close()
      _ = tasks.sleep(1h)
      rig.run_loader()
    },
  )

  expect outcome.error is none and outcome.visited == [1, 2] and is_about(outcome.ended_at, 1h)
}

test "a search that has no loader can be canceled, even after a close" {
  outcomes = rig.run_all([Search { chunks: three_chunks, patience: each(1s, forever) }], () => {
    Scan.close()
    _ = tasks.sleep(1h)
  })

  expect outcomes == [Outcome { error: :canceled, ended_at: 1h }]
}

test "an overdue search doesn't go first again while the read of one of its chunks stalls"
    with Scan = rig.coordinator(read_ahead: 1) {
  _ = rig.run_to_success([Search { chunks: [0, 1], patience: 1s }], () => {
    rig.sleep_until(2s)
    tasks.each_index(2, _ => rig.run_loader(read_time: 1h))
  })

  expect Storage.chunks_read() == [0, 1]
  expect is_about(Storage.read_times()[0], 2s) and is_about(Storage.read_times()[1], 2s + 1h)
}

test "patience applies to each wait, and not to the whole search" {
  chunks = coscan.span(0, 10).list()
  searches = [
    Search { chunks, patience: 2s },
    Search { chunks, patience: forever, visit_time: 1.5s },
  ]

  ends = rig.run_to_success(searches, () => rig.run_loader())
  expect Storage.chunks_read() == chunks
  expect is_about(ends[0], 12s)
}

// Returns a time from 20 ms to 9 years, which is as likely to be of one magnitude as another. A
// sleep of `forever` (about 31 years) never ends, so three of these have to add up to less.
fn random_time(edit rng: random.Rng) -> Duration { 20ms + 1ms * rng.below(1 << rng.below(39)) }

test "a search goes first just when its wait has outlasted its patience, on any scale" (seed: u32) {
  var rng = random.new(seed)
  (patience, visit_time) = (random_time(edit rng), random_time(edit rng))

  // One read and two visits come before the wait for chunk 2.
  limit = 10ms + 2 * visit_time + patience

  // The slow search frees a buffer either just before that limit or just after it. Shortly before
  // both, a newcomer has the coordinator look at the clock.
  margin = each(-5ms, 5ms)
  searches = [
    Search { chunks: three_chunks, patience, visit_time },
    Search { chunks: three_chunks, patience: forever, visit_time: limit + margin - 10ms },
    Search { chunks: [2], patience: forever, starts_at: limit - 10ms },
  ]

  _ = rig.run_to_success(searches, () => rig.run_loader())
  if margin < 0s {
    expect Storage.chunks_read() == [0, 1, 2] and Storage.read_times()[2] == limit + margin
  } else {
    expect Storage.chunks_read() == [0, 1, 2, 1] and limit < Storage.read_times()[2] <= limit + 1ms
  }
}

const decade = 24h * 3_653

test "waiting a decade for a loader, and another for a read, doesn't fail a search" {
  search = Search { chunks: [0], patience: each(0s, 1s, 1h, decade, forever) }
  outcomes = rig.run_all([search], () => {
    rig.sleep_until(decade)
    rig.run_loader(read_time: decade)
  })

  expect outcomes == [Outcome { visited: [0], ended_at: 2 * decade }]
}
