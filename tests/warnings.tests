// Shows some of the hangs and delays that README.md warns of, on the simulated clock.

import coscan { Report }
import sim
import tasks
import ./rig { FakeStorage, Outcome, Scan, Search, Storage }

with Scan = rig.coordinator(buffer_count: 8), Storage = FakeStorage.new()

// Searches one chunk, and runs an inner search for chunk 50 partway through the visit. Returns the
// inner search's outcome, and when the outer one succeeded.
fn run_nested(chunk: Size, inner_deadline: Duration?) -> (Outcome?, Duration) {
  var inner: Outcome? = none
  coscan.search(Scan, coscan.span(chunk, chunk + 1), patience: 1s, (_, _) => {
    _ = tasks.sleep(100ms)
    inner = rig.run_search(Search { chunks: [50], patience: 1s, canceled_at: inner_deadline })
  })

  (inner, rig.now())
}

test "searches inside visits wait for as long as those visits hold every buffer"
    with Scan = rig.coordinator(buffer_count: 2) {
  (first, second) = rig.run_together(
    () => tasks.all(() => run_nested(0, 5s), () => run_nested(1, none)),
    () => rig.run_loader(),
  )

  expect first.0 == Outcome { error: :canceled, ended_at: 5s } and first.1 == 5s
  expect second.0 == Outcome { visited: [50], ended_at: 5.01s } and second.1 == 5.01s
  expect Storage.chunks_read() == [0, 1, 50] and Scan.report().deliveries == 3
}

test "searches inside visits share a buffer that's left over"
    with Scan = rig.coordinator(buffer_count: 3) {
  (first, second) = rig.run_together(
    () => tasks.all(() => run_nested(0, 5s), () => run_nested(1, none)),
    () => rig.run_loader(),
  )

  expect first.0 == Outcome { visited: [50], ended_at: 0.12s } and first.1 == 0.12s
  expect second == first
  expect Storage.chunks_read() == [0, 1, 50] and Scan.report().deliveries == 4
}

test "with a read-ahead of 1, a search gets nothing else while one of its reads stalls" {
  read_ahead = each(1, 2)
  visits = with Scan = rig.coordinator(buffer_count: 8, read_ahead: read_ahead) {
    rig.run_together(
      () => rig.time_visits([0, 1, 2], patience: 1s),
      () => tasks.each_index(2, _ => rig.run_faulty_loader((chunk, _) => {
        if chunk == 0 { rig.sleep_until(3s) }
        none
      })),
    )
  }

  if read_ahead == 1 {
    expect visits == [(0, 3s), (1, 3.01s), (2, 3.02s)]
  } else {
    expect visits == [(1, 10ms), (2, 20ms), (0, 3s)]
  }
}

test "a small search in a crowd waits out its patience for each of its chunks" {
  (patience, ends_at) = each((1s, 3.05s), (15ms, 90ms))

  // Whenever one pair of these is fed, the other is starving.
  crowd = [0, 0, 200, 200].map(first => Search { chunks: coscan.span(first, first + 160).list() })
  searches = [Search { chunks: [900, 901, 902], patience }] + crowd
  expect rig.run_to_success(searches, () => rig.run_loader())[0] == ends_at
}

test "when the only loader is stopped, its chunk's miss may not come until a rewrite"
    with Scan = rig.coordinator(buffer_count: 8, tries: 3) {
  sim.allow_panics(1)
  outcomes = rig.run_all([Search { chunks: [7], patience: 1s }], () => {
    tasks.isolated(() => rig.run_faulty_loader((_, _) => panic("a bug"))) catch _ {}
    rig.sleep_until(2s)
    expect Scan.report() == Report { reads: 1 }
    rig.rewrite_at(3s, 50)
    rig.sleep_until(1h)
  })

  error = rig.unreadable(7, "its loader was stopped")
  expect outcomes == [Outcome { error, ended_at: 3s }]
  expect "{error}" == "couldn't read chunk 7: its loader was stopped"
  expect Scan.report() == Report { reads: 1, failed_reads: 1, misses: 1 }
}
