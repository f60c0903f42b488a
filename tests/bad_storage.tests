// Runs searches on storage whose reads fail as a test tells them to, on the simulated clock.

import coscan { Report }
import sim
import tasks
import ./rig { FakeStorage, Outcome, Scan, Search, Storage, fails_if, misses, unreadable }

with Scan = rig.coordinator(), Storage = FakeStorage.new()

fn always_fails(_chunk: Size, _number: Int) -> Text? { "bad sector" }

fn run_with_faults(searches: [Search], fault: fn(Size, Int) -> Text?) -> List<Outcome> {
  rig.run_all(searches, () => rig.run_faulty_loader(fault))
}

test "a search never gets a chunk that it has missed, though it's later read for another" {
  outcomes = run_with_faults(
    [
      Search { chunks: [0, 1, 2], visit_time: 2s, may_miss: 1 },
      Search { chunks: [0], starts_at: 1s, may_miss: 0 },
    ],
    (chunk, number) => fails_if(chunk == 0 and number == 1),
  )

  expect Storage.chunks_read() == [0, 1, 2, 0]
  expect outcomes[0] == Outcome { visited: [1, 2], missed: misses([0]), ended_at: 4.02s }
  expect outcomes[1] == Outcome { visited: [0], ended_at: 2.03s }
  expect "{Scan.report()}"
    == "4 reads, where separate scans would make 3: no saving; 1 failed read, 1 miss"
}

test "misses are listed by number, though the error names the one too many" {
  outcomes = run_with_faults(
    [Search { chunks: [3, 5, 9], may_miss: 1 }, Search { chunks: [9], may_miss: 1 }],
    always_fails,
  )
  expect Storage.chunks_read() == [9, 3]
  expect outcomes[0] == Outcome { missed: misses([3, 9]), error: unreadable(3), ended_at: 20ms }
  expect outcomes[1] == Outcome { missed: misses([9]), ended_at: 10ms }
}

test "a search that's busy as it misses one too many misses no more" {
  outcomes = run_with_faults(
    [
      Search { chunks: [0, 1, 2], may_miss: 0, visit_time: 1s },
      Search { chunks: [0, 1, 2], may_miss: 2 },
    ],
    (chunk, _) => fails_if(chunk > 0),
  )

  expect outcomes[0]
    == Outcome { visited: [0], missed: misses([1]), error: unreadable(1), ended_at: 1.01s }
  expect outcomes[1] == Outcome { visited: [0], missed: misses([1, 2]), ended_at: 30ms }
  expect Scan.report().misses == 3
}

test "a canceled search tells what it missed, even during its last visit" {
  search = Search { chunks: [0, 1, 2], may_miss: each(0, 1), visit_time: 1h, canceled_at: 1s }
  expect run_with_faults([search], (chunk, _) => fails_if(chunk == 1))
    == [Outcome { visited: [0], missed: misses([1]), error: :canceled, ended_at: 1s }]
}

test "a canceled search tells of a stopped loader's chunk, though no other loader has run" {
  sim.allow_panics(1)
  outcomes = rig.run_all([Search { chunks: [0, 1], may_miss: 1, canceled_at: 1s }], () => {
    tasks.isolated(() => rig.run_faulty_loader((_, _) => panic("a bug"))) catch _ {}
    _ = tasks.sleep(1h)
  })

  missed = misses([0], "its loader was stopped")
  expect outcomes == [Outcome { missed, error: :canceled, ended_at: 1s }]
}

data FoundIt {}

test "a search whose visit fails tells what it missed, and one that's refused missed nothing" {
  rig.run_together(
    () => {
      var missed = misses([50])
      expect coscan.search_lossy(
        Scan,
        coscan.span(0, 2),
        edit missed,
        may_miss: 1,
        (_, _) => fail FoundIt {},
      ) fails FoundIt {}
      expect missed == misses([0])
      expect coscan.search_lossy(
        Scan,
        coscan.span(0, rig.chunk_count + 1),
        edit missed,
        (_, _) => {},
      ) fails :no_such_chunk(20_000)
      expect missed.is_empty()
    },
    () => rig.run_faulty_loader((chunk, _) => fails_if(chunk == 0)),
  )
}

test "a miss doesn't restart a wait" {
  // The first search misses chunk 0 at 10 ms, and its limit passes at 15 ms, during the next read.
  others = Search { chunks: [0, 1, 2], may_miss: 1 }
  _ = run_with_faults(
    [Search { chunks: [0, 9], may_miss: 1, patience: 15ms }, others, others],
    (chunk, _) => fails_if(chunk == 0),
  )

  expect Storage.chunks_read() == [0, 1, 9, 2]
}

test "a chunk is tried again after each pause, even after a close"
    with Scan = rig.coordinator(tries: 3, pause: 1s) {
  sim.set_max_delay(0ms)
  (outcomes, _) = tasks.all(
    () => tasks.map_index(2, _ => rig.run_search(Search { chunks: [0, 1, 2], may_miss: 0 })),
    () => {
      rig.sleep_until(0s)
      Scan.close()
      rig.run_faulty_loader((chunk, number) => fails_if(chunk == 0 and number <= 2))
      expect rig.now() == 2.03s
    },
  )

  expect Storage.chunks_read() == [0, 1, 2, 0, 0] and Storage.read_times()[3..] == [1.01s, 2.02s]
  expect outcomes == List.filled(2, Outcome { visited: [1, 2, 0], ended_at: 2.03s })
  expect "{Scan.report()}"
    == "5 reads, where separate scans would make 6: 16.6% saved; 2 failed reads, 0 misses"
}

test "each search misses as much as it allowed, for the last try's reason"
    with Scan = rig.coordinator(tries: 2, pause: each(0s, -1s, -forever)) {
  outcomes = run_with_faults(
    [2, 1, 0].map(may_miss => Search { chunks: [0, 1, 2, 3, 4], may_miss }),
    (chunk, number) => if chunk % 2 == 0 {
      none
    } else if number == 1 {
      "timeout"
    } else {
      "bad checksum"
    },
  )

  reason = "bad checksum"
  missed = misses([1, 3], reason)
  expect Storage.chunks_read() == [0, 1, 1, 2, 3, 3, 4]
  expect outcomes == [
    Outcome { visited: [0, 2, 4], missed, ended_at: 70ms },
    Outcome { visited: [0, 2], missed, error: unreadable(3, reason), ended_at: 60ms },
    Outcome { visited: [0], missed: [missed[0]], error: unreadable(1, reason), ended_at: 30ms },
  ]

  expect Scan.report() == Report { reads: 7, deliveries: 6, failed_reads: 4, misses: 5 }
}

test "a search isn't starving while its chunk rests, and goes first when the rest ends"
    with Scan = rig.coordinator(tries: 2, pause: 2s) {
  outcomes = run_with_faults(
    [Search { chunks: [0], patience: 0s }, Search { chunks: [10, 11, 12], visit_time: 3s }],
    (chunk, number) => fails_if(chunk == 0 and number == 1),
  )

  expect Storage.chunks_read() == [0, 10, 11, 0, 11, 12]
    and Storage.read_times()[2..4] == [20ms, 2.01s]
  expect outcomes[0] == Outcome { visited: [0], ended_at: 2.02s }
  expect outcomes[1] == Outcome { visited: [10, 11, 12], ended_at: 9.03s }
  expect Scan.report() == Report { reads: 6, deliveries: 4, failed_reads: 1 }
}

test "a search that begins partway restarts neither the count nor the pause"
    with Scan = rig.coordinator(tries: 3, pause: 1s) {
  outcomes = run_with_faults(
    [
      Search { chunks: [7], may_miss: 0 },
      Search { chunks: [7], starts_at: 1.5s, may_miss: 1 },
      Search { chunks: [7], starts_at: 3s, may_miss: 0 },
    ],
    always_fails,
  )

  expect Storage.read_times() == [0s, 1.01s, 2.02s, 3s, 4.01s, 5.02s]
  expect outcomes[0] == Outcome { missed: misses([7]), error: unreadable(7), ended_at: 2.03s }
  expect outcomes[1] == Outcome { missed: misses([7]), ended_at: 2.03s }
  expect outcomes[2] == Outcome { missed: misses([7]), error: unreadable(7), ended_at: 5.03s }
  expect Scan.report() == Report { reads: 6, failed_reads: 6, misses: 3 }
}

test "the count and the rest are forgotten once no search needs the chunk"
    with Scan = rig.coordinator(tries: 2, pause: 60s) {
  outcomes = run_with_faults(
    [Search { chunks: [7], may_miss: 0, canceled_at: 1s }, Search { chunks: [7], starts_at: 2s }],
    (_, number) => fails_if(number <= 2),
  )

  expect Storage.read_times() == [0s, 2s, 62.01s]
  expect outcomes[0] == Outcome { error: :canceled, ended_at: 1s }
  expect outcomes[1] == Outcome { visited: [7], ended_at: 62.02s }
  expect Scan.report() == Report { reads: 3, deliveries: 1, failed_reads: 2 }
}

test "a read that stops its loader is its chunk's last try" with Scan = rig.coordinator(tries: 3) {
  sim.allow_panics(1)
  outcomes = rig.run_all([Search { chunks: [0, 1], may_miss: 1 }], () => {
    tasks.isolated(() => rig.run_faulty_loader((_, _) => panic("a bug"))) catch _ {}
    rig.sleep_until(1s)
    rig.run_faulty_loader((_, _) => none)
  })

  missed = misses([0], "its loader was stopped")
  expect Storage.chunks_read() == [0, 1]
  expect outcomes == [Outcome { visited: [1], missed, ended_at: 1.01s }]
  expect Scan.report() == Report { reads: 2, deliveries: 1, failed_reads: 1, misses: 1 }
}

test "a read whose loader is canceled uses no try"
    with Scan = rig.coordinator(tries: 2, pause: 1s) {
  outcomes = rig.run_all([Search { chunks: [0] }], () => {
    tasks.cancel_when(() => rig.run_faulty_loader(always_fails), () => { _ = tasks.sleep(5ms) })
    _ = tasks.sleep(95ms)
    rig.run_faulty_loader((_, number) => fails_if(number == 2))
  })

  expect Storage.read_times() == [0s, 0.1s, 1.11s]
  expect outcomes == [Outcome { visited: [0], ended_at: 1.12s }]
  expect Scan.report() == Report { reads: 3, deliveries: 1, failed_reads: 1 }
}

test "a free loader reads a chunk whose rest ends while the other is busy"
    with Scan = rig.coordinator(tries: 2, pause: 1s) {
  // One loader is already asleep when the other fails on chunk 0, and goes on to stall on chunk 5.
  searches = [
    Search { chunks: [0] },
    Search { chunks: [1], visit_time: 500ms },
    Search { chunks: [5] },
  ]
  _ = rig.run_all(searches, () => {
    tasks.each_index(2, _ => rig.run_faulty_loader((chunk, number) => {
      if chunk == 0 { _ = tasks.sleep(20ms) }
      if chunk == 5 { _ = tasks.sleep(1h) }
      fails_if(chunk == 0 and number == 1)
    }))
  })

  expect Storage.chunks_read() == [0, 1, 5, 0] and Storage.read_times()[3] == 1.03s
}

test "a newcomer makes way for an overdue search only once that one's chunk has rested"
    with Scan = rig.coordinator(tries: 2, pause: 2s) {
  // From 20 ms on, chunk 10 is in one buffer, and the only loader is stalled on chunk 11.
  (starts_at, waits) = each((1s, false), (3s, true))
  outcomes = run_with_faults(
    [
      Search { chunks: [0], patience: 0s },
      Search { chunks: [10, 11] },
      Search { chunks: [10], starts_at },
    ],
    (chunk, number) => {
      if chunk == 11 { _ = tasks.sleep(5s) }
      fails_if(chunk == 0 and number == 1)
    },
  )

  expect outcomes[0].ended_at == 5.04s
  expect outcomes[2].ended_at == if waits { 5.05s } else { starts_at }
}

test "a good read forgets the count" with Scan = rig.coordinator(tries: 2) {
  // The second search's chunks push chunk 0 out of its buffer.
  outcomes = run_with_faults(
    [
      Search { chunks: [0] },
      Search { chunks: [1, 2], starts_at: 1s },
      Search { chunks: [0], starts_at: 2s },
    ],
    (chunk, number) => fails_if(chunk == 0 and number % 2 == 1),
  )

  expect Storage.chunks_read() == [0, 0, 1, 2, 0, 0] and outcomes[2].visited == [0]
}

test "the count is forgotten if the last search leaves during a try"
    with Scan = rig.coordinator(tries: 2, pause: 1s) {
  // The second try lasts from 1.01 s to 1.02 s. It only counts if a search needs it by then.
  (starts_at, third_read) = each((1015ms, 2.02s), (1025ms, 1025ms))
  outcomes = run_with_faults(
    [Search { chunks: [7], canceled_at: 1012ms }, Search { chunks: [7], starts_at }],
    (_, number) => fails_if(number <= 2),
  )

  expect Storage.read_times() == [0s, 1.01s, third_read] and outcomes[1].visited == [7]
}

test "chunks that rest forever hold up no other"
    with Scan = rig.coordinator(tries: 2, pause: forever) {
  outcomes = run_with_faults(
    [
      Search { chunks: [0, 1, 2, 3], patience: 0s, may_miss: 0, canceled_at: 1h },
      Search { chunks: [4, 5] },
    ],
    (chunk, _) => fails_if(chunk < 3),
  )

  expect Storage.chunks_read() == [0, 1, 2, 3, 4, 5]
  expect outcomes[0] == Outcome { visited: [3], error: :canceled, ended_at: 1h }
  expect outcomes[1] == Outcome { visited: [4, 5], ended_at: 60ms }
}
