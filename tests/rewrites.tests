// Runs searches on storage whose chunks are rewritten as a test tells them to, on the simulated
// clock.

import cores
import coscan { Report }
import sim
import tasks
import ./rig { FakeStorage, Outcome, Scan, Search, Storage, fails_if, rewrite, rewrite_at }

with Scan = rig.coordinator(pause: 60s), Storage = FakeStorage.new()

// The loaders and the writer both start at time 0.
fn run_with_writer(searches: [Search], loaders: fn(), writer: fn()) -> List<Outcome> {
  rig.run_all(searches, () => { _ = tasks.all(loaders, writer) })
}

test "searches that begin after a rewrite share a new read" {
  searches = [0s, 2s, 3s].map(starts_at => Search { chunks: [0], starts_at })
  outcomes = run_with_writer(searches, () => rig.run_loader(), () => rewrite_at(1s, 0))
  expect Storage.read_times() == [0s, 2s]
  expect outcomes == [
    Outcome { visited: [0], ended_at: 10ms },
    Outcome { visited: [0], rewritten: [(0, 2)], ended_at: 2.01s },
    Outcome { visited: [0], rewritten: [(0, 2)], ended_at: 3s },
  ]

  expect "{Scan.report()}" == "2 reads, where separate scans would make 3: 33.3% saved"
}

test "a chunk that was being kept is read ahead again at once, even after a close" {
  searches = [2s, 3s].map(visit_time => Search { chunks: [0, 1], visit_time })
  outcomes = run_with_writer(
    searches,
    () => rig.run_loader(),
    () => {
      Scan.close()
      rewrite_at(1s, 1)
    },
  )

  expect Storage.chunks_read() == [0, 1, 1] and Storage.read_times()[2] == 1s
  expect outcomes
    == [4.01s, 6.01s].map(ended_at => Outcome { visited: [0, 1], rewritten: [(1, 2)], ended_at })
  expect Scan.report() == Report { reads: 3, deliveries: 4 }
}

test "a chunk counts as being read until its outdated read ends" {
  searches = [0s, 0.8s].map(starts_at => Search { chunks: [0], starts_at })
  outcomes = run_with_writer(
    searches,
    () => tasks.each_index(2, _ => rig.run_loader(read_time: 1s)),
    () => {
      rewrite_at(0.3s, 0)
      rewrite_at(0.6s, 0)
    },
  )

  expect Storage.read_times() == [0s, 1s]
  expect outcomes == List.filled(2, Outcome { visited: [0], rewritten: [(0, 3)], ended_at: 2s })
  expect "{Scan.report()}" == "2 reads, where separate scans would make 2: no saving"
}

test "an outdated read's failure is counted, but causes no miss and no rest"
    with Scan = rig.coordinator(tries: each(1, 2), pause: 60s) {
  outcomes = run_with_writer(
    [Search { chunks: [0] }],
    () => rig.run_faulty_loader(read_time: 1s, (_, number) => fails_if(number == 1)),
    () => rewrite_at(0.5s, 0),
  )
  expect Storage.read_times() == [0s, 1s]
  expect outcomes == [Outcome { visited: [0], rewritten: [(0, 2)], ended_at: 2s }]
  expect "{Scan.report()}"
    == "2 reads, where separate scans would make 1: no saving; 1 failed read, 0 misses"
}

test "a rewrite forgets the chunk's count and its rest"
    with Scan = rig.coordinator(tries: 2, pause: 60s) {
  outcomes = run_with_writer(
    [Search { chunks: [7] }],
    () => rig.run_faulty_loader((_, number) => fails_if(number <= 2)),
    () => rewrite_at(1s, 7),
  )
  expect Storage.read_times() == [0s, 1s, 61.01s]
  expect outcomes == [Outcome { visited: [7], rewritten: [(7, 2)], ended_at: 61.02s }]
  expect Scan.report() == Report { reads: 3, deliveries: 1, failed_reads: 2 }
}

test "a rewrite of a chunk that hasn't been read costs nothing, and one outside the catalog fails" {
  outcomes = run_with_writer(
    [Search { chunks: [0, 1, 2], visit_time: 2s }],
    () => rig.run_loader(),
    () => {
      rewrite_at(1s, 2)
      rewrite(50)
      var message = ""
      Scan.mark_rewritten(20_000) catch e { message = "{e}" }
      expect message == "the catalog has no chunk 20000"
    },
  )

  expect Storage.chunks_read() == [0, 1, 2] and Storage.read_times()[2] == 2.01s
  expect outcomes == [Outcome { visited: [0, 1, 2], rewritten: [(2, 2)], ended_at: 6.01s }]
  expect Scan.report() == Report { reads: 3, deliveries: 3 }
}

test "an outdated read's failure uses no try" with Scan = rig.coordinator(tries: 2, pause: 60s) {
  outcomes = run_with_writer(
    [Search { chunks: [0] }],
    () => rig.run_faulty_loader((_, number) => fails_if(number <= 2)),
    () => rewrite_at(5ms, 0),
  )
  expect Storage.read_times() == [0s, 10ms, 60.02s]
  expect outcomes == [Outcome { visited: [0], rewritten: [(0, 2)], ended_at: 60.03s }]
}

test "a rewrite doesn't count toward a close" {
  Scan.close_after(1)
  rewrite(0)
  expect Scan.mark_rewritten(20_000) fails :no_such_chunk(20_000)
  expect rig.run_all([Search { chunks: [0] }], () => rig.run_loader())
    == [Outcome { visited: [0], rewritten: [(0, 2)], ended_at: 10ms }]

  rewrite(0)
}

test "a read that stops its loader is only excused by a rewrite that came while it was under way" {
  sim.allow_panics(1)
  is_under_way = each(true, false)
  outcomes = rig.run_all([Search { chunks: [0] }], () => {
    tasks.isolated(() => coscan.run_loader(Scan, (chunk, _) => {
      if is_under_way { rewrite(chunk) }
      panic("a bug")
    })) catch _ {}

    if not is_under_way { rewrite(0) }
    rig.run_loader()
  })

  expect outcomes[0]
    == if is_under_way {
      Outcome { visited: [0], rewritten: [(0, 2)], ended_at: 10ms }
    } else {
      Outcome { error: rig.unreadable(0, "its loader was stopped"), ended_at: 0s }
    }

  expect Scan.report().failed_reads == 1 and Scan.report().misses == Int(not is_under_way)
}

test "an outdated read whose loader is canceled is no failure, and a canceled task can rewrite" {
  outcomes = rig.run_all([Search { chunks: [0] }], () => {
    tasks.limit_waits(1s, () => coscan.run_loader(Scan, (chunk, _) => {
      _ = tasks.sleep(1h)
      rewrite(chunk)
    }))

    rig.run_loader()
  })

  expect outcomes == [Outcome { visited: [0], rewritten: [(0, 2)], ended_at: 1.01s }]
  expect Scan.report() == Report { reads: 2, deliveries: 1 }
}

test "a loader that's napping through the searches' turns reads a rewritten chunk at once" {
  rig.run_together(
    () => tasks.each_index(8, index => {
      coscan.search(Scan, coscan.span(0, 22), forever, (chunk, items) => {
        if index > 0 { return }
        expect items == [if chunk == 21 { 2 } else { 1 }]
        if chunk != 20 { return }
        rewrite_at(1ms, 21)
        _ = tasks.sleep(1s)
      })
    }),
    () => rig.run_loader(read_time: 0s),
  )

  expect Storage.chunks_read()[21..] == [21, 21] and Storage.read_times()[21..] == [0s, 1ms]
}

test "a chunk that's rewritten during every read is read until that stops, in turn with others" {
  (count, other_ends_at) = each((1, 2s), (2, 1s))
  searches = [Search { chunks: [0], patience: 0s }, Search { chunks: [1], patience: 0.1s }]
  outcomes = run_with_writer(
    searches,
    () => tasks.each_index(count, _ => rig.run_loader(read_time: 1s)),
    () => {
      for second in 0..10 { rewrite_at(0.5s + 1s * second, 0) }
    },
  )

  expect outcomes[0] == Outcome { visited: [0], rewritten: [(0, 11)], ended_at: 11s }
  expect outcomes[1] == Outcome { visited: [1], ended_at: other_ends_at }
}

test "threads that run in any order each get a version no older than the one that they wrote" {
  read_time = each(0s, 10ms)
  Scan.close_after(6)
  simulate(only: [], () => cores.each(5, thread => {
    if thread >= 3 { return rig.run_loader(read_time) }
    for _ in 0..2 {
      Storage.rewrite(0)
      written = Storage.version(0)
      Scan.mark_rewritten(0)
      outcome = rig.run_search(Search { chunks: [0, 1], patience: 15ms })
      expect outcome.error is none and outcome.visited.sorted() == [0, 1]
      expect outcome.rewritten is [(0, version)] and version >= written
    }
  }))
}
