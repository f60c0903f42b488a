import cores
import random
import sim

locked port Scan = Coordinator<Int>

fn coordinator(buffer_count: BufferCount, read_ahead: Size = 2) -> Coordinator<Int> {
  Coordinator<Int>.new(Options { chunk_count: 100, buffer_count, read_ahead })
}

// Pauses halfway, so that a search would notice if it were given a chunk that's still being read.
fn read_slowly(chunk: Size, edit items: List<Int>) {
  items.push(chunk)
  if tasks.sleep(10ms) is :woke { items.push(-chunk) }
}

// Returns the chunks that a search was given, in order.
fn collect(chunks: BitSet, patience: Duration = 1h, work_time: Duration = 0s) -> List<Size> {
  var received = List<Size>()
  search(Scan, chunks, patience, (chunk, items) => {
    _ = tasks.sleep(work_time)
    expect items == [chunk, -chunk]
    received.push(chunk)
  })

  received
}

fn with_loader<R: Owned, E>(body: fn() -> R fails E) -> R fails E {
  tasks.cancel_when(body, () => run_loader(Scan, read_slowly))
}

test "threads that run in any order each get their chunks once" {
  requests = [span(0, 4), span(2, 6), BitSet.of([0, 3, 9])]
  patience = each(0s, 15ms, 1h)
  with Scan = coordinator(each(1, 3)) {
    simulate(only: [], () => cores.each(3, core => {
      if core > 0 { return run_loader(Scan, read_slowly) }
      tasks.each_index(requests.size, i => {
        expect collect(requests[i], patience, work_time: 7ms * i).sorted() == requests[i].list()
      })

      Scan.close()
    }))
  }
}

test "a search that has waited past its limit is served, though nothing else happens" {
  sim.set_max_delay(0ms)
  start = Clock.monotonic()
  with Scan = coordinator(2) {
    with_loader(
      () => tasks.all(
        () => {
          // By now the slow search is using one buffer, and its next chunk is in the other.
          _ = tasks.sleep(1s)
          expect collect(span(50, 51), patience: 3s) == [50]
          expect 4s < Clock.monotonic() - start < 4.1s
        },
        () => {
          expect collect(span(0, 3), work_time: 1m).sorted() == [0, 1, 2]
        },
      )
    )
  }
}

data FoundIt {}

test "a search that stops early gives up its buffer and its chunks" with Scan = coordinator(1) {
  with_loader(() => {
    expect search(Scan, span(0, 9), (_, _) => fail FoundIt {}) fails FoundIt {}
    expect collect(span(20, 22), patience: forever) == [20, 21]
  })
}

test "a canceled search fails, whenever that happens" with Scan = coordinator(1) {
  deadline = 1ms * each(0..30)
  with_loader(() => {
    expect tasks.limit_waits(
      deadline,
      () => collect(span(0, 9), work_time: 3ms),
    ) fails SearchError.canceled

    expect collect(span(0, 9), patience: forever).sorted() == span(0, 9).list()
  })
}

test "another loader takes over a read that was canceled" with Scan = coordinator(1) {
  sim.set_max_delay(0ms)
  _ = tasks.all(
    () => {
      expect collect(span(0, 2)) == [0, 1]
      Scan.close()
    },
    () => {
      tasks.limit_waits(5ms, () => run_loader(Scan, read_slowly))
      run_loader(Scan, read_slowly)
    },
  )
}

test "closing refuses new searches, and lets the others finish" with Scan = coordinator(2) {
  _ = tasks.all(
    () => run_loader(Scan, read_slowly),
    () => { expect collect(span(0, 9), work_time: 1s).size == 9 },
    () => {
      _ = tasks.sleep(2s)
      Scan.close()
      expect collect(span(0, 1)) fails SearchError.closed
    },
  )
}

test "a chunk outside the catalog is refused" with Scan = coordinator(1) {
  expect collect(span(98, 103)) fails SearchError.no_such_chunk(100)
}

test "a search for nothing needs no loader" with Scan = coordinator(1) {
  expect collect(span(5, 5)).is_empty()
}

test "more than 64 searches can run at once" with Scan = coordinator(3) {
  with_loader(() => tasks.each_index(150, i => {
    chunks = span(i % 50, i % 50 + 4)
    expect collect(chunks).sorted() == chunks.list()
  }))
}

fn read_with_bad_sector(chunk: Size, edit items: List<Int>) {
  read_slowly(chunk, edit items)
  if chunk == 2 { fail ReadFailed { reason: "bad sector" } }
}

test "an unreadable chunk fails just the searches that need it" with Scan = coordinator(2) {
  simulate(
    only: [],
    () => tasks.cancel_when(
      () => tasks.each_index(4, first => {
        outcome = "{collect(span(first, first + 2), work_time: 9ms * first).sorted()}" catch e {
          "{e}"
        }

        expect outcome == match first {
          1 | 2 => "couldn't read chunk 2: bad sector"
          else => "[{first}, {first + 1}]"
        }
      }),
      () => run_loader(Scan, read_with_bad_sector),
    ),
  )
}

test "a search that panics doesn't keep its buffer" with Scan = coordinator(1) {
  sim.allow_panics(1)
  simulate(
    only: [],
    () => with_loader(
      () => tasks.all(
        () => {
          _ = tasks.sleep(1s)
          expect collect(span(7, 9), patience: forever) == [7, 8]
        },
        () => {
          tasks.isolated(() => search(Scan, span(0, 3), (_, _) => {
            _ = tasks.sleep(2s)
            panic("a bug in the search")
          })) catch _ {}
        },
      )
    ),
  )
}

test "a loader that panics fails its chunk's searches, and frees its buffer"
    with Scan = coordinator(1) {
  sim.allow_panics(1)
  tasks.cancel_when(
    () => {
      expect collect(span(0, 3)) fails SearchError.unreadable(0, ReadFailed {
        reason: "its loader was stopped",
      })

      expect collect(span(0, 3)) == [0, 1, 2]
    },
    () => {
      tasks.isolated(() => run_loader(Scan, (_, _) => panic("a bug in the loader"))) catch _ {}
      run_loader(Scan, read_slowly)
    },
  )
}

test "a search that begins after a loader has panicked gets a new read" with Scan = coordinator(1) {
  sim.allow_panics(1)
  tasks.cancel_when(
    () => tasks.all(
      () => {
        expect collect(span(0, 1)) fails SearchError.unreadable(0, _)
      },
      () => {
        _ = tasks.sleep(30s)
        expect collect(span(0, 1)) == [0]
      },
    ),
    () => {
      tasks.isolated(() => run_loader(Scan, (_, _) => panic("a bug in the loader"))) catch _ {}
      _ = tasks.sleep(1m)
      run_loader(Scan, read_slowly)
    },
  )
}

test "a read that goes wrong fails just the searches that were waiting for its chunk" (seed: u32) {
  sim.allow_panics(1)
  sim.set_max_delay(0ms)
  var rng = random.new(seed)
  start = Clock.monotonic()
  (panics, goes_wrong_after) = (rng.chance(0.5), 2ms * (1 + rng.below(20)))

  // The other loader may then be idle, or busy, or not yet running.
  other_loader_delay = 1ms * (1 + rng.below(60))
  searches = List.filled_by(5, _ => (1ms + 2ms * rng.below(40), rng.below(3)))
  with Scan = coordinator(1 + rng.below(3)) {
    tasks.cancel_when(
      () => tasks.map([(0s, 0)] + searches, ((delay, first)) => {
        _ = tasks.sleep(delay)
        chunks = span(first, first + 2)
        if first == 0 and delay < goes_wrong_after {
          expect collect(chunks) fails SearchError.unreadable(0, _)
        } else {
          expect collect(chunks).sorted() == chunks.list()
        }
      }),
      () => tasks.all(
        () => {
          tasks.isolated(() => run_loader(Scan, (chunk, edit items) => {
            if Clock.monotonic() > start { return read_slowly(chunk, edit items) }
            _ = tasks.sleep(goes_wrong_after)
            if panics { panic("a bug in the loader") }
            fail ReadFailed { reason: "bad sector" }
          })) catch _ {}
        },
        () => {
          _ = tasks.sleep(other_loader_delay)
          run_loader(Scan, read_slowly)
        },
      ),
    )
  }
}

expect "{Report { reads: 1, deliveries: 3 }}"
  == "1 read, where separate scans would make 3: 66.6% saved"

expect "{Report {}}" == "0 reads, where separate scans would make 0: no saving"

expect "{Report { reads: 3, deliveries: 2 }}"
  == "3 reads, where separate scans would make 2: no saving"

expect "{Report { reads: 5, deliveries: 6, failed_reads: 2 }}"
  == "5 reads, where separate scans would make 6: 16.6% saved; 2 failed reads, 0 misses"

expect "{Report { reads: 4, deliveries: 3, failed_reads: 1, misses: 1 }}"
  == "4 reads, where separate scans would make 3: no saving; 1 failed read, 1 miss"

test "a search that has panicked misses nothing afterward" with Scan = coordinator(2) {
  sim.allow_panics(1)
  sim.set_max_delay(0ms)
  Scan.close_after(1)
  _ = tasks.all(
    () => run_loader(Scan, read_with_bad_sector),
    () => {
      // Chunk 2 is being read ahead as this visits chunk 1.
      tasks.isolated(() => search(Scan, span(1, 3), (_, _) => panic("a bug"))) catch _ {}
    },
  )

  expect Scan.report() == Report { reads: 2, deliveries: 1, failed_reads: 1 }
}

shared port Witness = Tally { count_read, count_visit, count_failure, count_miss, counts }

type Tally { seen: Report = Report {} }

fn Tally.count_read(edit self) { @seen.reads += 1 }
fn Tally.count_visit(edit self) { @seen.deliveries += 1 }
fn Tally.count_failure(edit self) { @seen.failed_reads += 1 }
fn Tally.count_miss(edit self) { @seen.misses += 1 }
fn Tally.counts(self) -> Report { @seen }

test "the report counts what really happened, even if reads fail and searches are canceled"
    with Scan = coordinator(2), Witness = Tally {} {
  simulate(
    only: [],
    () => tasks.cancel_when(
      () => tasks.each_index(4, first => tasks.limit_waits(1ms * Sim.below(90), () => {
        var missed = List<Miss>()
        search_lossy(
          Scan,
          span(first, 8),
          edit missed,
          15ms,
          (_, _) => Witness.count_visit(),
        ) catch _ {}
        for _ in missed { Witness.count_miss() }
      })),
      () => run_loader(Scan, (chunk, edit items) => {
        Witness.count_read()
        read_with_bad_sector(chunk, edit items) catch e {
          if not tasks.is_canceled() { Witness.count_failure() }
          fail e
        }
      }),
    ),
  )

  expect Scan.report() == Witness.counts()
}

test "a late search shares the rest of a scan, and then fetches what it missed"
    with Scan = coordinator(2) {
  sim.set_max_delay(0ms)
  with_loader(
    () => tasks.all(
      () => { expect collect(span(0, 10)) == span(0, 10).list() },
      () => {
        _ = tasks.sleep(45ms)
        expect collect(span(0, 10)) == [3, 4, 5, 6, 7, 8, 9, 0, 1, 2]
      },
    )
  )

  expect Scan.report() == Report { reads: 13, deliveries: 20 }
}

test "a batch's loaders return after its last search, even if that one is refused"
    with Scan = coordinator(3) {
  Scan.close_after(3)
  simulate(only: [], () => cores.each(5, thread => match thread {
    0 | 1 => run_loader(Scan, read_slowly)
    2 | 3 => {
      expect collect(span(thread, 5)).sorted() == span(thread, 5).list()
    }
    else => {
      _ = tasks.sleep(1m)
      expect collect(span(99, 101)) fails SearchError.no_such_chunk(100)
    }
  }))

  Scan.close_after(1)
  expect collect(span(0, 1)) fails SearchError.closed
}

test "a search that's canceled before it begins counts toward a close, and can still be refused"
    with Scan = coordinator(1) {
  Scan.close_after(2)
  _ = tasks.all(
    () => run_loader(Scan, read_slowly),
    () => tasks.limit_waits(1s, () => {
      _ = tasks.sleep(1h)
      expect collect(span(99, 101)) fails SearchError.no_such_chunk(100)
      expect collect(span(0, 9)) fails SearchError.canceled
      expect collect(span(0, 9)) fails SearchError.closed
    }),
  )

  expect Scan.report() == Report {}
}

test "a batch with no searches ends at once" with Scan = coordinator(1) {
  Scan.close_after(0)
  run_loader(Scan, read_slowly)
  expect Scan.report() == Report {}
}

test "a failure ends all of a batch's threads" with Scan = coordinator(2) {
  Scan.close_after(2)
  expect cores.each(3, thread => {
    if thread == 2 { return run_loader(Scan, read_with_bad_sector) }
    _ = collect(span(thread * 3, 90))
  }) fails SearchError.unreadable(2, _)
}

test "a stream of searches for a popular chunk can't shut out an overdue one"
    with Scan = coordinator(1) {
  sim.set_max_delay(0ms)
  start = Clock.monotonic()
  with_loader(
    () => tasks.all(
      () => {
        _ = tasks.sleep(500ms)
        expect collect(span(9, 10), patience: 2s) == [9]
        expect Clock.monotonic() - start < 5s
      },
      // Each of these arrives while the one before is still using the only buffer.
      () => tasks.each_index(30, i => {
        _ = tasks.sleep(1s * i)
        expect collect(span(0, 1), work_time: 1.5s) == [0]
      }),
    )
  )
}

test "a search that's repeated without a pause can't shut out an overdue one"
    with Scan = coordinator(1) {
  sim.set_max_delay(0ms)
  start = Clock.monotonic()
  with_loader(
    () => tasks.all(
      () => {
        _ = tasks.sleep(500ms)
        expect collect(span(9, 10), patience: 2s) == [9]
        expect Clock.monotonic() - start < 3.1s
      },
      // Each of these arrives just as the only buffer is given up, before the loader has woken.
      () => for _ in 0..30 { expect collect(span(0, 1), work_time: 1s) == [0] },
    )
  )
}

test "searches whose patience is negative can't shut out an overdue one"
    with Scan = coordinator(8) {
  sim.set_max_delay(0ms)
  start = Clock.monotonic()
  with_loader(
    () => tasks.all(
      () => {
        _ = tasks.sleep(100ms)
        expect collect(span(99, 100), patience: 50ms) == [99]
        expect Clock.monotonic() - start < 200ms
      },
      // This is what's left of the time until a deadline that has been missed.
      () => tasks.each_index(2, i => {
        expect collect(span(40 * i, 40 * i + 40), patience: 0s - 1m).size == 40
      }),
    )
  )
}

// Searches a few of the first chunks again and again, until it's canceled.
fn keep_searching(seed: Int) {
  var rng = random.new(seed)
  first = rng.below(4)
  chunks = span(first, first + 1 + rng.below(2))
  patience = [-forever, -1m, 0s, 30ms, forever][rng.below(5)]
  work_time = 1ms * (1 + rng.below(20))
  pause = [0s, 0s, 3ms][rng.below(3)]
  loop {
    search(Scan, chunks, patience, (_, _) => { _ = tasks.sleep(work_time) }) catch :canceled {
      return
    }

    if pause > 0s { _ = tasks.sleep(pause) }
  }
}

test "an overdue search is soon served, whatever other searches keep coming" (seed: u32) {
  sim.set_max_delay(0ms)
  var rng = random.new(seed)
  rivals = List.filled_by(1 + rng.below(6), _ => rng.below(1 << 32))
  patience = 1ms * rng.below(50)

  // After its limit, each rival may still have one read, and two visits, ahead of its own read.
  longest_wait = patience + 1ms + (10ms + 2 * 20ms) * rivals.size + 10ms
  with Scan = coordinator(1 + rng.below(4), read_ahead: rng.below(3)) {
    with_loader(
      () => tasks.cancel_when(
        () => {
          _ = tasks.sleep(200ms)
          expect tasks.limit_waits(longest_wait + 1ms, () => collect(span(9, 10), patience)) == [9]
        },
        () => tasks.each_index(rivals.size, index => keep_searching(rivals[index])),
      )
    )
  }
}

expect "{SearchError.no_such_chunk(7)}" == "the catalog has no chunk 7"
expect "{SearchError.closed}" == "the coordinator is closed to new searches"
expect "{SearchError.canceled}" == "the search was canceled, or passed its deadline"

// With this reader, and no work in their visits, searches are quick enough to take turns.
fn read_at_once(chunk: Size, edit items: List<Int>) { items.extend([chunk, -chunk]) }

test "quick searches that take turns each get their chunks once, in any order of threads" {
  with Scan = coordinator(each(1, 4)) {
    Scan.close_after(12)
    simulate(only: [], () => cores.each(3, core => {
      if core > 0 { return run_loader(Scan, read_at_once) }
      sim.set_max_delay(0ms)
      tasks.each_index(12, index => {
        chunks = span(index % 7, 9)
        expect collect(chunks, patience: forever).sorted() == chunks.list()
      })
    }))
  }
}

test "quick searches that stall or give up in their turns hold the others up for only a moment"
    with Scan = coordinator(40) {
  sim.set_max_delay(0ms)
  gives_up = each(false, true)
  start = Clock.monotonic()
  tasks.cancel_when(
    () => tasks.each_index(24, index => {
      var received = List<Size>()
      search(Scan, span(0, 30), patience: forever, (chunk, _) => {
        received.push(chunk)
        if index >= 8 or received.size != 10 { return }
        if gives_up { fail FoundIt {} }
        _ = tasks.sleep(1h)
      }) catch FoundIt {} {
        return
      }

      expect received.sorted() == span(0, 30).list()
      expect index < 8 or Clock.monotonic() - start < 3 * longest_nap
    }),
    () => run_loader(Scan, read_at_once),
  )
}

test "a quick loader that stalls holds up no search that has its chunk, and no other loader"
    with Scan = coordinator(8) {
  sim.set_max_delay(0ms)
  stalls_at = each(20..26)
  start = Clock.monotonic()
  tasks.cancel_when(
    () => tasks.each_index(12, _ => {
      var received = List<Size>()
      search(Scan, span(0, 60), patience: forever, (chunk, _) => {
        received.push(chunk)
        expect chunk == stalls_at or Clock.monotonic() - start < 3 * longest_nap
      })

      expect received.sorted() == span(0, 60).list()
    }),
    () => tasks.each_index(2, _ => run_loader(Scan, (chunk, edit items) => {
      if chunk == stalls_at { _ = tasks.sleep(1h) }
      read_at_once(chunk, edit items)
    })),
  )
}

// The longest that a chunk's read has begun after a search asked for it, and that a visit has begun
// after its chunk was read and asked for.
data Delays { before_read: Duration = 0s, after_read: Duration = 0s }

// Stamps each chunk with the time of its read, in microseconds since `start`.
fn run_stamping_loader(start: MonotonicTime, read_time: Duration) {
  run_loader(Scan, (_, edit items) => {
    if read_time > 0s { _ = tasks.sleep(read_time) }
    items.push((Clock.monotonic() - start).micros())
  })
}

// Runs a search whose visits are quick, apart from the one that stalls.
fn time_search(
  start: MonotonicTime,
  chunks: BitSet,
  patience: Duration,
  stalls_at: Size?,
  stall: Duration,
) -> Delays {
  var delays = Delays {}, asked_at = Clock.monotonic(), visits = 0
  search(Scan, chunks, patience, (_, items) => {
    read_at = start + 1us * items[0]
    delays.before_read = max(delays.before_read, read_at - asked_at)
    delays.after_read = max(delays.after_read, Clock.monotonic() - max(read_at, asked_at))
    visits += 1
    if visits == stalls_at { _ = tasks.sleep(stall) }
    asked_at = Clock.monotonic()
  })

  expect visits == chunks.count()
  delays
}

// Eight of 24 searches stall in their turns, and the last one has its own patience and chunks.
// There's a buffer for every chunk, so nothing but a late wake can hold a read up.
fn time_crowd(read_time: Duration, stall: Duration, last_patience: Duration) -> List<Delays> {
  sim.set_max_delay(0ms)
  start = Clock.monotonic()
  with Scan = coordinator(100) {
    tasks.cancel_when(
      () => tasks.map(List.filled_by(24, index => index), index => match index {
        0..=7 => time_search(start, span(0, 60), forever, stalls_at: 10 + 5 * index, stall)
        23 => time_search(start, span(0, 100), last_patience, stalls_at: none, stall)
        else => time_search(start, span(0, 60), forever, stalls_at: none, stall)
      }),
      () => run_stamping_loader(start, read_time),
    )
  }
}

test "a stalled turn makes no search's wake more than 5 ms late" {
  delays =
    time_crowd(read_time: each(0s, 700us, 3ms), stall: each(2ms, 6ms, 1h), last_patience: forever)
  latest = delays.map(search => search.after_read).max() else 0s
  expect 0s < latest <= 5ms
}

test "a stalled turn makes no loader's wake more than 5 ms late" {
  delays = time_crowd(read_time: 0s, stall: each(2ms, 6ms, 1h), last_patience: forever)
  latest = delays.map(search => search.before_read).max() else 0s
  expect 0s < latest <= 5ms
}

test "an impatient search is woken at once, and so are the loaders when its limit passes" {
  patience = each(0s, 2ms, 5ms)
  impatient = time_crowd(read_time: 0s, stall: each(6ms, 1h), last_patience: patience)[23]
  expect impatient.after_read == 0s

  // It looks again 1 µs after its limit, and the runtime rounds that wait up to a millisecond.
  expect impatient.before_read <= patience + 1ms
}

// A nap or a limit would hide a lost wake, so these tests look at the time.

test "taking turns loses no time if nobody stalls, even if searches give up in their turns"
    with Scan = coordinator(each(4, 40)) {
  sim.set_max_delay(0ms)
  quitter_count = each(0, 12)
  start = Clock.monotonic()
  tasks.cancel_when(
    () => tasks.each_index(36, index => {
      // It's short, since the simulator's clock moves on by itself after thousands of waits.
      search(Scan, span(0, 40), patience: forever, (chunk, _) => {
        if index < quitter_count and chunk == 20 + index { fail FoundIt {} }
      }) catch FoundIt {} {}

      expect Clock.monotonic() == start
    }),
    () => run_loader(Scan, read_at_once),
  )
}

test "a stalled turn holds up its lane once, and not for every chunk" with Scan = coordinator(100) {
  sim.set_max_delay(0ms)
  start = Clock.monotonic()
  tasks.cancel_when(
    () => tasks.each_index(24, index => search(Scan, span(0, 60), forever, (chunk, items) => {
      if index == 0 and chunk == 10 { _ = tasks.sleep(1h) }
      expect index == 0 or chunk < 20 or Clock.monotonic() == start + 1us * items[0]
    })),
    () => run_stamping_loader(start, read_time: 1ms),
  )
}

test "a stalled turn holds up the loaders once, and not for every chunk"
    with Scan = coordinator(4) {
  sim.set_max_delay(0ms)
  start = Clock.monotonic()
  tasks.cancel_when(
    () => tasks.each_index(8, index => {
      search(Scan, span(0, if index == 0 { 20 } else { 100 }), forever, (chunk, _) => {
        if index == 0 and chunk == 19 { _ = tasks.sleep(1h) }
      })

      expect index == 0 or Clock.monotonic() - start <= 5ms
    }),
    () => run_loader(Scan, read_at_once),
  )
}

test "a search hears at once that its chunk can't be read" with Scan = coordinator(1) {
  sim.set_max_delay(0ms)
  start = Clock.monotonic()
  tasks.cancel_when(
    () => {
      expect collect(span(2, 3)) fails SearchError.unreadable(2, _)
    },
    () => run_loader(Scan, read_with_bad_sector),
  )

  expect Clock.monotonic() - start == 10ms
}

test "a read that makes two more worthwhile wakes a second loader"
    with Scan = coordinator(3, read_ahead: 1) {
  sim.set_max_delay(0ms)
  _ = tasks.cancel_when(
    () => tasks.all(
      () => collect(BitSet.of([0, 1]), work_time: 1s),
      () => collect(BitSet.of([0, 2]), work_time: 1s),
      () => {
        _ = tasks.sleep(15ms)
        expect Scan.report().reads == 3
      },
    ),
    () => tasks.each_index(2, _ => run_loader(Scan, read_slowly)),
  )
}

test "a loader that's stopped before it has woken a search doesn't leave it asleep"
    with Scan = coordinator(1) {
  sim.allow_panics(1)
  tasks.cancel_when(
    () => { expect collect(span(7, 8), patience: forever) == [7] },
    () => {
      _ = tasks.sleep(1s)
      tasks.isolated(() => {
        id = Scan.add_loader()
        _ = Scan.start_load(id, false)
        loaded = Loaded<Int>.read(7, [], read_at_once)
        _ = Scan.finish_and_start_load(id, false, Frozen.of(loaded))
        panic("it was stopped with the search's key in hand")
      }) catch _ {}

      run_loader(Scan, read_slowly)
    },
  )
}

test "a loader that's canceled as a search panics leaves the cleaning up to another"
    with Scan = coordinator(1) {
  sim.allow_panics(1)
  sim.set_max_delay(0ms)
  start = Clock.monotonic()
  tasks.cancel_when(
    () => {
      _ = tasks.sleep(1s)
      expect collect(span(7, 8)) == [7]
      expect Clock.monotonic() - start < 3s
    },
    () => tasks.all(
      () => tasks.cancel_when(
        () => {
          tasks.isolated(() => search(Scan, span(0, 1), (_, _) => {
            _ = tasks.sleep(2s)
            panic("a bug in the search")
          })) catch _ {}
        },
        () => run_loader(Scan, read_slowly),
      ),
      () => run_loader(Scan, read_slowly),
    ),
  )
}

test "a waiting search keeps a chunk that's rewritten after its read ends, and before it wakes"
    with Scan = coordinator(1) {
  _ = tasks.all(
    () => { expect collect(span(7, 8), patience: forever) == [7] },
    () => {
      _ = tasks.sleep(1s)
      id = Scan.add_loader()
      _ = Scan.start_load(id, false)
      loaded = Loaded<Int>.read(7, [], read_at_once)
      step = Scan.finish_and_start_load(id, false, Frozen.of(loaded))
      Scan.mark_rewritten(7)
      for key in step.wakes { key.wake_all() }
      Scan.remove_loader(id)
    },
  )

  expect Scan.report() == Report { reads: 1, deliveries: 1 }
}
