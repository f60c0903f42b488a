// Runs random crowds of searches and loaders on storage that fails and is rewritten at random. A
// witness works out from the reads and rewrites alone, by the rules in NOTES.md and README.md, what
// rests, what each search misses and which reads have to be thrown away.

import bitset { BitSet }
import cores
import coscan { Miss, Options, ReadFailed, Report, SearchError }
import random
import sim
import tasks

locked port Scan = coscan.Coordinator<Int>

shared port Witness = Books {
  join,
  visit,
  leave,
  begin_read,
  end_read,
  rewrite,
  all_versions,
  report,
}

const chunk_count = 8

type Watched { needs: Set<Size>, may_miss: Size, missed: List<Miss> = [] }

type Trouble { failures: Size, rests_until: MonotonicTime }

type Books {
  options: Options,
  is_roomy: Bool,  // There's a loader and a buffer for every chunk, so no read has cause to wait.
  searches: Map<Size, Watched> = Map(),
  troubles: Map<Size, Trouble> = Map(),
  versions: List<Int> = List.filled(chunk_count, 1),
  being_read: Map<Size, Int> = Map(),  // The version that each read began with, by chunk.
  seen: Report = Report {},
}

fn Books.report(self) -> Report { @seen }
fn Books.all_versions(self) -> List<Int> { @versions }

fn Books.rewrite(edit self, chunk: Size) {
  @versions[chunk] += 1
  @troubles.swap_remove(chunk)
}

fn Books.join(edit self, id: Size, chunks: [Size], may_miss: Size) {
  @searches[id] = Watched { needs: Set.of(chunks), may_miss }
}

fn Books.visit(edit self, id: Size, chunk: Size) {
  @searches[id].needs.swap_remove(chunk)
  @seen.deliveries += 1
}

// Returns the search's misses, in the order that they happened.
fn Books.leave(edit self, id: Size) -> List<Miss> {
  search = @searches.swap_remove(id) else panic("no such search")
  @forget_unneeded()
  search.missed
}

fn Books.forget_unneeded(edit self) {
  @troubles.retain((chunk, _) => @searches.any((_, search) => search.needs.has(chunk)))
}

fn Books.begin_read(edit self, chunk: Size, now: MonotonicTime) {
  @seen.reads += 1
  expect not @being_read.has(chunk)
  @being_read[chunk] = @versions[chunk]
  trouble = @troubles.get(chunk) else return
  expect now >= trouble.rests_until
  expect not @is_roomy or now <= trouble.rests_until + 5ms
}

// Returns the version that was read, or 0 if no search may be given it.
fn Books.end_read(edit self, chunk: Size, fault: Text?, now: MonotonicTime) -> Int {
  if fault is not none { @seen.failed_reads += 1 }
  if @being_read.swap_remove(chunk) != @versions[chunk] { return 0 }
  @end_try(chunk, fault, now)
  @versions[chunk]
}

fn Books.end_try(edit self, chunk: Size, fault: Text?, now: MonotonicTime) {
  failures = 1 + (@troubles.swap_remove(chunk)?.failures else 0)
  reason = fault else return
  if failures < @options.tries {
    @troubles[chunk] = Trouble { failures, rests_until: now + max(@options.pause, 0s) }
  } else {
    for _, edit search in @searches {
      if not search.needs.swap_remove(chunk) { continue }
      search.missed.push(Miss { chunk, reason })
      @seen.misses += 1
      if search.missed.size > search.may_miss { search.needs.clear() }
    }
  }

  @forget_unneeded()
}

fn run_search(id: Size, seed: Int) {
  var rng = random.new(seed)
  chunks = coscan.span(0, chunk_count).list().filter(_ => rng.chance(0.6))
  may_miss = [0, 1, 2, chunk_count][rng.below(4)]
  patience = [0s, 30ms, forever][rng.below(3)]
  visit_time = [0s, 0s, 7ms, 90ms][rng.below(4)]
  _ = tasks.sleep(1ms * rng.below(300))

  var visited = List<Size>(), missed = List<Miss>(), error: SearchError? = none
  tasks.limit_waits(if rng.chance(0.3) { 1ms * rng.below(200) } else { forever }, () => {
    Witness.join(id, chunks, may_miss)
    var versions_when_asked = Witness.all_versions()
    coscan.search_lossy(
      Scan,
      BitSet.of(chunks),
      edit missed,
      patience,
      may_miss,
      (chunk, items) => {
        expect items is [number, version]
          and number == chunk
          and version >= versions_when_asked[chunk]
        Witness.visit(id, chunk)
        visited.push(chunk)
        if visit_time > 0s { _ = tasks.sleep(visit_time) }
        versions_when_asked = Witness.all_versions()
      },
    )
  }) catch e {
    error = e
  }

  happened = Witness.leave(id)
  expect missed == happened.sorted_by(miss => miss.chunk)
  match error {
    none => {
      expect (visited + missed.map(miss => miss.chunk)).sorted() == chunks
        and missed.size <= may_miss
    }
    some(:unreadable(chunk, failure)) => {
      expect happened[may_miss..] == [Miss { chunk, reason: failure.reason }]
    }
    some(other) => { expect other == :canceled }
  }
}

fn run_loader(seed: Int, failure_rate: F64) {
  var rng = random.new(seed)
  coscan.run_loader(Scan, (chunk, edit items) => {
    Witness.begin_read(chunk, Clock.monotonic())
    _ = tasks.sleep(1ms * rng.between(6, 20))
    fault: Text? = if rng.chance(failure_rate) { "fault {rng.below(1000)}" } else { none }
    items.extend([chunk, Witness.end_read(chunk, fault, Clock.monotonic())])
    if fault is some(reason) { fail ReadFailed { reason } }
  })
}

fn run_rewriter(seed: Int) {
  var rng = random.new(seed)
  for _ in 0..[0, 0, 10, 100][rng.below(4)] {
    _ = tasks.sleep(1ms * rng.below(20))
    chunk = rng.below(chunk_count)
    Witness.rewrite(chunk)
    Scan.mark_rewritten(chunk)
  }
}

test "rests, misses and the report follow from the reads that really failed" (seed: u32) {
  sim.set_max_delay(0ms)
  var rng = random.new(seed)
  is_roomy = rng.chance(0.3)
  options = Options {
    chunk_count,
    buffer_count: if is_roomy { 2 * chunk_count } else { rng.between(1, 3) },
    read_ahead: if is_roomy { chunk_count } else { rng.below(3) },
    tries: rng.between(1, 4),
    pause: [-1s, 0s, 2500us, 40ms, 1s][rng.below(5)],
  }

  (search_count, failure_rate) = (rng.between(1, 8), rng.float())
  loader_count = if is_roomy { chunk_count } else { rng.between(1, 3) }
  seeds = List.filled_by(search_count + 1 + loader_count, _ => rng.below(1 << 32))
  with Scan = coscan.Coordinator<Int>.new(options), Witness = Books { options, is_roomy } {
    Scan.close_after(search_count)
    tasks.each_index(seeds.size, id => {
      if id < search_count {
        run_search(id, seeds[id])
      } else if id == search_count {
        run_rewriter(seeds[id])
      } else {
        run_loader(seeds[id], failure_rate)
      }
    })

    expect Scan.report() == Witness.report()
  }
}

test "threads that run in any order each visit their good chunks, and miss the lost one" {
  options = Options { chunk_count, buffer_count: each(1, 3), tries: 2, pause: each(0s, 25ms) }
  with Scan = coscan.Coordinator<Int>.new(options) {
    Scan.close_after(3)
    simulate(only: [], () => cores.each(5, thread => {
      if thread >= 3 {
        return coscan.run_loader(Scan, (chunk, _) => {
          _ = tasks.sleep(10ms)
          if chunk == 2 { fail ReadFailed { reason: "bad sector" } }
        })
      }

      var visited = List<Size>(), missed = List<Miss>()
      chunks = coscan.span(thread, 4)
      coscan.search_lossy(
        Scan,
        chunks,
        edit missed,
        15ms,
        may_miss: 1,
        (chunk, _) => visited.push(chunk),
      )
      expect (visited + [2]).sorted() == chunks.list()
      expect missed == [Miss { chunk: 2, reason: "bad sector" }]
    }))
  }
}
