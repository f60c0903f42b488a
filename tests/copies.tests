// Runs coordinators that were copied from one value side by side, on the simulated clock.

import coscan { Options, Report }
import random
import sim
import tasks

type Coordinator = coscan.Coordinator<Int>

locked port North = coscan.Coordinator<Int>
locked port South = coscan.Coordinator<Int>

fn read_chunk(chunk: Size, edit items: List<Int>) {
  _ = tasks.sleep(10ms)
  if chunk == 7 { panic("corrupt chunk") }
  items.push(chunk)
}

test "a loader's panic fails its chunk's search at once, in a copied coordinator" {
  sim.allow_panics(1)
  sim.set_max_delay(0ms)
  start = Clock.monotonic()
  fresh = Coordinator.new(Options { chunk_count: 200, buffer_count: 8 })
  with North = copy fresh, South = fresh {
    tasks.each_index(4, task => match task {
      0 => coscan.run_loader(South, read_chunk)
      1 | 2 => tasks.isolated(() => coscan.run_loader(North, read_chunk)) catch _ {}
      else => {
        var message = ""
        coscan.search(North, coscan.span(7, 8), (_, _) => {}) catch e { message = "{e}" }
        expect message == "couldn't read chunk 7: its loader was stopped"
        expect Clock.monotonic() - start == 10ms
        North.close()
        South.close()
      }
    })

    expect North.report() == Report { reads: 1, failed_reads: 1, misses: 1 }
    expect South.report() == Report {}
  }
}

test "a search's panic frees its seat and its buffer at once, in a copied coordinator" {
  sim.allow_panics(1)
  sim.set_max_delay(0ms)
  start = Clock.monotonic()
  (buffer_count, search_ends_at, loader_ends_at) = each((1, 520ms, 520ms), (8, 110ms, 510ms))
  fresh = Coordinator.new(Options { chunk_count: 200, buffer_count })
  with North = copy fresh, South = fresh {
    North.close_after(2)
    tasks.each_index(4, task => match task {
      0 => coscan.run_loader(South, read_chunk)
      1 => {
        coscan.run_loader(North, read_chunk)
        expect Clock.monotonic() - start == loader_ends_at
        South.close()
      }
      2 => tasks.isolated(() => coscan.search(North, coscan.span(0, 1), (_, _) => {
        _ = tasks.sleep(500ms)
        panic("a bug in the search")
      })) catch _ {}
      else => {
        _ = tasks.sleep(100ms)
        coscan.search(North, coscan.span(50, 51), (_, _) => {})
        expect Clock.monotonic() - start == search_ends_at
      }
    })
  }
}

// A search's visit of chunk 3 panics.
type Work = loader | search(Size)

data Job { work: Work, is_north: Bool, starts_at: Duration }

// Returns how and when the job ended.
fn run_job(scan: port Coordinator, job: Job) -> (Text, Duration) {
  start = Clock.monotonic()
  _ = tasks.sleep(job.starts_at)
  ending = tasks.isolated(() => tasks.limit_waits(5s, () => {
    match job.work {
      :loader => coscan.run_loader(scan, read_chunk)
      :search(first) => coscan.search(scan, coscan.span(first, first + 2), (chunk, _) => {
        _ = tasks.sleep(25ms)
        if chunk == 3 { panic("a bug in the search") }
      }) catch e {
        return "{e}"
      }
    }

    "returned"
  })) catch _ {
    "stopped"
  }

  (ending, Clock.monotonic() - start)
}

test "what happens on a coordinator doesn't depend on its copy's searches and loaders" (seed: u32) {
  sim.allow_panics(32)
  sim.set_max_delay(0ms)
  var rng = random.new(seed)
  options = Options { chunk_count: 10, buffer_count: rng.between(1, 4) }
  jobs = List.filled_by(16, _ => Job {
    work: if rng.chance(0.4) { :loader } else { :search(rng.below(9)) },
    is_north: rng.chance(0.5),
    starts_at: 20ms * rng.below(4),
  })

  alone = with North = Coordinator.new(options) {
    (tasks.map(jobs.filter(job => job.is_north), job => run_job(North, job)), North.report())
  }

  fresh = Coordinator.new(options)
  with North = copy fresh, South = fresh {
    endings = tasks.map(jobs, job => {
      if job.is_north { return some(run_job(North, job)) }
      _ = run_job(South, job)
      none
    })

    expect (endings.filter_map(ending => ending), North.report()) == alone
  }
}
