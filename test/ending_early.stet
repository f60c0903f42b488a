// Has dozens of scattered searches end early in each way that they can, and checks that this takes
// far less time than it took them to begin. It counts one thread's CPU time, so that a busy machine
// doesn't fail it.

import bitset { BitSet }
import coscan { ReadFailed }
import random
import tasks
import unix { Process }

locked port Scan = coscan.Coordinator<Int>

type Ending = canceled | canceled_with_latecomers | visit_fails | visit_panics | unreadable

data FoundIt {}

fn cpu_time() -> Duration { 1us * (Process.read_clock(:thread) / 1000) }

fn run_searches(requests: [BitSet], ending: Ending) {
  tasks.each_index(requests.size, index => {
    tasks.isolated(() => coscan.search(Scan, requests[index], (_, _) => {
      if ending is :visit_panics { panic("this panic is part of the test") }
      fail FoundIt {}
    })) catch _ {}
  })
}

// Returns the time at which it began to end the searches.
fn end_searches(requests: [BitSet], ending: Ending) -> Duration {
  // The searches all run until they wait, before this task does again.
  for _ in 0..10 { _ = tasks.sleep(1ms) }
  start = cpu_time()
  match ending {
    :canceled => {}

    // In a large enough catalog, a deadline passes while more searches are waiting to begin.
    :canceled_with_latecomers => tasks.limit_waits(0s, () => run_searches(requests, ending))
    :visit_fails | :visit_panics | :unreadable => coscan.run_loader(Scan, (_, _) => {
      if ending is :unreadable { fail ReadFailed { reason: "bad sector" } }
    })
  }

  start
}

fn run_batch(chunk_count: Size, search_count: Size, ending: Ending) {
  var rng = random.new(1)
  requests = List.filled_by(search_count, _ => {
    BitSet.of_words(List.filled_by(chunk_count / 64, _ => rng.next()))
  })

  start = cpu_time()
  var begun = start
  with Scan = coscan.Coordinator<Int>.new(coscan.Options { chunk_count, buffer_count: 8 }) {
    tasks.cancel_when_with(
      edit begun,
      () => run_searches(requests, ending),
      (edit time) => { time = end_searches(requests, ending) },
    )

    Scan.mark_rewritten(0)  // This has the coordinator notice any panics.
  }

  (to_begin, to_end) = (begun - start, cpu_time() - begun)
  title = "{search_count} searches in {chunk_count.with_commas()} chunks, {ending.name}"
  Console.print("{title}: {to_begin} to begin, and {to_end} to end")
  if to_end > to_begin / 3 { panic("ending early took too long") }
}

fn main() {
  run_batch(1_000_000, search_count: 48, :canceled)
  for ending in Ending.all {
    for search_count in [24, 72] { run_batch(200_000, search_count, ending) }
  }
}
