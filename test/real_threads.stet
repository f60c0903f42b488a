// Runs dozens of searches on real threads, with more impatience and fewer buffers than they'd like,
// and checks that each gets every one of its chunks once, with the right contents. They then run
// again, all patient, so that they and the loaders take turns.

import bitset { BitSet }
import cores
import coscan
import random
import tasks

const chunk_count = 1_000_000
const search_count = 72
const loader_count = 3
const items_per_chunk = 64

locked port Scan = coscan.Coordinator<Int>

fn read_chunk(chunk: Size, edit items: List<Int>) { items.grow_by(items_per_chunk, chunk) }

// The searches crowd around a few places in the catalog, one of which is its end.
fn run_search(index: Size, is_patient: Bool) {
  var rng = random.new(index)
  end = chunk_count / (1 + index % 3) - rng.below(2) * rng.below(1000)
  wanted = coscan.span(end - 2000, end)

  var received = BitSet.new()
  patience = if is_patient { forever } else { [0s, 1ms, forever][rng.below(3)] }
  coscan.search(Scan, wanted, patience, (chunk, items) => {
    if rng.chance(0.002) { _ = tasks.sleep(2ms) }
    if not received.add(chunk) { panic("a chunk came twice") }
    if items.size != items_per_chunk or items.any(item => item != chunk) {
      panic("a chunk had the wrong contents")
    }
  })

  if received.key() != wanted.key() { panic("the chunks weren't those that were asked for") }
}

fn run_batch(is_patient: Bool) {
  with Scan = coscan.Coordinator<Int>.new(coscan.Options { chunk_count, buffer_count: 6 }) {
    Scan.close_after(search_count)
    cores.each(search_count + loader_count, thread => {
      if thread < search_count {
        run_search(thread, is_patient)
      } else {
        coscan.run_loader(Scan, read_chunk)
      }
    })

    report = Scan.report()
    Console.print("{report}")
    if report.deliveries != search_count * 2000 { panic("the report's count is wrong") }
  }
}

fn main() {
  run_batch(is_patient: false)
  run_batch(is_patient: true)
}
