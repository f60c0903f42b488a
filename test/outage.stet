// Runs dozens of searches on real threads, over a catalog in which every other chunk is lost, so
// that a great many chunks rest at once. Give it a number to change the catalog's size.

import bitset { BitSet }
import cores
import coscan { Miss, ReadFailed }
import ./common/crowd

locked port Scan = coscan.Coordinator<Int>

fn is_lost(chunk: Size) -> Bool { chunk % 2 == 1 }

fn read_chunk(chunk: Size, edit items: List<Int>) {
  items.push(chunk)
  if is_lost(chunk) { fail ReadFailed { reason: "lost {chunk}" } }
}

fn run_search(wanted: BitSet, patience: Duration) {
  var visited = BitSet.new(), missed = List<Miss>()
  coscan.search_lossy(
    Scan,
    wanted,
    edit missed,
    patience,
    may_miss: wanted.count(),
    (chunk, items) => {
      if not visited.add(chunk) { panic("a chunk came twice") }
      if items != [chunk] { panic("a chunk had the wrong contents") }
    },
  )

  if visited.list() != wanted.list().filter(chunk => not is_lost(chunk)) {
    panic("the visits weren't of the good chunks")
  }

  if missed != wanted.list().filter(is_lost).map(chunk => Miss { chunk, reason: "lost {chunk}" }) {
    panic("the misses weren't of the lost chunks")
  }
}

fn main() {
  chunk_count = crowd.chosen_chunk_count()
  options = coscan.Options { chunk_count, buffer_count: 6, tries: 3, pause: 1s }
  with Scan = coscan.Coordinator<Int>.new(options) {
    Scan.close_after(crowd.search_count)
    cores.each(crowd.thread_count, thread => {
      crowd.run_thread(Scan, thread, chunk_count, read_chunk, run_search)
    })

    report = Scan.report()
    Console.print("{report}")
    if report.failed_reads % 3 != 0 { panic("a lost chunk didn't get just three tries") }
  }
}
