// Runs dozens of searches on real threads, over a catalog in which every other chunk is lost, so
// that a great many chunks rest at once. Give it a number to change the catalog's size.

import bitset { BitSet }
import cores
import coscan { Miss, ReadFailed }

const search_count = 72
const loader_count = 3

locked port Scan = coscan.Coordinator<Int>

fn is_lost(chunk: Size) -> Bool { chunk % 2 == 1 }

fn read_chunk(chunk: Size, edit items: List<Int>) {
  items.push(chunk)
  if is_lost(chunk) { fail ReadFailed { reason: "lost {chunk}" } }
}

// Two searches want the whole catalog, and the others want overlapping stretches of it.
fn run_search(index: Size, chunk_count: Size) {
  stretch = chunk_count / search_count
  wanted = if index < 2 {
    coscan.span(0, chunk_count)
  } else {
    coscan.span((index - 2) * stretch, index * stretch)
  }

  var visited = BitSet.new(), missed = List<Miss>()
  patience = [0s, 1ms, forever][index % 3]
  coscan.search_lossy(
    Scan,
    wanted,
    edit missed,
    patience,
    may_miss: chunk_count,
    (chunk, items) => {
      if not visited.add(chunk) { panic("a chunk came twice") }
      if items != [chunk] { panic("a chunk had the wrong contents") }
    },
  )

  if visited.list() != wanted.list().filter(chunk => not is_lost(chunk)) {
    panic("the visits weren't of the good chunks")
  }

  if missed != wanted.list().filter(is_lost).map(chunk => Miss { chunk, reason: "lost {chunk}" }) {
    panic("the misses weren't of the lost chunks")
  }
}

fn main() {
  chunk_count = if Env.args() is [size] {
    size.to_int() else panic("the size has to be a number")
  } else {
    200_000
  }

  options = coscan.Options { chunk_count, buffer_count: 6, tries: 3, pause: 1s }
  with Scan = coscan.Coordinator<Int>.new(options) {
    Scan.close_after(search_count)
    cores.each(search_count + loader_count, thread => {
      if thread < search_count {
        run_search(thread, chunk_count)
      } else {
        coscan.run_loader(Scan, read_chunk)
      }
    })

    report = Scan.report()
    Console.print("{report}")
    if report.failed_reads % 3 != 0 { panic("a lost chunk didn't get just three tries") }
  }
}
