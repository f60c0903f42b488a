// Runs dozens of searches on real threads, over a catalog in which every chunk is damaged. Once
// they're all resting, one thread repairs each in turn, by rewriting it several times. Give it a
// number to change the catalog's size.

import bitset { BitSet }
import cores
import coscan { ReadFailed }
import tasks

const search_count = 72
const loader_count = 3
const rewrites_per_chunk = 5

locked port Scan = coscan.Coordinator<Int>

// These count the rewrites that have been made, and that the coordinator has been told of.
locked port Stored = Counter { add_one, get }
locked port Announced = Counter { add_one, get }

type Counter { count: Int = 0 }

fn Counter.add_one(edit self) { @count += 1 }
fn Counter.get(self) -> Int { @count }

fn version_after(rewrite_count: Int, chunk: Size) -> Int {
  (rewrite_count - chunk * rewrites_per_chunk).clamp(0, rewrites_per_chunk)
}

fn read_chunk(chunk: Size, edit items: List<Int>) {
  version = version_after(Stored.get(), chunk)
  if version == 0 { fail ReadFailed { reason: "damaged" } }
  items.extend([chunk, version])
}

fn repair_all(chunk_count: Size) {
  while Scan.report().failed_reads < chunk_count {
    if tasks.sleep(10ms) is not :woke { return }
  }

  for rewrite in 0..chunk_count * rewrites_per_chunk {
    Stored.add_one()
    Scan.mark_rewritten(rewrite / rewrites_per_chunk)
    Announced.add_one()
  }
}

// Two searches want the whole catalog, and the others want overlapping stretches of it.
fn run_search(index: Size, chunk_count: Size) {
  stretch = chunk_count / search_count
  wanted = if index < 2 {
    coscan.span(0, chunk_count)
  } else {
    coscan.span((index - 2) * stretch, index * stretch)
  }

  var visited = BitSet.new(), announced_when_asked = Announced.get()
  coscan.search(Scan, wanted, [0s, 1ms, forever][index % 3], (chunk, items) => {
    if not visited.add(chunk) { panic("a chunk came twice") }
    if items.size != 2 or items[0] != chunk { panic("a chunk had the wrong contents") }
    if items[1] < version_after(announced_when_asked, chunk) { panic("a chunk was out of date") }
    announced_when_asked = Announced.get()
  })

  if visited.key() != wanted.key() { panic("the chunks weren't those that were asked for") }
}

fn main() {
  chunk_count = if Env.args() is [size] {
    size.to_int() else panic("the size has to be a number")
  } else {
    200_000
  }

  options = coscan.Options { chunk_count, buffer_count: 6, tries: 2, pause: forever }
  with Scan = coscan.Coordinator<Int>.new(options), Stored = Counter {}, Announced = Counter {} {
    Scan.close_after(search_count)
    cores.each(search_count + 1 + loader_count, thread => {
      if thread < search_count {
        run_search(thread, chunk_count)
      } else if thread == search_count {
        repair_all(chunk_count)
      } else {
        coscan.run_loader(Scan, read_chunk)
      }
    })

    report = Scan.report()
    Console.print("{report}")
    if report.failed_reads != chunk_count { panic("a damaged chunk didn't get just one try") }
  }
}
