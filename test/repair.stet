// Runs dozens of searches on real threads, over a catalog in which every chunk is damaged. Once
// they're all resting, one thread repairs each in turn, by rewriting it several times. Give it a
// number to change the catalog's size.

import bitset { BitSet }
import cores
import coscan { ReadFailed }
import tasks
import ./common/crowd

const rewrites_per_chunk = 5

locked port Scan = coscan.Coordinator<Int>

// These count the rewrites that have been made, and that the coordinator has been told of.
locked port Stored = Counter { add_one, get }
locked port Announced = Counter { add_one, get }

type Counter { count: Int = 0 }

fn Counter.add_one(edit self) { @count += 1 }
fn Counter.get(self) -> Int { @count }

fn version_after(rewrite_count: Int, chunk: Size) -> Int {
  (rewrite_count - chunk * rewrites_per_chunk).clamp(0, rewrites_per_chunk)
}

fn read_chunk(chunk: Size, edit items: List<Int>) {
  version = version_after(Stored.get(), chunk)
  if version == 0 { fail ReadFailed { reason: "damaged" } }
  items.extend([chunk, version])
}

fn repair_all(chunk_count: Size) {
  while Scan.report().failed_reads < chunk_count {
    if tasks.sleep(10ms) is not :woke { return }
  }

  for rewrite in 0..chunk_count * rewrites_per_chunk {
    Stored.add_one()
    Scan.mark_rewritten(rewrite / rewrites_per_chunk)
    Announced.add_one()
  }
}

fn run_search(wanted: BitSet, patience: Duration) {
  var visited = BitSet.new(), announced_when_asked = Announced.get()
  coscan.search(Scan, wanted, patience, (chunk, items) => {
    if not visited.add(chunk) { panic("a chunk came twice") }
    if items.size != 2 or items[0] != chunk { panic("a chunk had the wrong contents") }
    if items[1] < version_after(announced_when_asked, chunk) { panic("a chunk was out of date") }
    announced_when_asked = Announced.get()
  })

  if visited.key() != wanted.key() { panic("the chunks weren't those that were asked for") }
}

fn main() {
  chunk_count = crowd.chosen_chunk_count()
  options = coscan.Options { chunk_count, buffer_count: 6, tries: 2, pause: forever }
  with Scan = coscan.Coordinator<Int>.new(options), Stored = Counter {}, Announced = Counter {} {
    Scan.close_after(crowd.search_count)
    cores.each(crowd.thread_count + 1, thread => {
      if thread == crowd.thread_count { return repair_all(chunk_count) }
      crowd.run_thread(Scan, thread, chunk_count, read_chunk, run_search)
    })

    report = Scan.report()
    Console.print("{report}")
    if report.failed_reads != chunk_count { panic("a damaged chunk didn't get just one try") }
  }
}
