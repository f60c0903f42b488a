// Times a night's batch of searches on the simulated archive. Reads take no time, so that sleeping
// doesn't hide the package's own costs.

import bitset { BitSet }
import cores
import coscan
import random
import tasks
import ../simulated_archive { Archive, Detection }

const chunk_count = 200_000
const range_count = 36
const patch_count = 12
const search_count = range_count + patch_count
const loader_count = 2

locked port Storage = Archive
locked port Scan = coscan.Coordinator<Detection>
locked port Bright = Total { add, get }

type Total { count: Int = 0 }

fn Total.add(edit self, count: Int) { @count += count }
fn Total.get(self) -> Int { @count }

// One range of between a tenth and a half of the catalog.
fn range(edit rng: random.Rng) -> BitSet {
  size = rng.between(chunk_count / 10, chunk_count / 2)
  first = rng.below(chunk_count - size)
  coscan.span(first, first + size)
}

// A patch of sky, night after night: a run of 20 chunks at a random place in every 200.
fn patch(edit rng: random.Rng) -> BitSet {
  var chunks = BitSet.new()
  for night in 0..chunk_count by 200 {
    first = night + rng.between(0, 180)
    _ = chunks.add_range(first, first + 20)
  }

  chunks
}

fn run_search(index: Size) {
  var rng = random.new(index), bright = 0
  _ = tasks.sleep(1ms * rng.below(1000))
  chunks = if index < range_count { range(edit rng) } else { patch(edit rng) }
  coscan.search(Scan, chunks, (_, detections) => {
    bright += detections.count(seen => seen.magnitude < 15.0)
  })

  Bright.add(bright)
}

fn read_chunk(chunk: Size, edit detections: List<Detection>) {
  simulated_archive.read_chunk(Storage, chunk, edit detections)
}

fn main() {
  start = Clock.monotonic()
  options = simulated_archive.Options { detections_per_chunk: 256, read_time: 0s, drive_count: 2 }
  coordinator = coscan.Coordinator<Detection>.new(coscan.Options { chunk_count, buffer_count: 16 })
  with Storage = Archive.new(options), Scan = coordinator, Bright = Total {} {
    Scan.close_after(search_count)
    cores.each(search_count + loader_count, thread => {
      if thread < search_count { run_search(thread) } else { coscan.run_loader(Scan, read_chunk) }
    })

    // The reads and the time vary from run to run, so they're kept apart from the answer.
    Console.print("{Bright.get().with_commas()} bright detections")
    Log.line("{Scan.report()}, in {Clock.monotonic() - start}")
  }
}
