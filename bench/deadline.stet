// Cancels dozens of scattered searches at once, on real threads, and times how late they return.
// Give it a number to change the catalog's size.

import bitset { BitSet }
import cores
import coscan
import random
import tasks

const search_count = 48
const loader_count = 2
const deadline = 5s

locked port Scan = coscan.Coordinator<Int>

fn run_search(chunks: BitSet) {
  coscan.search(Scan, chunks, (_, _) => {}) catch :canceled { return }
  panic("a search wasn't canceled")
}

fn main() {
  chunk_count = if Env.args() is [size] {
    size.to_int() else panic("the size has to be a number")
  } else {
    1_000_000
  }

  var rng = random.new(1)
  requests = List.filled_by(search_count, _ => {
    BitSet.of_words(List.filled_by(chunk_count / 64, _ => rng.next()))
  })

  with Scan = coscan.Coordinator<Int>.new(coscan.Options { chunk_count, buffer_count: 8 }) {
    start = Clock.monotonic()
    cores.each(search_count + loader_count, thread => {
      tasks.limit_waits(start + deadline - Clock.monotonic(), () => match requests.get(thread) {
        some(chunks) => run_search(chunks)
        none => coscan.run_loader(Scan, (_, _) => { _ = tasks.sleep(5ms) })
      })
    })

    lateness = Clock.monotonic() - start - deadline
    Console.print("{Scan.report()}, and {lateness} late")
  }
}
