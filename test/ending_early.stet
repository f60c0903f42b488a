// Has dozens of scattered searches end early, and checks that this takes far less time than it took
// them to begin. It counts one thread's CPU time, so that a busy machine doesn't fail it.

import bitset { BitSet }
import coscan
import random
import tasks
import unix { Process }

const chunk_count = 1_000_000
const search_count = 48

locked port Scan = coscan.Coordinator<Int>

fn cpu_time() -> Duration { 1us * (Process.read_clock(:thread) / 1000) }

fn main() {
  var rng = random.new(1)
  requests = List.filled_by(search_count, _ => {
    BitSet.of_words(List.filled_by(chunk_count / 64, _ => rng.next()))
  })

  with Scan = coscan.Coordinator<Int>.new(coscan.Options { chunk_count, buffer_count: 8 }) {
    start = cpu_time()
    var begun = start
    tasks.cancel_when_with(
      edit begun,
      () => tasks.each_index(requests.size, index => {
        coscan.search(Scan, requests[index], (_, _) => {}) catch _ {}
      }),
      (edit time) => {
        // The other tasks all run until they wait, before this one does again.
        for _ in 0..10 { _ = tasks.sleep(1ms) }
        time = cpu_time()
      },
    )

    (beginning, ending) = (begun - start, cpu_time() - begun)
    Console.print("{beginning} to begin, and {ending} to end")
    if ending > beginning / 3 { panic("ending early took too long") }
  }
}
