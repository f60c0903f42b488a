// Times the coordinator itself, with reads and searches that do next to nothing.

import bitset { BitSet }
import cores
import coscan
import random
import ../core/schedule { Schedule }

const search_count = 48
const loader_count = 2
const buffer_count = 8

locked port Scan = coscan.Coordinator<Int>

// Each search wants a range of the catalog, or if `is_scattered`, about half of it at random.
fn make_requests(chunk_count: Size, is_scattered: Bool) -> List<BitSet> {
  var rng = random.new(1)
  List.filled_by(search_count, _ => {
    if is_scattered {
      return BitSet.of_words(List.filled_by(chunk_count / 64, _ => rng.next()))
    }

    size = rng.between(chunk_count / 10, chunk_count / 2)
    first = rng.below(chunk_count - size)
    coscan.span(first, first + size)
  })
}

// Times the bookkeeping alone, on one thread. Between loads, about half of the searches ask for a
// chunk, so the set that's starving keeps changing.
fn time_schedule(title: Str, chunk_count: Size, requests: [BitSet]) {
  start = Clock.monotonic()
  var schedule = Schedule.new(chunk_count, buffer_count, read_ahead: 2), rng = random.new(2)
  for chunks in requests { _ = schedule.join(chunks, start) }

  var reads = 0, finished = 0
  while finished < requests.size {
    if schedule.start_load(start) is some(load) {
      _ = schedule.finish_load(load.buffer)
      reads += 1
    }

    coins = rng.next()
    for seat in 0..requests.size {
      if ((coins >> seat) & 1) == 0 or schedule.status(seat) is :waiting(_) | :finished { continue }
      schedule.ask(seat, start)
      if schedule.status(seat) is :finished { finished += 1 }
    }
  }

  elapsed = Clock.monotonic() - start
  Console.print("{title}: {reads} reads in {elapsed}, or {elapsed / reads} for each")
}

fn time_threads(title: Str, chunk_count: Size, requests: [BitSet]) {
  start = Clock.monotonic()
  with Scan = coscan.Coordinator<Int>.new(coscan.Options { chunk_count, buffer_count }) {
    Scan.close_after(requests.size)
    cores.each(requests.size + loader_count, thread => match requests.get(thread) {
      some(chunks) => coscan.search(Scan, chunks, (_, _) => {})
      none => coscan.run_loader(Scan, (chunk, edit items) => items.push(chunk))
    })

    elapsed = Clock.monotonic() - start
    report = Scan.report()
    Console.print("{title}: {report}, in {elapsed}, or {elapsed / report.deliveries} a delivery")
  }
}

fn main() {
  time_schedule("ranges of 1,000,000 chunks", 1_000_000, make_requests(1_000_000, false))
  time_schedule("scattered in 64,000 chunks", 64_000, make_requests(64_000, true))
  time_threads("ranges of 100,000 chunks, on threads", 100_000, make_requests(100_000, false))
}
