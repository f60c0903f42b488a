# coscan
Lets concurrent searches share the chunks of a catalog that's far larger than memory, so that slow storage is read far fewer times. Each search declares the chunks that it needs, and accepts them in any order. Loaders fill a few shared buffers, and choose the chunk that the most starving searches want, unless one has waited past its limit. This is known as cooperative scanning.

## Using it
Add the package with `stet add DIR sky/coscan`, and put `may use tasks, Clock` under its entry in package.stet. This program runs ten overlapping searches and two loaders, each on its own thread:

```stet
import cores
import tasks
import sky/coscan

// A chunk is a list of any type that you like, such as bytes or decoded records.
locked port Scan = coscan.Coordinator<Int>

// This stands in for slow storage. It may fail with coscan.ReadFailed.
fn read_chunk(chunk: Size, edit items: List<Int>) {
  _ = tasks.sleep(5ms)
  for n in 0..1000 { items.push(chunk * 1000 + n) }
}

fn add_up(first_chunk: Size) {
  var total = 0
  chunks = coscan.span(first_chunk, first_chunk + 100)
  coscan.search(Scan, chunks, patience: 1s, (_, items) => total += items.sum())
  Console.print("the search from chunk {first_chunk} adds up to {total}")
}

fn main() {
  with Scan = coscan.Coordinator<Int>.new(coscan.Options { chunk_count: 200, buffer_count: 8 }) {
    Scan.close_after(10)  // The loaders return once ten searches have ended.
    cores.each(12, thread => {
      if thread < 10 { add_up(thread * 10) } else { coscan.run_loader(Scan, read_chunk) }
    })

    Console.print("{Scan.report()}")
  }
}
```

It ends with a line like `190 reads, where separate scans would make 1,000: 81.0% saved`.

| Call | What it does |
|-|-|
| `search(Scan, chunks, patience, visit)` | Calls `visit` once for each chunk in a `BitSet`. It fails if a chunk doesn't exist or can't be read, if it's canceled, if the coordinator is closed, or if `visit` fails. |
| `run_loader(Scan, read)` | Fills buffers until the coordinator is closed and its searches have ended. Run as many as your storage can serve at once. |
| `Scan.close()`, `Scan.close_after(n)` | Refuses new searches, now or after n more. |
| `Scan.report()` | Returns the reads so far, and how many separate scans would have made. |

`patience` trades reads against waiting. A fast search waits up to that long for slower ones to use the buffered chunks. After that it goes first, and may take a buffer whose chunk then has to be read again. `Options.read_ahead` is how many chunks to have ready for each busy search. NOTES.md has the exact rules.

## The demo
`stet build demo/main.stet -o tmp/demo && tmp/demo` runs 36 asteroid searches on the slow archive in simulated_archive.stet, which your programs can import too. They start at different times. As separate scans they make 6,094 reads in 6.1 s, and cooperatively they find the same matches with about 1,000 reads in 1.1 s.

## What it costs
Memory is the buffers, which searches read in place, and an index of the wanted chunks. That takes 6 bytes for each run of chunks that the same searches want, and 14 for each different set of searches in a page of 8,192 chunks. So ranges cost next to nothing, and randomly scattered chunks cost 20 bytes each, plus room to grow. Each 64 simultaneous searches after the first 64 add 8 bytes to a set.

These times are for 48 searches, on four cores with AVX-512. bench/night.stet measures the first, and bench/main.stet the rest.

| Work | Time |
|-|-|
| A night's batch, which makes 2.4 million deliveries from 260,000 reads that take no time | 4 s, in 9 MB |
| Choosing a load and handing it out, for ranges in 1,000,000 chunks | 2 µs |
| The same, if each search wants a random half of 64,000 chunks. This worst case grows with the catalog | 10 µs, or 47 µs without AVX-512 |
| Delivering a chunk to a search, with all 50 threads competing | 1.7 µs |

Most of a delivery's time goes on waking threads, and on the lock. So when visits take only microseconds, searches take turns, and each uses several chunks every time that it's woken.

## What's proved
These are proved of the scheduler in core/schedule.stet, for calls that return:
- A load never goes into a buffer that a search is using or that another load is filling, and no search is given a buffer while it's being filled.
- A load is only planned to put one search first if that search is waiting, and is past its limit.

## What's only tested
- If a starving search is past its limit and a buffer is idle, a loader that asks gets a load, of one of the chunks of the search whose limit passed first. core/schedule.stet states most of this in four `tested` claims.
- Each search gets each of its chunks exactly once, the chosen chunk is the one that the most starving searches want, and searches that start together share one read of each chunk as long as no limit passes. A referee checks every decision in random histories, the scheduler's decisions are compared with a plain one's, and the index of wanted chunks is compared with a look at every chunk.
- All that coscan.stet does around the scheduler: the buffers' contents, waking threads and taking turns, cancels, failed reads, panics and the report's counts. Those are tested with simulated tasks and threads, and a script runs 72 searches on real threads.
