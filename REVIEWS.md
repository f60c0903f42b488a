# Reviews

## 2027-01-07, at ac68717
**No bug found.** Six behaviors follow the rules, but could hurt a user, so they're listed below for the owner.

### What I tried
- README.md's first example, from a project that imports the package. It runs, and that project proves, also with items of `u8` and `Text`.
- 1,500 random storms on real threads, with 1 to 70 searches at once, 1 to 65 buffers and chunks across several pages. They mixed rewrites from two threads with failed reads, retries, deadlines, panics and memory limits. No chunk was repeated, lost, wrong or out of date, the reads and deliveries matched my own count, and nothing hung.
- Edges: an empty catalog, empty and backward spans, the end of a page, the largest `tries`, `read_ahead` and `may_miss`, huge and negative patiences, a negative pause, and a deadline in the last visit.
- The same searches with different buffers, patiences and read-aheads, and a fast search among slow strangers.
- Size: 48 or 72 searches that are equal, interleaved or scattered, in up to 1,000,000 chunks, took at most 18 s and 32 MB. The end of a billion-chunk catalog took 17 MB. Memory stayed within 14 MB through 2,400,000 rewrites, and hardly grew when a fifth of the reads of 16 MB chunks failed.

### For the owner to decide
Worst first. Times are on the simulated clock, but for the last item's. Options and patiences that aren't given are the defaults.

1. **Should a search whose chunks keep failing keep going first?** Neither a rest nor a miss restarts its wait, so its limit stays the earliest, and one loader serves nobody else while it has a chunk to try.
   - Take 8 buffers, 3 tries, a pause of 2 s, and one loader whose reads take 100 ms. A wants chunks 0 to 999, which always fail, and may miss them all. At 5 s, B asks for the healthy chunk 5000, with a patience of 0s. **B gets it at 297.5 s.** With four loaders, it gets it at 5.1 s.
   - One bad chunk is enough if there's no pause: with 1,000 tries, B waited until 100.1 s.
   - This follows from NOTES.md and the ticket on retries, though that ticket meant to keep faults from spreading. README.md said without exception that a search past its limit is soon served, and now gives this one.
2. **Should a chunk that's rewritten during every read give way?** This is NOTES.md's first open question, and it isn't limited to one loader or one buffer. Take 8 buffers and reads of 100 ms, and rewrite chunks 0 and 1 every 50 ms for a minute.
   - With two loaders, and a search for each of those chunks, a search that asks for chunk 50 at 5 s gets it at 60.3 s.
   - With four loaders, a lone search for chunks 0 to 49 gets nothing until 60.2 s, though two loaders and six buffers are free.
3. **Should a search that's past its limit get another chunk while one read stalls?** With `read_ahead: 1`, 8 buffers and three loaders, a search wants chunks 0 to 9, and the read of chunk 0 takes an hour. It gets none of the other nine for that hour.
4. **Should a rewrite excuse a stopped loader's read?** This is NOTES.md's second open question. With 3 tries, the only loader panics as it reads chunk 0. For an hour, the search waits and the report shows no failed read. Then the chunk is repaired, and at the call of `mark_rewritten(0)` the search fails with "its loader was stopped". To its user, the repair seems to have failed it.
5. **Should README.md warn that a finite patience doesn't save searches inside visits?** With 2 buffers, two searches for chunks 0 and 1 each start a search for chunk 50 in their visits. All four waited until my deadline, an hour later. The comment on `search` warns of this, but it isn't among README.md's three ways to hang.
6. **Is it fine that ending early is slow during a large outage?** With 1,000,000 chunks resting, a search of ten healthy chunks takes 3 µs if it finishes, and 16 ms if its first visit fails. That's 49 ms if it also wanted one resting chunk. README.md names the cost, but not that every other search, loader and rewrite waits for it.

## 2027-01-08, at 3873a98
**One bug found,** and two more questions for the owner. The six above are still open.

### Bug: with two coordinators copied from one new value, a panic leaves searches waiting forever
This program checks, proves and builds with no warning, in a project that imports the package. Without `copy`, the compiler refuses it, and suggests that word.

```stet
import tasks
import sky/coscan

locked port North = coscan.Coordinator<Int>
locked port South = coscan.Coordinator<Int>

fn read_chunk(chunk: Size, edit items: List<Int>) {
  _ = tasks.sleep(10ms)
  if chunk == 7 { panic("corrupt chunk") }
  items.push(chunk)
}

fn main() {
  fresh = coscan.Coordinator<Int>.new(coscan.Options { chunk_count: 100, buffer_count: 8 })
  with North = copy fresh, South = fresh {
    tasks.each_index(4, task => match task {
      0 => coscan.run_loader(South, read_chunk)
      1 | 2 => tasks.isolated(() => coscan.run_loader(North, read_chunk)) catch _ {}
      else => {
        coscan.search(North, coscan.span(7, 8), (_, _) => {}) catch e { Console.print("{e}") }
        North.close()
        South.close()
      }
    })
  }
}
```

- **The right answer** is to print `couldn't read chunk 7: its loader was stopped` after 10 ms, and exit with 0, as it does if South is made by a second call of `new`. NOTES.md says that a stopped loader's read counts as failed. North still has an idle loader and seven free buffers, and the search's patience is 1 s, so this is none of README.md's three ways to hang. Nothing says that a coordinator mustn't be copied.
- **What it did:** the search never ended. The runtime reported `deadlock: every task is waiting for another one`, and exited with 101. With a deadline of 5 s around it, a search like this waited until then.
- **A search's panic goes unnoticed too.** Give each copy one loader, with South's started first, and call `North.close_after(2)`. An isolated search for chunk 0 panics 500 ms into its visit, and another asks for chunk 50 at 100 ms. With 1 buffer, that one was canceled by my deadline at 5 s, but should succeed at 0.52 s. With 8 it succeeded, but North's loader didn't return until the deadline. Both are right with two calls of `new`.
- I only saw it when the two coordinators' loaders were tasks on one thread, and it depends on the order in which they start. With a thread for each, the stopped loader was noticed at once.

### What else I tried
No chunk was wrong, lost or repeated in any of these, and nothing hung. All ran from projects that import the package, but for the demo and the benchmarks.
- 1,298 random setups of up to 130 searches, 32 loaders and 200 buffers, as threads, as tasks on one thread and as a mix, with failing chunks and short pauses. The slowest took about 0.1 ms for each read or delivery. Also 4,000 searches at once, and 20,000 buffers.
- An HTTP server on three cores, with its loaders as background jobs and a search in each of 5,000 requests. Callers hung up, visits and reads panicked, and loaders were restarted.
- Searches under `cores.map`, `cores.with_threads`, CPU limits and nested `isolated` calls, and in a stopped unit's cleanup. Loaders that were canceled or stopped every few milliseconds, and 20,000 small batches in which searches and loaders panic.
- Items that hold Texts, Lists, Maps and Frozens, which searches kept after their visits, and items of `()`.
- Memory: 3,200,000 short searches took 8 MB, and 1,200 panics in visits of 16 MB chunks leaked none. An isolated loader ran within a limit of one chunk more than the buffers, as README.md says.
- Wasted reads: in 400 simulated batches with the default patience and read-ahead, and visits of 5 ms to a minute, the reads were never 2% more than separate scans would make.
- The demo and the benchmarks, which come close to README.md's figures, and the simulated archive.

### For the owner to decide
1. **Is it fine that canceling scattered searches takes seconds?** Take 8 buffers, two loaders whose reads take 5 ms, and 48 searches that each want a random half of the catalog, all under one deadline. With 1,000,000 chunks, the batch returned **1.4 s after its deadline**, and with 10,000,000, 13.6 s after. With ranges in 1,000,000 chunks, it was 1.5 ms. README.md only gives a cost for ending early when chunks are resting.
2. **Should the simulated archive be truer in these two ways?** Neither breaks anything that it promises.
   - A canceled read keeps its place on the drive. With one drive and reads of 100 ms, after 30 reads that were each canceled within 1 ms, the next took 3.07 s. That could mislead someone who times loaders that are restarted.
   - A right ascension can be exactly 360, as in item 883 of chunk 3718, with 2,000 detections to a chunk. That was so for 8 of the first 100,000 chunks, and is out of range for a tracker that keeps 360 bins.
