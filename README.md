# coscan
This package lets concurrent searches share the chunks of a catalog that's far larger than memory, so that slow storage is read far fewer times. It suits work such as dozens of asteroid searches over overlapping parts of one archive.

Each *search* declares the chunks that it needs, and accepts them in any order. *Loaders* read chunks into a few shared buffers, where the searches *visit* them. A search that's waiting with nothing on its way is *starving*. A loader reads the chunk that the most starving searches want, unless one has waited too long, in which case that one goes first. This is known as cooperative scanning.

## Using it
In your own project, run `stet add DIR sky/coscan`, where DIR is this folder, and put `may use tasks, Clock` under the new entry in package.stet. Then save this program as src/main.stet, and run it with `stet run src/main.stet`. It starts ten overlapping searches and two loaders, each on its own thread.

```stet
import cores
import tasks
import sky/coscan

// A chunk is a list of any type that you like, such as bytes or decoded records.
locked port Scan = coscan.Coordinator<Int>

// This stands in for slow storage. It may fail with coscan.ReadFailed.
fn read_chunk(chunk: Size, edit items: List<Int>) {
  _ = tasks.sleep(5ms)
  for n in 0..1000 { items.push(chunk * 1000 + n) }
}

fn add_up(first_chunk: Size) {
  var total = 0
  chunks = coscan.span(first_chunk, first_chunk + 100)
  coscan.search(Scan, chunks, patience: 1s, (_, items) => total += items.sum())
  Console.print("the search from chunk {first_chunk} adds up to {total}")
}

fn main() {
  with Scan = coscan.Coordinator<Int>.new(coscan.Options { chunk_count: 200, buffer_count: 8 }) {
    Scan.close_after(10)  // The loaders return once ten searches have ended.
    cores.each(12, thread => {
      if thread < 10 { add_up(thread * 10) } else { coscan.run_loader(Scan, read_chunk) }
    })

    Console.print("{Scan.report()}")
  }
}
```

It ends with a line like `190 reads, where separate scans would make 1,000: 81.0% saved`.

| Call | What it does |
|-|-|
| `search(Scan, chunks, patience, visit)` | Calls `visit` once for each chunk in a `BitSet`. It fails if a chunk doesn't exist or can't be read, if it's canceled, if the coordinator is closed, or if `visit` fails. |
| `search_lossy(Scan, chunks, edit missed, patience, may_miss, visit)` | The same, but carries on without as many as `may_miss` chunks that can't be read, and lists them in `missed`. |
| `run_loader(Scan, read)` | Fills buffers until the coordinator is closed and its searches have ended. Run as many as your storage can serve at once. |
| `Scan.mark_rewritten(chunk)` | Says that a chunk was rewritten in storage, so that its old copy is given to no more searches. It fails if the chunk doesn't exist. |
| `Scan.close()`, `Scan.close_after(n)` | Refuses new searches, now or after n more. |
| `Scan.report()` | Returns the reads so far, how many separate scans would have made, and the failed reads and misses. |

You can run several coordinators. A copy of a new one behaves just like one that was made separately. `Options.read_ahead` is how many chunks to have ready for each busy search, and is 2 unless you set it. NOTES.md has the finer rules.

### Choosing a patience
`patience` trades reads against waiting, and is 1 s unless you set it. Each time that a fast search asks for a chunk, it waits up to that long for slower ones to use the buffered chunks. After that it's past its *limit*, and goes first. It may then take a buffer whose chunk has to be read again.

Searches that are past their limits form a *line*, and one goes to the back whenever a read of its chunk fails or is thrown away. So however bad its chunks are, another search only goes ahead of yours in that line once before one of your chunks is read.

**Patience is for each wait, and not for the whole search.** In a crowd that wants other chunks, a search may wait that long for every one of its own. So give a small, urgent search a short patience.

### What can hang
Waiting never fails a search by itself, so four things can leave your program hanging:
- **A search whose patience is `forever` never goes first.** It waits for buffers that are kept for a stalled search, even if the two share no chunks. Started inside another search's `visit`, it may never end. If any search might stall, give the others a finite patience.
- **Searches that are started inside visits can hang when those visits hold every buffer,** whatever their patience. A visit keeps its buffer until it returns. So have more buffers than such visits, or give the inner searches a deadline.
- **When the last loader is canceled, or stopped by a panic or a resource limit, searches wait for another.** Neither a close nor their patience ends that wait. Restart the loader by calling `run_loader` again, which works after a close too, or else cancel the searches. They wait in the same way for the first loader to start.
- **A chunk that's rewritten during every read of it is never delivered.** Its searches wait until one read gets through. Meanwhile the rules may choose it again and again, which keeps a loader and a buffer busy. Its searches may get no other chunks either. If such chunks take up all of your loaders or buffers, other searches may only be served as their patience runs out.

### What can be late
- **With a read-ahead of 1, a search may get nothing else while one of its reads stalls,** even if other loaders are free. It isn't starving during that read, so passing its limit doesn't help.
- **When the only loader is stopped, its chunk's miss may come much later.** Stopped work is noticed when a loader next looks for work, a search begins or gives up, or any chunk is rewritten. So a search may fail just as you report a rewrite, though the rewrite isn't the cause.
- **The bounds of 1 ms and 5 ms, here and in NOTES.md, leave out the lateness of a real clock's timers.** A pause of 20 s has been seen to end 18 ms late, just as a plain sleep did.

### When reads fail
A chunk gets one try, unless you ask for more. Between tries it *rests* for the pause, and holds no loader and no buffer:

```stet
coscan.Options { chunk_count: 200, buffer_count: 8, tries: 3, pause: 2s }
```

If its last try fails, each search that still needs it *misses* it. That fails a `search`, but this one carries on, and prints what it missed:

```stet
fn add_up(first_chunk: Size) {
  var total = 0, missed = List<coscan.Miss>()
  chunks = coscan.span(first_chunk, first_chunk + 100)
  coscan.search_lossy(Scan, chunks, edit missed, may_miss: 5, (_, items) => total += items.sum())
  Console.print("the search from chunk {first_chunk} adds up to {total}")
  for miss in missed { Console.print("it missed chunk {miss.chunk}: {miss.reason}") }
}
```

A sixth miss would fail it as unreadable. `missed` is set even if the search fails or is canceled, so you can read it in a `catch`. Once a read has failed, the report ends like `; 3 failed reads, 2 misses`.

### When a chunk is rewritten
If you recalibrate or repair a chunk while the coordinator runs, say so once the new data is in storage:

```stet
fn recalibrate(chunk: Size) {
  write_chunk(chunk)  // This stands for your own write.
  Scan.mark_rewritten(chunk)
}
```

From then on, no search is given items from a read of that chunk that began before the call. The copy in a buffer is dropped, and a read that's under way is thrown away when it ends, without using a try or causing a miss. The chunk's failures and any rest are forgotten, and it's read again by the usual rules, for the searches that still need it.

A search that has already had the chunk, or missed it, doesn't get it again. A waiting search counts as given its chunk at the moment when the read ends, so its visit of the old copy may begin just after your call.

You can make the call from any thread or task at any time, even after a close. It doesn't count toward `close_after`, and never waits for storage or for a search. For a chunk outside the catalog, it fails with `SearchError.no_such_chunk`, and changes nothing.

## The demo
`stet build demo/main.stet -o tmp/demo && tmp/demo` runs 36 asteroid searches on the slow archive in simulated_archive.stet, which your programs can import too. They start at different times. As separate scans they make 6,094 reads in 6.1 s, and cooperatively they find the same matches with about 1,000 reads in 1.1 s.

A canceled read keeps its place on the simulated archive's drive, so the next read there still waits for it.

## What it costs
Memory is the buffers, which searches read in place, and an index of the wanted chunks. That takes 6 bytes for each run of chunks that the same searches want, and 14 for each different set of searches in a page of 8,192 chunks. So ranges cost next to nothing, and randomly scattered chunks cost 20 bytes each, plus room to grow. Each 64 simultaneous searches after the first 64 add 8 bytes to a set. A loader that runs in `tasks.isolated`, a pool or a server's request needs room for one more chunk, since the runtime copies a buffer each time that it's refilled there.

A resting chunk takes about 130 bytes, and each search keeps its own list of misses, with their reasons. Resting chunks don't slow the choice of a load. Memory doesn't grow with the number of rewrites.

These times are for 48 searches, on four cores with AVX-512. bench/night.stet measures the first, and bench/main.stet the rest.

| Work | Time |
|-|-|
| A night's batch, which makes 2.4 million deliveries from 260,000 reads that take no time | 4 s, in 9 MB |
| Choosing a load and handing it out, for ranges in 1,000,000 chunks | 2 µs |
| The same, if each search wants a random half of 64,000 chunks. This worst case grows with the catalog | 10 µs, or 47 µs without AVX-512 |
| Delivering a chunk to a search, with all 50 threads competing | 1.7 µs |

Most of a delivery's time goes on waking threads, and on the lock. So when visits take only microseconds, searches take turns, and each uses several chunks every time that it's woken.

### Ending early
A search ends early if it's canceled, fails or is stopped while it still needs chunks. The coordinator then holds its lock as it forgets them, so **every other search, loader and call on that coordinator waits too.** Searches that end together are dealt with one at a time.

| A search ends early | Time |
|-|-|
| Among searches that each want a random half of 1,000,000 chunks. This grows with the catalog, and is next to nothing for ranges | 1.5 ms |
| So the last of 48 such searches returns this long after their deadline, as bench/deadline.stet measures | 80 ms, or 0.7 s in 10,000,000 chunks |
| While 1,000,000 chunks are resting, since it looks at every chunk that's between tries | 15 to 50 ms |
| The same, if it wanted any of those | 40 to 100 ms |

Some work is left for later, and is done once however many searches have ended. Each page that they shared with other searches has to be rebuilt, and until then keeps the memory that it had. Each load rebuilds one, and a new search rebuilds those that it wants as it begins. That holds the lock too, for up to 0.7 ms a page, or 80 ms for 1,000,000 scattered chunks.

A canceled search also waits for any that are beginning, which takes a scattered one about 35 ms for each 1,000,000 chunks. A search skips that work if it was canceled before its call, or if its deadline passes as it waits for the lock.

## What's proved
These hold for any number of searches, chunks and buffers, and in whatever order threads take the coordinator's lock.

- **A search gets each chunk once.** It's only given a chunk that it asked for and hasn't had, with the items from a successful read of that chunk. It only succeeds once it has had or missed each one, and never both.
- **No chunk is replaced while a search is using it.**
- **Loaders choose by the rules.** While any search is starving, they read the chunk that the most starving searches want, of those that aren't resting. But if a starving search is past its limit, the first such search in line goes first. None does so before its patience has run out.
- **Reads are shared.** No read begins of a chunk that nobody needs, or that's already on offer or being read. Only a starving search that's past its limit can take a buffer whose chunk is being kept for others.
- **No search fails without a cause.** It only fails for a reason that's listed above, and only misses a chunk whose last try failed, or whose loader was stopped, while the search needed it.
- **A failed read with tries left fails no search,** and its chunk isn't read while it rests.
- **No search is given an old copy after you report a rewrite,** though one that already had it may still visit it. A read that a rewrite throws away uses no try, and causes no miss.
- **The report counts the reads and the chunks that the coordinator has handed out.**
- **The simulated archive's right ascensions are at least 0, and less than 360.**

Each call to the coordinator is proved by itself, and the code that makes those calls is only partly proved. The proofs are about calls that return, so they don't show that a search ever ends, or that nothing panics. They assume a clock that never goes back, and cover the item types that this project uses. The exact claims are beside the code and in proved.stet, and `stet prove --list-claims` lists them.

## What's only tested
- Searches do end, apart from the hangs above, and a cancel or a panic frees what they held.
- No search goes first twice while yours is starving and past its limit, though each move in the line is proved.
- Searches and loaders are woken on time. On a simulated clock, a limit is noticed within 1 ms, and other wakes are at most 5 ms late.
- Loaders read afresh each time and report truly how each read ended, your `visit` and `read` are called with what the coordinator handed out, and `span` gives the right chunks.
- The coordinator doesn't throw away a good read, another chunk's copy or a live search. Searches that start together share one read of each chunk, unless a limit passes, a read fails or a chunk is rewritten.
- The lesser choices follow the rules: what's read ahead, which buffer is taken, which ready chunk a search gets first, and when chunks are kept again for a slow search.
- A coordinator behaves the same beside its copy as it does alone.
- The report's text and its counts of failed reads and misses are right, and so is the rest of the simulated archive.

The costs above are measurements, and aren't guaranteed.

## Working on the package
A change has to pass `stet prove --thorough` and `stet test --thorough --scripts`.

| Where | What's there |
|-|-|
| coscan.stet | It has every call that a user makes. |
| coordinator/ | These parts of coscan.stet deal with the lock, the clock, wakes and the ways that a read ends. |
| core/ | The schedule decides which chunk is read and who gets it. The other modules hold its data, and decide whose turn it is to be woken. |
| tests/ | These tests run on a simulated clock, as do the .tests files beside the code. rig.tests has the helpers that several share. |
| test/ | These scripts need real threads or a real clock. `--scripts` only looks in a folder of this name. |
| proofs/ | `stet prove` saves its longer proofs here. |
