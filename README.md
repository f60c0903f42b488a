# coscan
Lets concurrent searches share the chunks of a catalog that's far larger than memory, so that slow storage is read far fewer times. Each search declares the chunks that it needs, and accepts them in any order. Loaders fill a few shared buffers, and choose the chunk that the most starving searches want, unless one has waited past its limit. This is known as cooperative scanning.

## Using it
Add the package with `stet add DIR sky/coscan`, and put `may use tasks, Clock` under its entry in package.stet. This program runs ten overlapping searches and two loaders, each on its own thread:

```stet
import cores
import tasks
import sky/coscan

// A chunk is a list of any type that you like, such as bytes or decoded records.
locked port Scan = coscan.Coordinator<Int>

// This stands in for slow storage. It may fail with coscan.ReadFailed.
fn read_chunk(chunk: Size, edit items: List<Int>) {
  _ = tasks.sleep(5ms)
  for n in 0..1000 { items.push(chunk * 1000 + n) }
}

fn add_up(first_chunk: Size) {
  var total = 0
  chunks = coscan.span(first_chunk, first_chunk + 100)
  coscan.search(Scan, chunks, patience: 1s, (_, items) => total += items.sum())
  Console.print("the search from chunk {first_chunk} adds up to {total}")
}

fn main() {
  with Scan = coscan.Coordinator<Int>.new(coscan.Options { chunk_count: 200, buffer_count: 8 }) {
    Scan.close_after(10)  // The loaders return once ten searches have ended.
    cores.each(12, thread => {
      if thread < 10 { add_up(thread * 10) } else { coscan.run_loader(Scan, read_chunk) }
    })

    Console.print("{Scan.report()}")
  }
}
```

It ends with a line like `190 reads, where separate scans would make 1,000: 81.0% saved`.

| Call | What it does |
|-|-|
| `search(Scan, chunks, patience, visit)` | Calls `visit` once for each chunk in a `BitSet`. It fails if a chunk doesn't exist or can't be read, if it's canceled, if the coordinator is closed, or if `visit` fails. |
| `search_lossy(Scan, chunks, edit missed, patience, may_miss, visit)` | The same, but carries on without as many as `may_miss` chunks that can't be read, and lists them in `missed`. |
| `run_loader(Scan, read)` | Fills buffers until the coordinator is closed and its searches have ended. Run as many as your storage can serve at once. |
| `Scan.mark_rewritten(chunk)` | Says that a chunk was rewritten in storage, so that its old copy is given to no more searches. It fails if the chunk doesn't exist. |
| `Scan.close()`, `Scan.close_after(n)` | Refuses new searches, now or after n more. |
| `Scan.report()` | Returns the reads so far, how many separate scans would have made, and the failed reads and misses. |

`patience` trades reads against waiting. Each time that a fast search asks for a chunk, it waits up to that long for slower ones to use the buffered chunks. After that it goes first, and may take a buffer whose chunk then has to be read again. Searches that have waited that long form a line, and one goes to the back whenever a read of its chunk fails or is thrown away. So however bad its chunks are, another search only goes ahead of yours once before one of yours is read. `Options.read_ahead` is how many chunks to have ready for each busy search. NOTES.md has the exact rules.

You can run several coordinators. A copy of a new one behaves just like one that was made separately.

Waiting never fails a search by itself, so **three things can leave your program hanging:**
- **A search whose patience is `forever` never goes first.** It waits for buffers that are kept for a stalled search, even if the two share no chunks. Started inside another search's `visit`, it may never end. If any search might stall, give the others a finite patience.
- **When the last loader is canceled, or stopped by a panic or a limit, searches wait for another.** Neither a close nor their patience ends that wait. Restart the loader by calling `run_loader` again, which works after a close too, or else cancel the searches.
- **A chunk that's rewritten during every read of it is never delivered.** Its searches wait until one read gets through. Meanwhile the rules may choose it again and again, which keeps a loader and a buffer busy. Its searches may get no other chunks either. If such chunks take up all of your loaders or buffers, other searches may only get their turns as their patience runs out.

### When reads fail
A chunk gets one try, unless you ask for more. Between tries it *rests* for the pause, and holds no loader and no buffer:

```stet
coscan.Options { chunk_count: 200, buffer_count: 8, tries: 3, pause: 2s }
```

If its last try fails, each search that still needs it *misses* it. That fails a `search`, but this one carries on, and prints what it missed:

```stet
fn add_up(first_chunk: Size) {
  var total = 0, missed = List<coscan.Miss>()
  chunks = coscan.span(first_chunk, first_chunk + 100)
  coscan.search_lossy(Scan, chunks, edit missed, may_miss: 5, (_, items) => total += items.sum())
  Console.print("the search from chunk {first_chunk} adds up to {total}")
  for miss in missed { Console.print("it missed chunk {miss.chunk}: {miss.reason}") }
}
```

A sixth miss would fail it as unreadable. `missed` is set even if the search fails or is canceled, so you can read it in a `catch`. Once a read has failed, the report ends like `; 3 failed reads, 2 misses`.

### When a chunk is rewritten
If you recalibrate or repair a chunk while the coordinator runs, say so once the new data is in storage:

```stet
fn recalibrate(chunk: Size) {
  write_chunk(chunk)  // This stands for your own write.
  Scan.mark_rewritten(chunk)
}
```

From then on, no search is given items from a read of that chunk that began before the call. The copy in a buffer is dropped, and a read that's under way is thrown away when it ends, without using a try or causing a miss. The chunk's failures and any rest are forgotten, and it's read again by the usual rules, for the searches that still need it.

A search that has already had the chunk, or missed it, doesn't get it again. A waiting search counts as given its chunk at the moment when the read ends, so its visit of the old copy may begin just after your call.

You can make the call from any thread or task at any time, even after a close. It doesn't count toward `close_after`, and never waits for storage or for a search. For a chunk outside the catalog, it fails with `SearchError.no_such_chunk`, and changes nothing.

## The demo
`stet build demo/main.stet -o tmp/demo && tmp/demo` runs 36 asteroid searches on the slow archive in simulated_archive.stet, which your programs can import too. They start at different times. As separate scans they make 6,094 reads in 6.1 s, and cooperatively they find the same matches with about 1,000 reads in 1.1 s.

## What it costs
Memory is the buffers, which searches read in place, and an index of the wanted chunks. That takes 6 bytes for each run of chunks that the same searches want, and 14 for each different set of searches in a page of 8,192 chunks. So ranges cost next to nothing, and randomly scattered chunks cost 20 bytes each, plus room to grow. Each 64 simultaneous searches after the first 64 add 8 bytes to a set. A loader that runs in `tasks.isolated`, a pool or a server's request needs room for one more chunk, since the runtime copies a buffer each time that it's refilled there.

A resting chunk takes about 130 bytes, and each search keeps its own list of misses, with their reasons. Resting chunks don't slow the choice of a load. Memory doesn't grow with the number of rewrites.

These times are for 48 searches, on four cores with AVX-512. bench/night.stet measures the first, and bench/main.stet the rest.

| Work | Time |
|-|-|
| A night's batch, which makes 2.4 million deliveries from 260,000 reads that take no time | 4 s, in 9 MB |
| Choosing a load and handing it out, for ranges in 1,000,000 chunks | 2 µs |
| The same, if each search wants a random half of 64,000 chunks. This worst case grows with the catalog | 10 µs, or 47 µs without AVX-512 |
| Delivering a chunk to a search, with all 50 threads competing | 1.7 µs |

Most of a delivery's time goes on waking threads, and on the lock. So when visits take only microseconds, searches take turns, and each uses several chunks every time that it's woken.

### Ending early
A search ends early if it's canceled, fails or is stopped while it still needs chunks. The coordinator then holds its lock as it forgets them, so **every other search, loader and call on that coordinator waits too.** Searches that end together are dealt with one at a time.

| A search ends early | Time |
|-|-|
| Among searches that each want a random half of 1,000,000 chunks. This grows with the catalog, and is next to nothing for ranges | 1.5 ms |
| So the last of 48 such searches returns this long after their deadline, as bench/deadline.stet measures | 80 ms, or 0.7 s in 10,000,000 chunks |
| While 1,000,000 chunks are resting, since it looks at every chunk that's between tries | 15 to 50 ms |
| The same, if it wanted any of those | 40 to 100 ms |

Some work is left for later, and is done once however many searches have ended. Each page that they shared with other searches has to be rebuilt, and until then keeps the memory that it had. Each load rebuilds one, and a new search rebuilds those that it wants as it begins. That holds the lock too, for up to 0.7 ms a page, or 80 ms for 1,000,000 scattered chunks.

A canceled search also waits for any that are beginning, which takes a scattered one about 35 ms for each 1,000,000 chunks. A search skips that work if it was canceled before its call, or if its deadline passes as it waits for the lock.

## What's proved
These hold for any number of searches, chunks and buffers, and in whatever order threads take the coordinator's lock. The gaps that they share are under "Where the proofs stop". A program that imports the package doesn't have to prove any of it again.

A chunk is *ready* when it's in a buffer, and searches can be given it. A buffer is *idle* when nobody is using or filling it. A search is *starving* when it's waiting, none of its chunks is ready or being read, and it needs one that isn't resting. It's past its *limit* once that wait has outlasted its patience, and is then in the *line*.

### What your search gets
- **Each chunk once.** A search is only given a chunk that it asked for and hasn't had. It only succeeds once it has had or missed each of them, and never both.
- **The right items.** A visit gets just the items that a successful read of its chunk put in an empty list.
- **No chunk is replaced while in use.** A read only goes into an idle buffer, and no search is given a buffer while it's being filled.
- **No failure without its cause.** A search is refused just if you closed the coordinator, or it asks for a chunk outside the catalog. After that, it only fails if its `visit` fails, its task is canceled or passes a deadline, or it misses too many chunks. Waiting never fails it by itself.
- **The report** counts just the reads and the visits that the coordinator has handed out.

### Which chunk is read next
- **The most starving searches.** Of the chunks that aren't resting, a loader reads the one that the most starving searches want, unless the next rule applies. Ties are broken as NOTES.md says. The choice while nobody is starving is only tested.
- **The limit.** If a starving search is past its limit and a buffer is idle, the next loader to look for work reads one of that search's chunks. If there are several such searches, the one that's first in line goes first.
- **The line.** A search's place comes from the time when its limit passes. When a read fails or is thrown away, just the searches in line that needed its chunk go to the back, and they keep their order and their limits. Nothing else moves a search. Those steps are proved one by one. It's only tested that they add up to this: while yours is starving and past its limit, no other goes first twice before one of your chunks is read.
- **Your patience, in full.** A search never goes first before its wait has outlasted the patience that you gave, or 0s if that's negative. Each wait is timed from when the search asks for its next chunk, so its own visits don't count.
- **Newcomers don't get in the way.** While a starving search is past its limit, a new search only finds a chunk ready if that leaves an idle buffer that no search wants. And no wait begins with a limit that has already passed.
- **Shared reads.** No chunk is read that nobody needs, or that's already ready or being read. Only a starving search that's past its limit can take a buffer whose chunk is being kept for others. They have then *fallen behind*, and chunks aren't kept for them. That chunks are later kept for them again is only tested, and so is the total number of reads.

### Failed reads
- **Tries.** A read that fails with tries left frees its buffer, and fails no search. If any search needs the chunk, it uses one try, and rests for your pause from then. Nothing else uses a try or starts a rest. The count is only forgotten after a successful read, a last try or a rewrite, or when no search needs the chunk.
- **Rests.** No chunk is read while it rests. A rest only ends once its time is up, its chunk is rewritten, or no search needs its chunk. A chunk whose time is up competes for the very next read, and a loader is never told to wait past the end of a rest that has begun.
- **Misses.** When a chunk's last try fails, just the searches that need it miss it, with the reason that its loader reports. The only other way to miss a chunk is for its loader to be stopped while the search needs it. A miss fails a search just if it's more than the search allowed. However `search_lossy` returns or fails, it lists just its misses, in order of number.

### Rewrites
- **No old copies.** Once you've said that a chunk was rewritten, no search is given items from a read of it that began before then. One that had already been given them may still visit them. The call fails just if the chunk is outside the catalog, and then changes nothing. Otherwise it forgets the chunk's count and rest. It never counts toward a close.
- **Rewrites do no harm.** Neither the call nor a read that it throws away fails a search, causes a miss, uses a try or starts a rest, even if that read fails or its loader is stopped. But the call may notice a loader that had already been stopped, whose chunk is then missed as usual.

### Waiting
- **No needless wait.** A search is only told to wait while it needs a chunk and none is ready for it. A loader is only told to wait if these rules let it serve no starving search.
- **Waking searches.** When a read makes a chunk ready, the coordinator asks to wake each search that was waiting for it. It may skip one that will wake by itself within 5 ms, unless that one's patience is 5 ms or less.
- **Waking loaders.** When a search asks for a chunk or goes on waiting, and a starving search could be served, the coordinator asks to wake the loaders that it has recorded as asleep. It may skip those that will wake within 5 ms, unless a starving search is past its limit.
- **Turns pass nobody over.** When quick searches take turns, each stays in its queue until its turn comes, or it leaves by itself. A queue is only blocked while one of its searches has a turn, or the loaders do.

### Copies, and the simulated archive
- **A new coordinator depends only on its options,** so a copy of it is no different from one that was made separately. The compiler checks that.
- **A right ascension** that the simulated archive gives is at least 0, and less than 360.

The claims that users rely on are in coscan.stet, proved.stet, simulated_archive.stet and core/schedule.stet. They rest on proofs about the rest of core/, and core/proofs/ has the lemmas.

### Where the proofs stop
- **Each call to the coordinator is proved by itself.** The code that makes those calls is only partly proved, so these are only tested:
  - A loader reads afresh each time, and reports how each read ended, under its own id and with that try's reason.
  - Searches and loaders leave when they're done, and make the wakes that the coordinator asks for.
  - `span` gives the right chunks, and the one-line functions that call your `visit` and `read`, or ask for a deadline or whether work was canceled or stopped, do just that.
- **The proofs would let the coordinator throw too much away.** It's only tested that it keeps a successful read, that a rewrite leaves other chunks' copies, reads and counts alone, and that it only removes a search, and frees its buffer, once that search has ended or been stopped.
- **It isn't proved that a search ever ends,** or how soon a limit is noticed. That a limit never passes early, and that a search joins or moves to the very back of the line, both assume a clock that never goes back.
- **It isn't proved that nothing panics,** and the rules are about calls that return. Indexes and counts are checked as the code runs. So is that a search asks for one chunk at a time, that a loader brings back the chunk that it was given, and that a read ends only once.
- The generic code is proved for the item types that this project uses.

## What's only tested
- That the wakes which the coordinator names are made, that its record of idle loaders stays right, and the wakes that follow a cancel, a miss, a panic, a close, a rewrite, or the start of a rest or a turn. On a simulated clock, each wait is timed: a stalled turn makes no wake more than 5 ms late, and if nobody stalls, taking turns loses no time.
- That a search that gives up, fails or dawdles leaves no other waiting forever, and that a panic or a cancel frees what it held. Those are tested with simulated tasks and threads, and a script runs 72 searches on real threads.
- That a search that's past its limit is soon served, whatever searches keep coming, and that no other goes first twice meanwhile, however reads end. Also that a read that fails or panics doesn't fail a search that begins afterward. All are tested on random crowds.
- That a coordinator behaves the same beside its copy as it does alone, on random crowds whose searches and loaders panic.
- What ending early costs, and that pages are rebuilt and freed afterward. A script has scattered searches end in each way that they can, and checks that this takes under a third of the time that they took to begin.
- That a search goes first within a millisecond of its limit, if a loader and a buffer are free. That's tested on a simulated clock, for patiences and visits from 20 ms to 9 years.
- That a search is still served after waiting ten years for a loader or a read, and that a new loader or a cancel ends a wait for a loader, even after a close.
- That a chunk is read within 5 ms of the end of its rest, if a loader and a buffer are free, that a stopped loader's read is its chunk's last try, and that a search misses no more after one too many.
- That a rewritten chunk is read again at once, if the rules choose it and a loader is free, and that the call works from other threads and from a canceled task. A script makes 1,000,000 rewrites of 200,000 resting chunks, as 72 searches run on real threads.
- The report's counts of failed reads and misses. On random crowds with random faults and rewrites, a witness works those out from the reads and rewrites alone, along with each search's misses. A script runs 72 searches on real threads, with 100,000 chunks lost.
- That searches which start together share one read of each chunk, as long as no limit passes, no read fails and nothing is rewritten.
- When loaders read ahead and which chunk they choose for that, which buffer is taken when several could be, which ready chunk a search gets first, and that chunks are kept again for a search that fell behind. A referee checks random histories against the rules, and each decision is compared with a plain scheduler's.
- The report's text, and the rest of the simulated archive.
