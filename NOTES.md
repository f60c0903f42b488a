# Notes

## Rules that must always hold
1. **Chunks and misses.** When my search succeeds, each chunk that I asked for was either visited once or listed once as missed, and never both. It gets no others. A chunk is only missed if its last try really failed while my search needed it. If it misses more than I allowed, it fails and says why.
2. **Buffers.** A chunk is never replaced while my search is using it.
3. **The next read.** The next chunk to be read is the one that the greatest number of starving searches want, of those that aren't resting, unless rule 4 applies.
4. **Limits and going first.** My search is past its limit only once this wait has really lasted longer than the patience that I gave. While it's past its limit and starving, it goes ahead of every search that isn't past its own, and no other goes first twice before one of my chunks is read.
5. **Sharing.** Until some search waits past its limit, no chunk is dropped while a search still needs it, unless it's rewritten. So searches that start together share one successful read of each chunk that isn't.
6. **Other searches.** A search that gives up, fails or dawdles never leaves mine waiting forever, as long as my patience isn't `forever`, a loader runs and some buffer isn't in use.
7. **Failures.** My search fails only for a reason that `search` lists, and only if that really happened. Waiting, however long, never fails it by itself.
8. **Rests.** No chunk is read while it rests, and a resting chunk never holds up another.
9. **Rewrites.** Once I've said that a chunk was rewritten, no search is given items from a read of it that began before I said so. A rewrite never by itself fails my search, or makes it miss a chunk.
10. **The report.** Its counts are the reads, deliveries, failed reads and misses that really happened.
11. **Copies.** What happens on one coordinator never depends on the searches or loaders of another, even its copy.
12. **The simulated archive.** A right ascension is at least 0, and less than 360.

## Other rules
These are the ones that neither SPEC.md nor README.md gives.

### Who gets what
- A search is *starving* when it has asked for its next chunk, none that it needs is in a buffer or being read, and it needs one that isn't resting.
- Among chunks that equally many starving searches want, the one that the most searches want in all is read first, and then the one with the lowest number.
- Of the chunks that are ready for it, a search gets the one that the fewest others still need.
- Loaders read ahead only while nobody is starving, only into a buffer whose chunk isn't being kept, and never for a search that has fallen behind.

### Limits and going first
- A wait is timed from when the search asks for its next chunk, and no rest, miss or outdated read restarts it. A patience counts in full, however long it is, and a negative one counts as 0s.
- A search joins the back of the line as its limit passes. The first in line that's starving *goes first*, and gets whichever of its chunks feeds the most starving searches. When a read fails or is thrown away, for any reason, each search in line that needed its chunk goes to the back, even one that misses the chunk and waits on. Those that move together keep their order, and are still past their limits.
- A search that goes first may take any buffer that isn't in use or being filled. The searches that still needed that buffer's chunk have then *fallen behind*: no chunk is kept for them until they next have to wait.
- While a starving search is past its limit, a new search can't get in its way. The buffer that a loader would take is emptied as the new search arrives. If every buffer is busy, the new search doesn't get the chunks that are in use. They're read again later, for it and for any other that still needs them.

### Reads that come to nothing
- **Tries.** Tries are counted for each chunk, whichever loader read it. A failure that leaves some tries fails no search, and the chunk's rest is timed from that failure. A negative pause counts as 0s. A search that begins partway restarts neither the count nor the rest.
- **Starting afresh.** The count and any rest are forgotten when the chunk is read successfully, when its last try fails, or as soon as no search needs it. If a read of it is under way just then, and fails after a new search has asked for it, that's its first try.
- **Misses.** A search never gets a chunk that it has missed, even if a later search causes a new read. Its misses are listed in order of number, each with its last try's reason. The one too many is listed too, and the search's failure names that chunk and reason. After that one, it's given no more chunks, and misses no more.
- **Outdated reads.** A read is *outdated* if its chunk is rewritten after its loader is given the chunk, and before that loader reports back or is stopped. The chunk still counts as being read until the read ends, and the read starts no rest, however it ends. Nobody falls behind because of a rewrite, even if the old copy was being kept for them.
- **Canceled loaders.** A read whose loader is canceled is thrown away, and left to another loader. It's no failure, and uses no try.
- **Stopped work.** If a panic or a resource limit stops a search without ending the program, its buffer and its chunks are given up. If one stops a loader during a read, that counts as a failed read, and is its chunk's last try unless the read was outdated. It's counted, and the line moves, only when it's noticed.
- **The report** counts every read that begins, every read that fails, even an outdated one, and a miss for each search that missed a chunk.

### Timing
- Timers are rounded up to a millisecond, so a limit may be noticed that much after it passes.
- Searches and loaders whose visits and reads have lately averaged under 10 µs take turns. So one may be woken a little after its chunk or a buffer is ready, and up to 5 ms after if another's turn stalls. A search whose patience is 5 ms or less is always woken at once, and so are the loaders for a search that's past its limit.
- A chunk that's rewritten, or whose rest ends, competes by the usual rules. If they choose it and a loader is free, its read begins within 5 ms, even after a close.
