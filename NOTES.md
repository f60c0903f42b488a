# Notes

## Open questions
None.

## Rules that must always hold
1. When my search succeeds, each chunk that I asked for was either visited once or listed once as missed, and never both. It gets no others. If it misses more than I allowed, it fails and says why.
2. A chunk is never replaced while my search is using it.
3. The next chunk to be read is the one that the greatest number of starving searches want, of those that aren't resting, unless rule 4 applies.
4. If my search has waited past its limit, it goes ahead of every search that hasn't, unless it needs only resting chunks.
5. Until some search waits past its limit, no chunk is dropped while a search still needs it, unless it's rewritten. So searches that start together share one successful read of each chunk that isn't.
6. A search that gives up, fails or dawdles never leaves mine waiting forever, as long as my limit isn't `forever`, a loader runs and some buffer isn't in use.
7. The report's counts are the reads, deliveries, failed reads and misses that really happened.
8. My search is past its limit only once this wait has really lasted longer than the patience that I gave.
9. My search fails only for a reason that `search` lists, and only if that really happened. Waiting, however long, never fails it by itself.
10. A chunk is only missed if its last try really failed while my search needed it.
11. No chunk is read while it rests, and a resting chunk never holds up another.
12. Once I've said that a chunk was rewritten, no search is given items from a read of it that began before I said so.
13. A rewrite never by itself fails my search, or makes it miss a chunk.
14. While my search is starving and past its limit, no other search goes first twice before one of my chunks is read.
15. What happens on one coordinator never depends on the searches or loaders of another, even its copy.
16. In the simulated archive, a right ascension is at least 0, and less than 360.

## Other rules
- A search is *starving* when it has asked for its next chunk, none that it needs is in a buffer or being read, and it needs one that isn't resting.
- A search's *limit* is the patience that its caller gave, however long, and a negative patience counts as 0s. It applies to each wait, and not to the whole search. A wait is timed from when the search asks for its next chunk, so time spent in its own visit never counts. Neither a rest nor a miss restarts it.
- A fast search waits for a slow one to save a read, up to its limit.
- A search whose patience is `forever` never goes first. So it waits for buffers that are kept for a stalled search, even if the two share no chunks.
- Among chunks that equally many starving searches want, the one that the most searches want in all is read first, and then the one with the lowest number.
- Searches that are past their limits form a *line*, which each joins at the back as its limit passes. The first in line that's starving *goes first*, and gets whichever of its chunks feeds the most starving searches.
- When a read fails or is thrown away, for any reason, each search in line that needed its chunk goes to the back, even one that misses the chunk and waits on. Those that move together keep their order, and are still past their limits. If the read's loader was stopped, they move when that's noticed.
- A search that's past its limit doesn't go first again while one of its chunks is being read, even if that read stalls.
- A search that's past its limit may take any buffer that isn't in use or being filled. The searches that still needed that buffer's chunk have then *fallen behind*: no chunk is kept for them until they next have to wait.
- While a starving search is past its limit, a new search can't get in its way. The buffer that a loader would take is emptied as the new search arrives. If every buffer is busy, the new search doesn't get the chunks that are in use. They're read again later, for it and for any other that still needs them.
- Of the chunks that are ready for it, a search gets the one that the fewest others still need.
- Loaders read ahead only while nobody is starving, only into a buffer whose chunk isn't being kept, and never for a search that has fallen behind.
- Searches and loaders whose visits and reads have lately averaged under 10 µs take turns. So one may be woken a little after its chunk or a buffer is ready, and up to 5 ms after if another's turn stalls. A search whose patience is 5 ms or less is always woken at once, and so are the loaders for a search that's past its limit.
- Timers are rounded up to a millisecond, so a limit may be noticed that much after it passes.
- When a read fails and its chunk has tries left, no search fails. The buffer and the loader are free at once, and the chunk *rests* for the pause, timed from the failure. A negative pause counts as 0s.
- When a rest ends, the chunk competes by the usual rules. If they choose it and a loader is free, its read begins within 5 ms, even after a close.
- Failures are counted for each chunk, whichever loader read it. A search that begins partway restarts neither the count nor the pause.
- The count and any rest are forgotten when the chunk is read successfully, when its last try fails, when it's rewritten, or as soon as no search needs it. If a read of it is under way just then, and fails after a new search has asked for it, that's its first failure.
- When a chunk's last try fails, each search that still needs it *misses* it, and never gets it, even if a later search causes a new read.
- One miss too many fails a search as unreadable, with that chunk and the last try's reason. It's given no more chunks, and misses no more.
- Whether a search succeeds, fails or is canceled, its caller can learn every chunk that it missed, in order of number, each with the last try's reason. That includes the one too many.
- The report counts every try as a read, and a miss for each search that missed a chunk. Its text only mentions failed reads and misses once a read has failed.
- A read whose loader is canceled is thrown away, and left to another loader. It's no failure, and uses no try.
- With no loader running, searches wait until one starts or they're canceled. So when the last loader is canceled or stopped, they wait for another, even after a close.
- If a panic or a limit stops a search without ending the program, its buffer and its chunks are given up. If one stops a loader, that counts as a failed read, and is that chunk's last try unless the read was outdated. That's noticed, and counted, when a loader next looks for work, a search begins or gives up, or a chunk is rewritten.
- When a chunk is *rewritten*, its old copy is given to no more searches, even those that it was being kept for. They haven't fallen behind. A search that already has the old copy keeps it, and doesn't get the new one.
- A waiting search is given its chunk at the moment when the read ends. So its visit of the old copy may begin after a rewrite that came later than that.
- A rewritten chunk competes to be read again by the usual rules. If they choose it and a loader is free, its read begins within 5 ms.
- A read is *outdated* if its chunk is rewritten while it's under way, which is from when its loader is given the chunk until it reports back. The chunk still counts as being read until then, and the read is thrown away however it ends. The report counts it, and its failure if it fails, but it uses no try, starts no rest, makes no search miss the chunk and restarts no wait.
- A search that needs a chunk which is rewritten during every read may get no other chunk meanwhile.
- A rewrite doesn't excuse a read whose loader had already been stopped, even if nothing had yet noticed.
- A program can say that a chunk was rewritten from any thread or task at any time, even after a close. That doesn't count as a search, and never waits for storage or for a search. For a chunk outside the catalog it fails, and changes nothing.
- Memory doesn't grow with the number of rewrites.
