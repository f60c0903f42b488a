# Notes

## Rules that must always hold
1. My search gets each chunk that I asked for exactly once, and no others. If it can't, it fails and says why.
2. A chunk is never replaced while my search is using it.
3. The next chunk to be read is the one that the greatest number of starving searches want, unless rule 4 applies.
4. If my search has waited past its limit, it goes first.
5. Until some search waits past its limit, no chunk is dropped while a search still needs it. So searches that start together share one read of each chunk.
6. A search that gives up, fails or dawdles never leaves mine waiting forever, as long as my limit isn't `forever`, a loader runs and some buffer isn't in use.
7. The report's counts are the reads and deliveries that really happened.
8. My search is past its limit only once this wait has really lasted longer than the patience that I gave.
9. My search fails only for a reason that `search` lists, and only if that really happened. Waiting, however long, never fails it by itself.

## Other rules
- A search is *starving* when it has asked for its next chunk, and none that it needs is in a buffer or being read.
- A search's *limit* is the patience that its caller gave, however long, and a negative patience counts as 0s. It applies to each wait, and not to the whole search. A wait is timed from when the search asks for its next chunk, so time spent in its own visit never counts.
- A fast search waits for a slow one to save a read, up to its limit.
- A search whose patience is `forever` never goes first. So it waits for buffers that are kept for a stalled search, even if the two share no chunks.
- Among chunks that equally many starving searches want, the one that the most searches want in all is read first, and then the one with the lowest number.
- If several searches are past their limits, the one whose limit passed first goes first, and gets whichever of its chunks feeds the most starving searches.
- A search that's past its limit doesn't go first again while one of its chunks is being read, even if that read stalls.
- A search that's past its limit may take any buffer that isn't in use or being filled. The searches that still needed that buffer's chunk have then *fallen behind*: no chunk is kept for them until they next have to wait.
- While a starving search is past its limit, a new search can't get in its way. The buffer that a loader would take is emptied as the new search arrives. If every buffer is busy, the new search doesn't get the chunks that are in use. They're read again later, for it and for any other that still needs them.
- Of the chunks that are ready for it, a search gets the one that the fewest others still need.
- Loaders read ahead only while nobody is starving, only into a buffer whose chunk isn't being kept, and never for a search that has fallen behind.
- Searches and loaders whose visits and reads have lately averaged under 10 µs take turns. So one may be woken a little after its chunk or a buffer is ready, and up to 5 ms after if another's turn stalls. A search whose patience is 5 ms or less is always woken at once, and so are the loaders for a search that's past its limit.
- Timers are rounded up to a millisecond, so a limit may be noticed that much after it passes.
- A failed read isn't retried. The searches that needed that chunk fail without getting the rest of theirs, and a later search causes a new read.
- A read whose loader is canceled is thrown away, and left to another loader.
- With no loader running, searches wait until one starts or they're canceled. So when the last loader is canceled or stopped, they wait for another, even after a close.
- If a panic or a limit stops a search without ending the program, its buffer and its chunks are given up. If one stops a loader, that counts as a failed read.
