# Notes

## Open questions about the spec
- **Does "the most starving searches" mean the greatest number of them, or the hungriest?** It's taken as the greatest number, since the spec also speaks of "chunks that feed many hungry searches". The limit looks after the hungriest.
- **When is a search starving?** Here, when it has asked for its next chunk, and none that it needs is in a buffer or being read.
- **What is a search's limit?** Here, a time that each search chooses, called its patience. It applies to each wait for a chunk, and not to the whole search.
- **Should a fast search wait for a slow one, to save a read?** The spec asks for few reads, so here it does, but only up to its limit.

## Rules that must always hold
1. My search gets each chunk that I asked for exactly once, and no others. If it can't, it fails and says why.
2. A chunk is never replaced while my search is using it.
3. The next chunk to be read is the one that the most starving searches want, unless rule 4 applies.
4. If my search has waited past its limit, it goes first.
5. Until some search waits past its limit, no chunk is dropped while a search still needs it. So searches that start together share one read of each chunk.
6. A search that gives up, fails or dawdles never leaves mine waiting forever, as long as a loader runs and some buffer isn't in use.
7. The report's counts are the reads and deliveries that really happened.
