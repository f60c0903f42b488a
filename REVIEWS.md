# Reviews

## 2027-01-07, at ac68717
**No bug found.** Six behaviors follow the rules, but could hurt a user, so they're listed below for the owner.

### What I tried
- README.md's first example, from a project that imports the package. It runs, and that project proves, also with items of `u8` and `Text`.
- 1,500 random storms on real threads, with 1 to 70 searches at once, 1 to 65 buffers and chunks across several pages. They mixed rewrites from two threads with failed reads, retries, deadlines, panics and memory limits. No chunk was repeated, lost, wrong or out of date, the reads and deliveries matched my own count, and nothing hung.
- Edges: an empty catalog, empty and backward spans, the end of a page, the largest `tries`, `read_ahead` and `may_miss`, huge and negative patiences, a negative pause, and a deadline in the last visit.
- The same searches with different buffers, patiences and read-aheads, and a fast search among slow strangers.
- Size: 48 or 72 searches that are equal, interleaved or scattered, in up to 1,000,000 chunks, took at most 18 s and 32 MB. The end of a billion-chunk catalog took 17 MB. Memory stayed within 14 MB through 2,400,000 rewrites, and hardly grew when a fifth of the reads of 16 MB chunks failed.

### For the owner to decide
Worst first. Times are on the simulated clock, but for the last item's. Options and patiences that aren't given are the defaults.

1. **Should a search whose chunks keep failing keep going first?** Neither a rest nor a miss restarts its wait, so its limit stays the earliest, and one loader serves nobody else while it has a chunk to try.
   - Take 8 buffers, 3 tries, a pause of 2 s, and one loader whose reads take 100 ms. A wants chunks 0 to 999, which always fail, and may miss them all. At 5 s, B asks for the healthy chunk 5000, with a patience of 0s. **B gets it at 297.5 s.** With four loaders, it gets it at 5.1 s.
   - One bad chunk is enough if there's no pause: with 1,000 tries, B waited until 100.1 s.
   - This follows from NOTES.md and the ticket on retries, though that ticket meant to keep faults from spreading. README.md said without exception that a search past its limit is soon served, and now gives this one.
2. **Should a chunk that's rewritten during every read give way?** This is NOTES.md's first open question, and it isn't limited to one loader or one buffer. Take 8 buffers and reads of 100 ms, and rewrite chunks 0 and 1 every 50 ms for a minute.
   - With two loaders, and a search for each of those chunks, a search that asks for chunk 50 at 5 s gets it at 60.3 s.
   - With four loaders, a lone search for chunks 0 to 49 gets nothing until 60.2 s, though two loaders and six buffers are free.
3. **Should a search that's past its limit get another chunk while one read stalls?** With `read_ahead: 1`, 8 buffers and three loaders, a search wants chunks 0 to 9, and the read of chunk 0 takes an hour. It gets none of the other nine for that hour.
4. **Should a rewrite excuse a stopped loader's read?** This is NOTES.md's second open question. With 3 tries, the only loader panics as it reads chunk 0. For an hour, the search waits and the report shows no failed read. Then the chunk is repaired, and at the call of `mark_rewritten(0)` the search fails with "its loader was stopped". To its user, the repair seems to have failed it.
5. **Should README.md warn that a finite patience doesn't save searches inside visits?** With 2 buffers, two searches for chunks 0 and 1 each start a search for chunk 50 in their visits. All four waited until my deadline, an hour later. The comment on `search` warns of this, but it isn't among README.md's three ways to hang.
6. **Is it fine that ending early is slow during a large outage?** With 1,000,000 chunks resting, a search of ten healthy chunks takes 3 µs if it finishes, and 16 ms if its first visit fails. That's 49 ms if it also wanted one resting chunk. README.md names the cost, but not that every other search, loader and rewrite waits for it.
