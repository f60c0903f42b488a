// Runs searches at the edges of a page and of a catalog, on the simulated clock.

import bitset { BitSet }
import coscan { Report }
import tasks
import ./rig { FakeStorage, Scan, Storage }

with Scan = rig.coordinator(buffer_count: 8), Storage = FakeStorage.new()

data FoundIt {}

test "a scattered search that fails leaves the others their chunks, on both sides of a page's end" {
  evens = BitSet.of(List.filled_by(rig.chunk_count / 2, half => 2 * half))
  _ = rig.run_together(
    () => tasks.all(
      () => {
        expect coscan.search(Scan, evens, patience: 1s, (_, _) => fail FoundIt {}) fails FoundIt {}
        expect rig.now() == 10ms
      },
      () => {
        expect rig.time_visits([8190, 8191, 8192, 8193], patience: 1s)
          == [(8190, 10ms), (8192, 20ms), (8191, 30ms), (8193, 40ms)]
      },
      () => {
        rig.sleep_until(1s)
        expect rig.time_visits([0, 8192], patience: 1s) == [(8192, 1s), (0, 1.01s)]
      },
    ),
    () => rig.run_loader(),
  )

  expect Storage.chunks_read() == [8190, 8192, 8191, 8193, 0]
  expect "{Scan.report()}" == "5 reads, where separate scans would make 7: 28.5% saved"
}

test "in a catalog with no chunks, only a search for nothing succeeds, and not once it's canceled"
    with Scan = coscan.Coordinator<Int>.new(coscan.Options { chunk_count: 0, buffer_count: 8 }) {
  nothing = coscan.span(9, 3)
  expect coscan.search(Scan, nothing, (_, _) => {}) succeeds
  expect coscan.search(Scan, coscan.span(0, 1), (_, _) => {}) fails :no_such_chunk(0)
  expect Scan.mark_rewritten(0) fails :no_such_chunk(0)
  tasks.limit_waits(1ms, () => {
    _ = tasks.sleep(1s)
    expect coscan.search(Scan, nothing, (_, _) => {}) fails :canceled
  })

  expect Scan.report() == Report {}
}
