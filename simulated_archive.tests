import sim

locked port Storage = Archive

fn detections_in(chunk: Size) -> List<Detection> {
  var detections = List<Detection>()
  read_chunk(Storage, chunk, edit detections)
  detections
}

with Storage = Archive.new(Options { detections_per_chunk: 5, read_time: 1s, drive_count: 2 })

test "a chunk always has the same detections, which are its own" {
  first = detections_in(7)
  expect first.size == 5 and first == detections_in(7) and first != detections_in(8)
  expect Storage.read_count() == 3
}

test "reads queue for the drives" {
  sim.set_max_delay(0ms)
  start = Clock.monotonic()
  _ = tasks.map_index(5, chunk => detections_in(chunk))
  expect Clock.monotonic() - start == 3s
}

test "a read that's interrupted fails" {
  expect tasks.limit_waits(1ms, () => detections_in(0)) fails ReadFailed { .. }
}
