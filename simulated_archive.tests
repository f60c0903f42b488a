import sim

locked port Storage = Archive

fn detections_in(chunk: Size) -> List<Detection> {
  var detections = List<Detection>()
  read_chunk(Storage, chunk, edit detections)
  detections
}

with Storage = Archive.new(Options { detections_per_chunk: 5, read_time: 1s, drive_count: 2 })

test "a chunk always has the same detections, which are its own" {
  first = detections_in(7)
  expect first.size == 5 and first == detections_in(7) and first != detections_in(8)
  expect Storage.read_count() == 3
}

test "reads queue for the drives" {
  sim.set_max_delay(0ms)
  start = Clock.monotonic()
  _ = tasks.map_index(5, chunk => detections_in(chunk))
  expect Clock.monotonic() - start == 3s
}

test "a read that's interrupted fails" {
  expect tasks.limit_waits(1ms, () => detections_in(0)) fails ReadFailed { .. }
}

test "a canceled read keeps its place on the drive"
    with Storage = Archive.new(Options { detections_per_chunk: 5, read_time: 100ms }) {
  sim.set_max_delay(0ms)
  start = Clock.monotonic()
  var detections = List<Detection>()
  expect tasks.limit_waits(10ms, () => read_chunk(Storage, 0, edit detections)) fails ReadFailed {
    reason: "the read was interrupted",
  }

  expect Clock.monotonic() - start == 10ms and detections.is_empty()
  expect detections_in(1).size == 5
  expect Clock.monotonic() - start == 200ms and Storage.read_count() == 2
}

test "a read that takes no time still fails if it's canceled"
    with Storage = Archive.new(Options { detections_per_chunk: 5, read_time: 0s }) {
  expect detections_in(0).size == 5
  expect tasks.limit_waits(1ms, () => {
    _ = tasks.sleep(1s)
    detections_in(0)
  }) fails ReadFailed { .. }
}

fn plain_detections(chunk: Size, count: Size) -> List<Detection> {
  var rng = random.new(chunk)
  List.filled_by(count, _ => Detection {
    right_ascension: (360.0 * F32(rng.float())) % 360.0,
    declination: 180.0 * F32(rng.float()) - 90.0,
    magnitude: 14.0 + 10.0 * F32(rng.float()),
  })
}

test "detections are the same as if they were made one at a time" (chunk: Size, count: u8) {
  var detections = plain_detections(0, 1)
  make_up(chunk, Int(count) + 1, edit detections)
  make_up(chunk, 0, edit detections)
  expect detections == plain_detections(0, 1) + plain_detections(chunk, Int(count) + 1)
}

test "a right ascension that rounds up to 360 is 0"
    with Storage = Archive.new(Options { detections_per_chunk: 2000, read_time: 0s }) {
  expect detections_in(3718)[883]
    == Detection { right_ascension: 0.0, declination: -35.106808, magnitude: 14.083158 }
}
