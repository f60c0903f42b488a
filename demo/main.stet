// Runs three dozen asteroid searches over overlapping parts of a slow archive, first as separate
// scans and then cooperatively, and compares the reads and the time that each way takes.

import cores
import coscan
import random
import tasks
import ../simulated_archive { Archive, Detection }

const chunk_count = 600
const tracker_count = 36
const loader_count = 2

locked port Storage = Archive
locked port Scan = coscan.Coordinator<Detection>
locked port Results = Counts { set, all }

type Counts { by_tracker: List<Int> }

fn Counts.set(edit self, tracker: Size, count: Int) { @by_tracker[tracker] = count }
fn Counts.all(self) -> List<Int> { @by_tracker }

// Looks for bright objects in a strip of the sky, within a range of chunks.
data Tracker { starts_after: Duration, first_chunk: Size, end_chunk: Size, declination: F32 }

fn Tracker.count_matches(self, detections: [Detection]) -> Int {
  detections.count(seen => seen.magnitude < 15.0 and (seen.declination - @declination).abs() < 1.0)
}

fn make_trackers() -> List<Tracker> {
  var rng = random.new(2027)
  List.filled_by(tracker_count, _ => {
    size = rng.between(chunk_count / 10, chunk_count / 2)
    first_chunk = rng.below(chunk_count - size)
    Tracker {
      starts_after: 1ms * rng.below(500),
      first_chunk,
      end_chunk: first_chunk + size,
      declination: F32(rng.between(-80, 80)),
    }
  })
}

fn read_chunk(chunk: Size, edit detections: List<Detection>) {
  simulated_archive.read_chunk(Storage, chunk, edit detections)
}

fn run_tracker(tracker: Tracker) -> Int {
  _ = tasks.sleep(tracker.starts_after)

  var count = 0
  chunks = coscan.span(tracker.first_chunk, tracker.end_chunk)
  coscan.search(Scan, chunks, patience: 200ms, (_, detections) => {
    count += tracker.count_matches(detections)
  })

  count
}

// Gives each tracker and each loader a thread, and returns each tracker's count of matches.
fn scan_cooperatively(trackers: [Tracker]) -> List<Int> {
  coordinator = coscan.Coordinator<Detection>.new(coscan.Options { chunk_count, buffer_count: 8 })
  with Scan = coordinator, Results = Counts { by_tracker: List.filled(trackers.size, 0) } {
    Scan.close_after(trackers.size)
    cores.each(trackers.size + loader_count, thread => match trackers.get(thread) {
      some(tracker) => Results.set(thread, run_tracker(tracker))
      none => coscan.run_loader(Scan, read_chunk)
    })

    Console.print("The coordinator reports {Scan.report()}")
    Results.all()
  }
}

// Returns the same counts, but each tracker reads every chunk for itself.
fn scan_separately(trackers: [Tracker]) -> List<Int> {
  tasks.map(trackers, tracker => {
    _ = tasks.sleep(tracker.starts_after)

    var count = 0, detections = List<Detection>()
    for chunk in tracker.first_chunk..tracker.end_chunk {
      detections.clear()
      read_chunk(chunk, edit detections)
      count += tracker.count_matches(detections)
    }

    count
  })
}

fn measure<E>(title: Str, scan: fn() -> List<Int> fails E) -> List<Int> fails E {
  reads_before = Storage.read_count()
  start = Clock.monotonic()
  matches = scan()
  seconds = (Clock.monotonic() - start).float_seconds().to_fixed(1)
  reads = Storage.read_count() - reads_before
  Console.print("{title} found {matches.sum()} matches, with {reads} reads in {seconds} s")
  matches
}

fn main() -> u8 {
  trackers = make_trackers()
  options = simulated_archive.Options { detections_per_chunk: 2000, read_time: 2ms, drive_count: 2 }
  with Storage = Archive.new(options) {
    separate = measure("Separate scans", () => scan_separately(trackers))
    cooperative = measure("Cooperative scans", () => scan_cooperatively(trackers))
    if separate != cooperative {
      Log.line("the two ways found different matches")
      return 1
    }
  }

  0
}
