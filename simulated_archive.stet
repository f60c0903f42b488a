// A slow archive of telescope detections, to try searches on. It makes each chunk up as it's read,
// so it can be far larger than memory.

pub module

import random
import tasks
import ./coscan { ReadFailed }

// Something that was seen in the sky. Its position is in degrees, and a lower magnitude is
// brighter.
pub data Detection { right_ascension: F32, declination: F32, magnitude: F32 }

pub type DriveCount = Size where it >= 1

pub data Options {
  detections_per_chunk: Size,

  // A drive reads one chunk at a time, and takes this long for each.
  read_time: Duration,
  drive_count: DriveCount = 1,
}

pub port type Archive { options: Options, drives_free_at: List<MonotonicTime>, reads: Size = 0 }

pub fn Archive.new(options: Options) -> Archive uses nothing {
  Archive {
    options,
    drives_free_at: List.filled(options.drive_count, MonotonicTime.distant_past()),
  }
}

// Returns how many reads have been asked for.
pub fn Archive.read_count(self) -> Size uses nothing { @reads }

// Waits for a drive to read a chunk, and adds its detections, which are the same every time.
pub fn read_chunk(archive: port Archive, chunk: Size, edit detections: List<Detection>)
    fails ReadFailed uses tasks, Clock {
  claim are_in_range(detections, from: old detections.size)

  QueuedRead { time_left, detection_count } = archive.queue_read()

  // Even a sleep of no time costs more than a small chunk does.
  is_done = if time_left > 0s { tasks.sleep(time_left) is :woke } else { tasks.may_wait() }
  if not is_done { fail ReadFailed { reason: "the read was interrupted" } }
  make_up(chunk, detection_count, edit detections)
}

const lanes = 16
const batch_size = 4 * lanes

// Random bits have to be drawn one after another, but a batch of them is then scaled side by side.
simd fn make_up(chunk: Size, count: Size, edit detections: List<Detection>) {
  claim are_in_range(detections, from: old detections.size)

  var rng = random.new(chunk)
  var bits = [[u64(0); batch_size]; 3]
  detections.reserve(count)
  for first in 0..count by batch_size {
    size = min(batch_size, count - first)
    for k in 0..size {
      bits[0][k] = rng.next()
      bits[1][k] = rng.next()
      bits[2][k] = rng.next()
    }

    right_ascensions = scaled(bits[0], 0.0, 360.0)
    declinations = scaled(bits[1], -90.0, 180.0)
    magnitudes = scaled(bits[2], 14.0, 10.0)
    for k in 0..size {
      detections.push(Detection {
        right_ascension: if right_ascensions[k] == 360.0 { 0.0 } else { right_ascensions[k] },
        declination: declinations[k],
        magnitude: magnitudes[k],
      })
    }
  }
}

// Turns random bits into numbers from `lowest` to `lowest + width`, by way of the fractions that
// `Rng.float` would make of them. Rounding can give `lowest + width` itself.
inline fn scaled(bits: [u64; batch_size], lowest: F32, width: F32) -> [F32; batch_size] {
  claim if lowest == 0.0 and width == 360.0 {
    every k in 0..batch_size { 0.0 <= result[k] <= 360.0 }
  }

  var numbers = [F32(0); batch_size]
  for row in 0..batch_size / lanes {
    var steps = [Int(0); lanes]
    for k in 0..lanes { steps[k] = Int(bits[row * lanes + k] >> 11) }
    prove every k in 0..lanes { 0 <= steps[k] < 1 << 53 }
    for k in 0..lanes {
      numbers[row * lanes + k] = lowest + width * (F32(F64(steps[k])) / F32(1 << 53))
    }
  }

  numbers
}

internal data QueuedRead { time_left: Duration, detection_count: Size }

// Gives a read to the drive that will be free first.
internal fn Archive.queue_read(edit self) -> QueuedRead uses Clock {
  now = Clock.monotonic()
  drive = @drives_free_at.find_min_by(time => time) else panic("there's at least one drive")
  @drives_free_at[drive] = max(@drives_free_at[drive], now) + @options.read_time
  @reads += 1
  QueuedRead {
    time_left: @drives_free_at[drive] - now,
    detection_count: @options.detections_per_chunk,
  }
}

spec fn are_in_range(detections: [Detection], from: Int) -> Bool {
  every index, detection in detections { index < from or 0.0 <= detection.right_ascension < 360.0 }
}
