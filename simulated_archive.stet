// A slow archive of telescope detections, to try searches on. It makes each chunk up as it's read,
// so it can be far larger than memory.

pub module

import random
import tasks
import ./coscan { ReadFailed }

// Something that was seen in the sky. Its position is in degrees, and a lower magnitude is
// brighter.
pub data Detection { right_ascension: F32, declination: F32, magnitude: F32 }

pub type DriveCount = Size where it >= 1

pub data Options {
  detections_per_chunk: Size,

  // A drive reads one chunk at a time, and takes this long for each.
  read_time: Duration,
  drive_count: DriveCount = 1,
}

pub port type Archive { options: Options, drives_free_at: List<MonotonicTime>, reads: Size = 0 }

pub fn Archive.new(options: Options) -> Archive uses nothing {
  Archive {
    options,
    drives_free_at: List.filled(options.drive_count, MonotonicTime.distant_past()),
  }
}

// Returns how many reads have been asked for.
pub fn Archive.read_count(self) -> Size uses nothing { @reads }

// Waits for a drive to read a chunk, and adds its detections, which are the same every time.
pub fn read_chunk(archive: port Archive, chunk: Size, edit detections: List<Detection>)
    fails ReadFailed uses tasks, Clock {
  if tasks.sleep(archive.queue_read()) is not :woke {
    fail ReadFailed { reason: "the read was interrupted" }
  }

  var rng = random.new(chunk)
  for _ in 0..archive.detections_per_chunk() {
    detections.push(Detection {
      right_ascension: 360.0 * F32(rng.float()),
      declination: 180.0 * F32(rng.float()) - 90.0,
      magnitude: 14.0 + 10.0 * F32(rng.float()),
    })
  }
}

// Gives a read to the drive that will be free first, and returns the time until it's done.
internal fn Archive.queue_read(edit self) -> Duration uses Clock {
  now = Clock.monotonic()
  drive = @drives_free_at.find_min_by(time => time) else panic("there's at least one drive")
  @drives_free_at[drive] = max(@drives_free_at[drive], now) + @options.read_time
  @reads += 1
  @drives_free_at[drive] - now
}

internal fn Archive.detections_per_chunk(self) -> Size uses nothing {
  @options.detections_per_chunk
}
