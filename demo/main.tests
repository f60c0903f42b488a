test "cooperative scans find what separate ones do, with under a quarter of the reads" {
  trackers = make_trackers()
  options = simulated_archive.Options { detections_per_chunk: 20, read_time: 2ms, drive_count: 2 }
  with Storage = Archive.new(options) {
    separate = scan_separately(trackers)
    separate_reads = Storage.read_count()
    expect separate.sum() > 0 and scan_cooperatively(trackers) == separate
    expect Storage.read_count() - separate_reads < separate_reads / 4
  }
}
