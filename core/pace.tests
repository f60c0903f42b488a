fn is_quick_after(stretches: [(Size, Duration)]) -> Bool {
  var pace = Pace.new()
  for (count, time) in stretches {
    for _ in 0..count { pace.record(time) }
  }

  pace.is_quick()
}

expect not is_quick_after([]) and not is_quick_after([(1, 0s)])
expect is_quick_after([(10, 1us)]) and not is_quick_after([(1000, 11us)])
expect is_quick_after([(1000, 1us), (1, 200us)])
expect not is_quick_after([(1000, 1us), (1, 1h), (50, 1us)])
expect is_quick_after([(1, 1h), (200, 1us)])
