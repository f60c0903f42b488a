// Tells whether the visits of a search, or the reads of a loader, have lately been quick. That
// means that on average they cost less than waking a thread does.

const quick_time = 10us

// One very slow piece of work is forgotten after about a hundred quick ones.
const most_remembered = 100 * quick_time

pub type Pace { time_saved: Duration = 0s }

pub fn Pace.new() -> Pace { Pace {} }

pub fn Pace.record(edit self, time: Duration) {
  @time_saved = min(max(@time_saved + quick_time - time, 0s - most_remembered), most_remembered)
}

// It takes several pieces of work to show this.
pub fn Pace.is_quick(self) -> Bool { @time_saved >= 4 * quick_time }
