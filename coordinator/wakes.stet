// Which searches and loaders are woken, and which are left until their turns come.

part of coscan

// A search or a loader that takes turns looks for work after this long, in case a turn has stalled.
const longest_nap = 5ms

// Napping loaders wake by themselves before long, so they can be left until it's their turn.
type IdleLoaders = nobody | all_napping | some_sleeping

// Queues those of these searches that take turns, and returns the keys of the others.
fn Coordinator.enqueue_for_turns(edit self, seats: [Size]) -> List<Notify> {
  claim every seat in seats {
    (old @turns).phase_of(seat) is :asleep or is_woken(seat, @members, result)
  }

  claim every seat: Size { not @has_dozed_off(seat, old self) }
  claim identical(@members, old @members)

  var wakes = List<Notify>()
  for seat in seats {
    if not @turns.enqueue(seat) { wakes.push(@member(seat).wake) }
  }

  wakes
}

// Returns the key of the next search in this one's lane, if its turn has come.
fn Coordinator.next_turn(edit self, seat: Size) -> Notify? {
  @member(try @turns.next_after(seat)).wake
}

internal fn Coordinator.end_stalled_turns(edit self) uses nothing { @turns.end_all() }

// Returns the key that loaders wait on. It's made when it's first needed, so that copies of a new
// coordinator each get their own.
fn Coordinator.loader_key(edit self) -> Notify {
  claim @loader_wake == result and (old @loader_wake is none or result == old @loader_wake)

  if @loader_wake is some(key) { return key }
  key = Notify.new()
  @loader_wake = key
  key
}

// Returns the loaders' key if idle ones have to be woken, to start a load or to finish. A wake
// costs far more than finding out whether one is needed.
fn Coordinator.loaders_to_wake(edit self) -> Notify? {
  claim if @must_wake_loaders(old @idle_loaders) { @is_loader_key(result) }
  claim result is not none or @idle_loaders == old @idle_loaders
  claim @keeps_loader_key(old self)

  if @idle_loaders is :nobody { return none }
  if @idle_loaders is :all_napping and @turns.is_busy() and not @schedule.may_have_overdue(@now) {
    return none
  }

  if not @is_done() and not @schedule.can_load(@now) { return none }
  @idle_loaders = :nobody
  @loader_key()
}

// This is for changes that are too rare for the wake's time to matter.
fn Coordinator.wake_loaders_if_needed(edit self) {
  _ = @read_clock()
  if @loaders_to_wake() is some(key) { key.wake_all() }
}

// A rest and a rewrite call this instead, since they can't leave even napping loaders asleep.
fn Coordinator.wake_idle_loaders(edit self) {
  if replace(edit @idle_loaders, :nobody) is not :nobody { @loader_key().wake_all() }
}
