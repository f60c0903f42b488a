// How a search joins, gets each chunk and leaves. The plain functions run on the search's thread
// without the lock, and the coordinator's methods run with it.

part of coscan

// A step comes with the keys that its caller has to wake. A wake is a system call, and often gives
// the caller's core to another thread, so it's too slow to do while the lock is held.
internal type SearchStep<Item: Owned> {
  action: SearchAction<Item>,
  loaders: Notify? = none,
  next_search: Notify? = none,
}

type SearchAction<Item: Owned> =
  | visit(Frozen<Loaded<Item>>)
  | wait(Notify, Duration)
  | finish(SearchError?)

// The coordinator can't ask whether a task is canceled while its lock is held, so it's told this.
fn own_deadline() -> MonotonicTime {
  if is_canceled() { return MonotonicTime.distant_past() }
  left = deadline_left()
  if left >= forever { return MonotonicTime.distant_future() }

  // The clock is read last, so that the result is never too early.
  Clock.monotonic() + left
}

fn in_order(missed: Map<Size, ReadFailed>) -> List<Miss> {
  claim lists_in_order(result, missed)

  missed.keys().sorted().map(chunk => Miss { chunk, reason: missed[chunk].reason })
}

// Returns false if the search has no chunks left. Its reference to the buffer ends with this call,
// so that a loader can later refill the same memory.
fn visit_next<Item: Copy + Owned, E>(
  scan: port Coordinator<Item>,
  seat: Size,
  edit pace: Pace,
  visit: fn(Size, [Item]) fails E,
) -> Bool fails SearchError | E {
  claim before visit_chunk<Item>(loaded, _) {
    last wake_others<Item> returned :visit(given) and identical(given, loaded)
  } except [visit]

  claim if succeeds { visit_chunk.calls.size == Int(result) } except [visit]
  claim if succeeds and not result { last wake_others<Item> returned :finish(none) } except [visit]

  if not may_wait() { fail SearchError.canceled }
  var action = wake_others(scan.ask(seat, pace.is_quick()))
  while action is :wait(wake, timeout) {
    invariant last wake_others<Item> returned given and identical(given, action)

    _ = wake.wait(timeout)
    if is_canceled() { fail SearchError.canceled }
    action = wake_others(scan.look_again(seat))
  }

  if action is :finish(some(error)) { fail error }
  :visit(loaded) = action else return false
  start = Clock.monotonic()
  visit_chunk(loaded, visit)
  pace.record(Clock.monotonic() - start)
  true
}

// A claim can't name the calls of a parameter, so those above name this.
inline fn visit_chunk<Item: Owned, E>(loaded: Frozen<Loaded<Item>>, visit: fn(Size, [Item]) fails E)
    fails E {
  visit(loaded.chunk, loaded.items)
}

// A claim can't name the calls of a function in `tasks` either, so claims name these.
inline fn may_wait() -> Bool uses tasks { tasks.may_wait() }
inline fn is_canceled() -> Bool uses tasks { tasks.is_canceled() }
inline fn deadline_left() -> Duration uses tasks { tasks.deadline_left() }

fn wake_others<Item: Owned>(take step: SearchStep<Item>) -> SearchAction<Item> {
  claim identical(result, step.action)

  if step.loaders is some(key) { key.wake_all() }
  if step.next_search is some(key) { key.wake_all() }
  take step.action
}

internal fn Coordinator.join(
  edit self,
  chunks: BitSet,
  patience: Patience,
  may_miss: Size,
  deadline: MonotonicTime,
) -> Size fails SearchError uses tasks, Clock {
  claim if succeeds {
    member_in(old @members, result) is none
      and member_in(@members, result) is some(member)
      and identical(member.asked_for, chunks)
      and member.given.size == 0
      and member.patience == patience
      and member.may_miss == may_miss
      and member.missed.is_empty()
      and member.error is none
  }

  claim fails
    == (old @searches_until_closed == 0
      or has_passed(deadline)
      or any chunk: Size { chunk >= @chunk_count and chunks.has(chunk) })

  // A refusal gives its true reason, and each call counts once toward a close.
  claim if fails SearchError(error) {
    match error {
      :closed => old @searches_until_closed == 0
      :no_such_chunk(chunk) => chunk >= @chunk_count and chunks.has(chunk)
      :canceled => has_passed(deadline)
      :unreadable(_, _) => false
    }
  }

  claim @searches_until_closed == (old @searches_until_closed).map(left => max(left - 1, 0))

  claim @totals == old @totals
  claim every seat: Size {
    (succeeds and seat == result) or @keeps_account(seat, old self)
  }

  claim before Schedule.join(books, _, now) { is_fresh(now) and books.has_no_rest_over(now) }

  if @searches_until_closed == 0 { fail :closed }
  @searches_until_closed = @searches_until_closed.map(count => count - 1)
  if chunks.first_from(@chunk_count) is some(chunk) {
    @wake_loaders_if_needed()
    fail :no_such_chunk(chunk)
  }

  @end_rests()

  // A scattered search takes long to join, so this one's deadline may have passed as others did.
  if @now > deadline {
    @schedule.turn_away(chunks, @now)
    if @loaders_to_wake() is some(key) { key.wake_all() }
    fail :canceled
  }

  member = Member {
    owner: @current_owner(),
    wake: Notify.new(),
    patience,
    may_miss,
    asked_for: proof_only(chunks),
  }

  seat = @schedule.join(chunks, @now)
  @members.grow_to(seat + 1, none)
  @members[seat] = member
  @member_count += 1
  @turns.join(seat)
  seat
}

internal fn Coordinator.ask(edit self, seat: Size, is_quick: Bool) -> SearchStep<Item>
    uses tasks, Clock {
  claim @is_answer(result.action, seat, old self)

  // A wait is timed from this call, so the visit before it doesn't count.
  claim if @schedule.status_of(seat) is :waiting(limit) {
    member_in(@members, seat) is some(member) and limit == @now + member.patience
  }

  claim if @schedule.is_waiting(seat) { is_fresh(@now) }
  claim every other: Size { other == seat or @keeps_limit(other, old self) }

  // However long the patience, the limit only passes once the wait has outlasted it.
  claim if @schedule.status_of(seat) is :waiting(limit)
      and member_in(@members, seat) is some(member) {
    every time: MonotonicTime { (time > limit) == (time - @now > member.patience) }
  }

  // A search that asks now doesn't go ahead of one whose limit has already passed.
  claim if @schedule.status_of(seat) is :waiting(limit) { limit >= @now }

  claim @waits_safely(result.action, seat)
  claim if @must_wake_loaders(old @idle_loaders) { @is_loader_key(result.loaders) }
  claim every other: Size { other == seat or not @has_dozed_off(other, old self) }

  edit member = @member(seat)
  if replace(edit member.is_asking, true) { panic("a search asks for one chunk at a time") }
  patience = member.patience
  if @schedule.take_ready(seat) is some(held) {
    return SearchStep { action: @deliver(seat, held), loaders: @loaders_to_wake() }
  }

  @schedule.ask(seat, @read_clock() + patience)
  @wait_or_finish(seat, takes_turns: is_quick and patience > longest_nap)
}

// A waiting search calls this when it's woken, and just after its limit, so loaders need no timers
// for that.
internal fn Coordinator.look_again(edit self, seat: Size) -> SearchStep<Item> uses tasks, Clock {
  claim @is_answer(result.action, seat, old self)
  claim @waits_safely(result.action, seat)
  claim if result.action is not :visit(_) and @must_wake_loaders(old @idle_loaders) {
    @is_loader_key(result.loaders)
  }

  if not @member(seat).is_asking {
    panic("a search only looks for a chunk that it has asked for")
  }

  if @schedule.status(seat) is :using(held) {
    @turns.arrive(seat)
    return SearchStep { action: @deliver(seat, held), next_search: @next_turn(seat) }
  }

  _ = @read_clock()
  @wait_or_finish(seat, takes_turns: false)
}

fn Coordinator.deliver(edit self, seat: Size, held: Placement) -> SearchAction<Item> {
  proved require @schedule.status_of(seat) == :using(held)
    and member_in(@members, seat) is some(member)
    and member.is_asking
  claim result is :visit(_) and @is_answer(result, seat, old self)

  edit member = @member(seat)
  member.is_asking = false
  member.given = proof_only(member.given + [held.chunk])
  @totals.deliveries += 1
  :visit(@buffers[held.buffer] else panic("a search only gets a buffer that's full"))
}

fn Coordinator.wait_or_finish(edit self, seat: Size, takes_turns: Bool) -> SearchStep<Item> {
  proved require not takes_turns
    or (member_in(@members, seat) is some(member) and member.patience > 5ms)
  claim result.action is not :visit(_) and @is_answer(result.action, seat, old self)
  claim @keeps_loader_key(old self) and identical(@members, old @members)
  claim @waits_safely(result.action, seat)
  claim if @must_wake_loaders(old @idle_loaders) { @is_loader_key(result.loaders) }
  claim every other: Size {
    (takes_turns and other == seat) or not @has_dozed_off(other, old self)
  }

  if takes_turns { @turns.sleep(seat) } else { @turns.leave(seat) }
  wake = @member(seat).wake
  action: SearchAction<Item> = match @schedule.status(seat) {
    :waiting(_) if takes_turns => :wait(wake, longest_nap)
    :waiting(limit) => :wait(wake, if @now > limit { forever } else { limit - @now + 1us })
    :finished => :finish(@member(seat).error)
    :vacant | :between_chunks | :using(_) => panic("only a search that has no chunk waits")
  }

  SearchStep { action, loaders: @loaders_to_wake(), next_search: @next_turn(seat) }
}

// Returns the chunks that the search missed.
internal fn Coordinator.leave(edit self, seat: Size) -> Map<Size, ReadFailed> uses tasks, Clock {
  claim @schedule.status_of(seat) is :vacant and @has_no_new_needs(old self)
  claim member_in(old @members, seat) is some(was) and identical(result, was.missed)
  claim @keeps_needed_rests_even_if_over(old self)

  member = @members[seat].take() else panic("a search keeps its seat until it leaves")
  member.owner.end_wake.cancel()
  @schedule.leave(seat)
  @member_count -= 1
  @turns.leave(seat)
  if @next_turn(seat) is some(key) { key.wake_all() }
  @wake_loaders_if_needed()
  take member.missed
}
