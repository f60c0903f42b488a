// Lets concurrent searches share the chunks of a huge catalog, so that slow storage is read far
// fewer times. This is known as cooperative scanning.
//
// Make a locked port from Coordinator, and provide it around the threads that use it. Each search
// thread calls `search`, and each loader thread calls `run_loader`. The program starts the
// threads, as with `cores.each`, though tasks on one thread will also do.

pub module

import bitset { BitSet }
import tasks { Notify }
import ./core/loaded { Loaded }
import ./core/pace { Pace }
import ./core/schedule { Placement, Schedule }
import ./core/turns { Turns, smallest_crowd }

// A search or a loader that takes turns looks for work after this long, in case a turn has stalled.
const longest_nap = 5ms

pub type BufferCount = Size where it >= 1
pub type TryCount = Size where it >= 1

pub data Options {
  // The catalog's chunks are numbered from 0.
  chunk_count: Size,

  // At most this many chunks are in memory at once, apart from copies (see `run_loader`).
  buffer_count: BufferCount,

  // While nobody is starving, loaders fill spare buffers until each search has this many chunks
  // ready or on their way.
  read_ahead: Size = 2,

  // Searches only miss a chunk once this many reads of it have failed in a row.
  tries: TryCount = 1,

  // A chunk rests for this long between tries, while loaders read others. A negative pause counts
  // as 0s.
  pause: Duration = 0s,
}

// What a loader's `read` fails with.
pub data ReadFailed { reason: Text }

// A chunk that a search didn't get, and why its last try failed.
pub data Miss { chunk: Size, reason: Text }

// Why a search didn't get all of its chunks.
pub type SearchError = no_such_chunk(Size) | unreadable(Size, ReadFailed) | closed | canceled

SearchError is Shown {
  fn text(self) -> Text {
    match self {
      :no_such_chunk(chunk) => "the catalog has no chunk {chunk}"
      :unreadable(chunk, failure) => "couldn't read chunk {chunk}: {failure.reason}"
      :closed => "the coordinator is closed to new searches"
      :canceled => "the search was canceled, or passed its deadline"
    }
  }
}

pub data Report {
  // The reads that loaders have begun, including every try, and any that were thrown away.
  reads: Size = 0,

  // The chunks that searches have been given. Separate scans would have made a read for each.
  deliveries: Size = 0,

  // The reads that failed, or whose loaders were stopped. One that was canceled doesn't count.
  failed_reads: Size = 0,

  // A chunk that couldn't be read counts once for each search that missed it.
  misses: Size = 0,
}

// This is negative if reading ahead has wasted more reads than sharing has saved.
pub fn Report.saved_reads(self) -> Int { @deliveries - @reads }

Report is Shown {
  fn text(self) -> Text {
    counts = "{@reads.with_noun("read", "reads")}, where separate scans would make {@deliveries.with_commas()}"
    summary = "{counts}: {@saving()}"
    if @failed_reads == 0 { return summary }
    failures = @failed_reads.with_noun("failed read", "failed reads")
    "{summary}; {failures}, {@misses.with_noun("miss", "misses")}"
  }
}

fn Report.saving(self) -> Text {
  if @saved_reads() <= 0 { return "no saving" }

  // It's rounded down, so that the saving is never overstated.
  tenths = @saved_reads() * 1000 / @deliveries
  "{tenths / 10}.{tenths % 10}% saved"
}

// The state that searches and loaders share. A chunk is a list of Items, which may be bytes or
// decoded records.
pub port type Coordinator<Item: Copy + Owned> {
  chunk_count: Size,
  tries: TryCount,
  pause: Duration,
  schedule: Schedule,
  turns: Turns = Turns.new(),

  // Searches read these without holding the lock. A loader has the one that it's filling.
  buffers: List<Frozen<Loaded<Item>>?>,

  members: List<Member?> = [],  // By seat.
  member_count: Size = 0,
  loaders: Map<Size, Loader> = Map(),  // By id.
  next_loader_id: Size = 0,
  ends_seen: Int = 0,
  loader_wake: Notify? = none,
  idle_loaders: IdleLoaders = :nobody,
  searches_until_closed: Size? = none,
  totals: Report = Report {},

  // The time when the clock was last read, which a delivery doesn't do. That's soon enough, since a
  // waiting search has it read just after its limit.
  now: MonotonicTime = MonotonicTime.distant_past(),
}
  claim holds_its_chunks(@buffers, @schedule)
  claim has_own_loads(@loaders, @schedule)
  claim @member_count == @members.count(member => member is not none)

  // Each chunk that a search asked for has been given to it once, or missed, or is still to come.
  claim every seat: Size { is_accounted_for(seat, @members, @schedule) }
  claim every pub method except [join, ask, look_again] { @keeps_accounts(old self) }
  claim every pub method except [ask] {
    every seat: Size { not @has_dozed_off(seat, old self) }
  }
  claim every pub method except [start_load, finish_and_start_load] {
    @totals.reads == old @totals.reads
  }

  // A limit can't pass early: the time is never made up, and no wait's limit is moved.
  claim every pub method { @now == old @now or is_fresh(@now) }
  claim every pub method except [ask] {
    every seat: Size { @keeps_limit(seat, old self) }
  }

  // A search that has joined is only failed by a read that went wrong, and never by waiting or by
  // a rewrite.
  claim every pub method except [fail_load] { @fails_only_for_stopped_reads(old self) }

  // Nor does it miss a chunk in any other way, or lose track of one that it has missed.
  claim every pub method except [fail_load] { @misses_only_stopped_reads(old self) }

  // Only a failed read uses a try or starts a rest, and only a rewrite ends a needed rest early.
  claim every pub method except [fail_load] { @uses_no_tries(old self) }
  claim every pub method except [fail_load, mark_rewritten] {
    @keeps_needed_rests_until_over(old self)
  }

  // No rewrite is forgotten or made up, and only the end of a read puts items on offer.
  claim every pub method except [mark_rewritten] { @schedule.has_same_rewrites(old @schedule) }
  claim every pub method except [finish_and_start_load] { @offers_nothing_new(old self) }

  // Loaders are woken by the same key that they were told to wait on.
  claim every pub method { @keeps_loader_key(old self) }

  // It never closes by itself, or changes its options.
  claim every pub method except [close, close_after, join] {
    @searches_until_closed == old @searches_until_closed
  }
  claim every pub method {
    @chunk_count == old @chunk_count and @tries == old @tries and @pause == old @pause
  }

internal type Patience = Duration where it >= 0s

// A search that's under way.
type Member {
  owner: Owner,
  wake: Notify,
  patience: Patience,
  may_miss: Size,
  missed: Map<Size, ReadFailed> = Map(),
  error: SearchError? = none,
  is_asking: Bool = false,  // It has called `ask`, and hasn't yet been given a chunk.
  asked_for: ProofOnly<BitSet>,
  given: ProofOnly<List<Size>> = proof_only([]),
}
  claim (@error is none) == (@missed.size <= @may_miss)

// Napping loaders wake by themselves before long, so they can be left until it's their turn.
type IdleLoaders = nobody | all_napping | some_sleeping

type Loader { owner: Owner, load: Placement? = none }

// The unit of work, such as a server's request, that's running a search or a loader. A panic or a
// limit can stop it at any point, so its end wakes a loader, which frees what it left behind.
type Owner { unit: tasks.UnitId, end_wake: tasks.EndWake }

// A step comes with the keys that its caller has to wake. A wake is a system call, and often gives
// the caller's core to another thread, so it's too slow to do while the lock is held.
internal type SearchStep<Item: Owned> {
  action: SearchAction<Item>,
  loaders: Notify? = none,
  next_search: Notify? = none,
}

type SearchAction<Item: Owned> =
  | visit(Frozen<Loaded<Item>>)
  | wait(Notify, Duration)
  | finish(SearchError?)

internal type LoaderStep<Item: Owned> { action: LoaderAction<Item>, wakes: List<Notify> = [] }

type LoaderAction<Item: Owned> = fill(Size, Frozen<Loaded<Item>>?) | wait(Notify, Duration) | finish

type ReadOutcome<Item: Owned> = read(Loaded<Item>) | failed(ReadFailed)

// This uses no port, so a copy of its result is just like the result of another call.
pub fn Coordinator.new(options: Options) -> Coordinator<Item> uses nothing {
  claim result.now == MonotonicTime.distant_past()
  claim result.chunk_count == options.chunk_count and result.searches_until_closed is none
  claim result.tries == options.tries
    and result.pause == if options.pause < 0s { 0s } else { options.pause }

  Coordinator {
    chunk_count: options.chunk_count,
    tries: options.tries,
    pause: max(options.pause, 0s),
    schedule: Schedule.new(options.chunk_count, options.buffer_count, options.read_ahead),
    buffers: List.filled_by(options.buffer_count, _ => none),
  }
}

// Returns the chunks from `first` up to, but not including, `end`.
pub fn span(first: Size, end: Size) -> BitSet {
  var chunks = BitSet.new()
  _ = chunks.add_range(first, end)
  chunks
}

// Calls `visit` once for each of the `chunks`, with its number and its items, in whatever order
// lets reads be shared. Once the search has waited longer than `patience` for a chunk, it goes
// ahead of the others. A negative patience counts as 0s. If `visit` fails, the search ends with
// that failure. It also fails if a chunk can't be read: to carry on, use `search_lossy`.
//
// Careful: the chunk's buffer is in use until `visit` returns. So a `visit` that waits for another
// search may wait forever, unless there's a buffer left over for that one. Its patience mustn't be
// `forever` either, since the other buffers may be kept for this search.
pub fn search<Item: Copy + Owned, E>(
  scan: port Coordinator<Item>,
  chunks: BitSet,
  patience: Duration = 1s,
  visit: fn(Size, [Item]) fails E,
) fails SearchError | E uses tasks, Clock {
  claim if succeeds { last visit_next<Item> returned false } except [visit]

  var missed = List<Miss>()
  search_lossy(scan, chunks, edit missed, patience, may_miss: 0, visit)
}

// This is like `search`, but carries on without as many as `may_miss` chunks that can't be read.
// One more fails it as unreadable. Whether it succeeds, fails or is canceled, `missed` is set to
// all the chunks that it missed, in order of number.
pub fn search_lossy<Item: Copy + Owned, E>(
  scan: port Coordinator<Item>,
  chunks: BitSet,
  edit missed: List<Miss>,
  patience: Duration = 1s,
  may_miss: Size = 0,
  visit: fn(Size, [Item]) fails E,
) fails SearchError | E uses tasks, Clock {
  // It only succeeds once the coordinator has said that there's nothing left.
  claim if succeeds { last visit_next<Item> returned false } except [visit]

  missed.clear()

  // If a loader was stopped before this search began, its read mustn't count against this one.
  scan.free_what_stopped_work_held()
  seat = scan.join(chunks, max(patience, 0s), may_miss, own_deadline()) catch :canceled {
    _ = may_wait()  // This lets other tasks run, even if the caller keeps searching.
    fail SearchError.canceled
  }

  {
    var pace = Pace.new()
    while visit_next(scan, seat, edit pace, visit) {}
  } catch e {
    // If one was stopped since, and no other has noticed, this search has a miss to hear of.
    scan.free_what_stopped_work_held()
    missed = in_order(scan.leave(seat))
    fail e
  }

  missed = in_order(scan.leave(seat))
}

// The coordinator can't ask whether a task is canceled while its lock is held, so it's told this.
fn own_deadline() -> MonotonicTime {
  if is_canceled() { return MonotonicTime.distant_past() }
  left = deadline_left()
  if left >= forever { return MonotonicTime.distant_future() }

  // The clock is read last, so that the result is never too early.
  Clock.monotonic() + left
}

fn in_order(missed: Map<Size, ReadFailed>) -> List<Miss> {
  claim lists_in_order(result, missed)

  missed.keys().sorted().map(chunk => Miss { chunk, reason: missed[chunk].reason })
}

// Returns false if the search has no chunks left. Its reference to the buffer ends with this call,
// so that a loader can later refill the same memory.
fn visit_next<Item: Copy + Owned, E>(
  scan: port Coordinator<Item>,
  seat: Size,
  edit pace: Pace,
  visit: fn(Size, [Item]) fails E,
) -> Bool fails SearchError | E {
  claim before visit_chunk<Item>(loaded, _) {
    last wake_others<Item> returned :visit(given) and identical(given, loaded)
  } except [visit]

  claim if succeeds { visit_chunk.calls.size == Int(result) } except [visit]
  claim if succeeds and not result { last wake_others<Item> returned :finish(none) } except [visit]

  if not may_wait() { fail SearchError.canceled }
  var action = wake_others(scan.ask(seat, pace.is_quick()))
  while action is :wait(wake, timeout) {
    invariant last wake_others<Item> returned given and identical(given, action)

    _ = wake.wait(timeout)
    if is_canceled() { fail SearchError.canceled }
    action = wake_others(scan.look_again(seat))
  }

  if action is :finish(some(error)) { fail error }
  :visit(loaded) = action else return false
  start = Clock.monotonic()
  visit_chunk(loaded, visit)
  pace.record(Clock.monotonic() - start)
  true
}

// A claim can't name the calls of a parameter, so those above name this.
inline fn visit_chunk<Item: Owned, E>(loaded: Frozen<Loaded<Item>>, visit: fn(Size, [Item]) fails E)
    fails E {
  visit(loaded.chunk, loaded.items)
}

// A claim can't name the calls of a function in `tasks` either, so claims name these.
inline fn may_wait() -> Bool uses tasks { tasks.may_wait() }
inline fn is_canceled() -> Bool uses tasks { tasks.is_canceled() }
inline fn deadline_left() -> Duration uses tasks { tasks.deadline_left() }
inline fn has_ended(unit: tasks.UnitId) -> Bool uses tasks { unit.has_ended() }

fn wake_others<Item: Owned>(take step: SearchStep<Item>) -> SearchAction<Item> {
  claim identical(result, step.action)

  if step.loaders is some(key) { key.wake_all() }
  if step.next_search is some(key) { key.wake_all() }
  take step.action
}

// Fills buffers until the coordinator is closed and its searches have ended, or until this task is
// canceled. `read` is given a chunk's number and an empty list, to which it adds the chunk's items.
// The list keeps its memory from one chunk to the next.
//
// If `read` fails, its chunk is tried again as the options say, and after the last try the searches
// that need it miss it. If the last loader is canceled or stopped, searches wait for another, even
// after a close. So restart it, or cancel them.
//
// Careful: in `tasks.isolated`, a pool or a server's request, the runtime copies a buffer each time
// that it's refilled. That takes time, and room for one more chunk.
pub fn run_loader<Item: Copy + Owned>(
  scan: port Coordinator<Item>,
  read: fn(Size, edit List<Item>) fails ReadFailed,
) uses tasks, Clock {
  id = scan.add_loader()
  var pace = Pace.new(), step = start_load(scan, id, is_quick: false)
  loop {
    LoaderStep { action, wakes } = take step
    for key in wakes { key.wake_all() }
    step = match take action {
      :fill(chunk, buffer) => fill(scan, id, edit pace, chunk, buffer, read)
      :wait(wake, timeout) => {
        if wake.wait(timeout) is :timed_out { scan.end_stalled_turns() }
        start_load(scan, id, pace.is_quick())
      }
      :finish => break
    }
  }

  scan.remove_loader(id)
}

fn start_load<Item: Copy + Owned>(
  scan: port Coordinator<Item>,
  id: Size,
  is_quick: Bool,
) -> LoaderStep<Item> {
  if may_wait() { scan.start_load(id, is_quick) } else { LoaderStep { action: :finish } }
}

fn fill<Item: Copy + Owned>(
  scan: port Coordinator<Item>,
  id: Size,
  edit pace: Pace,
  chunk: Size,
  take buffer: Frozen<Loaded<Item>>?,
  read: fn(Size, edit List<Item>) fails ReadFailed,
) -> LoaderStep<Item> {
  memory = match take buffer {
    some(used) => used.into_owned().into_memory()
    none => List<Item>()
  }

  start = Clock.monotonic()
  outcome: ReadOutcome<Item> = (:read(Loaded.read(chunk, memory, read))) catch e { :failed(e) }
  pace.record(Clock.monotonic() - start)

  // A cancel may have cut the read short, so neither its items nor its failure can be trusted.
  if not may_wait() {
    scan.abandon_load(id)
    return LoaderStep { action: :finish }
  }

  match take outcome {
    :read(loaded) => scan.finish_and_start_load(id, pace.is_quick(), Frozen.of(loaded))
    :failed(failure) => {
      // A search that was stopped during the read no longer needs the chunk, so can't miss it.
      scan.free_what_stopped_work_held()
      scan.fail_load(id, failure)
      scan.start_load(id, pace.is_quick())
    }
  }
}

// Returns the counts so far.
pub fn Coordinator.report(self) -> Report uses nothing { @totals }

// Refuses any more searches. Those under way carry on, and then the loaders return.
pub fn Coordinator.close(edit self) uses tasks, Clock { @close_after(0) }

// Closes the coordinator once `search` has been called this many more times, as for a batch. It
// doesn't put off a close that would have come sooner.
pub fn Coordinator.close_after(edit self, search_count: Size) uses tasks, Clock {
  claim @searches_until_closed
    == if old @searches_until_closed is some(left) and left < search_count {
      left
    } else {
      search_count
    }

  @searches_until_closed = min(search_count, @searches_until_closed else search_count)
  @wake_loaders_if_needed()
}

// Call this once a chunk has been rewritten in storage. No search is then given items from a read
// of it that began earlier, though one that already has them keeps them. The tries that it has
// used and any rest are forgotten. This works at any time, even after a close, and never waits for
// storage or for a search. It only fails with `:no_such_chunk`.
//
// Careful: a chunk that's rewritten during every read of it is never delivered.
pub fn Coordinator.mark_rewritten(edit self, chunk: Size) fails SearchError uses tasks, Clock {
  claim fails == (chunk >= @chunk_count)
  claim if fails SearchError(error) { error == :no_such_chunk(chunk) and identical(self, old self) }
  claim if succeeds { @schedule.has_forgotten(chunk) }
  claim if succeeds {
    every held: Placement { held.chunk != chunk or not @schedule.is_ready(held) }
  }

  claim every other: Size {
    other == chunk or @schedule.keeps_needed_rest(other, old @schedule)
  }

  if chunk >= @chunk_count { fail :no_such_chunk(chunk) }

  // If a loader has been stopped, its read has already failed, and mustn't count as under way.
  @free_what_stopped_work_held()
  @schedule.mark_rewritten(chunk)

  // Even a napping loader is woken, since a whole nap would leave no time to begin the read.
  if @schedule.can_load(@read_clock()) { @wake_idle_loaders() }
}

internal fn Coordinator.join(
  edit self,
  chunks: BitSet,
  patience: Patience,
  may_miss: Size,
  deadline: MonotonicTime,
) -> Size fails SearchError uses tasks, Clock {
  claim if succeeds {
    member_in(old @members, result) is none
      and member_in(@members, result) is some(member)
      and identical(member.asked_for, chunks)
      and member.given.size == 0
      and member.patience == patience
      and member.may_miss == may_miss
      and member.missed.is_empty()
      and member.error is none
  }

  claim fails
    == (old @searches_until_closed == 0
      or has_passed(deadline)
      or any chunk: Size { chunk >= @chunk_count and chunks.has(chunk) })

  // A refusal gives its true reason, and each call counts once toward a close.
  claim if fails SearchError(error) {
    match error {
      :closed => old @searches_until_closed == 0
      :no_such_chunk(chunk) => chunk >= @chunk_count and chunks.has(chunk)
      :canceled => has_passed(deadline)
      :unreadable(_, _) => false
    }
  }

  claim @searches_until_closed == (old @searches_until_closed).map(left => max(left - 1, 0))

  claim @totals == old @totals
  claim every seat: Size {
    (succeeds and seat == result) or @keeps_account(seat, old self)
  }

  claim before Schedule.join(books, _, now) { is_fresh(now) and books.has_no_rest_over(now) }

  if @searches_until_closed == 0 { fail :closed }
  @searches_until_closed = @searches_until_closed.map(count => count - 1)
  if chunks.first_from(@chunk_count) is some(chunk) {
    @wake_loaders_if_needed()
    fail :no_such_chunk(chunk)
  }

  @end_rests()

  // A scattered search takes long to join, so this one's deadline may have passed as others did.
  if @now > deadline {
    @schedule.turn_away(chunks, @now)
    if @loaders_to_wake() is some(key) { key.wake_all() }
    fail :canceled
  }

  member = Member {
    owner: @current_owner(),
    wake: Notify.new(),
    patience,
    may_miss,
    asked_for: proof_only(chunks),
  }

  seat = @schedule.join(chunks, @now)
  @members.grow_to(seat + 1, none)
  @members[seat] = member
  @member_count += 1
  @turns.join(seat)
  seat
}

internal fn Coordinator.ask(edit self, seat: Size, is_quick: Bool) -> SearchStep<Item>
    uses tasks, Clock {
  claim @is_answer(result.action, seat, old self)

  // A wait is timed from this call, so the visit before it doesn't count.
  claim if @schedule.status_of(seat) is :waiting(limit) {
    member_in(@members, seat) is some(member) and limit == @now + member.patience
  }

  claim if @schedule.is_waiting(seat) { is_fresh(@now) }
  claim every other: Size { other == seat or @keeps_limit(other, old self) }

  // However long the patience, the limit only passes once the wait has outlasted it.
  claim if @schedule.status_of(seat) is :waiting(limit)
      and member_in(@members, seat) is some(member) {
    every time: MonotonicTime { (time > limit) == (time - @now > member.patience) }
  }

  // A search that asks now doesn't go ahead of one whose limit has already passed.
  claim if @schedule.status_of(seat) is :waiting(limit) { limit >= @now }

  claim @waits_safely(result.action, seat)
  claim if @must_wake_loaders(old @idle_loaders) { @is_loader_key(result.loaders) }
  claim every other: Size { other == seat or not @has_dozed_off(other, old self) }

  edit member = @member(seat)
  if replace(edit member.is_asking, true) { panic("a search asks for one chunk at a time") }
  patience = member.patience
  if @schedule.take_ready(seat) is some(held) {
    return SearchStep { action: @deliver(seat, held), loaders: @loaders_to_wake() }
  }

  @schedule.ask(seat, @read_clock() + patience)
  @wait_or_finish(seat, takes_turns: is_quick and patience > longest_nap)
}

// A waiting search calls this when it's woken, and just after its limit, so loaders need no timers
// for that.
internal fn Coordinator.look_again(edit self, seat: Size) -> SearchStep<Item> uses tasks, Clock {
  claim @is_answer(result.action, seat, old self)
  claim @waits_safely(result.action, seat)
  claim if result.action is not :visit(_) and @must_wake_loaders(old @idle_loaders) {
    @is_loader_key(result.loaders)
  }

  if not @member(seat).is_asking {
    panic("a search only looks for a chunk that it has asked for")
  }

  if @schedule.status(seat) is :using(held) {
    @turns.arrive(seat)
    return SearchStep { action: @deliver(seat, held), next_search: @next_turn(seat) }
  }

  _ = @read_clock()
  @wait_or_finish(seat, takes_turns: false)
}

fn Coordinator.deliver(edit self, seat: Size, held: Placement) -> SearchAction<Item> {
  proved require @schedule.status_of(seat) == :using(held)
    and member_in(@members, seat) is some(member)
    and member.is_asking
  claim result is :visit(_) and @is_answer(result, seat, old self)

  edit member = @member(seat)
  member.is_asking = false
  member.given = proof_only(member.given + [held.chunk])
  @totals.deliveries += 1
  :visit(@buffers[held.buffer] else panic("a search only gets a buffer that's full"))
}

fn Coordinator.wait_or_finish(edit self, seat: Size, takes_turns: Bool) -> SearchStep<Item> {
  proved require not takes_turns
    or (member_in(@members, seat) is some(member) and member.patience > 5ms)
  claim result.action is not :visit(_) and @is_answer(result.action, seat, old self)
  claim @keeps_loader_key(old self) and identical(@members, old @members)
  claim @waits_safely(result.action, seat)
  claim if @must_wake_loaders(old @idle_loaders) { @is_loader_key(result.loaders) }
  claim every other: Size {
    (takes_turns and other == seat) or not @has_dozed_off(other, old self)
  }

  if takes_turns { @turns.sleep(seat) } else { @turns.leave(seat) }
  wake = @member(seat).wake
  action: SearchAction<Item> = match @schedule.status(seat) {
    :waiting(_) if takes_turns => :wait(wake, longest_nap)
    :waiting(limit) => :wait(wake, if @now > limit { forever } else { limit - @now + 1us })
    :finished => :finish(@member(seat).error)
    :vacant | :between_chunks | :using(_) => panic("only a search that has no chunk waits")
  }

  SearchStep { action, loaders: @loaders_to_wake(), next_search: @next_turn(seat) }
}

// Returns the key of the next search in this one's lane, if its turn has come.
fn Coordinator.next_turn(edit self, seat: Size) -> Notify? {
  @member(try @turns.next_after(seat)).wake
}

// Returns the chunks that the search missed.
internal fn Coordinator.leave(edit self, seat: Size) -> Map<Size, ReadFailed> uses tasks, Clock {
  claim @schedule.status_of(seat) is :vacant and @has_no_new_needs(old self)
  claim member_in(old @members, seat) is some(was) and identical(result, was.missed)
  claim @keeps_needed_rests_even_if_over(old self)

  member = @members[seat].take() else panic("a search keeps its seat until it leaves")
  member.owner.end_wake.cancel()
  @schedule.leave(seat)
  @member_count -= 1
  @turns.leave(seat)
  if @next_turn(seat) is some(key) { key.wake_all() }
  @wake_loaders_if_needed()
  take member.missed
}

internal fn Coordinator.add_loader(edit self) -> Size uses tasks {
  id = @next_loader_id
  @next_loader_id += 1
  @loaders[id] = Loader { owner: @current_owner() }
  id
}

internal fn Coordinator.remove_loader(edit self, id: Size) uses tasks {
  claim @has_no_new_loads(old self)

  @loader(id).owner.end_wake.cancel()
  _ = @loaders.swap_remove(id)

  // The end of an Owner wakes only one loader, which may have been this one.
  @loader_key().wake_all()
}

internal fn Coordinator.start_load(edit self, id: Size, is_quick: Bool) -> LoaderStep<Item>
    uses tasks, Clock {
  claim @totals.reads == old @totals.reads + Int(result.action is :fill(_, _))
  claim if result.action is :wait(key, timeout) { @idles_safely(key, timeout) }

  @next_load(id, is_quick, [])
}

// Doing both at once saves a wait for the lock.
internal fn Coordinator.finish_and_start_load(
  edit self,
  id: Size,
  is_quick: Bool,
  take loaded: Frozen<Loaded<Item>>,
) -> LoaderStep<Item> uses tasks, Clock {
  claim @totals.reads == old @totals.reads + Int(result.action is :fill(_, _))
  claim if result.action is :wait(key, timeout) { @idles_safely(key, timeout) }

  // These items are all that's newly on offer, and only if their read wasn't outdated.
  claim every held: Placement {
    @offers_nothing_new_in(held, old self)
      or (load_of(old @loaders, id) == held
        and not (old self).has_outdated_load(id)
        and identical(@buffers.get(held.buffer), some(some(old loaded))))
  }

  claim before Schedule.finish_load(books, index) {
    not books.is_outdated_load(books.placement(index))
  }

  // Each search that was waiting for them is then woken at once, unless it's only napping.
  claim (old self).has_outdated_load(id) or every seat: Size {
    if (old @schedule).is_waiting(seat) and (old @schedule).needs(seat, loaded.chunk) {
      (old @turns).phase_of(seat) is :asleep or is_woken(seat, old @members, result.wakes)
    }
  }

  claim before Schedule.abandon_load(_, _, now) { is_fresh(now) }

  load = @take_load(id)
  if loaded.chunk != load.chunk { panic("a loader reads the chunk that it's given") }
  @buffers[load.buffer] = loaded
  if @schedule.is_outdated(load.buffer) {
    // The buffer only keeps these items so that their memory is used again.
    @schedule.abandon_load(load.buffer, @read_clock())
    prove @has_no_new_loads(old self)
    return @next_load(id, is_quick, [])
  }

  fed = @schedule.finish_load(load.buffer)
  prove @has_no_new_loads(old self) and @has_no_new_needs(old self)
  @next_load(id, is_quick, @enqueue_for_turns(fed))
}

// Queues those of these searches that take turns, and returns the keys of the others.
fn Coordinator.enqueue_for_turns(edit self, seats: [Size]) -> List<Notify> {
  claim every seat in seats {
    (old @turns).phase_of(seat) is :asleep or is_woken(seat, @members, result)
  }

  claim every seat: Size { not @has_dozed_off(seat, old self) }
  claim identical(@members, old @members)

  var wakes = List<Notify>()
  for seat in seats {
    if not @turns.enqueue(seat) { wakes.push(@member(seat).wake) }
  }

  wakes
}

fn Coordinator.next_load(
  edit self,
  id: Size,
  is_quick: Bool,
  take wakes: List<Notify>,
) -> LoaderStep<Item> {
  claim @keeps_accounts(old self)
  claim @totals.reads == old @totals.reads + Int(result.action is :fill(_, _))
  claim if result.action is :wait(key, timeout) { @idles_safely(key, timeout) }
  claim every seat: Size { not @has_dozed_off(seat, old self) }
  claim wakes.is_prefix_of(result.wakes)
  claim @now == old @now or is_fresh(@now)
  claim every seat: Size { @keeps_limit(seat, old self) }
  claim @fails_only_for_stopped_reads(old self) and @misses_only_stopped_reads(old self)
  claim @uses_no_tries(old self) and @keeps_needed_rests_until_over(old self)
  claim @offers_nothing_new(old self) and @keeps_loader_key(old self)
  claim before Schedule.start_load(books, time) { is_fresh(time) and books.has_no_rest_over(time) }

  @free_what_stopped_work_held()
  if @is_done() { return LoaderStep { action: :finish, wakes } }

  takes_turns = is_quick and @member_count >= smallest_crowd
  @end_rests()
  started = @reserve_buffer(id)
  @turns.set_loaders_turn(takes_turns and started is not none)
  for seat in @turns.start_all() { wakes.push(@member(seat).wake) }
  action = take started
    else return LoaderStep { action: @go_idle(naps: takes_turns and @turns.is_busy()), wakes }

  if @loaders_to_wake() is some(key) { wakes.push(key) }
  LoaderStep { action, wakes }
}

fn Coordinator.reserve_buffer(edit self, id: Size) -> LoaderAction<Item>? {
  // The loader is told to read the chunk that the rules choose.
  claim if result is some(action) {
    action is :fill(chunk, _)
      and (old @schedule).is_right_choice(chunk, @now)
      and not (old @schedule).is_resting(chunk)
      and load_of(@loaders, id)?.chunk == chunk
  }

  edit loader = @loaders.get(id) else panic("a loader keeps its id until it's removed")
  load = try @schedule.start_load(@now)
  loader.load = load
  @totals.reads += 1
  :fill(load.chunk, @buffers[load.buffer].take())
}

fn Coordinator.go_idle(edit self, naps: Bool) -> LoaderAction<Item> {
  // Each idle loader has its own timer, since any other may be busy or gone by then.
  timeout = if @schedule.next_rest_end() is some(end) { end - @now } else { forever }
  if not naps {
    @idle_loaders = :some_sleeping
    return :wait(@loader_key(), timeout)
  }

  if @idle_loaders is :nobody { @idle_loaders = :all_napping }
  :wait(@loader_key(), min(timeout, longest_nap))
}

internal fn Coordinator.end_stalled_turns(edit self) uses nothing { @turns.end_all() }

internal fn Coordinator.abandon_load(edit self, id: Size) uses tasks, Clock {
  claim before Schedule.abandon_load(_, _, now) { is_fresh(now) }

  load = @take_load(id)
  @schedule.abandon_load(load.buffer, @read_clock())
  @wake_loaders_if_needed()
}

internal fn Coordinator.fail_load(edit self, id: Size, failure: ReadFailed) uses tasks, Clock {
  // No search is affected if the read was outdated, or if the chunk has tries left, and so rests.
  // Otherwise it's missed.
  claim load_of(old @loaders, id) is some(load)
    and if (old self).has_outdated_load(id) {
      @has_done_no_harm(old self)
    } else if (old @schedule).tries_used(load.chunk) + 1 < @tries {
      @has_rested(load.chunk, old self)
    } else {
      @has_lost(load.chunk, failure, old self)
    }

  claim @totals.failed_reads == old @totals.failed_reads + 1
  claim @has_no_new_needs(old self) and @has_no_new_loads(old self)

  load = @loader(id).load else panic("a load ends only once")
  if @schedule.is_outdated(load.buffer) {
    @fail_outdated_load(id)
  } else if @schedule.tries_used(load.chunk) + 1 < @tries {
    @rest_load(id)
  } else {
    @lose_chunk(id, failure)
  }
}

// The failure is counted, but says nothing about the chunk as it is now.
fn Coordinator.fail_outdated_load(edit self, id: Size) {
  claim @has_done_no_harm(old self) and @only_drops_needs(old self) and @keeps_accounts(old self)
  claim @has_no_new_loads(old self)
    and @offers_nothing_new(old self)
    and @keeps_loader_key(old self)
  claim @totals == Report { ..old @totals, failed_reads: @totals.failed_reads }
  claim @totals.failed_reads == old @totals.failed_reads + 1
  claim @now == old @now or is_fresh(@now)

  @abandon_load(id)
  @totals.failed_reads += 1
}

fn Coordinator.rest_load(edit self, id: Size) {
  proved require not @has_outdated_load(id)
  claim load_of(old @loaders, id) is some(load) and @has_rested(load.chunk, old self)
  claim before Schedule.rest_load(_, _, time, _) { is_fresh(time) }

  load = @take_load(id)
  now = @read_clock()
  @schedule.rest_load(load.buffer, now, until: now + @pause)
  @totals.failed_reads += 1

  // Idle loaders have to set their timers, even if there's nothing for them to read now.
  @wake_idle_loaders()
}

// Ends a load whose failure was its chunk's last try.
fn Coordinator.lose_chunk(edit self, id: Size, failure: ReadFailed) {
  proved require not @has_outdated_load(id)
  claim @offers_nothing_new(old self)
  claim load_of(old @loaders, id) is some(load) and @has_lost(load.chunk, failure, old self)
  claim @keeps_accounts(old self) and @keeps_loader_key(old self)
  claim @only_drops_needs(old self) and @has_no_new_loads(old self)
  claim @totals.failed_reads == old @totals.failed_reads + 1
  claim @now == old @now or is_fresh(@now)

  @end_if_over(@record_misses(id, failure))
  @wake_loaders_if_needed()
}

// Returns the seats of the searches that have missed a loader's chunk.
fn Coordinator.record_misses(edit self, id: Size, failure: ReadFailed) -> List<Size> {
  proved require not @has_outdated_load(id)
  claim @offers_nothing_new(old self)
  claim load_of(old @loaders, id) is some(load) and @has_lost(load.chunk, failure, old self)
  claim @only_drops_needs(old self) and @has_no_new_loads(old self)
  claim @totals.failed_reads == old @totals.failed_reads + 1
  claim every seat: Size {
    result.has(seat) or identical(member_in(@members, seat), member_in(old @members, seat))
  }

  claim before Schedule.fail_load(_, _, now) { is_fresh(now) }

  load = @take_load(id)
  seats = @schedule.fail_load(load.buffer, @read_clock())
  @totals.failed_reads += 1
  @totals.misses += seats.size
  for done, seat in seats {
    invariant @members.size == old @members.size
      and @member_count == @members.count(member => member is not none)
    invariant every other in 0..@members.size {
      if (old @members)[other] is some(was) {
        @members[other] is some(member)
          and if seats[..done].has(other) {
            member.has_missed(load.chunk, failure, was)
          } else {
            identical(member, was)
          }
      } else {
        @members[other] is none
      }
    }

    edit member = @members[seat] else panic("a search keeps its seat until it leaves")
    member.miss(load.chunk, failure)
  }

  prove every seat: Size {
    if member_in(old @members, seat) is some(was) {
      member_in(@members, seat) is some(member)
        and if seats.has(seat) {
          member.has_missed(load.chunk, failure, was)
        } else {
          identical(member, was)
        }
    } else {
      member_in(@members, seat) is none
    }
  }

  prove every seat: Size { is_accounted_for(seat, @members, @schedule) }

  seats
}

// Ends those of these searches that have missed one chunk too many, or all that they had left.
fn Coordinator.end_if_over(edit self, seats: [Size]) {
  claim @only_drops_needs(old self)
  claim every seat in seats {
    if member_in(@members, seat)?.error is not none { not @schedule.has_needs(seat) }
  }

  for seat in seats {
    invariant holds_its_chunks(@buffers, @schedule) and has_own_loads(@loaders, @schedule)
    invariant every other: Size { is_accounted_for(other, @members, @schedule) }

    member = @members[seat] else panic("a search keeps its seat until it leaves")
    if member.error is not none { @schedule.drop_needs(seat) }
    if member.error is not none or @schedule.status(seat) is :finished { member.wake.wake_all() }
  }
}

fn Member.miss(edit self, chunk: Size, failure: ReadFailed) {
  claim @has_missed(chunk, failure, old self)

  @missed[chunk] = failure
  if @missed.size > @may_miss { @error = :unreadable(chunk, failure) }
}

fn Coordinator.take_load(edit self, id: Size) -> Placement {
  claim @schedule.is_loading(result) and load_of(old @loaders, id) == result
  claim every other: Size { load_of(@loaders, other)?.buffer != result.buffer }

  @loader(id).load.take() else panic("a load ends only once")
}

fn Coordinator.current_owner(edit self) -> Owner {
  Owner { unit: tasks.current_unit(), end_wake: @loader_key().wake_one_at_end() }
}

internal fn Coordinator.free_what_stopped_work_held(edit self) uses tasks, Clock {
  claim @keeps_accounts(old self) and @totals.reads == old @totals.reads
  claim every seat: Size { not @has_dozed_off(seat, old self) }

  claim @keeps_needed_rests_even_if_over(old self)

  ends = tasks.end_wake_count()
  if replace(edit @ends_seen, ends) == ends { return }
  owners_before = @member_count + @loaders.size
  for seat in 0..@members.size {
    invariant @now == old @now or is_fresh(@now)
    invariant @keeps_loader_key(old self) and has_own_loads(@loaders, @schedule)
    invariant @misses_only_stopped_reads(old self)
    invariant @uses_no_tries(old self) and @keeps_needed_rests_even_if_over(old self)
    invariant @fails_only_for_stopped_reads(old self) and @has_no_new_needs(old self)

    if @members[seat] is some(member) and has_ended(member.owner.unit) { _ = @leave(seat) }
  }

  for id, loader in copy @loaders {
    invariant @now == old @now or is_fresh(@now)
    invariant @keeps_loader_key(old self) and has_own_loads(@loaders, @schedule)
    invariant @fails_only_for_stopped_reads(old self) and @has_no_new_needs(old self)
    invariant @has_no_new_loads(old self)
    invariant @misses_only_stopped_reads(old self)
    invariant @uses_no_tries(old self) and @keeps_needed_rests_even_if_over(old self)

    if not has_ended(loader.owner.unit) { continue }

    if loader.load is some(load) and @schedule.is_outdated(load.buffer) {
      @fail_outdated_load(id)
    } else if loader.load is not none {
      // Its read isn't left to another loader, since a chunk that stopped one may stop them all.
      @lose_chunk(id, ReadFailed { reason: "its loader was stopped" })
    }

    @remove_loader(id)
  }

  // What was stopped may have been given keys, and not yet woken them.
  if @member_count + @loaders.size == owners_before { return }
  @loader_key().wake_all()
  for member in @members {
    if member is some(present) { present.wake.wake_all() }
  }
}

// Returns the key that loaders wait on. It's made when it's first needed, so that copies of a new
// coordinator each get their own.
fn Coordinator.loader_key(edit self) -> Notify {
  claim @loader_wake == result and (old @loader_wake is none or result == old @loader_wake)

  if @loader_wake is some(key) { return key }
  key = Notify.new()
  @loader_wake = key
  key
}

// Every change ends with this. A wake costs far more than finding out whether one is needed.
fn Coordinator.loaders_to_wake(edit self) -> Notify? {
  claim if @must_wake_loaders(old @idle_loaders) { @is_loader_key(result) }
  claim result is not none or @idle_loaders == old @idle_loaders
  claim @keeps_loader_key(old self)

  if @idle_loaders is :nobody { return none }
  if @idle_loaders is :all_napping and @turns.is_busy() and not @schedule.may_have_overdue(@now) {
    return none
  }

  if not @is_done() and not @schedule.can_load(@now) { return none }
  @idle_loaders = :nobody
  @loader_key()
}

// This is for changes that are too rare for the wake's time to matter.
fn Coordinator.wake_loaders_if_needed(edit self) {
  _ = @read_clock()
  if @loaders_to_wake() is some(key) { key.wake_all() }
}

fn Coordinator.wake_idle_loaders(edit self) {
  if replace(edit @idle_loaders, :nobody) is not :nobody { @loader_key().wake_all() }
}

// Reads the clock, and ends the rests that are over. Who's starving depends on that, so this comes
// before a load is chosen or a search joins.
fn Coordinator.end_rests(edit self) { @schedule.end_rests(@read_clock()) }

fn Coordinator.read_clock(edit self) -> MonotonicTime {
  @now = Clock.monotonic()
  @now
}

fn Coordinator.is_done(self) -> Bool { @searches_until_closed == 0 and @member_count == 0 }

fn Coordinator.member(self, seat: Size) -> edit Member {
  @members[seat] else panic("a search keeps its seat until it leaves")
}

fn Coordinator.loader(self, id: Size) -> edit Loader {
  @loaders.get(id) else panic("a loader keeps its id until it's removed")
}

// The claims above are written in these terms.

// Each buffer that's on offer or in use holds the chunk that the schedule says it does.
spec fn holds_its_chunks<Item: Copy + Owned>(
  buffers: [Frozen<Loaded<Item>>?],
  schedule: Schedule,
) -> Bool {
  buffers.size == schedule.buffer_count()
    and (every held: Placement {
      if schedule.is_ready(held) { holds(buffers, held) }
    })
    and every seat: Size {
      if schedule.status_of(seat) is :using(held) { holds(buffers, held) }
    }
}

spec fn holds<Item: Copy + Owned>(buffers: [Frozen<Loaded<Item>>?], held: Placement) -> Bool {
  held.buffer < buffers.size and buffers[held.buffer] is some(loaded) and loaded.chunk == held.chunk
}

// Each loader's load is one that's under way, and that no other loader has.
spec fn has_own_loads(loaders: Map<Size, Loader>, schedule: Schedule) -> Bool {
  every id: Size {
    if load_of(loaders, id) is some(load) {
      schedule.is_loading(load) and every other: Size {
        other == id or load_of(loaders, other)?.buffer != load.buffer
      }
    }
  }
}

spec fn load_of(loaders: Map<Size, Loader>, id: Size) -> Placement? {
  if loaders.get(id) is some(loader) { loader.load } else { none }
}

spec fn member_in(members: [Member?], seat: Size) -> Member? {
  if seat < members.size { members[seat] } else { none }
}

spec fn is_accounted_for(seat: Size, members: [Member?], schedule: Schedule) -> Bool {
  status = schedule.status_of(seat)
  member = member_in(members, seat) else return status is :vacant
  status is not :vacant and (member.is_asking or status is not :waiting(_)) and every chunk: Size {
    is_handed_over = member.is_asking and status is :using(held) and held.chunk == chunk
    times = member.times_settled(chunk) + Int(is_handed_over) + Int(schedule.needs(seat, chunk))
    times == Int(member.asked_for.has(chunk)) or (times == 0 and member.error is not none)
  }
}

internal spec fn lists_in_order(list: [Miss], missed: Map<Size, ReadFailed>) -> Bool {
  (every index in 1..list.size { list[index - 1].chunk < list[index].chunk })
    and (every chunk: Size {
      if missed.has(chunk) {
        any miss in list { miss.chunk == chunk }
      }
    })
    and every miss in list {
      missed.get(miss.chunk) is some(failure) and failure.reason == miss.reason
    }
}

// How often the search has been given this chunk, or has missed it.
spec fn Member.times_settled(self, chunk: Size) -> Int {
  @given.count_of(chunk) + Int(@missed.has(chunk))
}

// The search has one more miss, and has failed just if that's one too many.
spec fn Member.has_missed(self, chunk: Size, failure: ReadFailed, was: Member) -> Bool {
  identical(self, Member { ..was, missed: @missed, error: @error })
    and (every other: Size {
      @missed.get(other) == if other == chunk { some(failure) } else { was.missed.get(other) }
    })
    and @error == if @missed.size > @may_miss { :unreadable(chunk, failure) } else { was.error }
}

// Unless the search has left, nothing has changed what it asked for or has been given.
spec fn Coordinator.keeps_account(self, seat: Size, before: Coordinator<Item>) -> Bool {
  member = member_in(@members, seat) else return true
  member_in(before.members, seat) is some(was)
    and identical(member.asked_for, was.asked_for)
    and member.patience == was.patience
    and member.may_miss == was.may_miss
    and member.given == was.given
}

spec fn Coordinator.keeps_accounts(self, before: Coordinator<Item>) -> Bool {
  @totals.deliveries == before.totals.deliveries
    and every seat: Size { @keeps_account(seat, before) }
}

spec fn Coordinator.is_answer(
  self,
  action: SearchAction<Item>,
  seat: Size,
  before: Coordinator<Item>,
) -> Bool {
  was = member_in(before.members, seat) else return false
  member = member_in(@members, seat) else return false
  identical(member.asked_for, was.asked_for)
    and member.patience == was.patience
    and member.may_miss == was.may_miss
    and (every other: Size { other == seat or @keeps_account(other, before) })
    and @totals.reads == before.totals.reads
    and @totals.deliveries == before.totals.deliveries + Int(action is :visit(_))
    and match action {
      :visit(loaded) => was.asked_for.has(loaded.chunk)
        and not was.given.has(loaded.chunk)
        and member.given == was.given + [loaded.chunk]
        and @schedule.status_of(seat) is :using(held)
        and identical(@buffers.get(held.buffer), some(some(loaded)))
      :wait(_, _) =>
        member.given == was.given and @schedule.has_needs(seat) and not @schedule.has_ready(seat)
      :finish(error) => member.given == was.given
        and error == member.error
        and (error is not none
          or every chunk: Size { member.times_settled(chunk) == Int(was.asked_for.has(chunk)) })
    }
}

// A search only has a new error if a loader was stopped as it read a chunk that the search needed.
spec fn Coordinator.fails_only_for_stopped_reads(self, before: Coordinator<Item>) -> Bool {
  every seat: Size {
    if member_in(@members, seat)?.error is some(error) {
      member_in(before.members, seat)?.error == error
        or (error is :unreadable(chunk, _)
          and before.schedule.needs(seat, chunk)
          and before.has_stopped_read(chunk))
    }
  }
}

// A search only has a new miss if a loader was stopped as it read that chunk, which it needed.
spec fn Coordinator.misses_only_stopped_reads(self, before: Coordinator<Item>) -> Bool {
  every seat: Size {
    every chunk: Size {
      member_in(@members, seat) is none
        or miss_of(@members, seat, chunk) == miss_of(before.members, seat, chunk)
        or (before.schedule.needs(seat, chunk) and before.has_stopped_read(chunk))
    }
  }
}

spec fn miss_of(members: [Member?], seat: Size, chunk: Size) -> ReadFailed? {
  if member_in(members, seat) is some(member) { member.missed.get(chunk) } else { none }
}

// The searches that needed the chunk have missed it, and no others have. Its count starts again.
spec fn Coordinator.has_lost(
  self,
  chunk: Size,
  failure: ReadFailed,
  before: Coordinator<Item>,
) -> Bool {
  @schedule.tries_used(chunk) == 0
    and @keeps_needed_rests_even_if_over(before)
    and every seat: Size {
      if member_in(@members, seat) is some(member) {
        member_in(before.members, seat) is some(was)
          and if before.schedule.needs(seat, chunk) {
            member.has_missed(chunk, failure, was)
          } else {
            identical(member, was)
          }
      }
    }
}

// The chunk's pause is timed from this call.
spec fn Coordinator.has_rested(self, chunk: Size, before: Coordinator<Item>) -> Bool {
  is_fresh(@now)
    and @schedule.has_rested(chunk, @now + @pause, before.schedule)
    and @schedule.has_same_needs(before.schedule)
    and identical(@members, before.members)
}

spec fn Coordinator.uses_no_tries(self, before: Coordinator<Item>) -> Bool {
  every chunk: Size {
    @schedule.tries_used(chunk) <= before.schedule.tries_used(chunk)
  }
}

// A rest has only ended if no search needs its chunk.
spec fn Coordinator.keeps_needed_rests_even_if_over(self, before: Coordinator<Item>) -> Bool {
  every chunk: Size { @schedule.keeps_needed_rest(chunk, before.schedule) }
}

// A rest has only ended if its time is up, or no search needs its chunk.
spec fn Coordinator.keeps_needed_rests_until_over(self, before: Coordinator<Item>) -> Bool {
  every chunk: Size {
    @schedule.keeps_needed_rest(chunk, before.schedule)
      or @schedule.has_ended_rest(chunk, @now, before.schedule)
  }
}

spec fn Coordinator.only_drops_needs(self, before: Coordinator<Item>) -> Bool {
  @has_no_new_needs(before)
    and @uses_no_tries(before)
    and @keeps_needed_rests_even_if_over(before)
    and every seat: Size { @keeps_limit(seat, before) }
}

spec fn Coordinator.has_outdated_load(self, id: Size) -> Bool {
  load_of(@loaders, id) is some(load) and @schedule.is_outdated_load(load)
}

// No search has failed or missed a chunk, no try has been used, and no rest has begun.
spec fn Coordinator.has_done_no_harm(self, before: Coordinator<Item>) -> Bool {
  identical(@members, before.members)
    and @schedule.has_same_needs(before.schedule)
    and @uses_no_tries(before)
    and @keeps_needed_rests_even_if_over(before)
}

spec fn Coordinator.offers_nothing_new(self, before: Coordinator<Item>) -> Bool {
  every held: Placement { @offers_nothing_new_in(held, before) }
}

// If this chunk is on offer in this buffer, it already was, and with the same items.
spec fn Coordinator.offers_nothing_new_in(
  self,
  held: Placement,
  before: Coordinator<Item>,
) -> Bool {
  not @schedule.is_ready(held)
    or (before.schedule.is_ready(held)
      and identical(@buffers.get(held.buffer), before.buffers.get(held.buffer)))
}

// A loader was stopped as it read this chunk, and that read wasn't outdated.
spec fn Coordinator.has_stopped_read(self, chunk: Size) -> Bool {
  any id: Size {
    @loaders.get(id) is some(loader)
      and loader.load?.chunk == chunk
      and not @has_outdated_load(id)
      and has_ended(loader.owner.unit) returned true
  }
}

spec fn Coordinator.has_no_new_needs(self, before: Coordinator<Item>) -> Bool {
  every seat: Size {
    every chunk: Size {
      not @schedule.needs(seat, chunk) or before.schedule.needs(seat, chunk)
    }
  }
}

spec fn Coordinator.has_no_new_loads(self, before: Coordinator<Item>) -> Bool {
  every id: Size {
    load_of(@loaders, id) is none
      or (load_of(@loaders, id) == load_of(before.loaders, id)
        and @has_outdated_load(id) == before.has_outdated_load(id))
  }
}

// The clock gave this time during the call that the claim is about.
spec fn is_fresh(time: MonotonicTime) -> Bool {
  any Clock.monotonic returned reading { reading == time }
}

spec fn has_passed(time: MonotonicTime) -> Bool {
  any Clock.monotonic returned reading { reading > time }
}

// If the search is waiting, it already was, and with the same limit.
spec fn Coordinator.keeps_limit(self, seat: Size, before: Coordinator<Item>) -> Bool {
  not @schedule.is_waiting(seat) or @schedule.status_of(seat) == before.schedule.status_of(seat)
}

spec fn is_woken(seat: Size, members: [Member?], wakes: [Notify]) -> Bool {
  member_in(members, seat) is some(member) and wakes.has(member.wake)
}

// The search has begun to take turns, and so may not be woken for its next chunk.
spec fn Coordinator.has_dozed_off(self, seat: Size, before: Coordinator<Item>) -> Bool {
  @turns.phase_of(seat) is :asleep and before.turns.phase_of(seat) is not :asleep
}

// A search that takes turns only naps. Any other looks again just after its limit, so that the
// loaders hear of it.
spec fn Coordinator.waits_safely(self, action: SearchAction<Item>, seat: Size) -> Bool {
  :wait(key, timeout) = action else return true
  member = member_in(@members, seat) else return false
  :waiting(limit) = @schedule.status_of(seat) else return false
  if key != member.wake { return false }
  if @turns.phase_of(seat) is :asleep {
    timeout <= 5ms < member.patience
  } else {
    @now > limit or timeout <= limit - @now + 1us
  }
}

spec fn Coordinator.is_loader_key(self, key: Notify?) -> Bool {
  key is not none and key == @loader_wake
}

spec fn Coordinator.keeps_loader_key(self, before: Coordinator<Item>) -> Bool {
  before.loader_wake is none or @loader_wake == before.loader_wake
}

// Napping loaders are only woken early for a search that's overdue.
spec fn Coordinator.must_wake_loaders(self, idle_loaders: IdleLoaders) -> Bool {
  match idle_loaders {
    :nobody => false
    :all_napping => @schedule.has_overdue(@now) and @schedule.has_idle_buffer()
    :some_sleeping => @schedule.is_owed_a_load(@now)
  }
}

// A loader only waits if no load is owed, and either naps or is known to be asleep. It looks again
// by the time that any rest ends.
spec fn Coordinator.idles_safely(self, key: Notify, timeout: Duration) -> Bool {
  @is_loader_key(key)
    and not @schedule.is_owed_a_load(@now)
    and (every chunk: Size {
      if @schedule.rest_end(chunk) is some(end) { @now < end and timeout <= end - @now }
    })
    and (@idle_loaders is :some_sleeping or (@idle_loaders is :all_napping and timeout <= 5ms))
}
