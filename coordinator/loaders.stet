// How a loader is given a chunk to read, or told to wait. The plain functions run on the loader's
// thread without the lock, and the coordinator's methods run with it.

part of coscan

internal type LoaderStep<Item: Owned> { action: LoaderAction<Item>, wakes: List<Notify> = [] }

type LoaderAction<Item: Owned> = fill(Size, Frozen<Loaded<Item>>?) | wait(Notify, Duration) | finish

type ReadOutcome<Item: Owned> = read(Loaded<Item>) | failed(ReadFailed)

fn start_load<Item: Copy + Owned>(
  scan: port Coordinator<Item>,
  id: Size,
  is_quick: Bool,
) -> LoaderStep<Item> {
  if may_wait() { scan.start_load(id, is_quick) } else { LoaderStep { action: :finish } }
}

fn fill<Item: Copy + Owned>(
  scan: port Coordinator<Item>,
  id: Size,
  edit pace: Pace,
  chunk: Size,
  take buffer: Frozen<Loaded<Item>>?,
  read: fn(Size, edit List<Item>) fails ReadFailed,
) -> LoaderStep<Item> {
  memory = match take buffer {
    some(used) => used.into_owned().into_memory()
    none => List<Item>()
  }

  start = Clock.monotonic()
  outcome: ReadOutcome<Item> = (:read(Loaded.read(chunk, memory, read))) catch e { :failed(e) }
  pace.record(Clock.monotonic() - start)

  // A cancel may have cut the read short, so neither its items nor its failure can be trusted.
  if not may_wait() {
    scan.cancel_load(id)
    return LoaderStep { action: :finish }
  }

  match take outcome {
    :read(loaded) => scan.finish_and_start_load(id, pace.is_quick(), Frozen.of(loaded))
    :failed(failure) => {
      // A search that was stopped during the read no longer needs the chunk, so can't miss it.
      scan.free_what_stopped_work_held()
      scan.fail_load(id, failure)
      scan.start_load(id, pace.is_quick())
    }
  }
}

internal fn Coordinator.add_loader(edit self) -> Size uses tasks {
  id = @next_loader_id
  @next_loader_id += 1
  @loaders[id] = Loader { owner: @current_owner() }
  id
}

internal fn Coordinator.remove_loader(edit self, id: Size) uses tasks {
  claim @has_no_new_loads(old self)

  @loader(id).owner.end_wake.cancel()
  _ = @loaders.swap_remove(id)

  // The end of an Owner wakes only one loader, which may have been this one.
  @loader_key().wake_all()
}

internal fn Coordinator.start_load(edit self, id: Size, is_quick: Bool) -> LoaderStep<Item>
    uses tasks, Clock {
  claim @totals.reads == old @totals.reads + Int(result.action is :fill(_, _))
  claim if result.action is :wait(key, timeout) { @idles_safely(key, timeout) }

  @next_load(id, is_quick, [])
}

fn Coordinator.next_load(
  edit self,
  id: Size,
  is_quick: Bool,
  take wakes: List<Notify>,
) -> LoaderStep<Item> {
  claim @totals.reads == old @totals.reads + Int(result.action is :fill(_, _))
  claim if result.action is :wait(key, timeout) { @idles_safely(key, timeout) }
  claim wakes.is_prefix_of(result.wakes)
  claim before Schedule.start_load(books, time) { is_fresh(time) and books.has_no_rest_over(time) }

  // It may notice that another loader was stopped.
  claim @fails_only_for_stopped_reads(old self) and @misses_only_stopped_reads(old self)
  claim @keeps_the_basics(old self)
  claim @now == old @now or is_fresh(@now)

  @free_what_stopped_work_held()
  if @is_done() { return LoaderStep { action: :finish, wakes } }

  takes_turns = is_quick and @member_count >= smallest_crowd
  @end_rests()
  started = @reserve_buffer(id)
  @turns.set_loaders_turn(takes_turns and started is not none)
  for seat in @turns.start_all() { wakes.push(@member(seat).wake) }
  action = take started
    else return LoaderStep { action: @go_idle(naps: takes_turns and @turns.is_busy()), wakes }

  if @loaders_to_wake() is some(key) { wakes.push(key) }
  LoaderStep { action, wakes }
}

fn Coordinator.reserve_buffer(edit self, id: Size) -> LoaderAction<Item>? {
  // The loader is told to read the chunk that the rules choose.
  claim if result is some(action) {
    action is :fill(chunk, _)
      and (old @schedule).is_right_choice(chunk, @now)
      and not (old @schedule).is_resting(chunk)
      and load_of(@loaders, id)?.chunk == chunk
  }

  edit loader = @loaders.get(id) else panic("a loader keeps its id until it's removed")
  load = try @schedule.start_load(@now)
  loader.load = load
  @totals.reads += 1
  :fill(load.chunk, @buffers[load.buffer].take())
}

fn Coordinator.go_idle(edit self, naps: Bool) -> LoaderAction<Item> {
  // Each idle loader has its own timer, since any other may be busy or gone by then.
  timeout = if @schedule.next_rest_end() is some(end) { end - @now } else { forever }
  if not naps {
    @idle_loaders = :some_sleeping
    return :wait(@loader_key(), timeout)
  }

  if @idle_loaders is :nobody { @idle_loaders = :all_napping }
  :wait(@loader_key(), min(timeout, longest_nap))
}
