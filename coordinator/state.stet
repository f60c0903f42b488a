// What the coordinator keeps behind its lock, and the claims that all of its calls have to meet.

part of coscan

// The state that searches and loaders share. A chunk is a list of Items, which may be bytes or
// decoded records.
pub port type Coordinator<Item: Copy + Owned> {
  chunk_count: Size,
  tries: TryCount,
  pause: Duration,
  schedule: Schedule,
  turns: Turns = Turns.new(),

  // Searches read these without holding the lock. A loader has the one that it's filling.
  buffers: List<Frozen<Loaded<Item>>?>,

  members: List<Member?> = [],  // By seat.
  member_count: Size = 0,
  loaders: Map<Size, Loader> = Map(),  // By id.
  next_loader_id: Size = 0,
  ends_seen: Int = 0,
  loader_wake: Notify? = none,
  idle_loaders: IdleLoaders = :nobody,
  searches_until_closed: Size? = none,
  totals: Report = Report {},

  // The time when the clock was last read, which a delivery doesn't do. That's soon enough, since a
  // waiting search has it read just after its limit.
  now: MonotonicTime = MonotonicTime.distant_past(),
}
  claim holds_its_chunks(@buffers, @schedule)
  claim has_own_loads(@loaders, @schedule)
  claim @member_count == @members.count(member => member is not none)

  // Each chunk that a search asked for has been given to it once, or missed, or is still to come.
  claim every seat: Size { is_accounted_for(seat, @members, @schedule) }
  claim every pub method except [join, ask, look_again] { @keeps_accounts(old self) }
  claim every pub method except [ask] {
    every seat: Size { not @has_dozed_off(seat, old self) }
  }
  claim every pub method except [start_load, finish_and_start_load] {
    @totals.reads == old @totals.reads
  }

  // A limit can't pass early: the time is never made up, and no wait's limit is moved.
  claim every pub method { @now == old @now or is_fresh(@now) }
  claim every pub method except [ask] {
    every seat: Size { @keeps_limit(seat, old self) }
  }

  // A search that has joined is only failed by a read that went wrong, and never by waiting or by
  // a rewrite.
  claim every pub method except [fail_load] { @fails_only_for_stopped_reads(old self) }

  // Nor does it miss a chunk in any other way, or lose track of one that it has missed.
  claim every pub method except [fail_load] { @misses_only_stopped_reads(old self) }

  // Only a failed read uses a try or starts a rest, and only a rewrite ends a needed rest early.
  claim every pub method except [fail_load] { @uses_no_tries(old self) }
  claim every pub method except [fail_load, mark_rewritten] {
    @keeps_needed_rests_until_over(old self)
  }

  // No rewrite is forgotten or made up, and only the end of a read puts items on offer.
  claim every pub method except [mark_rewritten] { @schedule.has_same_rewrites(old @schedule) }
  claim every pub method except [finish_and_start_load] { @offers_nothing_new(old self) }

  // Loaders are woken by the same key that they were told to wait on.
  claim every pub method { @keeps_loader_key(old self) }

  // It never closes by itself, or changes its options.
  claim every pub method except [close, close_after, join] {
    @searches_until_closed == old @searches_until_closed
  }
  claim every pub method {
    @chunk_count == old @chunk_count and @tries == old @tries and @pause == old @pause
  }

internal type Patience = Duration where it >= 0s

// A search that's under way.
type Member {
  owner: Owner,
  wake: Notify,
  patience: Patience,
  may_miss: Size,
  missed: Map<Size, ReadFailed> = Map(),
  error: SearchError? = none,
  is_asking: Bool = false,  // It has called `ask`, and hasn't yet been given a chunk.
  asked_for: ProofOnly<BitSet>,
  given: ProofOnly<List<Size>> = proof_only([]),
}
  claim (@error is none) == (@missed.size <= @may_miss)

type Loader { owner: Owner, load: Placement? = none }

// Reads the clock, and ends the rests that are over. Who's starving depends on that, so this comes
// before a load is chosen or a search joins.
fn Coordinator.end_rests(edit self) { @schedule.end_rests(@read_clock()) }

fn Coordinator.read_clock(edit self) -> MonotonicTime {
  @now = Clock.monotonic()
  @now
}

fn Coordinator.is_done(self) -> Bool { @searches_until_closed == 0 and @member_count == 0 }

fn Coordinator.member(self, seat: Size) -> edit Member {
  @members[seat] else panic("a search keeps its seat until it leaves")
}

fn Coordinator.loader(self, id: Size) -> edit Loader {
  @loaders.get(id) else panic("a loader keeps its id until it's removed")
}
