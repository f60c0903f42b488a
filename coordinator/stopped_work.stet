// Cleans up after searches and loaders that a panic or a resource limit has stopped.

part of coscan

// The unit of work, such as a server's request, that's running a search or a loader. A panic or a
// limit can stop it at any point, so its end wakes a loader, which frees what it left behind.
type Owner { unit: tasks.UnitId, end_wake: tasks.EndWake }

fn Coordinator.current_owner(edit self) -> Owner {
  Owner { unit: tasks.current_unit(), end_wake: @loader_key().wake_one_at_end() }
}

internal fn Coordinator.free_what_stopped_work_held(edit self) uses tasks, Clock {
  claim @keeps_accounts(old self) and @totals.reads == old @totals.reads
  claim every seat: Size { not @has_dozed_off(seat, old self) }

  claim @keeps_needed_rests_even_if_over(old self)

  ends = tasks.end_wake_count()
  if replace(edit @ends_seen, ends) == ends { return }
  owners_before = @member_count + @loaders.size
  for seat in 0..@members.size {
    invariant @only_ends_work(old self)
    invariant @now == old @now or is_fresh(@now)

    if @members[seat] is some(member) and has_ended(member.owner.unit) { _ = @leave(seat) }
  }

  for id, loader in copy @loaders {
    invariant @fails_only_for_stopped_reads(old self)
    invariant @misses_only_stopped_reads(old self)
    invariant @only_ends_work(old self)

    if not has_ended(loader.owner.unit) { continue }

    if loader.load is not none { @end_stopped_load(id) }
    @remove_loader(id)
  }

  // What was stopped may have been given keys, and not yet woken them.
  if @member_count + @loaders.size == owners_before { return }
  @loader_key().wake_all()
  for member in @members {
    if member is some(present) { present.wake.wake_all() }
  }
}

// A claim can't name the calls of a function in `tasks`, so claims name this.
inline fn has_ended(unit: tasks.UnitId) -> Bool uses tasks { unit.has_ended() }
