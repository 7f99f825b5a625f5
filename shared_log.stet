// Puts the log and the roster behind one lock. Each operation here is one atomic step.

import tasks
import ./log { Batch, Capacity, Laggard, Log, spare_number }
import ./replayer { Entry }
import ./replicas { HasLeft }
import ./roster { Chore, Members, Roster }
import ./structure { Structure }

internal port SharedLog<S: Structure> {
  // Returns the new replica's number, and the log's tail. It only lasts as long as the caller's
  // request, until `make_lasting` is called.
  add_replica() -> (Size, Size)?
  make_lasting(replica: Size)

  // Notes that the caller's request is about to make a replica leave, in case it's stopped partway.
  // Returns false if that replica has gone.
  add_leaver(replica: Size) -> Bool
  forget_leavers(replica: Size, stopped: [tasks.UnitId])
  overdue() -> List<Size>
  chore_for(replica: Size) -> Chore?

  // Refuses any more writes from a replica that has left, and returns the end of its last one.
  // Returns none if it has been removed.
  close(replica: Size) -> Size?

  // Frees the place of a closed replica, once its slot is empty.
  remove_replica(replica: Size)

  // `applied` is where the entry's own replica is, and `blanks` is how many have to go in before
  // the entry. With the entry, they never take up more than a whole log.
  // - `added` has a batch that ends with the new entry. It starts at `applied`, unless that would
  //   make it too large.
  // - `unwarned` means that a replica has joined that isn't among those `warned`, and lists them
  //   anew.
  // - `padded` means that only blanks went in, and says how many more have to.
  // - `full` has the replica that has to be helped first.
  // - `outdated` means that the replica has been helped since `applied` was read. It may have lost
  //   the copy that has to give the outcome, so the writer has to look again.
  append(
    take entry: Entry<S.Write>,
    applied: Size,
    blanks: Size,
    warned: Members,
  ) -> added(Batch<Entry<S.Write>>) | unwarned(Members) | padded(Size) | full(Laggard) | outdated
    fails HasLeft

  // Drops the entry that ends here, and returns none, once every replica is past it. Until then it
  // returns the one that's furthest behind.
  retire(end: Size) -> Laggard?

  report(replica: Size, applied: Size)
  capacity() -> Capacity
  spare_report() -> Size
  tail() -> Size

  // Returns the first batch on the way from `applied` to `end`. It only reads, so replicas call it
  // side by side.
  fetch(replica: Size, applied: Size, end: Size) -> Batch<Entry<S.Write>>
}

internal locked type LockedLog<S: Structure> {
  internal readonly log: Log<Entry<S.Write>>,
  internal readonly roster: Roster,

  // The most entries in a batch. A batch takes up its request's memory, so with no limit, a request
  // might be stopped each time that it tried to catch a replica up.
  internal readonly batch_size: Capacity,

  // The end of the latest write that was made through each replica.
  internal readonly last_writes: Map<Size, Size>,
}
  claim every replica: Size { @last_writes.has(replica) == @log.reported.has(replica) }
  claim every replica: Size {
    @log.reported.has(replica) == (replica == spare_number or @roster.lists(replica))
  }

  claim every _, end in @last_writes { end <= @log.tail }
  claim every position, entry in @log.history {
    entry.origin <= @roster.latest
      and if @last_writes.get(entry.origin) is some(end) { position < end }
  }

  claim @batch_size <= @log.capacity
  claim every method { @batch_size == old @batch_size }

internal fn LockedLog.new(
  capacity: Capacity,
  max_replicas: Capacity,
  batch_size: Capacity,
) -> LockedLog<S> {
  // The spare comes first, and takes none of the replicas' places.
  var log = Log<Entry<S.Write>>.new(capacity)
  log.add_replica(spare_number)
  var last_writes = Map<Size, Size>()
  last_writes[spare_number] = 0
  roster = Roster.new(max_replicas)
  LockedLog { log, roster, batch_size: min(batch_size, capacity), last_writes }
}

pub LockedLog<S> is SharedLog<S> {
  internal fn add_replica(edit self) -> (Size, Size)? {
    number = try @roster.add(owner: tasks.current_unit())
    @log.add_replica(number)
    @last_writes[number] = 0
    (number, @log.tail)
  }

  internal fn make_lasting(edit self, replica: Size) { @roster.make_lasting(replica) }

  internal fn add_leaver(edit self, replica: Size) -> Bool {
    @roster.add_leaver(replica, tasks.current_unit())
  }

  internal fn forget_leavers(edit self, replica: Size, stopped: [tasks.UnitId]) {
    @roster.forget_leavers(replica, stopped)
  }

  internal fn overdue(self) -> List<Size> { @roster.overdue() }
  internal fn chore_for(self, replica: Size) -> Chore? { @roster.chore_for(replica) }

  internal fn close(edit self, replica: Size) -> Size? {
    @roster.close(replica)
    @last_writes.get(replica)
  }

  internal fn remove_replica(edit self, replica: Size) {
    if not @roster.remove(replica) { return }
    @log.remove_replica(replica)
    @last_writes.swap_remove(replica)
  }

  internal fn append(
    edit self,
    take entry: Entry<S.Write>,
    applied: Size,
    blanks: Size,
    warned: Members,
  ) -> SharedLog.append<S> fails HasLeft {
    origin = entry.origin
    reported = @log.reported.get(origin) else fail HasLeft {}
    if @roster.closed.has(origin) { fail HasLeft {} }
    if applied < reported { return :outdated }

    wanted = min(blanks, @log.capacity - 1)
    if wanted > 0 {
      padded = @log.pad(Entry.blank(), min(wanted, @batch_size))
      if padded > 0 { return :padded(wanted - padded) }
    }

    if warned.latest < @roster.latest { return :unwarned(@roster.members()) }
    if @log.append(entry) is some(laggard) { return :full(@decide_on_copy(laggard)) }

    // The write can't be taken back now, so its request mustn't be retried as if it did nothing.
    // No stop can come between the two while the lock is held.
    tasks.mark_side_effect()
    @last_writes[origin] = @log.tail
    start = max(applied, @log.tail - @batch_size)
    :added(@log.fetch(origin, start, @log.tail))
  }

  internal fn retire(edit self, end: Size) -> Laggard? {
    laggard = try @log.retire(end, Entry.blank())
    @decide_on_copy(laggard)
  }

  internal fn report(edit self, replica: Size, applied: Size) { @log.report(replica, applied) }
  internal fn capacity(self) -> Capacity { @log.capacity }
  internal fn spare_report(self) -> Size { @log.reported[spare_number] }
  internal fn tail(self) -> Size { @log.tail }

  internal fn fetch(self, replica: Size, applied: Size, end: Size) -> Batch<Entry<S.Write>> {
    @log.fetch(replica, applied, min(end, applied + @batch_size))
  }
}

// A replica needs its copy for a write of its own that's still ahead of it. Unless it's a whole log
// behind, such a write could also get in while the copy is being freed.
fn LockedLog.decide_on_copy(self, laggard: Laggard) -> Laggard {
  has_write_ahead = @last_writes[laggard.replica] > laggard.reported
  is_a_log_behind = @log.tail - laggard.reported >= @log.capacity
  Laggard { ..laggard, keeps_copy: has_write_ahead or not is_a_log_behind }
}
