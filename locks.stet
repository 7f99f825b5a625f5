// Puts the log behind one lock, and each replica behind its own. Each operation here is one atomic
// step, and no thread ever holds two of these locks.

import ./log { Batch, Capacity, Laggard, Log, Notice }
import ./replayer { Entry, Replayer }
import ./structure { Structure }

// While a write is announced but not published, each read visits the log. That normally lasts for a
// few reads. After this many, the writer is taken to have been descheduled or stopped.
internal const patience = 100

// The new entry is the notice's last. If the log is full, the notice is for other writers' entries.
internal type Appended = added(Notice) | full(Laggard, Notice)

internal port SharedLog<S: Structure> {
  add_replica() -> Size?
  append(entry: Entry<S.Write>) -> Appended
  notice() -> Notice
  report(replica: Size, applied: Size)

  // Publishes the entries before `publish`, and returns what a replica needs after `applied`.
  fetch(replica: Size, applied: Size, publish: Size) -> Batch<Entry<S.Write>>
}

internal locked type LockedLog<S: Structure> { log: Log<Entry<S.Write>>, max_replicas: Size }

internal fn LockedLog.new(capacity: Capacity, max_replicas: Size) -> LockedLog<S> {
  LockedLog { log: Log.new(capacity), max_replicas }
}

pub LockedLog<S> is SharedLog<S> {
  fn add_replica(edit self) -> Size? {
    if @log.replica_count() < @max_replicas { @log.add_replica() } else { none }
  }

  fn append(edit self, entry: Entry<S.Write>) -> Appended {
    match @log.append(entry) {
      none => :added(@log.notice())
      some(laggard) => :full(laggard, @log.notice())
    }
  }

  fn notice(self) -> Notice { @log.notice() }

  fn report(edit self, replica: Size, applied: Size) { @log.report(replica, applied) }

  fn fetch(edit self, replica: Size, applied: Size, publish: Size) -> Batch<Entry<S.Write>> {
    @log.publish(publish)
    @log.report(replica, applied)
    @log.fetch(replica)
  }
}

// Each operation's first argument picks the slot, and so the lock.
internal port Slots<S: Structure> {
  // These only read, so a group's threads run them side by side.
  answer_unless_behind(replica: Int, query: S.Query) -> answered(S.Answer) | behind(Size) | stalled
  answer(replica: Int, query: S.Query) -> S.Answer
  is_empty(replica: Int) -> Bool
  applied(replica: Int) -> Size
  snapshot(replica: Int) -> Replayer<S>

  install(replica: Int, take snapshot: Replayer<S>)
  notify(replica: Int, tail: Size)
  replay(replica: Int, batch: Batch<Entry<S.Write>>)
  replay_and_collect(replica: Int, batch: Batch<Entry<S.Write>>, position: Size) -> S.Outcome?
}

// The place for one replica, which is empty until that replica has joined.
internal locked type Slot<S: Structure> {
  replayer: Replayer<S>?,

  // Slots are side by side in a list. This keeps them out of each other's cache lines.
  padding: [u8; 128] = [0; 128],
}

internal fn Slot.empty() -> Slot<S> { Slot { replayer: none } }

internal fn Slot.holding(take structure: S) -> Slot<S> {
  Slot { replayer: Replayer.new(structure) }
}

pub Slot<S> is Slots<S> {
  fn answer_unless_behind(self, _replica: Int, query: S.Query) -> Slots.answer_unless_behind<S> {
    replayer = @replayer else not_joined()
    if not replayer.is_behind() { return :answered(replayer.answer(query)) }
    if replayer.wasted_batches < patience { :behind(replayer.applied) } else { :stalled }
  }

  fn answer(self, _replica: Int, query: S.Query) -> S.Answer {
    replayer = @replayer else not_joined()
    replayer.answer(query)
  }

  fn is_empty(self, _replica: Int) -> Bool { @replayer is none }

  fn applied(self, _replica: Int) -> Size { @replayer?.applied else not_joined() }

  fn snapshot(self, _replica: Int) -> Replayer<S> { @replayer?.snapshot() else not_joined() }

  // A helper may have got here first, and then moved the replica on past this snapshot.
  fn install(edit self, _replica: Int, take snapshot: Replayer<S>) {
    if @replayer is none { @replayer = snapshot }
  }

  // An empty slot can ignore this, since a replica fetches before its first read.
  fn notify(edit self, _replica: Int, tail: Size) {
    if edit @replayer is some(replayer) { replayer.notify(tail) }
  }

  fn replay(edit self, replica: Int, batch: Batch<Entry<S.Write>>) {
    edit replayer = @replayer else not_joined()
    replayer.replay(replica, batch)
  }

  fn replay_and_collect(
    edit self,
    replica: Int,
    batch: Batch<Entry<S.Write>>,
    position: Size,
  ) -> S.Outcome? {
    edit replayer = @replayer else not_joined()
    replayer.replay(replica, batch)
    replayer.collect(position)
  }
}

fn not_joined() -> never {
  panic("a Replica was used outside the `with` block that it joined")
}
