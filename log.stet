// The bounded circular log, and what it knows about each replica's progress. There are no locks
// here: each method is one step that a thread takes while it holds the log's lock.
//
// An entry's position is the number of entries before it, so positions never wrap.

pub type Capacity = Size where it >= 1

pub type Log<T: Copy + Owned> {
  pub readonly capacity: Capacity,

  // The entry at a position is in `ring[position % capacity]`.
  ring: List<T> = [],

  // The next entry's position.
  pub readonly tail: Size = 0,

  // How many entries each replica is known to have applied. It may have applied more, since readers
  // don't stop to tell the log.
  pub readonly reported: List<Size> = [],

  // Every entry that was ever appended.
  pub readonly history: ProofOnly<List<T>> = proof_only([]),
}
  claim @history.size == @tail and @ring.size == min(@tail, @capacity)

  // The ring has the latest entries, and no replica needs an earlier one.
  claim every position in @tail - @ring.size..@tail {
    identical(@ring[position % @capacity], @history[position])
  }

  claim every applied in @reported { @tail - @capacity <= applied <= @tail }

// Entries of the log, from the position `start` on.
pub data Batch<T> { start: Size, entries: List<T> }

pub fn Batch.end(self) -> Size { @start + @entries.size }

// The replica that holds up a full log, as far as the log knows, and how far it has to go.
pub data Laggard { replica: Size, reported: Size, tail: Size }

pub fn Log.new(capacity: Capacity) -> Log<T> { Log { capacity } }

pub fn Log.replica_count(self) -> Size { @reported.size }

pub fn Log.reported_by(self, replica: Size) -> Size {
  require replica < @replica_count()

  @reported[replica]
}

// Returns the new replica's number. It will start as a copy of replica 0, which is the spare, so
// until it reports, the log keeps all that replica 0 may need now.
pub fn Log.add_replica(edit self) -> Size {
  claim result == old @reported.size
  claim @reported == old @reported + [(old @reported).first() else @tail]
  claim identical(@history, old @history)

  start: Size = @reported.first() else @tail
  @reported.push(start)
  @reported.size - 1
}

// Adds an entry and returns none. If that would overwrite one that a replica may need, it changes
// nothing, and returns the replica that's furthest behind. Of several, that's the first to join.
pub fn Log.append(edit self, take entry: T) -> Laggard? {
  claim (result is none) == (old @reported).all(applied => old @tail - applied < @capacity)
  claim if result is some(laggard) {
    identical(self, old self)
      and laggard.tail == @tail
      and @reported.get(laggard.replica) == laggard.reported
      and every applied in @reported { laggard.reported <= applied }
      and every earlier in 0..laggard.replica { laggard.reported < @reported[earlier] }
  } else {
    identical(@history, old @history + [old entry]) and @reported == old @reported
  }

  if @reported.find_where(applied => @tail - applied >= @capacity) is some(replica) {
    return Laggard { replica, reported: @reported[replica], tail: @tail }
  }

  @history = proof_only(@history + [entry])
  if @tail < @capacity { @ring.push(entry) } else { @ring[@tail % @capacity] = entry }
  @tail += 1
  none
}

// Records that a replica no longer needs the entries before `applied`. Reports can come out of
// order, since a replica has many threads.
pub fn Log.report(edit self, replica: Size, applied: Size) {
  require replica < @replica_count(), applied <= @tail
  claim @reported.size == old @reported.size and identical(@history, old @history)
  claim every other, before in old @reported {
    @reported[other] == if other == replica { max(before, applied) } else { before }
  }

  @reported[replica] = max(@reported[replica], applied)
}

// Returns the entries that take a replica from `applied` to `end`. Another thread may have moved
// the replica on since `applied` was read, so this leaves out what has been reported, and may be
// gone.
pub fn Log.fetch(self, replica: Size, applied: Size, end: Size) -> Batch<T> {
  require replica < @replica_count(), end <= @tail

  // Nothing that the replica may need is left out, and each entry is the one that was appended.
  claim result.start <= max(applied, @reported[replica]) and result.end() == end
  claim every offset, entry in result.entries { identical(entry, @history[result.start + offset]) }

  start = min(max(applied, @reported[replica]), end)
  Batch {
    start,
    entries: List.filled_by(end - start, offset => @ring[(start + offset) % @capacity]),
  }
}
