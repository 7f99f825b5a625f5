// The bounded circular log, and what it knows about each replica's progress. There are no locks
// here: each method is one step that a thread takes while it holds the log's lock.
//
// An entry's position is the number of entries before it, so positions never wrap.

pub type Capacity = Size where it >= 1

// To the log, the spare is one more replica. The others' numbers start after this.
pub const spare_number = 0

pub type Log<T: Copy + Owned> {
  pub readonly capacity: Capacity,

  // The entry at a position is in `ring[position % capacity]`.
  ring: List<T> = [],

  // The next entry's position.
  pub readonly tail: Size = 0,

  // How many entries each replica is known to have applied, by its number. It may have applied
  // more, since a replica only tells the log that it has moved if it has `slow_reads`.
  pub readonly reported: Map<Size, Size> = Map(),

  // Every replica is known to be past the entries before this, so the ring may have dropped them.
  pub readonly retired: Size = 0,

  // Every entry that was ever appended.
  pub readonly history: ProofOnly<List<T>> = proof_only([]),
}
  claim @history.size == @tail and @ring.size == min(@tail, @capacity)

  // The ring has the latest entries, and no replica needs an earlier one.
  claim every position in max(@tail - @ring.size, @retired)..@tail {
    identical(@ring[position % @capacity], @history[position])
  }

  claim every _, applied in @reported { max(@tail - @capacity, @retired) <= applied <= @tail }
  claim @retired <= @tail
  claim every method { @retired >= old @retired }

// Entries of the log, from the position `start` on.
pub data Batch<T> { start: Size, entries: List<T> }

pub fn Batch.end(self) -> Size { @start + @entries.size }

// The replica that's furthest behind, as far as the log knows, and how far it has to go.
pub data Laggard {
  replica: Size,
  reported: Size,
  tail: Size,

  // Whether a helper has to leave it its copy, however idle it is. Only LockedLog knows enough to
  // clear this.
  keeps_copy: Bool = true,
}

pub fn Log.new(capacity: Capacity) -> Log<T> { Log { capacity } }

// A new replica will start as a copy of the spare, so until it reports, the log keeps all that the
// spare may need now.
pub fn Log.add_replica(edit self, replica: Size) {
  claim @reported.get(replica) == ((old @reported).get(spare_number) else @tail)
  claim @changes_only(old self, replica)

  start: Size = @reported.get(spare_number) else @tail
  @reported[replica] = start
}

// From now on the log keeps nothing for this replica. Its threads may not know that yet, so it can
// still be named in a report or a fetch.
pub fn Log.remove_replica(edit self, replica: Size) {
  claim not @reported.has(replica) and @changes_only(old self, replica)

  @reported.swap_remove(replica)
}

spec fn Log.changes_only(self, before: Log<T>, replica: Size) -> Bool {
  identical(@history, before.history) and every other: Size {
    other == replica or @reported.get(other) == before.reported.get(other)
  }
}

// Adds an entry and returns none. If that would overwrite one that a replica may need, it changes
// nothing, and returns the replica that's furthest behind. Of several, that's the one with the
// lowest number, which is the first to join.
pub fn Log.append(edit self, take entry: T) -> Laggard? {
  claim (result is none) == every _, applied in old @reported { old @tail - applied < @capacity }
  claim if result is some(laggard) {
    identical(self, old self) and laggard.tail == @tail and @is_furthest_behind(laggard)
  } else {
    identical(@history, old @history + [old entry]) and identical(@reported, old @reported)
  }

  if @first_laggard(before: @tail - @capacity + 1) is some(replica) {
    return Laggard { replica, reported: @reported[replica], tail: @tail }
  }

  @history = proof_only(@history + [entry])
  if @tail < @capacity { @ring.push(entry) } else { @ring[@tail % @capacity] = entry }
  @tail += 1
  none
}

// Appends up to `most` copies of an entry, and returns how many there was room for.
pub fn Log.pad(edit self, blank: T, most: Size) -> Size {
  claim result <= most and @tail == old @tail + result and identical(@reported, old @reported)
  claim identical(@history[..old @tail], old @history)
  claim every position in old @tail..@tail { identical(@history[position], blank) }
  claim result > 0 or identical(self, old self)
  claim result == most or any _, applied in @reported { @tail - applied >= @capacity }

  for count in 0..most {
    if @append(blank) is not none { return count }
  }

  most
}

// If every replica is past the entry that ends at `end`, this puts a blank in its place in the
// ring, and returns none. Otherwise it changes nothing, and returns the one that's furthest behind.
pub fn Log.retire(edit self, end: Size, take blank: T) -> Laggard? {
  require 0 < end <= @tail
  claim identical(@history, old @history) and identical(@reported, old @reported)
  claim if result is some(laggard) {
    identical(self, old self)
      and laggard.tail == end
      and laggard.reported < end
      and @is_furthest_behind(laggard)
  } else {
    @retired >= end
  }

  if @first_laggard(before: end) is some(replica) {
    return Laggard { replica, reported: @reported[replica], tail: end }
  }

  @retired = max(@retired, end)
  if @tail - end < @capacity { @ring[(end - 1) % @capacity] = blank }
  none
}

spec fn Log.is_furthest_behind(self, laggard: Laggard) -> Bool {
  @reported.get(laggard.replica) == laggard.reported and every other, applied in @reported {
    laggard.reported <= applied and (laggard.replica <= other or laggard.reported < applied)
  }
}

// Of the replicas that are short of a position, returns the first of those that are furthest
// behind.
fn Log.first_laggard(self, before: Int) -> Size? {
  var first: Size? = none, lowest = before
  for replica, applied in @reported {
    invariant if first is some(number) {
      @reported.get(number) == lowest and lowest < before
    } else {
      lowest == before
    }

    invariant every other, position in @reported {
      _rest.has(other) or lowest < position or (lowest == position and (first else other) <= other)
    }

    if applied < lowest or (applied == lowest and replica < (first else replica)) {
      first = replica
      lowest = applied
    }
  }

  first
}

// Records that a replica no longer needs the entries before `applied`. Reports can come out of
// order, since a replica has many threads.
pub fn Log.report(edit self, replica: Size, applied: Size) {
  require applied <= @tail
  claim @reported.get(replica) == (old @reported).get(replica).map(before => max(before, applied))
  claim @changes_only(old self, replica)

  if edit @reported.get(replica) is some(reported) { reported = max(reported, applied) }
}

// Returns the entries that take a replica from `applied` to `end`. Another thread may have moved
// the replica on since `applied` was read, so this leaves out what has been reported, and may be
// gone. A replica that has been removed gets none.
pub fn Log.fetch(self, replica: Size, applied: Size, end: Size) -> Batch<T> {
  require end <= @tail

  // Nothing that the replica may need is left out, and each entry is the one that was appended.
  claim if @reported.get(replica) is some(reported) { result.start <= max(applied, reported) }
  claim result.end() == end and result.start >= min(@retired, end)
  claim every offset, entry in result.entries { identical(entry, @history[result.start + offset]) }

  start = min(max(applied, @reported.get(replica) else end), end)
  Batch {
    start,
    entries: List.filled_by(end - start, offset => @ring[(start + offset) % @capacity]),
  }
}
