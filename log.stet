// The bounded circular log, and what it knows about each replica's progress. There are no locks
// here: each method is one step that a thread takes while it holds the log's lock.
//
// An entry's position is the number of entries before it, so positions never wrap:
//
//     0 ........ slowest replica ........ published ........ tail
//       reusable                 replayable         not yet announced

pub type Capacity = Size where it >= 1

pub type Log<T: Copy + Owned> {
  capacity: Capacity,

  // The entry at a position is in `ring[position % capacity]`.
  ring: List<T> = [],
  published: Size = 0,
  tail: Size = 0,
  cursors: List<Cursor> = [],
}

// Replicas replay outside the log's lock, so the log only has bounds on where each one is. It has
// applied at least what it `reported`, and at most what it has `fetched` or copied as it joined.
data Cursor { reported: Size, fetched: Size }

// The entries before `end` may be published once each of `replicas` has been told of them.
pub data Notice { end: Size, replicas: List<Size> }

// Published entries, from the position `start` on. Those from their end up to `tail` are in the log
// too, but aren't published yet.
pub data Batch<T> { start: Size, entries: List<T>, tail: Size }

// The replica that holds up a full log, as far as the log knows.
pub data Laggard { replica: Size, reported: Size }

pub fn Log.new(capacity: Capacity) -> Log<T> { Log { capacity } }

pub fn Log.replica_count(self) -> Size { @cursors.size }

// Returns the new replica's number. It will start as a copy of replica 0, so until it reports, the
// log keeps all that replica 0 may need now.
pub fn Log.add_replica(edit self) -> Size {
  start: Size = @cursors.first()?.reported else 0
  @cursors.push(Cursor { reported: start, fetched: start })
  @cursors.size - 1
}

// Adds an entry and returns none. If that would overwrite one that a replica may need, it changes
// nothing, and returns the replica that's furthest behind.
pub fn Log.append(edit self, take entry: T) -> Laggard? {
  require @replica_count() > 0

  if @cursors.find_min_by(cursor => cursor.reported) is some(replica) {
    reported = @cursors[replica].reported
    if @tail - reported >= @capacity { return Laggard { replica, reported } }
  }

  if @tail < @capacity { @ring.push(entry) } else { @ring[@tail % @capacity] = entry }
  @tail += 1
  none
}

// Says who has to be told before everything that's in the log now can be published. A replica that
// hasn't fetched all that's published is left out. It knows that it's behind, so it has to fetch
// before its next read, and that batch's `tail` will tell it the rest.
pub fn Log.notice(self) -> Notice {
  var replicas = List<Size>()
  for replica, cursor in @cursors {
    if cursor.fetched == @published and @published < @tail { replicas.push(replica) }
  }

  Notice { end: @tail, replicas }
}

// Lets replicas replay the entries before `end`, which is that of a notice that has been delivered.
pub fn Log.publish(edit self, end: Size) {
  require end <= @tail

  @published = max(@published, end)
}

// Records that a replica no longer needs the entries before `applied`. Reports can come out of
// order, since a replica has many threads.
pub fn Log.report(edit self, replica: Size, applied: Size) {
  require replica < @replica_count(), applied <= @published

  @cursors[replica].reported = max(@cursors[replica].reported, applied)
}

// Returns the published entries that a replica may still need.
pub fn Log.fetch(edit self, replica: Size) -> Batch<T> {
  require replica < @replica_count()

  @cursors[replica].fetched = @published
  start = @cursors[replica].reported
  entries = List.filled_by(@published - start, offset => @ring[(start + offset) % @capacity])
  Batch { start, entries, tail: @tail }
}
