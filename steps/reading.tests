// How far a read catches up, and that a subscription hides no write from it.

import ../fixtures/journal { Journal }

test "a replica does no work until it's read" {
  with Shared = new(Journal {}) {
    busy = join<Journal>()
    idle = join<Journal>()
    for item in 0..3 { _ = busy.write(item) }
    expect applied(idle) == 0
    expect idle.read(0) == [0, 1, 2]
  }
}

test "a read that's catching up leaves an unannounced write alone" {
  with Shared = new(Journal {}) {
    reader = join<Journal>()
    writer = join<Journal>()
    _ = writer.write(7)
    _ = begin_write(writer, 8)
    expect reader.read(0) == [7]
  }
}

// Stands in front of the log, and fails the test if anything would change it.
type WatchedLog { fetches: List<(Size, Size)> = [] }

WatchedLog is SharedLog<Journal> {
  forward overdue, chore_for, capacity, spare_report, tail

  fn add_replica(self) -> (Size, Size)? { panic("a read added a replica") }
  fn make_lasting(self, _replica: Size) { panic("a read changed the log") }
  fn add_leaver(self, _replica: Size) -> Bool { panic("a read changed the log") }

  fn forget_leavers(self, _replica: Size, _stopped: [tasks.UnitId]) {
    panic("a read changed the log")
  }

  fn close(self, _replica: Size) -> Size? { panic("a read changed the log") }
  fn remove_replica(self, _replica: Size) { panic("a read changed the log") }
  fn retire(self, _end: Size) -> Laggard? { panic("a read changed the log") }
  fn report(self, _replica: Size, _applied: Size) { panic("a read changed the log") }

  fn append(
    self,
    take _entry: Entry<Int>,
    _applied: Size,
    _blanks: Size,
    _warned: Members,
  ) -> SharedLog.append<Journal> {
    panic("a read changed the log")
  }

  fn fetch(edit self, replica: Size, applied: Size, end: Size) -> log.Batch<Entry<Int>> {
    @fetches.push((applied, end))
    SharedLog<Journal>.fetch(replica, applied, end)
  }
}

test "reads visit the log only when they're behind, and only for what they lack" {
  with Shared = new(Journal {}) {
    reader = join<Journal>()
    writer = join<Journal>()
    _ = reader.write(7)
    for item in [8, 9] { _ = writer.write(item) }

    var watched = WatchedLog {}
    with SharedLog = edit watched {
      for replica in [writer, reader, reader] { expect replica.read(0) == [7, 8, 9] }
    }

    expect watched.fetches == [(1, 3)]
  }
}

test "a quiet replica's reads skip its notice, until the next write" {
  with Shared = new(Journal {}) {
    reader = join<Journal>()
    writer = join<Journal>()
    subscribe(reader)
    _ = reader.write(7)
    expect reader.read(0) == [7]
    subscribe(reader)

    _ = writer.write(8)
    expect not is_current(reader) and reader.read(0) == [7, 8]
    subscribe(reader)
  }
}

test "a subscriber's place hides no write from its next replica" {
  with Shared = new(Journal {}, max_replicas: 2) {
    (writer, first) = (join<Journal>(), join<Journal>())
    subscribe(first)
    expect first.leave()
    missed = each(0, 1)
    for item in 0..missed { _ = writer.write(item) }

    next = join<Journal>()
    subscribe(next)
    _ = writer.write(7)
    expect next.read(missed) == [7]
  }
}

test "a writer that stalls on its way to a subscriber hides no later write" {
  with Shared = new(Journal {}) {
    reader = join<Journal>()
    writer = join<Journal>()
    subscribe(reader)
    expect Notices<Journal>.warn(reader.number, tasks.current_unit()) is not none
    _ = writer.write(8)
    expect reader.read(0) == [8]
  }
}

// Takes a read's steps until its replica has subscribed, but doesn't mark that current.
fn begin_subscription(replica: Replica<Journal>) -> Size {
  loop {
    if Notices<Journal>.consult(replica.number).subscription is some(found) { return found }
  }
}

test "a reader that stalls as it subscribes hides no write" {
  with Shared = new(Journal {}) {
    reader = join<Journal>()
    writer = join<Journal>()
    subscription = begin_subscription(reader)
    _ = writer.write(7)
    Slots<Journal>.mark_current(reader.number, 0, subscription)
    expect reader.read(0) == [7]
  }
}

test "an earlier write's late alert doesn't let a stalled reader hide a later write" {
  with Shared = new(Journal {}) {
    reader = join<Journal>()
    writer = join<Journal>()
    earlier = begin_subscription(reader)
    for item in [7, 8, 9] { _ = writer.write(item) }

    // A reader subscribes again, and stalls before it marks the replica.
    expect reader.read(0) == [7, 8, 9]
    later = begin_subscription(reader)
    _ = writer.write(10)

    Slots<Journal>.alert(reader.number, earlier)
    Slots<Journal>.mark_current(reader.number, 3, later)
    expect reader.read(0) == [7, 8, 9, 10]
  }
}
