// Which replica a writer helps, and when one gives up its copy under `idle_writes`.

import ../fixtures/journal { Journal }

test "an idle replica never stops a writer, and misses nothing" {
  log_size = each(1, 2, 3, 16)
  with Shared = new(Journal {}, log_size) {
    idle = join<Journal>()
    busy = join<Journal>()
    for item in 0..50 { expect busy.write(item) == item }
    expect idle.read(0) == List.filled_by(50, item => item)
  }
}

test "only the replica that's furthest behind is helped, and only once the log is full" {
  with Shared = new(Journal {}, log_size: 4) {
    // The log hasn't heard that `near` has moved, so to the log it looks as far behind as `far`.
    near = join<Journal>()
    far = join<Journal>()
    writer = join<Journal>()
    for item in 0..2 { _ = writer.write(item) }
    _ = near.read(0)
    for item in 2..4 { _ = writer.write(item) }
    expect (applied(near), applied(far)) == (2, 0)

    for item in 4..6 {
      _ = writer.write(item)
      expect (applied(near), applied(far)) == (2, 4)
    }

    _ = writer.write(6)
    expect (applied(near), applied(far)) == (6, 4)
  }
}

// Returns how many whole logs `idle` is helped through before it loses its copy.
fn laps_until_freed(idle: Replica<Journal>, writer: Replica<Journal>, log_size: Size) -> Int {
  var writes = 0
  while applied(idle) is not none {
    _ = writer.write(writes)
    writes += 1
  }

  (writes - 1) / log_size - 1
}

test "a replica that stays idle gives up its copy, and waits twice as long the next time" {
  log_size = each(1, 3)
  with Shared = new(Journal {}, log_size, idle_writes: 8 * log_size) {
    (first, second) = (join<Journal>(), join<Journal>())
    (idle, writer) = each((first, second), (second, first))
    for laps in [8, 16, 32] {
      expect laps_until_freed(idle, writer, log_size) == laps
      expect idle.read(0) == writer.read(0)
    }
  }
}

test "a replica in a reused place is as patient as a new one" {
  with Shared = new(Journal {}, log_size: 1, max_replicas: 2, idle_writes: 8) {
    (writer, first) = (join<Journal>(), join<Journal>())
    expect laps_until_freed(first, writer, 1) == 8
    _ = first.read(0)
    for item in 0..5 { _ = writer.write(item) }
    expect first.leave()
    expect laps_until_freed(join<Journal>(), writer, 1) == 8
  }
}

test "long lists count toward `idle_writes`, but not against a replica that's read between them" {
  with Shared = new(Journal {}, log_size: 4, idle_writes: 8, batch_size: each(1, 4)) {
    (writer, used, idle) = (join<Journal>(), join<Journal>(), join<Journal>())
    for lists in 1..=6 {
      _ = writer.write_all(List.filled(5, 7))
      expect applied(used) == log_tail() and (applied(idle) is none) == (lists >= 3)
      expect used.read(0).size == 5 * lists
    }
  }
}

// Fills a log of one entry up to 9. That leaves the spare at 8, and also the one that's
// passed to `check`, whose copy the next help will free.
fn on_last_lap(check: fn(Replica<Journal>, replayer.Snapshot<Journal>)) {
  joined = List.filled_by(3, _ => join<Journal>())
  old_snapshot = Spare<Journal>.snapshot()
  for item in 0..9 { _ = joined[2].write(item) }
  check(joined[1], old_snapshot)
}

fn help_last_lap(replica: Replica<Journal>) {
  laggard = Laggard { replica: replica.number, reported: 8, tail: 9, keeps_copy: false }
  batch = SharedLog<Journal>.fetch(replica.number, 8, 9)
  Slots<Journal>.help(replica.number, laggard, :unused, batch)
}

test "a freed copy's successor starts no earlier, and a stalled reader can't mark it current" {
  with Shared = new(Journal {}, log_size: 1, idle_writes: 8) {
    on_last_lap((idle, old_snapshot) => {
      help_last_lap(idle)
      expect Slots<Journal>.install(idle.number, old_snapshot) is none
      expect Slots<Journal>.install(idle.number, Spare<Journal>.snapshot()) == 8
      Slots<Journal>.mark_current(idle.number, 9, subscription: 1)
      expect idle.read(8) == [8]
    })
  }
}

test "a helper that comes late doesn't count against a replica that has moved" {
  with Shared = new(Journal {}, log_size: 1, idle_writes: 8) {
    on_last_lap((idle, _) => {
      _ = idle.read(0)
      for _ in 0..20 { help_last_lap(idle) }
      expect applied(idle) == 9
    })
  }
}

test "a writer that stalls before its append, while its copy is freed, has to look again" {
  with Shared = new(Journal {}, log_size: 1, idle_writes: 8) {
    quick = join<Journal>()
    slow = join<Journal>()
    _ = laps_until_freed(slow, quick, 1)
    expect try_append(Entry.new(:one(7), origin: slow.number), 0) is :outdated
  }
}

test "a replica keeps its copy for a writer that stalls after its append" {
  with Shared = new(Journal {}, log_size: 1, idle_writes: 8) {
    quick = join<Journal>()
    slow = join<Journal>()

    // The write comes well before the lap in which the copy would be freed, or in that very lap.
    earlier = each(1, 8)
    for item in 0..earlier { _ = quick.write(item) }
    catch_up_spare<Journal>()
    for replica in [quick, slow] {
      laggard = Laggard {
        replica: replica.number,
        reported: earlier - 1,
        tail: earlier,
        keeps_copy: false,
      }

      help<Journal>(laggard, helper: quick.number)
    }

    batch = begin_write(slow, 7)
    for item in 0..30 { _ = quick.write(item) }
    expect Slots<Journal>.replay_and_collect(slow.number, batch) == (:one(earlier), false)
  }
}

test "a replica keeps its copy for a stalled write that's beyond a helper's batch" {
  with Shared = new(Journal {}, log_size: 8, idle_writes: 1, batch_size: 2) {
    quick = join<Journal>()
    slow = join<Journal>()
    for item in 0..7 { _ = quick.write(item) }

    batch = begin_write(slow, 7)
    for item in 8..40 { _ = quick.write(item) }
    expect Slots<Journal>.replay_and_collect(slow.number, batch) == (:one(7), false)

    // With nothing owed, it does give its copy up.
    for item in 0..40 { _ = quick.write(item) }
    expect applied(slow) is none
  }
}

test "a stopped writer doesn't make its replica keep a copy" {
  with Shared = new(Journal {}, log_size: 1, idle_writes: 1) {
    writer = join<Journal>()
    idle = join<Journal>()
    _ = tasks.isolated(() => begin_write(idle, 7))
    for item in 0..2 { _ = writer.write(item) }
    expect applied(idle) is none and idle.read(0) == [7, 0, 1]
  }
}
