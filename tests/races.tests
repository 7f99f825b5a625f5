// Threads that act at the same time. A simulation switches between cores at each step that takes a
// lock, and most of the logs are tiny, so that writers often have to help.

import cores
import replicas { HasLeft, Replica, Shared, TooManyReplicas }
import tasks
import ../fixtures/journal { Journal, quiet_reads }

// What the calls that have finished say is in the journal, whichever replica they used.
type Sightings {
  items: Map<Int, Int> = Map(),
  written: Int = 0,
  reads: List<(Replica<Journal>, Int)> = [],
}

// How many items the finished writes account for.
fn Sightings.count(self) -> Int { @written }

// A replica also has to show all that it has shown before.
fn Sightings.count_on(self, replica: Replica<Journal>) -> Int {
  var count = @written
  for (other, size) in @reads {
    if other == replica { count = max(count, size) }
  }

  count
}

// These two return false if another call saw a different item at the same index.
fn Sightings.add_write(edit self, index: Int, item: Int) -> Bool {
  @written = max(@written, index + 1)
  @items.get_or_insert(index, item) == item
}

fn Sightings.add_read(edit self, replica: Replica<Journal>, items: [Int]) -> Bool {
  @reads.push((replica, items.size))
  for index, item in items {
    if @items.get_or_insert(index, item) != item { return false }
  }

  true
}

locked port Seen = Sightings { count, count_on, add_write, add_read }

fn checked_read(replica: Replica<Journal>) -> List<Int> {
  finished = Seen.count_on(replica)
  items = replica.read(0)
  expect items.size >= finished
  expect Seen.add_read(replica, items)
  items
}

fn checked_write(replica: Replica<Journal>, item: Int) {
  finished = Seen.count()
  index = replica.write(item)
  expect index >= finished
  expect Seen.add_write(index, item)
}

fn expect_every_write(replica: Replica<Journal>, writes: Size) {
  expect checked_read(replica).sorted() == List.filled_by(writes, item => item)
}

test "threads that read and write agree on one order" {
  (log_size, groups) = each((1, 2), (2, 2), (2, 3), (16, 1), (16, 3))
  with Shared = replicas.new(Journal {}, log_size: log_size, idle_writes: 1), Seen = Sightings {} {
    joined = List.filled_by(groups, group => replicas.join<Journal>(slow_reads: group == 2))
    simulate(only: [], () => cores.each(3, core => {
      for round in 0..3 {
        checked_write(joined[core % groups], core * 3 + round)
        _ = checked_read(joined[(core + round) % groups])
      }
    }))

    for replica in joined { expect_every_write(replica, 9) }
  }
}

test "readers that overlap a write never go backward on a replica" {
  with Shared = replicas.new(Journal {}), Seen = Sightings {} {
    joined = List.filled_by(3, _ => replicas.join<Journal>())
    simulate(only: [], () => cores.each(3, core => {
      for round in 0..3 {
        if core == 0 {
          checked_write(joined[0], round)
        } else {
          for replica in joined { _ = checked_read(replica) }
        }
      }
    }))

    for replica in joined { expect_every_write(replica, 3) }
  }
}

test "replicas that subscribe while others write miss nothing" {
  // Each replica starts one read short of subscribing, or already subscribed.
  (log_size, early_reads) = each((2, quiet_reads), (16, quiet_reads), (16, quiet_reads + 1))
  with Shared = replicas.new(Journal {}, log_size: log_size), Seen = Sightings {} {
    joined = List.filled_by(2, _ => replicas.join<Journal>())
    for replica in joined {
      for _ in 0..early_reads { _ = checked_read(replica) }
    }

    simulate(only: [], () => cores.each(3, core => {
      for round in 0..2 {
        if core < 2 { checked_write(joined[0], core * 2 + round) }
        for _ in 0..=quiet_reads * core { _ = checked_read(joined[1]) }
      }
    }))

    for replica in joined { expect_every_write(replica, 4) }
  }
}

test "a replica that wakes as its copy is freed misses nothing" {
  // The threads start one or two laps before the copy would go.
  (log_size, laps) = each((1, 1), (1, 2), (2, 2))
  with Shared = replicas.new(Journal {}, log_size: log_size, idle_writes: 1), Seen = Sightings {} {
    (busy, idle) = (replicas.join<Journal>(), replicas.join<Journal>())
    for _ in 0..quiet_reads { _ = checked_read(idle) }

    early = laps * log_size
    for item in 0..early { checked_write(busy, item) }

    simulate(only: [], () => cores.each(3, core => {
      if core == 0 {
        for item in early..early + 4 { checked_write(busy, item) }
      } else if core == 1 {
        checked_write(idle, early + 4)
      } else {
        for _ in 0..2 { _ = checked_read(idle) }
      }
    }))

    for replica in [busy, idle] { expect_every_write(replica, early + 5) }
  }
}

test "replicas that are several batches behind catch up while others write" {
  // The threads start with the log nearly full, or just before the idle copy would go.
  early = each(3, 5)
  with Shared = replicas.new(Journal {}, log_size: 4, idle_writes: 1, batch_size: 1),
      Seen = Sightings {} {
    (busy, idle) = (replicas.join<Journal>(), replicas.join<Journal>())
    _ = checked_read(idle)
    for item in 0..early { checked_write(busy, item) }

    simulate(only: [], () => cores.each(3, core => {
      if core == 0 {
        for item in early..early + 4 { checked_write(busy, item) }
      } else {
        if core == 2 { _ = checked_read(idle) }
        checked_write(idle, early + 3 + core)
      }
    }))

    for replica in [busy, idle] { expect_every_write(replica, early + 6) }
  }
}

test "replicas that join while the log wraps miss nothing" {
  (log_size, idle_writes) = (each(1, 2, 16), each(some(1), none))
  with Shared = replicas.new(Journal {}, log_size, idle_writes: idle_writes), Seen = Sightings {} {
    joined = simulate(only: [], () => cores.map([0, 1, 2], core => {
      replica = replicas.join<Journal>()
      for round in 0..3 {
        _ = checked_read(replica)
        checked_write(replica, core * 3 + round)
      }

      late = replicas.join<Journal>()
      for _ in 0..2 { _ = checked_read(late) }
      [replica, late]
    }))

    for pair in joined {
      for replica in pair { expect_every_write(replica, 9) }
    }
  }
}

// A list's items all have the same number, and no other write's do.
const list_size = 3

fn checked_write_all(replica: Replica<Journal>, item: Int) {
  finished = Seen.count()
  indexes = replica.write_all(List.filled(list_size, item))
  expect indexes[0] >= finished
  expect indexes == List.filled_by(list_size, offset => indexes[0] + offset)
  for index in indexes { expect Seen.add_write(index, item) }
}

// Single writes have negative items here.
fn read_whole_lists(replica: Replica<Journal>) -> Size {
  items = checked_read(replica)
  for item in items {
    expect item < 0 or items.count(other => other == item) == list_size
  }

  items.size
}

test "lists that race single writes, reads and joins are never seen in part" {
  (log_size, batch_size, idle_writes) =
    each((1, 1, some(1)), (4, 1, some(1)), (4, 4, none), (16, 2, none))
  with Shared = replicas.new(Journal {}, log_size, 3, idle_writes, batch_size),
      Seen = Sightings {} {
    joined = List.filled_by(2, _ => replicas.join<Journal>())
    simulate(only: [], () => cores.each(4, core => {
      for round in 0..2 {
        match core {
          0 | 1 => checked_write_all(joined[core], 2 * core + round)
          2 => checked_write(joined[round], -1 - round)
          else => {
            late = replicas.join<Journal>()
            _ = read_whole_lists(late)
            expect late.leave()
          }
        }

        _ = read_whole_lists(joined[(core + round) % 2])
      }
    }))

    for replica in joined { expect read_whole_lists(replica) == 4 * list_size + 2 }
  }
}

test "lists that race a leave each return all their outcomes, or happen nowhere" {
  (log_size, idle_writes) = each((2, none), (4, some(1)), (16, none))
  with Shared = replicas.new(Journal {}, log_size, 2, idle_writes), Seen = Sightings {} {
    (a, b) = (replicas.join<Journal>(), replicas.join<Journal>())
    counts = simulate(only: [], () => cores.map([0, 1, 2, 3], core => {
      if core == 3 { return checked_leave(a) }
      for count in 0..2 {
        checked_write_all(a, 2 * core + count) catch HasLeft(_) { return count }
      }

      2
    }))

    for replica in [b, replicas.join<Journal>()] {
      expect read_whole_lists(replica) == counts[..3].sum() * list_size
    }
  }
}

// Writes until the replica has left, or `most` times. Returns how many of the writes returned.
fn write_until_left(replica: Replica<Journal>, first_item: Int, most: Int) -> Int {
  for count in 0..most {
    checked_write(replica, first_item + count) catch HasLeft(_) { return count }
  }

  most
}

// Returns 1 if this call removed the replica.
fn checked_leave(replica: Replica<Journal>) -> Int {
  is_first = replica.leave()
  expect replica.read(0) fails HasLeft {}
  expect replica.write(-1) fails HasLeft {}
  if is_first { 1 } else { 0 }
}

test "writes that race two leaves each return their own outcome, or happen nowhere" {
  (log_size, idle_writes) = each((2, none), (1, some(1)), (16, none))
  with Shared = replicas.new(Journal {}, log_size, 2, idle_writes), Seen = Sightings {} {
    (a, b) = (replicas.join<Journal>(), replicas.join<Journal>())
    counts = simulate(only: [], () => cores.map([0, 1, 2, 3, 4, 5], core => {
      if core < 4 { write_until_left(a, core * 3, 3) } else { checked_leave(a) }
    }))

    expect counts[4..].sum() == 1
    items = checked_read(b)
    expect items.size == counts[..4].sum() and Set.of(items).size == items.size
    expect checked_read(replicas.join<Journal>()) == items
  }
}

test "calls that race a leave never disturb the replica that takes its place" {
  (log_size, early_reads, early) = each((1, 0, 0), (1, 0, 3), (2, quiet_reads + 1, 0))
  slow_reads = each(false, true)
  with Shared = replicas.new(Journal {}, log_size, 2, idle_writes: 1), Seen = Sightings {} {
    (leaver, stayer) = (replicas.join<Journal>(), replicas.join<Journal>())
    for _ in 0..early_reads { _ = checked_read(leaver) }
    for item in 0..early { checked_write(stayer, item) }

    counts = simulate(only: [], () => cores.map([0, 1, 2], core => match core {
      0 => write_until_left(stayer, 10, 3)
      1 => {
        _ = checked_read(leaver) catch HasLeft(_) { return 0 }
        write_until_left(leaver, 20, 1)
      }
      else => {
        expect leaver.leave()

        // A write that's still running may have the place.
        next = replicas.join<Journal>(slow_reads: slow_reads) catch TooManyReplicas(_) { return 0 }
        for _ in 0..=quiet_reads { _ = checked_read(next) }
        checked_write(next, 30)
        _ = checked_read(next)
        expect next.leave()
        1
      }
    }))

    expect counts[0] == 3
    for replica in [stayer, replicas.join<Journal>()] {
      expect checked_read(replica).size == early + counts.sum()
    }
  }
}

test "threads that each join and leave are never refused, and miss nothing" {
  with Shared = replicas.new(Journal {}, each(1, 4), max_replicas: 3), Seen = Sightings {} {
    simulate(only: [], () => cores.each(3, core => {
      for round in 0..2 {
        replica = replicas.join<Journal>()
        checked_write(replica, core * 2 + round)
        _ = checked_read(replica)
        expect checked_leave(replica) == 1
      }
    }))

    expect_every_write(replicas.join<Journal>(), 6)
  }
}

test "jobs that each join a temporary replica are never refused, and keep it until they end" {
  with Shared = replicas.new(Journal {}, each(1, 4), max_replicas: 3), Seen = Sightings {} {
    handles = simulate(only: [], () => cores.map([0, 1, 2], core => {
      List.filled_by(2, round => tasks.isolated(() => {
        replica = replicas.join<Journal>(temporary: true)
        checked_write(replica, core * 2 + round)
        _ = checked_read(replica)
        replica
      }))
    }))

    expect_every_write(replicas.join<Journal>(), 6)
    for replica in handles.flatten() { expect replica.read(0) fails HasLeft {} }
  }
}

test "writes through a temporary replica whose job has ended are never lost as it leaves" {
  with Shared = replicas.new(Journal {}, each(1, 2), max_replicas: 3), Seen = Sightings {} {
    stayer = replicas.join<Journal>()
    orphan = tasks.isolated(() => replicas.join<Journal>(temporary: true))
    counts = simulate(only: [], () => cores.map([0, 1, 2], core => match core {
      0 => write_until_left(orphan, 10, 3)
      1 => write_until_left(stayer, 20, 3)
      else => {
        late = replicas.join<Journal>()
        expect orphan.read(0) fails HasLeft {}
        write_until_left(late, 30, 1)
      }
    }))

    expect counts[1..] == [3, 1]
    expect checked_read(replicas.join<Journal>()).size == counts.sum()
  }
}
