// Threads that act at the same time. A simulation switches between cores at each step that takes a
// lock, and most of the logs are tiny, so that writers often have to help.

import cores
import replicas { Replica, Shared }
import ../journal { Journal }

// What the calls that have finished say is in the journal, whichever replica they used.
type Sightings { items: Map<Int, Int> = Map(), size: Int = 0 }

fn Sightings.count(self) -> Int { @size }

// Returns false if another call saw a different item at this index.
fn Sightings.add(edit self, index: Int, item: Int) -> Bool {
  @size = max(@size, index + 1)
  @items.get_or_insert(index, item) == item
}

locked port Seen = Sightings { count, add }

fn checked_read(replica: Replica<Journal>) -> List<Int> {
  finished = Seen.count()
  items = replica.read(0)
  expect items.size >= finished
  for index, item in reverse items { expect Seen.add(index, item) }
  items
}

fn checked_write(replica: Replica<Journal>, item: Int) {
  finished = Seen.count()
  index = replica.write(item)
  expect index >= finished
  expect Seen.add(index, item)
}

fn expect_every_write(replica: Replica<Journal>, writes: Size) {
  expect checked_read(replica).sorted() == List.filled_by(writes, item => item)
}

test "threads that read and write agree on one order" {
  (log_size, groups) = each((1, 2), (2, 2), (2, 3), (16, 1), (16, 3))
  with Shared = replicas.new(Journal {}, words: none, log_size: log_size), Seen = Sightings {} {
    joined = List.filled_by(groups, _ => replicas.join<Journal>())
    simulate(only: [], () => cores.each(3, core => {
      for round in 0..3 {
        checked_write(joined[core % groups], core * 3 + round)
        _ = checked_read(joined[(core + round) % groups])
      }
    }))

    for replica in joined { expect_every_write(replica, 9) }
  }
}

test "a write that one replica has shown is never missing from another" {
  with Shared = replicas.new(Journal {}, words: none), Seen = Sightings {} {
    joined = List.filled_by(3, _ => replicas.join<Journal>())
    simulate(only: [], () => cores.each(3, core => {
      for round in 0..3 {
        if core == 0 {
          checked_write(joined[0], round)
        } else {
          for replica in joined { _ = checked_read(replica) }
        }
      }
    }))

    for replica in joined { expect_every_write(replica, 3) }
  }
}

test "replicas that join while the log wraps miss nothing" {
  with Shared = replicas.new(Journal {}, words: none, log_size: each(1, 2, 16)),
      Seen = Sightings {} {
    joined = simulate(only: [], () => cores.map([0, 1, 2], core => {
      replica = replicas.join<Journal>()
      for round in 0..3 {
        _ = checked_read(replica)
        checked_write(replica, core * 3 + round)
      }

      late = replicas.join<Journal>()
      for _ in 0..2 { _ = checked_read(late) }
      [replica, late]
    }))

    for pair in joined {
      for replica in pair { expect_every_write(replica, 9) }
    }
  }
}
