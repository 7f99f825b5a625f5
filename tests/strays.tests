// A Replica only ever reaches the structure that it joined, whatever state another one is in.

import replicas { Replica, Shared }
import sim
import tasks
import ../fixtures/counter { Counter }
import ../fixtures/journal { Journal, quiet_reads }
import ../fixtures/table { Table, join, look_up, set }

test "a replica is refused outside the `with` block that it joined" {
  sim.allow_panics(1)
  stray = with Shared = replicas.new(Journal {}) {
    _ = replicas.join<Journal>()
    replicas.join<Journal>()
  }

  with Shared = replicas.new(Journal {}) {
    _ = replicas.join<Journal>()
    expect tasks.isolated(() => stray.read(0)) fails tasks.StopReport { .. }
  }
}

test "a replica's write never lands in an inner `with` block's structure" {
  sim.allow_panics(1)
  with Shared = replicas.new(Journal { items: [1] }) {
    outer = replicas.join<Journal>()
    with Shared = replicas.new(Journal { items: [2] }) {
      inner = replicas.join<Journal>()
      expect tasks.isolated(() => outer.write(9)) fails tasks.StopReport { .. }
      expect inner.read(0) == [2]
    }

    expect outer.write(9) == 1
  }
}

test "a stray replica's write stops only its request, where nobody has joined" {
  sim.allow_panics(1)
  stray = with Shared = replicas.new(Journal {}) { replicas.join<Journal>() }
  with Shared = replicas.new(Journal {}) {
    expect tasks.isolated(() => stray.write(9)) fails tasks.StopReport { .. }
    expect replicas.join<Journal>().read(0) == []
  }
}

type Use = join | read(u8) | subscribe(u8) | write(u8)
type Uses = List<Use> where it.size <= 20

// Returns the replicas that joined, and the items that were written.
fn warm_up(uses: [Use]) -> (List<Replica<Journal>>, List<Int>) {
  var joined = List<Replica<Journal>>(), items = List<Int>()
  for item, use in uses {
    match use {
      :join => joined.push(replicas.join<Journal>() catch _ { continue })
      _ if joined.is_empty() => {}
      :read(pick) => _ = joined[pick % joined.size].read(0)
      :subscribe(pick) => {
        for _ in 0..=quiet_reads { _ = joined[pick % joined.size].read(0) }
      }
      :write(pick) => {
        _ = joined[pick % joined.size].write(item)
        items.push(item)
      }
    }
  }

  (joined, items)
}

test "a stray's call stops its request, and changes neither structure" (uses: Uses, room: u8) {
  sim.allow_panics(15)
  with Shared = replicas.new(Journal {}) {
    strays = List.filled_by(3, _ => replicas.join<Journal>())
    with Shared = replicas.new(Journal {}, log_size: 2, max_replicas: 1 + Int(room) % 4) {
      (joined, items) = warm_up(uses)
      for stray in strays {
        expect tasks.isolated(() => stray.read(0)) fails tasks.StopReport { .. }
        expect tasks.isolated(() => stray.write(-1)) fails tasks.StopReport { .. }
        expect tasks.isolated(() => stray.write_all([-1, -2])) fails tasks.StopReport { .. }
        expect tasks.isolated(() => stray.write_all([])) fails tasks.StopReport { .. }
        expect tasks.isolated(() => stray.leave()) fails tasks.StopReport { .. }
        expect not joined.has(stray)
      }

      for replica in joined { expect replica.read(0) == items }
    }

    for item, replica in strays { expect replica.write(item) == item }
  }
}

test "structures of different types are shared at once, and keep apart" {
  with Shared = replicas.new(Table {}, log_size: 1, max_replicas: 1) {
    a = join()
    with Shared = replicas.new(Counter {}, log_size: 1, max_replicas: 1) {
      c = replicas.join<Counter>()
      expect set(a, "/x", 7) == 1
      expect c.write(5) == 5
      expect set(a, "/y", 8) == 2
      expect c.write(5) == 10
      expect c.leave()
      expect look_up(a, "/x") == 7
    }

    expect look_up(a, "/y") == 8
  }
}
