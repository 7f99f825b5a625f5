// What a caller sees of several writes that are made as one.

import replicas { HasLeft, Replica, Shared, Structure }
import sim
import tasks { StopReport }
import ../fixtures/journal { Journal }
import ../fixtures/table { Route, Table, join, look_up }

fn deploy(replica: Replica<Table>, routes: List<(Text, Int)>) -> List<Int> {
  replica.write_all(routes.map(((path, page)) => Route { path, page }))
}

test "a list's writes happen in order, and each has its own outcome" {
  with Shared = replicas.new(Table {}) {
    (a, b) = (join(), join())
    expect deploy(a, [("/x", 1), ("/y", 2), ("/x", 3)]) == [1, 2, 2]
    expect look_up(b, "/x") == 3 and look_up(b, "/y") == 2
    expect deploy(b, [("/z", 4)]) == [3]

    c = join()
    expect look_up(c, "/x") == 3 and look_up(c, "/z") == 4
  }
}

test "only a list with writes in it is a side effect, and a replica that has left refuses any" {
  sim.allow_panics(2)
  with Shared = replicas.new(Table {}) {
    (a, b) = (join(), join())
    expect tasks.isolated(() => {
      if deploy(a, []) == [] { panic("the job has a bug") }
    }) fails StopReport { reason: :panic, had_side_effect: false, .. }

    expect tasks.isolated(() => {
      if deploy(a, [("/x", 1), ("/y", 2)]) == [1, 2] { panic("the job has a bug") }
    }) fails StopReport { reason: :panic, had_side_effect: true, .. }

    expect look_up(b, "/y") == 2

    expect a.leave()
    expect deploy(a, [("/x", 9), ("/y", 9)]) fails HasLeft {}
    expect deploy(a, []) fails HasLeft {}
    expect look_up(b, "/x") == 1 and look_up(b, "/y") == 2
  }
}

data Account { balance: Int }

Account is Structure {
  fn apply(edit self, amount: Int) -> Bool {
    if amount > @balance { return false }
    @balance -= amount
    true
  }

  fn answer(self, _query: Bool) -> Int { @balance }
}

test "a write that the structure refuses undoes nothing, and the rest still happen" {
  with Shared = replicas.new(Account { balance: 10 }) {
    (a, b) = (replicas.join<Account>(), replicas.join<Account>())
    expect a.write_all([4, 7, 6]) == [true, false, true]
    expect b.read(true) == 0
  }
}

test "lists may be longer than the log and its batches, and an idle replica misses none" {
  (log_size, batch_size) = each((1, 1), (4, 1), (4, 3), (16, 16))
  with Shared = replicas.new(Journal {}, log_size, 3, each(none, some(1)), batch_size) {
    (idle, busy) = (replicas.join<Journal>(), replicas.join<Journal>())
    var items = List<Int>()
    for size in 0..20 {
      // Each item is its own index, which is also its outcome.
      list = List.filled_by(size, offset => items.size + offset)
      expect busy.write_all(list) == list
      items.extend(list)
    }

    for replica in [idle, busy, replicas.join<Journal>()] { expect replica.read(0) == items }
  }
}
