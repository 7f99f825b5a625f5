// Joins, including ones that stall before they have a copy.

import ../fixtures/journal { Journal }

test "a late replica gets every write, and moves no other replica" {
  with Shared = new(Journal {}) {
    first = join<Journal>()
    _ = first.write(1)
    _ = join<Journal>().write(2)
    expect join<Journal>().read(0) == [1, 2]
    expect applied(first) == 1
  }
}

test "a replica past the limit is refused, and the others carry on" {
  max_replicas = each(1, 2, 128)
  with Shared = new(Journal {}, max_replicas: max_replicas) {
    joined = List.filled_by(max_replicas, _ => join<Journal>())
    expect join<Journal>() fails TooManyReplicas {}
    for item, replica in joined { expect replica.write(item) == item }

    // Each has a slot to itself.
    expect joined.map(applied) == List.filled_by(max_replicas, item => some(item + 1))
    for replica in joined { expect replica.read(0).size == max_replicas }
  }
}

test "a join that has stalled gets no copy, however often the log wraps" {
  with Shared = new(Journal {}, log_size: each(1, 2, 16)) {
    (first, stalled, last) = (join<Journal>(), begin_join(), join<Journal>())
    writer = each(first, last)
    for item in 0..50 { expect writer.write(item) == item }
    expect applied(stalled) is none
    expect stalled.write(50) == 50
  }
}

test "writers get past a join that has stalled, and its late snapshot is ignored" {
  with Shared = new(Journal {}, log_size: 2) {
    writer = join<Journal>()
    late = begin_join()
    snapshot = Spare<Journal>.snapshot()
    for item in 0..5 { _ = writer.write(item) }

    expect Slots<Journal>.install(late.number, snapshot) is none
    expect late.read(0) == [0, 1, 2, 3, 4]
    expect Slots<Journal>.install(late.number, snapshot) == 5
  }
}

test "a helper that comes late doesn't let in a snapshot that the log has left behind" {
  with Shared = new(Journal {}, log_size: 2) {
    writer = join<Journal>()
    late = begin_join()

    // A helper has seen where the spare is, and a join has its snapshot. Both stall.
    snapshot = Spare<Journal>.snapshot()
    for item in 0..5 { _ = writer.write(item) }

    expect Slots<Journal>.position(late.number, snapshot.applied) == 4
    expect Slots<Journal>.install(late.number, snapshot) is none
    expect late.read(0) == [0, 1, 2, 3, 4]
  }
}
