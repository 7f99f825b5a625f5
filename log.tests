fn new_log(capacity: Capacity, replicas: Size) -> Log<Int> {
  var log = Log<Int>.new(capacity)
  for replica in 0..replicas { log.add_replica(replica) }
  log
}

fn Log.append_all(edit self, entries: [T]) {
  for entry in entries { expect @append(entry) is none }
}

test "entries come back in order as the ring wraps" {
  capacity = each(1..=5)
  var log = new_log(capacity, replicas: 1), next = 0
  for round in 0..20 {
    entries = List.filled_by(1 + round % capacity, offset => next + offset)
    log.append_all(entries)
    expect log.fetch(0, next, log.tail) == Batch { start: next, entries }
    next += entries.size
    log.report(0, next)
    expect log.ring.size <= capacity
  }
}

test "a full log changes nothing, and names the replica that's furthest behind" {
  var log = new_log(3, replicas: 3)
  log.append_all([10, 11, 12])
  log.report(0, 3)
  log.report(2, 1)
  before = log
  expect log.append(13) == Laggard { replica: 1, reported: 0, tail: 3 }
  expect log.ring == before.ring and log.tail == before.tail and log.reported == before.reported

  log.report(1, 3)
  log.append_all([13])
  expect log.append(14) == Laggard { replica: 2, reported: 1, tail: 4 }
  expect log.fetch(2, 1, 4).entries == [11, 12, 13]
}

test "fetching frees nothing, and a late report takes nothing back" {
  var log = new_log(2, replicas: 1)
  log.append_all([10, 11])
  _ = log.fetch(0, 0, 2)
  expect log.append(12) is not none
  log.report(0, 2)
  log.report(0, 1)
  log.append_all([12, 13])
}

test "a fetch stops where it's asked to, and skips what has been reported since" {
  var log = new_log(3, replicas: 1)
  log.append_all([10, 11, 12])
  expect log.fetch(0, 1, 2) == Batch { start: 1, entries: [11] }
  log.report(0, 2)
  log.append_all([13, 14])
  expect log.fetch(0, 0, 3) == Batch { start: 2, entries: [12] }
  expect log.fetch(0, 0, 1) == Batch { start: 1, entries: [] }
}

test "a new replica holds on to what the spare needed when it was added" {
  var log = new_log(2, replicas: 1)
  log.append_all([10, 11])
  log.report(spare_number, 1)
  log.add_replica(1)
  log.report(spare_number, 2)
  log.append_all([12])
  expect log.append(13) == Laggard { replica: 1, reported: 1, tail: 3 }
}

test "a removed replica holds nothing up, and its late reports and fetches do nothing" {
  var log = new_log(2, replicas: 2)
  log.append_all([10, 11])
  log.report(0, 2)
  log.remove_replica(1)
  log.report(1, 0)
  log.append_all([12, 13])
  expect log.fetch(1, 0, 2) == Batch { start: 2, entries: [] }
}

test "of several replicas that are as far behind, the first to join is named, whoever has gone" {
  var log = new_log(1, replicas: 5)
  log.append_all([10])
  log.report(0, 1)
  log.remove_replica(1)
  expect log.append(11) == Laggard { replica: 2, reported: 0, tail: 1 }
}

test "padding stops where the log is full" {
  var log = new_log(3, replicas: 1)
  log.append_all([10])
  expect log.pad(0, most: 1) == 1 and log.pad(0, most: 5) == 1 and log.pad(0, most: 5) == 0
  expect log.fetch(0, 0, log.tail).entries == [10, 0, 0]
}

test "an entry is dropped once every replica is past it, and never a later one in its place" {
  var log = new_log(3, replicas: 3)
  log.append_all([10, 11, 12])
  for (replica, applied) in [(0, 3), (1, 1)] { log.report(replica, applied) }
  expect log.retire(2, blank: 0) == Laggard { replica: 2, reported: 0, tail: 2 }

  log.report(2, 2)
  expect log.retire(2, blank: 0) == Laggard { replica: 1, reported: 1, tail: 2 }

  log.report(1, 2)
  expect log.retire(2, blank: 0) is none and log.ring == [10, 0, 12]

  log.append_all([13, 14])
  expect log.retire(2, blank: 0) is none and log.fetch(1, 2, 5).entries == [12, 13, 14]
}
