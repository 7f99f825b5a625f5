fn new_log(capacity: Capacity, replicas: Size) -> Log<Int> {
  var log = Log<Int>.new(capacity)
  for _ in 0..replicas { _ = log.add_replica() }
  log
}

fn Log.append_and_publish(edit self, entries: [T]) {
  for entry in entries { expect @append(entry) is none }
  @publish(@notice().end)
}

test "entries come back in order as the ring wraps" {
  capacity = each(1..=5)
  var log = new_log(capacity, replicas: 1), next = 0
  for round in 0..20 {
    entries = List.filled_by(1 + round % capacity, offset => next + offset)
    log.append_and_publish(entries)
    expect log.fetch(0) == Batch { start: next, entries, tail: next + entries.size }
    next += entries.size
    log.report(0, next)
    expect log.ring.size <= capacity
  }
}

test "a full log changes nothing, and names the replica that's furthest behind" {
  var log = new_log(3, replicas: 3)
  log.append_and_publish([10, 11, 12])
  log.report(0, 3)
  log.report(2, 1)
  before = log
  expect log.append(13) == Laggard { replica: 1, reported: 0 }
  expect log == before

  log.report(1, 3)
  log.append_and_publish([13])
  expect log.append(14) == Laggard { replica: 2, reported: 1 }
  expect log.fetch(2).entries == [11, 12, 13]
}

test "fetching frees nothing, and a late report takes nothing back" {
  var log = new_log(2, replicas: 1)
  log.append_and_publish([10, 11])
  _ = log.fetch(0)
  expect log.append(12) is not none
  log.report(0, 2)
  log.report(0, 1)
  log.append_and_publish([12, 13])
}

test "an entry can't be fetched until it's published" {
  var log = new_log(4, replicas: 1)
  log.append_and_publish([10])
  expect log.append(11) is none
  expect log.fetch(0) == Batch { start: 0, entries: [10], tail: 2 }
  log.publish(2)
  log.publish(1)
  expect log.fetch(0).entries == [10, 11]
}

test "only replicas that may think they're up to date get a notice" {
  var log = new_log(4, replicas: 3)
  expect log.notice() == Notice { end: 0, replicas: [] }
  expect log.append(10) is none
  expect log.append(11) is none
  expect log.notice() == Notice { end: 2, replicas: [0, 1, 2] }

  log.publish(2)
  _ = log.fetch(1)
  expect log.append(12) is none
  expect log.notice() == Notice { end: 3, replicas: [1] }
}

test "a new replica holds on to what replica 0 needed when it was added" {
  var log = new_log(2, replicas: 1)
  log.append_and_publish([10, 11])
  log.report(0, 1)
  expect log.add_replica() == 1
  log.report(0, 2)
  log.append_and_publish([12])
  expect log.append(13) == Laggard { replica: 1, reported: 1 }
}
