import ./fixtures/journal { Journal }

// The write at position p is 10 + p, and comes from replica p % 2.
fn batch(start: Size, end: Size) -> Batch<Entry<Int>> {
  var entries = List<Entry<Int>>()
  for position in start..end {
    entries.push(Entry.new(:one(10 + position), origin: position % 2))
  }

  Batch { start, entries }
}

test "batches that overlap or come late apply each write once" {
  var replayer = Replayer.new(Journal {})
  for (start, end) in [(0, 2), (1, 4), (0, 3), (4, 4), (4, 5)] {
    replayer.replay(0, batch(start, end))
  }

  expect replayer.answer(0) == [10, 11, 12, 13, 14]
  expect replayer.applied == 5
}

test "a replica keeps only its own writes' outcomes, until they're collected" {
  var replayer = Replayer.new(Journal {})
  replayer.replay(1, batch(0, 4))
  expect replayer.collect(3) == :one(3)
  expect replayer.collect(1) == :one(1)
  expect replayer.collect(1) is none
  expect replayer.outcomes.is_empty()
}

test "a snapshot and its source each go their own way" {
  var source = Replayer.new(Journal {})
  source.replay(0, batch(0, 1))
  var first = Replayer.from_snapshot(source.snapshot())
  second = Replayer.from_snapshot(source.snapshot())
  source.replay(0, batch(1, 2))
  first.replay(1, batch(1, 3))
  expect (source.answer(0), first.answer(0), second.answer(0)) == ([10, 11], [10, 11, 12], [10])
  expect source.collect(0) == :one(0) and first.collect(0) is none
}

test "an outcome is dropped once its request has ended, and not before" {
  abandoned = tasks.isolated(() => batch(0, 1))
  var replayer = Replayer.new(Journal {})
  replayer.replay(0, abandoned)
  replayer.replay(0, batch(1, 5))
  expect replayer.collect(4) == :one(4)
  expect replayer.outcomes.keys() == [2]
}

test "a list is applied whole and in order, and only its own replica keeps the outcomes" {
  list = Batch { start: 1, entries: [Entry<Int>.new(:list([7, 8, 9]), origin: 1)] }
  replica = each(0, 1)
  var replayer = Replayer.new(Journal {})
  for next in [batch(0, 1), list, list, batch(2, 3)] { replayer.replay(replica, next) }
  expect replayer.answer(0) == [10, 7, 8, 9, 12] and replayer.applied == 3
  if replica == 1 { expect replayer.collect(1) == :list([1, 2, 3]) }
  expect replayer.collect(1) is none
}

test "a writer who applies its own entry gets the outcome at once, and the others' are kept" {
  var replayer = Replayer.new(Journal {})
  replayer.replay(0, batch(0, each(0..5)))
  expect replayer.replay_own(0, batch(0, 5)) == :one(4)
  expect replayer.outcomes.keys() == [0, 2] and replayer.answer(0) == [10, 11, 12, 13, 14]
}
