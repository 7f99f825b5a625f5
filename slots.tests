import tasks
import ./fixtures/journal { Journal }

test "a writer drops the outcomes of stopped writers, whoever applied its own entry" {
  var slot = Slot<Journal>.empty(patience: none), source = Replayer.new(Journal {})
  _ = slot.install(1, source.snapshot())
  stopped = tasks.isolated(() => Entry<Int>.new(:list([7, 8]), origin: 1))
  entries = [stopped, Entry.new(:one(9), origin: 1), Entry.new(:list([10, 11]), origin: 1)]
  slot.replay(1, Batch { start: 0, entries: entries.first_items(each(0..=3)) })
  expect slot.replay_and_collect(1, Batch { start: 0, entries }) == (:list([3, 4]), false)

  var replayer = copy slot.replayer else panic("the slot is empty")
  expect replayer.collect(0) is none and replayer.collect(1) == :one(2)
}
