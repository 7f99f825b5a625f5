// Replicas that leave while calls on them are under way.

import ../fixtures/journal { Journal }
import ../fixtures/table { Route, Table }

// Stands in front of the slots, and makes a replica leave just before its write's last step.
type LeavingSlots { leaver: Replica<Table> }

LeavingSlots is Slots<Table> {
  forward answer_if_current, answer_unless_behind, applied_unless_left, applied, is_frozen, has_left
  forward mark_current, alert, thaw, install, position, replay, help, leave, vacate

  fn replay_and_collect(self, replica: Int, batch: Batch<Entry<Route>>) -> (OneOrList<Int>, Bool) {
    expect SharedLog<Table>.tail() == 1 and @leaver.leave()
    expect Slots<Table>.applied(replica) is not none
    Slots<Table>.replay_and_collect(replica, batch)
  }
}

test "a write whose replica leaves under it frees the copy and the place before it returns" {
  with Shared = new(Table {}) {
    (a, b) = (table.join(), table.join())
    with Slots = LeavingSlots { leaver: a } { expect table.set(a, "/x", 1) == 1 }

    // A join would free them itself, so this asks the slot and the log.
    expect Slots<Table>.applied(a.number) is none
    expect not SharedLog<Table>.add_leaver(a.number)
    expect table.look_up(b, "/x") == 1
  }
}

test "a replica that leaves keeps its place for writers that stall after their appends" {
  with Shared = new(Journal {}, log_size: 2, max_replicas: 2, idle_writes: each(none, some(1))) {
    (slow, quick) = (join<Journal>(), join<Journal>())
    batches = [begin_write(slow, 7), begin_write(slow, 8)]
    expect slow.leave() and not slow.leave()
    expect slow.read(0) fails HasLeft {}
    expect slow.write(9) fails HasLeft {}
    for item in 2..20 { expect quick.write(item) == item }

    for index in each([0, 1], [1, 0]) {
      expect join<Journal>() fails TooManyReplicas {}
      expect Slots<Journal>.replay_and_collect(slow.number, batches[index]) == (:one(index), true)
      give_back_place<Journal>(slow.number)
    }

    expect join<Journal>().read(0).first_items(3) == [7, 8, 2]
  }
}

test "a writer that's stopped after its replica has left gives the place back in time" {
  with Shared = new(Journal {}, log_size: 2, max_replicas: 2) {
    (slow, quick) = (join<Journal>(), join<Journal>())
    tasks.isolated(() => {
      _ = begin_write(slow, 7)
      expect slow.leave() and applied(slow) == 1
    })

    if each(true, false) {
      expect join<Journal>().read(0) == [7]
    } else {
      for item in 1..3 { expect quick.write(item) == item }
    }

    expect applied(slow) is none
  }
}

test "a stopped writer doesn't keep its replica's place, and its write isn't lost" {
  with Shared = new(Journal {}, max_replicas: 1, batch_size: 1) {
    first = join<Journal>()
    for item in [7, 8] { _ = tasks.isolated(() => begin_write(first, item)) }
    expect first.leave()
    expect join<Journal>().read(0) == [7, 8]
  }
}

test "threads that stall while their replica leaves can't touch the next one in its place" {
  with Shared = new(Journal {}, log_size: 2, max_replicas: 1) {
    first = join<Journal>()
    (gone, snapshot) = (first.number, Spare<Journal>.snapshot())
    expect first.leave()

    next = begin_join()
    expect Slots<Journal>.install(gone, snapshot) fails HasLeft {}
    _ = Slots<Journal>.position(gone, 9)
    expect Slots<Journal>.install(next.number, snapshot) == 0
    batch = begin_write(next, 7)

    expect try_append(Entry.new(:one(9), origin: gone), 0) fails HasLeft {}
    expect Slots<Journal>.answer_unless_behind(gone, 0, 0) fails HasLeft {}
    expect Slots<Journal>.applied(gone) is none and not Slots<Journal>.leave(gone)
    expect Slots<Journal>.vacate(gone, 0) is :vacated(none)
    Slots<Journal>.replay(gone, batch)
    laggard = Laggard { replica: gone, reported: 0, tail: 1, keeps_copy: false }
    Slots<Journal>.help(gone, laggard, :unused, batch)
    Slots<Journal>.mark_current(gone, 0, subscription: 1)
    SharedLog<Journal>.remove_replica(gone)
    expect applied(next) == 0 and not is_current(next)
    expect Slots<Journal>.replay_and_collect(next.number, batch) == (:one(0), false)
    expect join<Journal>() fails TooManyReplicas {}
  }
}
