// A write's warnings and its outcome, and the room that a list takes up in the log.

import sim
import ../fixtures/journal { Journal }

test "a writer that stalls after its append stops nobody, and still gets its outcome" {
  with Shared = new(Journal {}, log_size: 1) {
    slow = join<Journal>()
    quick = join<Journal>()
    batch = begin_write(slow, 7)
    expect quick.read(0) == []

    for item in [8, 9] { _ = quick.write(item) }
    expect slow.read(0) == [7, 8, 9]
    expect Slots<Journal>.replay_and_collect(slow.number, batch) == (:one(0), false)
  }
}

test "a write can't get into the log until a replica that has just joined is warned too" {
  with Shared = new(Journal {}) {
    entry = Entry<Int>.new(:one(7), origin: join<Journal>().number)
    :unwarned(members) = SharedLog<Journal>.append(entry, 0, 0, Members {}) else panic("too soon")
    late = join<Journal>()
    expect SharedLog<Journal>.append(entry, 0, 0, members) is :unwarned(others)
      and others.numbers.has(late.number)
  }
}

// Stands in front of the notices, and makes a replica leave as soon as a writer warns one.
type LeavingNotices { leaver: Replica<Journal> }

LeavingNotices is Notices<Journal> {
  forward admit, consult, collect_usage, make_up_for, unsubscribe, expects_alert, announce

  fn warn(self, replica: Int, writer: tasks.UnitId) -> Size? {
    _ = @leaver.leave()
    Notices<Journal>.warn(replica, writer)
  }
}

test "a write that's refused at the last moment takes its warnings back" {
  with Shared = new(Journal {}) {
    (reader, leaver) = (join<Journal>(), join<Journal>())
    with Notices = LeavingNotices { leaver } { expect leaver.write(7) fails HasLeft {} }
    subscribe(reader)
  }
}

test "a list takes up the log as its writes would, but never more than the whole of it" {
  (log_size, size) = (each(1, 2, 5), each(0..8))
  with Shared = new(Journal {}, log_size, batch_size: each(1, 2, 5)) {
    (idle, busy) = (join<Journal>(), join<Journal>())
    for lists in 1..=10 {
      _ = busy.write_all(List.filled(size, 7))
      expect log_tail() == lists * min(size, log_size)

      // This is what the idle replica's next read would have to replay.
      :answered(items) =
        Slots<Journal>.answer_unless_behind(idle.number, 0, 0) else panic("no copy")
      expect lists * size - items.size < log_size + size
    }
  }
}

test "a list that has only got its blanks in is no side effect, and holds no replica's place" {
  sim.allow_panics(1)
  with Shared = new(Journal {}, log_size: 4, max_replicas: 1) {
    replica = join<Journal>()
    expect tasks.isolated(() => {
      entry = Entry<Int>.new(:list([7, 8, 9]), origin: replica.number)
      if try_append(entry, 0, blanks: 2) is :padded(0) and replica.leave() {
        if join<Journal>().read(0) == [] { panic("stopped") }
      }
    }) fails tasks.StopReport { had_side_effect: false, .. }
  }
}

test "a long list sees off a temporary replica whose job has ended, and leaves the log empty" {
  with Shared = new(Journal {}, log_size: 4) {
    (writer, idle) = (join<Journal>(), join<Journal>())
    temporary = tasks.isolated(() => join<Journal>(temporary: true))
    _ = writer.write_all(List.filled(5, 7))
    expect temporary.read(0) fails HasLeft {}
    with Spare = BusySpare {} {
      for item in 0..4 { _ = writer.write(item) }
    }

    expect applied(idle) == 4
  }
}

type ListSize = Int where 1 <= it <= 8
type Move = join(Bool) | stall_a_join | leave(u8) | read(u8) | write_all(u8, ListSize)

test "once a list that's longer than the log has returned, no copy is left to apply it" (
  moves: List<Move>,
  size: u8,
  idleness: u8?,
  batch: u8,
) {
  (log_size, batch_size) = (1 + Int(size) % 5, 1 + Int(batch) % 8)
  patience = idleness.map(drawn => 1 + Int(drawn) % 12)
  with Shared = new(Journal {}, log_size, 1 + moves.size, idle_writes: patience, batch_size) {
    var joined: List<Replica<Journal>> = [join<Journal>()], items = List<Int>()
    for item, move in moves {
      match move {
        :join(slow_reads) => joined.push(join<Journal>(slow_reads: slow_reads))
        :stall_a_join => joined.push(begin_join())
        :leave(pick) => {
          if joined.size > 1 { expect joined.remove(pick % joined.size).leave() }
        }
        :read(pick) => expect joined[pick % joined.size].read(0) == items
        :write_all(pick, writes) => {
          before = Spare<Journal>.snapshot()
          _ = joined[pick % joined.size].write_all(List.filled(writes, item))
          items.grow_by(writes, item)

          // A shorter list is left to whoever needs it, as a single write is.
          expect (Spare<Journal>.applied() == log_tail()) == (writes > log_size)
          if writes <= log_size { continue }
          for replica in joined {
            // If it has no copy, it mustn't take one that lacks the list.
            expect (Slots<Journal>.install(replica.number, before) else log_tail()) == log_tail()
          }
        }
      }
    }
  }
}
