// The helpers that the tests in steps/ share, and then the tests of all the steps together. A test
// plays a thread that stalls by taking a call's first steps itself.

import ./fixtures/journal { Journal, quiet_reads }

fn applied(replica: Replica<Journal>) -> Int? { Slots<Journal>.applied(replica.number) }

fn is_frozen(replica: Replica<Journal>) -> Bool { Slots<Journal>.is_frozen(replica.number) }

fn is_current(replica: Replica<Journal>) -> Bool {
  Slots<Journal>.answer_if_current(replica.number, 0) is :answered(_)
}

fn log_tail() -> Size { SharedLog<Journal>.tail() }

fn subscribe(replica: Replica<Journal>) {
  for _ in 0..=quiet_reads { _ = replica.read(0) }
  expect is_current(replica)
}

// Takes a join's first steps, which leave the replica with no copy.
fn begin_join() -> Replica<Journal> {
  (number, tail) = SharedLog<Journal>.add_replica() else panic("no place is left")
  Notices<Journal>.admit(number, tail, may_subscribe: true)
  Replica { key: Identity<Journal>.key(), number }
}

// Makes one try to append, once the replicas have been warned if the log asks for that.
fn try_append(entry: Entry<Int>, start: Size, blanks: Size = 0) -> SharedLog.append<Journal> {
  attempt = SharedLog<Journal>.append(entry, start, blanks, Members {})
  :unwarned(members) = attempt else return attempt
  for number in members.numbers { warn<Journal>(number, entry.writer) }
  SharedLog<Journal>.append(entry, start, blanks, members)
}

// Takes a write's steps up to its append, and returns the batch that its last step would replay.
fn begin_write(replica: Replica<Journal>, item: Int) -> log.Batch<Entry<Int>> {
  start = applied(replica) else install_then_copy<Journal>(replica.number)
  appended = try_append(Entry.new(:one(item), origin: replica.number), start)
  :added(batch) = appended else panic("the log is full")
  batch
}

// Stands in for a spare whose lock is held while it's copied.
type BusySpare {}

fn waited() -> never { panic("a call waited for another replica's copy") }

BusySpare is Spare<Journal> {
  fn applied(self) -> Size { waited() }
  fn replay(self, _batch: log.Batch<Entry<Int>>) { waited() }
  fn snapshot(self) -> replayer.Snapshot<Journal> { waited() }
  fn thaw(self) { waited() }
}

test "a write returns its outcome, and every replica's next read sees it" {
  with Shared = new(Journal { items: [7] }) {
    a = join<Journal>()
    b = join<Journal>()
    expect b.read(0) == [7]
    expect a.write(8) == 1
    expect b.read(0) == [7, 8]
    expect b.write(9) == 2
    expect a.read(1) == [8, 9]
  }
}

type Step = join | read(u8) | write(u8) | leave(u8)

// Where a replica should be, and when it should give up its copy.
data Expected { position: Int?, idle_writes: Int = 0, patience: Int?, has_left: Bool = false }

fn Expected.use_at(edit self, position: Int) {
  @position = position
  @idle_writes = 0
}

fn Expected.help_to(edit self, position: Int, writes: Int) {
  self = if @patience is some(patience) and @idle_writes >= patience {
    Expected { position: none, patience: 2 * patience }
  } else {
    Expected { ..self, position, idle_writes: @idle_writes + writes }
  }
}

test "any steps agree with one plain list, and move replicas only when they must" (
  steps: List<Step>,
  size: u8,
  idleness: u8?,
  batch: u8,
  room: u8?,
) {
  max_replicas = 1 + (room.map(drawn => Int(drawn) % 4) else steps.size)
  log_size = 1 + Int(size) % 5
  patience = idleness.map(drawn => 1 + Int(drawn) % 12)
  batch_size = 1 + Int(batch) % 8
  with Shared = new(Journal {}, log_size, max_replicas, idle_writes: patience, batch_size) {
    var joined: List<Replica<Journal>> = [join<Journal>()]
    var items = List<Int>(), expected: List<Expected> = [Expected { position: 0, patience }]
    for item, step in steps {
      match step {
        :join if expected.count(replica => not replica.has_left) == max_replicas => {
          expect join<Journal>() fails TooManyReplicas {}
        }
        :read(pick) if expected[pick % joined.size].has_left => {
          expect joined[pick % joined.size].read(0) fails HasLeft {}
        }
        :write(pick) if expected[pick % joined.size].has_left => {
          expect joined[pick % joined.size].write(item) fails HasLeft {}
        }
        :leave(pick) => {
          expect joined[pick % joined.size].leave() != expected[pick % joined.size].has_left
          expected[pick % joined.size] = Expected { position: none, patience, has_left: true }
        }
        :join => {
          replica = join<Journal>()
          expect not joined.has(replica)
          joined.push(replica)
          expected.push(Expected { position: items.size, patience })
        }
        :read(pick) => {
          expect joined[pick % joined.size].read(0) == items
          expected[pick % joined.size].use_at(items.size)
        }
        :write(pick) => {
          expected[pick % joined.size].use_at(items.size + 1)
          for edit replica in expected {
            if replica.position == items.size - log_size {
              writes = min(batch_size, log_size)
              replica.help_to(items.size - log_size + writes, writes)
            }
          }

          expect joined[pick % joined.size].write(item) == items.size
          items.push(item)
        }
      }

      expect joined.map(applied) == expected.map(replica => replica.position)
      expect not joined.any(is_frozen)
    }
  }
}
