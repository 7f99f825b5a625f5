import backoff
import error
import sim
import ./fixtures/table { Route, Table }
import ./journal { Journal }

fn applied(replica: Replica<Journal>) -> Int? { Slots<Journal>.applied(replica.number) }

// Takes a join's first steps, which leave the replica with no copy.
fn begin_join() -> Replica<Journal> {
  (number, tail) = SharedLog<Journal>.add_replica() else panic("no place is left")
  Notices<Journal>.admit(number, tail, may_subscribe: true)
  Replica { key: Identity<Journal>.key(), number }
}

test "a write returns its outcome, and every replica's next read sees it" {
  with Shared = new(Journal { items: [7] }) {
    a = join<Journal>()
    b = join<Journal>()
    expect b.read(0) == [7]
    expect a.write(8) == 1
    expect b.read(0) == [7, 8]
    expect b.write(9) == 2
    expect a.read(1) == [8, 9]
  }
}

fn ask_a_server_that_is_down() fails error.Error { fail error.unavailable() }

test "an attempt that fails after a write isn't retried, but one that only read is" {
  with Shared = new(Journal {}) {
    replica = join<Journal>()
    var attempts = 0
    expect backoff.retry(() => {
      attempts += 1
      {
        if attempts < 3 { _ = replica.read(0) } else { _ = replica.write(7) }
      } catch HasLeft(_) {
        panic("nobody has left")
      }

      ask_a_server_that_is_down()
    }, max_attempts: 9) fails error.Error { .. }

    expect replica.read(0) == [7] and attempts == 3
  }
}

test "a replica does no work until it's read" {
  with Shared = new(Journal {}) {
    busy = join<Journal>()
    idle = join<Journal>()
    for item in 0..3 { _ = busy.write(item) }
    expect applied(idle) == 0
    expect idle.read(0) == [0, 1, 2]
  }
}

test "a late replica gets every write, and moves no other replica" {
  with Shared = new(Journal {}) {
    first = join<Journal>()
    _ = first.write(1)
    _ = join<Journal>().write(2)
    expect join<Journal>().read(0) == [1, 2]
    expect applied(first) == 1
  }
}

test "a replica past the limit is refused, and the others carry on" {
  max_replicas = each(1, 2, 128)
  with Shared = new(Journal {}, max_replicas: max_replicas) {
    joined = List.filled_by(max_replicas, _ => join<Journal>())
    expect join<Journal>() fails TooManyReplicas {}
    for item, replica in joined { expect replica.write(item) == item }

    // Each has a slot to itself.
    expect joined.map(applied) == List.filled_by(max_replicas, item => some(item + 1))
    for replica in joined { expect replica.read(0).size == max_replicas }
  }
}

test "an idle replica never stops a writer, and misses nothing" {
  log_size = each(1, 2, 3, 16)
  with Shared = new(Journal {}, log_size) {
    idle = join<Journal>()
    busy = join<Journal>()
    for item in 0..50 { expect busy.write(item) == item }
    expect idle.read(0) == List.filled_by(50, item => item)
  }
}

test "only the replica that's furthest behind is helped, and only once the log is full" {
  with Shared = new(Journal {}, log_size: 4) {
    // The log hasn't heard that `near` has moved, so to the log it looks as far behind as `far`.
    near = join<Journal>()
    far = join<Journal>()
    writer = join<Journal>()
    for item in 0..2 { _ = writer.write(item) }
    _ = near.read(0)
    for item in 2..4 { _ = writer.write(item) }
    expect (applied(near), applied(far)) == (2, 0)

    for item in 4..6 {
      _ = writer.write(item)
      expect (applied(near), applied(far)) == (2, 4)
    }

    _ = writer.write(6)
    expect (applied(near), applied(far)) == (6, 4)
  }
}

test "a join that has stalled gets no copy, however often the log wraps" {
  with Shared = new(Journal {}, log_size: each(1, 2, 16)) {
    (first, stalled, last) = (join<Journal>(), begin_join(), join<Journal>())
    writer = each(first, last)
    for item in 0..50 { expect writer.write(item) == item }
    expect applied(stalled) is none
    expect stalled.write(50) == 50
  }
}

test "writers get past a join that has stalled, and its late snapshot is ignored" {
  with Shared = new(Journal {}, log_size: 2) {
    writer = join<Journal>()
    late = begin_join()
    snapshot = Spare<Journal>.snapshot()
    for item in 0..5 { _ = writer.write(item) }

    expect Slots<Journal>.install(late.number, snapshot) is none
    expect late.read(0) == [0, 1, 2, 3, 4]
    expect Slots<Journal>.install(late.number, snapshot) == 5
  }
}

test "a helper that comes late doesn't let in a snapshot that the log has left behind" {
  with Shared = new(Journal {}, log_size: 2) {
    writer = join<Journal>()
    late = begin_join()

    // A helper has seen where the spare is, and a join has its snapshot. Both stall.
    snapshot = Spare<Journal>.snapshot()
    for item in 0..5 { _ = writer.write(item) }

    expect Slots<Journal>.position(late.number, snapshot.applied) == 4
    expect Slots<Journal>.install(late.number, snapshot) is none
    expect late.read(0) == [0, 1, 2, 3, 4]
  }
}

// Returns how many whole logs `idle` is helped through before it loses its copy.
fn laps_until_freed(idle: Replica<Journal>, writer: Replica<Journal>, log_size: Size) -> Int {
  var writes = 0
  while applied(idle) is not none {
    _ = writer.write(writes)
    writes += 1
  }

  (writes - 1) / log_size - 1
}

test "a replica that stays idle gives up its copy, and waits twice as long the next time" {
  log_size = each(1, 3)
  with Shared = new(Journal {}, log_size, idle_writes: 8 * log_size) {
    (first, second) = (join<Journal>(), join<Journal>())
    (idle, writer) = each((first, second), (second, first))
    for laps in [8, 16, 32] {
      expect laps_until_freed(idle, writer, log_size) == laps
      expect idle.read(0) == writer.read(0)
    }
  }
}

// Fills a log of one entry up to 9. That leaves the spare at 8, and also the one that's
// passed to `check`, whose copy the next help will free.
fn on_last_lap(check: fn(Replica<Journal>, replayer.Snapshot<Journal>)) {
  joined = List.filled_by(3, _ => join<Journal>())
  old_snapshot = Spare<Journal>.snapshot()
  for item in 0..9 { _ = joined[2].write(item) }
  check(joined[1], old_snapshot)
}

fn help_last_lap(replica: Replica<Journal>) {
  laggard = Laggard { replica: replica.number, reported: 8, tail: 9, keeps_copy: false }
  batch = SharedLog<Journal>.fetch(replica.number, 8, 9)
  Slots<Journal>.help(replica.number, laggard, false, batch)
}

test "a freed copy's successor starts no earlier, and a stalled reader can't mark it current" {
  with Shared = new(Journal {}, log_size: 1, idle_writes: 8) {
    on_last_lap((idle, old_snapshot) => {
      help_last_lap(idle)
      expect Slots<Journal>.install(idle.number, old_snapshot) is none
      expect Slots<Journal>.install(idle.number, Spare<Journal>.snapshot()) == 8
      Slots<Journal>.mark_current(idle.number, 9, subscription: 1)
      expect idle.read(8) == [8]
    })
  }
}

test "a helper that comes late doesn't count against a replica that has moved" {
  with Shared = new(Journal {}, log_size: 1, idle_writes: 8) {
    on_last_lap((idle, _) => {
      _ = idle.read(0)
      for _ in 0..20 { help_last_lap(idle) }
      expect applied(idle) == 9
    })
  }
}

test "a writer that stalls before its append, while its copy is freed, has to look again" {
  with Shared = new(Journal {}, log_size: 1, idle_writes: 8) {
    quick = join<Journal>()
    slow = join<Journal>()
    _ = laps_until_freed(slow, quick, 1)
    expect try_append(Entry.new(:one(7), origin: slow.number), 0) is :outdated
  }
}

test "a replica keeps its copy for a writer that stalls after its append" {
  with Shared = new(Journal {}, log_size: 1, idle_writes: 8) {
    quick = join<Journal>()
    slow = join<Journal>()

    // The write comes well before the lap in which the copy would be freed, or in that very lap.
    earlier = each(1, 8)
    for item in 0..earlier { _ = quick.write(item) }
    catch_up_spare<Journal>()
    for replica in [quick, slow] {
      laggard = Laggard {
        replica: replica.number,
        reported: earlier - 1,
        tail: earlier,
        keeps_copy: false,
      }

      help<Journal>(laggard, helper: quick.number)
    }

    batch = begin_write(slow, 7)
    for item in 0..30 { _ = quick.write(item) }
    expect Slots<Journal>.replay_and_collect(slow.number, batch) == (:one(earlier), false)
  }
}

test "a replica keeps its copy for a stalled write that's beyond a helper's batch" {
  with Shared = new(Journal {}, log_size: 8, idle_writes: 1, batch_size: 2) {
    quick = join<Journal>()
    slow = join<Journal>()
    for item in 0..7 { _ = quick.write(item) }

    batch = begin_write(slow, 7)
    for item in 8..40 { _ = quick.write(item) }
    expect Slots<Journal>.replay_and_collect(slow.number, batch) == (:one(7), false)

    // With nothing owed, it does give its copy up.
    for item in 0..40 { _ = quick.write(item) }
    expect applied(slow) is none
  }
}

test "a stopped writer doesn't make its replica keep a copy" {
  with Shared = new(Journal {}, log_size: 1, idle_writes: 1) {
    writer = join<Journal>()
    idle = join<Journal>()
    _ = tasks.isolated(() => begin_write(idle, 7))
    for item in 0..2 { _ = writer.write(item) }
    expect applied(idle) is none and idle.read(0) == [7, 0, 1]
  }
}

fn is_frozen(replica: Replica<Journal>) -> Bool { Slots<Journal>.is_frozen(replica.number) }

// Stands in for a spare whose lock is held while it's copied.
type BusySpare {}

BusySpare is Spare<Journal> {
  fn applied(self) -> Size { waited() }
  fn replay(self, _batch: log.Batch<Entry<Int>>) { waited() }
  fn snapshot(self) -> replayer.Snapshot<Journal> { waited() }
  fn thaw(self) { waited() }
}

fn waited() -> never { panic("a call waited for another replica's copy") }

test "while a copy is made, the others can all read, and write a whole log" (
  earlier: u8,
  size: u8,
  batch: u8,
) {
  (log_size, batch_size) = (1 + Int(size) % 8, 1 + Int(batch) % 8)
  with Shared = new(Journal {}, log_size, batch_size: batch_size) {
    joined = List.filled_by(3, _ => join<Journal>())
    _ = begin_join()
    for item in 0..earlier { _ = joined[0].write(item) }

    // The copy comes last in a join, so this leaves the log as it is during one.
    _ = join<Journal>()
    with Spare = BusySpare {} {
      for item in earlier..earlier + log_size { expect joined[1].write(item) == item }
      for replica in joined { expect replica.read(0).size == earlier + log_size }
    }
  }
}

// Stands in front of the spare, and wraps a log of two whenever a copy may have been made.
type OvertakenSpare { writer: Replica<Journal> }

OvertakenSpare is Spare<Journal> {
  forward applied, replay, snapshot

  fn thaw(self) {
    Spare<Journal>.thaw()
    for item in 0..5 {
      _ = @writer.write(item) catch HasLeft(_) { panic("nobody has left") }
    }
  }
}

test "a join gets through, though writers leave every copy behind" {
  with Shared = new(Journal {}, log_size: 2) {
    writer = join<Journal>()
    late = with Spare = OvertakenSpare { writer } { join<Journal>() }
    expect not is_frozen(late) and late.read(0) == writer.read(0)
    expect late.write(7) == 15
  }
}

test "a replica is refused outside the `with` block that it joined" {
  sim.allow_panics(1)
  stray = with Shared = new(Journal {}) {
    _ = join<Journal>()
    join<Journal>()
  }

  with Shared = new(Journal {}) {
    _ = join<Journal>()
    expect tasks.isolated(() => stray.read(0)) fails tasks.StopReport { .. }
  }
}

test "a replica's write never lands in an inner `with` block's structure" {
  sim.allow_panics(1)
  with Shared = new(Journal { items: [1] }) {
    outer = join<Journal>()
    with Shared = new(Journal { items: [2] }) {
      inner = join<Journal>()
      expect tasks.isolated(() => outer.write(9)) fails tasks.StopReport { .. }
      expect inner.read(0) == [2]
    }

    expect outer.write(9) == 1
  }
}

test "a stray replica's write stops only its request, where nobody has joined" {
  sim.allow_panics(1)
  stray = with Shared = new(Journal {}) { join<Journal>() }
  with Shared = new(Journal {}) {
    expect tasks.isolated(() => stray.write(9)) fails tasks.StopReport { .. }
    expect join<Journal>().read(0) == []
  }
}

// Makes one try to append, once the replicas have been warned if the log asks for that.
fn try_append(entry: Entry<Int>, start: Size, blanks: Size = 0) -> SharedLog.append<Journal> {
  attempt = SharedLog<Journal>.append(entry, start, blanks, Members {})
  :unwarned(members) = attempt else return attempt
  for number in members.numbers { warn<Journal>(number, entry.writer) }
  SharedLog<Journal>.append(entry, start, blanks, members)
}

// Takes a write's steps up to its append, and returns the batch that its last step would replay.
fn begin_write(replica: Replica<Journal>, item: Int) -> log.Batch<Entry<Int>> {
  start = applied(replica) else install_then_copy<Journal>(replica.number)
  appended = try_append(Entry.new(:one(item), origin: replica.number), start)
  :added(batch) = appended else panic("the log is full")
  batch
}

test "a writer that stalls after its append stops nobody, and still gets its outcome" {
  with Shared = new(Journal {}, log_size: 1) {
    slow = join<Journal>()
    quick = join<Journal>()
    batch = begin_write(slow, 7)
    expect quick.read(0) == []

    for item in [8, 9] { _ = quick.write(item) }
    expect slow.read(0) == [7, 8, 9]
    expect Slots<Journal>.replay_and_collect(slow.number, batch) == (:one(0), false)
  }
}

test "a read that's catching up leaves an unannounced write alone" {
  with Shared = new(Journal {}) {
    reader = join<Journal>()
    writer = join<Journal>()
    _ = writer.write(7)
    _ = begin_write(writer, 8)
    expect reader.read(0) == [7]
  }
}

// Stands in front of the log, and fails the test if anything would change it.
type WatchedLog { fetches: List<(Size, Size)> = [] }

WatchedLog is SharedLog<Journal> {
  forward overdue, chore_for, capacity, spare_report, tail

  fn add_replica(self) -> (Size, Size)? { panic("a read added a replica") }
  fn make_lasting(self, _replica: Size) { panic("a read changed the log") }
  fn add_leaver(self, _replica: Size) -> Bool { panic("a read changed the log") }

  fn forget_leavers(self, _replica: Size, _stopped: [tasks.UnitId]) {
    panic("a read changed the log")
  }

  fn close(self, _replica: Size) -> Size? { panic("a read changed the log") }
  fn remove_replica(self, _replica: Size) { panic("a read changed the log") }
  fn retire(self, _end: Size) -> Laggard? { panic("a read changed the log") }
  fn report(self, _replica: Size, _applied: Size) { panic("a read changed the log") }

  fn append(
    self,
    take _entry: Entry<Int>,
    _applied: Size,
    _blanks: Size,
    _warned: Members,
  ) -> SharedLog.append<Journal> {
    panic("a read changed the log")
  }

  fn fetch(edit self, replica: Size, applied: Size, end: Size) -> log.Batch<Entry<Int>> {
    @fetches.push((applied, end))
    SharedLog<Journal>.fetch(replica, applied, end)
  }
}

test "reads visit the log only when they're behind, and only for what they lack" {
  with Shared = new(Journal {}) {
    reader = join<Journal>()
    writer = join<Journal>()
    _ = reader.write(7)
    for item in [8, 9] { _ = writer.write(item) }

    var watched = WatchedLog {}
    with SharedLog = edit watched {
      for replica in [writer, reader, reader] { expect replica.read(0) == [7, 8, 9] }
    }

    expect watched.fetches == [(1, 3)]
  }
}

fn is_current(replica: Replica<Journal>) -> Bool {
  Slots<Journal>.answer_if_current(replica.number, 0) is :answered(_)
}

fn subscribe(replica: Replica<Journal>) {
  for _ in 0..=notices.quiet_reads { _ = replica.read(0) }
  expect is_current(replica)
}

test "a quiet replica's reads skip its notice, until the next write" {
  with Shared = new(Journal {}) {
    reader = join<Journal>()
    writer = join<Journal>()
    subscribe(reader)
    _ = reader.write(7)
    expect reader.read(0) == [7]
    subscribe(reader)

    _ = writer.write(8)
    expect not is_current(reader) and reader.read(0) == [7, 8]
    subscribe(reader)
  }
}

// Takes a read's steps until its replica has subscribed, but doesn't mark that current.
fn begin_subscription(replica: Replica<Journal>) -> Size {
  loop {
    if Notices<Journal>.consult(replica.number).subscription is some(found) { return found }
  }
}

test "a writer that stalls on its way to a subscriber hides no later write" {
  with Shared = new(Journal {}) {
    reader = join<Journal>()
    writer = join<Journal>()
    subscribe(reader)
    expect Notices<Journal>.warn(reader.number, tasks.current_unit()) is not none
    _ = writer.write(8)
    expect reader.read(0) == [8]
  }
}

test "a reader that stalls as it subscribes hides no write" {
  with Shared = new(Journal {}) {
    reader = join<Journal>()
    writer = join<Journal>()
    subscription = begin_subscription(reader)
    _ = writer.write(7)
    Slots<Journal>.mark_current(reader.number, 0, subscription)
    expect reader.read(0) == [7]
  }
}

test "an earlier write's late alert doesn't let a stalled reader hide a later write" {
  with Shared = new(Journal {}) {
    reader = join<Journal>()
    writer = join<Journal>()
    earlier = begin_subscription(reader)
    for item in [7, 8, 9] { _ = writer.write(item) }

    // A reader subscribes again, and stalls before it marks the replica.
    expect reader.read(0) == [7, 8, 9]
    later = begin_subscription(reader)
    _ = writer.write(10)

    Slots<Journal>.alert(reader.number, earlier)
    Slots<Journal>.mark_current(reader.number, 3, later)
    expect reader.read(0) == [7, 8, 9, 10]
  }
}

test "a write can't get into the log until a replica that has just joined is warned too" {
  with Shared = new(Journal {}) {
    entry = Entry<Int>.new(:one(7), origin: join<Journal>().number)
    :unwarned(members) = SharedLog<Journal>.append(entry, 0, 0, Members {}) else panic("too soon")
    late = join<Journal>()
    expect SharedLog<Journal>.append(entry, 0, 0, members) is :unwarned(others)
      and others.numbers.has(late.number)
  }
}

// Stands in front of the notices, and makes a replica leave as soon as a writer warns one.
type LeavingNotices { leaver: Replica<Journal> }

LeavingNotices is Notices<Journal> {
  forward admit, consult, take_was_read, make_up_for, unsubscribe, expects_alert, announce

  fn warn(self, replica: Int, writer: tasks.UnitId) -> Size? {
    _ = @leaver.leave()
    Notices<Journal>.warn(replica, writer)
  }
}

test "a write that's refused at the last moment takes its warnings back" {
  with Shared = new(Journal {}) {
    (reader, leaver) = (join<Journal>(), join<Journal>())
    with Notices = LeavingNotices { leaver } { expect leaver.write(7) fails HasLeft {} }
    subscribe(reader)
  }
}

test "a replica that leaves keeps its place for writers that stall after their appends" {
  with Shared = new(Journal {}, log_size: 2, max_replicas: 2, idle_writes: each(none, some(1))) {
    (slow, quick) = (join<Journal>(), join<Journal>())
    batches = [begin_write(slow, 7), begin_write(slow, 8)]
    expect slow.leave() and not slow.leave()
    expect slow.read(0) fails HasLeft {}
    expect slow.write(9) fails HasLeft {}
    for item in 2..20 { expect quick.write(item) == item }

    for index in each([0, 1], [1, 0]) {
      expect join<Journal>() fails TooManyReplicas {}
      expect Slots<Journal>.replay_and_collect(slow.number, batches[index]) == (:one(index), true)
      give_back_place<Journal>(slow.number)
    }

    expect join<Journal>().read(0).first_items(3) == [7, 8, 2]
  }
}

// Stands in front of the slots, and makes a replica leave just before its write's last step.
type LeavingSlots { leaver: Replica<Table> }

LeavingSlots is Slots<Table> {
  forward answer_if_current, answer_unless_behind, applied_unless_left, applied, is_frozen, has_left
  forward mark_current, alert, thaw, install, position, replay, help, leave, vacate

  fn replay_and_collect(self, replica: Int, batch: Batch<Entry<Route>>) -> (OneOrList<Int>, Bool) {
    expect SharedLog<Table>.tail() == 1 and @leaver.leave()
    expect Slots<Table>.applied(replica) is not none
    Slots<Table>.replay_and_collect(replica, batch)
  }
}

test "a write whose replica leaves under it frees the copy and the place before it returns" {
  with Shared = new(Table {}) {
    (a, b) = (table.join(), table.join())
    with Slots = LeavingSlots { leaver: a } { expect table.set(a, "/x", 1) == 1 }

    // A join would free them itself, so this asks the slot and the log.
    expect Slots<Table>.applied(a.number) is none
    expect not SharedLog<Table>.add_leaver(a.number)
    expect table.look_up(b, "/x") == 1
  }
}

test "a writer that's stopped after its replica has left gives the place back in time" {
  with Shared = new(Journal {}, log_size: 2, max_replicas: 2) {
    (slow, quick) = (join<Journal>(), join<Journal>())
    tasks.isolated(() => {
      _ = begin_write(slow, 7)
      expect slow.leave() and applied(slow) == 1
    })

    if each(true, false) {
      expect join<Journal>().read(0) == [7]
    } else {
      for item in 1..3 { expect quick.write(item) == item }
    }

    expect applied(slow) is none
  }
}

test "a stopped writer doesn't keep its replica's place, and its write isn't lost" {
  with Shared = new(Journal {}, max_replicas: 1, batch_size: 1) {
    first = join<Journal>()
    for item in [7, 8] { _ = tasks.isolated(() => begin_write(first, item)) }
    expect first.leave()
    expect join<Journal>().read(0) == [7, 8]
  }
}

test "threads that stall while their replica leaves can't touch the next one in its place" {
  with Shared = new(Journal {}, log_size: 2, max_replicas: 1) {
    first = join<Journal>()
    (gone, snapshot) = (first.number, Spare<Journal>.snapshot())
    expect first.leave()

    next = begin_join()
    expect Slots<Journal>.install(gone, snapshot) fails HasLeft {}
    _ = Slots<Journal>.position(gone, 9)
    expect Slots<Journal>.install(next.number, snapshot) == 0
    batch = begin_write(next, 7)

    expect try_append(Entry.new(:one(9), origin: gone), 0) fails HasLeft {}
    expect Slots<Journal>.answer_unless_behind(gone, 0, 0) fails HasLeft {}
    expect Slots<Journal>.applied(gone) is none and not Slots<Journal>.leave(gone)
    expect Slots<Journal>.vacate(gone, 0) is :vacated(none)
    Slots<Journal>.replay(gone, batch)
    laggard = Laggard { replica: gone, reported: 0, tail: 1, keeps_copy: false }
    Slots<Journal>.help(gone, laggard, false, batch)
    Slots<Journal>.mark_current(gone, 0, subscription: 1)
    SharedLog<Journal>.remove_replica(gone)
    expect applied(next) == 0 and not is_current(next)
    expect Slots<Journal>.replay_and_collect(next.number, batch) == (:one(0), false)
    expect join<Journal>() fails TooManyReplicas {}
  }
}

test "a subscriber's place hides no write from its next replica" {
  with Shared = new(Journal {}, max_replicas: 2) {
    (writer, first) = (join<Journal>(), join<Journal>())
    subscribe(first)
    expect first.leave()
    missed = each(0, 1)
    for item in 0..missed { _ = writer.write(item) }

    next = join<Journal>()
    subscribe(next)
    _ = writer.write(7)
    expect next.read(missed) == [7]
  }
}

test "a replica in a reused place is as patient as a new one" {
  with Shared = new(Journal {}, log_size: 1, max_replicas: 2, idle_writes: 8) {
    (writer, first) = (join<Journal>(), join<Journal>())
    expect laps_until_freed(first, writer, 1) == 8
    _ = first.read(0)
    for item in 0..5 { _ = writer.write(item) }
    expect first.leave()
    expect laps_until_freed(join<Journal>(), writer, 1) == 8
  }
}

fn log_tail() -> Size { SharedLog<Journal>.tail() }

test "a list takes up the log as its writes would, but never more than the whole of it" {
  (log_size, size) = (each(1, 2, 5), each(0..8))
  with Shared = new(Journal {}, log_size, batch_size: each(1, 2, 5)) {
    (idle, busy) = (join<Journal>(), join<Journal>())
    for lists in 1..=10 {
      _ = busy.write_all(List.filled(size, 7))
      expect log_tail() == lists * min(size, log_size)

      // This is what the idle replica's next read would have to replay.
      :answered(items) =
        Slots<Journal>.answer_unless_behind(idle.number, 0, 0) else panic("no copy")
      expect lists * size - items.size < log_size + size
    }
  }
}

test "a list that has only got its blanks in is no side effect, and holds no replica's place" {
  sim.allow_panics(1)
  with Shared = new(Journal {}, log_size: 4, max_replicas: 1) {
    replica = join<Journal>()
    expect tasks.isolated(() => {
      entry = Entry<Int>.new(:list([7, 8, 9]), origin: replica.number)
      if try_append(entry, 0, blanks: 2) is :padded(0) and replica.leave() {
        if join<Journal>().read(0) == [] { panic("stopped") }
      }
    }) fails tasks.StopReport { had_side_effect: false, .. }
  }
}

test "long lists count toward `idle_writes`, but not against a replica that's read between them" {
  with Shared = new(Journal {}, log_size: 4, idle_writes: 8, batch_size: each(1, 4)) {
    (writer, used, idle) = (join<Journal>(), join<Journal>(), join<Journal>())
    for lists in 1..=6 {
      _ = writer.write_all(List.filled(5, 7))
      expect applied(used) == log_tail() and (applied(idle) is none) == (lists >= 3)
      expect used.read(0).size == 5 * lists
    }
  }
}

test "a long list sees off a temporary replica whose job has ended, and leaves the log empty" {
  with Shared = new(Journal {}, log_size: 4) {
    (writer, idle) = (join<Journal>(), join<Journal>())
    temporary = tasks.isolated(() => join<Journal>(temporary: true))
    _ = writer.write_all(List.filled(5, 7))
    expect temporary.read(0) fails HasLeft {}
    with Spare = BusySpare {} {
      for item in 0..4 { _ = writer.write(item) }
    }

    expect applied(idle) == 4
  }
}

type ListSize = Int where 1 <= it <= 8
type Move = join(Bool) | stall_a_join | leave(u8) | read(u8) | write_all(u8, ListSize)

test "once a list that's longer than the log has returned, no copy is left to apply it" (
  moves: List<Move>,
  size: u8,
  idleness: u8?,
  batch: u8,
) {
  (log_size, batch_size) = (1 + Int(size) % 5, 1 + Int(batch) % 8)
  patience = idleness.map(drawn => 1 + Int(drawn) % 12)
  with Shared = new(Journal {}, log_size, 1 + moves.size, idle_writes: patience, batch_size) {
    var joined: List<Replica<Journal>> = [join<Journal>()], items = List<Int>()
    for item, move in moves {
      match move {
        :join(slow_reads) => joined.push(join<Journal>(slow_reads: slow_reads))
        :stall_a_join => joined.push(begin_join())
        :leave(pick) => {
          if joined.size > 1 { expect joined.remove(pick % joined.size).leave() }
        }
        :read(pick) => expect joined[pick % joined.size].read(0) == items
        :write_all(pick, writes) => {
          before = Spare<Journal>.snapshot()
          _ = joined[pick % joined.size].write_all(List.filled(writes, item))
          items.grow_by(writes, item)

          // A shorter list is left to whoever needs it, as a single write is.
          expect (Spare<Journal>.applied() == log_tail()) == (writes > log_size)
          if writes <= log_size { continue }
          for replica in joined {
            // If it has no copy, it mustn't take one that lacks the list.
            expect (Slots<Journal>.install(replica.number, before) else log_tail()) == log_tail()
          }
        }
      }
    }
  }
}

type Step = join | read(u8) | write(u8) | leave(u8)

// Where a replica should be, and when it should give up its copy.
data Expected { position: Int?, idle_writes: Int = 0, patience: Int?, has_left: Bool = false }

fn Expected.use_at(edit self, position: Int) {
  @position = position
  @idle_writes = 0
}

fn Expected.help_to(edit self, position: Int, writes: Int) {
  self = if @patience is some(patience) and @idle_writes >= patience {
    Expected { position: none, patience: 2 * patience }
  } else {
    Expected { ..self, position, idle_writes: @idle_writes + writes }
  }
}

test "any steps agree with one plain list, and move replicas only when they must" (
  steps: List<Step>,
  size: u8,
  idleness: u8?,
  batch: u8,
  room: u8?,
) {
  max_replicas = 1 + (room.map(drawn => Int(drawn) % 4) else steps.size)
  log_size = 1 + Int(size) % 5
  patience = idleness.map(drawn => 1 + Int(drawn) % 12)
  batch_size = 1 + Int(batch) % 8
  with Shared = new(Journal {}, log_size, max_replicas, idle_writes: patience, batch_size) {
    var joined: List<Replica<Journal>> = [join<Journal>()]
    var items = List<Int>(), expected: List<Expected> = [Expected { position: 0, patience }]
    for item, step in steps {
      match step {
        :join if expected.count(replica => not replica.has_left) == max_replicas => {
          expect join<Journal>() fails TooManyReplicas {}
        }
        :read(pick) if expected[pick % joined.size].has_left => {
          expect joined[pick % joined.size].read(0) fails HasLeft {}
        }
        :write(pick) if expected[pick % joined.size].has_left => {
          expect joined[pick % joined.size].write(item) fails HasLeft {}
        }
        :leave(pick) => {
          expect joined[pick % joined.size].leave() != expected[pick % joined.size].has_left
          expected[pick % joined.size] = Expected { position: none, patience, has_left: true }
        }
        :join => {
          replica = join<Journal>()
          expect not joined.has(replica)
          joined.push(replica)
          expected.push(Expected { position: items.size, patience })
        }
        :read(pick) => {
          expect joined[pick % joined.size].read(0) == items
          expected[pick % joined.size].use_at(items.size)
        }
        :write(pick) => {
          expected[pick % joined.size].use_at(items.size + 1)
          for edit replica in expected {
            if replica.position == items.size - log_size {
              writes = min(batch_size, log_size)
              replica.help_to(items.size - log_size + writes, writes)
            }
          }

          expect joined[pick % joined.size].write(item) == items.size
          items.push(item)
        }
      }

      expect joined.map(applied) == expected.map(replica => replica.position)
      expect not joined.any(is_frozen)
    }
  }
}
