// Stops a request between each two of its steps in turn, and checks that the others carry on. A
// panic ends a request just as a limit does, and can be timed exactly.

import sim
import tasks
import ./fixtures/journal { Journal, quiet_reads }
import ./log { Batch, Laggard }
import ./notices { Advice, Notices }
import ./replayer { Entry, OneOrList, Snapshot }
import ./replicas { HasLeft, Replica, Shared, TooManyReplicas }
import ./roster { Members }
import ./shared_log { SharedLog }
import ./slots { Slots }
import ./spare { Spare }
import ./usage { Usage }

// The steps that change something, each named for its port's operation.
type Step =
  | add_replica
  | make_lasting
  | add_leaver
  | forget_leavers
  | close
  | remove_replica
  | append
  | retire
  | report
  | mark_current
  | alert
  | thaw
  | install
  | position
  | replay
  | help
  | replay_and_collect
  | leave
  | vacate
  | replay_spare
  | snapshot_spare
  | thaw_spare
  | consult
  | admit
  | collect_usage
  | make_up_for
  | warn
  | unsubscribe
  | announce

// Where a request is stopped, if it gets that far.
type Stop = before(Step) | after_steps(Int)

// A call that gets this far is going around in circles.
const unstopped: Stop = :after_steps(1000)

// The latest request's steps, and the items that have got into the log. Each item is the number of
// the call that wrote it.
type Progress {
  stop: Stop = unstopped,
  taken: List<Step> = [],
  is_stopped: Bool = false,
  logged: List<Int> = [],
}

fn Progress.begin(edit self, stop: Stop) { self = Progress { stop, logged: @logged } }
fn Progress.steps(self) -> List<Step> { @taken }
fn Progress.was_stopped(self) -> Bool { @is_stopped }
fn Progress.items(self) -> List<Int> { @logged }

fn Progress.add(edit self, writes: OneOrList<Int>) {
  match writes {
    :one(item) => @logged.push(item)
    :list(items) => @logged.extend(items)
  }
}

fn Progress.may_take(edit self, step: Step) -> Bool {
  if @stop == :before(step) or @stop == :after_steps(@taken.size) { @is_stopped = true }
  if not @is_stopped { @taken.push(step) }
  not @is_stopped
}

shared port Request = Progress { begin, steps, was_stopped, add, items, may_take }

fn step<T, E>(name: Step, take_it: fn() -> T fails E) -> T {
  if not Request.may_take(name) { panic("stopped") }
  take_it()
}

// Stands in front of each step that changes something. A stop before a step that only reads leaves
// the same state as a stop after it.
type Stoppable {}
type StoppableSpare {}

Stoppable is SharedLog<Journal> {
  forward overdue, chore_for, fetch, capacity, spare_report, tail

  fn add_replica(self) -> (Size, Size)? {
    step(:add_replica, () => SharedLog<Journal>.add_replica())
  }

  fn make_lasting(self, replica: Size) {
    step(:make_lasting, () => SharedLog<Journal>.make_lasting(replica))
  }

  fn add_leaver(self, replica: Size) -> Bool {
    step(:add_leaver, () => SharedLog<Journal>.add_leaver(replica))
  }

  fn forget_leavers(self, replica: Size, stopped: [tasks.UnitId]) {
    step(:forget_leavers, () => SharedLog<Journal>.forget_leavers(replica, stopped))
  }

  fn close(self, replica: Size) -> Size? { step(:close, () => SharedLog<Journal>.close(replica)) }

  fn remove_replica(self, replica: Size) {
    step(:remove_replica, () => SharedLog<Journal>.remove_replica(replica))
  }

  fn append(
    self,
    take entry: Entry<Int>,
    applied: Size,
    blanks: Size,
    warned: Members,
  ) -> SharedLog.append<Journal> {
    appended = step(:append, () => SharedLog<Journal>.append(entry, applied, blanks, warned))
    if appended is :added(_) { Request.add(entry.writes.value) }
    appended
  }

  fn retire(self, end: Size) -> Laggard? { step(:retire, () => SharedLog<Journal>.retire(end)) }

  fn report(self, replica: Size, applied: Size) {
    step(:report, () => SharedLog<Journal>.report(replica, applied))
  }
}

Stoppable is Slots<Journal> {
  forward answer_if_current, answer_unless_behind, applied, applied_unless_left, is_frozen, has_left

  fn mark_current(self, replica: Int, needed: Size, subscription: Size) {
    step(:mark_current, () => Slots<Journal>.mark_current(replica, needed, subscription))
  }

  fn alert(self, replica: Int, subscription: Size) {
    step(:alert, () => Slots<Journal>.alert(replica, subscription))
  }

  fn thaw(self, replica: Int) { step(:thaw, () => Slots<Journal>.thaw(replica)) }

  fn install(self, replica: Int, take snapshot: Snapshot<Journal>) -> Size? {
    step(:install, () => Slots<Journal>.install(replica, snapshot))
  }

  fn position(self, replica: Int, spare: Size) -> Size {
    step(:position, () => Slots<Journal>.position(replica, spare))
  }

  fn replay(self, replica: Int, batch: Batch<Entry<Int>>) {
    step(:replay, () => Slots<Journal>.replay(replica, batch))
  }

  fn help(self, replica: Int, laggard: Laggard, notice_usage: Usage, batch: Batch<Entry<Int>>) {
    step(:help, () => Slots<Journal>.help(replica, laggard, notice_usage, batch))
  }

  fn replay_and_collect(self, replica: Int, batch: Batch<Entry<Int>>) -> (OneOrList<Int>, Bool) {
    step(:replay_and_collect, () => Slots<Journal>.replay_and_collect(replica, batch))
  }

  fn leave(self, replica: Int) -> Bool { step(:leave, () => Slots<Journal>.leave(replica)) }

  fn vacate(self, replica: Int, last_write: Size) -> Slots.vacate<Journal> {
    step(:vacate, () => Slots<Journal>.vacate(replica, last_write))
  }
}

StoppableSpare is Spare<Journal> {
  forward applied

  fn replay(self, batch: Batch<Entry<Int>>) {
    step(:replay_spare, () => Spare<Journal>.replay(batch))
  }

  fn snapshot(self) -> Snapshot<Journal> { step(:snapshot_spare, () => Spare<Journal>.snapshot()) }
  fn thaw(self) { step(:thaw_spare, () => Spare<Journal>.thaw()) }
}

Stoppable is Notices<Journal> {
  forward expects_alert

  fn consult(self, replica: Int) -> Advice {
    step(:consult, () => Notices<Journal>.consult(replica))
  }

  fn admit(self, replica: Int, tail: Size, may_subscribe: Bool) {
    step(:admit, () => Notices<Journal>.admit(replica, tail, may_subscribe))
  }

  fn collect_usage(self, replica: Int) -> Usage {
    step(:collect_usage, () => Notices<Journal>.collect_usage(replica))
  }

  fn make_up_for(self, replica: Int, stops: Size, tail: Size) {
    step(:make_up_for, () => Notices<Journal>.make_up_for(replica, stops, tail))
  }

  fn warn(self, replica: Int, writer: tasks.UnitId) -> Size? {
    step(:warn, () => Notices<Journal>.warn(replica, writer))
  }

  fn unsubscribe(self, replica: Int, writer: tasks.UnitId, subscription: Size) {
    step(:unsubscribe, () => Notices<Journal>.unsubscribe(replica, writer, subscription))
  }

  fn announce(self, replica: Int, writer: tasks.UnitId, end: Size) {
    step(:announce, () => Notices<Journal>.announce(replica, writer, end))
  }
}

type Call = join | join_for_slow_reads | read(u8) | write(u8) | write_all(u8, ListSize) | leave(u8)
type ListSize = Int where 1 <= it <= 5

// The replicas. Those that have left are moved to `left`.
type Site { joined: List<Replica<Journal>>, left: List<Replica<Journal>> = [], calls: Int = 0 }

fn Site.new() -> Site { Site { joined: [replicas.join<Journal>()] } }

// Makes a call in a request that may be stopped, and returns whether it finished first.
fn Site.call(edit self, call: Call, stop: Stop = unstopped) -> Bool {
  Request.begin(stop)
  @calls += 1
  logged = Request.items().size
  with SharedLog, Slots, Notices = Stoppable {}, Spare = StoppableSpare {} {
    match call {
      :join => @joined.push(tasks.isolated(() => replicas.join<Journal>()))
      :join_for_slow_reads =>
        @joined.push(tasks.isolated(() => replicas.join<Journal>(slow_reads: true)))
      _ if @joined.is_empty() => {}
      :leave(pick) => {
        at = pick % @joined.size
        is_first = tasks.isolated(() => @joined[at].leave())
        expect is_first
        @set_left(at)
      }
      :read(pick) => {
        // Every earlier call has returned or been reported, so a read has to show just the log.
        items = tasks.isolated(() => @joined[pick % @joined.size].read(0))
        expect items == Request.items()
      }
      :write(pick) => {
        index = tasks.isolated(() => @joined[pick % @joined.size].write(@calls))
        expect index == Request.items().size - 1
      }
      :write_all(pick, size) => {
        list = List.filled(size, @calls)
        indexes = tasks.isolated(() => @joined[pick % @joined.size].write_all(list))
        expect indexes == List.filled_by(size, offset => logged + offset)
      }
    } catch tasks.StopReport(report) {
      // Nothing else may have stopped it.
      expect Request.was_stopped()
      expect report.had_side_effect == (Request.items().size > logged)
      if call is :write_all(_, size) { expect [logged, logged + size].has(Request.items().size) }
      if call is :leave(pick) { @find_whether_left(pick % @joined.size) }
      return false
    }
  }

  true
}

fn Site.set_left(edit self, at: Int) { @left.push(@joined.remove(at)) }

// A stopped `leave` may have done all or nothing. Later calls show that it stays that way.
fn Site.find_whether_left(edit self, at: Int) {
  if Slots<Journal>.has_left(@joined[at].number) { @set_left(at) }
}

// Every replica reads, writes while the log wraps, and reads again, and so does one that's new.
fn Site.carry_on(edit self) {
  for replica in @left {
    expect replica.read(0) fails HasLeft {}
    expect replica.write(-1) fails HasLeft {}
  }

  expect @call(:join)
  for replica in @left {
    expect not SharedLog<Journal>.add_leaver(replica.number)
    expect Slots<Journal>.applied(replica.number) is none
  }

  for at in 0..@joined.size { expect @call(:read(u8(at))) }
  for at in 0..@joined.size {
    expect @call(:write(u8(at)))
    for other in 0..@joined.size { expect @call(:read(u8(other))) }
  }
}

// Leaves the log full. The second replica to join has subscribed, the third is about to lose its
// copy, and the fourth has lost it.
fn busy_site() -> Site {
  var site = Site.new()
  for call in [Call.join, :join, :join, :write(0), :read(2), :write(0), :write(0)] {
    expect site.call(call)
  }

  for _ in 0..=quiet_reads { expect site.call(:read(1)) }
  expect Slots<Journal>.answer_if_current(2, 0) is :answered(_)
  expect (Slots<Journal>.applied(3), Slots<Journal>.applied(4)) == (2, none)
  site
}

// Plays a scene with a stop before its call's first step, then before its second, and so on, until
// it returns that the call has finished.
fn stop_at_each_step<E>(play: fn(Stop) -> Bool fails E) {
  sim.allow_panics(1000)
  var steps = 0
  while not play(:after_steps(steps)) { steps += 1 }
}

test "wherever a write, a read, a join or a leave is stopped, the others carry on" {
  call = each(
    Call.join,
    :join_for_slow_reads,
    :read(2),
    :read(3),
    :write(0),
    :write(1),
    :write(2),
    :write(3),
    :write_all(0, 3),
    :write_all(1, 3),
    :write_all(3, 3),
    :leave(1),
    :leave(2),
    :leave(3),
  )
  stop_at_each_step(stop => {
    with Shared = replicas.new(Journal {}, log_size: 1, idle_writes: 1), Request = Progress {} {
      var site = busy_site()
      has_finished = site.call(call, stop)

      // Otherwise no stop would have fallen between two steps.
      if has_finished { expect Request.steps().size > 1 }
      site.carry_on()
      has_finished
    }
  })
}

test "wherever a write is stopped, a quiet replica's reads go back to taking one lock" {
  stop_at_each_step(stop => {
    with Shared = replicas.new(Journal {}), Request = Progress {} {
      var site = Site.new()
      expect site.call(:join)
      for _ in 0..=quiet_reads { expect site.call(:read(1)) }
      has_finished = site.call(:write(0), stop)
      for _ in 0..=quiet_reads { expect site.call(:read(1)) }
      expect Slots<Journal>.answer_if_current(2, 0) is :answered(_)
      has_finished
    }
  })
}

test "wherever a list is stopped on its way through a full log, all of it happens or none" {
  (size, batch_size) = (each(2, 5), each(1, 3))
  stop_at_each_step(stop => {
    with Shared = replicas.new(Journal {}, log_size: 3, batch_size: batch_size),
        Request = Progress {} {
      var site = Site.new()
      for call in [Call.join, :write_all(0, 2)] { expect site.call(call) }
      has_finished = site.call(:write_all(1, size), stop)
      for name in [Step.warn, :report, :append, :announce, :replay_and_collect] {
        if has_finished { expect Request.steps().has(name) }
      }

      site.carry_on()
      has_finished
    }
  })
}

// The steps of a join that has no chores to do, and finds the spare behind.
const join_steps: List<Step> = [
  :add_replica,
  :admit,
  :replay_spare,
  :report,
  :snapshot_spare,
  :thaw_spare,
  :thaw_spare,
  :install,
  :thaw,
  :make_lasting,
]

test "a join that's stopped anywhere leaves the other replicas their own copies" {
  log_size = each(1, 4)
  stop_at_each_step(stop => {
    with Shared = replicas.new(Journal {}, log_size), Request = Progress {} {
      var site = Site.new()
      for call in [Call.join, :write(0), :write(1)] { expect site.call(call) }
      has_finished = site.call(:join, stop)
      expect has_finished == (Request.steps() == join_steps)

      // A read changes nothing but its own notice and its own replica.
      for at in 0..site.joined.size {
        expect site.call(:write(u8(at)))
        for other in 0..site.joined.size {
          expect site.call(:read(u8(other)))
          expect Request.steps() is [:consult] | [:consult, :replay]
        }
      }

      site.carry_on()
      has_finished
    }
  })
}

test "joins that are stopped anywhere, one after another, never use up a place" {
  sim.allow_panics(2)
  (first, second) = (each(0..join_steps.size), each(0..join_steps.size))
  with Shared = replicas.new(Journal {}, log_size: 2, max_replicas: 2), Request = Progress {} {
    var site = Site.new()
    expect site.call(:write(0))
    for steps in [first, second] { expect not site.call(:join, :after_steps(steps)) }
    site.carry_on()
    expect site.call(:join) fails TooManyReplicas {}
  }
}

test "a stopped join's copy is freed before a writer would have to help it" {
  sim.allow_panics(1)
  with Shared = replicas.new(Journal {}, log_size: 2), Request = Progress {} {
    var site = Site.new()
    expect not site.call(:join, :before(:make_lasting))
    for _ in 0..3 {
      expect Slots<Journal>.applied(2) == 0
      expect site.call(:write(0))
    }

    expect Slots<Journal>.applied(2) is none and not SharedLog<Journal>.add_leaver(2)
  }
}

// The steps of a `leave` whose replica has yet to apply a write of its own.
const leave_steps: List<Step> = [
  :add_leaver,
  :leave,
  :close,
  :vacate,
  :replay,
  :vacate,
  :remove_replica,
]

test "wherever a leave is stopped, the next join or a full log finds it done or not begun" {
  next = each(Call.join, :write(0))
  stop_at_each_step(stop => {
    with Shared = replicas.new(Journal {}, log_size: 1, max_replicas: 2), Request = Progress {} {
      var site = Site.new()
      expect site.call(:join)
      leaver = site.joined[1]

      // This write is in the log, and its replica has yet to apply it.
      expect not site.call(:write(1), :before(:announce)) and Request.items().size == 1
      has_finished = site.call(:leave(1), stop)
      expect has_finished == (Request.steps() == leave_steps)
      has_left = Request.steps().has(:leave)
      expect site.left.has(leaver) == has_left

      if not has_left and next is :join {
        expect site.call(next) fails TooManyReplicas {}
      } else {
        expect site.call(next)
      }

      expect (Slots<Journal>.applied(leaver.number) is none) == has_left
      expect SharedLog<Journal>.overdue().is_empty()
      expect leaver.leave() != has_left
      has_finished
    }
  })
}

type Calls = List<(Call, u8)> where it.size <= 40

test "any calls, of which many are stopped, agree with one plain list" (calls: Calls, size: u8) {
  sim.allow_panics(calls.size)
  (log_size, batch_size) = (1 + Int(size) % 3, 1 + Int(size) / 3 % 3)
  with Shared = replicas.new(Journal {}, log_size, idle_writes: 1, batch_size: batch_size),
      Request = Progress {} {
    var site = Site.new()
    for (call, steps) in calls { _ = site.call(call, :after_steps(steps % 32)) }
    site.carry_on()
  }
}
