// Proves what threads can do together, however their steps are interleaved. Nothing here is run.
//
// A System is the real log, spare, slots and notices, and has a method for each step that a thread
// can take. Any step may come at any time, so long as its thread has learned the *facts* that it
// requires. Each step says which facts its result teaches, and no step makes a fact false. So the
// System's claims hold after any number of threads have taken any steps, and wherever some of them
// have stopped. call_order.stet proves that the real calls learn those facts first.

import ./locks { Attempt, LockedLog, SharedLog, Slot }
import ./log { Batch, Capacity }
import ./notices { Advice, Notice }
import ./past { Past }
import ./replayer { Entry, Snapshot }
import ./replicas
import ./spare { LockedSpare, spare_number }
import ./structure { Structure }

// What the proof remembers about a replica.
data Member {
  // What the log took as its first report.
  start: Size = 0,

  // The log's tail when it was added. Its join tells it of the writes before this.
  added_at: Size = 0,

  // The end of the latest write that it has been told of, with an alert if it needed one.
  told: Size = 0,

  // Whether it has ever given up a copy.
  has_given_up: Bool = false,
}

pub type System<S: Structure> {
  initial: S,
  log: LockedLog<S>,
  spare: LockedSpare<S>,

  // These go by a replica's number, so the first of each is never used.
  slots: List<Slot<S>>,
  notices: List<Notice<S>>,
  members: List<Member>,

  // The positions whose writers have collected their outcomes.
  collected: List<Size> = [],

  // The end of the latest write that has finished.
  finished: Size = 0,
}
  claim spare_number == 0 < @count() <= @slots.size
    and @log.roster.max_replicas + 1 == @slots.size == @notices.size == @members.size
  claim every replica, slot in @slots { @is_replica(replica) or slot.replayer is none }

  // Only a replica with a limit to its patience ever gives up a copy.
  claim every replica, slot in @slots {
    slot.patience is not none or not @members[replica].has_given_up
  }

  // Every copy is the initial structure with the log's first entries applied, once each, in order.
  claim @begins_with(@spare.replayer.past)
  claim every slot in @slots {
    if slot.replayer is some(replayer) { @begins_with(replayer.past) }
  }

  // Reports are true. No copy that a replica has, or can still get, is behind its report.
  claim every replica in 0..@count() { @log.log.reported[replica] <= @lowest(replica) }
  claim every replica, slot in @slots {
    @members[replica].start <= @floor(spare_number)
      and if slot.replayer is some(replayer) {
        @members[replica].start <= replayer.applied
      } else {
        // So a replica with no copy never refuses a fresh snapshot.
        slot.floor() <= @floor(spare_number)
      }
  }

  // Until its writer collects it, or is found to have been stopped, no outcome is lost.
  claim every position in @collected { position < @tail() }
  claim every position, entry in @log.log.history {
    @is_replica(entry.origin)
      and (@collected.has(position) or keeps_outcome(@slots[entry.origin], position))
  }

  // A replica has every finished write or has been told of it, unless it's still joining.
  claim @finished <= @tail()
  claim every replica in 1..@count() {
    @finished <= max(@floor(replica), max(@members[replica].told, @members[replica].added_at))
  }

  // What it has been told is in its notice, and if its reads skip that, it's in its copy too.
  claim every replica, notice in @notices {
    told = @members[replica].told
    slot = @slots[replica]
    told <= notice.needed <= @tail()
      and if slot.is_current {
        notice.subscribed_at is some(at) and max(told, slot.alerted) <= at <= slot.floor()
      }
  }

  claim every method { @log.spare_report() >= (old self).log.spare_report() }

  // Whatever other threads do, a thread can go on relying on what it has learned.
  claim every method { @keeps_facts_of(old self) and @finished >= old @finished }

spec fn System.keeps_facts_of(self, before: System<S>) -> Bool {
  every fact: Fact<S> {
    if before.holds(fact) { @holds(fact) }
  }
}

spec fn keeps_outcome<S: Structure>(slot: Slot<S>, position: Int) -> Bool {
  if slot.has_abandoned(position) { return true }
  slot.replayer is some(replayer)
    and (replayer.applied <= position or replayer.has_outcome(position))
}

// What a thread can learn. All but the last two are about a replica, whose number comes first. Only
// `reached` and `batch_for` can be about the spare instead.
pub spec type Fact<S: Structure> =
  | exists(Int)
  | added_at(Int, Int)  // This was the log's tail when it was added.
  | added_after(Int, Int)  // It and every later replica are added at this position or later.
  | joined(Int)  // It has been told of all that came before it was added.
  | reached(Int, Int)  // It will never be behind this position.
  | had_copy_at(Int, Int)  // If that copy has gone, the log is a whole lap past this position.
  | owns_copy(Int)  // It has a copy that it shares with nobody, unless it has given one up.
  | batch_for(Int, Batch<Entry<S.Write>>)  // These are the log's entries, and leave it no gap.
  | snapshot_for(Int, Snapshot<S>)  // This was taken after it was added.
  | wrote(Int, Int)  // The write at this position was made through it.
  | has_no_write(Int, Int)  // While it's here, the log is full and has none of its writes ahead.
  | announced(Int, Int)  // Its notice has got to this position.
  | alerted(Int, Int)  // Its slot has been alerted up to this position.
  | told(Int, Int)  // This was announced, with an alert if the notice asked for one.
  | subscribed(Int, Int)  // It subscribed here, and isn't told of more without an alert.
  | shows(Int, Int, Int)  // Whenever it's at the first position or later, it has the second.
  | logged(Int)  // The log has had this many entries.
  | in_log(Batch<Entry<S.Write>>)  // These are the log's entries.

pub spec fn System.holds(self, fact: Fact<S>) -> Bool {
  match fact {
    :exists(replica) => @is_replica(replica)
    :reached(replica, position) => 0 <= replica < @count() and position <= @floor(replica)
    :had_copy_at(replica, position) => {
      @is_replica(replica)
        and position <= @floor(replica)
        and (@slots[replica].replayer is not none
          or (@members[replica].has_given_up and position + @log.log.capacity <= @tail()))
    }
    :owns_copy(replica) => {
      @is_replica(replica)
        and (@members[replica].has_given_up
          or (@slots[replica].replayer is some(replayer) and not replayer.is_frozen()))
    }
    :batch_for(replica, batch) => {
      0 <= replica < @count() and batch.start <= @lowest(replica) and @has_entries(batch)
    }
    :snapshot_for(replica, snapshot) => {
      @is_replica(replica)
        and @begins_with(snapshot.past)
        and @members[replica].start <= snapshot.applied
    }
    :wrote(replica, position) => @log.log.history.get(position)?.origin == replica
    :has_no_write(replica, position) => {
      @is_replica(replica)
        and position + @log.log.capacity <= @tail()
        and (position < @lowest(replica) or @log.last_writes[replica] <= position)
    }
    :added_at(replica, tail) => @is_replica(replica) and @members[replica].added_at == tail
    :announced(replica, end) => @is_replica(replica) and end <= @notices[replica].needed
    :alerted(replica, end) => @is_replica(replica) and end <= @slots[replica].alerted
    :told(replica, end) => @is_replica(replica) and end <= @members[replica].told
    :joined(replica) =>
      @is_replica(replica) and @members[replica].added_at <= @members[replica].told
    :subscribed(replica, at) => {
      @is_replica(replica)
        and (@slots[replica].alerted > at
          or (@notices[replica].subscribed_at == at and @members[replica].told <= at))
    }
    :shows(replica, needed, end) => @is_replica(replica) and end <= max(needed, @floor(replica))
    :added_after(count, end) => {
      1 <= count <= @count()
        and end <= @tail()
        and every replica in count..@count() { end <= @members[replica].added_at }
    }
    :logged(end) => end <= @tail()
    :in_log(batch) => @has_entries(batch)
  }
}

spec fn System.has_entries(self, batch: Batch<Entry<S.Write>>) -> Bool {
  end = batch.start + batch.entries.size
  end <= @tail() and identical(batch.entries, @log.log.history[batch.start..end])
}

spec fn System.count(self) -> Int { @log.log.reported.size }
spec fn System.tail(self) -> Int { @log.log.tail }
spec fn System.is_replica(self, number: Int) -> Bool { spare_number < number < @count() }

spec fn System.floor(self, replica: Int) -> Int {
  if replica == spare_number { return @spare.replayer.applied }
  @slots.get(replica)?.floor() else 0
}

// The earliest position that a copy for this replica can be at. A snapshot for it is taken after it
// was added, and so is no earlier than its start.
spec fn System.lowest(self, replica: Int) -> Int {
  max(@floor(replica), @members.get(replica)?.start else 0)
}

// A plain structure that has been given the log's first entries.
spec fn System.past(self, end: Int) -> Past<S> {
  Past { initial: @initial, entries: @log.log.history[..max(0, min(end, @log.log.history.size))] }
}

spec fn System.begins_with(self, past: Past<S>) -> Bool {
  identical(past.initial, @initial)
    and past.entries.size <= @log.log.history.size
    and identical(past.entries, @log.log.history[..past.entries.size])
}

pub fn System.new(
  initial: S,
  log_size: Capacity,
  max_replicas: Capacity,
  idle_writes: Capacity?,
  batch_size: Capacity,
) -> System<S> {
  claim identical(result.initial, initial) and result.tail() == 0
  claim result.log.log.capacity == log_size and result.slots.size == max_replicas + 1
  claim result.log.batch_size == min(batch_size, log_size)
  claim every slot in result.slots { slot.patience == idle_writes }

  state = replicas.new(initial, log_size, max_replicas, idle_writes, batch_size)
  System {
    initial,
    log: state.log,
    spare: state.spare,
    slots: List.filled_by(max_replicas + 1, number => copy state.slots[number % max_replicas]),
    notices: List.filled_by(max_replicas + 1, number => copy state.notices[number % max_replicas]),
    members: List.filled(max_replicas + 1, Member {}),
  }
}

// The log's steps.

pub fn System.add_replica(edit self) -> (Size, Size)? {
  claim (result is none) == ((old self).count() == @slots.size)
  claim if result is some((replica, tail)) {
    @holds(:added_at(replica, tail)) and @holds(:logged(tail))
  }

  (replica, tail) = try @log.add_replica()
  @members[replica] = Member { start: @log.log.reported[replica], added_at: tail }
  (replica, tail)
}

pub fn System.append(edit self, entry: Entry<S.Write>, applied: Size) -> SharedLog.append<S> {
  proved require @holds(:had_copy_at(entry.origin, applied))
  claim never panics except [log.Log.append]  // Its count of entries could overflow.
  claim if succeeds and result is :added(batch, numbers) {
    identical(@log.log.history, old @log.log.history + [entry])
      and @holds(:in_log(batch))
      and batch.start + batch.entries.size == @tail()
      and @holds(:wrote(entry.origin, @tail() - 1))
      and not @collected.has(@tail() - 1)
      and @holds(:added_after(numbers.size, @tail()))
  } else {
    identical(@log.log.history, old @log.log.history)
  }

  claim if succeeds and result is :full(laggard, has_write) {
    @holds(:reached(spare_number, laggard.reported))
      and @holds(:logged(laggard.tail))
      and laggard.reported + @log.log.capacity <= laggard.tail
      and if laggard.replica != spare_number {
        @holds(:exists(laggard.replica))
          and (has_write or @holds(:has_no_write(laggard.replica, laggard.reported)))
      }
  }

  // No replica is further behind than a laggard that's still at its report. The spare's report is
  // ahead of any other laggard, so one with no copy gets out of the way by following it.
  claim if succeeds and result is :full(laggard, _) {
    every replica in 0..@count() { laggard.reported <= @lowest(replica) }
      and (laggard.replica == spare_number or laggard.reported < @log.spare_report())
  }

  // Like `fetch`, it never hands a request more entries than a batch may have.
  claim if succeeds and result is :added(batch, _) { batch.entries.size <= @log.batch_size }

  // A writer only has to look again if its replica has moved.
  claim if succeeds and result is :outdated { applied < @lowest(entry.origin) }

  @log.append(entry, applied)
}

pub fn System.fetch(self, replica: Size, applied: Size, end: Size) -> Batch<Entry<S.Write>> {
  proved require @holds(:reached(replica, applied)), @holds(:logged(end))
  claim never panics
  claim @holds(:batch_for(replica, result))
  claim result.start + result.entries.size == min(end, applied + @log.batch_size)
  claim result.entries.size <= @log.batch_size

  @log.fetch(replica, applied, end)
}

pub fn System.report(edit self, replica: Size, applied: Size) {
  proved require @holds(:reached(replica, applied))
  claim never panics
  claim @log.log.reported[replica] >= applied

  @log.report(replica, applied)
}

pub fn System.spare_report(self) -> Size {
  claim never panics
  claim @holds(:reached(spare_number, result))

  @log.spare_report()
}

pub fn System.log_tail(self) -> Size {
  claim @holds(:logged(result))

  @log.tail()
}

// The spare's steps.

pub fn System.spare_applied(self) -> Size {
  claim result == @floor(spare_number) and @holds(:reached(spare_number, result))

  @spare.applied()
}

pub fn System.replay_spare(edit self, batch: Batch<Entry<S.Write>>) {
  proved require @holds(:batch_for(spare_number, batch))
  claim never panics
  claim @floor(spare_number)
    == max((old self).floor(spare_number), batch.start + batch.entries.size)

  @spare.replay(batch)
}

pub fn System.snapshot_spare(edit self) -> Snapshot<S> {
  claim never panics
  claim every replica in 1..@count() { @holds(:snapshot_for(replica, result)) }
  claim result.applied == @floor(spare_number)

  @spare.snapshot()
}

pub fn System.thaw_spare(edit self) {
  claim never panics

  @spare.thaw()
}

// A slot's steps.

pub fn System.applied(self, replica: Size) -> Size? {
  proved require @holds(:exists(replica))
  claim never panics
  claim if result is some(applied) {
    applied == @floor(replica) and @holds(:had_copy_at(replica, applied))
  } else {
    @slots[replica].replayer is none
  }

  @slots[replica].applied(replica)
}

pub fn System.is_frozen(self, replica: Size) -> Bool {
  proved require @holds(:exists(replica))
  claim result == (@slots[replica].replayer is some(replayer) and replayer.is_frozen())

  @slots[replica].is_frozen(replica)
}

pub fn System.thaw(edit self, replica: Size) {
  proved require @holds(:exists(replica))
  claim never panics
  claim every applied: Size {
    if (old self).holds(:had_copy_at(replica, applied)) { @holds(:owns_copy(replica)) }
  }

  @slots[replica].thaw(replica)
}

pub fn System.install(edit self, replica: Size, snapshot: Snapshot<S>) -> Size? {
  proved require @holds(:snapshot_for(replica, snapshot))
  claim never panics
  claim if succeeds and result is some(applied) {
    @holds(:had_copy_at(replica, applied))
  } else if succeeds {
    snapshot.applied < @floor(spare_number)
  }

  @slots[replica].install(replica, snapshot)
}

pub fn System.position(edit self, replica: Size, spare: Size) -> Size {
  proved require @holds(:exists(replica)), @holds(:reached(spare_number, spare))
  claim never panics
  claim @holds(:reached(replica, result)) and result == @floor(replica)
  claim @slots[replica].replayer is not none or result >= spare

  @slots[replica].position(replica, spare)
}

pub fn System.replay(edit self, replica: Size, batch: Batch<Entry<S.Write>>) {
  proved require @holds(:exists(replica)), @holds(:batch_for(replica, batch))
  claim never panics
  claim if @slots[replica].replayer is some(replayer) {
    replayer.applied == max((old self).floor(replica), batch.start + batch.entries.size)
  }

  @slots[replica].replay(replica, batch)
}

pub fn System.help(
  edit self,
  replica: Size,
  reported: Size,
  has_write: Bool,
  batch: Batch<Entry<S.Write>>,
) {
  proved require @holds(:exists(replica)), @holds(:batch_for(replica, batch))
  proved require @holds(:reached(spare_number, reported))
  proved require has_write or @holds(:has_no_write(replica, reported))

  had_copy = @slots[replica].replayer is not none
  @slots[replica].help(replica, reported, has_write, batch)
  if had_copy and @slots[replica].replayer is none { @members[replica].has_given_up = true }
}

// A write's last step. Two of its conditions aren't facts. Nobody else has collected the outcome,
// since only this thread has the batch, and it isn't abandoned, since this thread is still running.
pub fn System.replay_and_collect(
  edit self,
  replica: Size,
  batch: Batch<Entry<S.Write>>,
  count: Size,
) -> S.Outcome {
  spec position = batch.start + batch.entries.size - 1

  proved require @holds(:batch_for(replica, batch)), @holds(:wrote(replica, position))
  proved require @holds(:added_after(count, position + 1))
  proved require every other in 1..count { other == replica or @holds(:told(other, position + 1)) }
  proved require not @collected.has(position), not @slots[replica].has_abandoned(position)
  claim never panics

  // The writer gets what a plain structure would return for its own write, whoever applied it.
  claim @past(@tail()).is_outcome(position, result)
  claim @finished > position

  prove @log.log.history[position].origin == replica
  prove batch.entries.size == 0 or batch.entries[batch.entries.size - 1].origin == replica
  prove keeps_outcome(@slots[replica], position)
  (outcome, _) = @slots[replica].replay_and_collect(replica, batch)
  @collected.push(batch.end() - 1)
  @finished = max(@finished, batch.end())
  outcome
}

// Telling a replica of a write.

pub fn System.announce(edit self, replica: Size, end: Size) -> Bool {
  proved require @holds(:exists(replica)), @holds(:logged(end))
  claim @holds(:announced(replica, end)) and (result or @holds(:told(replica, end)))

  needs_alert = @notices[replica].announce(replica, end)
  if not needs_alert { @members[replica].told = max(@members[replica].told, end) }
  needs_alert
}

pub fn System.alert(edit self, replica: Size, end: Size) {
  proved require @holds(:announced(replica, end))
  claim @holds(:alerted(replica, end)) and @holds(:told(replica, end))

  @slots[replica].alert(replica, end)
  @members[replica].told = max(@members[replica].told, end)
}

pub fn System.unsubscribe(edit self, replica: Size, alerted: Size) {
  proved require @holds(:alerted(replica, alerted))

  @notices[replica].unsubscribe(replica, alerted)
}

// A read's steps.

pub fn System.answer_if_current(self, replica: Size, query: S.Query) -> Attempt<S.Answer> {
  proved require @holds(:joined(replica))
  claim never panics
  claim if succeeds { @is_sound(result, replica, query, @finished) }
  claim fails
    or (result is :answered(_))
      == (@slots[replica].replayer is not none and @slots[replica].is_current)

  @slots[replica].answer_if_current(replica, query)
}

pub fn System.consult(edit self, replica: Size) -> Advice {
  proved require @holds(:joined(replica))
  claim @holds(:shows(replica, result.needed, old @finished)) and @holds(:logged(result.needed))
  claim if result.is_subscribed { @holds(:subscribed(replica, result.needed)) }

  @notices[replica].consult(replica)
}

pub fn System.mark_current(edit self, replica: Size, needed: Size) {
  proved require @holds(:subscribed(replica, needed))

  @slots[replica].mark_current(replica, needed)
}

// `finished` is what it was when this read consulted its notice.
pub fn System.answer_unless_behind(
  self,
  replica: Size,
  needed: Size,
  query: S.Query,
  finished: Size,
) -> Attempt<S.Answer> {
  proved require @holds(:shows(replica, needed, finished))
  claim never panics
  claim if succeeds { @is_sound(result, replica, query, finished) }
  claim fails
    or (result is :answered(_))
      == (@slots[replica].replayer is some(replayer) and replayer.applied >= needed)

  @slots[replica].answer_unless_behind(replica, needed, query)
}

// An answer is what a plain structure would give after the log's first entries, which include every
// write up to `finished`. A replica that doesn't answer says just where it is.
spec fn System.is_sound(
  self,
  attempt: Attempt<S.Answer>,
  replica: Int,
  query: S.Query,
  finished: Int,
) -> Bool {
  match attempt {
    :answered(answer) =>
      finished <= @floor(replica) <= @tail() and @past(@floor(replica)).is_answer(query, answer)
    :unsure(some(applied)) => applied == @floor(replica) and @holds(:had_copy_at(replica, applied))
    :unsure(none) => @slots.get(replica) is some(slot) and slot.replayer is none
  }
}

// A thread can put what it has learned together in these ways.
pub proof fn one_fact_gives_another<S: Structure>(system: System<S>, replica: Int, position: Int) {
  claim if system.holds(:had_copy_at(replica, position)) {
    system.holds(:reached(replica, position))
  }

  claim if system.holds(:joined(replica)) { system.holds(:exists(replica)) }
  claim if system.holds(:added_at(replica, position)) {
    system.holds(:exists(replica))
      and if system.holds(:told(replica, position)) { system.holds(:joined(replica)) }
  }

  claim every count: Size {
    if system.holds(:added_after(count, position)) and 1 <= replica < count {
      system.holds(:exists(replica)) and system.holds(:logged(position))
    }
  }
}

pub proof fn a_batch_fits_once_its_start_is_reached<S: Structure>(
  system: System<S>,
  replica: Int,
  position: Int,
  batch: Batch<Entry<S.Write>>,
) {
  require system.holds(:in_log(batch))
  claim system.holds(:logged(batch.start))
  claim if system.holds(:had_copy_at(replica, position)) and batch.start <= position {
    system.holds(:batch_for(replica, batch))
  }
}

// So a writer that's catching up to its own write always finds a copy.
pub proof fn a_waiting_writer_has_a_copy<S: Structure>(
  system: System<S>,
  replica: Size,
  position: Size,
) {
  require system.holds(:wrote(replica, position)), not system.collected.has(position)
  claim system.slots[replica].has_abandoned(position) or system.slots[replica].replayer is not none
}

// So no read on such a replica makes a copy or waits for one, as call_order.stet goes on to show.
pub proof fn a_replica_keeps_its_own_copy<S: Structure>(system: System<S>, replica: Size) {
  require system.holds(:owns_copy(replica))
  claim if system.members[replica].has_given_up {
    system.slots[replica].patience is not none
  } else {
    system.slots[replica].replayer is some(replayer) and not replayer.is_frozen()
  }
}

// And no replica ever gives up its copy, unless the caller has asked for that.
pub fn new_without_idle_writes<S: Structure>(
  initial: S,
  log_size: Capacity,
  max_replicas: Capacity,
  batch_size: Capacity,
) -> replicas.State<S> {
  claim every slot in result.slots { slot.patience is none }

  replicas.new(initial, log_size, max_replicas, batch_size: batch_size)
}

// The harm that the reports are there to prevent.
pub proof fn no_needed_entry_is_overwritten<S: Structure>(system: System<S>, replica: Size) {
  require replica < system.count()
  require replica == spare_number or system.slots[replica].replayer is not none
  claim system.tail() - system.floor(replica) <= system.log.log.capacity
}

pub proof fn no_batch_leaves_a_gap<S: Structure>(
  system: System<S>,
  replica: Size,
  batch: Batch<Entry<S.Write>>,
) {
  require system.holds(:batch_for(replica, batch))
  claim if replica == spare_number or system.slots[replica].replayer is not none {
    batch.start <= system.floor(replica)
  }
}
