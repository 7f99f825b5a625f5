// Proves what threads can do together, however their steps are interleaved. Nothing here is run.
//
// A System is the real log, spare, slots and notices, and has a method for each step that a thread
// can take. Any step may come at any time, so long as its thread has learned the *facts* that it
// requires. Each step says which facts its result teaches, and no step makes a fact false. So the
// System's claims hold after any number of threads have taken any steps, and wherever some of them
// have stopped. call_order.stet proves that the real calls learn those facts first.

import tasks { UnitId }
import ./log { Batch, Capacity, Laggard, spare_number }
import ./notices { Advice, Notice, nothing_appended }
import ./past { Past }
import ./replayer { Entry, OneOrList, Snapshot, nobody }
import ./replicas
import ./requests { has_ended }
import ./roster { Chore, Members, place_of }
import ./shared_log { LockedLog, SharedLog }
import ./slots { Attempt, Slot, Slots }
import ./spare { LockedSpare }
import ./structure { Structure }
import ./usage { Usage }

// What the proof remembers about the latest replica to have a place.
data Tenancy {
  // What the log took as its first report.
  start: Size = 0,

  // The log's tail when it was added. Its join tells it of the writes before this.
  added_at: Size = 0,

  // The log's tail when its place's notice last counted a stop.
  stopped_at: Size = 0,

  // Whether it has ever given up a copy.
  has_given_up: Bool = false,
}

pub type System<S: Structure> {
  initial: S,
  log: LockedLog<S>,
  spare: LockedSpare<S>,

  // These go by place.
  slots: List<Slot<S>>,
  notices: List<Notice<S>>,
  tenancies: List<Tenancy>,

  // The positions whose writers have collected their outcomes.
  collected: List<Size> = [],

  // The replicas that have joined without `slow_reads`.
  ordinary: List<Int> = [],

  // The end of the latest write in the log, and of the latest that has finished.
  written: Size = 0,
  finished: Size = 0,
}
  claim @log.roster.max_replicas == @slots.size == @notices.size == @tenancies.size

  // A replica leaves, is closed, vacates its slot and is removed, in that order. Only then can
  // another have its place, and that one finds the slot as good as new.
  claim every place, slot in @slots {
    0 <= slot.last_gone <= slot.last_left <= @log.roster.latest
      and if @log.roster.tenants.get(place) is some(tenant) {
        (slot.last_left == tenant
            or (slot.last_left == slot.last_gone < tenant and not @log.roster.closed.has(tenant)))
          and (slot.last_gone < tenant or (@log.roster.closed.has(tenant) and slot.is_vacant()))
      } else {
        slot.is_vacant()
      }
  }

  // Only a replica with a limit to its patience ever gives up a copy.
  claim every place, slot in @slots {
    slot.patience is not none or not @tenancies[place].has_given_up
  }

  // Every copy is the initial structure with the log's first entries applied, once each, in order.
  claim @begins_with(@spare.replayer.past)
  claim every slot in @slots {
    if slot.replayer is some(replayer) { @begins_with(replayer.past) }
  }

  // Reports are true. No copy that a replica has, or can still get, is behind its report.
  claim every replica, reported in @log.log.reported {
    @has_gone(replica) or reported <= @lowest(replica)
  }

  claim every place, slot in @slots {
    @tenancies[place].start <= @floor(spare_number)
      and if slot.replayer is some(replayer) {
        @tenancies[place].start <= replayer.applied
      } else {
        // So a replica with no copy never refuses a fresh snapshot.
        slot.floor() <= @floor(spare_number)
      }
  }

  // Until its writer collects it, or is found to have been stopped, no outcome is lost. So a
  // replica that has left doesn't go until then.
  claim every position in @collected { position < @tail() }
  claim every position, entry in @log.log.history {
    is_blank<S>(entry)
      or (@is_replica(entry.origin)
        and (@collected.has(position) or @keeps_outcome(entry.origin, position)))
  }

  claim @finished <= @written <= @tail() and (@written == 0 or not @is_blank_at(@written - 1))
  claim every position in @written..@tail() { @is_blank_at(position) }
  claim every place, notice in @notices {
    notice.needed <= @tail()
      and @tenancies[place].stopped_at <= @tail()
      and (notice.tenant <= @slots[place].last_gone
        or @log.roster.tenants.get(place) == notice.tenant)
  }

  claim every notice in @notices {
    not notice.subscription.is_allowed or @ordinary.has(notice.tenant)
  }

  // A replica has been told of every finished write, and its notice is watching for any other.
  claim every place, tenant in @log.roster.tenants {
    @has_gone(tenant) or @finished <= @told(place)
  }

  claim every place, tenant in @log.roster.tenants {
    @has_gone(tenant) or every position in @told(place)..@written {
      @is_blank_at(position) or (@notices[place].tenant == tenant and @is_watched(place, position))
    }
  }

  // While it's subscribed, it has been told of every write. If its reads skip the notice, they're
  // all in its copy too.
  claim every place, tenant in @log.roster.tenants {
    notice = @notices[place]
    slot = @slots[place]
    is_subscribed = notice.tenant == tenant and notice.subscription.is_on()
    (@has_gone(tenant) or not is_subscribed or @written <= @told(place))
      and if slot.is_current {
        is_subscribed and slot.alerted < notice.subscription.number and @written <= slot.floor()
      }
  }

  claim every method { @log.spare_report() >= (old self).log.spare_report() }

  // Whatever other threads do, a thread can go on relying on what it has learned.
  claim every method { @keeps_facts_of(old self) and @finished >= old @finished }

  // It can rely on its own warning too. These three steps say which warnings they end.
  claim every method except [announce, consult, warn] {
    every replica: Size, writer: UnitId, subscription: Size? {
      if (old self).has_warned(replica, writer, subscription) {
        @has_warned(replica, writer, subscription)
      }
    }
  }

spec fn System.keeps_running_warnings_of(self, before: System<S>) -> Bool {
  every replica: Size, writer: UnitId, subscription: Size? {
    if before.has_warned(replica, writer, subscription) {
      @has_warned(replica, writer, subscription) or has_ended(writer) returned true
    }
  }
}

// The writer's warning is on the replica's notice, which has no subscription but the one given.
spec fn System.has_warned(self, replica: Int, writer: UnitId, subscription: Size?) -> Bool {
  notice = @notice(replica)
  @has_gone(replica)
    or (@is_replica(replica)
      and notice.tenant == replica
      and notice.warnings.writers.has(writer)
      and (not notice.subscription.is_on() or subscription == notice.subscription.number))
}

// How much of the log a place's replica knows that it needs, or will once it has joined.
spec fn System.told(self, place: Int) -> Int {
  max(@notices[place].needed, @tenancies[place].added_at)
}

spec fn System.is_watched(self, place: Int, position: Int) -> Bool {
  @notices[place].warnings.writers.has(@log.log.history[position].writer)
    or (@notices[place].warnings.is_unsure and position < @tenancies[place].stopped_at)
}

spec fn System.is_blank_at(self, position: Int) -> Bool { is_blank<S>(@log.log.history[position]) }

spec fn System.keeps_facts_of(self, before: System<S>) -> Bool {
  every fact: Fact<S> {
    if before.holds(fact) { @holds(fact) }
  }
}

spec fn is_blank<S: Structure>(entry: Entry<S.Write>) -> Bool {
  entry.origin == nobody and entry.writes.value is :list(writes) and writes.size == 0
}

spec fn System.keeps_outcome(self, replica: Int, position: Int) -> Bool {
  slot = @slots[@place(replica)]
  if slot.has_abandoned(position) { return true }
  not @has_gone(replica)
    and slot.replayer is some(replayer)
    and (replayer.applied <= position or replayer.has_outcome(position))
}

// What a thread can learn. All but the last five are about a replica, whose number comes first.
// Only `reached` and `batch_for` can be about the spare instead. What they say of a replica's copy
// only holds until that replica has gone, and what they say of notices and alerts is about its
// place.
pub spec type Fact<S: Structure> =
  | exists(Int)  // It was added, though it may have gone since.
  | added_at(Int, Int)  // This was the log's tail when it was added.
  | joined(Int)  // It has been told of all that came before it was added.
  | reached(Int, Int)  // It will never be behind this position.
  | had_copy_at(Int, Int)  // If it gave that copy up, the log is a whole lap past this position.
  | owns_copy(Int)  // It has a copy that it shares with nobody, unless it has given one up.
  | batch_for(Int, Batch<Entry<S.Write>>)  // These are the log's entries, and leave it no gap.
  | snapshot_for(Int, Snapshot<S>)  // This was taken after it was added.
  | wrote(Int, Int)  // The write at this position was made through it.
  | has_no_write(Int, Int)  // While it's here, the log is full and has none of its writes ahead.
  | announced(Int, Int)  // Its notice has got to this position.
  | alerted(Int, Int)  // Its slot has been alerted to this subscription.
  | subscribed(Int, Int, Int)  // Until it's alerted to the first, no write is past the second.
  | counted(Int, Int)  // Its notice has counted this many stops.
  | covers(Int, Int, Int)  // The log was no further than the second when it had counted the first.
  | shows(Int, Int, Int)  // Whenever it's at the first position or later, it has the second.
  | left(Int)  // Its slot refuses new calls.
  | closed(Int, Int)  // The log refuses its writes, and the last of them ends here.
  | gone(Int)  // It has vacated its slot.
  | members(Members)  // Any replica but these joins after their latest.
  | added_after(List<Size>, Int)  // Any replica but these is added at this position or later.
  | logged(Int)  // The log has had this many entries.
  | retired(Int)  // No copy, now or later, is short of this position.
  | in_log(Batch<Entry<S.Write>>)  // These are the log's entries.

pub spec fn System.holds(self, fact: Fact<S>) -> Bool {
  match fact {
    :exists(replica) => @is_replica(replica)
    :reached(replica, position) => {
      (replica == spare_number or @is_replica(replica))
        and position <= @tail()
        and (@has_gone(replica) or position <= @floor(replica))
    }
    :had_copy_at(replica, position) => {
      @is_replica(replica)
        and position <= @tail()
        and (@has_gone(replica)
          or (position <= @floor(replica)
            and (@slot(replica).replayer is not none
              or (@tenancy(replica).has_given_up and position + @log.log.capacity <= @tail()))))
    }
    :owns_copy(replica) => {
      @is_replica(replica)
        and (@has_gone(replica)
          or @tenancy(replica).has_given_up
          or (@slot(replica).replayer is some(replayer) and not replayer.is_frozen()))
    }
    :batch_for(replica, batch) => {
      (replica == spare_number or @is_replica(replica))
        and (@has_gone(replica) or batch.start <= @lowest(replica))
        and @has_entries(batch)
    }
    :snapshot_for(replica, snapshot) => {
      @is_replica(replica)
        and @begins_with(snapshot.past)
        and (@has_gone(replica) or @tenancy(replica).start <= snapshot.applied)
    }
    :wrote(replica, position) => @log.log.history.get(position)?.origin == replica
    :has_no_write(replica, position) => {
      @is_replica(replica)
        and position + @log.log.capacity <= @tail()
        and (@has_gone(replica)
          or position < @lowest(replica)
          or (@log.last_writes.get(replica) is some(end) and end <= position))
    }
    :added_at(replica, tail) =>
      @is_replica(replica) and (@has_gone(replica) or @tenancy(replica).added_at == tail)
    :announced(replica, end) => @is_replica(replica) and end <= @notice(replica).needed
    :alerted(replica, subscription) =>
      @is_replica(replica) and subscription <= @slot(replica).alerted
    :joined(replica) => {
      @is_replica(replica)
        and (@has_gone(replica)
          or (@notice(replica).tenant == replica
            and @tenancy(replica).added_at <= @notice(replica).needed))
    }
    :subscribed(replica, subscription, needed) => {
      notice = @notice(replica)
      @is_replica(replica)
        and (@has_gone(replica)
          or subscription <= @slot(replica).alerted
          or (notice.tenant == replica
            and notice.subscription.is_on()
            and subscription <= notice.subscription.number
            and @written <= needed))
    }
    :counted(replica, stops) => @is_replica(replica) and stops <= @notice(replica).warnings.stops
    :covers(replica, stops, tail) => {
      @is_replica(replica)
        and stops <= @notice(replica).warnings.stops
        and tail <= @tail()
        and (stops < @notice(replica).warnings.stops or @tenancy(replica).stopped_at <= tail)
    }
    :shows(replica, needed, end) =>
      @is_replica(replica) and (@has_gone(replica) or end <= max(needed, @floor(replica)))
    :left(replica) => @is_replica(replica) and replica <= @slot(replica).last_left
    :closed(replica, end) => {
      @is_replica(replica)
        and end <= @tail()
        and (@has_gone(replica)
          or (@log.roster.closed.has(replica) and @log.last_writes.get(replica) == end))
    }
    :gone(replica) => @has_gone(replica)
    :members(members) => {
      members.latest <= @log.roster.latest
        and every number in members.numbers { @is_replica(number) }
        and every _, tenant in @log.roster.tenants {
          members.numbers.has(tenant) or members.latest < tenant
        }
    }
    :added_after(numbers, end) => {
      end <= @tail() and every place, tenant in @log.roster.tenants {
        numbers.has(tenant) or end <= @tenancies[place].added_at
      }
    }
    :logged(end) => end <= @tail()
    :retired(end) => end <= @log.log.retired
    :in_log(batch) => @has_entries(batch)
  }
}

spec fn System.has_entries(self, batch: Batch<Entry<S.Write>>) -> Bool {
  end = batch.start + batch.entries.size
  end <= @tail() and identical(batch.entries, @log.log.history[batch.start..end])
}

spec fn System.tail(self) -> Int { @log.log.tail }

// This is how a port's first argument picks a slot or a notice.
fn System.pick(self, replica: Size) -> Size {
  claim result == @place(replica)

  replica % @slots.size
}

spec fn System.place(self, replica: Int) -> Int { place_of(replica, @log.roster.max_replicas) }
spec fn System.slot(self, replica: Int) -> Slot<S> { @slots[@place(replica)] }
spec fn System.notice(self, replica: Int) -> Notice<S> { @notices[@place(replica)] }
spec fn System.tenancy(self, replica: Int) -> Tenancy { @tenancies[@place(replica)] }

spec fn System.has_gone(self, replica: Int) -> Bool {
  spare_number < replica <= @slot(replica).last_gone
}

spec fn System.is_replica(self, number: Int) -> Bool {
  @has_gone(number) or @log.roster.lists(number)
}

spec fn System.floor(self, replica: Int) -> Int {
  if replica == spare_number { @spare.replayer.applied } else { @slot(replica).floor() }
}

// The earliest position that a copy for this replica can be at. A snapshot for it is taken after it
// was added, and so is no earlier than its start.
spec fn System.lowest(self, replica: Int) -> Int {
  if replica == spare_number {
    @floor(replica)
  } else {
    max(@floor(replica), @tenancy(replica).start)
  }
}

// A plain structure that has been given the log's first entries.
spec fn System.past(self, end: Int) -> Past<S> {
  Past { initial: @initial, entries: @log.log.history[..max(0, min(end, @log.log.history.size))] }
}

spec fn System.begins_with(self, past: Past<S>) -> Bool {
  identical(past.initial, @initial)
    and past.entries.size <= @log.log.history.size
    and identical(past.entries, @log.log.history[..past.entries.size])
}

pub fn System.new(
  initial: S,
  log_size: Capacity,
  max_replicas: Capacity,
  idle_writes: Capacity?,
  batch_size: Capacity,
) -> System<S> {
  claim identical(result.initial, initial) and result.tail() == 0
  claim result.log.log.capacity == log_size and result.slots.size == max_replicas
  claim result.log.batch_size == min(batch_size, log_size)
  claim every slot in result.slots { slot.patience == idle_writes }

  state = replicas.new(initial, log_size, max_replicas, idle_writes, batch_size)
  System {
    initial,
    log: state.log,
    spare: state.spare,
    slots: state.slots,
    notices: state.notices,
    tenancies: List.filled(max_replicas, Tenancy {}),
  }
}

// The log's steps.

pub fn System.add_replica(edit self) -> (Size, Size)? {
  // Only the replicas that have places now count toward the limit.
  claim (result is none) == (old @log.roster.tenants.size == @slots.size)
  claim if result is some((replica, tail)) {
    @holds(:added_at(replica, tail)) and @holds(:logged(tail))
  }

  // No earlier handle has its number, and nothing of an earlier replica is in its slot.
  claim if result is some((replica, _)) {
    not (old self).holds(:exists(replica))
      and not @holds(:left(replica))
      and @slot(replica).is_vacant()
  }

  (replica, tail) = try @log.add_replica()
  place = @log.roster.place(replica)
  @tenancies[place] = Tenancy {
    start: @log.log.reported[replica],
    added_at: tail,
    stopped_at: @tenancies[place].stopped_at,
  }

  (replica, tail)
}

pub fn System.make_lasting(edit self, replica: Size) { @log.make_lasting(replica) }

pub fn System.add_leaver(edit self, replica: Size) -> Bool {
  proved require @holds(:exists(replica))
  claim result or (@holds(:left(replica)) and not @log.roster.lists(replica))

  @log.add_leaver(replica)
}

pub fn System.forget_leavers(edit self, replica: Size, stopped: [UnitId]) {
  @log.forget_leavers(replica, stopped)
}

pub fn System.chore_for(self, replica: Size) -> Chore? {
  claim result is none or @holds(:exists(replica))

  @log.chore_for(replica)
}

pub fn System.close(edit self, replica: Size) -> Size? {
  proved require @holds(:left(replica))
  claim never panics
  claim if result is some(last_write) {
    @holds(:closed(replica, last_write)) and @holds(:logged(last_write))
  } else {
    @holds(:gone(replica)) and not @log.roster.lists(replica)
  }

  @log.close(replica)
}

pub fn System.remove_replica(edit self, replica: Size) {
  proved require @holds(:gone(replica))
  claim never panics

  // Its place is free, and writers neither tell it of their writes nor keep entries for it.
  claim not @log.roster.lists(replica) and not @log.log.reported.has(replica)
  claim if (old self).log.roster.lists(replica) { @log.roster.tenants.size < @slots.size }

  @log.remove_replica(replica)
}

pub fn System.append(
  edit self,
  entry: Entry<S.Write>,
  applied: Size,
  blanks: Size,
  warned: Members,
) -> SharedLog.append<S> {
  proved require @holds(:had_copy_at(entry.origin, applied)), @holds(:members(warned))
  proved require every replica in warned.numbers { @has_warned(replica, entry.writer, none) }
  claim never panics except [log.Log.append]  // Its count of entries could overflow.

  // Only a replica that has left is refused, and then the write happens nowhere.
  claim if fails { @holds(:left(entry.origin)) and identical(self, old self) }
  claim if succeeds and result is :added(batch) {
    identical(@log.log.history, old @log.log.history + [entry])
      and @holds(:in_log(batch))
      and batch.start + batch.entries.size == @tail()
      and @holds(:wrote(entry.origin, @tail() - 1))
      and not @collected.has(@tail() - 1)
      and @holds(:added_after(warned.numbers, @tail()))
  } else if succeeds and result is :padded(left) {
    // Blanks hold no writes, and the writer gets closer to its own entry.
    (old self).tail() < @tail() <= (old self).tail() + @log.batch_size
      and @tail() - (old self).tail() + left == min(blanks, @log.log.capacity - 1)
      and identical(@log.log.history[..(old self).tail()], old @log.log.history)
      and every position in (old self).tail()..@tail() { is_blank<S>(@log.log.history[position]) }
  } else {
    identical(@log.log.history, old @log.log.history)
  }

  claim if succeeds and result is :full(laggard) {
    @is_laggard(laggard) and laggard.reported + @log.log.capacity <= laggard.tail
  }

  // Like `fetch`, it never hands a request more entries than a batch may have.
  claim if succeeds and result is :added(batch) {
    batch.entries.size <= @log.batch_size and @leaves_out_retired(batch)
  }

  // A writer only has to look again if its replica has moved.
  claim if succeeds and result is :outdated { applied < @lowest(entry.origin) }
  claim if succeeds and result is :unwarned(members) { @holds(:members(members)) }

  prove warned.latest < @log.roster.latest or every place, tenant in @log.roster.tenants {
    notice = @notices[place]
    @has_gone(tenant)
      or (notice.tenant == tenant
        and notice.warnings.writers.has(entry.writer)
        and not notice.subscription.is_on())
  }

  attempt = @log.append(entry, applied, blanks, warned)
  if attempt is :added(_) { @written = @log.tail() }
  attempt
}

pub fn System.retire(edit self, end: Size) -> Laggard? {
  proved require end > 0, @holds(:logged(end))
  claim never panics
  claim if result is some(laggard) {
    @is_laggard(laggard) and laggard.reported < end and laggard.tail == end
  } else {
    @holds(:retired(end))
  }

  @log.retire(end)
}

spec fn System.is_laggard(self, laggard: Laggard) -> Bool {
  @holds(:reached(spare_number, laggard.reported))
    and @holds(:logged(laggard.tail))
    and if laggard.replica != spare_number {
      @holds(:exists(laggard.replica))
        and (laggard.keeps_copy or @holds(:has_no_write(laggard.replica, laggard.reported)))
    }
    // No replica is further behind than a laggard that's still at its report. The spare's report is
    // ahead of any other laggard, so one with no copy gets out of the way by following it.
    and every replica, _ in @log.log.reported {
      @has_gone(replica) or laggard.reported <= @lowest(replica)
    }
    and (laggard.replica == spare_number or laggard.reported < @log.spare_report())
}

// Batches are all that's ever applied. So no call that comes later has to apply a retired list.
spec fn System.leaves_out_retired(self, batch: Batch<Entry<S.Write>>) -> Bool {
  batch.entries.size == 0 or batch.start >= @log.log.retired
}

pub fn System.fetch(self, replica: Size, applied: Size, end: Size) -> Batch<Entry<S.Write>> {
  proved require @holds(:reached(replica, applied)), @holds(:logged(end))
  claim never panics
  claim @holds(:batch_for(replica, result))
  claim result.start + result.entries.size == min(end, applied + @log.batch_size)
  claim result.entries.size <= @log.batch_size and @leaves_out_retired(result)

  @log.fetch(replica, applied, end)
}

pub fn System.report(edit self, replica: Size, applied: Size) {
  proved require @holds(:reached(replica, applied))
  claim never panics
  claim if @log.log.reported.get(replica) is some(reported) { reported >= applied }

  @log.report(replica, applied)
}

pub fn System.spare_report(self) -> Size {
  claim never panics
  claim @holds(:reached(spare_number, result))

  @log.spare_report()
}

pub fn System.log_tail(self) -> Size {
  claim @holds(:logged(result)) and @written <= result
  claim every replica: Size, stops: Size {
    if @holds(:counted(replica, stops)) {
      @holds(:covers(replica, stops, result)) and @holds(:shows(replica, result, @finished))
    }
  }

  @log.tail()
}

// The spare's steps.

pub fn System.spare_applied(self) -> Size {
  claim result == @floor(spare_number) and @holds(:reached(spare_number, result))

  @spare.applied()
}

pub fn System.replay_spare(edit self, batch: Batch<Entry<S.Write>>) {
  proved require @holds(:batch_for(spare_number, batch))
  claim never panics
  claim @floor(spare_number)
    == max((old self).floor(spare_number), batch.start + batch.entries.size)

  @spare.replay(batch)
}

pub fn System.snapshot_spare(edit self) -> Snapshot<S> {
  claim never panics
  claim every replica: Size {
    if @holds(:exists(replica)) { @holds(:snapshot_for(replica, result)) }
  }

  claim result.applied == @floor(spare_number)

  @spare.snapshot()
}

pub fn System.thaw_spare(edit self) {
  claim never panics

  @spare.thaw()
}

// A slot's steps. None of them does anything for a replica that has gone, so none reaches the one
// that has its place.

pub fn System.leave(edit self, replica: Size) -> Bool {
  proved require @holds(:exists(replica))
  claim never panics

  // Of any number of calls, just the first returns true, and no other replica leaves with it.
  claim result == not (old self).holds(:left(replica)) and @holds(:left(replica))
  claim result or identical(self, old self)
  claim every other, _ in @log.log.reported {
    other == replica or @holds(:left(other)) == (old self).holds(:left(other))
  }

  @slots[@pick(replica)].leave(replica)
}

pub fn System.has_left(self, replica: Size) -> Bool {
  proved require @holds(:exists(replica))
  claim result == @holds(:left(replica))

  @slots[@pick(replica)].has_left(replica)
}

pub fn System.vacate(edit self, replica: Size, last_write: Size) -> Slots.vacate<S> {
  proved require @holds(:closed(replica, last_write))
  claim never panics
  claim if (old self).has_gone(replica) { identical(self, old self) }
  claim match result {
    :vacated(_) => @holds(:gone(replica))
    :behind(applied) => applied < last_write and @holds(:had_copy_at(replica, applied))
    :owes_outcome => not @has_gone(replica)
      and @slot(replica).replayer is some(replayer)
      and replayer.has_outcomes()
  }

  @slots[@pick(replica)].vacate(replica, last_write)
}

// A write's first step.
pub fn System.applied_unless_left(self, replica: Size) -> Size? {
  proved require @holds(:exists(replica))
  claim never panics
  claim fails == @holds(:left(replica))
  claim if succeeds and result is some(applied) {
    applied == @floor(replica) and @holds(:had_copy_at(replica, applied))
  } else if succeeds {
    @slot(replica).replayer is none
  }

  @slots[@pick(replica)].applied_unless_left(replica)
}

pub fn System.applied(self, replica: Size) -> Size? {
  proved require @holds(:exists(replica))
  claim never panics
  claim if result is some(applied) {
    applied == @floor(replica) and @holds(:had_copy_at(replica, applied))
  } else {
    @has_gone(replica) or @slot(replica).replayer is none
  }

  @slots[@pick(replica)].applied(replica)
}

pub fn System.is_frozen(self, replica: Size) -> Bool {
  proved require @holds(:exists(replica))
  claim result
    == (not @has_gone(replica)
      and @slot(replica).replayer is some(replayer)
      and replayer.is_frozen())

  @slots[@pick(replica)].is_frozen(replica)
}

pub fn System.thaw(edit self, replica: Size) {
  proved require @holds(:exists(replica))
  claim never panics
  claim if @has_gone(replica) { identical(self, old self) }
  claim every applied: Size {
    if (old self).holds(:had_copy_at(replica, applied)) { @holds(:owns_copy(replica)) }
  }

  @slots[@pick(replica)].thaw(replica)
}

pub fn System.install(edit self, replica: Size, snapshot: Snapshot<S>) -> Size? {
  proved require @holds(:snapshot_for(replica, snapshot))
  claim never panics
  claim fails == @holds(:left(replica))
  claim if fails { identical(self, old self) }
  claim if succeeds and result is some(applied) {
    @holds(:had_copy_at(replica, applied))
  } else if succeeds {
    snapshot.applied < @floor(spare_number)
  }

  @slots[@pick(replica)].install(replica, snapshot)
}

pub fn System.position(edit self, replica: Size, spare: Size) -> Size {
  proved require @holds(:exists(replica)), @holds(:reached(spare_number, spare))
  claim never panics
  claim @holds(:reached(replica, result))
  claim if @has_gone(replica) { identical(self, old self) } else { result == @floor(replica) }
  claim @slot(replica).replayer is not none or result >= spare

  @slots[@pick(replica)].position(replica, spare)
}

pub fn System.replay(edit self, replica: Size, batch: Batch<Entry<S.Write>>) {
  proved require @holds(:exists(replica)), @holds(:batch_for(replica, batch))
  claim never panics
  claim if @has_gone(replica) {
    identical(self, old self)
  } else if @slot(replica).replayer is some(replayer) {
    replayer.applied == max((old self).floor(replica), batch.start + batch.entries.size)
  }

  @slots[@pick(replica)].replay(replica, batch)
}

pub fn System.help(
  edit self,
  replica: Size,
  laggard: Laggard,
  notice_usage: Usage,
  batch: Batch<Entry<S.Write>>,
) {
  proved require @holds(:exists(replica)), @holds(:batch_for(replica, batch))
  proved require @holds(:reached(spare_number, laggard.reported))
  proved require laggard.keeps_copy or @holds(:has_no_write(replica, laggard.reported))
  claim if @has_gone(replica) { identical(self, old self) }

  place = @pick(replica)
  had_copy = @slots[place].replayer is not none
  @slots[place].help(replica, laggard, notice_usage, batch)
  if had_copy and @slots[place].replayer is none { @tenancies[place].has_given_up = true }
}

// A write's last step. Two of its conditions aren't facts. Nobody else has collected the outcome,
// since only this thread has the batch, and it isn't abandoned, since this thread is still running.
pub fn System.replay_and_collect(
  edit self,
  replica: Size,
  batch: Batch<Entry<S.Write>>,
  numbers: List<Size>,
) -> (OneOrList<S.Outcome>, Bool) {
  spec position = batch.start + batch.entries.size - 1

  proved require @holds(:batch_for(replica, batch)), @holds(:wrote(replica, position))
  proved require @holds(:added_after(numbers, position + 1))
  proved require every other in numbers { @holds(:announced(other, position + 1)) }
  proved require not @collected.has(position), not @slot(replica).has_abandoned(position)
  claim never panics

  // The writer gets what a plain structure would return for its own write, whoever applied it,
  // and even if its replica has left.
  claim @past(@tail()).is_outcome(position, result.0)
  claim result.1 == @holds(:left(replica))
  claim @finished > position

  prove batch.entries.size == 0 or batch.entries[batch.entries.size - 1].origin == replica
  prove @keeps_outcome(replica, position)
  collected = @slots[@pick(replica)].replay_and_collect(replica, batch)
  @collected.push(batch.end() - 1)
  @finished = max(@finished, batch.end())
  collected
}

// Telling a replica of a write.

pub fn System.admit(edit self, replica: Size, tail: Size, may_subscribe: Bool) {
  proved require @holds(:added_at(replica, tail)), @holds(:logged(tail))
  claim @holds(:joined(replica))

  @notices[@pick(replica)].admit(replica, tail, may_subscribe)
  if may_subscribe { @ordinary.push(replica) }
}

pub fn System.warn(edit self, replica: Size, writer: UnitId) -> Size? {
  proved require @holds(:exists(replica))
  claim @has_warned(replica, writer, result) and @keeps_running_warnings_of(old self)

  // No writer is sent to the lock of a replica for slow reads, whoever had its place before.
  claim result is none or (@ordinary.has(replica) and @notice(replica).tenant == replica)

  place = @pick(replica)
  stops = @notices[place].warnings.stops
  subscription = @notices[place].warn(replica, writer)
  if @notices[place].warnings.stops > stops { @tenancies[place].stopped_at = @log.tail() }
  subscription
}

pub fn System.alert(edit self, replica: Size, subscription: Size) {
  proved require @holds(:exists(replica))
  claim @holds(:alerted(replica, subscription))

  @slots[@pick(replica)].alert(replica, subscription)
}

pub fn System.unsubscribe(edit self, replica: Size, writer: UnitId, subscription: Size) {
  proved require @holds(:alerted(replica, subscription))
  claim if (old self).has_warned(replica, writer, subscription) {
    @has_warned(replica, writer, none)
  }

  @notices[@pick(replica)].unsubscribe(replica, writer, subscription)
}

// One of its conditions isn't a fact. A request makes one write at a time, so the replica has been
// told of all this writer's earlier ones, and there's none after this.
pub fn System.announce(edit self, replica: Size, writer: UnitId, end: Size) {
  proved require @holds(:exists(replica)), @holds(:logged(end))
  proved require @has_gone(replica)
    or every position in max(end, @told(@place(replica)))..@written {
      @is_blank_at(position) or @log.log.history[position].writer != writer
    }

  claim @holds(:announced(replica, end))
  claim every number: Size, other: UnitId, subscription: Size? {
    if other != writer and (old self).has_warned(number, other, subscription) {
      @has_warned(number, other, subscription)
    }
  }

  @notices[@pick(replica)].announce(replica, writer, end)
}

// A read's steps.

pub fn System.answer_if_current(self, replica: Size, query: S.Query) -> Attempt<S.Answer> {
  proved require @holds(:joined(replica))
  claim never panics
  claim fails == @holds(:left(replica))
  claim if succeeds { @is_sound(result, replica, query, @written) }
  claim fails
    or (result is :answered(_))
      == (@slot(replica).replayer is not none and @slot(replica).is_current)

  @slots[@pick(replica)].answer_if_current(replica, query)
}

pub fn System.consult(edit self, replica: Size) -> Advice {
  proved require @holds(:joined(replica))
  claim @holds(:shows(replica, result.needed, old @finished)) and @holds(:logged(result.needed))
  claim @keeps_running_warnings_of(old self)
  claim if result.subscription is some(subscription) {
    @holds(:subscribed(replica, subscription, result.needed))
  }

  // A read is only let off a write whose request was still running when the read got here.
  claim if result.stops is some(stops) {
    @holds(:counted(replica, stops)) and result.subscription is none
  } else {
    @has_gone(replica) or every position in result.needed..@tail() {
      @is_blank_at(position) or has_ended(@log.log.history[position].writer) returned false
    }
  }

  place = @pick(replica)
  stops = @notices[place].warnings.stops

  // The notice is watching for every write that it hasn't been told of.
  prove @has_gone(replica)
    or @notices[place].warnings.is_unsure
    or every position in @notices[place].needed..@tail() {
      @is_blank_at(position)
        or @notices[place].warnings.writers.has(@log.log.history[position].writer)
    }

  advice = @notices[place].consult(replica)
  if @notices[place].warnings.stops > stops { @tenancies[place].stopped_at = @log.tail() }
  advice
}

pub fn System.collect_usage(edit self, replica: Size) -> Usage {
  @notices[@pick(replica)].collect_usage(replica)
}

pub fn System.make_up_for(edit self, replica: Size, stops: Size, tail: Size) {
  proved require @holds(:covers(replica, stops, tail))

  @notices[@pick(replica)].make_up_for(replica, stops, tail)
}

pub fn System.mark_current(edit self, replica: Size, needed: Size, subscription: Size) {
  proved require @holds(:subscribed(replica, subscription, needed))
  claim if @has_gone(replica) { identical(self, old self) }

  @slots[@pick(replica)].mark_current(replica, needed, subscription)
}

// `finished` is what it was when this read consulted its notice.
pub fn System.answer_unless_behind(
  self,
  replica: Size,
  needed: Size,
  query: S.Query,
  finished: Size,
) -> Attempt<S.Answer> {
  proved require @holds(:shows(replica, needed, finished))
  claim never panics
  claim fails == @holds(:left(replica))
  claim if succeeds { @is_sound(result, replica, query, max(needed, finished)) }
  claim fails
    or (result is :answered(_))
      == (@slot(replica).replayer is some(replayer) and replayer.applied >= needed)

  @slots[@pick(replica)].answer_unless_behind(replica, needed, query)
}

// An answer is what a plain structure would give after the log's first entries, which include every
// write before `at_least`. A replica that doesn't answer says just where it is.
spec fn System.is_sound(
  self,
  attempt: Attempt<S.Answer>,
  replica: Int,
  query: S.Query,
  at_least: Int,
) -> Bool {
  match attempt {
    :answered(answer) =>
      at_least <= @floor(replica) <= @tail() and @past(@floor(replica)).is_answer(query, answer)
    :unsure(some(applied)) => applied == @floor(replica) and @holds(:had_copy_at(replica, applied))
    :unsure(none) => @slot(replica).replayer is none
  }
}

// A thread can put what it has learned together in these ways.
pub proof fn one_fact_gives_another<S: Structure>(system: System<S>, replica: Size, position: Int) {
  claim if system.holds(:had_copy_at(replica, position)) {
    system.holds(:reached(replica, position))
  }

  claim if system.holds(:joined(replica)) { system.holds(:exists(replica)) }
  claim if system.holds(:gone(replica)) { system.holds(:left(replica)) }
  claim system.holds(:members(Members {})) and system.holds(:logged(nothing_appended))
  claim every members: Members {
    if system.holds(:members(members)) and members.numbers.has(replica) {
      system.holds(:exists(replica))
    }
  }

  claim every numbers: List<Size> {
    if system.holds(:added_after(numbers, position)) { system.holds(:logged(position)) }
  }
}

pub proof fn a_batch_fits_once_its_start_is_reached<S: Structure>(
  system: System<S>,
  replica: Int,
  position: Int,
  batch: Batch<Entry<S.Write>>,
) {
  require system.holds(:in_log(batch))
  claim system.holds(:logged(batch.start))
  claim if system.holds(:had_copy_at(replica, position)) and batch.start <= position {
    system.holds(:batch_for(replica, batch))
  }
}

// So a writer that's catching up to its own write always finds a copy, even if its replica has
// left.
pub proof fn a_waiting_writer_has_a_copy<S: Structure>(
  system: System<S>,
  replica: Size,
  position: Size,
) {
  require system.holds(:wrote(replica, position)), not system.collected.has(position)
  claim system.slot(replica).has_abandoned(position)
    or (not system.has_gone(replica) and system.slot(replica).replayer is not none)
}

// So no read on such a replica makes a copy or waits for one, as call_order.stet goes on to show.
pub proof fn a_replica_keeps_its_own_copy<S: Structure>(system: System<S>, replica: Size) {
  require system.holds(:owns_copy(replica)), not system.has_gone(replica)
  claim if system.tenancy(replica).has_given_up {
    system.slot(replica).patience is not none
  } else {
    system.slot(replica).replayer is some(replayer) and not replayer.is_frozen()
  }
}

// And no replica ever gives up its copy, unless the caller has asked for that.
pub fn new_without_idle_writes<S: Structure>(
  initial: S,
  log_size: Capacity,
  max_replicas: Capacity,
  batch_size: Capacity,
) -> replicas.State<S> {
  claim every slot in result.slots { slot.patience is none }

  replicas.new(initial, log_size, max_replicas, batch_size: batch_size)
}

// The harm that the reports are there to prevent.
pub proof fn no_needed_entry_is_overwritten<S: Structure>(system: System<S>, replica: Size) {
  require replica == spare_number or system.is_replica(replica), not system.has_gone(replica)
  require replica == spare_number or system.slot(replica).replayer is not none
  claim system.tail() - system.floor(replica) <= system.log.log.capacity
}

pub proof fn no_batch_leaves_a_gap<S: Structure>(
  system: System<S>,
  replica: Size,
  batch: Batch<Entry<S.Write>>,
) {
  require system.holds(:batch_for(replica, batch)), not system.has_gone(replica)
  claim if replica == spare_number or system.slot(replica).replayer is not none {
    batch.start <= system.floor(replica)
  }
}
