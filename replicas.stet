// Makes an ordinary data structure shareable, by keeping a copy of it for each group of threads.
// All the copies are updated from one bounded log of writes.
//
//     with replicas.Shared = replicas.new(Routes.new()) {
//       cores.each(cores.count(), _ => {
//         routes = replicas.join<Routes>()
//         _ = routes.write(:set("/tea", 7))
//         page = routes.read("/tea")
//         _ = routes.leave()
//       })
//     }

pub module

import tasks
import ./identity { Badge, Identity }
import ./log { Batch, Laggard, spare_number }
import ./notices { Notice, Notices }
import ./replayer { Entry, OneOrList }
import ./roster { Members }
import ./shared_log { LockedLog, SharedLog }
import ./slots { Slot, Slots }
import ./spare { LockedSpare, Spare }
import ./structure

// call_order.stet proves the order of these five functions' steps, so nothing else takes any.
claim never uses SharedLog except [
  join,
  Replica.read,
  Replica.write,
  Replica.write_all,
  Replica.leave,
]

claim never uses Spare except [join, Replica.read, Replica.write, Replica.write_all, Replica.leave]
claim never uses Slots except [join, Replica.read, Replica.write, Replica.write_all, Replica.leave]

claim never uses Notices except [
  join,
  Replica.read,
  Replica.write,
  Replica.write_all,
  Replica.leave,
]

pub type Capacity = log.Capacity

// What a structure has to provide: `apply` for its writes, and `answer` for its queries.
pub trait Structure = structure.Structure

// Provide this with the result of `new`, around the call that starts the threads.
pub port Shared<S: Structure> {}

// It's unique because a copy would pass for the original with any Replica. Stet only lets a `with`
// use fields that are `pub`. Leave them alone, since the proofs start from what `new` returns.
pub unique type State<S: Structure> {
  pub badge: Badge<S>,
  pub log: LockedLog<S>,
  pub spare: LockedSpare<S>,
  pub slots: List<Slot<S>>,
  pub notices: List<Notice<S>>,
}

pub State<S> is Shared<S> {
  with Identity = @badge
  with SharedLog = edit @log
  with Spare = edit @spare
  with Slots = edit @slots
  with Notices = edit @notices
}

// Returns a provider for `Shared`, in which every replica starts from `initial`.
// - `log_size` is how many writes a replica can fall behind.
// - `max_replicas` is how many there can be at once. Past 128, two of them may have to share a
//   lock.
// - `idle_writes` is how many writes an unused replica is helped through before its copy is freed.
//   That saves memory, but its next call has to wait for a new one. By default none is freed.
// - `batch_size` is the most writes that a call fetches and replays in one step.
//
// A list from `write_all` counts as its writes would, up to one whole log, but is never split.
pub fn new<S: Structure>(
  take initial: S,
  log_size: Capacity = 1024,
  max_replicas: Capacity = 128,
  idle_writes: Capacity? = none,
  batch_size: Capacity = 1024,
) -> State<S> uses tasks {
  slots = List.filled_by(max_replicas, _ => Slot<S>.empty(patience: idle_writes))
  notices = List.filled_by(max_replicas, _ => Notice<S>.new())
  locked_log = LockedLog<S>.new(log_size, max_replicas, batch_size)
  State { badge: Badge.new(), log: locked_log, spare: LockedSpare.new(initial), slots, notices }
}

// Refers to one replica. It's tiny, so give a copy to each thread of the group. A call panics
// unless the nearest `with` for its type is the one that it joined.
pub type Replica<S: Structure> {
  internal readonly key: tasks.Notify,
  internal readonly number: Size,
  internal readonly has_slow_reads: Bool = false,
}

Replica is Equal

pub data TooManyReplicas {}

TooManyReplicas is Shown {
  fn text(self) -> LogLine {
    "no more replicas can join: pass a larger max_replicas to replicas.new"
  }
}

// A read, a write or a list of writes that fails with this has done nothing.
pub data HasLeft {}

HasLeft is Shown {
  fn text(self) -> LogLine { "this replica has left" }
}

// Adds a replica, from any thread and at any time. That takes as long as copying the structure
// does. If it's `temporary`, it leaves by itself some time after the caller's request or isolated
// call has ended, and at the latest by the next join, or when a writer would have to help it.
//
// Pass `slow_reads` if its queries may be slow. Calls on other replicas then never wait for one,
// unless the log is full, and its own reads cost a little more.
pub fn join<S: Structure>(temporary: Bool = false, slow_reads: Bool = false) -> Replica<S>
    fails TooManyReplicas uses Identity, Notices, SharedLog, Slots, Spare {
  for replica in SharedLog<S>.overdue() { do_chore<S>(replica) }

  (number, tail) = SharedLog<S>.add_replica() else fail TooManyReplicas {}

  // Writers will announce the entries from `tail` on, but not the earlier ones.
  Notices<S>.admit(number, tail, may_subscribe: not slow_reads)
  fill_new_slot<S>(number) catch HasLeft(_) { panic("a replica left before it had joined") }

  if slow_reads {
    report_position<S>(number)

    // A writer on its way to alert this place's last replica could wait for this one's query.
    while Notices<S>.expects_alert(number) {}
  }

  // This comes last, so that a join that's stopped gives its place back.
  if not temporary { SharedLog<S>.make_lasting(number) }
  Replica { key: Identity<S>.key(), number, has_slow_reads: slow_reads }
}

// Answers a query from a state that has every write that finished before this call began, and every
// one that a stopped request had made.
pub fn Replica.read(self, query: S.Query) -> S.Answer fails HasLeft
    uses Identity, Notices, SharedLog, Slots, Spare {
  @refuse_if_stray()
  match Slots<S>.answer_if_current(@number, query) {
    :answered(answer) => answer
    :unsure(applied) => read_by_notice<S>(@number, @has_slow_reads, applied, query)
  }
}

fn read_by_notice<S: Structure>(
  replica: Size,
  has_slow_reads: Bool,
  applied: Size?,
  query: S.Query,
) -> S.Answer {
  // Writes that arrive after this are left for a later read, so they can't keep this one going.
  advice = Notices<S>.consult(replica)
  needed = if advice.stops is some(stops) { make_up_for<S>(replica, stops) } else { advice.needed }

  // This goes around again if one batch wasn't enough, or a helper freed the replica's copy.
  var last_seen = applied
  loop {
    start = last_seen else fill_slot<S>(replica)
    if start < needed {
      prepare_to_replay<S>(replica)
      Slots<S>.replay(replica, SharedLog<S>.fetch(replica, start, needed))
    }

    if has_slow_reads and (start < needed or last_seen is none) { report_position<S>(replica) }
    if advice.subscription is some(subscription) {
      Slots<S>.mark_current(replica, needed, subscription)
    }

    match Slots<S>.answer_unless_behind(replica, needed, query) {
      :answered(answer) => return answer
      :unsure(seen) => last_seen = seen
    }
  }
}

// A replica for slow reads does this whenever it moves. Otherwise the log would seem full once a
// lap, and a writer would need that replica's lock to find that it isn't.
fn report_position<S: Structure>(replica: Size) {
  if Slots<S>.applied(replica) is some(applied) { SharedLog<S>.report(replica, applied) }
}

// Only the log knows whether a stopped writer got as far as its append. Returns the log's tail.
fn make_up_for<S: Structure>(replica: Size, stops: Size) -> Size {
  tail = SharedLog<S>.tail()
  Notices<S>.make_up_for(replica, stops, tail)
  tail
}

// Puts a write in the log, applies it to this replica, and returns its outcome. If the log is full,
// this thread first catches up the replicas that are holding it up, furthest behind first.
pub fn Replica.write(self, take write: S.Write) -> S.Outcome fails HasLeft
    uses Identity, Notices, SharedLog, Slots, Spare, tasks {
  @refuse_if_stray()
  :one(outcome) = @submit(:one(write)) else panic("a write got a list of outcomes")
  outcome
}

// Makes the writes in order, with no other between them, and returns their outcomes. A read sees
// all of them or none. If the structure refuses one by its outcome, the others still happen. If
// there are more of them than the log holds, this applies them to every replica before it returns.
pub fn Replica.write_all(self, take writes: List<S.Write>) -> List<S.Outcome> fails HasLeft
    uses Identity, Notices, SharedLog, Slots, Spare, tasks {
  @refuse_if_stray()
  if writes.is_empty() {
    _ = Slots<S>.applied_unless_left(@number)
    return []
  }

  :list(outcomes) = @submit(:list(writes)) else panic("a list of writes got a single outcome")
  outcomes
}

// Takes the steps of `write` and `write_all`. It's inline to keep a single write quick.
inline fn Replica.submit(self, take writes: OneOrList<S.Write>) -> OneOrList<S.Outcome> {
  // A list is one entry, with a blank before it for each of its other writes. Otherwise the log
  // could keep `log_size` whole lists, and a read might have to replay them all.
  blanks: Size = if writes is :list(list) { list.size - 1 } else { 0 }
  entry = Entry.new(writes, origin: @number)
  var warned = Members {}
  (applied, batch) = @append(entry, blanks, edit warned) catch HasLeft(refusal) {
    announce<S>(warned, entry.writer, end: 0)
    fail refusal
  }

  // Telling each replica now is what spares their reads from ever asking the log.
  announce<S>(warned, entry.writer, batch.end())
  catch_up<S>(@number, applied, batch.start)
  (outcome, has_left) = Slots<S>.replay_and_collect(@number, batch)
  if has_left {
    give_back_place<S>(@number)
  } else if @has_slow_reads {
    report_position<S>(@number)
  }

  if blanks > 0 and blanks >= SharedLog<S>.capacity() { retire<S>(batch.end(), helper: @number) }
  outcome
}

// Warns every replica, and gets an entry into the log. Returns where this replica was, and a batch
// that ends with the entry.
inline fn Replica.append(
  self,
  entry: Entry<S.Write>,
  blanks: Size,
  edit warned: Members,
) -> (Size, Batch<Entry<S.Write>>) {
  var blanks_left = blanks, applied = prepare_to_write<S>(@number)
  loop {
    invariant Slots<S>.applied_unless_left(@number) returned some(applied)
      or Slots<S>.install(@number) returned some(applied)
    invariant warned == old warned or SharedLog<S>.append returned :unwarned(warned)
    invariant every number in warned.numbers {
      (old warned).numbers.has(number) or has_warned<S>(number, entry.writer)
    }

    match SharedLog<S>.append(entry, applied, blanks_left, warned) {
      :added(batch) => return (applied, batch)
      :unwarned(members) => {
        for number in members.numbers {
          if not warned.numbers.has(number) { warn<S>(number, entry.writer) }
        }

        warned = members
        continue
      }
      :padded(left) => blanks_left = left
      :full(laggard) => help<S>(laggard, helper: @number)
      :outdated => {}
    }

    applied = prepare_to_write<S>(@number)
  }
}

// Returns where the replica is.
inline fn prepare_to_write<S: Structure>(replica: Size) -> Size {
  applied = Slots<S>.applied_unless_left(replica) else fill_slot<S>(replica)
  prepare_to_replay<S>(replica)
  applied
}

// Takes every replica past a list that's longer than the log, which the next writer would otherwise
// have to do. The log then lets go of the list, so its own writer frees it too.
fn retire<S: Structure>(end: Size, helper: Size) {
  while SharedLog<S>.retire(end) is some(laggard) { help<S>(laggard, helper) }
}

// Replays the entries before a writer's own batch. That waits until its write is in the log, or
// other writers could keep it from ever getting there.
fn catch_up<S: Structure>(replica: Size, start: Size, end: Size) {
  var applied = start
  while applied < end {
    Slots<S>.replay(replica, SharedLog<S>.fetch(replica, applied, end))
    applied = Slots<S>.applied(replica) else panic("a replica that owed an outcome lost its copy")
  }
}

// Removes this replica, from any thread, and returns false if it had left already. Its copy and its
// place come back once no call on it is running. This may wait for a query that's running on it.
pub fn Replica.leave(self) -> Bool uses Identity, SharedLog, Slots, tasks {
  @refuse_if_stray()

  // If it has gone, its slot's lock may be held by another replica's slow read.
  if not SharedLog<S>.add_leaver(@number) { return false }
  is_first = Slots<S>.leave(@number)
  give_back_place<S>(@number)
  is_first
}

// Does what a request that has ended left undone, if anything.
fn do_chore<S: Structure>(replica: Size) {
  chore = SharedLog<S>.chore_for(replica) else return
  match chore {
    :see_off => _ = Slots<S>.leave(replica)
    :check(_) if Slots<S>.has_left(replica) => {}
    :check(stopped) => return SharedLog<S>.forget_leavers(replica, stopped)
  }

  give_back_place<S>(replica)
}

// For a replica that has left. If a writer is still due an outcome from it, this leaves the rest to
// that writer. Any number of threads may do this, at once or after another was stopped partway.
fn give_back_place<S: Structure>(replica: Size) {
  last_write = SharedLog<S>.close(replica) else return
  loop {
    match Slots<S>.vacate(replica, last_write) {
      :vacated(_) => break
      :behind(applied) => Slots<S>.replay(replica, SharedLog<S>.fetch(replica, applied, last_write))
      :owes_outcome => return
    }
  }

  SharedLog<S>.remove_replica(replica)
}

// Its number would pick another structure's replica. No lock is held yet, so this panic ends only
// the caller's request.
fn Replica.refuse_if_stray(self) {
  if Identity<S>.key() != @key {
    panic("a Replica was used under a `with` that it didn't join")
  }
}

// Another call on this replica may be partway through `fill_slot`, or may have been stopped there.
fn prepare_to_replay<S: Structure>(replica: Size) {
  if Slots<S>.is_frozen(replica) { thaw<S>(replica) }
}

// The spare goes first, so that it makes the copy, and the replica keeps the snapshot itself.
fn thaw<S: Structure>(replica: Size) {
  Spare<S>.thaw()
  Slots<S>.thaw(replica)
}

// After this, the replica's reads consult its notice, and so will learn if the writer is stopped.
fn warn<S: Structure>(replica: Size, writer: tasks.UnitId) {
  subscription = Notices<S>.warn(replica, writer) else return
  Slots<S>.alert(replica, subscription)
  Notices<S>.unsubscribe(replica, writer, subscription)
}

// Whether the call has taken all of those steps.
internal spec fn has_warned<S: Structure>(replica: Int, writer: tasks.UnitId) -> Bool {
  Notices<S>.warn(replica, writer) returned none
    or any Notices<S>.warn(warned, by) returned some(subscription) {
      warned == replica
        and by == writer
        and Notices<S>.unsubscribe(replica, writer, subscription) returned _
    }
}

fn announce<S: Structure>(warned: Members, writer: tasks.UnitId, end: Size) {
  for replica in warned.numbers { Notices<S>.announce(replica, writer, end) }
}

// Does whatever the laggard's own threads have left undone, and so never has to wait for them to
// come back.
fn help<S: Structure>(laggard: Laggard, helper: Size) {
  Laggard { replica, reported, tail, .. } = laggard
  if replica == spare_number { return help_spare<S>(laggard) }
  do_chore<S>(replica)

  // If it has moved since it last reported, another replica may be further behind.
  if Slots<S>.applied(replica) == reported {
    batch = SharedLog<S>.fetch(replica, reported, tail)

    // The helper's own replica isn't idle.
    if replica == helper {
      Slots<S>.replay(replica, batch)
    } else {
      // After a long list, a read has nothing left to replay, so only its notice hears of it.
      Slots<S>.help(replica, laggard, Notices<S>.take_was_read(replica), batch)
    }
  }

  SharedLog<S>.report(replica, Slots<S>.applied(replica) else follow_spare<S>(replica))
}

fn help_spare<S: Structure>(laggard: Laggard) {
  if Spare<S>.applied() == laggard.reported {
    Spare<S>.replay(SharedLog<S>.fetch(spare_number, laggard.reported, laggard.tail))
  }

  SharedLog<S>.report(spare_number, Spare<S>.applied())
}

// A replica with no copy will start from the spare, and so needs no entries that the spare has
// reported. That report is always further on, or the spare would have been helped instead. Asking
// the spare itself could mean waiting for a copy.
fn follow_spare<S: Structure>(replica: Size) -> Size {
  Slots<S>.position(replica, SharedLog<S>.spare_report())
}

// A copy that doesn't fit in the process's memory can't be left for others to free, since they'd be
// stopped too. So only this request holds the snapshot until the copy is known to fit.
fn fill_new_slot<S: Structure>(replica: Size) {
  catch_up_spare<S>()
  snapshot = Spare<S>.snapshot()
  Spare<S>.thaw()

  // This copies nothing. If there's too little memory left for writes to add to the structure, the
  // runtime stops a request that repeats the call which took it.
  Spare<S>.thaw()

  if Slots<S>.install(replica, snapshot) is none {
    // Writers have left that snapshot behind, but a copy is now known to fit.
    _ = fill_slot<S>(replica)
  } else {
    Slots<S>.thaw(replica)
  }
}

// Gives a replica a copy of its own, and returns how many entries that has applied.
fn fill_slot<S: Structure>(replica: Size) -> Size {
  loop {
    catch_up_spare<S>()

    // The snapshot goes in before the copy is made, or writers could leave it behind every time.
    if Slots<S>.install(replica, Spare<S>.snapshot()) is some(applied) {
      thaw<S>(replica)
      return applied
    }
  }
}

// The spare can't be helped while it's being copied, so this first gives writers a whole log's
// room.
fn catch_up_spare<S: Structure>() {
  var applied = Spare<S>.applied()
  end = SharedLog<S>.tail()
  while applied < end {
    Spare<S>.replay(SharedLog<S>.fetch(spare_number, applied, end))
    applied = Spare<S>.applied()
  }

  SharedLog<S>.report(spare_number, applied)
}
