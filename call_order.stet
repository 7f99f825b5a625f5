// Proves that the real `join`, `read`, `write`, `write_all` and `leave` only take a step once
// they've learned the facts that proved.stet requires for it. Nothing here is run. The rules hold
// whatever each step returns, and so whatever other threads do, and they hold of a call that's
// stopped partway.
//
// Nothing checks that a rule here matches the `proved require` there, so change them together.

import ./identity { Identity }
import ./log { Laggard, spare_number }
import ./notices { Notices, nothing_appended }
import ./replayer { OneOrList }
import ./replicas { Replica, has_warned }
import ./roster { Members }
import ./shared_log { SharedLog }
import ./slots { Slots }
import ./spare { Spare }
import ./structure { Structure }

pub type Call<S: Structure> =
  | join(Bool, Bool)
  | read(S.Query)
  | write(S.Write)
  | write_all(List<S.Write>)
  | leave

// `handle` came from a join, so once its key has matched, its replica is known to have joined.
pub fn any_call<S: Structure>(handle: Replica<S>, call: Call<S>) {
  spec own = handle.number

  // A new kind of step needs a method in proved.stet, and a rule here.
  claim never uses SharedLog except [
    SharedLog.add_replica,
    SharedLog.make_lasting,
    SharedLog.add_leaver,
    SharedLog.forget_leavers,
    SharedLog.overdue,
    SharedLog.chore_for,
    SharedLog.close,
    SharedLog.remove_replica,
    SharedLog.append,
    SharedLog.fetch,
    SharedLog.retire,
    SharedLog.report,
    SharedLog.capacity,
    SharedLog.spare_report,
    SharedLog.tail,
  ]
  claim never uses Spare except [Spare.applied, Spare.replay, Spare.snapshot, Spare.thaw]
  claim never uses Notices except [
    Notices.admit,
    Notices.consult,
    Notices.collect_usage,
    Notices.make_up_for,
    Notices.warn,
    Notices.unsubscribe,
    Notices.expects_alert,
    Notices.announce,
  ]
  claim never uses Slots except [
    Slots.answer_if_current,
    Slots.answer_unless_behind,
    Slots.applied_unless_left,
    Slots.applied,
    Slots.is_frozen,
    Slots.has_left,
    Slots.mark_current,
    Slots.alert,
    Slots.thaw,
    Slots.install,
    Slots.position,
    Slots.replay,
    Slots.help,
    Slots.replay_and_collect,
    Slots.leave,
    Slots.vacate,
  ]

  claim before SharedLog<S>.make_lasting(replica) { was_added<S>(replica) }
  claim before SharedLog<S>.add_leaver(replica) { replica == own and is_home(handle) }
  claim before SharedLog<S>.overdue() { call is :join(_, _) }
  claim before SharedLog<S>.chore_for(replica) { call is :join(_, _) or is_laggard<S>(replica) }
  claim before SharedLog<S>.forget_leavers(replica, _) { Slots<S>.has_left(replica) returned false }
  claim before SharedLog<S>.close(replica) { has_left<S>(replica) }
  claim before SharedLog<S>.remove_replica(replica) {
    Slots<S>.vacate(replica) returned :vacated(_)
  }

  claim before SharedLog<S>.append(entry, applied, _, warned) {
    entry.origin == own
      and had_copy_at<S>(own, applied)
      and (warned == Members {} or SharedLog<S>.append returned :unwarned(warned))
      and every replica in warned.numbers { has_warned<S>(replica, entry.writer) }
      and not Notices<S>.announce called
  }

  claim before SharedLog<S>.retire(end) {
    last SharedLog<S>.append returned :added(batch) and end == batch.start + batch.entries.size
  }

  claim before SharedLog<S>.fetch(replica, applied, end) {
    was_at<S>(replica, applied) and is_logged<S>(end)
  }

  claim before SharedLog<S>.report(replica, applied) {
    was_at<S>(replica, applied) or Slots<S>.position(replica) returned applied
  }

  claim before Spare<S>.replay(batch) {
    last SharedLog<S>.fetch(fetched_for, _, _) returned fetched
      and fetched_for == spare_number
      and identical(fetched, batch)
  }

  claim before Spare<S>.applied() { is_no_stray(handle) }
  claim before Spare<S>.snapshot() { is_no_stray(handle) }
  claim before Spare<S>.thaw() { is_no_stray(handle) }

  claim before Slots<S>.applied(replica) {
    is_callers(handle, replica) or (is_home(handle) and is_laggard<S>(replica))
  }

  claim before Slots<S>.applied_unless_left(replica) { replica == own and is_home(handle) }
  claim before Slots<S>.is_frozen(replica) { replica == own and is_home(handle) }
  claim before Slots<S>.thaw(replica) { is_callers(handle, replica) and Spare<S>.thaw returned _ }
  claim before Slots<S>.install(replica, snapshot) {
    is_callers(handle, replica)
      and last Spare<S>.snapshot returned taken
      and identical(taken, snapshot)
  }

  claim before Slots<S>.position(replica, spare) {
    is_laggard<S>(replica) and SharedLog<S>.spare_report returned spare
  }

  claim before Slots<S>.replay(replica, batch) {
    last SharedLog<S>.fetch(fetched_for, _, _) returned fetched
      and fetched_for == replica
      and (replica == own or is_laggard<S>(replica) or has_chore<S>(replica))
      and identical(fetched, batch)
  }

  claim before Slots<S>.help(replica, laggard, _, batch) {
    last SharedLog<S>.fetch(fetched_for, _, end) returned fetched
      and fetched_for == replica
      and replica != spare_number
      and was_found<S>(laggard)
      and laggard.replica == replica
      and laggard.tail == end
      and identical(fetched, batch)
  }

  claim before Slots<S>.replay_and_collect(replica, batch) {
    replica == own
      and not Slots<S>.replay_and_collect called
      and last SharedLog<S>.append(_, _, _, warned) returned :added(added)
      and identical(added, batch)
      and has_reached<S>(own, batch.start)
      and every other in warned.numbers {
        Notices<S>.announce(other, _, batch.start + batch.entries.size) returned _
      }
  }

  // A replica is only made to leave by its own `leave`, or if the log says that it's due to.
  claim before Slots<S>.leave(replica) {
    (call is :leave and replica == own and SharedLog<S>.add_leaver(own) returned true)
      or SharedLog<S>.chore_for(replica) returned some(:see_off)
  }

  claim before Slots<S>.has_left(replica) { has_chore<S>(replica) }
  claim before Slots<S>.vacate(replica, last_write) {
    SharedLog<S>.close(replica) returned some(last_write)
  }

  claim before Notices<S>.admit(replica, tail) {
    last SharedLog<S>.add_replica returned some((number, added_at))
      and replica == number
      and tail == added_at
  }

  claim before Notices<S>.warn(replica, _) {
    last SharedLog<S>.append returned :unwarned(members) and members.numbers.has(replica)
  }

  claim before Slots<S>.alert(replica, subscription) {
    Notices<S>.warn(replica) returned some(subscription)
  }

  claim before Notices<S>.unsubscribe(replica, _, subscription) {
    Slots<S>.alert(replica, subscription) returned _
  }

  // A warning only ends with its own write, or once there won't be one.
  claim before Notices<S>.announce(replica, writer, end) {
    has_warned<S>(replica, writer)
      and if last SharedLog<S>.append returned :added(batch) {
        end == batch.start + batch.entries.size
      } else {
        end == nothing_appended
      }
  }

  claim before Slots<S>.answer_if_current(replica, _) { replica == own and is_home(handle) }
  claim before Notices<S>.consult(replica) { replica == own and is_home(handle) }
  claim before Notices<S>.make_up_for(replica, stops, tail) {
    replica == own
      and last Notices<S>.consult returned advice
      and advice.stops == stops
      and last SharedLog<S>.tail returned read_tail
      and read_tail == tail
  }

  claim before Slots<S>.mark_current(replica, needed, subscription) {
    replica == own
      and last Notices<S>.consult returned advice
      and advice.subscription == subscription
      and is_advised<S>(needed)
  }

  claim before Slots<S>.answer_unless_behind(replica, needed, _) {
    replica == own and is_advised<S>(needed)
  }

  match call {
    :join(temporary, slow_reads) => _ = replicas.join<S>(temporary, slow_reads)
    :read(query) => _ = handle.read(query)
    :write(write) => _ = handle.write(write)
    :write_all(writes) => _ = handle.write_all(writes)
    :leave => _ = handle.leave()
  }
}

// A replica isn't handed out until it has been told of the writes that came before it.
pub fn any_join<S: Structure>(temporary: Bool, slow_reads: Bool) -> Replica<S> {
  claim fails == (SharedLog<S>.add_replica returned none)
  claim if succeeds {
    last SharedLog<S>.add_replica returned some((number, tail))
      and number == result.number
      and Notices<S>.admit(number, tail) returned _
      and is_home(result)
  }

  // Nor until it has a copy that it shares with nobody, so that no read is left to make one.
  claim if succeeds {
    Slots<S>.install(result.number) returned some(_) and Slots<S>.thaw(result.number) returned _
  }

  // It leaves no copy in its slot until that has been made, and the runtime has had a later step at
  // which to stop the request if it doesn't fit. Until then a stop frees it.
  claim before Slots<S>.install(_, _) { Spare<S>.thaw.calls.size >= 2 }

  // One for slow reads can't subscribe, and isn't handed out while an alert is on its way there.
  claim before Notices<S>.admit(_, _, may_subscribe) { may_subscribe != slow_reads }
  claim if succeeds {
    result.has_slow_reads == slow_reads
      and (not slow_reads or Notices<S>.expects_alert(result.number) returned false)
  }

  claim before Notices<S>.expects_alert(replica) { Notices<S>.admit(replica) returned _ }

  // It stays tied to its request until it has its copy, and after that only if it's temporary.
  claim before SharedLog<S>.make_lasting(replica) { Slots<S>.thaw(replica) returned _ }
  claim if succeeds {
    temporary != (SharedLog<S>.make_lasting(result.number) returned _)
  }

  // It takes no other replica's lock, unless the log has a chore for that one. So it can't hold up
  // the reads of a group that's staying, or wait for one.
  claim never uses Slots except [
    Slots.install,
    Slots.thaw,
    Slots.applied,
    Slots.has_left,
    Slots.leave,
    Slots.vacate,
    Slots.replay,
  ]
  claim before Slots<S>.has_left(replica) { has_chore<S>(replica) }
  claim before Slots<S>.leave(replica) { has_chore<S>(replica) }
  claim before Slots<S>.vacate(replica, _) { has_chore<S>(replica) }
  claim before Slots<S>.replay(replica, _) { has_chore<S>(replica) }
  claim before Slots<S>.install(replica, _) { was_added<S>(replica) }
  claim before Slots<S>.applied(replica) { was_added<S>(replica) }
  claim before Slots<S>.thaw(replica) {
    was_added<S>(replica) and Slots<S>.install(replica) returned some(_)
  }

  replicas.join<S>(temporary, slow_reads)
}

// This is a call of `write` or of `write_all`.
pub fn any_write<S: Structure>(
  handle: Replica<S>,
  writes: OneOrList<S.Write>,
) -> OneOrList<S.Outcome> {
  spec is_empty = writes is :list(list) and list.size == 0

  // It's the one step that needs no Replica, so any_call's rules would let a stray's write take it.
  claim never uses SharedLog.add_replica
  claim never uses SharedLog.add_leaver

  // The caller's writes go in the log as one entry, and once at most, wherever the call is stopped.
  claim before SharedLog<S>.append(entry) {
    identical(entry.writes.value, writes) and not SharedLog<S>.append returned :added(_)
  }

  claim if succeeds and not is_empty {
    last Slots<S>.replay_and_collect returned (outcome, _) and identical(outcome, result)
  }

  // An empty list only asks whether its replica has left.
  claim if is_empty {
    Slots<S>.applied_unless_left(handle.number) called
      and SharedLog<S>.append never called
      and Slots<S>.is_frozen never called
      and Spare<S>.applied never called
      and (fails or (result is :list(outcomes) and outcomes.size == 0))
  }

  // It does nothing until its slot has let it in, and doesn't fail once its write is in the log.
  claim before SharedLog<S>.append(_) { was_let_in(handle) }
  claim before Spare<S>.applied() { was_let_in(handle) }
  claim before Spare<S>.snapshot() { was_let_in(handle) }
  claim before Spare<S>.thaw() { was_let_in(handle) }
  claim before Slots<S>.applied(_) { was_let_in(handle) }
  claim before Slots<S>.is_frozen(_) { was_let_in(handle) }
  claim fails
    == (Slots<S>.applied_unless_left failed _
      or Slots<S>.install failed _
      or SharedLog<S>.append failed _)
  claim if fails { SharedLog<S>.append never returned :added(_) }

  // Until it has found the log full or made a long list, it only takes another replica's lock for
  // an alert.
  claim before Slots<S>.applied(replica) { is_own_unless_full(handle, replica) }
  claim before Slots<S>.applied_unless_left(replica) { replica == handle.number }
  claim before Slots<S>.is_frozen(replica) { replica == handle.number }
  claim before Slots<S>.has_left(replica) { is_own_unless_full(handle, replica) }
  claim before Slots<S>.thaw(replica) { replica == handle.number }
  claim before Slots<S>.install(replica, _) { replica == handle.number }
  claim before Slots<S>.position(replica, _) { is_own_unless_full(handle, replica) }
  claim before Slots<S>.replay(replica, _) { is_own_unless_full(handle, replica) }
  claim before Slots<S>.help(replica) { is_own_unless_full(handle, replica) }
  claim before Slots<S>.leave(replica) { is_own_unless_full(handle, replica) }
  claim before Slots<S>.vacate(replica, _) { is_own_unless_full(handle, replica) }
  claim never uses Slots.answer_if_current
  claim never uses Slots.answer_unless_behind
  claim never uses Slots.mark_current

  // A list that's longer than the log doesn't return until it's retired. No other write retires.
  spec size = if writes is :list(list) { list.size } else { 1 }
  claim if succeeds and size > 1 {
    last SharedLog<S>.capacity returned capacity
      and (size <= capacity or last SharedLog<S>.retire returned none)
  }

  claim before SharedLog<S>.retire(_) {
    last SharedLog<S>.capacity returned capacity and size > capacity
  }

  // A laggard is only helped along if it's still where the log found it. Otherwise a writer
  // only fetches for its own replica, on the way to its own write, for the spare, to get a copy, or
  // for a replica that has left, up to that one's last write.
  claim before SharedLog<S>.fetch(replica, applied, end) {
    was_found<S>(Laggard { replica, reported: applied, tail: end, keeps_copy: true })
      or was_found<S>(Laggard { replica, reported: applied, tail: end, keeps_copy: false })
      or (last SharedLog<S>.append returned :added(batch)
        and replica == handle.number
        and end == batch.start)
      or (replica == spare_number and Slots<S>.applied_unless_left(handle.number) returned none)
      or SharedLog<S>.close(replica) returned some(end)
  }

  match writes {
    :one(write) => :one(handle.write(write))
    :list(list) => :list(handle.write_all(list))
  }
}

pub fn any_read<S: Structure>(handle: Replica<S>, query: S.Query) -> S.Answer {
  spec own = handle.number

  // It returns the answer to the caller's query.
  claim before Slots<S>.answer_if_current(_, asked) { identical(asked, query) }
  claim before Slots<S>.answer_unless_behind(_, _, asked) { identical(asked, query) }
  claim fails
    or (last Slots<S>.answer_if_current returned :answered(answer) and identical(answer, result))
    or (last Slots<S>.answer_unless_behind returned :answered(answer) and identical(answer, result))

  // It only goes to the log if its replica is behind or has no copy, or a writer was stopped. It
  // catches up to its notice as it first found it, or after a stop to the log's tail, and no
  // further.
  claim Notices<S>.consult.calls.size <= 1
  claim before Notices<S>.consult(_) { Slots<S>.answer_if_current returned :unsure(_) }
  claim before SharedLog<S>.fetch(replica, applied, end) {
    (replica == spare_number and lacks_own_copy<S>())
      or (replica == own and applied < end and is_advised<S>(end))
  }

  // If its replica has a copy of its own, it stays away from the spare. It never changes the log
  // either, except that one for slow reads reports that it has moved.
  claim never uses SharedLog except [SharedLog.fetch, SharedLog.tail, SharedLog.report]
  claim before SharedLog<S>.tail() {
    last Notices<S>.consult returned advice and (advice.stops is not none or lacks_own_copy<S>())
  }

  claim before SharedLog<S>.report(replica, _) {
    (replica == spare_number and lacks_own_copy<S>())
      or (replica == own
        and handle.has_slow_reads
        and (Slots<S>.replay called or lacks_own_copy<S>()))
  }

  claim before Spare<S>.applied() { lacks_own_copy<S>() }
  claim before Spare<S>.replay(_) { lacks_own_copy<S>() }
  claim before Spare<S>.snapshot() { lacks_own_copy<S>() }
  claim before Spare<S>.thaw() { lacks_own_copy<S>() }

  // It takes no other replica's lock, so it can't hold up another group's reads, or wait for one.
  claim before Slots<S>.is_frozen(replica) { replica == own }
  claim before Slots<S>.install(replica, _) { replica == own }
  claim before Slots<S>.thaw(replica) { replica == own }
  claim before Slots<S>.replay(replica, _) { replica == own }
  claim never uses Slots.alert
  claim never uses Notices except [Notices.consult, Notices.make_up_for]
  claim before Slots<S>.applied(replica) { replica == own }
  claim never uses Slots.position
  claim never uses Slots.help
  claim never uses Slots.has_left
  claim never uses Slots.leave
  claim never uses Slots.vacate

  // If its first step is refused, it takes no other. It fails just when a step is refused.
  claim before Slots<S>.is_frozen(_) { Slots<S>.answer_if_current returned :unsure(_) }
  claim fails
    == (Slots<S>.answer_if_current failed _
      or Slots<S>.answer_unless_behind failed _
      or Slots<S>.install failed _)

  handle.read(query)
}

pub fn any_leave<S: Structure>(handle: Replica<S>) -> Bool {
  spec own = handle.number

  // Whatever it returns, its replica has left. It's true only if this call's one step did that.
  claim has_left<S>(own) or SharedLog<S>.add_leaver(own) returned false
  claim result == (Slots<S>.leave(own) returned true)
  claim Slots<S>.leave.calls.size <= 1

  // It gives the place back, unless that has been done, or a writer is still due an outcome.
  claim SharedLog<S>.remove_replica(own) returned _
    or SharedLog<S>.add_leaver(own) returned false
    or SharedLog<S>.close(own) returned none
    or Slots<S>.vacate(own) returned :owes_outcome

  // It takes no other replica's lock, and stays away from the spare.
  claim never uses Spare
  claim never uses Notices
  claim never uses Slots except [Slots.leave, Slots.vacate, Slots.replay]
  claim before Slots<S>.leave(replica) { replica == own }
  claim before Slots<S>.vacate(replica, _) { replica == own }
  claim before Slots<S>.replay(replica, _) { replica == own }

  handle.leave()
}

spec fn is_home<S: Structure>(handle: Replica<S>) -> Bool {
  last Identity<S>.key returned key and key == handle.key
}

spec fn is_no_stray<S: Structure>(handle: Replica<S>) -> Bool {
  is_home(handle) or SharedLog<S>.add_replica returned some(_)
}

spec fn was_added<S: Structure>(replica: Int) -> Bool {
  last SharedLog<S>.add_replica returned some((number, _)) and number == replica
}

spec fn is_own_unless_full<S: Structure>(handle: Replica<S>, replica: Int) -> Bool {
  replica == handle.number or is_laggard<S>(replica)
}

spec fn was_let_in<S: Structure>(handle: Replica<S>) -> Bool {
  Slots<S>.applied_unless_left(handle.number) returned _
}

spec fn has_left<S: Structure>(replica: Int) -> Bool {
  Slots<S>.leave(replica) returned _
    or Slots<S>.has_left(replica) returned true
    or Slots<S>.replay_and_collect(replica) returned (_, true)
}

spec fn has_chore<S: Structure>(replica: Int) -> Bool {
  last SharedLog<S>.chore_for(asked) returned some(_) and asked == replica
}

spec fn is_callers<S: Structure>(handle: Replica<S>, replica: Int) -> Bool {
  was_added<S>(replica) or (replica == handle.number and is_home(handle))
}

spec fn lacks_own_copy<S: Structure>() -> Bool {
  Slots<S>.answer_if_current returned :unsure(none)
    or Slots<S>.answer_unless_behind returned :unsure(none)
    or Slots<S>.is_frozen returned true
}

spec fn was_at<S: Structure>(replica: Int, applied: Size) -> Bool {
  had_copy_at<S>(replica, applied)
    or (replica == spare_number and Spare<S>.applied returned applied)
}

spec fn had_copy_at<S: Structure>(replica: Int, applied: Size) -> Bool {
  Slots<S>.applied(replica) returned some(applied)
    or Slots<S>.applied_unless_left(replica) returned some(applied)
    or Slots<S>.install(replica) returned some(applied)
    or Slots<S>.vacate(replica) returned :behind(applied)
    or Slots<S>.answer_if_current(replica) returned :unsure(some(applied))
    or Slots<S>.answer_unless_behind(replica) returned :unsure(some(applied))
}

spec fn has_reached<S: Structure>(replica: Int, position: Int) -> Bool {
  (last SharedLog<S>.append(_, applied) returned _ and position <= applied)
    or any Slots<S>.applied(asked) returned some(applied) {
      asked == replica and position <= applied
    }
}

spec fn is_laggard<S: Structure>(replica: Int) -> Bool {
  replica != spare_number
    and ((last SharedLog<S>.append returned :full(laggard) and laggard.replica == replica)
      or (last SharedLog<S>.retire returned some(laggard) and laggard.replica == replica))
}

spec fn was_found<S: Structure>(laggard: Laggard) -> Bool {
  (last SharedLog<S>.append returned :full(found) and found == laggard)
    or (last SharedLog<S>.retire returned some(found) and found == laggard)
}

spec fn is_logged<S: Structure>(end: Int) -> Bool {
  (last SharedLog<S>.append returned :full(laggard) and laggard.tail == end)
    or (last SharedLog<S>.retire returned some(laggard) and laggard.tail == end)
    or is_advised<S>(end)
    or (last SharedLog<S>.append returned :added(batch) and batch.start == end)
    or SharedLog<S>.close returned some(end)
    or SharedLog<S>.tail returned end
}

spec fn is_advised<S: Structure>(needed: Int) -> Bool {
  last Notices<S>.consult returned advice
    and if advice.stops is none {
      advice.needed == needed
    } else {
      SharedLog<S>.tail returned needed
    }
}
