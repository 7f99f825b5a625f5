// Proves that the real `join`, `read` and `write` only take a step once they've learned the facts
// that proved.stet requires for it. Nothing here is run. The rules hold whatever each step returns,
// and so whatever other threads do, and they hold of a call that's stopped partway.
//
// Nothing checks that a rule here matches the `proved require` there, so change them together.

import ./locks { SharedLog, Slots }
import ./notices { Notices }
import ./replicas { Replica }
import ./structure { Structure }

pub type Call<S: Structure> = join | read(S.Query) | write(S.Write)

// `handle` came from a join, so its replica is known to have joined.
pub fn any_call<S: Structure>(handle: Replica<S>, call: Call<S>) {
  spec own = handle.number

  claim before SharedLog<S>.append(entry, applied) {
    entry.origin == own and had_copy_at<S>(own, applied)
  }

  claim before SharedLog<S>.fetch(replica, applied, end) {
    had_copy_at<S>(replica, applied) and is_logged<S>(end)
  }

  claim before SharedLog<S>.report(replica, applied) {
    had_copy_at<S>(replica, applied) or Slots<S>.position(replica) returned applied
  }

  claim before Slots<S>.applied(replica) {
    replica == own or replica == 0 or is_laggard<S>(replica)
  }

  claim before Slots<S>.thaw(replica) { replica == 0 }
  claim before Slots<S>.snapshot(replica) {
    replica == 0 and SharedLog<S>.has_replica(own) returned true
  }

  claim before Slots<S>.install(replica, snapshot) {
    replica == own and last Slots<S>.snapshot returned taken and identical(taken, snapshot)
  }

  claim before Slots<S>.position(replica, first) {
    is_laggard<S>(replica) and had_copy_at<S>(0, first)
  }

  claim before Slots<S>.replay(replica, batch) {
    last SharedLog<S>.fetch(fetched_for, _, _) returned fetched
      and fetched_for == replica
      and identical(fetched, batch)
  }

  claim before Slots<S>.help(replica, reported, batch) {
    last SharedLog<S>.append returned :full(laggard)
      and last SharedLog<S>.fetch(fetched_for, _, end) returned fetched
      and laggard.replica == replica == fetched_for
      and laggard.reported == reported
      and laggard.tail == end
      and identical(fetched, batch)
  }

  claim before Slots<S>.replay_and_collect(replica, batch) {
    replica == own
      and not Slots<S>.replay_and_collect called
      and last SharedLog<S>.append returned :added(added, count)
      and identical(added, batch)
      and every other in 0..count {
        other == own or has_told<S>(other, batch.start + batch.entries.size)
      }
  }

  claim before Notices<S>.announce(replica, end) {
    (last SharedLog<S>.add_replica returned some((number, tail))
        and replica == number
        and end == tail)
      or (last SharedLog<S>.append returned :added(batch, count)
        and 0 <= replica < count
        and end == batch.start + batch.entries.size)
  }

  claim before Slots<S>.alert(replica, end) { Notices<S>.announce(replica, end) returned true }
  claim before Notices<S>.unsubscribe(replica, end) { Slots<S>.alert(replica, end) returned _ }

  claim before Slots<S>.answer_if_current(replica, _) { replica == own }
  claim before Notices<S>.consult(replica) { replica == own }
  claim before Slots<S>.mark_current(replica, needed) {
    replica == own
      and last Notices<S>.consult returned advice
      and advice.is_subscribed
      and advice.needed == needed
  }

  claim before Slots<S>.answer_unless_behind(replica, needed, _) {
    replica == own and last Notices<S>.consult returned advice and advice.needed == needed
  }

  match call {
    :join => _ = replicas.join<S>()
    :read(query) => _ = handle.read(query)
    :write(write) => _ = handle.write(write)
  }
}

spec fn had_copy_at<S: Structure>(replica: Int, applied: Size) -> Bool {
  Slots<S>.applied(replica) returned some(applied)
    or Slots<S>.install(replica) returned some(applied)
    or Slots<S>.answer_if_current(replica) returned :unsure(some(applied))
    or Slots<S>.answer_unless_behind(replica) returned :unsure(some(applied))
}

spec fn is_laggard<S: Structure>(replica: Int) -> Bool {
  last SharedLog<S>.append returned :full(laggard) and laggard.replica == replica
}

spec fn is_logged<S: Structure>(end: Int) -> Bool {
  (last SharedLog<S>.append returned :full(laggard) and laggard.tail == end)
    or (last Notices<S>.consult returned advice and advice.needed == end)
}

spec fn has_told<S: Structure>(replica: Int, end: Int) -> Bool {
  Notices<S>.announce(replica, end) returned false or Slots<S>.alert(replica, end) returned _
}
