// Makes an ordinary data structure shareable, by keeping a copy of it for each group of threads.
// All the copies are updated from one bounded log of writes.
//
//     with replicas.Shared = replicas.new(Routes.new()) {
//       cores.each(cores.count(), _ => {
//         routes = replicas.join<Routes>()
//         _ = routes.write(:set("/tea", 7))
//         page = routes.read("/tea")
//         _ = routes.leave()
//       })
//     }

pub module

// This file has what a caller uses, and these have the steps behind it.
part steps/joining, steps/reading, steps/writing, steps/leaving
part steps/copying, steps/helping, steps/entry_points

import tasks
import ./identity { Badge, Identity }
import ./log { Batch, Laggard, spare_number }
import ./notices { Notice, Notices, nothing_appended }
import ./replayer { Entry, OneOrList, Snapshot }
import ./roster { Members }
import ./shared_log { LockedLog, SharedLog }
import ./slots { Slot, Slots }
import ./spare { LockedSpare, Spare }
import ./structure

pub type Capacity = log.Capacity

// What a structure has to provide: `apply` for its writes, and `answer` for its queries.
pub trait Structure = structure.Structure

// Provide this with the result of `new`, around the call that starts the threads.
pub port Shared<S: Structure> {}

// It's unique because a copy would pass for the original with any Replica. Stet only lets a `with`
// use fields that are `pub`. Leave them alone, since the proofs start from what `new` returns.
pub unique type State<S: Structure> {
  pub badge: Badge<S>,
  pub log: LockedLog<S>,
  pub spare: LockedSpare<S>,
  pub slots: List<Slot<S>>,
  pub notices: List<Notice<S>>,
}

pub State<S> is Shared<S> {
  with Identity = @badge
  with SharedLog = edit @log
  with Spare = edit @spare
  with Slots = edit @slots
  with Notices = edit @notices
}

// Returns a provider for `Shared`, in which every replica starts from `initial`.
// - `log_size` is how many writes a replica can fall behind.
// - `max_replicas` is how many there can be at once. Past 128, two of them may have to share a
//   lock.
// - `idle_writes` is how many writes an unused replica is helped through before its copy is freed.
//   That saves memory, but its next call has to wait for a new one. By default none is freed.
// - `batch_size` is the most writes that a call fetches and replays in one step.
//
// A list from `write_all` counts as its writes would, up to one whole log, but is never split.
pub fn new<S: Structure>(
  take initial: S,
  log_size: Capacity = 1024,
  max_replicas: Capacity = 128,
  idle_writes: Capacity? = none,
  batch_size: Capacity = 1024,
) -> State<S> uses tasks {
  slots = List.filled_by(max_replicas, _ => Slot<S>.empty(patience: idle_writes))
  notices = List.filled_by(max_replicas, _ => Notice<S>.new())
  locked_log = LockedLog<S>.new(log_size, max_replicas, batch_size)
  State { badge: Badge.new(), log: locked_log, spare: LockedSpare.new(initial), slots, notices }
}

// Refers to one replica. It's tiny, so give a copy to each thread of the group. A call panics
// unless the nearest `with` for its type is the one that it joined.
pub type Replica<S: Structure> {
  internal readonly key: tasks.Notify,
  internal readonly number: Size,
  internal readonly has_slow_reads: Bool = false,
}

Replica is Equal

pub data TooManyReplicas {}

TooManyReplicas is Shown {
  fn text(self) -> LogLine {
    "no more replicas can join: pass a larger max_replicas to replicas.new"
  }
}

// A read, a write or a list of writes that fails with this has done nothing.
pub data HasLeft {}

HasLeft is Shown {
  fn text(self) -> LogLine { "this replica has left" }
}

// Adds a replica, from any thread and at any time. That takes as long as copying the structure
// does. If it's `temporary`, it leaves by itself some time after the caller's request or isolated
// call has ended, and at the latest by the next join, or when a writer would have to help it.
//
// Pass `slow_reads` if its queries may be slow. Calls on other replicas then never wait for one,
// unless the log is full, and its own reads cost a little more.
pub fn join<S: Structure>(temporary: Bool = false, slow_reads: Bool = false) -> Replica<S>
    fails TooManyReplicas uses Identity, Notices, SharedLog, Slots, Spare {
  number = add_replica<S>(temporary, slow_reads)
  Replica { key: Identity<S>.key(), number, has_slow_reads: slow_reads }
}

// Answers a query from a state that has every write that finished before this call began, and every
// one that a stopped request had made.
pub fn Replica.read(self, query: S.Query) -> S.Answer fails HasLeft
    uses Identity, Notices, SharedLog, Slots, Spare {
  @refuse_if_stray()
  @answer(query)
}

// Puts a write in the log, applies it to this replica, and returns its outcome. If the log is full,
// this thread first catches up the replicas that are holding it up, furthest behind first.
pub fn Replica.write(self, take write: S.Write) -> S.Outcome fails HasLeft
    uses Identity, Notices, SharedLog, Slots, Spare, tasks {
  @refuse_if_stray()
  :one(outcome) = @submit(:one(write)) else panic("a write got a list of outcomes")
  outcome
}

// Makes the writes in order, with no other between them, and returns their outcomes. A read sees
// all of them or none. If the structure refuses one by its outcome, the others still happen. If
// there are more of them than the log holds, this applies them to every replica before it returns.
pub fn Replica.write_all(self, take writes: List<S.Write>) -> List<S.Outcome> fails HasLeft
    uses Identity, Notices, SharedLog, Slots, Spare, tasks {
  @refuse_if_stray()
  if writes.is_empty() {
    _ = Slots<S>.applied_unless_left(@number)
    return []
  }

  :list(outcomes) = @submit(:list(writes)) else panic("a list of writes got a single outcome")
  outcomes
}

// Removes this replica, from any thread, and returns false if it had left already. Its copy and its
// place come back once no call on it is running. This may wait for a query that's running on it.
pub fn Replica.leave(self) -> Bool uses Identity, SharedLog, Slots, tasks {
  @refuse_if_stray()
  remove_replica<S>(@number)
}

// Its number would pick another structure's replica. No lock is held yet, so this panic ends only
// the caller's request.
fn Replica.refuse_if_stray(self) {
  if Identity<S>.key() != @key {
    panic("a Replica was used under a `with` that it didn't join")
  }
}
