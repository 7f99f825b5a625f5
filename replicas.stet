// Makes an ordinary data structure shareable, by keeping a copy of it for each group of threads.
// All the copies are updated from one bounded log of writes.
//
//     with replicas.Shared = replicas.new(Routes {}) {
//       cores.each(cores.count(), _ => {
//         routes = replicas.join<Routes>()
//         _ = routes.write(:add("/tea", "shop"))
//         page = routes.read("/tea")
//       })
//     }

pub module

import tasks
import ./locks { LockedLog, SharedLog, Slot, Slots }
import ./log { Batch, Laggard, Notice }
import ./replayer { Entry }
import ./structure

pub type Capacity = log.Capacity

// What a structure has to provide: `apply` for its writes, and `answer` for its queries.
pub trait Structure = structure.Structure

// Provide this with the result of `new`, around the call that starts the threads.
pub port Shared<S: Structure> {}

pub type State<S: Structure> { pub log: LockedLog<S>, pub slots: List<Slot<S>> }

pub State<S> is Shared<S> {
  with SharedLog = edit @log
  with Slots = edit @slots
}

// Returns a provider for `Shared`, in which every replica starts from `initial`.
// - `log_size` is how many writes a replica can fall behind.
// - `max_replicas` is how many can join. Past 128, two of them may have to share a lock.
pub fn new<S: Structure>(
  take initial: S,
  log_size: Capacity = 1024,
  max_replicas: Capacity = 128,
) -> State<S> {
  var slots = List.filled_by(max_replicas, _ => Slot<S>.empty())
  slots[0] = Slot.holding(initial)
  State { log: LockedLog.new(log_size, max_replicas), slots }
}

// Refers to one replica. It's only a number, so give a copy to each thread of the group, and use it
// only inside the `with` block that it joined.
pub type Replica<S: Structure> { number: Size }

pub data TooManyReplicas {}

TooManyReplicas is Shown {
  fn text(self) -> LogLine {
    "no more replicas can join: pass a larger max_replicas to replicas.new"
  }
}

// Adds a replica, from any thread and at any time. The first one gets the initial structure, and
// each later one starts as a copy of the first.
pub fn join<S: Structure>() -> Replica<S> fails TooManyReplicas uses SharedLog, Slots {
  number = SharedLog<S>.add_replica() else fail TooManyReplicas {}
  fill_slot<S>(number)
  catch_up<S>(number, Slots<S>.applied(number))
  Replica { number }
}

// Answers a query from a state that has every write that finished before this call began.
pub fn Replica.read(self, query: S.Query) -> S.Answer uses SharedLog, Slots {
  match Slots<S>.answer_unless_behind(@number, query) {
    :answered(answer) => return answer
    :behind(applied) => catch_up<S>(@number, applied)
    :stalled => Slots<S>.replay(@number, publish_and_fetch<S>(SharedLog<S>.notice(), @number))
  }

  // The replica may be behind again, but only by writes that hadn't finished when the read began.
  Slots<S>.answer(@number, query)
}

// Puts a write in the log, applies it to this replica, and returns its outcome. If the log is full,
// this thread first catches up the replicas that are holding it up, furthest behind first.
pub fn Replica.write(self, take write: S.Write) -> S.Outcome uses SharedLog, Slots, tasks {
  entry = Entry.new(write, origin: @number)
  loop {
    match SharedLog<S>.append(entry) {
      :added(notice) =>
        return finish_write<S>(@number, notice) else panic("a write lost its outcome")
      :full(laggard, notice) => help<S>(laggard, notice)
    }
  }
}

fn finish_write<S: Structure>(replica: Size, notice: Notice) -> S.Outcome? {
  Slots<S>.replay_and_collect(replica, publish_and_fetch<S>(notice, replica), notice.end - 1)
}

// Does whatever the laggard's own threads or other writers have left undone, and so never has to
// wait for them to come back.
fn help<S: Structure>(laggard: Laggard, notice: Notice) {
  replica = laggard.replica
  fill_slot<S>(replica)

  // If it has moved since it last reported, another replica may be further behind.
  if Slots<S>.applied(replica) == laggard.reported {
    Slots<S>.replay(replica, publish_and_fetch<S>(notice, replica))
  }

  SharedLog<S>.report(replica, Slots<S>.applied(replica))
}

// The log is already keeping entries for the replica, so none after the snapshot can be lost.
fn fill_slot<S: Structure>(replica: Size) {
  if Slots<S>.is_empty(replica) { Slots<S>.install(replica, Slots<S>.snapshot(0)) }
}

fn catch_up<S: Structure>(replica: Size, applied: Size) {
  Slots<S>.replay(replica, SharedLog<S>.fetch(replica, applied, publish: 0))
}

// No replica can replay an entry until all of them know that they're behind. So once any read has
// seen a write, no later read can miss it, and an up-to-date replica never has to ask the log.
fn publish_and_fetch<S: Structure>(notice: Notice, replica: Size) -> Batch<Entry<S.Write>> {
  for other in notice.replicas { Slots<S>.notify(other, notice.end) }
  SharedLog<S>.fetch(replica, Slots<S>.applied(replica), publish: notice.end)
}
