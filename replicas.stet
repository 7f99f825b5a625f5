// Makes an ordinary data structure shareable, by keeping a copy of it for each group of threads.
// All the copies are updated from one bounded log of writes.
//
//     with replicas.Shared = replicas.new(Routes {}) {
//       cores.each(cores.count(), _ => {
//         routes = replicas.join<Routes>()
//         _ = routes.write(:add("/tea", "shop"))
//         page = routes.read("/tea")
//       })
//     }

pub module

import ./locks { LockedLog, SharedLog, Slot, Slots }
import ./log { Batch, Notice }
import ./replayer { Entry }
import ./structure

pub type Capacity = log.Capacity

// What a structure has to provide: `apply` for its writes, and `answer` for its queries.
pub trait Structure = structure.Structure

// Provide this with the result of `new`, around the call that starts the threads.
pub port Shared<S: Structure> {}

pub type State<S: Structure> { pub log: LockedLog<S>, pub slots: List<Slot<S>> }

pub State<S> is Shared<S> {
  with SharedLog = edit @log
  with Slots = edit @slots
}

// Returns a provider for `Shared`, in which every replica starts from `initial`.
// - `log_size` is how many writes a replica can fall behind.
// - `max_replicas` is how many can join. Past 128, two of them may have to share a lock.
pub fn new<S: Structure>(
  take initial: S,
  log_size: Capacity = 1024,
  max_replicas: Capacity = 128,
) -> State<S> {
  var slots = List.filled_by(max_replicas, _ => Slot<S>.empty())
  slots[0] = Slot.holding(initial)
  State { log: LockedLog.new(log_size, max_replicas), slots }
}

// Refers to one replica. It's only a number, so give a copy to each thread of the group, and use it
// only inside the `with` block that it joined.
pub type Replica<S: Structure> { number: Size }

pub data TooManyReplicas {}

TooManyReplicas is Shown {
  fn text(self) -> LogLine {
    "no more replicas can join: pass a larger max_replicas to replicas.new"
  }
}

pub data LogFull {}

// Adds a replica, from any thread and at any time. The first one gets the initial structure, and
// each later one starts as a copy of the first.
pub fn join<S: Structure>() -> Replica<S> fails TooManyReplicas uses SharedLog, Slots {
  number = SharedLog<S>.add_replica() else fail TooManyReplicas {}

  // The log is already keeping entries for this replica, so none after the snapshot can be lost.
  if number > 0 { Slots<S>.install(number, Slots<S>.snapshot(0)) }
  catch_up<S>(number, Slots<S>.applied(number))
  Replica { number }
}

// Answers a query from a state that has every write that finished before this call began.
pub fn Replica.read(self, query: S.Query) -> S.Answer uses SharedLog, Slots {
  match Slots<S>.answer_unless_behind(@number, query) {
    :answered(answer) => answer
    :behind(applied) => {
      // Once is enough. A write that this misses hadn't finished when the read began.
      catch_up<S>(@number, applied)
      Slots<S>.answer(@number, query)
    }
  }
}

// Puts a write in the log, applies it to this replica, and returns its outcome.
pub fn Replica.write(self, take write: S.Write) -> S.Outcome fails LogFull uses SharedLog, Slots {
  entry = Entry { write: Frozen.of(write), origin: @number }
  :added(notice) = SharedLog<S>.append(entry) else fail LogFull {}
  batch = publish_and_fetch<S>(notice, @number)
  Slots<S>.replay_and_collect(@number, batch, notice.end - 1) else panic("a write lost its outcome")
}

fn catch_up<S: Structure>(replica: Size, applied: Size) {
  Slots<S>.replay(replica, SharedLog<S>.fetch(replica, applied, publish: 0))
}

// No replica can replay an entry until all of them know that they're behind. So once any read has
// seen a write, no later read can miss it, and an up-to-date replica never has to ask the log.
fn publish_and_fetch<S: Structure>(notice: Notice, replica: Size) -> Batch<Entry<S.Write>> {
  for other in notice.replicas { Slots<S>.notify(other, notice.end) }
  SharedLog<S>.fetch(replica, Slots<S>.applied(replica), publish: notice.end)
}
