// One copy of the structure, and how far through the log it is. There are no locks here: each
// method is one step that a thread takes while it holds its replica's lock.

import tasks
import ./log { Batch }
import ./structure { Structure }

// A write, with the replica and the request that made it. It's frozen so that fetching it costs the
// same however large it is, since that happens under the log's lock.
pub data Entry<Write: Copy + Owned> { write: Frozen<Write>, origin: Size, writer: tasks.UnitId }

pub fn Entry.new(take write: Write, origin: Size) -> Entry<Write> {
  Entry { write: Frozen.of(write), origin, writer: tasks.current_unit() }
}

data Uncollected<Outcome: Copy + Owned> { outcome: Outcome, writer: tasks.UnitId }

pub type Replayer<S: Structure> {
  structure: S,
  pub readonly applied: Size = 0,

  // The outcomes of this replica's own writes, by position, until their writers collect them.
  outcomes: Map<Size, Uncollected<S.Outcome>> = Map(),
}

pub fn Replayer.new(take structure: S) -> Replayer<S> { Replayer { structure } }

pub fn Replayer.answer(self, query: S.Query) -> S.Answer { @structure.answer(query) }

// Applies the batch's entries in order. Several threads may have fetched the same ones, so it skips
// those that are applied already.
pub fn Replayer.replay(edit self, replica: Size, batch: Batch<Entry<S.Write>>) {
  require batch.start <= @applied
  claim @applied == max(old @applied, batch.start + batch.entries.size)

  while @applied < batch.end() {
    entry = batch.entries[@applied - batch.start]
    outcome = @structure.apply(entry.write)
    if entry.origin == replica {
      @outcomes[@applied] = Uncollected { outcome, writer: entry.writer }
    }

    @applied += 1
  }
}

// Returns the outcome of one of this replica's own writes, once.
pub fn Replayer.collect(edit self, position: Size) -> S.Outcome? {
  found = try @outcomes.swap_remove(position)

  // A request that was stopped partway through a write will never come for its outcome.
  if not @outcomes.is_empty() { @outcomes.retain((_, other) => not other.writer.has_ended()) }
  found.outcome
}

// A copy for a new replica to start from. The outcomes stay here, where their writers will look.
pub fn Replayer.snapshot(self) -> Replayer<S> {
  Replayer { structure: @structure, applied: @applied }
}
