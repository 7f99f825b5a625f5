// One copy of the structure, and how far through the log it is. There are no locks here: each
// method is one step that a thread takes while it holds its replica's lock.

import tasks
import ./log { Batch }
import ./past { Past, after_writes, are_outcomes_of }
import ./requests { has_ended }
import ./structure { Structure }

// One call's writes, or their outcomes. A single write has its own case, so that it needs no list.
pub type OneOrList<T: Copy + Owned> = one(T) | list(List<T>)

// One call's writes, with the replica and the request that made them. A list is one entry, so no
// step can split it. It's frozen so that fetching it costs the same however large it is, since that
// happens under the log's lock.
pub data Entry<Write: Copy + Owned> {
  writes: Frozen<OneOrList<Write>>,
  origin: Int,
  writer: tasks.UnitId,
}

pub fn Entry.new(take writes: OneOrList<Write>, origin: Int) -> Entry<Write> {
  Entry { writes: Frozen.of(writes), origin, writer: tasks.current_unit() }
}

// The origin of a blank, whose outcome no replica keeps.
pub const nobody = -1

// An entry that only takes up room in the log.
pub fn Entry.blank() -> Entry<Write> { Entry.new(:list([]), origin: nobody) }

data Uncollected<Outcome: Copy + Owned> { outcome: OneOrList<Outcome>, writer: tasks.UnitId }

pub type Snapshot<S: Structure> {
  structure: Frozen<Box<S>>,
  pub readonly applied: Size,
  pub readonly past: ProofOnly<Past<S>>,
}
  claim @past.entries.size == @applied
  claim identical(some(@structure.value.value), @past.state())

pub type Replayer<S: Structure> {
  // The structure is in one of these two. Taking a snapshot copies nothing, and leaves it frozen
  // until a write has to change it. `Frozen.edit_value` won't do instead, since in a server's
  // request that may copy it for every write.
  //
  // It's boxed since it may be a large array. Otherwise every place would have room for one, in use
  // or not, and moving it would copy it.
  own: Box<S>? = none,
  frozen: Frozen<Box<S>>? = none,

  pub readonly applied: Size = 0,

  // The outcomes of this replica's own writes, by position, until their writers collect them.
  outcomes: Map<Size, Uncollected<S.Outcome>> = Map(),

  pub readonly past: ProofOnly<Past<S>>,

  // The positions whose outcomes were dropped because their writers had been stopped.
  pub readonly abandoned: ProofOnly<List<Size>> = proof_only([]),
}
  claim @past.entries.size == @applied and (@own is none) != (@frozen is none)

  // The copy is just what a plain structure would be after the same writes.
  claim identical((@own else @frozen?.value)?.value, @past.state())

  claim every position, waiting in @outcomes {
    position < @applied
      and @past.is_outcome(position, waiting.outcome)
      and waiting.writer == @past.entries[position].writer
  }

  // Sharing, thawing and collecting an outcome change nothing that a read could see.
  claim every pub method except [replay, replay_own] { identical(@past, old @past) }

  // Once the structure is its own, only a snapshot can share it again.
  claim every pub method except [snapshot] { @frozen is none or old @frozen is not none }

  // An outcome stays until it's collected or abandoned, which only these methods may do.
  claim every pub method except [collect, owes_outcome, forget_stopped_writers] {
    @abandoned == old @abandoned and every position, _ in old @outcomes { @has_outcome(position) }
  }

pub spec fn Replayer.has_outcome(self, position: Int) -> Bool { @outcomes.has(position) }
pub spec fn Replayer.has_outcomes(self) -> Bool { @outcomes.size > 0 }

// Whether an outcome that it had before is still here, or else was abandoned.
pub spec fn Replayer.has_kept(self, before: Replayer<S>, position: Int) -> Bool {
  if before.abandoned.has(position) { return @abandoned.has(position) }
  not before.has_outcome(position) or @has_outcome(position) or @abandoned.has(position)
}

pub fn Replayer.new(take structure: S) -> Replayer<S> {
  claim result.applied == 0 and identical(result.past.initial, structure)

  past: ProofOnly<Past<S>> = proof_only(Past { initial: structure, entries: [] })
  Replayer { own: Box.of(structure), past }
}

pub fn Replayer.from_snapshot(take snapshot: Snapshot<S>) -> Replayer<S> {
  claim identical(result.past, snapshot.past)

  Replayer { frozen: snapshot.structure, applied: snapshot.applied, past: snapshot.past }
}

pub fn Replayer.answer(self, query: S.Query) -> S.Answer {
  claim @past.is_answer(query, result)

  if @own is some(own) { return own.value.answer(query) }
  frozen = @frozen else no_structure()
  frozen.read(boxed => boxed.value.answer(query))
}

// Applies the batch's entries in order. Several threads may have fetched the same ones, so it skips
// those that are applied already.
pub fn Replayer.replay(edit self, replica: Size, batch: Batch<Entry<S.Write>>) {
  require batch.start <= @applied
  claim @applied == max(old @applied, batch.start + batch.entries.size)

  // It applies the entries that it lacks, once each and in order, and no others.
  spec lacking = batch.entries[min(old @applied - batch.start, batch.entries.size)..]
  claim identical(@past, (old @past).then(lacking))
  claim every position in old @applied..@applied {
    @has_outcome(position) == (@past.entries[position].origin == replica)
  }

  @replay_first(batch.entries.size, replica, batch)
}

// Replays a batch whose last entry is the caller's own, and hasn't been applied yet. That one's
// outcome is returned and not stored, which is quicker.
pub fn Replayer.replay_own(
  edit self,
  replica: Size,
  batch: Batch<Entry<S.Write>>,
) -> OneOrList<S.Outcome> {
  require batch.start <= @applied < batch.end()
  claim identical(@past, (old @past).then(batch.entries[old @applied - batch.start..]))
  claim @past.is_outcome(@applied - 1, result)
  claim every position in old @applied..@applied - 1 {
    @has_outcome(position) == (@past.entries[position].origin == replica)
  }

  last = batch.entries.size - 1
  @replay_first(last, replica, batch)
  @apply(batch.entries[last], is_own: true)
}

fn Replayer.replay_first(edit self, count: Size, replica: Size, batch: Batch<Entry<S.Write>>) {
  spec lacking = batch.entries[min(old @applied - batch.start, count)..count]

  require batch.start <= @applied, count <= batch.entries.size
  claim @applied == max(old @applied, batch.start + count)
  claim identical(@past, (old @past).then(lacking))
  claim @abandoned == old @abandoned and (@frozen is none or old @frozen is not none)
  claim every position, _ in old @outcomes { @has_outcome(position) }
  claim every position in old @applied..@applied {
    @has_outcome(position) == (@past.entries[position].origin == replica)
  }

  while @applied < batch.start + count {
    invariant old @applied <= @applied <= max(old @applied, batch.start + count)
    invariant every position in old @applied..@applied {
      batch.entries.get(position - batch.start) is some(entry)
        and @has_outcome(position) == (entry.origin == replica)
    }

    entry = batch.entries[@applied - batch.start]
    is_own = entry.origin == replica
    outcome = @apply(entry, is_own)
    if is_own {
      @outcomes[@applied - 1] = Uncollected { outcome, writer: entry.writer }
    }
  }
}

// This is inline to keep a single write quick.
inline fn Replayer.apply(edit self, entry: Entry<S.Write>, is_own: Bool) -> OneOrList<S.Outcome> {
  claim @applied == old @applied + 1 and identical(@past, (old @past).then([entry]))
  claim if is_own { @past.is_outcome(old @applied, result) }
  claim identical(@outcomes, old @outcomes) and @abandoned == old @abandoned and @frozen is none

  @thaw()
  edit own = @own else no_structure()
  edit structure = own.value
  outcome: OneOrList<S.Outcome> = match entry.writes.value {
    :one(write) => :one(structure.apply(write))
    :list(writes) => :list(apply_list(edit structure, writes, keeps_outcomes: is_own))
  }

  @applied += 1
  @past = proof_only(@past.then([entry]))
  outcome
}

// Only the writer's own replica needs the outcomes, and all of them together may be large.
fn apply_list<S: Structure>(
  edit structure: S,
  writes: [S.Write],
  keeps_outcomes: Bool,
) -> List<S.Outcome> {
  claim identical(some(structure), after_writes(old structure, writes))
  claim if keeps_outcomes { are_outcomes_of(old structure, writes, result) }

  var outcomes = List<S.Outcome>()
  for at, write in writes {
    invariant identical(some(structure), after_writes(old structure, writes[..at]))

    // Each outcome so far is what its write would have returned by itself.
    invariant if keeps_outcomes { are_outcomes_of(old structure, writes[..at], outcomes) }

    outcome = structure.apply(write)
    if keeps_outcomes { outcomes.push(outcome) }
  }

  outcomes
}

pub fn Replayer.is_frozen(self) -> Bool { @frozen is not none }

// This copies the structure only if a snapshot still shares it.
pub fn Replayer.thaw(edit self) {
  if @frozen.take() is some(frozen) { @own = frozen.into_owned() }
}

// Returns the outcome of one of this replica's own writes, once.
pub fn Replayer.collect(edit self, position: Size) -> OneOrList<S.Outcome>? {
  claim (result is not none) == (old self).has_outcome(position) and not @has_outcome(position)
  claim if result is some(outcome) { @past.is_outcome(position, outcome) }
  claim every other: Size { other == position or @has_kept(old self, other) }
  claim @abandons_only_stopped(old self)

  found = try @outcomes.swap_remove(position)
  @forget_stopped_writers()
  found.outcome
}

// Whether a writer may still come for an outcome that's here.
pub fn Replayer.owes_outcome(edit self) -> Bool {
  claim result == (@outcomes.size > 0)
  claim every position: Size { @has_kept(old self, position) }
  claim @abandons_only_stopped(old self)

  @forget_stopped_writers()
  not @outcomes.is_empty()
}

// A request that was stopped partway through a write will never come for its outcome.
pub fn Replayer.forget_stopped_writers(edit self) {
  claim identical(@past, old @past) and @abandons_only_stopped(old self)
  claim every position: Size { @has_kept(old self, position) }

  // Without this, the proof of `collect` takes a long search in every program that uses it.
  claim every position, _ in @outcomes { (old self).has_outcome(position) }

  if @outcomes.is_empty() { return }

  var stopped = List<Size>()
  for position, waiting in @outcomes {
    if has_ended(waiting.writer) { stopped.push(position) }
  }

  @outcomes.retain((position, _) => not stopped.has(position))
  @abandoned = proof_only(@abandoned + stopped)
}

spec fn Replayer.abandons_only_stopped(self, before: Replayer<S>) -> Bool {
  every position in @abandoned {
    before.abandoned.has(position) or @is_writer_stopped(position)
  }
}

spec fn Replayer.is_writer_stopped(self, position: Int) -> Bool {
  @past.entries.get(position) is some(entry) and has_ended(entry.writer) returned true
}

// Shares the structure without copying it. A replica starts from a snapshot of the spare, and a
// slot that's vacated hands its copy over as one, to be freed once its lock is released.
pub fn Replayer.snapshot(edit self) -> Snapshot<S> {
  claim identical(result.past, @past)

  if @own.take() is some(structure) { @frozen = Frozen.of(structure) }
  Snapshot { structure: @frozen else no_structure(), applied: @applied, past: @past }
}

fn no_structure() -> never { panic("a replica's structure is neither its own nor frozen") }
