// Puts each replica's copy behind a lock of its own. Each operation here is one atomic step.

import ./log { Batch, Laggard }
import ./replayer { Entry, OneOrList, Replayer, Snapshot }
import ./replicas { HasLeft }
import ./structure { Structure }
import ./usage { Usage }

// A replica that may be behind says how many entries it has applied, or none if it has no copy.
internal type Attempt<Answer> = answered(Answer) | unsure(Size?)

// Each operation's first argument is a replica's number, which picks the slot, and so the lock. A
// thread may get here after that replica has gone, and then finds no copy and changes nothing. Only
// an alert is for whichever replica has the place, as notices are.
internal port Slots<S: Structure> {
  // These only read, so a group's threads run them side by side.
  answer_if_current(replica: Int, query: S.Query) -> Attempt<S.Answer> fails HasLeft

  answer_unless_behind(replica: Int, needed: Size, query: S.Query) -> Attempt<S.Answer>
    fails HasLeft

  applied_unless_left(replica: Int) -> Size? fails HasLeft
  applied(replica: Int) -> Size?
  is_frozen(replica: Int) -> Bool
  has_left(replica: Int) -> Bool

  // Follows the advice of a notice that the replica has subscribed to, once it has caught up.
  mark_current(replica: Int, needed: Size, subscription: Size)
  alert(replica: Int, subscription: Size)

  thaw(replica: Int)

  // Returns how many entries the replica has applied, or none if the snapshot was too old to use.
  install(replica: Int, take snapshot: Snapshot<S>) -> Size? fails HasLeft

  // Returns a position that the replica will never go back past. If it has no copy, that's at least
  // `spare`, which is where the spare has been seen.
  position(replica: Int, spare: Size) -> Size

  replay(replica: Int, batch: Batch<Entry<S.Write>>)

  // Replays the batch for a replica that's still where the log found it, or frees its copy if
  // that's allowed.
  help(replica: Int, laggard: Laggard, notice_usage: Usage, batch: Batch<Entry<S.Write>>)

  // Returns the outcome of the batch's last entry, which is the caller's own write, and whether the
  // replica has left meanwhile.
  replay_and_collect(replica: Int, batch: Batch<Entry<S.Write>>) -> (OneOrList<S.Outcome>, Bool)

  // This is the moment at which a replica leaves. Returns false if it had left already.
  leave(replica: Int) -> Bool

  // Empties the slot of a replica that has left, unless a writer is still due an outcome from it.
  // - `vacated` has the copy, so that the caller frees it with no lock held.
  // - `behind` says where the replica is. It has to get to `last_write` to tell what it owes.
  vacate(replica: Int, last_write: Size) -> vacated(Snapshot<S>?) | behind(Size) | owes_outcome
}

// The place for one replica's copy at a time. It's empty until that replica joins, and again if it
// leaves, or stays idle for longer than the caller allows.
internal locked type Slot<S: Structure> {
  // The latest of this place's replicas to have left, and the latest to have vacated it too.
  // Numbers only rise, so any higher one is the replica that's here now.
  internal readonly last_left: Int = 0,
  internal readonly last_gone: Int = 0,

  internal readonly replayer: Replayer<S>?,

  // While it's empty, a new copy has to start here or later. The log may have dropped the earlier
  // entries, and the last copy may have shown them.
  earliest_start: Size = 0,

  usage: Usage = :unused,

  // How many writes it has been helped through since a helper last found that it had been used.
  // Once that reaches `patience`, the next help frees its copy.
  idle_writes: Size = 0,
  internal readonly patience: Size?,
  internal readonly first_patience: Size?,

  // Whether the replica is known to have every write in the log, with no need to look at its
  // notice.
  internal readonly is_current: Bool = false,

  // The latest subscription that a writer has alerted it to end.
  internal readonly alerted: Size = 0,

  // The positions whose outcomes its earlier copies dropped, as their writers had been stopped.
  abandoned: ProofOnly<List<Size>> = proof_only([]),

  // Slots are side by side in a list. This keeps them out of each other's cache lines.
  padding: [u8; 128] = [0; 128],
}
  // A replica never goes back, even from one copy to the next, and never forgets an alert.
  claim every method {
    @last_gone > old @last_gone or @floor() >= (old self).floor()
  }
  claim every method { @alerted >= old @alerted }

  // One with no limit to its patience keeps its copy until it has gone.
  claim every method except [vacate] {
    old @replayer is none or @replayer is not none or @patience is not none
  }

  // Only `leave` makes a replica leave.
  claim every method except [leave] { @last_left == old @last_left }

  claim every method { @first_patience == old @first_patience }
  claim (@patience is none) == (@first_patience is none)
  claim every method { (@patience is none) == (old @patience is none) }

// The fewest entries that a read here can see, now or later.
internal spec fn Slot.floor(self) -> Int { @replayer?.applied else @earliest_start }

internal spec fn Slot.has_abandoned(self, position: Int) -> Bool {
  @abandoned.has(position) or (@replayer is some(replayer) and replayer.abandoned.has(position))
}

// Whether the next replica would find it as good as new.
internal spec fn Slot.is_vacant(self) -> Bool {
  @last_left == @last_gone
    and @replayer is none
    and @earliest_start == @idle_writes == 0
    and @usage is :unused
    and @patience == @first_patience
    and not @is_current
}

internal fn Slot.empty(patience: Size?) -> Slot<S> {
  Slot { replayer: none, patience, first_patience: patience }
}

fn Slot.is_former(self, replica: Int) -> Bool { replica <= @last_left }
fn Slot.has_gone(self, replica: Int) -> Bool { replica <= @last_gone }

fn Slot.refuse_if_left(self, replica: Int) {
  if @is_former(replica) { fail HasLeft {} }
}

pub Slot<S> is Slots<S> {
  internal fn answer_if_current(self, replica: Int, query: S.Query) -> Attempt<S.Answer> {
    @refuse_if_left(replica)
    replayer = @replayer else return :unsure(none)
    if not @is_current { return :unsure(replayer.applied) }
    :answered(replayer.answer(query))
  }

  internal fn answer_unless_behind(
    self,
    replica: Int,
    needed: Size,
    query: S.Query,
  ) -> Attempt<S.Answer> {
    @refuse_if_left(replica)
    replayer = @replayer else return :unsure(none)
    if replayer.applied < needed { return :unsure(replayer.applied) }
    :answered(replayer.answer(query))
  }

  internal fn applied_unless_left(self, replica: Int) -> Size? {
    @refuse_if_left(replica)
    @replayer?.applied
  }

  internal fn applied(self, replica: Int) -> Size? {
    if @has_gone(replica) { none } else { @replayer?.applied }
  }

  internal fn is_frozen(self, replica: Int) -> Bool {
    not @has_gone(replica) and @replayer is some(replayer) and replayer.is_frozen()
  }

  internal fn has_left(self, replica: Int) -> Bool { @is_former(replica) }

  internal fn thaw(edit self, replica: Int) {
    if @has_gone(replica) { return }
    if edit @replayer is some(replayer) { replayer.thaw() }
  }

  // Since the advice was given, a writer may have ended the subscription or freed the copy.
  internal fn mark_current(edit self, replica: Int, needed: Size, subscription: Size) {
    if @has_gone(replica) or subscription <= @alerted { return }
    if @replayer is some(replayer) and needed <= replayer.applied { @is_current = true }
  }

  internal fn alert(edit self, _replica: Int, subscription: Size) {
    @is_current = false
    @alerted = max(@alerted, subscription)
  }

  // Another thread of the group may have got here first.
  internal fn install(edit self, replica: Int, take snapshot: Snapshot<S>) -> Size? fails HasLeft {
    claim fails == (replica <= old @last_left)
    claim if succeeds { result == @replayer?.applied }
    claim if succeeds and old @replayer is none and snapshot.applied >= old @earliest_start {
      @replayer is some(replayer) and identical(replayer.past, snapshot.past)
    } else {
      identical(self, old self)
    }

    @refuse_if_left(replica)
    if @replayer is none and snapshot.applied >= @earliest_start {
      @replayer = Replayer.from_snapshot(snapshot)
    }

    @replayer?.applied
  }

  internal fn position(edit self, replica: Int, spare: Size) -> Size {
    claim @has_gone(replica) or (result == @floor() and (@replayer is not none or result >= spare))

    if @has_gone(replica) { return spare }
    if @replayer is some(replayer) { return replayer.applied }
    @earliest_start = max(@earliest_start, spare)
    @earliest_start
  }

  internal fn replay(edit self, replica: Int, batch: Batch<Entry<S.Write>>) {
    if @has_gone(replica) { return }
    @usage.note()
    if edit @replayer is some(replayer) { replayer.replay(replica, batch) }
  }

  internal fn help(
    edit self,
    replica: Int,
    laggard: Laggard,
    notice_usage: Usage,
    batch: Batch<Entry<S.Write>>,
  ) {
    spec was_used = old @usage is :used or notice_usage is :used

    // The replica gets to the batch's end, unless it has moved, or has been idle for long enough.
    claim if @has_gone(replica) or old @replayer?.applied != laggard.reported {
      identical(self, old self)
    } else if @replayer is some(helped) {
      helped.applied >= batch.start + batch.entries.size
    } else {
      old @patience is some(limit) and (if was_used { 0 } else { old @idle_writes }) >= limit
    }

    if @has_gone(replica) { return }
    edit replayer = @replayer else return
    if replayer.applied != laggard.reported { return }
    if @usage.collect() is :used or notice_usage is :used { @idle_writes = 0 }
    has_run_out = @patience is some(patience) and @idle_writes >= patience
    if not has_run_out or laggard.keeps_copy or replayer.owes_outcome() {
      replayer.replay(replica, batch)
      @idle_writes += batch.entries.size
      return
    }

    @abandoned = proof_only(@abandoned + replayer.abandoned)
    @replayer = none
    @earliest_start = laggard.reported
    @idle_writes = 0

    // A replica that's used now and then soon keeps its copy, and so stops making new ones.
    @patience = @patience.map(writes => 2 * writes)
  }

  internal fn replay_and_collect(
    edit self,
    replica: Int,
    batch: Batch<Entry<S.Write>>,
  ) -> (OneOrList<S.Outcome>, Bool) {
    @usage.note()
    edit replayer = @replayer else panic("a replica lost a copy that it had to keep")
    if replayer.applied >= batch.end() {
      outcome = replayer.collect(batch.end() - 1) else panic("a write lost its outcome")
      return (outcome, @is_former(replica))
    }

    outcome = replayer.replay_own(replica, batch)
    replayer.forget_stopped_writers()
    (outcome, @is_former(replica))
  }

  internal fn leave(edit self, replica: Int) -> Bool {
    if @is_former(replica) { return false }
    @last_left = replica
    true
  }

  internal fn vacate(edit self, replica: Int, last_write: Size) -> Slots.vacate<S> {
    if @has_gone(replica) { return :vacated(none) }

    var last_copy: Snapshot<S>? = none
    if edit @replayer is some(replayer) {
      if replayer.applied < last_write { return :behind(replayer.applied) }
      if replayer.owes_outcome() { return :owes_outcome }
      @abandoned = proof_only(@abandoned + replayer.abandoned)
      last_copy = replayer.snapshot()
    }

    @last_gone = replica
    @replayer = none
    @earliest_start = 0
    @usage = :unused
    @idle_writes = 0
    @patience = @first_patience
    @is_current = false
    :vacated(last_copy)
  }
}
