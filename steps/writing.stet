// A write leaves a warning on every replica's notice, and alerts any that have subscribed. It then
// appends to the log, raises the notices as it takes its warnings back, and replays its own replica
// up to that entry. A list is one entry, so a replica applies all of it under one hold of its lock.

part of replicas

// Takes the steps of `write` and `write_all`. It's inline to keep a single write quick.
inline fn Replica.submit(self, take writes: OneOrList<S.Write>) -> OneOrList<S.Outcome> {
  count = if writes is :list(list) { list.size } else { 1 }
  entry = Entry.new(writes, origin: @number)
  var warned = Members {}

  // A list is one entry, with a blank before it for each of its other writes. Otherwise the log
  // could keep `log_size` whole lists, and a read might have to replay them all.
  blanks: Size = count - 1
  (applied, batch) = @append(entry, blanks, edit warned) catch HasLeft(refusal) {
    announce<S>(warned, entry.writer, nothing_appended)
    fail refusal
  }

  // Telling each replica now is what spares their reads from ever asking the log.
  announce<S>(warned, entry.writer, batch.end())
  catch_up<S>(@number, applied, batch.start)
  (outcome, has_left) = Slots<S>.replay_and_collect(@number, batch)
  if has_left {
    give_back_place<S>(@number)
  } else if @has_slow_reads {
    report_position<S>(@number)
  }

  if is_longer_than_log<S>(count) { retire<S>(batch.end(), helper: @number) }
  outcome
}

// Warns every replica, and gets an entry into the log. Returns where this replica was, and a batch
// that ends with the entry.
inline fn Replica.append(
  self,
  entry: Entry<S.Write>,
  blanks: Size,
  edit warned: Members,
) -> (Size, Batch<Entry<S.Write>>) {
  var blanks_left = blanks, applied = prepare_to_write<S>(@number)
  loop {
    invariant Slots<S>.applied_unless_left(@number) returned some(applied)
      or Slots<S>.install(@number) returned some(applied)
    invariant warned == old warned or SharedLog<S>.append returned :unwarned(warned)
    invariant every number in warned.numbers {
      (old warned).numbers.has(number) or has_warned<S>(number, entry.writer)
    }

    match SharedLog<S>.append(entry, applied, blanks_left, warned) {
      :added(batch) => return (applied, batch)
      :unwarned(members) => {
        for number in members.numbers {
          if not warned.numbers.has(number) { warn<S>(number, entry.writer) }
        }

        warned = members
        continue
      }
      :padded(left) => blanks_left = left
      :full(laggard) => help<S>(laggard, helper: @number)
      :outdated => {}
    }

    applied = prepare_to_write<S>(@number)
  }
}

// Returns where the replica is.
inline fn prepare_to_write<S: Structure>(replica: Size) -> Size {
  applied = Slots<S>.applied_unless_left(replica) else install_then_copy<S>(replica)
  prepare_to_replay<S>(replica)
  applied
}

// After this, the replica's reads consult its notice, and so will learn if the writer is stopped.
fn warn<S: Structure>(replica: Size, writer: tasks.UnitId) {
  subscription = Notices<S>.warn(replica, writer) else return
  Slots<S>.alert(replica, subscription)
  Notices<S>.unsubscribe(replica, writer, subscription)
}

// Whether the call has taken all of those steps.
internal spec fn has_warned<S: Structure>(replica: Int, writer: tasks.UnitId) -> Bool {
  Notices<S>.warn(replica, writer) returned none
    or any Notices<S>.warn(warned, by) returned some(subscription) {
      warned == replica
        and by == writer
        and Notices<S>.unsubscribe(replica, writer, subscription) returned _
    }
}

fn announce<S: Structure>(warned: Members, writer: tasks.UnitId, end: Size) {
  for replica in warned.numbers { Notices<S>.announce(replica, writer, end) }
}

// Replays the entries before a writer's own batch. That waits until its write is in the log, or
// other writers could keep it from ever getting there.
fn catch_up<S: Structure>(replica: Size, start: Size, end: Size) {
  var applied = start
  while applied < end {
    Slots<S>.replay(replica, SharedLog<S>.fetch(replica, applied, end))
    applied = Slots<S>.applied(replica) else panic("a replica that owed an outcome lost its copy")
  }
}

// A single write never is, and so is spared the log's lock.
inline fn is_longer_than_log<S: Structure>(writes: Size) -> Bool {
  writes > 1 and writes > SharedLog<S>.capacity()
}

// Takes every replica past a list that's longer than the log, which the next writer would otherwise
// have to do. The log then lets go of the list, so its own writer frees it too.
fn retire<S: Structure>(end: Size, helper: Size) {
  while SharedLog<S>.retire(end) is some(laggard) { help<S>(laggard, helper) }
}
