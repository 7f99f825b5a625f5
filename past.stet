// What the claims compare every copy with: one plain structure that's given the same writes, one
// after another. None of this is built into a program.

import ./replayer { Entry, OneOrList }
import ./structure { Structure }

// The structure that was first shared, and the entries that have been applied to it since.
pub spec data Past<S: Structure> { initial: S, entries: List<Entry<S.Write>> }

// What the plain structure holds. It's none only if a write panics.
pub spec fn Past.state(self) -> S? { state_after(@initial, @entries) }

pub spec fn Past.then(self, later: [Entry<S.Write>]) -> Past<S> {
  Past { initial: @initial, entries: @entries + later }
}

pub spec fn Past.is_answer(self, query: S.Query, answer: S.Answer) -> Bool {
  @state() is some(structure) and identical(plain_read(structure, query), some(answer))
}

// Whether that's what the plain structure returns for the write, or each of the writes, at a
// position.
pub spec fn Past.is_outcome(self, position: Int, outcome: OneOrList<S.Outcome>) -> Bool {
  entry = @entries.get(position) else return false
  before = state_after(@initial, @entries[..position]) else return false
  match entry.writes.value {
    :one(write) => outcome is :one(returned) and is_outcome_of(before, write, returned)
    :list(writes) => outcome is :list(returned) and are_outcomes_of(before, writes, returned)
  }
}

spec fn is_outcome_of<S: Structure>(before: S, write: S.Write, outcome: S.Outcome) -> Bool {
  plain_write(before, write) is some((_, returned)) and identical(returned, outcome)
}

// Each outcome is what its write would return by itself, straight after the earlier ones.
pub spec fn are_outcomes_of<S: Structure>(
  before: S,
  writes: [S.Write],
  outcomes: [S.Outcome],
) -> Bool {
  outcomes.size == writes.size and every at, outcome in outcomes {
    after_writes(before, writes[..at]) is some(state) and is_outcome_of(state, writes[at], outcome)
  }
}

spec fn state_after<S: Structure>(initial: S, entries: [Entry<S.Write>]) -> S? {
  last = entries.last() else return initial
  before = try state_after(initial, entries[..entries.size - 1])
  match last.writes.value {
    :one(write) => after_write(before, write)
    :list(writes) => after_writes(before, writes)
  }
}

pub spec fn after_writes<S: Structure>(before: S, writes: [S.Write]) -> S? {
  last = writes.last() else return before
  after_write(try after_writes(before, writes[..writes.size - 1]), last)
}

spec fn after_write<S: Structure>(before: S, write: S.Write) -> S? {
  (after, _) = try plain_write(before, write)
  after
}

fn plain_write<S: Structure>(before: S, write: S.Write) -> (S, S.Outcome)? {
  var structure = copy before
  outcome = structure.apply(write)
  (structure, outcome)
}

fn plain_read<S: Structure>(structure: S, query: S.Query) -> S.Answer? { structure.answer(query) }

// Every write in the entries, one after another.
spec fn writes_in<S: Structure>(entries: [Entry<S.Write>]) -> [S.Write] {
  last = entries.last() else return []
  earlier = writes_in<S>(entries[..entries.size - 1])
  match last.writes.value {
    :one(write) => earlier + [write]
    :list(writes) => earlier + writes
  }
}

// A read only ever sees whole entries. So it sees every write of the lists that are among them, in
// order and with no other between, and nothing of any later list.
pub proof fn a_list_is_its_writes_in_a_row<S: Structure>(initial: S, entries: [Entry<S.Write>]) {
  claim identical(state_after(initial, entries), after_writes(initial, writes_in<S>(entries)))

  last = entries.last() else return
  earlier = entries[..entries.size - 1]
  a_list_is_its_writes_in_a_row(initial, earlier)
  if last.writes.value is :list(writes) { writes_add_up(initial, writes_in<S>(earlier), writes) }
}

proof fn writes_add_up<S: Structure>(initial: S, first: [S.Write], second: [S.Write]) {
  claim if after_writes(initial, first) is some(between) {
    identical(after_writes(initial, first + second), after_writes(between, second))
  } else {
    after_writes(initial, first + second) is none
  }

  if second.size > 0 { writes_add_up(initial, first, second[..second.size - 1]) }
}
