// What the claims compare every copy with: one plain structure that's given the same writes, one
// after another. None of this is built into a program.

import ./replayer { Entry }
import ./structure { Structure }

// The structure that was first shared, and the entries that have been applied to it since.
pub spec data Past<S: Structure> { initial: S, entries: List<Entry<S.Write>> }

// What the plain structure holds. It's none only if a write panics.
pub spec fn Past.state(self) -> S? { state_after(@initial, @entries) }

pub spec fn Past.then(self, later: [Entry<S.Write>]) -> Past<S> {
  Past { initial: @initial, entries: @entries + later }
}

pub spec fn Past.is_answer(self, query: S.Query, answer: S.Answer) -> Bool {
  @state() is some(structure) and identical(plain_read(structure, query), some(answer))
}

// Whether that's what the plain structure returns for the write at a position.
pub spec fn Past.is_outcome(self, position: Int, outcome: S.Outcome) -> Bool {
  @entries.get(position) is some(entry)
    and state_after(@initial, @entries[..position]) is some(before)
    and plain_write(before, entry.write.value) is some((_, returned))
    and identical(returned, outcome)
}

spec fn state_after<S: Structure>(initial: S, entries: [Entry<S.Write>]) -> S? {
  last = entries.last() else return initial
  before = try state_after(initial, entries[..entries.size - 1])
  (after, _) = try plain_write(before, last.write.value)
  after
}

fn plain_write<S: Structure>(before: S, write: S.Write) -> (S, S.Outcome)? {
  var structure = copy before
  outcome = structure.apply(write)
  (structure, outcome)
}

fn plain_read<S: Structure>(structure: S, query: S.Query) -> S.Answer? { structure.answer(query) }
