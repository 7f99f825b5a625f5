// A structure for tests, in which any lost, repeated or reordered write shows.

import ./notices
import ./structure { Structure }

// For the tests in tests/, which can't import a private module.
pub const quiet_reads = notices.quiet_reads

pub data Journal { items: List<Int> = [] }

pub Journal is Structure {
  // Returns the item's index.
  fn apply(edit self, item: Int) -> Int {
    @items.push(item)
    @items.size - 1
  }

  // Returns the items from an index on.
  fn answer(self, start: Int) -> List<Int> { copy @items[start..] }
}
