// A query holds its replica's lock. So to show that none on a replica for slow reads can hold up
// another's call, these tests show that the call never asks for that lock.

import ./fixtures/journal { Journal, quiet_reads }
import ./replicas { Replica, Shared }
import ./shared_log { SharedLog }
import ./slots { Slots }

const max_replicas = 3

// Stands in front of the slots, as if a query were running in some of the places. It only has to
// refuse the steps that call_order.stet lets a write begin with on another replica.
type BusySlots { places: List<Int> }

BusySlots is Slots<Journal> {
  forward answer_if_current, answer_unless_behind, applied_unless_left, is_frozen, mark_current
  forward thaw, install, position, replay, help, replay_and_collect, vacate

  fn alert(self, replica: Int, subscription: Size) {
    Slots<Journal>.alert(@unless_busy(replica), subscription)
  }

  fn applied(self, replica: Int) -> Size? { Slots<Journal>.applied(@unless_busy(replica)) }
  fn has_left(self, replica: Int) -> Bool { Slots<Journal>.has_left(@unless_busy(replica)) }
  fn leave(self, replica: Int) -> Bool { Slots<Journal>.leave(@unless_busy(replica)) }
}

fn BusySlots.unless_busy(self, replica: Int) -> Int {
  if @places.has(replica % max_replicas) { panic("a call waited for a slow query") }
  replica
}

data Group { replica: Replica<Journal>, has_slow_reads: Bool }

fn Group.join(has_slow_reads: Bool) -> Group {
  Group { replica: replicas.join<Journal>(slow_reads: has_slow_reads), has_slow_reads }
}

// Whether the log can take that many more entries without this replica having to move.
fn Group.leaves_room(self, entries: Size, log_size: Size) -> Bool {
  applied = Slots<Journal>.applied(@replica.number) else panic("a replica has no copy")
  SharedLog<Journal>.tail() + entries - applied <= log_size
}

type ListSize = Int where 1 <= it <= 3
type Step = join(Bool) | leave(u8) | read(u8) | read_often(u8) | write(u8, ListSize)

test "while the log has room, no call needs the lock of another replica that has slow reads" (
  steps: List<Step>,
  size: u8,
) {
  log_size = 3 + Int(size) % 6
  with Shared = replicas.new(Journal {}, log_size, max_replicas) {
    var groups: List<Group> = [Group.join(false), Group.join(true)], items = List<Int>()
    for item, step in steps {
      match step {
        :join(has_slow_reads) => {
          if groups.size < max_replicas { groups.push(Group.join(has_slow_reads)) }
        }
        :leave(pick) => {
          if groups.size > 1 { expect groups.remove(pick % groups.size).replica.leave() }
        }
        :read(pick) => expect groups[pick % groups.size].replica.read(0) == items
        :read_often(pick) => {
          for _ in 0..=quiet_reads { expect groups[pick % groups.size].replica.read(0) == items }
        }
        :write(pick, writes) => {
          writer = groups[pick % groups.size].replica
          busy = groups.filter(other => {
            other.has_slow_reads and other.replica != writer and other.leaves_room(writes, log_size)
          })

          list = List.filled(writes, item)
          with Slots = BusySlots {
            places: busy.map(other => other.replica.number % max_replicas),
          } {
            if writes == 1 { _ = writer.write(item) } else { _ = writer.write_all(list) }
          }

          items.extend(list)
        }
      }
    }
  }
}
