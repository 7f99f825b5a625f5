// What the other threads can do while a copy is made.

import ../fixtures/journal { Journal }

test "while a copy is made, the others can all read, and write a whole log" (
  earlier: u8,
  size: u8,
  batch: u8,
) {
  (log_size, batch_size) = (1 + Int(size) % 8, 1 + Int(batch) % 8)
  with Shared = new(Journal {}, log_size, batch_size: batch_size) {
    joined = List.filled_by(3, _ => join<Journal>())
    _ = begin_join()
    for item in 0..earlier { _ = joined[0].write(item) }

    // The copy comes last in a join, so this leaves the log as it is during one.
    _ = join<Journal>()
    with Spare = BusySpare {} {
      for item in earlier..earlier + log_size { expect joined[1].write(item) == item }
      for replica in joined { expect replica.read(0).size == earlier + log_size }
    }
  }
}

// Stands in front of the spare, and wraps a log of two whenever a copy may have been made.
type OvertakenSpare { writer: Replica<Journal> }

OvertakenSpare is Spare<Journal> {
  forward applied, replay, snapshot

  fn thaw(self) {
    Spare<Journal>.thaw()
    for item in 0..5 {
      _ = @writer.write(item) catch HasLeft(_) { panic("nobody has left") }
    }
  }
}

test "a join gets through, though writers leave every copy behind" {
  with Shared = new(Journal {}, log_size: 2) {
    writer = join<Journal>()
    late = with Spare = OvertakenSpare { writer } { join<Journal>() }
    expect not is_frozen(late) and late.read(0) == writer.read(0)
    expect late.write(7) == 15
  }
}
