import ./journal { Journal }

// Reads until the replica would subscribe, and returns whether it has.
fn settle() -> Bool {
  for _ in 0..quiet_reads { _ = Notices<Journal>.consult(0) }
  Notices<Journal>.consult(0).is_subscribed
}

test "a replica that finds a new write at every read never subscribes" {
  with Notices = Notice<Journal>.new() {
    for end in 1..50 {
      expect not Notices<Journal>.announce(0, end)
      expect Notices<Journal>.consult(0) == Advice { needed: end, is_subscribed: false }
    }
  }
}

test "every later writer is sent to a subscriber, until one of them has alerted it" {
  with Notices = Notice<Journal>.new() {
    _ = Notices<Journal>.announce(0, 2)
    expect settle()
    expect not Notices<Journal>.announce(0, 1)
    expect Notices<Journal>.announce(0, 4)
    expect not settle()
    expect Notices<Journal>.announce(0, 3)

    Notices<Journal>.unsubscribe(0, 3)
    expect not Notices<Journal>.announce(0, 5)
    expect settle()

    // The writer of 4 comes too late to end this subscription.
    Notices<Journal>.unsubscribe(0, 4)
    expect Notices<Journal>.announce(0, 6)
  }
}

test "a replica pauses for longer each time that writers queue for it, and then recovers" {
  with Notices = Notice<Journal>.new() {
    var end = 0, pauses = List<Int>()
    for writers in [1, 2, 2, 2, 1, 1, 1] {
      expect settle()
      for _ in 0..writers {
        end += 1
        expect Notices<Journal>.announce(0, end)
      }

      Notices<Journal>.unsubscribe(0, end)
      var pause = 0
      while not settle() {
        end += 1
        pause += 1
        expect not Notices<Journal>.announce(0, end)
      }

      pauses.push(pause)
    }

    expect pauses == [0, 1, 3, 7, 3, 1, 0]
  }
}

test "a place's next replica doesn't sit out the last one's pause" {
  with Notices = Notice<Journal>.new() {
    expect settle()
    for end in [1, 2] { expect Notices<Journal>.announce(0, end) }
    Notices<Journal>.unsubscribe(0, 2)
    expect not settle()

    expect not Notices<Journal>.announce(1, 2)
    expect settle()
  }
}
