import ./fixtures/journal { Journal, quiet_reads }

fn admitted() -> Notice<Journal> {
  var notice = Notice<Journal>.new()
  notice.admit(0, 0, may_subscribe: true)
  notice
}

fn consult() -> Advice { Notices<Journal>.consult(0) }
fn warn() -> Size? { Notices<Journal>.warn(0, tasks.current_unit()) }

fn unsubscribe(subscription: Size) {
  Notices<Journal>.unsubscribe(0, tasks.current_unit(), subscription)
}

fn announce(end: Size) { Notices<Journal>.announce(0, tasks.current_unit(), end) }

// Reads until the replica would subscribe, and returns the subscription if it has.
fn settle() -> Size? {
  for _ in 0..quiet_reads { _ = consult() }
  consult().subscription
}

test "a replica that finds a new write at every read never subscribes" {
  with Notices = admitted() {
    for end in 1..50 {
      expect warn() is none
      announce(end)
      expect consult() == Advice { needed: end, subscription: none, stops: none }
    }
  }
}

test "every writer is sent to a subscriber, until one of them has alerted it" {
  with Notices = admitted() {
    expect settle() == 1
    expect warn() == 1 and settle() is none and warn() == 1

    unsubscribe(1)
    expect warn() is none
    for end in [3, 1, 2] {
      expect settle() is none
      announce(end)
    }

    expect consult().needed == 3

    // That many writers have earned it a pause of one write.
    _ = warn()
    announce(4)
    expect settle() == 2

    // This comes too late to end the new subscription.
    unsubscribe(1)
    expect warn() == 2
  }
}

test "a replica pauses for longer each time that writers queue for it, and then recovers" {
  with Notices = admitted() {
    var end = 0, pauses = List<Int>()
    for writers in [1, 2, 2, 2, 1, 1, 1] {
      subscription = settle() else panic("it hasn't subscribed")
      for _ in 0..writers { expect warn() == subscription }
      unsubscribe(subscription)
      for _ in 0..writers {
        end += 1
        announce(end)
      }

      var pause = 0
      while settle() is none {
        end += 1
        pause += 1
        expect warn() is none
        announce(end)
      }

      pauses.push(pause)
    }

    expect pauses == [0, 1, 3, 7, 3, 1, 0]
  }
}

test "a place's next replica doesn't sit out the last one's pause, or wait for its writers" {
  with Notices = admitted() {
    expect settle() == 1
    for _ in 0..2 { expect warn() == 1 }
    unsubscribe(1)
    for end in [1, 2] { announce(end) }
    expect settle() is none and warn() is none

    Notices<Journal>.admit(1, 2, may_subscribe: true)
    expect warn() is none and settle() == 2
  }
}

test "a replica for slow reads never subscribes, even for a late reader of its place's last one" {
  with Notices = admitted() {
    expect settle() == 1
    Notices<Journal>.admit(1, 0, may_subscribe: false)
    expect settle() is none and Notices<Journal>.warn(1, tasks.current_unit()) is none

    Notices<Journal>.admit(2, 0, may_subscribe: true)
    expect settle() == 2
  }
}

test "a place expects an alert until its writer has come back or been stopped" {
  with Notices = admitted() {
    expect settle() == 1 and tasks.isolated(warn) == 1
    expect not Notices<Journal>.expects_alert(0)

    expect warn() == 1
    Notices<Journal>.admit(1, 0, may_subscribe: false)
    expect Notices<Journal>.expects_alert(1)
    unsubscribe(1)
    expect not Notices<Journal>.expects_alert(1)
  }
}

test "a stopped writer's warning sends reads to the log, until one has made up for every stop" {
  with Notices = admitted() {
    _ = tasks.isolated(warn)
    expect settle() is none and consult().stops == 1

    _ = tasks.isolated(warn)
    expect consult().stops == 2
    Notices<Journal>.make_up_for(0, stops: 1, tail: 1)
    expect consult().stops == 2

    Notices<Journal>.make_up_for(0, stops: 2, tail: 2)
    expect consult() == Advice { needed: 2, subscription: 1, stops: none }
  }
}

test "an idle replica's notice doesn't grow with the writers that are stopped" {
  var notice = Notice<Journal>.new()
  for _ in 0..20 {
    _ = notice.warn(0, tasks.isolated(() => tasks.current_unit()))
  }

  expect notice.warnings.writers.size == 1
}
