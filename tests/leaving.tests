// What a caller sees of replicas that leave.

import replicas { HasLeft, Replica, Shared, TooManyReplicas }
import sim
import tasks { Limits, StopReport }
import ../fixtures/table { Table, join, look_up, set }

test "a replica that has left refuses every call, and its writes outlast even the last one" {
  with Shared = replicas.new(Table {}) {
    (a, b) = (join(), join())
    copied = a
    expect set(a, "/x", 1) == 1
    expect a.leave()
    expect look_up(b, "/x") == 1

    expect look_up(copied, "/x") fails HasLeft {}
    expect set(copied, "/x", 9) fails HasLeft {}
    expect not copied.leave()
    expect look_up(b, "/x") == 1

    expect b.leave()
    expect look_up(join(), "/x") == 1
  }
}

test "an old handle doesn't reach the replica that took its place" {
  with Shared = replicas.new(Table {}, log_size: 2, max_replicas: 1) {
    a = join()
    expect set(a, "/x", 1) == 1
    expect join() fails TooManyReplicas {}
    expect a.leave()

    b = join()
    expect b != a
    expect look_up(a, "/x") fails HasLeft {}
    expect set(a, "/x", 9) fails HasLeft {}
    expect not a.leave()
    expect look_up(b, "/x") == 1
    expect set(b, "/y", 5) == 2
  }
}

test "any number of replicas come and go through one place" {
  set_time_limit(120s)
  with Shared = replicas.new(Table {}, 4, max_replicas: 2, idle_writes: each(none, some(1))) {
    a = join()
    _ = set(a, "/n", 0)
    for round in 1..=10_000 {
      other = join()
      expect look_up(other, "/n") == round - 1
      _ = set(other, "/n", round)
      for page in 0..20 { _ = set(a, "/y", page) }
      expect other.leave()
    }

    expect look_up(a, "/n") == 10_000
  }
}

fn join_for_a_job() -> Replica<Table> {
  replica = replicas.join<Table>(temporary: true)
  expect look_up(replica, "/x") == 1
  replica
}

test "a temporary replica has left by the next join, however its job ended" {
  sim.allow_panics(2)
  with Shared = replicas.new(Table {}, max_replicas: 2) {
    _ = set(join(), "/x", 1)
    first = tasks.isolated(join_for_a_job)
    expect look_up(first, "/x") == 1

    expect tasks.isolated(() => {
      if join_for_a_job() != first { panic("the job has a bug") }
    }) fails StopReport { reason: :panic, .. }

    expect tasks.isolated(Limits { cpu: :total(50ms) }, () => {
      replica = join_for_a_job()
      while look_up(replica, "/x") == 1 {}
    }) fails StopReport { reason: :cpu, .. }

    expect tasks.isolated(() => {
      _ = join_for_a_job()
      join()
    }) fails TooManyReplicas {}

    expect look_up(join(), "/x") == 1
    expect look_up(first, "/x") fails HasLeft {}
  }
}

test "a temporary replica stays for all of its job, and leaves before it would need help" {
  with Shared = replicas.new(Table {}, 4, max_replicas: 2, idle_writes: each(none, some(1))) {
    a = join()
    temporary = tasks.isolated(() => {
      replica = replicas.join<Table>(temporary: true)
      for page in 1..=50 { _ = set(a, "/x", page) }
      expect join() fails TooManyReplicas {}
      expect look_up(replica, "/x") == 50
      replica
    })

    for page in 51..=100 { _ = set(a, "/x", page) }
    expect look_up(temporary, "/x") fails HasLeft {}
    expect not temporary.leave()
  }
}

test "only a temporary replica goes with its job, and one can leave sooner" {
  with Shared = replicas.new(Table {}, log_size: 1, max_replicas: 2) {
    lasting = tasks.isolated(join)
    tasks.isolated(() => {
      expect replicas.join<Table>(temporary: true).leave()
      _ = set(join(), "/x", 1)
    })

    for _ in 0..3 { _ = set(lasting, "/y", 2) }
    expect join() fails TooManyReplicas {}
    expect look_up(lasting, "/x") == 1
  }
}

test "a temporary replica for slow reads outlasts its job, until another needs its place" {
  with Shared = replicas.new(Table {}, max_replicas: 2) {
    a = join()
    b = tasks.isolated(() => {
      replica = replicas.join<Table>(temporary: true, slow_reads: true)
      _ = set(replica, "/x", 1)
      replica
    })

    expect look_up(b, "/x") == 1
    c = join()
    expect look_up(b, "/x") fails HasLeft {}
    expect look_up(a, "/x") == 1 and look_up(c, "/x") == 1
  }
}

fn failure_of<T, E: Shown>(call: fn() -> T fails E) -> Text {
  _ = call() catch failure { return "{failure}" }
  panic("the call didn't fail")
}

test "a join that's refused and a read that's refused each say why" {
  with Shared = replicas.new(Table {}, max_replicas: 1) {
    a = join()
    expect failure_of(join)
      == "no more replicas can join: pass a larger max_replicas to replicas.new"
    expect a.leave()
    expect failure_of(() => look_up(a, "/x")) == "this replica has left"
  }
}
