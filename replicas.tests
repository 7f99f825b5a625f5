import ./journal { Journal }

fn applied(replica: Replica<Journal>) -> Int { Slots<Journal>.applied(replica.number) }

test "a write returns its outcome, and every replica's next read sees it" {
  with Shared = new(Journal { items: [7] }) {
    a = join<Journal>()
    b = join<Journal>()
    expect b.read(0) == [7]
    expect a.write(8) == 1
    expect b.read(0) == [7, 8]
    expect b.write(9) == 2
    expect a.read(1) == [8, 9]
  }
}

test "a replica does no work until it's read" {
  with Shared = new(Journal {}) {
    busy = join<Journal>()
    idle = join<Journal>()
    for item in 0..3 { _ = busy.write(item) }
    expect applied(idle) == 0
    expect idle.read(0) == [0, 1, 2]
  }
}

test "a late replica gets every write, even if the one that it copies is behind" {
  with Shared = new(Journal {}) {
    first = join<Journal>()
    _ = first.write(1)
    _ = join<Journal>().write(2)
    expect join<Journal>().read(0) == [1, 2]
    expect applied(first) == 1
  }
}

test "a replica past the limit is refused, and the others carry on" {
  with Shared = new(Journal {}, max_replicas: 2) {
    a = join<Journal>()
    b = join<Journal>()
    expect join<Journal>() fails TooManyReplicas {}
    _ = a.write(1)
    expect b.read(0) == [1]
  }
}
