// A deploy of a whole table bears its own cost, so visitors with little CPU time can write after
// it.

import replicas { Shared }
import tasks { Limits }
import ../fixtures/table { Table, deploy_of, join, look_up, visit }

const routes = 2_000_000

fn main() {
  with Shared = replicas.new(Table.of(routes)) {
    a = join()
    idle = List.filled_by(8, _ => join())
    _ = a.write_all(deploy_of(routes, page: 1))
    visit(a, 1, 3000, Limits { cpu: :total(50ms) })
    for replica in idle {
      if look_up(replica, "/page/0") != 1 or look_up(replica, "/x") != 3000 {
        panic("a write was lost")
      }
    }
  }
}
