// Four threads in two groups serve a site's pages, and edit its routes as they go. A fifth brings a
// new replica while they run.

import cores
import replicas { Replica }
import ./routes { Routes }

const posts_per_thread = 1000

fn main() {
  with replicas.Shared = replicas.new(Routes.new(), log_size: 64) {
    groups = [replicas.join<Routes>(), replicas.join<Routes>()]

    // No read finds one of a deploy's routes without the others.
    _ = groups[0].write_all([:set("/blog", 1), :set("/about", 2)])

    cores.each(5, thread => {
      replica = if thread < 4 { groups[thread / 2] } else { replicas.join<Routes>() }
      publish_posts(replica, thread)
    })

    // Any replica sees every write, whichever one it was made through.
    show(groups[0], "/blog/4999/comments")
    _ = groups[1].write(:remove("/blog/4999"))
    show(groups[0], "/blog/4999/comments")
    show(groups[0], "/shop")
  }
}

fn publish_posts(replica: Replica<Routes>, thread: Int) {
  for post in thread * posts_per_thread..(thread + 1) * posts_per_thread {
    _ = replica.write(:set("/blog/{post}", post))
    if replica.read("/blog/{post}/comments") != post { panic("a read missed a finished write") }
  }
}

fn show(replica: Replica<Routes>, path: Text) {
  match replica.read(path) {
    some(page) => Console.print("{path} is page {page}")
    none => Console.print("{path} isn't found")
  }
}
