// A site's page routes. This is ordinary single-threaded code, plus one block that lets it be
// shared.

import replicas { Structure }

pub type Routes { pages: Map<Text, Page> = Map() }
pub type Page = Int
pub type Change = set(Text, Page) | remove(Text)

pub fn Routes.new() -> Routes { Routes {} }

// Returns the page that the path had before.
pub fn Routes.change(edit self, change: Change) -> Page? {
  match change {
    :set(path, page) => {
      previous = copy @pages.get(path)
      @pages[path] = page
      previous
    }
    :remove(path) => @pages.swap_remove(path)
  }
}

// Returns the page for a path, or else for the nearest folder above it that has one.
pub fn Routes.find(self, path: Str) -> Page? {
  var prefix = path
  loop {
    if @pages.get(prefix) is some(page) { return page }
    prefix = prefix[..try prefix.find_last('/')]
  }
}

pub Routes is Structure {
  fn apply(edit self, change: Change) -> Page? { @change(change) }
  fn answer(self, path: Text) -> Page? { @find(path) }
}
