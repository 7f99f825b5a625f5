// Tells one shared structure from another of the same type.

import tasks
import ./structure { Structure }

// The type parameter keeps structures of different types apart.
internal port Identity<S: Structure> {
  key() -> tasks.Notify
}

// It never changes, so it needs no lock. Nothing waits on the Notify, which is only here because no
// two are ever the same.
internal type Badge<S: Structure> { key: tasks.Notify }

internal fn Badge.new() -> Badge<S> { Badge { key: tasks.Notify.new() } }

pub Badge<S> is Identity<S> {
  internal fn key(self) -> tasks.Notify { @key }
}
