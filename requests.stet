// Keeps lists of the requests that are partway through something. Any of them may be stopped there.

import tasks { UnitId }

// A claim can ask about the calls of this, but not of std's own function.
pub fn has_ended(request: UnitId) -> Bool { request.has_ended() }

// Returns whether any of the requests had ended.
pub fn forget_ended(edit requests: List<UnitId>) -> Bool {
  claim every request in requests { has_ended(request) returned false }
  claim every request in old requests { requests.has(request) or has_ended(request) returned true }
  claim result or requests == old requests
  claim requests.size <= old requests.size

  count = requests.size
  for at in reverse 0..count {
    if has_ended(requests[at]) { _ = requests.remove(at) }
  }

  requests.size < count
}

// In a test, threads can share one id, and then each has its own item.
pub fn remove_one(edit requests: List<UnitId>, request: UnitId) {
  if requests.find(request) is some(at) { _ = requests.swap_remove(at) }
}
