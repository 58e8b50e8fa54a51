// Finds the tree of beginnings that identifiers share.

// A longest beginning that several identifiers share and that ends at a boundary. The identifiers
// that have it are those in start..end of the sorted list.
pub data Branch { namespace: Str, start: Size, end: Size }

// Returns every branch, each one straight after those that are nested in it. The tree needs no
// links, since one branch is under another exactly if its range is inside the other's.
pub fn branches(sorted: [Str], boundaries: AsciiSet) -> List<Branch> {
  claim every branch in result { ends_at_boundary(branch.namespace, boundaries) }

  // The open branches are those that the latest identifier is in, from the shortest to the longest.
  var closed = List<Branch>(), open = List<Branch>()
  for at, identifier in sorted {
    invariant every branch in closed + open { ends_at_boundary(branch.namespace, boundaries) }

    // The last identifier shares nothing with what follows, which closes every branch.
    shared = shared_beginning(identifier, sorted.get(at + 1) else "", boundaries)
    var start = at
    while open.last() is some(branch) and branch.namespace.size > shared.size {
      start = branch.start
      closed.push(Branch { ..branch, end: at + 1 })
      _ = open.pop()
    }

    if shared.size > (open.last()?.namespace.size else 0) {
      open.push(Branch { namespace: shared, start, end: sorted.size })
    }
  }

  closed
}

// Returns the longest beginning of both that ends at a boundary, or "" if there isn't one.
fn shared_beginning(a: Str, b: Str, boundaries: AsciiSet) -> Str {
  last = a.bytes.common_prefix(b).find_last_where(byte => boundaries.has(byte)) else return ""
  a[..last + 1]
}

pub spec fn ends_at_boundary(namespace: Str, boundaries: AsciiSet) -> Bool {
  namespace.size > 0 and boundaries.has(namespace[namespace.size - 1])
}
