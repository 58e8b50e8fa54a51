// Finds the tree of beginnings that identifiers share.

part proofs/tree

// A beginning of some identifiers, which are those in start..end of the sorted list.
pub data Branch { namespace: Str, start: Size, end: Size }

// Returns a branch for each longest beginning that several identifiers share and that ends at a
// boundary. Each comes straight after those that are nested in it. The tree needs no links, since
// one branch is under another exactly if its range is inside the other's.
pub fn branches(sorted: [Str], boundaries: AsciiSet) -> List<Branch> {
  proved require is_ascending(sorted)
  claim every branch in result {
    ends_at_boundary(branch.namespace, boundaries) and branch.is_range_in(sorted)
  }

  claim are_in_tree_order(result) and result.all_distinct(branch => branch.namespace)
  claim every namespace: Text {
    if is_shared_beginning(namespace, sorted, boundaries) {
      any branch in result { branch.namespace == namespace }
    }
  }

  spec depths = depths_of(sorted, boundaries)

  // The open branches are those that the latest identifier is in, from the shortest to the longest.
  var closed = List<Branch>(), open = List<Branch>()
  for at, identifier in sorted {
    // The closed branches are final, and the open ones lack only their ends.
    invariant every branch in closed {
      is_closed(branch, sorted, boundaries, depths) and branch.end <= at
    }

    invariant are_open(open, depths, at, at) and top_size(open) == depths[at]
    invariant every branch in open { is_named(branch, sorted, boundaries) }
    invariant are_all_found(closed, open, depths, at)

    // The last identifier shares nothing with what follows, which closes every branch.
    shared = shared_beginning(identifier, sorted.get(at + 1) else "", boundaries)
    var start = at
    while open.last() is some(branch) and branch.namespace.size > shared.size {
      invariant every each in closed {
        is_closed(each, sorted, boundaries, depths) and each.end <= at + 1
      }

      invariant 0 <= start <= at
        and are_open(open, depths, start, at)
        and top_size(open) == depths[start]
      invariant are_all_found(closed, open, depths, at)
      invariant are_in_tree_order(closed) and are_before(closed, open)

      start = branch.start
      closed.push(Branch { ..branch, end: at + 1 })
      _ = open.pop()
    }

    if shared.size > (open.last()?.namespace.size else 0) {
      proof run_agrees(sorted, boundaries, shared, start, at)
      open.push(Branch { namespace: shared, start, end: sorted.size })
    }
  }

  prove every branch in closed { branch.is_range_in(sorted) } by {
    closed_is_range(branch, sorted, boundaries)
  }

  prove every namespace: Text {
    if is_shared_beginning(namespace, sorted, boundaries) {
      any branch in closed { branch.namespace == namespace }
    }
  } by {
    shared_is_found(namespace, closed, sorted, boundaries)
  }

  closed
}

// Returns the branch for any namespace, unless no identifier begins with it.
pub fn branch_for(namespace: Str, sorted: [Str]) -> Branch? {
  proved require is_ascending(sorted)
  claim if result is some(branch) {
    branch.namespace == namespace and branch.is_range_in(sorted)
  } else {
    not begins_any(namespace, sorted)
  }

  start = sorted.partition_point(identifier => identifier < namespace)
  count = sorted[start..].partition_point(identifier => identifier.starts_with(namespace))
  if count == 0 { return none }
  Branch { namespace, start, end: start + count }
}

// Returns the branches with each one straight after those that are nested in it.
pub fn in_tree_order(take branches: List<Branch>, sorted: ProofOnly<List<Text>>) -> List<Branch> {
  proved require every branch in branches { branch.is_range_in(sorted) }
  proved require branches.all_distinct(branch => branch.namespace)
  claim is_permutation(result, old branches) and are_in_tree_order(result)

  branches.sort_by(branch => (branch.end, -branch.namespace.size))
  prove every j in 0..branches.size {
    every i in 0..j { precedes(branches[i], branches[j]) }
  } by {
    earlier_end_precedes(branches[i], branches[j], sorted)
  }

  branches
}

// Returns the longest beginning of both that ends at a boundary, or "" if there isn't one.
fn shared_beginning(a: Str, b: Str, boundaries: AsciiSet) -> Str {
  claim a.starts_with(result) and result.size == shared_size(a, b, boundaries)
  claim result.is_empty() or ends_at_boundary(result, boundaries)

  last = a.bytes.common_prefix(b).find_last_where(byte => boundaries.has(byte)) else return ""
  a[..last + 1]
}

pub spec fn ends_at_boundary(namespace: Str, boundaries: AsciiSet) -> Bool {
  namespace.size > 0 and boundaries.has(namespace[namespace.size - 1])
}

pub spec fn begins_any(namespace: Str, identifiers: [Str]) -> Bool {
  any identifier in identifiers { identifier.starts_with(namespace) }
}

// It's the longest beginning that some two different identifiers share and that ends at a boundary.
pub spec fn is_shared_beginning(namespace: Str, identifiers: [Str], boundaries: AsciiSet) -> Bool {
  namespace.size > 0 and any a in identifiers {
    any b in identifiers {
      a != b and a.starts_with(namespace) and namespace.size == shared_size(a, b, boundaries)
    }
  }
}

// The size of the longest beginning of both that ends at a boundary.
spec fn shared_size(a: [u8], b: [u8], boundaries: AsciiSet) -> Int {
  opaque

  claim 0 <= result <= min(a.size, b.size) and a[..result] == b[..result]
  claim result == 0 or boundaries.has(a[result - 1])
  claim every size in result + 1..=min(a.size, b.size) {
    not boundaries.has(a[size - 1]) or a[..size] != b[..size]
  }

  for size in reverse 1..min(a.size, b.size) + 1 {
    if boundaries.has(a[size - 1]) and a[..size] == b[..size] { return size }
  }

  0
}

pub spec fn is_ascending(identifiers: [Str]) -> Bool {
  every j in 0..identifiers.size {
    every i in 0..j { identifiers[i] <= identifiers[j] }
  }
}

// The identifiers in the branch's range begin with its namespace, and no others do.
pub spec fn Branch.is_range_in(self, sorted: [Str]) -> Bool {
  @start < @end <= sorted.size
    and every i, identifier in sorted { identifier.starts_with(@namespace) == (@start <= i < @end) }
}

pub spec fn are_in_tree_order(branches: [Branch]) -> Bool {
  every j in 0..branches.size {
    every i in 0..j { precedes(branches[i], branches[j]) }
  }
}

// The first is wholly before the second, or is inside it and has a longer namespace.
pub spec fn precedes(a: Branch, b: Branch) -> Bool {
  a.end <= b.start
    or (b.start <= a.start and a.end <= b.end and a.namespace.size > b.namespace.size)
}
