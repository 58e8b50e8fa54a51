// Why each branch's range has exactly the identifiers that begin with its namespace.
//
// The loop only compares neighbors. So its invariants are about depths, which say how much each
// identifier shares with the one before it. A closed branch is a longest run that's at least as
// deep as its namespace, and in a sorted list no other identifier can have that beginning.

part of tree

spec fn depths_of(sorted: [Str], boundaries: AsciiSet) -> [Int] {
  opaque

  claim result.size == sorted.size + 1 and result[0] == 0 and result[sorted.size] == 0
  claim every i in 1..sorted.size {
    result[i] == shared_size(sorted[i - 1], sorted[i], boundaries)
  }

  range_list(0, sorted.size + 1).map(i => if 0 < i < sorted.size {
    shared_size(sorted[i - 1], sorted[i], boundaries)
  } else {
    0
  })
}

// The namespace ends at a boundary, and the branch's first identifier begins with it.
spec fn is_named(branch: Branch, sorted: [Str], boundaries: AsciiSet) -> Bool {
  ends_at_boundary(branch.namespace, boundaries)
    and branch.start < sorted.size
    and sorted[branch.start].starts_with(branch.namespace)
}

spec fn is_closed(branch: Branch, sorted: [Str], boundaries: AsciiSet, depths: [Int]) -> Bool {
  size = branch.namespace.size
  is_named(branch, sorted, boundaries)
    and branch.start < branch.end <= sorted.size
    and branch.end < depths.size
    and depths[branch.start] < size
    and depths[branch.end] < size
    and every i in branch.start + 1..branch.end { depths[i] >= size }
}

spec fn top_size(open: [Branch]) -> Int {
  if open.is_empty() { 0 } else { open[open.size - 1].namespace.size }
}

// Each starts before `before` and runs through `at`, and is inside those below it on the stack.
spec fn are_open(open: [Branch], depths: [Int], before: Int, at: Int) -> Bool {
  before <= at < depths.size
    and (every k, branch in open {
      branch.start < before
        and depths[branch.start] == (if k == 0 { 0 } else { open[k - 1].namespace.size })
        and every i in branch.start + 1..=at { depths[i] >= branch.namespace.size }
    })
    and every k in 0..open.size {
      every j in 0..k {
        open[j].start < open[k].start and open[j].namespace.size < open[k].namespace.size
      }
    }
}

// However far the open branches turn out to run, the closed ones will precede them.
spec fn are_before(closed: [Branch], open: [Branch]) -> Bool {
  every a in closed {
    every b in open {
      a.end <= b.start or (b.start <= a.start and a.namespace.size > b.namespace.size)
    }
  }
}

// Whatever two neighbors up to `at` share is a branch.
spec fn are_all_found(closed: [Branch], open: [Branch], depths: [Int], at: Int) -> Bool {
  at < depths.size and every i in 1..=at {
    depths[i] == 0
      or (any branch in closed {
        branch.start < i < branch.end and branch.namespace.size == depths[i]
      })
      or any branch in open { branch.start < i and branch.namespace.size == depths[i] }
  }
}

proof fn run_agrees(sorted: [Str], boundaries: AsciiSet, namespace: Str, start: Int, last: Int) {
  require 0 <= start <= last < sorted.size, ends_at_boundary(namespace, boundaries)
  require every i in start + 1..=last { depths_of(sorted, boundaries)[i] >= namespace.size }
  claim sorted[start].starts_with(namespace) == sorted[last].starts_with(namespace)
  decreases last - start

  if start < last { run_agrees(sorted, boundaries, namespace, start, last - 1) }
}

// What sorts between two texts has any beginning that they share.
proof fn between_agrees(a: [u8], b: [u8], c: [u8], namespace: [u8]) {
  require not b.less(a), not c.less(b), a.starts_with(namespace), c.starts_with(namespace)
  claim b.starts_with(namespace)
  decreases namespace.size

  if namespace.size > 0 { between_agrees(a[1..], b[1..], c[1..], namespace[1..]) }
}

proof fn closed_is_range(branch: Branch, sorted: [Str], boundaries: AsciiSet) {
  require is_ascending(sorted), is_closed(branch, sorted, boundaries, depths_of(sorted, boundaries))
  claim branch.is_range_in(sorted)

  Branch { namespace, start, end } = branch

  // The run has the namespace, and nothing on either side of it does.
  prove every i in start..end { sorted[i].starts_with(namespace) }

  prove every i in 0..start { not sorted[i].starts_with(namespace) } by {
    between_agrees(sorted[i], sorted[start - 1], sorted[start], namespace)
  }

  prove every i in end..sorted.size { not sorted[i].starts_with(namespace) } by {
    between_agrees(sorted[end - 1], sorted[end], sorted[i], namespace)
  }
}

// Two identifiers share no more than some two neighbors between them.
proof fn neighbors_share_it(
  namespace: Str,
  sorted: [Str],
  boundaries: AsciiSet,
  first: Int,
  last: Int,
) {
  require is_ascending(sorted),
    0 <= first < last < sorted.size,
    ends_at_boundary(namespace, boundaries)
  require sorted[first].starts_with(namespace),
    shared_size(sorted[first], sorted[last], boundaries) == namespace.size
  claim any i in first + 1..=last {
    sorted[i].starts_with(namespace) and depths_of(sorted, boundaries)[i] == namespace.size
  }

  decreases last - first

  (a, b, c) = (sorted[first], sorted[last - 1], sorted[last])
  if shared_size(b, c, boundaries) > namespace.size {
    neighbors_share_it(namespace, sorted, boundaries, first, last - 1)
  }
}

proof fn shared_is_found(namespace: Str, closed: [Branch], sorted: [Str], boundaries: AsciiSet) {
  spec depths = depths_of(sorted, boundaries)

  require is_ascending(sorted), is_shared_beginning(namespace, sorted, boundaries)
  require are_all_found(closed, [], depths, sorted.size),
    every branch in closed { branch.is_range_in(sorted) }

  claim any branch in closed { branch.namespace == namespace }

  prove every i, a in sorted {
    every j, b in sorted {
      if i != j and a.starts_with(namespace) and namespace.size == shared_size(a, b, boundaries) {
        any k in 1..sorted.size {
          sorted[k].starts_with(namespace) and depths[k] == namespace.size
        }
      }
    }
  } by {
    neighbors_share_it(namespace, sorted, boundaries, min(i, j), max(i, j))
  }
}

// If two branches have an identifier in common, one's namespace begins with the other's.
proof fn earlier_end_precedes(a: Branch, b: Branch, sorted: [Str]) {
  require a.is_range_in(sorted), b.is_range_in(sorted), a.namespace != b.namespace
  require a.end < b.end or (a.end == b.end and a.namespace.size >= b.namespace.size)
  claim precedes(a, b)

  if a.end > b.start {
    prove sorted[a.end - 1].starts_with(a.namespace) and sorted[a.end - 1].starts_with(b.namespace)
    prove sorted[b.end - 1].starts_with(b.namespace)
    prove sorted[a.start].starts_with(a.namespace)
  }
}
