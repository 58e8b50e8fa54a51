// The shape of the tree of ranges. A node is a range's position, or ranges.size for the root that's
// above them all.

part of selection

// The first later range that starts no later, or else the root.
spec fn parent_of(ranges: [PricedRange], child: Int) -> Int {
  opaque

  require 0 <= child < ranges.size
  claim child < result <= ranges.size
  claim result == ranges.size or ranges[result].start <= ranges[child].start
  claim every between in child + 1..result { ranges[between].start > ranges[child].start }

  for later in child + 1..ranges.size {
    if ranges[later].start <= ranges[child].start { return later }
  }

  ranges.size
}

spec fn are_parents(parents: [Size], ranges: [PricedRange]) -> Bool {
  parents.size == ranges.size
    and every child, parent in parents { parent == parent_of(ranges, child) }
}

// The orphans are the ranges whose parents haven't been met, and the rest have the right ones.
spec fn are_orphans(orphans: [Size], parents: [Size], ranges: [PricedRange], index: Int) -> Bool {
  parents.size <= ranges.size
    and (every orphan in orphans {
      orphan < parents.size
        and parents[orphan] == ranges.size
        and parent_of(ranges, orphan) >= index
    })
    and (every j in 0..orphans.size {
      every i in 0..j { orphans[i] < orphans[j] }
    })
    and every child, parent in parents { parent == parent_of(ranges, child) or orphans.has(child) }
}

// The ranges in the subtrees of those of a node's children that come before `until`.
spec fn under(ranges: [PricedRange], node: Int, until: Int) -> [Int] {
  require 0 <= until <= ranges.size
  decreases until
  claim every position in result { 0 <= position < until }

  if until == 0 { return [] }
  last = until - 1
  earlier = under(ranges, node, last)
  if parent_of(ranges, last) != node { return earlier }
  earlier + ([last] + under(ranges, last, last))
}

spec fn subtree_of(ranges: [PricedRange], top: Int) -> [Int] {
  require 0 <= top < ranges.size

  [top] + under(ranges, top, top)
}

proof fn under_is_inside(ranges: [PricedRange], count: Int, node: Int, until: Int) {
  require is_forest(ranges, count), 0 <= until <= node < ranges.size
  claim every position in under(ranges, node, until) { ranges[position].is_inside(ranges[node]) }

  decreases until

  if until > 0 {
    under_is_inside(ranges, count, node, until - 1)
    under_is_inside(ranges, count, until - 1, until - 1)
  }
}

proof fn earlier_siblings_are_before(ranges: [PricedRange], count: Int, top: Int, until: Int) {
  require is_forest(ranges, count), 0 <= until <= top < ranges.size
  claim every position in under(ranges, parent_of(ranges, top), until) {
    ranges[position].end <= ranges[top].start
  }

  decreases until

  if until > 0 { earlier_siblings_are_before(ranges, count, top, until - 1) }
}

proof fn parent_has_subtree(ranges: [PricedRange], top: Int, position: Int, until: Int) {
  require 0 <= top < until <= ranges.size, subtree_of(ranges, top).has(position)
  claim under(ranges, parent_of(ranges, top), until).has(position)
  decreases until

  if top < until - 1 { parent_has_subtree(ranges, top, position, until - 1) }
}

proof fn root_has_subtree(ranges: [PricedRange], top: Int, position: Int) {
  require 0 <= top < ranges.size, subtree_of(ranges, top).has(position)
  claim under(ranges, ranges.size, ranges.size).has(position)
  decreases ranges.size - top

  parent = parent_of(ranges, top)
  parent_has_subtree(ranges, top, position, parent)
  if parent < ranges.size { root_has_subtree(ranges, parent, position) }
}
