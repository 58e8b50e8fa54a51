// The shape of the tree of candidates. A node is a candidate's position, or candidates.size for the
// root that's above them all.

part of selection

// The first later candidate that starts no later, or else the root.
spec fn parent_of(candidates: [Candidate], child: Int) -> Int {
  opaque

  require 0 <= child < candidates.size
  claim child < result <= candidates.size
  claim result == candidates.size or candidates[result].start <= candidates[child].start
  claim every between in child + 1..result { candidates[between].start > candidates[child].start }

  for later in child + 1..candidates.size {
    if candidates[later].start <= candidates[child].start { return later }
  }

  candidates.size
}

spec fn are_parents(parents: [Size], candidates: [Candidate]) -> Bool {
  parents.size == candidates.size
    and every child, parent in parents { parent == parent_of(candidates, child) }
}

// The orphans are the candidates whose parents haven't been met, and the rest have the right ones.
spec fn are_orphans(orphans: [Size], parents: [Size], candidates: [Candidate], index: Int) -> Bool {
  parents.size <= candidates.size
    and (every orphan in orphans {
      orphan < parents.size
        and parents[orphan] == candidates.size
        and parent_of(candidates, orphan) >= index
    })
    and (every j in 0..orphans.size {
      every i in 0..j { orphans[i] < orphans[j] }
    })
    and every child, parent in parents {
      parent == parent_of(candidates, child) or orphans.has(child)
    }
}

// The candidates in the subtrees of those of a node's children that come before `until`.
spec fn under(candidates: [Candidate], node: Int, until: Int) -> [Int] {
  require 0 <= until <= candidates.size
  decreases until
  claim every position in result { 0 <= position < until }

  if until == 0 { return [] }
  last = until - 1
  earlier = under(candidates, node, last)
  if parent_of(candidates, last) != node { return earlier }
  earlier + ([last] + under(candidates, last, last))
}

spec fn subtree_of(candidates: [Candidate], top: Int) -> [Int] {
  require 0 <= top < candidates.size

  [top] + under(candidates, top, top)
}

proof fn under_is_inside(candidates: [Candidate], count: Int, node: Int, until: Int) {
  require is_forest(candidates, count), 0 <= until <= node < candidates.size
  claim every position in under(candidates, node, until) {
    candidates[position].is_inside(candidates[node])
  }

  decreases until

  if until > 0 {
    under_is_inside(candidates, count, node, until - 1)
    under_is_inside(candidates, count, until - 1, until - 1)
  }
}

proof fn earlier_siblings_are_before(candidates: [Candidate], count: Int, top: Int, until: Int) {
  require is_forest(candidates, count), 0 <= until <= top < candidates.size
  claim every position in under(candidates, parent_of(candidates, top), until) {
    candidates[position].end <= candidates[top].start
  }

  decreases until

  if until > 0 {
    earlier_siblings_are_before(candidates, count, top, until - 1)
  }
}

proof fn parent_has_subtree(candidates: [Candidate], top: Int, position: Int, until: Int) {
  require 0 <= top < until <= candidates.size, subtree_of(candidates, top).has(position)
  claim under(candidates, parent_of(candidates, top), until).has(position)
  decreases until

  if top < until - 1 { parent_has_subtree(candidates, top, position, until - 1) }
}

proof fn root_has_subtree(candidates: [Candidate], top: Int, position: Int) {
  require 0 <= top < candidates.size, subtree_of(candidates, top).has(position)
  claim under(candidates, candidates.size, candidates.size).has(position)
  decreases candidates.size - top

  parent = parent_of(candidates, top)
  parent_has_subtree(candidates, top, position, parent)
  if parent < candidates.size { root_has_subtree(candidates, parent, position) }
}
