// Why a search passes every key that its text begins with.
//
// A text reaches a path if it takes the fork where that path starts, and a key's stop is on a path
// that the key reaches. A text leaves each path in just one place, so the paths that it reaches
// form one chain from the first, and the search follows that chain.

part of trie

spec fn agree_on(size: Int, a: [u8], b: [u8]) -> Bool {
  0 <= size <= min(a.size, b.size) and every i in 0..size { a[i] == b[i] }
}

spec fn Fork.is_taken(self, text: [u8], paths: [Path]) -> Bool {
  @path < paths.size
    and agree_on(@shared, text, paths[@path].text)
    and text.get(@shared) == @byte
    and paths[@path].text.get(@shared) != @byte
}

spec fn reaches(text: [u8], at: Int, paths: [Path]) -> Bool {
  0 <= at < paths.size and (at == 0 or paths[at].origin.is_taken(text, paths))
}

// Each path but the first starts at its own fork, which its text takes, further on than its parent.
spec fn are_linked(paths: [Path], forks: Map<Fork, Size>) -> Bool {
  paths.size > 0
    and (every fork, at in forks { 0 < at < paths.size and paths[at].origin == fork })
    and every at in 1..paths.size {
      origin = paths[at].origin
      forks.get(origin) == at
        and origin.path < at
        and origin.is_taken(paths[at].text, paths)
        and (origin.path == 0 or paths[origin.path].origin.shared < origin.shared)
    }
}

// Of two paths that a text reaches, the later is at or beyond the fork that it takes from the
// other.
proof fn fork_comes_first(trie: Trie, text: [u8], early: Int, late: Int) {
  require reaches(text, early, trie.paths), reaches(text, late, trie.paths), early < late
  claim any next in early + 1..=late {
    trie.paths[next].origin.path == early and reaches(text, next, trie.paths)
  }

  decreases late

  parent = trie.paths[late].origin.path
  if early < parent { fork_comes_first(trie, text, early, parent) }
  if parent < early { fork_comes_first(trie, text, parent, early) }
}
