// Says which of a text's beginnings are worth looking up, to find the namespaces that it has.
//
// Short namespaces have few sizes, so each of those is tried. Long ones can have thousands, and a
// lookup reads the whole beginning, so a trie picks out the ones that match.

import ./trie { Trie }

// Up to about this size, it's quicker to look up a beginning of each size than to search a trie.
const longest_short_namespace = 128

pub type NamespaceIndex {
  // These are in ascending order.
  short_sizes: List<Size>,
  long_namespaces: Trie,
}

pub fn NamespaceIndex.new() -> NamespaceIndex {
  NamespaceIndex { short_sizes: [], long_namespaces: Trie.new() }
}

// Long namespaces are quicker to find if they were added together, and not one at a time.
pub fn NamespaceIndex.add_all(edit self, namespaces: [Str]) {
  claim every namespace in namespaces { @has(namespace) }
  claim every other: Text {
    if (old self).has(other) { @has(other) }
  }

  var long = List<Str>()
  for at, namespace in namespaces {
    invariant every done in namespaces[..at] {
      if is_long(done) { long.has(done) } else { @short_sizes.has(done.size) }
    }

    if is_long(namespace) {
      long.push(namespace)
    } else if not @short_sizes.has(namespace.size) {
      @short_sizes.push(namespace.size)
      @short_sizes.sort()
    }
  }

  @long_namespaces.add_all(long)
}

// Returns the size of each namespace that the text begins with, and others, in ascending order.
pub fn NamespaceIndex.sizes_to_try(self, text: Str) -> Sizes {
  claim every namespace: Text {
    if @has(namespace) and text.starts_with(namespace) { result.joined().has(namespace.size) }
  }

  Sizes {
    short: @short_sizes,
    long: if is_long(text) { @long_namespaces.sizes_in(text) } else { [] },
  }
}

fn is_long(text: Str) -> Bool { text.size > longest_short_namespace }

// Two lists that are read as one. They aren't joined, so that most searches allocate nothing. Nor
// is this an Iterator, since `stet add` would warn users that each loop over it may not end.
pub type Sizes { short: [Size], long: List<Size> }

pub fn Sizes.count(self) -> Int { @short.size + @long.size }

pub fn Sizes.at(self, at: Int) -> Size {
  proved require 0 <= at < @count()
  claim result == @joined()[at]

  if at < @short.size { @short[at] } else { @long[at - @short.size] }
}

pub spec fn Sizes.joined(self) -> [Size] { @short + @long }

pub spec fn NamespaceIndex.has(self, namespace: Str) -> Bool {
  if namespace.size > longest_short_namespace {
    @long_namespaces.has(namespace)
  } else {
    @short_sizes.has(namespace.size)
  }
}
