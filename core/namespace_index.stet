// Says which of a text's beginnings are worth looking up, to find the namespaces that it has.
//
// Short namespaces have few sizes, so each of those is tried. Long ones can have thousands, and a
// lookup reads the whole beginning, so a trie picks out the ones that match.

import ./trie { Trie }

// Up to about this size, it's quicker to look up a beginning of each size than to search a trie.
const longest_short_namespace = 128

pub type NamespaceIndex {
  // These are in ascending order.
  short_sizes: List<Size>,
  long_namespaces: Trie,
}

pub fn NamespaceIndex.new() -> NamespaceIndex {
  NamespaceIndex { short_sizes: [], long_namespaces: Trie.new() }
}

pub fn NamespaceIndex.add(edit self, namespace: Str) {
  claim @has(namespace)
  claim every other: Text {
    if (old self).has(other) { @has(other) }
  }

  if is_long(namespace) {
    @long_namespaces.add(namespace)
  } else if not @short_sizes.has(namespace.size) {
    @short_sizes.push(namespace.size)
    @short_sizes.sort()
  }
}

// Long namespaces are quicker to find if the trie gets them together, and not one at a time.
pub fn NamespaceIndex.add_all(edit self, namespaces: [Str]) {
  claim every namespace in namespaces { @has(namespace) }
  claim every other: Text {
    if (old self).has(other) { @has(other) }
  }

  var long = List<Str>()
  for at, namespace in namespaces {
    invariant every done in namespaces[..at] { long.has(done) or @has(done) }

    if is_long(namespace) { long.push(namespace) } else { @add(namespace) }
  }

  @long_namespaces.add_all(long)
}

// Returns the size of each namespace that the text begins with, and others, in ascending order.
pub fn NamespaceIndex.sizes_to_try(self, text: Str) -> Sizes {
  claim every namespace: Text {
    if @has(namespace) and text.starts_with(namespace) { result.all().has(namespace.size) }
  }

  if not is_long(text) { return :borrowed(@short_sizes) }
  :owned(@short_sizes + @long_namespaces.sizes_in(text))
}

fn is_long(text: Str) -> Bool { text.size > longest_short_namespace }

// Most texts are too short for a long namespace, and needn't have the sizes copied.
pub type Sizes = borrowed([Size]) | owned(List<Size>)

pub fn Sizes.all(self) -> [Size] {
  match self {
    :borrowed(sizes) => sizes
    :owned(sizes) => sizes
  }
}

pub spec fn NamespaceIndex.has(self, namespace: Str) -> Bool {
  if namespace.size > longest_short_namespace {
    @long_namespaces.has(namespace)
  } else {
    @short_sizes.has(namespace.size)
  }
}
