// Finds the keys that a text begins with, in one pass over the text, however many keys there are.
//
// The trie is made of paths. The first is empty. Each other one spells a key, and forks from an
// earlier path at the first byte where the two differ. A key that's the beginning of a path needs
// none of its own, so adding a key never splits or copies what's there.

part proofs/trie

// Its multiples, taken as fractions of 2^64, are spread as evenly as can be.
const golden_ratio: u64 = 0x9e37_79b9_7f4a_7c15

data Path {
  text: Text,
  // The sizes of the keys that end along it, in ascending order.
  stops: List<Size>,
  // The fork that leads to it, which means nothing for the first path.
  origin: ProofOnly<Fork>,
}

// Where a text leaves a path: how many bytes they share, and the text's next one.
data Fork { path: Size, shared: Size, byte: u8 }

pub type Trie { paths: List<Path>, forks: Map<Fork, Size> }
  claim are_linked(@paths, @forks)
  claim every path in @paths { path.stops.is_sorted() }

pub fn Trie.new() -> Trie {
  first = Path { text: "", stops: [], origin: proof_only(Fork { path: 0, shared: 0, byte: 0 }) }
  Trie { paths: [first], forks: Map() }
}

pub fn Trie.add(edit self, key: Str) {
  claim @has(key)
  claim every other: Text {
    if (old self).has(other) { @has(other) }
  }

  var at = 0, shared = 0
  loop {
    invariant identical(self, old self)
    invariant reaches(key, at, @paths) and agree_on(shared, key, @paths[at].text)
    decreases @paths.size - at

    shared = @paths[at].shared_with(key, shared)
    byte = key.get(shared) else return insert_in_order(edit @paths[at].stops, key.size)
    fork = Fork { path: at, shared, byte }
    at = @forks.get(fork) else {
      @forks[fork] = @paths.size
      @paths.push(Path { text: key, stops: [key.size], origin: proof_only(fork) })
      return
    }
  }
}

// Keys that are added in order can each fork from the one before, and a search is slow through a
// long chain of forks. So this scatters them, which keeps the chains short.
pub fn Trie.add_all(edit self, keys: [Str]) {
  claim every key in keys { @has(key) }
  claim every other: Text {
    if (old self).has(other) { @has(other) }
  }

  var order: List<Size> = List.filled_by(keys.size, at => at)
  order.sort_by(at => u64(at) *% golden_ratio)
  for done, at in order {
    invariant every earlier in order[..done] { @has(keys[earlier]) }

    @add(keys[at])
  }
}

// Returns the sizes of the keys that the text begins with, in ascending order.
pub fn Trie.sizes_in(self, text: Str) -> List<Size> {
  claim every key: Text {
    if @has(key) and text.starts_with(key) { result.has(key.size) }
  }

  var sizes = List<Size>(), at = 0, shared = 0
  loop {
    // The search is on the text's chain of paths, and has every stop from the earlier ones.
    invariant reaches(text, at, @paths) and agree_on(shared, text, @paths[at].text)
    invariant every earlier in 0..at {
      if reaches(text, earlier, @paths) {
        every stop in @paths[earlier].stops {
          if agree_on(stop, text, @paths[earlier].text) { sizes.has(stop) }
        }
      }
    }

    decreases @paths.size - at

    path = @paths[at]
    shared = path.shared_with(text, shared)
    sizes.extend(path.stops[..path.stops.partition_point(stop => stop <= shared)])
    prove every later in at + 1..@paths.size {
      if reaches(text, later, @paths) {
        text.get(shared) is some(byte)
          and @forks.get(Fork { path: at, shared, byte }) is some(next)
          and next <= later
      }
    } by {
      fork_comes_first(self, text, at, later)
    }

    byte = text.get(shared) else return sizes
    at = @forks.get(Fork { path: at, shared, byte }) else return sizes
  }
}

// Returns how many bytes the text shares with the path. It doesn't compare those already known.
fn Path.shared_with(self, text: Str, known: Size) -> Size {
  proved require agree_on(known, text, @text)
  claim result >= known and agree_on(result, text, @text)
  claim result == min(text.size, @text.size) or text[result] != @text[result]

  known + @text.bytes[known..].common_prefix(text.bytes[known..]).size
}

fn insert_in_order(edit stops: List<Size>, size: Size) {
  proved require stops.is_sorted()
  claim stops.is_sorted() and stops.has(size) and every stop in old stops { stops.has(stop) }

  at = stops.partition_point(stop => stop < size)
  if stops.get(at) != size { stops.insert(at, size) }
}

pub spec fn Trie.has(self, key: Str) -> Bool {
  opaque

  any at, path in @paths {
    reaches(key, at, @paths) and agree_on(key.size, key, path.text) and path.stops.has(key.size)
  }
}
