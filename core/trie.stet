// Finds the keys that a text begins with, in one pass over the text, however many keys there are.
//
// The trie is made of paths. The first is empty. Each other one spells a key, and forks from an
// earlier path at the first byte where the two differ. A key that's the beginning of a path needs
// none of its own, so adding a key never splits or copies what's there.

// Its multiples, taken as fractions of 2^64, are spread as evenly as can be.
const golden_ratio: u64 = 0x9e37_79b9_7f4a_7c15

data Path {
  text: Text,
  // The sizes of the keys that end along it, in ascending order.
  stops: List<Size>,
}

// Where a text leaves a path: how many bytes they share, and the text's next one.
data Fork { path: Size, shared: Size, byte: u8 }

pub type Trie { paths: List<Path>, forks: Map<Fork, Size> }

pub fn Trie.new() -> Trie { Trie { paths: [Path { text: "", stops: [] }], forks: Map() } }

pub fn Trie.add(edit self, key: Str) {
  var at = 0, shared = 0
  loop {
    shared = @paths[at].shared_with(key, shared)
    byte = key.get(shared) else return @paths[at].add_stop(key.size)
    fork = Fork { path: at, shared, byte }
    at = @forks.get(fork) else {
      @forks[fork] = @paths.size
      @paths.push(Path { text: key, stops: [key.size] })
      return
    }
  }
}

// Keys that are added in order can each fork from the one before, and a search is slow through a
// long chain of forks. So this scatters them, which keeps the chains short.
pub fn Trie.add_all(edit self, keys: [Str]) {
  var order = List.filled_by(keys.size, at => at)
  order.sort_by(at => u64(at) *% golden_ratio)
  for at in order { @add(keys[at]) }
}

// Returns the sizes of the keys that the text begins with, in ascending order.
pub fn Trie.sizes_in(self, text: Str) -> List<Size> {
  var sizes = List<Size>(), at = 0, shared = 0
  loop {
    path = @paths[at]
    shared = path.shared_with(text, shared)
    sizes.extend(path.stops[..path.stops.partition_point(stop => stop <= shared)])
    byte = text.get(shared) else return sizes
    at = @forks.get(Fork { path: at, shared, byte }) else return sizes
  }
}

// Returns how many bytes the text shares with the path. It doesn't compare those already known.
fn Path.shared_with(self, text: Str, known: Size) -> Size {
  known + @text.bytes[known..].common_prefix(text.bytes[known..]).size
}

fn Path.add_stop(edit self, size: Size) {
  at = @stops.partition_point(stop => stop < size)
  if @stops.get(at) != size { @stops.insert(at, size) }
}
