fn trie_of(keys: [Text]) -> Trie {
  var trie = Trie.new()
  for key in keys { trie.add(key) }
  trie
}

test "a text's keys are found, whichever was added first" {
  keys: List<Text> = ["/a/", "/a/b/", "/a/c/", "/a/b/c/", "/b/"]
  trie = trie_of(each(keys, keys.reversed()))
  expect trie.sizes_in("/a/b/c/1") == [3, 5, 7]
  expect trie.sizes_in("/a/c/") == [3, 5]
  expect trie.sizes_in("/a/b") == [3]
  expect trie.sizes_in(each("", "/", "/c/", "x/a/")) == []
}

// So few letters that keys often begin each other. The last two share their first byte.
table Letter | text: Str {
  plain      | "a"
  acute      | "é"
  grave      | "è"
}

test "exactly the keys that begin a text are found" (words: List<List<Letter>>, held_back: u8) {
  texts = words.map(word => word.map(letter => letter.text).join(""))
  keys = texts.last_items(max(texts.size - Int(held_back) % 4, 0))
  one_by_one = trie_of(keys)
  var together = Trie.new()
  together.add_all(keys.map(key => key[..]))
  for text in texts + texts.map(text => text + text) {
    sizes = Set.of(keys.filter(key => text.starts_with(key)).map(key => key.size)).keys().sorted()
    expect one_by_one.sizes_in(text) == sizes and together.sizes_in(text) == sizes
  }
}
