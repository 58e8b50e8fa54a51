test "every short size is tried, and only the long ones that match, largest first" {
  namespaces = [3, 128, 9, 129, 300].map(size => "a".repeat(size)) + ["b", "b".repeat(200)]
  var index = NamespaceIndex.new()
  for some_of_them in namespaces.chunks(each(1, 7)) {
    index.add_all(some_of_them.map(namespace => namespace[..]))
  }

  expect index.sizes_to_try("a".repeat(128)).list() == [128, 9, 3, 1]
  expect index.sizes_to_try("a".repeat(each(129, 299))).list() == [129, 128, 9, 3, 1]
  expect index.sizes_to_try("a".repeat(300)).list() == [300, 129, 128, 9, 3, 1]
}
