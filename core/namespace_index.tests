test "every short size is tried, and only the long ones that match, in order" {
  namespaces = [3, 128, 9, 129, 300].map(size => "a".repeat(size)) + ["b", "b".repeat(200)]
  var index = NamespaceIndex.new()
  together = each(0..=namespaces.size)
  index.add_all(namespaces[..together].map(namespace => namespace[..]))
  for namespace in namespaces[together..] { index.add(namespace) }

  expect index.sizes_to_try("a".repeat(128)).all() == [1, 3, 9, 128]
  expect index.sizes_to_try("a".repeat(each(129, 299))).all() == [1, 3, 9, 128, 129]
  expect index.sizes_to_try("a".repeat(300)).all() == [1, 3, 9, 128, 129, 300]
}
