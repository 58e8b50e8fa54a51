fn sizes_for(index: NamespaceIndex, length: Size) -> List<Size> {
  sizes = index.sizes_to_try("a".repeat(length))
  List.filled_by(sizes.count(), at => sizes.at(at))
}

test "every short size is tried, and only the long ones that match, in order" {
  namespaces = [3, 128, 9, 129, 300].map(size => "a".repeat(size)) + ["b", "b".repeat(200)]
  var index = NamespaceIndex.new()
  for some_of_them in namespaces.chunks(each(1, 7)) {
    index.add_all(some_of_them.map(namespace => namespace[..]))
  }

  expect sizes_for(index, 128) == [1, 3, 9, 128]
  expect sizes_for(index, each(129, 299)) == [1, 3, 9, 128, 129]
  expect sizes_for(index, 300) == [1, 3, 9, 128, 129, 300]
}
