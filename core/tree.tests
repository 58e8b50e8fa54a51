fn outline(sorted: [Str], boundaries: AsciiSet) -> List<Text> {
  branches(sorted, boundaries).map(branch => "{branch.namespace} {branch.start}..{branch.end}")
}

test "a branch comes after those inside it" {
  expect outline(["/a/b/1", "/a/b/2", "/a/c", "/d/1", "/d/2", "e"], "/")
    == ["/a/b/ 0..2", "/a/ 0..3", "/d/ 3..5", "/ 0..5"]
}

test "a shared beginning is cut back to a boundary" {
  expect outline(["/café/été", "/café/être"], "/") == ["/café/ 0..2"]
  expect outline(["report-1", "report-2"], "/") == []
  expect outline(["report-1", "report-2"], "-") == ["report- 0..2"]
}

test "repeats share a beginning, and a lone identifier doesn't" {
  expect outline(["/a/b", "/a/b"], "/") == ["/a/ 0..2"]
  expect outline(["/a/b"], "/") == []
  expect outline([], "/") == []
}

table Piece | text: Str {
  slash     | "/"
  hash      | "#"
  letter    | "a"
  folder    | "a/"
  accent    | "é"
  lookalike | "è"
}

test "the branches are what pairs of identifiers share" (drawn: List<List<Piece>>) {
  identifiers = drawn.map(pieces => pieces.map(piece => piece.text).join("")).sorted()

  var expected = Set<Text>()
  for i, a in identifiers {
    for b in identifiers[..i] {
      var shared: Text = a.common_prefix(b)
      while not (shared.is_empty() or shared.ends_with("/") or shared.ends_with("#")) {
        _ = shared.pop()
      }

      if not shared.is_empty() { expected.add(shared) }
    }
  }

  found = branches(identifiers.map(identifier => identifier[..]), ascii_set("/#"))
  expect found.size == expected.size
    and expected.all(shared => found.any(b => b.namespace == shared))
  for branch in found {
    for i, identifier in identifiers {
      expect identifier.starts_with(branch.namespace) == (branch.start <= i < branch.end)
    }
  }
}
