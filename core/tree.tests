fn outline(sorted: [Str], boundaries: AsciiSet) -> List<Text> {
  branches(sorted, boundaries).map(branch => "{branch.namespace} {branch.start}..{branch.end}")
}

test "a branch comes after those inside it" {
  expect outline(["/a/b/1", "/a/b/2", "/a/c", "/d/1", "/d/2", "e"], "/")
    == ["/a/b/ 0..2", "/a/ 0..3", "/d/ 3..5", "/ 0..5"]
}

test "a shared beginning is cut back to a boundary" {
  expect outline(["/café/été", "/café/être"], "/") == ["/café/ 0..2"]
  expect outline(["report-1", "report-2"], "/") == []
  expect outline(["report-1", "report-2"], "-") == ["report- 0..2"]
}

test "repeats share a beginning, and a lone identifier doesn't" {
  expect outline(["/a/b", "/a/b"], "/") == ["/a/ 0..2"]
  expect outline(["/a/b"], "/") == []
  expect outline([], "/") == []
}

table Piece | text: Str {
  slash     | "/"
  hash      | "#"
  letter    | "a"
  folder    | "a/"
  accent    | "é"
  lookalike | "è"
}

fn text_of(pieces: [Piece]) -> Text { pieces.map(piece => piece.text).join("") }

test "the branches are what pairs of identifiers share" (drawn: List<List<Piece>>) {
  identifiers = drawn.map(each => text_of(each)).sorted()

  var expected = Set<Text>()
  for i, a in identifiers {
    for b in identifiers[..i] {
      var shared: Text = a.common_prefix(b)
      while not (shared.is_empty() or shared.ends_with("/") or shared.ends_with("#")) {
        _ = shared.pop()
      }

      if not shared.is_empty() { expected.add(shared) }
    }
  }

  found = branches(identifiers.map(identifier => identifier[..]), ascii_set("/#"))
  expect found.size == expected.size
    and expected.all(shared => found.any(b => b.namespace == shared))
  for branch in found {
    for i, identifier in identifiers {
      expect identifier.starts_with(branch.namespace) == (branch.start <= i < branch.end)
    }
  }
}

test "any namespace has a branch if an identifier begins with it" (
  drawn: List<List<Piece>>,
  pieces: [Piece; 2],
) {
  identifiers = drawn.map(each => text_of(each)).sorted()
  for count in 0..=2 {
    namespace = text_of(pieces[..count])
    branch = branch_for(namespace, identifiers.map(identifier => identifier[..]))
    expect (branch is none) == not identifiers.any(each => each.starts_with(namespace))
    for i, identifier in identifiers {
      expect identifier.starts_with(namespace) == (branch is some(b) and b.start <= i < b.end)
    }
  }
}

test "other branches take their places among the shared ones" {
  sorted: List<Str> = ["/a/b/1", "/a/b/2", "/d/e/1", "/f/1"]
  others = ["/d/", "/a/", "/d/e/", "/f/", "/g/"].filter_map(each => branch_for(each, sorted))
  ordered = in_tree_order(branches(sorted, "/") + others, proof_only(sorted))
  expect ordered.map(branch => branch.namespace) == ["/a/b/", "/a/", "/d/e/", "/d/", "/f/", "/"]
}

test "the shared branches are in tree order already" (drawn: List<List<Piece>>) {
  identifiers = drawn.map(each => text_of(each)).sorted()
  sorted = identifiers.map(identifier => identifier[..])
  found = branches(sorted, ascii_set("/#"))
  expect in_tree_order(found.reversed(), proof_only(sorted)) == found
}
