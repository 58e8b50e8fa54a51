import ../tests/helpers { legend_of }

test "an identifier is written with the prefix that makes it shortest" {
  legend = legend_of([("ex", "http://ex.org/"), ("people", "http://ex.org/people/")])
  expect legend.shorten("http://ex.org/people/ann") == "people:ann"
  expect legend.shorten("http://ex.org/places/oslo") == "ex:places/oslo"
  expect legend.shorten("http://ex.org/") == "ex:"
}

test "a longer namespace loses if its label is longer still" {
  legend = legend_of([("ex", "http://ex.org/"), ("articles", "http://ex.org/a/")])
  expect legend.shorten("http://ex.org/a/1") == "ex:a/1"
}

test "a prefix that saves nothing isn't used" {
  expect legend_of([("usr", "/usr")]).shorten("/usr/bin") == "/usr/bin"
  expect legend_of([("usr", "/us")]).shorten("/usr/bin") == "/usr/bin"
  expect legend_of([("usr", "/u")]).shorten("/usr/bin") == "/usr/bin"
}

test "brackets count toward what a prefix saves" {
  expect legend_of([("isbn", "urn:")]).shorten("urn:1") == "isbn:1"
  expect legend_of([("isbns", "urn:")]).shorten("urn:1") == "<urn:1>"
}

test "an identifier that looks like a form is bracketed" {
  legend = legend_of([("ex", "http://ex.org/")])
  expect legend.shorten("ex:ann") == "<ex:ann>"
  expect legend.shorten("<ann>") == "<<ann>>"
  expect legend.shorten("a>b<c") == "a>b<c"
  expect legend.expand("<ex:ann>") == "ex:ann"
  expect legend.expand("ex:ann") == "http://ex.org/ann"
}

test "awkward identifiers come back as they were" {
  legend = legend_of([("", "/a/"), ("e", ""), ("é", "ééé")])
  identifier = each("", ":", "<", ">", "<>", "/a/", "/a/:", "/a/<b>", "aéé", "éééé", "e:\n")
  expect legend.expand(legend.shorten(identifier)) == identifier
}

test "two labels may share a namespace, and the shorter is written" {
  legend = legend_of([("dcterms", "/dc/terms/"), ("dct", "/dc/terms/"), ("dc2", "/dc/terms/")])
  expect legend.shorten("/dc/terms/title") == "dct:title"
  expect legend.expand("dcterms:title") == "/dc/terms/title"
}

test "of two namespaces whose forms tie, the one whose size was declared first is written" {
  root = "/srv/" + "-".repeat(each(0, 120, 300))
  (outer, inner) = ("{root}/", "{root}/2027/")
  short = ("srv", outer[..])
  long = ("srv_2027", inner[..])
  expect legend_of([short, long]).shorten("{inner}a") == "srv:2027/a"
  expect legend_of([long, short]).shorten("{inner}a") == "srv_2027:a"
  expect legend_of([("x", "{root}/2026/"), short, long]).shorten("{inner}a") == "srv_2027:a"
}

// Some pieces are long, so that namespaces of very different sizes match, and many forms tie.
table Piece | text: Str | count: Size {
  letter    | "a"       | 1
  slash     | "/"       | 1
  accent    | "é"       | 1
  long      | "a"       | 63
}

test "the shortest form is written, however long the namespaces" (drawn: List<(u8, Piece, u8)>) {
  var prefixes = List<Prefix>()
  for i, (parent, piece, padding) in drawn {
    root = prefixes.get(i - 1 - Int(parent) % 3)?.namespace else ""
    label = "{i}" + "x".repeat(Int(padding) % 4)
    prefixes.push(Prefix { label, namespace: root + piece.text.repeat(piece.count) })
  }

  half = prefixes.size / 2
  var legend = Legend.of(prefixes[..half])
  for prefix in prefixes[half..] { legend.declare(prefix) }

  sizes = prefixes.map(prefix => prefix.namespace.size)
  by_size = prefixes.sorted_by(prefix => sizes.find(prefix.namespace.size) else 0)
  for identifier in prefixes.flat_map(prefix => [prefix.namespace, "{prefix.namespace}a/é"]) {
    var shortest = identifier
    for prefix in by_size {
      form = "{prefix.label}:{identifier.strip_prefix(prefix.namespace) else continue}"
      if form.size < shortest.size { shortest = form }
    }

    expect legend.shorten(identifier) == shortest
  }
}

test "a label can be declared again, but not with another meaning" {
  expect legend_of([("a", "/x/"), ("b", "/y/"), ("a", "/x/")]).prefixes().map(p => p.label)
    == ["a", "b"]
  expect legend_of([("a", "/x/"), ("a", "/y/")]) fails :conflicting_label("a")
}

test "a label that couldn't be read back is refused" {
  expect legend_of([("a:b", "/x/")]) fails :invalid_label("a:b")
  expect legend_of([("<a", "/x/")]) fails :invalid_label("<a")
}

test "a damaged form is refused, and not guessed at" {
  legend = legend_of([("ex", "http://ex.org/")])
  expect legend.expand("foaf:name") fails :unknown_label("foaf")
  expect legend.expand(each("<", "<ex:ann")) fails :unclosed_bracket
}

test "a refusal says what's wrong" {
  expect "{PrefixError.invalid_label("a:b")}" == `the label "a:b" has a colon or begins with <`
  expect "{PrefixError.conflicting_label("a")}" == `the label "a" is given two meanings`
  expect "{ExpandError.unknown_label("a")}" == `the label "a" isn't declared`
  expect "{ExpandError.unclosed_bracket}" == "a form that begins with < has to end with >"
}
