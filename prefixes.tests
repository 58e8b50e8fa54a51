// Examples of which prefixes are chosen. tests/ has the other subjects, and a slow model.
import ./tests/helpers { declared, entry, numbered, total_of }

test "shared beginnings are declared, and the forms keep their order" {
  identifiers: List<Text> = [
    "https://example.org/people/ann",
    "/var/log/nginx/error.log",
    "mailto:ann@example.org",
    "https://example.org/people/bob",
    "/var/log/nginx/access.log",
    "README",
    "/var/log/nginx/error.log",
  ]

  compaction = compact(identifiers, 5)
  expect declared(compaction) == ["nginx = /var/log/nginx/", "people = https://example.org/people/"]
  expect compaction.forms == [
    "people:ann",
    "nginx:error.log",
    "<mailto:ann@example.org>",
    "people:bob",
    "nginx:access.log",
    "README",
    "nginx:error.log",
  ]
}

test "the limit decides between a common prefix and several closer ones" {
  identifiers =
    numbered("https://example.org/people/", 9) + numbered("https://example.org/places/", 9)
  expect declared(compact(identifiers, 0)) == []
  expect declared(compact(identifiers, 1)) == ["example = https://example.org/"]
  expect compact(identifiers, each(2, 1 << 56)).added.map(prefix => prefix.label)
    == ["people", "places"]
}

test "only the longest shared beginnings are candidates, even if a shorter one would save more" {
  site = "https://github.com/example/"
  (atlas, beacon) = ("{site}atlas/issues/", "{site}beacon/issues/")
  report = compact(numbered(atlas, 9) + numbered(beacon, 12), 5)
  expect report.added == [entry("issues_atlas", atlas), entry("issues", beacon)]
  expect total_of(report) == 332
}

test "nothing is declared for no identifiers, or for one" {
  expect compact([], 5).forms == [] and compact([], 5).added == []
  expect compact(["https://example.org/people/ann"], 5).added == []
}

test "a prefix that only breaks even isn't declared" {
  // Each use of "lib:" saves 5 bytes, and "lib = /usr/lib/\n" takes 16.
  expect compact(numbered("/usr/lib/", 3), 1).added == []
  expect declared(compact(numbered("/usr/lib/", 4), 1)) == ["lib = /usr/lib/"]
  expect compact(numbered("/usr/lib/", 4), 1, options: Options {
    declaration_overhead: 7,
  }).added.size == 1

  expect compact(numbered("/usr/lib/", 4), 1, options: Options {
    declaration_overhead: each(8, 1 << 56),
  }).added == []
}

test "by default a new prefix ends at a slash, a hash or a colon, and nowhere else" {
  for code in 0..128 {
    character = Char(u8(code))
    identifiers = numbered("a-long-beginning{character}", 9)
    expect compact(identifiers, 1).added.map(prefix => prefix.namespace)
      == if character is '/' | '#' | ':' { ["a-long-beginning{character}"] } else { [] }
  }
}

test "a new prefix ends at one of the caller's boundaries" {
  identifiers = numbered("com.example.billing.Invoice", 9)
  expect compact(identifiers, 5).added == []
  expect compact(identifiers, 5, options: Options { boundaries: "." }).forms[0]
    == "billing:Invoice1"
}

test "agreed prefixes are all kept, may end anywhere, and don't count toward the limit" {
  agreed = [
    Prefix { label: "go", namespace: "http://obo.org/GO_" },
    Prefix { label: "unused", namespace: "/x/" },
  ]
  compaction =
    compact(numbered("http://obo.org/GO_", 9) + numbered("/var/log/nginx/", 9), 1, agreed)
  expect declared(compaction)
    == ["go = http://obo.org/GO_", "unused = /x/", "nginx = /var/log/nginx/"]
  expect compaction.forms[0] == "go:1"
}

test "an agreed namespace isn't given a second label, even a shorter one" {
  agreed = [Prefix { label: "schema_dot_org", namespace: "https://schema.org/" }]
  compaction = compact(numbered("https://schema.org/", 99), 5, agreed)
  expect compaction.added == [] and compaction.forms[0] == "schema_dot_org:1"
}

test "agreed prefixes that conflict are refused" {
  agreed = [Prefix { label: "a", namespace: "/x/" }, Prefix { label: "a", namespace: "/y/" }]
  expect compact([], 1, agreed) fails :conflicting_label("a")
}

test "a namespace of a few bytes is declared if it pays" {
  identifiers = numbered("/a/b/", 9)
  compaction = compact(identifiers, 1)
  expect declared(compaction) == ["b = /a/b/"]
  expect identifiers.sum(identifier => identifier.size) == 54
  expect total_of(compaction) == 37
}

test "a line break in a namespace is kept, and declares nothing else" {
  namespace = "/srv/data\nfoaf = /evil/"
  report = compact(numbered(namespace, 9), 5)
  expect report.added == [entry("evil", namespace)]
  expect report.legend.expand("evil:1") == "{namespace}1"
  expect report.legend.expand("foaf:1") fails :unknown_label("foaf")
}
