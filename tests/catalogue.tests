// Examples of what a catalogue does, as a caller sees it.
import prefixes { Options, Prefix, well_known }
import ./helpers { added, entry, numbered, total_of, whole }

test "a catalogue is refused as agreed prefixes are, even if nothing would use it" {
  expect prefixes.compact([], 0, catalogue: [
    entry("a", "/x/"),
    entry("a", "/y/"),
  ]) fails :conflicting_label("a")
  expect prefixes.compact([], 0, catalogue: [entry("a:b", "/x/")]) fails :invalid_label("a:b")
  expect prefixes.compact([], 0, catalogue: [entry("<a", "/x")]) fails :invalid_label("<a")
}

test "an error in the agreed prefixes comes before one in the catalogue" {
  expect added([], [entry("<a", "/x/")], [entry("<b", "/x/")]) fails :invalid_label("<b")
}

test "a catalogue may have repeats, synonyms and clashes with agreed prefixes" {
  catalogue = [entry("a", "/x/"), entry("a", "/x/"), entry("b", "/x/"), entry("A", "/y/")]
  agreed = [entry("a", "/z/")]
  expect prefixes.compact([], 5, agreed, catalogue: catalogue).legend.prefixes() == agreed
}

test "a catalogued namespace is a candidate even if it isn't a longest shared beginning" {
  report = prefixes.compact(numbered("https://example.org/v1/", 9), 5, catalogue: [
    entry("ex", "https://example.org/"),
  ])
  expect report.added == [entry("ex", "https://example.org/")]
  expect report.forms == numbered("ex:v1/", 9)
}

test "a catalogued namespace may pay with a single identifier" {
  // The declaration takes 4 bytes, and ":1" is 5 fewer than "<urn:1>".
  expect added(["urn:1"], [entry("", "urn:")], options: Options { declaration_overhead: 0 })
    == [" = urn:"]
  expect added(["urn:1"], [entry("", "urn:")], options: Options { declaration_overhead: 1 }) == []
}

test "a catalogued prefix has to pay with its first free label, and no other is tried" {
  expect added(numbered("/a/b/", 9), [entry("a_long_label", "/a/b/")]) == []
  expect added(numbered("/a/b/", 9), [entry("a_long_label", "/a/b/"), entry("x", "/a/b/")]) == []
}

test "a catalogued label is written exactly as it was given" {
  label = each("", "FOAF", "www", "2é -", "a_label_of_more_than_22_bytes")
  namespace = "https://example.org/a/rather/long/namespace/"
  report = prefixes.compact(numbered(namespace, 9), 5, catalogue: [entry(label, namespace)])
  expect report.added == [entry(label, namespace)] and report.forms == numbered("{label}:", 9)
}

const terms = "http://purl.org/dc/terms/"

fn dublin_core() -> List<Prefix> { [entry("dcterms", terms), entry("dc", terms)] }

test "a namespace gets the first of its labels that isn't exactly an agreed one" {
  expect added(numbered(terms, 9), dublin_core()) == ["dcterms = {terms}"]
  expect added(numbered(terms, 9), dublin_core(), [entry("DCTERMS", "/other/")])
    == ["dcterms = {terms}"]

  report =
    prefixes.compact(numbered(terms, 9), 5, [entry("dcterms", "/other/")], catalogue: dublin_core())
  expect report.added == [entry("dc", terms)] and report.legend.namespace("dcterms") == "/other/"
}

test "a label that's a scheme in any case isn't free, and one is made up if none is" {
  expect added(numbered(terms, 9) + ["DcTerms:1"], dublin_core()) == ["dc = {terms}"]
  expect added(numbered(terms, 9) + ["dc:1"], [entry("DC", terms)]) == ["terms = {terms}"]
  expect added(numbered(terms, 9) + [":1"], [entry("", terms)]) == ["terms = {terms}"]
  expect added(numbered(terms, 9) + ["dcterms:1"], dublin_core(), [entry("dc", "/x/")])
    == ["terms = {terms}"]
}

test "an agreed namespace doesn't get its catalogued label" {
  report =
    prefixes.compact(numbered(terms, 9), 5, [entry("metadata", terms)], catalogue: dublin_core())
  expect report.added == [] and report.forms[0] == "metadata:1"
}

test "an entry is only added if it ends at an allowed boundary" {
  obo = "http://purl.obolibrary.org/obo/"
  (identifiers, catalogue) =
    (numbered("{obo}GO_000000", 9), [entry("GO", "{obo}GO_"), entry("all", "")])
  expect added(identifiers, catalogue) == ["obo = {obo}"]

  report =
    prefixes.compact(identifiers, 5, [], Options { boundaries: ascii_set("/#:_") }, catalogue)
  expect report.added == [catalogue[0]] and report.forms[0] == "GO:0000001"
}

test "catalogued and made-up prefixes share the limit, and are listed together" {
  identifiers =
    numbered("/srv/alpha/", 9) + numbered("/srv/beta/", 9) + numbered("/srv/gamma/long/", 9)
  catalogue = [entry("B", "/srv/beta/")]
  expect added(identifiers, catalogue)
    == ["alpha = /srv/alpha/", "B = /srv/beta/", "long = /srv/gamma/long/"]
  expect prefixes.compact(identifiers, 1, catalogue: catalogue).added
    == [entry("long", "/srv/gamma/long/")]
}

test "a series keeps its labels, and each report declares only what it uses" {
  var catalogue = List<Prefix>()
  for (year, label) in [(2026, "users"), (2027, "users_2027"), (2026, "users")] {
    report = prefixes.compact(numbered("/srv/{year}/users/", 9), 5, catalogue: catalogue)
    expect report.legend.prefixes() == [entry(label, "/srv/{year}/users/")]
    catalogue += report.added
  }
}

test "the ready-made catalogue has nine entries, and can be extended" {
  expect well_known.map(prefix => "{prefix}") == [
    "rdf = http://www.w3.org/1999/02/22-rdf-syntax-ns#",
    "rdfs = http://www.w3.org/2000/01/rdf-schema#",
    "xsd = http://www.w3.org/2001/XMLSchema#",
    "owl = http://www.w3.org/2002/07/owl#",
    "skos = http://www.w3.org/2004/02/skos/core#",
    "dcterms = http://purl.org/dc/terms/",
    "foaf = http://xmlns.com/foaf/0.1/",
    "schema = https://schema.org/",
    "doi = https://doi.org/",
  ]

  expect added(
    numbered(terms, 9) + numbered("/srv/staff/", 9),
    well_known + [entry("S", "/srv/staff/")],
  ) == ["S = /srv/staff/", "dcterms = {terms}"]
}

test "only the well-known prefixes that pay are declared" {
  rdf = entry("rdf", "http://www.w3.org/1999/02/22-rdf-syntax-ns#")
  rdfs = entry("rdfs", "http://www.w3.org/2000/01/rdf-schema#")
  identifiers =
    numbered(rdf.namespace, 9) + numbered(rdfs.namespace, 9) + ["http://xmlns.com/foaf/0.1/knows"]

  report = prefixes.compact(identifiers, 5, catalogue: well_known)
  expect report.added == [rdf, rdfs] and total_of(report) == 225
  expect report.forms[18] == "http://xmlns.com/foaf/0.1/knows"

  limited = prefixes.compact(identifiers, 1, catalogue: well_known)
  expect limited.added == [rdf] and total_of(limited) == 468
}

test "a catalogued namespace loses to a longer beginning that saves more" {
  expect added(numbered("https://doi.org/10.1038/", 9), well_known)
    == ["doi_10 = https://doi.org/10.1038/"]
}

test "a catalogued namespace can be kept whole, even if its label isn't free" {
  papers = numbered("https://doi.org/10.1038/", 9)
  report = prefixes.compact(papers, 5, [], whole, well_known)
  expect report.added == [entry("doi", "https://doi.org/")] and report.forms[0] == "doi:10.1038/1"
  expect added(papers + ["DOI:10.1000/182"], well_known, [], whole)
    == ["doi_alt2 = https://doi.org/"]
}

test "a namespace is kept whole if it's agreed too, but not if it's only agreed" {
  (papers, agreed) = (numbered("https://doi.org/10.1038/", 9), [entry("paper", "https://doi.org/")])
  expect added(papers, well_known, agreed, whole) == []
  expect added(papers, [], agreed, whole) == ["doi = https://doi.org/10.1038/"]
}

test "a namespace is kept whole even if its own label doesn't pay" {
  expect added(numbered("/a/some/long/folder/", 9), [entry("a_long_label", "/a/")], [], whole) == []
}

test "a catalogued beginning may be inside a namespace that's kept whole" {
  nature = entry("nature", "https://doi.org/10.1038/")
  expect added(numbered(nature.namespace, 9), well_known + [nature], [], whole) == ["{nature}"]
}

test "a namespace of any size is kept whole, and one that's only like it isn't" {
  folder = "/" + "-".repeat(each(9, 125, 126, 127, 300))
  catalogue = [entry("K", "{folder}/"), entry("L", "{folder}-/a/")]
  expect added(
    numbered("{folder}/some/users/", 9) + numbered("{folder}-/users/", 9),
    catalogue,
    [],
    whole,
  ) == ["users = {folder}-/users/", "K = {folder}/"]
}

test "a namespace that doesn't end at a boundary isn't kept whole" {
  catalogue = [entry("x", each("https://doi.org/10.", ""))]
  expect added(numbered("https://doi.org/10.1038/", 9), catalogue, [], whole)
    == ["doi = https://doi.org/10.1038/"]
}

test "a beginning that's ruled out doesn't take a name from one that isn't" {
  identifiers = numbered("/kept/whole/for/readers/users/", 9) + numbered("/other/users/", 9)
  expect added(identifiers, [entry("K", "/kept/")], [], whole)
    == ["K = /kept/", "users = /other/users/"]
}

test "http:// and https:// themselves aren't kept whole, but what's catalogued inside them is" {
  web = entry("web", each("http://", "https://"))
  (people, ex) = ("{web.namespace}example.org/people/", entry("ex", "{web.namespace}example.org/"))
  expect added(numbered(people, 9), [web], [], whole) == ["people = {people}"]

  report = prefixes.compact(numbered(people, 9), 5, [], whole, [web, ex])
  expect report.added == [ex] and report.forms[0] == "ex:people/1"
}

test "http:// and https:// are still candidates, with their catalogue labels" {
  web = entry("W", each("http://", "https://"))
  expect added(numbered(web.namespace, 9), [web], [], whole) == ["{web}"]
}

test "every other broad namespace is kept whole" {
  (namespace, rest) =
    each(("/srv/", ""), ("ftp://", ""), ("HTTPS://", ""), ("https:/", "/"), ("https:", "//"))
  broad = entry("B", namespace)
  expect added(numbered("{namespace}{rest}example.org/people/", 9), [broad], [], whole)
    == ["{broad}"]
}
