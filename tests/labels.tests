// Examples of made-up labels, as a caller sees them: their words, their accents, the names that are
// taken, and which of several namesakes gets the name.
import prefixes { Prefix, compact }
import ./helpers { added, declared, entry, numbered, total_of }

test "a label is made from whole words in plain letters" {
  (namespace, label) = each(
    ("/srv/share/Résumés/", "resumes"),
    ("/srv/share/Straße/", "strasse"),
    ("/srv/share/Łódź/", "lodz"),
    ("/srv/share/Søren/", "soren"),
    ("/srv/share/Verträge/", "vertrage"),
    ("/srv/share/Übersicht/", "uber"),
    ("/srv/Yazılım/", "yazilim"),
    ("/srv/Þórður/", "thordur"),
    ("https://example.org/docs/My%20Photos/", "photos"),
    ("https://example.org/pkg/%40babel/", "babel"),
  )
  expect declared(compact(numbered(namespace, 9), 1)) == ["{label} = {namespace}"]
}

test "a word that four letters would make rude is cut to eight" {
  (folder, label) = each(
    ("analytics/", "analytic"),
    ("%41nalytics/", "analytic"),
    ("Cocktails/", "cocktail"),
    ("nazionale/", "nazional"),
    ("documents/", "docu"),
    ("analysis/", "analysis"),
    ("dick/", "dick"),
  )
  namespace = "https://example.org/{folder}"
  expect declared(compact(numbered(namespace, 9), 5)) == ["{label} = {namespace}"]
}

test "a label's second word isn't cut to a rude one either" {
  agreed = [Prefix { label: "reports", namespace: "/other/" }]
  expect declared(compact(numbered("https://example.org/analytics/reports/", 9), 5, agreed))
    == ["reports = /other/", "reports_analytic = https://example.org/analytics/reports/"]
}

test "a number of more than eight digits is cut like any other word" {
  agreed = [entry("orders", "/other/")]
  report = compact(numbered("/orders/100000123/", 9), 5, agreed)
  expect report.added == [entry("orders_1000", "/orders/100000123/")] and total_of(report) == 167
  expect compact(numbered("/srv/orders/10000123/", 30), 5, agreed).added
    == [entry("orders_10000123", "/srv/orders/10000123/")]
}

test "a namespace with no word to name it is web if it begins with http, address or not" {
  (namespace, label) = each(("httpcomponents/2027/", "web"), ("/httpcomponents/2027/", "ns"))
  expect compact(numbered(namespace, 9), 5).added == [entry(label, namespace)]
}

test "a stray percent sign or another script just ends a word" {
  (folder, label) = each(
    ("100%cotton/", "cotton"),
    ("50%decaf/", "decaf"),
    ("Python入門/", "python"),
    ("写真/", "share"),
  )
  expect declared(compact(numbered("/srv/share/{folder}", 9), 1))
    == ["{label} = /srv/share/{folder}"]
}

test "an accent or an escape is kept in the namespace, and left out of its label" {
  namespace = each(
    "/home/Müller/",
    "/home/Mu\u{308}ller/",
    "https://example.org/wiki/M%C3%BCller/",
    "https://example.org/wiki/M%c3%bcller/",
  )
  compaction = compact(numbered(namespace, 9), 1)
  expect declared(compaction) == ["muller = {namespace}"]
  expect compaction.forms == numbered("muller:", 9)
  expect compaction.forms.map(form => compaction.legend.expand(form)) == numbered(namespace, 9)
}

test "a letter isn't read as part of an escape if its accent has no joined form" {
  (folder, label) = each(
    ("100%2e\u{329}ment/", "reports"),
    ("100%252e%CC%A9ment/", "reports"),
    ("100%2ement/", "ment"),
  )
  identifiers = numbered("/srv/reports/{folder}", 9)
  report = compact(identifiers, 5)
  expect declared(report) == ["{label} = /srv/reports/{folder}"]
  expect report.forms.map(form => report.legend.expand(form)) == identifiers
}

test "an accented name doesn't take the agreed label that has its plain letters" {
  agreed = [Prefix { label: "muller", namespace: "/other/" }]
  compaction = compact(numbered("/srv/share/projects/Müller/", 9), 1, agreed)
  expect declared(compaction)
    == ["muller = /other/", "muller_projects = /srv/share/projects/Müller/"]
  expect compaction.legend.expand("muller:1") == "/other/1"
}

test "two spellings of one name stay two namespaces" {
  identifiers = numbered("/srv/share/Müller/", 30) + numbered("/srv/share/Mu\u{308}ller/", 30)
  compaction = compact(identifiers, 2)
  expect declared(compaction)
    == ["muller = /srv/share/Mu\u{308}ller/", "muller_share = /srv/share/Müller/"]
  expect compaction.forms.map(form => compaction.legend.expand(form)) == identifiers
}

test "an agreed label isn't given to a new prefix" {
  agreed = [Prefix { label: "people", namespace: "/elsewhere/" }]
  expect declared(compact(numbered("https://example.org/v2/people/", 9), 1, agreed))
    == ["people = /elsewhere/", "people_v2 = https://example.org/v2/people/"]
}

test "a made-up label doesn't differ from an agreed one only in case" {
  agreed = [Prefix { label: "Users", namespace: "/srv/2026/users/" }]
  identifiers = numbered("/srv/2027/users/", 9)
  report = compact(identifiers, 5, agreed)
  expect declared(report) == ["Users = /srv/2026/users/", "users_2027 = /srv/2027/users/"]
  expect report.legend.expand("Users:1") == "/srv/2026/users/1"

  // A catalogued label still may.
  entry = Prefix { label: "users", namespace: "/srv/2027/users/" }
  expect compact(identifiers, 5, agreed, catalogue: [entry]).added == [entry]
}

test "a numbered label doesn't differ from an agreed one only in case" {
  agreed = [
    Prefix { label: "example", namespace: "/other/" },
    Prefix { label: "Example_Alt2", namespace: "/third/" },
  ]
  expect compact(numbered("https://www.example.org/", 9), 5, agreed).added
    == [Prefix { label: "example_alt3", namespace: "https://www.example.org/" }]
}

test "a new label is never an identifier's scheme" {
  compaction = compact(numbered("https://example.org/tel/", 9) + ["TEL:1"], 1)
  expect compaction.forms[0] == "tel_example:1" and compaction.forms[9] == "<TEL:1>"
}

test "a made-up label is never in the catalogue, in any case, even if that entry isn't used" {
  people = "https://example.org/people/"
  catalogue = [entry(each("PEOPLE", "people", "People"), each("/staff/", "no-boundary"))]
  expect added(numbered(people, 9), catalogue) == ["people_example = {people}"]
  expect added(
    numbered(people, 9),
    catalogue + [entry("People_Example", "/a/"), entry("PEOPLE_ALT2", "")],
  ) == ["people_alt3 = {people}"]
}

test "a label can be ruled out by an entry with an empty namespace" {
  documents = "https://example.org/documents/"
  expect added(numbered(documents, 9), [entry("docu", "")]) == ["docu_example = {documents}"]
}

test "the plain name goes to the prefix that saves more" {
  identifiers =
    numbered("https://example.org/v1/users/", 5) + numbered("https://example.org/v2/users/", 9)
  expect compact(identifiers, 2).added.map(prefix => prefix.label) == ["users_v1", "users"]
}

test "the plain name goes to the one that saves more alone, even if it isn't picked" {
  // That's the parent, but the two folders in it save more together.
  folder = "https://example.org/users/"
  identifiers = numbered("{folder}2026-01-09/", 9) + numbered("{folder}2027-01-09/", 9)
  expect compact(identifiers, 1).added.map(prefix => prefix.label) == ["users"]
  expect compact(identifiers, 2).added.map(prefix => prefix.label) == ["users_2026", "users_2027"]
}

test "a prefix isn't lost because a useless one has the same name" {
  // "users:" is no shorter than "users/", and "users_v2:" is too long to pay.
  identifiers = numbered("users/", 99) + numbered("/v2/users/", 20)
  expect declared(compact(identifiers, 1)) == ["users = /v2/users/"]
}

test "a folder isn't crowded out by a parent that saves less with the same name" {
  // As "photos", the parent would save 1 byte on each of 190, and the folder 6 on each of 100.
  identifiers = numbered("/photos/2025/", 90) + numbered("/photos/2026/", 100)
  expect declared(compact(identifiers, 1)) == ["photos = /photos/2026/"]
}

test "an invoice folder's label never has the number of another month or year" {
  var identifiers = List<Text>()
  for year in [2026, 2027] {
    for month in 1..=12 {
      identifiers.append(numbered("/invoices/{year}/{month}/", 40))
    }
  }

  added = compact(identifiers, 40).added
  expect added.has(Prefix { label: "invoices_alt3", namespace: "/invoices/2027/10/" })
  for prefix in added {
    suffix = prefix.label.trim_prefix("invoices_")
    expect suffix.to_u64() is none or prefix.namespace.contains("/{suffix}/")
  }
}

test "a last-resort number comes after _alt, and an earlier report's label is used as it is" {
  site = "https://www.example.org/"
  agreed: List<Prefix> = [Prefix { label: "example", namespace: "/other/" }]
  report = compact(numbered(site, 9), 5, agreed)
  expect declared(report) == ["example = /other/", "example_alt2 = {site}"]
  expect total_of(report) == 184

  earlier = Prefix { label: "example_2", namespace: site }
  expect compact(numbered(site, 9), 5, each(agreed, []), catalogue: [earlier]).added == [earlier]
  expect compact(numbered(site, 9), 5, agreed + [earlier]).forms == numbered("example_2:", 9)
}
