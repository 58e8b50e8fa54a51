// Checks the package from outside, against a slow model that's written from its documents.
import prefixes { Options, Prefix }

// So few pieces that identifiers often share beginnings, labels clash and brackets are needed.
table Piece | text: Str {
  site      | "http://example.org/"
  docs      | "docs/"
  long      | "internationalization#"
  version   | "v1/"
  accent    | "é"
  scheme    | "docs:"
  bracket   | "<"
}

type Few = Int where 0 <= it <= 4

// The default boundaries, and others that cut the pieces in their middles, everywhere or nowhere.
table Boundaries | characters: Str {
  usual          | "/#:"
  slash          | "/"
  punctuation    | ".<#"
  letters        | "sn1"
  many           | "/#:.<aeiost"
  nowhere        | ""
}

// Generated numbers lean toward the ends of their range, so these are reduced to spread them out.
data Settings { boundaries: Boundaries, overhead: u8, limit: u8 }

fn Settings.options(self) -> Options {
  Options {
    boundaries: ascii_set_where(byte => @boundaries.characters.bytes.has(byte)),
    declaration_overhead: Int(@overhead) % 41,
  }
}

// A text that begins like the one before it, and how many extra times it appears.
data Walk<Part> { kept: Few, first: Part, second: Part?, repeats: Few }

fn texts_of<Part>(walks: [Walk<Part>], text_of: fn(Part) -> Text) -> List<Text> {
  var texts = List<Text>(), parts = List<Text>()
  for walk in walks {
    parts.truncate(walk.kept)
    parts.push(text_of(walk.first))
    if walk.second is some(second) { parts.push(text_of(second)) }
    texts.grow_by(walk.repeats + 1, parts.join(""))
  }

  texts
}

type Drawn = Walk<Piece>

fn identifiers_of(drawn: [Drawn]) -> List<Text> { texts_of(drawn, piece => piece.text) }

// An agreed prefix, which is cut from one of the identifiers at any character.
data Cut { identifier: u8, size: u8 }

fn agreed_of(cuts: [Cut?], identifiers: [Text]) -> List<Prefix> {
  var agreed = List<Prefix>()
  for i, label in ["docs", "", "rather_a_long_label"] {
    cut = cuts[i] else continue
    identifier = identifiers[Int(cut.identifier) % identifiers.size]
    agreed.push(Prefix { label, namespace: identifier.first_bytes(Int(cut.size) % 48) })
  }

  agreed
}

fn is_web_address(text: Str) -> Bool { text.starts_with("http://") or text.starts_with("https://") }

// The length of the declarations, and of the shortest form of each identifier.
fn total_length(identifiers: [Text], declared: [Prefix], options: Options) -> Int {
  var total =
    declared.sum(prefix => prefix.label.size + prefix.namespace.size + options.declaration_overhead)
  for identifier in identifiers {
    var shortest = identifier.size
    if not is_web_address(identifier)
        and (identifier.starts_with("<") or identifier.contains(":")) {
      shortest += "<>".size
    }

    for prefix in declared {
      remainder = identifier.strip_prefix(prefix.namespace) else continue
      form = "{prefix.label}:{remainder}"
      if not is_web_address(form) { shortest = min(shortest, form.size) }
    }

    total += shortest
  }

  total
}

// Tries every set of the choices, and returns the shortest total for each limit from 0 to `most`.
fn shortest_totals(
  identifiers: [Text],
  declared: [Prefix],
  choices: [Prefix],
  most: Size,
  options: Options,
) -> List<Int> {
  var shortest = List.filled(most + 1, total_length(identifiers, declared, options))
  if most == 0 { return shortest }
  for i, choice in choices {
    totals = shortest_totals(identifiers, declared + [choice], choices[..i], most - 1, options)
    for others, total in totals { shortest[others + 1] = min(shortest[others + 1], total) }
  }

  shortest
}

fn expect_every_rule(
  identifiers: [Text],
  limit: Size,
  agreed: [Prefix],
  options: Options,
  catalogue: [Prefix] = [],
) {
  compaction = prefixes.compact(identifiers, limit, agreed, options, catalogue)
  added = compaction.added
  declared = compaction.legend.prefixes()
  expect declared == agreed + added and added.size <= limit
  expect added.map(prefix => prefix.namespace).is_sorted()

  // A reader has only the declarations.
  reader = prefixes.Legend.of(declared)
  expect compaction.forms.map(form => reader.expand(form)) == identifiers

  total = total_length(identifiers, declared, options)
  expect total_length([], declared, options) + compaction.forms.sum(form => form.size) == total
  for prefix in added {
    expect options.boundaries.has(prefix.namespace[prefix.namespace.size - 1])
    expect declared.count(other => other.namespace == prefix.namespace) == 1
    expect total < total_length(identifiers, declared.filter(other => other != prefix), options)
  }
}

test "every rule holds by default" (drawn: [Drawn; 8], cuts: [Cut?; 3], limit: Few) {
  identifiers = identifiers_of(drawn)
  agreed = agreed_of(cuts, identifiers)
  expect_every_rule(identifiers, limit, agreed, Options {})

  // The default overhead is that of declarations which are printed one to a line.
  declared = prefixes.compact(identifiers, limit, agreed).legend.prefixes()
  expect declared.sum(prefix => "{prefix}\n".size) == total_length([], declared, Options {})
}

test "every rule holds with any options and limit" (
  drawn: [Drawn; 40],
  cuts: [Cut?; 3],
  settings: Settings,
) {
  identifiers = identifiers_of(drawn)
  for limit in [Int(settings.limit) % 16, 1 << 56] {
    expect_every_rule(identifiers, limit, agreed_of(cuts, identifiers), settings.options())
  }
}

test "every rule holds at each limit, up to more than is needed" {
  // Every folder is worth a prefix, and which are best changes with the limit.
  identifiers =
    List.filled_by(300, i => "http://example.org/area{i % 3}/shelf{i * i % 17}--------/{i}")
  options = Options { declaration_overhead: each(0, 4, 25) }
  var previous = total_length(identifiers, [], options) + 1
  needed = prefixes.compact(identifiers, 1 << 56, options: options).added.size
  expect needed > 10
  for limit in 0..=needed + 1 {
    expect_every_rule(identifiers, limit, [], options)
    added = prefixes.compact(identifiers, limit, options: options).added
    total = total_length(identifiers, added, options)
    expect total <= previous and (limit <= needed or total == previous)
    previous = total
  }
}

// Each round makes schemes of the labels that the last one chose, which drives the naming through
// its second choices and on to numbers.
test "a new label is never an identifier's scheme" (drawn: [Drawn; 8], settings: Settings) {
  var identifiers = identifiers_of(drawn)
  for round in 0..6 {
    for prefix in prefixes.compact(identifiers, 8, options: settings.options()).added {
      expect not identifiers.any(
        identifier => identifier.lower_ascii().starts_with("{prefix.label}:")
      )
      scheme = if round % 2 == 0 { prefix.label.upper_ascii() } else { prefix.label }
      identifiers.push(scheme + ["::", ":", ":a:b"][round % 3])
    }
  }
}

// Each round agrees on the labels that the last one chose, in another case and for another meaning.
test "a made-up label is never an agreed one, in any case" (drawn: [Drawn; 8], settings: Settings) {
  var agreed = List<Prefix>()
  for round in 0..6 {
    for prefix in prefixes.compact(identifiers_of(drawn), 8, agreed, settings.options()).added {
      expect agreed.all(other => other.label.lower_ascii() != prefix.label.lower_ascii())
      capitals = if round % 2 == 0 { prefix.label.size } else { 1 }
      label = prefix.label[..capitals].upper_ascii() + prefix.label[capitals..]
      agreed.push(Prefix { label, namespace: "/elsewhere/" })
    }
  }
}

test "the order of the identifiers doesn't change the prefixes" (
  drawn: [Drawn; 8],
  limit: Few,
  settings: Settings,
) {
  identifiers = identifiers_of(drawn)
  for options in [Options {}, settings.options()] {
    expect prefixes.compact(identifiers, limit, options: options).added
      == prefixes.compact(identifiers.reversed(), limit, options: options).added
  }
}

test "any text at all comes back" (identifiers: List<Text>, limit: Few, boundaries: List<Ascii>) {
  options = Options { boundaries: ascii_set(boundaries), declaration_overhead: 0 }
  repeated = identifiers + identifiers + identifiers
  compaction = prefixes.compact(repeated, limit, options: options)
  expect compaction.forms.map(form => compaction.legend.expand(form)) == repeated
}

// What ends a folder's name. A first name before a colon would be a scheme, and so not a label.
table Separator | root: Str | text: Str | boundaries: AsciiSet {
  slash         | ""        | "/"       | ascii_set("/#:")
  colon         | ":"       | ":"       | ascii_set("/#:")
  dot           | ""        | "."       | ascii_set(".")
}

// The model can't know the labels of prefixes that weren't picked. So here each folder has a name
// of its own, which is its label, and the model can try every subset of the shared folders.
test "no other choice of shared beginnings is shorter" (
  drawn: [Drawn; 7],
  cuts: [Cut?; 3],
  overhead: u8,
  separator: Separator,
) {
  options = Options { boundaries: separator.boundaries, declaration_overhead: Int(overhead) % 41 }
  var identifiers = List<Text>(), path = List<Prefix>(), folders = List<Prefix>()
  for each in drawn {
    path.truncate(each.kept)
    label = "dir{folders.size}" + "x".repeat(Int(each.first) % 4)
    padding = "-".repeat(if each.second is some(piece) { piece.text.size } else { 0 })
    folder = Prefix {
      label,
      namespace: "{path.last()?.namespace else separator.root}{label}{padding}{separator.text}",
    }

    path.push(folder)
    folders.push(folder)
    suffix = if each.first is :scheme { ":needs-brackets" } else { "" }
    for file in 0..each.repeats + 2 { identifiers.push("{folder.namespace}{file}{suffix}") }
  }

  agreed = agreed_of(cuts, identifiers)
  folders.retain(folder => agreed.all(prefix => prefix.namespace != folder.namespace))

  for limit, total in shortest_totals(identifiers, agreed, folders, drawn.size, options) {
    declared = prefixes.compact(identifiers, limit, agreed, options).legend.prefixes()
    expect total_length(identifiers, declared, options) == total
  }
}

// So few names that folders are often namesakes. A folder without a word has its parent's name.
table Folder | text: Str    | word: Str? {
  logs       | "logs/"      | "logs"
  resource   | "resource/"  | "resource"
  wikipedia  | "wikipedia/" | "wiki"
  year       | "2027/"      | none
  day        | "01-09/"     | none
}

// A folder that's in the one before it or in one of its parents, and how many files it has.
data Filled { kept: Few, folder: Folder, files: u8 }

// Here the model knows the label that each folder would have if it were the only one.
test "no one folder would do better with its own name, whatever its namesakes" (
  drawn: [Filled; 6],
  cuts: [Cut?; 3],
  overhead: u8,
) {
  options = Options { declaration_overhead: Int(overhead) % 41 }
  var identifiers = List<Text>(), path = List<Prefix>(), folders = List<Prefix>()
  for at, each in drawn {
    path.truncate(each.kept)
    folder = Prefix {
      label: each.folder.word else path.last()?.label else "ns",
      namespace: "{path.last()?.namespace else "/"}{each.folder.text}",
    }

    path.push(folder)
    folders.push(folder)
    for file in 0..Int(each.files) % 60 + 2 { identifiers.push("{folder.namespace}{at}-{file}") }
  }

  agreed = agreed_of(cuts, identifiers)
  folders.retain(folder => agreed.all(prefix => prefix.namespace != folder.namespace))
  for limit in 1..=3 {
    declared = prefixes.compact(identifiers, limit, agreed, options).legend.prefixes()
    total = total_length(identifiers, declared, options)
    for folder in folders {
      expect total <= total_length(identifiers, agreed + [folder], options)
    }
  }
}

// A short namespace pays only with a short label and many uses, so it's the easiest to overlook.
test "a lone folder is declared exactly if it pays with its name, however short it is" {
  label = "abcdefgh".first_bytes(each(1..=8))
  folder = Prefix { label, namespace: "-".repeat(each(0..=20)) + "{label}/" }
  for files in 2..=30 {
    identifiers = List.filled_by(files, file => "{folder.namespace}{file}")
    pays =
      total_length(identifiers, [folder], Options {}) < total_length(identifiers, [], Options {})
    expect prefixes.compact(identifiers, 1).added == if pays { [folder] } else { [] }
  }
}

// These clash with agreed labels, schemes and made-up labels, exactly or in another case.
const catalogue_labels: List<Text> = [
  "docs", "DOCS", "", "HTTP", "Example", "inte", "rather_a_long_label", "v1",
  "a_label_of_more_than_22_bytes", "é",
]

// Returns where the text may be cut, from its start to its end.
fn boundaries_in(text: Str, options: Options) -> List<Int> {
  List.filled_by(text.size, i => i + 1).filter(size => options.boundaries.has(text[size - 1]))
}

// Most namespaces end at a boundary, and several labels often share one.
fn catalogue_of(cuts: [Cut?], identifiers: [Text], options: Options) -> List<Prefix> {
  var catalogue = List<Prefix>()
  for i, label in catalogue_labels {
    cut = cuts[i] else continue
    identifier = identifiers[Int(cut.identifier) % identifiers.size]
    size = boundaries_in(identifier, options).get(Int(cut.size) % 5) else Int(cut.size) % 48
    catalogue.push(Prefix { label, namespace: identifier.first_bytes(size) })
  }

  catalogue
}

fn first_free_label(
  namespace: Str,
  identifiers: [Text],
  agreed: [Prefix],
  catalogue: [Prefix],
) -> Text? {
  for entry in catalogue {
    as_scheme = "{entry.label}:".lower_ascii()
    if entry.namespace == namespace
        and agreed.all(prefix => prefix.label != entry.label)
        and not identifiers.any(identifier => identifier.lower_ascii().starts_with(as_scheme)) {
      return entry.label
    }
  }

  none
}

fn candidates_of(
  identifiers: [Text],
  agreed: [Prefix],
  options: Options,
  catalogue: [Prefix],
) -> List<Text> {
  catalogued = catalogue
    .map(entry => entry.namespace)
    .filter(namespace => boundaries_in(namespace, options).has(namespace.size))
  whole = catalogued.filter(namespace => namespace != "http://" and namespace != "https://")
  var candidates = Set.of(catalogued)
  for i, a in identifiers {
    for b in identifiers[..i] {
      size = boundaries_in(a.common_prefix(b), options).last() else continue
      if options.keep_namespaces_whole
          and whole.any(namespace => a[..size].starts_with(namespace)) {
        continue
      }

      candidates.add(a[..size])
    }
  }

  candidates.keys().filter(namespace => agreed.all(prefix => prefix.namespace != namespace))
}

fn expect_best_choice(
  identifiers: [Text],
  limit: Size,
  agreed: [Prefix],
  options: Options,
  catalogue: [Prefix],
) {
  expect_every_rule(identifiers, limit, agreed, options, catalogue)

  added = prefixes.compact(identifiers, limit, agreed, options, catalogue).added
  expect prefixes.compact(identifiers.reversed(), limit, agreed, options, catalogue).added == added
  _ = prefixes.compact([], 0, catalogue: catalogue + added)

  candidates = candidates_of(identifiers, agreed, options, catalogue)
  for prefix in added {
    expect candidates.has(prefix.namespace)
    if first_free_label(prefix.namespace, identifiers, agreed, catalogue) is some(label) {
      expect prefix.label == label
    } else {
      expect (agreed + catalogue).all(
        known => known.label.lower_ascii() != prefix.label.lower_ascii()
      )
    }
  }

  // The model doesn't know a made-up label that wasn't picked, so it takes the longest.
  choices = candidates.map(namespace => Prefix {
    label: added.first_where(prefix => prefix.namespace == namespace)?.label
      else first_free_label(namespace, identifiers, agreed, catalogue)
      else "x".repeat(22),
    namespace,
  })

  expect total_length(identifiers, agreed + added, options)
    == shortest_totals(identifiers, agreed, choices, limit, options)[limit]
}

test "every rule holds with a catalogue" (
  drawn: [Drawn; 8],
  cuts: [Cut?; 3],
  entries: [Cut?; 10],
  settings: Settings,
  keep_namespaces_whole: Bool,
) {
  identifiers = identifiers_of(drawn)
  options = Options { ..settings.options(), keep_namespaces_whole }
  (agreed, catalogue) = (agreed_of(cuts, identifiers), catalogue_of(entries, identifiers, options))
  limit = Int(settings.limit) % 4 + 1
  expect_best_choice(identifiers, limit, agreed, options, catalogue)
}

// With these, many a remainder begins with two slashes.
table Step | text: Str {
  folder   | "mirror/"
  long     | "a-longer-folder/"
  slash    | "/"
  slashes  | "//"
}

// One of the folders that a path is in, which is given a label.
data Labeled { path: u8, depth: u8, is_agreed: Bool }

test "every rule holds with the labels http and https" (
  walks: [Walk<Step>; 7],
  labeled: [Labeled; 3],
  overhead: u8,
  limit: Few,
  keep_namespaces_whole: Bool,
) {
  identifiers = texts_of(walks, step => step.text).map(path => "/srv/shared/{path}file")
  options = Options { declaration_overhead: Int(overhead) % 20, keep_namespaces_whole }
  var agreed = List<Prefix>(), catalogue = List<Prefix>()
  for i, label in ["http", "https", "copies"] {
    path = identifiers[Int(labeled[i].path) % identifiers.size]
    sizes = boundaries_in(path, options)[2..]
    prefix = Prefix { label, namespace: path[..sizes[Int(labeled[i].depth) % sizes.size]] }
    if labeled[i].is_agreed { agreed.push(prefix) } else { catalogue.push(prefix) }
  }

  expect_best_choice(identifiers, limit, agreed, options, catalogue)
  expect_best_choice(identifiers, limit, [], options, catalogue + agreed)
}

test "no label changes its meaning through a series of reports" (
  reports: [[Drawn; 6]; 5],
  settings: Settings,
  keep_namespaces_whole: Bool,
) {
  options = Options { ..settings.options(), keep_namespaces_whole }
  var catalogue = List<Prefix>()
  for drawn in reports {
    report = prefixes.compact(identifiers_of(drawn), 4, [], options, catalogue)
    for prefix in report.legend.prefixes() {
      expect report.forms.any(form => form.starts_with("{prefix.label}:"))
      expect catalogue.all(entry => entry.label != prefix.label or entry == prefix)
    }

    catalogue += report.added
  }
}
