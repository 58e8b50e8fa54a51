// Checks the package from outside, against a slow model that's written from SPEC.md and NOTES.md.
import prefixes { Options, Prefix }

// So few pieces that identifiers often share beginnings, labels clash and brackets are needed.
table Piece | text: Str {
  site      | "http://example.org/"
  docs      | "docs/"
  long      | "internationalization#"
  version   | "v1/"
  accent    | "é"
  scheme    | "docs:"
  bracket   | "<"
}

type Few = Int where 0 <= it <= 4

// An identifier that begins like the one before it, and how many extra times it appears.
data Drawn { kept: Few, first: Piece, second: Piece?, repeats: Few }

fn identifiers_of(drawn: [Drawn]) -> List<Text> {
  var identifiers = List<Text>(), pieces = List<Str>()
  for each in drawn {
    pieces.truncate(each.kept)
    pieces.push(each.first.text)
    if each.second is some(second) { pieces.push(second.text) }
    identifiers.grow_by(each.repeats + 1, pieces.join(""))
  }

  identifiers
}

// An agreed prefix, which is cut from one of the identifiers at any character.
data Cut { identifier: u8, size: u8 }

fn agreed_of(cuts: [Cut?], identifiers: [Text]) -> List<Prefix> {
  var agreed = List<Prefix>()
  for i, label in ["docs", "", "rather_a_long_label"] {
    cut = cuts[i] else continue
    identifier = identifiers[Int(cut.identifier) % identifiers.size]
    agreed.push(Prefix { label, namespace: identifier.first_bytes(Int(cut.size) % 48) })
  }

  agreed
}

// The length of the declarations, one to a line, and of the shortest form of each identifier.
fn total_length(identifiers: [Text], declared: [Prefix]) -> Int {
  var total = declared.sum(prefix => "{prefix.label} = {prefix.namespace}\n".size)
  for identifier in identifiers {
    var shortest = identifier.size
    if identifier.starts_with("<") or identifier.contains(":") { shortest += "<>".size }
    for prefix in declared {
      remainder = identifier.strip_prefix(prefix.namespace) else continue
      shortest = min(shortest, prefix.label.size + ":".size + remainder.size)
    }

    total += shortest
  }

  total
}

test "every rule holds" (drawn: [Drawn; 8], cuts: [Cut?; 3], limit: Few) {
  identifiers = identifiers_of(drawn)
  agreed = agreed_of(cuts, identifiers)
  compaction = prefixes.compact(identifiers, limit, agreed)
  added = compaction.added
  declared = compaction.legend.prefixes()
  expect declared == agreed + added and added.size <= limit

  // A reader has only the declarations.
  reader = prefixes.Legend.of(declared)
  expect compaction.forms.map(form => reader.expand(form)) == identifiers

  total = total_length(identifiers, declared)
  expect declared.sum(prefix => "{prefix}\n".size) + compaction.forms.sum(form => form.size)
    == total
  for prefix in added {
    expect ["/", "#", ":"].any(boundary => prefix.namespace.ends_with(boundary))
    expect total < total_length(identifiers, declared.filter(other => other != prefix))
  }
}

test "the order of the identifiers doesn't change the prefixes" (drawn: [Drawn; 8], limit: Few) {
  identifiers = identifiers_of(drawn)
  expect prefixes.compact(identifiers, limit).added
    == prefixes.compact(identifiers.reversed(), limit).added
}

test "any text at all comes back" (identifiers: List<Text>, limit: Few, boundaries: List<Ascii>) {
  options = Options { boundaries: ascii_set(boundaries), declaration_overhead: 0 }
  repeated = identifiers + identifiers + identifiers
  compaction = prefixes.compact(repeated, limit, options: options)
  expect compaction.forms.map(form => compaction.legend.expand(form)) == repeated
}

// The model can't know the labels of prefixes that weren't picked. So here each folder has a name
// of its own, which is its label, and the model can try every subset of the shared folders.
test "no other choice of shared beginnings is shorter" (
  drawn: [Drawn; 5],
  cuts: [Cut?; 3],
  limit: Few,
) {
  var identifiers = List<Text>(), path = List<Prefix>(), folders = List<Prefix>()
  for each in drawn {
    path.truncate(each.kept)
    label = "dir{folders.size}" + "x".repeat(Int(each.first) % 4)
    padding = "-".repeat(if each.second is some(piece) { piece.text.size } else { 0 })
    folder = Prefix { label, namespace: "{path.last()?.namespace else ""}{label}{padding}/" }
    path.push(folder)
    folders.push(folder)
    suffix = if each.first is :scheme { ":needs-brackets" } else { "" }
    for file in 0..each.repeats + 2 { identifiers.push("{folder.namespace}{file}{suffix}") }
  }

  agreed = agreed_of(cuts, identifiers)
  folders.retain(folder => agreed.all(prefix => prefix.namespace != folder.namespace))
  found = total_length(identifiers, prefixes.compact(identifiers, limit, agreed).legend.prefixes())

  var shortest = total_length(identifiers, agreed)
  for subset in 0..1 << folders.size {
    var chosen = List<Prefix>()
    for i, folder in folders {
      if (subset >> i) & 1 == 1 { chosen.push(folder) }
    }

    if chosen.size <= limit {
      shortest = min(shortest, total_length(identifiers, agreed + chosen))
    }
  }

  expect found == shortest
}
