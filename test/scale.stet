// Runs large and awkwardly shaped collections through the package, and prints how long each takes.
// It fails if one takes far longer than it should.
import prefixes { Options, Prefix }
import random
import ./timed { run }

// The search is at its slowest when the limit is large, and yet too small for every prefix that's
// worth having. So this tries limits all the way up to that number.
fn sweep(name: Str, identifiers: [Text]) -> Bool {
  needed = run("{name}, no limit", identifiers, identifiers.size).size
  [needed / 100, needed / 10, needed / 2, needed - 1].all(
    limit => 0 < run("{name}, limit {limit}", identifiers, limit).size <= limit
  )
}

fn addresses(count: Size) -> List<Text> {
  var rng = random.new(1)
  kinds = ["issues", "pulls", "commits", "releases"]
  List.filled_by(count, _ => {
    site = rng.below(1 + rng.below(50))
    project = rng.below(1 + rng.below(2_000))
    "https://site{site}.example.org/projects/p{project}/{kinds[rng.below(4)]}/{rng.below(100_000)}"
  })
}

// Each customer has a folder with a few files.
fn invoices(customers: Size) -> List<Text> {
  var rng = random.new(1), identifiers = List<Text>()
  for _ in 0..customers {
    folder = "https://files.example.org/customers/{rng.below(1 << 60).hex(32)}/invoices/"
    for file in 0..3 + rng.below(9) { identifiers.push("{folder}{file}.pdf") }
  }

  identifiers
}

// Half of the entries are projects that the addresses have, and the rest are for other sites.
fn large_catalogue() -> List<Prefix> {
  List.filled_by(10_000, i => Prefix {
    label: "P{i}",
    namespace: if i % 2 == 0 {
      "https://site{i / 2 % 25}.example.org/projects/p{i / 50}/"
    } else {
      "https://other{i}.example.net/{"-".repeat(i % 200)}/"
    },
  })
}

// Runs the same call without a catalogue, with one, and with its namespaces kept whole.
fn compare(name: Str, identifiers: [Text], limit: Size, catalogue: [Prefix]) -> Bool {
  whole = Options { keep_namespaces_whole: true }
  run("{name}, no catalogue", identifiers, limit).size > 0
    and run("{name}, catalogue", identifiers, limit, catalogue: catalogue).size > 0
    and run("{name}, kept whole", identifiers, limit, [], whole, catalogue).size > 0
}

fn main() -> u8 {
  web = addresses(1_000_000)
  agreed = List.filled_by(2_000, i => Prefix {
    label: "p{i}",
    namespace: "https://site0.example.org/projects/p{i}/",
  })

  // Every folder is worth a prefix, and they all want the same label.
  wide = List.filled_by(400_000, i => "/{i / 4}{"-".repeat(40)}/files/{i % 4}")

  // Every folder is worth a prefix, and has no word to tell it from the others, so each is
  // numbered.
  nameless = List.filled_by(
    400_000,
    i => "/" + (i / 4).to_radix(2, 24).replace("0", "-").replace("1", "+") + "/{i % 4}",
  )

  // Every folder is inside the one before.
  deep = List.filled_by(2_000, i => "/a".repeat(i) + "/file")
  long = List.filled_by(3, i => "folder/".repeat(1_000_000) + "{i}")

  // Every folder's name has to be decoded, and one name is a letter with two million accents.
  accented =
    List.filled_by(400_000, i => "/Verträge {i / 4}/R%C3%A9sum%C3%A9s%20{"é".repeat(9)}/{i % 4}")
  marked = List.filled_by(3, i => "a" + "\u{301}\u{323}".repeat(1_000_000) + "/{i}")

  catalogue = large_catalogue()
  nested = List.filled_by(1_000, i => Prefix { label: "N{i}", namespace: "/a".repeat(2 * i) + "/" })

  is_right = sweep("some wide", wide[..120_000])
    and sweep("some invoices", invoices(30_000))
    and sweep("some web", web[..300_000])
    and compare("some web, limit 20", web[..300_000], 20, catalogue)
    and compare("some web, limit 2000", web[..300_000], 2_000, catalogue)
    and compare("deep", deep, 10, nested)
    and compare("long", long, 10, catalogue)
    and run("web", web, 20).size == 20
    and run("web, many prefixes", web, 500).size == 500
    and run("web, many agreed", web, 20, agreed).size == 20
    and run("wide", wide, 100).size == 100
    and run("wide, no limit", wide, wide.size).size == 100_000
    and run("nameless", nameless, nameless.size).size == 100_000
    and run("deep", deep, 10).size == 10
    and run("long", long, 10).size == 1
    and run("accented", accented, accented.size).size == 100_000
    and run("marked", marked, 10).size == 1
    and run("invoices", invoices(50_000), 20_000).size == 20_000

  if is_right { 0 } else { 1 }
}
