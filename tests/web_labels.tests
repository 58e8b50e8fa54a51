// Examples of the labels http and https, whose short forms must never look like web addresses.
import prefixes { Legend, Options, Prefix }
import ./helpers { added, entry, legend_of, numbered, whole }

test "a short form never looks like a web address" {
  scheme = each("http", "https")
  legend = legend_of([(scheme, "/srv/mirror/")])
  expect legend.shorten("/srv/mirror///a") == "/srv/mirror///a"
  expect legend.shorten("/srv/mirror///") == "/srv/mirror///"

  // The label is still used everywhere else.
  remainder = each("", "a", "/", "/a", "a//")
  expect legend.shorten("/srv/mirror/{remainder}") == "{scheme}:{remainder}"
  expect legend.expand("{scheme}:{remainder}") == "/srv/mirror/{remainder}"
}

test "the next shortest form is written in place of one that looks like a web address" {
  legend = legend_of([("http", "/srv/mirror/"), ("s", "/srv/")])
  expect legend.shorten("/srv/mirror///a") == "s:mirror///a"

  synonyms = legend_of(["mirrors", "http", "https", "mirror", "copies"].map(l => (l, "/srv/copy/")))
  expect synonyms.shorten("/srv/copy/a") == "http:a"
  expect synonyms.shorten("/srv/copy///a") == "mirror://a"
}

test "a long namespace's other label is written in place of https too" {
  mirror = "/srv/mirror/{"-".repeat(200)}/"
  legend = legend_of([("https", mirror[..]), ("mirror", mirror[..])])
  expect legend.shorten("{mirror}a") == "https:a"
  expect legend.shorten("{mirror}//a") == "mirror://a"
  expect legend.shorten(mirror.trim_suffix("/")) == mirror.trim_suffix("/")
}

test "the first of the shortest labels that can be written is, in any order" (picks: List<u8>) {
  choices: List<Text> = ["http", "https", "abc", "abcd", "wxyz", "abcde", "vwxyz", "abcdef"]
  labels = picks.map(pick => choices[Int(pick) % choices.size][..])
  legend = legend_of(labels.map(label => (label, "/srv/mirror/")))
  for (remainder, usable) in [("a", labels), ("//a", labels.filter(label => label[0] != 'h'))] {
    form = usable.min_by(label => label.size).map(label => "{label}:{remainder}")
    expect legend.shorten("/srv/mirror/{remainder}") == (form else "/srv/mirror/{remainder}")
  }
}

test "any other label is written before two slashes" {
  label = each("", "ftp", "HTTP", "Https", "htt", "httpx", "xhttp")
  legend = legend_of([(label, "/srv/mirror/")])
  expect legend.shorten("/srv/mirror///a") == "{label}://a"
  expect legend.expand("{label}://a") == "/srv/mirror///a"
}

test "a web address is read as itself even if its scheme is a label, now or later" {
  scheme = each("http", "https")
  (address, prefix) =
    ("{scheme}://example.org/a", Prefix { label: scheme, namespace: "/srv/copy/" })
  identifiers: List<Text> = [address, "/srv/copy/a", "/srv/copy///example.org/a"]
  report = prefixes.compact(identifiers, 0, [prefix])
  expect report.forms == [address, "{scheme}:a", "/srv/copy///example.org/a"]
  expect report.forms.map(form => report.legend.expand(form)) == identifiers
  expect report.legend.expand("<{address}>") == address

  var legend = Legend.of([])
  form = legend.shorten(address)
  legend.declare(prefix)
  expect legend.expand(form) == address
}

test "http and https don't pay by forms that would look like web addresses" {
  mirror = entry(each("http", "https"), "/srv/big/mirror/")
  expect added(numbered("{mirror.namespace}//", 9), [mirror], [], whole) == []

  // Each other use saves 15 bytes less the label, so three of them just break even here.
  identifiers = numbered("{mirror.namespace}//", 9) + numbered(mirror.namespace, 3)
  even = 3 * (15 - mirror.label.size) - mirror.label.size - mirror.namespace.size
  expect added(identifiers, [mirror], [], Options { ..whole, declaration_overhead: even }) == []

  options = Options { ..whole, declaration_overhead: even - 1 }
  report = prefixes.compact(identifiers, 5, [], options, [mirror])
  expect report.added == [mirror]
  expect report.forms == identifiers[..9] + numbered("{mirror.label}:", 3)
}

test "a shorter or a longer beginning takes the identifiers that http can't write" {
  mirror = entry("http", "/srv/big/mirror/")
  identifiers = numbered(mirror.namespace, 9) + numbered("{mirror.namespace}//", 9)
  expect added(identifiers, [mirror]) == ["{mirror}", "mirror = /srv/big/mirror///"]

  big = entry("B", "/srv/big/")
  expect added(identifiers, [mirror, big], [], whole) == ["{big}", "{mirror}"]
  expect prefixes.compact(identifiers, 1, [], whole, [mirror, big]).added == [big]
}
