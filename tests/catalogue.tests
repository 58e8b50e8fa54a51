// Examples of what a catalogue does, as a caller sees it.
import prefixes { Options, Prefix }

fn nine_in(namespace: Str) -> List<Text> { List.filled_by(9, i => "{namespace}{i + 1}") }

fn entry(label: Str, namespace: Str) -> Prefix { Prefix { label, namespace } }

// Returns the new prefixes, with a limit of 5.
fn added(
  identifiers: [Text],
  catalogue: [Prefix],
  agreed: [Prefix] = [],
  options: Options = Options {},
) -> List<Text> {
  prefixes.compact(identifiers, 5, agreed, options, catalogue).added.map(prefix => "{prefix}")
}

test "a made-up label is never in the catalogue, in any case, even if that entry isn't used" {
  people = "https://example.org/people/"
  catalogue = [entry(each("PEOPLE", "people", "People"), each("/staff/", "no-boundary"))]
  expect added(nine_in(people), catalogue) == ["people_example = {people}"]
  expect added(nine_in(people), catalogue + [entry("People_Example", "/a/"), entry("PEOPLE_2", "")])
    == ["people_3 = {people}"]
}

test "a catalogue is refused as agreed prefixes are, even if nothing would use it" {
  expect prefixes.compact([], 0, catalogue: [
    entry("a", "/x/"),
    entry("a", "/y/"),
  ]) fails :conflicting_label("a")
  expect prefixes.compact([], 0, catalogue: [entry("a:b", "/x/")]) fails :invalid_label("a:b")
  expect prefixes.compact([], 0, catalogue: [entry("<a", "/x")]) fails :invalid_label("<a")
}

test "an error in the agreed prefixes comes before one in the catalogue" {
  expect added([], [entry("<a", "/x/")], [entry("<b", "/x/")]) fails :invalid_label("<b")
}

test "a catalogue may have repeats, synonyms and clashes with agreed prefixes" {
  catalogue = [entry("a", "/x/"), entry("a", "/x/"), entry("b", "/x/"), entry("A", "/y/")]
  agreed = [entry("a", "/z/")]
  expect prefixes.compact([], 5, agreed, catalogue: catalogue).legend.prefixes() == agreed
}
