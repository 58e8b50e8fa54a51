import unicode

fn labels_for(namespaces: [Str], reserved: [Text] = []) -> List<Text> {
  var namer = Namer.new(ascii_set("/#:"), Set.of(reserved))
  namespaces.map(namespace => namer.label(namespace))
}

test "a label is the last word that reads like a name" {
  expect labels_for([
    "http://xmlns.com/foaf/0.1/",
    "https://schema.org/",
    "http://www.w3.org/1999/02/22-rdf-syntax-ns#",
    "https://api.github.com/v3/",
    "urn:ISBN:",
    "/var/log/nginx/2027/",
  ]) == ["foaf", "schema", "rdf", "github", "isbn", "nginx"]
}

test "a filler is skipped, in any case" {
  filler = each("http", "https", "www", "api", "com", "org", "net", "edu", "gov", "WWW")
  expect labels_for(["/atlas/{filler}/"]) == ["atlas"]
}

test "a word that's abbreviated to a filler is skipped too" {
  expect labels_for(["https://repo.example/apache/httpcomponents/"]) == ["apache"]
}

test "a name begins with three letters" {
  expect labels_for(["/docs/ab1/", "/docs/abc1/", "/x/ab1/"]) == ["docs", "abc1", "ab1"]
}

test "a long word is abbreviated" {
  expect labels_for(["https://en.wikipedia.org/", "/resource/"]) == ["wiki", "resource"]
}

test "a namespace with no good word still gets a label" {
  expect labels_for(["http://www.w3.org/", "https://", "/2027/01/", "/日本語/"])
    == ["w3", "web", "ns", "ns_alt2"]
  expect labels_for(["http://10.0.0.1/"]) == ["web"]
}

test "namesakes are told apart by a word of their own" {
  expect labels_for(["/v1/users/", "/v2/users/", "/logs/2026/", "/logs/2027/"])
    == ["users", "users_v2", "logs", "logs_2027"]
}

test "a reserved label is passed over" {
  expect labels_for(["/docs/", "/ann/docs/"], ["docs", "docs_alt2"]) == ["docs_alt3", "docs_ann"]
}

test "numbers carry on past those that are taken" {
  expect labels_for(["/-/", "/+/", "/=/", "/~/"], ["ns_alt3", "ns_alt4"])
    == ["ns", "ns_alt2", "ns_alt5", "ns_alt6"]
}

// With so few folders, namesakes soon run out of words. One is spelled like a last resort.
table Folder | text: Str {
  invoices   | "invoices"
  year       | "2027"
  february   | "2"
  march      | "3"
  lookalike  | "alt2"
  wordless   | "-"
}

test "a bare number in a label is one of its namespace's folders" (paths: List<[Folder; 3]>) {
  namespaces = (paths + paths).map(path => "/{path.map(folder => folder.text).join("/")}/")
  labels = labels_for(namespaces.map(namespace => namespace[..]))
  expect Set.of(labels).size == labels.size
  for i, label in labels {
    if label.cut('_') is (_, some(rest)) and rest.to_u64() is not none {
      expect namespaces[i].contains("/{rest}/")
    }
  }
}

test "words follow the caller's boundaries" {
  var namer = Namer.new(ascii_set("."), Set())
  expect namer.label("com.example.billing.") == "billing"
}

test "labels are distinct, and plain enough for any format" (
  namespaces: List<Text>,
  reserved: List<Text>,
) {
  labels = labels_for((namespaces + namespaces).map(namespace => namespace[..]), reserved)
  expect Set.of(labels).size == labels.size
  for label in labels {
    expect not reserved.has(label)
    expect label[0] is 'a'..='z' and label.bytes.all(byte => byte is 'a'..='z' | '0'..='9' | '_')
  }
}

fn words_of(namespace: Str) -> List<Text> { words_nearest_first(namespace, ascii_set("/#:")) }

// A piece of a segment, and how it reads in ASCII. A dash is for one that ends a word.
table Piece | text: Str  | plain: Str {
  letter    | "a"        | "a"
  capital   | "E"        | "e"
  syllable  | "lun"      | "lun"
  digit     | "2"        | "2"
  accent    | "é"        | "e"
  accents   | "Ệ"        | "e"
  cedilla   | "ç"        | "c"
  dotted    | "İ"        | "i"
  unjoined  | "q\u{303}" | "q"
  stroke    | "Ł"        | "l"
  both      | "ǿ"        | "o"
  sharp_s   | "ß"        | "ss"
  ligature  | "Ǣ"        | "ae"
  space     | " "        | "-"
  symbol    | "≠"        | "-"
  cyrillic  | "й"        | "-"
  japanese  | "が"       | "-"
}

type Spelling = joined | separate | escaped | separate_and_escaped | escaped_in_lower_case

fn Spelling.write(self, text: Str) -> Text {
  match self {
    :joined => unicode.nfc(text)
    :separate => unicode.nfd(text)
    :escaped => unicode.nfc(text).percent_encode()
    :separate_and_escaped => unicode.nfd(text).percent_encode()
    :escaped_in_lower_case => text.bytes.map(byte => "%{Int(byte).hex(2)}").join("")
  }
}

test "a namespace has the words of its plain letters, however each piece is spelled" (
  segments: [List<(Piece, Spelling)>; 3],
) {
  var written = "", plain = ""
  for segment in segments {
    for (piece, spelling) in segment {
      written.add(spelling.write(piece.text))
      plain.add(piece.plain)
    }

    written.add("/")
    plain.add("/")
  }

  expect words_of(written) == words_of(plain)
}

test "every character gives the same words in every spelling" {
  for code in 128..0x20000 {
    character = Char.of(u32(code)) else continue
    segment = "ab{character}cd"
    words = words_of(segment)
    for spelling in Spelling.all { expect words_of(spelling.write(segment)) == words }
  }
}

// An accent may follow a hex digit, so a stray percent sign can look like the start of an escape.
test "joined and separate accents give the same words beside any percent signs" (
  pieces: List<(Piece, Bool)>,
) {
  segment = pieces
    .map(((piece, is_stray)) => if is_stray { "%2{piece.text}" } else { "{piece.text}" })
    .join("")
  expect words_of(unicode.nfc(segment)) == words_of(unicode.nfd(segment))
}

// An accent is whatever a word carries on through, and adds nothing to.
fn every_accent() -> List<Char> {
  List
    .filled_by(0x20000, code => u32(code))
    .filter_map(code => Char.of(code))
    .filter(character => words_of("ab{character}cd") == ["abcd"])
}

// The other marks here aren't accents, and Unicode sorts them before most of those, or after.
test "no accent leaves its letter a hex digit, in any spelling and beside any other mark" {
  accents = every_accent()
  expect accents.size >= 0x70
  for accent in accents {
    for marks in ["{accent}", "{accent}\u{5b0}", "\u{5b0}{accent}", "{accent}\u{e48}\u{301}"] {
      for letter in "abcdefABCDEF".chars {
        for segment in ["100%2{letter}{marks}ment", "100%{letter}{marks}2ment"] {
          words = words_of(segment.replace("%", "-"))
          expect words_of(segment) == words
          for spelling in Spelling.all { expect words_of(spelling.write(segment)) == words }
        }
      }
    }
  }
}

test "an escape is still read before an accent that's on a digit, or a mark that isn't one" {
  expect words_of("caf%65\u{301}s") == ["cafes"]
  expect words_of("ab%2e\u{e34}cd") == ["ab", "cd"]
  expect words_of("ab%2ee\u{329}cd") == ["ab", "ecd"]
  expect words_of("pi%6e%CC%83a") == ["pina"]
}

test "a letter of another script ends a word, and gives none" {
  for code in 128..0x20000 {
    character = Char.of(u32(code)) else continue
    if unicode.is_letter(character) and unicode.script(character) != :latin {
      expect words_of("ab{character}cd") == ["ab", "cd"]
    }
  }
}

test "a letter with a stroke counts as its plain letter, and so does its capital" {
  for (letters, plain) in [
    ("ⱥƀȼđðɇꞙǥħɨɉꝁłŀɫꞥøᵽꝗɍꞩŧʉꝟɏƶ", "abcddefghijklllnopqrstuvyz"),
    ("ȺɃȻĐÐɆꞘǤĦƗɈꝀŁĿⱢꞤØⱣꝖɌꞨŦɄꝞɎƵ", "abcddefghijklllnopqrstuvyz"),
  ] {
    expect letters.char_list().flat_map(letter => words_of("{letter}")).join("") == plain
  }

  expect words_of("ßæœ-ẞÆŒ") == ["ssaeoe", "ssaeoe"]
}

test "every letter that's an ASCII letter with accents counts as that letter" {
  for code in 128..0x20000 {
    character = Char.of(u32(code)) else continue
    base = unicode.nfd("{character}")[0]
    if base.is_letter() {
      expect words_of("a{character}z") == ["a{Char(base.lower_ascii())}z"]
    }
  }
}

test "a mark ends a word unless it's an accent on a letter" {
  expect words_of("a\u{1ab0}b\u{1dc4}c\u{fe20}d") == ["abcd"]
  expect words_of("2\u{301}cd") == ["2", "cd"]
  expect words_of("ab\u{e34}cd") == ["ab", "cd"]
}

test "a dotless i counts as i, and a thorn as th" {
  expect words_of("aıb-aþb-aÞb") == ["aib", "athb", "athb"]
}

test "any other Latin letter with no accent or stroke ends a word" {
  expect words_of("ab{each("ȷ", "ƿ", "ə", "ŋ", "ɓ", "ﬁ", "Ａ")}cd") == ["ab", "cd"]
}

test "the length of a word is counted in plain letters, and so is a filler" {
  expect labels_for(["/Vertra\u{308}ge/", "/Fußwege/", "/Großmaße/", "/atlas/ÅPI/"])
    == ["vertrage", "fusswege", "gros", "atlas"]
}

test "escapes are read once, after the namespace is split" {
  expect words_of("%2541b") == ["41b"]
  expect words_of("one%2Ftwo/") == ["one", "two"]
  expect words_nearest_first("one%41b%", "%") == ["41b", "one"]
}

test "a bad escape leaves its whole segment as it stands, and no other" {
  expect words_of("%41b/é%41b{each("%", "%-1", "%c3", "%ff")}")[..2] == ["e", "41b"]
  expect words_of("%41b/%41b%") == ["41b", "ab"]
}

test "a letter with a separate accent isn't a hex digit" {
  expect words_of(each("100%2ème", "100%2e\u{300}me")) == ["100", "2eme"]
}

// README.md's list, written out again so that a slip in the code's isn't shared.
type Rude = anal | arse | cock | crap | dick | nazi | piss | rape | shit | turd

// A folder that begins with a rude word, and has up to nine more pieces.
data Awkward { start: Rude, is_upper: Bool, rest: List<Piece>, spelling: Spelling }

test "no part of a label is rude, unless it's a whole word of the namespace" (
  folders: [Awkward; 3],
) {
  var namespace = "/", whole_words = List<Text>()
  for folder in folders {
    start = if folder.is_upper { folder.start.name.upper_ascii() } else { folder.start.name }
    rest = folder.rest.first_items(9)
    namespace.add(folder.spelling.write(start + rest.map(piece => piece.text).join("")) + "/")
    plain = folder.start.name + rest.map(piece => piece.plain).join("")
    whole_words.extend(plain.split('-').map(word => copy word))
  }

  // Its namesakes use up each of its words, and then numbers.
  for label in labels_for(List.filled(12, namespace[..])) {
    for part in label.split('_') { expect Rude.from_name(part) is none or whole_words.has(part) }
  }
}

test "only a word that begins with a rude one is cut to eight" {
  (rude, size) = (each(Rude.all).name, each(4..=12))
  word = "{rude}efghijkl".first_bytes(size)
  expect words_of(word) == [word.first_bytes(8)]
  for other in ["x{rude}fghijkl", "{rude[..3]}xefghijkl"] { expect words_of(other) == [other[..4]] }
}
