// Makes up a memorable label for a namespace, from the words in it.

import ./spelling { is_plainly_spelled, plain_spelling }
import ./web_schemes { is_web_scheme }

// A longer word is abbreviated, as "wikipedia" is to "wiki".
const longest_whole_word = 8
const abbreviation_size = 4

// A word that would be abbreviated to one of these keeps as much as a whole word may have.
const rude_words: List<Text> = [
  "anal", "arse", "cock", "crap", "dick", "nazi", "piss", "rape", "shit", "turd",
]

// A word, "_alt" and a number of up to ten digits.
pub const max_label_size = 22

const word_characters = ascii_set_where(c => c.is_letter() or c.is_digit())

// These are in so many addresses that they say nothing about one.
const filler_words: List<Text> = ["www", "api", "com", "org", "net", "edu", "gov"]

// Hands out labels, and never the same one twice.
pub type Namer {
  boundaries: AsciiSet,
  taken: Set<Text>,
  // The last number that was tried after each name, so that many namesakes don't each count from 2.
  last_numbers: Map<Text, Int>,
}
  claim every name, last in @last_numbers { are_numbered_up_to(@taken, name, last) }

pub fn Namer.new(boundaries: AsciiSet, take reserved: Set<Text>) -> Namer {
  claim every label: Text { result.has_taken(label) == reserved.has(label) }

  Namer { boundaries, taken: reserved, last_numbers: Map() }
}

// Returns the namespace's name if that's free, as in "users". Otherwise it adds another of its
// words, as in "users_v2", or as a last resort a number. That's written as in "users_alt2", so that
// it isn't taken for one of those words.
pub fn Namer.label(edit self, namespace: Str) -> Text {
  claim terminates
  claim is_plain_label(result) and not (old self).has_taken(result)
  claim not is_web_scheme(result) and not filler_words.has(result)

  // So a namespace that couldn't pay with its name couldn't pay with any label that it might get.
  spec plain_name = (old self).name(namespace)
  claim if (old self).has_taken(plain_name) {
    result.size > plain_name.size
  } else {
    result == plain_name
  }

  claim every label: Text {
    @has_taken(label) == (label == result or (old self).has_taken(label))
  }

  words = words_nearest_first(namespace, @boundaries)
  name = name_among(words, namespace)
  if @taken.add(name) { return name }
  for word in words {
    if word != name and @taken.add("{name}_{word}") { return "{name}_{word}" }
  }

  // There are more numbers in 2..=last_needed than taken labels, so one of them is free.
  last_needed = @taken.size + 2
  for number in (@last_numbers.get(name) else 1) + 1..last_needed + 1 {
    invariant are_numbered_up_to(@taken, name, number - 1) and identical(self, old self)

    if @taken.add("{name}_alt{number}") {
      proof few_digits(number, 10)
      @last_numbers[name] = number
      return "{name}_alt{number}"
    }
  }

  never
}

// Returns the label that a namespace gets if that's free. Any other that it could get is longer.
pub fn Namer.name(self, namespace: Str) -> Text {
  claim is_plain_label(result)

  name_among(words_nearest_first(namespace, @boundaries), namespace)
}

fn name_among(words: [Text], namespace: Str) -> Text {
  proved require every word in words { word.size > 0 }

  // The last rule is looser than is_web_address, so "httpcomponents/2027/" is "web" too.
  words.first_where(starts_like_a_name)
    else words.first_where(word => word[0].is_letter())
    else if namespace.starts_with("http") { "web" } else { "ns" }
}

// Returns the words of the last segment, then those of the one before, and so on. They're in plain
// lower-case letters, and abbreviated.
fn words_nearest_first(namespace: Str, boundaries: AsciiSet) -> List<Text> {
  claim every word in result {
    0 < word.size <= longest_whole_word and has_plain_bytes(word) and not is_skipped(word)
  }

  var words = List<Text>()
  for segment in reverse namespace.split_in(boundaries) {
    plain: Str = if is_plainly_spelled(segment) { segment } else { plain_spelling(segment) }
    var at = 0
    while at < plain.size {
      end = plain.bytes.skip(at, word_characters)
      if end > at {
        word = abbreviated(plain[at..end]).lower_ascii()
        prove has_plain_bytes(word)  // Without this step, the claim takes a long search to prove.
        if not is_skipped(word) { words.push(word) }
      }

      at = end + 1
    }
  }

  words
}

// A web scheme says no more than a filler, but skipping it is also what keeps a made-up label from
// being "http" or "https". The claims on compact need that, as those can't write every identifier.
fn is_skipped(word: Str) -> Bool { is_web_scheme(word) or filler_words.has(word) }

fn abbreviated(word: Str) -> Str {
  if word.size <= longest_whole_word { return word }
  short = word.first_bytes(abbreviation_size)
  is_rude = rude_words.any(rude => short.equals_no_case_ascii(rude))
  if is_rude { word.first_bytes(longest_whole_word) } else { short }
}

// This passes over versions, language codes, numbers and most hashes.
fn starts_like_a_name(word: Str) -> Bool {
  word.size >= 3 and word.bytes[..3].all(byte => byte.is_letter())
}

pub spec fn Namer.has_taken(self, label: Str) -> Bool { @taken.has(label) }

// A lower-case letter, and then any of those, digits and underscores.
pub spec fn is_plain_label(label: [u8]) -> Bool {
  0 < label.size <= max_label_size and label[0] is 'a'..='z' and has_plain_bytes(label)
}

pub spec fn has_plain_bytes(text: [u8]) -> Bool {
  every byte in text { byte is 'a'..='z' | '0'..='9' | '_' }
}

spec fn numbered(name: [u8], number: Int) -> [u8] { name + "_alt".bytes + signed_decimal(number) }

spec fn are_numbered_up_to(taken: Set<Text>, name: Str, last: Int) -> Bool {
  last >= 1 and every number in 2..=last {
    any label in taken { label.bytes == numbered(name, number) }
  }
}

// The search for a free number succeeds, since each one that it passes is a different taken label.
proof fn numbers_run_out(taken: Set<Text>, name: Str, last: Int) {
  about are_numbered_up_to(taken, name, last)

  require are_numbered_up_to(taken, name, last)

  claim last <= taken.size + 1

  pigeonhole(
    range_list(2, last + 1),
    number => numbered(name, number),
    taken.keys().map(label => label.bytes),
  )
}

proof fn few_digits(number: Int, digits: Int) {
  require digits >= 1, 0 <= number < pow10(digits)
  claim decimal(number).size <= digits
  decreases digits

  if number >= 10 { few_digits(number / 10, digits - 1) }
}
