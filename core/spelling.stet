// Reads a segment's escapes and takes off its accents, so that a label can be made from its words.

import unicode

// Most text has nothing for plain_spelling to change, and needn't be copied.
pub fn is_plainly_spelled(text: Str) -> Bool { text.bytes.is_ascii() and not text.has('%') }

// Returns the segment with its Latin letters in ASCII, as "Muller" for "M%C3%BCller". Any other
// character that isn't ASCII becomes a space.
pub fn plain_spelling(segment: Str) -> Text {
  decoded = if has_false_escape(segment) { segment } else { segment.percent_decode() else segment }

  var plain = ""
  for character in unicode.nfd(decoded).chars {
    if Int(character) < 128 {
      plain.push_char(character)
    } else if not (is_accent(character) and ends_with_letter(plain)) {
      plain.add(plain_letters(unicode.lower_char(character)) else " ")
    }
  }

  plain
}

// Whether an escape would end with a letter that has a separate accent, as in "100%2ème". That
// letter isn't a hex digit, though percent_decode would take it for one.
fn has_false_escape(segment: Str) -> Bool {
  for at, byte in segment.bytes {
    if byte == '%' and segment.get(at + 2) is some(last) and last.is_letter() {
      if has_accent_first(segment[at + 3..]) { return true }
    }
  }

  false
}

// Whether the marks that it begins with include an accent. They can be written in any order.
fn has_accent_first(text: Str) -> Bool {
  for character in text.chars {
    if is_accent(character) { return true }
    if unicode.category(character) is not :nonspacing_mark | :spacing_mark | :enclosing_mark {
      break
    }
  }

  false
}

fn ends_with_letter(text: Str) -> Bool { text.bytes.last() is some(byte) and byte.is_letter() }

// These are Unicode's combining marks for letters. A mark from another script, such as a Thai
// vowel, isn't among them.
fn is_accent(character: Char) -> Bool {
  character is '\u{300}'..='\u{36f}' | '\u{1ab0}'..='\u{1aff}' | '\u{1dc0}'..='\u{1dff}'
    | '\u{fe20}'..='\u{fe2f}'
}

// This is for the lower-case letters that NFD doesn't take apart, such as those with a stroke.
fn plain_letters(letter: Char) -> Str? {
  match letter {
    'ß' => "ss"
    'æ' => "ae"
    'œ' => "oe"
    'þ' => "th"
    'ⱥ' => "a"
    'ƀ' | 'ᵬ' => "b"
    'ȼ' | 'ꞓ' => "c"
    'ð' | 'đ' | 'ᵭ' | 'ꟈ' => "d"
    'ɇ' | 'ꬳ' => "e"
    'ᵮ' | 'ꞙ' => "f"
    'ǥ' | 'ꞡ' => "g"
    'ħ' => "h"
    'ı' | 'ɨ' | '\u{1df1a}' => "i"
    'ɉ' => "j"
    'ꝁ' | 'ꝃ' | 'ꝅ' | 'ꞣ' => "k"
    'ŀ' | 'ł' | 'ƚ' | 'ɫ' | 'ⱡ' | 'ꝉ' | 'ꬸ' => "l"
    'ᵯ' => "m"
    'ᵰ' | 'ꞥ' => "n"
    'ø' | 'ɵ' | 'ꝋ' => "o"
    'ᵱ' | 'ᵽ' | 'ꝑ' => "p"
    'ꝗ' | 'ꝙ' => "q"
    'ɍ' | 'ᵲ' | 'ᵳ' | 'ꞧ' => "r"
    'ᵴ' | 'ꞩ' | 'ꟊ' | 'ꟍ' => "s"
    'ŧ' | 'ᵵ' | 'ⱦ' => "t"
    'ʉ' | 'ꞹ' | 'ꭏ' => "u"
    'ꝟ' => "v"
    'ɏ' => "y"
    'ƶ' | 'ᵶ' => "z"
    else => none
  }
}
