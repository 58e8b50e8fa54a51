// Tells the web's schemes, and the addresses that begin with them, from other text.
//
// The claims spell the schemes out again, here and elsewhere, so that they don't share a slip.

// Whether a short form with this label could look like a web address.
pub fn is_web_scheme(label: Str) -> Bool {
  claim result == (label == "http" or label == "https")

  after_web_scheme(label) == ""
}

pub fn is_web_address(text: Str) -> Bool {
  claim result == (text.starts_with("http://") or text.starts_with("https://"))

  after_web_scheme(text) is some(rest) and rest.starts_with("://")
}

// Whether it's a web address with nothing after its two slashes.
pub fn is_empty_web_address(text: Str) -> Bool {
  claim result == (text == "http://" or text == "https://")

  after_web_scheme(text) == "://"
}

// The longer scheme has to be tried first, since it begins with the other.
fn after_web_scheme(text: Str) -> Str? { text.strip_prefix("https") else text.strip_prefix("http") }
